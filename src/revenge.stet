// The prize-giving, where the five arrange for the cheat to catch up on some wind.
import ./finish { Panel }
import ./names { Names }
import ./riders { Figure, Rider }
import ./road { Road }
import ./scene { Scene }
import ./scenery { Landmark, Prop }

pub type Revenge = weathervane | windbreak | umbrella

const frames = 14
const tilt = 2

pub fn for_ride(seed: u32) -> Revenge { Revenge.all[Int(seed) % Revenge.all.size] }

pub fn Revenge.panels(self, cheat: Rider, names: Names) -> List<Panel> {
  lines = @story(names.of(cheat))
  List.filled_by(frames, frame => Panel { scene: @scene(cheat, frame), lines })
}

fn Revenge.story(self, name: Str) -> (Text, Text) {
  match self {
    :weathervane => (
      "Since {name} is so fond of barns, the five have arranged a place on one.",
      "The village has long needed a weathervane. {name} now always faces the wind.",
    )
    :windbreak => (
      "The five order a cake. The candles need a windbreak, and it is {name}'s turn.",
      "They are slow candles. {name} is also given the bill.",
    )
    :umbrella => (
      "The five award {name} the prize for freshest legs, and insist on opening it.",
      "It is an umbrella. {name} sets a course record, from the finish to the start.",
    )
  }
}

fn Revenge.scene(self, cheat: Rider, frame: Int) -> Scene {
  match self {
    :weathervane => {
      culprit = Figure { rider: cheat, x: 64, y: 2, cry: :behind("East.") }
      tableau(frame, culprit, (48, 10), [on_road(:barn, 54, 6), on_road(:vane, 59, 4)])
    }
    :windbreak => {
      culprit = Figure { rider: cheat, x: 66, y: 7, cry: :ahead("Hurry up.") }
      tableau(frame, culprit, (45, 10), [on_road(:cake, 52, 7)])
    }
    :umbrella => {
      x = 70 - 4 * frame
      culprit = Figure { rider: cheat, x, y: 7, pose: :flailing, cry: :ahead("Oh.") }
      tableau(frame, culprit, (66, 11), [on_road(:umbrella, x - 5, 4)])
    }
  }
}

fn on_road(landmark: Landmark, left: Int, top: Int) -> Prop {
  Prop { landmark, left, top, ground: :paper }
}

// The five watch from a line that begins at `front`.
fn tableau(frame: Int, culprit: Figure, front: (Int, Int), take props: List<Prop>) -> Scene {
  var figures: List<Figure> = [culprit]
  for place, rider in Rider.all.filter(rider => rider != culprit.rider) {
    figures.push(Figure { rider, x: front.0 - 8 * place, y: front.1 + place })
  }

  Scene { ..Scene(Road { first_tilt: tilt }, frame, figures), props }
}

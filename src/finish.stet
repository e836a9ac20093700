// The last kilometer, and what the other five do about the cheat.
import ./excuses { Excuse }
import ./line
import ./names { Names }
import ./ride { Ride }
import ./riders { Figure, Rider }
import ./road { Road, Roadside }
import ./rota
import ./scene { Scene }
import ./wind { full_tilt }

// A scene, and the two lines of the story that go under it.
pub data Panel { scene: Scene, lines: (Text, Text) }

// Where the riders are in each frame of one part of the story, and the two lines that tell it.
data Act { steps: List<List<Figure>>, lines: (Text, Text) }

pub fn last_kilometer(outing: Ride, names: Names) -> List<Panel> {
  start = outing.spells[0].order
  order = rota.rotated(start, start.find(outing.cheat) else panic("the cheat is in the line"))
  name = names.of(outing.cheat)
  var panels = List<Panel>()
  for act in [stranded(order, name), mutiny(order, name, own_excuse(outing)), sprint(order, name)] {
    for figures in act.steps {
      panels.push(Panel { scene: on_home_straight(panels.size, figures), lines: act.lines })
    }
  }

  panels
}

// The first excuse that the cheat used. One who had three barns needed none.
fn own_excuse(outing: Ride) -> Excuse? {
  mishaps = outing.spells.filter_map(spell => spell.mishap)
  mishaps.first_where(mishap => mishap.rider == outing.cheat)?.excuse
}

// The finish line's column in the first frame, far off the right of the picture. It comes into view
// just before the sprint, and by the last frame it's between the cheat and the other five.
const first_finish_x = 126

fn on_home_straight(frame: Int, take figures: List<Figure>) -> Scene {
  roadside: List<Roadside> = [
    Roadside { landmark: :sheep, distance: 20, verge: :lower },
    Roadside { landmark: :cow, distance: 56, verge: :lower },
    Roadside { landmark: :chapel, distance: 98, verge: :upper },
  ]

  var scene = Scene(Road { first_tilt: full_tilt, roadside }, frame, figures)
  scene.finish_x = first_finish_x - frame * road.columns_per_frame
  scene
}

const stranded_frames = 8

// The cheat leads at last.
fn stranded(order: [Rider], name: Str) -> Act {
  lines = (
    "The other five have had a word. {name} is shown to the front.",
    "There is not a barn in the whole parish.",
  )

  Act { steps: List.filled(stranded_frames, line.formed(order, full_tilt)), lines }
}

const mutiny_frames = 10

// One after another, the five are struck by the same mishap, or else look about for a barn.
fn mutiny(order: [Rider], name: Str, excuse: Excuse?) -> Act {
  steps = List.filled_by(mutiny_frames, step => {
    var figures = line.formed(order, full_tilt)
    figures[0].cry = :ahead("Anyone?")
    for edit figure in figures[1..min(2 + step, figures.size)] {
      figure.pose = excuse?.pose else :flailing
      figure.cry = :ahead(excuse?.cry else "No barn?")
    }

    figures
  })

  reason = if excuse is none {
    "Sadly, all five are waiting for a barn."
  } else {
    "Sadly, {name}'s old trouble turns out to be catching."
  }

  Act { steps, lines: ("{name} waves the next rider through.", reason) }
}

const sprint_frames = 12

// The five move up one place in this many frames. By the end, that takes the last of them over the
// finish line, and leaves the first still in the picture.
const frames_per_place = 3

// The five ride past the cheat, whom the wind has brought to a standstill.
fn sprint(order: [Rider], name: Str) -> Act {
  steps = List.filled_by(sprint_frames, step => {
    var figures = line.formed(order, full_tilt)
    figures[0].x -= road.columns_per_frame * step
    figures[0].y -= 1
    figures[0].cry = :behind("Wait!")
    for edit figure in figures[1..] { figure.x += line.columns_apart * step / frames_per_place }
    figures
  })

  Act { steps, lines: ("In sight of the line, all five make a full recovery.", "{name} is sixth.") }
}

// The last kilometer, and what the other five do about the cheat.
import ./excuses { Excuse }
import ./line
import ./names { Names }
import ./ride { Ride }
import ./riders { Figure, Rider }
import ./road { Road, Roadside }
import ./rota
import ./scene { Scene }
import ./wind { full_tilt }

// A scene, and the two lines of the story that go under it.
pub data Panel { scene: Scene, lines: (Text, Text) }

const stranded_frames = 8
const mutiny_frames = 10
const sprint_frames = 12

pub fn last_kilometer(outing: Ride, names: Names) -> List<Panel> {
  start = outing.spells[0].order
  order = rota.rotated(start, start.find(outing.cheat) else panic("the cheat is in the line"))
  excuse = own_excuse(outing)
  name = names.of(outing.cheat)
  List.filled_by(stranded_frames + mutiny_frames + sprint_frames, frame => {
    if frame < stranded_frames {
      lines = (
        "The other five have had a word. {name} is shown to the front.",
        "There is not a barn in the whole parish.",
      )
      Panel { scene: on_home_straight(frame, line.formed(order, full_tilt)), lines }
    } else if frame < stranded_frames + mutiny_frames {
      lines = (
        "{name} waves the next rider through.",
        if excuse is none {
          "Sadly, all five are waiting for a barn."
        } else {
          "Sadly, {name}'s old trouble turns out to be catching."
        },
      )
      Panel {
        scene: on_home_straight(frame, mutiny(order, excuse, frame - stranded_frames)),
        lines,
      }
    } else {
      lines = ("In sight of the line, all five make a full recovery.", "{name} is sixth.")
      Panel {
        scene: on_home_straight(frame, sprint(order, frame - stranded_frames - mutiny_frames)),
        lines,
      }
    }
  })
}

// The first excuse that the cheat used. One who had three barns needed none.
fn own_excuse(outing: Ride) -> Excuse? {
  mishaps = outing.spells.filter_map(spell => spell.mishap)
  mishaps.first_where(mishap => mishap.rider == outing.cheat)?.excuse
}

fn on_home_straight(frame: Int, take figures: List<Figure>) -> Scene {
  roadside: List<Roadside> = [
    Roadside { landmark: :sheep, distance: 20, verge: :lower },
    Roadside { landmark: :cow, distance: 56, verge: :lower },
    Roadside { landmark: :chapel, distance: 98, verge: :upper },
  ]

  var scene = Scene(Road { first_tilt: full_tilt, roadside }, frame, figures)
  scene.finish_x = 126 - frame * road.columns_per_frame
  scene
}

// One after another, the five are struck by the same mishap, or else look about for a barn.
fn mutiny(order: [Rider], excuse: Excuse?, step: Int) -> List<Figure> {
  var figures = line.formed(order, full_tilt)
  figures[0].cry = :ahead("Anyone?")
  for edit figure in figures[1..min(2 + step, figures.size)] {
    figure.pose = excuse?.pose else :flailing
    figure.cry = :ahead(excuse?.cry else "No barn?")
  }

  figures
}

// The five ride past the cheat, whom the wind has brought to a standstill.
fn sprint(order: [Rider], step: Int) -> List<Figure> {
  var figures = line.formed(order, full_tilt)
  figures[0].x -= road.columns_per_frame * step
  figures[0].y -= 1
  figures[0].cry = :behind("Wait!")
  for edit figure in figures[1..] { figure.x += 8 * step / 3 }
  figures
}

// One moment of the ride. The picture and the count of who took the wind both come from here, so
// they can't disagree. A scene doesn't know who the cheat is.
import ./grain
import ./plate { Plate }
import ./riders { Figure }
import ./wind { Obstacle, Tilt }

pub const height = 21

pub data Scene { frame: Int, tilt: Tilt, figures: List<Figure> }

fn Scene.obstacles(self) -> List<Obstacle> { @figures.map(figure => figure.obstacle()) }

pub fn Scene.is_exposed(self, figure: Figure) -> Bool {
  not wind.is_sheltered(figure.handlebars(), @obstacles(), @tilt)
}

pub fn Scene.draw(self) -> Plate {
  var block = Plate(height)
  grain.cut(edit block, @tilt, @frame, @obstacles())
  for figure in @figures { @as_seen(figure).draw(edit block, @frame) }
  block
}

// A rider who is in the wind shows it, unless they're busy with something else.
fn Scene.as_seen(self, figure: Figure) -> Figure {
  if figure.pose == :easy and @is_exposed(figure) {
    Figure { ..figure, pose: :straining }
  } else {
    figure
  }
}

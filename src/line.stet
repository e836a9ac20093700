// Where each rider sits in the slanting line.
import ./riders { Figure, Rider }
import ./road { Road, middle_x, middle_y }
import ./wind { Tilt }

pub const changeover_frames = 4

const lane_rows = 3
const columns_apart = 8
pub const front_x = middle_x + 5 * columns_apart / 2

// Returns the riders in a line along the wind, with the first of them at the exposed end.
pub fn formed(order: [Rider], tilt: Tilt) -> List<Figure> {
  List.filled_by(order.size, place => in_line(order[place], 2 * place, tilt))
}

// How many frames the rider in each place takes to react to the wind. The last two are quicker than
// the middle, or a bend would run them off the road.
const reactions = [1, 2, 3, 3, 2, 1]

// Returns the line as it follows the wind, straggling through a bend before it forms again.
pub fn following(order: [Rider], route: Road, frame: Int) -> List<Figure> {
  List.filled_by(order.size, place => {
    in_line(order[place], 2 * place, route.tilt(frame - reactions[place]))
  })
}

// Returns the line `step` frames into a changeover. `order` is the new one, whose last `retiring`
// riders are drifting back to their places, along the windward side of the rest.
pub fn changing(order: [Rider], retiring: Int, step: Int, tilt: Tilt) -> List<Figure> {
  require 1 <= retiring <= 2, 0 <= step < changeover_frames

  List.filled_by(order.size, place => {
    from_back = order.size - 1 - place
    if from_back >= retiring {
      in_line(order[place], 2 * place + if step == 0 { retiring } else { 0 }, tilt)
    } else {
      last_halves = if step == 0 { 2 + retiring } else { 4 + 2 * step }
      beside = in_line(order[place], last_halves - 2 * from_back, tilt)
      Figure { ..beside, y: beside.y - lane_rows * tilt.sign() }
    }
  })
}

// `halves` counts half places back from the front, since the line moves up in two steps.
fn in_line(rider: Rider, halves: Int, tilt: Tilt) -> Figure {
  x = front_x - halves * columns_apart / 2
  Figure { rider, x, y: middle_y + (middle_x - x) * tilt / wind.ticks_per_row }
}

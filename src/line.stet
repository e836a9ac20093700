// Where each rider sits in the slanting line.
import ./riders { Figure, Rider }
import ./road { Road, middle_x, middle_y }
import ./wind { Tilt }

pub const changeover_frames = 4

const lane_rows = 3
pub const columns_apart = 8
pub const front_x = middle_x + 5 * columns_apart / 2

// Returns the riders in a line along the wind, with the first of them at the exposed end.
pub fn formed(order: [Rider], tilt: Tilt) -> List<Figure> {
  List.filled_by(order.size, place => in_line(order[place], 2 * place, tilt, middle_row(tilt)))
}

// How many frames the rider in each place takes to react to the wind. The last two are quicker than
// the middle, or a bend would run them off the road.
const reactions = [1, 2, 3, 3, 2, 1]

// Returns the line as it follows the wind, straggling through a bend before it forms again.
pub fn following(order: [Rider], route: Road, frame: Int) -> List<Figure> {
  middle = middle_row(route.tilt(frame))
  List.filled_by(order.size, place => {
    in_line(order[place], 2 * place, route.tilt(frame - reactions[place]), middle)
  })
}

// How many places a retiring rider still has to drop back, at each step of a changeover.
const places_to_drop: [Int; changeover_frames] = [4, 2, 1, 0]

// Returns the line `step` frames into a changeover. `order` is the new one, whose last `retiring`
// riders are drifting back to their places, along the windward side of the rest.
pub fn changing(order: [Rider], retiring: Int, step: Int, tilt: Tilt) -> List<Figure> {
  require 1 <= retiring <= 2, 0 <= step < changeover_frames

  // At the first step, the line has moved only halfway up into the places that were left.
  halves_behind = if step == 0 { retiring } else { 0 }
  middle = middle_row(tilt)
  List.filled_by(order.size, place => {
    if place < order.size - retiring {
      in_line(order[place], 2 * place + halves_behind, tilt, middle)
    } else {
      // A retiring rider is level with this place in the line, and one lane to windward of it.
      level_with = place - places_to_drop[step]
      beside = in_line(order[place], 2 * level_with + halves_behind, tilt, middle)
      Figure { ..beside, y: beside.y - lane_rows * tilt.sign() }
    }
  })
}

// Landmarks on the lower verge stand a row nearer than those on the upper. The line gives way by a
// row while the wind is full from that side, so that they shelter it just the same.
fn middle_row(tilt: Tilt) -> Int {
  if tilt == -wind.full_tilt { middle_y - 1 } else { middle_y }
}

// `halves` counts half places back from the front, since the line moves up in two steps.
fn in_line(rider: Rider, halves: Int, tilt: Tilt, middle: Int) -> Figure {
  x = front_x - halves * columns_apart / 2
  Figure { rider, x, y: middle + (middle_x - x) * tilt / wind.ticks_per_row }
}

// Where each rider sits in the slanting line.
import ./riders { Figure, Rider }
import ./road { middle_x, middle_y }
import ./wind { Tilt }

const columns_apart = 8
pub const front_x = middle_x + 5 * columns_apart / 2

// Returns the riders in a line along the wind, with the first of them at the exposed end.
pub fn formed(order: [Rider], tilt: Tilt) -> List<Figure> {
  List.filled_by(order.size, place => in_line(order[place], 2 * place, tilt))
}

// `halves` counts half places back from the front, since the line moves up in two steps.
fn in_line(rider: Rider, halves: Int, tilt: Tilt) -> Figure {
  x = front_x - halves * columns_apart / 2
  Figure { rider, x, y: middle_y + (middle_x - x) * tilt / wind.ticks_per_row }
}

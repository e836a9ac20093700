// One moment of the ride. The picture and the count of who took the wind both come from here, so
// they can't disagree. A scene doesn't know who the cheat is.
import ./grain
import ./names { Names }
import ./plate { Cell, Plate }
import ./riders { Figure, Rider }
import ./road { Road }
import ./scenery { Prop }
import ./wind { Obstacle, Tilt, ticks_per_row }

pub const height = 20

// Something small that's blowing away. It gives no shelter.
pub data Litter { x: Int, y: Int, art: Text }

// `drops` says how the road curves: it has `Road.drop` for each column.
pub data Scene {
  frame: Int,
  tilt: Tilt,
  drops: List<Int>,
  props: List<Prop>,
  figures: List<Figure>,
  litter: Litter? = none,
  finish_x: Int? = none,
}

pub fn Scene.new(route: Road, frame: Int, take figures: List<Figure>) -> Scene {
  drops = List.filled_by(plate.width, x => route.drop(frame, x))
  Scene { frame, tilt: route.tilt(frame), drops, props: route.props(frame), figures }
}

pub fn Scene.figure(self, rider: Rider) -> edit Figure {
  @figures.first_where(figure => figure.rider == rider) else panic("every rider is in the scene")
}

fn Scene.obstacles(self) -> List<Obstacle> {
  @figures.map(figure => figure.obstacle()) + @props.map(prop => prop.obstacle())
}

pub fn Scene.is_exposed(self, figure: Figure) -> Bool {
  // Any rider or landmark in the scene can shelter them, and nothing else can.
  claim result
    == not (@figures.any(other => other.obstacle().shelters(figure.handlebars(), @tilt))
      or @props.any(prop => prop.obstacle().shelters(figure.handlebars(), @tilt)))

  not wind.is_sheltered(figure.handlebars(), @obstacles(), @tilt)
}

pub fn Scene.draw(self, names: Names) -> Plate {
  claim result.rows.size == height and result.lacks(:vermilion)

  // No wind is printed in a cell where `is_exposed` would find shelter.
  claim every y in 0..result.rows.size {
    every x in 0..plate.width {
      if grain.is_cell_sheltered(x, y, @obstacles(), @tilt) { not result.rows[y][x].shows(:indigo) }
    }
  }

  var block = Plate(height)
  @draw_fields(edit block)
  grain.cut(edit block, @tilt, @frame, @obstacles())
  @draw_edges(edit block)
  if @finish_x is some(x) { draw_finish_line(edit block, x) }
  for prop in @props { prop.draw(edit block) }
  if @litter is some(litter) { block.write(litter.x, litter.y, litter.art, :umber) }
  for figure in @figures { @as_seen(figure).draw(edit block, @frame, names) }
  block
}

// The same picture, overprinted with one rider in vermilion.
pub fn Scene.draw_exposing(self, culprit: Rider, names: Names) -> Plate {
  claim result.differs_only_in(:vermilion, @draw(names))

  var block = @draw(names)
  @as_seen(@figure(culprit)).brand(edit block, @frame, names)
  block
}

// Returns the heights, in ticks, of the road's upper and lower edges at a column.
pub fn Scene.edges(self, x: Int) -> (Int, Int) {
  middle = road.middle_y * ticks_per_row + ticks_per_row / 2 + @drops[x]
  (middle - road.half_width * ticks_per_row, middle + road.half_width * ticks_per_row)
}

fn Scene.draw_fields(self, edit block: Plate) {
  claim block.adds_no(:vermilion, old block) and block.adds_no(:indigo, old block)

  for x in 0..plate.width {
    (upper, lower) = @edges(x)
    for y in 0..height {
      if not (upper.floor_div(ticks_per_row) < y < lower.floor_div(ticks_per_row)) {
        block.put(x, y, Cell(' ', :black, :field))
      }
    }
  }
}

// In color, the fields show where the road is. Without it, the road needs lines along its edges.
fn Scene.draw_edges(self, edit block: Plate) {
  claim block.adds_no(:vermilion, old block) and block.adds_no(:indigo, old block)

  for x in 0..plate.width {
    (upper, lower) = @edges(x)
    for edge in [upper, lower] {
      y = edge.floor_div(ticks_per_row)
      if 0 <= y < height { block.put(x, y, Cell { ..block.rows[y][x], plain: '═' }) }
    }
  }
}

// The finish is always on a straight.
fn draw_finish_line(edit block: Plate, x: Int) {
  claim block.adds_no(:vermilion, old block) and block.adds_no(:indigo, old block)

  for y in road.middle_y - road.half_width + 1..road.middle_y + road.half_width {
    block.write(x, y, "▀▄▀", :black)
  }
}

// A rider who is in the wind shows it, unless they're busy with something else.
fn Scene.as_seen(self, figure: Figure) -> Figure {
  if figure.pose == :easy and @is_exposed(figure) {
    Figure { ..figure, pose: :straining }
  } else {
    figure
  }
}

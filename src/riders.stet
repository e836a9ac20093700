// The six cyclists, and how one of them stands on the page.
import ./ink { Ink }
import ./names { Names }
import ./plate { Cell, Plate }
import ./wind { Obstacle, Point }

// `title` is the rider's own name. The player may replace it, so what's printed comes from Names.
pub table Rider | title: Str | color: Str | jersey: Ink | lettering: Ink {
  ada           | "Ada"      | "yellow"   | :yellow     | :black
  bas           | "Bas"      | "green"    | :green      | :paper
  cor           | "Cor"      | "purple"   | :purple     | :paper
  dot           | "Dot"      | "blue"     | :sky        | :black
  eli           | "Eli"      | "black"    | :black      | :paper
  fay           | "Fay"      | "pink"     | :pink       | :black
}

// JJJ stands for the jersey. The legs take turns with `other_legs`.
pub table Pose | back: Str | legs: Str | other_legs: Str {
  easy         | " JJJ● "  | ` _\<, `  | ` _/>, `
  straining    | "°'JJJ●"  | ` _/<\,`  | ` _\>\,`
  stooping     | ` JJJ\ `  | ` _\/● `  | ` _\|● `
  flailing     | `\●JJJ/`  | ` _\<, `  | ` _/<, `
}

const wheels = "(_)(_)"
const wedge_length = 32

// Words that are printed beside a rider, on whichever side has room.
pub type Cry = ahead(Text) | behind(Text)

// A rider at a place on the page. `x` and `y` are the cell at the middle of the bicycle.
pub data Figure { rider: Rider, x: Int, y: Int, pose: Pose = :easy, cry: Cry? = none }

pub fn Figure.obstacle(self) -> Obstacle {
  Obstacle { left: @x - 3, top: @y - 1, width: 6, height: 3, reach: wedge_length }
}

// The point at which a rider feels the wind. It's at their front edge, so it's never in their own
// wedge.
pub fn Figure.handlebars(self) -> Point {
  Point { x: @x + 2, y: @y * wind.ticks_per_row + wind.ticks_per_row / 2 }
}

pub fn Figure.draw(self, edit block: Plate, frame: Int, names: Names) {
  claim block.adds_no(:vermilion, old block) and block.adds_no(:indigo, old block)

  @stamp(edit block, frame, names, :black, @rider.lettering, @rider.jersey)
}

// Prints the rider again in vermilion. Where there's no color, their wheels are filled in.
pub fn Figure.brand(self, edit block: Plate, frame: Int, names: Names) {
  claim block.differs_only_in(:vermilion, old block)

  @stamp(edit block, frame, names, :vermilion, :paper, :vermilion)
  for hub in [@x - 2, @x + 1] {
    block.put(hub, @y + 1, Cell { ..Cell('_', :vermilion), plain: '#' })
  }
}

fn Figure.stamp(
  self,
  edit block: Plate,
  frame: Int,
  names: Names,
  outline: Ink,
  lettering: Ink,
  jersey: Ink,
) {
  left = @x - 3
  block.write(left, @y - 1, @pose.back, outline)
  block.write(left, @y, if frame % 2 == 0 { @pose.legs } else { @pose.other_legs }, outline)
  block.write(left, @y + 1, wheels, outline)
  letters = names.jersey(@rider).pad_end(3)
  block.write(left + @pose.back.cut('J').0.char_count(), @y - 1, letters, lettering, jersey)

  if @cry is some(cry) {
    (x, words) = match cry {
      :ahead(text) => (left + 6, "◀{text}")
      :behind(text) => (left - text.char_count() - 1, "{text}▶")
    }

    block.write(x, @y, words, lettering, jersey)
  }
}

test "every pose wears its rider's name, and fills no more than its obstacle" {
  figure = Figure { rider: each(Rider.all), x: 3, y: 1, pose: each(Pose.all) }
  var block = Plate(4)
  figure.draw(edit block, each(0, 1), Names())
  lines = block.print(:plain).lines()
  expect lines[0].contains(figure.rider.title) and lines[2] == wheels and lines[3] == ""
  expect lines.all(line => line.char_count() <= figure.obstacle().width)
}

test "a jersey has a name's first three letters, or both and then a blank" {
  (rider, letters) = each((Rider.ada, ['H', 'a', 'n']), (Rider.bas, ['J', 'o', ' ']))
  var block = Plate(3)
  Figure { rider, x: 3, y: 1, pose: each(Pose.all) }.draw(edit block, 0, Names.parse("Hanna,Jo"))
  expect block.rows[0].filter(cell => cell.ground == rider.jersey).map(cell => cell.glyph)
    == letters
}

test "nobody shelters themselves" (tilt: wind.Tilt) {
  figure = Figure { rider: :ada, x: 40, y: 10 }
  expect not figure.obstacle().shelters(figure.handlebars(), tilt)
}

test "a rider's wedge is cast by just the cells that they're printed in" {
  figure = Figure { rider: :ada, x: 40, y: 10 }
  var block = Plate(20)
  figure.brand(edit block, 0, Names())
  solid = figure.obstacle()
  for y, row in block.rows {
    for x, cell in row {
      expect (cell.ink == :vermilion or cell.ground == :vermilion)
        == (0 <= x - solid.left < solid.width and 0 <= y - solid.top < solid.height)
    }
  }
}

test "each jersey is the color that it's called, and can be read" {
  rider = each(Rider.all)
  expect rider.color == if rider.jersey == :sky { "blue" } else { rider.jersey.name }
  expect rider.lettering != rider.jersey
  expect Rider.all.count(other => other.jersey == rider.jersey) == 1
}

// The six cyclists, and how one of them stands on the page.
import ./ink { Ink }
import ./names { Names }
import ./plate { Cell, Plate }
import ./wind { Obstacle, Point }

// A case's name is the rider's own name. The player may replace it, so what's printed comes from
// Names.
pub table Rider | color: Str | jersey: Ink | lettering: Ink {
  ada           | "yellow"   | :yellow     | :black
  bas           | "green"    | :green      | :paper
  cor           | "purple"   | :purple     | :paper
  dot           | "blue"     | :sky        | :black
  eli           | "black"    | :black      | :paper
  fay           | "pink"     | :pink       | :black
}

// JJJ stands for the jersey. The legs take turns with `other_legs`.
pub table Pose | back: Str | legs: Str | other_legs: Str {
  easy         | " JJJ● "  | ` _\<, `  | ` _/>, `
  straining    | "°'JJJ●"  | ` _/<\,`  | ` _\>\,`
  stooping     | ` JJJ\ `  | ` _\/● `  | ` _\|● `
  flailing     | `\●JJJ/`  | ` _\<, `  | ` _/<, `
}

const wheels = "(_)(_)"
const wedge_length = 32

// Words that are printed beside a rider, on whichever side has room.
pub type Cry = ahead(Text) | behind(Text)

// A rider at a place on the page. `x` and `y` are the cell at the middle of the bicycle.
pub data Figure { rider: Rider, x: Int, y: Int, pose: Pose = :easy, cry: Cry? = none }

pub fn Figure.obstacle(self) -> Obstacle {
  Obstacle { left: @x - 3, top: @y - 1, width: 6, height: 3, reach: wedge_length }
}

// The point at which a rider feels the wind. It's at their front edge, so it's never in their own
// wedge.
pub fn Figure.handlebars(self) -> Point {
  Point { x: @x + 2, y: @y * wind.ticks_per_row + wind.ticks_per_row / 2 }
}

pub fn Figure.draw(self, edit block: Plate, frame: Int, names: Names) {
  claim block.adds_no(:vermilion, old block) and block.adds_no(:indigo, old block)

  @stamp(edit block, frame, names, :black, @rider.lettering, @rider.jersey)
}

// Prints the rider again in vermilion. Where there's no color, their wheels are filled in.
pub fn Figure.brand(self, edit block: Plate, frame: Int, names: Names) {
  claim block.differs_only_in(:vermilion, old block)

  @stamp(edit block, frame, names, :vermilion, :paper, :vermilion)
  for hub in [@x - 2, @x + 1] {
    block.put(hub, @y + 1, Cell { ..Cell('_', :vermilion), plain: '#' })
  }
}

fn Figure.stamp(
  self,
  edit block: Plate,
  frame: Int,
  names: Names,
  outline: Ink,
  lettering: Ink,
  jersey: Ink,
) {
  left = @x - 3
  block.write(left, @y - 1, @pose.back, outline)
  block.write(left, @y, if frame % 2 == 0 { @pose.legs } else { @pose.other_legs }, outline)
  block.write(left, @y + 1, wheels, outline)
  letters = names.jersey(@rider).pad_end(3)
  block.write(left + @pose.back.cut('J').0.char_count(), @y - 1, letters, lettering, jersey)

  if @cry is some(cry) {
    (x, words) = match cry {
      :ahead(text) => (left + 6, "◀{text}")
      :behind(text) => (left - text.char_count() - 1, "{text}▶")
    }

    block.write(x, @y, words, lettering, jersey)
  }
}

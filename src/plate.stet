// A plate is a grid of inked cells, which prints as whole lines.
import colors { ColorSupport }
import ./ink { Ink }

pub const width = 80

// `plain` is printed in place of `glyph` where there's no color to help it.
pub data Cell { glyph: Char, plain: Char, ink: Ink, ground: Ink }

pub fn Cell.new(glyph: Char, ink: Ink, ground: Ink = :paper) -> Cell {
  Cell { glyph, plain: glyph, ink, ground }
}

pub type Plate { pub readonly rows: List<[Cell; width]> }

// Returns a plate of bare paper.
pub fn Plate.new(height: Size) -> Plate {
  Plate { rows: List.filled(height, [Cell(' ', :black); width]) }
}

// Things ride in and out of the picture, so a cell that's off the plate is left out.
pub fn Plate.put(edit self, x: Int, y: Int, cell: Cell) {
  if 0 <= x < width and 0 <= y < @rows.size { @rows[y][x] = cell }
}

pub fn Plate.write(edit self, x: Int, y: Int, text: Str, ink: Ink, ground: Ink = :paper) {
  for offset, glyph in text.char_list() { @put(x + offset, y, Cell(glyph, ink, ground)) }
}

// Adds a line of words at the bottom, inside a margin of one column.
pub fn Plate.add_line(edit self, text: Str, ink: Ink = :black, ground: Ink = :paper) {
  if text.char_count() > width - 2 { panic("a caption is too long for the page") }
  @rows.push([Cell(' ', ink, ground); width])
  @write(1, @rows.size - 1, text, ink, ground)
}

pub fn Plate.add_plate(edit self, below: Plate) { @rows.extend(below.rows) }

pub fn Plate.print(self, support: ColorSupport) -> Text {
  var text = ""
  for row in @rows {
    text.add(if ink.has_color(support) { color_line(row, support) } else { plain_line(row) })
    text.push('\n')
  }

  text
}

fn plain_line(row: [Cell]) -> Text {
  var line = ""
  for cell in row { line.push_char(cell.plain) }
  line.trim_end()
}

// Each line sets and resets its own colors, so that it can be shown without the ones above it.
fn color_line(row: [Cell], support: ColorSupport) -> Text {
  var line = ""
  for x, cell in row {
    if x == 0 or cell.ink != row[x - 1].ink or cell.ground != row[x - 1].ground {
      line.add(ink.select(cell.ink, cell.ground, support))
    }

    line.push_char(cell.glyph)
  }

  line + ink.reset
}

// A plate is a grid of inked cells, which prints as whole lines.
import colors { ColorSupport }
import ./ink { Ink }

pub const width = 80
const line_width = width - 1

// `plain` is printed in place of `glyph` where there's no color to help it.
pub data Cell { glyph: Char, plain: Char, ink: Ink, ground: Ink }

pub fn Cell.new(glyph: Char, ink: Ink, ground: Ink = :paper) -> Cell {
  Cell { glyph, plain: glyph, ink, ground }
}

// Whether any of this ink can be seen in the cell.
pub spec fn Cell.shows(self, ink: Ink) -> Bool { @ground == ink or (@ink == ink and @glyph != ' ') }

pub type Plate { pub readonly rows: List<[Cell; width]> }

pub spec fn Plate.lacks(self, ink: Ink) -> Bool {
  every y in 0..@rows.size {
    every x in 0..width { not @rows[y][x].shows(ink) }
  }
}

// Whether this is the earlier plate, with the ink in no new place.
pub spec fn Plate.adds_no(self, ink: Ink, earlier: Plate) -> Bool {
  @rows.size == earlier.rows.size and every y in 0..@rows.size {
    every x in 0..width {
      if @rows[y][x].shows(ink) { earlier.rows[y][x].shows(ink) }
    }
  }
}

// Whether this is the earlier plate, apart from cells that now have this ink or are on it.
pub spec fn Plate.differs_only_in(self, ink: Ink, earlier: Plate) -> Bool {
  @rows.size == earlier.rows.size and every y in 0..@rows.size {
    every x in 0..width {
      @rows[y][x] == earlier.rows[y][x] or @rows[y][x].ink == ink or @rows[y][x].ground == ink
    }
  }
}

// Returns a plate of bare paper.
pub fn Plate.new(height: Size) -> Plate {
  Plate { rows: List.filled(height, [Cell(' ', :black); width]) }
}

// Things ride in and out of the picture, so a cell that's off the plate is left out.
pub fn Plate.put(edit self, x: Int, y: Int, cell: Cell) {
  if 0 <= x < width and 0 <= y < @rows.size { @rows[y][x] = cell }
}

pub fn Plate.write(edit self, x: Int, y: Int, text: Str, ink: Ink, ground: Ink = :paper) {
  claim every other: Ink {
    if other != ink and other != ground { @adds_no(other, old self) }
  }

  claim @differs_only_in(ink, old self) and @differs_only_in(ground, old self)

  for offset, glyph in text.char_list() { @put(x + offset, y, Cell(glyph, ink, ground)) }
}

pub fn fits_line(text: Str) -> Bool { text.char_count() <= line_width }

// Adds a line of words at the bottom, after a margin of one column. With a long name in it, the
// line may reach the right edge.
pub fn Plate.add_line(edit self, text: Str, ink: Ink = :black, ground: Ink = :paper) {
  claim @rows.size == (old self).rows.size + 1
  claim every other: Ink {
    if other != ink and other != ground and (old self).lacks(other) { @lacks(other) }
  }

  if not fits_line(text) { panic("a caption is too long for the page") }
  @rows.push([Cell(' ', ink, ground); width])
  @write(1, @rows.size - 1, text, ink, ground)
}

// Returns a plate of just this line.
pub fn of_line(text: Str, ink: Ink = :black, ground: Ink = :paper) -> Plate {
  var block = Plate(0)
  block.add_line(text, ink, ground)
  block
}

// Returns a plate with both parts as one line if they fit, and otherwise as two.
pub fn folded(start: Str, end: Str, ink: Ink = :black, ground: Ink = :paper) -> Plate {
  whole = "{start} {end}"
  if fits_line(whole) { return of_line(whole, ink, ground) }

  var block = of_line(start, ink, ground)
  block.add_line(end, ink, ground)
  block
}

pub fn Plate.add_plate(edit self, below: Plate) {
  claim every ink: Ink {
    if (old self).lacks(ink) and below.lacks(ink) { @lacks(ink) }
  }

  @rows.extend(below.rows)
}

pub fn Plate.print(self, support: ColorSupport) -> Text {
  var text = ""
  for row in @rows {
    text.add(if ink.has_color(support) { color_line(row, support) } else { plain_line(row) })
    text.push('\n')
  }

  text
}

fn plain_line(row: [Cell]) -> Text {
  var line = ""
  for cell in row { line.push_char(cell.plain) }
  line.trim_end()
}

// Each line sets and resets its own colors, so that it can be shown without the ones above it.
fn color_line(row: [Cell], support: ColorSupport) -> Text {
  var line = ""
  for x, cell in row {
    if x == 0 or cell.ink != row[x - 1].ink or cell.ground != row[x - 1].ground {
      line.add(ink.select(cell.ink, cell.ground, support))
    }

    line.push_char(cell.glyph)
  }

  line + ink.reset
}

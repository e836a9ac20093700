// Cuts the wind into a plate as long strokes that swell and thin, like the grain of a woodblock.
import ./ink { Ink }
import ./plate { Cell, Plate }
import ./wind { Obstacle, Point, Tilt }

// A cell is sampled in this many slices from top to bottom, as block characters come in eighths.
const slices = 8
const rows_between_strokes = 1.5
const gust_columns_per_frame = 7

// A character that inks some slices of a cell. Bit 0 of `inked` is the top slice. Unicode has few
// blocks that hang from the top, so those are printed as a lower block of paper on indigo.
data Gouge { inked: u8, glyph: Char, plain: Char, is_reversed: Bool = false }

const gouges: List<Gouge> = [
  Gouge { inked: 0b0000_0000, glyph: ' ', plain: ' ' },
  Gouge { inked: 0b0001_1000, glyph: '━', plain: '━' },
  Gouge { inked: 0b1000_0000, glyph: '▁', plain: '▁' },
  Gouge { inked: 0b1100_0000, glyph: '▂', plain: '▁' },
  Gouge { inked: 0b1110_0000, glyph: '▃', plain: '▄' },
  Gouge { inked: 0b1111_0000, glyph: '▄', plain: '▄' },
  Gouge { inked: 0b1111_1000, glyph: '▅', plain: '▄' },
  Gouge { inked: 0b1111_1100, glyph: '▆', plain: '▄' },
  Gouge { inked: 0b1111_1110, glyph: '▇', plain: '█' },
  Gouge { inked: 0b1111_1111, glyph: '█', plain: '█' },
  Gouge { inked: 0b0111_1111, glyph: '▁', plain: '█', is_reversed: true },
  Gouge { inked: 0b0011_1111, glyph: '▂', plain: '▀', is_reversed: true },
  Gouge { inked: 0b0001_1111, glyph: '▃', plain: '▀', is_reversed: true },
  Gouge { inked: 0b0000_1111, glyph: '▄', plain: '▀', is_reversed: true },
  Gouge { inked: 0b0000_0111, glyph: '▅', plain: '▀', is_reversed: true },
  Gouge { inked: 0b0000_0011, glyph: '▆', plain: '▔', is_reversed: true },
  Gouge { inked: 0b0000_0001, glyph: '▇', plain: '▔', is_reversed: true },
]

// Whether the cell is in shelter from top to bottom.
pub spec fn is_cell_sheltered(x: Int, row: Int, obstacles: [Obstacle], tilt: Tilt) -> Bool {
  every y in row * wind.ticks_per_row..(row + 1) * wind.ticks_per_row {
    wind.is_sheltered(Point { x, y }, obstacles, tilt)
  }
}

// Inks the wind over each cell's ground, wherever no obstacle gives shelter.
pub fn cut(edit block: Plate, tilt: Tilt, frame: Int, obstacles: [Obstacle]) {
  claim block.adds_no(:vermilion, old block)
  claim every row in 0..block.rows.size {
    every x in 0..plate.width {
      if is_cell_sheltered(x, row, obstacles, tilt)
          and not (old block).rows[row][x].shows(:indigo) {
        not block.rows[row][x].shows(:indigo)
      }
    }
  }

  for row in 0..block.rows.size {
    for x in 0..plate.width {
      gouge = nearest_gouge(inked_slices(x, row, tilt, frame, obstacles))
      block.put(x, row, gouge.cell(block.rows[row][x].ground))
    }
  }
}

fn inked_slices(x: Int, row: Int, tilt: Tilt, frame: Int, obstacles: [Obstacle]) -> u8 {
  claim if is_cell_sheltered(x, row, obstacles, tilt) { result == 0 }

  var inked: u8 = 0
  for slice in 0..slices {
    point = Point { x, y: row * wind.ticks_per_row + 2 * slice + 1 }
    if is_in_stroke(point, tilt, frame) and not wind.is_sheltered(point, obstacles, tilt) {
      inked |= 1 << slice
    }
  }

  inked
}

// The strokes stay where they are from frame to frame, and only their swellings travel downwind,
// since stripes this bold would flicker if they jumped about.
fn is_in_stroke(point: Point, tilt: Tilt, frame: Int) -> Bool {
  // This is the row at which the air at this point crosses the middle of the page.
  streamline = F64(point.y + (point.x - plate.width / 2) * tilt) / F64(wind.ticks_per_row)
  wavered = streamline + 0.2 * (F64(point.x) / 11.0 + streamline * 0.4).sin()
  stroke = (wavered / rows_between_strokes).round()

  // The odd factors only keep neighboring strokes out of step with each other.
  along = F64(point.x + frame * gust_columns_per_frame)
  swell = (along / (19.0 + 5.0 * (stroke * 1.7).sin()) + stroke * 2.4).sin().abs()
  thickness = 0.2 + swell * (0.7 + 0.2 * (stroke * 2.9).sin())
  (wavered - stroke * rows_between_strokes).abs() < thickness / 2.0
}

// Even the thinnest stroke leaves some ink, or a gap in it could be taken for shelter.
fn nearest_gouge(inked: u8) -> Gouge {
  if inked == 0 { return gouges[0] }
  gouges[1..].min_by(gouge => (gouge.inked ^ inked).count_ones()) else panic("there are gouges")
}

fn Gouge.cell(self, ground: Ink) -> Cell {
  if @is_reversed {
    Cell { glyph: @glyph, plain: @plain, ink: ground, ground: :indigo }
  } else {
    Cell { glyph: @glyph, plain: @plain, ink: :indigo, ground }
  }
}

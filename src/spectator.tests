// Reads a game's output as a player would, knowing nothing of how it was drawn.
import extra/tui
import server/scenarios { HostProcess }
import ./excuses { Excuse }
import ./names { own_name }
import ./riders { Rider }

// Marks and pages are read from output in true color.
const vermilion = "227;66;32"

// One printed character, and the two colors that it's in.
pub data Mark { glyph: Char, ink: Text, ground: Text }

pub fn Mark.is_vermilion(self) -> Bool { @ink == vermilion or @ground == vermilion }

pub fn has_vermilion(output: Str) -> Bool { output.contains(";2;{vermilion}") }

// A heading, a picture and two lines of words.
pub data Page { rows: List<List<Mark>> }

// Returns the pages that have this heading.
pub fn pages(output: Str, heading: Str) -> List<Page> {
  lines = output.lines()
  var found = List<Page>()
  for at, line in lines {
    if line.contains("m {heading}  ") {
      found.push(Page { rows: lines[at..at + 23].map(row => marks(row)) })
    }
  }

  found
}

fn marks(line: Str) -> List<Mark> {
  var row = List<Mark>()
  for run in line.trim_suffix("\u{1b}[0m").split_text("\u{1b}[1;38;2;") {
    (colors, some(glyphs)) = run.cut('m') else continue
    (ink, some(ground)) = colors.cut_text(";48;2;") else panic("each code sets both colors")
    for glyph in glyphs.chars { row.push(Mark { glyph, ink, ground }) }
  }

  row
}

pub fn text(row: [Mark]) -> Text {
  var glyphs = ""
  for mark in row { glyphs.push_char(mark.glyph) }
  glyphs
}

pub fn Page.picture(self) -> [List<Mark>] { @rows[1..21] }

// The line about the front, and the line about any mishap.
pub fn Page.captions(self) -> [List<Mark>] { @rows[21..] }

pub fn Page.words(self) -> (Text, Text) { (text(@rows[21]).trim(), text(@rows[22]).trim()) }

// A rider as they appear in a picture. `left` and `top` are the corner of their six by three cells.
pub data Sighting { rider: Rider, left: Int, top: Int, is_sweating: Bool, cry: Text? }

// Finds each pair of wheels, and reads the jersey above it.
pub fn Page.sightings(self) -> List<Sighting> {
  picture = @picture()
  var seen = List<Sighting>()
  for top in 0..picture.size - 2 {
    for left in 0..=picture[top].size - 6 {
      wheels = picture[top + 2][left..left + 6]
      if wheels[0].glyph != '(' or text(wheels) != "(_)(_)" { continue }
      back = text(picture[top][left..left + 6])
      rider = Rider.all.first_where(rider => back.contains(own_name(rider)))
        else panic("a jersey can't be read")
      cry = cry_beside(picture[top + 1], left)
      seen.push(Sighting { rider, left, top, is_sweating: back.starts_with("°'"), cry })
    }
  }

  seen
}

// A cry is all on one ground, and points at the rider who makes it.
fn cry_beside(row: [Mark], left: Int) -> Text? {
  if row.get(left + 6) is some(arrow) and arrow.glyph == '◀' {
    ahead = row[left + 7..]
    text(ahead[..ahead.find_where(mark => mark.ground != arrow.ground) else ahead.size])
  } else if row.get(left - 1) is some(arrow) and arrow.glyph == '▶' {
    behind = row[..left - 1]
    text(behind[(behind.find_last_where(mark => mark.ground != arrow.ground) else -1) + 1..])
  } else {
    none
  }
}

pub fn Page.sighting(self, rider: Rider) -> Sighting {
  @sightings().first_where(seen => seen.rider == rider) else panic("a rider can't be seen")
}

// Who is crying out on this page, and what about.
pub fn Page.mishap(self) -> (Rider, Excuse)? {
  seen = try @sightings().first_where(seen => seen.cry is not none)
  excuse = Excuse.all.first_where(excuse => seen.cry == excuse.cry) else panic("a cry is garbled")
  (seen.rider, excuse)
}

// Whoever is sweating with nobody ahead of them.
pub fn Page.sweating_in_front(self) -> List<Rider> {
  all = @sightings()
  all
    .filter(seen => seen.is_sweating and all.all(other => other.left <= seen.left))
    .map(seen => seen.rider)
}

// The riders who are never seen sweating at the front, which is what the title says to watch for.
pub fn suspects(viewing: [Page]) -> List<Rider> {
  workers = viewing.flat_map(page => page.sweating_in_front())
  Rider.all.filter(rider => not workers.has(rider))
}

// The rows of every picture in both viewings of a single ride.
pub fn pictures(output: Str) -> Text {
  viewed = pages(output, "The ride") + pages(output, "The replay")
  expect viewed.size == 240
  viewed.flat_map(page => page.picture().map(row => text(row))).join("\n")
}

// The functions from here on don't need true color.
pub fn without_color(line: Str) -> Text {
  runs = line.split_text("\u{1b}[").list()
  runs[0] + runs[1..].map(run => run.cut('m').1 else panic("a code ends with m")).join("")
}

// The 23 lines of each frame of a first viewing, however it's colored.
pub fn first_viewings(output: Str) -> List<Text> {
  lines = output.lines()
  List
    .filled_by(lines.size, at => at)
    .filter(at => lines[at].contains(" The ride  "))
    .map(at => lines[at..at + 23].join("\n"))
}

// The last column at which this part begins, or -1 if the row doesn't have it.
pub fn column_of(row: Str, part: Str) -> Int {
  pieces = row.split_text(part).list()
  if pieces.size == 1 { -1 } else { pieces[..pieces.size - 1].join(part).char_count() }
}

// The lines between the first question and its verdict.
pub fn answers_to_strays(output: Str) -> List<Text> {
  rest = output.cut_text("Type a name or a color.\n").1 else panic("there's a question")
  rest.cut_text(" The verdict").0.lines().map(line => "{line.trim()}")
}

// The six lines of a tally, from the top down, without their color.
pub data Tally { bars: List<Text> }

pub fn tallies(output: Str) -> List<Tally> {
  output.split_text("Frames spent in the wind").list()[1..].map(rest => {
    Tally { bars: rest.lines()[2..8].map(line => without_color(line)) }
  })
}

// Each bar's name and number, as in "Bas 44, Cor 34, …".
pub fn Tally.figures(self) -> Text {
  @bars.map(bar => bar.replace("▇", "").replace("░", "").words().list().join(" ")).join(", ")
}

// The rows that can be seen in a terminal of 80 by 24.
pub fn screen(game: HostProcess) -> List<Text> {
  var pane = tui.Pane.new(80, 24, 0)
  _ = pane.push(game.terminal_output().bytes)
  pane.frame(0).text().lines().map(row => "{row}")
}

// Reads a game's output as a player would, knowing nothing of how it was drawn. It's for output in
// true color.
import ./riders { Rider }

const vermilion = "227;66;32"

// One printed character, and the two colors that it's in.
pub data Mark { glyph: Char, ink: Text, ground: Text }

pub fn Mark.is_vermilion(self) -> Bool { @ink == vermilion or @ground == vermilion }

pub fn has_vermilion(output: Str) -> Bool { output.contains(";2;{vermilion}") }

// A heading, a picture and two lines of words.
pub data Page { rows: List<List<Mark>> }

// Returns the pages that have this heading.
pub fn pages(output: Str, heading: Str) -> List<Page> {
  lines = output.lines()
  var found = List<Page>()
  for at, line in lines {
    if line.contains("m {heading}  ") {
      found.push(Page { rows: lines[at..at + 23].map(row => marks(row)) })
    }
  }

  found
}

fn marks(line: Str) -> List<Mark> {
  var row = List<Mark>()
  for run in line.trim_suffix("\u{1b}[0m").split_text("\u{1b}[1;38;2;") {
    (colors, some(glyphs)) = run.cut('m') else continue
    (ink, some(ground)) = colors.cut_text(";48;2;") else panic("each code sets both colors")
    for glyph in glyphs.chars { row.push(Mark { glyph, ink, ground }) }
  }

  row
}

pub fn text(row: [Mark]) -> Text {
  var glyphs = ""
  for mark in row { glyphs.push_char(mark.glyph) }
  glyphs
}

pub fn Page.picture(self) -> [List<Mark>] { @rows[1..21] }

// The line about the front, and the line about any mishap.
pub fn Page.captions(self) -> [List<Mark>] { @rows[21..] }

pub fn Page.words(self) -> (Text, Text) { (text(@rows[21]).trim(), text(@rows[22]).trim()) }

// A rider as they appear in a picture. `left` and `top` are the corner of their six by three cells.
pub data Sighting { rider: Rider, left: Int, top: Int, is_sweating: Bool, cry: Text? }

// Finds each pair of wheels, and reads the jersey above it.
pub fn Page.sightings(self) -> List<Sighting> {
  picture = @picture()
  var seen = List<Sighting>()
  for top in 0..picture.size - 2 {
    for left in 0..=picture[top].size - 6 {
      wheels = picture[top + 2][left..left + 6]
      if wheels[0].glyph != '(' or text(wheels) != "(_)(_)" { continue }
      back = text(picture[top][left..left + 6])
      rider = Rider.all.first_where(rider => back.contains(rider.title))
        else panic("a jersey can't be read")
      cry = cry_beside(picture[top + 1], left)
      seen.push(Sighting { rider, left, top, is_sweating: back.starts_with("°'"), cry })
    }
  }

  seen
}

// A cry is all on one ground, and points at the rider who makes it.
fn cry_beside(row: [Mark], left: Int) -> Text? {
  if row.get(left + 6) is some(arrow) and arrow.glyph == '◀' {
    ahead = row[left + 7..]
    text(ahead[..ahead.find_where(mark => mark.ground != arrow.ground) else ahead.size])
  } else if row.get(left - 1) is some(arrow) and arrow.glyph == '▶' {
    behind = row[..left - 1]
    text(behind[(behind.find_last_where(mark => mark.ground != arrow.ground) else -1) + 1..])
  } else {
    none
  }
}

pub fn Page.sighting(self, rider: Rider) -> Sighting {
  @sightings().first_where(seen => seen.rider == rider) else panic("a rider can't be seen")
}

// Whoever is sweating with nobody ahead of them.
pub fn Page.sweating_in_front(self) -> List<Rider> {
  all = @sightings()
  all
    .filter(seen => seen.is_sweating and all.all(other => other.left <= seen.left))
    .map(seen => seen.rider)
}

// The riders who are never seen sweating at the front, which is what the title says to watch for.
pub fn suspects(viewing: [Page]) -> List<Rider> {
  workers = viewing.flat_map(page => page.sweating_in_front())
  Rider.all.filter(rider => not workers.has(rider))
}

pub fn without_color(line: Str) -> Text {
  runs = line.split_text("\u{1b}[").list()
  runs[0] + runs[1..].map(run => run.cut('m').1 else panic("a code ends with m")).join("")
}

// The figures of each tally, from its top bar down, as in "Bas 44, Cor 34, …".
pub fn tallies(output: Str) -> List<Text> {
  output.split_text("Frames spent in the wind").list()[1..].map(rest => {
    bars = rest.lines()[2..8].map(line => without_color(line).replace("▇", "").replace("░", ""))
    bars.map(bar => bar.words().list().join(" ")).join(", ")
  })
}

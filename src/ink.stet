// The printer's inks, and the escape codes that mix them on a terminal.
import colors { ColorSupport }

// `basic` is one of the 16 colors that every color terminal has. Only vermilion may be red.
pub table Ink | rgb: (u8, u8, u8) | indexed: u8 | basic: u8 {
  paper       | (244, 235, 212)   | 230         | 15
  field       | (219, 205, 150)   | 186         | 7
  indigo      | (48, 66, 136)     | 25          | 4
  black       | (28, 24, 26)      | 234         | 0
  vermilion   | (227, 66, 32)     | 202         | 9
  umber       | (104, 68, 40)     | 94          | 3
  yellow      | (250, 196, 20)    | 220         | 11
  green       | (20, 120, 60)     | 28          | 2
  purple      | (128, 44, 150)    | 91          | 5
  sky         | (90, 205, 225)    | 81          | 14
  pink        | (248, 150, 200)   | 218         | 13
}

pub fn has_color(support: ColorSupport) -> Bool { support is not :plain | :no_color }

pub const reset = "\u{1b}[0m"

// Returns the code that switches to `ink` on `ground`, which is empty if there's no color. The
// type is bold, except with 16 colors, where many terminals would make bold black gray.
pub fn select(ink: Ink, ground: Ink, support: ColorSupport) -> Text {
  match support {
    :plain | :no_color => ""
    :ansi16 => "\u{1b}[{basic_code(ink)};{basic_code(ground) + 10}m"
    :ansi256 => "\u{1b}[1;38;5;{ink.indexed};48;5;{ground.indexed}m"
    :true_color => "\u{1b}[1;38;2;{channels(ink)};48;2;{channels(ground)}m"
  }
}

fn basic_code(ink: Ink) -> Int {
  if ink.basic < 8 { 30 + Int(ink.basic) } else { 82 + Int(ink.basic) }
}

fn channels(ink: Ink) -> Text {
  (red, green, blue) = ink.rgb
  "{red};{green};{blue}"
}

expect select(:indigo, :paper, :ansi16) == "\u{1b}[34;107m"
expect select(:indigo, :paper, :ansi256) == "\u{1b}[1;38;5;25;48;5;230m"
expect select(:indigo, :paper, :true_color) == "\u{1b}[1;38;2;48;66;136;48;2;244;235;212m"
expect select(:indigo, :paper, :no_color) == ""

test "no two inks look alike on any color terminal" {
  support = each(ColorSupport.ansi16, ColorSupport.ansi256, ColorSupport.true_color)
  expect Set.of(Ink.all.map(ink => select(ink, :paper, support))).size == Ink.all.size
}

test "only vermilion is red, on any color terminal" {
  ink = each(Ink.all)
  (red, green, blue) = ink.rgb
  expect (red >= 150 and green < 110 and blue < 110) == (ink == :vermilion)
  expect (ink.basic is 1 | 9) == (ink == :vermilion)

  // From 16 on, an index has six levels each of red, green and blue, and from 232 it's a gray.
  levels = Int(ink.indexed) - 16
  expect levels >= 0
  expect (3 <= levels / 36 < 6 and levels / 6 % 6 < 2 and levels % 6 < 2) == (ink == :vermilion)
}

// Lays out the sheets that are printed one after another.
import ./accusation { Verdict }
import ./captions
import ./film { Frame }
import ./finish { Panel }
import ./grain
import ./names { Names }
import ./plate { Plate }
import ./ride { Ride }
import ./riders { Figure, Rider }
import ./rota { Spell }
import ./score { Outcome, Scorecard }
import ./stage { Stage }
import ./wind { Obstacle }

// A sheet may have all of a terminal's rows but the one that the cursor takes.
const screen_rows = 24
const sheet_rows = screen_rows - 1

// A heading is one row, with a margin of one column at each end.
const heading_rows = 1
const heading_width = plate.width - 2

// `beats` is how many frames' time the sheet is left to be looked at.
pub type Sheet { pub readonly block: Plate, pub readonly beats: Int = 1 }
  // It fits a terminal of 80 by 24, in which the cursor takes a row.
  claim plate.width <= 80 and @block.rows.size + 1 <= 24

// How many more rows can follow it before its top leaves such a terminal.
pub fn Sheet.spare_rows(self) -> Int { sheet_rows - @block.rows.size }

pub spec fn Sheet.has_no_vermilion(self) -> Bool { @block.lacks(:vermilion) }

// Every frame is the same height, so that each takes the last one's place as the terminal scrolls.
pub fn framed(heading: Str, picture: Plate) -> Plate {
  claim result.rows.size == picture.rows.size + 1
  claim if picture.lacks(:vermilion) { result.lacks(:vermilion) }

  var block = plate.of_line(heading, :paper, :black)
  block.add_plate(picture)
  block
}

pub fn title(seed: u32, names: Names) -> Sheet {
  claim result.has_no_vermilion()

  rules: List<Text> = [
    "Six riders share the work in a gale. Whoever is in front takes the wind, and",
    "the rest shelter in the bare paper behind. One of them is a cheat.",
    "",
    "Honest riders have mishaps too, so never mind the excuses. You have one",
    "minute to notice who is never seen sweating at the front.",
  ]

  title_page("Ride {seed}", rules, names)
}

pub fn stage_title(seed: u32, stage: Stage, names: Names) -> Sheet {
  claim result.has_no_vermilion()

  rules: List<Text> = [
    "Six riders share the work in a gale. Whoever is in front takes the wind, and",
    "the rest shelter in the bare paper behind. Each stage draws its cheat afresh.",
    "Notice who is never seen sweating at the front.",
    "",
    "{stage.stake} points are at stake. For a second look, type \"again\" at the question.",
    "You get one a stage, and it halves the points.",
  ]

  title_page("Tour {seed}, {stage.label()}: {stage.title}", rules, names)
}

// A title fills the screen as a frame does, so its signboard takes whatever rows are left.
fn title_page(name: Str, rules: [Text], names: Names) -> Sheet {
  claim result.has_no_vermilion()

  var below = Plate(1)
  for line in rules { below.add_line(line) }
  below.add_plate(lineup(names))

  var block = framed(name, signboard(sheet_rows - heading_rows - below.rows.size))
  block.add_plate(below)
  Sheet { block, beats: 20 }
}

// The game's name, on a sign that stands in the wind.
fn signboard(height: Size) -> Plate {
  claim result.rows.size == height and result.lacks(:vermilion)

  name = "W H O   S K I P P E D   T H E I R   T U R N"
  sign = Obstacle { left: 28, top: 2, width: name.size + 4, height: 3, reach: 40 }
  var picture = Plate(height)
  grain.cut(edit picture, wind.full_tilt, 0, [sign])
  for y, words in ["", "  {name}", ""] {
    picture.write(sign.left, sign.top + y, words.pad_end(sign.width), :paper, :black)
  }

  picture
}

// The six riders side by side, each above the name of their color.
fn lineup(names: Names) -> Plate {
  claim result.lacks(:vermilion)

  var block = Plate(6)
  for place, rider in Rider.all {
    x = 10 + 12 * place
    Figure { rider, x, y: 2 }.draw(edit block, 0, names)
    block.write(x - rider.color.size / 2 - rider.color.size % 2, 4, rider.color, :black)
  }

  block
}

// This isn't told who the cheat is, so it can't print them any differently.
pub fn first_viewing(
  spells: [Spell],
  frames: [Frame],
  names: Names,
  stage: Stage? = none,
) -> List<Sheet> {
  claim every sheet in result { sheet.has_no_vermilion() }

  frames.map(frame => {
    (front, mishap) = captions.commentary(spells, frame, names)
    var block = framed(heading("The ride", stage, frame, frames.size), frame.scene.draw(names))
    block.add_line(front)
    block.add_line(mishap)
    Sheet { block }
  })
}

pub fn question(names: Names, offers_look: Bool = false) -> Sheet {
  claim result.has_no_vermilion()

  var block = framed("One kilometer to go", lineup(names))
  block.add_line("Who skipped their turn? Type a name or a color.")
  prompt(block, offers_look)
}

pub fn question_again(names: Names, offers_look: Bool = false) -> Sheet {
  claim result.has_no_vermilion()

  listed = Rider.all.map(rider => names.of(rider)).join(", ")
  prompt(plate.folded("Type just one name or color:", "{listed}."), offers_look)
}

pub fn which_jersey(name: Str, offers_look: Bool) -> Sheet {
  claim result.has_no_vermilion()

  prompt(
    plate.of_line("More than one jersey reads \"{name}\". Type that rider's color."),
    offers_look,
  )
}

pub fn no_third_look() -> Sheet {
  claim result.has_no_vermilion()

  prompt(plate.of_line("You've had your second look."))
}

pub fn choice() -> Sheet { prompt(plate.of_line("Type replay, next or stop.")) }

// A sheet that asks the player to type. It has no beats, since the game waits for their line.
fn prompt(take block: Plate, offers_look: Bool = false) -> Sheet {
  proved require block.rows.size < sheet_rows  // There's room for the offer.

  if offers_look {
    block.add_line(`Or type "again" for a second look, at half the points.`)
  }

  Sheet { block, beats: 0 }
}

pub fn verdict(outing: Ride, judged: Verdict, names: Names) -> Sheet {
  cheat = names.of(outing.cheat)
  var block = framed("The verdict", Plate(1))
  block.add_line(ruling(outing, judged, names))
  block.add_line(
    "It was {cheat}. Here is the same ride again, with {cheat} in vermilion.",
    :vermilion,
  )
  block.add_line("")
  Sheet { block, beats: 10 }
}

fn ruling(outing: Ride, judged: Verdict, names: Names) -> Text {
  match judged {
    :caught => "Quite right. {names.of(outing.cheat)} is shocked, and not at all out of breath."
    :wronged(rider) => {
      turns = outing.spells.count(spell => spell.leader() == rider and spell.stretch != :barn)
      "Wrong. {names.of(rider)} took {turns} turns in the wind, and is too tired to be hurt."
    }
    :no_charge => "You name nobody, which suits one rider very well."
  }
}

pub fn stage_verdict(outing: Ride, outcome: Outcome, names: Names) -> Sheet {
  var block = framed(with_stage("The verdict", outcome.stage), Plate(1))
  block.add_line(ruling(outing, outcome.verdict(), names))
  block.add_line("It was {names.of(outing.cheat)}. You earn {points(outcome)}.", :vermilion)
  block.add_line("")
  dodges = captions.dodges(outing.spells, outing.frames, outing.cheat, names)
  if dodges.size != 3 { panic("a cheat dodges three turns") }

  // The longest caption leaves no room on its line for the frame.
  for dodge in dodges {
    block.add_line(dodge.text)
    block.add_line("         It begins at frame {dodge.frame}.", :indigo)
  }

  block.add_line("")
  block.add_plate(choice().block)
  prompt(block)
}

fn points(outcome: Outcome) -> Text { outcome.points().with_noun("point", "points") }

pub fn replay(outing: Ride, names: Names, stage: Stage? = none) -> List<Sheet> {
  outing.frames.map(frame => {
    picture = frame.scene.draw_exposing(outing.cheat, names)
    var block = framed(heading("The replay", stage, frame, outing.frames.size), picture)
    (front, mishap) = captions.hindsight(outing.spells, frame, outing.cheat, names)
    for at, caption in [front, mishap] {
      invariant block.rows.size == 1 + picture.rows.size + at

      if caption.is_dodge {
        block.add_line(caption.text, :paper, :vermilion)
      } else {
        block.add_line(caption.text)
      }
    }

    Sheet { block }
  })
}

// A bar for each rider, with a column for each frame that they spent in the wind.
pub fn tally(outing: Ride, names: Names) -> Sheet {
  var bars = Plate(Rider.all.size + 2)
  longest = Rider.all.map(rider => names.of(rider).size).max() else panic("there are six riders")
  for place, rider in Rider.all.sorted_by(rider => -ride.frames_in_wind(outing.frames, rider)) {
    total = ride.frames_in_wind(outing.frames, rider)
    leading = ride.frames_leading_in_wind(outing.frames, rider)
    y = place + 1
    if rider == outing.cheat {
      bars.write(1, y, names.of(rider), :paper, :vermilion)
    } else {
      bars.write(1, y, names.of(rider), rider.lettering, rider.jersey)
    }

    bar = "▇".repeat(leading) + "░".repeat(total - leading)
    bars.write(longest + 3, y, "{bar} {total}", :indigo)
  }

  bars.add_line("▇ at the front   ░ anywhere else", :indigo)
  Sheet { block: framed("Frames spent in the wind", bars), beats: 12 }
}

// The finish is shown in two parts, the last kilometer and the prize-giving, and `name` says which.
pub fn finish_panels(name: Str, panels: [Panel], cheat: Rider, names: Names) -> List<Sheet> {
  panels.map(panel => {
    var block = framed(name, panel.scene.draw_exposing(cheat, names))
    block.add_line(panel.lines.0)
    block.add_line(panel.lines.1)
    Sheet { block }
  })
}

pub fn closing_line(seed: u32, names: Names) -> Sheet {
  Sheet { block: closing_words("ride", "--ride {seed}", names), beats: 0 }
}

// They never break just before --names, where the first line would look complete.
fn closing_words(game: Str, options: Str, names: Names) -> Plate {
  words = "To set this {game} for a friend, use"
  list = names.list()
  all_options = if list.is_empty() { options } else { "{options} --names {list}" }
  if plate.fits_line(all_options) {
    plate.folded(words, all_options, :paper, :black)
  } else {
    plate.folded("{words} {options} --names", list, :paper, :black)
  }
}

pub fn standings(seed: u32, card: Scorecard, names: Names) -> Sheet {
  var block = framed("The standings", Plate(1))
  for at, stage in Stage.all {
    account = card.outcomes.get(at).map(outcome => standing(outcome, names)) else "not ridden"
    block.add_line("Stage {stage.number}: {account}")
  }

  block.add_line("")
  block.add_line("Total: {card.total()} of {score.perfect}")
  block.add_line(remark(card.total()))
  block.add_line("")
  block.add_plate(closing_words("tour", "--tour --ride {seed}", names))
  Sheet { block, beats: 0 }
}

fn standing(outcome: Outcome, names: Names) -> Text {
  cheat = names.of(outcome.cheat)
  accused = outcome.accused.map(rider => names.of(rider)) else "nobody"
  looks = if outcome.looked_twice { "twice" } else { "once" }
  "{cheat} cheated. You looked {looks} and accused {accused}, for {points(outcome)}."
}

table remark(total: Int) -> Str {
  0      => "The cheats hope that you are free again next year."
  1..=5  => "You noticed something, which is more than the officials did."
  6..=11 => "The cheats regard you as an inconvenience."
  else   => "Nothing gets past you. You will not be invited back."
}

// The name is at the left of a heading, and any stage is in its middle.
fn with_stage(name: Str, stage: Stage?) -> Text {
  label = stage?.label() else ""
  name.pad_end((heading_width - label.size) / 2) + label
}

fn heading(name: Str, stage: Stage?, frame: Frame, count: Int) -> Text {
  number = "frame {frame.scene.frame + 1} of {count}"
  with_stage(name, stage).pad_end(heading_width - number.size) + number
}

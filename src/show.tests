import ./names { list_of_size, longest_names, own_name }

test "the title and each frame are 23 rows, and have no vermilion before the accusation" {
  ride = Ride(u32(each(0..4)))
  for sheet in [title(4_294_967_295, Names())] + first_viewing(ride.spells, ride.frames, Names()) {
    expect sheet.block.rows.size == 23
    expect sheet.block.rows.all(
      row => row.all(cell => cell.ink != :vermilion and cell.ground != :vermilion)
    )
  }
}

test "the replay is the very same ride, but for the ink on the cheat" {
  set_time_limit(120s)
  outing = Ride.for_stage(u32(each(0..4)), each(Stage.all))
  first = first_viewing(outing.spells, outing.frames, Names())
  again = replay(outing, Names())
  expect again.size == first.size
  for at, frame in outing.frames {
    cheat = frame.scene.figure(outing.cheat)
    expect again[at].block.rows.size == 23 and again[at].beats == first[at].beats
    for y in 0..frame.scene.draw(Names()).rows.size {
      for x, before in first[at].block.rows[y + 1] {
        after = again[at].block.rows[y + 1][x]
        is_vermilion = after.ink == :vermilion or after.ground == :vermilion
        is_cheat = cheat.x - 3 <= x < cheat.x + 3 and (y - cheat.y).abs() <= 1
        could_be_cry = cheat.cry is not none and y == cheat.y and (x - cheat.x).abs() <= 14
        expect after.glyph == before.glyph
        if is_cheat { expect is_vermilion }
        if after != before { expect is_vermilion and (is_cheat or could_be_cry) }
      }
    }
  }
}

test "without color, the replay fills in the cheat's wheels" {
  for sheet in replay(Ride(7), Names()) {
    printed = sheet.block.print(:plain)
    expect printed.count("(#)(#)") == 1 and printed.count("(_)(_)") == 5
  }
}

test "the tally has the cheat last, with no time at the front" (seed: u32) {
  outing = Ride(seed)
  bars = tally(outing, Names()).block.print(:plain).lines()[2..8]
  expect bars[5].starts_with(" {own_name(outing.cheat)}") and not bars[5].contains("▇")
  for bar in bars {
    expect bar.words().last()?.to_int() == bar.count("▇") + bar.count("░")
  }
}

test "a wronged rider is credited with just the turns that they were seen to take" (seed: u32) {
  outing = Ride(seed)
  for rider in Rider.all {
    if rider == outing.cheat { continue }
    in_wind = outing.frames.filter(frame => {
      frame.leader().rider == rider and frame.scene.is_exposed(frame.leader())
    })

    turns = Set.of(in_wind.map(frame => frame.spell)).size
    expect verdict(outing, :wronged(rider), Names()).block
      .print(:plain)
      .contains("Wrong. {own_name(rider)} took {turns} turns in the wind")
  }
}

test "every verdict names the cheat, and only one says that you're right" {
  outing = Ride(7)
  judged = each(Verdict.caught, Verdict.wronged(:ada), Verdict.no_charge)
  words = verdict(outing, judged, Names()).block.print(:plain)
  expect words.contains("It was Eli. Here is the same ride again, with Eli in vermilion.")
  expect words.contains("right") == (judged == :caught)
  expect words.contains("Wrong") == (judged is :wronged(_))
}

test "the title's sign casts a wedge down the wind" {
  rows = title(7, Names()).block.rows
  expect rows[8][26..46].all(cell => cell.glyph == ' ')
}

test "the question shows each rider in their jersey, above a color that accuses them" {
  rider = each(Rider.all)
  block = question(Names()).block
  lines = block.print(:plain).lines()
  x = lines[2].cut_text(own_name(rider)).0.char_count()
  expect block.rows[2][x].ground == rider.jersey
  expect accusation.read(lines[5][x - 3..min(x + 6, lines[5].size)], Names()) == :accuses(rider)
}

// These begin one another, and the riders' own names and colors, so jerseys often read alike. Some
// are also a key's last letter and then another's first letters.
type Friend =
  | al
  | ali
  | alice
  | alina
  | adam
  | basil
  | eli
  | elias
  | blu
  | blue
  | jo
  | joe
  | joel
  | bjorn
  | baldo
  | fali
  | oali
  | luella

// What a player reads on this rider's back at the question.
fn letters_seen_on(rider: Rider, names: Names) -> Text {
  var letters = ""
  for cell in question(names).block.rows[2] {
    if cell.ground == rider.jersey { letters.push_char(cell.glyph) }
  }

  letters
}

test "typing the letters on a jersey never accuses a different rider" (friends: List<Friend>) {
  list = Set.of(friends).keys().first_items(6).map(friend => "{friend.name}").join(",")
  names = Names.parse(list) catch _ { return }
  for rider in Rider.all {
    seen = letters_seen_on(rider, names)
    for line in ["{seen}", seen.lower_ascii(), "{seen.upper_ascii()}, {seen}!"] {
      for key in ["", "\u{1b}", "\u{1b}b", "\u{1b}f", "\u{1b}[A", "\u{1b}OH"] {
        if accusation.read(key + line, names) is :accuses(accused) { expect accused == rider }
      }
    }
  }
}

test "the tally has only the cheat in vermilion" {
  rows = tally(Ride(u32(each(0..4))), Names()).block.rows[2..8]
  expect rows.map(row => row[1].ground == :vermilion) == [false, false, false, false, false, true]
}

fn lines_of(sheet: Sheet) -> List<Text> { sheet.block.print(:plain).lines().map(line => "{line}") }

test "a stage's title has its name, the tour, the stake and the second look, and no dodge" {
  (stage, top, stake) = each(
    (Stage.first, "Stage 1 of 3: The Turnip Flats", 2),
    (Stage.second, "Stage 2 of 3: The Long Dike", 4),
    (Stage.third, "Stage 3 of 3: Cape Regret", 6),
  )

  lines = lines_of(stage_title(4_294_967_295, stage, Names()))
  expect lines.size == 23 and lines[0] == " Tour 4294967295, {top}"
  words = lines.join("\n")
  expect words.contains(" {stake} points are at stake.") and words.contains(`type "again"`)
  expect ["barn", "mishap", "excuse", "double"].all(hint => not words.lower_ascii().contains(hint))
}

test "stage 1 is the ride itself, with the stage in each frame's heading" {
  outing = Ride(7)
  alone = first_viewing(outing.spells, outing.frames, Names()) + replay(outing, Names())
  staged =
    first_viewing(outing.spells, outing.frames, Names(), :first) + replay(outing, Names(), :first)
  expect staged.size == 240
  for at, sheet in staged {
    expect sheet.block.rows[1..] == alone[at].block.rows[1..]
    top = lines_of(sheet)[0]
    expect top.contains("Stage 1 of 3")
    expect top.replace("Stage 1 of 3", " ".repeat(12)) == lines_of(alone[at])[0]
  }
}

test "a stage's verdict has the points, and each dodge with its frame" {
  outcome = Outcome { stage: :first, cheat: :eli, accused: :eli, looked_twice: false }
  expect lines_of(stage_verdict(Ride(7), outcome, Names())) == [
    " The verdict                      Stage 1 of 3",
    "",
    " Quite right. Eli is shocked, and not at all out of breath.",
    " It was Eli. You earn 2 points.",
    "",
    " Dodge 1: Eli loses a cap, at the third attempt.",
    "          It begins at frame 37.",
    " Dodge 2: Eli hears a noise in the chain, audible only from second place.",
    "          It begins at frame 69.",
    " Dodge 3: Eli leads heroically for the exact length of a barn.",
    "          It begins at frame 113.",
    "",
    " Type replay, next or stop.",
  ]
}

test "a verdict's dodges begin where the cheat first leads or cries out" (seed: u32, stage: Stage) {
  outing = Ride.for_stage(seed, stage)
  cheat = outing.cheat
  is_dodging = [false] + outing.frames.map(frame => {
    frame.leader().rider == cheat or frame.scene.figure(cheat).cry is not none
  })

  starts = List
    .filled_by(outing.frames.size, at => at + 1)
    .filter(at => is_dodging[at] and not is_dodging[at - 1])
  lines = lines_of(
    stage_verdict(outing, Outcome { stage, cheat, accused: none, looked_twice: false }, Names())
  )
  expect [lines[6], lines[8], lines[10]] == starts.map(at => "          It begins at frame {at}.")
  expect lines.count(line => line.ends_with("length of a barn.")) == Int(stage) + 1
}

test "the standings say how each stage was called, and nothing of one that wasn't ridden" {
  var card = Scorecard()
  card.record(Outcome { stage: :first, cheat: :eli, accused: :eli, looked_twice: true })
  card.record(Outcome { stage: :second, cheat: :cor, accused: :ada, looked_twice: false })
  expect lines_of(standings(4_294_967_295, card, Names())) == [
    " The standings",
    "",
    " Stage 1: Eli cheated. You looked twice and accused Eli, for 1 point.",
    " Stage 2: Cor cheated. You looked once and accused Ada, for 0 points.",
    " Stage 3: not ridden",
    "",
    " Total: 1 of 12",
    " You noticed something, which is more than the officials did.",
    "",
    " To set this tour for a friend, use --tour --ride 4294967295",
  ]
}

expect remark(each(0..=12)).char_count() <= 78

test "the tally's bars begin in one column, after the longest name, and none is cut short" (
  seed: u32,
  stage: Stage,
) {
  (list, column) = each((longest_names, 11), ("Hanna,Jo", 8), ("Jo", 6))
  (outing, names) = (Ride.for_stage(seed, stage), Names.parse(list))
  bars = lines_of(tally(outing, names)).map(bar => bar.replace("░", "▇"))
  for rider in Rider.all {
    total = ride.frames_in_wind(outing.frames, rider)
    expect bars.has(" {names.of(rider)}".pad_end(column) + "{"▇".repeat(total)} {total}")
  }
}

test "the longest names fit in the question, the verdicts and the standings" {
  names = Names.parse(longest_names)
  printed = question_again(names).block.print(:plain)
  expect printed == " Type just one name or color:\n {longest_names.replace(",", ", ")}.\n"
  expect lines_of(verdict(Ride(7), :wronged(:ada), names))[2..4] == [
    " Wrong. Annelies took 2 turns in the wind, and is too tired to be hurt.",
    " It was Emmanuel. Here is the same ride again, with Emmanuel in vermilion.",
  ]

  var card = Scorecard()
  card.record(Outcome { stage: :first, cheat: :eli, accused: :ada, looked_twice: true })
  expect lines_of(standings(7, card, names))[2]
    == " Stage 1: Emmanuel cheated. You looked twice and accused Annelies, for 0 points."
}

test "the closing line changes its shape only when it would pass the right edge" {
  (size, after_use, after_names) =
    each((15, " ", " "), (16, "\n ", " "), (50, "\n ", " "), (51, " ", "\n "))
  list = list_of_size(size)
  printed = standings(999_999, Scorecard(), Names.parse(list)).block.print(:plain)
  expect printed.cut_text("for a friend, use").1
    == "{after_use}--tour --ride 999999 --names{after_names}{list}\n"
}

// These tests run the real main on a simulated machine.
import tasks
import server/scenarios { HostProcess, run_command, start_command }
import ./excuses { Excuse }
import ./names { longest_names, six_names }
import ./spectator { Tally }

const second_asking = "Type just one name or color: Ada, Bas, Cor, Dot, Eli, Fay."

fn with_game(scene: fn()) { scenarios.run(main, autostart: false, scene) }

test "a pipe gets no color unless it's asked for" with scenarios {
  with_game(() => {
    expect not run_command("").stdout.contains("\u{1b}")
    expect run_command("--color always").stdout.contains("\u{1b}[1;38;2;48;66;136;")
  })
}

test "a terminal gets color unless it's turned off" with scenarios {
  (command, has_color) = each(
    ("--frame-time 0s", true),
    ("--frame-time 0s --color off", false),
    ("NO_COLOR=1 --frame-time 0s", false),
    ("NO_COLOR=1 --frame-time 0s --color always", true),
  )

  with_game(() => {
    game = start_command(command, has_terminal: true)
    _ = tasks.sleep(1s)
    expect game.terminal_output().contains("Who skipped their turn?")
    expect game.terminal_output().contains("\u{1b}[") == has_color
  })
}

test "a terminal gets 16 colors or 256, as its TERM says" with scenarios {
  (term, code) = each(("xterm", "[97;40m"), ("xterm-256color", "[1;38;5;230;48;5;234m"))
  with_game(() => {
    game = start_command("TERM={term} --ride 7", has_terminal: true)
    _ = tasks.sleep(1s)
    expect game.terminal_output().starts_with("\u{1b}{code} Ride 7")
  })
}

test "--frame-time sets the pace, even in a pipe" with scenarios {
  with_game(() => {
    game = start_command("--frame-time 2s")
    _ = tasks.sleep(45s)
    expect game.stdout().contains("frame 3 ") and not game.stdout().contains("frame 4 ")
  })
}

test "a bad option is refused" with scenarios {
  with_game(() => {
    expect run_command("--color mauve").exit_code == 2
    expect run_command("--help").stdout.contains("usage")
  })
}

test "on a terminal, the title stays for ten seconds and the ride takes a minute" with scenarios {
  with_game(() => {
    game = start_command("--ride 7", has_terminal: true)
    _ = tasks.sleep(9s)
    expect game.terminal_output().contains("Ride 7")
      and not game.terminal_output().contains("frame 1 ")
    _ = tasks.sleep(60s)
    expect game.terminal_output().contains("frame 118 ")
      and not game.terminal_output().contains("frame 120 ")
    _ = tasks.sleep(1s)
    expect game.terminal_output().contains("frame 120 of 120")
  })
}

// Returns the time at which the text is printed, to within a twentieth of a second.
fn wait_for(game: HostProcess, text: Str) -> Moment {
  while not game.terminal_output().contains(text) {
    expect game.exit_code() is none
    _ = tasks.sleep(50ms)
  }

  Clock.now()
}

test "on a terminal, the verdict stays for five seconds and the tally for six" with scenarios {
  with_game(() => {
    game = start_command("--ride 7", has_terminal: true)
    _ = tasks.sleep(5m)
    game.type_text("eli\n")
    verdict = wait_for(game, " The verdict")
    expect 4.9s < wait_for(game, " The replay ") - verdict < 5.1s

    _ = tasks.sleep(59s)
    tally = wait_for(game, " Frames spent in the wind")
    expect 5.9s < wait_for(game, " The last kilometer") - tally < 6.1s
  })
}

test "a terminal of 80 by 24 shows the title and a frame with their headings" with scenarios {
  color = each("always", "off")
  with_game(() => {
    game = start_command("--ride 7 --color {color}", has_terminal: true)
    _ = tasks.sleep(1s)
    expect spectator.screen(game)[0] == " Ride 7"

    _ = tasks.sleep(28750ms)
    rows = spectator.screen(game)
    expect rows[0].starts_with(" The ride ") and rows[0].ends_with(" frame 40 of 120")
    picture = rows[1..21].join("\n")
    expect Rider.all.all(rider => picture.contains(rider.title))
    expect picture.count(" _") == 6 and picture.count("(_)(_)") == 6
    expect rows[21] == " Dot moves up and sets the pace."
    expect rows[22] == " Eli has lost a cap to the wind."
  })
}

// These rides have the three revenges.
test "each sheet fits 80 by 24, and each full one takes the last one's place" with scenarios {
  names = each("", "--names {longest_names}")
  command = "--ride {each(0, 7, 2)} --color {each("always", "off")} {names}"
  with_game(() => {
    lines = run_command(command, input: "?\nada\n").stdout
      .lines()
      .map(line => spectator.without_color(line))
    expect lines.all(line => line.char_count() <= 80)

    starts = List
      .filled_by(lines.size, at => at)
      .filter(at => (full_sheets + short_sheets).any(start => lines[at].starts_with(start)))

    var heights = List<Int>()
    for i, start in starts {
      height = (starts.get(i + 1) else lines.size) - start
      expect height <= 23
      if full_sheets.any(heading => lines[start].starts_with(heading)) { heights.push(height) }
    }

    expect starts[0] == 0 and heights.size == 1 + 240 + 30 + 14 and Set.of(heights).size == 1
  })
}

// How each kind of sheet begins.
const full_sheets: List<Text> = [
  " Ride ",
  " The ride ",
  " The replay ",
  " The last kilometer",
  " The prize-giving",
]

const short_sheets: List<Text> = [
  " One kilometer", " Type just", " The verdict", " Frames spent", " To set this ride",
]

test "a ride's number brings it back" with scenarios {
  with_game(() => {
    first = run_command("").stdout
    number = first.words().get(1) else panic("the title has a number")
    expect run_command("--ride {number}").stdout == first
    expect run_command("").stdout != first
  })
}

test "only the cheat's name is right" with scenarios {
  cheat = Ride(7).cheat
  accused = each(Rider.all)
  with_game(() => {
    played = run_command("--ride 7", input: "{accused.title}\n")
    expect played.exit_code == 0 and played.stdout.contains("It was {cheat.title}.")
    expect played.stdout.contains("Quite right.") == (accused == cheat)
    expect played.stdout.contains("Wrong. {accused.title} took") == (accused != cheat)
  })
}

test "an unclear answer is asked for again, and no answer is no accusation" with scenarios {
  with_game(() => {
    unclear = run_command("--ride 7", input: "\nada or bas\n{Ride(7).cheat.color}").stdout
    expect unclear.count(second_asking) == 2 and unclear.contains("Quite right.")

    silent = run_command("--ride 7")
    expect silent.exit_code == 0 and silent.stdout.contains("You name nobody")
  })
}

test "a sentence with a name in it is asked for again" with scenarios {
  with_game(() => {
    lines = "anyone but Eli\nnot Ada\nAda or E\nit was Eli\nFay\n"
    output = run_command("--ride 7", input: lines).stdout
    expect output.contains("Wrong. Fay took") and output.contains("It was Eli.")
    expect output.count(second_asking) == 4
  })
}

test "b could be Bas, blue or black, and is asked for again" with scenarios {
  with_game(() => {
    output = run_command("--ride 0", input: "b\nB.\nblue\n").stdout
    expect output.contains("Quite right. Dot ") and output.count(second_asking) == 2
  })
}

test "a name, a color, both or an initial is taken at the first asking" with scenarios {
  (seed, line) =
    each((7, "Eli, black"), (7, " ELI! "), (7, "e"), (7, "\u{1b}[Aeli"), (4, "bas"), (4, "green"))

  with_game(() => {
    output = run_command("--ride {seed}", input: "{line}\n").stdout
    expect output.contains("Quite right.") and not output.contains(second_asking)
  })
}

test "an initial after a cursor key is asked for again" with scenarios {
  with_game(() => {
    output = run_command("--ride 7", input: "\u{1b}[Ae\ne\n").stdout
    expect spectator.answers_to_strays(output) == [second_asking]
    expect output.contains("Quite right. Eli is shocked, and not at all out of breath.")
  })
}

test "if the input ends after unclear lines, nobody is accused" with scenarios {
  with_game(() => {
    played = run_command("--ride 7", input: "Eli blue\n\n")
    expect played.stdout.count(second_asking) == 2 and played.stdout.contains("You name nobody")
    expect played.stdout.count(" The replay ") == 120 and played.exit_code == 0
  })
}

test "nothing is revealed until the player answers" with scenarios {
  with_game(() => {
    game = start_command("--ride 7", has_terminal: true)
    _ = tasks.sleep(1h)
    expect game.terminal_output().contains("Who skipped their turn?")
    expect not game.terminal_output().contains("It was")
    game.type_text("ada\n")
    expect game.wait_for_exit(5m) == 0 and game.terminal_output().contains("It was")
  })
}

test "a line typed during the ride waits, and is read as the answer" with scenarios {
  with_game(() => {
    game = start_command("--ride 7", has_terminal: true)
    _ = tasks.sleep(40s)
    game.type_text("eli\n")
    _ = tasks.sleep(29s)
    expect not game.terminal_output().contains("The verdict")
    expect game.wait_for_exit(5m) == 0 and game.terminal_output().contains("Quite right.")
  })
}

test "a reader that goes away ends the game quietly" with scenarios {
  command = each("", "--tour")
  with_game(() => {
    game = start_command(command)
    game.close_output()
    expect game.wait_for_exit(1m) == 141 and game.stderr() == ""
  })
}

// The next tests look only at what's printed. These rides end with different revenges.
fn each_ride() -> u32 { u32(each(7, 999_999, 4_294_967_294)) }

fn printed(seed: u32, answer: Str = "") -> Text {
  run_command("--ride {seed} --color always", input: answer).stdout
}

test "a player who only watches the front catches the cheat" with scenarios {
  seed = each_ride()
  with_game(() => {
    viewing = spectator.pages(printed(seed), "The ride")
    expect viewing.size == 120 and viewing.all(page => page.sightings().size == 6)

    [suspect] = spectator.suspects(viewing) else panic("there should be just one suspect")
    workers = viewing.flat_map(page => page.sweating_in_front())
    for rider in Rider.all {
      if rider != suspect { expect workers.count(worker => worker == rider) >= 14 }
    }

    expect printed(seed, suspect.color).contains("Quite right. {suspect.title} ")
  })
}

test "no vermilion is printed until the player has named somebody" with scenarios {
  seed = each_ride()
  with_game(() => {
    game = start_command("--ride {seed} --color always")
    game.type_text("who knows\n")
    _ = tasks.sleep(1h)
    so_far = game.stdout()
    expect so_far.contains("Who skipped their turn?") and so_far.contains(second_asking)
    expect not spectator.has_vermilion(so_far)

    game.type_text("ada\n")
    expect game.wait_for_exit(1m) == 0 and spectator.has_vermilion(game.stdout())
  })
}

test "the replay that's printed is the ride that was printed first" with scenarios {
  seed = each_ride()
  with_game(() => {
    output = printed(seed)
    first = spectator.pages(output, "The ride")
    again = spectator.pages(output, "The replay")
    expect first.size == 120 and again.size == 120

    [cheat] = spectator.suspects(first) else panic("there should be just one suspect")
    for at, page in first {
      expect spectator.text(again[at].rows[0]).ends_with(" frame {at + 1} of 120 ")
      seen = page.sighting(cheat)
      for y, row in page.picture() {
        for x, before in row {
          after = again[at].picture()[y][x]
          is_cheat = 0 <= x - seen.left < 6 and 0 <= y - seen.top < 3
          cry_size = seen.cry.map(cry => cry.char_count() + 1) else 0
          could_be_cry = y == seen.top + 1 and -cry_size <= x - seen.left < 6 + cry_size
          expect after.glyph == before.glyph
          if is_cheat { expect after.is_vermilion() }
          if after != before { expect after.is_vermilion() and (is_cheat or could_be_cry) }
        }
      }
    }
  })
}

test "a player who only counts the mishaps is left with more than one suspect" with scenarios {
  with_game(() => {
    var mishaps = List<(Rider, Excuse)>()
    for page in spectator.pages(printed(1), "The ride") {
      if page.mishap() is some(mishap) { _ = mishaps.push_unique(mishap) }
    }

    // Any replay shows that a cheat has two.
    suspects = Rider.all.filter(rider => mishaps.count(mishap => mishap.0 == rider) == 2)
    expect suspects.size > 1
  })
}

test "the first viewing's words say who leads and what has gone wrong, and no more" with scenarios {
  seed = each_ride()
  with_game(() => {
    for page in spectator.pages(printed(seed), "The ride") {
      (front, trouble) = page.words()
      [leader] =
        Rider.all.filter(rider => front.contains(rider.title)) else panic("one rider leads")
      expect page.sightings().all(other => other.left <= page.sighting(leader).left)
      expect trouble == match page.mishap() {
        some((rider, excuse)) => "{rider.title} {excuse.report}"
        none => ""
      }
    }
  })
}

test "the replay prints each dodge's caption under it, and clears the honest" with scenarios {
  seed = each_ride()
  with_game(() => {
    output = printed(seed)
    first = spectator.pages(output, "The ride")
    [cheat] = spectator.suspects(first) else panic("there should be just one suspect")
    var dodges = List<Text>()
    for at, page in spectator.pages(output, "The replay") {
      (front, trouble) = page.words()
      (first_front, _) = first[at].words()
      is_leading = first_front.contains(cheat.title)
      is_malingering = page.sighting(cheat).cry is not none
      expect page.captions().map(row => row.any(mark => mark.is_vermilion()))
        == [is_leading, is_malingering]

      if is_leading {
        expect front.ends_with(": {cheat.title} leads heroically for the exact length of a barn.")
        _ = dodges.push_unique(front)
      } else {
        expect front == first_front or front.starts_with("{first_front[..3]} gets a barn by luck")
      }

      match page.mishap() {
        some((rider, excuse)) if rider == cheat => {
          expect trouble.ends_with(": {cheat.title} {excuses.as_dodge(excuse)}")
          _ = dodges.push_unique(trouble)
        }
        some((rider, excuse)) => expect trouble == "{rider.title} {excuses.as_truth(excuse)}"
        none => expect trouble == ""
      }
    }

    expect dodges.map(dodge => "{dodge.cut(':').0}") == ["Dodge 1", "Dodge 2", "Dodge 3"]
  })
}

test "the reckoning adds up the sweat that was seen" with scenarios {
  seed = each_ride()
  with_game(() => {
    output = printed(seed)
    viewing = spectator.pages(output, "The ride")
    sightings = viewing.flat_map(page => page.sightings())
    [Tally { bars }] = spectator.tallies(output) else panic("there's one")
    for rider in Rider.all {
      bar = bars.first_where(bar => bar.starts_with(" {rider.title}")) else panic("each has a bar")
      sweating = sightings.count(seen => seen.rider == rider and seen.is_sweating)
      expect bar.count("▇") == viewing.count(page => {
        page.words().0.contains(rider.title) and page.sighting(rider).is_sweating
      })

      // A rider who is having a mishap doesn't sweat, so the page can't say about those frames.
      troubled = sightings.count(seen => seen.rider == rider and seen.cry is not none)
      expect sweating <= bar.count("▇") + bar.count("░") <= sweating + troubled
    }
  })
}

test "the revenge is taken on the cheat, and the last line has the ride's number" with scenarios {
  seed = each_ride()
  with_game(() => {
    output = printed(seed)
    [cheat] = spectator.suspects(spectator.pages(output, "The ride")) else panic("there's one")
    for heading in ["The last kilometer", "The prize-giving"] {
      pages = spectator.pages(output, heading)
      expect pages.size > 0
      for page in pages {
        branded =
          page.sightings().filter(seen => page.picture()[seen.top][seen.left].is_vermilion())
        expect branded.map(seen => seen.rider) == [cheat]
        (above, below) = page.words()
        expect above != "" and below != "" and above != below
        expect Rider.all.filter(rider => "{above} {below}".contains(rider.title)) == [cheat]
      }
    }

    expect output.contains(["weathervane", "windbreak", "umbrella"][Int(seed) % 3])
    expect output.lines().last()?.contains(" --ride {seed} ") == true
  })
}

test "the last kilometer is told in three acts, of 8, 10 and 12 panels" with scenarios {
  with_game(() => {
    told = spectator.pages(printed(7), "The last kilometer").map(page => page.words())
    expect told.size == 30
    expect told[..8].all(
      words => words.0 == "The other five have had a word. Eli is shown to the front."
    )
    expect told[8..18].all(words => words.1 == "Sadly, Eli's old trouble turns out to be catching.")
    expect told[18..].all(words => words.1 == "Eli is sixth.")
  })
}

// The next tests are of a tour.
const choice = "Type replay, next or stop."

fn cheat_of(stage: Stage) -> Text { Ride.for_stage(7, stage).cheat.title }

// Plays tour 7 with these lines, after which the input ends.
fn toured(lines: [Text], options: Str = "") -> Text {
  played = run_command("--tour --ride 7 {options}", input: lines.map(line => "{line}\n").join(""))
  expect played.exit_code == 0 and played.stderr == ""
  played.stdout
}

test "stop goes straight to the standings" with scenarios {
  with_game(() => {
    output = toured(["eli", "stop", "next"])
    expect output.count(" The ride ") == 120 and output.count("Stage 1 of 3") == 1 + 120 + 1
    expect output.contains("Quite right.") and output.contains("You earn 2 points.")
    expect output.cut_text("{choice}\n").1 == """
       The standings

       Stage 1: Eli cheated. You looked once and accused Eli, for 2 points.
       Stage 2: not ridden
       Stage 3: not ridden

       Total: 2 of 12
       You noticed something, which is more than the officials did.

       To set this tour for a friend, use --tour --ride 7

      """
    expect not output.contains("The replay") and not output.contains("The prize-giving")
  })
}

test "a tour with no input accuses nobody, and stops after stage 1" with scenarios {
  with_game(() => {
    output = toured([])
    expect output.count(" The ride ") == 120 and output.count("not ridden") == 2
    expect output.contains("You name nobody") and output.contains("It was Eli.")
    expect output.contains("accused nobody, for 0 points.") and output.contains("Total: 0 of 12")
  })
}

test "a whole tour ends with its ride's revenge, taken on stage 3's cheat" with scenarios {
  set_time_limit(120s)
  (second, third) = (cheat_of(:second), cheat_of(:third))
  (first, total) = each(("eli", 12), ("ada", 10))
  with_game(() => {
    output = toured([first, "next", second, "next", third, "next"])
    expect output.count(" The ride ") == 120 + 128 + 144 and output.count(" The verdict ") == 3
    ending = output.split_text(choice).last() else panic("there's a choice")
    expect output.count(" The last kilometer") == 30 and output.count(" The prize-giving") == 14
    expect ending.count("The candles need a windbreak, and it is {third}'s turn.") == 14
    expect ending.contains("{third} is sixth.")
    expect ending.lines().last_items(4)[0] == " Total: {total} of 12"
  })
}

test "a tour that's stopped after stage 3 has no finish" with scenarios {
  set_time_limit(120s)
  last = each("stop", "")
  with_game(() => {
    output = toured(["eli", "next", cheat_of(:second), "next", cheat_of(:third), last])
    expect output.contains("Total: 12 of 12") and not output.contains("The last kilometer")
  })
}

// Players pass these numbers on to each other.
test "tour 7 keeps the dodges and the tallies of its later stages" with scenarios {
  set_time_limit(120s)
  with_game(() => {
    output = toured(["eli", "next", "eli", "replay", "next", "fay", "replay", "stop"])

    // A verdict is printed again after its replay.
    starts = output.lines().filter_map(line => line.trim().strip_prefix("It begins at frame "))
    expect starts[3..].join(" ") == "9. 57. 85. 9. 57. 85. 17. 65. 121. 17. 65. 121."
    expect output.contains(
      " Dodge 3: Eli tightens a shoe. It is a slip-on.\n          It begins at frame 85.\n"
    )
    expect spectator.tallies(output).map(tally => tally.figures()) == [
      "Dot 36, Ada 34, Fay 32, Cor 26, Bas 21, Eli 3",
      "Cor 38, Eli 38, Ada 32, Bas 30, Dot 24, Fay 4",
    ]
    expect output.contains(
      " Total: 12 of 12\n Nothing gets past you. You will not be invited back.\n"
    )
  })
}

test "the remark under the total changes after 0 points and after 5" with scenarios {
  set_time_limit(120s)
  (answers, total, remark) = each(
    ("ada stop", 0, "The cheats hope that you are free again next year."),
    ("again eli next eli stop", 5, "You noticed something, which is more than the officials did."),
    ("eli next eli stop", 6, "The cheats regard you as an inconvenience."),
    ("again eli next eli next fay stop", 11, "The cheats regard you as an inconvenience."),
  )

  with_game(() => {
    output = toured(answers.words().map(word => "{word}"))
    expect output.contains(" Total: {total} of 12\n {remark}\n")
  })
}

test "a tour's number brings it back" with scenarios {
  with_game(() => {
    first = run_command("--tour").stdout
    number = first.words().last() else panic("the last line has a number")
    expect run_command("--tour --ride {number}").stdout == first
  })
}

test "a stage reveals nothing until its own accusation" with scenarios {
  set_time_limit(120s)
  with_game(() => {
    game = start_command("--tour --ride 7 --color always")
    for stage in Stage.all {
      _ = tasks.sleep(1h)
      output = game.stdout()
      so_far = output.cut_text("Tour 7, Stage {Int(stage) + 1} of 3").1 else panic("it has begun")
      expect so_far.contains("Who skipped their turn?") and not spectator.has_vermilion(so_far)
      expect not so_far.contains("It was") and not so_far.contains("Dodge")
      game.type_text("ada\nnext\n")
    }

    expect game.wait_for_exit(1m) == 0
  })
}

test "a player who only watches the front catches the cheat of every stage" with scenarios {
  set_time_limit(120s)
  with_game(() => {
    output = toured(["ada", "next", "ada", "next"], "--color always")
    pages = spectator.pages(output, "The ride")
    for at, viewing in [pages[..120], pages[120..248], pages[248..]] {
      expect spectator.suspects(viewing).map(rider => "{rider.title}") == [cheat_of(Stage.all[at])]
    }
  })
}

const offer = `Or type "again" for a second look, at half the points.`

test "there's one second look, which halves the points, and replays are free" with scenarios {
  set_time_limit(120s)
  color = each("always", "off")
  with_game(() => {
    output = toured(["Again!", "again", "eli", "replay", "replay", "stop"], "--color {color}")
    seen = spectator.first_viewings(output)
    expect seen.size == 240 and seen[..120] == seen[120..]
    expect not spectator.has_vermilion(output.cut_text("The verdict").0)
    expect output.count("You've had your second look.") == 1
    expect output.count(" The replay ") == 240 and output.contains("Total: 1 of 12")

    expect spectator.tallies(output).map(tally => tally.figures())
      == List.filled(2, "Bas 44, Cor 34, Ada 25, Dot 25, Fay 25, Eli 1")
  })
}

test "the second look is offered only while the player has it" with scenarios {
  with_game(() => {
    output = toured(["?", "again", "?", "again", "eli"])
    [_, before, after] =
      output.split_text("Type a name or a color.\n").list() else panic("it's asked twice")
    expect before.starts_with(" {offer}\n {second_asking}\n {offer}\n The ride ")
    expect after.starts_with(" {second_asking}\n You've had your second look.\n The verdict ")
  })
}

test "each command counts only alone, and at its own question" with scenarios {
  with_game(() => {
    output = toured(["again Eli", "next", "stop", "eli", "ada", "again", "next"])
    expect output.count(second_asking) == 3 and output.count(" The ride ") == 120 + 128
    expect output.contains("\n\n {choice}\n {choice}\n {choice}\n Tour 7, Stage 2 of 3")
    expect output.count(" The verdict ") == 2 and output.contains("You name nobody")
    expect output.contains("Stage 1: Eli cheated. You looked once and accused Eli, for 2 points.")
    expect output.contains(
      "Stage 2: {cheat_of(:second)} cheated. You looked once and accused nobody"
    )
    expect output.contains("Stage 3: not ridden") and output.contains("Total: 2 of 12")
  })
}

test "each stage has its own second look, and no answer changes the stages" with scenarios {
  set_time_limit(120s)
  (second, third) = (cheat_of(:second), cheat_of(:third))
  (answers, total) = each(
    ("eli next {second} next {third} next", 12),
    ("eli next {second} next again {third} next", 9),
    ("again eli next again {second} next again {third} next", 6),
    ("ada next {second} next {third} next", 10),
  )

  stages = Stage.all.flat_map(stage => {
    ride = Ride.for_stage(7, stage)
    show.first_viewing(ride.spells, ride.frames, Names(), stage)
      .map(sheet => sheet.block.print(:plain))
  })

  with_game(() => {
    output = toured(answers.words().map(word => "{word}"))
    expect output.contains("Total: {total} of 12")
    expect Set.of(spectator.first_viewings(output)).keys()
      == spectator.first_viewings(stages.join(""))
  })
}

test "a single ride has no second look" with scenarios {
  with_game(() => {
    output = run_command("--ride 7", input: "again\neli\n").stdout
    expect output.contains("Type a name or a color.\n {second_asking}\n The verdict\n")
    expect output.replace(" {second_asking}\n", "")
      == run_command("--ride 7", input: "eli\n").stdout
    expect not output.contains("Stage") and not output.contains("second look")
  })
}

fn expect_whole_verdict(game: HostProcess, stage: Stage) {
  rows = spectator.screen(game).filter(row => row != "")
  top = rows.find_last_where(row => row.starts_with(" The verdict ")) else panic("it's off the top")
  expect rows[top].ends_with("Stage {Int(stage) + 1} of 3")
  expect rows[top..].count(row => row.contains("You earn ")) == 1
  expect rows[top..].count(row => row.starts_with(" Dodge ")) == 3
  expect rows.last() == " {choice}"
}

fn type_line(game: HostProcess, line: Str) {
  game.type_text("{line}\n")
  _ = tasks.sleep(5m)
}

test "a terminal of 80 by 24 shows each verdict whole, and then the standings" with scenarios {
  set_time_limit(120s)
  color = each("always", "off")
  with_game(() => {
    game = start_command("--tour --ride 7 --color {color}", has_terminal: true)
    _ = tasks.sleep(5m)
    for stage in Stage.all {
      type_line(game, cheat_of(stage))
      expect_whole_verdict(game, stage)
      type_line(game, "next")
    }

    rows = spectator.screen(game).filter(row => row != "").last_items(7)
    expect rows[0] == " The standings" and rows[4] == " Total: 12 of 12"
    expect rows[6] == " To set this tour for a friend, use --tour --ride 7"
    expect game.exit_code() == 0
  })
}

test "the verdict is on the screen after a replay, and after any stray lines" with scenarios {
  set_time_limit(120s)
  with_game(() => {
    game = start_command("--tour --ride 7 --color off", has_terminal: true)
    _ = tasks.sleep(5m)
    type_line(game, "ada")
    for line in List.filled(12, "eli") + ["x".repeat(900), "\t".repeat(120), "replay"] {
      type_line(game, line)
      expect_whole_verdict(game, :first)
    }

    type_line(game, "stop")
    expect spectator.screen(game).has(" Total: 0 of 12")
  })
}

// The rest are tests of --names.
test "with new names, the pictures differ only in the jerseys" with scenarios {
  set_time_limit(120s)
  with_game(() => {
    var expected = spectator.pictures(printed(7))
    for at, letters in ["Han", "Jo ", "Kim", "Lui", "Mar", "Noo"] {
      expected = expected.replace(Rider.all[at].title, letters)
    }

    expect spectator.pictures(run_command("--ride 7 --color always --names {six_names}").stdout)
      == expected
  })
}

test "the verdict, the replay and the tally have the new names" with scenarios {
  with_game(() => {
    output = run_command("--ride 7 --names {six_names}", input: "marta\n").stdout
    expect output.contains("\n Quite right. Marta is shocked, and not at all out of breath.\n")
    expect output.contains("\n Dodge 1: Marta loses a cap, at the third attempt.\n")
    expect Rider.all.all(rider => not output.contains(rider.title))

    [tally] = spectator.tallies(output) else panic("there's one")
    expect tally.bars.all(bar => bar.replace("░", "▇").find_bytes("▇") == 8)
    expect tally.figures() == "Jo 44, Kim 34, Hanna 25, Luis 25, Noor 25, Marta 1"
  })
}

test "a replaced name, its initial and a jersey's letters are asked for again" with scenarios {
  with_game(() => {
    output = run_command("--ride 7 --names {six_names}", input: "eli\ne\nmar\nHANNA!\n").stdout
    expect output.count(" Type just one name or color: Hanna, Jo, Kim, Luis, Marta, Noor.\n") == 3
    expect output.contains("Wrong. Hanna took 2 turns in the wind, and is too tired to be hurt.")
  })
}

test "a new name's initial and its color accuse as usual" with scenarios {
  line = each("m", "black", "Marta, black")
  with_game(() => {
    expect run_command("--ride 7 --names {six_names}", input: "{line}\n").stdout
      .contains("Quite right.")
  })
}

// In ride 4 the cheat is Elias, whose green jersey reads "Eli". So does Eli's black one.
const two_elis = "--ride 4 --names Jo,Elias"
const which_eli = `More than one jersey reads "Eli". Type that rider's color.`

test "a name that another jersey reads accuses nobody, and I'm asked for a color" with scenarios {
  with_game(() => {
    output = run_command(two_elis, input: "Eli\nELI, eli!\ngreen\n").stdout
    expect spectator.answers_to_strays(output) == [which_eli, which_eli]
    expect output.contains("Quite right. Elias is shocked, and not at all out of breath.")
  })
}

test "riders whose jerseys read alike are accused by a longer name or a color" with scenarios {
  wrong = "Wrong. Eli took 2 turns in the wind, and is too tired to be hurt."
  (line, ruling) = each(("elias", "Quite right. Elias "), ("black", wrong), ("Eli, black", wrong))
  with_game(() => {
    output = run_command(two_elis, input: "{line}\n").stdout
    expect spectator.answers_to_strays(output).is_empty() and output.contains(ruling)
  })
}

test "any other stray line is answered as usual, though two jerseys read alike" with scenarios {
  usual = "Type just one name or color: Sam, Jo, Kim, Luis, Samuel, Fay."
  with_game(() => {
    output =
      run_command("--ride 7 --names Sam,Jo,Kim,Luis,Samuel", input: "s\nsam black\nsam\n").stdout
    expect spectator.answers_to_strays(output)
      == [usual, usual, `More than one jersey reads "Sam". Type that rider's color.`]
    expect output.contains("You name nobody, which suits one rider very well.")
  })
}

test "in a tour, a name that another jersey reads costs nothing" with scenarios {
  with_game(() => {
    output = run_command("--tour {two_elis}", input: "eli\ngreen\nstop\n").stdout
    expect spectator.answers_to_strays(output) == [offer, which_eli, offer]
    expect output.contains(
      "Stage 1: Elias cheated. You looked once and accused Elias, for 2 points."
    )

    // A second look that's been used isn't offered.
    output_after_look = run_command("--tour {two_elis}", input: "again\neli\ngreen\n").stdout
    expect output_after_look.contains("Type a name or a color.\n {which_eli}\n The verdict ")
  })
}

test "after the verdict, a name that another jersey reads is just a stray line" with scenarios {
  with_game(() => {
    output = run_command("--tour {two_elis}", input: "green\neli\nstop\n").stdout
    expect output.contains("\n\n {choice}\n {choice}\n The standings\n")
    expect not output.contains("jersey") and output.contains("Total: 2 of 12")
  })
}

test "after a third look is refused, a name that another jersey reads gets no offer"
    with scenarios {
  with_game(() => {
    output = run_command("--tour {two_elis}", input: "again\nagain\neli\ngreen\n").stdout
    expect output.contains(
      "Type a name or a color.\n You've had your second look.\n {which_eli}\n The verdict "
    )
    expect output.contains(
      "Stage 1: Elias cheated. You looked twice and accused Elias, for 1 point."
    )
  })
}

test "a name that only begins another jersey's letters is taken at once" with scenarios {
  with_game(() => {
    output = run_command("--ride 4 --names Joe,Jo", input: "jo\n").stdout
    expect spectator.answers_to_strays(output).is_empty() and output.contains("Quite right. Jo ")
    expect output.lines().last() == " To set this ride for a friend, use --ride 4 --names Joe,Jo"
  })
}

test "riders left over keep their names, and the closing line has just mine" with scenarios {
  with_game(() => {
    output = run_command("--ride 4 --names hANNA,jo", input: "?\nJo\n").stdout
    expect output.contains("color: Hanna, Jo, Cor, Dot, Eli, Fay.\n")
    expect output.contains("Quite right. Jo ")
    expect output.lines().last() == " To set this ride for a friend, use --ride 4 --names Hanna,Jo"
  })
}

test "a tour has the new names from its first title to its standings" with scenarios {
  set_time_limit(120s)
  with_game(() => {
    output =
      toured(["marta", "next", "again", "marta", "next", "luis", "next"], "--names {six_names}")
    expect output.lines().filter_map(line => line.strip_prefix(" It was ")).join(" ")
      == "Marta. You earn 2 points. Marta. You earn 2 points. Noor. You earn 0 points."
    expect output.count("The candles need a windbreak, and it is Noor's turn.") == 14
    expect output.contains("Stage 3: Noor cheated. You looked once and accused Luis, for 0 points.")
    expect output.contains("Total: 4 of 12")
    expect output.ends_with(
      " To set this tour for a friend, use\n --tour --ride 7 --names {six_names}\n"
    )
    expect Rider.all.all(rider => not output.contains(rider.title))
  })
}

test "a list that can't be used is a bad option, and the message says why" with scenarios {
  (list, reason) = each(
    ("''", "the list is empty"),
    ("Hanna,,Kim", "a name is missing"),
    ("J", `"J" isn't two to eight letters long`),
    ("Alexandra", `"Alexandra" isn't two to eight letters long`),
    ("R2D2", `"R2D2" has something other than the letters A to Z`),
    ("Zoë", `"Zoë" has something other than the letters A to Z`),
    ("Hanna,Jo,Kim,Luis,Marta,Noor,Otto", "more than six names"),
    ("Jo,JO", `"Jo" is in the list twice`),
    ("Eli", `"Eli" is still the name of the rider in black`),
    ("Green", `"green" is the color of another rider's jersey`),
  )

  mode = each("", "--tour")
  with_game(() => {
    played = run_command("{mode} --names {list}")
    expect played.exit_code == 2 and played.stdout == ""
    expect played.stderr.contains("--names: ") and played.stderr.contains(reason)
  })
}

test "Again can ride a single ride, but not a tour" with scenarios {
  with_game(() => {
    expect run_command("--ride 4 --names Jo,Again", input: "again\n").stdout
      .contains("Quite right.")
    played = run_command("--tour --ride 4 --names Jo,aGAIN")
    expect played.exit_code == 2 and played.stdout == "" and played.stderr.contains("second look")
  })
}

test "Next, Stop and Replay are riders at the question, and commands at the choice" with scenarios {
  set_time_limit(120s)
  with_game(() => {
    output = toured(["next", "replay", "next", "stop", "stop"], "--names Next,Stop,Replay")
    expect output.contains("accused Next, ") and output.contains("accused Stop, ")
    expect output.count(" The replay ") == 120 and output.contains("Stage 3: not ridden")
    expect Rider.all[..3].all(rider => not output.contains(rider.title))
  })
}

test "the help describes --names" with scenarios {
  with_game(() => {
    help = run_command("--help").stdout
    expect help.contains("--names LIST") and help.contains("Hanna,Jo,Kim")
  })
}

test "a closing line that doesn't fit has all its options on the second line" with scenarios {
  (options, kind) = each(
    ("--ride 7 --names {six_names}", "ride"),
    ("--tour --ride 7 --names {longest_names}", "tour"),
  )
  with_game(() => {
    expect run_command(options).stdout.lines().last_items(2)
      == [" To set this {kind} for a friend, use", " {options}"]
  })
}

test "options that don't fit a line break after --names, and half are refused" with scenarios {
  half = "--tour --ride 999999 --names"
  with_game(() => {
    expect run_command("{half} {longest_names}").stdout.lines().last_items(2)
      == [" To set this tour for a friend, use {half}", " {longest_names}"]
    expect run_command(half).exit_code == 2
  })
}

// A list of names that's this long, counting its commas.
fn list_of_size(size: Int) -> Text {
  count = (size + 1).ceil_div(9)
  letters = size - (count - 1)
  friends = longest_names.split(',').list()
  List.filled_by(count, at => "{friends[at][..(letters + at) / count]}").join(",")
}

// What a friend gets from these words, leaving out any up to "use". It's none if they're refused.
fn options_from(words: Str) -> Options? {
  typed = words.cut_text("for a friend, use").1 else words
  cli.parse<Options>("skipped", typed.words().list()) catch _ { none }
}

// This tries every length of number with every length of list.
test "the closing message sets my game, and no line of it does so without my names" {
  (is_tour, seed) = (each(false, true), u32(10.pow(each(0..=9))))
  for size in 2..=longest_names.size {
    list = list_of_size(size)
    expect list.size == size

    names = Names.parse(list)
    sheet = if is_tour {
      show.standings(seed, Scorecard(), names)
    } else {
      show.colophon(seed, names)
    }

    message = sheet.block.print(:plain).cut_text("To set this").1 else panic("it's there")
    mine = Options { ride: seed, tour: is_tour, frame_time: none, names: list }
    expect options_from(message) == mine
    for line in message.lines() {
      if options_from(line) is some(theirs) and theirs.ride == seed { expect theirs == mine }
    }
  }
}

test "the closing line changes its shape only when it would pass the right edge" {
  (size, after_use, after_names) =
    each((15, " ", " "), (16, "\n ", " "), (50, "\n ", " "), (51, " ", "\n "))
  list = list_of_size(size)
  standings = show.standings(999_999, Scorecard(), Names.parse(list)).block.print(:plain)
  expect standings.cut_text("for a friend, use").1
    == "{after_use}--tour --ride 999999 --names{after_names}{list}\n"
}

test "a friend who uses the closing line's options sees what I saw" with scenarios {
  command = "{each("", "--tour")} --ride 4294967295 --names {each("ada,JO", longest_names)}"
  with_game(() => {
    mine = run_command(command).stdout
    options = mine.cut_text("for a friend, use").1 else panic("there's a closing line")
    expect run_command(options.replace("\n", "")).stdout == mine
  })
}

test "with no color and all the jerseys alike, watching the front finds the cheat" with scenarios {
  seed = each_ride()
  friends = ["Marta", "Mark", "Marco", "Maria", "Marlon", "Mary"]
  with_game(() => {
    output = run_command("--ride {seed} --names {friends.join(",")}").stdout
    var workers = List<Text>()
    for frame in spectator.first_viewings(output) {
      rows = frame.lines()
      wheels = rows.map(row => spectator.column_of(row, "(_)(_)"))
      sweat = rows.map(row => spectator.column_of(row, "°'Mar"))

      // As a turn begins, the last leader is level with the one whom the caption names.
      is_alone = wheels.count(column => column == wheels.max()) == 1
      if is_alone and sweat.max() == wheels.max() { workers.push(rows[21]) }
    }

    [suspect] = friends.filter(name => workers.all(caption => not caption.contains(name)))
      else panic("there should be just one suspect")
    expect output.contains("It was {suspect}.")
  })
}

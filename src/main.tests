// These tests run the real main on a simulated machine.
import tasks
import server/scenarios { HostProcess, run_command, start_command }
import ./games/player { cheat_of, choice, each_ride, offer, printed, second_asking, toured }
import ./names { longest_names, six_names }
import ./spectator

pub fn with_game(scene: fn()) { scenarios.run(main, autostart: false, scene) }

test "a pipe gets no color unless it's asked for" with scenarios {
  with_game(() => {
    expect not run_command("").stdout.contains("\u{1b}")
    expect run_command("--color always").stdout.contains("\u{1b}[1;38;2;48;66;136;")
  })
}

test "a terminal gets color unless it's turned off" with scenarios {
  (command, has_color) = each(
    ("--frame-time 0s", true),
    ("--frame-time 0s --color off", false),
    ("NO_COLOR=1 --frame-time 0s", false),
    ("NO_COLOR=1 --frame-time 0s --color always", true),
  )

  with_game(() => {
    game = start_command(command, has_terminal: true)
    _ = tasks.sleep(1s)
    expect game.terminal_output().contains("Who skipped their turn?")
    expect game.terminal_output().contains("\u{1b}[") == has_color
  })
}

test "a terminal gets 16 colors or 256, as its TERM says" with scenarios {
  (term, code) = each(("xterm", "[97;40m"), ("xterm-256color", "[1;38;5;230;48;5;234m"))
  with_game(() => {
    game = start_command("TERM={term} --ride 7", has_terminal: true)
    _ = tasks.sleep(1s)
    expect game.terminal_output().starts_with("\u{1b}{code} Ride 7")
  })
}

test "--frame-time sets the pace, even in a pipe" with scenarios {
  with_game(() => {
    game = start_command("--frame-time 2s")
    _ = tasks.sleep(45s)
    expect game.stdout().contains("frame 3 ") and not game.stdout().contains("frame 4 ")
  })
}

test "a bad option is refused" with scenarios {
  with_game(() => {
    expect run_command("--color mauve").exit_code == 2
    expect run_command("--help").stdout.contains("usage")
  })
}

test "on a terminal, the title stays for ten seconds and the ride takes a minute" with scenarios {
  with_game(() => {
    game = start_command("--ride 7", has_terminal: true)
    _ = tasks.sleep(9s)
    expect game.terminal_output().contains("Ride 7")
      and not game.terminal_output().contains("frame 1 ")
    _ = tasks.sleep(60s)
    expect game.terminal_output().contains("frame 118 ")
      and not game.terminal_output().contains("frame 120 ")
    _ = tasks.sleep(1s)
    expect game.terminal_output().contains("frame 120 of 120")
  })
}

// Returns the time at which the text is printed, to within a twentieth of a second.
fn wait_for(game: HostProcess, text: Str) -> Moment {
  while not game.terminal_output().contains(text) {
    expect game.exit_code() is none
    _ = tasks.sleep(50ms)
  }

  Clock.now()
}

test "on a terminal, the verdict stays for five seconds and the tally for six" with scenarios {
  with_game(() => {
    game = start_command("--ride 7", has_terminal: true)
    _ = tasks.sleep(5m)
    game.type_text("eli\n")
    verdict = wait_for(game, " The verdict")
    expect 4.9s < wait_for(game, " The replay ") - verdict < 5.1s

    _ = tasks.sleep(59s)
    tally = wait_for(game, " Frames spent in the wind")
    expect 5.9s < wait_for(game, " The last kilometer") - tally < 6.1s
  })
}

test "a terminal of 80 by 24 shows the title and a frame with their headings" with scenarios {
  color = each("always", "off")
  with_game(() => {
    game = start_command("--ride 7 --color {color}", has_terminal: true)
    _ = tasks.sleep(1s)
    expect spectator.screen(game)[0] == " Ride 7"

    _ = tasks.sleep(28750ms)
    rows = spectator.screen(game)
    expect rows[0].starts_with(" The ride ") and rows[0].ends_with(" frame 40 of 120")
    picture = rows[1..21].join("\n")
    expect Rider.all.all(rider => picture.contains(rider.title))
    expect picture.count(" _") == 6 and picture.count("(_)(_)") == 6
    expect rows[21] == " Dot moves up and sets the pace."
    expect rows[22] == " Eli has lost a cap to the wind."
  })
}

// These rides have the three revenges.
test "each sheet fits 80 by 24, and each full one takes the last one's place" with scenarios {
  names = each("", "--names {longest_names}")
  command = "--ride {each(0, 7, 2)} --color {each("always", "off")} {names}"
  with_game(() => {
    lines = run_command(command, input: "?\nada\n").stdout
      .lines()
      .map(line => spectator.without_color(line))
    expect lines.all(line => line.char_count() <= 80)

    starts = List
      .filled_by(lines.size, at => at)
      .filter(at => (full_sheets + short_sheets).any(start => lines[at].starts_with(start)))

    var heights = List<Int>()
    for i, start in starts {
      height = (starts.get(i + 1) else lines.size) - start
      expect height <= 23
      if full_sheets.any(heading => lines[start].starts_with(heading)) { heights.push(height) }
    }

    expect starts[0] == 0 and heights.size == 1 + 240 + 30 + 14 and Set.of(heights).size == 1
  })
}

// How each kind of sheet begins.
const full_sheets: List<Text> = [
  " Ride ",
  " The ride ",
  " The replay ",
  " The last kilometer",
  " The prize-giving",
]

const short_sheets: List<Text> = [
  " One kilometer", " Type just", " The verdict", " Frames spent", " To set this ride",
]

test "a ride's number brings it back" with scenarios {
  with_game(() => {
    first = run_command("").stdout
    number = first.words().get(1) else panic("the title has a number")
    expect run_command("--ride {number}").stdout == first
    expect run_command("").stdout != first
  })
}

test "a reader that goes away ends the game quietly" with scenarios {
  command = each("", "--tour")
  with_game(() => {
    game = start_command(command)
    game.close_output()
    expect game.wait_for_exit(1m) == 141 and game.stderr() == ""
  })
}

test "stop goes straight to the standings" with scenarios {
  with_game(() => {
    output = toured(["eli", "stop", "next"])
    expect output.count(" The ride ") == 120 and output.count("Stage 1 of 3") == 1 + 120 + 1
    expect output.contains("Quite right.") and output.contains("You earn 2 points.")
    expect output.cut_text("{choice}\n").1 == """
       The standings

       Stage 1: Eli cheated. You looked once and accused Eli, for 2 points.
       Stage 2: not ridden
       Stage 3: not ridden

       Total: 2 of 12
       You noticed something, which is more than the officials did.

       To set this tour for a friend, use --tour --ride 7

      """
    expect not output.contains("The replay") and not output.contains("The prize-giving")
  })
}

test "a tour with no input accuses nobody, and stops after stage 1" with scenarios {
  with_game(() => {
    output = toured([])
    expect output.count(" The ride ") == 120 and output.count("not ridden") == 2
    expect output.contains("You name nobody") and output.contains("It was Eli.")
    expect output.contains("accused nobody, for 0 points.") and output.contains("Total: 0 of 12")
  })
}

test "a whole tour ends with its ride's revenge, taken on stage 3's cheat" with scenarios {
  set_time_limit(120s)
  (second, third) = (cheat_of(:second), cheat_of(:third))
  (first, total) = each(("eli", 12), ("ada", 10))
  with_game(() => {
    output = toured([first, "next", second, "next", third, "next"])
    expect output.count(" The ride ") == 120 + 128 + 144 and output.count(" The verdict ") == 3
    ending = output.split_text(choice).last() else panic("there's a choice")
    expect output.count(" The last kilometer") == 30 and output.count(" The prize-giving") == 14
    expect ending.count("The candles need a windbreak, and it is {third}'s turn.") == 14
    expect ending.contains("{third} is sixth.")
    expect ending.lines().last_items(4)[0] == " Total: {total} of 12"
  })
}

test "a tour that's stopped after stage 3 has no finish" with scenarios {
  set_time_limit(120s)
  last = each("stop", "")
  with_game(() => {
    output = toured(["eli", "next", cheat_of(:second), "next", cheat_of(:third), last])
    expect output.contains("Total: 12 of 12") and not output.contains("The last kilometer")
  })
}

// Players pass these numbers on to each other.
test "tour 7 keeps the dodges and the tallies of its later stages" with scenarios {
  set_time_limit(120s)
  with_game(() => {
    output = toured(["eli", "next", "eli", "replay", "next", "fay", "replay", "stop"])

    // A verdict is printed again after its replay.
    starts = output.lines().filter_map(line => line.trim().strip_prefix("It begins at frame "))
    expect starts[3..].join(" ") == "9. 57. 85. 9. 57. 85. 17. 65. 121. 17. 65. 121."
    expect output.contains(
      " Dodge 3: Eli tightens a shoe. It is a slip-on.\n          It begins at frame 85.\n"
    )
    expect spectator.tallies(output).map(tally => tally.figures()) == [
      "Dot 36, Ada 34, Fay 32, Cor 26, Bas 21, Eli 3",
      "Cor 38, Eli 38, Ada 32, Bas 30, Dot 24, Fay 4",
    ]
    expect output.contains(
      " Total: 12 of 12\n Nothing gets past you. You will not be invited back.\n"
    )
  })
}

test "the remark under the total changes after 0 points and after 5" with scenarios {
  set_time_limit(120s)
  (answers, total, remark) = each(
    ("ada stop", 0, "The cheats hope that you are free again next year."),
    ("again eli next eli stop", 5, "You noticed something, which is more than the officials did."),
    ("eli next eli stop", 6, "The cheats regard you as an inconvenience."),
    ("again eli next eli next fay stop", 11, "The cheats regard you as an inconvenience."),
  )

  with_game(() => {
    output = toured(answers.words().map(word => "{word}"))
    expect output.contains(" Total: {total} of 12\n {remark}\n")
  })
}

test "a tour's number brings it back" with scenarios {
  with_game(() => {
    first = run_command("--tour").stdout
    number = first.words().last() else panic("the last line has a number")
    expect run_command("--tour --ride {number}").stdout == first
  })
}

test "a stage reveals nothing until its own accusation" with scenarios {
  set_time_limit(120s)
  with_game(() => {
    game = start_command("--tour --ride 7 --color always")
    for stage in Stage.all {
      _ = tasks.sleep(1h)
      output = game.stdout()
      so_far = output.cut_text("Tour 7, Stage {Int(stage) + 1} of 3").1 else panic("it has begun")
      expect so_far.contains("Who skipped their turn?") and not spectator.has_vermilion(so_far)
      expect not so_far.contains("It was") and not so_far.contains("Dodge")
      game.type_text("ada\nnext\n")
    }

    expect game.wait_for_exit(1m) == 0
  })
}

test "a player who only watches the front catches the cheat of every stage" with scenarios {
  set_time_limit(120s)
  with_game(() => {
    output = toured(["ada", "next", "ada", "next"], "--color always")
    pages = spectator.pages(output, "The ride")
    for at, viewing in [pages[..120], pages[120..248], pages[248..]] {
      expect spectator.suspects(viewing).map(rider => "{rider.title}") == [cheat_of(Stage.all[at])]
    }
  })
}

test "there's one second look, which halves the points, and replays are free" with scenarios {
  set_time_limit(120s)
  color = each("always", "off")
  with_game(() => {
    output = toured(["Again!", "again", "eli", "replay", "replay", "stop"], "--color {color}")
    seen = spectator.first_viewings(output)
    expect seen.size == 240 and seen[..120] == seen[120..]
    expect not spectator.has_vermilion(output.cut_text("The verdict").0)
    expect output.count("You've had your second look.") == 1
    expect output.count(" The replay ") == 240 and output.contains("Total: 1 of 12")

    expect spectator.tallies(output).map(tally => tally.figures())
      == List.filled(2, "Bas 44, Cor 34, Ada 25, Dot 25, Fay 25, Eli 1")
  })
}

test "the second look is offered only while the player has it" with scenarios {
  with_game(() => {
    output = toured(["?", "again", "?", "again", "eli"])
    [_, before, after] =
      output.split_text("Type a name or a color.\n").list() else panic("it's asked twice")
    expect before.starts_with(" {offer}\n {second_asking}\n {offer}\n The ride ")
    expect after.starts_with(" {second_asking}\n You've had your second look.\n The verdict ")
  })
}

test "each command counts only alone, and at its own question" with scenarios {
  with_game(() => {
    output = toured(["again Eli", "next", "stop", "eli", "ada", "again", "next"])
    expect output.count(second_asking) == 3 and output.count(" The ride ") == 120 + 128
    expect output.contains("\n\n {choice}\n {choice}\n {choice}\n Tour 7, Stage 2 of 3")
    expect output.count(" The verdict ") == 2 and output.contains("You name nobody")
    expect output.contains("Stage 1: Eli cheated. You looked once and accused Eli, for 2 points.")
    expect output.contains(
      "Stage 2: {cheat_of(:second)} cheated. You looked once and accused nobody"
    )
    expect output.contains("Stage 3: not ridden") and output.contains("Total: 2 of 12")
  })
}

test "each stage has its own second look, and no answer changes the stages" with scenarios {
  set_time_limit(120s)
  (second, third) = (cheat_of(:second), cheat_of(:third))
  (answers, total) = each(
    ("eli next {second} next {third} next", 12),
    ("eli next {second} next again {third} next", 9),
    ("again eli next again {second} next again {third} next", 6),
    ("ada next {second} next {third} next", 10),
  )

  stages = Stage.all.flat_map(stage => {
    ride = Ride.for_stage(7, stage)
    show.first_viewing(ride.spells, ride.frames, Names(), stage)
      .map(sheet => sheet.block.print(:plain))
  })

  with_game(() => {
    output = toured(answers.words().map(word => "{word}"))
    expect output.contains("Total: {total} of 12")
    expect Set.of(spectator.first_viewings(output)).keys()
      == spectator.first_viewings(stages.join(""))
  })
}

fn expect_whole_verdict(game: HostProcess, stage: Stage) {
  rows = spectator.screen(game).filter(row => row != "")
  top = rows.find_last_where(row => row.starts_with(" The verdict ")) else panic("it's off the top")
  expect rows[top].ends_with("Stage {Int(stage) + 1} of 3")
  expect rows[top..].count(row => row.contains("You earn ")) == 1
  expect rows[top..].count(row => row.starts_with(" Dodge ")) == 3
  expect rows.last() == " {choice}"
}

fn type_line(game: HostProcess, line: Str) {
  game.type_text("{line}\n")
  _ = tasks.sleep(5m)
}

test "a terminal of 80 by 24 shows each verdict whole, and then the standings" with scenarios {
  set_time_limit(120s)
  color = each("always", "off")
  with_game(() => {
    game = start_command("--tour --ride 7 --color {color}", has_terminal: true)
    _ = tasks.sleep(5m)
    for stage in Stage.all {
      type_line(game, cheat_of(stage))
      expect_whole_verdict(game, stage)
      type_line(game, "next")
    }

    rows = spectator.screen(game).filter(row => row != "").last_items(7)
    expect rows[0] == " The standings" and rows[4] == " Total: 12 of 12"
    expect rows[6] == " To set this tour for a friend, use --tour --ride 7"
    expect game.exit_code() == 0
  })
}

test "the verdict is on the screen after a replay, and after any stray lines" with scenarios {
  set_time_limit(120s)
  with_game(() => {
    game = start_command("--tour --ride 7 --color off", has_terminal: true)
    _ = tasks.sleep(5m)
    type_line(game, "ada")
    for line in List.filled(12, "eli") + ["x".repeat(900), "\t".repeat(120), "replay"] {
      type_line(game, line)
      expect_whole_verdict(game, :first)
    }

    type_line(game, "stop")
    expect spectator.screen(game).has(" Total: 0 of 12")
  })
}

test "with new names, the pictures differ only in the jerseys" with scenarios {
  set_time_limit(120s)
  with_game(() => {
    var expected = spectator.pictures(printed(7))
    for at, letters in ["Han", "Jo ", "Kim", "Lui", "Mar", "Noo"] {
      expected = expected.replace(Rider.all[at].title, letters)
    }

    expect spectator.pictures(run_command("--ride 7 --color always --names {six_names}").stdout)
      == expected
  })
}

test "the verdict, the replay and the tally have the new names" with scenarios {
  with_game(() => {
    output = run_command("--ride 7 --names {six_names}", input: "marta\n").stdout
    expect output.contains("\n Quite right. Marta is shocked, and not at all out of breath.\n")
    expect output.contains("\n Dodge 1: Marta loses a cap, at the third attempt.\n")
    expect Rider.all.all(rider => not output.contains(rider.title))

    [tally] = spectator.tallies(output) else panic("there's one")
    expect tally.bars.all(bar => bar.replace("░", "▇").find_bytes("▇") == 8)
    expect tally.figures() == "Jo 44, Kim 34, Hanna 25, Luis 25, Noor 25, Marta 1"
  })
}

test "a replaced name, its initial and a jersey's letters are asked for again" with scenarios {
  with_game(() => {
    output = run_command("--ride 7 --names {six_names}", input: "eli\ne\nmar\nHANNA!\n").stdout
    expect output.count(" Type just one name or color: Hanna, Jo, Kim, Luis, Marta, Noor.\n") == 3
    expect output.contains("Wrong. Hanna took 2 turns in the wind, and is too tired to be hurt.")
  })
}

test "a new name's initial and its color accuse as usual" with scenarios {
  line = each("m", "black", "Marta, black")
  with_game(() => {
    expect run_command("--ride 7 --names {six_names}", input: "{line}\n").stdout
      .contains("Quite right.")
  })
}

// In ride 4 the cheat is Elias, whose green jersey reads "Eli". So does Eli's black one.
const two_elis = "--ride 4 --names Jo,Elias"
const which_eli = `More than one jersey reads "Eli". Type that rider's color.`

test "a name that another jersey reads accuses nobody, and I'm asked for a color" with scenarios {
  with_game(() => {
    output = run_command(two_elis, input: "Eli\nELI, eli!\ngreen\n").stdout
    expect spectator.answers_to_strays(output) == [which_eli, which_eli]
    expect output.contains("Quite right. Elias is shocked, and not at all out of breath.")
  })
}

test "riders whose jerseys read alike are accused by a longer name or a color" with scenarios {
  wrong = "Wrong. Eli took 2 turns in the wind, and is too tired to be hurt."
  (line, ruling) = each(("elias", "Quite right. Elias "), ("black", wrong), ("Eli, black", wrong))
  with_game(() => {
    output = run_command(two_elis, input: "{line}\n").stdout
    expect spectator.answers_to_strays(output).is_empty() and output.contains(ruling)
  })
}

test "any other stray line is answered as usual, though two jerseys read alike" with scenarios {
  usual = "Type just one name or color: Sam, Jo, Kim, Luis, Samuel, Fay."
  with_game(() => {
    output =
      run_command("--ride 7 --names Sam,Jo,Kim,Luis,Samuel", input: "s\nsam black\nsam\n").stdout
    expect spectator.answers_to_strays(output)
      == [usual, usual, `More than one jersey reads "Sam". Type that rider's color.`]
    expect output.contains("You name nobody, which suits one rider very well.")
  })
}

test "in a tour, a name that another jersey reads costs nothing" with scenarios {
  with_game(() => {
    output = run_command("--tour {two_elis}", input: "eli\ngreen\nstop\n").stdout
    expect spectator.answers_to_strays(output) == [offer, which_eli, offer]
    expect output.contains(
      "Stage 1: Elias cheated. You looked once and accused Elias, for 2 points."
    )

    // A second look that's been used isn't offered.
    output_after_look = run_command("--tour {two_elis}", input: "again\neli\ngreen\n").stdout
    expect output_after_look.contains("Type a name or a color.\n {which_eli}\n The verdict ")
  })
}

test "after the verdict, a name that another jersey reads is just a stray line" with scenarios {
  with_game(() => {
    output = run_command("--tour {two_elis}", input: "green\neli\nstop\n").stdout
    expect output.contains("\n\n {choice}\n {choice}\n The standings\n")
    expect not output.contains("jersey") and output.contains("Total: 2 of 12")
  })
}

test "after a third look is refused, a name that another jersey reads gets no offer"
    with scenarios {
  with_game(() => {
    output = run_command("--tour {two_elis}", input: "again\nagain\neli\ngreen\n").stdout
    expect output.contains(
      "Type a name or a color.\n You've had your second look.\n {which_eli}\n The verdict "
    )
    expect output.contains(
      "Stage 1: Elias cheated. You looked twice and accused Elias, for 1 point."
    )
  })
}

test "a name that only begins another jersey's letters is taken at once" with scenarios {
  with_game(() => {
    output = run_command("--ride 4 --names Joe,Jo", input: "jo\n").stdout
    expect spectator.answers_to_strays(output).is_empty() and output.contains("Quite right. Jo ")
    expect output.lines().last() == " To set this ride for a friend, use --ride 4 --names Joe,Jo"
  })
}

test "riders left over keep their names, and the closing line has just mine" with scenarios {
  with_game(() => {
    output = run_command("--ride 4 --names hANNA,jo", input: "?\nJo\n").stdout
    expect output.contains("color: Hanna, Jo, Cor, Dot, Eli, Fay.\n")
    expect output.contains("Quite right. Jo ")
    expect output.lines().last() == " To set this ride for a friend, use --ride 4 --names Hanna,Jo"
  })
}

test "a tour has the new names from its first title to its standings" with scenarios {
  set_time_limit(120s)
  with_game(() => {
    output =
      toured(["marta", "next", "again", "marta", "next", "luis", "next"], "--names {six_names}")
    expect output.lines().filter_map(line => line.strip_prefix(" It was ")).join(" ")
      == "Marta. You earn 2 points. Marta. You earn 2 points. Noor. You earn 0 points."
    expect output.count("The candles need a windbreak, and it is Noor's turn.") == 14
    expect output.contains("Stage 3: Noor cheated. You looked once and accused Luis, for 0 points.")
    expect output.contains("Total: 4 of 12")
    expect output.ends_with(
      " To set this tour for a friend, use\n --tour --ride 7 --names {six_names}\n"
    )
    expect Rider.all.all(rider => not output.contains(rider.title))
  })
}

test "a list that can't be used is a bad option, and the message says why" with scenarios {
  (list, reason) = each(
    ("''", "the list is empty"),
    ("Hanna,,Kim", "a name is missing"),
    ("J", `"J" isn't two to eight letters long`),
    ("Alexandra", `"Alexandra" isn't two to eight letters long`),
    ("R2D2", `"R2D2" has something other than the letters A to Z`),
    ("Zoë", `"Zoë" has something other than the letters A to Z`),
    ("Hanna,Jo,Kim,Luis,Marta,Noor,Otto", "more than six names"),
    ("Jo,JO", `"Jo" is in the list twice`),
    ("Eli", `"Eli" is still the name of the rider in black`),
    ("Green", `"green" is the color of another rider's jersey`),
  )

  mode = each("", "--tour")
  with_game(() => {
    played = run_command("{mode} --names {list}")
    expect played.exit_code == 2 and played.stdout == ""
    expect played.stderr.contains("--names: ") and played.stderr.contains(reason)
  })
}

test "Again can ride a single ride, but not a tour" with scenarios {
  with_game(() => {
    expect run_command("--ride 4 --names Jo,Again", input: "again\n").stdout
      .contains("Quite right.")
    played = run_command("--tour --ride 4 --names Jo,aGAIN")
    expect played.exit_code == 2 and played.stdout == "" and played.stderr.contains("second look")
  })
}

test "Next, Stop and Replay are riders at the question, and commands at the choice" with scenarios {
  set_time_limit(120s)
  with_game(() => {
    output = toured(["next", "replay", "next", "stop", "stop"], "--names Next,Stop,Replay")
    expect output.contains("accused Next, ") and output.contains("accused Stop, ")
    expect output.count(" The replay ") == 120 and output.contains("Stage 3: not ridden")
    expect Rider.all[..3].all(rider => not output.contains(rider.title))
  })
}

test "the help describes --names" with scenarios {
  with_game(() => {
    help = run_command("--help").stdout
    expect help.contains("--names LIST") and help.contains("Hanna,Jo,Kim")
  })
}

test "a closing line that doesn't fit has all its options on the second line" with scenarios {
  (options, kind) = each(
    ("--ride 7 --names {six_names}", "ride"),
    ("--tour --ride 7 --names {longest_names}", "tour"),
  )
  with_game(() => {
    expect run_command(options).stdout.lines().last_items(2)
      == [" To set this {kind} for a friend, use", " {options}"]
  })
}

test "options that don't fit a line break after --names, and half are refused" with scenarios {
  half = "--tour --ride 999999 --names"
  with_game(() => {
    expect run_command("{half} {longest_names}").stdout.lines().last_items(2)
      == [" To set this tour for a friend, use {half}", " {longest_names}"]
    expect run_command(half).exit_code == 2
  })
}

// A list of names that's this long, counting its commas.
fn list_of_size(size: Int) -> Text {
  count = (size + 1).ceil_div(9)
  letters = size - (count - 1)
  friends = longest_names.split(',').list()
  List.filled_by(count, at => "{friends[at][..(letters + at) / count]}").join(",")
}

// What a friend gets from these words, leaving out any up to "use". It's none if they're refused.
fn options_from(words: Str) -> Options? {
  typed = words.cut_text("for a friend, use").1 else words
  cli.parse<Options>("skipped", typed.words().list()) catch _ { none }
}

// This tries every length of number with every length of list.
test "the closing message sets my game, and no line of it does so without my names" {
  (is_tour, seed) = (each(false, true), u32(10.pow(each(0..=9))))
  for size in 2..=longest_names.size {
    list = list_of_size(size)
    expect list.size == size

    names = Names.parse(list)
    sheet = if is_tour {
      show.standings(seed, Scorecard(), names)
    } else {
      show.colophon(seed, names)
    }

    message = sheet.block.print(:plain).cut_text("To set this").1 else panic("it's there")
    mine = Options { ride: seed, tour: is_tour, frame_time: none, names: list }
    expect options_from(message) == mine
    for line in message.lines() {
      if options_from(line) is some(theirs) and theirs.ride == seed { expect theirs == mine }
    }
  }
}

test "the closing line changes its shape only when it would pass the right edge" {
  (size, after_use, after_names) =
    each((15, " ", " "), (16, "\n ", " "), (50, "\n ", " "), (51, " ", "\n "))
  list = list_of_size(size)
  standings = show.standings(999_999, Scorecard(), Names.parse(list)).block.print(:plain)
  expect standings.cut_text("for a friend, use").1
    == "{after_use}--tour --ride 999999 --names{after_names}{list}\n"
}

test "a friend who uses the closing line's options sees what I saw" with scenarios {
  command = "{each("", "--tour")} --ride 4294967295 --names {each("ada,JO", longest_names)}"
  with_game(() => {
    mine = run_command(command).stdout
    options = mine.cut_text("for a friend, use").1 else panic("there's a closing line")
    expect run_command(options.replace("\n", "")).stdout == mine
  })
}

test "with no color and all the jerseys alike, watching the front finds the cheat" with scenarios {
  seed = each_ride()
  friends = ["Marta", "Mark", "Marco", "Maria", "Marlon", "Mary"]
  with_game(() => {
    output = run_command("--ride {seed} --names {friends.join(",")}").stdout
    var workers = List<Text>()
    for frame in spectator.first_viewings(output) {
      rows = frame.lines()
      wheels = rows.map(row => spectator.column_of(row, "(_)(_)"))
      sweat = rows.map(row => spectator.column_of(row, "°'Mar"))

      // As a turn begins, the last leader is level with the one whom the caption names.
      is_alone = wheels.count(column => column == wheels.max()) == 1
      if is_alone and sweat.max() == wheels.max() { workers.push(rows[21]) }
    }

    [suspect] = friends.filter(name => workers.all(caption => not caption.contains(name)))
      else panic("there should be just one suspect")
    expect output.contains("It was {suspect}.")
  })
}

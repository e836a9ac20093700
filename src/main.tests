// These tests run the real main on a simulated machine.
import tasks
import server/scenarios { run_command, start_command }
import ./games/player { choice, each_ride, offer, printed, toured }
import ./names { longest_names, six_names }
import ./spectator

pub fn with_game(scene: fn()) { scenarios.run(main, autostart: false, scene) }

test "a pipe gets no color unless it's asked for" with scenarios {
  with_game(() => {
    expect not run_command("").stdout.contains("\u{1b}")
    expect run_command("--color always").stdout.contains("\u{1b}[1;38;2;48;66;136;")
  })
}

test "a terminal gets color unless it's turned off" with scenarios {
  (command, has_color) = each(
    ("--frame-time 0s", true),
    ("--frame-time 0s --color off", false),
    ("NO_COLOR=1 --frame-time 0s", false),
    ("NO_COLOR=1 --frame-time 0s --color always", true),
  )

  with_game(() => {
    game = start_command(command, has_terminal: true)
    _ = tasks.sleep(1s)
    expect game.terminal_output().contains("Who skipped their turn?")
    expect game.terminal_output().contains("\u{1b}[") == has_color
  })
}

test "a terminal gets 16 colors or 256, as its TERM says" with scenarios {
  (term, code) = each(("xterm", "[97;40m"), ("xterm-256color", "[1;38;5;230;48;5;234m"))
  with_game(() => {
    game = start_command("TERM={term} --ride 7", has_terminal: true)
    _ = tasks.sleep(1s)
    expect game.terminal_output().starts_with("\u{1b}{code} Ride 7")
  })
}

test "--frame-time sets the pace, even in a pipe" with scenarios {
  with_game(() => {
    game = start_command("--frame-time 2s")
    _ = tasks.sleep(45s)
    expect game.stdout().contains("frame 3 ") and not game.stdout().contains("frame 4 ")
  })
}

test "a bad option is refused" with scenarios {
  with_game(() => {
    expect run_command("--color mauve").exit_code == 2
    expect run_command("--help").stdout.contains("usage")
  })
}

test "a ride's number brings it back" with scenarios {
  with_game(() => {
    first = run_command("").stdout
    number = first.words().get(1) else panic("the title has a number")
    expect run_command("--ride {number}").stdout == first
    expect run_command("").stdout != first
  })
}

test "a reader that goes away ends the game quietly" with scenarios {
  command = each("", "--tour")
  with_game(() => {
    game = start_command(command)
    game.close_output()
    expect game.wait_for_exit(1m) == 141 and game.stderr() == ""
  })
}

test "with new names, the pictures differ only in the jerseys" with scenarios {
  set_time_limit(120s)
  with_game(() => {
    var expected = spectator.pictures(printed(7))
    for at, letters in ["Han", "Jo ", "Kim", "Lui", "Mar", "Noo"] {
      expected = expected.replace(Rider.all[at].title, letters)
    }

    expect spectator.pictures(run_command("--ride 7 --color always --names {six_names}").stdout)
      == expected
  })
}

test "the verdict, the replay and the tally have the new names" with scenarios {
  with_game(() => {
    output = run_command("--ride 7 --names {six_names}", input: "marta\n").stdout
    expect output.contains("\n Quite right. Marta is shocked, and not at all out of breath.\n")
    expect output.contains("\n Dodge 1: Marta loses a cap, at the third attempt.\n")
    expect Rider.all.all(rider => not output.contains(rider.title))

    [tally] = spectator.tallies(output) else panic("there's one")
    expect tally.bars.all(bar => bar.replace("░", "▇").find_bytes("▇") == 8)
    expect tally.figures() == "Jo 44, Kim 34, Hanna 25, Luis 25, Noor 25, Marta 1"
  })
}

test "a replaced name, its initial and a jersey's letters are asked for again" with scenarios {
  with_game(() => {
    output = run_command("--ride 7 --names {six_names}", input: "eli\ne\nmar\nHANNA!\n").stdout
    expect output.count(" Type just one name or color: Hanna, Jo, Kim, Luis, Marta, Noor.\n") == 3
    expect output.contains("Wrong. Hanna took 2 turns in the wind, and is too tired to be hurt.")
  })
}

test "a new name's initial and its color accuse as usual" with scenarios {
  line = each("m", "black", "Marta, black")
  with_game(() => {
    expect run_command("--ride 7 --names {six_names}", input: "{line}\n").stdout
      .contains("Quite right.")
  })
}

// In ride 4 the cheat is Elias, whose green jersey reads "Eli". So does Eli's black one.
const two_elis = "--ride 4 --names Jo,Elias"
const which_eli = `More than one jersey reads "Eli". Type that rider's color.`

test "a name that another jersey reads accuses nobody, and I'm asked for a color" with scenarios {
  with_game(() => {
    output = run_command(two_elis, input: "Eli\nELI, eli!\ngreen\n").stdout
    expect spectator.answers_to_strays(output) == [which_eli, which_eli]
    expect output.contains("Quite right. Elias is shocked, and not at all out of breath.")
  })
}

test "riders whose jerseys read alike are accused by a longer name or a color" with scenarios {
  wrong = "Wrong. Eli took 2 turns in the wind, and is too tired to be hurt."
  (line, ruling) = each(("elias", "Quite right. Elias "), ("black", wrong), ("Eli, black", wrong))
  with_game(() => {
    output = run_command(two_elis, input: "{line}\n").stdout
    expect spectator.answers_to_strays(output).is_empty() and output.contains(ruling)
  })
}

test "any other stray line is answered as usual, though two jerseys read alike" with scenarios {
  usual = "Type just one name or color: Sam, Jo, Kim, Luis, Samuel, Fay."
  with_game(() => {
    output =
      run_command("--ride 7 --names Sam,Jo,Kim,Luis,Samuel", input: "s\nsam black\nsam\n").stdout
    expect spectator.answers_to_strays(output)
      == [usual, usual, `More than one jersey reads "Sam". Type that rider's color.`]
    expect output.contains("You name nobody, which suits one rider very well.")
  })
}

test "in a tour, a name that another jersey reads costs nothing" with scenarios {
  with_game(() => {
    output = run_command("--tour {two_elis}", input: "eli\ngreen\nstop\n").stdout
    expect spectator.answers_to_strays(output) == [offer, which_eli, offer]
    expect output.contains(
      "Stage 1: Elias cheated. You looked once and accused Elias, for 2 points."
    )

    // A second look that's been used isn't offered.
    output_after_look = run_command("--tour {two_elis}", input: "again\neli\ngreen\n").stdout
    expect output_after_look.contains("Type a name or a color.\n {which_eli}\n The verdict ")
  })
}

test "after the verdict, a name that another jersey reads is just a stray line" with scenarios {
  with_game(() => {
    output = run_command("--tour {two_elis}", input: "green\neli\nstop\n").stdout
    expect output.contains("\n\n {choice}\n {choice}\n The standings\n")
    expect not output.contains("jersey") and output.contains("Total: 2 of 12")
  })
}

test "after a third look is refused, a name that another jersey reads gets no offer"
    with scenarios {
  with_game(() => {
    output = run_command("--tour {two_elis}", input: "again\nagain\neli\ngreen\n").stdout
    expect output.contains(
      "Type a name or a color.\n You've had your second look.\n {which_eli}\n The verdict "
    )
    expect output.contains(
      "Stage 1: Elias cheated. You looked twice and accused Elias, for 1 point."
    )
  })
}

test "a name that only begins another jersey's letters is taken at once" with scenarios {
  with_game(() => {
    output = run_command("--ride 4 --names Joe,Jo", input: "jo\n").stdout
    expect spectator.answers_to_strays(output).is_empty() and output.contains("Quite right. Jo ")
    expect output.lines().last() == " To set this ride for a friend, use --ride 4 --names Joe,Jo"
  })
}

test "riders left over keep their names, and the closing line has just mine" with scenarios {
  with_game(() => {
    output = run_command("--ride 4 --names hANNA,jo", input: "?\nJo\n").stdout
    expect output.contains("color: Hanna, Jo, Cor, Dot, Eli, Fay.\n")
    expect output.contains("Quite right. Jo ")
    expect output.lines().last() == " To set this ride for a friend, use --ride 4 --names Hanna,Jo"
  })
}

test "a tour has the new names from its first title to its standings" with scenarios {
  set_time_limit(120s)
  with_game(() => {
    output =
      toured(["marta", "next", "again", "marta", "next", "luis", "next"], "--names {six_names}")
    expect output.lines().filter_map(line => line.strip_prefix(" It was ")).join(" ")
      == "Marta. You earn 2 points. Marta. You earn 2 points. Noor. You earn 0 points."
    expect output.count("The candles need a windbreak, and it is Noor's turn.") == 14
    expect output.contains("Stage 3: Noor cheated. You looked once and accused Luis, for 0 points.")
    expect output.contains("Total: 4 of 12")
    expect output.ends_with(
      " To set this tour for a friend, use\n --tour --ride 7 --names {six_names}\n"
    )
    expect Rider.all.all(rider => not output.contains(rider.title))
  })
}

test "a list that can't be used is a bad option, and the message says why" with scenarios {
  (list, reason) = each(
    ("''", "the list is empty"),
    ("Hanna,,Kim", "a name is missing"),
    ("J", `"J" isn't two to eight letters long`),
    ("Alexandra", `"Alexandra" isn't two to eight letters long`),
    ("R2D2", `"R2D2" has something other than the letters A to Z`),
    ("Zoë", `"Zoë" has something other than the letters A to Z`),
    ("Hanna,Jo,Kim,Luis,Marta,Noor,Otto", "more than six names"),
    ("Jo,JO", `"Jo" is in the list twice`),
    ("Eli", `"Eli" is still the name of the rider in black`),
    ("Green", `"green" is the color of another rider's jersey`),
  )

  mode = each("", "--tour")
  with_game(() => {
    played = run_command("{mode} --names {list}")
    expect played.exit_code == 2 and played.stdout == ""
    expect played.stderr.contains("--names: ") and played.stderr.contains(reason)
  })
}

test "Again can ride a single ride, but not a tour" with scenarios {
  with_game(() => {
    expect run_command("--ride 4 --names Jo,Again", input: "again\n").stdout
      .contains("Quite right.")
    played = run_command("--tour --ride 4 --names Jo,aGAIN")
    expect played.exit_code == 2 and played.stdout == "" and played.stderr.contains("second look")
  })
}

test "Next, Stop and Replay are riders at the question, and commands at the choice" with scenarios {
  set_time_limit(120s)
  with_game(() => {
    output = toured(["next", "replay", "next", "stop", "stop"], "--names Next,Stop,Replay")
    expect output.contains("accused Next, ") and output.contains("accused Stop, ")
    expect output.count(" The replay ") == 120 and output.contains("Stage 3: not ridden")
    expect Rider.all[..3].all(rider => not output.contains(rider.title))
  })
}

test "the help describes --names" with scenarios {
  with_game(() => {
    help = run_command("--help").stdout
    expect help.contains("--names LIST") and help.contains("Hanna,Jo,Kim")
  })
}

test "a closing line that doesn't fit has all its options on the second line" with scenarios {
  (options, kind) = each(
    ("--ride 7 --names {six_names}", "ride"),
    ("--tour --ride 7 --names {longest_names}", "tour"),
  )
  with_game(() => {
    expect run_command(options).stdout.lines().last_items(2)
      == [" To set this {kind} for a friend, use", " {options}"]
  })
}

test "options that don't fit a line break after --names, and half are refused" with scenarios {
  half = "--tour --ride 999999 --names"
  with_game(() => {
    expect run_command("{half} {longest_names}").stdout.lines().last_items(2)
      == [" To set this tour for a friend, use {half}", " {longest_names}"]
    expect run_command(half).exit_code == 2
  })
}

// A list of names that's this long, counting its commas.
fn list_of_size(size: Int) -> Text {
  count = (size + 1).ceil_div(9)
  letters = size - (count - 1)
  friends = longest_names.split(',').list()
  List.filled_by(count, at => "{friends[at][..(letters + at) / count]}").join(",")
}

// What a friend gets from these words, leaving out any up to "use". It's none if they're refused.
fn options_from(words: Str) -> Options? {
  typed = words.cut_text("for a friend, use").1 else words
  cli.parse<Options>("skipped", typed.words().list()) catch _ { none }
}

// This tries every length of number with every length of list.
test "the closing message sets my game, and no line of it does so without my names" {
  (is_tour, seed) = (each(false, true), u32(10.pow(each(0..=9))))
  for size in 2..=longest_names.size {
    list = list_of_size(size)
    expect list.size == size

    names = Names.parse(list)
    sheet = if is_tour {
      show.standings(seed, Scorecard(), names)
    } else {
      show.colophon(seed, names)
    }

    message = sheet.block.print(:plain).cut_text("To set this").1 else panic("it's there")
    mine = Options { ride: seed, tour: is_tour, frame_time: none, names: list }
    expect options_from(message) == mine
    for line in message.lines() {
      if options_from(line) is some(theirs) and theirs.ride == seed { expect theirs == mine }
    }
  }
}

test "the closing line changes its shape only when it would pass the right edge" {
  (size, after_use, after_names) =
    each((15, " ", " "), (16, "\n ", " "), (50, "\n ", " "), (51, " ", "\n "))
  list = list_of_size(size)
  standings = show.standings(999_999, Scorecard(), Names.parse(list)).block.print(:plain)
  expect standings.cut_text("for a friend, use").1
    == "{after_use}--tour --ride 999999 --names{after_names}{list}\n"
}

test "a friend who uses the closing line's options sees what I saw" with scenarios {
  command = "{each("", "--tour")} --ride 4294967295 --names {each("ada,JO", longest_names)}"
  with_game(() => {
    mine = run_command(command).stdout
    options = mine.cut_text("for a friend, use").1 else panic("there's a closing line")
    expect run_command(options.replace("\n", "")).stdout == mine
  })
}

test "with no color and all the jerseys alike, watching the front finds the cheat" with scenarios {
  seed = each_ride()
  friends = ["Marta", "Mark", "Marco", "Maria", "Marlon", "Mary"]
  with_game(() => {
    output = run_command("--ride {seed} --names {friends.join(",")}").stdout
    var workers = List<Text>()
    for frame in spectator.first_viewings(output) {
      rows = frame.lines()
      wheels = rows.map(row => spectator.column_of(row, "(_)(_)"))
      sweat = rows.map(row => spectator.column_of(row, "°'Mar"))

      // As a turn begins, the last leader is level with the one whom the caption names.
      is_alone = wheels.count(column => column == wheels.max()) == 1
      if is_alone and sweat.max() == wheels.max() { workers.push(rows[21]) }
    }

    [suspect] = friends.filter(name => workers.all(caption => not caption.contains(name)))
      else panic("there should be just one suspect")
    expect output.contains("It was {suspect}.")
  })
}

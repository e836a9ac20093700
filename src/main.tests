// The command line: its options and its exit codes. The tests of whole games are in games/.
import tasks
import server/scenarios { run_command, start_command }
import ./names { list_of_size, longest_names }

// Lets the scene run the real main on a simulated machine.
pub fn with_game(scene: fn()) { scenarios.run(main, autostart: false, scene) }

test "a bad option is refused" with scenarios {
  with_game(() => {
    expect run_command("--color mauve").exit_code == 2
    expect run_command("--help").stdout.contains("usage")
  })
}

test "the help describes --names" with scenarios {
  with_game(() => {
    help = run_command("--help").stdout
    expect help.contains("--names LIST") and help.contains("Hanna,Jo,Kim")
  })
}

test "a list that can't be used is a bad option, and the message says why" with scenarios {
  (list, reason) = each(
    ("''", "the list is empty"),
    ("Hanna,,Kim", "a name is missing"),
    ("J", `"J" isn't two to eight letters long`),
    ("Alexandra", `"Alexandra" isn't two to eight letters long`),
    ("R2D2", `"R2D2" has something other than the letters A to Z`),
    ("Zoë", `"Zoë" has something other than the letters A to Z`),
    ("Hanna,Jo,Kim,Luis,Marta,Noor,Otto", "more than six names"),
    ("Jo,JO", `"Jo" is in the list twice`),
    ("Eli", `"Eli" is still the name of the rider in black`),
    ("Green", `"green" is the color of another rider's jersey`),
  )

  mode = each("", "--tour")
  with_game(() => {
    played = run_command("{mode} --names {list}")
    expect played.exit_code == 2 and played.stdout == ""
    expect played.stderr.contains("--names: ") and played.stderr.contains(reason)
  })
}

test "Again can ride a single ride, but not a tour" with scenarios {
  with_game(() => {
    expect run_command("--ride 4 --names Jo,Again", input: "again\n").stdout
      .contains("Quite right.")
    played = run_command("--tour --ride 4 --names Jo,aGAIN")
    expect played.exit_code == 2 and played.stdout == "" and played.stderr.contains("second look")
  })
}

test "a ride's number brings it back" with scenarios {
  with_game(() => {
    first = run_command("").stdout
    number = first.words().get(1) else panic("the title has a number")
    expect run_command("--ride {number}").stdout == first
    expect run_command("").stdout != first
  })
}

test "--frame-time sets the pace, even in a pipe" with scenarios {
  with_game(() => {
    game = start_command("--frame-time 2s")
    _ = tasks.sleep(45s)
    expect game.stdout().contains("frame 3 ") and not game.stdout().contains("frame 4 ")
  })
}

test "a pipe gets no color unless it's asked for" with scenarios {
  with_game(() => {
    expect not run_command("").stdout.contains("\u{1b}")
    expect run_command("--color always").stdout.contains("\u{1b}[1;38;2;48;66;136;")
  })
}

test "a terminal gets color unless it's turned off" with scenarios {
  (command, has_color) = each(
    ("--frame-time 0s", true),
    ("--frame-time 0s --color off", false),
    ("NO_COLOR=1 --frame-time 0s", false),
    ("NO_COLOR=1 --frame-time 0s --color always", true),
  )

  with_game(() => {
    game = start_command(command, has_terminal: true)
    _ = tasks.sleep(1s)
    expect game.terminal_output().contains("Who skipped their turn?")
    expect game.terminal_output().contains("\u{1b}[") == has_color
  })
}

test "a terminal gets 16 colors or 256, as its TERM says" with scenarios {
  (term, code) = each(("xterm", "[97;40m"), ("xterm-256color", "[1;38;5;230;48;5;234m"))
  with_game(() => {
    game = start_command("TERM={term} --ride 7", has_terminal: true)
    _ = tasks.sleep(1s)
    expect game.terminal_output().starts_with("\u{1b}{code} Ride 7")
  })
}

test "a reader that goes away ends the game quietly" with scenarios {
  command = each("", "--tour")
  with_game(() => {
    game = start_command(command)
    game.close_output()
    expect game.wait_for_exit(1m) == 141 and game.stderr() == ""
  })
}

// What a friend gets from these words, leaving out any up to "use". It's none if they're refused.
fn options_from(words: Str) -> Options? {
  typed = words.cut_text("for a friend, use").1 else words
  cli.parse<Options>("skipped", typed.words().list()) catch _ { none }
}

// This tries every length of number with every length of list, so it calls the parser of options
// and plays no game.
test "the closing message sets my game, and no line of it does so without my names" {
  (is_tour, seed) = (each(false, true), u32(10.pow(each(0..=9))))
  for size in 2..=longest_names.size {
    list = list_of_size(size)
    expect list.size == size

    names = Names.parse(list)
    sheet = if is_tour {
      show.standings(seed, Scorecard(), names)
    } else {
      show.closing_line(seed, names)
    }

    message = sheet.block.print(:plain).cut_text("To set this").1 else panic("it's there")
    mine = Options { ride: seed, tour: is_tour, frame_time: none, names: list }
    expect options_from(message) == mine
    for line in message.lines() {
      if options_from(line) is some(theirs) and theirs.ride == seed { expect theirs == mine }
    }
  }
}

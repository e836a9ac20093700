// What a terminal of 80 by 24 shows, and for how long.
import tasks
import server/scenarios { HostProcess, run_command, start_command }
import ../main { with_game }
import ../names { longest_names, own_name }
import ../riders { Rider }
import ../spectator
import ../stage { Stage }
import ./player { cheat_of, choice }

test "on a terminal, the title stays for ten seconds and the ride takes a minute" with scenarios {
  with_game(() => {
    game = start_command("--ride 7", has_terminal: true)
    _ = tasks.sleep(9s)
    expect game.terminal_output().contains("Ride 7")
      and not game.terminal_output().contains("frame 1 ")
    _ = tasks.sleep(60s)
    expect game.terminal_output().contains("frame 118 ")
      and not game.terminal_output().contains("frame 120 ")
    _ = tasks.sleep(1s)
    expect game.terminal_output().contains("frame 120 of 120")
  })
}

// Returns the time at which the text is printed, to within a twentieth of a second.
fn wait_for(game: HostProcess, text: Str) -> Moment {
  while not game.terminal_output().contains(text) {
    expect game.exit_code() is none
    _ = tasks.sleep(50ms)
  }

  Clock.now()
}

test "on a terminal, the verdict stays for five seconds and the tally for six" with scenarios {
  with_game(() => {
    game = start_command("--ride 7", has_terminal: true)
    _ = tasks.sleep(5m)
    game.type_text("eli\n")
    verdict = wait_for(game, " The verdict")
    expect 4.9s < wait_for(game, " The replay ") - verdict < 5.1s

    _ = tasks.sleep(59s)
    tally = wait_for(game, " Frames spent in the wind")
    expect 5.9s < wait_for(game, " The last kilometer") - tally < 6.1s
  })
}

test "a terminal of 80 by 24 shows the title and a frame with their headings" with scenarios {
  color = each("always", "off")
  with_game(() => {
    game = start_command("--ride 7 --color {color}", has_terminal: true)
    _ = tasks.sleep(1s)
    expect spectator.screen(game)[0] == " Ride 7"

    _ = tasks.sleep(28750ms)
    rows = spectator.screen(game)
    expect rows[0].starts_with(" The ride ") and rows[0].ends_with(" frame 40 of 120")
    picture = rows[1..21].join("\n")
    expect Rider.all.all(rider => picture.contains(own_name(rider)))
    expect picture.count(" _") == 6 and picture.count("(_)(_)") == 6
    expect rows[21] == " Dot moves up and sets the pace."
    expect rows[22] == " Eli has lost a cap to the wind."
  })
}

// How each kind of sheet begins.
const full_sheets: List<Text> = [
  " Ride ",
  " The ride ",
  " The replay ",
  " The last kilometer",
  " The prize-giving",
]

const short_sheets: List<Text> = [
  " One kilometer", " Type just", " The verdict", " Frames spent", " To set this ride",
]

// These rides have the three revenges.
test "each sheet fits 80 by 24, and each full one takes the last one's place" with scenarios {
  names = each("", "--names {longest_names}")
  command = "--ride {each(0, 7, 2)} --color {each("always", "off")} {names}"
  with_game(() => {
    lines = run_command(command, input: "?\nada\n").stdout
      .lines()
      .map(line => spectator.without_color(line))
    expect lines.all(line => line.char_count() <= 80)

    starts = List
      .filled_by(lines.size, at => at)
      .filter(at => (full_sheets + short_sheets).any(start => lines[at].starts_with(start)))

    var heights = List<Int>()
    for i, start in starts {
      height = (starts.get(i + 1) else lines.size) - start
      expect height <= 23
      if full_sheets.any(heading => lines[start].starts_with(heading)) { heights.push(height) }
    }

    expect starts[0] == 0 and heights.size == 1 + 240 + 30 + 14 and Set.of(heights).size == 1
  })
}

fn expect_whole_verdict(game: HostProcess, stage: Stage) {
  rows = spectator.screen(game).filter(row => row != "")
  top = rows.find_last_where(row => row.starts_with(" The verdict ")) else panic("it's off the top")
  expect rows[top].ends_with("Stage {Int(stage) + 1} of 3")
  expect rows[top..].count(row => row.contains("You earn ")) == 1
  expect rows[top..].count(row => row.starts_with(" Dodge ")) == 3
  expect rows.last() == " {choice}"
}

fn type_line(game: HostProcess, line: Str) {
  game.type_text("{line}\n")
  _ = tasks.sleep(5m)
}

test "a terminal of 80 by 24 shows each verdict whole, and then the standings" with scenarios {
  set_time_limit(120s)
  color = each("always", "off")
  with_game(() => {
    game = start_command("--tour --ride 7 --color {color}", has_terminal: true)
    _ = tasks.sleep(5m)
    for stage in Stage.all {
      type_line(game, cheat_of(stage))
      expect_whole_verdict(game, stage)
      type_line(game, "next")
    }

    rows = spectator.screen(game).filter(row => row != "").last_items(7)
    expect rows[0] == " The standings" and rows[4] == " Total: 12 of 12"
    expect rows[6] == " To set this tour for a friend, use --tour --ride 7"
    expect game.exit_code() == 0
  })
}

test "the verdict is on the screen after a replay, and after any stray lines" with scenarios {
  set_time_limit(120s)
  with_game(() => {
    game = start_command("--tour --ride 7 --color off", has_terminal: true)
    _ = tasks.sleep(5m)
    type_line(game, "ada")
    for line in List.filled(12, "eli") + ["x".repeat(900), "\t".repeat(120), "replay"] {
      type_line(game, line)
      expect_whole_verdict(game, :first)
    }

    type_line(game, "stop")
    expect spectator.screen(game).has(" Total: 0 of 12")
  })
}

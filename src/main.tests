// These tests run the real main on a simulated machine.
import tasks
import server/scenarios { run_command, start_command }

fn with_game(scene: fn()) { scenarios.run(main, autostart: false, scene) }

test "a pipe gets no color unless it's asked for" with scenarios {
  with_game(() => {
    expect not run_command("").stdout.contains("\u{1b}")
    expect run_command("--color always").stdout.contains("\u{1b}[1;38;2;48;66;136;")
  })
}

test "a bad option is refused" with scenarios {
  with_game(() => {
    expect run_command("--color mauve").exit_code == 2
    expect run_command("--help").stdout.contains("usage")
  })
}

test "on a terminal, the title stays for ten seconds and the ride takes a minute" with scenarios {
  with_game(() => {
    game = start_command("--ride 7", has_terminal: true)
    _ = tasks.sleep(9s)
    expect game.terminal_output().contains("Ride 7")
      and not game.terminal_output().contains("frame 1 ")
    _ = tasks.sleep(60s)
    expect game.terminal_output().contains("frame 118 ")
      and not game.terminal_output().contains("frame 120 ")
    _ = tasks.sleep(1s)
    expect game.terminal_output().contains("frame 120 of 120")
  })
}

test "a ride's number brings it back" with scenarios {
  with_game(() => {
    first = run_command("").stdout
    number = first.words().get(1) else panic("the title has a number")
    expect run_command("--ride {number}").stdout == first
    expect run_command("").stdout != first
  })
}

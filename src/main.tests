// These tests run the real main on a simulated machine.
import server/scenarios { run_command }

fn with_game(scene: fn()) { scenarios.run(main, autostart: false, scene) }

test "a pipe gets no color unless it's asked for" with scenarios {
  with_game(() => {
    expect not run_command("").stdout.contains("\u{1b}")
    expect run_command("--color always").stdout.contains("\u{1b}[1;38;2;48;66;136;")
  })
}

test "a bad option is refused" with scenarios {
  with_game(() => {
    expect run_command("--color mauve").exit_code == 2
    expect run_command("--help").stdout.contains("usage")
  })
}

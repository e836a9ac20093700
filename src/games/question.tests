// How a single ride's question is answered.
import tasks
import server/scenarios { run_command, start_command }
import ../main { with_game }
import ../names { own_name }
import ../ride { Ride }
import ../riders { Rider }
import ../spectator
import ./player { second_asking }

test "only the cheat's name is right" with scenarios {
  cheat = Ride(7).cheat
  accused = each(Rider.all)
  with_game(() => {
    played = run_command("--ride 7", input: "{own_name(accused)}\n")
    expect played.exit_code == 0 and played.stdout.contains("It was {own_name(cheat)}.")
    expect played.stdout.contains("Quite right.") == (accused == cheat)
    expect played.stdout.contains("Wrong. {own_name(accused)} took") == (accused != cheat)
  })
}

test "a name, a color, both or an initial is taken at the first asking" with scenarios {
  (seed, line) =
    each((7, "Eli, black"), (7, " ELI! "), (7, "e"), (7, "\u{1b}[Aeli"), (4, "bas"), (4, "green"))

  with_game(() => {
    output = run_command("--ride {seed}", input: "{line}\n").stdout
    expect output.contains("Quite right.") and not output.contains(second_asking)
  })
}

test "an unclear answer is asked for again, and no answer is no accusation" with scenarios {
  with_game(() => {
    unclear = run_command("--ride 7", input: "\nada or bas\n{Ride(7).cheat.color}").stdout
    expect unclear.count(second_asking) == 2 and unclear.contains("Quite right.")

    silent = run_command("--ride 7")
    expect silent.exit_code == 0 and silent.stdout.contains("You name nobody")
  })
}

test "a sentence with a name in it is asked for again" with scenarios {
  with_game(() => {
    lines = "anyone but Eli\nnot Ada\nAda or E\nit was Eli\nFay\n"
    output = run_command("--ride 7", input: lines).stdout
    expect output.contains("Wrong. Fay took") and output.contains("It was Eli.")
    expect output.count(second_asking) == 4
  })
}

test "b could be Bas, blue or black, and is asked for again" with scenarios {
  with_game(() => {
    output = run_command("--ride 0", input: "b\nB.\nblue\n").stdout
    expect output.contains("Quite right. Dot ") and output.count(second_asking) == 2
  })
}

test "an initial after a cursor key is asked for again" with scenarios {
  with_game(() => {
    output = run_command("--ride 7", input: "\u{1b}[Ae\ne\n").stdout
    expect spectator.answers_to_strays(output) == [second_asking]
    expect output.contains("Quite right. Eli is shocked, and not at all out of breath.")
  })
}

test "a single ride has no second look" with scenarios {
  with_game(() => {
    output = run_command("--ride 7", input: "again\neli\n").stdout
    expect output.contains("Type a name or a color.\n {second_asking}\n The verdict\n")
    expect output.replace(" {second_asking}\n", "")
      == run_command("--ride 7", input: "eli\n").stdout
    expect not output.contains("Stage") and not output.contains("second look")
  })
}

test "if the input ends after unclear lines, nobody is accused" with scenarios {
  with_game(() => {
    played = run_command("--ride 7", input: "Eli blue\n\n")
    expect played.stdout.count(second_asking) == 2 and played.stdout.contains("You name nobody")
    expect played.stdout.count(" The replay ") == 120 and played.exit_code == 0
  })
}

test "nothing is revealed until the player answers" with scenarios {
  with_game(() => {
    game = start_command("--ride 7", has_terminal: true)
    _ = tasks.sleep(1h)
    expect game.terminal_output().contains("Who skipped their turn?")
    expect not game.terminal_output().contains("It was")
    game.type_text("ada\n")
    expect game.wait_for_exit(5m) == 0 and game.terminal_output().contains("It was")
  })
}

test "a line typed during the ride waits, and is read as the answer" with scenarios {
  with_game(() => {
    game = start_command("--ride 7", has_terminal: true)
    _ = tasks.sleep(40s)
    game.type_text("eli\n")
    _ = tasks.sleep(29s)
    expect not game.terminal_output().contains("The verdict")
    expect game.wait_for_exit(5m) == 0 and game.terminal_output().contains("Quite right.")
  })
}

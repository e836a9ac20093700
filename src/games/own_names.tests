// Rides and tours with --names.
import server/scenarios { run_command }
import ../main { with_game }
import ../names { own_name, six_names }
import ../riders { Rider }
import ../spectator
import ./player { choice, each_ride, offer, printed, toured }

test "with new names, the pictures differ only in the jerseys" with scenarios {
  set_time_limit(120s)
  with_game(() => {
    var expected = spectator.pictures(printed(7))
    for at, letters in ["Han", "Jo ", "Kim", "Lui", "Mar", "Noo"] {
      expected = expected.replace(own_name(Rider.all[at]), letters)
    }

    expect spectator.pictures(run_command("--ride 7 --color always --names {six_names}").stdout)
      == expected
  })
}

test "the verdict, the replay and the tally have the new names" with scenarios {
  with_game(() => {
    output = run_command("--ride 7 --names {six_names}", input: "marta\n").stdout
    expect output.contains("\n Quite right. Marta is shocked, and not at all out of breath.\n")
    expect output.contains("\n Dodge 1: Marta loses a cap, at the third attempt.\n")
    expect Rider.all.all(rider => not output.contains(own_name(rider)))

    [tally] = spectator.tallies(output) else panic("there's one")
    expect tally.bars.all(bar => bar.replace("░", "▇").find_bytes("▇") == 8)
    expect tally.figures() == "Jo 44, Kim 34, Hanna 25, Luis 25, Noor 25, Marta 1"
  })
}

test "riders left over keep their names, and the closing line has just mine" with scenarios {
  with_game(() => {
    output = run_command("--ride 4 --names hANNA,jo", input: "?\nJo\n").stdout
    expect output.contains("color: Hanna, Jo, Cor, Dot, Eli, Fay.\n")
    expect output.contains("Quite right. Jo ")
    expect output.lines().last() == " To set this ride for a friend, use --ride 4 --names Hanna,Jo"
  })
}

test "a tour has the new names from its first title to its standings" with scenarios {
  set_time_limit(120s)
  with_game(() => {
    output =
      toured(["marta", "next", "again", "marta", "next", "luis", "next"], "--names {six_names}")
    expect output.lines().filter_map(line => line.strip_prefix(" It was ")).join(" ")
      == "Marta. You earn 2 points. Marta. You earn 2 points. Noor. You earn 0 points."
    expect output.count("The candles need a windbreak, and it is Noor's turn.") == 14
    expect output.contains("Stage 3: Noor cheated. You looked once and accused Luis, for 0 points.")
    expect output.contains("Total: 4 of 12")
    expect output.ends_with(
      " To set this tour for a friend, use\n --tour --ride 7 --names {six_names}\n"
    )
    expect Rider.all.all(rider => not output.contains(own_name(rider)))
  })
}

test "a new name's initial and its color accuse as usual" with scenarios {
  line = each("m", "black", "Marta, black")
  with_game(() => {
    expect run_command("--ride 7 --names {six_names}", input: "{line}\n").stdout
      .contains("Quite right.")
  })
}

test "a replaced name, its initial and a jersey's letters are asked for again" with scenarios {
  with_game(() => {
    output = run_command("--ride 7 --names {six_names}", input: "eli\ne\nmar\nHANNA!\n").stdout
    expect output.count(" Type just one name or color: Hanna, Jo, Kim, Luis, Marta, Noor.\n") == 3
    expect output.contains("Wrong. Hanna took 2 turns in the wind, and is too tired to be hurt.")
  })
}

test "Next, Stop and Replay are riders at the question, and commands at the choice" with scenarios {
  set_time_limit(120s)
  with_game(() => {
    output = toured(["next", "replay", "next", "stop", "stop"], "--names Next,Stop,Replay")
    expect output.contains("accused Next, ") and output.contains("accused Stop, ")
    expect output.count(" The replay ") == 120 and output.contains("Stage 3: not ridden")
    expect Rider.all[..3].all(rider => not output.contains(own_name(rider)))
  })
}

// In ride 4 the cheat is Elias, whose green jersey reads "Eli". So does Eli's black one.
const two_elis = "--ride 4 --names Jo,Elias"
const which_eli = `More than one jersey reads "Eli". Type that rider's color.`

test "a name that another jersey reads accuses nobody, and I'm asked for a color" with scenarios {
  with_game(() => {
    output = run_command(two_elis, input: "Eli\nELI, eli!\ngreen\n").stdout
    expect spectator.answers_to_strays(output) == [which_eli, which_eli]
    expect output.contains("Quite right. Elias is shocked, and not at all out of breath.")
  })
}

test "riders whose jerseys read alike are accused by a longer name or a color" with scenarios {
  wrong = "Wrong. Eli took 2 turns in the wind, and is too tired to be hurt."
  (line, ruling) = each(("elias", "Quite right. Elias "), ("black", wrong), ("Eli, black", wrong))
  with_game(() => {
    output = run_command(two_elis, input: "{line}\n").stdout
    expect spectator.answers_to_strays(output).is_empty() and output.contains(ruling)
  })
}

test "any other stray line is answered as usual, though two jerseys read alike" with scenarios {
  usual = "Type just one name or color: Sam, Jo, Kim, Luis, Samuel, Fay."
  with_game(() => {
    output =
      run_command("--ride 7 --names Sam,Jo,Kim,Luis,Samuel", input: "s\nsam black\nsam\n").stdout
    expect spectator.answers_to_strays(output)
      == [usual, usual, `More than one jersey reads "Sam". Type that rider's color.`]
    expect output.contains("You name nobody, which suits one rider very well.")
  })
}

test "a name that only begins another jersey's letters is taken at once" with scenarios {
  with_game(() => {
    output = run_command("--ride 4 --names Joe,Jo", input: "jo\n").stdout
    expect spectator.answers_to_strays(output).is_empty() and output.contains("Quite right. Jo ")
    expect output.lines().last() == " To set this ride for a friend, use --ride 4 --names Joe,Jo"
  })
}

test "in a tour, a name that another jersey reads costs nothing" with scenarios {
  with_game(() => {
    output = run_command("--tour {two_elis}", input: "eli\ngreen\nstop\n").stdout
    expect spectator.answers_to_strays(output) == [offer, which_eli, offer]
    expect output.contains(
      "Stage 1: Elias cheated. You looked once and accused Elias, for 2 points."
    )

    // A second look that's been used isn't offered.
    output_after_look = run_command("--tour {two_elis}", input: "again\neli\ngreen\n").stdout
    expect output_after_look.contains("Type a name or a color.\n {which_eli}\n The verdict ")
  })
}

test "after a third look is refused, a name that another jersey reads gets no offer"
    with scenarios {
  with_game(() => {
    output = run_command("--tour {two_elis}", input: "again\nagain\neli\ngreen\n").stdout
    expect output.contains(
      "Type a name or a color.\n You've had your second look.\n {which_eli}\n The verdict "
    )
    expect output.contains(
      "Stage 1: Elias cheated. You looked twice and accused Elias, for 1 point."
    )
  })
}

test "after the verdict, a name that another jersey reads is just a stray line" with scenarios {
  with_game(() => {
    output = run_command("--tour {two_elis}", input: "green\neli\nstop\n").stdout
    expect output.contains("\n\n {choice}\n {choice}\n The standings\n")
    expect not output.contains("jersey") and output.contains("Total: 2 of 12")
  })
}

test "with no color and all the jerseys alike, watching the front finds the cheat" with scenarios {
  seed = each_ride()
  friends = ["Marta", "Mark", "Marco", "Maria", "Marlon", "Mary"]
  with_game(() => {
    output = run_command("--ride {seed} --names {friends.join(",")}").stdout
    var workers = List<Text>()
    for frame in spectator.first_viewings(output) {
      rows = frame.lines()
      wheels = rows.map(row => spectator.column_of(row, "(_)(_)"))
      sweat = rows.map(row => spectator.column_of(row, "°'Mar"))

      // As a turn begins, the last leader is level with the one whom the caption names.
      is_alone = wheels.count(column => column == wheels.max()) == 1
      if is_alone and sweat.max() == wheels.max() { workers.push(rows[21]) }
    }

    [suspect] = friends.filter(name => workers.all(caption => not caption.contains(name)))
      else panic("there should be just one suspect")
    expect output.contains("It was {suspect}.")
  })
}

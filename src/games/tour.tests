// A tour: its stages, its second looks, the choice after each verdict, and the standings.
import tasks
import server/scenarios { run_command, start_command }
import ../main { with_game }
import ../names { Names, own_name }
import ../ride { Ride }
import ../show
import ../spectator
import ../stage { Stage }
import ./player { cheat_of, choice, offer, second_asking, toured }

test "a whole tour ends with its ride's revenge, taken on stage 3's cheat" with scenarios {
  set_time_limit(120s)
  (second, third) = (cheat_of(:second), cheat_of(:third))
  (first, total) = each(("eli", 12), ("ada", 10))
  with_game(() => {
    output = toured([first, "next", second, "next", third, "next"])
    expect output.count(" The ride ") == 120 + 128 + 144 and output.count(" The verdict ") == 3
    ending = output.split_text(choice).last() else panic("there's a choice")
    expect output.count(" The last kilometer") == 30 and output.count(" The prize-giving") == 14
    expect ending.count("The candles need a windbreak, and it is {third}'s turn.") == 14
    expect ending.contains("{third} is sixth.")
    expect ending.lines().last_items(4)[0] == " Total: {total} of 12"
  })
}

test "stop goes straight to the standings" with scenarios {
  with_game(() => {
    output = toured(["eli", "stop", "next"])
    expect output.count(" The ride ") == 120 and output.count("Stage 1 of 3") == 1 + 120 + 1
    expect output.contains("Quite right.") and output.contains("You earn 2 points.")
    expect output.cut_text("{choice}\n").1 == """
       The standings

       Stage 1: Eli cheated. You looked once and accused Eli, for 2 points.
       Stage 2: not ridden
       Stage 3: not ridden

       Total: 2 of 12
       You noticed something, which is more than the officials did.

       To set this tour for a friend, use --tour --ride 7

      """
    expect not output.contains("The replay") and not output.contains("The prize-giving")
  })
}

test "a tour that's stopped after stage 3 has no finish" with scenarios {
  set_time_limit(120s)
  last = each("stop", "")
  with_game(() => {
    output = toured(["eli", "next", cheat_of(:second), "next", cheat_of(:third), last])
    expect output.contains("Total: 12 of 12") and not output.contains("The last kilometer")
  })
}

test "a tour with no input accuses nobody, and stops after stage 1" with scenarios {
  with_game(() => {
    output = toured([])
    expect output.count(" The ride ") == 120 and output.count("not ridden") == 2
    expect output.contains("You name nobody") and output.contains("It was Eli.")
    expect output.contains("accused nobody, for 0 points.") and output.contains("Total: 0 of 12")
  })
}

test "the remark under the total changes after 0 points and after 5" with scenarios {
  set_time_limit(120s)
  (answers, total, remark) = each(
    ("ada stop", 0, "The cheats hope that you are free again next year."),
    ("again eli next eli stop", 5, "You noticed something, which is more than the officials did."),
    ("eli next eli stop", 6, "The cheats regard you as an inconvenience."),
    ("again eli next eli next fay stop", 11, "The cheats regard you as an inconvenience."),
  )

  with_game(() => {
    output = toured(answers.words().map(word => "{word}"))
    expect output.contains(" Total: {total} of 12\n {remark}\n")
  })
}

test "a tour's number brings it back" with scenarios {
  with_game(() => {
    first = run_command("--tour").stdout
    number = first.words().last() else panic("the last line has a number")
    expect run_command("--tour --ride {number}").stdout == first
  })
}

// Players pass these numbers on to each other.
test "tour 7 keeps the dodges and the tallies of its later stages" with scenarios {
  set_time_limit(120s)
  with_game(() => {
    output = toured(["eli", "next", "eli", "replay", "next", "fay", "replay", "stop"])

    // A verdict is printed again after its replay.
    starts = output.lines().filter_map(line => line.trim().strip_prefix("It begins at frame "))
    expect starts[3..].join(" ") == "9. 57. 85. 9. 57. 85. 17. 65. 121. 17. 65. 121."
    expect output.contains(
      " Dodge 3: Eli tightens a shoe. It is a slip-on.\n          It begins at frame 85.\n"
    )
    expect spectator.tallies(output).map(tally => tally.figures()) == [
      "Dot 36, Ada 34, Fay 32, Cor 26, Bas 21, Eli 3",
      "Cor 38, Eli 38, Ada 32, Bas 30, Dot 24, Fay 4",
    ]
    expect output.contains(
      " Total: 12 of 12\n Nothing gets past you. You will not be invited back.\n"
    )
  })
}

test "a stage reveals nothing until its own accusation" with scenarios {
  set_time_limit(120s)
  with_game(() => {
    game = start_command("--tour --ride 7 --color always")
    for stage in Stage.all {
      _ = tasks.sleep(1h)
      output = game.stdout()
      so_far = output.cut_text("Tour 7, Stage {Int(stage) + 1} of 3").1 else panic("it has begun")
      expect so_far.contains("Who skipped their turn?") and not spectator.has_vermilion(so_far)
      expect not so_far.contains("It was") and not so_far.contains("Dodge")
      game.type_text("ada\nnext\n")
    }

    expect game.wait_for_exit(1m) == 0
  })
}

test "a player who only watches the front catches the cheat of every stage" with scenarios {
  set_time_limit(120s)
  with_game(() => {
    output = toured(["ada", "next", "ada", "next"], "--color always")
    pages = spectator.pages(output, "The ride")
    for at, viewing in [pages[..120], pages[120..248], pages[248..]] {
      expect spectator.suspects(viewing).map(rider => "{own_name(rider)}")
        == [cheat_of(Stage.all[at])]
    }
  })
}

test "there's one second look, which halves the points, and replays are free" with scenarios {
  set_time_limit(120s)
  color = each("always", "off")
  with_game(() => {
    output = toured(["Again!", "again", "eli", "replay", "replay", "stop"], "--color {color}")
    seen = spectator.first_viewings(output)
    expect seen.size == 240 and seen[..120] == seen[120..]
    expect not spectator.has_vermilion(output.cut_text("The verdict").0)
    expect output.count("You've had your second look.") == 1
    expect output.count(" The replay ") == 240 and output.contains("Total: 1 of 12")

    expect spectator.tallies(output).map(tally => tally.figures())
      == List.filled(2, "Bas 44, Cor 34, Ada 25, Dot 25, Fay 25, Eli 1")
  })
}

test "the second look is offered only while the player has it" with scenarios {
  with_game(() => {
    output = toured(["?", "again", "?", "again", "eli"])
    [_, before, after] =
      output.split_text("Type a name or a color.\n").list() else panic("it's asked twice")
    expect before.starts_with(" {offer}\n {second_asking}\n {offer}\n The ride ")
    expect after.starts_with(" {second_asking}\n You've had your second look.\n The verdict ")
  })
}

test "each stage has its own second look, and no answer changes the stages" with scenarios {
  set_time_limit(120s)
  (second, third) = (cheat_of(:second), cheat_of(:third))
  (answers, total) = each(
    ("eli next {second} next {third} next", 12),
    ("eli next {second} next again {third} next", 9),
    ("again eli next again {second} next again {third} next", 6),
    ("ada next {second} next {third} next", 10),
  )

  stages = Stage.all.flat_map(stage => {
    ride = Ride.for_stage(7, stage)
    show.first_viewing(ride.spells, ride.frames, Names(), stage)
      .map(sheet => sheet.block.print(:plain))
  })

  with_game(() => {
    output = toured(answers.words().map(word => "{word}"))
    expect output.contains("Total: {total} of 12")
    expect Set.of(spectator.first_viewings(output)).keys()
      == spectator.first_viewings(stages.join(""))
  })
}

test "each command counts only alone, and at its own question" with scenarios {
  with_game(() => {
    output = toured(["again Eli", "next", "stop", "eli", "ada", "again", "next"])
    expect output.count(second_asking) == 3 and output.count(" The ride ") == 120 + 128
    expect output.contains("\n\n {choice}\n {choice}\n {choice}\n Tour 7, Stage 2 of 3")
    expect output.count(" The verdict ") == 2 and output.contains("You name nobody")
    expect output.contains("Stage 1: Eli cheated. You looked once and accused Eli, for 2 points.")
    expect output.contains(
      "Stage 2: {cheat_of(:second)} cheated. You looked once and accused nobody"
    )
    expect output.contains("Stage 3: not ridden") and output.contains("Total: 2 of 12")
  })
}

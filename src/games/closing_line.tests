// The line at the end of a game, which says how to set it for a friend.
import server/scenarios { run_command }
import ../main { with_game }
import ../names { longest_names, six_names }

test "a friend who uses the closing line's options sees what I saw" with scenarios {
  command = "{each("", "--tour")} --ride 4294967295 --names {each("ada,JO", longest_names)}"
  with_game(() => {
    mine = run_command(command).stdout
    options = mine.cut_text("for a friend, use").1 else panic("there's a closing line")
    expect run_command(options.replace("\n", "")).stdout == mine
  })
}

test "a closing line that doesn't fit has all its options on the second line" with scenarios {
  (options, kind) = each(
    ("--ride 7 --names {six_names}", "ride"),
    ("--tour --ride 7 --names {longest_names}", "tour"),
  )
  with_game(() => {
    expect run_command(options).stdout.lines().last_items(2)
      == [" To set this {kind} for a friend, use", " {options}"]
  })
}

test "options that don't fit a line break after --names, and half are refused" with scenarios {
  half = "--tour --ride 999999 --names"
  with_game(() => {
    expect run_command("{half} {longest_names}").stdout.lines().last_items(2)
      == [" To set this tour for a friend, use {half}", " {longest_names}"]
    expect run_command(half).exit_code == 2
  })
}

test "what hangs over an edge is cropped" {
  var plate = Plate(2)
  plate.write(-2, 0, "gale", :black)
  plate.write(78, 1, "gale", :black)
  plate.write(0, each(-1, 2), "gale", :black)
  expect plate.print(:plain) == "le\n{" ".repeat(78)}ga\n"
}

test "a line in color changes ink only where it has to, and ends with a reset" {
  var plate = Plate(1)
  plate.write(1, 0, "▄▄", :indigo)
  expect plate.print(:ansi16)
    == "\u{1b}[30;107m \u{1b}[34;107m▄▄\u{1b}[30;107m{" ".repeat(77)}\u{1b}[0m\n"
}

test "without color, a cell prints its plain glyph" {
  var plate = Plate(1)
  plate.put(0, 0, Cell { glyph: '▄', plain: '▀', ink: :paper, ground: :indigo })
  plate.add_line("A caption.")
  expect plate.print(each(:plain, :no_color)) == "▀\n A caption.\n"
}

test "a line is folded only when it would pass the right edge" {
  (size, gap) = each((39, " "), (40, "\n "))
  (start, end) = ("a".repeat(39), "b".repeat(size))
  expect folded(start, end).print(:plain) == " {start}{gap}{end}\n"
}

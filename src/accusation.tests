test "a rider is accused by name, color or initial, however it's put" {
  rider = each(Rider.all)
  line = each(
    "{rider.title}",
    "  {rider.title.upper_ascii()} ",
    "{rider.color}",
    "{rider.title[..1]}.",
    "J'accuse {rider.title}! What a cheat.",
    "it’s {rider.name}, in {rider.color}",
  )

  expect read(line) == rider
}

test "a line that names nobody, or two riders, accuses nobody" {
  expect read(each("", " ", "z", "a cheat", "adam", "ada or bas", "ada in green", "a b")) == none
  expect read([0xff, 0xfe]) == none
}

test "no line can crash the reader" (line: List<u8>) { _ = read(line) }

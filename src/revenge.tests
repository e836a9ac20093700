import ./plate { Plate }

test "in every revenge the cheat is in the wind, and all six can be seen" {
  cheat = each(Rider.ada, Rider.fay)
  for panel in each(Revenge.all).panels(cheat, Names()) {
    finish.expect_comeuppance(panel, cheat)
    expect panel.lines.0.char_count() <= 78 and panel.lines.1.char_count() <= 78
  }
}

test "every revenge is told whole, even with the longest name" {
  revenge = each(Revenge.all)
  (above, below) = revenge.panels(:ada, Names.parse("Zacharia"))[0].lines
  var block = Plate(0)
  block.add_line(above)
  block.add_line(below)
  usual = revenge.story("Ada")
  expect block.print(:plain) == " {usual.0}\n {usual.1}\n".replace("Ada", "Zacharia")
}

test "the five enjoy the weathervane and the cake from shelter" {
  scene = each(Revenge.weathervane, Revenge.windbreak).scene(:cor, 0)
  expect scene.figures.filter(figure => scene.is_exposed(figure)).map(figure => figure.rider)
    == [Rider.cor]
}

expect [u32(0), 1, 2].map(seed => for_ride(seed)) == Revenge.all

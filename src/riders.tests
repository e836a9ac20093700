import ./names { own_name }

test "every pose wears its rider's name, and fills no more than its obstacle" {
  figure = Figure { rider: each(Rider.all), x: 3, y: 1, pose: each(Pose.all) }
  var block = Plate(4)
  figure.draw(edit block, each(0, 1), Names())
  lines = block.print(:plain).lines()
  expect lines[0].contains(own_name(figure.rider)) and lines[2] == wheels and lines[3] == ""
  expect lines.all(line => line.char_count() <= figure.obstacle().width)
}

test "a jersey has a name's first three letters, or both and then a blank" {
  (rider, letters) = each((Rider.ada, ['H', 'a', 'n']), (Rider.bas, ['J', 'o', ' ']))
  var block = Plate(3)
  Figure { rider, x: 3, y: 1, pose: each(Pose.all) }.draw(edit block, 0, Names.parse("Hanna,Jo"))
  expect block.rows[0].filter(cell => cell.ground == rider.jersey).map(cell => cell.glyph)
    == letters
}

test "nobody shelters themselves" (tilt: wind.Tilt) {
  figure = Figure { rider: :ada, x: 40, y: 10 }
  expect not figure.obstacle().shelters(figure.handlebars(), tilt)
}

test "a rider's wedge is cast by just the cells that they're printed in" {
  figure = Figure { rider: :ada, x: 40, y: 10 }
  var block = Plate(20)
  figure.brand(edit block, 0, Names())
  solid = figure.obstacle()
  for y, row in block.rows {
    for x, cell in row {
      expect (cell.ink == :vermilion or cell.ground == :vermilion)
        == (0 <= x - solid.left < solid.width and 0 <= y - solid.top < solid.height)
    }
  }
}

test "each jersey is the color that it's called, and can be read" {
  rider = each(Rider.all)
  expect rider.color == if rider.jersey == :sky { "blue" } else { rider.jersey.name }
  expect rider.lettering != rider.jersey
  expect Rider.all.count(other => other.jersey == rider.jersey) == 1
}

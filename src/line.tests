test "in a formed line, each rider shelters the next" {
  tilt = each(4, -4)
  figures = formed(Rider.all, tilt)
  for place in 1..6 {
    expect figures[place - 1].obstacle().shelters(figures[place].handlebars(), tilt)
  }

  expect figures.map(figure => figure.y)
    == if tilt > 0 { [5, 7, 9, 11, 13, 15] } else { [15, 13, 11, 9, 7, 5] }
}

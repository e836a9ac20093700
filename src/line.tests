test "in a formed line, each rider shelters the next" {
  tilt = each(4, -4)
  figures = formed(Rider.all, tilt)
  for place in 1..6 {
    expect figures[place - 1].obstacle().shelters(figures[place].handlebars(), tilt)
  }

  expect figures.map(figure => figure.y)
    == if tilt > 0 { [5, 7, 9, 11, 13, 15] } else { [14, 12, 10, 8, 6, 4] }
}

test "the old leader drifts back while the new one moves up" {
  steps = List.filled_by(changeover_frames, step => changing(Rider.all, 1, step, 4))
  expect steps.map(figures => figures[0].x) == [51, 55, 55, 55]
  expect steps.map(figures => (figures[5].x, figures[5].y))
    == [(43, 5), (31, 8), (23, 10), (15, 12)]
}

test "a rider who skips a turn goes back in the old leader's shelter" {
  tilt = each(4, -4)
  figures = changing(Rider.all, 2, each(0..changeover_frames), tilt)
  expect figures[4].obstacle().shelters(figures[5].handlebars(), tilt)
}

const ada = Figure { rider: :ada, x: 50, y: 8 }
const bas = Figure { rider: :bas, x: 42, y: 10 }

test "a rider is sheltered only while the other is upwind" {
  from_above = Scene { frame: 0, tilt: 4, figures: [ada, bas] }
  expect from_above.is_exposed(ada) and not from_above.is_exposed(bas)

  from_below = Scene { ..from_above, tilt: -4 }
  expect from_below.is_exposed(ada) and from_below.is_exposed(bas)
}

test "the rider in the wind is drawn sweating, and the sheltered one isn't" {
  picture = Scene { frame: 0, tilt: 4, figures: [ada, bas] }.draw().print(:plain)
  expect picture.contains("°'Ada●") and picture.contains(" Bas● ")
}

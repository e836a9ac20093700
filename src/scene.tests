const ada = Figure { rider: :ada, x: 50, y: 8 }
const bas = Figure { rider: :bas, x: 42, y: 10 }

test "a rider is sheltered only while the other is upwind" {
  from_above = Scene(Road { first_tilt: 4 }, 0, [ada, bas])
  expect from_above.is_exposed(ada) and not from_above.is_exposed(bas)

  from_below = Scene { ..from_above, tilt: -4 }
  expect from_below.is_exposed(ada) and from_below.is_exposed(bas)
}

test "the rider in the wind is drawn sweating, and the sheltered one isn't" {
  picture = Scene(Road { first_tilt: 4 }, 0, [ada, bas]).draw().print(:plain)
  expect picture.contains("°'Ada●") and picture.contains(" Bas● ")
}

test "a barn shelters the front only from the windward verge" {
  verge = each(road.Verge.all)
  barn = road.Roadside { landmark: :barn, distance: 24, verge }
  leader = Figure { rider: :ada, x: 55, y: 5 }
  expect Scene(Road { first_tilt: 4, roadside: [barn] }, 0, [leader]).is_exposed(leader)
    == (verge == :lower)
}

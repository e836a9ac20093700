const shed = Obstacle { left: 12, top: 2, width: 6, height: 3, reach: 16 }

// Draws the shed's shelter, as it falls on the middle of each cell.
fn wedge(tilt: Tilt) -> Text {
  rows = List.filled_by(7, row => {
    y = row * ticks_per_row + ticks_per_row / 2
    List.filled_by(20, x => if shed.shelters(Point { x, y }, tilt) { "#" } else { "." }).join("")
  })

  rows.join("\n")
}

test "a headwind leaves a level wedge" {
  expect wedge(0) == """
    ....................
    ....................
    ........#########...
    .################...
    ........#########...
    ....................
    ....................
    """
}

test "a crosswind's wedge slants with it, and the opposite wind mirrors that" {
  expect wedge(4) == """
    ....................
    ....................
    ...........######...
    .........########...
    ......###########...
    ....#########.......
    .#####..............
    """

  expect wedge(-4).lines() == wedge(4).lines().reversed()
}

test "straight downwind is sheltered for the whole reach, and no further" (tilt: Tilt) {
  for steps in 1..40 {
    point = Point { x: 14 - steps, y: 56 + steps * tilt }
    if steps < 14 { expect is_sheltered(point, [shed], tilt) }
    if steps >= 16 { expect not is_sheltered(point, [shed], tilt) }
  }
}

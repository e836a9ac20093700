const barn = Obstacle { left: 50, top: 6, width: 20, height: 6, reach: 40 }

fn gale(tilt: Tilt, frame: Int, obstacles: [Obstacle]) -> Plate {
  var block = Plate(20)
  cut(edit block, tilt, frame, obstacles)
  block
}

fn is_inked(block: Plate, x: Int, row: Int) -> Bool { block.rows[row][x].glyph != ' ' }

test "shelter is bare paper, and the wind elsewhere is left as it was" (tilt: Tilt, frame: u8) {
  open = gale(tilt, frame, [])
  sheltered = gale(tilt, frame, [barn])
  for row in 0..20 {
    for x in 0..plate.width {
      ticks = List.filled_by(16, tick => Point { x, y: row * 16 + tick })
      cell = sheltered.rows[row][x]
      if ticks.all(point => barn.shelters(point, tilt)) {
        expect cell.glyph == ' ' and cell.plain == ' ' and cell.ground == :paper
      } else if not ticks.any(point => barn.shelters(point, tilt)) {
        expect cell == open.rows[row][x]
      }
    }
  }
}

fn expect_no_bare_patch(open: Plate) {
  for row in 0..18 {
    for x in 0..plate.width - 2 {
      expect List.filled_by(9, i => is_inked(open, x + i % 3, row + i / 3)).has(true)
    }
  }
}

test "open wind has no bare patch that could be taken for shelter" (tilt: Tilt, frame: u8) {
  expect_no_bare_patch(gale(tilt, frame, []))
}

test "thin level strokes side by side don't vanish" { expect_no_bare_patch(gale(0, 111, [])) }

test "the strokes run with the wind and not across it" {
  tilt = each(4, -4)
  var inked = 0, with_wind = 0, across_wind = 0
  for y in 0..320 {
    for x in 0..80 {
      if not is_in_stroke(Point { x, y }, tilt, 0) { continue }
      inked += 1
      if is_in_stroke(Point { x: x - 2, y: y + 2 * tilt }, tilt, 0) { with_wind += 1 }
      if is_in_stroke(Point { x: x - 2, y: y - 2 * tilt }, tilt, 0) { across_wind += 1 }
    }
  }

  expect with_wind > inked * 9 / 10
  expect across_wind < inked / 2
}

test "without color, a stroke is still printed wherever there's one" {
  expect gouges.all(gouge => (gouge.plain == ' ') == (gouge.inked == 0))
}

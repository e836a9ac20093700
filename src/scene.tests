import ./names { own_name }
import ./ride { Ride }
import ./rota
import ./stage { Stage }
import ./wind { Point }

const ada = Figure { rider: :ada, x: 50, y: 8 }
const bas = Figure { rider: :bas, x: 42, y: 10 }

test "a rider is sheltered only while the other is upwind" {
  from_above = Scene(Road { first_tilt: 4 }, 0, [ada, bas])
  expect from_above.is_exposed(ada) and not from_above.is_exposed(bas)

  from_below = Scene { ..from_above, tilt: -4 }
  expect from_below.is_exposed(ada) and from_below.is_exposed(bas)
}

test "the rider in the wind is drawn sweating, and the sheltered one isn't" {
  picture = Scene(Road { first_tilt: 4 }, 0, [ada, bas]).draw(Names()).print(:plain)
  expect picture.contains("°'Ada●") and picture.contains(" Bas● ")
}

test "a barn shelters the front only from the windward verge" {
  verge = each(road.Verge.all)
  barn = road.Roadside { landmark: :barn, distance: 24, verge }
  leader = Figure { rider: :ada, x: 55, y: 5 }
  expect Scene(Road { first_tilt: 4, roadside: [barn] }, 0, [leader]).is_exposed(leader)
    == (verge == :lower)
}

type FrameNumber = Int where 0 <= it < 144

fn any_scene(seed: u32, stage: Stage, at: FrameNumber) -> Scene {
  outing = Ride.for_stage(seed, stage)
  outing.frames[at % outing.frames.size].scene
}

// These are listed afresh, so that a wedge which the scene forgets, or makes up, is noticed.
fn casters(scene: Scene) -> List<Obstacle> {
  scene.props.map(prop => prop.obstacle()) + scene.figures.map(figure => figure.obstacle())
}

// Whether a rider, a cry, a landmark or litter may be printed over the wind in this cell.
fn is_overprinted(scene: Scene, solids: [Obstacle], x: Int, y: Int) -> Bool {
  solids.any(solid => 0 <= x - solid.left < solid.width and 0 <= y - solid.top < solid.height)
    or scene.figures.any(figure => {
      figure.cry is not none and y == figure.y and (x - figure.x).abs() <= 14
    })
    or (scene.litter is some(litter) and y == litter.y and 0 <= x - litter.x < 3)
}

fn is_stroke(cell: Cell) -> Bool { cell.ink == :indigo or cell.ground == :indigo }

fn expect_bare_just_where_sheltered(scene: Scene) {
  solids = casters(scene)
  for figure in scene.figures {
    expect scene.is_exposed(figure)
      == not solids.any(solid => solid.shelters(figure.handlebars(), scene.tilt))
  }

  var open = Plate(height)
  grain.cut(edit open, scene.tilt, scene.frame, [])
  var bare_cells = 0
  for y, row in scene.draw(Names()).rows {
    for x, cell in row {
      if is_overprinted(scene, solids, x, y) { continue }
      sheltered_ticks = List
        .filled_by(16, tick => Point { x, y: 16 * y + tick })
        .count(point => wind.is_sheltered(point, solids, scene.tilt))

      if sheltered_ticks == 16 {
        expect cell.glyph == ' ' and cell.plain is ' ' | '═' and cell.ground is :paper | :field
        bare_cells += 1
      } else if sheltered_ticks == 0 {
        expect cell.glyph == open.rows[y][x].glyph and is_stroke(cell)
      }
    }
  }

  expect bare_cells > 0  // Otherwise no wedge was compared.
}

test "in any frame, the paper is bare just where a rider would be counted as sheltered" (
  seed: u32,
  stage: Stage,
  at: FrameNumber,
) {
  expect_bare_just_where_sheltered(any_scene(seed, stage, at))
}

test "the paper agrees with the count all through a bend, and behind a barn" {
  outing = Ride(7)
  stretch = each(rota.Stretch.bend, rota.Stretch.barn)
  spell = outing.spells.find_where(spell => spell.stretch == stretch) else panic("a ride has both")
  for frame in outing.frames {
    if frame.spell == spell { expect_bare_just_where_sheltered(frame.scene) }
  }
}

// At full tilt, a wedge falls or rises by one row in four columns.
test "the strokes that are printed slant the same way as the wedges" (at: FrameNumber) {
  tilt = each(4, -4)
  rows = Scene(Road { first_tilt: tilt }, at, []).draw(Names()).rows
  var along = 0, across = 0
  for y in 1..height - 1 {
    for x in 4..plate.width {
      glyph = rows[y][x].glyph
      if glyph == rows[y + tilt.sign()][x - 4].glyph { along += 1 }
      if glyph == rows[y - tilt.sign()][x - 4].glyph { across += 1 }
    }
  }

  expect along > 2 * across
}

test "in any frame, the road is printed between its edges, with fields on each side" (
  seed: u32,
  stage: Stage,
  at: FrameNumber,
) {
  scene = Scene { ..any_scene(seed, stage, at), figures: [], props: [], litter: none }
  for y, row in scene.draw(Names()).rows {
    for x, cell in row {
      (upper, lower) = scene.edges(x)
      (top, bottom) = (upper.floor_div(16), lower.floor_div(16))
      ground = if cell.ground == :indigo { cell.ink } else { cell.ground }
      expect ground == if top < y < bottom { :paper } else { :field }
      expect (cell.plain == '═') == (y == top or y == bottom)
    }
  }
}

test "in any frame, a rider sweats just when they're in the wind and have no mishap" (
  seed: u32,
  stage: Stage,
  at: FrameNumber,
) {
  scene = any_scene(seed, stage, at)
  picture = scene.draw(Names()).print(:plain)
  for figure in scene.figures {
    expect picture.contains("°'{own_name(figure.rider)}")
      == (scene.is_exposed(figure) and figure.cry is none)
  }
}

test "a rider with a mishap doesn't sweat, even in the wind" {
  troubled = Figure { ..ada, pose: each(riders.Pose.stooping, riders.Pose.flailing) }
  scene = Scene(Road { first_tilt: 4 }, 0, [troubled])
  expect scene.is_exposed(troubled) and not scene.draw(Names()).print(:plain).contains("°")
}

test "whatever casts a wedge is printed, and so are the litter and the finish line" {
  landmark = each(scenery.Landmark.all)
  scene = Scene {
    ..Scene(Road { first_tilt: 4 }, 0, []),
    props: [Prop { landmark, left: 20, top: 0 }],
    litter: Litter { x: 40, y: 12, art: "zzz" },
    finish_x: 60,
  }

  rows = scene.draw(Names()).rows
  for y, art in landmark.art.lines() {
    for x, glyph in art.char_list() {
      if glyph != ' ' { expect rows[y][20 + x].glyph == glyph }
    }
  }

  expect rows[12][40..43].all(cell => cell.glyph == 'z')
  for y in 4..17 {
    expect rows[y][60..63].map(cell => cell.glyph) == ['▀', '▄', '▀']
  }
}

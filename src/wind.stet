// Which way the wind blows on the page, and where it can't reach.
//
// The riders always head to the right, so the wind always blows to the left, at some tilt.

// Heights are measured in ticks, so that a wedge's edge can cut through a row of text.
pub const ticks_per_row = 16

// How many ticks the wind falls for each column that it travels. It rises if this is negative.
pub type Tilt = Int where -full_tilt <= it <= full_tilt
pub const full_tilt = 4

// `x` is a column, and `y` is in ticks from the top of the picture.
pub data Point { x: Int, y: Int }

// A rectangle of whole cells that stands in the wind. Its wedge ends `reach` columns downwind.
pub data Obstacle { left: Int, top: Int, width: Int, height: Int, reach: Int }
  where width > 0 and height > 0 and reach > 0

// Whether the point is in the wedge that tapers away from the obstacle.
pub fn Obstacle.shelters(self, point: Point, tilt: Tilt) -> Bool {
  // Walk into the wind from any sheltered point, and you meet what shelters it.
  claim if result {
    any steps in 1..@reach { covers(self, point.x + steps, point.y - steps * tilt) }
  }

  // There's no shelter ahead of the obstacle, or on the side that the wind comes from.
  claim if point.x >= @left + @width { not result }
  claim if tilt >= 0 and point.y < @top * ticks_per_row { not result }
  claim if tilt <= 0 and point.y >= (@top + @height) * ticks_per_row { not result }

  // There is shelter: straight downwind of the obstacle's middle, for half of its reach at least.
  claim if @width >= 2 and is_behind_middle(self, point, tilt) { result }

  for steps in max(1, @left - point.x)..min(@reach, @left + @width - point.x) {
    if @is_in_core(Point { x: point.x + steps, y: point.y - steps * tilt }, steps) { return true }
  }

  false
}

// The wind closes in from every side, so the part of an obstacle whose shelter lasts for `steps`
// columns shrinks toward its middle as `steps` grows.
fn Obstacle.is_in_core(self, point: Point, steps: Int) -> Bool {
  claim if result and steps > 0 { covers(self, point.x, point.y) }
  claim if @width >= 2 and is_middle(self, point.x, point.y) and 0 <= 2 * steps <= @reach { result }

  // These are doubled, since the middle may fall between two cells.
  across = (2 * (point.x - @left) + 1 - @width).abs()
  down = (2 * (point.y - @top * ticks_per_row) - @height * ticks_per_row).abs()
  across * @reach <= @width * (@reach - steps)
    and down * @reach <= @height * ticks_per_row * (@reach - steps)
}

spec fn covers(obstacle: Obstacle, x: Int, y: Int) -> Bool {
  obstacle.left <= x < obstacle.left + obstacle.width
    and obstacle.top * ticks_per_row <= y < (obstacle.top + obstacle.height) * ticks_per_row
}

spec fn is_middle(obstacle: Obstacle, x: Int, y: Int) -> Bool {
  x == obstacle.left + obstacle.width / 2
    and 2 * y == (2 * obstacle.top + obstacle.height) * ticks_per_row
}

spec fn is_behind_middle(obstacle: Obstacle, point: Point, tilt: Tilt) -> Bool {
  steps = obstacle.left + obstacle.width / 2 - point.x
  1 <= steps <= obstacle.reach / 2 and is_middle(obstacle, point.x + steps, point.y - steps * tilt)
}

pub fn is_sheltered(point: Point, obstacles: [Obstacle], tilt: Tilt) -> Bool {
  // With nothing upwind of it, a point is in the wind.
  claim if result {
    any obstacle in obstacles {
      any steps in 1..obstacle.reach { covers(obstacle, point.x + steps, point.y - steps * tilt) }
    }
  }

  // Every obstacle's wedge counts, and nothing else does.
  claim result == any obstacle in obstacles { obstacle.shelters(point, tilt) }

  obstacles.any(obstacle => obstacle.shelters(point, tilt))
}

import ./names { Names, own_name }
import ./riders { Rider }
import ./stage { Stage }

fn filmed(seed: u32, cheat: Rider, stage: Stage) -> (List<Spell>, List<Frame>) {
  var rng = random.new(seed)
  double: Rider? = if stage == :first { none } else if cheat == :ada { :bas } else { :ada }
  spells = rota.deal(edit rng, cheat, double, stage.barns)
  frames = shoot(edit rng, spells)
  (spells, frames)
}

test "all six stay on the page and on the road, and never touch" (
  seed: u32,
  cheat: Rider,
  stage: Stage,
) {
  (_, frames) = filmed(seed, cheat, stage)
  expect frames.size == [120, 128, 144][Int(stage)]
  for frame in frames {
    figures = frame.scene.figures
    expect figures.size == 6 and Set.of(figures.map(figure => figure.rider)).size == 6
    for i, figure in figures {
      (upper, lower) = frame.scene.edges(figure.x)
      expect upper < figure.handlebars().y < lower
      expect 3 <= figure.x <= 77 and 1 <= figure.y < scene.height - 1
      expect figures[..i].all(
        other => (other.x - figure.x).abs() >= 6 or (other.y - figure.y).abs() >= 3
      )
    }
  }
}

test "by the end of each spell, bend or no bend, the line lies along the wind" (
  seed: u32,
  cheat: Rider,
  stage: Stage,
) {
  (spells, frames) = filmed(seed, cheat, stage)
  var tilt = frames[0].scene.tilt
  for at, spell in spells {
    if spell.stretch == :bend { tilt = -tilt }
    last = frames.last_where(frame => frame.spell == at) else panic("each spell has frames")
    figures = last.scene.figures
    expect last.scene.tilt == tilt
    for place in 1..6 {
      expect figures[place - 1].obstacle().shelters(figures[place].handlebars(), tilt)
    }
  }
}

test "a spell behind a barn lasts exactly as long as the barn" (
  seed: u32,
  cheat: Rider,
  stage: Stage,
) {
  (spells, frames) = filmed(seed, cheat, stage)
  for frame in frames {
    // A bend can swing any landmark's wedge across the road for a moment.
    if spells[frame.spell].stretch == :bend { continue }
    expect frame.scene.is_exposed(frame.leader()) == (spells[frame.spell].stretch == :open)
  }
}

test "each mishap is seen for eight frames, and its cry hides nobody" {
  set_time_limit(120s)
  (spells, frames) = filmed(u32(each(0..20)), :cor, each(Stage.all))
  for at, spell in spells {
    shown = frames.filter(frame => frame.troubled == at)
    expect shown.size == if spell.mishap is none { 0 } else { 8 }
    mishap = spell.mishap else continue
    for frame in shown {
      picture = frame.scene.draw(Names()).print(:plain)
      expect picture.contains(mishap.excuse.cry) and picture.count("(_)(_)") == 6
      expect Rider.all.all(rider => picture.contains(own_name(rider)))
    }
  }
}

test "no wheel ever crosses the line at the edge of the road" (
  seed: u32,
  cheat: Rider,
  stage: Stage,
) {
  (_, frames) = filmed(seed, cheat, stage)
  for frame in frames {
    for figure in frame.scene.figures {
      for x in figure.x - 3..figure.x + 3 {
        (upper, lower) = frame.scene.edges(x)
        expect upper.floor_div(16) < figure.y + 1 <= lower.floor_div(16)
      }
    }
  }
}

test "the road bends twice, and the wind only swings where the road is seen to curve" (
  seed: u32,
  cheat: Rider,
  stage: Stage,
) {
  (_, frames) = filmed(seed, cheat, stage)
  expect frames.count(frame => frame.scene.tilt == 0) == 2
  for at in 1..frames.size {
    scene = frames[at].scene
    swing = scene.tilt - frames[at - 1].scene.tilt
    expect swing.abs() <= 1
    if swing != 0 { expect scene.edges(0) != scene.edges(road.middle_x) }
  }
}

test "the riders are in the rota's order, and only the one with a mishap acts it" (
  seed: u32,
  cheat: Rider,
  stage: Stage,
) {
  (spells, frames) = filmed(seed, cheat, stage)
  for frame in frames {
    expect frame.scene.figures.map(figure => figure.rider) == spells[frame.spell].order
    mishap = if frame.troubled is some(at) { spells[at].mishap } else { none }
    for figure in frame.scene.figures {
      if mishap is some(own) and own.rider == figure.rider {
        expect figure.pose == own.excuse.pose and figure.pose is :stooping | :flailing
      } else {
        expect figure.pose == :easy and figure.cry is none
      }
    }
  }
}

test "landmarks keep to the verges, even in a bend" (seed: u32, cheat: Rider, stage: Stage) {
  (_, frames) = filmed(seed, cheat, stage)
  for frame in frames {
    for prop in frame.scene.props {
      middle = prop.left + prop.landmark.width() / 2
      if not (0 <= middle < 80) { continue }
      (upper, lower) = frame.scene.edges(middle)
      foot = prop.top + prop.landmark.height() - 1
      expect (foot - upper.floor_div(16)).abs() <= 1 or (foot - 2 - lower.floor_div(16)).abs() <= 1
    }
  }
}

test "on a straight, no landmark is cut by the top or the bottom of the picture" (
  seed: u32,
  cheat: Rider,
  stage: Stage,
) {
  (spells, frames) = filmed(seed, cheat, stage)
  for frame in frames {
    is_straight = frame.scene.drops.all(drop => drop == 0)
    for prop in frame.scene.props {
      is_in_use = prop.landmark == :barn and spells[frame.spell].stretch == :barn
      if prop.left < 80 and (is_straight or is_in_use) {
        expect 0 <= prop.top and prop.top + prop.landmark.height() <= scene.height
      }
    }
  }
}

test "what a rider loses blows away downwind" (seed: u32, cheat: Rider, stage: Stage) {
  (_, frames) = filmed(seed, cheat, stage)
  for at in 1..frames.size {
    if frames[at].troubled != frames[at - 1].troubled { continue }
    (some(was), some(now)) = (frames[at - 1].scene.litter, frames[at].scene.litter) else continue
    expect now.x < was.x and 16 * (now.y - was.y) == (was.x - now.x) * frames[at].scene.tilt
  }
}

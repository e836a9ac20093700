import random
import ./names { own_name }
import ./ride { Ride }
import ./stage { Stage }

test "the commentary names the leader, and whoever is crying out" (seed: u32, stage: Stage) {
  ride = Ride.for_stage(seed, stage)
  for frame in ride.frames {
    (front, trouble) = commentary(ride.spells, frame, Names())
    expect front.contains(own_name(frame.leader().rider))
    match frame.scene.figures.first_where(figure => figure.cry is not none) {
      some(figure) => expect trouble.starts_with(own_name(figure.rider))
      none => expect trouble == ""
    }

    if frame.scene.tilt.abs() != 4 { expect front.starts_with("The road bends") }
  }
}

test "the replay captions the cheat's three dodges in order, and nobody else's" (
  seed: u32,
  stage: Stage,
) {
  ride = Ride.for_stage(seed, stage)
  var dodges = List<Text>()
  for frame in ride.frames {
    (front, trouble) = hindsight(ride.spells, frame, ride.cheat, Names())
    expect front.is_dodge == (frame.leader().rider == ride.cheat)
    expect trouble.is_dodge == (frame.scene.figure(ride.cheat).cry is not none)
    for caption in [front, trouble] {
      if caption.is_dodge { _ = dodges.push_unique(caption.text) }
    }
  }

  expect dodges.size == 3
  for i, text in dodges {
    expect text.starts_with("Dodge {i + 1}: {own_name(ride.cheat)} ")
  }
}

test "every excuse fits on the page, however it's told, even with the longest name" {
  excuse = each(excuses.Excuse.all)
  expect "Dodge 1: Zacharia {excuses.as_dodge(excuse)}".char_count() <= 78
  expect "Zacharia {excuses.as_truth(excuse)}".char_count() <= 78
}

test "the commentary has the same words for the cheat's barn as for the lucky one" (
  seed: u32,
  stage: Stage,
) {
  ride = Ride.for_stage(seed, stage)
  for frame in ride.frames {
    if ride.spells[frame.spell].stretch == :barn {
      expect commentary(ride.spells, frame, Names()).0
        == "{own_name(frame.leader().rider)} surges heroically to the front."
    }
  }
}

fn commentary_with_double(
  seed: u32,
  cheat: Rider,
  double: Rider,
  barns: Int,
) -> List<(Text, Text)> {
  var rng = random.new(seed)
  spells = rota.deal(edit rng, cheat, double, barns)
  film.shoot(edit rng, spells).map(frame => commentary(spells, frame, Names()))
}

test "the commentary would be the same, word for word, if the double were the cheat" (
  seed: u32,
  one: Rider,
  other: Rider,
) {
  if one == other { return }
  barns = each(2, 3)
  expect commentary_with_double(seed, one, other, barns)
    == commentary_with_double(seed, other, one, barns)
}

// Counts a rider's captions as a player would, by reading each new line.
fn counted(lines: [(Text, Text)], rider: Rider) -> Mentions {
  var fronts = lines.map(pair => pair.0), troubles = lines.map(pair => pair.1)
  fronts.dedup()
  troubles.dedup()
  own = fronts.filter(front => front.contains(own_name(rider)))
  Mentions {
    turns: own.count(front => front.starts_with(own_name(rider))),
    surges: own.count(front => front.contains("heroically")),
    bends: own.count(front => front.starts_with("The road bends")),
    mishaps: troubles.count(trouble => trouble.starts_with(own_name(rider))),
  }
}

test "in stages 2 and 3, counting captions leaves the cheat and a double" {
  (stage, turns, mishaps) = each((Stage.second, 2, 1), (Stage.third, 3, 0))
  for seed in List.filled_by(100, seed => u32(seed)) + [4_294_967_295] {
    ride = Ride.for_stage(seed, stage)
    lines = ride.frames.map(frame => commentary(ride.spells, frame, Names()))
    suspects = Rider.all.filter(rider => {
      counted(lines, rider) == Mentions { turns, surges: turns, bends: 0, mishaps }
    })

    expect suspects.has(ride.cheat) and suspects.size >= 2
    expect Rider.all.all(rider => mentions(ride.spells, rider) == counted(lines, rider))
  }
}

test "a new name changes nothing else in a caption" (seed: u32, stage: Stage) {
  ride = Ride.for_stage(seed, stage)
  for frame in ride.frames {
    told = [Names(), Names.parse("Zacharia")].map(names => {
      (front, trouble) = hindsight(ride.spells, frame, ride.cheat, names)
      "{commentary(ride.spells, frame, names)} {front.text} {trouble.text}"
    })

    expect told[1] == told[0].replace("Ada", "Zacharia")
  }
}

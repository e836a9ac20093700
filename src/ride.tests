import ./names { Names }

test "every seed gives a fair ride, and the same one each time" (seed: u32) {
  ride = Ride(seed)
  expect is_fair(ride.frames, ride.cheat)
  expect Ride(seed) == ride
}

test "the check of fairness rejects an honest rider, and a ride that's cut short" {
  ride = Ride(1)
  expect Rider.all.filter(rider => is_fair(ride.frames, rider)) == [ride.cheat]
  expect not is_fair(ride.frames[..40], ride.cheat) and not is_fair([], ride.cheat)
}

test "anyone may be the cheat" {
  cheats = List.filled_by(120, seed => Ride(u32(seed)).cheat)
  for rider in Rider.all { expect cheats.count(cheat => cheat == rider) >= 10 }
}

// The title shows the ride's number, and a player remembers the last game.
test "the ride's number is no clue to the cheat" {
  cheats = List.filled_by(120, seed => Ride(u32(seed)).cheat)
  for gap in 1..=12 {
    repeats = List.filled_by(100, at => cheats[at] == cheats[at + gap]).count(is_same => is_same)
    expect 5 <= repeats <= 33
  }
}

test "the leader is in front, and the cheat is only ever in the wind behind somebody" (
  seed: u32,
  stage: Stage,
) {
  ride = Ride.for_stage(seed, stage)
  for frame in ride.frames {
    figures = frame.scene.figures
    expect figures.all(other => other.x <= frame.leader().x)
    cheat = frame.scene.figure(ride.cheat)
    if frame.scene.is_exposed(cheat) { expect figures.any(other => other.x > cheat.x) }
  }
}

// Players pass these numbers on to each other, so a change to the picture mustn't change the ride.
test "ride 7 keeps its cheat, its tally and its dodges" {
  outing = Ride(7)
  expect outing.cheat == :eli and outing.frames.size == 120
  expect Rider.all.map(rider => frames_in_wind(outing.frames, rider)) == [25, 44, 34, 25, 1, 25]

  var dodges = List<Text>()
  for frame in outing.frames {
    (front, mishap) = captions.hindsight(outing.spells, frame, outing.cheat, Names())
    for caption in [front, mishap] {
      if caption.is_dodge { _ = dodges.push_unique(caption.text) }
    }
  }

  expect dodges == [
    "Dodge 1: Eli loses a cap, at the third attempt.",
    "Dodge 2: Eli hears a noise in the chain, audible only from second place.",
    "Dodge 3: Eli leads heroically for the exact length of a barn.",
  ]
}

// Now and then a landmark shelters someone who's drifting back, so even the scenery counts.
test "the first 200 rides keep their tallies" {
  rides = List.filled_by(200, seed => Ride(u32(seed)))
  expect Rider.all.map(rider => rides.sum(ride => frames_in_wind(ride.frames, rider)))
    == [5224, 4991, 4957, 5366, 4760, 5212]
}

test "a tour's number fixes its stages, and the first is the ride with that number" (seed: u32) {
  expect Ride.for_stage(seed, :first) == Ride(seed)
  stage = each(Stage.second, Stage.third)
  expect Ride.for_stage(seed, stage) == Ride.for_stage(seed, stage)
}

test "every stage of the first hundred tours, and of the last, is fair" {
  (stage, length) = each((Stage.first, 120), (Stage.second, 128), (Stage.third, 144))
  for seed in List.filled_by(100, seed => u32(seed)) + [4_294_967_295] {
    outing = Ride.for_stage(seed, stage)
    (frames, cheat) = (outing.frames, outing.cheat)
    expect frames.size == length and frames_leading_in_wind(frames, cheat) == 0
    for rider in Rider.all.filter(rider => rider != cheat) {
      expect frames_leading_in_wind(frames, rider) >= 14
      expect 2 * frames_in_wind(frames, cheat) < frames_in_wind(frames, rider)
    }
  }
}

test "one stage's cheat is no clue to another's, in that tour or the next" {
  set_time_limit(120s)
  tours =
    List.filled_by(101, seed => Stage.all.map(stage => Ride.for_stage(u32(seed), stage).cheat))
  expect tours.any(cheats => cheats[0] == cheats[1] or cheats[1] == cheats[2])
  expect tours.any(cheats => Set.of(cheats).size == 3)

  // By chance, any two of these six stages have the same cheat about 17 times in 100.
  pairs = List.filled_by(100, at => tours[at] + tours[at + 1])
  for later in 0..6 {
    expect Set.of(pairs.map(cheats => cheats[later])).size == 6
    for earlier in 0..later {
      expect 5 <= pairs.count(cheats => cheats[earlier] == cheats[later]) <= 33
    }
  }
}

test "every seed gives a fair ride, and the same one each time" (seed: u32) {
  ride = Ride(seed)
  expect is_fair(ride.frames, ride.cheat)
  expect Ride(seed) == ride
}

test "the check of fairness rejects an honest rider, and a ride that's cut short" {
  ride = Ride(1)
  expect Rider.all.filter(rider => is_fair(ride.frames, rider)) == [ride.cheat]
  expect not is_fair(ride.frames[..40], ride.cheat) and not is_fair([], ride.cheat)
}

test "anyone may be the cheat" {
  cheats = List.filled_by(120, seed => Ride(u32(seed)).cheat)
  for rider in Rider.all { expect cheats.count(cheat => cheat == rider) >= 10 }
}

// The title shows the ride's number, and a player remembers the last game.
test "the ride's number is no clue to the cheat" {
  cheats = List.filled_by(120, seed => Ride(u32(seed)).cheat)
  for gap in 1..=12 {
    repeats = List.filled_by(100, at => cheats[at] == cheats[at + gap]).count(is_same => is_same)
    expect 5 <= repeats <= 33
  }
}

test "the leader is in front, and the cheat is only ever in the wind behind somebody" (seed: u32) {
  ride = Ride(seed)
  for frame in ride.frames {
    figures = frame.scene.figures
    expect figures.all(other => other.x <= frame.leader().x)
    cheat = frame.scene.figure(ride.cheat)
    if frame.scene.is_exposed(cheat) { expect figures.any(other => other.x > cheat.x) }
  }
}

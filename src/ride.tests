test "every seed gives a fair ride, and the same one each time" (seed: u32) {
  ride = Ride(seed)
  expect is_fair(ride.frames, ride.cheat)
  expect Ride(seed) == ride
}

test "the check of fairness rejects an honest rider, and a ride that's cut short" {
  ride = Ride(1)
  expect Rider.all.filter(rider => is_fair(ride.frames, rider)) == [ride.cheat]
  expect not is_fair(ride.frames[..40], ride.cheat) and not is_fair([], ride.cheat)
}

test "anyone may be the cheat" {
  cheats = List.filled_by(120, seed => Ride(u32(seed)).cheat)
  for rider in Rider.all { expect cheats.count(cheat => cheat == rider) >= 10 }
}

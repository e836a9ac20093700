import ./ride { Ride }

test "the commentary names the leader, and whoever is crying out" (seed: u32) {
  ride = Ride(seed)
  for frame in ride.frames {
    (front, trouble) = commentary(ride.spells, frame)
    expect front.contains(frame.leader().rider.title)
    match frame.scene.figures.first_where(figure => figure.cry is not none) {
      some(figure) => expect trouble.starts_with(figure.rider.title)
      none => expect trouble == ""
    }

    if frame.scene.tilt.abs() != 4 { expect front.starts_with("The road bends") }
  }
}

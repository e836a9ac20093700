const winding = Road { first_tilt: 4, bends: [20, 60] }

test "each bend swings the wind to the other side" {
  expect List.filled_by(11, i => winding.tilt(19 + i)) == [4, 4, 3, 2, 1, 0, -1, -2, -3, -4, -4]
  expect winding.tilt(60) == -4 and winding.tilt(64) == 0 and winding.tilt(68) == 4
}

test "the road is straight between bends, and curves toward the wind at one" {
  expect winding.drop(each(0, 44, 90), each(0..80)) == 0
  expect winding.drop(24, 0) < 0 and winding.drop(24, 79) < 0
  expect winding.drop(64, 0) > 0 and winding.drop(64, 79) > 0
}

test "the angle between the wind and a stretch of road is the same from every frame" {
  frame = each(18..32)
  x = middle_x + (31 - frame) * columns_per_frame
  road_slope = winding.drop(frame, x + 1) - winding.drop(frame, x)
  expect road_slope + winding.tilt(frame) == -4
}

test "a landmark passes at the riders' speed, standing on its verge" {
  roadside: List<Roadside> = [
    Roadside { landmark: :cow, distance: 30, verge: :upper },
    Roadside { landmark: :barn, distance: 0, verge: :lower },
  ]

  road = Road { first_tilt: 4, roadside }
  expect road.props(1).map(prop => (prop.left, prop.top)) == [(62, 1), (32, 16)]
  expect road.props(20).map(prop => prop.landmark) == [Landmark.cow]
}

test "a landmark's shelter arrives before it does" {
  road = Road {
    first_tilt: 4,
    roadside: [Roadside { landmark: :barn, distance: 120, verge: :upper }],
  }

  for frame in 0..70 {
    barn = Prop { landmark: :barn, left: 155 - 3 * frame, top: 0 }
    reaches_page = barn.left + 20 > 0 and barn.left - barn.obstacle().reach < 79
    if reaches_page { expect road.props(frame) == [barn] }
  }
}

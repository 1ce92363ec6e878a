import ./reading { Distance }

fn turned(bearing: Bearing, turn: Turn) -> Bearing {
  Correction { turn, scale: 1 }.apply(Reading { from: 1, to: 2, distance: 100, bearing }).bearing
}

fn scaled(distance: Distance, scale: Scale) -> Metres {
  Correction { turn: 0, scale }.apply(Reading { from: 1, to: 2, distance, bearing: 0 }).distance
}

test "a turn is added to the bearing, and wraps at 360" {
  expect turned(91, -1) == 90
  expect turned(270, 90) == 0 and turned(359.999999, 90) == 89.999999
  expect turned(0, -0.000001) == 359.999999 and turned(0, -90) == 270
}

test "a distance is scaled to the nearest millimetre, and a half goes up" {
  expect scaled(102.4, 0.976563) == 100
  expect scaled(0.015, 1.1) == 0.017 and scaled(0.015, 1.099999) == 0.016
  expect scaled(0.005, 0.9) == 0.005
}

test "the shortest line keeps a length, and the longest may pass 10,000 m" {
  expect scaled(0.001, 0.9) == 0.001
  expect scaled(10_000, 1.1) == 11_000
}

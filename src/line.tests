import ./correction { Correction, no_correction }
import ./reading { Bearing, Reading }

fn as_sent(latest: Reading, ratio: Ratio, previous: Reading? = none) -> Line {
  of(no_correction.apply(latest), ratio, previous.map(earlier => no_correction.apply(earlier)))
}

fn offset_at(bearing: Bearing) -> Offset {
  as_sent(Reading { from: 1, to: 2, distance: 100, bearing }, 2_000).walk.offset
}

test "bearings go clockwise from north" {
  expect offset_at(0) == Offset { north: 100_000 }
  expect offset_at(30) == Offset { north: 86_603, east: 50_000 }
  expect offset_at(90) == Offset { east: 100_000 }
  expect offset_at(225) == Offset { north: -70_711, east: -70_711 }
}

test "a line is the same from either end" {
  forward = as_sent(Reading { from: 4, to: 9, distance: 61.5, bearing: 12.5 }, 2_000)
  expect forward == as_sent(Reading { from: 9, to: 4, distance: 61.5, bearing: 192.5 }, 2_000)
}

test "the allowance is 10 mm and a share of the length" {
  reading = Reading { from: 1, to: 2, distance: 100, bearing: 0 }
  expect as_sent(reading, 2_000).walk.allowance == 60
  expect as_sent(reading, 500).walk.allowance == 210
}

test "the allowance goes by the corrected length" {
  reading = Reading { from: 1, to: 2, distance: 100, bearing: 0 }
  expect walk_of(Correction { turn: 90, scale: 1.1 }.apply(reading), 2_000)
    == Walk { offset: Offset { east: 110_000 }, allowance: 65 }
}

test "a loop closes at its tolerance, and not a millimetre past it" {
  sign = each(1, -1)
  expect Walk { offset: Offset { north: 60 * sign, east: 60 * sign }, allowance: 60 }.closes()
  expect not Walk { offset: Offset { north: 61 * sign }, allowance: 60 }.closes()
  expect not Walk { offset: Offset { east: 61 * sign }, allowance: 60 }.closes()
}

test "a line is confirmed if it would close a loop with its previous reading" {
  latest = Reading { from: 1, to: 2, distance: 100, bearing: 0 }
  expect not as_sent(latest, 2_000).is_confirmed
  expect as_sent(latest, 2_000, Reading {
    from: 2,
    to: 1,
    distance: 100.12,
    bearing: 180,
  }).is_confirmed

  expect not as_sent(latest, 2_000, Reading { ..latest, distance: 100.121 }).is_confirmed
}

// This goes back from the offset by other functions than those that made it.
test "an offset has its reading's length and direction, from the lower stone" (
  sent: Reading,
  correction: Correction,
) {
  reading = correction.apply(sent)
  offset = walk_of(reading, 2_000).offset
  sign = if reading.from < reading.to { 1 } else { -1 }
  (north, east) = (F64(sign * offset.north), F64(sign * offset.east))
  length = F64(reading.distance.units)
  expect ((north * north + east * east).sqrt() - length).abs() < 0.71  // Each axis is rounded.

  turn = (east.atan2(north).to_degrees() - F64(reading.bearing.units) / 1e6).abs()
  expect min(turn, (360.0 - turn).abs()).to_radians() * length < 0.8
}

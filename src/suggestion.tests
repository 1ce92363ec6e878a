import ./reading { Bearing, Distance, Reading, Stone }

// The instrument's one side of a field whose other sides lead 100 m south.
type Shot = (Distance, Bearing)

fn suggested(shots: [Shot]) -> Suggestion? {
  from_splits(shots.map(((distance, bearing)) => {
    side = no_correction.apply(Reading { from: 1, to: 2, distance, bearing })
    Split { own: walk_of(side, 2_000).offset, others: Offset { north: -100_000 } }
  }))
}

fn from_three(shot: Shot) -> Correction? { suggested([shot, shot, shot])?.correction }

test "the turn and the scale each have their own median, the lower of an even count" {
  shots: List<Shot> = [(100, 90), (125, 270), (80, 0), (95, 270)]
  expect suggested(shots[..2]) is none
  expect suggested(shots[..3]) == Suggestion { correction: no_correction, fields: 3 }
  expect suggested(shots) == Suggestion { correction: no_correction, fields: 4 }
  expect suggested(shots[1..])?.correction == Correction { turn: 90, scale: 1.052632 }
}

test "half a circle is the highest turn, and not the lowest" {
  expect suggested([(100, 180), (100, 0), (100, 270)])?.correction.turn == 90
}

test "a turn or a scale that's out of range is no suggestion" {
  expect from_three((100, 90)) == Correction { turn: -90, scale: 1 }
  expect from_three((111.111, 0))?.scale == 0.900001 and from_three((90.91, 0))?.scale == 1.099989
  shot: Shot = each((100, 90.001), (100, 269.999), (111.112, 0), (90.909, 0))
  expect from_three(shot) is none
}

fn scale_from(own: Int, others: Int) -> Scale? {
  split = Split {
    own: Offset { north: own, east: own },
    others: Offset { north: others, east: others },
  }

  scale_of(split.squared_scale())
}

test "a scale is rounded exactly, with a half going up, before its range is tested" {
  expect from_three((102.4, 0))?.scale == 0.976563
  for halves in 1_999_001..2_001_000 by 2 {
    expect scale_from(2_000_000, halves)?.units == (halves + 1) / 2
  }

  expect scale_from(2_000_000, 1_799_999) == 0.9 and scale_from(2_000_000, 2_200_001) is none
  expect scale_from(10_000, 2_200_000_000) is none
}

test "a field counts only if both of its sums are at least 10 m long" {
  (enough, short) = (Offset { north: 6_000, east: -8_000 }, Offset { north: 5_999, east: -8_000 })
  expect Split { own: enough, others: enough }.counts()
  expect not Split { own: short, others: enough }.counts()
  expect not Split { own: enough, others: short }.counts()
  expect suggested([(100, 0), (100, 0), (9.999, 0), (10, 0)])?.fields == 3
}

test "a field is walked in the order of its corners, and only once every side is measured" {
  var sides = Map<Ends, Side>()
  sides[(1, 2)] = Side { offset: Offset { east: 30 }, is_own: true }
  sides[(1, 3)] = Side { offset: Offset { north: 40 }, is_own: true }
  expect split_of(Field { stones: [1, 2, 3] }, sides) is none

  sides[(2, 3)] = Side { offset: Offset { north: 41, east: -31 }, is_own: false }
  (stones, sign): (List<Stone>, Int) = each(([1, 2, 3], 1), ([3, 2, 1], -1))
  expect split_of(Field { stones }, sides) == Split {
    own: Offset { north: -40 * sign, east: 30 * sign },
    others: Offset { north: 41 * sign, east: -31 * sign },
  }
}

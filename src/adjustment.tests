import random
import ./line { Walk }
import ./screening
import ./villages { grid, line_of, tangle, with_error }

// The plan of the lines that aren't listed.
pub fn plan_of(take lines: List<Line>) -> Plan { adjust(screening.screen(lines).accepted()) }

pub fn position(plan: Plan, stone: Stone) -> Offset {
  plan.spots.get(stone)?.position else panic("the stone isn't on the plan")
}

// How far the plan has the line from its reading.
fn stretch(plan: Plan, line: Line) -> Offset {
  position(plan, line.ends.1).minus(position(plan, line.ends.0)).minus(line.walk.offset)
}

test "a loop's miss is shared in proportion to the allowances" {
  long = Line { ends: (1, 3), walk: Walk { offset: Offset { north: 200_100 }, allowance: 180 } }
  lines = [line_of(1, 2, 100_000, 0), long, line_of(2, 3, 100_000, 0)]
  plan = adjust(lines)
  expect lines.map(line => stretch(plan, line).north) == [20, -60, 20]
}

test "each group of stones is measured from its lowest one" {
  plan = adjust([line_of(3, 8, 5, 0), line_of(4, 6, 0, 7), line_of(5, 8, 0, 2)])
  expect plan.spots.get(5) == Spot { origin: 3, position: Offset { north: 5, east: -2 } }
  expect plan.spots.get(6) == Spot { origin: 4, position: Offset { east: 7 } }
  expect adjust([]).spots.is_empty()
}

test "a stone's origin is the lowest stone that it's joined to" (seed: Int) {
  var rng = random.new(seed), lowest = List.filled_by(21, stone => stone)
  lines = tangle(edit rng, 20, 100).filter(_ => rng.chance(0.5))
  for _ in lines {
    for line in lines {
      (a, b) = line.ends
      least = min(lowest[a], lowest[b])
      lowest[a] = least
      lowest[b] = least
    }
  }

  for stone, spot in adjust(lines).spots { expect spot.origin == lowest[stone] }
}

test "a line isn't given more than its allowance, even where least squares would" {
  // Least squares alone would give this line 2/5 of the 240 mm.
  lines = with_error(grid(2, 3), (2, 5), Offset { north: 240 })
  plan = adjust(lines)
  expect lines.all(line => stretch(plan, line).extent() <= 60)
}

// At the least squares, the weighted stretches at each stone cancel out, but for rounding.
test "small errors are spread by least squares" (seed: Int) {
  var rng = random.new(seed)
  lines = tangle(edit rng, 40, 30)
  plan = adjust(lines)
  for stone, _ in plan.spots {
    var pull = 0.0, rounding = 0.0
    for line in lines {
      if line.ends.0 != stone and line.ends.1 != stone { continue }
      sign = if line.ends.0 == stone { 1 } else { -1 }
      pull += F64(sign * stretch(plan, line).east) / F64(line.walk.allowance)
      rounding += 1.001 / F64(line.walk.allowance)
    }

    expect pull.abs() <= rounding
  }
}

test "whatever the screening accepts can be adjusted" (seed: Int) {
  var rng = random.new(seed)
  lines = screening.screen(tangle(edit rng, 60, 100 + rng.below(300))).accepted()
  plan = adjust(lines)
  expect lines.all(line => stretch(plan, line).extent() <= line.walk.allowance)
}

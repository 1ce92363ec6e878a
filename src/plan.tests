import sim
import tasks
import ./villages { line_of }

fn plan_with_second_stone_at(position: Offset) -> Plan {
  spots = Map<Stone, Spot>.of_pairs([
    (1, Spot { origin: 1, position: Offset {} }),
    (2, Spot { origin: 1, position }),
  ])
  Plan(spots, [line_of(1, 2, 1_000, 0)])
}

test "a plan can stretch a line by its allowance, and no more" {
  expect plan_with_second_stone_at(Offset { north: 1_060, east: -60 }).has_line((1, 2))

  sim.allow_panics(1)
  too_far = each(Offset { north: 1_061 }, Offset { north: 1_000, east: -61 })
  expect tasks.isolated(() => plan_with_second_stone_at(too_far)) fails tasks.StopReport { .. }
}

test "a plan refuses origins that differ along a line, or aren't the lowest stone at zero" {
  (zero, north, south) = (Offset {}, Offset { north: 1_000 }, Offset { north: -1_000 })
  (first, second) = each(
    (Spot { origin: 1, position: zero }, Spot { origin: 2, position: zero }),
    (Spot { origin: 2, position: south }, Spot { origin: 2, position: zero }),
    (Spot { origin: 1, position: north }, Spot { origin: 1, position: north }),
  )
  spots = Map<Stone, Spot>.of_pairs([(1, first), (2, second)])
  exact = line_of(1, 2, second.position.north - first.position.north, 0)

  sim.allow_panics(1)
  expect tasks.isolated(() => Plan(spots, [exact])) fails tasks.StopReport { .. }
}

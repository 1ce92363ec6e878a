import random
import ./adjustment { plan_of }
import ./villages { grid, with_error, with_noise }
import ./geometry { Offset }

const double_hectare = 2 * 100_000 * 100_000

fn status(plan: Plan, take stones: List<Stone>) -> Status { Field { stones }.status(plan) }

test "a field needs each of its own sides, even if its stones are all placed" {
  missing = each((1, 2), (2, 5), (4, 5), (1, 4))
  plan = plan_of(grid(2, 3).filter(line => line.ends != missing))
  expect status(plan, [1, 2, 5, 4]) == :open
  expect status(plan_of(grid(2, 3)), [1, 2, 5, 4]) == :closed(double_hectare)
}

test "a blunder holds up just the fields that it borders" {
  plan = plan_of(with_error(grid(2, 4), (2, 6), Offset { north: 900 }))
  expect status(plan, [1, 2, 6, 5]) == :open and status(plan, [2, 3, 7, 6]) == :open
  expect status(plan, [3, 4, 8, 7]) == :closed(double_hectare)
}

test "a boundary that crosses itself has no area" {
  diagonals = [villages.line_of(1, 4, 100_000, 100_000), villages.line_of(2, 3, 100_000, -100_000)]
  expect status(plan_of(grid(2, 2) + diagonals), [1, 2, 3, 4]) == :crossed
}

test "fields leave no gap or overlap, so their areas add up to the village's exactly" (seed: Int) {
  var rng = random.new(seed)
  plan = plan_of(with_noise(grid(3, 3), edit rng, 100))
  var total: i128 = 0
  for first in [1, 2, 4, 5] {
    :closed(area) = status(plan, [first, first + 1, first + 4, first + 3]) else panic("it's open")
    total += area
  }

  expect status(plan, [1, 2, 3, 6, 9, 8, 7, 4]) == :closed(total)
}

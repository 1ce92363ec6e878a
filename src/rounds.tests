// Whole surveys of brick-shaped fields, in which crews measure again whatever is listed. These show
// why figures are provisional: a blunder can hide behind another, though not for good.
import random
import ./adjustment { plan_of, position }
import ./field { Field }
import ./geometry { Offset }
import ./line { Line }
import ./reading { Stone }
import ./screening { listed, measured_again }
import ./villages { bad_loops, brick_fields, bricks, grid, with_error, with_noise }

test "a small blunder beside a gross one is spread, until that has been measured again" {
  truth = bricks(4, 7)
  lines =
    with_error(with_error(truth, (1, 2), Offset { east: 500 }), (9, 10), Offset { east: 10_000 })

  // Its own field allows 360 mm, but the shortest loop that's left allows 600.
  expect listed(lines) == [(9, 10)]
  expect screening.screen(lines).standing((1, 2)) == :closed
  expect Field { stones: [1, 2, 3, 10, 9, 8] }.status(plan_of(lines)) == :open

  expect listed(measured_again(lines, truth)).has((1, 2))
}

test "two equal blunders can pass for one in a good line, until that has been confirmed" {
  truth = bricks(4, 7)
  error = Offset { east: 10_000 }
  var lines = with_error(with_error(truth, (1, 2), error), (9, 10), error)
  expect listed(lines) == [(9, 16)]

  // Both are sides of the first field, which closes with 21,000 square metres and not 20,000.
  plan = plan_of(lines)
  expect Field { stones: [1, 2, 3, 10, 9, 8] }.status(plan) == :closed(2 * 21_000 * 1_000_000)

  lines = measured_again(lines, truth)
  expect listed(lines).has((9, 10))
}

test "where two pairs of lines could equally be wrong, only one pair is listed at first" {
  truth = grid(7, 7)
  error = Offset { east: 10_000 }
  lines = with_error(with_error(truth, (34, 41), error), (40, 41), error)
  expect listed(lines) == [(35, 42), (47, 48)]

  // The field between the blunders closes with 10,500 square metres and not 10,000.
  plan = plan_of(lines)
  expect Field { stones: [33, 34, 41, 40] }.status(plan) == :closed(2 * 10_500 * 1_000_000)

  expect listed(measured_again(lines, truth)).has((34, 41))
}

test "a blunder that's left in no loop misplaces a stone, until its neighbors are measured again" {
  truth = grid(7, 7)
  lines = with_error(with_error(truth, (46, 47), Offset { east: 10_000 }), (47, 48), Offset {
    north: 3_000,
  })

  expect listed(lines) == [(40, 47), (46, 47)]

  expect screening.screen(lines).standing((47, 48)) == :open
  expect position(plan_of(lines), 47) == Offset { north: 597_000, east: 400_000 }

  expect listed(measured_again(lines, truth)) == [(47, 48)]
}

// A village of 203 fields.
const rows = 15
const columns = 31

// Puts 3% of the lines off by 300 mm or more, and by less than `largest`.
fn with_blunders(take lines: List<Line>, edit rng: random.Rng, largest: Int) -> List<Line> {
  for edit line in lines {
    if not rng.chance(0.03) { continue }
    size = (300 + rng.below(largest - 300)) * if rng.chance(0.5) { 1 } else { -1 }
    if rng.chance(0.5) { line.walk.offset.north += size } else { line.walk.offset.east += size }
  }

  lines
}

fn is_spoiled(stones: [Stone], lines: [Line]) -> Bool {
  not bad_loops(lines.filter(line => stones.has(line.ends.0) and stones.has(line.ends.1)))
    .is_empty()
}

test "no spoiled field gets an area, and in the end every field has one" (seed: Int) {
  var rng = random.new(seed)
  truth = with_noise(bricks(rows, columns), edit rng, 30)
  var lines = with_blunders(truth, edit rng, 20_000)
  loop {
    plan = plan_of(lines)
    is_done = listed(lines).is_empty()
    for stones in brick_fields(rows, columns) {
      status = Field { stones }.status(plan)
      if is_spoiled(stones, lines) { expect status == :open }
      if is_done { expect status is :closed(_) }
    }

    if is_done { break }
    before = replace(edit lines, measured_again(lines, truth))
    expect lines != before
  }
}

// What became of the blunders in some villages. One on a spur can't be found, so it isn't counted.
data Tally {
  blunders: Int = 0,
  missed: Int = 0,       // blunders that weren't on the first list
  spread: Int = 0,       // those of them that were in an accepted loop
  needless: Int = 0,     // good lines that were on the first list
  most_rounds: Int = 0,  // of measuring again, before a list was empty
  worst_left: Int = 0,   // the largest blunder that was left then, in millimetres
}

fn forty_villages(largest_blunder: Int) -> Tally {
  var tally = Tally {}
  for seed in 0..40 {
    var rng = random.new(seed)
    truth = with_noise(bricks(rows, columns), edit rng, 30)
    faultless = screening.screen(truth)
    var lines = with_blunders(truth, edit rng, largest_blunder)
    first = screening.screen(lines)
    for index, line in lines {
      standing = first.standing(line.ends)
      if line == truth[index] {
        if standing == :suspect { tally.needless += 1 }
      } else if faultless.standing(line.ends) == :closed {
        tally.blunders += 1
        if standing != :suspect { tally.missed += 1 }
        if standing == :closed { tally.spread += 1 }
      }
    }

    var rounds = 0
    while not listed(lines).is_empty() {
      lines = measured_again(lines, truth)
      rounds += 1
    }

    tally.most_rounds = max(tally.most_rounds, rounds)
    for index, line in lines {
      error = line.walk.offset.minus(truth[index].walk.offset).extent()
      if error > tally.worst_left and faultless.standing(line.ends) == :closed {
        tally.worst_left = error
      }
    }
  }

  tally
}

// README.md quotes these numbers, so change it along with them.
test "few gross blunders miss the first list, and hardly any are spread" {
  tally = forty_villages(20_000)
  expect tally.blunders == 792 and tally.missed <= 45 and tally.spread <= 1
  expect tally.needless <= 332 and tally.most_rounds <= 2 and tally.worst_left <= 360
}

test "small blunders hide more often, but measuring again finds them too" {
  tally = forty_villages(2_000)
  expect tally.blunders == 792 and tally.missed <= 72 and tally.spread <= 37
  expect tally.needless <= 618 and tally.most_rounds <= 3 and tally.worst_left <= 366
}

// Whole surveys of brick-shaped fields, in which crews measure again whatever is listed. These show
// where rule 2 stops: a blunder can hide behind another, though not for good.
import random
import ./adjustment
import ./field { Field }
import ./geometry { Offset }
import ./line { Line }
import ./reading { Ends, Stone }
import ./screening
import ./villages { bad_loops, brick_fields, bricks, with_error, with_noise }

fn listed(take lines: List<Line>) -> List<Ends> {
  screening.screen(lines).suspects().map(suspect => suspect.line.ends)
}

// Gives each listed line its true reading, which confirms it if it was right before.
fn measured_again(take lines: List<Line>, truth: [Line]) -> List<Line> {
  to_measure = listed(lines)
  for index, edit line in lines {
    if not to_measure.has(line.ends) { continue }
    line = Line { ..truth[index], is_confirmed: line.walk == truth[index].walk }
  }

  lines
}

test "a small blunder beside a gross one is spread, until that has been measured again" {
  truth = bricks(4, 7)
  lines =
    with_error(with_error(truth, (1, 2), Offset { east: 500 }), (9, 10), Offset { east: 10_000 })

  // Its own field allows 360 mm, but the shortest loop that's left allows 600.
  expect listed(lines) == [(9, 10)]
  screened = screening.screen(lines)
  expect screened.standing((1, 2)) == :closed
  expect Field { stones: [1, 2, 3, 10, 9, 8] }.status(adjustment.adjust(screened.accepted()))
    == :open

  expect listed(measured_again(lines, truth)).has((1, 2))
}

test "two equal blunders can pass for one in a good line, until that has been confirmed" {
  truth = bricks(4, 7)
  error = Offset { east: 10_000 }
  var lines = with_error(with_error(truth, (1, 2), error), (9, 10), error)
  expect listed(lines) == [(9, 16)]

  lines = measured_again(lines, truth)
  expect listed(lines).has((9, 10))
}

// A village of 203 fields.
const rows = 15
const columns = 31

// Puts 3% of the lines off by 0.3 to 20 m.
fn with_blunders(take lines: List<Line>, edit rng: random.Rng) -> List<Line> {
  for edit line in lines {
    if not rng.chance(0.03) { continue }
    size = (300 + rng.below(19_700)) * if rng.chance(0.5) { 1 } else { -1 }
    if rng.chance(0.5) { line.walk.offset.north += size } else { line.walk.offset.east += size }
  }

  lines
}

fn is_spoiled(stones: [Stone], lines: [Line]) -> Bool {
  not bad_loops(lines.filter(line => stones.has(line.ends.0) and stones.has(line.ends.1)))
    .is_empty()
}

test "no spoiled field gets an area, and in the end every field has one" (seed: Int) {
  var rng = random.new(seed)
  truth = with_noise(bricks(rows, columns), edit rng, 30)
  var lines = with_blunders(truth, edit rng)
  loop {
    plan = adjustment.adjust(screening.screen(lines).accepted())
    is_done = listed(lines).is_empty()
    for stones in brick_fields(rows, columns) {
      status = Field { stones }.status(plan)
      if is_spoiled(stones, lines) { expect status == :open }
      if is_done { expect status is :closed(_) }
    }

    if is_done { break }
    before = replace(edit lines, measured_again(lines, truth))
    expect lines != before
  }
}

// README.md quotes these numbers, so change it along with them.
test "in forty large villages, few blunders miss the first list, and few good lines are on it" {
  var blunders = 0, missed = 0, spread = 0, needless = 0, worst_left = 0, most_rounds = 0
  for seed in 0..40 {
    var rng = random.new(seed)
    truth = with_noise(bricks(rows, columns), edit rng, 30)
    in_loops = screening.screen(truth)  // A blunder on a spur can't be found, so it isn't counted.
    var lines = with_blunders(truth, edit rng)
    first = screening.screen(lines)
    for index, line in lines {
      standing = first.standing(line.ends)
      if line == truth[index] {
        if standing == :suspect { needless += 1 }
      } else if in_loops.standing(line.ends) == :closed {
        blunders += 1
        if standing != :suspect { missed += 1 }
        if standing == :closed { spread += 1 }
      }
    }

    var rounds = 0
    while not listed(lines).is_empty() {
      lines = measured_again(lines, truth)
      rounds += 1
    }

    most_rounds = max(most_rounds, rounds)
    for index, line in lines {
      error = line.walk.offset.minus(truth[index].walk.offset).extent()
      if error > worst_left and in_loops.standing(line.ends) == :closed { worst_left = error }
    }
  }

  expect blunders == 792 and missed <= 45 and spread <= 1 and needless <= 332
  expect most_rounds <= 2
  expect worst_left <= 360  // That's the tolerance of one field.
}

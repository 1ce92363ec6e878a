import random
import ./villages { all_loops, bad_loops, bricks, grid, line_of, tangle, with_error, with_noise }

const ten_metres = Offset { east: 10_000 }

pub fn listed(take lines: List<Line>) -> List<Ends> {
  screen(lines).suspects().map(suspect => suspect.line.ends)
}

// Gives each listed line its true reading, which confirms it if it was right before.
pub fn measured_again(take lines: List<Line>, truth: [Line]) -> List<Line> {
  to_measure = listed(lines)
  for index, edit line in lines {
    if not to_measure.has(line.ends) { continue }
    line = Line { ..truth[index], is_confirmed: line.walk == truth[index].walk }
  }

  lines
}

test "the one line shared by two bad fields is blamed" {
  [suspect] = screen(with_error(grid(2, 3), (2, 5), ten_metres)).suspects() else panic("not one")
  expect suspect.line.ends == (2, 5) and suspect.among == 1
  expect suspect.bad_loop.offset.extent() == 10_000 and suspect.bad_loop.allowance == 240
}

test "lines that no loop tells apart are all listed" {
  expect listed(with_error(grid(2, 2), (2, 4), ten_metres)) == [(1, 2), (1, 3), (2, 4), (3, 4)]
  expect listed(with_error(grid(2, 3), (1, 2), ten_metres)) == [(1, 2), (1, 4), (4, 5)]
}

test "a blunder on any line of a village is pinned down, but for the pairs at its corners" {
  lines = grid(5, 5)
  ends = lines[each(0..40)].ends
  corner = [1, 5, 21, 25].first_where(stone => stone == ends.0 or stone == ends.1)
  expected = lines
    .map(line => line.ends)
    .filter(other => other == ends or corner == other.0 or corner == other.1)
  expect listed(with_error(lines, ends, ten_metres)) == expected
}

test "blunders in different parts of a village are each pinned down" {
  var lines = grid(8, 8)
  for ends in [(10, 11), (22, 30), (51, 52)] { lines = with_error(lines, ends, ten_metres) }

  expect listed(lines) == [(10, 11), (22, 30), (51, 52)]
}

test "two blunders that cancel out in the field between them are both listed" {
  found = listed(with_error(with_error(grid(6, 6), (15, 21), ten_metres), (16, 22), ten_metres))
  expect found.has((15, 21)) and found.has((16, 22))
}

test "a line that's in no loop is never blamed" {
  spur = line_of(4, 9, 5_000, 0)
  expect not listed(with_error(grid(2, 2), (1, 2), ten_metres) + [spur]).has((4, 9))
  expect listed([]).is_empty()
}

test "a line only counts as closed in a loop of accepted lines" {
  screening = screen(with_error(grid(2, 4), (1, 2), ten_metres) + [line_of(8, 9, 5_000, 0)])
  expect screening.standing((1, 2)) == :suspect
  expect screening.standing((2, 3)) == :closed
  expect screening.standing((8, 9)) == :open
  expect screening.standing((1, 9)) is none
  expect screen(with_error(grid(2, 3), (2, 5), ten_metres)).standing((1, 2)) == :closed
}

test "lines that are each within their allowance are all accepted" (seed: Int) {
  var rng = random.new(seed)
  expect listed(tangle(edit rng, 60, 100)).is_empty()
}

test "a lone blunder of any size is listed whenever it spoils a loop" (seed: Int) {
  var rng = random.new(seed)
  good = tangle(edit rng, 9, 100)
  wrong = rng.choice(good) else return
  lines = with_error(good, wrong.ends, Offset { north: rng.below(4_000) - 2_000 })
  expect listed(lines).has(wrong.ends) == not bad_loops(lines).is_empty()
}

test "for a gross blunder, the list is just the lines shared by all the bad loops" (seed: Int) {
  var rng = random.new(seed)
  good = tangle(edit rng, 9, 100)
  wrong = rng.choice(good) else return
  lines = with_error(good, wrong.ends, ten_metres)
  loops = bad_loops(lines)
  shared = lines.map(line => line.ends).filter(ends => loops.all(each => each.has(ends)))
  if loops.is_empty() { expect listed(lines).is_empty() } else { expect listed(lines) == shared }
}

test "with many errors, no bad loop is accepted and each suspect is on one" (seed: Int) {
  var rng = random.new(seed)
  lines = tangle(edit rng, 9, 100 + rng.below(900))
  screening = screen(lines)
  (accepted, suspects) = (screening.accepted(), screening.suspects())
  expect bad_loops(accepted).is_empty()
  expect accepted.size + suspects.size == lines.size

  loops = bad_loops(lines)
  for suspect in suspects { expect loops.any(each => each.has(suspect.line.ends)) }
}

test "measuring what's listed again always gets rid of the bad loops" (seed: Int) {
  var rng = random.new(seed)
  truth = grid(6, 6)
  var lines = copy truth

  // Blunders of one size often cancel out, which is the hardest case.
  for _ in 0..1 + rng.below(12) {
    error = Offset { east: if rng.chance(0.5) { 10_000 } else { -10_000 } }
    lines = with_error(lines, truth[rng.below(truth.size)].ends, error)
  }

  while not listed(lines).is_empty() {
    before = replace(edit lines, measured_again(lines, truth))
    expect lines != before
  }
}

// ## Fields that are laid like bricks, and lines that have been confirmed

fn with_some_confirmed(take lines: List<Line>, edit rng: random.Rng) -> List<Line> {
  share = rng.float()
  for edit line in lines { line.is_confirmed = rng.chance(share) }

  lines
}

// Either a tangle or eight bricks, which have 28 stones.
fn small_village(edit rng: random.Rng, percent: Int) -> List<Line> {
  if rng.chance(0.5) { return tangle(edit rng, 9, percent) }
  with_noise(bricks(4, 7), edit rng, percent)
}

test "among bricks, a gross blunder lists just the lines shared by all the bad loops" {
  good = bricks(4, 7)
  wrong = good[each(0..35)].ends
  loops = all_loops(good).filter(ring => ring.has(wrong))
  shared = good.map(line => line.ends).filter(ends => loops.all(ring => ring.has(ends)))
  expect listed(with_error(good, wrong, ten_metres)) == if loops.is_empty() { [] } else { shared }
}

test "a lone blunder that spoils a loop is listed, whichever lines are confirmed" (seed: Int) {
  var rng = random.new(seed)
  good = with_some_confirmed(small_village(edit rng, 100), edit rng)
  wrong = rng.choice(good) else return
  lines = with_error(good, wrong.ends, villages.random_offset(edit rng, 2_000))
  expect listed(lines).has(wrong.ends) == not bad_loops(lines).is_empty()
}

test "with many errors and some lines confirmed, each standing agrees with every loop" (seed: Int) {
  var rng = random.new(seed)
  lines = with_some_confirmed(small_village(edit rng, 100 + rng.below(400)), edit rng)
  screening = screen(lines)
  accepted = screening.accepted()
  expect bad_loops(accepted).is_empty()

  (bad, good) = (bad_loops(lines), all_loops(accepted))
  for line in lines {
    standing = screening.standing(line.ends)
    if not accepted.has(line) {
      expect standing == :suspect and bad.any(ring => ring.has(line.ends))
    } else {
      expect standing == if good.any(ring => ring.has(line.ends)) { :closed } else { :open }
    }
  }
}

// Made-up surveys, for the other tests.
import random
import ./geometry { Offset }
import ./line { Line, Walk }
import ./reading { Ends, Stone }

// A line with an allowance of 60 mm.
pub fn line_of(from: Stone, to: Stone, north: Int, east: Int) -> Line {
  Line { ends: (from, to), walk: Walk { offset: Offset { north, east }, allowance: 60 } }
}

// Square fields of 100 m, measured without error. Stones are numbered from 1 in the southwest, and
// eastward along each row, so `grid(2, 3)` is two fields side by side:
//     4 5 6
//     1 2 3
pub fn grid(rows: Int, columns: Int) -> List<Line> {
  var lines = List<Line>()
  for at in 0..rows * columns {
    stone = at + 1
    if stone % columns != 0 { lines.push(line_of(stone, stone + 1, 0, 100_000)) }
    if at / columns < rows - 1 { lines.push(line_of(stone, stone + columns, 100_000, 0)) }
  }

  lines
}

// Fields of 200 m by 100 m, laid like bricks, so that no more than three lines meet at a stone. The
// stones are numbered as in a grid, and `bricks(3, 5)` is:
//     11 -- 12 -- 13 -- 14 -- 15
//            |           |
//      6 --  7 --  8 --  9 -- 10
//      |           |           |
//      1 --  2 --  3 --  4 --  5
pub fn bricks(rows: Int, columns: Int) -> List<Line> {
  require columns % 2 == 1

  grid(rows, columns).filter(line => line.ends.1 == line.ends.0 + 1 or line.ends.0 % 2 == 1)
}

// The six corners of each of those fields.
pub fn brick_fields(rows: Int, columns: Int) -> List<List<Stone>> {
  var fields = List<List<Stone>>()
  for first in 1..=(rows - 1) * columns by 2 {
    if (first - 1) % columns >= columns - 2 { continue }
    above = first + columns
    fields.push([first, first + 1, first + 2, above + 2, above + 1, above])
  }

  fields
}

pub fn with_error(take lines: List<Line>, ends: Ends, error: Offset) -> List<Line> {
  edit line = lines.first_where(each => each.ends == ends) else panic("there's no such line")
  line.walk.offset = line.walk.offset.plus(error)
  lines
}

pub fn random_offset(edit rng: random.Rng, most: Int) -> Offset {
  Offset { north: rng.below(2 * most + 1) - most, east: rng.below(2 * most + 1) - most }
}

// Puts each line off by up to `percent` of its allowance.
pub fn with_noise(take lines: List<Line>, edit rng: random.Rng, percent: Int) -> List<Line> {
  for edit line in lines {
    error = random_offset(edit rng, line.walk.allowance * percent / 100)
    line.walk.offset = line.walk.offset.plus(error)
  }

  lines
}

// Lines between random pairs of stones, so there may be spurs, crossings and separate groups. Each
// is off by up to `percent` of its allowance.
pub fn tangle(edit rng: random.Rng, stone_count: Int, percent: Int) -> List<Line> {
  var truth = List<Offset>(), lines = List<Line>()
  for _ in 0..stone_count { truth.push(random_offset(edit rng, 500_000)) }

  for from in 0..stone_count {
    for to in from + 1..stone_count {
      if rng.below(stone_count) >= 3 { continue }
      allowance = 10 + rng.below(200)
      error = random_offset(edit rng, allowance * percent / 100)
      walk = Walk { offset: truth[to].minus(truth[from]).plus(error), allowance }
      lines.push(Line { ends: (from + 1, to + 1), walk })
    }
  }

  lines
}

// A slow, plain model: tries every way around, and returns the lines of each loop that misses by
// more than its tolerance. Each loop is found once in each direction.
pub fn bad_loops(lines: [Line]) -> List<List<Ends>> {
  var found = List<List<Ends>>()
  for start in Set.of(lines.map(line => line.ends.0)) {
    explore(lines, Route { stones: [start] }, edit found)
  }

  found
}

// The same for all of the loops, since none can close within a tolerance that's below zero.
pub fn all_loops(lines: [Line]) -> List<List<Ends>> {
  bad_loops(lines.map(line => Line { ..line, walk: Walk { allowance: -1 } }))
}

data Route {
  stones: List<Stone>,
  used: List<Ends> = [],
  north: Int = 0,
  east: Int = 0,
  tolerance: Int = 0,
}

fn explore(lines: [Line], route: Route, edit found: List<List<Ends>>) {
  here = route.stones[route.stones.size - 1]
  for line in lines {
    (low, high) = line.ends
    if (low != here and high != here) or route.used.has(line.ends) { continue }
    (next, sign) = if low == here { (high, 1) } else { (low, -1) }
    longer = Route {
      stones: route.stones + [next],
      used: route.used + [line.ends],
      north: route.north + sign * line.walk.offset.north,
      east: route.east + sign * line.walk.offset.east,
      tolerance: route.tolerance + line.walk.allowance,
    }

    if next == route.stones[0] {
      if max(longer.north.abs(), longer.east.abs()) > longer.tolerance { found.push(longer.used) }
    } else if next > route.stones[0] and not route.stones.has(next) {
      explore(lines, longer, edit found)
    }
  }
}

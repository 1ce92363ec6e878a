// Exact geometry on a ring of corners, in which the last is joined to the first.
part proofs/polygon

import ./geometry { Offset }

// Twice the area in square millimetres, which is always a whole number.
pub fn double_area(corners: [Offset]) -> i128 {
  claim result == double_enclosed(corners)

  var total: i128 = 0
  for at, corner in corners {
    // The two methods only differ at the ends of the way so far, which meet once the ring closes.
    invariant total - double_strips(corners, at)
      == rectangle(corner_at(corners, at)) - rectangle(corner_at(corners, 0))

    total += cross(corner, corners[(at + 1) % corners.size])
  }

  if total < 0 { -total } else { total }
}

// Whether the ring goes once around some land, without crossing or touching itself.
pub fn is_simple(corners: [Offset]) -> Bool {
  claim result == (not touches_itself(corners) and double_enclosed(corners) > 0)

  sides = List.filled_by(corners.size, at => Side {
    start: corners[at],
    end: corners[(at + 1) % corners.size],
  })

  prove every at, side in sides { side == side_of(corners, at) }
  for at, side in sides {
    invariant every first in 0..at { not touches_later_side(corners, first) }

    // Sides that follow each other share a corner, and so do the first and the last.
    stop = if at == 0 { sides.size - 1 } else { sides.size }
    for other in at + 2..stop {
      invariant every second in at + 2..other {
        not have_common_point(side, side_of(corners, second))
      }

      if side.meets(sides[other]) { return false }
    }
  }

  double_area(corners) > 0
}

fn cross(a: Offset, b: Offset) -> i128 { i128(a.east) * b.north - i128(a.north) * b.east }

data Side { start: Offset, end: Offset }

fn Side.meets(self, other: Side) -> Bool {
  claim result == have_common_point(self, other)

  proof quick_test_is_exact(self, other)
  ranges_overlap(@start.north, @end.north, other.start.north, other.end.north)
    and ranges_overlap(@start.east, @end.east, other.start.east, other.end.east)
    and not @has_on_one_hand(other)
    and not other.has_on_one_hand(self)
}

fn ranges_overlap(a: Int, b: Int, c: Int, d: Int) -> Bool {
  min(a, b) <= max(c, d) and min(c, d) <= max(a, b)
}

// Whether all of `other` is to the left of this side, or all of it is to the right.
fn Side.has_on_one_hand(self, other: Side) -> Bool {
  ahead = @end.minus(@start)
  first = cross(ahead, other.start.minus(@start))
  second = cross(ahead, other.end.minus(@start))
  (first > 0 and second > 0) or (first < 0 and second < 0)
}

// ## What the claims mean
// These go by other methods than the code does, so that one slip can't be in both.

// The first corner also comes after the last.
spec fn corner_at(corners: [Offset], at: Int) -> Offset {
  corners.get(at) else corners.first() else Offset {}
}

spec fn side_of(corners: [Offset], at: Int) -> Side {
  Side { start: corner_at(corners, at), end: corner_at(corners, at + 1) }
}

// Twice the area between a side and the east-west axis, which is negative if the side runs east.
spec fn double_strip(side: Side) -> Int {
  (side.start.east - side.end.east) * (side.start.north + side.end.north)
}

spec fn double_strips(corners: [Offset], side_count: Int) -> Int {
  range_list(0, side_count).sum(at => double_strip(side_of(corners, at)))
}

spec fn rectangle(corner: Offset) -> Int { corner.east * corner.north }

// Twice the area inside a ring, by the trapezoid rule.
pub spec fn double_enclosed(corners: [Offset]) -> Int {
  total = double_strips(corners, corners.size)
  max(total, -total)
}

// Whether two sides that don't follow each other have a point in common.
pub spec fn touches_itself(corners: [Offset]) -> Bool {
  any first in 0..corners.size { touches_later_side(corners, first) }
}

spec fn touches_later_side(corners: [Offset], first: Int) -> Bool {
  any second in first + 2..corners.size {
    second - first < corners.size - 1
      and have_common_point(side_of(corners, first), side_of(corners, second))
  }
}

// Either they cross, or one has an end on the other.
spec fn have_common_point(a: Side, b: Side) -> Bool {
  (a.separates(b) and b.separates(a))
    or a.holds(b.start)
    or a.holds(b.end)
    or b.holds(a.start)
    or b.holds(a.end)
}

// This is positive for a point to the left of the side, and negative for one to the right.
spec fn Side.turn(self, point: Offset) -> Int {
  (@end.east - @start.east) * (point.north - @start.north)
    - (@end.north - @start.north) * (point.east - @start.east)
}

spec fn Side.separates(self, other: Side) -> Bool {
  @turn(other.start) < 0 < @turn(other.end) or @turn(other.end) < 0 < @turn(other.start)
}

spec fn Side.holds(self, point: Offset) -> Bool {
  @turn(point) == 0
    and is_between(point.north, @start.north, @end.north)
    and is_between(point.east, @start.east, @end.east)
}

spec fn is_between(value: Int, a: Int, b: Int) -> Bool { a <= value <= b or b <= value <= a }

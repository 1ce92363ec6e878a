// Exact geometry on a ring of corners, in which the last is joined to the first.
import ./geometry { Offset }

// Twice the area in square millimetres, which is always a whole number.
pub fn double_area(corners: [Offset]) -> i128 {
  var total: i128 = 0
  for at, corner in corners { total += cross(corner, corners[(at + 1) % corners.size]) }

  if total < 0 { -total } else { total }
}

// Whether the ring goes once around some land, without crossing or touching itself.
pub fn is_simple(corners: [Offset]) -> Bool {
  sides = List.filled_by(corners.size, at => Side {
    start: corners[at],
    end: corners[(at + 1) % corners.size],
  })

  for at, side in sides {
    // Sides that follow each other share a corner, and so do the first and the last.
    stop = if at == 0 { sides.size - 1 } else { sides.size }
    for other in at + 2..stop {
      if side.meets(sides[other]) { return false }
    }
  }

  double_area(corners) > 0
}

fn cross(a: Offset, b: Offset) -> i128 { i128(a.east) * b.north - i128(a.north) * b.east }

data Side { start: Offset, end: Offset }

fn Side.meets(self, other: Side) -> Bool {
  ranges_overlap(@start.north, @end.north, other.start.north, other.end.north)
    and ranges_overlap(@start.east, @end.east, other.start.east, other.end.east)
    and not @has_on_one_hand(other)
    and not other.has_on_one_hand(self)
}

fn ranges_overlap(a: Int, b: Int, c: Int, d: Int) -> Bool {
  min(a, b) <= max(c, d) and min(c, d) <= max(a, b)
}

// Whether all of `other` is to the left of this side, or all of it is to the right.
fn Side.has_on_one_hand(self, other: Side) -> Bool {
  ahead = @end.minus(@start)
  first = cross(ahead, other.start.minus(@start))
  second = cross(ahead, other.end.minus(@start))
  (first > 0 and second > 0) or (first < 0 and second < 0)
}

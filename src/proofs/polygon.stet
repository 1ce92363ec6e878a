// Why the quick test in `Side.meets` finds just the sides that have a point in common.
part of polygon

spec fn overlap(a: Int, b: Int, c: Int, d: Int) -> Bool {
  min(a, b) <= max(c, d) and min(c, d) <= max(a, b)
}

spec fn boxes_overlap(a: Side, b: Side) -> Bool {
  overlap(a.start.north, a.end.north, b.start.north, b.end.north)
    and overlap(a.start.east, a.end.east, b.start.east, b.end.east)
}

// Whether `other` reaches this side's line, if that's drawn out both ways.
spec fn Side.is_reached_by(self, other: Side) -> Bool {
  @turn(other.start) <= 0 <= @turn(other.end) or @turn(other.end) <= 0 <= @turn(other.start)
}

proof fn quick_test_is_exact(a: Side, b: Side) {
  claim have_common_point(a, b)
    == (boxes_overlap(a, b) and a.is_reached_by(b) and b.is_reached_by(a))

  if a.holds(b.start) or a.holds(b.end) {
    touching_side_reaches(a, b)
  } else if b.holds(a.start) or b.holds(a.end) {
    touching_side_reaches(b, a)  // This is the same case, the other way around.
  } else if a.is_reached_by(b) and b.is_reached_by(a) {
    // The point where the two lines cross is a mean of each side's ends, with these weights.
    (p, q, r, s) = (b.turn(a.end), -b.turn(a.start), -a.turn(b.end), a.turn(b.start))
    turns_balance(a, b)  // Both sides' means are the same point.
    if p + q == 0 {
      // The sides lie along one line, so if their boxes overlap, one has an end within the other.
      level_point_is_held(a, b.start)
    } else {
      equal_means(a.start.north, a.end.north, b.start.north, b.end.north, p, q, r, s)
      equal_means(a.start.east, a.end.east, b.start.east, b.end.east, p, q, r, s)
    }
  }
}

proof fn turns_balance(a: Side, b: Side) {
  spec p = b.turn(a.end)
  spec q = -b.turn(a.start)
  spec r = -a.turn(b.end)
  spec s = a.turn(b.start)

  claim p + q == r + s
  claim p * a.start.north + q * a.end.north == r * b.start.north + s * b.end.north
  claim p * a.start.east + q * a.end.east == r * b.start.east + s * b.end.east
}

proof fn touching_side_reaches(a: Side, b: Side) {
  require a.holds(b.start) or a.holds(b.end)

  claim b.is_reached_by(a)

  (p, q) = (b.turn(a.end), -b.turn(a.start))
  point = if a.holds(b.start) { b.start } else { b.end }
  turns_balance(a, b)  // Both sides' means are the same point.
  if not b.is_reached_by(a) {
    opposite_weights(a.start.north, a.end.north, point.north, p, q)
    opposite_weights(a.start.east, a.end.east, point.east, p, q)  // So too for the easting.

    // Then `a` starts on `b`, and can't be all on one hand of it.
    prove a.start == point
  }
}

// A mean with weights of opposite signs is outside the two numbers, unless they're the same.
proof fn opposite_weights(a: Int, b: Int, mean: Int, p: Int, q: Int) {
  require p < 0 < q or q < 0 < p
  require p * a + q * b == (p + q) * mean and is_between(mean, a, b)

  claim a == mean
}

proof fn level_point_is_held(side: Side, point: Offset) {
  require side.turn(point) == 0

  claim if side.start.east != side.end.east
      and is_between(point.east, side.start.east, side.end.east) {
    side.holds(point)
  }
}

// On one axis, a mean of `a` and `b` is also a mean of `c` and `d`.
proof fn equal_means(a: Int, b: Int, c: Int, d: Int, p: Int, q: Int, r: Int, s: Int) {
  require (p >= 0 and q >= 0 and r >= 0 and s >= 0) or (p <= 0 and q <= 0 and r <= 0 and s <= 0)
  require p + q == r + s and p + q != 0 and p * a + q * b == r * c + s * d

  claim overlap(a, b, c, d)
  claim if q == 0 { is_between(a, c, d) }
  claim if p == 0 { is_between(b, c, d) }
  claim if s == 0 { is_between(c, a, b) }
  claim if r == 0 { is_between(d, a, b) }
}

fn ring(points: [(Int, Int)]) -> List<Offset> {
  points.map(((east, north)) => Offset { north, east })
}

test "the area is the same from any corner, in either direction and at any distance" {
  l_shape = ring([(0, 0), (2, 0), (4, 0), (4, 1), (1, 1), (1, 3), (0, 3)])
  first = each(0..7)
  far = each(0, 500_000_000_000)
  var corners = (l_shape[first..] + l_shape[..first]).map(corner => {
    corner.plus(Offset { north: far, east: -far })
  })

  if each(false, true) { corners.reverse() }
  expect is_simple(corners) and double_area(corners) == 12
}

test "a ring that crosses, touches or doubles back on itself isn't simple" {
  expect not is_simple(ring([(0, 0), (4, 4), (4, 0), (0, 1)]))
  expect not is_simple(ring([(0, 0), (4, 0), (4, 4), (2, 0), (0, 4)]))
  expect not is_simple(ring([(0, 0), (4, 0), (2, 0), (2, 2)]))
  expect not is_simple(ring([(0, 0), (1, 1), (2, 2)]))
}

test "sides in one straight line don't meet if there's a gap between them" {
  expect is_simple(ring([(0, 0), (1, 0), (1, 1), (2, 1), (2, 0), (3, 0), (3, 2), (0, 2)]))
}

test "a bar chart's area is the sum of its bars" (heights: List<u8>) {
  var points: List<(Int, Int)> = [(heights.size, -1), (0, -1)]
  for at, height in heights { points.extend([(at, Int(height)), (at + 1, Int(height))]) }

  expect double_area(ring(points)) == 2 * heights.sum(height => Int(height) + 1)
}

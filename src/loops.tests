import ./geometry { Offset }
import ./villages { grid, with_error }

// Follows the stones through two fields, of which the western one misses by `error`.
fn misclosure_of(stones: [Stone], error: Int = 241) -> Walk? {
  lines = with_error(grid(2, 3), (1, 4), Offset { north: error })
  misclosure(List.filled_by(stones.size - 1, at => {
    (from, to) = (stones[at], stones[at + 1])
    line =
      lines.first_where(each => each.ends == reading.ends_of(from, to)) else panic("no such line")
    Leg { line, is_backward: from > to }
  }))
}

test "a loop is bad once it misses by more than its tolerance" {
  expect misclosure_of([1, 2, 5, 4, 1]) == Walk { offset: Offset { north: -241 }, allowance: 240 }
  expect misclosure_of([1, 2, 5, 4, 1], 240) is none
}

test "a way that doesn't come back, or goes out along a line and back, is no bad loop" {
  expect misclosure_of([1]) is none
  expect misclosure_of([1, 2, 5, 4], 10_000) is none
  expect misclosure_of([1, 2, 3, 2, 5, 4, 1], 10_000) is none
}

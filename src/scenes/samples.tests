// Small surveys that several files' scenes start from.
import ./client { book, send }

// Two fields, each 100 m square, that lack the line between them:
//     4 5 6
//     1 2 3
pub const outer_lines: List<Str> = [
  "1 2 100 90",
  "2 3 100 90",
  "3 6 100 0",
  "6 5 100 270",
  "5 4 100 270",
  "4 1 100 180",
]

pub fn measure_outer_lines() {
  for reading in outer_lines { expect send("asha", "LINE {reading}").starts_with("OK ") }
}

pub fn name_fields() {
  for request in ["FIELD west 1 2 5 4", "FIELD east 2 3 6 5"] {
    expect send("supervisor", request) == "OK"
  }
}

// One field, 100 m square:
//     4 3
//     1 2
pub fn measure_square() {
  expect send("asha", book(["1 2 100 90", "2 3 100 0", "3 4 100 270", "4 1 100 180"]))
    == "OK remeasure=0"
}

// STONES and CORNERS.
import server/scenarios
import ./client { book, rows_of, send, with_server }
import ./samples { measure_outer_lines, measure_square, name_fields }

with scenarios

test "a small error is spread around its loop, and a blunder moves no stone" {
  with_server(() => {
    measure_outer_lines()
    expect send("asha", "LINE 1 2 100.06 90") == "OK closed remeasure=0"
    expected = """
      OK 6
      1 0.000 0.000 origin=1
      2 0.000 100.050 origin=1
      3 0.000 200.040 origin=1
      4 100.000 0.010 origin=1
      5 100.000 100.020 origin=1
      6 100.000 200.030 origin=1
      """
    expect send("supervisor", "STONES") == expected
    expect send("bala", "LINE 2 5 110 0") == "OK suspect remeasure=1"
    expect rows_of("STONES") == expected.lines()[1..].map(row => "{row} provisional")
  })
}

test "neighbors share the adjusted coordinates of their stones" {
  with_server(() => {
    name_fields()
    measure_outer_lines()
    expect send("bala", "LINE 2 5 100.05 0") == "OK closed remeasure=0"
    expect send("asha", "CORNERS west") == """
      OK 4
      1 0.000 0.000 origin=1
      2 -0.010 100.000 origin=1
      5 100.020 100.000 origin=1
      4 100.010 0.000 origin=1
      """
    expect send("asha", "CORNERS east") == """
      OK 4
      2 -0.010 100.000 origin=1
      3 0.000 200.000 origin=1
      6 100.010 200.000 origin=1
      5 100.020 100.000 origin=1
      """
    expect send("asha", "AREAS") == "OK 2\neast closed 10002.00\nwest closed 10002.00"
  })
}

test "the corners of fields that aren't joined show their different origins" {
  with_server(() => {
    measure_square()
    expect send("asha", book(["11 12 100 90", "12 13 100 0", "13 14 100 270", "14 11 100 180"]))
      == "OK remeasure=0"
    for field in ["a 2 3 4 1", "d 11 12 13 14"] {
      expect send("supervisor", "FIELD {field}") == "OK"
    }

    expect rows_of("CORNERS d") == [
      "11 0.000 0.000 origin=11",
      "12 0.000 100.000 origin=11",
      "13 100.000 100.000 origin=11",
      "14 100.000 0.000 origin=11",
    ]
    expect send("asha", "LINE 11 13 150 45") == "OK suspect remeasure=1"
    expect rows_of("CORNERS a")[0] == "2 0.000 100.000 origin=1 provisional"
  })
}

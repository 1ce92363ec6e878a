// RENUMBER.
import random
import server/scenarios
import ./client { book, last_row_of, race, restart, rows_of, send, sign_in, with_server }
import ./samples { measure_square }

with scenarios

// Bala takes stone 5 for a new one, and calls it 50.
fn measure_with_two_numbers() {
  for field in ["a 1 2 5 4", "b 2 3 6 50"] { expect send("supervisor", "FIELD {field}") == "OK" }

  western = book(["1 2 100 90", "2 5 100 0", "5 4 100 270", "4 1 100 180"], "serial=1")
  expect send("asha", western) == "OK remeasure=0"
  expect send("bala", book(["2 3 100 90", "3 6 100 0", "6 50 100 270"], "serial=1 with=ts1"))
    == "OK remeasure=0"
}

fn lines_and_sides() -> List<Text> { rows_of("LINES") + rows_of("SIDES a") + rows_of("SIDES b") }

test "a stone's lines and fields follow it to its new number" {
  with_server(() => {
    measure_with_two_numbers()
    expect rows_of("AREAS") == ["a closed 10000.00", "b open"]

    // Two numbers for one stone become one.
    expect send("supervisor", "RENUMBER 50 5") == "OK lines=1 fields=1"
    expect rows_of("AREAS") == ["a closed 10000.00", "b closed 10000.00"]
    expect rows_of("SIDES b") == ["2 3 closed", "3 6 closed", "5 6 closed", "2 5 closed"]
    expect last_row_of("LINES") == "6 5 100.000 270.000000 bala with=ts1"
    expect send("supervisor", "RENUMBER 50 5") == "ERR missing"

    // A line stays confirmed, even if its lower stone becomes its higher one.
    expect send("bala", "LINE 3 6 100 0 serial=2 with=ts1") == "OK closed remeasure=0"
    expect send("supervisor", "RENUMBER 3 9") == "OK lines=2 fields=1"
    expect last_row_of("LINES") == "9 6 100.000 0.000000 bala with=ts1"
    expect send("asha", "LINE 2 9 110 90") == "OK suspect remeasure=3 differs=1"
    expect rows_of("REMEASURE") == [
      "2 9 asha among=3 miss=10.000 tolerance=0.245",
      "5 6 bala among=3 miss=10.000 tolerance=0.245",
      "6 9 bala among=3 miss=10.000 tolerance=0.245 confirmed",
    ]

    // The origin moves to the stone that's now the lowest.
    expect send("asha", "LINE 2 9 100 90 serial=2") == "OK closed remeasure=0 differs=1"
    expect send("supervisor", "RENUMBER 1 10") == "OK lines=2 fields=1"
    restart()
    expect rows_of("STONES")[0] == "2 0.000 0.000 origin=2"
    expect rows_of("CORNERS a") == [
      "10 0.000 -100.000 origin=2",
      "2 0.000 0.000 origin=2",
      "5 100.000 0.000 origin=2",
      "4 100.000 -100.000 origin=2",
    ]

    // A loop that it closes may be a bad one.
    expect send("asha", book(["6 7 100 90", "7 8 150 225"])) == "OK remeasure=0"
    expect send("supervisor", "RENUMBER 8 9") == "OK lines=1 fields=0"
    expect rows_of("REMEASURE") == [
      "6 7 asha among=2 miss=6.066 tolerance=0.205",
      "7 9 asha among=2 miss=6.066 tolerance=0.205",
    ]

    // An old number is free for another stone.
    expect send("asha", "LINE 50 51 10 0") == "OK open remeasure=2"
    expect last_row_of("STONES") == "51 10.000 0.000 origin=50 provisional"

    // A stone needn't have a line.
    expect send("supervisor", "FIELD c 20 21 22") == "OK"
    expect send("supervisor", "RENUMBER 20 999999999") == "OK lines=0 fields=1"
    expect rows_of("SIDES c")
      == ["21 999999999 unmeasured", "21 22 unmeasured", "22 999999999 unmeasured"]

    // No refusal changes anything.
    before = lines_and_sides()
    expect send("supervisor", "RENUMBER 2") == "ERR args"
    for number in [2, 0, 1_000_000_000] {
      expect send("supervisor", "RENUMBER 2 {number}") == "ERR stone"
    }

    expect send("supervisor", "RENUMBER 77 78") == "ERR missing"
    for numbers in ["2 30", "77 78"] { expect send("asha", "RENUMBER {numbers}") == "ERR denied" }

    expect send("asha", "RENUMBER x 30") == "ERR stone"
    expect lines_and_sides() == before
  })
}

test "a line's previous reading is shown under today's numbers, even after a restart" {
  with_server(() => {
    expect send("asha", book(["2 3 102 0", "3 4 102 270"], "with=ts1")) == "OK remeasure=0"
    expect send("bala", book(["2 3 90 0", "2 3 100 0", "3 4 100 270"], "with=ts2"))
      == "OK remeasure=0 differs=2"

    // Its figures stay as they were sent, whatever its instrument's correction is.
    expect send("supervisor", "CORRECT ts1 0 1.01") == "OK"
    expect send("supervisor", "RENUMBER 3 30") == "OK lines=2 fields=0"
    restart()
    expect rows_of("LINES") == [
      "2 30 100.000 0.000000 bala with=ts2 was=2,30,90.000,0.000000,ts2",
      "30 4 100.000 270.000000 bala with=ts2 was=30,4,102.000,270.000000,ts1",
    ]
  })
}

// ## Clashes

test "two numbers that clash become one only once the supervisor has dropped what's in the way" {
  with_server(() => {
    measure_with_two_numbers()
    (obstacle, dropped, of_50, of_5) = each(
      ("LINE 2 50 100 0", "LINE 2 50", "line=2,50", "line=2,5"),
      ("LINE 5 6 100 90", "LINE 5 6", "line=6,50", "line=5,6"),
      ("LINE 5 50 0.001 0", "LINE 5 50", "line=5,50", "line=5,50"),
      ("FIELD c 5 1 50 3", "FIELD c", "field=c", "field=c"),
    )
    expect send("supervisor", obstacle).starts_with("OK")
    before = lines_and_sides()
    expect send("asha", "RENUMBER 50 5") == "ERR denied"
    expect send("supervisor", "RENUMBER 50 5") == "ERR clash {of_50}"
    expect send("supervisor", "RENUMBER 5 50") == "ERR clash {of_5}"
    expect lines_and_sides() == before
    expect send("supervisor", "DROP {dropped}") == "OK"
    expect send("supervisor", "RENUMBER 50 5") == "OK lines=1 fields=1"
    expect rows_of("AREAS") == ["a closed 10000.00", "b closed 10000.00"]
  })
}

test "a clash names the line that would be lost, or else the field that has both numbers" {
  with_server(() => {
    measure_square()
    for field in ["a 2 3 4 1", "f 1 11 20", "e 11 1 21"] {
      expect send("supervisor", "FIELD {field}") == "OK"
    }

    expect send("supervisor", "RENUMBER 1 3") == "ERR clash line=1,2"
    expect send("supervisor", "RENUMBER 3 1") == "ERR clash line=2,3"
    expect send("supervisor", "RENUMBER 4 3") == "ERR clash line=3,4"
    expect send("supervisor", "RENUMBER 11 1") == "ERR clash field=e"
  })
}

// Makes up lines and fields on these stones, and returns the fields' corners.
fn make_up_survey(edit rng: random.Rng, take stones: List<Int>) -> Map<Text, List<Int>> {
  for _ in 0..8 {
    rng.shuffle(edit stones)
    expect send("asha", "LINE {stones[0]} {stones[1]} 100 0").starts_with("OK ")
  }

  var fields = Map<Text, List<Int>>()
  for name in ["b", "9", "B", "10", "a"] {
    rng.shuffle(edit stones)
    expect send("supervisor", "FIELD {name} {stones[0]} {stones[1]} {stones[2]}") == "OK"
    fields[name] = copy stones[..3]
  }

  fields
}

test "a clash names the first line of LINES that's in the way, or else field of AREAS" (seed: Int) {
  with_server(() => {
    var rng = random.new(seed)
    stones: List<Int> = [1, 2, 9, 10, 11, 256, 999_999_999]
    fields = make_up_survey(edit rng, stones)
    lines = rows_of("LINES").map(row => row.words().filter_map(word => word.to_int())[..2].sorted())
    names: List<Text> = rows_of("AREAS").map(row => "{row.cut(' ').0}")
    for stone in stones {
      for wanted in stones.filter(other => other != stone) {
        line = lines.first_where(ends => {
          other = ends.sum() - stone
          ends.has(stone) and (other == wanted or lines.has([other, wanted].sorted()))
        })

        field = names.first_where(name => {
          fields.get(name) is some(corners) and corners.has(stone) and corners.has(wanted)
        })

        request = "RENUMBER {stone} {wanted}"
        if line is some(ends) {
          expect send("supervisor", request) == "ERR clash line={ends[0]},{ends[1]}"
        } else if field is some(name) {
          expect send("supervisor", request) == "ERR clash field={name}"
        }
      }
    }
  })
}

// ## Failures and races

test "whatever fails, a renumbering is saved whole or not at all, and an acknowledged one is kept" {
  with_server(() => {
    measure_with_two_numbers()
    expect send("supervisor", "RENUMBER 2 20") == "OK lines=3 fields=2"
    whole = lines_and_sides()
    expect send("supervisor", "RENUMBER 20 2") == "OK lines=3 fields=2"
    untouched = lines_and_sides()
    reply = simulate(() => send("supervisor", "RENUMBER 2 20"))

    restart()
    saved = lines_and_sides()
    expect saved == whole or (saved == untouched and not reply.starts_with("OK"))
    expect send("supervisor", "RENUMBER 2 20")
      == if saved == whole { "ERR missing" } else { "OK lines=3 fields=2" }
  })
}

test "no reply that races with a renumbering shows part of it" {
  with_server(() => {
    measure_with_two_numbers()
    query = each("LINES", "AREAS", "CORNERS a")
    before = send("asha", query)
    sign_in("second", "supervisor")
    replies = race([("supervisor", "RENUMBER 2 20"), ("second", "RENUMBER 2 30"), ("asha", query)])
    expect replies[..2].sorted() == ["ERR missing", "OK lines=3 fields=2"]
    expect replies[2] == before or replies[2] == send("asha", query)
  })
}

test "a line that races with a renumbering is never lost, and takes no other line with it" {
  with_server(() => {
    measure_with_two_numbers()
    replies = race([("supervisor", "RENUMBER 50 5"), ("bala", "LINE 2 50 99 0 serial=2")])
    expect replies[0] is "OK lines=1 fields=1" | "ERR clash line=2,50"
      and replies[1].starts_with("OK ")
    rows = rows_of("LINES")
    expect rows.has("2 5 100.000 0.000000 asha") and rows.has("2 50 99.000 0.000000 bala")
  })
}

test "a line that's renumbered before it's tested is reported missing, but is kept" {
  with_server(() => {
    replies = race([("supervisor", "RENUMBER 50 5"), ("bala", "LINE 2 50 99 0 serial=1")])
    was_moved = replies[0] == "OK lines=1 fields=0"
    expect was_moved or replies[0] == "ERR missing"
    expect replies[1] == "OK open remeasure=0" or (was_moved and replies[1] == "ERR missing")
    expect rows_of("LINES") == ["2 {if was_moved { 5 } else { 50 }} 99.000 0.000000 bala"]
    expect send("bala", "LINE 2 50 99 0 serial=1") == "ERR serial last=1"
  })
}

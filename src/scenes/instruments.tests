// The instrument that a reading names, and INSTRUMENTS, SUGGEST and CORRECT.
import server/scenarios
import ./client { book, race, restart, rows_of, send, sign_in, with_server }
import ./samples { measure_outer_lines, measure_square, name_fields }

with scenarios

test "a line shows its instrument only if that isn't named after its crew" {
  with_server(() => {
    expect send("asha", book(["1 2 100 90", "2 3 100 90"], "with=tape")) == "OK remeasure=0"
    for request in ["3 4 9 0 with=tape serial=1", "4 5 9 0 with=bala", "5 6 9 0 with=asha"] {
      expect send("bala", "LINE {request}") == "OK open remeasure=0"
    }

    restart()
    expect rows_of("LINES") == [
      "1 2 100.000 90.000000 asha with=tape",
      "2 3 100.000 90.000000 asha with=tape",
      "3 4 9.000 0.000000 bala with=tape",
      "4 5 9.000 0.000000 bala",
      "5 6 9.000 0.000000 bala with=asha",
    ]
  })
}

// The middle line is 10% short and a degree off, so it's listed unless "tape" has this correction.
const mend_tape = "CORRECT tape -1 1.1"

fn measure_with_bad_tape() {
  name_fields()
  measure_outer_lines()
  expect send("bala", "LINE 2 5 90.909 1 with=tape") == "OK suspect remeasure=1"
}

test "a correction leaves the readings alone, and no trace once it's removed" {
  with_server(() => {
    measure_with_bad_tape()
    queries: List<Str> = [
      "LINES", "REMEASURE", "STONES", "AREAS", "SIDES west", "CORNERS west", "INSTRUMENTS",
    ]
    before = queries.map(query => send("asha", query))
    expect send("supervisor", mend_tape) == "OK"
    expect rows_of("AREAS") == ["east closed 10000.00", "west closed 10000.00"]
    expect send("asha", "LINES") == before[0]

    // A retry is still told by the figures that were sent.
    expect send("bala", "LINE 2 5 90.909 1 with=tape") == "OK closed remeasure=0"
    expect send("supervisor", "CORRECT tape -0.0 1.000") == "OK"
    restart()
    expect queries.map(query => send("asha", query)) == before
  })
}

test "whatever fails, an acknowledged correction is kept, and none is half saved" {
  with_server(() => {
    measure_with_bad_tape()
    uncorrected = send("asha", "REMEASURE")
    reply = simulate(() => send("supervisor", mend_tape))

    restart()
    list = send("asha", "REMEASURE")
    expect list == "OK 0" or (list == uncorrected and reply != "OK")
  })
}

test "a reply that races with corrections shows those of one moment" {
  with_server(() => {
    measure_with_bad_tape()
    orders: List<Str> = [mend_tape, "CORRECT tape 0 1"]
    moments = orders.map(order => {
      expect send("supervisor", order) == "OK"
      send("asha", "STONES")
    })

    sign_in("second", "supervisor")
    replies = race([
      ("supervisor", orders[0]),
      ("second", orders[1]),
      ("asha", "STONES"),
      ("bala", "STONES"),
    ])
    expect replies[0] == "OK" and replies[1] == "OK" and moments[0] != moments[1]
    expect moments.has(replies[2]) and moments.has(replies[3])
  })
}

test "an instrument has a row while it has a correction, or some line's latest reading" {
  with_server(() => {
    measure_with_bad_tape()
    expect rows_of("INSTRUMENTS") == [
      "asha lines=6 listed=0 turn=0.000000 scale=1.000000",
      "tape lines=1 listed=1 turn=0.000000 scale=1.000000",
    ]

    expect send("asha", "LINE 2 5 100 0") == "OK closed remeasure=0 differs=1"
    expect rows_of("INSTRUMENTS") == ["asha lines=7 listed=0 turn=0.000000 scale=1.000000"]
    expect send("supervisor", "CORRECT tape -0 0.9") == "OK"
    expect rows_of("INSTRUMENTS")[1] == "tape lines=0 listed=0 turn=0.000000 scale=0.900000"
    expect send("supervisor", "CORRECT tape 0 1") == "OK"
    expect rows_of("INSTRUMENTS").size == 1
    expect send("asha", "INSTRUMENTS tape") == "ERR args"
  })
}

test "a misspelled instrument is accepted, and corrects nothing" {
  with_server(() => {
    measure_square()
    expect send("supervisor", "FIELD a 1 2 3 4") == "OK"
    before = ["AREAS", "STONES"].map(rows_of)
    for turn in [1, 2] { expect send("supervisor", "CORRECT Asha {turn} 1") == "OK" }

    expect rows_of("INSTRUMENTS") == [
      "Asha lines=0 listed=0 turn=2.000000 scale=1.000000",
      "asha lines=4 listed=0 turn=0.000000 scale=1.000000",
    ]
    expect ["AREAS", "STONES"].map(rows_of) == before
  })
}

test "instruments are in the same order as fields" {
  with_server(() => {
    for at, name in ["b", "फीता", "a/1", "10", "ab", "B", "9", "a", "é"] {
      expect send("supervisor", "FIELD {name} 1 2 3") == "OK"
      request = if at % 2 == 0 { "CORRECT {name} 1 1" } else { "LINE 1 {at + 1} 9 0 with={name}" }
      expect send("supervisor", request).starts_with("OK")
    }

    expect rows_of("INSTRUMENTS").map(row => "{row.cut(' ').0} open") == rows_of("AREAS")
  })
}

test "a correction can come before its readings, and take a line past 10,000 m" {
  with_server(() => {
    expect send("supervisor", "CORRECT tape 90 1.1") == "OK"
    expect rows_of("INSTRUMENTS") == ["tape lines=0 listed=0 turn=90.000000 scale=1.100000"]
    expect send("asha", book(["1 2 10000 270", "2 3 0.015 0"], "serial=1 with=tape"))
      == "OK remeasure=0"
    expect rows_of("STONES")
      == ["1 0.000 0.000 origin=1", "2 11000.000 0.000 origin=1", "3 11000.000 0.017 origin=1"]
  })
}

// Three fields in a row. Bala's instrument makes their northern sides 2.4% long and a degree off:
//     5 6 7 8
//     1 2 3 4
test "an instrument's error is found, corrected and put back" {
  with_server(() => {
    for field in ["a 1 2 6 5", "b 2 3 7 6", "c 3 4 8 7"] {
      expect send("supervisor", "FIELD {field}") == "OK"
    }

    southern: List<Str> = ["1 2 100 90", "2 3 100 90", "3 4 100 90"]
    expect send("asha", book(southern + ["1 5 100 0", "2 6 100 0", "3 7 100 0", "4 8 100 0"]))
      == "OK remeasure=0"
    expect send("bala", book(["5 6 102.4 91", "7 6 102.4 271"], "serial=1")) == "OK remeasure=4"
    expect send("bala", "SUGGEST bala") == "ERR unclear"

    // With a third field, either instrument can be fitted to the other.
    expect send("bala", "LINE 7 8 102.4 91 serial=2") == "OK suspect remeasure=8"
    for_bala = "OK turn=-0.999933 scale=0.976566 fields=3 remeasure=0"
    expect send("bala", "SUGGEST bala") == for_bala
    expect send("bala", "SUGGEST asha") == "OK turn=0.999933 scale=1.023996 fields=3 remeasure=0"
    expect rows_of("INSTRUMENTS") == [
      "asha lines=7 listed=6 turn=0.000000 scale=1.000000",
      "bala lines=3 listed=2 turn=0.000000 scale=1.000000",
    ]

    // A correction that's sent twice applies once.
    for _ in 0..2 {
      expect send("supervisor", "CORRECT bala -1 0.976563") == "OK"
    }

    expect send("asha", "REMEASURE") == "OK 0"
    areas = "OK 3\na closed 10000.00\nb closed 10000.00\nc closed 10000.00"
    expect send("asha", "AREAS") == areas
    expect send("asha", "LINES").lines().has("7 6 102.400 271.000000 bala")
    expect send("asha", "SUGGEST bala") == for_bala
    expect send("asha", "SUGGEST asha") == "OK turn=0.000000 scale=1.000000 fields=3 remeasure=0"

    // It outlasts a restart, and doesn't apply to the crew's other instrument.
    restart()
    expect send("asha", "AREAS") == areas
    expect send("bala", "LINE 5 6 100 90 with=ts2 serial=3") == "OK closed remeasure=0"
    expect send("asha", "LINES").lines().has("5 6 100.000 90.000000 bala with=ts2")
    expect rows_of("INSTRUMENTS") == [
      "asha lines=7 listed=0 turn=0.000000 scale=1.000000",
      "bala lines=2 listed=0 turn=-1.000000 scale=0.976563",
      "ts2 lines=1 listed=0 turn=0.000000 scale=1.000000",
    ]

    // That line's two readings agree once they're corrected.
    expect send("asha", "LINE 1 5 110 0") == "OK suspect remeasure=3 differs=1"
    expect rows_of("REMEASURE")[2] == "5 6 bala among=3 miss=10.000 tolerance=0.245 confirmed"
    expect send("asha", "LINE 1 5 100 0") == "OK closed remeasure=0 differs=1"

    // Removing the correction brings the error back.
    expect send("supervisor", "CORRECT bala 0 1") == "OK"
    expect rows_of("REMEASURE") == [
      "2 3 asha among=3 miss=2.384 tolerance=0.241",
      "3 7 asha among=3 miss=2.384 tolerance=0.241",
      "6 7 bala among=3 miss=2.384 tolerance=0.241",
    ]
    expect rows_of("AREAS") == ["a closed 10000.00 provisional", "b open", "c open"]

    // No refusal changes anything.
    queries: List<Str> = ["LINES", "REMEASURE", "AREAS", "INSTRUMENTS"]
    before = queries.map(rows_of)
    expect send("asha", "CORRECT bala -1 1") == "ERR denied"
    expect send("bala", "CORRECT asha 91 1") == "ERR turn"  // A malformed order is reported first.
    expect send("asha", "LINE 1 2 100 90 with=") == "ERR args"
    expect send("supervisor", "CORRECT bala 90.000001 1") == "ERR turn"
    expect send("supervisor", "CORRECT bala 0 0.899999") == "ERR scale"
    expect send("supervisor", "CORRECT bala 1") == "ERR args"
    expect send("asha", "SUGGEST nobody") == "ERR unclear"
    expect queries.map(rows_of) == before
  })
}

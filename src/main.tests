// These tests run the real main on a simulated network, disk and clock.
import random
import server/scenarios {
  checkpoint, close, power_loss, send_sigterm, set_disk_fault, start, write_bytes,
}
import ./scenes/client { arguments, book, race, rows_of, send, sign_in, with_server }
import ./scenes/samples { measure_outer_lines, measure_square, name_fields, outer_lines }

with scenarios

test "a crew is told when its line closes a loop, and when the loop is bad" {
  with_server(() => {
    for reading in outer_lines[..5] {
      expect send("asha", "LINE {reading}") == "OK open remeasure=0"
    }

    expect send("asha", "LINE 4 1 100.3 180") == "OK closed remeasure=0"
    expect send("bala", "LINE 2 5 110 0") == "OK suspect remeasure=1"

    // The extra 0.3 m passed in the long loop, but is too much for the western field alone.
    expect send("bala", "LINE 2 5 100 0") == "OK suspect remeasure=4 differs=1"
    expect send("asha", "LINE 4 1 100.1 180") == "OK closed remeasure=0 differs=1"
    expect send("supervisor", "REMEASURE") == "OK 0"
  })
}

test "the list names the line, its crew and how badly its loop missed" {
  with_server(() => {
    expect send("bala", "LINE 2 5 110 0") == "OK open remeasure=0"
    measure_outer_lines()
    expect send("supervisor", "REMEASURE") == "OK 1\n2 5 bala among=1 miss=10.000 tolerance=0.245"
  })
}

test "if the blamed line is confirmed, the search widens to its loop" {
  with_server(() => {
    // These two blunders cancel out around the edge, so they look like one in the middle.
    measure_outer_lines()
    for reading in ["1 4 110 0", "3 6 110 0"] { _ = send("asha", "LINE {reading}") }

    expect send("asha", "LINE 2 5 100 0") == "OK suspect remeasure=1"
    expect send("asha", "LINE 2 5 100 0") == "OK suspect remeasure=1"  // This is only a retry.
    expect send("bala", "LINE 5 2 100.01 180") == "OK suspect remeasure=4"

    list = send("supervisor", "REMEASURE").lines()
    expect list.has("1 4 asha among=4 miss=9.990 tolerance=0.245")
    expect list.has("2 5 bala among=4 miss=9.990 tolerance=0.245 confirmed")
  })
}

test "a lone crew that gets the very same figures can confirm them from the other end" {
  with_server(() => {
    expect send("asha", book(outer_lines + ["1 4 110 0", "3 6 110 0", "2 5 100 0"]))
      == "OK remeasure=1 differs=2"

    scenarios.wait(30m)
    expect send("asha", "LINE 2 5 100 0") == "OK suspect remeasure=1"
    expect send("asha", "LINE 5 2 100 180") == "OK suspect remeasure=4"
  })
}

test "an unnumbered retry that comes after another crew's reading replaces it" {
  with_server(() => {
    expect send("asha", "LINE 1 2 110 90") == "OK open remeasure=0"
    for (crew, metres) in [("bala", 100), ("asha", 110)] {
      expect send(crew, "LINE 1 2 {metres} 90") == "OK open remeasure=0 differs=1"
    }

    expect rows_of("LINES") == ["1 2 110.000 90.000000 asha was=1,2,100.000,90.000000,bala"]
  })
}

test "a small error is spread around its loop, and a blunder moves no stone" {
  with_server(() => {
    measure_outer_lines()
    expect send("asha", "LINE 1 2 100.06 90") == "OK closed remeasure=0"
    expected = """
      OK 6
      1 0.000 0.000 origin=1
      2 0.000 100.050 origin=1
      3 0.000 200.040 origin=1
      4 100.000 0.010 origin=1
      5 100.000 100.020 origin=1
      6 100.000 200.030 origin=1
      """
    expect send("supervisor", "STONES") == expected
    expect send("bala", "LINE 2 5 110 0") == "OK suspect remeasure=1"
    expect rows_of("STONES") == expected.lines()[1..].map(row => "{row} provisional")
  })
}

test "fields get their areas only when the line between them is measured well" {
  with_server(() => {
    name_fields()
    measure_outer_lines()
    for (reading, standing) in [("1 2 100 90", "unmeasured"), ("2 5 110 0", "suspect")] {
      _ = send("bala", "LINE {reading}")
      expect send("supervisor", "AREAS") == "OK 2\neast open\nwest open"
      expect send("asha", "SIDES west")
        == "OK 4\n1 2 closed\n2 5 {standing}\n4 5 closed\n1 4 closed"
      expect send("asha", "CORNERS west") == "ERR open"
    }

    expect send("bala", "LINE 2 5 100 0") == "OK closed remeasure=0 differs=1"
    expect send("supervisor", "AREAS") == "OK 2\neast closed 10000.00\nwest closed 10000.00"

    // A bad reading takes the areas away again.
    expect send("bala", "LINE 2 5 100 3") == "OK suspect remeasure=1 differs=1"
    expect send("supervisor", "AREAS") == "OK 2\neast open\nwest open"
  })
}

test "neighbors share the adjusted coordinates of their stones" {
  with_server(() => {
    name_fields()
    measure_outer_lines()
    expect send("bala", "LINE 2 5 100.05 0") == "OK closed remeasure=0"
    expect send("asha", "CORNERS west") == """
      OK 4
      1 0.000 0.000 origin=1
      2 -0.010 100.000 origin=1
      5 100.020 100.000 origin=1
      4 100.010 0.000 origin=1
      """
    expect send("asha", "CORNERS east") == """
      OK 4
      2 -0.010 100.000 origin=1
      3 0.000 200.000 origin=1
      6 100.010 200.000 origin=1
      5 100.020 100.000 origin=1
      """
    expect send("asha", "AREAS") == "OK 2\neast closed 10002.00\nwest closed 10002.00"
  })
}

test "a field whose stones are out of order has corners, but no area" {
  with_server(() => {
    expect send("asha", book(outer_lines + ["1 5 141.421 45", "2 4 141.421 315"]))
      == "OK remeasure=0"
    expect send("supervisor", "FIELD twisted 1 2 4 5") == "OK"
    expect send("asha", "AREAS") == "OK 1\ntwisted crossed"
    expect send("asha", "CORNERS twisted").starts_with("OK 4\n")

    // Even a bad loop that isn't joined to the field puts that in doubt.
    expect send("bala", book(["7 8 10 0", "8 9 10 0", "9 7 10 0"])) == "OK remeasure=3"
    expect send("asha", "AREAS") == "OK 1\ntwisted crossed provisional"
  })
}

test "an area that hides two blunders is marked provisional" {
  var readings = List<Text>()
  for stone in 1..=28 {
    metres = if stone == 1 or stone == 9 { 110 } else { 100 }
    if stone % 7 != 0 { readings.push("{stone} {stone + 1} {metres} 90") }
    if stone % 2 == 1 and stone <= 21 { readings.push("{stone} {stone + 7} 100 0") }
  }

  with_server(() => {
    expect send("asha", book(readings)) == "OK remeasure=1"
    expect send("supervisor", "FIELD a 1 2 3 10 9 8") == "OK"
    expect send("supervisor", "REMEASURE").starts_with("OK 1\n9 16 ")

    // The field really has 20,000 square metres.
    expect send("supervisor", "AREAS") == "OK 1\na closed 21000.00 provisional"
  })
}

test "only the supervisor names fields" {
  with_server(() => {
    expect send("asha", "FIELD mine 1 2 3") == "ERR denied"
    expect send("asha", "AREAS") == "OK 0"
    expect send("asha", "{each("SIDES", "CORNERS")} mine") == "ERR missing"
  })
}

test "the supervisor can drop a line to a misread stone" {
  with_server(() => {
    measure_outer_lines()
    expect send("bala", "LINE 2 6 100 0") == "OK suspect remeasure=1"
    expect send("bala", "DROP LINE 6 2") == "ERR denied"
    expect send("supervisor", "DROP LINE 6 2") == "OK"
    expect send("supervisor", "DROP LINE 6 2") == "ERR missing"
    expect send("supervisor", "REMEASURE") == "OK 0"
  })
}

test "dropping a side opens its field, and dropping a field leaves its lines" {
  with_server(() => {
    name_fields()
    measure_outer_lines()
    expect send("bala", "LINE 2 5 100 0") == "OK closed remeasure=0"
    expect send("supervisor", "DROP LINE 1 2") == "OK"
    expect send("supervisor", "AREAS") == "OK 2\neast closed 10000.00\nwest open"
    expect send("bala", "DROP FIELD east") == "ERR denied"
    expect send("supervisor", "DROP FIELD east") == "OK"
    expect send("supervisor", "DROP FIELD east") == "ERR missing"
    expect send("supervisor", "AREAS") == "OK 1\nwest open"
    expect send("supervisor", "LINES").starts_with("OK 6\n")
  })
}

test "a field book is tested as a whole" {
  with_server(() => {
    expect send("asha", book(outer_lines + ["2 5 110 0"])) == "OK remeasure=1"
    expect send("asha", "LINES").starts_with("OK 7\n")
    expect send("asha", "BOOK 1001") == "ERR args"
  })
}

test "a book with a bad row, or one that's cut off, saves nothing" {
  with_server(() => {
    expect send("asha", book(["1 2 9 0", "2 3 9 400", "3 3 9 0", "3 4 9 0"])) == "ERR bearing row=2"
    _ = write_bytes("bala", "BOOK 2\n1 2 100 90\n2 3 100 9", 1s)
    close("bala")
    expect send("asha", "LINES") == "OK 0"
  })
}

// This runs many times, with a crash, a power loss or a bad disk at each write in turn.
test "whatever fails, a book is saved whole or not at all, and an acknowledged one is kept" {
  with_server(() => {
    reply = simulate(() => send("asha", book(outer_lines)))

    sign_in("later", "bala")
    listing = send("later", "LINES")
    expect listing.starts_with("OK 6\n") or (listing == "OK 0" and not reply.starts_with("OK"))
  })
}

test "crews that send at once lose no line, and the list doesn't depend on who was first" {
  with_server(() => {
    readings = outer_lines + ["2 5 110 0"]
    for i in 0..readings.size { sign_in("crew-{i}", "asha") }

    replies = race(List.filled_by(readings.size, i => ("crew-{i}", "LINE {readings[i]}")))
    expect replies.all(reply => reply.starts_with("OK "))
    expect send("supervisor", "LINES").starts_with("OK 7\n")
    expect send("supervisor", "REMEASURE") == "OK 1\n2 5 asha among=1 miss=10.000 tolerance=0.245"
  })
}

test "the ratio sets the tolerance" {
  scenarios.run(main, settings: arguments + ["--ratio", "10000"], () => {
    sign_in("asha", "asha")
    measure_outer_lines()
    expect send("asha", "LINE 1 2 100.12 90") == "OK closed remeasure=0 differs=1"
    expect send("asha", "LINE 1 2 100.121 90") == "OK suspect remeasure=6"
  })
}

test "a new reading replaces the last one of its line, from either end" {
  with_server(() => {
    expect send("asha", "LINE 2 3 50 0") == "OK open remeasure=0"
    expect send("asha", "LINE 1 2 110 90") == "OK open remeasure=0"
    expect send("bala", "LINE 2 1 100 270:30:00") == "OK open remeasure=0 differs=1"
    expect send("bala", "LINE 2 1 0 0") == "ERR distance"
    expect rows_of("LINES")
      == ["2 1 100.000 270.500000 bala was=1,2,110.000,90.000000,asha", "2 3 50.000 0.000000 asha"]
  })
}

test "an acknowledged line survives a power failure" {
  with_server(() => {
    expect send("asha", "LINE 1 2 100 90") == "OK open remeasure=0"
    power_loss()
    start([])
    sign_in("later", "bala")
    expect send("later", "LINES") == "OK 1\n1 2 100.000 90.000000 asha"
  })
}

test "a line that can't be saved isn't acknowledged or shown" {
  with_server(() => {
    set_disk_fault(:full)
    expect send("asha", "LINE 1 2 100 90") == "ERR down"
    expect send("bala", "LINES") == "OK 0"
  })
}

test "a reply doesn't wait for the requests that were sent after its own" {
  with_server(() => {
    set_disk_fault(:slow(2s))
    requests = outer_lines.map(reading => "LINE {reading}\n").join("")
    expect write_bytes("asha", requests, 5s).bytes() == "OK open remeasure=0\n"
  })
}

test "what isn't a command closes the connection, and the lines after it aren't run" {
  with_server(() => {
    reply = write_bytes("asha", "EHLO\nLINE 1 2 100 90\n", 1s)
    expect reply.bytes() == "ERR unknown\n" and reply.is_closed()
    expect send("bala", "LINES") == "OK 0"
    expect send("bala", "9".repeat(5_000)) == "ERR long"
  })
}

test "a shutdown doesn't wait for an idle crew" {
  with_server(() => {
    expect send("asha", "LINES") == "OK 0"
    since = checkpoint()
    send_sigterm()
    expect since.exit_codes() == [0]
    expect checkpoint().at - since.at < 1000
  })
}

test "a stranger can neither write nor read" {
  with_server(() => {
    first = each("HELLO a-wrong-token-of-asha", "HELLO", "LINES", "LINE 1 2 100 90")
    reply = write_bytes("stranger", "{first}\nLINE 1 2 100 90\n", 1s)
    expect reply.bytes() == "ERR token\n" and reply.is_closed()
    expect send("asha", "LINES") == "OK 0"
  })
}

test "the server doesn't start with a name that would break up a reply" {
  with_server(() => {
    send_sigterm()
    since = checkpoint()
    start([`TOKENS={"the-token-of-crew-one": "crew one"}`])
    expect since.exit_codes() == [2]
  })
}

// ## Replies that say what went wrong

test "a reading that differs from the one that it replaces is reported, and both are shown" {
  with_server(() => {
    expect send("asha", "LINE 1 2 100 90 serial=1") == "OK open remeasure=0"
    expect send("bala", "LINE 2 1 130 270 serial=1") == "OK open remeasure=0 differs=1"
    expect rows_of("LINES") == ["2 1 130.000 270.000000 bala was=1,2,100.000,90.000000,asha"]
    expect rows_of("STONES") == ["1 0.000 0.000 origin=1", "2 0.000 130.000 origin=1"]

    // A retry is told again. Readings of about 100 m agree if they're within 120 mm.
    for (crew, metres) in [("asha", "100.241"), ("asha", "100.241"), ("bala", "100.120")] {
      expect send(crew, "LINE 1 2 {metres} 90") == "OK open remeasure=0 differs=1"
    }

    expect send("asha", "LINE 1 2 100 90") == "OK open remeasure=0"
    expect rows_of("LINES") == ["1 2 100.000 90.000000 asha"]
  })
}

test "a book counts each of its own lines that differ once, under the corrections of the moment" {
  with_server(() => {
    expect send("asha", book(["7 8 100 0", "7 8 110 0"])) == "OK remeasure=0 differs=1"
    expect send("asha", book(["2 3 102 0", "3 4 102 270"], "with=ts1")) == "OK remeasure=0"
    for _ in 0..2 {
      expect send("bala", book(["2 3 90 0", "2 3 100 0", "3 4 100 270", "4 1 100 180"], "with=ts2"))
        == "OK remeasure=0 differs=2"
    }

    rows = rows_of("LINES")
    expect rows[1..3] == [
      "2 3 100.000 0.000000 bala with=ts2 was=2,3,90.000,0.000000,ts2",
      "3 4 100.000 270.000000 bala with=ts2 was=3,4,102.000,270.000000,ts1",
    ]
    expect send("supervisor", "CORRECT ts1 0 0.980392") == "OK"
    expect rows_of("LINES")[1..3] == [rows[1], "3 4 100.000 270.000000 bala with=ts2"]
    expect send("supervisor", "CORRECT ts1 0 1.01") == "OK"
    expect rows_of("LINES") == rows
  })
}

test "a turn can make the very same figures differ" {
  with_server(() => {
    expect send("asha", "LINE 1 2 100 90") == "OK open remeasure=0"
    expect send("bala", "LINE 1 2 100 90") == "OK open remeasure=0"
    expect send("supervisor", "CORRECT {each("asha", "bala")} 1 1") == "OK"
    expect rows_of("LINES") == ["1 2 100.000 90.000000 bala was=1,2,100.000,90.000000,asha"]
    expect send("bala", "LINE 1 2 100 90") == "OK open remeasure=0 differs=1"
  })
}

test "of two crews that disagree at the same time, the later is always told" {
  with_server(() => {
    replies = race([("asha", "LINE 1 2 100 90"), ("bala", "LINE 1 2 130 90")])
    later = rows_of("LINES")[0]
    if later == "1 2 100.000 90.000000 asha was=1,2,130.000,90.000000,bala" {
      expect replies[0] == "OK open remeasure=0 differs=1"
    } else {
      expect later == "1 2 130.000 90.000000 bala was=1,2,100.000,90.000000,asha"
      expect replies[1] == "OK open remeasure=0 differs=1"
    }
  })
}

test "a field that's named again tells the corners that it had" {
  with_server(() => {
    expect send("supervisor", "FIELD a 1 2 3") == "OK"
    expect send("supervisor", "FIELD a 1 2 3 4") == "OK was=1,2,3"
    expect send("supervisor", "FIELD a 1 2 3 4") == "OK"
    expect send("supervisor", "FIELD a 2 3 4 1") == "OK was=1,2,3,4"
    expect rows_of("SIDES a")[0] == "2 3 unmeasured"
  })
}

test "when two fields race for one name, just the later is told the other's corners" {
  with_server(() => {
    sign_in("second", "supervisor")
    replies = race([("supervisor", "FIELD a 1 2 3"), ("second", "FIELD a 4 5 6")])
    expect if rows_of("SIDES a")[0] == "4 5 unmeasured" {
      replies == ["OK", "OK was=1,2,3"]
    } else {
      replies == ["OK was=4,5,6", "OK"]
    }
  })
}

test "closed fields that have the same sides are marked as duplicates" {
  with_server(() => {
    measure_square()
    for field in ["a 1 2 3 4", "b 4 3 2 1", "c 1 2 4 3"] {
      expect send("supervisor", "FIELD {field}") == "OK"
    }

    expect rows_of("AREAS")
      == ["a closed 10000.00 duplicate", "b closed 10000.00 duplicate", "c open"]

    expect send("bala", book(["7 8 10 0", "8 9 10 0", "9 7 10 0"])) == "OK remeasure=3"
    expect rows_of("AREAS")[0] == "a closed 10000.00 duplicate provisional"
    expect send("supervisor", "DROP FIELD b") == "OK"
    expect rows_of("AREAS")[0] == "a closed 10000.00 provisional"
  })
}

// Northings and eastings in metres. The fourth stone is inside the first three, so the same stones
// can enclose different land.
const five_places: List<(F64, F64)> = [(0, 0), (0, 100), (100, 0), (20, 30), (110, 120)]

// Every two of those stones get a line, except the last two.
fn measure_five_stones() {
  var rows = List<Text>()
  for from in 0..3 {
    for to in from + 1..5 {
      north = five_places[to].0 - five_places[from].0
      east = five_places[to].1 - five_places[from].1
      bearing = (east.atan2(north).to_degrees() + 360.0) % 360.0
      rows.push("{from + 1} {to + 1} {north.hypot(east).to_fixed(3)} {bearing.to_fixed(6)}")
    }
  }

  expect send("asha", book(rows)) == "OK remeasure=0"
}

fn set_of_sides(ring: [Int]) -> Set<(Int, Int)> {
  Set.of(List.filled_by(ring.size, at => {
    next = ring[(at + 1) % ring.size]
    (min(ring[at], next), max(ring[at], next))
  }))
}

test "a field is a duplicate exactly if it's closed and another has its set of sides" (seed: Int) {
  with_server(() => {
    measure_five_stones()
    var rng = random.new(seed), rings = List<List<Int>>()
    for number in 10..50 {
      var ring: List<Int> = [1, 2, 3, 4, 5]
      rng.shuffle(edit ring)
      ring.truncate(3 + rng.below(3))
      expect send("supervisor", "FIELD {number} {ring.map(stone => "{stone}").join(" ")}") == "OK"
      rings.push(ring)
    }

    rows = rows_of("AREAS")
    for at, ring in rings {
      alike = rings.count(other => set_of_sides(other) == set_of_sides(ring))
      expect rows[at].ends_with(" duplicate") == (rows[at].contains(" closed ") and alike > 1)
    }
  })
}

test "the corners of fields that aren't joined show their different origins" {
  with_server(() => {
    measure_square()
    expect send("asha", book(["11 12 100 90", "12 13 100 0", "13 14 100 270", "14 11 100 180"]))
      == "OK remeasure=0"
    for field in ["a 2 3 4 1", "d 11 12 13 14"] {
      expect send("supervisor", "FIELD {field}") == "OK"
    }

    expect rows_of("CORNERS d") == [
      "11 0.000 0.000 origin=11",
      "12 0.000 100.000 origin=11",
      "13 100.000 100.000 origin=11",
      "14 100.000 0.000 origin=11",
    ]
    expect send("asha", "LINE 11 13 150 45") == "OK suspect remeasure=1"
    expect rows_of("CORNERS a")[0] == "2 0.000 100.000 origin=1 provisional"
  })
}

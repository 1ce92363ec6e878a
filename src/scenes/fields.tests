// FIELD, DROP FIELD, AREAS and SIDES.
import random
import server/scenarios
import ./client { book, race, rows_of, send, sign_in, with_server }
import ./samples { measure_outer_lines, measure_square, name_fields, outer_lines }

with scenarios

// ## Naming and dropping a field

test "only the supervisor names fields" {
  with_server(() => {
    expect send("asha", "FIELD mine 1 2 3") == "ERR denied"
    expect send("bala", "FIELD d 1 2") == "ERR corners"  // A malformed order is reported first.
    expect send("asha", "AREAS") == "OK 0"
    expect send("asha", "{each("SIDES", "CORNERS")} mine") == "ERR missing"
  })
}

test "a field that's named again tells the corners that it had" {
  with_server(() => {
    expect send("supervisor", "FIELD a 1 2 3") == "OK"
    expect send("supervisor", "FIELD a 1 2 3 4") == "OK was=1,2,3"
    expect send("supervisor", "FIELD a 1 2 3 4") == "OK"
    expect send("supervisor", "FIELD a 2 3 4 1") == "OK was=1,2,3,4"
    expect rows_of("SIDES a")[0] == "2 3 unmeasured"
  })
}

test "when two fields race for one name, just the later is told the other's corners" {
  with_server(() => {
    sign_in("second", "supervisor")
    replies = race([("supervisor", "FIELD a 1 2 3"), ("second", "FIELD a 4 5 6")])
    expect if rows_of("SIDES a")[0] == "4 5 unmeasured" {
      replies == ["OK", "OK was=1,2,3"]
    } else {
      replies == ["OK was=4,5,6", "OK"]
    }
  })
}

test "dropping a side opens its field, and dropping a field leaves its lines" {
  with_server(() => {
    name_fields()
    measure_outer_lines()
    expect send("bala", "LINE 2 5 100 0") == "OK closed remeasure=0"
    expect send("supervisor", "DROP LINE 1 2") == "OK"
    expect send("supervisor", "AREAS") == "OK 2\neast closed 10000.00\nwest open"
    expect send("bala", "DROP FIELD east") == "ERR denied"
    expect send("supervisor", "DROP FIELD east") == "OK"
    expect send("supervisor", "DROP FIELD east") == "ERR missing"
    expect send("supervisor", "AREAS") == "OK 1\nwest open"
    expect send("supervisor", "LINES").starts_with("OK 6\n")
  })
}

// ## Areas

test "fields get their areas only when the line between them is measured well" {
  with_server(() => {
    name_fields()
    measure_outer_lines()
    for (reading, standing) in [("1 2 100 90", "unmeasured"), ("2 5 110 0", "suspect")] {
      _ = send("bala", "LINE {reading}")
      expect send("supervisor", "AREAS") == "OK 2\neast open\nwest open"
      expect send("asha", "SIDES west")
        == "OK 4\n1 2 closed\n2 5 {standing}\n4 5 closed\n1 4 closed"
      expect send("asha", "CORNERS west") == "ERR open"
    }

    expect send("bala", "LINE 2 5 100 0") == "OK closed remeasure=0 differs=1"
    expect send("supervisor", "AREAS") == "OK 2\neast closed 10000.00\nwest closed 10000.00"

    // A bad reading takes the areas away again.
    expect send("bala", "LINE 2 5 100 3") == "OK suspect remeasure=1 differs=1"
    expect send("supervisor", "AREAS") == "OK 2\neast open\nwest open"
  })
}

test "a field whose stones are out of order has corners, but no area" {
  with_server(() => {
    expect send("asha", book(outer_lines + ["1 5 141.421 45", "2 4 141.421 315"]))
      == "OK remeasure=0"
    expect send("supervisor", "FIELD twisted 1 2 4 5") == "OK"
    expect send("asha", "AREAS") == "OK 1\ntwisted crossed"
    expect send("asha", "CORNERS twisted").starts_with("OK 4\n")

    // Even a bad loop that isn't joined to the field puts that in doubt.
    expect send("bala", book(["7 8 10 0", "8 9 10 0", "9 7 10 0"])) == "OK remeasure=3"
    expect send("asha", "AREAS") == "OK 1\ntwisted crossed provisional"
  })
}

test "an area that hides two blunders is marked provisional" {
  var readings = List<Text>()
  for stone in 1..=28 {
    metres = if stone == 1 or stone == 9 { 110 } else { 100 }
    if stone % 7 != 0 { readings.push("{stone} {stone + 1} {metres} 90") }
    if stone % 2 == 1 and stone <= 21 { readings.push("{stone} {stone + 7} 100 0") }
  }

  with_server(() => {
    expect send("asha", book(readings)) == "OK remeasure=1"
    expect send("supervisor", "FIELD a 1 2 3 10 9 8") == "OK"
    expect send("supervisor", "REMEASURE").starts_with("OK 1\n9 16 ")

    // The field really has 20,000 square metres.
    expect send("supervisor", "AREAS") == "OK 1\na closed 21000.00 provisional"
  })
}

// ## Duplicates

test "closed fields that have the same sides are marked as duplicates" {
  with_server(() => {
    measure_square()
    for field in ["a 1 2 3 4", "b 4 3 2 1", "c 1 2 4 3"] {
      expect send("supervisor", "FIELD {field}") == "OK"
    }

    expect rows_of("AREAS")
      == ["a closed 10000.00 duplicate", "b closed 10000.00 duplicate", "c open"]

    expect send("bala", book(["7 8 10 0", "8 9 10 0", "9 7 10 0"])) == "OK remeasure=3"
    expect rows_of("AREAS")[0] == "a closed 10000.00 duplicate provisional"
    expect send("supervisor", "DROP FIELD b") == "OK"
    expect rows_of("AREAS")[0] == "a closed 10000.00 provisional"
  })
}

test "a field inside another isn't marked, but one that a renumbering makes the same is" {
  with_server(() => {
    measure_square()
    expect send("asha", "LINE 1 3 141.421 45") == "OK closed remeasure=0"
    for field in ["a 1 2 3 4", "b 1 2 3 40", "c 1 2 3"] {
      expect send("supervisor", "FIELD {field}") == "OK"
    }

    expect rows_of("AREAS") == ["a closed 10000.00", "b open", "c closed 5000.00"]
    expect send("supervisor", "RENUMBER 40 4") == "OK lines=0 fields=1"
    expect rows_of("AREAS")
      == ["a closed 10000.00 duplicate", "b closed 10000.00 duplicate", "c closed 5000.00"]
  })
}

// Northings and eastings in metres. The fourth stone is inside the first three, so the same stones
// can enclose different land.
const five_places: List<(F64, F64)> = [(0, 0), (0, 100), (100, 0), (20, 30), (110, 120)]

// Every two of those stones get a line, except the last two.
fn measure_five_stones() {
  var rows = List<Text>()
  for from in 0..3 {
    for to in from + 1..5 {
      north = five_places[to].0 - five_places[from].0
      east = five_places[to].1 - five_places[from].1
      bearing = (east.atan2(north).to_degrees() + 360.0) % 360.0
      rows.push("{from + 1} {to + 1} {north.hypot(east).to_fixed(3)} {bearing.to_fixed(6)}")
    }
  }

  expect send("asha", book(rows)) == "OK remeasure=0"
}

fn set_of_sides(ring: [Int]) -> Set<(Int, Int)> {
  Set.of(List.filled_by(ring.size, at => {
    next = ring[(at + 1) % ring.size]
    (min(ring[at], next), max(ring[at], next))
  }))
}

test "a field is a duplicate exactly if it's closed and another has its set of sides" (seed: Int) {
  with_server(() => {
    measure_five_stones()
    var rng = random.new(seed), rings = List<List<Int>>()
    for number in 10..50 {
      var ring: List<Int> = [1, 2, 3, 4, 5]
      rng.shuffle(edit ring)
      ring.truncate(3 + rng.below(3))
      expect send("supervisor", "FIELD {number} {ring.map(stone => "{stone}").join(" ")}") == "OK"
      rings.push(ring)
    }

    rows = rows_of("AREAS")
    for at, ring in rings {
      alike = rings.count(other => set_of_sides(other) == set_of_sides(ring))
      expect rows[at].ends_with(" duplicate") == (rows[at].contains(" closed ") and alike > 1)
    }
  })
}

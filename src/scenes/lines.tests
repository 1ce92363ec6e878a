// LINE, BOOK, LINES and DROP LINE.
import server/scenarios { close, power_loss, set_disk_fault, start, write_bytes }
import ./client { book, race, rows_of, send, sign_in, with_server }
import ./samples { measure_outer_lines, measure_square, outer_lines }

with scenarios

// ## One line

test "a crew is told when its line closes a loop, and when the loop is bad" {
  with_server(() => {
    for reading in outer_lines[..5] {
      expect send("asha", "LINE {reading}") == "OK open remeasure=0"
    }

    expect send("asha", "LINE 4 1 100.3 180") == "OK closed remeasure=0"
    expect send("bala", "LINE 2 5 110 0") == "OK suspect remeasure=1"

    // The extra 0.3 m passed in the long loop, but is too much for the western field alone.
    expect send("bala", "LINE 2 5 100 0") == "OK suspect remeasure=4 differs=1"
    expect send("asha", "LINE 4 1 100.1 180") == "OK closed remeasure=0 differs=1"
    expect send("supervisor", "REMEASURE") == "OK 0"
  })
}

test "a new reading replaces the last one of its line, from either end" {
  with_server(() => {
    expect send("asha", "LINE 2 3 50 0") == "OK open remeasure=0"
    expect send("asha", "LINE 1 2 110 90") == "OK open remeasure=0"
    expect send("bala", "LINE 2 1 100 270:30:00") == "OK open remeasure=0 differs=1"
    expect send("bala", "LINE 2 1 0 0") == "ERR distance"
    expect rows_of("LINES")
      == ["2 1 100.000 270.500000 bala was=1,2,110.000,90.000000,asha", "2 3 50.000 0.000000 asha"]
  })
}

test "an unnumbered retry that comes after another crew's reading replaces it" {
  with_server(() => {
    expect send("asha", "LINE 1 2 110 90") == "OK open remeasure=0"
    for (crew, metres) in [("bala", 100), ("asha", 110)] {
      expect send(crew, "LINE 1 2 {metres} 90") == "OK open remeasure=0 differs=1"
    }

    expect rows_of("LINES") == ["1 2 110.000 90.000000 asha was=1,2,100.000,90.000000,bala"]
  })
}

test "the supervisor can drop a line to a misread stone" {
  with_server(() => {
    measure_outer_lines()
    expect send("bala", "LINE 2 6 100 0") == "OK suspect remeasure=1"
    expect send("bala", "DROP LINE 6 2") == "ERR denied"
    expect send("supervisor", "DROP LINE 6 2") == "OK"
    expect send("supervisor", "DROP LINE 6 2") == "ERR missing"
    expect send("supervisor", "REMEASURE") == "OK 0"
  })
}

test "an acknowledged line survives a power failure" {
  with_server(() => {
    expect send("asha", "LINE 1 2 100 90") == "OK open remeasure=0"
    power_loss()
    start([])
    sign_in("later", "bala")
    expect send("later", "LINES") == "OK 1\n1 2 100.000 90.000000 asha"
  })
}

test "a line that can't be saved isn't acknowledged or shown" {
  with_server(() => {
    set_disk_fault(:full)
    reply = write_bytes("asha", "LINE 1 2 100 90\n", 10s)
    expect reply.bytes() == "ERR down\n" and reply.is_closed()
    expect send("bala", "LINES") == "OK 0"
  })
}

// ## Books

test "a field book is tested as a whole" {
  with_server(() => {
    expect send("asha", book(outer_lines + ["2 5 110 0"])) == "OK remeasure=1"
    expect send("asha", "LINES").starts_with("OK 7\n")
    expect send("asha", "BOOK 1001") == "ERR args"
  })
}

test "a book with a bad row, or one that's cut off, saves nothing" {
  with_server(() => {
    expect send("asha", book(["1 2 9 0", "2 3 9 400", "3 3 9 0", "3 4 9 0"])) == "ERR bearing row=2"
    _ = write_bytes("bala", "BOOK 2\n1 2 100 90\n2 3 100 9", 1s)
    close("bala")
    expect send("asha", "LINES") == "OK 0"
  })
}

// This runs many times, with a crash, a power loss or a bad disk at each write in turn.
test "whatever fails, a book is saved whole or not at all, and an acknowledged one is kept" {
  with_server(() => {
    reply = simulate(() => send("asha", book(outer_lines)))

    sign_in("later", "bala")
    listing = send("later", "LINES")
    expect listing.starts_with("OK 6\n") or (listing == "OK 0" and not reply.starts_with("OK"))
  })
}

// ## Readings that differ

test "a reading that differs from the one that it replaces is reported, and both are shown" {
  with_server(() => {
    expect send("asha", "LINE 1 2 100 90 serial=1") == "OK open remeasure=0"
    expect send("bala", "LINE 2 1 130 270 serial=1") == "OK open remeasure=0 differs=1"
    expect rows_of("LINES") == ["2 1 130.000 270.000000 bala was=1,2,100.000,90.000000,asha"]
    expect rows_of("STONES") == ["1 0.000 0.000 origin=1", "2 0.000 130.000 origin=1"]

    // A retry is told again. Readings of about 100 m agree if they're within 120 mm.
    for (crew, metres) in [("asha", "100.241"), ("asha", "100.241"), ("bala", "100.120")] {
      expect send(crew, "LINE 1 2 {metres} 90") == "OK open remeasure=0 differs=1"
    }

    expect send("asha", "LINE 1 2 100 90") == "OK open remeasure=0"
    expect rows_of("LINES") == ["1 2 100.000 90.000000 asha"]
  })
}

test "a dropped line has nothing to differ from" {
  with_server(() => {
    measure_square()
    expect send("asha", "LINE 1 2 100.24 90") == "OK closed remeasure=0 differs=1"
    expect send("asha", "LINE 1 2 100 90") == "OK closed remeasure=0 differs=1"
    expect send("supervisor", "DROP LINE 2 1") == "OK"
    expect send("asha", "LINE 1 2 100 90") == "OK closed remeasure=0"
    expect rows_of("LINES")[0] == "1 2 100.000 90.000000 asha"
  })
}

test "a book counts each of its own lines that differ once, under the corrections of the moment" {
  with_server(() => {
    expect send("asha", book(["7 8 100 0", "7 8 110 0"])) == "OK remeasure=0 differs=1"
    expect send("asha", book(["2 3 102 0", "3 4 102 270"], "with=ts1")) == "OK remeasure=0"
    for _ in 0..2 {
      expect send("bala", book(["2 3 90 0", "2 3 100 0", "3 4 100 270", "4 1 100 180"], "with=ts2"))
        == "OK remeasure=0 differs=2"
    }

    rows = rows_of("LINES")
    expect rows[1..3] == [
      "2 3 100.000 0.000000 bala with=ts2 was=2,3,90.000,0.000000,ts2",
      "3 4 100.000 270.000000 bala with=ts2 was=3,4,102.000,270.000000,ts1",
    ]
    expect send("supervisor", "CORRECT ts1 0 0.980392") == "OK"
    expect rows_of("LINES")[1..3] == [rows[1], "3 4 100.000 270.000000 bala with=ts2"]
    expect send("supervisor", "CORRECT ts1 0 1.01") == "OK"
    expect rows_of("LINES") == rows
  })
}

test "a turn can make the very same figures differ" {
  with_server(() => {
    expect send("asha", "LINE 1 2 100 90") == "OK open remeasure=0"
    expect send("bala", "LINE 1 2 100 90") == "OK open remeasure=0"
    expect send("supervisor", "CORRECT {each("asha", "bala")} 1 1") == "OK"
    expect rows_of("LINES") == ["1 2 100.000 90.000000 bala was=1,2,100.000,90.000000,asha"]
    expect send("bala", "LINE 1 2 100 90") == "OK open remeasure=0 differs=1"
  })
}

test "of two crews that disagree at the same time, the later is always told" {
  with_server(() => {
    replies = race([("asha", "LINE 1 2 100 90"), ("bala", "LINE 1 2 130 90")])
    later = rows_of("LINES")[0]
    if later == "1 2 100.000 90.000000 asha was=1,2,130.000,90.000000,bala" {
      expect replies[0] == "OK open remeasure=0 differs=1"
    } else {
      expect later == "1 2 130.000 90.000000 bala was=1,2,100.000,90.000000,asha"
      expect replies[1] == "OK open remeasure=0 differs=1"
    }
  })
}

// Requests that are numbered by serial=N, so that they're safe to send again.
import tasks
import server/scenarios { set_disk_fault, start, write_bytes }
import ./client { book, race, restart, rows_of, send, sign_in, with_server }
import ./samples { measure_square, name_fields, outer_lines }

with scenarios

test "crews that number their requests can confirm a line, and can't undo a newer reading" {
  with_server(() => {
    name_fields()
    western = book(["1 2 100 90", "2 5 100 0", "5 4 100 270", "4 1 100 180"], "serial=1")
    expect send("asha", western) == "OK remeasure=0"
    expect rows_of("AREAS") == ["east open", "west closed 10000.00"]

    // A blunder in the east makes the west provisional.
    eastern = book(["2 3 100 90", "3 6 110 0", "6 5 100 270"], "serial=2")
    expect send("asha", eastern) == "OK remeasure=3"
    expect rows_of("AREAS") == ["east open", "west closed 10000.00 provisional"]
    (corners, stones) = (rows_of("CORNERS west"), rows_of("STONES"))
    expect corners.size == 4 and corners[1] == "2 0.000 100.000 origin=1 provisional"
    expect stones.size == 4 and stones[3] == "5 100.000 100.000 origin=1 provisional"
    expect (corners + stones).all(row => row.ends_with(" provisional"))
    expect send("asha", "CORNERS east") == "ERR open"

    // The very same figures confirm a line only with a serial.
    expect send("asha", "LINE 2 3 100 90") == "OK suspect remeasure=3"
    expect not send("asha", "REMEASURE").contains("confirmed")
    expect send("asha", "LINE 2 3 100 90 serial=3") == "OK suspect remeasure=3"
    expect rows_of("REMEASURE")[0] == "2 3 asha among=3 miss=10.000 tolerance=0.245 confirmed"

    // Another crew has its own count.
    expect send("bala", "LINE 3 6 100 0 serial=2") == "ERR serial last=0"
    expect send("bala", "LINE 3 6 100 0 serial=1") == "OK closed remeasure=0 differs=1"
    areas = "OK 2\neast closed 10000.00\nwest closed 10000.00"
    expect send("bala", "AREAS") == areas
    expect not rows_of("STONES").any(row => row.contains("provisional"))

    // A book that's sent again late leaves the mended line alone.
    restart()
    expect send("asha", eastern) == "ERR serial last=3"
    expect send("asha", "AREAS") == areas
    expect send("asha", "LINES")
      .lines()
      .has("3 6 100.000 0.000000 bala was=3,6,110.000,0.000000,asha")

    // A malformed reading is reported first, and no refusal uses up a serial.
    expect send("asha", "LINE 6 7 50 90 serial=0") == "ERR args"
    expect send("asha", "LINE 6 7 50 360 serial=9") == "ERR bearing"
    for serial in [4, 9] {
      expect send("asha", book(["6 7 50 90", "7 8 x 90"], "serial={serial}"))
        == "ERR distance row=2"
    }

    expect send("asha", "LINE 6 7 50 90 serial=5") == "ERR serial last=3"
    expect rows_of("LINES").size == 7

    // Only one of two copies is saved, and dropping its line doesn't free its serial.
    sign_in("second", "asha")
    spur = "LINE 6 7 50 90 serial=4"
    expect tasks.map(["asha", "second"], connection => send(connection, spur)).sorted()
      == ["ERR serial last=4", "OK open remeasure=0"]
    expect send("supervisor", "DROP LINE 6 7") == "OK"
    expect send("asha", spur) == "ERR serial last=4"
    expect rows_of("LINES").size == 7
  })
}

test "a book with a malformed serial is refused like one with any other extra word" {
  with_server(() => {
    reply = write_bytes("asha", "{book(["1 2 100 90"], each("serial=0", "x"))}\n", 1s)
    expect reply.bytes() == "ERR args\nERR unknown\n" and reply.is_closed()
    expect send("bala", "LINES") == "OK 0"
  })
}

test "of the requests that race with one serial, just one is saved" {
  with_server(() => {
    for i in 0..3 { sign_in("crew-{i}", "asha") }

    replies = race(List.filled_by(3, i => ("crew-{i}", "LINE 1 {i + 2} 100 90 serial=1")))
    expect replies.sorted() == ["ERR serial last=1", "ERR serial last=1", "OK open remeasure=0"]
    expect replies.find("OK open remeasure=0") is some(winner)
      and rows_of("LINES") == ["1 {winner + 2} 100.000 90.000000 asha"]
  })
}

// ## Failures

test "a book that takes over a minute is lost whole, and its serial stays free" {
  with_server(() => {
    measure_square()
    expect not write_bytes("asha", "BOOK 2 serial=1\n7 8 10 0\n", 59s).is_closed()
    reply = write_bytes("asha", "", 2s)
    expect reply.bytes().is_empty() and reply.is_closed()

    sign_in("later", "asha")
    expect rows_of("LINES").size == 4
    expect send("later", book([], "serial=1")) == "OK remeasure=0"
    expect send("later", "LINE 7 8 10 0 serial=1") == "ERR serial last=1"
  })
}

test "whatever fails, a serial is used up exactly when its whole book is saved" {
  with_server(() => {
    sign_in("second", "asha")
    request = book(outer_lines, "serial=1")
    replies = simulate(() => tasks.map(["asha", "second"], connection => send(connection, request)))
    expect replies.count(reply => reply.starts_with("OK")) <= 1

    restart()
    saved = rows_of("LINES").size
    was_told = replies.has("OK remeasure=0") or replies.has("ERR serial last=1")
    expect saved == 6 or (saved == 0 and not was_told)
    expect send("asha", request) == if saved == 6 { "ERR serial last=1" } else { "OK remeasure=0" }
  })
}

// Sends the first book again. Either answer says that it's saved, so it has to outlast a power cut.
fn check_that_retry_lasts(request: Str) {
  sign_in("later", "asha")
  expect send("later", request) is "OK remeasure=0" | "ERR serial last=1"
  restart()
  expect rows_of("LINES").size == 6
  expect send("asha", request) == "ERR serial last=1"
}

test "whatever failed, a retry's answer still holds after the power is cut" {
  with_server(() => {
    request = book(outer_lines, "serial=1")
    _ = simulate(() => send("asha", request))
    check_that_retry_lasts(request)
  })
}

test "a write that was never synced isn't reported after a crash, and then lost" {
  with_server(() => {
    request = book(outer_lines, "serial=1")
    set_disk_fault(each(:slow(5s), :error))
    _ = write_bytes("asha", "{request}\n", 1s)
    scenarios.kill()
    set_disk_fault(:ok)
    start([])
    check_that_retry_lasts(request)
  })
}

test "a serial isn't reported as saved while it's still on its way to the disk" {
  with_server(() => {
    sign_in("second", "asha")
    set_disk_fault(:slow(5s))
    request = "LINE 1 2 100 90 serial=1\n"
    for connection in ["asha", "second"] {
      expect write_bytes(connection, request, 1s).bytes().is_empty()
    }

    expect write_bytes("second", "", 10s).bytes() == "ERR serial last=1\n"
  })
}

test "a copy isn't told that its serial was saved if saving the original fails" {
  with_server(() => {
    sign_in("second", "asha")
    set_disk_fault(each(:full, :error))
    expect tasks.map(["asha", "second"], connection => send(connection, "LINE 1 2 100 90 serial=1"))
      == ["ERR down", "ERR down"]
  })
}

test "a serial that a full disk refused stays free" {
  with_server(() => {
    set_disk_fault(:full)
    expect send("asha", "LINE 1 2 100 90 serial=1") == "ERR down"
    set_disk_fault(:ok)
    sign_in("later", "asha")
    expect send("later", "LINE 1 2 100 90 serial=2") == "ERR serial last=0"
    expect send("later", "LINE 1 2 100 90 serial=1") == "OK open remeasure=0"
  })
}

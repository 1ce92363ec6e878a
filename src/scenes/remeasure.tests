// REMEASURE, and the tolerance that decides what's on its list.
import server/scenarios
import ../main
import ./client { arguments, book, last_row_of, race, restart, rows_of, send, sign_in, with_server }
import ./samples { measure_outer_lines, outer_lines }

with scenarios

test "the list names the line, its crew and how badly its loop missed" {
  with_server(() => {
    expect send("bala", "LINE 2 5 110 0") == "OK open remeasure=0"
    measure_outer_lines()
    expect send("supervisor", "REMEASURE") == "OK 1\n2 5 bala among=1 miss=10.000 tolerance=0.245"
  })
}

test "crews that send at once lose no line, and the list doesn't depend on who was first" {
  with_server(() => {
    readings = outer_lines + ["2 5 110 0"]
    for i in 0..readings.size { sign_in("crew-{i}", "asha") }

    replies = race(List.filled_by(readings.size, i => ("crew-{i}", "LINE {readings[i]}")))
    expect replies.all(reply => reply.starts_with("OK "))
    expect send("supervisor", "LINES").starts_with("OK 7\n")
    expect send("supervisor", "REMEASURE") == "OK 1\n2 5 asha among=1 miss=10.000 tolerance=0.245"
  })
}

// ## Confirming a listed line

test "if the blamed line is confirmed, the search widens to its loop" {
  with_server(() => {
    // These two blunders cancel out around the edge, so they look like one in the middle.
    measure_outer_lines()
    for reading in ["1 4 110 0", "3 6 110 0"] { _ = send("asha", "LINE {reading}") }

    expect send("asha", "LINE 2 5 100 0") == "OK suspect remeasure=1"
    expect send("asha", "LINE 2 5 100 0") == "OK suspect remeasure=1"  // This is only a retry.
    expect send("bala", "LINE 5 2 100.01 180") == "OK suspect remeasure=4"

    list = send("supervisor", "REMEASURE").lines()
    expect list.has("1 4 asha among=4 miss=9.990 tolerance=0.245")
    expect list.has("2 5 bala among=4 miss=9.990 tolerance=0.245 confirmed")
  })
}

test "a lone crew that gets the very same figures can confirm them from the other end" {
  with_server(() => {
    expect send("asha", book(outer_lines + ["1 4 110 0", "3 6 110 0", "2 5 100 0"]))
      == "OK remeasure=1 differs=2"

    scenarios.wait(30m)
    expect send("asha", "LINE 2 5 100 0") == "OK suspect remeasure=1"
    expect send("asha", "LINE 5 2 100 180") == "OK suspect remeasure=4"
  })
}

// ## The tolerance

test "the ratio sets the tolerance" {
  scenarios.run(main.main, settings: arguments + ["--ratio", "10000"], () => {
    sign_in("asha", "asha")
    measure_outer_lines()
    expect send("asha", "LINE 1 2 100.12 90") == "OK closed remeasure=0 differs=1"
    expect send("asha", "LINE 1 2 100.121 90") == "OK suspect remeasure=6"
  })
}

// The square misses by its whole tolerance of 240 mm, both to the north and to the east.
fn measure_with_diagonal_miss() {
  expect send("asha", book(["1 2 100.24 90", "2 3 100.24 0", "3 4 100 270", "4 1 100 180"]))
    == "OK remeasure=0"
  expect send("supervisor", "FIELD a 1 2 3 4") == "OK"
}

test "a diagonal miss can pass the tolerance on each axis" {
  with_server(() => {
    measure_with_diagonal_miss()
    expect rows_of("AREAS") == ["a closed 10024.01"]
  })
}

test "a restart with another ratio judges every line afresh" {
  with_server(() => {
    measure_with_diagonal_miss()
    expect send("bala", "LINE 3 4 100.1 270") == "OK closed remeasure=0"

    restart(["--ratio", "10000"])
    list = rows_of("REMEASURE")
    expect list.size == 4 and list[3] == "3 4 bala among=4 miss=0.240 tolerance=0.080"
    expect rows_of("STONES").is_empty() and rows_of("AREAS") == ["a open"]
    expect last_row_of("LINES") == "3 4 100.100 270.000000 bala was=3,4,100.000,270.000000,asha"

    restart()
    expect rows_of("REMEASURE").is_empty()
    expect last_row_of("LINES") == "3 4 100.100 270.000000 bala"
  })
}

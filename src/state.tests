import server/saved_state { fake_tx, run_rules }
import ./survey { Survey }

const north = Reading { from: 2, to: 1, distance: 100, bearing: 0 }

// Saves one reading as a LINE with no serial does.
fn State.send_line(edit self, crew: Str, instrument: Str, reading: Reading) {
  @record_all(crew, instrument, [reading], none)
}

fn keeps_rules(after: State, before: State = State {}) -> Bool {
  var tx = fake_tx("", Moment.epoch())
  run_rules(before, after, edit tx)
  tx.broken_rule is none
}

test "the store refuses a line that's kept under other stones than its own" {
  ends: Ends = each((1, 2), (2, 1), (1, 3))
  var state = State {}
  state.lines.put(ends, Measured { crew: "asha", latest: north })
  expect keeps_rules(state) == (ends == (1, 2))
}

test "the store refuses a count that skips, goes back or is forgotten" {
  var before = State {}
  before.serials.put("asha", 2)
  (crew, serial) = (each("asha", "bala"), each(1, 3, 4))
  var after = copy before
  after.serials.put(crew, serial)
  expect keeps_rules(after, before) == (serial == if crew == "asha" { 3 } else { 1 })
  expect not keeps_rules(State {}, before)
}

test "the very same figures are a new measurement only if they're numbered" {
  var state = State {}
  state.record_all("asha", "asha", [north], 1)
  state.record_all("asha", "asha", [north], none)
  expect state.record_all("asha", "asha", [north], each(1, 3)) fails WrongSerial { last: 1 }
  expect state.all_lines() == [Measured { crew: "asha", latest: north }]

  state.record_all("asha", "asha", [north], 2)
  expect state.all_lines() == [Measured { crew: "asha", latest: north, previous: north }]
}

test "a numbered book may repeat a row, or have none" {
  var state = State {}
  state.record_all("asha", "asha", [], 1)
  state.record_all("asha", "asha", [north, north], 2)
  expect state.all_lines() == [Measured { crew: "asha", latest: north, previous: north }]
}

test "the count doesn't start again after the highest serial" {
  var state = State {}
  state.serials.put("asha", 999_999_998)
  state.record_all("asha", "asha", [north], 999_999_999)
  expect state.record_all("asha", "asha", [north], each(1, 999_999_999)) fails WrongSerial {
    last: 999_999_999,
  }
}

test "a line that was dropped has no previous reading to confirm it" {
  var state = State {}
  state.send_line("asha", "asha", north)
  state.send_line("bala", "bala", north)
  expect state.all_lines()
    == [Measured { crew: "bala", latest: north, previous: north, previous_with: "asha" }]

  state.drop_line((1, 2))
  state.send_line("asha", "asha", north)
  expect state.all_lines() == [Measured { crew: "asha", latest: north }]
}

test "a survey has the lines in the order of their stones, however they came" {
  var state = State {}
  for (from, to) in [(999_999_999, 256), (10, 9), (2, 10), (256, 2), (1, 999_999_999)] {
    state.send_line("crew-{from}", "crew-{from}", Reading { ..north, from, to })
  }

  now = Survey(state, 2_000)
  expect now.lines.map(measured => measured.latest.from) == [1, 2, 256, 10, 999_999_999]
  for measured in now.lines { expect now.crew_of(measured.latest.ends()) == measured.crew }
}

test "the very same figures are a retry only with the same instrument" {
  var state = State {}
  for _ in 0..2 { state.send_line("asha", "tape", north) }

  expect state.all_lines() == [Measured { crew: "asha", latest: north, latest_with: "tape" }]

  state.send_line("asha", "asha", north)
  expect state.all_lines()
    == [Measured { crew: "asha", latest: north, previous: north, previous_with: "tape" }]
}

test "a reading from before instruments belongs to its crew's, even after it's replaced" {
  older = Measured { crew: "asha", latest: north, previous: north }
  expect older.instrument() == "asha" and older.previous_instrument() == "asha"

  var state = State {}
  state.lines.put((1, 2), older)
  instrument = each("bala", "asha", "tape")
  state.send_line("bala", instrument, north)
  kept = state.all_lines()[0]
  expect kept.instrument() == instrument and kept.previous_instrument() == "asha"
}

const short_tape = Correction { turn: 0, scale: 1.1 }

test "there's room for 1,000 corrections, and replacing or removing one needs none" {
  var state = State {}
  for number in 0..1_000 { state.correct("tape-{number}", short_tape) }

  expect state.correct("another", short_tape) fails :full
  state.correct("another", no_correction)
  state.correct("tape-7", Correction { turn: 1, scale: 1 })
  expect state.all_corrections().get("tape-7") == Correction { turn: 1, scale: 1 }

  state.correct("tape-7", no_correction)
  state.correct("another", short_tape)
  expect state.all_corrections().size == 1_000 and not state.all_corrections().has("tape-7")
}

test "a survey corrects an instrument's past and future readings, and no others" {
  var state = State {}
  state.send_line("asha", "tape", north)
  for _ in 0..2 { state.correct("tape", short_tape) }

  state.send_line("bala", "tape", Reading { ..north, from: 3 })
  state.send_line("tape", "chain", Reading { ..north, from: 4 })
  expect Survey(state, 2_000).screen().accepted().map(line => line.walk.offset.north)
    == [-110_000, -110_000, -100_000]
  expect state.all_lines().all(measured => measured.latest.distance == 100)
}

test "each of a line's two readings takes its own correction before they're compared" {
  var state = State {}
  state.send_line("asha", "tape", north)
  state.send_line("asha", "asha", Reading { ..north, distance: 110 })
  corrected = each("tape", "asha", "chain")
  state.correct(corrected, short_tape)
  expect Survey(state, 2_000).screen().accepted()[0].is_confirmed == (corrected == "tape")
}

import server/saved_state { fake_tx, run_rules }
import ./survey { Survey }

const north = Reading { from: 2, to: 1, distance: 100, bearing: 0 }

fn keeps_rules(after: State) -> Bool {
  var tx = fake_tx("", Moment.epoch())
  run_rules(State {}, after, edit tx)
  tx.broken_rule is none
}

test "the store refuses a line that's kept under other stones than its own" {
  ends: Ends = each((1, 2), (2, 1), (1, 3))
  var state = State {}
  state.lines.put(ends, Measured { crew: "asha", latest: north })
  expect keeps_rules(state) == (ends == (1, 2))
}

test "a line that was dropped has no previous reading to confirm it" {
  var state = State {}
  state.record("asha", north)
  state.record("bala", north)
  expect state.all_lines() == [Measured { crew: "bala", latest: north, previous: north }]

  state.drop_line((1, 2))
  state.record("asha", north)
  expect state.all_lines() == [Measured { crew: "asha", latest: north }]
}

test "a survey has the lines in the order of their stones, however they came" {
  var state = State {}
  for (from, to) in [(999_999_999, 256), (10, 9), (2, 10), (256, 2), (1, 999_999_999)] {
    state.record("crew-{from}", Reading { ..north, from, to })
  }

  now = Survey(state, 2_000)
  expect now.lines.map(measured => measured.latest.from) == [1, 2, 256, 10, 999_999_999]
  for measured in now.lines { expect now.crew_of(measured.latest.ends()) == measured.crew }
}

import ./survey { Survey }

fn with_lines(all_ends: [(Stone, Stone)]) -> State {
  var state = State {}
  for (from, to) in all_ends {
    state.send_line("asha", "asha", Reading { ..north, from, to })
  }

  state
}

const two_to_nine = Renumbering { old_number: 2, new_number: 9 }

test "a renumbered line keeps both readings, each from its own end and with its own instrument" {
  var state = State {}
  south = Reading { from: 3, to: 2, distance: 100.01, bearing: 180 }
  state.send_line("asha", "tape", Reading { ..north, to: 3 })
  state.send_line("bala", "chain", south)
  expect state.renumber(two_to_nine) == Renumbered { lines: 1, fields: 0 }
  expect state.lines.all().keys() == [(3, 9)]
  expect state.all_lines() == [
    Measured {
      crew: "bala",
      latest: Reading { ..south, to: 9 },
      previous: Reading { ..north, from: 9, to: 3 },
      latest_with: "chain",
      previous_with: "tape",
    },
  ]
  expect Survey(state, 2_000).screen().accepted()[0].is_confirmed
}

test "a renumbering that would lose a line is refused" {
  clashing: (Stone, Stone) = each((2, 9), (9, 2), (9, 5), (5, 9), (9, 10))
  other = clashing.0 + clashing.1 - 9
  lost: Ends = (2, if other == 2 { 9 } else { other })
  var state = with_lines([(1, 2), (2, 5), (10, 2), clashing])
  before = state.all_lines()
  expect state.renumber(two_to_nine) fails Clash(:line(named)) and named == lost
  expect state.all_lines() == before

  state.drop_line(ends_of(clashing.0, clashing.1))
  expect state.renumber(two_to_nine) == Renumbered { lines: 3, fields: 0 }
}

test "a renumbering that would give a field the same corner twice is refused" {
  var state = with_lines([(1, 2)])
  stones: List<Stone> = each([2, 9, 3], [9, 3, 2, 4])
  _ = state.put_field("both", Field { stones })
  expect state.renumber(two_to_nine) fails Clash(:field("both"))
  expect state.all_lines()[0].latest.ends() == (1, 2)
    and state.existing_field("both").stones == stones
}

// So few stones often have lines and fields in common.
type FewStones = Int where 1 <= it <= 7
type Name = asha | bala
data Sent { crew: Name, instrument: Name, from: FewStones, to: FewStones, is_long: Bool }
type History = List<Sent> where it.size <= 8
type Triangles = List<(FewStones, FewStones, FewStones)> where it.size <= 2

// The state that these requests lead to, if each stone is sent by its place in `numbers`. What the
// protocol would refuse for having a stone twice is left out.
fn replayed(history: History, triangles: Triangles, numbers: [Stone]) -> State {
  var state = State {}
  for sent in history {
    (from, to) = (numbers[sent.from - 1], numbers[sent.to - 1])
    if from == to { continue }
    reading = Reading { ..north, from, to, distance: if sent.is_long { 110 } else { 100 } }
    state.send_line(sent.crew.name, sent.instrument.name, reading)
  }

  for at, (a, b, c) in triangles {
    stones: List<Stone> = [numbers[a - 1], numbers[b - 1], numbers[c - 1]]
    if Set.of(stones).size == 3 { _ = state.put_field("{at}", Field { stones }) }
  }

  state
}

test "renumbering is like having used the new number all along, unless that would keep less" (
  history: History,
  triangles: Triangles,
  old_number: FewStones,
  new_number: FewStones,
) {
  if old_number == new_number { return }
  var numbers: List<Stone> = [1, 2, 3, 4, 5, 6, 7]
  before = replayed(history, triangles, numbers)
  numbers[old_number - 1] = new_number
  wanted = replayed(history, triangles, numbers)
  lines = before.all_lines().count(line => not wanted.all_lines().has(line))
  fields = before.all_fields().count(field => not wanted.all_fields().has(field))

  var state = copy before
  change = Renumbering { old_number, new_number }
  if wanted.lines.size() < before.lines.size() or wanted.fields.size() < before.fields.size() {
    expect state.renumber(change) fails Clash(_)
    expect state.all_lines() == before.all_lines() and state.all_fields() == before.all_fields()
    return
  }

  if lines + fields == 0 {
    expect state.renumber(change) fails :missing
  } else {
    expect state.renumber(change) == Renumbered { lines, fields }
  }

  expect state.lines.all().to_list() == wanted.lines.all().to_list()
  expect state.all_fields() == wanted.all_fields()
}

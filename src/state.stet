// What's saved, which is only what people have sent. All else is worked out from it when needed.
import server/saved_state
import server/store
import ./reading { Ends, Reading }
import ./rejection { Rejection }

const max_lines = 50_000

pub data Measured { crew: Text, latest: Reading }

pub type State { lines: store.Table<Ends, Measured> = store.Table(max_rows: max_lines) }

pub State is store.Tables

pub const database = saved_state.Database<State>.new()

pub State is saved_state.Stored {
  fn rules(_before: State, _after: State, edit _tx: saved_state.Tx) {}
}

// A reading replaces any earlier one of the same line.
pub fn State.record(edit self, crew: Str, reading: Reading) {
  ends = reading.ends()
  if @lines.size() >= max_lines and not @lines.has(ends) { fail Rejection.full }
  @lines.put(ends, Measured { crew, latest: reading })
}

// They're in the order of their ends, whatever order they arrived in.
pub fn State.all_lines(self) -> List<Measured> { @lines.all().values() }

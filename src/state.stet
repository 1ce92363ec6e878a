// What's saved, which is only what people have sent. All else is worked out from it when needed.
import server/saved_state
import server/store
import ./correction { Correction, no_correction }
import ./field { Field }
import ./reading { Ends, Reading, Serial, Stone, ends_of }
import ./rejection { Clash, Rejection, WrongSerial }

part renumbering

const max_lines = 50_000
const max_fields = 20_000
const max_corrections = 1_000

// Only the latest reading is used, and `crew` sent it. The one before may confirm it.
pub data Measured {
  crew: Text,
  latest: Reading,
  previous: Reading? = none,

  // Each reading's instrument, or none for the one that's named after `crew`, as in older data.
  latest_with: Text? = none,
  previous_with: Text? = none,
}

pub fn Measured.instrument(self) -> Str { @latest_with else @crew }

pub fn Measured.previous_instrument(self) -> Str { @previous_with else @crew }

fn unless_named_after(crew: Str, instrument: Str) -> Text? {
  if instrument == crew { none } else { instrument }
}

// Whether the latest reading is just this one, from the same crew and instrument.
spec fn Measured.holds(self, crew: Str, instrument: Str, reading: Reading) -> Bool {
  @latest == reading and @crew == crew and @instrument() == instrument
}

pub type State {
  lines: store.Table<Ends, Measured> = store.Table(max_rows: max_lines),
  fields: store.Table<Text, Field> = store.Table(max_rows: max_fields),
  serials: store.Table<Text, Serial> = store.Table(),  // the last that was saved for each name
  corrections: store.Table<Text, Correction> = store.Table(max_rows: max_corrections),
}

// A claim looks up a row by one of these, since other modules' claims can't see the tables.
pub spec fn State.line(self, ends: Ends) -> Measured? { @lines.row(ends) }

pub spec fn State.field(self, name: Str) -> Field? { @fields.row(name) }

spec fn State.serial(self, crew: Str) -> Serial? { @serials.row(crew) }

pub spec fn State.correction(self, instrument: Str) -> Correction? { @corrections.row(instrument) }

pub State is store.Tables

pub const database = saved_state.Database<State>.new()

pub State is saved_state.Stored {
  fn rules(before: State, after: State, edit tx: saved_state.Tx) {
    keys_match = after.lines.all_changes(
      before.lines,
      (ends, _, measured) => measured is none or measured?.latest.ends() == ends,
    )
    kept_keys_match = tx.keeps_rule("a line is kept under its own stones", keys_match)
    proved require kept_keys_match

    counts_go_up = after.serials.all_changes(
      before.serials,
      (_, was, now) => now is some(serial) and serial == (was else 0) + 1,
    )
    kept_counts_go_up = tx.keeps_rule("a name's serial only ever goes up by one", counts_go_up)
    proved require kept_counts_go_up
  }
}

// ## Lines

// A reading replaces any earlier one of the same line.
fn State.record(edit self, crew: Str, instrument: Str, reading: Reading, is_numbered: Bool) {
  // The reading is kept unless the survey is full.
  claim succeeds == ((old self).line(reading.ends()) is not none or (old @lines).size() < max_lines)
  claim if succeeds {
    @line(reading.ends()) is some(kept) and kept.holds(crew, instrument, reading)
  }

  // The one that it replaces becomes the previous reading, but an unnumbered retry changes nothing.
  claim if @line(reading.ends()) is some(kept) {
    match (old self).line(reading.ends()) {
      none => kept.previous is none
      some(was) if not is_numbered and was.holds(crew, instrument, reading) => kept == was
      some(was) => kept.previous == was.latest and kept.previous_instrument() == was.instrument()
    }
  }

  // Nothing else is touched.
  claim every other: Ends {
    other == reading.ends() or @line(other) == (old self).line(other)
  }

  claim identical(self, State { ..old self, lines: @lines })
  claim if fails { identical(self, old self) }

  ends = reading.ends()
  earlier = @lines.get(ends)
  if earlier is none and @lines.size() >= max_lines { fail Rejection.full }

  // A crew that lost its reply sends the same again, and that mustn't count as a confirmation.
  // Without a serial, only its figures and its instrument can show that it's a retry.
  is_repeat = earlier is some(same)
    and same.crew == crew
    and same.instrument() == instrument
    and same.latest == reading
  if is_repeat and not is_numbered { return }

  @lines.put(ends, Measured {
    crew,
    latest: reading,
    previous: earlier?.latest,
    latest_with: unless_named_after(crew, instrument),
    previous_with: if earlier is some(was) {
      unless_named_after(crew, was.instrument())
    } else {
      none
    },
  })
}

// Records one request's readings in order, and uses up its serial. If it fails, the caller has to
// discard the change.
pub fn State.record_all(
  edit self,
  crew: Str,
  instrument: Str,
  readings: [Reading],
  serial: Serial?,
) {
  spec last = (old self).serial(crew) else 0

  // Any serial but the next is refused, before the survey can be found full, and changes nothing.
  claim (fails WrongSerial) == (serial is some(given) and given != last + 1)
  claim if fails WrongSerial(wrong) { wrong.last == last and identical(self, old self) }

  // A serial is used up exactly when all of its readings are taken, and no other count changes.
  claim if succeeds and serial is some(given) {
    @serial(crew) == given
  } else {
    identical(@serials, old @serials)
  }

  claim every other: Text { other == crew or @serial(other) == (old self).serial(other) }

  // Only a reading with no serial can be taken for a retry.
  claim before State.record(_, _, _, _, is_numbered) { is_numbered == (serial is not none) }

  // Each line is left with the book's last reading of it.
  claim if succeeds {
    every at, reading in readings {
      readings[at + 1..].any(later => later.ends() == reading.ends())
        or (@line(reading.ends()) is some(kept) and kept.holds(crew, instrument, reading))
    }
  }

  // Nothing else is touched.
  claim every other: Ends {
    readings.any(reading => reading.ends() == other) or @line(other) == (old self).line(other)
  }

  claim identical(self, State { ..old self, lines: @lines, serials: @serials })

  // The store's rule holds even of a book that stops partway.
  claim every ends: Ends {
    @line(ends) == (old self).line(ends) or @line(ends)?.latest.ends() == ends
  }

  last_saved = @serials.get(crew) else 0
  if serial is some(given) and given != last_saved + 1 { fail WrongSerial { last: last_saved } }

  for reading in readings {
    @record(crew, instrument, reading, is_numbered: serial is not none)
  }

  if serial is some(given) { @serials.put(crew, given) }
}

pub fn State.drop_line(edit self, ends: Ends) {
  // Both of the line's readings are forgotten, and nothing else is touched.
  claim succeeds == ((old self).line(ends) is not none)
  claim @line(ends) is none
  claim every other: Ends { other == ends or @line(other) == (old self).line(other) }

  claim identical(self, State { ..old self, lines: @lines })

  if not @lines.has(ends) { fail Rejection.missing }
  @lines.remove(ends)
}

// They're in the order of their ends, whatever order they arrived in.
pub fn State.all_lines(self) -> List<Measured> {
  claim every ends: Ends {
    if @line(ends) is some(measured) { result.has(measured) }
  }

  claim every measured in result {
    any ends: Ends { @line(ends) == measured }
  }

  @lines.all().values()
}

// ## Fields

// Returns the field that it replaced, unless that was the very same.
pub fn State.put_field(edit self, name: Str, take field: Field) -> Field? {
  spec was = (old self).field(name)

  claim if succeeds {
    result == if was == old field { none } else { was }
  }

  // The field is kept unless there's no room for it, and nothing else is touched.
  claim succeeds == ((old self).field(name) is not none or (old @fields).size() < max_fields)
  claim @field(name) == if succeeds { some(old field) } else { none }
  claim every other: Text { other == name or @field(other) == (old self).field(other) }

  claim identical(self, State { ..old self, fields: @fields })

  if @fields.size() >= max_fields and not @fields.has(name) { fail Rejection.full }
  earlier = @fields.get(name)
  replaced = if earlier == field { none } else { earlier }
  @fields.put(name, field)
  replaced
}

pub fn State.drop_field(edit self, name: Str) {
  // The field is forgotten, and nothing else is touched.
  claim succeeds == ((old self).field(name) is not none)
  claim @field(name) is none
  claim every other: Text { other == name or @field(other) == (old self).field(other) }

  claim identical(self, State { ..old self, fields: @fields })

  if not @fields.has(name) { fail Rejection.missing }
  @fields.remove(name)
}

pub fn State.existing_field(self, name: Str) -> Field {
  @fields.get(name) else fail Rejection.missing
}

pub fn State.all_fields(self) -> List<(Text, Field)> { @fields.all().to_list() }

// ## Corrections

// Replaces the instrument's correction. One that would change no reading just removes it.
pub fn State.correct(edit self, instrument: Str, correction: Correction) {
  // Only a new correction needs room.
  claim succeeds
    == (correction == no_correction
      or (old self).correction(instrument) is not none
      or (old @corrections).size() < max_corrections)
  claim if fails { identical(self, old self) }
  claim if succeeds {
    @correction(instrument) == if correction == no_correction { none } else { some(correction) }
  }

  // No other instrument is touched, and nor is any reading.
  claim every other: Text {
    other == instrument or @correction(other) == (old self).correction(other)
  }

  claim identical(self, State { ..old self, corrections: @corrections })

  if correction == no_correction {
    @corrections.remove(instrument)
    return
  }

  if @corrections.size() >= max_corrections and not @corrections.has(instrument) {
    fail Rejection.full
  }

  @corrections.put(instrument, correction)
}

pub fn State.all_corrections(self) -> Map<Text, Correction> {
  claim every instrument: Text { result.get(instrument) == @correction(instrument) }

  Map.of_pairs(@corrections.all().to_list())
}

// The text of every reply, less the newline at its end.
import ./correction { Correction }
import ./field { Field, duplicates }
import ./instruments
import ./plan { Plan, Spot }
import ./reading { Metres, Reading, Stone }
import ./rejection { BadRow, Clash, Rejection, WrongSerial }
import ./screening { Suspect }
import ./state { Measured, Renumbered }
import ./suggestion
import ./survey { Survey }

pub const done = "OK"

pub fn signed_in(name: Str) -> Text { "OK {name}" }

fn listing(rows: [Text]) -> Text {
  var text = "OK {rows.size}"
  for row in rows { text.add("\n{row}") }

  text
}

fn metres(mm: Int) -> Metres { Metres.units(mm) }

type SquareMetres = Decimal(2)

// Rounds to the nearest hundredth, which is 10,000 square millimetres.
fn square_metres(double_area: i128) -> SquareMetres {
  claim if double_area >= 0 { -10_000 < result.units * 20_000 - double_area <= 10_000 }

  SquareMetres.units(Int((double_area + 10_000) / 20_000))
}

expect square_metres(2_009_999) == 1.00 and square_metres(2_010_000) == 1.01

pub fn lines(survey: Survey) -> Text {
  listing(survey.lines.map(line => {
    reading = line.latest
    note = if line.instrument() == line.crew { "" } else { " with={line.instrument()}" }
    was = was_suffix(survey, line)
    "{reading.from} {reading.to} {reading.distance} {reading.bearing} {line.crew}{note}{was}"
  }))
}

fn was_suffix(survey: Survey, line: Measured) -> Text {
  if line.previous is some(was) and survey.differs(line) {
    " was={was.from},{was.to},{was.distance},{was.bearing},{line.previous_instrument()}"
  } else {
    ""
  }
}

// What a crew is told about the line that it has just sent.
pub fn verdict(survey: Survey, sent: Reading) -> Text {
  screening = survey.screen()
  standing = screening.standing(sent.ends()) else fail Rejection.missing
  "OK {standing.name} remeasure={screening.suspects().size}{differs_suffix(survey, [sent])}"
}

pub fn book_verdict(survey: Survey, sent: [Reading]) -> Text {
  "OK remeasure={survey.suspects().size}{differs_suffix(survey, sent)}"
}

fn differs_suffix(survey: Survey, sent: [Reading]) -> Text {
  count = survey.count_differing(sent)
  if count == 0 { "" } else { " differs={count}" }
}

pub fn field_named(replaced: Field?) -> Text {
  was = replaced else return done
  "OK was={was.stones.map(stone => "{stone}").join(",")}"
}

pub fn renumbered(counts: Renumbered) -> Text { "OK lines={counts.lines} fields={counts.fields}" }

pub fn remeasure(survey: Survey) -> Text {
  listing(survey.suspects().map(suspect => {
    (from, to) = suspect.line.ends
    miss = metres(suspect.bad_loop.offset.extent())
    evidence = "among={suspect.among} miss={miss} tolerance={metres(suspect.bad_loop.allowance)}"
    note = if suspect.line.is_confirmed { " confirmed" } else { "" }
    "{from} {to} {survey.crew_of((from, to))} {evidence}{note}"
  }))
}

// A row of figures is marked exactly while a line is waiting to be measured again.
spec fn is_rightly_marked(row: Str, list: [Suspect]) -> Bool {
  row.ends_with(" provisional") == (list.size > 0)
}

fn mark_for(survey: Survey, plan: Plan) -> Text {
  if survey.is_provisional(plan) { " provisional" } else { "" }
}

pub fn stones(survey: Survey) -> Text {
  claim before listing(rows) {
    if survey.suspects() returns list {
      every row in rows { is_rightly_marked(row, list) }
    }
  }

  // These are the rows that CORNERS is held to.
  claim before listing(rows) {
    if survey.plan() returns plan and stone_rows(plan, mark_for(survey, plan)) returns all {
      rows == all
    }
  }

  plan = survey.plan()
  listing(stone_rows(plan, mark_for(survey, plan)))
}

fn stone_rows(plan: Plan, mark: Str) -> List<Text> {
  plan.spots.map((stone, spot) => stone_row(stone, spot, mark))
}

fn stone_row(stone: Stone, spot: Spot, mark: Str) -> Text {
  claim result.ends_with(mark)
  claim if mark == "" { not result.ends_with(" provisional") }

  "{stone} {metres(spot.position.north)} {metres(spot.position.east)} origin={spot.origin}{mark}"
}

pub fn areas(survey: Survey, fields: [(Text, Field)]) -> Text {
  claim before listing(rows) {
    if survey.suspects() returns list {
      every row in rows { row.ends_with(" open") or is_rightly_marked(row, list) }
    }
  }

  plan = survey.plan()
  mark = mark_for(survey, plan)
  is_duplicate = duplicates(fields)
  listing(List.filled_by(fields.size, at => {
    (name, field) = fields[at]
    note = if is_duplicate[at] { " duplicate" } else { "" }
    match field.status(plan) {
      :open => "{name} open"
      :crossed => "{name} crossed{mark}"
      :closed(double_area) => "{name} closed {square_metres(double_area)}{note}{mark}"
    }
  }))
}

pub fn sides(survey: Survey, field: Field) -> Text {
  screening = survey.screen()
  listing(field.sides().map(ends => {
    "{ends.0} {ends.1} {screening.standing(ends)?.name else "unmeasured"}"
  }))
}

pub fn corners(survey: Survey, field: Field) -> Text {
  claim before listing(rows) {
    if survey.suspects() returns list {
      every row in rows { is_rightly_marked(row, list) }
    }
  }

  // Each row is also a row of STONES.
  claim before listing(rows) {
    if survey.plan() returns plan and stone_rows(plan, mark_for(survey, plan)) returns all {
      every row in rows { all.has(row) }
    }
  }

  plan = survey.plan()
  spots = field.corners(plan) else fail Rejection.open
  mark = mark_for(survey, plan)
  listing(List.filled_by(spots.size, at => stone_row(field.stones[at], spots[at], mark)))
}

fn turn_and_scale(correction: Correction) -> Text {
  "turn={correction.turn} scale={correction.scale}"
}

pub fn all_instruments(survey: Survey) -> Text {
  listing(instruments.usage(survey).map(((name, counts)) => {
    "{name} lines={counts.lines} listed={counts.listed} {turn_and_scale(survey.correction_of(name))}"
  }))
}

pub fn suggest(survey: Survey, fields: [(Text, Field)], instrument: Str) -> Text {
  found = suggestion.suggest(survey, fields, instrument) else fail Rejection.unclear
  list = survey.with_correction(instrument, found.correction).suspects()
  "OK {turn_and_scale(found.correction)} fields={found.fields} remeasure={list.size}"
}

// ## Refusals

pub fn rejected(reason: Rejection) -> Text { "ERR {reason.name}" }

pub fn bad_row(bad: BadRow) -> Text { "{rejected(bad.reason)} row={bad.row}" }

pub fn wrong_serial(wrong: WrongSerial) -> Text { "ERR serial last={wrong.last}" }

pub fn clash(obstacle: Clash) -> Text {
  match obstacle {
    :line((low, high)) => "ERR clash line={low},{high}"
    :field(name) => "ERR clash field={name}"
  }
}

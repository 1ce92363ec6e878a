// The text of the replies.
import ./reading { Ends, Metres }
import ./rejection { Rejection }
import ./survey { Survey }

fn listing(rows: [Text]) -> Text {
  var text = "OK {rows.size}"
  for row in rows { text.add("\n{row}") }

  text
}

fn metres(mm: Int) -> Metres { Metres.units(mm) }

pub fn lines(survey: Survey) -> Text {
  listing(survey.lines.map(line => {
    reading = line.latest
    "{reading.from} {reading.to} {reading.distance} {reading.bearing} {line.crew}"
  }))
}

// What a crew is told about the line that it has just sent.
pub fn verdict(survey: Survey, ends: Ends) -> Text {
  screening = survey.screen()
  standing = screening.standing(ends) else fail Rejection.missing
  "OK {standing.name} remeasure={screening.suspects().size}"
}

pub fn remeasure(survey: Survey) -> Text {
  listing(survey.screen().suspects().map(suspect => {
    (from, to) = suspect.line.ends
    miss = metres(suspect.bad_loop.offset.extent())
    evidence = "among={suspect.among} miss={miss} tolerance={metres(suspect.bad_loop.allowance)}"
    note = if suspect.line.is_confirmed { " confirmed" } else { "" }
    "{from} {to} {survey.crew_of((from, to))} {evidence}{note}"
  }))
}

pub fn stones(survey: Survey) -> Text {
  listing(survey.plan().spots.map((stone, spot) => {
    "{stone} {metres(spot.position.north)} {metres(spot.position.east)} origin={spot.origin}"
  }))
}

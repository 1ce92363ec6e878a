// The text of the replies.
import ./state { Measured }

fn listing(rows: [Text]) -> Text {
  var text = "OK {rows.size}"
  for row in rows { text.add("\n{row}") }

  text
}

pub fn lines(measured: [Measured]) -> Text {
  listing(measured.map(line => {
    reading = line.latest
    "{reading.from} {reading.to} {reading.distance} {reading.bearing} {line.crew}"
  }))
}

// Helps to find an instrument that's always off.
import ./survey { Survey }

// How many lines have their latest reading from an instrument, and how many of those are listed.
pub data Usage { lines: Int = 0, listed: Int = 0 }

// Has each instrument that has a correction or some line's latest reading, in the order of names.
pub fn usage(survey: Survey) -> List<(Text, Usage)> {
  var found = Map<Text, Usage>()
  for instrument, _ in survey.corrections { found[instrument] = Usage {} }

  listed = Set.of(survey.suspects().map(suspect => suspect.line.ends))
  for measured in survey.lines {
    edit counts = found.get_or_insert(measured.instrument(), Usage {})
    counts.lines += 1
    if listed.has(measured.latest.ends()) { counts.listed += 1 }
  }

  found.map((instrument, counts) => (instrument, counts)).sorted_by(row => row.0[..])
}

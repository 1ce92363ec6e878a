// Works out the correction that would fit an instrument to its neighbors.
import ./correction { Correction, Factor, Scale, Turn, no_correction }
import ./field { Field }
import ./geometry { Offset }
import ./line { walk_of }
import ./reading { Degrees, Ends }
import ./survey { Survey }

const min_length_mm = 10_000
const min_fields = 3

// `fields` is how many fields it comes from.
pub data Suggestion { correction: Correction, fields: Size }

// Returns none if too few fields count, or if they call for more than a correction can do.
pub fn suggest(survey: Survey, fields: [(Text, Field)], instrument: Str) -> Suggestion? {
  sides = sides_for(survey, instrument)
  from_splits(fields.filter_map(((_, field)) => split_of(field, sides)))
}

fn from_splits(measured: [Split]) -> Suggestion? {
  splits = measured.filter(split => split.counts())
  if splits.size < min_fields { return none }

  turn = try Turn.of(lower_median(splits.map(split => split.turn())))
  scale = try scale_of(lower_median(splits.map(split => split.squared_scale())))
  Suggestion { correction: Correction { turn, scale }, fields: splits.size }
}

// A line's offset from its lower stone, and whether it's from the instrument in question.
data Side { offset: Offset, is_own: Bool }

// The instrument's own sides are as they were sent, since a new correction replaces the old one.
fn sides_for(survey: Survey, instrument: Str) -> Map<Ends, Side> {
  Map.of(survey.lines, measured => {
    is_own = measured.instrument() == instrument
    correction = if is_own { no_correction } else { survey.correction_of(measured.instrument()) }
    offset = walk_of(correction.apply(measured.latest), survey.ratio).offset
    (measured.latest.ends(), Side { offset, is_own })
  })
}

// The walk around a field, as the sum of the instrument's own sides and the sum of the others.
data Split { own: Offset = Offset {}, others: Offset = Offset {} }

// Returns none if a side hasn't been measured.
fn split_of(field: Field, sides: Map<Ends, Side>) -> Split? {
  var split = Split {}
  for at, stone in field.stones {
    ends = field.side(at)
    side = try sides.get(ends)
    edit sum = if side.is_own { split.own } else { split.others }
    sum = if stone == ends.0 { sum.plus(side.offset) } else { sum.minus(side.offset) }
  }

  split
}

fn dot(a: Offset, b: Offset) -> i128 { i128(a.north) * b.north + i128(a.east) * b.east }

fn Split.counts(self) -> Bool {
  min(dot(@own, @own), dot(@others, @others)) >= min_length_mm * min_length_mm
}

// The clockwise angle that would point the instrument's sum back along the others'. The products
// are exact, so half a circle is always 180 and never -180.
fn Split.turn(self) -> Degrees {
  target = Offset {}.minus(@others)
  across = i128(@own.north) * target.east - i128(@own.east) * target.north
  angle = F64(across).atan2(F64(dot(@own, target)))
  Degrees.from_float(angle.to_degrees(), :half_up) else panic("an angle is a finite number")
}

// A scale can be exactly halfway between two millionths, as 100 m over 102.4 m is, and floats could
// round that either way. So until the median is known, it's kept as the square of its size in
// halves of a millionth, rounded down.
fn Split.squared_scale(self) -> i128 {
  dot(@others, @others) * 2_000_000 * 2_000_000 / dot(@own, @own)
}

// Rounds to six places, with a half going up. Returns none if that's out of range.
fn scale_of(squared_scale: i128) -> Scale? {
  halves = (try Int.of(squared_scale)).isqrt()
  Scale.of(Factor.units((halves + 1) / 2))
}

fn lower_median<T: Ordered + Copy>(values: [T]) -> T {
  require not values.is_empty()

  values.sorted()[(values.size - 1) / 2]
}

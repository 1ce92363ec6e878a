// A reading as the arithmetic sees it, and the tolerance that it's held to.
import ./correction { Corrected }
import ./geometry { Offset }
import ./reading { Ends, Stone }

// What a line may be off by however short it is, for setting up over a stone.
const base_allowance_mm = 10

// A line may also be off by one part in this many of its length.
pub type Ratio = Int where 100 <= it <= 1_000_000

// Where one or more lines lead when they're followed end to end, and how many millimetres that may
// be off by on each axis. Around a loop, these are the misclosure and the tolerance.
pub data Walk { offset: Offset = Offset {}, allowance: Int = 0 }

pub fn Walk.then(self, next: Walk) -> Walk {
  Walk { offset: @offset.plus(next.offset), allowance: @allowance + next.allowance }
}

pub fn Walk.reversed(self) -> Walk {
  Walk { offset: Offset {}.minus(@offset), allowance: @allowance }
}

// Whether a walk around a loop comes back to its start, within the tolerance.
pub fn Walk.closes(self) -> Bool { @offset.extent() <= @allowance }

// `walk` leads from the first of its ends to the second. A line is confirmed if its last two
// readings agree.
pub data Line { ends: Ends, walk: Walk, is_confirmed: Bool = false }

pub spec fn Line.ends_at(self, stone: Stone) -> Bool { stone == @ends.0 or stone == @ends.1 }

pub fn of(latest: Corrected, ratio: Ratio, previous: Corrected? = none) -> Line {
  // Only the latest reading counts. All that the previous one can do is to confirm it.
  claim result.ends == (min(latest.from, latest.to), max(latest.from, latest.to))
  claim result.walk == walk_of(latest, ratio)
  claim result.is_confirmed == (previous is some(earlier) and agree(latest, earlier, ratio))

  walk = walk_of(latest, ratio)
  is_confirmed =
    previous is some(earlier) and walk.then(walk_of(earlier, ratio).reversed()).closes()
  Line { ends: latest.ends(), walk, is_confirmed }
}

// Whether two readings differ by no more than their two allowances.
pub spec fn agree(a: Corrected, b: Corrected, ratio: Ratio) -> Bool {
  (first, second) = (walk_of(a, ratio), walk_of(b, ratio))
  limit = first.allowance + second.allowance
  -limit <= first.offset.north - second.offset.north <= limit
    and -limit <= first.offset.east - second.offset.east <= limit
}

// The walk from the reading's lower stone to its higher one.
pub fn walk_of(reading: Corrected, ratio: Ratio) -> Walk {
  claim result.allowance == 10 + reading.distance.units / ratio

  length = reading.distance.units
  angle = (F64(reading.bearing.units) / 1e6).to_radians()
  offset = Offset {
    north: whole_mm(F64(length) * angle.cos()),
    east: whole_mm(F64(length) * angle.sin()),
  }

  walk = Walk { offset, allowance: base_allowance_mm + length / ratio }
  if reading.from < reading.to { walk } else { walk.reversed() }
}

pub fn whole_mm(mm: F64) -> Int {
  mm.round().to_int() else panic("a length is a finite number")
}

// The village's map: one position for each stone, and the lines that went into it.
import ./geometry { Offset }
import ./line { Line, Walk }
import ./reading { Ends, Stone }

// `origin` is the lowest stone that this one is joined to, and `position` is measured from there.
pub data Spot { origin: Stone, position: Offset }

pub type Plan { pub readonly spots: Map<Stone, Spot>, walks: Map<Ends, Walk> }

// Panics if the spots would stretch any line beyond its allowance, so that a mistake in the
// adjustment can't become a wrong map.
pub fn Plan.new(take spots: Map<Stone, Spot>, lines: [Line]) -> Plan {
  var walks = Map<Ends, Walk>()
  for line in lines {
    if not fits(spots, line.ends, line.walk) { panic("the adjustment overstretched a line") }
    walks[line.ends] = line.walk
  }

  Plan { spots, walks }
}

pub fn Plan.has_line(self, ends: Ends) -> Bool { @walks.has(ends) }

pub fn Plan.position(self, stone: Stone) -> Offset? { @spots.get(stone)?.position }

fn fits(spots: Map<Stone, Spot>, ends: Ends, walk: Walk) -> Bool {
  from = spots.get(ends.0) else return false
  to = spots.get(ends.1) else return false
  to.position.minus(from.position).minus(walk.offset).extent() <= walk.allowance
}

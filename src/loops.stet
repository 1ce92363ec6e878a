// What a bad loop is, in terms of the lines alone. The search has to show one for each line that it
// lists, so this depends on nothing that the search works out.
import ./line { Line, Walk }
import ./reading { Stone }

// A line, as one step around a loop.
pub data Leg { line: Line, is_backward: Bool }

pub fn Leg.from(self) -> Stone {
  if @is_backward { @line.ends.1 } else { @line.ends.0 }
}

pub fn Leg.to(self) -> Stone {
  if @is_backward { @line.ends.0 } else { @line.ends.1 }
}

spec fn Leg.signed(self, distance: Int) -> Int {
  if @is_backward { -distance } else { distance }
}

pub spec fn northing(legs: [Leg]) -> Int { legs.sum(leg => leg.signed(leg.line.walk.offset.north)) }

pub spec fn easting(legs: [Leg]) -> Int { legs.sum(leg => leg.signed(leg.line.walk.offset.east)) }

pub spec fn tolerance(legs: [Leg]) -> Int { legs.sum(leg => leg.line.walk.allowance) }

// Whether each leg starts where the one before it ended.
pub spec fn are_joined(legs: [Leg]) -> Bool {
  every at in 1..legs.size { legs[at - 1].to() == legs[at].from() }
}

// Without this, a good line could be made part of a bad loop by going out along it and back.
spec fn visits_no_stone_twice(legs: [Leg]) -> Bool {
  every at, leg in legs {
    every earlier in 0..at { legs[earlier].from() != leg.from() }
  }
}

// Whether the legs lead back to their first stone, while their measurements don't.
pub spec fn is_bad_loop(legs: [Leg]) -> Bool {
  limit = tolerance(legs)
  legs.size > 0
    and are_joined(legs)
    and legs[legs.size - 1].to() == legs[0].from()
    and visits_no_stone_twice(legs)
    and not (-limit <= northing(legs) <= limit and -limit <= easting(legs) <= limit)
}

pub spec fn adds_up_to(legs: [Leg], walk: Walk) -> Bool {
  walk.offset.north == northing(legs)
    and walk.offset.east == easting(legs)
    and walk.allowance == tolerance(legs)
}

// Returns how far a bad loop misses by, and its tolerance, or none if the legs aren't a bad loop.
pub fn misclosure(legs: [Leg]) -> Walk? {
  claim (result is not none) == is_bad_loop(legs)
  claim if result is some(walk) { adds_up_to(legs, walk) }

  start = (try legs.first()).from()
  var walk = Walk {}, here = start, visited = Set<Stone>()
  for at, leg in legs {
    invariant adds_up_to(legs[..at], walk)
      and are_joined(legs[..at])
      and visits_no_stone_twice(legs[..at])
    invariant here == if at == 0 { start } else { legs[at - 1].to() }
    invariant every stone: Stone {
      visited.has(stone) == any earlier in 0..at { legs[earlier].from() == stone }
    }

    if leg.from() != here or not visited.add(here) { return none }
    walk = walk.then(if leg.is_backward { leg.line.walk.reversed() } else { leg.line.walk })
    here = leg.to()
  }

  if here == start and not walk.closes() { walk } else { none }
}

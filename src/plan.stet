// The plan of the village: one position for each stone, and the lines that went into it.
import ./geometry { Axis, Offset }
import ./line { Line, Walk }
import ./loops { Leg }
import ./reading { Ends, Stone, ends_of }

// `origin` is the lowest stone that this one is joined to, and `position` is measured from there.
pub data Spot { origin: Stone, position: Offset }

pub type Plan { pub readonly spots: Map<Stone, Spot>, pub readonly walks: Map<Ends, Walk> }
  // No line has been stretched by more than its allowance.
  claim every ends, walk in @walks { is_within_allowance(@spots, ends, walk) }

  // Both ends of a line are measured from the same stone, which is at zero and isn't above them.
  claim every ends, _ in @walks { @spots.get(ends.0)?.origin == @spots.get(ends.1)?.origin }
  claim every stone, spot in @spots {
    spot.origin <= stone
      and @spots.get(spot.origin) == Spot { origin: spot.origin, position: Offset {} }
  }

spec fn coordinate(spots: Map<Stone, Spot>, stone: Stone, axis: Axis) -> Int {
  spots.get(stone)?.position.along(axis) else 0
}

spec fn is_within_allowance(spots: Map<Stone, Spot>, ends: Ends, walk: Walk) -> Bool {
  north = coordinate(spots, ends.1, :north) - coordinate(spots, ends.0, :north) - walk.offset.north
  east = coordinate(spots, ends.1, :east) - coordinate(spots, ends.0, :east) - walk.offset.east
  spots.has(ends.0)
    and spots.has(ends.1)
    and -walk.allowance <= north <= walk.allowance
    and -walk.allowance <= east <= walk.allowance
}

// Panics if the spots would stretch any line beyond its allowance, or mix up their origins, so that
// a mistake in the adjustment can't become a wrong plan.
pub fn Plan.new(take spots: Map<Stone, Spot>, lines: [Line]) -> Plan {
  // The plan has just these lines, as they were measured.
  claim every line in lines { result.has_line(line.ends) }
  claim every ends, walk in result.walks {
    any line in lines { line.ends == ends and line.walk == walk }
  }

  claim result.spots == old spots

  for stone, spot in spots {
    if spot.origin > stone or not is_origin(spots, spot.origin) {
      panic("a stone has a false origin")
    }
  }

  var walks = Map<Ends, Walk>()
  for line in lines {
    if not fits(spots, line.ends, line.walk) { panic("a line doesn't fit its stones") }
    walks[line.ends] = line.walk
  }

  Plan { spots, walks }
}

pub fn Plan.has_line(self, ends: Ends) -> Bool { @walks.has(ends) }

fn is_origin(spots: Map<Stone, Spot>, stone: Stone) -> Bool {
  spots.get(stone) == Spot { origin: stone, position: Offset {} }
}

fn fits(spots: Map<Stone, Spot>, ends: Ends, walk: Walk) -> Bool {
  from = spots.get(ends.0) else return false
  to = spots.get(ends.1) else return false
  from.origin == to.origin
    and to.position.minus(from.position).minus(walk.offset).extent() <= walk.allowance
}

// ## Why no blunder can be spread

// Whether there's a line on the plan from each stone of the route to the next.
pub spec fn Plan.has_route(self, route: [Stone]) -> Bool {
  every at in 1..route.size { @has_line(ends_of(route[at - 1], route[at])) }
}

// How far the measurements say that a route goes along an axis.
spec fn Plan.measured(self, route: [Stone], axis: Axis) -> Int {
  [.., from, to] = route else return 0
  forward = @walks.get(ends_of(from, to))?.offset.along(axis) else 0
  @measured(route[..route.size - 1], axis) + if from < to { forward } else { -forward }
}

spec fn Plan.tolerance(self, route: [Stone]) -> Int {
  [.., from, to] = route else return 0
  @tolerance(route[..route.size - 1]) + (@walks.get(ends_of(from, to))?.allowance else 0)
}

// Whether the measurements around a loop add up to nothing, within its tolerance.
pub spec fn Plan.closes(self, route: [Stone]) -> Bool {
  -@tolerance(route) <= @measured(route, :north) <= @tolerance(route)
    and -@tolerance(route) <= @measured(route, :east) <= @tolerance(route)
}

// Any way at all around a plan's lines comes back to its start, within the tolerance.
pub proof fn every_loop_closes(plan: Plan, route: [Stone]) {
  require route.size > 0 and route[0] == route[route.size - 1] and plan.has_route(route)

  claim plan.closes(route)

  // On each axis the stones' positions cancel out around the loop, which leaves just the errors.
  errors_add_up(plan, route, :north)
  errors_add_up(plan, route, :east)  // The same goes for the easting.
}

proof fn errors_add_up(plan: Plan, route: [Stone], axis: Axis) {
  require route.size > 0 and plan.has_route(route)

  spec start = coordinate(plan.spots, route[0], axis)
  spec end = coordinate(plan.spots, route[route.size - 1], axis)

  claim -plan.tolerance(route) <= end - start - plan.measured(route, axis) <= plan.tolerance(route)

  if route.size > 1 { errors_add_up(plan, route[..route.size - 1], axis) }
}

pub spec fn Plan.has_legs(self, legs: [Leg]) -> Bool {
  every leg in legs { @walks.get(leg.line.ends) == leg.line.walk }
}

// The same goes for a loop that's given by its lines.
pub proof fn has_no_bad_loop(plan: Plan, legs: [Leg]) {
  require plan.has_legs(legs)

  claim not loops.is_bad_loop(legs)

  if legs.size > 0 and loops.are_joined(legs) { errors_of_legs_add_up(plan, legs) }
}

proof fn errors_of_legs_add_up(plan: Plan, legs: [Leg]) {
  require legs.size > 0 and plan.has_legs(legs) and loops.are_joined(legs)

  spec start = legs[0].from()
  spec end = legs[legs.size - 1].to()
  spec north = coordinate(plan.spots, end, :north) - coordinate(plan.spots, start, :north)
  spec east = coordinate(plan.spots, end, :east) - coordinate(plan.spots, start, :east)

  claim -loops.tolerance(legs) <= north - loops.northing(legs) <= loops.tolerance(legs)
  claim -loops.tolerance(legs) <= east - loops.easting(legs) <= loops.tolerance(legs)

  if legs.size > 1 { errors_of_legs_add_up(plan, legs[..legs.size - 1]) }
}

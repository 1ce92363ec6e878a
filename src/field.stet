// A field's boundary, and its area once that has closed.
import ./plan { Plan, Spot, every_loop_closes }
import ./polygon
import ./reading { Ends, Stone, ends_of }

pub const max_corners = 200

// The corner stones, in order around the field.
pub data Field { stones: List<Stone> } where 3 <= stones.size <= max_corners

pub fn Field.side(self, at: Size) -> Ends {
  require at < @stones.size

  ends_of(@stones[at], @stones[if at + 1 < @stones.size { at + 1 } else { 0 }])
}

pub fn Field.sides(self) -> List<Ends> { List.filled_by(@stones.size, at => @side(at)) }

// The corners from the lowest one, going toward its lower neighbor. No field has a corner twice, so
// two have the same outline exactly if they have the same set of sides. A u32 halves its memory.
fn Field.outline(self) -> List<u32> {
  lowest = @stones.find_min_by(stone => stone) else panic("a field has corners")
  var ring = (@stones[lowest..] + @stones[..lowest]).map(stone => u32(stone))
  if ring[1] > ring[ring.size - 1] { ring[1..].reverse() }
  ring
}

// For each of the fields, whether another has the same set of sides.
pub fn duplicates(fields: [(Text, Field)]) -> List<Bool> {
  var first_with = Map<List<u32>, Size>(), is_duplicate = List.filled(fields.size, false)
  for at, (_, field) in fields {
    first = first_with.get_or_insert(field.outline(), at)
    if first != at {
      is_duplicate[first] = true
      is_duplicate[at] = true
    }
  }

  is_duplicate
}

// The walk around the field, back to the stone that it started from.
spec fn Field.route(self) -> [Stone] { @stones + [@stones[0]] }

// Returns the spot of each corner, or none until every side is a line on the plan.
pub fn Field.corners(self, plan: Plan) -> List<Spot>? {
  claim (result is not none) == plan.has_route(@route())
  claim if result is some(found) {
    found.size == @stones.size
      and every at in 0..found.size { found[at] == plan.spots.get(@stones[at]) }
  }

  var corners = List<Spot>()
  for at, stone in @stones {
    if not plan.has_line(@side(at)) { return none }
    corners.push(plan.spots.get(stone) else panic("both ends of a line are on the plan"))
  }

  corners
}

pub proof fn neighbors_share_stones(plan: Plan, a: Field, b: Field, in_a: Size, in_b: Size) {
  require in_a < a.stones.size and in_b < b.stones.size and a.stones[in_a] == b.stones[in_b]

  claim if a.corners(plan) is some(of_a) and b.corners(plan) is some(of_b) {
    of_a[in_a] == of_b[in_b]
  }
}

pub type Status =
  | open                       // A side hasn't been measured, or has to be measured again.
  | crossed                    // The boundary crosses itself, so its stones may be out of order.
  | closed(double_area: i128)  // This is in square millimetres.

pub fn Field.status(self, plan: Plan) -> Status {
  // A field is open exactly until all of its sides are on the plan.
  claim (result is :open) == not plan.has_route(@route())

  // A field never gets an area from measurements that miss by more than the tolerance.
  claim if result is :closed(_) { plan.closes(@route()) }

  // Its area, and whether it's crossed, come from the very corners that `corners` gives.
  claim if @corners(plan) is some(spots) {
    ring = spots.map(spot => spot.position)
    area = polygon.double_enclosed(ring)
    if polygon.touches_itself(ring) or area == 0 {
      result is :crossed
    } else {
      result is :closed(found) and found == area
    }
  }

  spots = @corners(plan) else return :open
  ring = spots.map(spot => spot.position)
  proof every_loop_closes(plan, @route())
  if polygon.is_simple(ring) { :closed(polygon.double_area(ring)) } else { :crossed }
}

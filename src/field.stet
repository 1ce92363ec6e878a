// A field's boundary, and its area once that has closed.
import ./geometry { Offset }
import ./plan { Plan }
import ./polygon
import ./reading { Ends, Stone, ends_of }

pub const max_corners = 200

// The corner stones, in order around the field.
pub data Field { stones: List<Stone> } where 3 <= stones.size <= max_corners

pub fn Field.side(self, at: Size) -> Ends {
  require at < @stones.size

  ends_of(@stones[at], @stones[if at + 1 < @stones.size { at + 1 } else { 0 }])
}

pub fn Field.sides(self) -> List<Ends> { List.filled_by(@stones.size, at => @side(at)) }

// Returns the position of each corner, or none until every side is a line on the plan.
pub fn Field.corners(self, plan: Plan) -> List<Offset>? {
  var corners = List<Offset>()
  for at, stone in @stones {
    if not plan.has_line(@side(at)) { return none }
    corners.push(plan.position(stone) else panic("both ends of a line are on the plan"))
  }

  corners
}

pub type Status =
  | open                       // A side hasn't been measured, or has to be measured again.
  | crossed                    // The boundary crosses itself, so its stones may be out of order.
  | closed(double_area: i128)  // This is in square millimetres.

pub fn Field.status(self, plan: Plan) -> Status {
  corners = @corners(plan) else return :open
  if polygon.is_simple(corners) { :closed(polygon.double_area(corners)) } else { :crossed }
}

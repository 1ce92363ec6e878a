// What a crew measures: the distance and direction from one corner stone to another.

pub type Stone = Int where 1 <= it <= 999_999_999

pub type Metres = Decimal(3)
pub type Distance = Metres where 0 < it <= 10_000

// A bearing goes clockwise from north.
pub type Degrees = Decimal(6)
pub type Bearing = Degrees where 0 <= it < 360

pub data Reading { from: Stone, to: Stone, distance: Distance, bearing: Bearing } where from != to

// A crew may number its requests, so that a retry can be told from a new measurement.
pub type Serial = Int where 1 <= it <= 999_999_999

// A line is the same line from either end, so it's known by its stones with the lower one first.
pub type Ends = (Stone, Stone)

pub fn ends_of(a: Stone, b: Stone) -> Ends {
  claim result == (min(a, b), max(a, b))

  if a < b { (a, b) } else { (b, a) }
}

pub fn Reading.ends(self) -> Ends { ends_of(@from, @to) }

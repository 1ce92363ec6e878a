// What makes up for an instrument that's always off by the same angle and the same proportion.
import ./reading { Bearing, Degrees, Ends, Metres, Reading, Stone, ends_of }

pub type Turn = Degrees where -90 <= it <= 90

pub type Factor = Decimal(6)
pub type Scale = Factor where 0.9 <= it <= 1.1

pub data Correction { turn: Turn, scale: Scale }

// This is what an instrument has until it's given another.
pub const no_correction = Correction { turn: 0, scale: 1 }

// A reading that has had its correction. All arithmetic starts from one of these, and nothing can
// save one or correct it again. Its distance may be longer than any that can be sent.
pub type Corrected {
  pub readonly from: Stone,
  pub readonly to: Stone,
  pub readonly distance: Metres,
  pub readonly bearing: Bearing,
} where from != to and 0 < distance <= 11_000

pub fn Corrected.ends(self) -> Ends { ends_of(@from, @to) }

pub fn Correction.apply(self, reading: Reading) -> Corrected {
  claim result.from == reading.from and result.to == reading.to

  // The turn is added to the bearing, give or take a full circle.
  claim (result.bearing.units - reading.bearing.units - @turn.units) % 360_000_000 == 0

  // The distance is scaled to the nearest millimetre, and a half goes up.
  claim -500_000
    < result.distance.units * 1_000_000 - reading.distance.units * @scale.units
    <= 500_000

  // An instrument with no correction is taken at its word.
  claim if self == no_correction {
    result.distance == reading.distance and result.bearing == reading.bearing
  }

  distance = reading.distance.mul(@scale, :half_up) else panic("11 km fits in a number")
  bearing = Degrees.units((reading.bearing.units + @turn.units).floor_mod(360_000_000))
  Corrected { from: reading.from, to: reading.to, distance, bearing }
}

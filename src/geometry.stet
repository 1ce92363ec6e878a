// Flat geometry in whole millimetres, so that sums around a loop are exact.

pub type Axis = north | east

// How far one place is from another. A stone's position is its offset from an origin.
pub data Offset { north: Int = 0, east: Int = 0 }

pub fn Offset.plus(self, other: Offset) -> Offset {
  Offset { north: @north + other.north, east: @east + other.east }
}

pub fn Offset.minus(self, other: Offset) -> Offset {
  Offset { north: @north - other.north, east: @east - other.east }
}

pub fn Offset.along(self, axis: Axis) -> Int {
  match axis {
    :north => @north
    :east => @east
  }
}

// The larger of the northing and the easting, which is what a tolerance limits.
pub fn Offset.extent(self) -> Int { max(@north.abs(), @east.abs()) }

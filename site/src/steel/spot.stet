import json { Json }

// The sheet is half again as wide as it is tall.
pub const aspect = 1.5

pub type Thousandths = Int where 0 <= it <= 1000

// A place on the sheet, measured from its top left corner.
pub data Spot is Json { x: Thousandths, y: Thousandths }

pub fn Spot.across(self) -> F64 { F64(@x) / 1000.0 }
pub fn Spot.down(self) -> F64 { F64(@y) / 1000.0 }

// Measured in heights of the sheet, so that it's the same in every direction.
pub fn Spot.distance_to(self, other: Spot) -> F64 {
  ((@across() - other.across()) * aspect).hypot(@down() - other.down())
}

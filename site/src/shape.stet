import math { pi }
import ./spot { Spot }

// How far a tone moves a spot, in thousandths of the most that it moves any.
pub type Reach = Int where -1000 <= it <= 1000

// The pattern that the sheet makes as it rings at one tone. It has `across` humps from left to
// right, and `down` still lines from top to bottom.
pub data Shape { across: Int, down: Int }

// The hands keep the left and right edges still.
pub fn wave_across(humps: Int, x: F64) -> F64 { (F64(humps) * pi * x).sin() }

// The top and bottom edges are free to flap.
pub fn wave_down(still_lines: Int, y: F64) -> F64 { (F64(still_lines) * pi * y).cos() }

// From -1 to 1.
pub fn Shape.height_at(self, spot: Spot) -> F64 {
  wave_across(@across, spot.across()) * wave_down(@down, spot.down())
}

pub fn Shape.reach_at(self, spot: Spot) -> Reach {
  (@height_at(spot) * 1000.0).round().to_int_clamped(-1000, 1000)
}

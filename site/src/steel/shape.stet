import math { pi }
import ./spot { Spot }

// How far a tone moves a spot, in thousandths of the most that it moves any.
pub type Reach = Int where -1000 <= it <= 1000

// The pattern that the sheet makes as it rings at one tone. A wave has `across` humps from left to
// right, and `down` still lines from top to bottom. A bump is a dent ringing by itself.
pub type Shape = wave(across: Int, down: Int) | bump(middle: Spot)

// In heights of the sheet.
pub const bump_radius = 0.085

// From 1 at the bump's middle to 0 at its rim and beyond.
pub fn bump_height(distance: F64) -> F64 {
  max(1.0 - (distance / bump_radius).powi(2), 0.0).powi(2)
}

// The hands keep the left and right edges still.
pub fn wave_across(humps: Int, x: F64) -> F64 { (F64(humps) * pi * x).sin() }

// The top and bottom edges are free to flap.
pub fn wave_down(still_lines: Int, y: F64) -> F64 { (F64(still_lines) * pi * y).cos() }

// From -1 to 1.
pub fn Shape.height_at(self, spot: Spot) -> F64 {
  match self {
    :wave(across, down) => wave_across(across, spot.across()) * wave_down(down, spot.down())
    :bump(middle) => bump_height(spot.distance_to(middle))
  }
}

pub fn Shape.reach_at(self, spot: Spot) -> Reach {
  (@height_at(spot) * 1000.0).round().to_int_clamped(-1000, 1000)
}

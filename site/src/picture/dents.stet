// How the dents slope the sheet.
import ../steel/dent { Dent }
import ../steel/glimpse { Glimpse }
import ../steel/shape { bump_radius }
import ../steel/spot { aspect }
import ../steel/voice { tones_a_dent, wave_count }

// A dome's height is toward the viewer, in the sheet's heights.
pub data Dome { across: F64, down: F64, height: F64 }

pub fn domes_of(glimpse: Glimpse) -> List<Dome> {
  List.filled_by(glimpse.dents.size, i => {
    dent = glimpse.dents[i]
    first_tone = wave_count + tones_a_dent * i
    ringing = glimpse.swings[first_tone..first_tone + tones_a_dent].sum() * 1.5e-8
    Dome { across: dent.spot.across(), down: dent.spot.down(), height: height_of(dent) + ringing }
  })
}

fn height_of(dent: Dent) -> F64 {
  height = 0.018 + 0.009 * F64(dent.depth)
  if dent.side == :outward { height } else { -height }
}

// Adds the slopes of `bump_height` to the row of pixels that's `down` of the way down the sheet.
pub fn Dome.add_slopes(self, down: F64, edit rightward: [F64], edit downward: [F64]) {
  y = (down - @down) / bump_radius
  if y.abs() >= 1.0 { return }
  width = F64(rightward.size)
  reach = bump_radius / aspect
  first = ((@across - reach) * width).to_int_clamped(0, rightward.size)
  end = ((@across + reach) * width + 1.0).to_int_clamped(0, rightward.size)
  for i in first..end {
    x = ((F64(i) + 0.5) / width - @across) / reach
    steepness = -4.0 * @height / bump_radius * max(1.0 - x * x - y * y, 0.0)
    rightward[i] += steepness * x
    downward[i] += steepness * y
  }
}

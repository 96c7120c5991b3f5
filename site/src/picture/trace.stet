// One instant of the score, as a column of pixels with the high tones at the top.
import ../steel/glimpse { Glimpse }
import ../steel/mixer { carrying }

pub const trace_height = 150
const lowest_hertz = 35.0
const highest_hertz = 16_000.0

// From 0 at the top to 1 at the bottom. Every octave takes the same room.
pub fn depth_of(hertz: F64) -> F64 {
  (highest_hertz / hertz).ln() / (highest_hertz / lowest_hertz).ln()
}

// A tone is shared between the two rows that it falls between, so that it glides smoothly.
fn powers_by_row(glimpse: Glimpse) -> List<F64> {
  var powers = List.filled(trace_height, 0.0)
  for i, hertz in glimpse.hertz {
    position = depth_of(hertz) * F64(trace_height) - 0.5
    row = position.floor().to_int(0, trace_height - 2) else continue
    power = (glimpse.amplitudes[i] * carrying(hertz)).powi(2)
    powers[row] += power * (F64(row + 1) - position)
    powers[row + 1] += power * (position - F64(row))
  }

  powers
}

// Louder is hotter, as steel is: clear, then red, orange and white. It's four bytes to a pixel.
pub fn trace_of(glimpse: Glimpse) -> List<u8> {
  powers_by_row(glimpse).flat_map(power => {
    heat = ((power + 1.0).log10() - 7.6) / 4.6
    [0.5 + 0.9 * heat, 1.5 * heat - 0.5, 2.8 * heat - 2.0, 2.2 * heat].map(
      part => u8((255.0 * part).to_int_clamped(0, 255))
    )
  })
}

// How high each tone is, and how bending changes that.
import ./spot { aspect }

// The slowest wobble of the sheet when it's flat.
const lowest_hertz = 4.5

// A curve is what makes a drum's wall stiff. This is the most that it adds to a tone.
const greatest_lift = 640.0

// A `curve` is 0 when the sheet is pulled flat, and 1 when it's arched as far as it goes. Left
// alone, it keeps some of the drum's own.
pub const resting_curve = 0.4

// `flat` is the tone's pitch when the sheet is flat, and `lift` is what a full curve adds to it.
// The dents multiply the whole by `stiffening`.
pub data Tuning { flat: F64, lift: F64 = 0.0, stiffening: F64 = 1.0 }

// A tone's pitch goes with the square of how tightly its humps are packed. The extra power spreads
// a few hundred tones over the range where a real sheet has thousands.
pub fn Tuning.of_wave(humps: Int, still_lines: Int) -> Tuning {
  across = F64(humps).powi(2)
  down = (F64(still_lines) * aspect).powi(2)
  Tuning {
    flat: lowest_hertz * (across + down).pow(1.08),
    lift: greatest_lift * down / (across + down),
  }
}

// The lift carries the low tones a long way, which is the whoop, and the tension of the bend takes
// all of them a little way.
pub fn Tuning.hertz(self, curve: F64) -> F64 {
  lifted = @lift * curve
  tension = 1.0 + 0.3 * (curve - resting_curve)
  (@flat * @flat + lifted * lifted).sqrt() * tension * @stiffening
}

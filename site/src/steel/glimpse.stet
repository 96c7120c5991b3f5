// What the page gets to see of the sheet in each frame. The audio thread has to copy it, so it's a
// few flat lists and not the sheet itself.
import ./cue { Cue }
import ./dent { Dent }
import ./hands { Pose }
import ./ring { Ring }
import ./sheet { Sheet }

// The first three lists have an item for each of the sheet's tones, in the sheet's order.
pub data Glimpse {
  amplitudes: List<F64>,
  hertz: List<F64>,

  // How far each tone has swung at this instant of the slow motion.
  swings: List<F64>,
  dents: List<Dent>,
  clicks_brought: List<Int> = [],
  pose: Pose,
  ring: Ring = :normal,

  // What is being performed.
  cue: Cue? = none,
}

pub fn Glimpse.of(sheet: Sheet) -> Glimpse {
  claim result.amplitudes.size == sheet.tones.size and result.hertz.size == sheet.tones.size
  claim every i, tone in sheet.tones {
    identical(result.amplitudes[i], tone.amplitude()) and identical(result.hertz[i], tone.hertz)
  }

  claim result.swings.size == sheet.tones.size
  claim every i, tone in sheet.tones {
    identical(result.swings[i], result.amplitudes[i] * tone.slow_phase.sin())
  }

  claim identical(result.dents, sheet.dents) and result.pose == sheet.hands.pose
  claim result.ring == sheet.ring

  // The page says "Silent" just when it's true.
  claim result.is_silent() == sheet.is_silent()

  Glimpse {
    amplitudes: sheet.tones.map(tone => tone.amplitude()),
    hertz: sheet.tones.map(tone => tone.hertz),
    swings: sheet.tones.map(tone => tone.amplitude() * tone.slow_phase.sin()),
    dents: sheet.dents,
    clicks_brought: sheet.clicks_brought,
    pose: sheet.hands.pose,
    ring: sheet.ring,
  }
}

pub fn Glimpse.is_silent(self) -> Bool { @amplitudes.all(amplitude => amplitude == 0.0) }

// A dent that's been swapped in hasn't popped here, whatever its count.
pub fn Glimpse.has_popped(self, index: Size) -> Bool {
  @dents[index].clicks > (@clicks_brought.get(index) else 0)
}

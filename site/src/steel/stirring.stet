// How moving hands put energy into the sheet.
import ./hands { Motion }
import ./shape { Shape }
import ./tone { Tone, max_energy }

// The hands are slow and broad, so they reach only this many of the lowest tones.
const slow_tones = 14

// These set how hard the player has to work. A shake starts to spill at about a third of its full
// size, five times a second.
const shaking_power = 2700.0
const flexing_power = 30_000_000.0

// Shaking throws the whole sheet about, and its work goes with the square of the hands' speed.
// Bending sings mostly through the tones of one hump. It never fills a tone past its brim, which
// keeps the whoop clean.
pub fn stir(edit tones: [Tone], motion: Motion) {
  shaking = shaking_power * F64(motion.lift).powi(2)
  flexing = flexing_power * F64(motion.bend.abs())
  for edit tone in tones[..slow_tones] {
    below_brim = max(tone.brim - tone.energy, 0)
    tone.absorb((flexing * share_of_flexing(tone.shape)).to_int_clamped(0, below_brim))
    tone.absorb(shaking.to_int_clamped(0, max_energy))
  }
}

table share_of_flexing(shape: Shape) -> F64 {
  :wave(1, 1) => 1.0
  :wave(1, 2) => 0.25
  :wave(1, 3) => 0.04
  :wave(2, 1) => 0.06
  :wave(1, 0) => 0.04
  :wave(_, 0) => 0.0
  else        => 0.004
}

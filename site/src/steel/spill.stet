// A thin sheet that swings far enough stretches itself, and that ties its tones together. Here each
// tone is a cup, and one that's over its brim slops into a higher one. The avalanches that follow
// are the thunder, and they reach the highest tones only if the hands keep pouring.
import ./tone { Tone, total_energy }
import ./voice { wave_count }

// Stet's own generator works in 64 bits, which is too slow for a browser's audio thread.
pub type Dice { state: u32 = 2_463_534_242 }

pub fn Dice.new() -> Dice { Dice {} }

// This is Marsaglia's xorshift.
pub fn Dice.below(edit self, limit: u16) -> Int {
  require limit > 0
  claim 0 <= result < limit

  @state ^= @state <<% 13
  @state ^= @state >> 17
  @state ^= @state <<% 5
  @state % limit
}

// A tone that's over its brim slops in about one tick of this many.
const ticks_a_slop = 7

// A slop is shared among several tones, since one alone would be heard as a whistle.
const splashes_a_slop = 6

// The waves have to come first, in order of pitch.
pub fn spill(edit tones: [Tone], edit dice: Dice) {
  claim total_energy(tones) == old total_energy(tones)
  claim if old tones.all(tone => tone.energy <= tone.brim) { identical(tones, old tones) }

  for from in 0..wave_count {
    if tones[from].energy <= tones[from].brim or dice.below(ticks_a_slop) > 0 { continue }
    for _ in 0..splashes_a_slop {
      // A splash goes up by as much as an octave or so.
      to = from + 1 + dice.below(u16(min(from + 16, 200)))
      if to < wave_count { splash(edit tones, from, to) }
    }
  }
}

fn splash(edit tones: [Tone], from: Size, to: Size) {
  require from < to < tones.size

  amount = min(tones[from].energy / 8, tones[to].room())
  tones[from].give_up(amount)
  tones[to].absorb(amount)
}

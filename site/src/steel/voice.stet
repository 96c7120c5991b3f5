// Which tones a sheet has, and what its dents do to them.
import math
import ./dent { Dent }
import ./shape { Shape }
import ./spot { Spot }
import ./tone { Tone }

pub const most_across = 24
pub const most_down = 15
pub const wave_count = most_across * (most_down + 1)

// In order of their pitch on a flat sheet.
pub fn wave_tones() -> List<Tone> {
  claim result.size == wave_count and result.all(tone => tone.energy == 0)

  var tones = List.filled_by(wave_count, i => Tone.of_wave(1 + i % most_across, i / most_across))
  tones.sort_with((a, b) => a.tuning.flat < b.tuning.flat)
  tones
}

const lowest_note_hertz = 220.0

// A dent has a note, the octave above it, and a snap that's over in a few ticks.
pub const tones_a_dent = 3

pub fn dent_tones(middle: Spot) -> List<Tone> {
  [
    Tone.of_bump(middle, lowest_note_hertz, 30),
    Tone.of_bump(middle, lowest_note_hertz * 2.01, 9),
    Tone.of_bump(middle, lowest_note_hertz * 6.3, 2),
  ]
}

// Each tone is stiffened by just what these dents add to it.
pub spec fn are_in_tune(tones: [Tone], dents: [Dent]) -> Bool {
  every tone in tones {
    identical(tone.tuning.stiffening, (semitones_added(tone.shape, dents) / 12.0).exp2())
  }
}

pub fn retune(edit tones: [Tone], dents: [Dent]) {
  claim are_in_tune(tones, dents)

  for edit tone in tones {
    tone.stiffen((semitones_added(tone.shape, dents) / 12.0).exp2())
  }
}

fn semitones_added(shape: Shape, dents: [Dent]) -> F64 {
  if shape is :bump(middle) {
    return math.sum_of(dents, dent => if dent.spot == middle { F64(dent.note()) } else { 0.0 })
  }

  // A stiff spot raises a wave by the square of how much that wave moves it. More than an octave
  // would take the top tones past what the speakers can play.
  min(math.sum_of(dents, dent => dent.stiffness() * shape.height_at(dent.spot).powi(2)), 12.0)
}

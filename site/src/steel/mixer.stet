// Turns the tones' swinging into samples, for two ears.
import math { tau }
import ./spot { Spot }
import ./tone { Tone, ticks_a_second }

pub const sample_rate = 48_000
pub const frames_a_tick = sample_rate / ticks_a_second
pub const samples_a_tick = 2 * frames_a_tick

// Each ear listens to one spot. Because a tap's high tones get there before its low ones, a tap has
// the falling chirp of real sheet metal.
const left_ear = Spot { x: 137, y: 971 }
const right_ear = Spot { x: 829, y: 17 }

// A slow wobble only pushes air round the sheet's edges, so it's seen and hardly heard.
pub fn carrying(hertz: F64) -> F64 { hertz * hertz / (hertz * hertz + 70.0 * 70.0) }

fn pickup(tone: Tone, ear: Spot) -> F64 {
  // A dent is light, so the same energy moves it much further. It's louder in the nearer ear.
  if tone.shape is :bump(middle) { return 7.0 - 4.0 * (middle.across() - ear.across()).abs() }

  // No wave is lost altogether by having a still line at the ear.
  strength = 0.4 + 0.6 * tone.shape.height_at(ear).abs()

  // Both ears hear it swing the same way, or they would cancel on a single speaker.
  strength.copysign(tone.shape.height_at(left_ear))
}

// How loud a tone is, for each unit of its amplitude.
const full_scale = 1.0 / 7_000_000.0

pub type Mixer {
  // These go one frame past the tick, to where the next one has to begin.
  sums: List<F64> = List.filled(samples_a_tick + 2, 0.0),

  // This turns a crash down as a whole, which is kinder to it than rounding off its peaks.
  gain: F64 = 1.0,
}
  claim @sums.size == samples_a_tick + 2

pub fn Mixer.new() -> Mixer { Mixer {} }

pub fn Mixer.turned_down() -> Mixer { Mixer { gain: 0.0 } }

// A NaN doesn't count, so only tests say that there are none.
pub spec fn clips(sample: F32) -> Bool { sample.abs() > 1.0 }

// Writes the sound of the tick that the tones have just been through, with the left and right
// samples in turn.
pub fn Mixer.mix(edit self, tones: [Tone], edit samples: [F32]) {
  require samples.size == samples_a_tick
  claim if tones.all(tone => tone.is_still()) { samples.all(sample => sample == 0.0) }
  claim samples.all(sample => not clips(sample))

  left_off = [@sums[samples_a_tick], @sums[samples_a_tick + 1]]
  @sums.fill(0.0)
  var power = 0.0
  for tone in tones {
    if tone.is_still() { continue }
    volume = full_scale * carrying(tone.hertz)
    (left, right) = (volume * pickup(tone, left_ear), volume * pickup(tone, right_ear))
    add_tone(tone, left, right, edit @sums)
    power += F64(tone.energy) * (left * left + right * right)
  }

  ease_from(left_off, edit @sums)

  // The gain falls at once, and comes back slowly.
  wanted = 1.0 / (1.0 + power / 0.3).sqrt()
  change = (wanted - @gain) * (if wanted < @gain { 0.5 } else { 0.02 })
  if tones.all(tone => tone.is_still()) {
    samples.fill(0.0)
  } else {
    for i, edit sample in samples {
      sample = F32(soften(@sums[i] * (@gain + change * F64(i) / F64(samples.size))))
    }
  }

  @gain += change
}

// A sine's next sample follows from its last two, which saves calling `sin` for each.
fn add_tone(tone: Tone, left: F64, right: F64, edit sums: [F64]) {
  step = tau * tone.hertz / F64(sample_rate)
  start = tone.phase - step * F64(frames_a_tick)
  twice_cosine = 2.0 * step.cos()
  var amplitude = F64(tone.earlier_energy).sqrt()
  growth = (tone.amplitude() - amplitude) / F64(frames_a_tick)
  var previous = (start - step).sin(), current = start.sin()
  for frame in 0..=frames_a_tick {
    height = amplitude * current
    sums[2 * frame] += left * height
    sums[2 * frame + 1] += right * height
    next = twice_cosine * current - previous
    previous = current
    current = next
    amplitude += growth
  }
}

// Between two ticks a tone can be muffled, slide to a pitch that carries less, or go with its dent.
// A jump would be heard as a click, so the difference is spread over the tick.
fn ease_from(left_off: [F64; 2], edit sums: [F64]) {
  for side in 0..2 {
    jump = sums[side] - left_off[side]
    for frame in 0..frames_a_tick {
      sums[2 * frame + side] -= jump * F64(frames_a_tick - frame) / F64(frames_a_tick)
    }
  }
}

// Rounds off a peak that would clip, and leaves a quiet sample almost as it is.
fn soften(sample: F64) -> F64 {
  claim if not sample.is_nan() { result.abs() <= 1.0 }

  held = sample.clamp(-1.5, 1.5)
  0.95 * (held - held * held * held / 6.75)
}

// One of the sheet's ways of ringing. Its energy is counted in whole units, so that the rules about
// it can be proved exactly, and so that fading ends in true silence.
import math { tau }
import ./ring { Ring }
import ./shape { Shape }
import ./spot { Spot }
import ./tuning { Tuning, resting_curve }

// The sheet's time passes in ticks, each of which is 128 samples at 48 kHz.
pub const ticks_a_second = 375

// A tone's amplitude is the square root of its energy.
const max_amplitude = 10_000_000
pub const max_energy = max_amplitude * max_amplitude
pub type Energy = Int where 0 <= it <= max_energy

// In each tick at Normal, a tone whose life is 100 loses a hundredth of its energy.
pub const max_life_at_normal = 132
pub type Life = Int where 1 <= it <= max_life_at_normal

// At Long a tone lives twice as long, and at no ring does one fade more slowly than this.
pub const max_life_at_long = 2 * max_life_at_normal

pub type Force = Int where 1 <= it <= 2000

// A soft thing is slow to rebound, so it does little to the tones that are above `brightness`
// hertz.
pub data Blow { spot: Spot, force: Force, brightness: F64 }

pub type Tone {
  pub readonly shape: Shape,
  pub readonly tuning: Tuning,
  pub readonly life: Life,

  // With more energy than this, the tone spills into higher ones.
  pub readonly brim: Energy,
  pub readonly hertz: F64,
  pub readonly energy: Energy = 0,

  // What the energy was when the latest tick began.
  pub readonly earlier_energy: Energy = 0,

  // The tone moves the sheet by the sine of this, at a speed that goes with its cosine.
  pub readonly phase: F64 = 0.0,

  // No screen is quick enough for the true phase, so the picture goes by this one.
  pub readonly slow_phase: F64 = 0.0,
}

pub fn Tone.of_wave(across: Int, down: Int) -> Tone {
  tuning = Tuning.of_wave(across, down)
  Tone {
    shape: :wave(across, down),
    tuning,
    life: life_at(tuning.flat),
    brim: brim_at(tuning.flat),
    hertz: tuning.hertz(resting_curve),
  }
}

// A dent is too stiff to spill.
pub fn Tone.of_bump(middle: Spot, hertz: F64, life: Life) -> Tone {
  Tone { shape: :bump(middle), tuning: Tuning { flat: hertz }, life, brim: max_energy, hertz }
}

fn brim_at(hertz: F64) -> Energy {
  (1.6e12 / (1.0 + hertz / 50.0)).to_int_clamped(0, max_energy)
}

// The hands damp the lowest tones, and the air damps the highest.
fn life_at(hertz: F64) -> Life {
  held = 0.15 + 0.85 * hertz / (hertz + 110.0)
  (190.0 * held / (1.0 + hertz / 2200.0)).to_int_clamped(1, max_life_at_normal)
}

pub fn Tone.amplitude(self) -> F64 { F64(@energy).sqrt() }

// It had no energy at any time in the latest tick.
pub fn Tone.is_still(self) -> Bool { @energy == 0 and @earlier_energy == 0 }

pub fn Tone.stiffen(edit self, stiffening: F64) {
  @hertz *= stiffening / @tuning.stiffening
  @tuning.stiffening = stiffening
}

pub fn Tone.force_of(self, blow: Blow) -> Force {
  (F64(blow.force) / (1.0 + @tuning.flat / blow.brightness)).to_int_clamped(1, 2000)
}

// How hard a blow is on a tone depends neither on where it lands, nor on how the tone is ringing.
pub proof fn force_goes_by_pitch_alone(tone: Tone, other: Tone, blow: Blow, spot: Spot) {
  require identical(tone.tuning.flat, other.tuning.flat)

  claim other.force_of(Blow { ..blow, spot }) == tone.force_of(blow)
}

// A tone's energy is its speed squared, plus what's stored in how far it has swung. A blow keeps
// what's stored, and adds to the speed its force times how far the tone moves the spot.
pub spec fn Tone.after_blow(self, blow: Blow) -> Tone {
  push = @force_of(blow) * @shape.reach_at(blow.spot)
  if push == 0 { return self }
  stored = @energy - @speed() * @speed()
  Tone {
    ..self,
    energy: min(stored + (@speed() + push) * (@speed() + push), max_energy),
    phase: kicked(@phase, @amplitude(), F64(push)),
    slow_phase: kicked(@slow_phase, @amplitude(), F64(push)),
  }
}

// A blow changes the tone's speed at once, so it can also check a tone that's swinging toward it.
pub fn Tone.strike(edit self, blow: Blow) {
  spec reach = old @shape.reach_at(blow.spot)
  spec amplitude = old @force_of(blow) * reach
  claim identical(self, old @after_blow(blow))
  claim if old @energy == 0 { @energy == amplitude * amplitude }
  claim if reach == 0 { identical(self, old self) }

  // A light tap can't blast a ringing tone, or stop it dead.
  claim @energy == max_energy or differ_in_amplitude_by_at_most(old @energy, @energy, amplitude)

  kick = @force_of(blow) * @shape.reach_at(blow.spot)
  if kick == 0 { return }

  speed = @speed()
  new_speed = speed + kick
  proof kick_is_bounded(@energy, speed, kick)
  @phase = kicked(@phase, @amplitude(), F64(kick))
  @slow_phase = kicked(@slow_phase, @amplitude(), F64(kick))
  @energy = min(@energy - speed * speed + new_speed * new_speed, max_energy)
}

// The square roots of two energies are at most `gap` apart. It's squared out, to keep it exact.
spec fn differ_in_amplitude_by_at_most(a: Int, b: Int, gap: Int) -> Bool {
  excess = a + b - gap * gap
  excess <= 0 or excess * excess <= 4 * a * b
}

proof fn kick_is_bounded(energy: Int, speed: Int, kick: Int) {
  require speed * speed <= energy

  spec kicked_energy = energy - speed * speed + (speed + kick) * (speed + kick)
  claim differ_in_amplitude_by_at_most(energy, kicked_energy, kick)

  // This is never negative, because no tone moves faster than its amplitude.
  prove energy * kicked_energy - (energy + speed * kick) * (energy + speed * kick)
    == kick * kick * (energy - speed * speed)
}

// The phase at which the tone is in the same place as before, and is moving faster by `kick`.
fn kicked(phase: F64, amplitude: F64, kick: F64) -> F64 {
  (amplitude * phase.sin()).atan2(amplitude * phase.cos() + kick)
}

fn Tone.speed(self) -> Int {
  claim result * result <= @energy

  fastest = @top_speed()
  (@amplitude() * @phase.cos()).to_int_clamped(-fastest, fastest)
}

// The amplitude, rounded down.
fn Tone.top_speed(self) -> Size {
  claim result * result <= @energy

  amplitude = @amplitude()
  fastest = amplitude.to_int_clamped(0, max_amplitude)

  // The square root's own rounding is too small to carry a whole number's square past the energy.
  prove F64(fastest) <= amplitude
  fastest
}

// Begins a tick, by swinging for that long at the pitch that this curve gives.
pub fn Tone.swing(edit self, curve: F64) {
  claim @energy == old @energy

  @earlier_energy = @energy
  @hertz = @tuning.hertz(curve)
  @phase = a_tick_later(@phase, @hertz)
  @slow_phase = a_tick_later(@slow_phase, slowed(@hertz))
}

fn a_tick_later(phase: F64, hertz: F64) -> F64 {
  turns = phase / tau + hertz / F64(ticks_a_second)
  tau * (turns - turns.floor())
}

// With a square root, waves of every length cross the picture at one speed, so a tap shows as a
// ring.
fn slowed(hertz: F64) -> F64 {
  if hertz < 12.0 { hertz } else { 2.0 + 0.11 * hertz.sqrt() }
}

pub fn Tone.room(self) -> Energy { max_energy - @energy }

pub fn Tone.give_up(edit self, amount: Energy) {
  require amount <= @energy

  @energy -= amount
}

// Takes as much of the energy as it has room for.
pub fn Tone.absorb(edit self, amount: Energy) { @energy = min(@energy + amount, max_energy) }

pub fn Tone.fade(edit self, ring: Ring) {
  claim identical(self, Tone { ..old self, energy: @energy })
  claim @energy * max_life_at_long <= old @energy * (max_life_at_long - 1)
  claim ring == :long or @energy * max_life_at_normal <= old @energy * (max_life_at_normal - 1)

  @energy = match ring {
    :short => faded(faded(@energy, @life), @life)
    :normal => faded(@energy, @life)
    :long => half_faded(@energy, @life)
  }
}

// The loss is rounded up, so that even the last unit goes.
fn faded(energy: Energy, life: Life) -> Energy { energy - energy.ceil_div(life) }

// Two of these come to one whole fade. Each takes a little more than half its share, since the
// second has less to take from. Just doubling the life would let a dent's snap ring a fifth too
// long.
fn half_faded(energy: Energy, life: Life) -> Energy { energy - (2 * energy).ceil_div(4 * life - 1) }

pub spec fn total_energy(tones: [Tone]) -> Int { tones.sum(tone => tone.energy) }

pub fn strike_all(edit tones: [Tone], blow: Blow) {
  for edit tone in tones { tone.strike(blow) }
}

pub fn swing_all(edit tones: [Tone], curve: F64) {
  claim total_energy(tones) == old total_energy(tones)
  claim if old total_energy(tones) == 0 { tones.all(tone => tone.is_still()) }

  for edit tone in tones { tone.swing(curve) }
}

pub fn fade_all(edit tones: [Tone], ring: Ring) {
  claim total_energy(tones) * max_life_at_long <= old total_energy(tones) * (max_life_at_long - 1)
  claim ring == :long
    or total_energy(tones) * max_life_at_normal
      <= old total_energy(tones) * (max_life_at_normal - 1)
  claim if old tones.all(tone => tone.is_still()) { tones.all(tone => tone.is_still()) }

  for edit tone in tones { tone.fade(ring) }
}

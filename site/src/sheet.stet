// The sheet itself: its tones, and the hands that hold it. Both the sound and the picture are made
// from this one value.
import ./hands { Hands, Motion, Pose }
import ./shape { Shape }
import ./tone { Blow, Tone, longest_life, max_energy }
import ./tuning { Tuning }

pub const most_across = 24
pub const most_down = 15

// The tones are in order of their pitch on a flat sheet.
pub type Sheet { pub readonly tones: List<Tone>, pub readonly hands: Hands = Hands {} }

pub fn Sheet.new() -> Sheet {
  var shapes = List<Shape>()
  for across in 1..=most_across {
    for down in 0..=most_down { shapes.push(Shape { across, down }) }
  }

  shapes.sort_with((a, b) => Tuning.of(a).flat < Tuning.of(b).flat)
  Sheet { tones: shapes.map(shape => Tone(shape)) }
}

pub spec fn Sheet.energy(self) -> Int { @tones.sum(tone => tone.energy) }

pub fn Sheet.is_silent(self) -> Bool { @tones.all(tone => tone.energy == 0) }

pub fn Sheet.move_hands(edit self, goal: Pose) { @hands.goal = goal }

pub fn Sheet.tap(edit self, blow: Blow) {
  claim @tones.size == old @tones.size
  claim every i, before in old @tones {
    reach = before.shape.reach_at(blow.spot)
    amplitude = before.force_of(blow) * reach
    (before.energy > 0 or @tones[i].energy == amplitude * amplitude)
      and (reach != 0 or identical(@tones[i], before))
  }

  for edit tone in @tones { tone.strike(blow) }
}

// The slowest tone is the whole sheet flapping, so it bends the sheet just as the hands do. That's
// the wobble in the pitch of all the others.
pub fn Sheet.curve(self) -> F64 {
  flap = @tones[0].amplitude() * @tones[0].phase.sin() / flap_of_full_curve
  (@hands.pose.curve() + flap).clamp(0.0, 1.2)
}

const flap_of_full_curve = 12_000_000.0

// Lets one tick pass.
pub fn Sheet.advance(edit self) {
  claim if old @hands.are_still() {
    @hands.are_still() and @energy() * longest_life <= old @energy() * (longest_life - 1)
  }

  motion = if @hands.are_still() { none } else { some(@hands.glide()) }
  curve = @curve()
  for edit tone in @tones { tone.swing(curve) }
  if motion is some(moved) { stir(edit @tones, moved) }
  for edit tone in @tones { tone.fade() }
}

// The hands are slow and broad, so they reach only this many of the lowest tones.
pub const slow_tones = 14

// The work that the hands do goes with the square of their speed. Bending does most for the tones
// that it lifts, and shaking throws the whole sheet about.
fn stir(edit tones: [Tone], motion: Motion) {
  flexing = F64(motion.bend).powi(2)
  shaking = F64(motion.lift).powi(2)
  for i, edit tone in tones[..slow_tones] {
    lifted = (0.25 + tone.tuning.lift / 640.0) / F64(1 + i)
    tone.absorb((3000.0 * flexing * lifted + 9000.0 * shaking).to_int_clamped(0, max_energy))
  }
}

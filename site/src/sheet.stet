// The sheet itself: its tones, and the hands that hold it. Both the sound and the picture are made
// from this one value.
import ./hands { Hands, Motion, Pose }
import ./shape { Shape }
import ./spill { Dice, spill }
import ./tone { Blow, Tone, longest_life, max_energy, strike_all }
import ./tuning { Tuning }

pub const most_across = 24
pub const most_down = 15

// The tones are in order of their pitch on a flat sheet.
pub type Sheet {
  pub readonly tones: List<Tone>,
  pub readonly hands: Hands = Hands {},
  dice: Dice = Dice(),
}

pub fn Sheet.new() -> Sheet {
  var shapes = List<Shape>()
  for across in 1..=most_across {
    for down in 0..=most_down { shapes.push(Shape { across, down }) }
  }

  shapes.sort_with((a, b) => Tuning.of(a).flat < Tuning.of(b).flat)
  Sheet { tones: shapes.map(shape => Tone(shape)) }
}

pub spec fn Sheet.energy(self) -> Int { @tones.sum(tone => tone.energy) }

pub fn Sheet.is_silent(self) -> Bool { @tones.all(tone => tone.energy == 0) }

pub fn Sheet.move_hands(edit self, goal: Pose) { @hands.goal = goal }

pub fn Sheet.tap(edit self, blow: Blow) {
  claim @tones.size == old @tones.size
  claim every i, before in old @tones {
    reach = before.shape.reach_at(blow.spot)
    amplitude = before.force_of(blow) * reach
    (before.energy > 0 or @tones[i].energy == amplitude * amplitude)
      and (reach != 0 or identical(@tones[i], before))
  }

  strike_all(edit @tones, blow)
}

// The slowest tone is the whole sheet flapping, so it bends the sheet just as the hands do. That's
// the wobble in the pitch of all the others.
pub fn Sheet.curve(self) -> F64 {
  flap = @tones[0].amplitude() * @tones[0].phase.sin() / flap_of_full_curve
  (@hands.pose.curve() + flap).clamp(0.0, 1.2)
}

const flap_of_full_curve = 8_000_000.0

// Lets one tick pass.
pub fn Sheet.advance(edit self) {
  claim if old @hands.are_still() {
    @hands.are_still() and @energy() * longest_life <= old @energy() * (longest_life - 1)
  }

  motion = if @hands.are_still() { none } else { some(@hands.glide()) }
  curve = @curve()
  for edit tone in @tones { tone.swing(curve) }
  if motion is some(moved) { stir(edit @tones, moved) }
  spill(edit @tones, edit @dice)
  for edit tone in @tones { tone.fade() }
}

// The hands are slow and broad, so they reach only this many of the lowest tones.
pub const slow_tones = 14

// Shaking throws the whole sheet about, and its work goes with the square of the hands' speed.
// Bending sings mostly through the tones of one hump. It never fills a tone past its brim, which
// keeps the whoop clean.
fn stir(edit tones: [Tone], motion: Motion) {
  shaking = 2700.0 * F64(motion.lift).powi(2)
  flexing = 30_000_000.0 * F64(motion.bend.abs())
  for edit tone in tones[..slow_tones] {
    below_brim = max(tone.brim - tone.energy, 0)
    tone.absorb((flexing * share_of_flexing(tone.shape)).to_int_clamped(0, below_brim))
    tone.absorb(shaking.to_int_clamped(0, max_energy))
  }
}

fn share_of_flexing(shape: Shape) -> F64 {
  if shape.down == 0 { return 0.04 }
  1.0 / F64(shape.across * shape.across * shape.down).powi(2)
}

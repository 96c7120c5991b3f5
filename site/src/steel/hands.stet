// The player's hands, which glide toward the pose that's asked of them. The pointer only reports
// once a frame, and without the glide its steps would be heard.
import json { Json }
import ./tuning { resting_curve }

pub const full_stretch = 100_000
pub type Stretch = Int where -full_stretch <= it <= full_stretch

// `bend` is positive when the hands push together to arch the sheet, and negative when they pull it
// flat. `lift` is positive when they're raised.
pub data Pose is Json { bend: Stretch = 0, lift: Stretch = 0 }

// From a fraction of the way, between -1 and 1. Hands that are sent further stop at the end.
pub fn stretch_of(fraction: F64) -> Stretch {
  (fraction * F64(full_stretch)).round().to_int_clamped(-full_stretch, full_stretch)
}

pub fn fraction_of(stretch: Stretch) -> F64 { F64(stretch) / F64(full_stretch) }

pub fn Pose.curve(self) -> F64 {
  room = if @bend > 0 { 1.0 - resting_curve } else { resting_curve }
  resting_curve + room * fraction_of(@bend)
}

// How far the hands went in one tick.
pub data Motion { bend: Int, lift: Int }

pub data Hands { pose: Pose = Pose {}, goal: Pose = Pose {} }

pub fn Hands.are_still(self) -> Bool { @pose == @goal }

pub spec fn Hands.distance_left(self) -> Int {
  (@goal.bend - @pose.bend).abs() + (@goal.lift - @pose.lift).abs()
}

pub fn Hands.glide(edit self) -> Motion {
  claim @goal == old @goal

  // They always arrive, and so can't go on stirring the sheet after the player has stopped.
  claim @are_still() or @distance_left() * 12 <= old @distance_left() * 11

  from = @pose
  @pose = Pose {
    bend: step_toward(from.bend, @goal.bend),
    lift: step_toward(from.lift, @goal.lift),
  }

  Motion { bend: @pose.bend - from.bend, lift: @pose.lift - from.lift }
}

fn step_toward(from: Stretch, to: Stretch) -> Stretch {
  if from < to { from + (to - from).ceil_div(12) } else { from - (from - to).ceil_div(12) }
}

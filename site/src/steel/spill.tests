import math { tau }
import ./hands { Pose, stretch_of }
import ./sheet { Sheet }
import ./tone { ticks_a_second }

// Shakes the sheet five times a second, by this fraction of as far as the hands can go.
pub fn shake_for(edit sheet: Sheet, seconds: Int, fraction: F64) {
  for tick in 0..seconds * ticks_a_second {
    lift = fraction * (tau * 5.0 * F64(tick) / F64(ticks_a_second)).sin()
    sheet.move_hands(Pose { lift: stretch_of(lift) })
    sheet.advance()
  }

  sheet.move_hands(Pose {})
}

fn highest_hertz_after_shaking(fraction: F64) -> F64 {
  var sheet = Sheet()
  shake_for(edit sheet, 2, fraction)
  highest = sheet.tones.last_where(tone => tone.energy > 0) else panic("nothing rings")
  highest.tuning.flat
}

test "gentle shaking stays in the slow wobbles, and harder shaking reaches higher" {
  expect highest_hertz_after_shaking(0.08) < 150.0
  expect 200.0 < highest_hertz_after_shaking(0.4) < 2000.0
  expect highest_hertz_after_shaking(1.0) > 6000.0
}

test "energy only ever spills upward" {
  var tones = copy Sheet().tones, dice = Dice()
  tones[40].absorb(50_000_000_000_000)
  for _ in 0..200 { spill(edit tones, edit dice) }
  expect tones[..40].all(tone => tone.energy == 0)
  expect tones[40].energy <= tones[40].brim
  expect tones[41..].count(tone => tone.energy > 0) > 20
}

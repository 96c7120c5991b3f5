import ./cue { Cue }
import ./hands { Pose, full_stretch }
import ./sheet { Sheet, knock_at, run_for }
import ./spill { shake_for }
import ./tone { Blow }
import ./tuning { resting_curve }
import ./voice { wave_count }

// The left ear's samples for the next ticks.
pub fn listen(edit sheet: Sheet, ticks: Int) -> List<F64> {
  var mixer = Mixer(), samples = List.filled(samples_a_tick, F32(0.0)), heard = List<F64>()
  for _ in 0..ticks {
    sheet.advance()
    mixer.mix(sheet.tones, edit samples)
    for frame in 0..frames_a_tick { heard.push(F64(samples[2 * frame])) }
  }

  heard
}

pub fn peak_of(samples: [F64]) -> F64 { samples.map(sample => sample.abs()).max() else 0.0 }

// One term of a Fourier transform.
fn strength_at(samples: [F64], hertz: F64) -> F64 {
  var sines = 0.0, cosines = 0.0
  for i, sample in samples {
    angle = tau * hertz * F64(i) / 48_000.0
    sines += sample * angle.sin()
    cosines += sample * angle.cos()
  }

  sines.hypot(cosines)
}

test "a still sheet makes no sound at all" {
  var sheet = Sheet()
  expect peak_of(listen(edit sheet, 10)) == 0.0
}

test "a tone is heard as a smooth sine at its own pitch, from one tick into the next" {
  var tones = [Tone.of_wave(1, 1)]
  var mixer = Mixer(), samples = List.filled(samples_a_tick, F32(0.0)), heard = List<F64>()
  tones[0].strike(knock_at(500, 0))
  for _ in 0..ticks_a_second {
    tones[0].swing(resting_curve)
    tones[0].fade(:normal)
    mixer.mix(tones, edit samples)
    for frame in 0..frames_a_tick { heard.push(F64(samples[2 * frame + 1])) }
  }

  // A sine of 178 Hz turns by 0.0233 radians in each sample.
  steepest = peak_of(heard) * 0.0233
  for i in 1..heard.size { expect (heard[i] - heard[i - 1]).abs() < steepest * 1.05 }
  expect strength_at(heard, 178.0) > 10.0 * strength_at(heard, each(165.0, 191.0))
}

// The slow way, with a sine for each tone. The tick ends at the tone's own phase and energy.
fn plain_sample(tones: [Tone], ear: Spot, frame: Int) -> F64 {
  var sum = 0.0
  for tone in tones {
    part = F64(frame) / 128.0
    amplitude = (1.0 - part) * F64(tone.earlier_energy).sqrt() + part * F64(tone.energy).sqrt()
    phase = tone.phase - tau * tone.hertz * F64(128 - frame) / 48_000.0
    sum += amplitude * phase.sin() * carrying(tone.hertz) * pickup(tone, ear)
  }

  sum / 7_000_000.0
}

type Ticks = Int where 1 <= it <= 30

// The blows are so light that nothing is turned down or rounded off, beyond a fixed twentieth.
test "a quiet sound is the plain sum of all the tones" (spot: Spot, ticks: Ticks) {
  var sheet = Sheet.battered(), mixer = Mixer(), samples = List.filled(samples_a_tick, F32(0.0))
  sheet.tap(Blow { spot, force: 2, brightness: 1e9 })
  sheet.tap(Blow { spot: sheet.dents[2].spot, force: 2, brightness: 1e9 })
  var earlier = List<Tone>()
  for _ in 0..ticks {
    earlier = sheet.tones
    sheet.advance()
    mixer.mix(sheet.tones, edit samples)
  }

  for side, ear in [left_ear, right_ear] {
    // The tick begins where the last one left off, which for steady ringing is next to no change.
    left_off = if ticks == 1 { 0.0 } else { plain_sample(earlier, ear, 128) }
    jump = plain_sample(sheet.tones, ear, 0) - left_off
    expect jump.abs() < 1e-6
    for frame in [0, 1, 77, 127] {
      plain = 0.95 * (plain_sample(sheet.tones, ear, frame) - jump * F64(128 - frame) / 128.0)
      expect F64(samples[2 * frame + side]).is_near(plain, 1e-9 + 0.001 * plain.abs())
    }
  }
}

test "the whoop is heard at the pitch that the bend gives it" {
  var sheet = Sheet()
  sheet.move_hands(Pose { bend: full_stretch })
  run_for(edit sheet, 0.8)
  heard = listen(edit sheet, 100)
  expect strength_at(heard, 523.0) > 20.0 * strength_at(heard, 178.0)
}

test "a tap is heard at once, and the sound ends in true silence" {
  var sheet = Sheet()
  sheet.tap(knock_at(310, 420))
  expect peak_of(listen(edit sheet, 2)) > 0.02
  run_for(edit sheet, 10.0)
  expect peak_of(listen(edit sheet, 2)) == 0.0
}

test "a pop is a short sound, which stands out from the ringing that it leaves" {
  var sheet = Sheet.battered()
  sheet.push_dent(0)
  pop = peak_of(listen(edit sheet, 20))
  run_for(edit sheet, 0.5)
  expect pop > 0.4 and peak_of(listen(edit sheet, 20)) < pop / 5.0
}

test "a pop stands out just as well from a sheet that's still ringing" {
  var sheet = Sheet.battered()
  sheet.push_dent(0)
  run_for(edit sheet, 0.3)
  ringing = peak_of(listen(edit sheet, 20))
  expect sheet.tones[wave_count].energy > 0
  sheet.push_dent(0)
  pop = peak_of(listen(edit sheet, 20))
  expect pop > 0.4 and ringing < pop / 5.0
}

// A pop sharpens the sound by at least 0.06 from one tick to the next, and ringing by 0.02 at most.
test "slow bends are heard to pop just when a dent changes side" {
  var sheet = Sheet.battered(), mixer = Mixer(), samples = List.filled(samples_a_tick, F32(0.0))
  var popped_at = List<Int>(), heard_at = List<Int>(), sharpness = 0.0
  for tick in 0..Cue.pop.ticks() {
    sides = sheet.dents.map(dent => dent.side)
    sheet.move_hands(Cue.pop.pose_at(tick))
    sheet.advance()
    mixer.mix(sheet.tones, edit samples)
    if sheet.dents.map(dent => dent.side) != sides { popped_at.push(tick) }
    earlier = replace(edit sharpness, sharpness_of(samples))
    if sharpness > earlier + 0.04 { heard_at.push(tick) }
  }

  expect popped_at.size == 12 and heard_at == popped_at
}

// The largest step from one of the left ear's samples to the next.
fn sharpness_of(samples: [F32]) -> F64 {
  peak_of(List.filled_by(frames_a_tick - 1, i => F64(samples[2 * i + 2] - samples[2 * i])))
}

test "the hardest shaking and hammering together are loud, and don't clip" {
  var sheet = Sheet()
  shake_for(edit sheet, 1, 1.0)
  for _ in 0..50 {
    sheet.tap(Blow { ..knock_at(137, 971), force: 2000, brightness: 1e9 })
  }

  expect 0.5 < peak_of(listen(edit sheet, 100)) < 1.0
}

test "a crash is turned down as a whole, so that its peaks aren't flattened" {
  var sheet = Sheet()
  shake_for(edit sheet, 1, 1.0)
  heard = listen(edit sheet, 40)[10 * frames_a_tick..]
  expect 0.4 < peak_of(heard) < 0.75
}

test "a dent on the left pops louder in the left ear" {
  var sheet = Sheet.battered(), mixer = Mixer(), samples = List.filled(samples_a_tick, F32(0.0))
  sheet.push_dent(0)
  sheet.advance()
  mixer.mix(sheet.tones, edit samples)
  left = peak_of(List.filled_by(frames_a_tick, frame => F64(samples[2 * frame])))
  right = peak_of(List.filled_by(frames_a_tick, frame => F64(samples[2 * frame + 1])))
  expect left > 1.2 * right
}

// What one speaker plays, as on many phones, is the mean of the two ears.
test "the whoop's main tone is heard on a single speaker too" {
  var sheet = Sheet(), mixer = Mixer(), samples = List.filled(samples_a_tick, F32(0.0))
  var left = List<F64>(), single = List<F64>()
  sheet.move_hands(Pose { bend: full_stretch })
  run_for(edit sheet, 0.4)
  for _ in 0..100 {
    sheet.advance()
    mixer.mix(sheet.tones, edit samples)
    left.extend(samples.chunks(2).map(ears => F64(ears[0])))
    single.extend(samples.chunks(2).map(ears => F64(ears.sum()) / 2.0))
  }

  expect strength_at(single, 523.0) > 0.5 * strength_at(left, 523.0)
}

test "every tone is heard in each ear, and on a single speaker at half its height or more" {
  for tone in Sheet.battered().tones {
    var tones = [tone], mixer = Mixer(), samples = List.filled(samples_a_tick, F32(0.0))
    tones[0].absorb(1_000_000_000)
    tones[0].swing(resting_curve)
    mixer.mix(tones, edit samples)
    left = peak_of(samples.chunks(2).map(ears => F64(ears[0])))
    right = peak_of(samples.chunks(2).map(ears => F64(ears[1])))
    single = peak_of(samples.chunks(2).map(ears => F64(ears.sum()) / 2.0))
    expect min(left, right) > 0.0 and single >= 0.5 * max(left, right)
  }
}

import ./cue { Cue }
import ./hands { Pose, full_stretch }
import ./sheet { Sheet, knock_at, run_for }
import ./spill { shake_for }
import ./tone { Blow }
import ./tuning { resting_curve }
import ./voice { wave_count }

// The sound of the tick that the tones have just been through.
fn samples_of(edit mixer: Mixer, tones: [Tone]) -> List<F32> {
  var samples = List.filled(samples_a_tick, F32(0.0))
  mixer.mix(tones, edit samples)
  samples
}

// The sound of the sheet's next ticks.
fn listen(edit sheet: Sheet, ticks: Int) -> List<F32> {
  var mixer = Mixer(), heard = List<F32>()
  for _ in 0..ticks {
    sheet.advance()
    heard.extend(samples_of(edit mixer, sheet.tones))
  }

  heard
}

fn listen_left(edit sheet: Sheet, ticks: Int) -> List<F32> { left_of(listen(edit sheet, ticks)) }

fn left_of(sound: [F32]) -> List<F32> { sound.chunks(2).map(ears => ears[0]) }

fn right_of(sound: [F32]) -> List<F32> { sound.chunks(2).map(ears => ears[1]) }

// What one speaker plays, as on many phones, is the mean of the two ears.
fn mean_of(sound: [F32]) -> List<F32> { sound.chunks(2).map(ears => ears.sum() / 2.0) }

pub fn peak_of(samples: [F32]) -> F64 { samples.map(sample => F64(sample.abs())).max() else 0.0 }

// One term of a Fourier transform.
fn strength_at(samples: [F32], hertz: F64) -> F64 {
  var sines = 0.0, cosines = 0.0
  for i, sample in samples {
    angle = tau * hertz * F64(i) / 48_000.0
    sines += F64(sample) * angle.sin()
    cosines += F64(sample) * angle.cos()
  }

  sines.hypot(cosines)
}

test "a still sheet makes no sound at all" {
  var sheet = Sheet()
  expect peak_of(listen_left(edit sheet, 10)) == 0.0
}

test "a tone is heard as a smooth sine at its own pitch, from one tick into the next" {
  var tones = [Tone.of_wave(1, 1)], mixer = Mixer(), heard = List<F32>()
  tones[0].strike(knock_at(500, 0))
  for _ in 0..ticks_a_second {
    tones[0].swing(resting_curve)
    tones[0].fade(:normal)
    heard.extend(right_of(samples_of(edit mixer, tones)))
  }

  // A sine of 178 Hz turns by 0.0233 radians in each sample.
  steepest = peak_of(heard) * 0.0233
  for i in 1..heard.size {
    expect (F64(heard[i]) - F64(heard[i - 1])).abs() < steepest * 1.05
  }

  expect strength_at(heard, 178.0) > 10.0 * strength_at(heard, each(165.0, 191.0))
}

// The slow way, with a sine for each tone. The tick ends at the tone's own phase and energy.
fn plain_sample(tones: [Tone], ear: Spot, frame: Int) -> F64 {
  var sum = 0.0
  for tone in tones {
    part = F64(frame) / 128.0
    amplitude = (1.0 - part) * F64(tone.earlier_energy).sqrt() + part * F64(tone.energy).sqrt()
    phase = tone.phase - tau * tone.hertz * F64(128 - frame) / 48_000.0
    sum += amplitude * phase.sin() * carrying(tone.hertz) * pickup(tone, ear)
  }

  sum / 7_000_000.0
}

type Ticks = Int where 1 <= it <= 30

// The blows are so light that nothing is turned down or rounded off, beyond a fixed twentieth.
test "a quiet sound is the plain sum of all the tones" (spot: Spot, ticks: Ticks) {
  var sheet = Sheet.battered()
  sheet.tap(Blow { spot, force: 2, brightness: 1e9 })
  sheet.tap(Blow { spot: sheet.dents[2].spot, force: 2, brightness: 1e9 })
  var earlier = copy sheet
  earlier.advance_by(ticks - 1)
  samples = listen(edit sheet, ticks)[(ticks - 1) * samples_a_tick..]
  for side, ear in [left_ear, right_ear] {
    // The tick begins where the last one left off, which for steady ringing is next to no change.
    left_off = if ticks == 1 { 0.0 } else { plain_sample(earlier.tones, ear, 128) }
    jump = plain_sample(sheet.tones, ear, 0) - left_off
    expect jump.abs() < 1e-6
    for frame in [0, 1, 77, 127] {
      plain = 0.95 * (plain_sample(sheet.tones, ear, frame) - jump * F64(128 - frame) / 128.0)
      expect F64(samples[2 * frame + side]).is_near(plain, 1e-9 + 0.001 * plain.abs())
    }
  }
}

test "the whoop is heard at the pitch that the bend gives it" {
  var sheet = Sheet()
  sheet.move_hands(Pose { bend: full_stretch })
  run_for(edit sheet, 0.8)
  heard = listen_left(edit sheet, 100)
  expect strength_at(heard, 523.0) > 20.0 * strength_at(heard, 178.0)
}

test "a tap is heard at once, and the sound ends in true silence" {
  var sheet = Sheet()
  sheet.tap(knock_at(310, 420))
  expect peak_of(listen_left(edit sheet, 2)) > 0.02
  run_for(edit sheet, 10.0)
  expect peak_of(listen_left(edit sheet, 2)) == 0.0
}

test "a pop is a short sound, which stands out from the ringing that it leaves" {
  var sheet = Sheet.battered()
  sheet.push_dent(0)
  pop = peak_of(listen_left(edit sheet, 20))
  run_for(edit sheet, 0.5)
  expect pop > 0.4 and peak_of(listen_left(edit sheet, 20)) < pop / 5.0
}

test "a pop stands out just as well from a sheet that's still ringing" {
  var sheet = Sheet.battered()
  sheet.push_dent(0)
  run_for(edit sheet, 0.3)
  ringing = peak_of(listen_left(edit sheet, 20))
  expect sheet.tones[wave_count].energy > 0
  sheet.push_dent(0)
  pop = peak_of(listen_left(edit sheet, 20))
  expect pop > 0.4 and ringing < pop / 5.0
}

// A pop sharpens the sound by at least 0.06 from one tick to the next, and ringing by 0.02 at most.
test "slow bends are heard to pop just when a dent changes side" {
  var sheet = Sheet.battered(), mixer = Mixer()
  var popped_at = List<Int>(), heard_at = List<Int>(), sharpness = 0.0
  for tick in 0..Cue.pop.ticks() {
    sides = sheet.dents.map(dent => dent.side)
    sheet.move_hands(Cue.pop.pose_at(tick))
    sheet.advance()
    if sheet.dents.map(dent => dent.side) != sides { popped_at.push(tick) }
    earlier = replace(edit sharpness, sharpness_of(samples_of(edit mixer, sheet.tones)))
    if sharpness > earlier + 0.04 { heard_at.push(tick) }
  }

  expect popped_at.size == 12 and heard_at == popped_at
}

// The largest step from one of the left ear's samples to the next.
fn sharpness_of(samples: [F32]) -> F64 {
  peak_of(List.filled_by(frames_a_tick - 1, i => samples[2 * i + 2] - samples[2 * i]))
}

test "the hardest shaking and hammering together are loud, and don't clip" {
  var sheet = Sheet()
  shake_for(edit sheet, 1, 1.0)
  for _ in 0..50 {
    sheet.tap(Blow { ..knock_at(137, 971), force: 2000, brightness: 1e9 })
  }

  expect 0.5 < peak_of(listen_left(edit sheet, 100)) < 1.0
}

test "a crash is turned down as a whole, so that its peaks aren't flattened" {
  var sheet = Sheet()
  shake_for(edit sheet, 1, 1.0)
  heard = listen_left(edit sheet, 40)[10 * frames_a_tick..]
  expect 0.4 < peak_of(heard) < 0.75
}

test "a dent on the left pops louder in the left ear" {
  var sheet = Sheet.battered()
  sheet.push_dent(0)
  heard = listen(edit sheet, 1)
  expect peak_of(left_of(heard)) > 1.2 * peak_of(right_of(heard))
}

test "the whoop's main tone is heard on a single speaker too" {
  var sheet = Sheet()
  sheet.move_hands(Pose { bend: full_stretch })
  run_for(edit sheet, 0.4)
  heard = listen(edit sheet, 100)
  expect strength_at(mean_of(heard), 523.0) > 0.5 * strength_at(left_of(heard), 523.0)
}

test "every tone is heard in each ear, and on a single speaker at half its height or more" {
  for tone in Sheet.battered().tones {
    var tones = [tone], mixer = Mixer()
    tones[0].absorb(1_000_000_000)
    tones[0].swing(resting_curve)
    heard = samples_of(edit mixer, tones)
    (left, right) = (peak_of(left_of(heard)), peak_of(right_of(heard)))
    expect min(left, right) > 0.0 and peak_of(mean_of(heard)) >= 0.5 * max(left, right)
  }
}

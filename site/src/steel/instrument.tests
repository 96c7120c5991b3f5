import ./hands { full_stretch }
import ./mixer { peak_of }
import ./sheet { max_dents }

fn play(edit instrument: Instrument, size: Size) -> List<F32> {
  var heard = List<F32>()
  while heard.size < size {
    instrument.play_tick()
    heard.extend(instrument.samples)
  }

  heard
}

pub fn seen_after(edit instrument: Instrument, touches: [Touch], ticks: Size) -> Glimpse {
  for touch in touches { instrument.touch(touch) }

  instrument.advance_by(ticks)
  instrument.glimpse()
}

fn tapped() -> Instrument {
  var instrument = Instrument(Sheet())
  instrument.touch(:tap(Spot { x: 310, y: 420 }))
  instrument
}

test "what's played is the sound of every tone that's shown, tick for tick" {
  var instrument = Instrument(Sheet.battered()), sheet = Sheet.battered(), mixer = Mixer()
  (spot, pose) = (Spot { x: 340, y: 150 }, Pose { bend: full_stretch, lift: 60_000 })
  _ = seen_after(edit instrument, [:hammer(spot), :move(pose)], 0)
  sheet.hammer(hammer_at(spot))
  sheet.move_hands(pose)
  var samples = List.filled(samples_a_tick, F32(0.0))
  for _ in 0..40 {
    sheet.advance()
    mixer.mix(sheet.tones, edit samples)
    expect play(edit instrument, samples_a_tick) == samples
    expect instrument.glimpse() == Glimpse.of(sheet)
  }

  expect sheet.dents.all(dent => dent.side == :outward)
}

test "the slowest wobble is shown at its true speed, and a fast tone is slowed for the eye" {
  var instrument = tapped(), crossings = [0, 0], before = seen_after(edit instrument, [], 1)
  for _ in 0..ticks_a_second {
    now = seen_after(edit instrument, [], 1)
    for i, tone in [0, 200] {
      if now.swings[tone] * before.swings[tone] < 0.0 { crossings[i] += 1 }
      expect now.swings[tone].abs() <= now.amplitudes[tone]
    }

    before = now
  }

  // A wobble of 4.5 Hz crosses the middle nine times a second.
  expect 8 <= crossings[0] <= 9
  expect before.hertz[200] > 2000.0 and 10 < crossings[1] < 30
}

type Pause = Int where 0 <= it <= 12

test "whatever is done to it, each change of side is one click, and the sound stays in range" (
  steps: List<(Touch, Pause)>,
) {
  var instrument = Instrument(Sheet())
  var before = seen_after(edit instrument, [:hammer(Spot { x: 500, y: 500 })], 0)
  for (touch, ticks) in steps {
    for tick in 0..=ticks {
      now = if tick == 0 {
        seen_after(edit instrument, [touch], 0)
      } else {
        seen_after(edit instrument, [], 1)
      }

      for i, dent in now.dents {
        earlier = before.dents.get(i) else continue
        expect dent.clicks - earlier.clicks == (if dent.side == earlier.side { 0 } else { 1 })
      }

      before = now
    }
  }

  expect play(edit instrument, samples_a_tick).all(sample => sample.abs() <= 1.0)
  expect every i, swing in before.swings { swing.abs() <= before.amplitudes[i] }
}

fn peak_after(edit instrument: Instrument, touch: Touch) -> F64 {
  instrument.touch(touch)
  peak_of(play(edit instrument, 20 * samples_a_tick))
}

test "the knuckle and the hammer are both heard, and the hammer is the louder" {
  spot = Spot { x: 310, y: 420 }
  peaks = [Touch.tap(spot), :hammer(spot)].map(touch => {
    var instrument = Instrument(Sheet())
    peak_after(edit instrument, touch)
  })

  expect 0.1 < peaks[0] < peaks[1]
}

test "after a crash, a tap is as loud as ever" {
  var fresh = Instrument(Sheet()), used = Instrument(Sheet())
  _ = seen_after(edit used, [:perform(:thunder)], 250)
  _ = play(edit used, 20 * samples_a_tick)
  used.touch(:hush)
  _ = play(edit used, 2 * samples_a_second)
  tap = Touch.tap(Spot { x: 310, y: 420 })
  expect peak_after(edit used, tap).is_near(peak_after(edit fresh, tap), 0.001)
}

test "smoothing a silent sheet makes no sound, even if a dent is out" {
  var instrument = Instrument(Sheet.battered())
  expect seen_after(edit instrument, [:push_dent(1)], 10 * ticks_a_second).is_silent()
  expect seen_after(edit instrument, [:remove_dents], 0).dents.is_empty()
  expect play(edit instrument, 4 * samples_a_tick).all(sample => sample == 0.0)
}

// How far one of an ear's samples is from the line through the two before it.
fn swerve_at(heard: [F32], at: Int) -> F32 {
  (heard[at] - 2.0 * heard[at - 2] + heard[at - 4]).abs()
}

// A jump is heard as a click. This looks for one where the second of two ticks begins, as a swerve
// that stands out from those of the ringing itself.
fn jumps_between(first: [F32], second: [F32]) -> Bool {
  heard = first + second
  var ringing = F32(0.0)
  for tick in [first, second] {
    for at in 4..tick.size { ringing = max(ringing, swerve_at(tick, at)) }
  }

  // Anything less than the smallest step of 16-bit sound can't be heard.
  limit = 2.0 * ringing + 1.0 / 32_768.0
  swerve_at(heard, first.size) > limit or swerve_at(heard, first.size + 1) > limit
}

fn jumps_at(edit instrument: Instrument, touch: Touch) -> Bool {
  before = play(edit instrument, samples_a_tick)
  instrument.touch(touch)
  jumps_between(before, play(edit instrument, samples_a_tick))
}

test "smoothing out a dent that's still ringing doesn't click" {
  var instrument = Instrument(Sheet.battered())
  instrument.touch(:push_dent(0))
  _ = play(edit instrument, 75 * samples_a_tick)
  expect not jumps_at(edit instrument, :remove_dents)
}

test "a hush doesn't crackle" {
  var instrument = Instrument(Sheet())
  instrument.touch(:move(Pose { bend: 30_000 }))
  _ = play(edit instrument, 120 * samples_a_tick)
  expect not jumps_at(edit instrument, :hush)
}

// Even a blow or a pop only changes how fast the sheet is moving.
test "whatever is done to it, the sound never jumps" (steps: List<(Touch, Pause)>) {
  var instrument = Instrument(Sheet.battered()), earlier = play(edit instrument, samples_a_tick)
  for (touch, ticks) in steps {
    instrument.touch(touch)
    for _ in 0..=ticks {
      later = play(edit instrument, samples_a_tick)
      expect not jumps_between(earlier, later)
      earlier = later
    }
  }
}

test "no tone is too high to play, even on the stiffest sheet" {
  var instrument = Instrument(Sheet())
  for i in 0..3 * max_dents {
    instrument.touch(:hammer(Spot { x: 104 + 125 * (i / 3 % 4), y: 133 + 400 * (i / 12) }))
  }

  seen = seen_after(edit instrument, [:move(Pose { bend: full_stretch })], 60)
  expect seen.dents.size == max_dents and seen.dents.all(dent => dent.side == :outward)
  expect seen.hertz.all(hertz => hertz < 24_000.0)
}

test "a hush stops a cue and silences a crash within a second, and a tap lifts it" {
  var instrument = Instrument(Sheet.battered())
  _ = seen_after(edit instrument, [:perform(:thunder)], 250)
  hushed = seen_after(edit instrument, [:hush], ticks_a_second)
  expect hushed.cue is none and hushed.is_silent()
  expect not seen_after(edit instrument, [:hush, :tap(Spot { x: 310, y: 420 })], ticks_a_second)
    .is_silent()
}

test "a cue gives the sheet back as it was held, and gives way to a player who moves" {
  var instrument = Instrument(Sheet())
  held = Pose { bend: 30_000 }
  expect seen_after(edit instrument, [:move(held), :perform(:whoop)], 3 * ticks_a_second).pose
    == held
  expect seen_after(edit instrument, [:perform(:storm), :tap(Spot { x: 9, y: 9 })], 5).cue
    == Cue.storm
  expect seen_after(edit instrument, [:move(Pose {})], 5).cue is none
}

fn dents_with_one_out() -> Dents {
  var instrument = Instrument(Sheet.battered())
  seen_after(edit instrument, [:push_dent(1), :hammer(Spot { x: 600, y: 700 })], 0).dents
}

test "swapped dents keep their sides and counts, and change the voice without a sound" {
  var instrument = Instrument(Sheet()), dented = Instrument(Sheet.battered())
  _ = seen_after(edit dented, [:push_dent(1), :hammer(Spot { x: 600, y: 700 }), :hush], 400)
  instrument.swap_dents(dents_with_one_out())
  expect play(edit instrument, 4 * samples_a_tick).all(sample => sample == 0.0)
  expect instrument.glimpse() == Glimpse { ..dented.glimpse(), clicks_brought: [0, 1, 0, 0] }
}

test "swapping dents that are still ringing doesn't click" {
  var instrument = Instrument(Sheet.battered())
  instrument.touch(:push_dent(0))
  _ = play(edit instrument, 74 * samples_a_tick)
  before = play(edit instrument, samples_a_tick)
  instrument.swap_dents(dents_with_one_out())
  expect not jumps_between(before, play(edit instrument, samples_a_tick))
}

test "a sheet that's set down fully arched has that pitch at once, and stays silent" {
  arched = Pose { bend: full_stretch }
  expect Instrument.at_rest([], arched, :normal).glimpse().hertz[1].is_near(523.0, 0.5)
  var instrument = Instrument.at_rest(dents_with_one_out(), arched, :normal)
  instrument.touch(:hush)
  expect play(edit instrument, 300 * samples_a_tick).all(sample => sample == 0.0)
  expect instrument.glimpse().dents == dents_with_one_out() and instrument.glimpse().pose == arched
}

test "a dent that's made where a swapped one was smoothed out has popped at its first click" {
  var instrument = Instrument.at_rest(dents_with_one_out(), Pose {}, :normal)
  expect not instrument.glimpse().has_popped(1)
  touches: List<Touch> = [
    :remove_dents,
    :hammer(Spot { x: 170, y: 850 }),
    :hammer(Spot { x: 340, y: 150 }),
    :push_dent(1),
  ]
  expect seen_after(edit instrument, touches, 0).has_popped(1)
}

// The mean level over the quarter of a second that begins at this time, in decibels.
fn level_at(heard: [F32], seconds: Int) -> F64 {
  var power = 0.0
  for sample in heard[seconds * samples_a_second..][..samples_a_second / 4] {
    power += F64(sample).powi(2)
  }

  10.0 * (power / F64(samples_a_second / 4)).log10()
}

fn tapped_in_middle(ring: Ring) -> Instrument {
  var instrument = Instrument(Sheet.battered())
  _ = seen_after(edit instrument, [:let_ring(ring), :tap(Spot { x: 500, y: 500 })], 0)
  instrument
}

test "in two seconds a tap falls by 27 decibels at Normal, 14 at Long and 53 at Short" {
  (ring, fall) = each((Ring.normal, 27.0), (Ring.long, 14.0), (Ring.short, 53.0))
  var instrument = tapped_in_middle(ring)
  heard = play(edit instrument, 4 * samples_a_second)
  expect (level_at(heard, 1) - level_at(heard, 3)).is_near(fall, 1.0)
}

test "a ringing sheet takes up a new ring at once, with no jump" {
  var instrument = tapped_in_middle(:long)
  before = play(edit instrument, samples_a_second)
  instrument.touch(:let_ring(:short))
  after = play(edit instrument, 2 * samples_a_second)
  expect not jumps_between(before[before.size - samples_a_tick..], after[..samples_a_tick])
  expect (level_at(after, 0) - level_at(after, 1)).is_near(27.0, 1.0)
}

test "changing the ring of a silent sheet makes no sound, and changes nothing else" {
  var instrument = Instrument(Sheet.battered())
  before = seen_after(edit instrument, [], 1)
  for ring in [Ring.long, :short, :normal] {
    instrument.touch(:let_ring(ring))
    expect play(edit instrument, 4 * samples_a_tick).all(sample => sample == 0.0)
    expect instrument.glimpse() == Glimpse { ..before, ring }
  }
}

test "the Pop cue plays to its end through a change of ring, and pops each dent four times" {
  var instrument = Instrument(Sheet.battered())
  _ = seen_after(edit instrument, [:let_ring(:long), :perform(:pop)], 2 * ticks_a_second)
  ring = each(Ring.short, Ring.long)
  expect seen_after(edit instrument, [:let_ring(ring)], 3 * ticks_a_second).cue == Cue.pop
  end = seen_after(edit instrument, [], ticks_a_second)
  expect end.cue is none and end.dents.map(dent => dent.clicks) == [4, 4, 4]
}

test "a hush silences a crash within a second at each ring, and a change of ring doesn't lift it" {
  var instrument = Instrument(Sheet.battered())
  (first, last) = (Ring.all[each(0..3)], Ring.all[each(0..3)])
  _ = seen_after(edit instrument, [:let_ring(first), :perform(:thunder)], 250)
  expect seen_after(edit instrument, [:hush], 5).ring == first
  hushed = seen_after(edit instrument, [:let_ring(last)], ticks_a_second - 5)
  expect hushed.is_silent() and hushed.ring == last
}

// The hands go on stirring the sheet and popping its dents as they glide back under the palm.
test "a hush works within a second at Long, however far the hands have to go" (
  held: Pose,
  cue: Cue,
  tick: u8,
) {
  for pose in [held, Pose { bend: -full_stretch, lift: -full_stretch }] {
    var instrument = Instrument(Sheet.battered())
    _ = seen_after(edit instrument, [:let_ring(:long), :move(pose), :perform(cue)], tick)
    expect seen_after(edit instrument, [:hush], ticks_a_second).is_silent()
  }
}

test "a hush at Long silences the hardest drumming within a second, as the hands swing right across" {
  var instrument = Instrument(Sheet.battered())
  far = Pose { bend: full_stretch, lift: full_stretch }
  _ = seen_after(edit instrument, [:let_ring(:long), :move(far)], ticks_a_second)
  for i in 0..2000 {
    instrument.touch(:tap(Spot { x: 100 + i / 500 * 170, y: 150 }))
  }

  back = Pose { bend: -full_stretch, lift: -full_stretch }
  expect seen_after(edit instrument, [:move(back), :hush], ticks_a_second).is_silent()
}

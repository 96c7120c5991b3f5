// What a take is made of: how the sheet was when it began, and each touch at its tick. The model
// leaves nothing to chance, so that's enough to make the very same sound and picture again.
import json { Json }
import ./dent { sound_click }
import ./hands { Pose }
import ./instrument { Instrument, Touch }
import ./mixer { samples_a_tick }
import ./replay { after_ticks, after_touches }
import ./ring { Ring }
import ./sheet { Dents, Sheet }
import ./time_limits { open_ticks }

// A time at which a take is open to touches.
pub type OpenTick = Int where 0 <= it < open_ticks

pub type Recording {
  pub readonly dents: Dents,
  pub readonly pose: Pose,

  // The takes that were stored before there was a choice have none.
  pub readonly ring: Ring = :normal,

  // The touches that came just before each tick.
  touches: Map<Int, List<Touch>> = Map(),
  pub readonly last_touched: OpenTick = 0,
}
  claim every tick, _ in @touches { 0 <= tick <= @last_touched }

pub Recording is Json

pub fn Recording.new(take dents: Dents, pose: Pose, ring: Ring) -> Recording {
  Recording { dents, pose, ring }
}

pub fn Recording.add(edit self, tick: OpenTick, touch: Touch) {
  claim identical(@dents, old @dents) and @pose == old @pose and @ring == old @ring
  claim @touches_at(tick) == old @touches_at(tick) + [touch]
  claim every other: Int {
    other == tick or @touches_at(other) == old @touches_at(other)
  }

  @touches.get_or_insert(tick, []).push(touch)
  @last_touched = max(@last_touched, tick)
}

pub fn Recording.opening(self) -> Instrument { Instrument.at_rest(@dents, @pose, @ring) }

pub spec fn Recording.touches_at(self, tick: Int) -> [Touch] { @touches.get(tick) else [] }

pub fn Recording.give_touches(self, tick: Int, edit instrument: Instrument) {
  claim identical(some(instrument), after_touches(old instrument, @touches_at(tick)))
  claim tick <= @last_touched or identical(instrument, old instrument)
  claim Sheet.advance never called
  claim @touches_at(tick).has(:remove_dents)
    or sound_click.calls.size == instrument.sheet.clicks() - old instrument.sheet.clicks()

  touches = @touches.get(tick) else return
  for i, touch in touches {
    invariant identical(some(instrument), after_touches(old instrument, touches[..i]))

    instrument.touch(touch)
  }
}

// It runs on after its last touch, through any cue and down to silence.
pub fn Recording.is_over(self, ticks_played: Int, instrument: Instrument) -> Bool {
  ticks_played > @last_touched and instrument.is_at_rest()
}

spec fn has_sound_of_tick(sound: [F32], recording: Recording, tick: Int) -> Bool {
  after_ticks(recording, tick + 1) is some(instrument) and every i, sample in instrument.samples {
    identical(sound[tick * samples_a_tick + i], sample)
  }
}

// The whole take's samples, left and right in turn.
pub fn Recording.sound(self) -> List<F32> {
  spec ticks = result.size / samples_a_tick
  claim result.size == ticks * samples_a_tick
  claim every tick in 0..ticks { has_sound_of_tick(result, self, tick) }

  // It's never cut off: it has every touch, and its last tick is all zeros.
  claim ticks > @last_touched and after_ticks(self, ticks) is some(last) and last.is_at_rest()

  var instrument = @opening(), tick = 0, sound = List<F32>()
  while not @is_over(tick, instrument) {
    invariant tick >= 0 and sound.size == tick * samples_a_tick
    invariant identical(some(instrument), after_ticks(self, tick))
    invariant every earlier in 0..tick { has_sound_of_tick(sound, self, earlier) }

    @give_touches(tick, edit instrument)
    instrument.play_tick()
    sound.extend(instrument.samples)
    tick += 1
  }

  sound
}

// How long its sound is. This is much quicker than making it.
pub fn Recording.ticks(self) -> Int {
  var instrument = @opening(), tick = 0
  while not @is_over(tick, instrument) {
    @give_touches(tick, edit instrument)
    instrument.advance_by(1)
    tick += 1
  }

  tick
}

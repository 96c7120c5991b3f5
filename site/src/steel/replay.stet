// What the instrument is like at each tick of a take. It depends on nothing but the take, so the
// recording, its playbacks and its file are each proved against this. Only proofs use it.
import ./instrument { Instrument, Touch }
import ./recording { Recording }

// To a proof, these two are none if the call panics.
fn after_touch(take instrument: Instrument, touch: Touch) -> Instrument? {
  instrument.touch(touch)
  instrument
}

fn after_tick(take instrument: Instrument) -> Instrument? {
  instrument.play_tick()
  instrument
}

pub spec fn after_touches(instrument: Instrument, touches: [Touch]) -> Instrument? {
  last = touches.last() else return instrument
  after_touch(try after_touches(instrument, touches[..touches.size - 1]), last)
}

// It has played this many ticks, and has the samples of the last of them.
pub spec fn after_ticks(recording: Recording, ticks: Int) -> Instrument? {
  decreases max(ticks, 0)

  if ticks <= 0 { return opening_of(recording) }
  earlier = try after_ticks(recording, ticks - 1)
  after_tick(try after_touches(earlier, recording.touches_at(ticks - 1)))
}

fn opening_of(recording: Recording) -> Instrument? { recording.opening() }

// It has had the next tick's touches too.
pub spec fn before_tick(recording: Recording, tick: Int) -> Instrument? {
  after_touches(try after_ticks(recording, tick), recording.touches_at(tick))
}

// A touch changes nothing that came before it.
pub proof fn past_is_kept(before: Recording, after: Recording, ticks: Int) {
  require identical(before.dents, after.dents) and before.pose == after.pose
  require before.ring == after.ring
  require every tick in 0..ticks { before.touches_at(tick) == after.touches_at(tick) }
  decreases max(ticks, 0)
  claim identical(after_ticks(before, ticks), after_ticks(after, ticks))

  if ticks > 0 { past_is_kept(before, after, ticks - 1) }
}

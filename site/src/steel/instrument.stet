// The sheet as it's kept on the audio thread: touches go in, and samples and glimpses come out.
import ./cue { Cue, Tick }
import ./dent { Dent, sound_click }
import ./glimpse { Glimpse }
import ./hands { Pose }
import ./mixer { Mixer, clips, samples_a_tick }
import ./sheet { Sheet, has_clicked_once_a_change, longest_ring }
import ./spot { Spot }
import ./tone { Blow, ticks_a_second }

pub type Touch =
  | move(Pose)
  | tap(Spot)
  | hammer(Spot)
  | push_dent(Size)
  | remove_dents
  | perform(Cue)
  | hush

// What the instrument is doing by itself, and for how many ticks it has been.
type Routine = performing(Cue, Tick) | hushing(Size)

// This is long enough to take the loudest crash down to nothing.
const hushing_ticks = 260

pub const samples_a_second = ticks_a_second * samples_a_tick

pub type Instrument {
  sheet: Sheet,
  mixer: Mixer = Mixer(),
  routine: Routine? = none,

  // Where the hands go back to after a cue.
  players_pose: Pose = Pose {},

  // The latest tick's sound, and how much of it has been played.
  samples: List<F32> = List.filled(samples_a_tick, F32(0.0)),
  played: Size = samples_a_tick,
}
  claim @samples.size == samples_a_tick and @played <= samples_a_tick
  claim @samples.all(sample => not clips(sample))

pub fn Instrument.new(take sheet: Sheet) -> Instrument { Instrument { sheet } }

// If it's left alone, any cue or hush is over and the sheet is silent within this many ticks.
spec fn Instrument.ticks_to_silence(self) -> Int {
  claim 0 <= result < @seconds_to_silence() * ticks_a_second

  match @routine {
    none => @sheet.ticks_to_silence()
    some(:performing(cue, tick)) => max(cue.ticks() - tick, 0) + 1 + longest_ring
    some(:hushing(tick)) => max(hushing_ticks - tick, 0) + 1 + longest_ring
  }
}

// If it's left alone, every sample after this many is zero.
pub spec fn Instrument.samples_to_silence(self) -> Int {
  claim 0 <= result <= @seconds_to_silence() * samples_a_second

  if @ticks_to_silence() == 0 and every i in @played..samples_a_tick { @samples[i] == 0.0 } {
    return 0
  }

  samples_a_tick - @played + @ticks_to_silence() * samples_a_tick
}

// A cue that's under way is played to its end first.
pub spec fn Instrument.seconds_to_silence(self) -> Int {
  if @routine is some(:performing(_, _)) { 45 } else { 30 }
}

fn knuckle_at(spot: Spot) -> Blow {
  claim result.spot == spot

  Blow { spot, force: 430, brightness: 1000.0 }
}

fn hammer_at(spot: Spot) -> Blow {
  claim result.spot == spot

  Blow { spot, force: 700, brightness: 4500.0 }
}

pub fn Instrument.touch(edit self, touch: Touch) {
  // Only the hammer and a push can turn a dent, and nothing else sounds a click.
  claim match touch {
    :hammer(_) | :push_dent(_) => has_clicked_once_a_change(old @sheet.dents, @sheet.dents)
      and sound_click.calls.size == @sheet.clicks() - old @sheet.clicks()
    :remove_dents => @sheet.dents.is_empty() and sound_click never called
    else => identical(@sheet.dents, old @sheet.dents) and sound_click never called
  }

  // A blow lands where it was aimed, and a push turns the dent that it was meant for.
  claim match touch {
    :tap(spot) => every i, tone in old @sheet.tones {
      identical(@sheet.tones[i], tone.after_blow(knuckle_at(spot)))
    }
    :hammer(spot) => @sheet.has_heard_hammer(old @sheet, hammer_at(spot))
      and @sheet.has_mark_of_hammer(old @sheet, spot)
    :push_dent(index) => every i, dent in old @sheet.dents {
      (@sheet.dents[i].side != dent.side) == (i == index)
    }
    else => true
  }

  // A player can tap along with a cue, and any touch lifts the hush.
  if @routine is some(:hushing(_)) { @routine = none }
  match touch {
    :move(pose) => {
      @players_pose = pose
      @hand_back()
    }
    :tap(spot) => @sheet.tap(knuckle_at(spot))
    :hammer(spot) => @sheet.hammer(hammer_at(spot))
    :push_dent(index) => @sheet.push_dent(index)
    :remove_dents => @sheet.remove_dents()
    :perform(cue) => @routine = :performing(cue, 0)
    :hush => {
      @hand_back()
      @routine = :hushing(0)
    }
  }
}

fn Instrument.hand_back(edit self) {
  @routine = none
  @sheet.move_hands(@players_pose)
}

fn Instrument.advance_by(edit self, ticks: Size) {
  claim if succeeds { Sheet.advance.calls.size == ticks }
  claim sound_click.calls.size == @sheet.clicks() - old @sheet.clicks()
  claim if old @routine is none and ticks >= 30 * ticks_a_second { @sheet.is_silent() }
  claim @ticks_to_silence() <= max(old @ticks_to_silence() - ticks, 0)
  claim if ticks > 0 and old @ticks_to_silence() == 0 { @sheet.tones.all(tone => tone.is_still()) }

  var ticks_left = ticks
  while ticks_left > 0 and @routine is some(routine) {
    invariant @ticks_to_silence() <= old @ticks_to_silence() - (ticks - ticks_left)
    invariant Sheet.advance.calls.size == ticks - ticks_left

    @carry_on(routine)
    @sheet.advance()
    ticks_left -= 1
  }

  @sheet.advance_by(ticks_left)
}

fn Instrument.carry_on(edit self, routine: Routine) {
  match routine {
    :performing(cue, tick) if tick < cue.ticks() => {
      @sheet.move_hands(cue.pose_at(tick))
      if cue.blow_at(tick) is some(blow) { @sheet.tap(blow) }
      @routine = :performing(cue, tick + 1)
    }
    :hushing(tick) if tick < hushing_ticks => {
      @sheet.muffle()
      @routine = :hushing(tick + 1)
    }
    else => @hand_back()
  }
}

// The sheet's time passes as its sound is played. A block needn't be the size of a tick.
pub fn Instrument.fill(edit self, edit block: [F32]) {
  // A panic on the audio thread would end the sound for good. The one exception is for a dent's
  // count of clicks, which would take millions of years to overflow.
  claim never panics except [Dent.turn_over]
  claim sound_click.calls.size == @sheet.clicks() - old @sheet.clicks()
  claim block.all(sample => not clips(sample))

  // The sheet lives through one tick for each tick's worth of samples.
  claim Sheet.advance.calls.size * samples_a_tick == old @played + block.size - @played

  // Every block brings the silence that much nearer, and it lasts once it has come.
  claim @samples_to_silence() <= max(old @samples_to_silence() - block.size, 0)
  claim every i, sample in block { i < old @samples_to_silence() or sample == 0.0 }

  for at, edit sample in block {
    invariant @samples_to_silence() <= max(old @samples_to_silence() - at, 0)

    if @played == samples_a_tick {
      @advance_by(1)
      @mixer.mix(@sheet.tones, edit @samples)
      @played = 0
    }

    sample = @samples[@played]
    @played += 1
  }
}

// Takes one frame's touches, and says how the sheet looks. When no sound is being played, the page
// has to pass the sheet's time itself, in `unheard_ticks`.
pub fn Instrument.next_frame(edit self, touches: [Touch], unheard_ticks: Size) -> Glimpse {
  claim never panics except [Dent.turn_over]
  claim if succeeds { Sheet.advance.calls.size == unheard_ticks }

  // The picture is of the very sheet that's being heard, as it is now.
  claim identical(result, Glimpse { ..Glimpse.of(@sheet), cue: result.cue })

  // Each touch is taken once, and in order.
  claim Instrument.touch.calls.size == touches.size
  claim before Instrument.touch(_, touch) { touches.get(Instrument.touch.calls.size) == touch }

  // Smoothing the dents out takes their counts with them. `touch` covers that case.
  claim touches.has(:remove_dents)
    or sound_click.calls.size == @sheet.clicks() - old @sheet.clicks()

  // Looking at the sheet doesn't put its silence off, and it falls silent even if it's never heard.
  claim if touches.is_empty() {
    @samples_to_silence() <= old @samples_to_silence()
      and @ticks_to_silence() <= max(old @ticks_to_silence() - unheard_ticks, 0)
  }

  claim if @ticks_to_silence() == 0 { result.is_silent() and result.cue is none }

  for touch in touches { @touch(touch) }

  @advance_by(unheard_ticks)
  cue = if @routine is some(:performing(playing, _)) { some(playing) } else { none }
  Glimpse { ..Glimpse.of(@sheet), cue }
}

// What the instrument is asked for while nobody touches it.
pub type Request = block(samples: Size) | frame(unheard_ticks: Size)

// The rule about silence, from end to end. Only tests run this.
pub fn Instrument.leave_alone(edit self, requests: [Request]) -> List<F32> {
  spec deadline = old @seconds_to_silence() * samples_a_second
  claim every i, sample in result { i < deadline or sample == 0.0 }

  var heard = List<F32>()
  for request in requests {
    invariant @samples_to_silence() <= max(deadline - heard.size, 0)

    match request {
      :block(samples) => {
        var block = List.filled(samples, F32(0.0))
        @fill(edit block)
        heard.extend(block)
      }
      :frame(unheard_ticks) => _ = @next_frame([], unheard_ticks)
    }
  }

  heard
}

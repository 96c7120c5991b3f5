// What's kept on the audio thread: the instrument, and how far its sound has been played.
import ./dent { Dent, sound_click }
import ./glimpse { Glimpse }
import ./instrument { Instrument, Touch, samples_a_second }
import ./mixer { clips, samples_a_tick }
import ./sheet { Sheet }

pub type Deck {
  instrument: Instrument,

  // How many of the instrument's samples have been played.
  played: Size = samples_a_tick,
}
  claim @played <= samples_a_tick

pub fn Deck.new(take sheet: Sheet) -> Deck { Deck { instrument: Instrument(sheet) } }

// If it's left alone, every sample after this many is zero.
pub spec fn Deck.samples_to_silence(self) -> Int {
  claim 0 <= result <= @instrument.seconds_to_silence() * samples_a_second

  if @instrument.ticks_to_silence() == 0
      and every i in @played..samples_a_tick { @instrument.samples[i] == 0.0 } {
    return 0
  }

  samples_a_tick - @played + @instrument.ticks_to_silence() * samples_a_tick
}

// The sheet's time passes as its sound is played. A block needn't be the size of a tick.
pub fn Deck.fill(edit self, edit block: [F32]) {
  // A panic on the audio thread would end the sound for good. The one exception is for a dent's
  // count of clicks, which would take millions of years to overflow.
  claim never panics except [Dent.turn_over]
  claim sound_click.calls.size == @instrument.sheet.clicks() - old @instrument.sheet.clicks()
  claim block.all(sample => not clips(sample))

  // The sheet lives through one tick for each tick's worth of samples.
  claim Sheet.advance.calls.size * samples_a_tick == old @played + block.size - @played

  // Every block brings the silence that much nearer, and it lasts once it has come.
  claim @samples_to_silence() <= max(old @samples_to_silence() - block.size, 0)
  claim every i, sample in block { i < old @samples_to_silence() or sample == 0.0 }

  for at, edit sample in block {
    invariant @samples_to_silence() <= max(old @samples_to_silence() - at, 0)

    if @played == samples_a_tick {
      @instrument.play_tick()
      @played = 0
    }

    sample = @instrument.samples[@played]
    @played += 1
  }
}

// Takes one frame's touches, and says how the sheet looks. When no sound is being played, the page
// has to pass the sheet's time itself, in `unheard_ticks`.
pub fn Deck.next_frame(edit self, touches: [Touch], unheard_ticks: Size) -> Glimpse {
  claim never panics except [Dent.turn_over]
  claim if succeeds { Sheet.advance.calls.size == unheard_ticks }

  // The picture is of the very sheet that's being heard, as it is now.
  claim identical(result, Glimpse { ..Glimpse.of(@instrument.sheet), cue: result.cue })

  // Each touch is taken once, and in order.
  claim Instrument.touch.calls.size == touches.size
  claim before Instrument.touch(_, touch) { touches.get(Instrument.touch.calls.size) == touch }

  // Smoothing the dents out takes their counts with them. `Instrument.touch` covers that case.
  claim touches.has(:remove_dents)
    or sound_click.calls.size == @instrument.sheet.clicks() - old @instrument.sheet.clicks()

  // Looking at the sheet doesn't put its silence off, and it falls silent even if it's never heard.
  claim if touches.is_empty() {
    @samples_to_silence() <= old @samples_to_silence()
      and @instrument.ticks_to_silence()
        <= max(old @instrument.ticks_to_silence() - unheard_ticks, 0)
  }

  claim if @instrument.ticks_to_silence() == 0 { result.is_silent() and result.cue is none }

  for touch in touches { @instrument.touch(touch) }

  @instrument.advance_by(unheard_ticks)
  @instrument.glimpse()
}

// What the deck is asked for while nobody touches it.
pub type Request = block(samples: Size) | frame(unheard_ticks: Size)

// The rule about silence, from end to end. Only tests run this.
pub fn Deck.leave_alone(edit self, requests: [Request]) -> List<F32> {
  spec deadline = old @instrument.seconds_to_silence() * samples_a_second
  claim every i, sample in result { i < deadline or sample == 0.0 }

  var heard = List<F32>()
  for request in requests {
    invariant @samples_to_silence() <= max(deadline - heard.size, 0)

    match request {
      :block(samples) => {
        var block = List.filled(samples, F32(0.0))
        @fill(edit block)
        heard.extend(block)
      }
      :frame(unheard_ticks) => _ = @next_frame([], unheard_ticks)
    }
  }

  heard
}

// The sheet as it's kept on the audio thread: touches go in, and samples and glimpses come out.
import ./glimpse { Glimpse }
import ./hands { Pose }
import ./mixer { Mixer, frames_a_tick }
import ./sheet { Sheet }
import ./spot { Spot }
import ./tone { Blow }

pub type Touch = move(Pose) | tap(Spot) | hammer(Spot) | push_dent(Size) | remove_dents

const samples_a_tick = 2 * frames_a_tick

pub type Instrument {
  sheet: Sheet,
  mixer: Mixer = Mixer(),

  // The latest tick's sound, and how much of it has been played.
  samples: List<F32> = List.filled(samples_a_tick, F32(0.0)),
  played: Size = samples_a_tick,
}

pub fn Instrument.new(take sheet: Sheet) -> Instrument { Instrument { sheet } }

pub fn Instrument.touch(edit self, touch: Touch) {
  match touch {
    :move(pose) => @sheet.move_hands(pose)
    :tap(spot) => @sheet.tap(Blow { spot, force: 430, brightness: 1000.0 })
    :hammer(spot) => @sheet.hammer(Blow { spot, force: 700, brightness: 4500.0 })
    :push_dent(index) => @sheet.push_dent(index)
    :remove_dents => @sheet.remove_dents()
  }
}

// The sheet's time passes as its sound is played. A block needn't be the size of a tick.
pub fn Instrument.fill(edit self, edit block: [F32]) {
  for edit sample in block {
    if @played == samples_a_tick {
      @sheet.advance()
      @mixer.mix(@sheet.tones, edit @samples)
      @played = 0
    }

    sample = @samples[@played]
    @played += 1
  }
}

// Takes one frame's touches, and says how the sheet looks. When no sound is being played, the page
// has to pass the sheet's time itself, in `unheard_ticks`.
pub fn Instrument.next_frame(edit self, touches: [Touch], unheard_ticks: Size) -> Glimpse {
  for touch in touches { @touch(touch) }
  @sheet.advance_by(unheard_ticks)
  Glimpse.of(@sheet)
}

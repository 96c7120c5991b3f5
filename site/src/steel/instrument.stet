// The sheet as it's kept on the audio thread: touches go in, and samples and glimpses come out.
import ./cue { Cue, Tick }
import ./dent { Dent }
import ./glimpse { Glimpse }
import ./hands { Pose }
import ./mixer { Mixer, samples_a_tick }
import ./sheet { Sheet }
import ./spot { Spot }
import ./tone { Blow, ticks_a_second }

pub type Touch =
  | move(Pose)
  | tap(Spot)
  | hammer(Spot)
  | push_dent(Size)
  | remove_dents
  | perform(Cue)
  | hush

// What the instrument is doing by itself, and for how many ticks it has been.
type Routine = performing(Cue, Tick) | hushing(Int)

// This is long enough to take the loudest crash down to nothing.
const hushing_ticks = 260

pub type Instrument {
  sheet: Sheet,
  mixer: Mixer = Mixer(),
  routine: Routine? = none,

  // Where the hands go back to after a cue.
  players_pose: Pose = Pose {},

  // The latest tick's sound, and how much of it has been played.
  samples: List<F32> = List.filled(samples_a_tick, F32(0.0)),
  played: Size = samples_a_tick,
}
  claim @samples.size == samples_a_tick and @played <= samples_a_tick

pub fn Instrument.new(take sheet: Sheet) -> Instrument { Instrument { sheet } }

pub fn Instrument.touch(edit self, touch: Touch) {
  // A player can tap along with a cue, and any touch lifts the hush.
  if @routine is some(:hushing(_)) { @routine = none }
  match touch {
    :move(pose) => {
      @players_pose = pose
      @hand_back()
    }
    :tap(spot) => @sheet.tap(Blow { spot, force: 430, brightness: 1000.0 })
    :hammer(spot) => @sheet.hammer(Blow { spot, force: 700, brightness: 4500.0 })
    :push_dent(index) => @sheet.push_dent(index)
    :remove_dents => @sheet.remove_dents()
    :perform(cue) => @routine = :performing(cue, 0)
    :hush => {
      @hand_back()
      @routine = :hushing(0)
    }
  }
}

fn Instrument.hand_back(edit self) {
  @routine = none
  @sheet.move_hands(@players_pose)
}

fn Instrument.advance_by(edit self, ticks: Size) {
  claim if old @routine is none and ticks >= 30 * ticks_a_second { @sheet.is_silent() }

  var ticks_left = ticks
  while ticks_left > 0 and @routine is some(routine) {
    @carry_on(routine)
    @sheet.advance()
    ticks_left -= 1
  }

  @sheet.advance_by(ticks_left)
}

fn Instrument.carry_on(edit self, routine: Routine) {
  match routine {
    :performing(cue, tick) if tick < cue.ticks() => {
      @sheet.move_hands(cue.pose_at(tick))
      if cue.blow_at(tick) is some(blow) { @sheet.tap(blow) }
      @routine = :performing(cue, tick + 1)
    }
    :hushing(tick) if tick < hushing_ticks => {
      @sheet.muffle()
      @routine = :hushing(tick + 1)
    }
    else => @hand_back()
  }
}

// The sheet's time passes as its sound is played. A block needn't be the size of a tick.
pub fn Instrument.fill(edit self, edit block: [F32]) {
  // A panic on the audio thread would end the sound for good. The one exception is for a dent's
  // count of clicks, which would take millions of years to overflow.
  claim never panics except [Dent.turn_over]

  for edit sample in block {
    if @played == samples_a_tick {
      @advance_by(1)
      @mixer.mix(@sheet.tones, edit @samples)
      @played = 0
    }

    sample = @samples[@played]
    @played += 1
  }
}

// Takes one frame's touches, and says how the sheet looks. When no sound is being played, the page
// has to pass the sheet's time itself, in `unheard_ticks`.
pub fn Instrument.next_frame(edit self, touches: [Touch], unheard_ticks: Size) -> Glimpse {
  claim never panics except [Dent.turn_over]

  for touch in touches { @touch(touch) }
  @advance_by(unheard_ticks)
  cue = if @routine is some(:performing(playing, _)) { some(playing) } else { none }
  Glimpse { ..Glimpse.of(@sheet), cue }
}

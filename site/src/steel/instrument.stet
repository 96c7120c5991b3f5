// The sheet as it's played: touches go in, and glimpses and each tick's samples come out.
import json { Json }
import ./cue { Cue, Tick }
import ./dent { sound_click }
import ./glimpse { Glimpse }
import ./hands { Pose }
import ./mixer { Mixer, clips, samples_a_tick }
import ./ring { Ring }
import ./sheet { Dents, Sheet, has_clicked_once_a_change }
import ./spot { Spot }
import ./time_limits {
  hushing_ticks, max_settling_ticks, promised_seconds, promised_seconds_with_cue,
}
import ./tone { Blow, ticks_a_second }

pub type Touch =
  | move(Pose)
  | tap(Spot)
  | hammer(Spot)
  | push_dent(Size)
  | remove_dents
  | perform(Cue)
  | hush
  | let_ring(Ring)

pub Touch is Json

// What the instrument is doing by itself, and for how many ticks it has been.
type Routine = performing(Cue, Tick) | hushing(Size)

pub const samples_a_second = ticks_a_second * samples_a_tick

pub type Instrument {
  pub readonly sheet: Sheet,
  mixer: Mixer = Mixer(),
  routine: Routine? = none,

  // Where the hands go back to after a cue.
  players_pose: Pose = Pose {},

  // The sound of the latest tick that was played.
  pub readonly samples: List<F32> = List.filled(samples_a_tick, F32(0.0)),
}
  claim @samples.size == samples_a_tick
  claim @samples.all(sample => not clips(sample))

pub fn Instrument.new(take sheet: Sheet) -> Instrument { Instrument { sheet } }

pub fn Instrument.at_rest(dents: Dents, pose: Pose, ring: Ring) -> Instrument {
  claim result.is_at_rest() and result.ticks_to_silence() == 0
  claim sound_click never called
  claim identical(result.sheet.dents, dents) and result.sheet.hands.pose == pose

  Instrument { sheet: Sheet.at_rest(dents, pose, ring), players_pose: pose }
}

// Its sound has come down to zero, and there'll be no more until it's touched.
pub fn Instrument.is_at_rest(self) -> Bool {
  @routine is not some(:performing(_, _))
    and @sheet.hands.are_still()
    and @sheet.tones.all(tone => tone.is_still())
    and @samples.all(sample => sample == 0.0)
}

// If it's left alone, any cue or hush is over and the sheet is silent within this many ticks.
pub spec fn Instrument.ticks_to_silence(self) -> Int {
  claim 0 <= result < @seconds_to_silence() * ticks_a_second - 1

  match @routine {
    none => @sheet.ticks_to_silence()
    some(:performing(cue, tick)) => max(cue.ticks() - tick, 0) + 1 + max_settling_ticks
    some(:hushing(tick)) => max(hushing_ticks - tick, 0) + 1 + max_settling_ticks
  }
}

// A cue that's under way is played to its end first.
pub spec fn Instrument.seconds_to_silence(self) -> Int {
  if @routine is some(:performing(_, _)) { promised_seconds_with_cue } else { promised_seconds }
}

fn knuckle_at(spot: Spot) -> Blow {
  claim result.spot == spot

  Blow { spot, force: 430, brightness: 1000.0 }
}

fn hammer_at(spot: Spot) -> Blow {
  claim result.spot == spot

  Blow { spot, force: 700, brightness: 4500.0 }
}

pub fn Instrument.touch(edit self, touch: Touch) {
  // Only the hammer and a push can turn a dent, and nothing else sounds a click.
  claim match touch {
    :hammer(_) | :push_dent(_) => has_clicked_once_a_change(old @sheet.dents, @sheet.dents)
      and sound_click.calls.size == @sheet.clicks() - old @sheet.clicks()
    :remove_dents => @sheet.dents.is_empty() and sound_click never called
    else => identical(@sheet.dents, old @sheet.dents) and sound_click never called
  }

  // A blow lands where it was aimed, and a push turns the dent that it was meant for.
  claim match touch {
    :tap(spot) => every i, tone in old @sheet.tones {
      identical(@sheet.tones[i], tone.after_blow(knuckle_at(spot)))
    }
    :hammer(spot) => @sheet.has_heard_hammer(old @sheet, hammer_at(spot))
      and @sheet.has_mark_of_hammer(old @sheet, spot)
    :push_dent(index) => every i, dent in old @sheet.dents {
      (@sheet.dents[i].side != dent.side) == (i == index)
    }
    else => true
  }

  // A change of ring leaves every tone and dent, and any cue or hush, just as it was.
  claim if touch is :let_ring(ring) {
    identical(self, Instrument { ..old self, sheet: (old @sheet).with_ring(ring) })
  } else {
    @sheet.ring == old @sheet.ring
  }

  // A player can tap along with a cue, and any touch but a change of ring lifts the hush.
  if @routine is some(:hushing(_)) and touch is not :let_ring(_) { @routine = none }
  match touch {
    :move(pose) => {
      @players_pose = pose
      @hand_back()
    }
    :tap(spot) => @sheet.tap(knuckle_at(spot))
    :hammer(spot) => @sheet.hammer(hammer_at(spot))
    :push_dent(index) => @sheet.push_dent(index)
    :remove_dents => @sheet.remove_dents()
    :perform(cue) => @routine = :performing(cue, 0)
    :hush => {
      @hand_back()
      @routine = :hushing(0)
    }
    :let_ring(ring) => @sheet.let_ring(ring)
  }
}

pub fn Instrument.swap_dents(edit self, dents: Dents) { @sheet.swap_dents(dents) }

// For a sheet that has gone unheard so far. If it's ringing, it would cut in with a blast.
pub fn Instrument.fade_in(edit self) {
  @mixer = if @sheet.is_silent() { Mixer() } else { Mixer.turned_down() }
}

fn Instrument.hand_back(edit self) {
  @routine = none
  @sheet.move_hands(@players_pose)
}

// Passes time without making its sound.
pub fn Instrument.advance_by(edit self, ticks: Size) {
  claim if succeeds { Sheet.advance.calls.size == ticks }
  claim sound_click.calls.size == @sheet.clicks() - old @sheet.clicks()
  claim if old @routine is none and ticks >= promised_seconds * ticks_a_second {
    @sheet.is_silent()
  }

  claim @ticks_to_silence() <= max(old @ticks_to_silence() - ticks, 0)
  claim if ticks > 0 and old @ticks_to_silence() == 0 { @sheet.tones.all(tone => tone.is_still()) }

  var ticks_left = ticks
  while ticks_left > 0 and @routine is some(routine) {
    invariant @ticks_to_silence() <= old @ticks_to_silence() - (ticks - ticks_left)
    invariant Sheet.advance.calls.size == ticks - ticks_left

    @carry_on(routine)
    @sheet.advance()
    ticks_left -= 1
  }

  @sheet.advance_by(ticks_left)
}

fn Instrument.carry_on(edit self, routine: Routine) {
  match routine {
    :performing(cue, tick) if tick < cue.ticks() => {
      @sheet.move_hands(cue.pose_at(tick))
      if cue.blow_at(tick) is some(blow) { @sheet.tap(blow) }
      @routine = :performing(cue, tick + 1)
    }
    :hushing(tick) if tick < hushing_ticks => {
      @sheet.muffle()
      @routine = :hushing(tick + 1)
    }
    else => @hand_back()
  }
}

// Passes one tick, and leaves its sound in `samples`.
pub fn Instrument.play_tick(edit self) {
  claim Sheet.advance.calls.size == 1
  claim sound_click.calls.size == @sheet.clicks() - old @sheet.clicks()
  claim @ticks_to_silence() <= max(old @ticks_to_silence() - 1, 0)
  claim if old @ticks_to_silence() == 0 { @is_at_rest() }

  @advance_by(1)
  @mixer.mix(@sheet.tones, edit @samples)
}

pub fn Instrument.glimpse(self) -> Glimpse {
  claim identical(result, Glimpse { ..Glimpse.of(@sheet), cue: result.cue })
  claim if @ticks_to_silence() == 0 { result.is_silent() and result.cue is none }

  cue = if @routine is some(:performing(playing, _)) { some(playing) } else { none }
  Glimpse { ..Glimpse.of(@sheet), cue }
}

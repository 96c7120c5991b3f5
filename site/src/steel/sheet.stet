// The sheet itself: its tones, and the hands that hold it. Both the sound and the picture are made
// from this one value.
import ./dent { Dent, after_click, clicks_owed, sound_click }
import ./dwindling { goes_by_halves, less_goes_sooner, losing_a_share_saves_a_tick, ticks_to_lose }
import ./hands { Hands, Pose, stretch_of }
import ./ring { Ring }
import ./spill { Dice, spill }
import ./spot { Spot }
import ./stirring { stir }
import ./time_limits { max_draining_ticks, max_settling_ticks, promised_seconds }
import ./tone {
  Blow, Tone, fade_all, max_life_at_long, max_life_at_normal, strike_all, swing_all, ticks_a_second,
  total_energy,
}
import ./voice { are_in_tune, dent_tones, retune, tones_a_dent, wave_count, wave_tones }

pub const max_dents = 8
pub type Dents = List<Dent> where it.size <= max_dents

// With this amplitude, the slowest tone would curve the sheet as much as the hands can.
pub const flap_of_full_curve = 8_000_000.0

// Two dents are at least this far apart, in heights of the sheet.
const dent_spacing = 0.14

// The tones are the waves, from the lowest up, and then the dents' own.
pub type Sheet {
  pub readonly tones: List<Tone>,
  pub readonly dents: List<Dent> = [],

  // The counts that the dents already had when they were swapped in. No click here made those.
  pub readonly clicks_brought: List<Int> = [],
  pub readonly hands: Hands = Hands {},
  pub readonly ring: Ring = :normal,
  dice: Dice = Dice(),
}
  claim @dents.size <= max_dents and @tones.size == wave_count + tones_a_dent * @dents.size
  // No code can change a dent and leave the voice as it was.
  claim are_in_tune(@tones, @dents)
  // Every dent has its own tones, for a click to ring and the picture to draw.
  claim every i in wave_count..@tones.size {
    @tones[i].shape == :bump(@dents[(i - wave_count) / tones_a_dent].spot)
  }

pub fn Sheet.new() -> Sheet {
  claim result.is_silent()

  var tones = wave_tones()
  retune(edit tones, [])
  Sheet { tones }
}

// An old drum has had a few knocks, so there's something to pop from the start.
pub fn Sheet.battered() -> Sheet {
  var sheet = Sheet()
  sheet.add_dent(Dent(Spot { x: 170, y: 850 }))
  sheet.add_dent(Dent(Spot { x: 340, y: 150 }, depth: 2))
  sheet.add_dent(Dent(Spot { x: 760, y: 160 }, depth: 3))
  sheet
}

// A silent sheet that's already held in this pose. It has no past, so any two that are played alike
// sound alike.
pub fn Sheet.at_rest(dents: Dents, pose: Pose, ring: Ring) -> Sheet {
  claim identical(result.dents, dents) and result.hands == Hands { pose, goal: pose }
  claim result.ring == ring and result.tones.all(tone => tone.is_still())
  claim sound_click never called

  var sheet = Sheet()
  sheet.swap_dents(dents)
  sheet.hands = Hands { pose, goal: pose }
  sheet.ring = ring

  // This brings each tone to the pitch that the pose gives it.
  swing_all(edit sheet.tones, pose.curve())
  sheet
}

pub spec fn Sheet.energy(self) -> Int { total_energy(@tones) }

pub spec fn Sheet.clicks(self) -> Int { @dents.sum(dent => dent.clicks) }

pub fn Sheet.is_silent(self) -> Bool { @tones.all(tone => tone.energy == 0) }

// If it's left alone, the sheet is silent and its hands are still within this many ticks. First the
// hands stop, stirring it as they go, and then the energy drains.
pub spec fn Sheet.ticks_to_silence(self) -> Int {
  claim 0 <= result <= max_settling_ticks
  claim (result == 0) == (@is_silent() and @hands.are_still())
  claim if @hands.are_still() { result <= max_draining_ticks }

  proof less_goes_sooner(@energy(), 1 << 56, max_life_at_long)
  prove ticks_to_lose(1 << 56, max_life_at_long) <= max_draining_ticks
  proof goes_by_halves(@hands.distance_left(), 19, 12)

  if @hands.are_still() { return ticks_to_lose(@energy(), max_life_at_long) }
  ticks_to_lose(@hands.distance_left(), 12) + max_draining_ticks
}

pub fn Sheet.move_hands(edit self, goal: Pose) { @hands.goal = goal }

pub spec fn Sheet.with_ring(self, ring: Ring) -> Sheet { Sheet { ..self, ring } }

pub fn Sheet.let_ring(edit self, ring: Ring) { @ring = ring }

pub fn Sheet.tap(edit self, blow: Blow) {
  claim @tones.size == old @tones.size and identical(@dents, old @dents)
  claim sound_click never called
  claim every i, before in old @tones { identical(@tones[i], before.after_blow(blow)) }
  claim every i, before in old @tones {
    reach = before.shape.reach_at(blow.spot)
    amplitude = before.force_of(blow) * reach
    (before.energy > 0 or @tones[i].energy == amplitude * amplitude)
      and (reach != 0 or identical(@tones[i], before))
  }

  strike_all(edit @tones, blow)
}

// A blow of the hammer lands as any other does, and then leaves its mark.
pub fn Sheet.hammer(edit self, blow: Blow) {
  claim has_clicked_once_a_change(old @dents, @dents)
  claim sound_click.calls.size == @clicks() - old @clicks()
  claim @has_heard_hammer(old self, blow)
  claim @has_mark_of_hammer(old self, blow.spot)

  @tap(blow)
  spot = dentable(blow.spot)
  if @dent_near(spot) is some(index) {
    @dents[index].hammer(edit @tones)
    retune(edit @tones, @dents)
  } else if @dents.size < max_dents {
    @add_dent(Dent(spot))
  }
}

// Every tone has had the blow, and then a click if that knocked a dent in.
pub spec fn Sheet.has_heard_hammer(self, before: Sheet, blow: Blow) -> Bool {
  target = before.dent_near(dentable(blow.spot))
  @tones.size >= before.tones.size and every i, tone in before.tones {
    struck = tone.after_blow(blow)
    if target is some(hit) and before.dents[hit].side == :outward {
      @tones[i].energy == after_click(struck, before.dents[hit].spot).energy
    } else {
      @tones[i].energy == struck.energy
    }
  }
}

// The hammer has worked on the dent that it hit and no other, or made a new one if there was room.
pub spec fn Sheet.has_mark_of_hammer(self, before: Sheet, spot: Spot) -> Bool {
  target = before.dent_near(dentable(spot))
  if target is none and before.dents.size < max_dents {
    return identical(@dents, before.dents + [Dent(dentable(spot))])
  }

  @dents.size == before.dents.size and every i, dent in before.dents {
    identical(@dents[i], if target == some(i) { dent.after_hammer() } else { dent })
  }
}

fn Sheet.add_dent(edit self, dent: Dent) {
  require @dents.size < max_dents

  @dents.push(dent)
  @tones.extend(dent_tones(dent.spot))
  retune(edit @tones, @dents)
}

// The nearest spot that has room for a whole dent.
fn dentable(spot: Spot) -> Spot { Spot { x: spot.x.clamp(90, 910), y: spot.y.clamp(100, 900) } }

// The nearest dent, if it's too close to leave room for another.
fn Sheet.dent_near(self, spot: Spot) -> Int? {
  nearest = try @dents.min_by(dent => dent.spot.distance_to(spot))
  if nearest.spot.distance_to(spot) > dent_spacing { return none }
  @dents.find_where(dent => dent.spot == nearest.spot)
}

// A thumb pushes the dent through to its other side.
pub fn Sheet.push_dent(edit self, index: Size) {
  claim has_clicked_once_a_change(old @dents, @dents)
  claim sound_click.calls.size == @clicks() - old @clicks()
  claim every i, dent in old @dents { (@dents[i].side != dent.side) == (i == index) }
  claim if index < old @dents.size {
    every i, tone in old @tones {
      @tones[i].energy == after_click(tone, @dents[index].spot).energy
    }
  }

  if index >= @dents.size { return }
  @dents[index].turn_over(edit @tones)
  retune(edit @tones, @dents)
}

// Smoothing makes no sound, and the waves ring on.
pub fn Sheet.remove_dents(edit self) {
  claim @dents.is_empty() and sound_click never called
  claim every i, tone in @tones { tone.energy == old @tones[i].energy }

  @dents.clear()
  @clicks_brought.clear()
  @tones.truncate(wave_count)
  retune(edit @tones, @dents)
}

// No dent changes sides, so nothing clicks. The waves ring on, and the new dents are silent.
pub fn Sheet.swap_dents(edit self, dents: Dents) {
  claim identical(@dents, dents)
  claim sound_click never called
  claim every i, tone in @tones {
    tone.energy == (if i < wave_count { old @tones[i].energy } else { 0 })
  }

  @remove_dents()
  @clicks_brought = dents.map(dent => dent.clicks)
  for dent in dents { @add_dent(dent) }
}

// One tick's worth of a palm pressed on the sheet.
pub fn Sheet.muffle(edit self) {
  for edit tone in @tones { tone.give_up(tone.energy.ceil_div(8)) }
}

// No dent has moved or gone, and a new one hasn't clicked yet.
pub spec fn has_clicked_once_a_change(before: [Dent], after: [Dent]) -> Bool {
  before.size <= after.size and every i, dent in after {
    if i < before.size {
      dent.spot == before[i].spot and dent.clicks == before[i].clicks + clicks_owed(before[i], dent)
    } else {
      dent.clicks == 0
    }
  }
}

// The slowest tone is the whole sheet flapping, so it bends the sheet just as the hands do. That's
// the wobble in the pitch of all the others.
fn Sheet.flap(self) -> F64 {
  @tones[0].amplitude() * @tones[0].phase.sin() / flap_of_full_curve
}

fn Sheet.curve(self) -> F64 { (@hands.pose.curve() + @flap()).clamp(0.0, 1.2) }

// Lets one tick pass.
pub fn Sheet.advance(edit self) {
  claim has_clicked_once_a_change(old @dents, @dents)
  claim sound_click.calls.size == @clicks() - old @clicks()
  claim @ring == old @ring and fade_all.calls.size == 1
  claim before fade_all(_, ring) { ring == old @ring }
  claim @hands.are_still() or @hands.distance_left() * 12 <= old @hands.distance_left() * 11
  claim if old @hands.are_still() {
    @hands.are_still()
      and identical(@dents, old @dents)
      and @energy() * max_life_at_long <= old @energy() * (max_life_at_long - 1)
      and (@ring == :long
        or @energy() * max_life_at_normal <= old @energy() * (max_life_at_normal - 1))
  }

  claim @ticks_to_silence() <= max(old @ticks_to_silence() - 1, 0)
  claim if old @ticks_to_silence() == 0 { @tones.all(tone => tone.is_still()) }

  // Only moving hands can turn a dent. If the sheet's own ringing could, each click would pay for
  // the next, and it might never stop.
  motion = if @hands.are_still() { none } else { some(@hands.glide()) }
  if motion is not none { @strain_dents() }

  swing_all(edit @tones, @curve())
  if motion is some(moved) { stir(edit @tones, moved) }
  spill(edit @tones, edit @dice)
  fade_all(edit @tones, @ring)
  proof if motion is none {
    losing_a_share_saves_a_tick(old @energy(), @energy(), max_life_at_long)
  } else {
    losing_a_share_saves_a_tick(old @hands.distance_left(), @hands.distance_left(), 12)
  }
}

// However it was left, even in the middle of a shake, a sheet is silent within half a minute.
pub fn Sheet.advance_by(edit self, ticks: Size) {
  claim Sheet.advance.calls.size == ticks
  claim sound_click.calls.size == @clicks() - old @clicks()
  claim if ticks >= promised_seconds * ticks_a_second { @is_silent() }
  claim @ticks_to_silence() <= max(old @ticks_to_silence() - ticks, 0)
  claim if ticks > 0 and old @ticks_to_silence() == 0 { @tones.all(tone => tone.is_still()) }

  for tick in 0..ticks {
    invariant @ticks_to_silence() <= max(old @ticks_to_silence() - tick, 0)

    @advance()
  }
}

// The flap counts for a lot, so that hard shaking rattles the shallow dents.
fn Sheet.strain_dents(edit self) {
  bend = @hands.pose.bend + stretch_of(3.0 * @flap())
  var has_turned = false
  for edit dent in @dents {
    invariant has_turned or identical(@dents, old @dents) and identical(@tones, old @tones)

    side = dent.side
    dent.strain(bend, edit @tones)
    if dent.side != side { has_turned = true }
  }

  if has_turned { retune(edit @tones, @dents) }
}

// The deck stands between the page and the instrument, and records and plays takes. It counts a
// take's time in the sound's own ticks, so a slow or hidden page can't shift a touch. There's one
// on the audio thread, and the page keeps another for when there's no sound.
import ./dent { Dent, sound_click }
import ./glimpse { Glimpse }
import ./hands { Pose }
import ./instrument { Instrument, Touch, samples_a_second }
import ./mixer { clips, samples_a_tick }
import ./recording { OpenTick, Recording }
import ./replay { after_ticks, before_tick, past_is_kept }
import ./ring { Ring }
import ./sheet { Dents, Sheet }
import ./time_limits { max_take_ticks, open_ticks, promised_seconds_with_playback }
import ./tone { ticks_a_second }

// The page may be a frame behind, so it leaves it to the deck to say which ring is next. `let_go`
// is the move that comes with a hush, and so can't begin a take.
pub type Order =
  | touch(Touch)
  | let_go(Pose)
  | next_ring
  | record
  | stop
  | play(Recording)
  | use_dents(Dents)

// What's to follow a hush.
type Plan = free | record | play(Recording)

type Mode =
  | free
  | awaiting_silence(Plan)
  | ready
  | recording(Recording, OpenTick)
  | playing(Recording, Int)

// As much of the mode as the page shows. A wait for silence is named by what's to follow it:
// `hushing` before the sheet is free, `quieting` before "Ready", and `playing(0)` before a
// playback.
pub type Status = free | hushing | quieting | ready | recording(ticks: Int) | playing(ticks: Int)

pub fn Status.accepts_touches(self) -> Bool { self is :free | :ready | :recording(_) }

// A change of ring makes no sound, so it needn't wait for a hush. But it would change a playback.
pub fn Status.accepts(self, touch: Touch) -> Bool {
  if touch is :let_ring(_) { self is not :playing(_) } else { @accepts_touches() }
}

// This lasts from Record until Stop.
pub fn Status.is_recording(self) -> Bool { self is :quieting | :ready | :recording(_) }

fn begins_take(touch: Touch) -> Bool { touch is not :hush | :let_ring(_) }

// Whether a deck that last had this status could begin a take, once it's given these orders.
pub fn Status.may_begin_take(self, orders: [Order]) -> Bool {
  (@is_recording() or orders.any(order => order is :record))
    and orders.any(order => order is :touch(touch) and begins_take(touch))
}

// `closed` has the takes that have been closed since the last report.
pub data Report { glimpse: Glimpse, status: Status, closed: List<Recording>, swaps: u32 }

pub type Deck {
  instrument: Instrument,

  // How many of the instrument's samples have been played.
  played: Size = samples_a_tick,
  mode: Mode = :free,
  closed: List<Recording> = [],

  // How the player is holding the sheet, even while it accepts no touches.
  own_pose: Pose = Pose {},

  // The ring that the player chose, even while the sheet has a take's.
  own_ring: Ring,

  // The player's dents, while the sheet has a take's in their place.
  dents_set_aside: Dents? = none,

  // This goes up whenever the dents are swapped, even for some that look the same.
  swaps: u32 = 0,
}
  claim @played <= samples_a_tick
  // Only a take can give the sheet a ring that the player didn't choose.
  claim @dents_set_aside is not none or @instrument.sheet.ring == @own_ring
  claim match @mode {
    :free | :ready | :recording(_, _) => @dents_set_aside is none
    :awaiting_silence(_) => true
    :playing(recording, tick) => @dents_set_aside is not none
      and tick >= 0
      and (tick <= recording.last_touched or tick + @instrument.ticks_to_silence() < max_take_ticks)
  }
  // What's heard and seen of a take depends on nothing but the take, as it's made and ever after.
  claim match @mode {
    :recording(recording, tick) =>
      recording.last_touched <= tick and identical(some(@instrument), before_tick(recording, tick))
    :playing(recording, tick) => identical(some(@instrument), after_ticks(recording, tick))
    else => true
  }

pub fn Deck.new(take sheet: Sheet) -> Deck {
  Deck { own_ring: sheet.ring, instrument: Instrument(sheet) }
}

fn Deck.status(self) -> Status {
  match @mode {
    :free => :free
    :awaiting_silence(:free) => :hushing
    :awaiting_silence(:record) => :quieting
    :awaiting_silence(:play(_)) => :playing(0)
    :ready => :ready
    :recording(_, tick) => :recording(tick)
    :playing(_, tick) => :playing(tick)
  }
}

// The takes that have begun, and that the page hasn't been handed.
spec fn Deck.takes_held(self) -> Int {
  @closed.size + (if @mode is :recording(_, _) { 1 } else { 0 })
}

// The player's dents are safe while they're set aside, and come back without a sound.
spec fn Deck.has_kept_own_sheet(self, before: Deck) -> Bool {
  own_dents = before.dents_set_aside else return true
  if @dents_set_aside is some(dents) { return identical(dents, own_dents) }
  identical(@instrument.sheet.dents, own_dents)
    and @instrument.sheet.hands.pose == @own_pose
    and @instrument.is_at_rest()
}

// No take is lost. One begins only at a touch that follows Record, and never at a hush or a ring.
spec fn Deck.has_kept_takes(self, before: Deck, order: Order) -> Bool {
  was_recording = before.status().is_recording()
  may_begin = was_recording and order is :touch(touch) and touch is not :hush | :let_ring(_)
  (@takes_held() == before.takes_held() or may_begin and @takes_held() == before.takes_held() + 1)
    and (not @status().is_recording() or was_recording or order is :record)
}

// The deck knows how the player is holding the sheet, whether or not the sheet has followed.
spec fn Deck.has_noted_pose(self, before: Deck, order: Order) -> Bool {
  @own_pose == (if order is :touch(:move(pose)) | :let_go(pose) { pose } else { before.own_pose })
}

spec fn Deck.ring_chosen_by(self, order: Order) -> Ring? {
  match order {
    :touch(:let_ring(ring)) => ring
    :next_ring => @instrument.sheet.ring.next()
    else => none
  }
}

// Except in a playback, a ring is heeded at once. It neither ends a hush nor begins a take.
spec fn Deck.has_heeded_ring(self, before: Deck, order: Order) -> Bool {
  ring = before.ring_chosen_by(order) else return @own_ring == before.own_ring
  if before.status() is :playing(_) { return identical(self, before) }
  identical(@instrument.sheet, before.instrument.sheet.with_ring(ring))
    and @own_ring == ring
    and @status() == before.status()
}

// While the sheet accepts no touches, only a hush or a ring can get through to it.
spec fn Deck.has_shut_touches_out(self, before: Deck, order: Order) -> Bool {
  is_shut_out = not before.status().accepts_touches()
    and (order is :let_go(_) or order is :touch(touch) and touch is not :hush | :let_ring(_))
  not is_shut_out or identical(@instrument, before.instrument)
}

// The only touch that the instrument may be given for this order.
spec fn Deck.touch_allowed_by(self, order: Order) -> Touch {
  if @ring_chosen_by(order) is some(ring) { return :let_ring(ring) }
  match order {
    :touch(touch) => touch
    :let_go(pose) if @mode is not :ready => :move(pose)
    else => :hush
  }
}

// The page is a frame behind, so it may send an order that no longer applies.
fn Deck.obey(edit self, order: Order) {
  claim @has_kept_own_sheet(old self)
  claim @has_kept_takes(old self, order)
  claim @has_noted_pose(old self, order)
  claim @has_heeded_ring(old self, order)
  claim @has_shut_touches_out(old self, order)

  // A touch that's accepted is passed on once, as it is.
  spec is_accepted = order is :touch(_) and old @status().accepts_touches()
  claim if is_accepted { Instrument.touch.calls.size == 1 }
  claim before Instrument.touch(_, given) { given == old @touch_allowed_by(order) }

  // Only a touch can sound a click, and each is counted. Smoothing drops the counts.
  claim order is :touch(_) or sound_click never called
  claim if is_accepted and order is not :touch(:remove_dents) {
    @status().accepts_touches()
      and sound_click.calls.size == @instrument.sheet.clicks() - old @instrument.sheet.clicks()
  }

  match order {
    :touch(:hush) if @status() is :playing(_) => @stop()
    :touch(touch) => @touch(touch)
    :let_go(pose) => @let_go(pose)
    :next_ring => @touch(:let_ring(@instrument.sheet.ring.next()))
    :record => if not @status().is_recording() { @hush_for(:record) }
    :stop => @stop()
    :play(recording) => if not @status().is_recording() { @hush_for(:play(recording)) }
    :use_dents(dents) => @use_dents(dents)
  }
}

// At "Ready" a move would be heard, and would begin the take. So the deck gets ready afresh, which
// sets the silent sheet down in the new pose.
fn Deck.let_go(edit self, pose: Pose) {
  if @mode is :ready {
    @own_pose = pose
    @hush_for(:record)
  } else {
    @touch(:move(pose))
  }
}

fn Deck.use_dents(edit self, dents: Dents) {
  if @mode is not :free { return }
  @instrument.swap_dents(dents)
  @swaps +%= 1
}

fn Deck.touch(edit self, touch: Touch) {
  if touch is :move(pose) { @own_pose = pose }
  if not @status().accepts(touch) { return }
  if touch is :let_ring(ring) { @own_ring = ring }
  if @mode is :ready and begins_take(touch) { @begin_take() }
  if edit @mode is :recording(recording, tick) {
    spec earlier = recording
    recording.add(tick, touch)
    proof past_is_kept(earlier, recording, tick)
  }

  @instrument.touch(touch)
}

// Even a silent sheet has phases and dice that would color the sound. So the take is played from
// the start on the very instrument that a playback will have.
fn Deck.begin_take(edit self) {
  proved require @mode is :ready

  recording = Recording(@instrument.sheet.dents, @instrument.sheet.hands.pose, @own_ring)
  @instrument = recording.opening()
  @mode = :recording(recording, 0)
}

fn Deck.stop(edit self) {
  // The take is handed over whole, and the sheet rings on.
  claim if old @mode is :recording(recording, _) {
    identical(@closed, old @closed + [recording]) and identical(@instrument, old @instrument)
  } else {
    identical(@closed, old @closed)
  }

  if @status().accepts_touches() { close(edit @mode, edit @closed) } else { @hush_for(:free) }
}

fn close(edit mode: Mode, edit closed: List<Recording>) {
  if replace(edit mode, :free) is :recording(recording, _) { closed.push(recording) }
}

fn Deck.hush_for(edit self, take plan: Plan) {
  @instrument.touch(:hush)
  @mode = :awaiting_silence(plan)
  @move_on_if_hushed()
}

fn Deck.move_on_if_hushed(edit self) {
  // One sheet only ever replaces another in silence.
  claim identical(self, old self) or old @instrument.is_at_rest() and @instrument.is_at_rest()
  claim @has_kept_own_sheet(old self)
  claim sound_click never called

  // What's set aside is what the player had.
  claim if old @dents_set_aside is none and @dents_set_aside is some(dents) {
    identical(dents, old @instrument.sheet.dents)
  }

  :awaiting_silence(plan) = @mode else return
  if not @instrument.is_at_rest() { return }
  own_dents = @dents_set_aside.take() else @instrument.sheet.dents
  @swaps +%= 1
  if plan is :play(recording) {
    @dents_set_aside = own_dents
    @instrument = recording.opening()
    @mode = :playing(recording, 0)
  } else {
    @instrument = Instrument.at_rest(own_dents, @own_pose, @own_ring)
    @mode = if plan is :record { :ready } else { :free }
  }
}

fn Deck.play_tick(edit self) {
  claim Sheet.advance.calls.size == 1 and @played == old @played
  claim @has_kept_own_sheet(old self) and @own_pose == old @own_pose
  claim @own_ring == old @own_ring and @takes_held() == old @takes_held()
  claim if @status().is_recording() { old @status().is_recording() }
  claim @ticks_to_silence() <= max(old @ticks_to_silence() - 1, 0)
  claim if old @ticks_to_silence() == 0 { @instrument.is_at_rest() }
  claim if old @status().accepts_touches() { @status().accepts_touches() and @swaps == old @swaps }

  // A playback's dents click as any others do. Smoothing or swapping them changes their counts.
  claim @swaps != old @swaps
    or (old @mode is :playing(recording, tick) and recording.touches_at(tick).has(:remove_dents))
    or sound_click.calls.size == @instrument.sheet.clicks() - old @instrument.sheet.clicks()

  if @mode is :playing(recording, tick) { recording.give_touches(tick, edit @instrument) }
  @instrument.play_tick()
  match edit @mode {
    :free | :ready | :awaiting_silence(_) => {}
    :recording(_, tick) if tick + 1 < open_ticks => tick += 1
    :recording(_, _) => close(edit @mode, edit @closed)
    :playing(recording, tick) => {
      tick += 1
      if recording.is_over(tick, @instrument) { @mode = :awaiting_silence(:free) }
    }
  }

  @move_on_if_hushed()
}

// A take has to sound the same every time, so it's never faded.
pub fn Deck.fade_in(edit self) {
  claim identical(self, Deck { ..old self, instrument: @instrument })
  claim identical(@instrument.sheet, old @instrument.sheet)

  if @mode is not :recording(_, _) | :playing(_, _) { @instrument.fade_in() }
}

// The mixer remembers how loud it has been, so it has to go through a take's ticks even if nobody
// hears them.
fn Deck.pass_unheard_tick(edit self) {
  if @mode is :free { @instrument.advance_by(1) } else { @play_tick() }
}

// If it's left alone, any playback is over and the sheet is silent within this many ticks.
spec fn Deck.ticks_to_silence(self) -> Int {
  claim 0 <= result < @seconds_to_silence() * ticks_a_second
  claim if result == 0 {
    @instrument.ticks_to_silence() == 0 and @status().accepts_touches()
  }

  ringing = @instrument.ticks_to_silence()
  match @mode {
    :free | :ready | :recording(_, _) => ringing
    :awaiting_silence(:play(_)) => ringing + 1 + max_take_ticks
    :playing(recording, tick) if tick <= recording.last_touched => max_take_ticks - tick
    :awaiting_silence(_) | :playing(_, _) => ringing + 1
  }
}

// If it's left alone, every sample after this many is zero.
pub spec fn Deck.samples_to_silence(self) -> Int {
  claim 0 <= result <= @seconds_to_silence() * samples_a_second

  if @ticks_to_silence() == 0
      and every i in @played..samples_a_tick { @instrument.samples[i] == 0.0 } {
    return 0
  }

  samples_a_tick - @played + @ticks_to_silence() * samples_a_tick
}

// A take that's being played is played to its end first.
spec fn Deck.seconds_to_silence(self) -> Int {
  if @status() is :playing(_) {
    promised_seconds_with_playback
  } else {
    @instrument.seconds_to_silence()
  }
}

// The sheet's time passes as its sound is played. A block needn't be the size of a tick.
pub fn Deck.fill(edit self, edit block: [F32]) {
  // A panic on the audio thread would end the sound for good. The one exception is for a dent's
  // count of clicks, which would take millions of years to overflow.
  claim never panics except [Dent.turn_over]

  // Otherwise the dents may be swapped partway through the block, which `play_tick` covers.
  claim if old @status().accepts_touches() {
    sound_click.calls.size == @instrument.sheet.clicks() - old @instrument.sheet.clicks()
  }

  claim block.all(sample => not clips(sample))

  // Between two frames no take is lost or begun, and the deck doesn't get ready for one unasked.
  claim @takes_held() == old @takes_held()
  claim if @status().is_recording() { old @status().is_recording() }

  // The sheet lives through one tick for each tick's worth of samples.
  claim Sheet.advance.calls.size * samples_a_tick == old @played + block.size - @played

  // Every block brings the silence that much nearer, and it lasts once it has come.
  claim @samples_to_silence() <= max(old @samples_to_silence() - block.size, 0)
  claim every i, sample in block { i < old @samples_to_silence() or sample == 0.0 }

  for at, edit sample in block {
    // Each sample brings the silence one nearer.
    invariant @samples_to_silence() <= max(old @samples_to_silence() - at, 0)
    invariant Sheet.advance.calls.size * samples_a_tick == old @played + at - @played
    invariant if old @status().accepts_touches() {
      @status().accepts_touches()
        and sound_click.calls.size == @instrument.sheet.clicks() - old @instrument.sheet.clicks()
    }

    if @played == samples_a_tick {
      @play_tick()
      @played = 0
    }

    sample = @instrument.samples[@played]
    @played += 1
  }
}

// Obeys one frame's orders, and says how things stand. When no sound is being played, the page has
// to pass the sheet's time itself, in `unheard_ticks`.
pub fn Deck.next_frame(edit self, orders: [Order], unheard_ticks: Size) -> Report {
  claim never panics except [Dent.turn_over]
  claim if succeeds { Sheet.advance.calls.size == unheard_ticks }

  // The picture is of the very sheet that's being heard, as it is now.
  claim identical(result.glimpse, Glimpse {
    ..Glimpse.of(@instrument.sheet),
    cue: result.glimpse.cue,
  })

  // No take is lost, and none begins that the page couldn't foresee. Each is either handed over or
  // reported as still open.
  spec takes = result.closed.size + (if result.status is :recording(_) { 1 } else { 0 })
  claim takes == old @takes_held()
    or takes > old @takes_held() and old @status().may_begin_take(orders)

  // Each order is obeyed once, and in turn.
  claim Deck.obey.calls.size == orders.size
  claim before Deck.obey(_, order) { identical(orders.get(Deck.obey.calls.size), some(order)) }

  // Smoothing the dents out drops their counts, and a swap brings others.
  spec keeps_counts = old @status().accepts_touches()
    and orders.all(order => order is :touch(touch) and touch != :remove_dents)
  claim if keeps_counts {
    sound_click.calls.size == @instrument.sheet.clicks() - old @instrument.sheet.clicks()
  }

  // Looking at the sheet doesn't put its silence off, and it falls silent even if it's never heard.
  claim if orders.is_empty() {
    @samples_to_silence() <= old @samples_to_silence()
      and @ticks_to_silence() <= max(old @ticks_to_silence() - unheard_ticks, 0)
  }

  claim if @ticks_to_silence() == 0 {
    result.glimpse.is_silent() and result.glimpse.cue is none and result.status.accepts_touches()
  }

  for i, order in orders {
    invariant if @status().is_recording() {
      old @status().is_recording() or orders[..i].any(earlier => earlier is :record)
    }

    invariant @takes_held() == old @takes_held()
      or @takes_held() > old @takes_held() and old @status().may_begin_take(orders)

    @obey(order)
  }

  for _ in 0..unheard_ticks {
    invariant if keeps_counts {
      @status().accepts_touches()
        and sound_click.calls.size == @instrument.sheet.clicks() - old @instrument.sheet.clicks()
    }

    @pass_unheard_tick()
  }

  Report {
    glimpse: @instrument.glimpse(),
    status: @status(),
    closed: replace(edit @closed, []),
    swaps: @swaps,
  }
}

// What the deck is asked for while nobody touches it.
pub type Request = block(samples: Size) | frame(unheard_ticks: Size)

// The rule about silence, from end to end. Only tests run this.
pub fn Deck.leave_alone(edit self, requests: [Request]) -> List<F32> {
  spec deadline = old @seconds_to_silence() * samples_a_second
  claim every i, sample in result { i < deadline or sample == 0.0 }

  var heard = List<F32>()
  for request in requests {
    invariant @samples_to_silence() <= max(deadline - heard.size, 0)

    match request {
      :block(samples) => {
        var block = List.filled(samples, F32(0.0))
        @fill(edit block)
        heard.extend(block)
      }
      :frame(unheard_ticks) => _ = @next_frame([], unheard_ticks)
    }
  }

  heard
}

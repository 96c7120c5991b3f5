// Keeps the deck going. The page sends it orders, and gets a report back for each frame.
import browser
import sound
import ./speakers { Speakers }
import ./steel/deck { Deck, Order, Report, Status }
import ./steel/glimpse { Glimpse }
import ./steel/instrument { Touch }
import ./steel/sheet { Sheet }
import ./steel/tone { ticks_a_second }
import ./takes

pub var glimpse = Glimpse.of(Sheet.battered())
pub var status = Status.free
pub var swaps: u32 = 0

// Why the sheet is only seen.
pub type Trouble = no_web_audio | not_loaded
pub var trouble: Trouble? = none

// This is the deck for as long as there's trouble.
var silent_deck = Deck(Sheet.battered())

// An order has been given since the sound was last tried.
var is_sound_wanted = false

var is_started = false
var audio: AudioContext? = none

// The orders that `status` doesn't reflect yet.
var unanswered: List<Order> = []

// The deck has a take that the page hasn't been handed, or may have by now.
pub live has_open_take = @status is :recording(_) or @status.may_begin_take(@unanswered)

pub fn send(touch: Touch) { give_order(:touch(touch)) }

pub fn give_order(take order: Order) {
  wake()
  @is_sound_wanted = true
  @unanswered.push(order)
}

// A browser allows sound only in answer to a press, and a finger only counts once it's lifted.
pub fn wake() {
  if not @is_started { @audio = Speakers.open() }
  @is_started = true
  if @audio is some(context) and context.state != :running { resume(context) }
}

pub fn is_waiting_for_a_lift() -> Bool {
  @audio is some(context)
    and context.state != :running
    and not (navigator.supports("userActivation") and navigator.user_activation.has_been_active)
}

action resume(context: AudioContext) {
  overlap if running

  // If the browser refuses, the next press tries again.
  await context.resume() catch _ {}
}

live is_in_take = @status is :recording(_) | :playing(_)

task play {
  run while @is_started

  while @audio is some(context) {
    @is_sound_wanted = false
    await play_aloud(context)
    @trouble = :not_loaded
    hold_for_sound.stop()

    // Without this pause, a drag would try again at every frame.
    await sleep(500ms)
    await until @is_sound_wanted and not @is_in_take
    if @glimpse.is_silent() { hold_for_sound() }

    // A context remembers that a script failed, and never asks for it again.
    discard(context)
    @audio = Speakers.open()
  }

  @trouble = :no_web_audio
}

action discard(context: AudioContext) {
  overlap if running

  await context.close()
}

// The silent sheet waits this long, so that the touch that brings the sound can be heard whole.
action hold_for_sound() {
  restart if running

  await sleep(500ms)
}

// This only returns if the audio thread's script can't be loaded.
fn play_aloud(context: AudioContext) {
  var (node, deck) =
    await sound.keep(context, () => Deck(Sheet.battered()), Deck.fill, channels: 2) else return
  node.connect(context.destination)

  // The audio thread carries on from where the silent sheet has got to.
  if @trouble is not none {
    await until not @is_in_take
    @trouble = none
    @silent_deck.fade_in()
    so_far = @silent_deck
    await deck.run((edit it) => it = copy so_far)
  }

  var clock = start_clock(), is_untouched = true
  loop {
    ticks = await clock.next_frame()
    orders = @unanswered
    if orders.any(order => is_untouched or order is :record | :play(_)) {
      await let_speakers_start(context)
      is_untouched = false
    }

    unheard_ticks = if context.state == :running { 0 } else { ticks }
    receive(await deck.run((edit it) => it.next_frame(orders, unheard_ticks)), orders.size)
  }
}

// Speakers can be slow to wake, and the start of the first touch or a take would go unheard. If the
// browser never lets them, it goes ahead without.
fn let_speakers_start(context: AudioContext) {
  for _ in 0..100 {
    if context.state == :running { return }
    await sleep(20ms)
  }
}

task play_silently {
  run while @trouble is not none and not hold_for_sound.running

  var clock = start_clock()
  loop {
    ticks = await clock.next_frame()
    receive(@silent_deck.next_frame(@unanswered, ticks), @unanswered.size)
  }
}

fn receive(take report: Report, orders_answered: Size) {
  @unanswered.remove_range(0, orders_answered)
  @glimpse = take report.glimpse
  @status = report.status
  @swaps = report.swaps
  for recording in take report.closed { takes.keep(recording) }
}

data FrameClock { tick: Int }

fn start_clock() -> FrameClock { FrameClock { tick: tick_at(window.performance.now()) } }

fn tick_at(milliseconds: F64) -> Int {
  (milliseconds / 1000.0 * F64(ticks_a_second)).to_int_clamped(0, 1 << 50)
}

// Waits for a frame, and says how many ticks have passed. A hidden tab mostly gets none, so a long
// gap counts as a short one. Its timers can be a second apart.
fn FrameClock.next_frame(edit self) -> Size {
  now = await race(() => await Window.next_frame(), () => await next_hidden_frame())
  earlier = replace(edit @tick, tick_at(now))
  longest_gap = if Window.is_visible() { ticks_a_second / 2 } else { 2 * ticks_a_second }
  (@tick - earlier).clamp(0, longest_gap)
}

// A hidden tab may never be shown again, so a timer stands in for its frames while there's a take
// to collect or an order to give.
fn next_hidden_frame() -> F64 {
  await until @has_open_take or not @unanswered.is_empty()
  loop {
    await sleep(100ms)
    if not Window.is_visible() { return window.performance.now() }
  }
}

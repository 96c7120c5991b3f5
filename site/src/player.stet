// Keeps the deck going. The page sends it orders, and gets a report back for each frame.
import browser
import sound
import ./speakers { Speakers }
import ./steel/deck { Deck, Order, Report, Status }
import ./steel/glimpse { Glimpse }
import ./steel/instrument { Touch }
import ./steel/sheet { Sheet }
import ./steel/tone { ticks_a_second }
import ./takes

pub var glimpse = Glimpse.of(Sheet.battered())
pub var status = Status.free
pub var swaps: u32 = 0

// This browser can't make the sound, so the sheet is only seen.
pub var is_mute = false

var is_started = false
var audio: AudioContext? = none

// The orders that `status` doesn't reflect yet.
var unanswered: List<Order> = []

// The deck has a take that the page hasn't been handed, or may have by now.
pub live has_open_take = @status is :recording(_) or @status.may_begin_take(@unanswered)

pub fn send(touch: Touch) { give_order(:touch(touch)) }

pub fn give_order(take order: Order) {
  wake()
  @unanswered.push(order)
}

// A browser allows sound only in answer to a press, and a finger only counts once it's lifted.
pub fn wake() {
  if not @is_started { @audio = Speakers.open() }
  @is_started = true
  if @audio is some(context) and context.state != :running { resume(context) }
}

pub fn is_waiting_for_a_lift() -> Bool {
  @audio is some(context)
    and context.state != :running
    and not (navigator.supports("userActivation") and navigator.user_activation.has_been_active)
}

action resume(context: AudioContext) {
  overlap if running

  // If the browser refuses, the next press tries again.
  await context.resume() catch _ {}
}

task play {
  run while @is_started

  if @audio is some(context) { await play_aloud(context) }
  @is_mute = true
  await play_silently()
}

// This only returns if the audio thread can't be started.
fn play_aloud(context: AudioContext) {
  var (node, deck) =
    await sound.keep(context, () => Deck(Sheet.battered()), Deck.fill, channels: 2) else return
  node.connect(context.destination)
  var clock = start_clock(), is_untouched = true
  loop {
    ticks = await clock.next_frame()
    orders = @unanswered
    if orders.any(order => is_untouched or order is :record | :play(_)) {
      await let_speakers_start(context)
      is_untouched = false
    }

    unheard_ticks = if context.state == :running { 0 } else { ticks }
    receive(await deck.run((edit it) => it.next_frame(orders, unheard_ticks)), orders.size)
  }
}

// Speakers can be slow to wake, and the start of the first touch or a take would go unheard. If the
// browser never lets them, it goes ahead without.
fn let_speakers_start(context: AudioContext) {
  for _ in 0..100 {
    if context.state == :running { return }
    await sleep(20ms)
  }
}

fn play_silently() {
  var deck = Deck(Sheet.battered()), clock = start_clock()
  loop {
    ticks = await clock.next_frame()
    receive(deck.next_frame(@unanswered, ticks), @unanswered.size)
  }
}

fn receive(take report: Report, orders_answered: Size) {
  @unanswered.remove_range(0, orders_answered)
  @glimpse = take report.glimpse
  @status = report.status
  @swaps = report.swaps
  for recording in take report.closed { takes.keep(recording) }
}

data FrameClock { tick: Int }

fn start_clock() -> FrameClock { FrameClock { tick: tick_at(window.performance.now()) } }

fn tick_at(milliseconds: F64) -> Int {
  (milliseconds / 1000.0 * F64(ticks_a_second)).to_int_clamped(0, 1 << 50)
}

// Waits for a frame, and says how many ticks have passed. A hidden tab mostly gets none, so a long
// gap counts as a short one. Its timers can be a second apart.
fn FrameClock.next_frame(edit self) -> Size {
  now = await race(() => await Window.next_frame(), () => await next_hidden_frame())
  earlier = replace(edit @tick, tick_at(now))
  longest_gap = if Window.is_visible() { ticks_a_second / 2 } else { 2 * ticks_a_second }
  (@tick - earlier).clamp(0, longest_gap)
}

// A hidden tab may never be shown again, so a timer stands in for its frames while there's a take
// to collect or an order to give.
fn next_hidden_frame() -> F64 {
  await until @has_open_take or not @unanswered.is_empty()
  loop {
    await sleep(100ms)
    if not Window.is_visible() { return window.performance.now() }
  }
}

// Keeps the deck going. The page sends it orders, and gets a report back for each frame.
import browser
import sound
import ./speakers { Speakers }
import ./steel/deck { Deck, Order, Report, Status }
import ./steel/glimpse { Glimpse }
import ./steel/instrument { Touch }
import ./steel/sheet { Sheet }
import ./steel/tone { ticks_a_second }
import ./takes

pub var glimpse = Glimpse.of(Sheet.battered())
pub var status = Status.free
pub var swaps: u32 = 0

// This browser can't make the sound, so the sheet is only seen.
pub var is_mute = false

var is_started = false
var audio: AudioContext? = none
var unsent_orders: List<Order> = []

pub fn send(touch: Touch) { give_order(:touch(touch)) }

pub fn give_order(take order: Order) {
  wake()
  @unsent_orders.push(order)
}

// A browser allows sound only in answer to a press, and a finger only counts once it's lifted.
pub fn wake() {
  if not @is_started { @audio = Speakers.open() }
  @is_started = true
  if @audio is some(context) and context.state != :running { resume(context) }
}

action resume(context: AudioContext) {
  overlap if running

  // If the browser refuses, the next press tries again.
  await context.resume() catch _ {}
}

task play {
  run while @is_started

  if @audio is some(context) { await play_aloud(context) }
  @is_mute = true
  await play_silently()
}

// This only returns if the audio thread can't be started.
fn play_aloud(context: AudioContext) {
  var (node, deck) =
    await sound.keep(context, () => Deck(Sheet.battered()), Deck.fill, channels: 2) else return
  node.connect(context.destination)
  var clock = start_clock()
  loop {
    ticks = await clock.next_frame()
    orders = take_orders()
    if orders.any(order => order is :record | :play(_)) { await let_speakers_start(context) }
    unheard_ticks = if context.state == :running { 0 } else { ticks }
    receive(await deck.run((edit it) => it.next_frame(orders, unheard_ticks)))
  }
}

// Speakers can be slow to wake, and the start of a take would go unheard. If the browser never
// lets them, the take goes ahead without.
fn let_speakers_start(context: AudioContext) {
  for _ in 0..100 {
    if context.state == :running { return }
    await sleep(20ms)
  }
}

fn play_silently() {
  var deck = Deck(Sheet.battered()), clock = start_clock()
  loop {
    ticks = await clock.next_frame()
    receive(deck.next_frame(take_orders(), ticks))
  }
}

fn receive(take report: Report) {
  @glimpse = take report.glimpse
  @status = report.status
  @swaps = report.swaps
  for recording in take report.closed { takes.keep(recording) }
}

fn take_orders() -> List<Order> { replace(edit @unsent_orders, []) }

data FrameClock { tick: Int }

fn start_clock() -> FrameClock { FrameClock { tick: tick_at(window.performance.now()) } }

fn tick_at(milliseconds: F64) -> Int {
  (milliseconds / 1000.0 * F64(ticks_a_second)).to_int_clamped(0, 1 << 50)
}

// Waits for a frame, and says how many ticks have passed. A hidden tab gets no frames, so a long
// gap counts as a short one.
fn FrameClock.next_frame(edit self) -> Size {
  earlier = replace(edit @tick, tick_at(await Window.next_frame()))
  (@tick - earlier).clamp(0, ticks_a_second / 2)
}

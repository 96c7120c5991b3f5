import ./dent { Side }
import ./hands { full_stretch }
import ./mixer { peak_of }
import ./recording { recording_of, tap_in_middle }
import ./spot { Spot }
import ./tone { ticks_a_second }

fn play(edit deck: Deck, size: Size) -> List<F32> {
  var block = List.filled(size, F32(0.0))
  deck.fill(edit block)
  block
}

fn tapped() -> Deck {
  var deck = Deck(Sheet())
  _ = deck.next_frame([:touch(:tap(Spot { x: 310, y: 420 }))], 0)
  deck
}

test "the sound is the same whatever size of block the browser asks for" {
  var whole = tapped(), pieces = tapped()
  expect play(edit whole, 1000)
    == play(edit pieces, 2) + play(edit pieces, 600) + play(edit pieces, 398)
}

test "the page sees the same sheet whether it was heard or not" {
  var heard = tapped(), unheard = tapped()
  _ = play(edit heard, 20 * samples_a_tick)
  expect heard.next_frame([], 0) == unheard.next_frame([], 20)
}

// A sheet that never made a sound would meet the claims about silence too.
test "a tap is heard for seconds, and dies away to zeros without being cut off" {
  var deck = tapped()

  // A browser asks for about six blocks in each frame.
  requests = List.filled_by(7 * 10 * 62, i => if i % 7 == 6 {
    Request.frame(0)
  } else {
    :block(samples_a_tick)
  })

  heard = deck.leave_alone(requests)
  end = heard.find_last_where(sample => sample != 0.0) else panic("nothing was heard")
  expect 7 * samples_a_second < end < 9 * samples_a_second
  expect heard[samples_a_second..][..1000].any(sample => sample.abs() > 0.003)

  // Its last half second is below the smallest step of 16-bit sound.
  expect heard[end - samples_a_second / 2..].all(sample => sample.abs() < 1.0 / 32_768.0)
}

test "a frame's touches are taken in order" {
  var deck = Deck(Sheet.battered())
  spot = Spot { x: 500, y: 500 }
  touches: List<Touch> = [:remove_dents, :hammer(spot), :push_dent(0), :push_dent(1)]
  seen = deck.next_frame(touches.map(touch => Order.touch(touch)), 0).glimpse
  expect seen.dents.map(dent => (dent.spot, dent.side)) == [(spot, Side.outward)]
}

const second = ticks_a_second

// Gives an order, and then listens for some ticks.
fn hear(edit deck: Deck, order: Order, ticks: Size) -> List<F32> {
  deck.obey(order)
  play(edit deck, ticks * samples_a_tick)
}

fn ready_deck() -> Deck {
  var deck = Deck(Sheet.battered())
  expect deck.next_frame([:record], 0).status == :ready
  deck
}

fn closed_take(edit deck: Deck) -> Recording {
  [recording] = deck.next_frame([], 0).closed else panic("one take should have been closed")
  recording
}

fn is_zeros(samples: [F32]) -> Bool { samples.all(sample => sample == 0.0) }

// What was heard is the take's sound, and after that only silence.
fn is_sound_of(heard: [F32], recording: Recording) -> Bool {
  sound = recording.sound()
  heard.size >= sound.size and heard[..sound.size] == sound and is_zeros(heard[sound.size..])
}

test "a take begins at the first touch, and runs on after Stop just as it was heard" {
  var deck = ready_deck()
  expect is_zeros(hear(edit deck, :touch(:hush), 3 * second)) and deck.status() == :ready
  start = hear(edit deck, :touch(tap_in_middle), 5)
  expect deck.status() == :recording(5)
  tail = hear(edit deck, :stop, 8 * second)
  expect deck.status() == :free and is_sound_of(start + tail, closed_take(edit deck))
  expect deck.next_frame([], 0).closed.is_empty()
}

test "Record stops a cue, takes no tap until it's ready, and Stop then makes no take" {
  var deck = Deck(Sheet.battered())
  _ = hear(edit deck, :touch(:perform(:thunder)), 250)
  report = deck.next_frame([:record], 0)
  expect report.status == :quieting and report.glimpse.cue is none
  var untapped = copy deck
  expect hear(edit deck, :touch(tap_in_middle), second)
    == play(edit untapped, second * samples_a_tick)
  expect deck.status() == :ready
  stopped = deck.next_frame([:stop], 0)
  expect stopped.status == :free and stopped.closed.is_empty()
}

test "Stop before it's quiet makes no take, and gives the sheet back once it is" {
  var deck = tapped()
  expect deck.next_frame([:record, :stop], 0).status == :hushing
  report = deck.next_frame([], second)
  expect report.status == :free and report.closed.is_empty()
}

test "a bend that's let go while it's being hushed is gone when it's ready" {
  var deck = Deck(Sheet())
  _ = deck.next_frame([:touch(:move(Pose { bend: full_stretch }))], second)
  report = deck.next_frame([:record, :touch(:move(Pose {}))], second)
  expect report.status == :ready and report.glimpse.pose == Pose {} and report.glimpse.is_silent()
}

test "letting go for a hush at Ready is silent, and the take begins later with the new bend" {
  var deck = Deck(Sheet.battered())
  _ = deck.next_frame([:touch(:move(Pose { bend: full_stretch })), :record], second)
  slider = Pose { bend: -60_000 }
  expect deck.next_frame([:let_go(slider), :touch(:hush)], 0).status == :ready
  expect is_zeros(play(edit deck, 10 * samples_a_tick))
  expect deck.next_frame([:touch(tap_in_middle), :stop], 0).closed[0].pose == slider
}

// The bend is one that just turns the deepest dent, which so pops as late in the hush as any can.
test "a hush that lets go is silent within a second at Long, wherever the hands go" (
  held: Pose,
  slider: Pose,
  ticks: u8,
) {
  set_time_limit(2m)
  for goal in [slider, Pose { bend: Sheet.battered().dents[2].resistance().clamp(0, 99_000) + 1 }] {
    var deck = Deck(Sheet.battered())
    _ = deck.next_frame([:next_ring, :touch(:move(held))], ticks)
    seen = deck.next_frame([:let_go(goal), :touch(:hush)], second * 8 / 10).glimpse
    expect seen.is_silent() and seen.pose == goal
  }
}

test "a take closes by itself 60 seconds after its first touch, and has none that come later" {
  set_time_limit(2m)
  var deck = ready_deck()
  _ = deck.next_frame([], second)
  for _ in 0..59 { _ = deck.next_frame([:touch(tap_in_middle)], second) }

  expect deck.next_frame([:touch(tap_in_middle)], second - 1).status == :recording(60 * second - 1)
  report = deck.next_frame([], 1)
  expect report.status == :free and 66 * second < report.closed[0].ticks() < 67 * second
  later = deck.next_frame([:touch(:push_dent(0))], 9 * second)
  expect later.closed.is_empty() and later.glimpse.dents[0].clicks == 1
}

test "what's heard of a take is the same after the sound has dropped out for a moment" {
  var deck = ready_deck()
  _ = deck.next_frame([:touch(:perform(:thunder))], 200)
  rest = hear(edit deck, :stop, 50)
  expect closed_take(edit deck).sound()[200 * samples_a_tick..][..rest.size] == rest
}

test "a crash that has gone unheard is faded in, but a tap on a silent sheet is whole" {
  var crashing = Deck(Sheet())
  _ = crashing.next_frame([:touch(:perform(:thunder))], 200)
  crashing.fade_in()
  expect peak_of(play(edit crashing, 4 * samples_a_tick)) < 0.1
  expect peak_of(play(edit crashing, 100 * samples_a_tick)) > 0.5

  var silent = Deck(Sheet()), usual = Deck(Sheet())
  silent.fade_in()
  expect hear(edit silent, tap_at(310, 420), 4) == hear(edit usual, tap_at(310, 420), 4)
}

test "dents can be swapped in only while the sheet is free" {
  var deck = ready_deck()
  expect deck.next_frame([:use_dents([])], 0).glimpse.dents.size == 3
  expect deck.next_frame([:touch(tap_in_middle), :use_dents([])], 1).glimpse.dents.size == 3
  expect deck.next_frame([:stop, :use_dents([])], 0).glimpse.dents.is_empty()
}

fn tap_at(x: Int, y: Int) -> Order { :touch(:tap(Spot { x, y })) }

// Listens from the playback's first tick until the sheet is free again.
fn hear_playback(edit deck: Deck, recording: Recording) -> List<F32> {
  deck.obey(:play(recording))
  while deck.mode is :awaiting_silence(_) { _ = play(edit deck, samples_a_tick) }

  var heard = List<F32>()
  while deck.mode is not :free { heard.extend(play(edit deck, samples_a_tick)) }

  heard
}

test "thunder with three taps is the same at every playback, whatever has been done since" {
  set_time_limit(2m)
  var deck = ready_deck()
  var heard = hear(edit deck, :touch(:perform(:thunder)), 100)
  for order in [tap_at(190, 160), tap_at(500, 500), tap_at(810, 840)] {
    heard.extend(hear(edit deck, order, 333))
  }

  heard.extend(hear(edit deck, :stop, 10 * second))
  recording = closed_take(edit deck)
  expect is_sound_of(heard, recording)
  _ = deck.next_frame([:touch(:hammer(Spot { x: 500, y: 500 }))], 9)
  _ = deck.next_frame([:touch(:hammer(Spot { x: 800, y: 800 })), :touch(:perform(:storm))], 6500)
  _ = hear(edit deck, :touch(:move(Pose { bend: full_stretch })), 20)
  for _ in 0..2 {
    expect hear_playback(edit deck, recording) == recording.sound()
  }
}

test "a playback of the Pop cue has twelve clicks, and leaves a smooth sheet smooth" {
  var deck = Deck(Sheet()), counts = List<List<Int>>()
  var report = deck.next_frame([:play(recording_of([(0, :perform(:pop))]))], 0)
  expect report.glimpse.is_silent()
  while report.status is :playing(_) {
    clicks = report.glimpse.dents.map(dent => dent.clicks)
    if counts.last() != clicks { counts.push(clicks) }
    report = deck.next_frame([], 1)
  }

  expect counts.size == 13 and counts[0] == [0, 0, 0] and counts[12] == [4, 4, 4]
  expect report.status == :free and report.glimpse.dents.is_empty()
  expect is_zeros(play(edit deck, 10 * samples_a_tick))
}

test "a playback takes no touch, and each way of ending it gives the player's own sheet back" {
  ending: Order = each(:touch(:hush), :stop, :record)
  var deck = Deck(Sheet())
  own = deck.next_frame(
    [:touch(:hammer(Spot { x: 500, y: 500 })), :touch(:move(Pose { bend: 60_000 }))],
    second,
  ).glimpse
  thunder = recording_of([(0, :perform(:thunder))])
  deck.obey(:play(thunder))
  while deck.mode is :awaiting_silence(_) { _ = play(edit deck, samples_a_tick) }

  var heard = play(edit deck, second * samples_a_tick)
  _ = deck.next_frame([:touch(:perform(:pop)), :touch(:remove_dents), :use_dents([])], 0)
  heard.extend(hear(edit deck, tap_at(310, 420), second))
  expect heard == thunder.sound()[..heard.size]

  _ = hear(edit deck, ending, second)
  expect deck.status() == (if ending is :record { :ready } else { :free })
  back = deck.next_frame([], 0).glimpse
  expect back.dents == own.dents and back.dents[0].clicks == 1 and back.pose == own.pose
  expect is_zeros(play(edit deck, 10 * samples_a_tick))
  expect not is_zeros(hear(edit deck, tap_at(310, 420), 1))
}

test "another Play ends the first, and it's still the player's dents that come back" {
  var deck = Deck(Sheet())
  _ = hear(edit deck, :play(recording_of([(0, :perform(:thunder))])), 100)
  push = recording_of([(0, :push_dent(1)), (50, :hush)])
  expect hear_playback(edit deck, push) == push.sound()
  expect deck.next_frame([], 0).glimpse.dents.is_empty()
}

test "nothing can be played from Record until Stop" {
  var deck = tapped()
  order = Order.play(recording_of([(0, :remove_dents)]))
  expect deck.next_frame([:record, order], second).status == :ready
  expect deck.next_frame([order, :touch(tap_in_middle), order], 3).status == :recording(3)
}

fn ring_after(edit deck: Deck, orders: [Order], ticks: Size) -> Ring {
  deck.next_frame(orders, ticks).glimpse.ring
}

test "the rings go round in turn, even if two are asked for in one frame" {
  var deck = Deck(Sheet())
  expect List.filled_by(3, _ => ring_after(edit deck, [:next_ring], 0)) == [:long, :short, :normal]
  expect ring_after(edit deck, [:next_ring, :next_ring], 0) == :short
}

test "a ring that's chosen before a take doesn't hold up the hush, or begin the take" {
  var deck = tapped()
  hushing = deck.next_frame([:record, :next_ring], 1)
  expect hushing.status == :quieting and hushing.glimpse.ring == :long
  expect ring_after(edit deck, [], second) == :long and deck.status() == :ready
  expect ring_after(edit deck, [:next_ring], second) == :short and deck.status() == :ready
  _ = deck.next_frame([:touch(tap_in_middle)], 0)
  deck.obey(:stop)
  expect closed_take(edit deck).ring == :short
}

test "a take is played back with its own rings, and then the player's comes back" {
  var deck = ready_deck()
  deck.obey(:next_ring)
  var heard = hear(edit deck, :touch(tap_in_middle), 100)
  heard.extend(hear(edit deck, :next_ring, 100))
  heard.extend(hear(edit deck, :stop, 4 * second))
  recording = closed_take(edit deck)
  expect is_sound_of(heard, recording)

  deck.obey(:touch(:let_ring(:normal)))
  expect hear_playback(edit deck, recording) == recording.sound()
  expect ring_after(edit deck, [], 0) == :normal
  expect ring_after(edit deck, [:play(recording)], 100) == :long
  expect ring_after(edit deck, [], 1) == :short
}

test "a playback takes no change of ring, and each way of ending it gives the player's back" {
  var deck = Deck(Sheet())
  tap = recording_of([(0, tap_in_middle)], ring: :short)
  _ = deck.next_frame([:next_ring, :play(tap), :next_ring], 0)
  heard = hear(edit deck, :next_ring, 50) + hear(edit deck, :touch(:let_ring(:normal)), 50)
  expect heard == tap.sound()[..heard.size] and ring_after(edit deck, [], 0) == :short
  expect ring_after(edit deck, [each(Order.touch(:hush), :stop, :record)], second) == :long
}

test "a ring that's chosen in the hush after a playback is the player's" {
  var deck = Deck(Sheet())
  _ = deck.next_frame([:play(recording_of([(0, tap_in_middle)], ring: :long))], 50)
  expect ring_after(edit deck, [:stop, :next_ring], 1) == :short and deck.status() == :hushing
  expect ring_after(edit deck, [], second) == :short and deck.status() == :free
}

test "swapping the dents leaves the ring as it was" {
  var deck = Deck(Sheet.battered())
  expect ring_after(edit deck, [:next_ring, :use_dents([])], 1) == :long
}

// This is in samples, so that a touch can come partway through a tick.
type Gap = Int where 0 <= it <= 3000

fn hear_steps(edit deck: Deck, steps: [(Touch, Gap)]) -> List<F32> {
  var heard = List<F32>()
  for (touch, gap) in steps {
    deck.obey(:touch(touch))
    heard.extend(play(edit deck, gap))
  }

  heard
}

test "whatever is done before, in and after a take, it's played back as it was heard" (
  before: List<(Touch, Gap)>,
  during: List<(Touch, Gap)>,
  after: List<(Touch, Gap)>,
) {
  set_time_limit(2m)
  var deck = Deck(Sheet.battered())
  _ = hear_steps(edit deck, before)
  deck.obey(:record)
  var waited = 0
  while deck.status() != :ready or deck.played < samples_a_tick {
    _ = play(edit deck, 1)
    waited += 1
  }

  expect waited < 2 * samples_a_second
  var heard = hear_steps(edit deck, [(tap_in_middle, 0)] + during + [(:hush, 0)])
  heard.extend(hear(edit deck, :stop, second))
  recording = closed_take(edit deck)
  expect is_sound_of(heard, recording)

  _ = hear_steps(edit deck, after)
  _ = play(edit deck, samples_a_tick - deck.played)
  expect is_sound_of(hear_playback(edit deck, recording), recording)
}

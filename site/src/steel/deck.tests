import ./dent { Side }
import ./spot { Spot }

fn play(edit deck: Deck, size: Size) -> List<F32> {
  var block = List.filled(size, F32(0.0))
  deck.fill(edit block)
  block
}

fn tapped() -> Deck {
  var deck = Deck(Sheet())
  _ = deck.next_frame([:tap(Spot { x: 310, y: 420 })], 0)
  deck
}

test "the sound is the same whatever size of block the browser asks for" {
  var whole = tapped(), pieces = tapped()
  expect play(edit whole, 1000)
    == play(edit pieces, 2) + play(edit pieces, 600) + play(edit pieces, 398)
}

test "the page sees the same sheet whether it was heard or not" {
  var heard = tapped(), unheard = tapped()
  _ = play(edit heard, 20 * samples_a_tick)
  expect heard.next_frame([], 0) == unheard.next_frame([], 20)
}

// A sheet that never made a sound would meet the claims about silence too.
test "a tap is heard for seconds, and dies away to zeros without being cut off" {
  var deck = tapped()

  // A browser asks for about six blocks in each frame.
  requests = List.filled_by(7 * 10 * 62, i => if i % 7 == 6 {
    Request.frame(0)
  } else {
    :block(samples_a_tick)
  })

  heard = deck.leave_alone(requests)
  end = heard.find_last_where(sample => sample != 0.0) else panic("nothing was heard")
  expect 7 * samples_a_second < end < 9 * samples_a_second
  expect heard[samples_a_second..][..1000].any(sample => sample.abs() > 0.003)

  // Its last half second is below the smallest step of 16-bit sound.
  expect heard[end - samples_a_second / 2..].all(sample => sample.abs() < 1.0 / 32_768.0)
}

test "a frame's touches are taken in order" {
  var deck = Deck(Sheet.battered())
  spot = Spot { x: 500, y: 500 }
  seen = deck.next_frame([:remove_dents, :hammer(spot), :push_dent(0), :push_dent(1)], 0)
  expect seen.dents.map(dent => (dent.spot, dent.side)) == [(spot, Side.outward)]
}

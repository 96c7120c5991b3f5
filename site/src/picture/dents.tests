import ../steel/instrument { Instrument, seen_after }
import ../steel/shape { bump_height }
import ../steel/sheet { Sheet }
import ../steel/spot { Spot }

test "a dome is drawn with the slopes of the bump that's heard" {
  var rightward = List.filled(1000, 0.0), downward = List.filled(1000, 0.0)
  Dome { across: 0.5, down: 0.5, height: 2.0 }.add_slopes(0.53, edit rightward, edit downward)
  for i in 0..1000 {
    x = ((F64(i) + 0.5) / 1000.0 - 0.5) * 1.5
    here = bump_height(x.hypot(0.03))
    expect rightward[i].is_near(2.0 * (bump_height((x + 1e-7).hypot(0.03)) - here) / 1e-7, 0.001)
    expect downward[i].is_near(2.0 * (bump_height(x.hypot(0.03 + 1e-7)) - here) / 1e-7, 0.001)
  }
}

test "a tapped dent is seen to ring, and the others keep still" {
  var instrument = Instrument(Sheet.battered())
  before = domes_of(instrument.glimpse())
  after = domes_of(seen_after(edit instrument, [:tap(Spot { x: 340, y: 150 })], 10))
  expect (after[1].height - before[1].height).abs() > 0.002
  expect after[0] == before[0] and after[2] == before[2]
}

test "each of a dent's own tones moves its dome, and no other" {
  still = Glimpse.of(Sheet.battered())
  var ringing = copy still
  ringing.swings[wave_count + tones_a_dent + each(0, 1, 2)] = 1e6
  (before, after) = (domes_of(still), domes_of(ringing))
  expect (after[1].height - before[1].height).is_near(0.015, 1e-9)
  expect after[0] == before[0] and after[2] == before[2]
}

import ./voice { dent_tones }

fn middle_dent() -> Dent { Dent(Spot { x: 500, y: 500 }) }

test "a dent stays on its side until it's bent well past the middle" {
  var dent = middle_dent(), tones = List<Tone>()
  var sides = List<Text>()
  for bend in [33_000, 33_001, 90_000, 0, -33_000, -33_001, 0] {
    dent.strain(bend, edit tones)
    sides.push(dent.side.word)
  }

  expect sides == ["in", "out", "out", "out", "out", "in", "in"]
  expect dent.clicks == 2
}

test "a deep dent takes more bend to turn, and so does one near an edge" {
  (x, depth, bend) = each((500, 2, 52_000), (500, 3, 71_000), (90, 1, 49_400), (910, 3, 87_400))
  var dent = Dent(Spot { x, y: 500 }, depth: depth), tones = List<Tone>()
  dent.strain(bend, edit tones)
  expect dent.side == :inward
  dent.strain(bend + 1, edit tones)
  expect dent.side == :outward
}

test "a click rings the sheet, and a dent that holds makes no sound" {
  var dent = middle_dent(), tones = [Tone.of_wave(1, 0)]
  dent.strain(10_000, edit tones)
  expect tones[0].energy == 0
  dent.strain(50_000, edit tones)
  expect tones[0].amplitude() == 59_000.0
}

// The claims say that a click strikes the tones that move its spot, but not that there are any.
test "a click rings all of a dent's own tones, wherever the dent is" (spot: Spot) {
  var dent = Dent(spot), tones = dent_tones(spot)
  dent.turn_over(edit tones)
  expect tones.all(tone => tone.amplitude() > 300_000.0)
}

test "the hammer deepens a dent up to a limit, and only knocks in one that's out" {
  var dent = middle_dent(), tones = List<Tone>()
  dent.turn_over(edit tones)
  dent.hammer(edit tones)
  expect (dent.side, dent.depth, dent.clicks) == (Side.inward, 1, 2)
  for _ in 0..5 { dent.hammer(edit tones) }
  expect (dent.side, dent.depth, dent.clicks) == (Side.inward, 3, 2)
}

test "a dent's note rises when it's out" {
  var dent = middle_dent(), tones = List<Tone>()
  expect dent.note() == 7
  dent.turn_over(edit tones)
  expect dent.note() == 12
}

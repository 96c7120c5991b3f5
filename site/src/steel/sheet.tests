import ./hands { full_stretch }
import ./spill { shake_for }

pub fn run_for(edit sheet: Sheet, seconds: F64) {
  sheet.advance_by((seconds * F64(ticks_a_second)).to_int_clamped(0, 100_000))
}

fn tone_of(sheet: Sheet, across: Int, down: Int) -> Tone {
  sheet.tones.first_where(tone => tone.shape == :wave(across, down)) else panic("no such tone")
}

pub fn knock_at(x: Int, y: Int) -> Blow {
  Blow { spot: Spot { x, y }, force: 300, brightness: 900.0 }
}

test "a new sheet is silent, and stays so" {
  var sheet = Sheet()
  run_for(edit sheet, 0.1)
  expect sheet.is_silent()
}

test "a tap in the middle rings just the tones that have no still line through it" {
  var sheet = Sheet()
  sheet.tap(knock_at(500, 500))
  for tone in sheet.tones {
    :wave(across, down) = tone.shape else panic("a new sheet has only waves")
    expect (tone.energy > 0) == (across % 2 == 1 and down % 2 == 0)
  }
}

test "a tapped sheet rings for seconds, and then is silent" {
  var sheet = Sheet()
  sheet.tap(knock_at(310, 170))
  run_for(edit sheet, 2.0)
  expect tone_of(sheet, 5, 1).amplitude() > 1000.0
  run_for(edit sheet, 8.0)
  expect sheet.is_silent()
}

fn whoop_hertz(bend: Int) -> F64 {
  var sheet = Sheet()
  sheet.move_hands(Pose { bend })
  run_for(edit sheet, 6.0)
  tone_of(sheet, 1, 1).hertz
}

// Flat, this tone is 4.5 * 3.25^1.08 = 16.1 Hz, and its lift is 640 * 2.25 / 3.25 = 443.1 Hz.
test "bending slides a tone up, and flattening slides it down" {
  expect whoop_hertz(0).is_near(178.0, 0.1)
  expect whoop_hertz(full_stretch).is_near(523.2, 0.1)
  expect whoop_hertz(-full_stretch).is_near(14.1, 0.1)
}

test "bending sets the sheet ringing, but holding it bent doesn't keep it going" {
  var sheet = Sheet()
  sheet.move_hands(Pose { bend: full_stretch })
  run_for(edit sheet, 0.5)
  expect sheet.hands.are_still() and not sheet.is_silent()
  run_for(edit sheet, 9.0)
  expect sheet.is_silent()
}

fn sheet_dented_at(places: [(Int, Int)]) -> Sheet {
  var sheet = Sheet()
  for (x, y) in places { sheet.hammer(knock_at(x, y)) }
  sheet
}

fn sides_of(sheet: Sheet) -> Text {
  sheet.dents.map(dent => "{dent.side.word} {dent.clicks}").join(", ")
}

test "a dent raises the tones that move its spot, and leaves the others" {
  var sheet = sheet_dented_at([(500, 500)])
  plain = Sheet()
  ratio = tone_of(sheet, 3, 2).tuning.hertz(0.4) / tone_of(plain, 3, 2).tuning.hertz(0.4)

  // That's 0.8 of a semitone, and 1.8 once the dent is out.
  expect ratio.is_near(1.0473, 0.0001)
  expect tone_of(sheet, 2, 1).tuning.stiffening.is_near(1.0, 1e-9)
  sheet.push_dent(0)
  expect tone_of(sheet, 3, 2).tuning.stiffening.is_near(1.1096, 0.0001)
  sheet.remove_dents()
  expect sheet.tones.map(tone => tone.tuning) == plain.tones.map(tone => tone.tuning)
}

// How many semitones a wave has risen, and the first dent's note. The sheet is stilled first, since
// its flap would wobble them.
fn pitches_of(edit sheet: Sheet) -> (F64, F64) {
  while not sheet.is_silent() { sheet.muffle() }
  sheet.advance()
  ratio = tone_of(sheet, 3, 2).hertz / tone_of(Sheet(), 3, 2).hertz
  (12.0 * ratio.log2(), sheet.tones[wave_count].hertz)
}

test "deepening a dent, or knocking it back in, changes the voice at once" {
  var sheet = sheet_dented_at([(500, 500)])
  for (is_pushed, semitones, note) in [
    (false, 1.6, 392.0),
    (true, 2.6, 523.25),
    (false, 1.6, 392.0),
    (false, 2.4, 440.0),
    (false, 2.4, 440.0),
  ] {
    if is_pushed { sheet.push_dent(0) } else { sheet.hammer(knock_at(500, 500)) }
    pitches = pitches_of(edit sheet)
    expect pitches.0.is_near(semitones, 0.01) and pitches.1.is_near(note, 0.01)
  }
}

test "the hammer rings the sheet as a tap would, with or without room for a dent" {
  var hammered = sheet_dented_at(List.filled_by(each(0, 8), i => (100 + 100 * i, 100)))
  var tapped = copy hammered
  hammered.hammer(knock_at(310, 720))
  tapped.tap(knock_at(310, 720))
  expect not tapped.is_silent()
  expect every i, tone in tapped.tones { hammered.tones[i].energy == tone.energy }
}

test "wherever the hammer lands, a dent is near, and no two dents crowd each other" (
  spots: List<Spot>,
) {
  var sheet = Sheet()
  for spot in spots {
    had_room = sheet.dents.size < 8
    sheet.hammer(knock_at(spot.x, spot.y))
    inside = Spot { x: spot.x.clamp(90, 910), y: spot.y.clamp(100, 900) }
    expect not had_room or sheet.dents.any(dent => dent.spot.distance_to(inside) <= 0.14)
  }

  for i, dent in sheet.dents {
    expect sheet.dents[..i].all(other => other.spot.distance_to(dent.spot) > 0.14)
  }
}

test "a blow between two dents deepens the nearer one" {
  sheet = sheet_dented_at([(400, 500), (520, 500), (470, 500)])
  expect sheet.dents.map(dent => dent.depth) == [1, 2]
}

test "a dent's own note rings when it's tapped, and not when the tap is elsewhere" {
  var sheet = sheet_dented_at([(500, 500)])
  sheet.tap(knock_at(200, 500))
  expect sheet.tones[wave_count].energy == 0
  sheet.tap(knock_at(500, 500))
  expect sheet.tones[wave_count].energy > 0
  expect sheet.tones[wave_count].tuning.hertz(0.4).is_near(329.63, 0.01)
}

test "two dents in one column each keep their own note, its octave and a snap" {
  sheet = sheet_dented_at([(500, 200), (500, 800), (500, 800)])
  expect sheet.tones[wave_count..].map(tone => tone.hertz.round())
    == [330.0, 663.0, 2077.0, 392.0, 788.0, 2470.0]
}

test "hammering beside a dent deepens it, and one at the edge is moved in to fit" {
  sheet = sheet_dented_at([(500, 500), (540, 520), (0, 1000), (5, 990)])
  expect sheet.dents.map(dent => (dent.spot.x, dent.spot.y, dent.depth))
    == [(500, 500, 2), (90, 900, 2)]
}

test "a sheet has room for eight dents" {
  sheet = sheet_dented_at(List.filled_by(10, i => (100 + 200 * (i % 5), 200 + 500 * (i / 5))))
  expect sheet.dents.size == 8 and sheet.tones.size == wave_count + 24
}

test "the dents pop out as the sheet arches, and stay out until it's flattened" {
  var sheet = sheet_dented_at([(500, 200), (800, 700), (800, 700)])
  var seen = List<Text>()
  for bend in [45_000, full_stretch, 0, -full_stretch] {
    run_for(edit sheet, 1.0)
    sheet.move_hands(Pose { bend })
    run_for(edit sheet, 0.5)
    seen.push(sides_of(sheet))
  }

  expect seen == ["out 1, in 0", "out 1, out 1", "out 1, out 1", "in 2, in 2"]
}

test "a full bend turns even the toughest dent, on a sheet that's flapping hard" {
  var sheet = sheet_dented_at([(0, 500), (0, 500), (0, 500)])
  shake_for(edit sheet, 1, 1.0)
  run_for(edit sheet, each(0.0, 0.05, 0.1, 0.15))
  for (bend, side) in [(full_stretch, "out"), (-full_stretch, "in")] {
    sheet.move_hands(Pose { bend })
    run_for(edit sheet, 0.5)
    expect sheet.dents[0].side.word == side
  }
}

test "the sheet's flapping wobbles the pitch of the other tones" {
  var sheet = Sheet()
  shake_for(edit sheet, 1, 0.3)
  pitches = List.filled_by(ticks_a_second / 4, _ => {
    sheet.advance()
    tone_of(sheet, 1, 1).hertz
  })

  expect pitches.any(hertz => hertz < 173.0) and pitches.any(hertz => hertz > 183.0)
}

test "hard shaking rattles the dents, and even so the sheet falls silent" {
  var sheet = sheet_dented_at(List.filled_by(8, i => (350 + 100 * (i % 4), 200 + 500 * (i / 4))))
  shake_for(edit sheet, 2, 1.0)
  expect sheet.dents.sum(dent => dent.clicks) > 8
  run_for(edit sheet, 12.0)
  expect sheet.is_silent()
}

test "a dent that the bend pops takes up its new note at once" {
  var sheet = sheet_dented_at([(500, 500)])
  sheet.move_hands(Pose { bend: full_stretch })
  while sheet.dents[0].side == :inward { sheet.advance() }
  expect sheet.tones[wave_count].tuning.hertz(0.4) == 440.0
}

test "a dent pops when the sheet has bent far enough, and not as the hands set off" {
  var sheet = sheet_dented_at([(500, 500)])
  sheet.move_hands(Pose { bend: 50_000 })
  while not sheet.hands.are_still() {
    // The flap would add a strain of its own.
    while not sheet.is_silent() { sheet.muffle() }
    sheet.advance()
    expect (sheet.dents[0].side == :outward) == (sheet.hands.pose.bend > 33_000)
  }
}

test "enough dents raise a wave by an octave, and no further" {
  sheet = sheet_dented_at(List.filled_by(24, i => (300 + 130 * (i / 3 % 4), 100 + 800 * (i / 12))))
  expect tone_of(sheet, 1, 1).tuning.stiffening == 2.0
}

fn decibels_lost_in_four_ticks(tone: Tone, ring: Ring) -> F64 {
  var loud = tone
  loud.absorb(1_000_000_000_000)
  for _ in 0..4 { loud.fade(ring) }

  10.0 * (1e12 / F64(loud.energy)).log10()
}

test "every tone, a dent's too, dies away twice as fast at Short and half as fast at Long" {
  for tone in Sheet.battered().tones {
    normal = decibels_lost_in_four_ticks(tone, :normal)
    expect (decibels_lost_in_four_ticks(tone, :short) / normal).is_near(2.0, 1e-6)

    // A dent's snap is over in a few ticks, and is the furthest out.
    error = if tone.life == 2 { 0.015 } else { 0.0005 }
    expect (decibels_lost_in_four_ticks(tone, :long) / normal).is_near(0.5, error)
  }
}

test "the ring changes neither the tuning nor what a tap gives each tone" (spot: Spot) {
  tones = Ring.all.map(ring => {
    var sheet = Sheet.battered()
    sheet.let_ring(ring)
    sheet.advance()
    sheet.tap(knock_at(spot.x, spot.y))
    sheet.tones
  })

  expect tones[0] == tones[1] and tones[1] == tones[2]
}

test "at Long, even a sheet that's been shaken as hard as can be falls silent" {
  var sheet = Sheet.battered()
  sheet.let_ring(:long)
  shake_for(edit sheet, 3, 1.0)
  run_for(edit sheet, 14.0)
  expect not sheet.is_silent()
  run_for(edit sheet, 6.0)
  expect sheet.is_silent()
}

import ./hands { full_stretch }
import ./spot { Spot }
import ./tone { ticks_a_second }

pub fn run_for(edit sheet: Sheet, seconds: F64) {
  for _ in 0..(seconds * F64(ticks_a_second)).to_int_clamped(0, 100_000) { sheet.advance() }
}

pub fn tone_of(sheet: Sheet, across: Int, down: Int) -> Tone {
  sheet.tones.first_where(tone => tone.shape == Shape { across, down }) else panic("no such tone")
}

pub fn knock_at(x: Int, y: Int) -> Blow {
  Blow { spot: Spot { x, y }, force: 300, brightness: 900.0 }
}

test "a new sheet is silent, and stays so" {
  var sheet = Sheet()
  run_for(edit sheet, 0.1)
  expect sheet.is_silent()
}

test "a tap in the middle rings just the tones that have no still line through it" {
  var sheet = Sheet()
  sheet.tap(knock_at(500, 500))
  for tone in sheet.tones {
    expect (tone.energy > 0) == (tone.shape.across % 2 == 1 and tone.shape.down % 2 == 0)
  }
}

test "a tapped sheet rings for seconds, and then is silent" {
  var sheet = Sheet()
  sheet.tap(knock_at(310, 170))
  run_for(edit sheet, 2.0)
  expect tone_of(sheet, 5, 1).amplitude() > 1000.0
  run_for(edit sheet, 8.0)
  expect sheet.is_silent()
}

fn whoop_hertz(bend: Int) -> F64 {
  var sheet = Sheet()
  sheet.move_hands(Pose { bend })
  run_for(edit sheet, 6.0)
  tone_of(sheet, 1, 1).hertz
}

// Flat, this tone is 4.5 * 3.25^1.08 = 16.1 Hz, and its lift is 640 * 2.25 / 3.25 = 443.1 Hz.
test "bending slides a tone up, and flattening slides it down" {
  expect whoop_hertz(0).is_near(178.0, 0.1)
  expect whoop_hertz(full_stretch).is_near(523.2, 0.1)
  expect whoop_hertz(-full_stretch).is_near(14.1, 0.1)
}

test "bending sets the sheet ringing, but holding it bent doesn't keep it going" {
  var sheet = Sheet()
  sheet.move_hands(Pose { bend: full_stretch })
  run_for(edit sheet, 0.5)
  expect sheet.hands.are_still() and not sheet.is_silent()
  run_for(edit sheet, 9.0)
  expect sheet.is_silent()
}

import ../steel/instrument { Instrument, seen_after }
import ../steel/sheet { Sheet }
import ../steel/spot { Spot }

pub fn glimpse_after_tap(spot: Spot, ticks: Size) -> Glimpse {
  var instrument = Instrument(Sheet())
  seen_after(edit instrument, [:tap(spot)], ticks)
}

pub fn surface_of(glimpse: Glimpse) -> Surface {
  var surface = Surface()
  surface.follow(glimpse)
  surface
}

// The slow way, which asks each of the sheet's own tones how it moves the spot.
fn plain_height(glimpse: Glimpse, x: Int, y: Int) -> F64 {
  var height = 0.0
  for i, tone in Sheet().tones {
    :wave(across, down) = tone.shape else continue
    tightness = (F64(across * across) + 2.25 * F64(down * down)).sqrt()
    height += glimpse.swings[i] * tone.shape.height_at(Spot { x, y }) / tightness.pow(1.15)
  }

  height * movement
}

test "the surface, and its slopes, are the sum of the sheet's tones" {
  glimpse = glimpse_after_tap(Spot { x: 310, y: 420 }, 40)
  surface = surface_of(glimpse)
  (column, x, y) = each((12, 125, 100), (48, 500, 420), (84, 875, 930))
  rightward = plain_height(glimpse, x + 1, y) - plain_height(glimpse, x - 1, y)
  downward = plain_height(glimpse, x, y + 1) - plain_height(glimpse, x, y - 1)
  down = F64(y) / 1000.0
  expect surface.heights(down)[column].is_near(plain_height(glimpse, x, y), 1e-9)
  expect surface.slopes_rightward(down)[column].is_near(rightward / 0.003, 0.001)
  expect surface.slopes_downward(down)[column].is_near(downward / 0.002, 0.001)
}

test "just after a tap, the sheet has moved most where it was tapped" {
  heights = surface_of(glimpse_after_tap(Spot { x: 750, y: 300 }, 5)).heights(0.3)
  expect heights[72] > 0.001 and heights.max() == heights[72]
}

test "a silent sheet is smooth" {
  expect surface_of(Glimpse.of(Sheet())).heights(0.3).all(height => height == 0.0)
}

test "a tap on the top edge moves that edge far more than the bottom one, which only flaps" {
  glimpse = glimpse_after_tap(Spot { x: 500, y: 0 }, 5)
  tapped = surface_of(glimpse).outline(glimpse).columns[48]
  still = Surface().outline(glimpse).columns[48]
  expect tapped.top - still.top > 3.0 * (tapped.bottom - still.bottom).abs()
}

import ../steel/sheet { Sheet }
import ../steel/spot { Spot }
import ./surface { glimpse_after_tap, surface_of }

fn pixels_of(glimpse: Glimpse, lamps: Lamps) -> List<u8> {
  var pixels = List.filled(4 * light_width * light_height, u8(0))
  shade(surface_of(glimpse), glimpse, lamps, edit pixels)
  pixels
}

fn change_near(middle: Spot, before: [u8], after: [u8]) -> Int {
  var change = 0
  for row in 0..light_height {
    for x in 0..light_width {
      spot = Spot { x: x * 1000 / light_width, y: row * 1000 / light_height }
      opacity = 4 * (row * light_width + x) + 3
      if spot.distance_to(middle) < 0.12 { change += (Int(after[opacity]) - before[opacity]).abs() }
    }
  }

  change
}

// The whole sheet flaps too, so the light changes a little everywhere.
test "just after a tap, the light has changed most around the spot" {
  lamps = Lamps()
  tapped = Spot { x: 380, y: 150 }
  before = pixels_of(Glimpse.of(Sheet()), lamps)
  after = pixels_of(glimpse_after_tap(tapped, 6), lamps)
  for elsewhere in [Spot { x: 380, y: 850 }, Spot { x: 620, y: 150 }] {
    expect change_near(tapped, before, after) > 2 * change_near(elsewhere, before, after)
  }
}

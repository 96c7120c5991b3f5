// The light on the sheet, as a picture of it laid out flat. The vibrations are far too small to see
// as movement, and show as they do on real steel, in the way that they bend its reflections.
import ../steel/glimpse { Glimpse }
import ./dents { domes_of }
import ./lamps { Lamps }
import ./outline { bend_angle, strip_count }
import ./surface { Surface, column_count }

const pixels_a_strip = 5
pub const light_width = pixels_a_strip * strip_count
pub const light_height = light_width * 2 / 3

// How far down the sheet the drum's two rolling hoops are.
pub const hoops = [0.3, 0.7]
const hoop_width = 0.02

pub fn shade(surface: Surface, glimpse: Glimpse, lamps: Lamps, edit pixels: [u8]) {
  // The viewer is near, and so sees even a flat sheet at a different angle in each place.
  bend = List.filled_by(column_count, i => {
    across = F64(i) / F64(strip_count)
    bend_angle(glimpse.pose, across).tan() + 0.5 * (0.5 - across)
  })

  domes = domes_of(glimpse)
  var rightward = List.filled(light_width, 0.0), downward = List.filled(light_width, 0.0)
  for row in 0..light_height {
    down = (F64(row) + 0.5) / F64(light_height)
    tilt = 0.3 * (0.5 - down) + hoop_slope(down)
    spread(surface.slopes_rightward(down), i => bend[i], edit rightward)
    spread(surface.slopes_downward(down), _ => tilt, edit downward)
    for dome in domes { dome.add_slopes(down, edit rightward, edit downward) }
    for x in 0..light_width {
      lamps.light(rightward[x], downward[x], edit pixels, 4 * (row * light_width + x))
    }
  }
}

// Fills a row of pixels from the slopes at its columns, which are added to those of the still
// sheet.
fn spread(ripples: [F64], still: fn(Size) -> F64, edit row: [F64]) {
  for strip in 0..strip_count {
    left = ripples[strip] + still(strip)
    step = (ripples[strip + 1] + still(strip + 1) - left) / F64(pixels_a_strip)
    for i in 0..pixels_a_strip {
      row[strip * pixels_a_strip + i] = left + step * (F64(i) + 0.5)
    }
  }
}

fn hoop_slope(down: F64) -> F64 {
  offset = (down - (if down < 0.5 { hoops[0] } else { hoops[1] })) / hoop_width
  -1.3 * offset * (-offset * offset).exp()
}

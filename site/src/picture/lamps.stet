// What the studio's lamps do to glossy paint, for each way that it can slope. This is worked out
// once, so that lighting a pixel is only a matter of looking it up.

const steps_rightward = 640
const steps_downward = 256
const steepest_rightward = 1.6
const steepest_downward = 1.0

// Each slope has a color to lay over the paint, as four bytes of red, green, blue and opacity.
pub type Lamps { colors: List<u8> }

pub fn Lamps.new() -> Lamps {
  var colors = List<u8>()
  for row in 0..steps_downward {
    for column in 0..steps_rightward {
      rightward = steepest_rightward * (2.0 * F64(column) / F64(steps_rightward) - 1.0)
      downward = steepest_downward * (2.0 * F64(row) / F64(steps_downward) - 1.0)
      for part in overlay(rightward, downward) {
        colors.push(u8((255.0 * part).to_int_clamped(0, 255)))
      }
    }
  }

  Lamps { colors }
}

pub fn Lamps.light(self, rightward: F64, downward: F64, edit pixels: [u8], at: Size) {
  from = 4 * (
    steps_rightward * step_of(downward / steepest_downward, steps_downward)
      + step_of(rightward / steepest_rightward, steps_rightward)
  )
  for part in 0..4 { pixels[at + part] = @colors[from + part] }
}

fn step_of(fraction: F64, steps: u16) -> Int {
  ((fraction + 1.0) * 0.5 * F64(steps)).to_int_clamped(0, steps - 1)
}

// A reflection hides the paint under it, and a shadow darkens it.
fn overlay(rightward: F64, downward: F64) -> [F64; 4] {
  (warm, cool) = reflections(rightward, downward)
  shine = min(warm + cool, 1.0)
  opacity = 1.0 - brightness(rightward, downward) * (1.0 - shine)
  scale = 1.0 / max(opacity, 0.001)
  [
    (warm + 0.62 * cool) * scale,
    (0.92 * warm + 0.8 * cool) * scale,
    (0.78 * warm + cool) * scale,
    opacity,
  ]
}

// The main lamp is above and to the left.
fn brightness(rightward: F64, downward: F64) -> F64 {
  facing = (0.42 * rightward + 0.6 * downward + 0.68)
    / (1.0 + rightward * rightward + downward * downward).sqrt()
  (0.2 + 0.95 * facing).clamp(0.12, 1.0)
}

// Tall strip lights, whose straight edges show the smallest ripple, and one lamp overhead.
fn reflections(rightward: F64, downward: F64) -> (F64, F64) {
  tall = glow(downward - 0.08, 0.42)
  strips = 0.55 * strip(rightward - 0.2, 0.045) + 0.3 * strip(rightward - 0.34, 0.02)
  haze = 0.13 * glow(rightward - 0.22, 0.2)
  overhead = 0.6 * glow(downward - 0.5, 0.16) * glow(rightward - 0.1, 0.8)
  window = 0.34 * strip(rightward + 0.3, 0.06) + 0.16 * strip(rightward + 0.09, 0.018)
  floor = 0.16 * glow(downward + 0.6, 0.2)
  (tall * (strips + haze) + overhead, tall * window + floor)
}

fn glow(offset: F64, width: F64) -> F64 { (-(offset / width).powi(2)).exp() }

fn strip(offset: F64, width: F64) -> F64 { 1.0 / (1.0 + (offset / width).powi(4)) }

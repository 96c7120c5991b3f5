import math { pi }

fn blow_at(x: Int, y: Int) -> Blow { Blow { spot: Spot { x, y }, force: 100, brightness: 1e30 } }

fn amplitude_after(blow: Blow, across: Int, down: Int) -> F64 {
  var tone = Tone.of_wave(across, down)
  tone.strike(blow)
  tone.amplitude()
}

test "a tap rings a tone by how much that tone moves the spot" {
  expect amplitude_after(blow_at(500, 500), 1, 0) == 100_000.0

  // The sine of 45 degrees is 0.707.
  expect amplitude_after(blow_at(250, 500), 1, 0) == 70_700.0
  expect amplitude_after(blow_at(250, 250), 1, 1) == 50_000.0
}

test "a tap on a tone's still line, or on a held edge, doesn't ring it" {
  expect amplitude_after(blow_at(500, 300), 2, 0) == 0.0
  expect amplitude_after(blow_at(300, 500), 1, 1) == 0.0
  expect amplitude_after(blow_at(each(0, 1000), 300), 7, 4) == 0.0
}

// Halfway out to its rim, a dome moves by (1 - 1/4)^2 of what its middle does.
test "a tap rings a dent's own tone less toward its rim, and not at all beyond" {
  amplitudes = [(500, 500), (520, 530), (500, 415), (557, 500)].map(((x, y)) => {
    var tone = Tone.of_bump(Spot { x: 500, y: 500 }, 220.0, 30)
    tone.strike(blow_at(x, y))
    tone.amplitude()
  })

  expect amplitudes == [100_000.0, 56_400.0, 0.0, 0.0]
}

test "a soft tap does less to the high tones" {
  soft = Blow { ..blow_at(500, 0), brightness: 500.0 }
  expect amplitude_after(soft, 1, 0) > 95_000.0
  expect amplitude_after(soft, 23, 0) < 15_000.0
}

test "a second tap adds to a tone that's moving its way, and checks one that's coming back" {
  var tone = Tone.of_wave(1, 0)
  tone.strike(blow_at(500, 500))
  tone.strike(blow_at(500, 500))
  expect tone.amplitude() == 200_000.0

  tone.phase = pi
  tone.strike(blow_at(500, 500))
  expect tone.amplitude() == 100_000.0
}

test "a tap doesn't make the sheet jump, which would crackle" {
  var tone = Tone.of_wave(3, 2)
  tone.strike(blow_at(400, 100))
  tone.swing(resting_curve)
  before = tone.amplitude() * tone.phase.sin()
  tone.strike(blow_at(150, 900))
  expect (tone.amplitude() * tone.phase.sin()).is_near(before, 2.0)
}

type Humps = Int where 1 <= it <= 24
type StillLines = Int where 0 <= it <= 15
type Degrees = Int where 0 <= it < 360
type Amplitude = Int where 0 <= it <= 7_000_000

// The claims take a tone's reach, its speed and its new phase from the code. This works them out
// afresh, as the place and the speed of a weight on a spring.
test "a tap keeps a ringing tone in its place, and adds to its speed by how it moves the spot" (
  across: Humps,
  down: StillLines,
  amplitude: Amplitude,
  degrees: Degrees,
  spot: Spot,
  force: Force,
) {
  angle = F64(degrees) * pi / 180.0
  var tone = Tone {
    ..Tone.of_wave(across, down),
    energy: amplitude * amplitude,
    phase: angle,
    slow_phase: angle,
  }

  tone.strike(Blow { spot, force, brightness: 1e30 })
  height = (F64(across * spot.x) * pi / 1000.0).sin() * (F64(down * spot.y) * pi / 1000.0).cos()
  kick = F64(force) * (1000.0 * height).round()
  place = F64(amplitude) * angle.sin()
  speed = F64(amplitude) * angle.cos() + kick

  // The old speed is cut to a whole number, which can put the energy out by twice the kick.
  rounding = 0.001 + 2.0 * kick.abs() / max(tone.amplitude(), 1.0)
  for phase in [tone.phase, tone.slow_phase] {
    expect (tone.amplitude() * phase.sin()).is_near(place, rounding)
    expect (tone.amplitude() * phase.cos()).is_near(speed, rounding)
  }
}

test "a tap on a tone that's at its limit leaves it there" {
  var tone = Tone { ..Tone.of_wave(1, 0), energy: max_energy }
  tone.strike(blow_at(500, 500))
  expect tone.energy == max_energy
}

test "more bend raises every tone" {
  tuning = Tuning.of_wave(each(1, 2, 24), each(0, 1, 15))
  for step in 0..20 {
    expect tuning.hertz(F64(step) / 20.0) < tuning.hertz(F64(step + 1) / 20.0)
  }
}

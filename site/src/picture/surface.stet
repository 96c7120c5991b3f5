// The sheet's surface at one instant, as the sum of all the waves that are being heard.
import math { pi }
import ../steel/glimpse { Glimpse }
import ../steel/shape { wave_across, wave_down }
import ../steel/sheet { flap_of_full_curve }
import ../steel/spot { aspect }
import ../steel/voice { most_across, most_down, wave_tones }
import ./outline { Outline, strip_count }

pub const column_count = strip_count + 1

// How far one unit of the slowest tone's amplitude moves the sheet, in the sheet's heights.
const movement = 0.45 / flap_of_full_curve

data Wave { across: Size, down: Size, scale: F64 }

fn list_waves() -> List<Wave> {
  wave_tones().map(tone => {
    :wave(across, down) = tone.shape else panic("these are all waves")

    // For the same energy, tighter humps are lower.
    tightness = F64(across).hypot(F64(down) * aspect)
    Wave { across, down, scale: movement / tightness.pow(1.15) }
  })
}

// A wave is a pattern across times a pattern down, so a row of the sheet can be added up from a few
// patterns and not from hundreds of waves. Each table has one pattern after another.
pub type Surface {
  waves: List<Wave>,
  heights_across: List<F64>,
  slopes_across: List<F64>,

  // How far each wave has swung, by its `across` and then its `down`.
  swings: List<F64> = List.filled(most_across * (most_down + 1), 0.0),
}

pub fn Surface.new() -> Surface {
  Surface {
    waves: list_waves(),
    heights_across: table_across((humps, x) => wave_across(humps, x)),
    slopes_across: table_across((humps, x) => slope_across(humps, x)),
  }
}

fn table_across(value: fn(Int, F64) -> F64) -> List<F64> {
  List.filled_by(
    most_across * column_count,
    i => value(1 + i / column_count, F64(i % column_count) / F64(strip_count)),
  )
}

fn slope_across(humps: Int, x: F64) -> F64 {
  F64(humps) * pi / aspect * (F64(humps) * pi * x).cos()
}

fn slope_down(still_lines: Int, y: F64) -> F64 {
  -F64(still_lines) * pi * (F64(still_lines) * pi * y).sin()
}

pub fn Surface.follow(edit self, glimpse: Glimpse) {
  for i, wave in @waves {
    @swings[(wave.across - 1) * (most_down + 1) + wave.down] = wave.scale * glimpse.swings[i]
  }
}

// These three have a value for each column of the row that's `y` of the way down.
pub fn Surface.heights(self, y: F64) -> List<F64> {
  @row(@heights_across, List.filled_by(most_down + 1, down => wave_down(down, y)))
}

pub fn Surface.slopes_rightward(self, y: F64) -> List<F64> {
  @row(@slopes_across, List.filled_by(most_down + 1, down => wave_down(down, y)))
}

pub fn Surface.slopes_downward(self, y: F64) -> List<F64> {
  @row(@heights_across, List.filled_by(most_down + 1, down => slope_down(down, y)))
}

fn Surface.row(self, patterns_across: [F64], values_down: [F64]) -> List<F64> {
  var row = List.filled(column_count, 0.0)
  for pattern in 0..most_across {
    var weight = 0.0
    for down in 0..=most_down {
      weight += @swings[pattern * (most_down + 1) + down] * values_down[down]
    }

    for i in 0..column_count {
      row[i] += weight * patterns_across[pattern * column_count + i]
    }
  }

  row
}

pub fn Surface.outline(self, glimpse: Glimpse) -> Outline {
  Outline.of(glimpse.pose, @heights(0.0), @heights(1.0))
}

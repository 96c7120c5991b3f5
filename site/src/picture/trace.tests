import ../steel/hands { Pose }

fn lit_rows(tones: [(F64, F64)]) -> List<Int> {
  glimpse = Glimpse {
    hertz: tones.map(tone => tone.0),
    amplitudes: tones.map(tone => tone.1),
    swings: [],
    dents: [],
    pose: Pose {},
  }

  trace = trace_of(glimpse)
  List.filled_by(trace_height, row => row).filter(row => trace[4 * row + 3] > 0)
}

// 1000 Hz is 4 of the 8.84 octaves down, which is 67.9 of the 150 rows.
test "a tone lights the rows at its pitch, unless it's silent or off the scale" {
  expect lit_rows([(1000.0, 500_000.0)]) == [67, 68]
  expect lit_rows([(1000.0, 0.0), (5.0, 9e6), (20_000.0, 9e6)]) == []
}

import codec

// Python's wave module wrote these bytes.
test "a file has the bytes that another program would write" {
  expect codec.hex(wav_of([0.0, 0.5, -0.25, -1.0 / 8_388_608.0]))
    == "524946463000000057415645666d7420100000000100020080bb00000065040006001800646174610c000000"
      + "0000000000400000e0ffffff"
}

// The samples of a file, in steps.
fn steps_in(file: [u8]) -> List<Int> {
  List.filled_by((file.size - 44) / 3, i => {
    at = 44 + 3 * i
    unsigned = Int(file[at]) + 256 * Int(file[at + 1]) + 65_536 * Int(file[at + 2])
    if unsigned < 8_388_608 { unsigned } else { unsigned - 16_777_216 }
  })
}

test "a sample goes to the nearest step, and the loudest don't wrap round" {
  steps: List<F32> = [0.4, 0.6, -0.4, -0.6, 1000.25, -1000.75, 8_388_608.0, -8_388_608.0]
  expect steps_in(wav_of(steps.map(step => step / 8_388_608.0)))
    == [0, 1, 0, -1, 1000, -1001, 8_388_607, -8_388_608]
}

// A sound as a WAV file: stereo, in 24 bits.
import ./mixer { sample_rate }

const channels = 2
const bytes_a_sample = 3
const header_size = 44

// This is the code for samples that aren't compressed.
const plain_samples = 1

// There are this many steps from silence to either end of the range.
const full_scale = 1 << 23

// The range has no step for exactly 1.
fn nearest_step(sample: F32) -> Int {
  (F64(sample) * F64(full_scale)).round().to_int_clamped(-full_scale, full_scale - 1)
}

// What a reader finds in a sample's three bytes.
spec fn step_at(file: [u8], index: Int) -> Int {
  at = 44 + 3 * index
  unsigned = Int(file[at]) + 256 * Int(file[at + 1]) + 65_536 * Int(file[at + 2])
  if unsigned < 8_388_608 { unsigned } else { unsigned - 16_777_216 }
}

// The samples are left and right in turn.
pub fn wav_of(samples: [F32]) -> List<u8> {
  claim result.size == 44 + 3 * samples.size
  claim every i, sample in samples { step_at(result, i) == nearest_step(sample) }

  var bytes = header_for(samples.size * bytes_a_sample)
  for sample in samples {
    step = nearest_step(sample)
    bytes.extend([u8.wrap(step), u8.wrap(step >> 8), u8.wrap(step >> 16)])
  }

  bytes
}

fn header_for(data_size: Size) -> List<u8> {
  var bytes = List<u8>()
  bytes.extend("RIFF")
  bytes.put_le32(u32(header_size - 8 + data_size))
  bytes.extend("WAVEfmt ")
  bytes.put_le32(16)
  bytes.put_le16(plain_samples)
  bytes.put_le16(channels)
  bytes.put_le32(sample_rate)
  bytes.put_le32(sample_rate * channels * bytes_a_sample)
  bytes.put_le16(channels * bytes_a_sample)
  bytes.put_le16(8 * bytes_a_sample)
  bytes.extend("data")
  bytes.put_le32(u32(data_size))
  bytes
}

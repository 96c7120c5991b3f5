// A sound as a WAV file: stereo, in 24 bits.
import ./mixer { sample_rate }

const channels = 2
const bytes_a_sample = 3
const header_size = 44

// This is the code for samples that aren't compressed.
const plain_samples = 1

// There are this many steps from silence to either end of the range.
const full_scale = 1 << 23

// The range has no step for exactly 1.
fn nearest_step(sample: F32) -> Int {
  (F64(sample) * F64(full_scale)).round().to_int_clamped(-full_scale, full_scale - 1)
}

// The samples are left and right in turn.
pub fn wav_of(samples: [F32]) -> List<u8> {
  var bytes = header_for(samples.size * bytes_a_sample)
  for sample in samples {
    step = nearest_step(sample)
    bytes.extend([u8.wrap(step), u8.wrap(step >> 8), u8.wrap(step >> 16)])
  }

  bytes
}

fn header_for(data_size: Size) -> List<u8> {
  var bytes = List<u8>()
  bytes.extend("RIFF")
  bytes.put_le32(u32(header_size - 8 + data_size))
  bytes.extend("WAVEfmt ")
  bytes.put_le32(16)
  bytes.put_le16(plain_samples)
  bytes.put_le16(channels)
  bytes.put_le32(sample_rate)
  bytes.put_le32(sample_rate * channels * bytes_a_sample)
  bytes.put_le16(channels * bytes_a_sample)
  bytes.put_le16(8 * bytes_a_sample)
  bytes.extend("data")
  bytes.put_le32(u32(data_size))
  bytes
}

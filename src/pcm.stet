// Mono sound, as signed 16-bit samples with the low byte first.

pub type Rate = Int where 1 <= it <= 384_000

// Returns how many samples it takes to fill the duration.
pub fn samples_in(duration: Duration, rate: Rate) -> Int {
  claim if duration >= 0s {
    (result - 1) * 1_000_000 < duration.micros() * rate <= result * 1_000_000
  }

  duration.micros().mul_div(rate, 1_000_000, :up) else panic("a sample lasts over a microsecond")
}

pub fn decode(bytes: [u8]) -> List<i16> {
  require bytes.size % 2 == 0

  bytes.load_le16s(bits => i16.wrap(bits))
}

pub fn encode(samples: [i16], edit out: List<u8>) {
  claim out.starts_with(old out) and decode(out[old out.size..]) == samples

  start = out.size
  out.grow_by(2 * samples.size, 0)
  edit added = out[start..]
  for i, sample in samples { added.store_le16(2 * i, u16.wrap(sample)) }
}

expect samples_in(300ms, 48_000) == 14_400 and samples_in(1ms, 44_100) == 45
expect decode([1, 2, 0xfe, 0xff]) == [0x0201, -2]

test "decoding undoes encoding" (samples: List<i16>) {
  var bytes = List<u8>()
  encode(samples, edit bytes)
  expect decode(bytes) == samples
}

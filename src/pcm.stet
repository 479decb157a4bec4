// Mono sound, as signed 16-bit samples with the low byte first.

pub type Rate = Int where 1 <= it <= 384_000

pub fn decode(bytes: [u8]) -> List<i16> {
  require bytes.size % 2 == 0

  bytes.load_le16s(bits => i16.wrap(bits))
}

pub fn encode(samples: [i16], edit out: List<u8>) {
  start = out.size
  out.grow_by(2 * samples.size, 0)
  edit added = out[start..]
  for i, sample in samples { added.store_le16(2 * i, u16.wrap(sample)) }
}

expect decode([1, 2, 0xfe, 0xff]) == [0x0201, -2]

test "decoding undoes encoding" (samples: List<i16>) {
  var bytes = List<u8>()
  encode(samples, edit bytes)
  expect decode(bytes) == samples
}

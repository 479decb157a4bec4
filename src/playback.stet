// Gets the text and the sound back out of a lesson file.
//
// If the file is unfinished, damaged or unreadable, both write what they can, and then fail.
import io
import ./document { Document }
import ./lesson
import ./pcm { Rate }

pub table Unplayable | message: Str {
  bad_edit           | "the lesson has an edit that doesn't fit its text"
  too_long_for_wav   | "the sound is over 4 GiB, which is too much for a WAV file"
}

// Replays the edits up to and including the time `until`, or all of them, and writes the text.
pub fn write_text(file: io.File, until: Duration?, write: fn([u8]) fails io.Error) {
  reader = lesson.Reader.open(file)
  last_instant = until.map(time => pcm.samples_in(time, reader.rate))
  var text = Document.new(), now = 0
  reader.each_piece(piece => match piece {
    :sound(samples) => now += samples.size
    :change(change) => if now <= (last_instant else now) {
      if text.refusal(change) is not none { fail Unplayable.bad_edit }
      text.apply(change)
    }
  }) catch fault {
    write(text.text())
    fail fault
  }

  write(text.text())
}

// A WAV file begins with its size, so this reads the lesson twice.
pub fn write_wav(file: io.File, write: fn([u8]) fails io.Error) {
  reader = lesson.Reader.open(file)
  var count = 0
  reader.each_piece(piece => if piece is :sound(samples) { count += samples.size }) catch fault {
    write_first_samples(file, count, write)
    fail fault
  }

  write_first_samples(file, count, write)
}

// Whatever follows those samples is ignored, since a lesson that's still being recorded may have
// grown since it was counted.
fn write_first_samples(file: io.File, count: Size, write: fn([u8]) fails io.Error) {
  reader = lesson.Reader.open(file)
  write(wav_header(count, reader.rate))
  var left = count, bytes = List<u8>()
  reader.each_piece(piece => if piece is :sound(samples) {
    bytes.clear()
    pcm.encode(samples.first_items(left), edit bytes)
    write(bytes)
    left -= bytes.size / 2
  }) catch fault {
    if left > 0 { fail fault }
  }
}

fn wav_header(sample_count: Size, rate: Rate) -> List<u8> {
  data_size = 2 * sample_count
  riff_size = u32.of(36 + data_size) else fail Unplayable.too_long_for_wav

  var header = copy "RIFF".bytes
  header.put_le32(riff_size)
  header.extend("WAVEfmt ")
  header.put_le32(16)  // the size of the format
  header.put_le16(1)   // uncompressed
  header.put_le16(1)   // channels
  header.put_le32(u32(rate))
  header.put_le32(u32(2 * rate))  // bytes a second
  header.put_le16(2)              // bytes a sample
  header.put_le16(16)             // bits a sample
  header.extend("data")
  header.put_le32(u32(data_size))
  header
}

test "a WAV file's size has to fit in 32 bits" {
  expect wav_header(2_147_483_629, 48_000).le32(4) == 0xffff_fffe
  expect wav_header(2_147_483_630, 48_000) fails :too_long_for_wav
}

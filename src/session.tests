import system { FakeDisk }
import ./helpers { insert }

with Fs, Disk, FileInfo, FileControl = FakeDisk.new()

fn open_session(input: [u8]) -> Session {
  Fs.files["session"] = input.list()
  Session.new(io.reader("session"), 400)
}

// An event in a form that doesn't depend on how sound was split into blocks.
type Item = sample(i16) | change(Edit) | text(List<Char>) | retake | shown(Size)

fn parse(input: [u8]) -> List<Item> {
  var session = open_session(input), items = List<Item>()
  session.each_event(event => match event {
    :sound(samples) => items.append(sound(samples))
    :change(change) => items.push(:change(change))
    :text(chars) => items.push(:text(chars))
    :retake => items.push(:retake)
    :shown(number) => items.push(:shown(number))
  })

  items
}

fn sound(samples: [i16]) -> List<Item> { samples.map(sample => Item.sample(sample)) }

test "each kind of line" {
  expect parse("samples -32768  0\t32767") == sound([-32_768, 0, 32_767])
  expect parse("speech 7ms\nsilence 5ms\nspeech 0s") == sound([8000, -8000, 8000, 0, 0])
  expect parse(`insert 2 " olá\n"`) == [Item.change(insert(2, " olá\n"))]
  expect parse("delete 3 4") == [Item.change(:delete(3, 4))]
  expect parse(`text " olá\n"`) == [Item.text(" olá\n".char_list())]
  expect parse("shown 12") == [Item.shown(12)]
  expect parse("# a comment\r\n\r\n  retake \r\n") == [Item.retake]
}

test "a byte order mark is skipped, but only at the start" {
  expect parse("\u{feff}retake") == [Item.retake]
  expect parse("retake\n\u{feff}retake") fails :unknown_event
}

test "raw samples may look like line endings" {
  expect parse("pcm 2\n\n\r\r\nretake") == sound([0x0d0a, 0x0a0d]) + [Item.retake]
}

test "a long sound arrives whole" {
  samples = List.filled_by(40_000, i => i16.wrap(i))
  var input = copy "pcm 40000\n".bytes
  pcm.encode(samples, edit input)
  expect parse(input) == sound(samples)
  expect parse("silence 30s").size == 12_000
}

test "each kind of mistake" {
  expect parse("speak 1s") fails :unknown_event
  expect parse(each("samples 32768", "samples -32769", "samples 1.5")) fails :bad_samples
  expect parse(each("pcm", "pcm -1")) fails :bad_pcm
  expect parse("pcm 2\nabc") fails :short_pcm
  for line in ["shown", "shown -1", "shown one", "shown 1 2"] {
    expect parse(line) fails :bad_shown
  }
}

test "a mistake in a duration, an edit or a retake" {
  for line in ["speech", "speech 5", "silence -1s"] { expect parse(line) fails :bad_duration }
  for line in ["insert 0 oi", `insert "oi"`, `insert 0 "a" "b"`, `insert 0 "\ud800"`] {
    expect parse(line) fails :bad_insert
  }

  for line in ["delete 1", "delete -1 1", "delete 1 1 1", "delete 1 9223372036854775807"] {
    expect parse(line) fails :bad_delete
  }

  for line in ["text", "text oi", "text null", `text 0 "a"`, `text "a" "b"`, `text "\ud800"`] {
    expect parse(line) fails :bad_text
  }

  expect parse("retake 2") fails :bad_retake
}

test "a failure leaves the number of its line" {
  var session = open_session("retake\n\npcm 1\n\n\noops\nretake\n")
  expect session.each_event(_ => {}) fails :unknown_event
  expect session.line == 4
}

test "damaged input is read or refused, without a panic" (position: u8, byte: u8) {
  var input = copy "samples 1 -2\npcm 1\nabspeech 5ms\ninsert 0 \"é\"\ndelete 0 1\nretake".bytes
  input[Int(position) % input.size] = byte
  var session = open_session(input)
  session.each_event(_ => {}) catch BadLine(_) {}
}

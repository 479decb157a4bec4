import system { FakeDisk }
import ./helpers { insert }
import ./own_file { OwnFile }
import ./recorder { Piece }

with Fs, Disk, FileInfo, FileControl = FakeDisk.new()

fn start_lesson(file: OwnFile, pieces: [Piece]) -> lesson.Writer {
  var writer = lesson.Writer.start(file, 8000)
  for piece in pieces { writer.add(piece) }
  writer.save()
  writer
}

test "an edit that doesn't fit is reported, and the text before it is written" {
  bad = each(insert(3, "!"), :delete(1, 2))
  file = OwnFile.create("lesson")
  var writer = start_lesson(file, [:change(insert(0, "oi")), :change(bad), :change(insert(0, "?"))])
  writer.finish()
  var text = List<u8>()
  expect write_text(io.open("lesson"), none, bytes => text.extend(bytes)) fails :bad_edit
  expect text == "oi".bytes
}

test "a WAV file has the size that it states, even if the lesson grows meanwhile" {
  file = OwnFile.create("lesson")
  var writer = start_lesson(file, [:sound([1, 2])]), wav = List<u8>()
  expect write_wav(io.open("lesson"), bytes => {
    if wav.is_empty() {
      writer.add(:sound([3]))
      writer.finish()
    }

    wav.extend(bytes)
  }) fails :unfinished(35)

  expect wav[40..] == [4, 0, 0, 0, 1, 0, 2, 0]
}

test "a failure to write any part of a WAV file is reported" {
  file = OwnFile.create("lesson")
  var writer = start_lesson(file, [:sound([1]), :change(insert(0, "a")), :sound([2])])
  writer.finish()
  var writes_left = each(0..3)
  expect write_wav(io.open("lesson"), _ => {
    if writes_left == 0 { fail io.error("wav", :full) }
    writes_left -= 1
  }) fails io.Error { reason: :full, .. }
}

type Fault = torn | garbled | misfit | unreadable

test "whatever the fault, all that comes before it is played" {
  file = OwnFile.create("lesson")
  var writer = start_lesson(file, [:change(insert(0, "oi")), :sound([1, 2])])
  fault_at = io.read("lesson").size
  fault = each(Fault.all)

  // This record is too long for the reader's first chunk.
  writer.add(:change(insert(if fault is :misfit { 3 } else { 0 }, "a".repeat(10_000))))
  writer.finish()
  edit bytes = Fs.files.get("lesson") else panic("it was just written")
  if fault is :torn { bytes.truncate(fault_at + 100) }
  if fault is :garbled { bytes[fault_at + 100] = 0 }

  // Each pass reads one chunk, before the read that fails.
  calls_that_work: List<Int> = if fault is :unreadable { [1, 1] } else { [] }
  input = io.open("lesson")
  var text = List<u8>(), wav = List<u8>()
  Fs.failing_calls = calls_that_work
  expect write_text(input, none, part => text.extend(part)) fails _
  expect text == "oi".bytes

  // The sound doesn't depend on what the edits mean.
  if fault is :misfit { return }
  Fs.failing_calls = calls_that_work
  expect write_wav(input, part => wav.extend(part)) fails _
  expect wav == wav_header(2, 8000) + [1, 0, 2, 0]
}

import system { FakeDisk }
import ./helpers { insert }
import ./recorder { Piece }

with Fs, Disk, FileInfo, FileControl = FakeDisk.new()

fn start_lesson(file: io.File, pieces: [Piece]) -> lesson.Writer {
  var writer = lesson.Writer.start(file, 8000)
  for piece in pieces { writer.add(piece) }
  writer.save()
  writer
}

test "an edit that doesn't fit is reported, and the text before it is written" {
  bad = each(insert(3, "!"), :delete(1, 2))
  file = io.create_new("lesson", replacing: none)
  var writer = start_lesson(file, [:change(insert(0, "oi")), :change(bad), :change(insert(0, "?"))])
  writer.finish()
  var text = List<u8>()
  expect write_text(io.open("lesson"), none, bytes => text.extend(bytes)) fails :bad_edit
  expect text == "oi".bytes
}

test "a WAV file has the size that it states, even if the lesson grows meanwhile" {
  file = io.create_new("lesson", replacing: none)
  var writer = start_lesson(file, [:sound([1, 2])]), wav = List<u8>()
  expect write_wav(io.open("lesson"), bytes => {
    if wav.is_empty() {
      writer.add(:sound([3]))
      writer.finish()
    }

    wav.extend(bytes)
  }) fails :unfinished(35)

  expect wav[40..] == [4, 0, 0, 0, 1, 0, 2, 0]
}

// The lesson file. It's only ever added to, so no header holds a length or is patched afterward.
//
// After the line "RETAKE 1", it's a series of records, whose numbers have the low byte first:
//
//   1 byte    the kind
//   4 bytes   the size of the body
//   the body
//   4 bytes   the CRC-32C of all the above
//
//   R  rate    samples a second, in 4 bytes. This is the first record
//   S  sound   16-bit samples
//   I  insert  the position in 4 bytes, and then UTF-8 text
//   D  delete  the position and the count, in 4 bytes each
//   E  end     empty. This is the last record, and is missing if the recorder was cut off
//
// Edits have no timestamps. Each happens after the sound that precedes it, so the two can't drift.
import crc
import io
import ./document
import ./own_file { OwnFile }
import ./pcm { Rate }
import ./recorder { Piece }
import ./timeline { Timeline }

const magic = "RETAKE 1\n"
const header_size = 5
const checksum_size = 4
const max_body_size = 4 + 4 * document.max_chars

// At 48 kHz, this is two thirds of a second of sound.
const block_size = 1 << 16

// Collects records in `block`, and adds it to the file when it's full. The newest samples wait in
// `sound`, so that neighboring pieces share a record however small they are.
//
// `added` exists only in proofs. It's all the pieces that `add` has accepted.
pub type Writer {
  file: read OwnFile,
  block: List<u8> = [],
  sound: List<u8> = [],
  pub readonly added: ProofOnly<Timeline> = proof_only(timeline.empty()),
}

// Begins a lesson in a file that has just been created.
pub fn Writer.start(file: OwnFile, rate: Rate) -> Writer {
  claim if succeeds { result.waiting() == 0 }

  var writer = Writer { file }
  writer.block.extend(magic)
  put_record(edit writer.block, 'R', u32(rate).le_bytes())
  writer.save()
  writer
}

pub fn Writer.add(edit self, piece: Piece) {
  claim @added == if succeeds { (old @added).followed_by(piece) } else { old @added }

  // Less than 64 KiB is left waiting, so a kill loses no more than that of what has drained.
  claim if succeeds and old @waiting() < 65_536 { @waiting() < 65_536 }

  match piece {
    :sound(samples) => @add_sound(samples)
    :change(:insert(at, chars)) => {
      var text = ""
      for char in chars { text.push_char(char) }
      @add_edit('I', concat([u32(at).le_bytes(), text]))
    }
    :change(:delete(at, count)) =>
      @add_edit('D', concat([u32(at).le_bytes(), u32(count).le_bytes()]))
  }

  @added = proof_only(@added.followed_by(piece))
}

// Makes all that has been added durable.
pub fn Writer.save(edit self) {
  claim if succeeds { @waiting() == 0 }

  @write_block()
  @file.sync()
}

// Marks the lesson as complete. Nothing may be added after this.
pub fn Writer.finish(edit self) {
  @close_sound()
  put_record(edit @block, 'E', [])
  @save()
}

spec fn Writer.waiting(self) -> Int { @block.size + @sound.size }

fn Writer.room(self) -> Int { block_size - @block.size - @sound.size }

fn Writer.add_sound(edit self, samples: [i16]) {
  var rest = samples
  while not rest.is_empty() {
    taken = rest.first_items(@room().ceil_div(2))
    pcm.encode(taken, edit @sound)
    rest = rest[taken.size..]
    @write_if_full()
  }
}

fn Writer.add_edit(edit self, kind: u8, body: [u8]) {
  @close_sound()
  put_record(edit @block, kind, body)
  @write_if_full()
}

fn Writer.close_sound(edit self) {
  if not @sound.is_empty() { put_record(edit @block, 'S', @sound) }
  @sound.clear()
}

fn Writer.write_if_full(edit self) {
  if @room() <= 0 { @write_block() }
}

fn Writer.write_block(edit self) {
  @close_sound()
  @file.add(@block)
  @block.clear()
}

fn put_record(edit out: List<u8>, kind: u8, body: [u8]) {
  start = out.size
  out.push(kind)
  out.put_le32(u32(body.size))
  out.extend(body)
  out.put_le32(crc.crc32c(0, out[start..]))
}

// The last two cases hold the offset up to which the file is sound.
pub type BadLesson = not_a_lesson | unfinished(Int) | damaged(Int)

pub BadLesson is Shown {
  fn text(self) -> LogLine {
    match self {
      :not_a_lesson => "this isn't a lesson file"
      :unfinished(offset) => "the lesson is unfinished, and stops at byte {offset}"
      :damaged(offset) => "the lesson is damaged at byte {offset}"
    }
  }
}

pub type Reader { input: io.Reader, pub readonly rate: Rate }

pub fn Reader.open(file: io.File) -> Reader {
  var input = file.reader()
  _ = input.fill(magic.size)
  if not input.buffered().starts_with(magic) { fail BadLesson.not_a_lesson }
  input.skip(magic.size)
  ('R', body) = read_record(edit input) else fail BadLesson.damaged(magic.size)
  if body.size != 4 { fail BadLesson.damaged(magic.size) }
  rate = Rate.of(Int(body.load_le32(0))) else fail BadLesson.damaged(magic.size)
  Reader { input, rate }
}

// Visits the pieces in order. It fails at the first fault, after visiting all that came before it.
pub fn Reader.each_piece<E>(take self, visit: fn(Piece) fails E | io.Error) {
  loop {
    damaged = BadLesson.damaged(@input.position())
    (kind, body) = read_record(edit @input)
    match kind {
      'S' if body.size % 2 == 0 => visit(:sound(pcm.decode(body)))
      'I' if body.size >= 4 => {
        text = body[4..].utf8() else fail damaged
        visit(:change(:insert(body.load_le32(0), text.char_list())))
      }
      'D' if body.size == 8 => visit(:change(:delete(body.load_le32(0), body.load_le32(4))))
      'E' if body.is_empty() => break
      else => fail damaged
    }
  }

  if @input.fill(1) > 0 { fail BadLesson.damaged(@input.position()) }
}

// Returns the kind and the body of the next record.
fn read_record(edit input: io.Reader) -> (u8, List<u8>) {
  offset = input.position()
  if input.fill(header_size) < header_size { fail BadLesson.unfinished(offset) }
  body_size = Int(input.buffered().load_le32(1))
  if body_size > max_body_size { fail BadLesson.damaged(offset) }

  end = header_size + body_size
  if input.fill(end + checksum_size) < end + checksum_size { fail BadLesson.unfinished(offset) }
  bytes = input.buffered()
  if crc.crc32c(0, bytes[..end]) != bytes.load_le32(end) { fail BadLesson.damaged(offset) }

  record = (bytes[0], bytes[header_size..end].list())
  input.skip(end + checksum_size)
  record
}

import system { FakeDisk }
import ./document { Edit }
import ./helpers { Item, insert, items_of }

with Fs, Disk, FileInfo, FileControl = FakeDisk.new()

fn encode(items: [Item]) -> List<u8> {
  io.remove("lesson")
  file = OwnFile.create("lesson")
  var writer = Writer.start(file, 8000)
  for item in items {
    match item {
      :sample(sample) => writer.add(:sound([sample]))
      :change(change) => writer.add(:change(change))
    }
  }

  writer.finish()
  io.read("lesson")
}

// Returns all that could be read, and the fault that stopped it.
fn decode(bytes: [u8]) -> (List<Item>, BadLesson?) {
  Fs.files["copy"] = bytes.list()
  var items = List<Item>()
  Reader.open(io.open("copy"))
      .each_piece(piece => items.append(items_of(piece))) catch BadLesson(fault) {
    return (items, fault)
  }

  (items, none)
}

fn example() -> List<Item> {
  [:sample(1), :sample(-2), :change(insert(3, "ç")), :change(:delete(4, 5)), :sample(6)]
}

fn record(kind: u8, body: [u8]) -> List<u8> {
  checked = concat([[kind], u32(body.size).le_bytes(), body])
  concat([checked, crc.crc32c(0, checked).le_bytes()])
}

test "the format, worked by hand" {
  expect encode(example()) == concat([
    "RETAKE 1\n",
    record('R', [0x40, 0x1f, 0, 0]),
    record('S', [1, 0, 0xfe, 0xff]),
    record('I', [3, 0, 0, 0, 0xc3, 0xa7]),
    record('D', [4, 0, 0, 0, 5, 0, 0, 0]),
    record('S', [6, 0]),
    record('E', []),
  ])
}

type Step = sample(i16) | type_in(u16, Text) | erase(u16, u16)

test "what's written reads back the same" (steps: List<Step>) {
  items = steps.map(step => match step {
    :sample(sample) => Item.sample(sample)
    :type_in(at, text) => :change(insert(at, text))
    :erase(at, count) => :change(:delete(at, count))
  })

  expect decode(encode(items)) == (items, none)
}

test "sound that spans blocks gives the same file, however it arrives" {
  samples = List.filled_by(block_size + 7, i => i16.wrap(i))
  file = OwnFile.create("at once")
  var writer = Writer.start(file, 8000)
  writer.add(:sound(samples))
  writer.finish()
  items = items_of(:sound(samples))
  expect io.read("at once") == encode(items)
  expect decode(io.read("at once")) == (items, none)
}

test "an edit keeps its place in the sound, wherever a block ends" {
  samples = List.filled_by(block_size / 2 - each(0, 1, 4, 5, 12, 13, 14), i => i16.wrap(i))
  pieces: List<Piece> = [
    :sound(samples),
    :change(each(Edit.delete(1, 2), insert(3, "ç"))),
    :sound([7, 8]),
    :change(:delete(4, 5)),
  ]

  file = OwnFile.create("lesson")
  var writer = Writer.start(file, 8000)
  for piece in pieces { writer.add(piece) }
  writer.finish()
  expect decode(io.read("lesson")) == (pieces.flat_map(items_of), none)
}

test "edits reach the file even if no sound comes between them" {
  file = OwnFile.create("lesson")
  var writer = Writer.start(file, 8000)
  for _ in 0..70 { writer.add(:change(insert(0, "a".repeat(1000)))) }
  expect io.read("lesson").size > 65_536
}

test "a file that's cut short anywhere gives the start of the lesson, and says so" {
  bytes = encode(example())
  (items, fault) = decode(bytes[..each(magic.size..bytes.size)])
  expect example().starts_with(items) and fault is some(:unfinished(_))
}

test "a changed byte is noticed, and nothing after it is played" {
  var bytes = encode(example())
  bytes[each(0..bytes.size)] ^= each(1, 0x80)
  (items, fault) = decode(bytes)
  expect example().starts_with(items) and fault is not none
}

test "a record that makes no sense is refused, even with a good checksum" {
  start = concat([magic, record('R', [1, 0, 0, 0])])
  bad = each(
    record('S', [1]),
    record('I', [0]),
    record('I', [0, 0, 0, 0, 0xff]),
    record('D', [0]),
    record('E', [0]),
    record('R', [1, 0, 0, 0]),
  )

  expect decode(start + bad).1 == :damaged(22)
  expect decode(start + record('E', []) + [0]).1 == :damaged(31)
  expect decode(concat([magic, record('R', [0, 0, 0, 0])])).1 == :damaged(9)
}

test "the first record has to be a rate" {
  first = each(record('S', [1, 0, 0, 0]), record('R', [1, 0, 0]), record('R', [1, 0, 0, 0, 0]))
  expect decode(concat([magic, first, record('E', [])])).1 == :damaged(9)
}

test "a size that no record can have is refused without reading on" {
  expect decode(concat([magic, record('R', [1, 0, 0, 0]), "S", [5, 0, 0x40, 0]])).1 == :damaged(22)
}

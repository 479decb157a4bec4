// The text in the teacher's editor, in a gap buffer of fixed capacity.
//
// Positions count characters and not bytes, so no edit can split the "ç" of "função".
must only panic explicitly

pub const max_chars = 1 << 20

pub type Edit = insert(at: Size, chars: List<Char>) | delete(at: Size, count: Size)

pub table BadEdit | message: Str {
  outside_text    | "the edit is outside the text"
  text_too_long   | "the text would be longer than 1,048,576 characters"
}

// The text is what lies before the gap, followed by what lies after it. The gap stays where the
// last edit was, so typing there moves nothing.
pub type Document { slots: List<Char>, gap_start: Size, gap_size: Size }
  where gap_start + gap_size <= slots.size

pub fn Document.new(capacity: Size = max_chars) -> Document {
  claim result.chars().size == 0 and result.capacity() == capacity

  Document { slots: List.filled(capacity, Char(0)), gap_start: 0, gap_size: capacity }
}

pub spec fn Document.chars(self) -> [Char] { @slots[..@gap_start] + @slots[@gap_end()..] }

pub spec fn utf8_of(text: [Char]) -> [u8] { text.flat_map(char => "{char}".bytes) }

// What an edit means. One that's outside the text has no effect.
pub spec fn edited(text: [Char], change: Edit) -> [Char] {
  match change {
    :insert(at, chars) if at <= text.size => text[..at] + chars + text[at..]
    :delete(at, count) if at + count <= text.size => text[..at] + text[at + count..]
    else => text
  }
}

// Whether an edit lies inside the text, and leaves it no longer than the limit.
pub spec fn is_allowed(text: [Char], change: Edit, limit: Int) -> Bool {
  match change {
    :insert(at, chars) => at <= text.size and text.size + chars.size <= limit
    :delete(at, count) => at + count <= text.size
  }
}

pub fn Document.capacity(self) -> Size { @slots.size }
pub fn Document.size(self) -> Size { @slots.size - @gap_size }
fn Document.gap_end(self) -> Size { @gap_start + @gap_size }

pub fn Document.text(self) -> Text {
  claim result.bytes == utf8_of(@chars())
  claim result.char_list() == @chars()

  var text = ""
  for char in @slots[..@gap_start] { text.push_char(char) }
  for char in @slots[@gap_end()..] { text.push_char(char) }
  text
}

pub fn Document.excerpt(self, at: Size, count: Size) -> List<Char> {
  require at + count <= @size()
  claim result == @chars()[at..at + count]

  List.filled_by(count, i => @slots[if at + i < @gap_start { at + i } else { at + i + @gap_size }])
}

// Says why an edit can't be made, or returns none if it can.
pub fn Document.refusal(self, change: Edit) -> BadEdit? {
  claim (result is none) == is_allowed(@chars(), change, @capacity())

  match change {
    :insert(at, _) if at > @size() => :outside_text
    :insert(_, chars) if @size() + chars.size > @capacity() => :text_too_long
    :delete(at, count) if at + count > @size() => :outside_text
    else => none
  }
}

pub fn Document.apply(edit self, change: Edit) {
  require @refusal(change) is none
  claim @chars() == edited(old @chars(), change) and @capacity() == old @capacity()

  match change {
    :insert(at, chars) => {
      @move_gap(at)
      @slots[at..at + chars.size].copy_from(chars)
      @gap_size -= chars.size
      @gap_start += chars.size
    }
    :delete(at, count) => {
      @move_gap(at)
      @gap_size += count
    }
  }
}

fn Document.move_gap(edit self, to: Size) {
  require to <= @size()
  claim @gap_start == to and @chars() == old @chars() and @capacity() == old @capacity()

  if to < @gap_start {
    @slots.copy_items(to, to + @gap_size, @gap_start - to)
  } else {
    @slots.copy_items(@gap_end(), @gap_start, to - @gap_start)
  }

  @gap_start = to
}

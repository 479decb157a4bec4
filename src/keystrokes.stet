// The edits that are still held, with all that's needed to save them or to reverse them.
import ./document { Document, Edit }
import ./ring { Ring }

pub type Kind = typed | erased

// An edit that can be reversed, since it keeps the characters even if it erased them. `instant` is
// the position in the sound of the first sample that came after it.
pub data Keystroke { instant: Size, kind: Kind, at: Size, chars: List<Char> }

// Describes an edit that's about to be made to the text.
pub fn Keystroke.of(take change: Edit, text: Document, instant: Size) -> Keystroke {
  require text.refusal(change) is none

  match take change {
    :insert(at, chars) => Keystroke { instant, kind: :typed, at, chars }
    :delete(at, count) => Keystroke { instant, kind: :erased, at, chars: text.excerpt(at, count) }
  }
}

pub fn Keystroke.forward(self) -> Edit {
  if @kind is :typed { :insert(@at, @chars) } else { :delete(@at, @chars.size) }
}

pub fn Keystroke.backward(self) -> Edit {
  if @kind is :typed { :delete(@at, @chars.size) } else { :insert(@at, @chars) }
}

// A keystroke of fixed size, whose characters are at `from..to` in the ring of letters.
data Entry { instant: Size, kind: Kind, at: Size, from: Size, to: Size }

// A queue of the keystrokes numbered `start()..end()`, which can be shortened from either end.
pub type Keystrokes { entries: Ring<Entry>, letters: Ring<Char> }

pub fn Keystrokes.new(max_keystrokes: Size, max_letters: Size) -> Keystrokes {
  require max_keystrokes > 0, max_letters > 0

  blank = Entry { instant: 0, kind: :typed, at: 0, from: 0, to: 0 }
  Keystrokes { entries: Ring.new(max_keystrokes, blank), letters: Ring.new(max_letters, Char(0)) }
}

pub fn Keystrokes.start(self) -> Size { @entries.start }
pub fn Keystrokes.end(self) -> Size { @entries.end }
pub fn Keystrokes.is_empty(self) -> Bool { @entries.is_empty() }

pub fn Keystrokes.has_room_for(self, keystroke: Keystroke) -> Bool {
  @entries.room() > 0 and @letters.room() >= keystroke.chars.size
}

pub fn Keystrokes.instant(self, number: Int) -> Size {
  require @start() <= number < @end()

  @entries.at(number).instant
}

pub fn Keystrokes.get(self, number: Int) -> Keystroke {
  require @start() <= number < @end()

  Entry { instant, kind, at, from, to } = @entries.at(number)
  Keystroke { instant, kind, at, chars: List.filled_by(to - from, i => @letters.at(from + i)) }
}

pub fn Keystrokes.push(edit self, keystroke: Keystroke) {
  require @has_room_for(keystroke)

  Keystroke { instant, kind, at, chars } = keystroke
  @entries.push([Entry { instant, kind, at, from: @letters.end, to: @letters.end + chars.size }])
  @letters.push(chars)
}

pub fn Keystrokes.drop_oldest(edit self) {
  require not @is_empty()

  @letters.drop_before(@entries.at(@start()).to)
  @entries.drop_before(@start() + 1)
}

pub fn Keystrokes.drop_newest(edit self) {
  require not @is_empty()

  @letters.drop_from(@entries.at(@end() - 1).from)
  @entries.drop_from(@end() - 1)
}

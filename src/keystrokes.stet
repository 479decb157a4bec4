// The edits that are still held, with all that's needed to save them or to reverse them.
must only panic explicitly

import ./document { Document, Edit }
import ./ring { Ring }
import ./timeline { TimedEdit }

pub type Kind = typed | erased

// An edit that can be reversed, since it keeps the characters even if it erased them. `instant` is
// the position in the sound of the first sample that came after it.
pub data Keystroke { instant: Size, kind: Kind, at: Size, chars: List<Char> }

// Describes an edit that's about to be made to the text.
pub fn Keystroke.of(take change: Edit, text: Document, instant: Size) -> Keystroke {
  require text.refusal(change) is none
  claim result.instant == instant and result.forward() == old change
  claim result.applied_to(text.chars()) == document.edited(text.chars(), old change)
  claim result.fits(text.chars())

  match take change {
    :insert(at, chars) => Keystroke { instant, kind: :typed, at, chars }
    :delete(at, count) => Keystroke { instant, kind: :erased, at, chars: text.excerpt(at, count) }
  }
}

// Whether it can be made to this text, and its characters are the ones that it would erase there.
pub spec fn Keystroke.fits(self, text: [Char]) -> Bool {
  if @kind is :typed { return @at <= text.size }
  @at + @chars.size <= text.size and text[@at..@at + @chars.size] == @chars
}

pub spec fn Keystroke.timed(self) -> TimedEdit {
  TimedEdit {
    instant: @instant,
    change: if @kind is :typed { :insert(@at, @chars) } else { :delete(@at, @chars.size) },
  }
}

pub spec fn Keystroke.applied_to(self, text: [Char]) -> [Char] {
  document.edited(text, @timed().change)
}

pub fn Keystroke.forward(self) -> Edit {
  if @kind is :typed { :insert(@at, @chars) } else { :delete(@at, @chars.size) }
}

pub fn Keystroke.backward(self) -> Edit {
  if @kind is :typed { :delete(@at, @chars.size) } else { :insert(@at, @chars) }
}

// Where the cursor goes when it's reversed.
pub fn Keystroke.cursor_before(self) -> Int {
  if @kind is :typed { @at } else { @at + @chars.size }
}

pub proof fn backward_restores(keystroke: Keystroke, text: [Char]) {
  require keystroke.fits(text)
  claim document.edited(keystroke.applied_to(text), keystroke.backward()) == text
}

// The text that these keystrokes make, starting from nothing.
pub spec fn replayed(history: [Keystroke]) -> [Char] {
  last = history.last() else return []
  last.applied_to(replayed(history[..history.size - 1]))
}

// The text that they make without those that came after the sample at this instant.
pub spec fn replayed_until(history: [Keystroke], instant: Int) -> [Char] {
  last = history.last() else return []
  if last.instant <= instant { return replayed(history) }
  replayed_until(history[..history.size - 1], instant)
}

pub proof fn replays_as_timed(history: [Keystroke]) {
  claim replayed(history) == timeline.text_after(history.map(each => each.timed()))
}

// How many characters these keystrokes typed or erased.
pub spec fn letters_in(history: [Keystroke]) -> Int { history.sum(each => each.chars.size) }

// A keystroke of fixed size, whose characters are at `from..to` in the ring of letters.
data Entry { instant: Size, kind: Kind, at: Size, from: Size, to: Size }

// A queue of the keystrokes numbered `start()..end()`, which can be shortened from either end.
//
// `history` exists only in proofs. It's every keystroke that hasn't been taken back, held or not.
pub type Keystrokes {
  entries: Ring<Entry>,
  letters: Ring<Char>,
  pub readonly history: ProofOnly<List<Keystroke>> = proof_only([]),
}
  claim @history.size == @entries.end
  claim every number in @entries.start..@entries.end {
    stores(@entries.at(number), @letters, @history[number])
  }

  // Their characters are in order, so dropping one keystroke's leaves the others' alone.
  claim every later in @entries.start..@entries.end {
    every earlier in @entries.start..later { @entries.at(earlier).to <= @entries.at(later).from }
  }

  // They're also side by side, so none of the ring is wasted.
  claim @letters.start == letters_in(@history[..@entries.start])
  claim @letters.end == letters_in(@history)
  claim every number in @entries.start..@entries.end {
    @entries.at(number).from == letters_in(@history[..number])
  }

  claim every method {
    @max_keystrokes() == old @max_keystrokes() and @max_letters() == old @max_letters()
  }

spec fn stores(entry: Entry, letters: Ring<Char>, keystroke: Keystroke) -> Bool {
  entry.instant == keystroke.instant
    and entry.kind == keystroke.kind
    and entry.at == keystroke.at
    and entry.to - entry.from == keystroke.chars.size
    and letters.start <= entry.from
    and entry.to <= letters.end
    and every position in entry.from..entry.to {
      letters.at(position) == keystroke.chars[position - entry.from]
    }
}

pub fn Keystrokes.new(max_keystrokes: Size, max_letters: Size) -> Keystrokes {
  require max_keystrokes > 0, max_letters > 0
  claim result.history.size == 0
  claim result.max_keystrokes() == max_keystrokes and result.max_letters() == max_letters

  blank = Entry { instant: 0, kind: :typed, at: 0, from: 0, to: 0 }
  Keystrokes { entries: Ring.new(max_keystrokes, blank), letters: Ring.new(max_letters, Char(0)) }
}

pub spec fn Keystrokes.max_keystrokes(self) -> Int { @entries.capacity() }
pub spec fn Keystrokes.max_letters(self) -> Int { @letters.capacity() }

pub spec fn Keystrokes.could_hold(self, held: [Keystroke]) -> Bool {
  held.size <= @max_keystrokes() and letters_in(held) <= @max_letters()
}

pub fn Keystrokes.start(self) -> Size { @entries.start }
pub fn Keystrokes.end(self) -> Size { @entries.end }
pub fn Keystrokes.is_empty(self) -> Bool { @entries.is_empty() }

pub fn Keystrokes.has_room_for(self, keystroke: Keystroke) -> Bool {
  claim result == @could_hold(@history[@start()..] + [keystroke])

  @entries.room() > 0 and @letters.room() >= keystroke.chars.size
}

pub fn Keystrokes.instant(self, number: Int) -> Size {
  require @start() <= number < @end()
  claim result == @history[number].instant

  @entries.at(number).instant
}

pub fn Keystrokes.get(self, number: Int) -> Keystroke {
  require @start() <= number < @end()
  claim result == @history[number]

  Entry { instant, kind, at, from, to } = @entries.at(number)
  Keystroke { instant, kind, at, chars: List.filled_by(to - from, i => @letters.at(from + i)) }
}

pub fn Keystrokes.push(edit self, keystroke: Keystroke) {
  require @has_room_for(keystroke)
  claim @history == old @history + [keystroke] and @start() == old @start()

  Keystroke { instant, kind, at, chars } = keystroke
  from = @letters.end
  @letters.push(chars)
  @entries.push([Entry { instant, kind, at, from, to: @letters.end }])
  @history = proof_only(@history + [keystroke])
}

pub fn Keystrokes.drop_oldest(edit self) {
  require not @is_empty()
  claim @history == old @history and @start() == old @start() + 1

  oldest = @start()
  @letters.drop_before(@entries.at(oldest).to)
  @entries.drop_before(oldest + 1)
}

pub fn Keystrokes.drop_newest(edit self) {
  require not @is_empty()
  claim @history == (old @history)[..old @end() - 1] and @start() == old @start()

  newest = @end() - 1
  @letters.drop_from(@entries.at(newest).from)
  @entries.drop_from(newest)
  @history = proof_only(@history[..newest])
}

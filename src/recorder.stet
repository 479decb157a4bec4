// Holds the newest part of a lesson, and lets older material drain in the order that it happened.
//
// The only clock is the sound: an instant is a position in the ring of samples. Each keystroke
// links to its instant there, and to its characters in a third ring. What drains is handed to a
// `write` function and then forgotten, so nothing here can reach it again.
import ./document { Document, Edit }
import ./keystrokes { Keystroke, Keystrokes }
import ./pauses { PauseRule }
import ./ring { Ring }

// A lesson is a series of these. An edit happens after all the sound that comes before it.
pub type Piece = sound([i16]) | change(Edit)

// How much a recorder holds. `letters` counts the characters that the held edits typed or erased.
pub data Capacity {
  samples: Size,
  keystrokes: Size = 1 << 16,
  text: Size = document.max_chars,
  letters: Size = 2 * document.max_chars,  // This is enough to replace the longest text.
} where samples > 0 and keystrokes > 0 and letters >= text > 0

// What a retake took back: everything from `instant` on.
pub data Cut { instant: Size, samples: Size, edits: Size }

pub type Recorder { sound: Ring<i16>, keystrokes: Keystrokes, pub readonly text: Document }

pub fn Recorder.new(capacity: Capacity) -> Recorder {
  Recorder {
    sound: Ring.new(capacity.samples, i16(0)),
    keystrokes: Keystrokes.new(capacity.keystrokes, capacity.letters),
    text: Document.new(capacity.text),
  }
}

// The length of the lesson so far, whether written or held.
pub fn Recorder.now(self) -> Size { @sound.end }

pub fn Recorder.hear<E>(edit self, samples: [i16], write: fn(Piece) fails E) {
  for chunk in samples.chunks(@sound.capacity()) {
    @drain_before(@now() + chunk.size - @sound.capacity(), write)
    @sound.push(chunk)
  }
}

pub fn Recorder.change_text<E>(edit self, change: Edit, write: fn(Piece) fails E) {
  require @text.refusal(change) is none

  keystroke = Keystroke.of(change, @text, @now())
  while not @keystrokes.has_room_for(keystroke) { @drain_keystroke(write) }
  @keystrokes.push(keystroke)
  @text.apply(change)
}

// Cuts sound and text back to the latest pause. Returns none if no pause is held.
pub fn Recorder.retake(edit self, rule: PauseRule) -> Cut? {
  instant = try rule.latest_end(@sound)
  samples = @now() - instant
  edits_before = @keystrokes.end()
  while not @keystrokes.is_empty() and @keystrokes.instant(@keystrokes.end() - 1) >= instant {
    @undo_keystroke()
  }

  @sound.drop_from(instant)
  Cut { instant, samples, edits: edits_before - @keystrokes.end() }
}

fn Recorder.undo_keystroke(edit self) {
  require not @keystrokes.is_empty()

  @text.apply(@keystrokes.get(@keystrokes.end() - 1).backward())
  @keystrokes.drop_newest()
}

// Writes all that's still held.
pub fn Recorder.finish<E>(edit self, write: fn(Piece) fails E) {
  while not @keystrokes.is_empty() { @drain_keystroke(write) }
  @drain_sound(@now(), write)
}

fn Recorder.drain_before<E>(edit self, instant: Int, write: fn(Piece) fails E) {
  require instant <= @now()

  while not @keystrokes.is_empty() and @keystrokes.instant(@keystrokes.start()) < instant {
    @drain_keystroke(write)
  }

  @drain_sound(instant, write)
}

// Writes the oldest keystroke, after the sound that came before it.
fn Recorder.drain_keystroke<E>(edit self, write: fn(Piece) fails E) {
  require not @keystrokes.is_empty()

  oldest = @keystrokes.get(@keystrokes.start())
  @drain_sound(oldest.instant, write)
  write(:change(oldest.forward()))
  @keystrokes.drop_oldest()
}

fn Recorder.drain_sound<E>(edit self, until: Int, write: fn(Piece) fails E) {
  require until <= @now()

  while @sound.start < until {
    run = @sound.run(@sound.start, until)
    write(:sound(run))
    @sound.drop_before(@sound.start + run.size)
  }
}

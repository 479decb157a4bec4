// Holds the newest part of a lesson, and lets older material drain in the order that it happened.
//
// The only clock is the sound: an instant is a position in the ring of samples. Each keystroke
// links to its instant there, and to its characters in a third ring. What drains is handed to a
// `write` function and then forgotten, so nothing here can reach it again.
must only panic explicitly

import ./document { Document, Edit }
import ./keystrokes { Keystroke, Keystrokes, replayed, replayed_until }
import ./pauses { PauseRule }
import ./ring { Ring }
import ./timeline { Timeline }

// A lesson is a series of these. An edit happens after all the sound that comes before it.
pub type Piece = sound([i16]) | change(Edit)

// How much a recorder holds. `letters` counts the characters that the held edits typed or erased.
pub data Capacity {
  samples: Size,
  keystrokes: Size = 1 << 16,
  text: Size = document.max_chars,
  letters: Size = 2 * document.max_chars,  // This is enough to replace the longest text.
} where samples > 0 and keystrokes > 0 and letters >= text > 0

// What a retake took back: the sample at `instant`, and all that came after it. `cursor` is where
// reversing the earliest of its edits left off, or none if it has no edits.
pub data Cut { instant: Size, samples: Size, edits: Size, cursor: Size? = none }

// The last three fields exist only in proofs. `heard` is every sample that hasn't been taken back,
// held or not, and `texts` has the text as it was when each of them arrived. `written` is all that
// has been handed to `write`.
pub type Recorder {
  pub readonly rule: PauseRule,
  sound: Ring<i16>,
  keystrokes: Keystrokes,
  pub readonly text: Document,
  heard: ProofOnly<List<i16>> = proof_only([]),
  texts: ProofOnly<List<List<Char>>> = proof_only([]),
  pub readonly written: ProofOnly<Timeline> = proof_only(timeline.empty()),
}
  // What has been written is all that's no longer held, once and in order, with each edit at its
  // instant.
  claim @written.samples.size == @sound.start and @written.samples.is_prefix_of(@heard)
  claim @written.edits == @keystrokes.history[..@keystrokes.start()].map(each => each.timed())

  // The held samples are the newest that it heard.
  claim @heard.size == @sound.end
  claim every instant in @sound.start..@sound.end { @sound.at(instant) == @heard[instant] }

  // Replaying the edits that weren't taken back gives exactly the text.
  claim @text.chars() == replayed(@keystrokes.history)

  // The text that a sample arrived to is the one that the edits before it make.
  claim @texts.size == @heard.size
  claim every instant, text in @texts { text == replayed_until(@keystrokes.history, instant) }

  // Each edit fitted the text that it was made to, so it can be reversed.
  claim every number, keystroke in @keystrokes.history {
    keystroke.fits(replayed(@keystrokes.history[..number]))
      and replayed(@keystrokes.history[..number]).size <= @text.capacity()
  }

  // Any edit can be held, once those before it have drained.
  claim @text.capacity() <= @keystrokes.max_letters()

  // Sound and edits drain together: no edit is written before its sound, or held after it.
  claim every number, keystroke in @keystrokes.history {
    if number < @keystrokes.start() {
      keystroke.instant <= @sound.start
    } else {
      @sound.start <= keystroke.instant <= @sound.end
    }
  }

  // Edits are in the order of their instants.
  claim every later, keystroke in @keystrokes.history {
    every earlier in 0..later { @keystrokes.history[earlier].instant <= keystroke.instant }
  }

  // It never grows or shrinks.
  claim every method { @room() == old @room() }

  claim every method { @rule == old @rule }

// A `Capacity`, as it's found in the rings and the text that a recorder really has.
pub spec data Room { samples: Int, keystrokes: Int, text: Int, letters: Int }

pub spec fn Recorder.room(self) -> Room {
  Room {
    samples: @sound.capacity(),
    keystrokes: @keystrokes.max_keystrokes(),
    text: @text.capacity(),
    letters: @keystrokes.max_letters(),
  }
}

spec fn Recorder.history(self) -> [Keystroke] { @keystrokes.history }

// All that hasn't been taken back, whether written or held.
pub spec fn Recorder.kept(self) -> Timeline {
  Timeline { samples: @heard, edits: @history().map(each => each.timed()) }
}

pub proof fn replays_to_text(recorder: Recorder) {
  claim timeline.text_after(recorder.kept().edits) == recorder.text.chars()

  keystrokes.replays_as_timed(recorder.history())
}

// Whether a qualifying pause that's still held ends at this instant.
pub spec fn Recorder.has_pause_at(self, instant: Int) -> Bool {
  @rule.qualifies_at(@sound, instant)
}

pub spec fn Recorder.has_latest_pause_at(self, end: Int) -> Bool {
  @has_pause_at(end) and every later in end + 1..@now() { not @has_pause_at(later) }
}

// Whether the pause that ends at `end` may be cut at this instant. The cut is in the held sound, at
// most `trim` early, a whole pause after all that has drained and after every loud sample before
// `end`, and at or after every edit made by then.
//
// These are the four limits of `trimmed`, kept apart from it so that one slip can't change both.
pub spec fn Recorder.allows_cut(self, end: Int, instant: Int) -> Bool {
  max(@sound.start, end - @rule.trim) <= instant <= end <= @now()
    and (@sound.start == 0 or @sound.start + @rule.length <= instant)
    and (every earlier in 0..end {
      if @rule.is_loud(@heard[earlier]) { earlier + 1 + @rule.length <= instant }
    })
    and every keystroke in @history() {
      if keystroke.instant <= end { keystroke.instant <= instant }
    }
}

// Whether this is the earliest cut that's allowed in that pause.
pub spec fn Recorder.trims_to(self, end: Int, instant: Int) -> Bool {
  @allows_cut(end, instant) and every earlier in 0..instant { not @allows_cut(end, earlier) }
}

pub fn Recorder.new(capacity: Capacity, rule: PauseRule) -> Recorder {
  claim result.rule == rule
  claim result.room() == Room {
    samples: capacity.samples,
    keystrokes: capacity.keystrokes,
    text: capacity.text,
    letters: capacity.letters,
  }

  Recorder {
    rule,
    sound: Ring.new(capacity.samples, i16(0)),
    keystrokes: Keystrokes.new(capacity.keystrokes, capacity.letters),
    text: Document.new(capacity.text),
  }
}

// The length of the lesson so far, whether written or held.
pub fn Recorder.now(self) -> Size { @sound.end }

pub fn Recorder.hear<E>(edit self, samples: [i16], write: fn(Piece) fails E) {
  claim if succeeds { @kept() == (old @kept()).followed_by(:sound(samples)) }

  // Sound only leaves when the ring is full, and hearing makes or loses no edit.
  claim if succeeds {
    @now() == old @now() + samples.size
      and @sound.start == max(old @sound.start, @now() - @sound.capacity())
  }

  claim @history() == old @history()

  // An edit only leaves once the sample that came after it has to.
  claim if succeeds {
    every number in old @keystrokes.start()..@keystrokes.start() {
      @history()[number].instant < @sound.start
    }
  }

  var rest = samples
  while not rest.is_empty() {
    invariant @heard + rest == old @heard + samples

    chunk = rest.first_items(@sound.capacity())
    @drain_before(@now() + chunk.size - @sound.capacity(), write)
    @sound.push(chunk)
    @heard = proof_only(@heard + chunk)
    @texts = proof_only(@texts + chunk.map(_ => @text.chars().list()))
    rest = rest[chunk.size..]
  }
}

pub fn Recorder.change_text<E>(edit self, change: Edit, write: fn(Piece) fails E) {
  require @text.refusal(change) is none
  claim if succeeds { @kept() == (old @kept()).followed_by(:change(change)) }
  claim if succeeds { @text.chars() == document.edited(old @text.chars(), change) }
  claim if succeeds {
    @history().last() is some(added)
      and @history() == old @history() + [added]
      and added.instant == old @now()
      and added.forward() == change
  }

  // An edit only drains if there's no room to keep it, and it takes just the sound before it along.
  claim @now() == old @now() and @keystrokes.start() >= old @keystrokes.start()
  claim if succeeds {
    if @keystrokes.start() == old @keystrokes.start() {
      @sound.start == old @sound.start
    } else {
      last_drained = @keystrokes.start() - 1
      not @keystrokes.could_hold(@history()[last_drained..])
        and @sound.start == @history()[last_drained].instant
    }
  }

  keystroke = Keystroke.of(change, @text, @now())
  while not @keystrokes.has_room_for(keystroke) { @drain_keystroke(write) }
  @keystrokes.push(keystroke)
  @text.apply(change)
}

// Cuts sound and text back into the latest qualifying pause. Returns none if none is held.
pub fn Recorder.retake(edit self) -> Cut? {
  // It chooses the latest qualifying pause that's held, and trims it as far as it may.
  claim if result is some(cut) {
    any end in 0..old @now() {
      (old self).has_latest_pause_at(end) and (old self).trims_to(end, cut.instant)
    }
  }

  // It's only refused if there's none, and then it changes nothing.
  claim if result is none {
    identical(self, old self)
      and every instant in 0..old @now() { not (old self).has_pause_at(instant) }
  }

  // Trimming removes only quiet, and no more than was asked for.
  claim every end in 0..old @now() {
    if (old self).has_latest_pause_at(end) {
      0 <= end - @now() <= @rule.trim
        and every instant in @now()..end { not @rule.is_loud((old @heard)[instant]) }
    }
  }

  // It keeps just the edits that a cut at the pause's end would.
  claim every end in 0..old @now() {
    if (old self).has_latest_pause_at(end) { @kept().has_edits_until(old @kept(), end) }
  }

  // It leaves a whole pause, or the lesson's start, for the next try to be taken back to.
  claim if result is not none { @rule.has_pause_before(@sound, @now()) }

  // It never removes just a click.
  claim if result is some(cut) {
    @rule.loud_count(old @sound, cut.instant, old @now()) >= @rule.min_speech
  }

  // It removes all the sound and all the edits after one instant, and nothing else.
  claim if result is some(cut) {
    @now() == cut.instant
      and @kept().is_cut_from(old @kept(), cut.instant)
      and cut.samples == old @now() - cut.instant
      and cut.edits == (old @history()).size - @history().size
  }

  // The edits that stay also keep the characters that they erased, which `kept` leaves out.
  claim @history() == (old @history())[..@history().size]

  claim every instant in @sound.start..@now() { @sound.at(instant) == (old @sound).at(instant) }

  // The text is exactly what it was when the first removed sample arrived.
  claim if result is some(cut) { @text.chars() == (old @texts)[cut.instant] }

  // The cursor goes to the earliest edit that was reversed, or after what that had deleted.
  claim if result is some(cut) { (cut.cursor is none) == (cut.edits == 0) }
  claim if result is some(cut) and cut.cursor is some(cursor) {
    earliest = (old @history())[@history().size]
    cursor == earliest.at + if earliest.kind is :erased { earliest.chars.size } else { 0 }
  }

  // It never takes back a sample or an edit that has been written.
  claim @sound.start == old @sound.start and @keystrokes.start() == old @keystrokes.start()
  claim @written == old @written

  // No retake crashes the recorder or hangs it, which would lose the held minute.
  claim never panics
  claim terminates

  end = try @rule.latest_end(@sound)
  instant = @trimmed(end)
  proof pauses.counts_no_less(@rule, @sound, instant, end, @now())
  samples = @now() - instant
  edits_before = @keystrokes.end()
  var cursor: Size? = none
  while not @keystrokes.is_empty() and @keystrokes.instant(@keystrokes.end() - 1) > instant {
    invariant instant < @now() and @texts[instant] == (old @texts)[instant]
    invariant if cursor is some(at) {
      @history().size < edits_before and at == (old @history())[@history().size].cursor_before()
    }

    cursor = @undo_keystroke()
  }

  @cut_sound(instant)

  // Edits are in order, so none that was undone came before the cut. This repeats
  // `has_edits_until` for the proof's sake, in terms of the keystrokes that the loop undid.
  prove every number, keystroke in old @history() {
    (number < @history().size) == (keystroke.instant <= instant)
  }

  Cut { instant, samples, edits: edits_before - @keystrokes.end(), cursor }
}

// Returns where to cut the pause that ends here, which is at the latest of four limits.
fn Recorder.trimmed(self, end: Size) -> Size {
  proved require @has_pause_at(end)
  claim @trims_to(end, result)

  // No more is trimmed than was asked for.
  var instant: Size = max(end - @rule.trim, 0)

  // Once sound has drained, a whole pause stays held, so that the next try can be taken back to it.
  if @sound.start > 0 { instant = max(instant, @sound.start + @rule.length) }

  // A whole pause is left after the last loud sample, even a click. For speed, this only searches
  // where one could move the cut, and skips the pause's last stretch, which is known to be quiet.
  loud = @rule.last_loud(@sound, @rule.pause_start(instant), @rule.pause_start(end))
  if loud is some(position) { instant = position + 1 + @rule.length }

  // The last edit that was made by the pause's end stays. One that has drained is no later than the
  // oldest held sample, so only those that are held can stop the trim.
  for number in reverse @keystrokes.start()..@keystrokes.end() {
    edited_at = @keystrokes.instant(number)
    if edited_at <= end { return max(instant, edited_at) }
  }

  instant
}

// Takes back the newest keystroke, and the sound that came after it. Returns the cursor's position.
fn Recorder.undo_keystroke(edit self) -> Size {
  require not @keystrokes.is_empty()
  claim @history() == (old @history())[..old @keystrokes.end() - 1]
  claim @keystrokes.start() == old @keystrokes.start()
  claim result == (old @history())[old @keystrokes.end() - 1].cursor_before()

  newest = @keystrokes.get(@keystrokes.end() - 1)
  @cut_sound(newest.instant)

  // Reversing it leaves the text that the keystrokes before it made.
  proof keystrokes.backward_restores(newest, replayed(@history()[..@history().size - 1]))
  @text.apply(newest.backward())
  @keystrokes.drop_newest()
  newest.cursor_before()
}

fn Recorder.cut_sound(edit self, instant: Size) {
  require @sound.start <= instant <= @now()
  proved require every keystroke in @history() { keystroke.instant <= instant }

  @sound.drop_from(instant)
  @heard = proof_only(@heard[..instant])
  @texts = proof_only(@texts[..instant])
}

// Writes all that's still held.
pub fn Recorder.finish<E>(edit self, write: fn(Piece) fails E) {
  claim if succeeds { @sound.is_empty() and @keystrokes.is_empty() }
  claim @kept() == old @kept() and @text.chars() == old @text.chars()

  // All that wasn't taken back has been written.
  claim if succeeds { @written == @kept() }

  while not @keystrokes.is_empty() { @drain_keystroke(write) }
  @drain_sound(@now(), write)
}

fn Recorder.drain_before<E>(edit self, instant: Int, write: fn(Piece) fails E) {
  require instant <= @now()
  claim if succeeds { @sound.start == max(old @sound.start, instant) }
  claim @keystrokes.start() >= old @keystrokes.start()
  claim every number in old @keystrokes.start()..@keystrokes.start() {
    @history()[number].instant < instant
  }

  claim @history() == old @history() and @now() == old @now()
  claim @sound.capacity() == old @sound.capacity()

  while not @keystrokes.is_empty() and @keystrokes.instant(@keystrokes.start()) < instant {
    @drain_keystroke(write)
  }

  @drain_sound(instant, write)
}

// Writes the oldest keystroke, after the sound that came before it.
fn Recorder.drain_keystroke<E>(edit self, write: fn(Piece) fails E) {
  require not @keystrokes.is_empty()
  claim if succeeds { @sound.start == @history()[old @keystrokes.start()].instant }
  claim @keystrokes.start() == old @keystrokes.start() + if succeeds { 1 } else { 0 }
  claim @history() == old @history() and @now() == old @now()
  claim @sound.capacity() == old @sound.capacity()

  oldest = @keystrokes.get(@keystrokes.start())
  @drain_sound(oldest.instant, write)
  hand_over(:change(oldest.forward()), write, edit @written)
  @keystrokes.drop_oldest()
}

fn Recorder.drain_sound<E>(edit self, until: Int, write: fn(Piece) fails E) {
  require until <= @now()
  proved require every number in @keystrokes.start()..@history().size {
    until <= @history()[number].instant
  }

  claim if succeeds { @sound.start == max(old @sound.start, until) }
  claim @now() == old @now() and @sound.capacity() == old @sound.capacity()

  while @sound.start < until {
    run = @sound.run(@sound.start, until)
    hand_over(:sound(run), write, edit @written)
    @sound.drop_before(@sound.start + run.size)
  }
}

// `Recording` proves that `written` agrees with what the lesson's writer really got.
fn hand_over<E>(piece: Piece, write: fn(Piece) fails E, edit written: ProofOnly<Timeline>) {
  write(piece)
  written = proof_only(written.followed_by(piece))
}

// Applies a session's events to the recorder and the editor, and saves the lesson at the end.
must only panic explicitly

import io
import ./difference { Difference }
import ./document { BadEdit, Edit }
import ./editor { BadAnswer, Editor, Show }
import ./lesson
import ./lesson_folder { Files }
import ./lesson_time { timestamp }
import ./messages
import ./own_file { OwnFile }
import ./pauses { PauseRule }
import ./pcm { Rate }
import ./recorder { Capacity, Recorder, Room }
import ./screen { Screen }
import ./session { Event }
import ./timeline

pub const held_time = 1m

pub type Recording {
  rate: Rate,
  recorder: Recorder,
  editor: Editor,
  writer: lesson.Writer,
  files: read Files,
  cut_count: Size = 0,
  samples_removed: Size = 0,
  cuts_failure: io.Error? = none,
}
  // It holds a minute, with the room for typing that README.md promises, however long it runs.
  claim @recorder.room()
    == Room { samples: 60 * @rate, keystrokes: 65_536, text: 1_048_576, letters: 2_097_152 }

  // The lesson's writer has been given exactly what has drained.
  claim @writer.added == @recorder.written

  claim every method {
    @recorder.rule == old @recorder.rule and @editor.is_connected == old @editor.is_connected
  }

pub fn Recording.start(files: Files, rate: Rate, rule: PauseRule, has_editor: Bool) -> Recording {
  claim if succeeds {
    result.recorder.kept() == timeline.empty() and result.recorder.rule == rule
  }

  claim if succeeds {
    result.is_in_step(screen.blank()) and result.editor.is_connected == has_editor
  }

  Recording {
    rate,
    recorder: Recorder.new(Capacity { samples: pcm.samples_in(held_time, rate) }, rule),
    editor: Editor.new(has_editor),
    writer: lesson.Writer.start(files.lesson, rate),
    files,
  }
}

// Whether a cut couldn't be added to cuts.csv. `finish` still saves the lesson, and says why.
pub fn Recording.has_unlisted_cut(self) -> Bool { @cuts_failure is not none }

// Returns what the editor has to be told. The caller sends it, since that may wait forever.
pub fn Recording.handle(edit self, event: Event) -> Show? fails BadEdit | BadAnswer | io.Error {
  // A sound, or an edit that isn't stale, is added to the lesson's end, and nothing else changes.
  claim if succeeds and event is :sound(samples) {
    @recorder.kept() == (old @recorder.kept()).followed_by(:sound(samples))
  }

  claim if succeeds and event is :change(change) and not old @editor.is_behind() {
    @recorder.kept() == (old @recorder.kept()).followed_by(:change(change))
  }

  // A whole text becomes the lesson's text, by edits that are added to its end.
  claim if succeeds and event is :text(chars) and not old @editor.is_behind() {
    @recorder.text.chars() == chars and @recorder.kept().only_adds_edits_to(old @recorder.kept())
  }

  // A stale edit never reaches the lesson, or takes any room.
  claim if event is :change(_) | :text(_) and old @editor.is_behind() {
    identical(@recorder, old @recorder)
  }

  // Nothing that the editor answers, or fails to answer, disturbs what's held.
  claim if event is :shown(_) or fails BadAnswer(_) { identical(@recorder, old @recorder) }
  claim if fails BadAnswer(_) { event is :shown(_) or old @editor.is_behind() }

  // With `--editor`, an editor that obeys and answers stays in step, however late it is.
  claim every seen: Screen {
    if succeeds and @editor.is_connected and (old self).is_in_step(seen) {
      @is_in_step(seen.after(event, result))
    }
  }

  // It's told just when edits are reversed, and is behind from then until it answers that show.
  claim if succeeds {
    is_reversed = @recorder.kept().edits.size < (old @recorder.kept()).edits.size
    (result is not none) == (@editor.is_connected and is_reversed)
  }

  claim if succeeds and result is some(show) { show.number == @editor.shows }
  claim if succeeds {
    @editor.shows == old @editor.shows + if result is none { 0 } else { 1 }
  }

  claim @editor.answered
    == if succeeds and event is :shown(number) { number } else { old @editor.answered }
  claim if event is :shown(number) { succeeds == (old @editor.answered < number <= @editor.shows) }

  // Nothing leaves a retake's reach except by these two, which only drain to make room.
  claim never uses recorder.hand_over except [Recorder.hear, Recorder.change_text]

  // An edit is only refused if it doesn't fit the text, and then nothing is lost.
  claim if fails BadEdit(_) {
    identical(@recorder, old @recorder) and match event {
      :change(change) => not document.is_allowed(old @recorder.text.chars(), change, 1_048_576)
      :text(chars) => chars.size > 1_048_576
      else => false
    }
  }

  claim if event is :retake { is_retaken(old @recorder, @recorder) }

  match event {
    :sound(samples) => @recorder.hear(samples, piece => {
      invariant @writer.added == @recorder.written

      @writer.add(piece)
    })
    :change(_) | :text(_) if @editor.is_behind() => @editor.drop_edit(@elapsed(), @rate)
    :change(change) => @change_text(change)
    :text(chars) => @replace_text(chars)
    :retake => return @retake()
    :shown(number) => {
      @editor.answer(number)
      if not @editor.is_behind() { @report_dropped() }
    }
  }

  none
}

fn Recording.change_text(edit self, change: Edit) {
  claim if succeeds {
    @recorder.kept() == (old @recorder.kept()).followed_by(:change(change))
  }

  claim if succeeds {
    @recorder.text.chars() == document.edited(old @recorder.text.chars(), change)
  }

  claim if fails BadEdit(_) {
    not document.is_allowed(old @recorder.text.chars(), change, 1_048_576)
      and identical(@recorder, old @recorder)
  }

  if @recorder.text.refusal(change) is some(reason) { fail reason }
  @recorder.change_text(change, piece => {
    invariant @writer.added == @recorder.written

    @writer.add(piece)
  })
}

fn Recording.replace_text(edit self, chars: [Char]) {
  claim if succeeds { @recorder.text.chars() == chars }
  claim if succeeds { @recorder.kept().only_adds_edits_to(old @recorder.kept()) }
  claim if fails BadEdit(_) {
    chars.size > 1_048_576 and identical(@recorder, old @recorder)
  }

  // Leaving this to the insert would be too late, since the delete would have been made.
  if chars.size > @recorder.text.capacity() { fail BadEdit.text_too_long }

  current = @recorder.text.excerpt(0, @recorder.text.size())
  Difference { at, erased, typed } = difference.between(current, chars)
  if erased > 0 { @change_text(:delete(at, erased)) }
  if not typed.is_empty() { @change_text(:insert(at, typed)) }
}

// Whether the editor has exactly the lesson's text, or will have when it obeys the latest show.
spec fn Recording.is_in_step(self, seen: Screen) -> Bool {
  seen.shows.size == @editor.shows
    and if @editor.answered == seen.shows.size {
      seen.text == @recorder.text.chars()
    } else {
      seen.shows.last() is some(latest) and latest == @recorder.text.chars()
    }
}

// Whether the lesson was cut and trimmed at the latest qualifying pause, or left alone if none was
// held.
spec fn is_retaken(before: Recorder, after: Recorder) -> Bool {
  if after.now() == before.now() {
    identical(after, before)
      and every instant in 0..before.now() { not before.has_pause_at(instant) }
  } else {
    after.kept().is_cut_from(before.kept(), after.now()) and any end in 0..before.now() {
      before.has_latest_pause_at(end) and before.trims_to(end, after.now())
    }
  }
}

fn Recording.retake(edit self) -> Show? {
  claim is_retaken(old @recorder, @recorder)
  claim @editor.shows == old @editor.shows + if result is none { 0 } else { 1 }
  claim @editor.answered == old @editor.answered
  claim (result is not none)
    == (@editor.is_connected and @recorder.kept().edits.size < (old @recorder.kept()).edits.size)
  claim if result is some(show) {
    show.number == @editor.shows and show.text.char_list() == @recorder.text.chars()
  }

  claim if result is none and @editor.is_connected {
    @recorder.text.chars() == old @recorder.text.chars()
  }

  session_time = timestamp(@elapsed(), @rate)
  cut = @recorder.retake() else {
    messages.tell(messages.refused(session_time))
    return none
  }

  @cut_count += 1
  @samples_removed += cut.samples
  cut_time = timestamp(cut.instant, @rate)
  @files.list_cut(session_time, cut_time, cut) catch cause { @cuts_failure = cause }
  messages.tell(messages.took_back(session_time, cut_time, cut, @rate))
  if not @editor.is_connected { return none }
  cursor = try cut.cursor
  @editor.show(@recorder.text.text(), cursor, @elapsed())
}

// This is due when the editor catches up, and when the session ends.
pub fn Recording.report_dropped(edit self) {
  count = @editor.take_dropped()
  if count > 0 {
    messages.tell(messages.dropped(timestamp(@elapsed(), @rate), count))
  }
}

// How many samples have arrived, counting those that were taken back.
fn Recording.elapsed(self) -> Size {
  Size.of(@recorder.now() + @samples_removed) else panic("a session is under 5,000 years")
}

// Drains the last minute, and returns a summary. The lesson is saved first, since it matters most,
// and gets its end mark last, so that the mark vouches for all three files.
pub fn Recording.finish(edit self) -> Text {
  // The lesson's writer has got all that wasn't taken back.
  claim if succeeds { @writer.added == old @recorder.kept() }

  // Trouble with another file doesn't stop that, or stop the writer from saving it.
  claim lesson.Writer.add failed _
    or (@writer.added == old @recorder.kept() and lesson.Writer.save called)

  // Replaying its edits gives the editor's text, and that's what goes in final.txt.
  claim if succeeds {
    timeline.text_after(@writer.added.edits) == old @recorder.text.chars()
  }

  claim if succeeds {
    any io.File.add(file, bytes) returned _ {
      file.name == @files.final_text.name()
        and bytes == document.utf8_of(old @recorder.text.chars())
    }
  }

  // No end mark and no summary come until every file has had the right length since the last sync.
  claim before lesson.Writer.finish(_) { is_checked_since_last_sync(old @files) }
  claim if succeeds { is_checked_since_last_sync(old @files) }

  proof recorder.replays_to_text(@recorder)
  summary = messages.saved(@recorder.now(), @cut_count, @rate)
  @recorder.finish(piece => {
    invariant @writer.added == @recorder.written

    @writer.add(piece)
  })

  // Nothing from here on adds to the lesson.
  prove @writer.added == @recorder.written
  @writer.save()
  @files.final_text.add(@recorder.text.text())
  @files.final_text.sync()
  if @cuts_failure is some(cause) { fail cause }
  @files.cuts.sync()
  @files.check()
  @writer.finish()
  @files.check()  // The end mark's sync may have taken a while.
  summary
}

spec fn is_checked_since_last_sync(files: Files) -> Bool {
  after io.File.sync(_) returned _ {
    is_checked(files.lesson) and is_checked(files.cuts) and is_checked(files.final_text)
  }
}

spec fn is_checked(file: OwnFile) -> Bool {
  any OwnFile.check(checked) returned _ { checked.name() == file.name() }
}

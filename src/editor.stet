// The exchange that keeps the teacher's editor in step with the lesson. README.md describes it.
must only panic explicitly

import json
import ./pcm { Rate }

// How much sound may follow a show before a stale edit ends the session.
const seconds_to_answer = 5

// Tells the editor to replace all its text.
pub data Show { number: Size, cursor: Size, text: Text }

pub fn Show.line(self) -> Text { "show {@number} {@cursor} {json.quote(@text)}\n" }

pub table BadAnswer | message: Str {
  never_shown       | "no show with that number has been printed"
  out_of_order      | "that show, or a later one, has already been answered"
  overdue           | "the editor hasn't answered the latest show, after more than 5 s of sound"
}

// What the recorder knows of the editor.
pub type Editor {
  pub readonly is_connected: Bool,
  pub readonly shows: Size = 0,     // the number of the latest show
  pub readonly shown_at: Size = 0,  // how many samples had arrived by then
  pub readonly answered: Size = 0,  // the highest number that has been answered
  pub readonly dropped: Size = 0,   // how many stale edits haven't been reported yet
} where answered <= shows
  // Without `--editor`, no edit is ever stale.
  claim @is_connected or @shows == 0

pub fn Editor.new(is_connected: Bool) -> Editor { Editor { is_connected } }

// While it's behind, its edits are stale: they were made to text that's gone.
pub fn Editor.is_behind(self) -> Bool { @answered < @shows }

// `elapsed` is how many samples have arrived, counting those that were taken back.
pub fn Editor.show(edit self, take text: Text, cursor: Size, elapsed: Size) -> Show {
  require @is_connected

  @shows += 1
  @shown_at = elapsed
  Show { number: @shows, cursor, text }
}

pub fn Editor.answer(edit self, number: Size) {
  if number == 0 or number > @shows { fail BadAnswer.never_shown }
  if number <= @answered { fail BadAnswer.out_of_order }
  @answered = number
}

pub fn Editor.drop_edit(edit self, elapsed: Size, rate: Rate) {
  require @is_behind()

  if elapsed - @shown_at > seconds_to_answer * rate { fail BadAnswer.overdue }
  @dropped += 1
}

// Returns how many edits have been dropped, and starts to count again.
pub fn Editor.take_dropped(edit self) -> Size { replace(edit @dropped, 0) }

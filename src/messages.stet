// Words the messages on standard error, and gives each kind of trouble its exit code.
must only panic explicitly

import io
import system
import ./lesson_time { timestamp }
import ./pcm { Rate }
import ./recorder { Cut }

const bad_input = 1
pub const file_trouble = 2

pub fn tell(message: Str) { Log.line(system.unquoted_line(message)) }

pub fn took_back(session_time: Str, cut_time: Str, cut: Cut, rate: Rate) -> Text {
  sound = timestamp(cut.samples, rate)
  edits = cut.edits.with_noun("edit", "edits")
  "{session_time} took back {sound} and {edits}, to {cut_time}"
}

pub fn refused(session_time: Str) -> Text {
  "{session_time} retake refused: there's no earlier pause left to go back to"
}

pub fn dropped(session_time: Str, count: Size) -> Text {
  "{session_time} dropped {count.with_noun("stale edit", "stale edits")}"
}

pub fn saved(samples: Size, cut_count: Size, rate: Rate) -> Text {
  "saved {timestamp(samples, rate)} with {cut_count.with_noun("cut", "cuts")}"
}

// This and the other reports print their message, and return the exit code.
pub fn report_bad_input(problem: Str) -> u8 { report(bad_input, problem) }

pub fn report_bad_line(line: Size, problem: Str) -> u8 {
  report_bad_input("line {line}: {problem}")
}

pub fn report_file_trouble(cause: io.Error) -> u8 {
  message = if cause.reason is :changed {
    "\"{cause.path}\": something else changed it"
  } else {
    "{cause}"
  }

  report(file_trouble, message)
}

pub fn report_unsent_show(cause: io.Error) -> u8 {
  report(file_trouble, "couldn't tell the editor: {cause}")
}

fn report(exit_code: u8, message: Str) -> u8 {
  io.report(exit_code, "retake: {system.unquoted_line(message)}")
}

// Runs a session from its first line until the lesson is saved.
//
// A signal cancels `feed`, and nothing else. That stops a wait for input or for the editor, but the
// event in hand is finished, and the held minute is then saved as at the end of the input.
import io
import tasks
import ./document { BadEdit }
import ./editor { BadAnswer }
import ./lesson_folder { Files }
import ./messages
import ./pauses { PauseRule }
import ./pcm { Rate }
import ./recording { Recording }
import ./session { BadLine, Event, Session }
import ./stopping

pub data Setup { rate: Rate, rule: PauseRule, has_editor: Bool }

// What ends a session early, other than trouble with its input.
type Halt =
  | canceled               // a signal has come, a sync has failed, or lesson.rec has been changed
  | unlisted_cut           // a cut was made, but couldn't be added to cuts.csv
  | unsent_show(io.Error)  // a cut was made, but the editor couldn't be told
  | unwritable(io.Error)   // the lesson couldn't be written

// Returns the exit code. Without an `input`, it reads standard input.
pub fn record(folder: Path, input: Path?, setup: Setup) -> u8 {
  session = Session.new(io.reader_or_stdin(input), setup.rate, needs_line_ends: setup.has_editor)
  stopping.with_signals_caught(session, (edit events) => {
    // This is reported here and not by main, so that a further signal can't lose the message.
    record_and_save(edit events, folder, setup) catch cause { messages.report_file_trouble(cause) }
  })
}

fn record_and_save(edit events: Session, folder: Path, setup: Setup) -> u8 {
  // However the session ends, the held minute is saved, unless the lesson can't be written.
  claim after feed returned _ { Recording.finish called }

  files = Files.create(folder)
  var running = Recording.start(files, setup.rate, setup.rule, setup.has_editor)
  exit_code = stopping.cancel_at_signal(() => {
    tasks.cancel_when(() => feed(edit events, edit running), () => files.sync_and_watch())
  })

  messages.tell(running.finish())
  exit_code
}

// Returns the exit code. Trouble with the session ends it, but what came before can still be saved,
// so this only fails if the lesson can't be written.
fn feed(edit events: Session, edit running: Recording) -> u8 {
  claim if fails { Recording.handle failed io.Error(_) }

  events.each_event(event => pass_on(event, edit running)) catch e {
    running.report_dropped()
    mistake = match e {
      BadLine(problem) => problem.message
      BadEdit(problem) => problem.message
      BadAnswer(problem) => problem.message
      io.Error(_) if tasks.is_canceled() => return 0
      io.Error(cause) => return messages.report_file_trouble(cause)
      Halt(:canceled) => return 0
      Halt(:unlisted_cut) => return messages.file_trouble  // `Recording.finish` says why.
      Halt(:unsent_show(cause)) => return messages.report_unsent_show(cause)
      Halt(:unwritable(cause)) => fail cause
    }

    return messages.report_bad_line(events.line, mistake)
  }

  running.report_dropped()
  0
}

// This is inline for speed. With a frame of its own, each event outgrew the task's piece of stack.
inline fn pass_on(event: Event, edit running: Recording) {
  if should_stop() { fail Halt.canceled }

  // A write to the lesson mustn't be canceled, or the held minute couldn't be saved after it.
  reply = tasks.uncanceled(forever, () => running.handle(event)) catch io.Error(cause) {
    fail Halt.unwritable(cause)
  }

  // While this waits for the editor to read, the syncs go on, and a signal can cancel it.
  if reply is some(show) {
    io.write_stdout(show.line()) catch cause {
      fail if tasks.is_canceled() { Halt.canceled } else { Halt.unsent_show(cause) }
    }
  }

  if running.has_unlisted_cut() { fail Halt.unlisted_cut }
}

// This also gives the task that syncs its turn.
fn should_stop() -> Bool { not tasks.yield_now() }

// The command line, and the exit codes.
import cli
import io
import sockets
import tasks
import ./document { BadEdit }
import ./editor { BadAnswer, Show }
import ./lesson { BadLesson }
import ./lesson_folder { Files }
import ./lesson_time { LessonTime }
import ./messages
import ./own_file { OwnFile }
import ./pauses { Level, PauseRule }
import ./pcm { Rate }
import ./playback { Unplayable }
import ./recording { Recording }
import ./session { BadLine, Event, Session }
import ./stopping

// Files are only created and added to. Nothing is overwritten, shortened, renamed or removed.
claim never uses files except [
  files.read,
  io.make_folders,
  io.create_new,
  io.File.add,
  io.File.sync,
  io.sync_parent,
]

// Every byte that's written is counted, so that a file's length shows whether it has been changed.
claim never uses io.File.add except [OwnFile.add]

// A signal is looked for before each event, so no backlog of them can use up the time to save.
claim before Recording.handle(_, _) inside pass_on { should_stop returned false }

// No message can hold up that save either. A write to `Stderr` waits for its reader forever, but a
// line of the log gives up soon after a signal.
claim never uses Stderr

// Nothing waits for a signal in the way that lets a second Ctrl-C kill the program.
claim never uses sockets.until_signal

// Records a coding lesson, and lets you take back a stumble before it reaches the file.
type Command =
  | record(folder: cli.File, session: cli.File?, Record)  // record a session into a new folder
  | text(lesson: cli.File, Replay)  // replay a lesson's edits, and print the text
  | wav(lesson: cli.File)  // print a lesson's sound as a WAV file

data Record {
  rate: Rate = 48_000,              // samples a second
  pause: PauseLength = 300ms,       // the shortest quiet that counts as a pause
  quiet_level: Level = 1000,        // the loudest sample that counts as quiet
  min_speech: UnderAMinute = 20ms,  // how much loud sound has to follow a pause
  trim: UnderAMinute = 0s,          // move each cut up to this much earlier, into the pause
  editor: Bool,                     // keep an editor in step, by printing the text after a retake
}

data Replay {
  at: LessonTime?,  // stop at this time in the lesson, such as 61500ms or 1:01.500
}

type PauseLength = Duration where 0s < it < recording.held_time, "must be between 0s and 1m"

type UnderAMinute = Duration
  where 0s <= it < recording.held_time, "must be at least 0s and under 1m"

Command is cli.Cli
Record is cli.Cli
Replay is cli.Cli { at as "--at TIME" }

fn record(folder: Path, input: Path?, options: Record) -> u8 {
  session = Session.new(io.reader_or_stdin(input), options.rate, needs_line_ends: options.editor)
  stopping.at_signal(session, (edit events) => {
    record_events(edit events, folder, options) catch cause { messages.report_file_trouble(cause) }
  })
}

// A signal stops the reading, but never a write to a file, so the last minute is still saved.
fn record_events(edit events: Session, folder: Path, options: Record) -> u8 {
  // However the session ends, the held minute is saved, unless the lesson can't be written.
  claim after feed returned _ { Recording.finish called }

  rule = PauseRule {
    length: pcm.samples_in(options.pause, options.rate),
    quiet_level: options.quiet_level,
    min_speech: pcm.samples_in(options.min_speech, options.rate),
    trim: pcm.samples_in(options.trim, options.rate),
  }

  files = tasks.uncanceled(forever, () => Files.create(folder))
  var running =
    tasks.uncanceled(forever, () => Recording.start(files, options.rate, rule, options.editor))
  exit_code = tasks.cancel_when(() => feed(edit events, edit running), () => files.sync_and_watch())
  tasks.uncanceled(forever, () => messages.tell(running.finish()))
  exit_code
}

// A failure to write the lesson, as opposed to one to read the session.
type Unwritable { cause: io.Error }

// A signal has come, a sync has failed, or the lesson's file has been changed.
type Stopped {}

// A cut was made, but couldn't be added to cuts.csv.
type UnlistedCut {}

// A cut was made, but the editor couldn't be told.
type UnsentShow { cause: io.Error }

// Returns the exit code. Trouble with the session ends it, but what came before can still be saved,
// so this only fails if the lesson can't be written.
fn feed(edit events: Session, edit running: Recording) -> u8 {
  claim if fails { Recording.handle failed io.Error(_) }

  events.each_event(event => pass_on(event, edit running)) catch e {
    running.report_dropped()
    return match e {
      BadLine(problem) => messages.report_bad_input("line {events.line}: {problem.message}")
      BadEdit(problem) => messages.report_bad_input("line {events.line}: {problem.message}")
      BadAnswer(problem) => messages.report_bad_input("line {events.line}: {problem.message}")
      io.Error(cause) => if tasks.is_canceled() { 0 } else { messages.report_file_trouble(cause) }
      Stopped(_) => 0
      UnlistedCut(_) => messages.file_trouble
      UnsentShow(failure) => messages.report_unsent_show(failure.cause)
      Unwritable(failure) => fail failure.cause
    }
  }

  running.report_dropped()
  0
}

fn pass_on(event: Event, edit running: Recording) {
  if should_stop() { fail Stopped {} }
  reply = tasks.uncanceled(forever, () => running.handle(event)) catch io.Error(cause) {
    fail Unwritable { cause }
  }

  if reply is some(show) { send(show) }
  if running.has_unlisted_cut() { fail UnlistedCut {} }
}

// While this waits for the editor to read, the syncs go on, and a signal can cancel it.
fn send(show: Show) {
  io.write_stdout(show.line()) catch cause {
    if tasks.is_canceled() { fail Stopped {} }
    fail UnsentShow { cause }
  }
}

// This also gives the task that syncs its turn.
fn should_stop() -> Bool { not tasks.yield_now() }

fn run(command: Command) -> u8 {
  match command {
    :record(folder, input, options) => return record(folder.path(), input?.path(), options)
    :text(file, options) =>
      playback.write_text(io.open(file.path()), options.at?.since_start, io.write_stdout)
    :wav(file) => playback.write_wav(io.open(file.path()), io.write_stdout)
  }

  0
}

fn main() -> u8 {
  command = cli.read<Command>("retake") catch e { return cli.report(e) }
  run(command) catch e {
    match e {
      BadLesson(fault) => messages.report_bad_input("{fault}")
      Unplayable(problem) => messages.report_bad_input(problem.message)
      io.Error(cause) => messages.report_file_trouble(cause)
    }
  }
}

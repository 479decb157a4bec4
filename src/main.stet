// The command line, and the claims that cover the whole program.
import cli
import io
import sockets
import ./lesson { BadLesson }
import ./lesson_time { LessonTime }
import ./messages
import ./own_file { OwnFile }
import ./pauses { Level, PauseRule }
import ./pcm { Rate }
import ./playback { Unplayable }
import ./recording { Recording }
import ./runner { Setup }

// Files are only created and added to. Nothing is overwritten, shortened, renamed or removed.
claim never uses files except [
  files.read,
  io.make_folders,
  io.create_new,
  io.File.add,
  io.File.sync,
  io.sync_parent,
]

// Every byte that's written is counted, so that a file's length shows whether it has been changed.
claim never uses io.File.add except [OwnFile.add]

// A signal is looked for before each event, so no backlog of them can use up the time to save.
claim before Recording.handle(_, _) inside runner.pass_on { runner.should_stop returned false }

// No message can hold up that save either. A write to `Stderr` waits for its reader forever, but a
// line of the log gives up soon after a signal.
claim never uses Stderr

// Nothing waits for a signal in the way that lets a second Ctrl-C kill the program.
claim never uses sockets.until_signal

// Records a coding lesson, and lets you take back a stumble before it reaches the file.
type Command =
  | record(folder: cli.File, session: cli.File?, Record)  // record a session into a new folder
  | text(lesson: cli.File, Replay)  // replay a lesson's edits, and print the text
  | wav(lesson: cli.File)  // print a lesson's sound as a WAV file

data Record {
  rate: Rate = 48_000,              // samples a second
  pause: PauseLength = 300ms,       // the shortest quiet that counts as a pause
  quiet_level: Level = 1000,        // the loudest sample that counts as quiet
  min_speech: UnderAMinute = 20ms,  // how much loud sound has to follow a pause
  trim: UnderAMinute = 0s,          // move each cut up to this much earlier, into the pause
  editor: Bool,                     // keep an editor in step, by printing the text after a retake
}

data Replay {
  at: LessonTime?,  // stop at this time in the lesson, such as 61500ms or 1:01.500
}

type PauseLength = Duration where 0s < it < recording.held_time, "must be between 0s and 1m"

type UnderAMinute = Duration
  where 0s <= it < recording.held_time, "must be at least 0s and under 1m"

Command is cli.Cli
Record is cli.Cli
Replay is cli.Cli { at as "--at TIME" }

fn Record.setup(self) -> Setup {
  rule = PauseRule {
    length: pcm.samples_in(@pause, @rate),
    quiet_level: @quiet_level,
    min_speech: pcm.samples_in(@min_speech, @rate),
    trim: pcm.samples_in(@trim, @rate),
  }

  Setup { rate: @rate, rule, has_editor: @editor }
}

fn run(command: Command) -> u8 {
  match command {
    :record(folder, input, options) =>
      return runner.record(folder.path(), input?.path(), options.setup())
    :text(file, options) =>
      playback.write_text(io.open(file.path()), options.at?.since_start, io.write_stdout)
    :wav(file) => playback.write_wav(io.open(file.path()), io.write_stdout)
  }

  0
}

fn main() -> u8 {
  command = cli.read<Command>("retake") catch e { return cli.report(e) }
  run(command) catch e {
    match e {
      BadLesson(fault) => messages.report_bad_input("{fault}")
      Unplayable(problem) => messages.report_bad_input(problem.message)
      io.Error(cause) => messages.report_file_trouble(cause)
    }
  }
}

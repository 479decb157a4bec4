// One run of the recorder: feeds it a session, and keeps the three files of the lesson's folder.
import io
import ./document { BadEdit }
import ./lesson
import ./pauses { PauseRule }
import ./pcm { Rate }
import ./recorder { Capacity, Cut, Recorder, Room }
import ./session { Event }

pub const held_time = 1m

const cuts_header = "session_time,lesson_time,lesson_sample,samples_removed,edits_reversed\n"

pub type Recording {
  rate: Rate,
  rule: PauseRule,
  recorder: Recorder,
  lesson: lesson.Writer,
  cuts: io.File,
  final_text: io.File,
  cut_count: Size = 0,
  samples_removed: Size = 0,
}
  // It holds a minute, with the room for typing that NOTES.md promises, however long it runs.
  claim @recorder.room()
    == Room { samples: 60 * @rate, keystrokes: 65_536, text: 1_048_576, letters: 2_097_152 }

  // The lesson's writer has been given exactly what has drained.
  claim @lesson.added == @recorder.written

// Creates all the files now, so that a problem with one doesn't wait until the lesson is over.
pub fn Recording.start(folder: Path, rate: Rate, rule: PauseRule) -> Recording {
  io.make_folders(folder)
  if not io.list_names(folder).is_empty() { fail io.error(folder, :not_empty) }

  lesson_path: Path = "{folder}/lesson.rec"
  recording = Recording {
    rate,
    rule,
    recorder: Recorder.new(Capacity { samples: pcm.samples_in(held_time, rate) }),
    lesson: lesson.Writer.create(lesson_path, rate),
    cuts: io.create_new("{folder}/cuts.csv", replacing: none),
    final_text: io.create_new("{folder}/final.txt", replacing: none),
  }

  recording.cuts.add(cuts_header)
  io.sync_parent(lesson_path)
  recording
}

pub fn Recording.handle(edit self, event: Event) fails BadEdit | io.Error {
  match event {
    :sound(samples) => @recorder.hear(samples, piece => {
      invariant @lesson.added == @recorder.written

      @lesson.add(piece)
    })
    :change(change) => {
      if @recorder.text.refusal(change) is some(reason) { fail reason }
      @recorder.change_text(change, piece => {
        invariant @lesson.added == @recorder.written

        @lesson.add(piece)
      })
    }
    :retake => @retake()
  }
}

fn Recording.retake(edit self) {
  session_time = @timestamp(@recorder.now() + @samples_removed)
  cut = @recorder.retake(@rule) else {
    io.print_error("{session_time} retake refused: there's no earlier pause left to go back to")
    return
  }

  @cut_count += 1
  @samples_removed += cut.samples
  @cuts.add("{session_time},{@timestamp(cut.instant)},{cut.instant},{cut.samples},{cut.edits}\n")
  io.print_error("{session_time} {@describe(cut)}")
}

fn Recording.describe(self, cut: Cut) -> Text {
  edits = cut.edits.with_noun("edit", "edits")
  "took back {@timestamp(cut.samples)} and {edits}, to {@timestamp(cut.instant)}"
}

// Drains the last minute, and returns a summary. The lesson is saved first, since it matters most,
// and gets its end mark last, so that the mark vouches for all three files.
pub fn Recording.finish(edit self) -> Text {
  summary = "saved {@timestamp(@recorder.now())} with {@cut_count.with_noun("cut", "cuts")}"
  @recorder.finish(piece => {
    invariant @lesson.added == @recorder.written

    @lesson.add(piece)
  })

  @lesson.save()
  @final_text.add(@recorder.text.text())
  @final_text.sync()
  @cuts.sync()
  @lesson.finish()
  summary
}

// Writes a number of samples as minutes and seconds, rounded down to the millisecond.
fn Recording.timestamp(self, samples: Size) -> Text {
  seconds = samples / @rate
  "{seconds / 60}:{(seconds % 60).zero_pad(2)}.{(samples % @rate * 1000 / @rate).zero_pad(3)}"
}

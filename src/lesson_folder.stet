// Creates the three files of a lesson's folder, and syncs and watches them during the session.
must only panic explicitly

import io
import tasks
import ./own_file { OwnFile }
import ./recorder { Cut }

// A write is on the disk within a second, as long as the syncs take less than the other half.
const sync_interval = 500ms

const cuts_header = "session_time,lesson_time,lesson_sample,samples_removed,edits_reversed\n"

// A recording borrows these, so that another task can sync them meanwhile.
pub type Files {
  pub readonly lesson: OwnFile,
  pub readonly cuts: OwnFile,
  pub readonly final_text: OwnFile,
}

// Creates all the files now, so that a problem with one doesn't wait until the lesson is over.
pub fn Files.create(folder: Path) -> Files {
  io.make_folders(folder)
  if not io.list_names(folder).is_empty() { fail io.error(folder, :not_empty) }

  lesson_path: Path = "{folder}/lesson.rec"
  files = Files {
    lesson: OwnFile.create(lesson_path),
    cuts: OwnFile.create("{folder}/cuts.csv"),
    final_text: OwnFile.create("{folder}/final.txt"),
  }

  io.sync_parent(lesson_path)
  files.cuts.add(cuts_header)
  files
}

pub fn Files.list_cut(self, session_time: Str, cut_time: Str, cut: Cut) {
  @cuts.add("{session_time},{cut_time},{cut.instant},{cut.samples},{cut.edits}\n")
}

// Fails if any of the files is longer or shorter than what has been written to it.
pub fn Files.check(self) {
  @lesson.check()
  @cuts.check()
  @final_text.check()
}

// Syncs by the clock, since the next write may be a long time coming, and watches lesson.rec for a
// change. Returns once it's canceled, a sync fails or it finds a change.
//
// It needn't say which. After a failed sync or a change, a file fails every later sync or check, so
// `Recording.finish` meets the same failure and reports it.
pub fn Files.sync_and_watch(self) {
  while tasks.sleep(sync_interval) is :woke {
    // Only a change interrupts a sync, so that a slow disk can't put off the news.
    tasks.uncanceled(
      forever,
      () => tasks.cancel_when(() => @sync(), () => @watch_lesson()),
    ) catch _ {
      return
    }
  }
}

fn Files.sync(self) {
  @lesson.sync()
  @cuts.sync()
}

// Returns once it's canceled, or finds that the lesson's file has been changed. If it can't tell,
// it looks again.
fn Files.watch_lesson(self) {
  loop {
    @lesson.check() catch cause {
      if cause.reason is :changed { return }
    }

    if tasks.sleep(sync_interval) is not :woke { return }
  }
}

// Files that something else makes longer or shorter while they're being recorded.
import server/scenarios {
  read_file, read_file_bytes, run_command, set_disk_fault, start_command, wait,
}
import ../main {
  lesson_in, record_into, stumble, with_tool, without_end_mark, Burst, Bursts, LessonFile,
}

type Growth = Int where -100 <= it <= 100 and it != 0

// Changes a file in place, as a shell's `>` or `truncate` does.
fn overwrite(path: Str, contents: [u8]) {
  scenarios.main_host().edit_disk((edit disk) => disk.files[path] = contents.list())
}

// Returns what the file then holds. One that's empty can only grow.
fn resize(path: Str, growth: Growth) -> List<u8> {
  var contents = read_file_bytes(path) else []
  if growth > 0 or contents.is_empty() {
    contents.grow_by(growth.abs(), '?')
  } else {
    contents.truncate(max(contents.size + growth, 0))
  }

  overwrite(path, contents)
  contents
}

fn changed_message(path: Str) -> Text { "retake: \"{path}\": something else changed it\n" }

fn lines_of(bursts: [Burst]) -> Text { bursts.map(burst => burst.lines).join("") }

test "if final.txt was written in mid-lesson, that's reported and the minute is saved"
    with scenarios {
  with_tool(() => {
    process = start_command("record aula --rate 1000")
    process.type_text("insert 0 \"ola\"\nspeech 71s\n")
    wait(1s)
    overwrite("aula/final.txt", "ola")
    process.type_text("insert 0 \"x\"\nspeech 1s\n")
    process.close_input()
    expect process.wait_for_exit(1m) == 2 and process.stderr() == changed_message("aula/final.txt")
    expect read_file("aula/final.txt") == "ola"
    replayed = run_command("text aula/lesson.rec")
    expect replayed.exit_code == 1 and replayed.stdout == "xola"
  })
}

test "if lesson.rec is cut short, the session ends within a second, with no more input"
    with scenarios {
  with_tool(() => {
    process = start_command("record aula")
    process.type_text("speech 72s\n")
    wait(1s)
    overwrite("aula/lesson.rec", lesson_in("aula")[..1000])
    expect process.wait_for_exit(1s) == 2 and process.stderr() == changed_message("aula/lesson.rec")
    expect lesson_in("aula").size == 1000
  })
}

test "whichever file's length is changed, and whenever, it's named and left alone" (
  before: Bursts,
  file: LessonFile,
  growth: Growth,
  after: Bursts,
) with scenarios {
  with_tool(() => {
    process = start_command("record out --rate 1000")
    process.type_text(lines_of(before))
    wait(250ms)
    path = file.path_in("out")
    contents = resize(path, growth)
    process.type_text(lines_of(after))
    if file is not :lesson { process.close_input() }
    expect process.wait_for_exit(1s) == 2
    expect process.stderr().ends_with(changed_message(path))
    expect not process.stderr().contains("saved") and read_file_bytes(path) == contents
    if file is :lesson { return }

    // A cut that can't be listed ends the session. All up to there is saved, but for the end mark.
    first_cut = after.find_where(burst => file is :cuts and burst is :short_cut | :long_cut)
    reached = after.first_items(first_cut.map(index => index + 1) else after.size)
    input = lines_of(before) + lines_of(reached)
    expect run_command("record whole --rate 1000", input: input).exit_code == 0
    expect lesson_in("out") == without_end_mark(lesson_in("whole"))
  })
}

test "a change during any sync of the save is noticed too" with scenarios {
  with_tool(() => {
    expect record_into("whole", stumble).exit_code == 0
    process = start_command("record out --rate 100")
    process.type_text(stumble)
    wait(100ms)
    set_disk_fault(:slow(1s))
    process.close_input()
    syncs_done = each(0..4)
    wait(1s * syncs_done + 500ms)
    file = each(LessonFile.all)
    path = file.path_in("out")
    contents = resize(path, each(-1, 1))
    expect process.wait_for_exit(1m) == 2 and not process.stderr().contains("saved")
    expect process.stderr().ends_with(changed_message(path))
    expect read_file_bytes(path) == contents

    // The last sync is that of the end mark, which can't be taken back.
    if file is not :lesson and syncs_done < 3 {
      expect lesson_in("out") == without_end_mark(lesson_in("whole"))
    }
  })
}

// Runs the real main on a simulated machine. This has the helpers that scenes share, and the
// examples in README.md. The other scenes are in scenes/, which has a file for each topic.
import tasks
import server/scenarios { read_file_bytes, run_command, write_file, CommandResult }

// A session with one retake. `with_tool` also puts it in a file named stumble.
pub const stumble = """
  speech 2s
  insert 0 "def função():\\n"
  silence 500ms
  speech 1s
  insert 14 "    pirnt"
  delete 4 6
  silence 1s
  retake
  speech 1s
  insert 14 "    print(1)\\n"
  """

// A session that ends with its first show.
pub const slip = "insert 0 \"olá\"\nspeech 1s\ninsert 3 \"!\"\nretake\n"

pub const cuts_header = "session_time,lesson_time,lesson_sample,samples_removed,edits_reversed\n"

const end_mark_size = 9

// What arrives in a quarter of a second.
pub table Burst | lines: Str {
  nothing       | ""
  word          | "speech 250ms\n"
  whole_block   | "speech 33s\n"
  keystroke     | "insert 0 \"a\"\n"
  short_cut     | "silence 1s\nspeech 20ms\nretake\n"
  long_cut      | "silence 1s\nspeech 50s\nretake\n"
}

pub type Bursts = List<Burst> where it.size <= 12

pub table LessonFile | file_name: Str {
  lesson             | "lesson.rec"
  cuts               | "cuts.csv"
  final_text         | "final.txt"
}

pub fn LessonFile.path_in(self, folder: Str) -> Text { "{folder}/{@file_name}" }

pub fn with_tool(scene: fn()) {
  scenarios.run(main, autostart: false, files: [("stumble", stumble)], scene)
}

type HungEditor {}

HungEditor is Stdout {
  fn write(self, _data: [u8]) { panic("a print would block the syncs") }
  fn flush(self) -> Stdout.flush { :done }

  // It has taken one byte, so a write that's canceled still waits a while for it to take the rest.
  fn write_unbuffered(self, _data: [u8], more_ms: Int) -> Stdout.write_unbuffered {
    _ = tasks.sleep(forever)
    _ = tasks.uncanceled(forever, () => tasks.sleep(Duration.from_ms(more_ms)))
    :torn(1)
  }
}

fn main_with_hung_editor() -> u8 {
  with Stdout = HungEditor {} { main() }
}

pub fn with_hung_editor(scene: fn()) {
  scenarios.run(main_with_hung_editor, autostart: false, scene)
}

pub fn record_into(folder: Str, input: Str) -> CommandResult {
  run_command("record {folder} --rate 100", input: input)
}

pub fn files_in(folder: Str) -> List<List<u8>?> {
  LessonFile.all.map(file => read_file_bytes(file.path_in(folder)))
}

pub fn lesson_in(folder: Str) -> List<u8> { read_file_bytes("{folder}/lesson.rec") else [] }

pub fn without_end_mark(whole: [u8]) -> [u8] { whole[..whole.size - end_mark_size] }

const readme: [u8] = embed "../README.md"
const demo: [u8] = embed "../demo/aula.txt"
const editor_demo: [u8] = embed "../demo/editor.txt"

test "README.md shows the sessions that its examples record" {
  expect readme.contains(demo) and readme.contains(editor_demo)
}

test "the demo takes back a slip, as README.md prints it" with scenarios {
  with_tool(() => {
    write_file("demo", demo)
    expect run_command("record aula demo") == CommandResult {
      stderr: "0:07.600 took back 0:04.000 and 2 edits, to 0:03.600\nsaved 0:06.600 with 1 cut\n",
    }

    expect run_command("text aula/lesson.rec").stdout
      == "def saudação(nome):\n    print(f'Olá, \{nome}!')\n"
    expect run_command("text aula/lesson.rec --at 4s").stdout == "def saudação(nome):\n"
  })
}

test "the exchange with an editor runs as README.md shows it" with scenarios {
  with_tool(() => {
    expect run_command("record live --editor", input: editor_demo.utf8_lossy()) == CommandResult {
      stdout: "show 1 7 \"# aula\\n\"\n",
      stderr: "0:01.000 took back 0:01.000 and 1 edit, to 0:00.000\n"
        + "0:01.000 dropped 1 stale edit\n"
        + "saved 0:01.000 with 1 cut\n",
    }

    expect run_command("text live/lesson.rec") == CommandResult { stdout: "# aula\nprint()\n" }
  })
}

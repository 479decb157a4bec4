// Shows, answers and stale edits, and editors that hang or die. An editor that hangs while a signal
// comes is in signals.tests.
import server/scenarios { becomes_true, read_file, run_command, start_command, wait, CommandResult }
import ../main { cuts_header, files_in, lesson_in, record_into, slip, with_hung_editor, with_tool }

const two_shows = """
  insert 0 "olá \\"mundo\\""
  speech 1s
  delete 0 3
  speech 1s
  silence 1s
  speech 1s
  insert 0 "oi"
  retake
  retake
  """

// Every kind of line, of which many would still make sense if they were cut short.
const editor_lines: List<Text> = [
  "\u{feff}text \"olá, mundo cruel\"\r\n",
  "speech 20ms\n",
  " # no edit\n",
  "delete 0 12\r\n",
  "\t \r\n",
  "retake \n",
  "delete 1 10\n",
  "shown 1\n",
  "silence 1s500ms\n",
  "insert 0 \"a\"\n",
  "pcm 00\n",
  "samples 12 -340\n",
]

fn record_with_editor(folder: Str, input: Str) -> CommandResult {
  run_command("record {folder} --rate 100 --editor", input: input)
}

test "the editor is told at once, without waiting for more input" with scenarios {
  with_tool(() => {
    process = start_command("record out --rate 100 --editor")
    process.type_text(slip)
    expect becomes_true(100ms, () => process.stdout() == "show 1 3 \"olá\"\n")
  })
}

test "a retake that's refused, or reverses no edit, tells the editor nothing" with scenarios {
  with_tool(() => {
    result =
      record_with_editor("out", "retake\ninsert 0 \"a\"\nspeech 1s\nretake\ninsert 1 \"b\"\n")
    expect result.exit_code == 0 and result.stdout == "" and read_file("out/final.txt") == "ab"
  })
}

test "the editor is told even if the edits reversed had changed nothing" with scenarios {
  with_tool(() => {
    expect record_with_editor("out", "speech 1s\ndelete 0 0\nretake\n").stdout == "show 1 0 \"\"\n"
  })
}

test "a retake counts the edits that a whole text made" with scenarios {
  with_tool(() => {
    input = """
      text "print(aa)"
      speech 1s
      text "print(aaa)"
      retake
      shown 1
      speech 1s
      text "pront(aa)"
      retake
      shown 2
      speech 1s
      text "print(aa)"
      retake
      """

    result = run_command("record aula --editor", input: "{input}\n")
    expect result.exit_code == 0 and result.stderr.lines()[3..] == ["saved 0:00.000 with 3 cuts"]
    expect result.stdout == "show 1 8 \"print(aa)\"\nshow 2 3 \"print(aa)\"\n"
    expect read_file("aula/cuts.csv")
      == cuts_header
        + "0:01.000,0:00.000,0,48000,1\n"
        + "0:02.000,0:00.000,0,48000,2\n"
        + "0:03.000,0:00.000,0,48000,0\n"
  })
}

test "keys pressed before the editor catches up are dropped, and reported" with scenarios {
  with_tool(() => {
    input = """
      text "# aula\\n"
      speech 1s
      silence 1s
      speech 1s
      insert 7 "pirnt"
      speech 500ms
      retake
      insert 12 "("
      silence 100ms
      insert 13 ")"
      shown 1
      speech 1s
      insert 7 "print"
      """

    expect run_command("record aula --editor", input: "{input}\n") == CommandResult {
      stdout: "show 1 7 \"# aula\\n\"\n",
      stderr: "0:03.500 took back 0:01.500 and 1 edit, to 0:02.000\n"
        + "0:03.600 dropped 2 stale edits\n"
        + "saved 0:03.100 with 1 cut\n",
    }

    expect run_command("text aula/lesson.rec") == CommandResult { stdout: "# aula\nprint" }
  })
}

test "edits are stale until the latest show is answered" with scenarios {
  with_tool(() => {
    input = "{two_shows}\n{each("shown 1\n", "")}insert 0 \"x\"\nshown 2\ninsert 3 \",\"\n"
    result = run_command("record aula --editor", input: input)
    expect result.exit_code == 0
    expect result.stdout.lines() == [`show 1 0 " \"mundo\""`, `show 2 3 "olá \"mundo\""`]
    expect result.stderr.lines()[2..]
      == ["0:04.000 dropped 1 stale edit", "saved 0:00.000 with 2 cuts"]
    expect run_command("text aula/lesson.rec") == CommandResult { stdout: `olá, "mundo"` }
  })
}

test "a stale line is one edit, which counts in no cut, and each wait has one report"
    with scenarios {
  with_tool(() => {
    input = """
      speech 1s
      text "olá"
      text "alô"
      delete 99 1
      retake
      shown 1
      speech 1s
      delete 0 1
      retake
      delete 0 1
      """

    expect record_with_editor("out", "{slip}{input}\n").stderr.lines()[1..] == [
      "0:02.000 took back 0:01.000 and 0 edits, to 0:00.000",
      "0:02.000 dropped 3 stale edits",
      "0:03.000 took back 0:01.000 and 1 edit, to 0:00.000",
      "0:03.000 dropped 1 stale edit",
      "saved 0:00.000 with 3 cuts",
    ]

    expect run_command("text out/lesson.rec") == CommandResult { stdout: "olá" }
  })
}

test "dropped edits are reported if a signal or a malformed edit ends the wait" with scenarios {
  with_tool(() => {
    process = start_command("record out --rate 100 --editor")
    process.type_text("{slip}delete 0 1\nspeech 1s\n")
    wait(1s)
    exit_code = each(1, 143)
    if exit_code == 1 { process.type_text("insert 0 oi\n") } else { process.signal(:term) }
    expect process.wait_for_exit(1s) == exit_code
    expect process.stderr().lines()[if exit_code == 1 { 1 } else { 2 }]
      == "0:02.000 dropped 1 stale edit"
    expect run_command("text out/lesson.rec") == CommandResult { stdout: "olá" }
  })
}

test "there's nothing to answer if no show was printed" with scenarios {
  with_tool(() => {
    (option, input, line) = each(("--editor", "speech 1s\nretake\n", 3), ("", slip, 5))
    result = run_command("record aula {option}", input: "{input}shown 1\n")
    expect result.exit_code == 1 and result.stdout == ""
    expect result.stderr.contains("line {line}: no show with that number has been printed")
  })
}

test "a wrong answer ends the session, and the lesson is saved complete" with scenarios {
  with_tool(() => {
    good = "{two_shows}\nspeech 1s\n"
    expect record_into("good", good).exit_code == 0
    answers = each("shown 0", "shown 3", "shown 1\nshown 1", "shown 2\nshown 1", "shown 2\nshown 2")
    result = record_with_editor("out", "{good}{answers}\n")
    expect result.exit_code == 1 and result.stderr.contains("line {10 + answers.lines().size}: ")
    expect files_in("out") == files_in("good")
  })
}

test "a show's cursor counts code points, and a second answer to it is refused" with scenarios {
  with_tool(() => {
    input = "text \"a🐍b\"\nspeech 1s\ndelete 1 1\nretake\nshown 1\nshown 1\n"
    result = run_command("record aula --editor", input: input)
    expect result.exit_code == 1 and result.stdout == "show 1 2 \"a🐍b\"\n"
    expect result.stderr.contains("line 6: that show, or a later one, has already been answered")
  })
}

test "a stale edit is a bad line after more than 5 s of sound, kept or not" with scenarios {
  with_tool(() => {
    input = """
      speech 1s
      insert 0 "a"
      retake
      speech 2s
      retake
      silence 3s
      insert 1 "b"
      samples 0
      {each(`insert 2 "c"`, "delete 0 0", `text ""`)}
      """

    result = run_command("record aula --editor", input: "{input}\n")
    expect result.exit_code == 1 and result.stdout == "show 1 0 \"\"\n"
    expect result.stderr.lines()[2..] == [
      "0:06.000 dropped 1 stale edit",
      "retake: line 9: the editor hasn't answered the latest show, after more than 5 s of sound",
      "saved 0:03.000 with 2 cuts",
    ]

    expect run_command("text aula/lesson.rec") == CommandResult {}
  })
}

test "the 5 s start again at each show, and a late answer still counts" with scenarios {
  with_tool(() => {
    input = """
      speech 1s
      insert 0 "a"
      silence 1s
      speech 1s
      insert 1 "b"
      retake
      silence 4s
      retake
      silence 5s
      insert 2 "c"
      silence 1m
      shown 2
      insert 0 "d"
      """

    expect record_with_editor("out", "{input}\n").stderr.lines()[2]
      == "1:12.000 dropped 1 stale edit"
    expect read_file("out/final.txt") == "d"
  })
}

test "if the editor has closed its end, the cut stands and the lesson is complete" with scenarios {
  with_tool(() => {
    expect record_into("whole", slip).exit_code == 0
    process = start_command("record out --rate 100 --editor")
    process.close_output()
    process.type_text("{slip}speech 1s\n")
    expect process.wait_for_exit(1s) == 2
    expect process.stderr().contains("retake: couldn't tell the editor: ")
    expect files_in("out") == files_in("whole")
  })
}

test "while the editor isn't reading, the syncs go on" with scenarios {
  with_hung_editor(() => {
    process = start_command("record out --rate 1000 --editor")
    process.type_text("speech 100s\nsilence 1s\n{slip}retake\n")
    wait(1s)
    expect process.stderr().lines().size == 1
    drained = lesson_in("out")
    scenarios.power_loss()
    expect drained.size > 64_000 and lesson_in("out") == drained
    expect read_file("out/cuts.csv") == "{cuts_header}1:42.000,1:41.000,101000,1000,1\n"
  })
}

test "half a line from an editor isn't an edit, and all that came before is saved" with scenarios {
  with_tool(() => {
    input = "insert 0 \"hello, world!\"\nspeech 1s\ndelete 0 1"
    expect run_command("record aula --editor", input: input) == CommandResult {
      exit_code: 1,
      stderr: "retake: line 3: the line was cut short\nsaved 0:01.000 with 0 cuts\n",
    }

    expect run_command("text aula/lesson.rec") == CommandResult { stdout: "hello, world!" }
  })
}

test "wherever an editor's line breaks off, none of it counts" with scenarios {
  with_tool(() => {
    index = each(0..editor_lines.size)
    whole_lines = editor_lines[..index].join("")
    whole = record_with_editor("whole", whole_lines)
    expect whole.exit_code == 0

    line = editor_lines[index].bytes
    for size in 1..line.size {
      part = line[..size]
      folder = "broken{size}"
      result =
        run_command("record {folder} --rate 100 --editor", input: concat([whole_lines, part]))
      expect files_in(folder) == files_in("whole") and result.stdout == whole.stdout

      written = (part.strip_prefix("\u{feff}") else part).trim()
      is_skipped = written.is_empty() or written.starts_with("#")
      message = if is_skipped { "" } else { "retake: line {index + 1}: the line was cut short\n" }
      expect result.exit_code == Int(not is_skipped)
      expect result.stderr == whole.stderr.replace("saved", "{message}saved")
    }
  })
}

test "a last comment needs no line end" with scenarios {
  with_tool(() => {
    input = "speech 1s\ndelete 0 0\nretake\nshown 1\nspeech 2s\n# fim"
    result = run_command("record aula --editor", input: input)
    expect result.exit_code == 0 and result.stdout == "show 1 0 \"\"\n"
    expect result.stderr.ends_with("saved 0:02.000 with 1 cut\n")
  })
}

test "the samples after pcm need no line end" with scenarios {
  with_tool(() => {
    expect record_with_editor("out", "pcm 2\nabcd")
      == CommandResult { stderr: "saved 0:00.020 with 0 cuts\n" }
  })
}

// These tests run the real main on a simulated machine.
import server/scenarios {
  becomes_true, check_concurrent, set_disk_fault, wait, CommandResult, read_file, read_file_bytes,
  run_command, start_command, write_file, HostProcess,
}
import unix { SignalKind }

const stumble = """
  speech 2s
  insert 0 "def função():\\n"
  silence 500ms
  speech 1s
  insert 14 "    pirnt"
  delete 4 6
  silence 1s
  retake
  speech 1s
  insert 14 "    print(1)\\n"
  """

const cuts_header = "session_time,lesson_time,lesson_sample,samples_removed,edits_reversed\n"

fn with_tool(scene: fn()) {
  scenarios.run(main, autostart: false, files: [("stumble", stumble)], scene)
}

fn record_into(folder: Str, input: Str) -> CommandResult {
  run_command("record {folder} --rate 100", input: input)
}

test "a retake is reported, listed and left out of the final text" with scenarios {
  with_tool(() => {
    expect run_command("record out stumble --rate 100") == CommandResult {
      stderr: "0:04.500 took back 0:02.000 and 2 edits, to 0:02.500\nsaved 0:03.500 with 1 cut\n",
    }

    expect read_file("out/final.txt") == "def função():\n    print(1)\n"
    expect read_file("out/cuts.csv") == "{cuts_header}0:04.500,0:02.500,250,200,2\n"
  })
}

const demo: [u8] = embed "../demo/aula.txt"

test "the demo takes back a slip, as README.md prints it" with scenarios {
  with_tool(() => {
    write_file("demo", demo)
    expect run_command("record aula demo") == CommandResult {
      stderr: "0:07.600 took back 0:04.000 and 2 edits, to 0:03.600\nsaved 0:06.600 with 1 cut\n",
    }

    expect run_command("text aula/lesson.rec").stdout
      == "def saudação(nome):\n    print(f'Olá, \{nome}!')\n"
    expect run_command("text aula/lesson.rec --at 4s").stdout == "def saudação(nome):\n"
  })
}

test "the lesson is the same file as if the stumble had never happened" with scenarios {
  with_tool(() => {
    lines = stumble.lines()
    expect record_into("retaken", stumble).exit_code == 0
    expect record_into("clean", "{lines[0]}\n{lines[1]}\n{lines[2]}\n{lines[8]}\n{lines[9]}")
      == CommandResult { stderr: "saved 0:03.500 with 0 cuts\n" }
    expect read_file_bytes("retaken/lesson.rec") == read_file_bytes("clean/lesson.rec")
  })
}

test "a retake reaches back one minute, including the pause, and no further" with scenarios {
  with_tool(() => {
    expect record_into("near", "silence 5s\nspeech 59.7s\nretake").stderr
      == "1:04.700 took back 0:59.700 and 0 edits, to 0:05.000\nsaved 0:05.000 with 1 cut\n"
    expect record_into("far", "silence 5s\nspeech 59.71s\nretake\nspeech 1s") == CommandResult {
      stderr: "1:04.710 retake refused: there's no earlier pause left to go back to\n"
        + "saved 1:05.710 with 0 cuts\n",
    }

    expect read_file("far/cuts.csv") == cuts_header
  })
}

test "a cut doesn't bring back what had already drained" with scenarios {
  with_tool(() => {
    result = record_into("out", "silence 1s\nspeech 30s\nsilence 1s\nspeech 40s\nretake\nretake")
    expect result.stderr.lines()[1].starts_with("1:12.000 retake refused")
    expect read_file("out/cuts.csv") == "{cuts_header}1:12.000,0:32.000,3200,4000,0\n"
  })
}

test "each cut is listed, at a session time that counts all that was taken back" with scenarios {
  with_tool(() => {
    input = """
      silence 1s
      speech 1s
      silence 1s
      speech 500ms
      insert 0 "a"
      retake
      speech 250ms
      retake
      retake
      retake
      """

    result = run_command("record out --rate 44100", input: input)
    expect result.stderr.lines()[3].starts_with("0:03.750 retake refused")
    expect read_file("out/cuts.csv")
      == cuts_header
        + "0:03.500,0:03.000,132300,22050,1\n"
        + "0:03.750,0:03.000,132300,11025,0\n"
        + "0:03.750,0:01.000,44100,88200,0\n"
  })
}

test "an edit at the cut's instant stays, and isn't counted" with scenarios {
  with_tool(() => {
    input = """
      silence 1s
      insert 0 "x"
      speech 1s
      insert 1 "eror"
      retake
      insert 1 " = "
      speech 1s
      retake
      """

    expect record_into("out", input).stderr
      == "0:02.000 took back 0:01.000 and 1 edit, to 0:01.000\n"
        + "0:03.000 took back 0:01.000 and 0 edits, to 0:01.000\n"
        + "saved 0:01.000 with 2 cuts\n"
    expect read_file("out/cuts.csv")
      == "{cuts_header}0:02.000,0:01.000,100,100,1\n0:03.000,0:01.000,100,100,0\n"
    expect read_file("out/final.txt") == "x = "
    expect run_command("text out/lesson.rec") == CommandResult { stdout: "x = " }
  })
}

test "a first sentence can be taken back, and the starter code stays" with scenarios {
  with_tool(() => {
    input = """
      insert 0 "# aula\\n"
      speech 1s
      insert 7 "pirnt"
      speech 1500ms
      retake
      speech 2s
      insert 7 "print"
      """

    expect run_command("record aula", input: input) == CommandResult {
      stderr: "0:02.500 took back 0:02.500 and 1 edit, to 0:00.000\nsaved 0:02.000 with 1 cut\n",
    }

    expect read_file("aula/cuts.csv") == "{cuts_header}0:02.500,0:00.000,0,120000,1\n"
    expect run_command("text aula/lesson.rec") == CommandResult { stdout: "# aula\nprint" }
  })
}

test "a first minute can be taken back whole, and so can the next try" with scenarios {
  with_tool(() => {
    input = "speech 1m\nretake\nsilence 125ms\nspeech 2s\nretake\n"
    expect run_command("record aula", input: input) == CommandResult {
      stderr: "1:00.000 took back 1:00.000 and 0 edits, to 0:00.000\n"
        + "1:02.125 took back 0:02.000 and 0 edits, to 0:00.125\n"
        + "saved 0:00.125 with 2 cuts\n",
    }
  })
}

test "one sample more than a minute puts the start out of reach" with scenarios {
  with_tool(() => {
    expect run_command("record aula", input: "speech 1m\nsamples 9000\nretake\n") == CommandResult {
      stderr: "1:00.000 retake refused: there's no earlier pause left to go back to\n"
        + "saved 1:00.000 with 0 cuts\n",
    }
  })
}

test "by default, a pause is 300 ms within 1000 of zero" with scenarios {
  with_tool(() => {
    input = "samples 1000 -1000 1000 1001 0 0 1001\nretake"
    expect run_command("record out --rate 10", input: input).exit_code == 0
    expect read_file("out/cuts.csv") == "{cuts_header}0:00.700,0:00.300,3,4,0\n"
  })
}

test "the options say what counts as a pause" with scenarios {
  with_tool(() => {
    input = "samples 50 -50 51 50 51\nretake"
    expect run_command("record a --rate 10 --pause 200ms --quiet-level 50", input: input).exit_code
      == 0
    expect read_file("a/cuts.csv") == "{cuts_header}0:00.500,0:00.200,2,3,0\n"
    for option in ["--pause 0s", "--pause 1m", "--rate 0", "--quiet-level 32768"] {
      expect run_command("record b {option}").exit_code == 2
    }
  })
}

test "a retake sees past the click of its own key" with scenarios {
  with_tool(() => {
    input = """
      speech 2s
      silence 1s
      insert 0 "x = "
      speech 1s
      insert 4 "eror"
      silence 1s
      samples 5000 -4000 2000
      silence 40ms
      retake
      """

    expect run_command("record aula", input: input) == CommandResult {
      stderr: "0:05.040 took back 0:02.040 and 1 edit, to 0:03.000\nsaved 0:03.000 with 1 cut\n",
    }

    expect read_file("aula/cuts.csv") == "{cuts_header}0:05.040,0:03.000,144000,97923,1\n"
    expect run_command("text aula/lesson.rec") == CommandResult { stdout: "x = " }
  })
}

test "by default, speech is 20 ms of loud samples between one pause and the next" with scenarios {
  with_tool(() => {
    input = """
      speech 2s
      silence 1s
      speech 10ms
      silence 299ms
      speech 10ms
      silence 1s
      speech 19ms
      silence 300ms
      speech 19ms
      retake
      """

    expect run_command("record aula", input: input) == CommandResult {
      stderr: "0:04.657 took back 0:01.657 and 0 edits, to 0:03.000\nsaved 0:03.000 with 1 cut\n",
    }
  })
}

test "with --min-speech 0s, one loud sample is enough" with scenarios {
  with_tool(() => {
    input = "speech 2s\nsilence 1250ms\nsamples 5000\nsilence 40ms\nretake\n"
    expect run_command("record aula --min-speech 0s", input: input) == CommandResult {
      stderr: "0:03.290 took back 0:00.040 and 0 edits, to 0:03.250\nsaved 0:03.250 with 1 cut\n",
    }
  })
}

test "--min-speech is rounded up to whole samples" with scenarios {
  with_tool(() => {
    (option, row) = each(("20ms", "0:01.030,103,2"), ("21ms", "0:00.000,0,105"))
    input = "speech 30ms\nsilence 1s\nspeech 20ms\nretake"
    expect run_command("record out --rate 100 --min-speech {option}", input: input).exit_code == 0
    expect read_file("out/cuts.csv") == "{cuts_header}0:01.050,{row},0\n"
  })
}

test "--min-speech is at least 0s and under 1m" with scenarios {
  with_tool(() => {
    for option in ["-1us", "1m", "1h", "soon"] {
      result = run_command("record out --min-speech {option}")
      expect result.exit_code == 2 and result.stderr.contains("--min-speech")
      expect read_file("out/cuts.csv") is none
    }

    expect run_command(
      "record out --rate 100 --min-speech 59.999999s",
      input: "speech 1m\nretake",
    ).exit_code == 0
    expect read_file("out/cuts.csv") == "{cuts_header}1:00.000,0:00.000,0,6000,0\n"
  })
}

test "--trim moves a cut into the pause, and the quiet counts as taken back" with scenarios {
  with_tool(() => {
    input = "speech 2s\nsilence 1s\nspeech 1s\ninsert 0 \"pirnt\"\nretake\n"
    expect run_command("record aula --trim 150ms", input: input) == CommandResult {
      stderr: "0:04.000 took back 0:01.150 and 1 edit, to 0:02.850\nsaved 0:02.850 with 1 cut\n",
    }

    expect read_file("aula/cuts.csv") == "{cuts_header}0:04.000,0:02.850,136800,55200,1\n"
  })
}

test "every retake trims afresh, until only a whole pause is left" with scenarios {
  with_tool(() => {
    input = "speech 1s\nsilence 1s\nspeech 1s\nretake\nspeech 1s\nretake\nspeech 2s\nretake\n"
    expect run_command("record aula --trim 400ms", input: input) == CommandResult {
      stderr: "0:03.000 took back 0:01.400 and 0 edits, to 0:01.600\n"
        + "0:04.000 took back 0:01.300 and 0 edits, to 0:01.300\n"
        + "0:06.000 took back 0:02.000 and 0 edits, to 0:01.300\n"
        + "saved 0:01.300 with 3 cuts\n",
    }
  })
}

test "a trim stops at the last edit in the pause, which stays" with scenarios {
  with_tool(() => {
    input = """
      speech 1s
      silence 1500ms
      insert 0 "x = "
      silence 500ms
      speech 1s
      insert 4 "eror"
      retake
      shown 1
      speech 1s
      insert 4 "1"
      """

    expect run_command("record aula --trim 1s --editor", input: "{input}\n") == CommandResult {
      stdout: "show 1 4 \"x = \"\n",
      stderr: "0:04.000 took back 0:01.500 and 1 edit, to 0:02.500\nsaved 0:03.500 with 1 cut\n",
    }

    expect run_command("text aula/lesson.rec --at 3500ms") == CommandResult { stdout: "x = 1" }
  })
}

test "with no loud sample before the pause, a trim can reach the lesson's start" with scenarios {
  with_tool(() => {
    input = "text \"# aula\\n\"\nsilence 400ms\nspeech 1s\nretake\n"
    expect run_command("record aula --trim 1s", input: input) == CommandResult {
      stderr: "0:01.400 took back 0:01.400 and 0 edits, to 0:00.000\nsaved 0:00.000 with 1 cut\n",
    }

    expect read_file("aula/final.txt") == "# aula\n"
  })
}

test "a trim leaves a whole pause even after a click" with scenarios {
  with_tool(() => {
    input = "speech 1s\nsilence 1s\nspeech 5ms\nsilence 500ms\nspeech 1s\nretake\n"
    expect run_command("record aula --trim 2s", input: input) == CommandResult {
      stderr: "0:03.505 took back 0:01.200 and 0 edits, to 0:02.305\nsaved 0:02.305 with 1 cut\n",
    }
  })
}

test "a further retake goes back one more pause, and trims that" with scenarios {
  with_tool(() => {
    input = "speech 1s\nsilence 1s\nspeech 1s\nsilence 1s\nspeech 1s\nretake\nretake\n"
    expect run_command("record aula --trim 200ms", input: input) == CommandResult {
      stderr: "0:05.000 took back 0:01.200 and 0 edits, to 0:03.800\n"
        + "0:05.000 took back 0:02.000 and 0 edits, to 0:01.800\n"
        + "saved 0:01.800 with 2 cuts\n",
    }
  })
}

test "a trim leaves a whole pause after speech that has drained" with scenarios {
  with_tool(() => {
    input = "speech 1s\nsilence 1s\nspeech 59.1s\nretake"
    expect run_command("record out --rate 100 --trim 2s", input: input).exit_code == 0
    expect read_file("out/cuts.csv") == "{cuts_header}1:01.100,0:01.400,140,5970,0\n"
  })
}

test "a trim leaves a whole pause after quiet that has drained" with scenarios {
  with_tool(() => {
    input = "speech 1s\nsilence 4s\nspeech 59s\nretake\nspeech 1s\nretake"
    expect run_command("record out --rate 100 --trim 2s", input: input) == CommandResult {
      stderr: "1:04.000 took back 0:59.700 and 0 edits, to 0:04.300\n"
        + "1:05.000 took back 0:01.000 and 0 edits, to 0:04.300\n"
        + "saved 0:04.300 with 2 cuts\n",
    }

    expect record_into("clean", "speech 1s\nsilence 3.3s").exit_code == 0
    expect lesson_in("out") == lesson_in("clean")
  })
}

test "a trim doesn't cost the next retake" with scenarios {
  with_tool(() => {
    input = "speech 1s\nsilence 1s\nspeech 59500ms\nretake\nspeech 1s\nretake\n"
    expect run_command("record aula --trim 300ms", input: input) == CommandResult {
      stderr: "1:01.500 took back 0:59.700 and 0 edits, to 0:01.800\n"
        + "1:02.500 took back 0:01.000 and 0 edits, to 0:01.800\n"
        + "saved 0:01.800 with 2 cuts\n",
    }
  })
}

test "once some of the opening quiet has drained, a trim leaves a whole pause of it"
    with scenarios {
  with_tool(() => {
    input = "silence 800ms\nspeech 59500ms\nretake\nspeech 59700ms\ninsert 0 \"x\"\nretake\n"
    expect run_command("record aula --trim 1s", input: input) == CommandResult {
      stderr: "1:00.300 took back 0:59.700 and 0 edits, to 0:00.600\n"
        + "2:00.000 took back 0:59.700 and 1 edit, to 0:00.600\n"
        + "saved 0:00.600 with 2 cuts\n",
    }
  })
}

test "with a full minute held and nothing drained, a trim still reaches the start" with scenarios {
  with_tool(() => {
    input = "silence 800ms\nspeech 59200ms\nretake\n"
    expect run_command("record aula --trim 1s", input: input) == CommandResult {
      stderr: "1:00.000 took back 1:00.000 and 0 edits, to 0:00.000\nsaved 0:00.000 with 1 cut\n",
    }
  })
}

test "--trim is rounded up to whole samples" with scenarios {
  with_tool(() => {
    (option, row) = each(
      ("0s", "0:01.000,100,100"),
      ("1us", "0:00.990,99,101"),
      ("10ms", "0:00.990,99,101"),
      ("11ms", "0:00.980,98,102"),
      ("59.999999s", "0:00.000,0,200"),
    )

    input = "silence 1s\nspeech 1s\nretake"
    expect run_command("record out --rate 100 --trim {option}", input: input).exit_code == 0
    expect read_file("out/cuts.csv") == "{cuts_header}0:02.000,{row},0\n"
  })
}

test "--trim is at least 0s and under 1m, and is in the help" with scenarios {
  with_tool(() => {
    for option in ["-1us", "1m", "1h", "soon"] {
      result = run_command("record out --trim {option}")
      expect result.exit_code == 2 and result.stdout == "" and result.stderr.contains("--trim")
      expect read_file("out/cuts.csv") is none
    }

    expect run_command("record --help").stdout.contains("--trim")
  })
}

test "a mistake ends the session, and what came before it is saved" with scenarios {
  with_tool(() => {
    good = "insert 0 \"oi\"\nspeech 1s\n"
    expect record_into("good", good).exit_code == 0
    expect record_into("edit", "{good}delete 1 2\nspeech 1s") == CommandResult {
      exit_code: 1,
      stderr: "retake: line 3: the edit is outside the text\nsaved 0:01.000 with 0 cuts\n",
    }

    expect record_into("line", "{good}retkae").exit_code == 1
    for folder in ["edit", "line"] {
      expect read_file_bytes("{folder}/lesson.rec") == read_file_bytes("good/lesson.rec")
      expect read_file("{folder}/final.txt") == "oi"
    }
  })
}

test "a whole text is recorded as the delete and the insert that lead to it" with scenarios {
  with_tool(() => {
    texts = [`text ""`, `text "ação"`, `text "ação"`, `text "aço"`, `text "avião"`]
    edits = [`insert 0 "ação"`, "delete 2 1", "delete 1 1", `insert 1 "viã"`]
    expect record_into("texts", texts.join("\n")).exit_code == 0
    expect record_into("edits", edits.join("\n")).exit_code == 0
    expect files_in("texts") == files_in("edits") and read_file("texts/final.txt") == "avião"
  })
}

test "a retake reverses a whole text, and later edits are checked at once" with scenarios {
  with_tool(() => {
    input = """
      text "ab"
      speech 1s
      text "abc"
      retake
      insert 2 "!"
      insert 4 "d"
      """

    expect run_command("record aula", input: input) == CommandResult {
      exit_code: 1,
      stderr: "0:01.000 took back 0:01.000 and 1 edit, to 0:00.000\n"
        + "retake: line 6: the edit is outside the text\n"
        + "saved 0:00.000 with 1 cut\n",
    }

    expect read_file("aula/final.txt") == "ab!"
  })
}

test "a folder that holds anything is left alone" with scenarios {
  with_tool(() => {
    write_file("out/final.txt", "mine")
    expect record_into("out", stumble)
      == CommandResult { exit_code: 2, stderr: "retake: \"out\": the folder isn't empty\n" }
    expect read_file("out/final.txt") == "mine" and read_file("out/lesson.rec") is none
  })
}

test "a missing session creates no lesson" with scenarios {
  with_tool(() => {
    expect run_command("record out nothing")
      == CommandResult { exit_code: 2, stderr: "retake: \"nothing\": no such file or folder\n" }
    expect read_file("out/lesson.rec") is none
  })
}

test "replaying gives the final text, or the text at a time" with scenarios {
  with_tool(() => {
    expect record_into("out", stumble).exit_code == 0
    expect run_command("text out/lesson.rec")
      == CommandResult { stdout: "def função():\n    print(1)\n" }
    expect run_command("text out/lesson.rec --at 1.99s") == CommandResult {}
    expect run_command("text out/lesson.rec --at 2s") == CommandResult { stdout: "def função():\n" }
  })
}

test "--at takes minutes and seconds" with scenarios {
  with_tool(() => {
    input = "insert 0 \"a\"\nspeech 61500ms\ninsert 1 \"b\"\nspeech 1ms\ninsert 2 \"c\""
    expect run_command("record aula", input: input)
      == CommandResult { stderr: "saved 1:01.501 with 0 cuts\n" }
    expect run_command("text aula/lesson.rec --at 1:01.500") == CommandResult { stdout: "ab" }

    result = run_command("text aula/lesson.rec --at 0:60.000")
    expect result.exit_code == 2 and result.stdout == "" and result.stderr.contains("--at")
    expect run_command("text --help").stdout.contains("1:01.500")
  })
}

type UnderTwelveMinutes = Int where 0 <= it < 720_000

test "a time that's printed brings --at to that very millisecond" (ms: UnderTwelveMinutes)
    with scenarios {
  with_tool(() => {
    input = """
      silence {ms}ms
      insert 0 "a"
      speech 20ms
      retake
      silence 1ms
      insert 1 "b"
      """

    result = run_command("record out --rate 1000", input: input)
    told = result.stderr.lines()[0].words().last() else ""
    listed = (read_file("out/cuts.csv") else "").lines()[1].split(',').get(1) else ""
    for time in [told, listed] {
      expect run_command("text out/lesson.rec --at {time}") == CommandResult { stdout: "a" }
    }
  })
}

test "the sound comes out as a WAV file" with scenarios {
  with_tool(() => {
    expect record_into("out", "samples 1 2\ninsert 0 \"a\"\nsamples 3").exit_code == 0
    expected = concat([
      "RIFF",
      [42, 0, 0, 0],
      "WAVEfmt ",
      [16, 0, 0, 0, 1, 0, 1, 0, 100, 0, 0, 0, 200, 0, 0, 0, 2, 0, 16, 0],
      "data",
      [6, 0, 0, 0, 1, 0, 2, 0, 3, 0],
    ])

    process = start_command("wav out/lesson.rec")
    expect process.wait_for_exit(1m) == 0 and process.stdout_bytes() == expected
  })
}

test "an unfinished lesson plays as far as it goes, and is reported" with scenarios {
  with_tool(() => {
    input = "samples 1\ninsert 0 \"a\"\nsamples 2\ninsert 1 \"b\""
    expect record_into("out", input).exit_code == 0
    write_file("torn", (read_file_bytes("out/lesson.rec") else [])[..50])
    message = "retake: the lesson is unfinished, and stops at byte 47\n"
    expect run_command("text torn") == CommandResult { exit_code: 1, stdout: "a", stderr: message }

    process = start_command("wav torn")
    expect process.wait_for_exit(1m) == 1 and process.stderr() == message
    expect process.stdout_bytes()[40..] == [2, 0, 0, 0, 1, 0]
  })
}

test "another kind of file isn't played" with scenarios {
  with_tool(() => {
    expect run_command("{each("text", "wav")} stumble")
      == CommandResult { exit_code: 1, stderr: "retake: this isn't a lesson file\n" }
  })
}

test "a signal ends the session, and the held minute is saved" with scenarios {
  with_tool(() => {
    expect record_into("whole", stumble).exit_code == 0
    process = start_command("record out --rate 100")
    process.type_text("{stumble}\n")
    wait(1s)
    process.signal(each(:int, :term, :hup))
    expect process.wait_for_exit(1m) is not none
    expect process.stderr().lines()[1..] == ["saving the lesson", "saved 0:03.500 with 1 cut"]
    for name in ["lesson.rec", "cuts.csv", "final.txt"] {
      expect read_file_bytes("out/{name}") == read_file_bytes("whole/{name}")
    }
  })
}

fn lesson_in(folder: Str) -> List<u8> { read_file_bytes("{folder}/lesson.rec") else [] }
fn cuts_in(folder: Str) -> List<u8> { read_file_bytes("{folder}/cuts.csv") else [] }

const end_mark_size = 9

fn without_end_mark(whole: [u8]) -> [u8] { whole[..whole.size - end_mark_size] }

test "old material drains during the session, and a retake leaves it alone" with scenarios {
  with_tool(() => {
    process = start_command("record out --rate 1000")
    process.type_text("insert 0 \"oi\"\nspeech 90s\nsilence 1s\nspeech 9s\ndelete 0 1\n")
    expect becomes_true(1m, () => lesson_in("out").size > 60_000)
    before = lesson_in("out")
    expect run_command("text out/lesson.rec").stdout == "oi"

    process.type_text("retake\n")
    process.close_input()
    expect process.wait_for_exit(1m) == 0 and process.stderr().contains("took back 0:09.000")
    expect lesson_in("out").starts_with(before)
  })
}

test "a power cut spares what was written over a second earlier, and its cuts" with scenarios {
  with_tool(() => {
    process = start_command("record out --rate 1000")
    process.type_text("speech 60s\n")

    // Each round fills a block, and they come more often than once a second.
    rounds = each(5..10)
    var written = List<(List<u8>, List<u8>)>()
    for _ in 0..rounds {
      process.type_text("speech 32s\nsilence 1s\nspeech 20ms\nretake\n")
      wait(260ms)
      written.push((lesson_in("out"), cuts_in("out")))
    }

    expect process.stderr().count("took back") == rounds
    scenarios.power_loss()
    (old_lesson, old_cuts) = written[rounds - 5]
    expect old_lesson.size > 64_000 and lesson_in("out").starts_with(old_lesson)
    expect old_cuts.size > cuts_header.size and cuts_in("out").starts_with(old_cuts)
  })
}

test "a power cut long after a retake spares what had drained, and the cut" with scenarios {
  with_tool(() => {
    process = start_command("record out --rate 1000")
    process.type_text("speech 50s\nsilence 1s\nspeech 50s\nretake\n")

    // Nothing more drains until the minute has filled again.
    for _ in 0..40 {
      process.type_text("speech 1s\n")
      wait(1s)
    }

    drained = lesson_in("out")
    scenarios.power_loss()
    expect drained.size > 64_000 and lesson_in("out").size == drained.size
    expect read_file("out/cuts.csv") == "{cuts_header}1:41.000,0:51.000,51000,50000,0\n"
  })
}

// What arrives in a quarter of a second.
table Burst   | lines: Str {
  nothing     | ""
  word        | "speech 250ms\n"
  whole_block | "speech 33s\n"
  keystroke   | "insert 0 \"a\"\n"
  short_cut   | "silence 1s\nspeech 20ms\nretake\n"
  long_cut    | "silence 1s\nspeech 50s\nretake\n"
}

type Bursts = List<Burst> where it.size <= 12

test "at any pace, a power cut spares all that was in the files a second earlier" (bursts: Bursts)
    with scenarios {
  with_tool(() => {
    process = start_command("record out --rate 1000")
    process.type_text("speech 60s\n")
    var written = List<(List<u8>, List<u8>)>()
    for burst in bursts {
      process.type_text(burst.lines)
      wait(250ms)
      written.push((lesson_in("out"), cuts_in("out")))
    }

    scenarios.power_loss()
    (old_lesson, old_cuts) = written.get(written.size - 5) else return
    expect lesson_in("out").starts_with(old_lesson) and cuts_in("out").starts_with(old_cuts)
  })
}

test "of two recorders in one folder, one records and the other is refused" with scenarios {
  with_tool(() => {
    command = "record out stumble --rate 100"
    check_concurrent(command, command, reads: ["text out/lesson.rec"])
  })
}

test "a signal stops a long sound, and waits for a stalled write" with scenarios {
  with_tool(() => {
    process = start_command("record out --rate 1000")
    process.type_text("insert 0 \"oi\"\n")
    wait(1s)
    set_disk_fault(:stalled("out/lesson.rec"))
    process.type_text("speech 1h\n")
    wait(1s)
    process.signal(:term)
    wait(30s)
    set_disk_fault(:ok)
    expect process.wait_for_exit(1m) == 143

    player = start_command("wav out/lesson.rec")
    expect player.wait_for_exit(1m) == 0
    samples = (player.stdout_bytes().size - 44) / 2
    expect 90_000 < samples < 200_000
    input = "insert 0 \"oi\"\nspeech {samples}ms"
    expect run_command("record expected --rate 1000", input: input).exit_code == 0
    expect lesson_in("out") == lesson_in("expected") and read_file("out/final.txt") == "oi"
  })
}

test "a power cut in the first minute leaves a lesson that's known to be unfinished"
    with scenarios {
  with_tool(() => {
    start_command("record out --rate 100").type_text("{stumble}\n")
    wait(1s)
    scenarios.power_loss()
    expect run_command("text out/lesson.rec").stderr
      == "retake: the lesson is unfinished, and stops at byte 22\n"
  })
}

test "if there's no room for final.txt, the held minute is still saved" with scenarios {
  with_tool(() => {
    scenarios.main_host().edit_disk((edit disk) => disk.free_bytes = 15_000)
    text = "a".repeat(10_000)
    expect record_into("out", "insert 0 \"{text}\"")
      == CommandResult { exit_code: 2, stderr: "retake: \"out/final.txt\": the disk is full\n" }
    replayed = run_command("text out/lesson.rec")
    expect replayed.exit_code == 1 and replayed.stdout == text
  })
}

test "if a cut can't be listed, the held minute is still saved" with scenarios {
  with_tool(() => {
    process = start_command("record out --rate 100")
    process.type_text("insert 0 \"oi\"\nsilence 1s\nspeech 1s\ninsert 2 \"!\"\n")
    wait(100ms)
    scenarios.main_host().edit_disk((edit disk) => disk.failing_changes = [0])
    process.type_text("retake\n")
    expect process.wait_for_exit(1s) == 2
      and process.stderr().contains("retake: \"out/cuts.csv\": ")
    replayed = run_command("text out/lesson.rec")
    expect replayed.exit_code == 1 and replayed.stdout == "oi"
    expect read_file("out/final.txt") == "oi"
  })
}

test "whichever write or sync fails, only one of the lesson's own costs the held minute"
    with scenarios {
  with_tool(() => {
    held = "insert 0 \"oi\"\nsilence 1s\nspeech 1s\ninsert 2 \"!\"\n"
    expect record_into("whole", "{held}retake\n").exit_code == 0
    process = start_command("record out --rate 100")
    process.type_text(held)
    wait(100ms)

    // The last choice lets them all through, which shows that none is left untried.
    successes = each(0..=20)
    scenarios.main_host().edit_disk((edit disk) => disk.failing_changes = [successes])
    process.type_text("retake\n")
    wait(600ms)
    process.close_input()
    exit_code = process.wait_for_exit(1m)
    has_failed = scenarios.main_host().edit_disk((edit disk) => disk.failing_changes.pop() is none)
    if successes == 20 or not has_failed {
      expect exit_code == 0 and files_in("out") == files_in("whole")
      return
    }

    expect exit_code == 2
    if process.stderr().contains("retake: \"out/lesson.rec\": ") { return }
    expect lesson_in("out") == without_end_mark(lesson_in("whole"))
  })
}

test "a full disk is reported" with scenarios {
  with_tool(() => {
    process = start_command("record out --rate 100")
    wait(1s)
    set_disk_fault(:full)
    process.type_text("speech 1s\n")
    process.close_input()
    expect process.wait_for_exit(1m) == 2
    expect process.stderr() == "retake: \"out/lesson.rec\": the disk is full\n"
  })
}

test "a sync that fails ends the session at once, and is reported" with scenarios {
  with_tool(() => {
    process = start_command("record out --rate 100")
    process.type_text("{stumble}\n")
    wait(100ms)
    scenarios.main_host().edit_disk((edit disk) => disk.failing_syncs = 1)
    expect process.wait_for_exit(1s) == 2
    expect process.stderr().contains("retake: \"out/lesson.rec\": ")
  })
}

// Changes a file in place, as a shell's `>` or `truncate` does.
fn overwrite(path: Str, contents: [u8]) {
  scenarios.main_host().edit_disk((edit disk) => disk.files[path] = contents.list())
}

fn changed_message(path: Str) -> Text { "retake: \"{path}\": something else changed it\n" }

test "if final.txt was written in mid-lesson, that's reported and the minute is saved"
    with scenarios {
  with_tool(() => {
    process = start_command("record aula --rate 1000")
    process.type_text("insert 0 \"ola\"\nspeech 71s\n")
    wait(1s)
    overwrite("aula/final.txt", "ola")
    process.type_text("insert 0 \"x\"\nspeech 1s\n")
    process.close_input()
    expect process.wait_for_exit(1m) == 2 and process.stderr() == changed_message("aula/final.txt")
    expect read_file("aula/final.txt") == "ola"
    replayed = run_command("text aula/lesson.rec")
    expect replayed.exit_code == 1 and replayed.stdout == "xola"
  })
}

test "if lesson.rec is cut short, the session ends within a second, with no more input"
    with scenarios {
  with_tool(() => {
    process = start_command("record aula")
    process.type_text("speech 72s\n")
    wait(1s)
    overwrite("aula/lesson.rec", lesson_in("aula")[..1000])
    expect process.wait_for_exit(1s) == 2 and process.stderr() == changed_message("aula/lesson.rec")
    expect lesson_in("aula").size == 1000
  })
}

table LessonFile | path: Str {
  lesson         | "out/lesson.rec"
  cuts           | "out/cuts.csv"
  final_text     | "out/final.txt"
}

type Growth = Int where -100 <= it <= 100 and it != 0

// Returns what the file then holds. One that's empty can only grow.
fn resize(path: Str, growth: Growth) -> List<u8> {
  var contents = read_file_bytes(path) else []
  if growth > 0 or contents.is_empty() {
    contents.grow_by(growth.abs(), '?')
  } else {
    contents.truncate(max(contents.size + growth, 0))
  }

  overwrite(path, contents)
  contents
}

fn lines_of(bursts: [Burst]) -> Text { bursts.map(burst => burst.lines).join("") }

test "whichever file's length is changed, and whenever, it's named and left alone" (
  before: Bursts,
  file: LessonFile,
  growth: Growth,
  after: Bursts,
) with scenarios {
  with_tool(() => {
    process = start_command("record out --rate 1000")
    process.type_text(lines_of(before))
    wait(250ms)
    contents = resize(file.path, growth)
    process.type_text(lines_of(after))
    if file is not :lesson { process.close_input() }
    expect process.wait_for_exit(1s) == 2
    expect process.stderr().ends_with(changed_message(file.path))
    expect not process.stderr().contains("saved") and read_file_bytes(file.path) == contents
    if file is :lesson { return }

    // A cut that can't be listed ends the session. All up to there is saved, but for the end mark.
    first_cut = after.find_where(burst => file is :cuts and burst is :short_cut | :long_cut)
    reached = after.first_items(first_cut.map(index => index + 1) else after.size)
    input = lines_of(before) + lines_of(reached)
    expect run_command("record whole --rate 1000", input: input).exit_code == 0
    expect lesson_in("out") == without_end_mark(lesson_in("whole"))
  })
}

test "a change during any sync of the save is noticed too" with scenarios {
  with_tool(() => {
    expect record_into("whole", stumble).exit_code == 0
    process = start_command("record out --rate 100")
    process.type_text(stumble)
    wait(100ms)
    set_disk_fault(:slow(1s))
    process.close_input()
    syncs_done = each(0..4)
    wait(1s * syncs_done + 500ms)
    file = each(LessonFile.all)
    contents = resize(file.path, each(-1, 1))
    expect process.wait_for_exit(1m) == 2 and not process.stderr().contains("saved")
    expect process.stderr().ends_with(changed_message(file.path))
    expect read_file_bytes(file.path) == contents

    // The last sync is that of the end mark, which can't be taken back.
    if file is not :lesson and syncs_done < 3 {
      expect lesson_in("out") == without_end_mark(lesson_in("whole"))
    }
  })
}

const opening: List<Text> = ["samples 0 0 9000", `insert 0 "x"`, "retake", `insert 0 "a"`]

// Returns a session whose lesson has this many samples, at a thousand a second.
fn session_of(samples: Int) -> Text { "{opening.join("\n")}\nspeech {samples - 2}ms\n" }

fn files_in(folder: Str) -> List<List<u8>?> {
  ["lesson.rec", "cuts.csv", "final.txt"].map(name => read_file_bytes("{folder}/{name}"))
}

test "whatever fails, a lesson is complete, or plays its start and says so" with scenarios {
  with_tool(() => {
    options = "--rate 1000 --pause 2ms --min-speech 0s"
    result = simulate(() => run_command("record out {options}", input: session_of(100_000)))
    scenarios.power_loss()
    replayed = run_command("text out/lesson.rec")
    expect "a".starts_with(replayed.stdout)
    if result.exit_code != 0 and replayed.exit_code != 0 { return }

    // SIGTERM or an unreadable input ends the session early, and the lesson is complete up to
    // there.
    player = start_command("wav out/lesson.rec")
    expect player.wait_for_exit(1m) == 0
    samples = (player.stdout_bytes().size - 44) / 2
    expect samples == 100_000 or result.exit_code == 143 or result.stderr.contains("standard input")
    sessions: List<Text> = if samples > 3 {
      [session_of(samples)]
    } else {
      List.filled_by(opening.size + 1, lines => opening[..lines].join("\n"))
    }

    expected = List.filled_by(sessions.size, i => {
      expect run_command("record expected{i} {options}", input: sessions[i]).exit_code == 0
      files_in("expected{i}")
    })

    expect expected.has(files_in("out"))
  })
}

fn record_with_editor(folder: Str, input: Str) -> CommandResult {
  run_command("record {folder} --rate 100 --editor", input: input)
}

// A session that ends with its first show.
const slip = "insert 0 \"olá\"\nspeech 1s\ninsert 3 \"!\"\nretake\n"

test "the editor is told at once, without waiting for more input" with scenarios {
  with_tool(() => {
    process = start_command("record out --rate 100 --editor")
    process.type_text(slip)
    expect becomes_true(100ms, () => process.stdout() == "show 1 3 \"olá\"\n")
  })
}

test "a retake that's refused, or reverses no edit, tells the editor nothing" with scenarios {
  with_tool(() => {
    result =
      record_with_editor("out", "retake\ninsert 0 \"a\"\nspeech 1s\nretake\ninsert 1 \"b\"\n")
    expect result.exit_code == 0 and result.stdout == "" and read_file("out/final.txt") == "ab"
  })
}

test "the editor is told even if the edits reversed had changed nothing" with scenarios {
  with_tool(() => {
    expect record_with_editor("out", "speech 1s\ndelete 0 0\nretake\n").stdout == "show 1 0 \"\"\n"
  })
}

test "if the editor has closed its end, the cut stands and the lesson is complete" with scenarios {
  with_tool(() => {
    expect record_into("whole", slip).exit_code == 0
    process = start_command("record out --rate 100 --editor")
    process.close_output()
    process.type_text("{slip}speech 1s\n")
    expect process.wait_for_exit(1s) == 2
    expect process.stderr().contains("retake: couldn't tell the editor: ")
    expect files_in("out") == files_in("whole")
  })
}

test "the editor is told of a cut that can't be listed" with scenarios {
  with_tool(() => {
    process = start_command("record out --rate 100 --editor")
    wait(100ms)
    scenarios.main_host().edit_disk((edit disk) => disk.failing_changes = [0])
    process.type_text(slip)
    expect process.wait_for_exit(1s) == 2 and process.stdout() == "show 1 3 \"olá\"\n"
    expect read_file("out/final.txt") == "olá"
  })
}

type HungEditor {}

HungEditor is Stdout {
  fn write(self, _data: [u8]) { panic("a print would block the syncs") }
  fn flush(self) -> Stdout.flush { :done }

  // It has taken one byte, so a write that's canceled still waits a while for it to take the rest.
  fn write_unbuffered(self, _data: [u8], more_ms: Int) -> Stdout.write_unbuffered {
    _ = tasks.sleep(forever)
    _ = tasks.uncanceled(forever, () => tasks.sleep(Duration.from_ms(more_ms)))
    :torn(1)
  }
}

fn main_with_hung_editor() -> u8 {
  with Stdout = HungEditor {} { main() }
}

test "while the editor isn't reading, the syncs go on" with scenarios {
  scenarios.run(main_with_hung_editor, autostart: false, () => {
    process = start_command("record out --rate 1000 --editor")
    process.type_text("speech 100s\nsilence 1s\n{slip}retake\n")
    wait(1s)
    expect process.stderr().lines().size == 1
    drained = lesson_in("out")
    scenarios.power_loss()
    expect drained.size > 64_000 and lesson_in("out") == drained
    expect read_file("out/cuts.csv") == "{cuts_header}1:42.000,1:41.000,101000,1000,1\n"
  })
}

// What keeps the recorder from ending at once.
type Delay = nothing | hung_editor | slow_syncs | slow_syncs_at_the_end | stalled_write

// Starts a recorder that holds all of `slip`, and delays it.
fn start_delayed(delay: Delay) -> HostProcess {
  process =
    start_command("record out --rate 100 {if delay is :hung_editor { "--editor" } else { "" }}")
  process.type_text(slip)
  wait(100ms)
  if delay is :slow_syncs | :slow_syncs_at_the_end { set_disk_fault(:slow(3s)) }
  if delay is :stalled_write { set_disk_fault(:stalled("out/lesson.rec")) }
  if delay is :slow_syncs_at_the_end | :stalled_write { process.close_input() }
  wait(1s)
  process
}

table Stop | kind: SignalKind {
  ctrl_c   | :int
  shutdown | :term
  hang_up  | :hup
}

type Milliseconds = Int where 0 <= it <= 1500
type LaterStops = List<(Milliseconds, Stop)> where it.size <= 6

test "whatever delays it, a signal is answered in a second, and no more of them stop the save" (
  delay: Delay,
  first: Stop,
  later: LaterStops,
) with scenarios {
  scenarios.run(main_with_hung_editor, autostart: false, () => {
    expect record_into("whole", slip).exit_code == 0
    process = start_delayed(delay)
    process.signal(first.kind)
    expect becomes_true(1s, () => process.stderr().contains("saving the lesson"))
    for (gap, stop) in later {
      wait(Duration.from_ms(gap))
      process.signal(stop.kind)
    }

    set_disk_fault(:ok)
    exit_code = process.wait_for_exit(1m)
    expect files_in("out") == files_in("whole")
    expect process.stderr().lines()[1..] == ["saving the lesson", "saved 0:00.000 with 1 cut"]
    expect exit_code == Int(first.kind.exit_code())
      or later.any(((_, stop)) => exit_code == Int(stop.kind.exit_code()))
  })
}

test "a signal is answered in a second while the files are still being created" with scenarios {
  with_tool(() => {
    scenarios.main_host().edit_disk((edit disk) => disk.folders["out"] = true)
    set_disk_fault(each(scenarios.DiskFault.slow(3s), :stalled("out")))
    process = start_command("record out --rate 100")
    wait(100ms)
    process.signal(:int)
    expect becomes_true(1s, () => process.stderr() == "saving the lesson\n")
    set_disk_fault(:ok)
    expect process.wait_for_exit(1m) == 130
    expect run_command("text out/lesson.rec") == CommandResult {}
  })
}

test "of several signals, it ends by SIGTERM, or else by SIGINT" with scenarios {
  with_tool(() => {
    (first, second, exit_code) = each(
      (SignalKind.int, SignalKind.term, 143),
      (SignalKind.term, SignalKind.hup, 143),
      (SignalKind.int, SignalKind.hup, 130),
    )

    process = start_delayed(:slow_syncs)
    process.signal(first)
    wait(1s)
    process.signal(second)
    expect process.wait_for_exit(1m) == exit_code
  })
}

test "SIGQUIT or a kill ends a save at once" with scenarios {
  with_tool(() => {
    process = start_delayed(:slow_syncs)
    process.signal(:int)
    wait(1s)
    signal = each(SignalKind.quit, SignalKind.kill)
    process.signal(signal)
    expect process.wait_for_exit(10ms) == Int(signal.exit_code())
  })
}

test "a save that hangs is ended a minute after the first signal" with scenarios {
  with_tool(() => {
    process = start_command("record out --rate 100")
    wait(100ms)
    set_disk_fault(each(scenarios.DiskFault.slow(1h), :stalled("out/lesson.rec")))
    process.close_input()
    wait(1s)
    signal = each(Stop.all).kind
    process.signal(signal)
    wait(30s)
    process.signal(:hup)
    expect process.wait_for_exit(29s) is none
    expect process.wait_for_exit(2s) == Int(signal.exit_code())
    expect process.stderr().lines()
      == ["saving the lesson", "retake: gave up, since the lesson wasn't saved within a minute"]
  })
}

test "a save that fails after a signal is reported, and still ends by that signal" with scenarios {
  with_tool(() => {
    process = start_delayed(:nothing)
    set_disk_fault(:full)
    process.signal(:int)
    expect process.wait_for_exit(1m) == 130
    expect process.stderr().contains("retake: \"out/lesson.rec\": the disk is full\n")
  })
}

test "keys pressed before the editor catches up are dropped, and reported" with scenarios {
  with_tool(() => {
    input = """
      text "# aula\\n"
      speech 1s
      silence 1s
      speech 1s
      insert 7 "pirnt"
      speech 500ms
      retake
      insert 12 "("
      silence 100ms
      insert 13 ")"
      shown 1
      speech 1s
      insert 7 "print"
      """

    expect run_command("record aula --editor", input: "{input}\n") == CommandResult {
      stdout: "show 1 7 \"# aula\\n\"\n",
      stderr: "0:03.500 took back 0:01.500 and 1 edit, to 0:02.000\n"
        + "0:03.600 dropped 2 stale edits\n"
        + "saved 0:03.100 with 1 cut\n",
    }

    expect run_command("text aula/lesson.rec") == CommandResult { stdout: "# aula\nprint" }
  })
}

const two_shows = """
  insert 0 "olá \\"mundo\\""
  speech 1s
  delete 0 3
  speech 1s
  silence 1s
  speech 1s
  insert 0 "oi"
  retake
  retake
  """

test "edits are stale until the latest show is answered" with scenarios {
  with_tool(() => {
    input = "{two_shows}\n{each("shown 1\n", "")}insert 0 \"x\"\nshown 2\ninsert 3 \",\"\n"
    result = run_command("record aula --editor", input: input)
    expect result.exit_code == 0
    expect result.stdout.lines() == [`show 1 0 " \"mundo\""`, `show 2 3 "olá \"mundo\""`]
    expect result.stderr.lines()[2..]
      == ["0:04.000 dropped 1 stale edit", "saved 0:00.000 with 2 cuts"]
    expect run_command("text aula/lesson.rec") == CommandResult { stdout: `olá, "mundo"` }
  })
}

test "a retake counts the edits that a whole text made" with scenarios {
  with_tool(() => {
    input = """
      text "print(aa)"
      speech 1s
      text "print(aaa)"
      retake
      shown 1
      speech 1s
      text "pront(aa)"
      retake
      shown 2
      speech 1s
      text "print(aa)"
      retake
      """

    result = run_command("record aula --editor", input: "{input}\n")
    expect result.exit_code == 0 and result.stderr.lines()[3..] == ["saved 0:00.000 with 3 cuts"]
    expect result.stdout == "show 1 8 \"print(aa)\"\nshow 2 3 \"print(aa)\"\n"
    expect read_file("aula/cuts.csv")
      == cuts_header
        + "0:01.000,0:00.000,0,48000,1\n"
        + "0:02.000,0:00.000,0,48000,2\n"
        + "0:03.000,0:00.000,0,48000,0\n"
  })
}

test "a stale line is one edit, which counts in no cut, and each wait has one report"
    with scenarios {
  with_tool(() => {
    input = """
      speech 1s
      text "olá"
      text "alô"
      delete 99 1
      retake
      shown 1
      speech 1s
      delete 0 1
      retake
      delete 0 1
      """

    expect record_with_editor("out", "{slip}{input}\n").stderr.lines()[1..] == [
      "0:02.000 took back 0:01.000 and 0 edits, to 0:00.000",
      "0:02.000 dropped 3 stale edits",
      "0:03.000 took back 0:01.000 and 1 edit, to 0:00.000",
      "0:03.000 dropped 1 stale edit",
      "saved 0:00.000 with 3 cuts",
    ]

    expect run_command("text out/lesson.rec") == CommandResult { stdout: "olá" }
  })
}

test "dropped edits are reported if a signal or a malformed edit ends the wait" with scenarios {
  with_tool(() => {
    process = start_command("record out --rate 100 --editor")
    process.type_text("{slip}delete 0 1\nspeech 1s\n")
    wait(1s)
    exit_code = each(1, 143)
    if exit_code == 1 { process.type_text("insert 0 oi\n") } else { process.signal(:term) }
    expect process.wait_for_exit(1s) == exit_code
    expect process.stderr().lines()[if exit_code == 1 { 1 } else { 2 }]
      == "0:02.000 dropped 1 stale edit"
    expect run_command("text out/lesson.rec") == CommandResult { stdout: "olá" }
  })
}

test "there's nothing to answer if no show was printed" with scenarios {
  with_tool(() => {
    (option, input, line) = each(("--editor", "speech 1s\nretake\n", 3), ("", slip, 5))
    result = run_command("record aula {option}", input: "{input}shown 1\n")
    expect result.exit_code == 1 and result.stdout == ""
    expect result.stderr.contains("line {line}: no show with that number has been printed")
  })
}

test "a wrong answer ends the session, and the lesson is saved complete" with scenarios {
  with_tool(() => {
    good = "{two_shows}\nspeech 1s\n"
    expect record_into("good", good).exit_code == 0
    answers = each("shown 0", "shown 3", "shown 1\nshown 1", "shown 2\nshown 1", "shown 2\nshown 2")
    result = record_with_editor("out", "{good}{answers}\n")
    expect result.exit_code == 1 and result.stderr.contains("line {10 + answers.lines().size}: ")
    expect files_in("out") == files_in("good")
  })
}

test "a stale edit is a bad line after more than 5 s of sound, kept or not" with scenarios {
  with_tool(() => {
    input = """
      speech 1s
      insert 0 "a"
      retake
      speech 2s
      retake
      silence 3s
      insert 1 "b"
      samples 0
      {each(`insert 2 "c"`, "delete 0 0", `text ""`)}
      """

    result = run_command("record aula --editor", input: "{input}\n")
    expect result.exit_code == 1 and result.stdout == "show 1 0 \"\"\n"
    expect result.stderr.lines()[2..] == [
      "0:06.000 dropped 1 stale edit",
      "retake: line 9: the editor hasn't answered the latest show, after more than 5 s of sound",
      "saved 0:03.000 with 2 cuts",
    ]

    expect run_command("text aula/lesson.rec") == CommandResult {}
  })
}

test "the 5 s start again at each show, and a late answer still counts" with scenarios {
  with_tool(() => {
    input = """
      speech 1s
      insert 0 "a"
      silence 1s
      speech 1s
      insert 1 "b"
      retake
      silence 4s
      retake
      silence 5s
      insert 2 "c"
      silence 1m
      shown 2
      insert 0 "d"
      """

    expect record_with_editor("out", "{input}\n").stderr.lines()[2]
      == "1:12.000 dropped 1 stale edit"
    expect read_file("out/final.txt") == "d"
  })
}

test "half a line from an editor isn't an edit, and all that came before is saved" with scenarios {
  with_tool(() => {
    input = "insert 0 \"hello, world!\"\nspeech 1s\ndelete 0 1"
    expect run_command("record aula --editor", input: input) == CommandResult {
      exit_code: 1,
      stderr: "retake: line 3: the line was cut short\nsaved 0:01.000 with 0 cuts\n",
    }

    expect run_command("text aula/lesson.rec") == CommandResult { stdout: "hello, world!" }
  })
}

// Every kind of line, of which many would still make sense if they were cut short.
const editor_lines: List<Text> = [
  "\u{feff}text \"olá, mundo cruel\"\r\n",
  "speech 20ms\n",
  " # no edit\n",
  "delete 0 12\r\n",
  "\t \r\n",
  "retake \n",
  "delete 1 10\n",
  "shown 1\n",
  "silence 1s500ms\n",
  "insert 0 \"a\"\n",
  "pcm 00\n",
  "samples 12 -340\n",
]

test "wherever an editor's line breaks off, none of it counts" with scenarios {
  with_tool(() => {
    index = each(0..editor_lines.size)
    whole_lines = editor_lines[..index].join("")
    whole = record_with_editor("whole", whole_lines)
    expect whole.exit_code == 0

    line = editor_lines[index].bytes
    for size in 1..line.size {
      part = line[..size]
      folder = "broken{size}"
      result =
        run_command("record {folder} --rate 100 --editor", input: concat([whole_lines, part]))
      expect files_in(folder) == files_in("whole") and result.stdout == whole.stdout

      written = (part.strip_prefix("\u{feff}") else part).trim()
      is_skipped = written.is_empty() or written.starts_with("#")
      message = if is_skipped { "" } else { "retake: line {index + 1}: the line was cut short\n" }
      expect result.exit_code == Int(not is_skipped)
      expect result.stderr == whole.stderr.replace("saved", "{message}saved")
    }
  })
}

test "the samples after pcm need no line end" with scenarios {
  with_tool(() => {
    expect record_with_editor("out", "pcm 2\nabcd")
      == CommandResult { stderr: "saved 0:00.020 with 0 cuts\n" }
  })
}

const editor_demo: [u8] = embed "../demo/editor.txt"

test "the exchange with an editor runs as README.md shows it" with scenarios {
  with_tool(() => {
    expect run_command("record live --editor", input: editor_demo.utf8_lossy()) == CommandResult {
      stdout: "show 1 7 \"# aula\\n\"\n",
      stderr: "0:01.000 took back 0:01.000 and 1 edit, to 0:00.000\n"
        + "0:01.000 dropped 1 stale edit\n"
        + "saved 0:01.000 with 1 cut\n",
    }

    expect run_command("text live/lesson.rec") == CommandResult { stdout: "# aula\nprint()\n" }
  })
}

// How far `--trim` moves a cut into its pause.
import server/scenarios { read_file, run_command, CommandResult }
import ../main { cuts_header, lesson_in, record_into, with_tool }

test "--trim moves a cut into the pause, and the quiet counts as taken back" with scenarios {
  with_tool(() => {
    input = "speech 2s\nsilence 1s\nspeech 1s\ninsert 0 \"pirnt\"\nretake\n"
    expect run_command("record aula --trim 150ms", input: input) == CommandResult {
      stderr: "0:04.000 took back 0:01.150 and 1 edit, to 0:02.850\nsaved 0:02.850 with 1 cut\n",
    }

    expect read_file("aula/cuts.csv") == "{cuts_header}0:04.000,0:02.850,136800,55200,1\n"
  })
}

test "every retake trims afresh, until only a whole pause is left" with scenarios {
  with_tool(() => {
    input = "speech 1s\nsilence 1s\nspeech 1s\nretake\nspeech 1s\nretake\nspeech 2s\nretake\n"
    expect run_command("record aula --trim 400ms", input: input) == CommandResult {
      stderr: "0:03.000 took back 0:01.400 and 0 edits, to 0:01.600\n"
        + "0:04.000 took back 0:01.300 and 0 edits, to 0:01.300\n"
        + "0:06.000 took back 0:02.000 and 0 edits, to 0:01.300\n"
        + "saved 0:01.300 with 3 cuts\n",
    }
  })
}

test "a trim stops at the last edit in the pause, which stays" with scenarios {
  with_tool(() => {
    input = """
      speech 1s
      silence 1500ms
      insert 0 "x = "
      silence 500ms
      speech 1s
      insert 4 "eror"
      retake
      shown 1
      speech 1s
      insert 4 "1"
      """

    expect run_command("record aula --trim 1s --editor", input: "{input}\n") == CommandResult {
      stdout: "show 1 4 \"x = \"\n",
      stderr: "0:04.000 took back 0:01.500 and 1 edit, to 0:02.500\nsaved 0:03.500 with 1 cut\n",
    }

    expect run_command("text aula/lesson.rec --at 3500ms") == CommandResult { stdout: "x = 1" }
  })
}

test "with no loud sample before the pause, a trim can reach the lesson's start" with scenarios {
  with_tool(() => {
    input = "text \"# aula\\n\"\nsilence 400ms\nspeech 1s\nretake\n"
    expect run_command("record aula --trim 1s", input: input) == CommandResult {
      stderr: "0:01.400 took back 0:01.400 and 0 edits, to 0:00.000\nsaved 0:00.000 with 1 cut\n",
    }

    expect read_file("aula/final.txt") == "# aula\n"
  })
}

test "a trim leaves a whole pause even after a click" with scenarios {
  with_tool(() => {
    input = "speech 1s\nsilence 1s\nspeech 5ms\nsilence 500ms\nspeech 1s\nretake\n"
    expect run_command("record aula --trim 2s", input: input) == CommandResult {
      stderr: "0:03.505 took back 0:01.200 and 0 edits, to 0:02.305\nsaved 0:02.305 with 1 cut\n",
    }
  })
}

test "a further retake goes back one more pause, and trims that" with scenarios {
  with_tool(() => {
    input = "speech 1s\nsilence 1s\nspeech 1s\nsilence 1s\nspeech 1s\nretake\nretake\n"
    expect run_command("record aula --trim 200ms", input: input) == CommandResult {
      stderr: "0:05.000 took back 0:01.200 and 0 edits, to 0:03.800\n"
        + "0:05.000 took back 0:02.000 and 0 edits, to 0:01.800\n"
        + "saved 0:01.800 with 2 cuts\n",
    }
  })
}

test "a trim stops a whole pause after the oldest held sample, though speech ended earlier"
    with scenarios {
  with_tool(() => {
    input = "speech 1s\nsilence 1s\nspeech 59.1s\nretake"
    expect run_command("record out --rate 100 --trim 2s", input: input).exit_code == 0
    expect read_file("out/cuts.csv") == "{cuts_header}1:01.100,0:01.400,140,5970,0\n"
  })
}

test "a trim leaves a whole pause after quiet that has drained" with scenarios {
  with_tool(() => {
    input = "speech 1s\nsilence 4s\nspeech 59s\nretake\nspeech 1s\nretake"
    expect run_command("record out --rate 100 --trim 2s", input: input) == CommandResult {
      stderr: "1:04.000 took back 0:59.700 and 0 edits, to 0:04.300\n"
        + "1:05.000 took back 0:01.000 and 0 edits, to 0:04.300\n"
        + "saved 0:04.300 with 2 cuts\n",
    }

    expect record_into("clean", "speech 1s\nsilence 3.3s").exit_code == 0
    expect lesson_in("out") == lesson_in("clean")
  })
}

test "a trim doesn't cost the next retake" with scenarios {
  with_tool(() => {
    input = "speech 1s\nsilence 1s\nspeech 59500ms\nretake\nspeech 1s\nretake\n"
    expect run_command("record aula --trim 300ms", input: input) == CommandResult {
      stderr: "1:01.500 took back 0:59.700 and 0 edits, to 0:01.800\n"
        + "1:02.500 took back 0:01.000 and 0 edits, to 0:01.800\n"
        + "saved 0:01.800 with 2 cuts\n",
    }
  })
}

test "once some of the opening quiet has drained, a trim leaves a whole pause of it"
    with scenarios {
  with_tool(() => {
    input = "silence 800ms\nspeech 59500ms\nretake\nspeech 59700ms\ninsert 0 \"x\"\nretake\n"
    expect run_command("record aula --trim 1s", input: input) == CommandResult {
      stderr: "1:00.300 took back 0:59.700 and 0 edits, to 0:00.600\n"
        + "2:00.000 took back 0:59.700 and 1 edit, to 0:00.600\n"
        + "saved 0:00.600 with 2 cuts\n",
    }
  })
}

test "with a full minute held and nothing drained, a trim still reaches the start" with scenarios {
  with_tool(() => {
    input = "silence 800ms\nspeech 59200ms\nretake\n"
    expect run_command("record aula --trim 1s", input: input) == CommandResult {
      stderr: "1:00.000 took back 1:00.000 and 0 edits, to 0:00.000\nsaved 0:00.000 with 1 cut\n",
    }
  })
}

test "--trim is rounded up to whole samples" with scenarios {
  with_tool(() => {
    (option, row) = each(
      ("0s", "0:01.000,100,100"),
      ("1us", "0:00.990,99,101"),
      ("10ms", "0:00.990,99,101"),
      ("11ms", "0:00.980,98,102"),
      ("59.999999s", "0:00.000,0,200"),
    )

    input = "silence 1s\nspeech 1s\nretake"
    expect run_command("record out --rate 100 --trim {option}", input: input).exit_code == 0
    expect read_file("out/cuts.csv") == "{cuts_header}0:02.000,{row},0\n"
  })
}

test "--trim is at least 0s and under 1m, and is in the help" with scenarios {
  with_tool(() => {
    for option in ["-1us", "1m", "1h", "soon"] {
      result = run_command("record out --trim {option}")
      expect result.exit_code == 2 and result.stdout == "" and result.stderr.contains("--trim")
      expect read_file("out/cuts.csv") is none
    }

    expect run_command("record --help").stdout.contains("--trim")
  })
}

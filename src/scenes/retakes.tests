// Which pause a retake goes back to, what it takes, and how it's reported.
import server/scenarios { read_file, read_file_bytes, run_command, CommandResult }
import ../main { cuts_header, record_into, stumble, with_tool }

test "a retake is reported, listed and left out of the final text" with scenarios {
  with_tool(() => {
    expect run_command("record out stumble --rate 100") == CommandResult {
      stderr: "0:04.500 took back 0:02.000 and 2 edits, to 0:02.500\nsaved 0:03.500 with 1 cut\n",
    }

    expect read_file("out/final.txt") == "def função():\n    print(1)\n"
    expect read_file("out/cuts.csv") == "{cuts_header}0:04.500,0:02.500,250,200,2\n"
  })
}

test "the lesson is the same file as if the stumble had never happened" with scenarios {
  with_tool(() => {
    lines = stumble.lines()
    expect record_into("retaken", stumble).exit_code == 0
    expect record_into("clean", "{lines[0]}\n{lines[1]}\n{lines[2]}\n{lines[8]}\n{lines[9]}")
      == CommandResult { stderr: "saved 0:03.500 with 0 cuts\n" }
    expect read_file_bytes("retaken/lesson.rec") == read_file_bytes("clean/lesson.rec")
  })
}

test "a retake reaches back one minute, including the pause, and no further" with scenarios {
  with_tool(() => {
    expect record_into("near", "silence 5s\nspeech 59.7s\nretake").stderr
      == "1:04.700 took back 0:59.700 and 0 edits, to 0:05.000\nsaved 0:05.000 with 1 cut\n"
    expect record_into("far", "silence 5s\nspeech 59.71s\nretake\nspeech 1s") == CommandResult {
      stderr: "1:04.710 retake refused: there's no earlier pause left to go back to\n"
        + "saved 1:05.710 with 0 cuts\n",
    }

    expect read_file("far/cuts.csv") == cuts_header
  })
}

test "a cut doesn't bring back what had already drained" with scenarios {
  with_tool(() => {
    result = record_into("out", "silence 1s\nspeech 30s\nsilence 1s\nspeech 40s\nretake\nretake")
    expect result.stderr.lines()[1].starts_with("1:12.000 retake refused")
    expect read_file("out/cuts.csv") == "{cuts_header}1:12.000,0:32.000,3200,4000,0\n"
  })
}

test "each cut is listed, at a session time that counts all that was taken back" with scenarios {
  with_tool(() => {
    input = """
      silence 1s
      speech 1s
      silence 1s
      speech 500ms
      insert 0 "a"
      retake
      speech 250ms
      retake
      retake
      retake
      """

    result = run_command("record out --rate 44100", input: input)
    expect result.stderr.lines()[3].starts_with("0:03.750 retake refused")
    expect read_file("out/cuts.csv")
      == cuts_header
        + "0:03.500,0:03.000,132300,22050,1\n"
        + "0:03.750,0:03.000,132300,11025,0\n"
        + "0:03.750,0:01.000,44100,88200,0\n"
  })
}

test "an edit at the cut's instant stays, and isn't counted" with scenarios {
  with_tool(() => {
    input = """
      silence 1s
      insert 0 "x"
      speech 1s
      insert 1 "eror"
      retake
      insert 1 " = "
      speech 1s
      retake
      """

    expect record_into("out", input).stderr
      == "0:02.000 took back 0:01.000 and 1 edit, to 0:01.000\n"
        + "0:03.000 took back 0:01.000 and 0 edits, to 0:01.000\n"
        + "saved 0:01.000 with 2 cuts\n"
    expect read_file("out/cuts.csv")
      == "{cuts_header}0:02.000,0:01.000,100,100,1\n0:03.000,0:01.000,100,100,0\n"
    expect read_file("out/final.txt") == "x = "
    expect run_command("text out/lesson.rec") == CommandResult { stdout: "x = " }
  })
}

test "a first sentence can be taken back, and the starter code stays" with scenarios {
  with_tool(() => {
    input = """
      insert 0 "# aula\\n"
      speech 1s
      insert 7 "pirnt"
      speech 1500ms
      retake
      speech 2s
      insert 7 "print"
      """

    expect run_command("record aula", input: input) == CommandResult {
      stderr: "0:02.500 took back 0:02.500 and 1 edit, to 0:00.000\nsaved 0:02.000 with 1 cut\n",
    }

    expect read_file("aula/cuts.csv") == "{cuts_header}0:02.500,0:00.000,0,120000,1\n"
    expect run_command("text aula/lesson.rec") == CommandResult { stdout: "# aula\nprint" }
  })
}

test "a first minute can be taken back whole, and so can the next try" with scenarios {
  with_tool(() => {
    input = "speech 1m\nretake\nsilence 125ms\nspeech 2s\nretake\n"
    expect run_command("record aula", input: input) == CommandResult {
      stderr: "1:00.000 took back 1:00.000 and 0 edits, to 0:00.000\n"
        + "1:02.125 took back 0:02.000 and 0 edits, to 0:00.125\n"
        + "saved 0:00.125 with 2 cuts\n",
    }
  })
}

test "one sample more than a minute puts the start out of reach" with scenarios {
  with_tool(() => {
    expect run_command("record aula", input: "speech 1m\nsamples 9000\nretake\n") == CommandResult {
      stderr: "1:00.000 retake refused: there's no earlier pause left to go back to\n"
        + "saved 1:00.000 with 0 cuts\n",
    }
  })
}

test "by default, a pause is 300 ms within 1000 of zero" with scenarios {
  with_tool(() => {
    input = "samples 1000 -1000 1000 1001 0 0 1001\nretake"
    expect run_command("record out --rate 10", input: input).exit_code == 0
    expect read_file("out/cuts.csv") == "{cuts_header}0:00.700,0:00.300,3,4,0\n"
  })
}

test "the options say what counts as a pause" with scenarios {
  with_tool(() => {
    input = "samples 50 -50 51 50 51\nretake"
    expect run_command("record a --rate 10 --pause 200ms --quiet-level 50", input: input).exit_code
      == 0
    expect read_file("a/cuts.csv") == "{cuts_header}0:00.500,0:00.200,2,3,0\n"
    for option in ["--pause 0s", "--pause 1m", "--rate 0", "--quiet-level 32768"] {
      expect run_command("record b {option}").exit_code == 2
    }
  })
}

test "a retake sees past the click of its own key" with scenarios {
  with_tool(() => {
    input = """
      speech 2s
      silence 1s
      insert 0 "x = "
      speech 1s
      insert 4 "eror"
      silence 1s
      samples 5000 -4000 2000
      silence 40ms
      retake
      """

    expect run_command("record aula", input: input) == CommandResult {
      stderr: "0:05.040 took back 0:02.040 and 1 edit, to 0:03.000\nsaved 0:03.000 with 1 cut\n",
    }

    expect read_file("aula/cuts.csv") == "{cuts_header}0:05.040,0:03.000,144000,97923,1\n"
    expect run_command("text aula/lesson.rec") == CommandResult { stdout: "x = " }
  })
}

test "by default, speech is 20 ms of loud samples between one pause and the next" with scenarios {
  with_tool(() => {
    input = """
      speech 2s
      silence 1s
      speech 10ms
      silence 299ms
      speech 10ms
      silence 1s
      speech 19ms
      silence 300ms
      speech 19ms
      retake
      """

    expect run_command("record aula", input: input) == CommandResult {
      stderr: "0:04.657 took back 0:01.657 and 0 edits, to 0:03.000\nsaved 0:03.000 with 1 cut\n",
    }
  })
}

test "with --min-speech 0s, one loud sample is enough" with scenarios {
  with_tool(() => {
    input = "speech 2s\nsilence 1250ms\nsamples 5000\nsilence 40ms\nretake\n"
    expect run_command("record aula --min-speech 0s", input: input) == CommandResult {
      stderr: "0:03.290 took back 0:00.040 and 0 edits, to 0:03.250\nsaved 0:03.250 with 1 cut\n",
    }
  })
}

test "--min-speech is rounded up to whole samples" with scenarios {
  with_tool(() => {
    (option, row) = each(("20ms", "0:01.030,103,2"), ("21ms", "0:00.000,0,105"))
    input = "speech 30ms\nsilence 1s\nspeech 20ms\nretake"
    expect run_command("record out --rate 100 --min-speech {option}", input: input).exit_code == 0
    expect read_file("out/cuts.csv") == "{cuts_header}0:01.050,{row},0\n"
  })
}

test "--min-speech is at least 0s and under 1m" with scenarios {
  with_tool(() => {
    for option in ["-1us", "1m", "1h", "soon"] {
      result = run_command("record out --min-speech {option}")
      expect result.exit_code == 2 and result.stderr.contains("--min-speech")
      expect read_file("out/cuts.csv") is none
    }

    expect run_command(
      "record out --rate 100 --min-speech 59.999999s",
      input: "speech 1m\nretake",
    ).exit_code == 0
    expect read_file("out/cuts.csv") == "{cuts_header}1:00.000,0:00.000,0,6000,0\n"
  })
}

// The commands `text` and `wav`.
import server/scenarios {
  read_file, read_file_bytes, run_command, start_command, write_file, CommandResult,
}
import ../main { record_into, stumble, with_tool }

type UnderTwelveMinutes = Int where 0 <= it < 720_000

test "replaying gives the final text, or the text at a time" with scenarios {
  with_tool(() => {
    expect record_into("out", stumble).exit_code == 0
    expect run_command("text out/lesson.rec")
      == CommandResult { stdout: "def função():\n    print(1)\n" }
    expect run_command("text out/lesson.rec --at 1.99s") == CommandResult {}
    expect run_command("text out/lesson.rec --at 2s") == CommandResult { stdout: "def função():\n" }
  })
}

test "--at takes minutes and seconds" with scenarios {
  with_tool(() => {
    input = "insert 0 \"a\"\nspeech 61500ms\ninsert 1 \"b\"\nspeech 1ms\ninsert 2 \"c\""
    expect run_command("record aula", input: input)
      == CommandResult { stderr: "saved 1:01.501 with 0 cuts\n" }
    expect run_command("text aula/lesson.rec --at 1:01.500") == CommandResult { stdout: "ab" }

    result = run_command("text aula/lesson.rec --at 0:60.000")
    expect result.exit_code == 2 and result.stdout == "" and result.stderr.contains("--at")
    expect run_command("text --help").stdout.contains("1:01.500")
  })
}

test "--at refuses a negative time" with scenarios {
  with_tool(() => {
    expect record_into("aula", stumble).exit_code == 0
    result = run_command("text aula/lesson.rec --at=-1s")
    expect result.exit_code == 2 and result.stdout == "" and result.stderr.contains("--at")
  })
}

test "a time that's printed brings --at to that very millisecond" (ms: UnderTwelveMinutes)
    with scenarios {
  with_tool(() => {
    input = """
      silence {ms}ms
      insert 0 "a"
      speech 20ms
      retake
      silence 1ms
      insert 1 "b"
      """

    result = run_command("record out --rate 1000", input: input)
    told = result.stderr.lines()[0].words().last() else ""
    listed = (read_file("out/cuts.csv") else "").lines()[1].split(',').get(1) else ""
    for time in [told, listed] {
      expect run_command("text out/lesson.rec --at {time}") == CommandResult { stdout: "a" }
    }
  })
}

test "the sound comes out as a WAV file" with scenarios {
  with_tool(() => {
    expect record_into("out", "samples 1 2\ninsert 0 \"a\"\nsamples 3").exit_code == 0
    expected = concat([
      "RIFF",
      [42, 0, 0, 0],
      "WAVEfmt ",
      [16, 0, 0, 0, 1, 0, 1, 0, 100, 0, 0, 0, 200, 0, 0, 0, 2, 0, 16, 0],
      "data",
      [6, 0, 0, 0, 1, 0, 2, 0, 3, 0],
    ])

    process = start_command("wav out/lesson.rec")
    expect process.wait_for_exit(1m) == 0 and process.stdout_bytes() == expected
  })
}

test "an unfinished lesson plays as far as it goes, and is reported" with scenarios {
  with_tool(() => {
    input = "samples 1\ninsert 0 \"a\"\nsamples 2\ninsert 1 \"b\""
    expect record_into("out", input).exit_code == 0
    write_file("torn", (read_file_bytes("out/lesson.rec") else [])[..50])
    message = "retake: the lesson is unfinished, and stops at byte 47\n"
    expect run_command("text torn") == CommandResult { exit_code: 1, stdout: "a", stderr: message }

    process = start_command("wav torn")
    expect process.wait_for_exit(1m) == 1 and process.stderr() == message
    expect process.stdout_bytes()[40..] == [2, 0, 0, 0, 1, 0]
  })
}

test "another kind of file isn't played" with scenarios {
  with_tool(() => {
    expect run_command("{each("text", "wav")} stumble")
      == CommandResult { exit_code: 1, stderr: "retake: this isn't a lesson file\n" }
  })
}

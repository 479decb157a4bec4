// Whole texts, mistakes in a session, and folders that can't be recorded into.
import server/scenarios {
  check_concurrent, read_file, read_file_bytes, run_command, write_file, CommandResult,
}
import ../main { files_in, record_into, stumble, with_tool }

test "a whole text is recorded as the delete and the insert that lead to it" with scenarios {
  with_tool(() => {
    texts = [`text ""`, `text "ação"`, `text "ação"`, `text "aço"`, `text "avião"`]
    edits = [`insert 0 "ação"`, "delete 2 1", "delete 1 1", `insert 1 "viã"`]
    expect record_into("texts", texts.join("\n")).exit_code == 0
    expect record_into("edits", edits.join("\n")).exit_code == 0
    expect files_in("texts") == files_in("edits") and read_file("texts/final.txt") == "avião"
  })
}

test "a retake reverses a whole text, and later edits are checked at once" with scenarios {
  with_tool(() => {
    input = """
      text "ab"
      speech 1s
      text "abc"
      retake
      insert 2 "!"
      insert 4 "d"
      """

    expect run_command("record aula", input: input) == CommandResult {
      exit_code: 1,
      stderr: "0:01.000 took back 0:01.000 and 1 edit, to 0:00.000\n"
        + "retake: line 6: the edit is outside the text\n"
        + "saved 0:00.000 with 1 cut\n",
    }

    expect read_file("aula/final.txt") == "ab!"
  })
}

test "a mistake ends the session, and what came before it is saved" with scenarios {
  with_tool(() => {
    good = "insert 0 \"oi\"\nspeech 1s\n"
    expect record_into("good", good).exit_code == 0
    expect record_into("edit", "{good}delete 1 2\nspeech 1s") == CommandResult {
      exit_code: 1,
      stderr: "retake: line 3: the edit is outside the text\nsaved 0:01.000 with 0 cuts\n",
    }

    expect record_into("line", "{good}retkae").exit_code == 1
    for folder in ["edit", "line"] {
      expect read_file_bytes("{folder}/lesson.rec") == read_file_bytes("good/lesson.rec")
      expect read_file("{folder}/final.txt") == "oi"
    }
  })
}

test "a file with a byte order mark and CR LF ends at its mistake, and stays playable"
    with scenarios {
  with_tool(() => {
    write_file(
      "aula.txt",
      "\u{feff}# aula 1\r\ninsert 0 \"olá\"\r\npcm 2\r\nabcdsamples 50 0 51 50 51\r\n"
        + "delete 0 1\r\nretake\r\ndelete 2 2\r\nspeech 1s\r\n",
    )

    result = run_command("record aula aula.txt --rate 50 --pause 40ms --quiet-level 50")
    expect result.exit_code == 1 and result.stdout == ""
    expect result.stderr.contains("line 7: the edit is outside the text")

    wav = run_command("wav aula/lesson.rec")
    expect wav.exit_code == 0
    expect wav.stdout.bytes == concat([
      "RIFF",
      [44, 0, 0, 0],
      "WAVEfmt ",
      [16, 0, 0, 0, 1, 0, 1, 0, 50, 0, 0, 0, 100, 0, 0, 0, 2, 0, 16, 0],
      "data",
      [8, 0, 0, 0],
      "abcd",
      [50, 0, 0, 0],
    ])

    expect run_command("record aula", input: "insert 0 \"x\"\n")
      == CommandResult { exit_code: 2, stderr: "retake: \"aula\": the folder isn't empty\n" }
    expect run_command("text aula/lesson.rec") == CommandResult { stdout: "olá" }
    expect run_command("text aula/cuts.csv")
      == CommandResult { exit_code: 1, stderr: "retake: this isn't a lesson file\n" }
  })
}

test "a missing session creates no lesson" with scenarios {
  with_tool(() => {
    expect run_command("record out nothing")
      == CommandResult { exit_code: 2, stderr: "retake: \"nothing\": no such file or folder\n" }
    expect read_file("out/lesson.rec") is none
  })
}

test "a folder that holds anything is left alone" with scenarios {
  with_tool(() => {
    write_file("out/final.txt", "mine")
    expect record_into("out", stumble)
      == CommandResult { exit_code: 2, stderr: "retake: \"out\": the folder isn't empty\n" }
    expect read_file("out/final.txt") == "mine" and read_file("out/lesson.rec") is none
  })
}

test "of two recorders in one folder, one records and the other is refused" with scenarios {
  with_tool(() => {
    command = "record out stumble --rate 100"
    check_concurrent(command, command, reads: ["text out/lesson.rec"])
  })
}

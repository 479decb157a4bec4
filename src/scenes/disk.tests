// What drains to the disk, and what's left after a power cut or a write that fails.
import server/scenarios {
  becomes_true, read_file, read_file_bytes, run_command, set_disk_fault, start_command, wait,
  CommandResult,
}
import ../main {
  cuts_header, files_in, lesson_in, record_into, slip, stumble, with_tool, without_end_mark, Bursts,
}

const opening: List<Text> = ["samples 0 0 9000", `insert 0 "x"`, "retake", `insert 0 "a"`]

// Returns a session whose lesson has this many samples, at a thousand a second.
fn session_of(samples: Int) -> Text { "{opening.join("\n")}\nspeech {samples - 2}ms\n" }

fn cuts_in(folder: Str) -> List<u8> { read_file_bytes("{folder}/cuts.csv") else [] }

test "old material drains during the session, and a retake leaves it alone" with scenarios {
  with_tool(() => {
    process = start_command("record out --rate 1000")
    process.type_text("insert 0 \"oi\"\nspeech 90s\nsilence 1s\nspeech 9s\ndelete 0 1\n")
    expect becomes_true(1m, () => lesson_in("out").size > 60_000)
    before = lesson_in("out")
    expect run_command("text out/lesson.rec").stdout == "oi"

    process.type_text("retake\n")
    process.close_input()
    expect process.wait_for_exit(1m) == 0 and process.stderr().contains("took back 0:09.000")
    expect lesson_in("out").starts_with(before)
  })
}

test "a power cut spares what was written over a second earlier, and its cuts" with scenarios {
  with_tool(() => {
    process = start_command("record out --rate 1000")
    process.type_text("speech 60s\n")

    // Each round fills a block, and they come more often than once a second.
    rounds = each(5..10)
    var written = List<(List<u8>, List<u8>)>()
    for _ in 0..rounds {
      process.type_text("speech 32s\nsilence 1s\nspeech 20ms\nretake\n")
      wait(260ms)
      written.push((lesson_in("out"), cuts_in("out")))
    }

    expect process.stderr().count("took back") == rounds
    scenarios.power_loss()
    (old_lesson, old_cuts) = written[rounds - 5]
    expect old_lesson.size > 64_000 and lesson_in("out").starts_with(old_lesson)
    expect old_cuts.size > cuts_header.size and cuts_in("out").starts_with(old_cuts)
  })
}

test "a power cut long after a retake spares what had drained, and the cut" with scenarios {
  with_tool(() => {
    process = start_command("record out --rate 1000")
    process.type_text("speech 50s\nsilence 1s\nspeech 50s\nretake\n")

    // Nothing more drains until the minute has filled again.
    for _ in 0..40 {
      process.type_text("speech 1s\n")
      wait(1s)
    }

    drained = lesson_in("out")
    scenarios.power_loss()
    expect drained.size > 64_000 and lesson_in("out").size == drained.size
    expect read_file("out/cuts.csv") == "{cuts_header}1:41.000,0:51.000,51000,50000,0\n"
  })
}

test "at any pace, a power cut spares all that was in the files a second earlier" (bursts: Bursts)
    with scenarios {
  with_tool(() => {
    process = start_command("record out --rate 1000")
    process.type_text("speech 60s\n")
    var written = List<(List<u8>, List<u8>)>()
    for burst in bursts {
      process.type_text(burst.lines)
      wait(250ms)
      written.push((lesson_in("out"), cuts_in("out")))
    }

    scenarios.power_loss()
    (old_lesson, old_cuts) = written.get(written.size - 5) else return
    expect lesson_in("out").starts_with(old_lesson) and cuts_in("out").starts_with(old_cuts)
  })
}

test "a power cut in the first minute leaves a lesson that's known to be unfinished"
    with scenarios {
  with_tool(() => {
    start_command("record out --rate 100").type_text("{stumble}\n")
    wait(1s)
    scenarios.power_loss()
    expect run_command("text out/lesson.rec").stderr
      == "retake: the lesson is unfinished, and stops at byte 22\n"
  })
}

test "if there's no room for final.txt, the held minute is still saved" with scenarios {
  with_tool(() => {
    scenarios.main_host().edit_disk((edit disk) => disk.free_bytes = 15_000)
    text = "a".repeat(10_000)
    expect record_into("out", "insert 0 \"{text}\"")
      == CommandResult { exit_code: 2, stderr: "retake: \"out/final.txt\": the disk is full\n" }
    replayed = run_command("text out/lesson.rec")
    expect replayed.exit_code == 1 and replayed.stdout == text
  })
}

test "if a cut can't be listed, the held minute is still saved" with scenarios {
  with_tool(() => {
    process = start_command("record out --rate 100")
    process.type_text("insert 0 \"oi\"\nsilence 1s\nspeech 1s\ninsert 2 \"!\"\n")
    wait(100ms)
    scenarios.main_host().edit_disk((edit disk) => disk.failing_changes = [0])
    process.type_text("retake\n")
    expect process.wait_for_exit(1s) == 2
      and process.stderr().contains("retake: \"out/cuts.csv\": ")
    replayed = run_command("text out/lesson.rec")
    expect replayed.exit_code == 1 and replayed.stdout == "oi"
    expect read_file("out/final.txt") == "oi"
  })
}

test "the editor is told of a cut that can't be listed" with scenarios {
  with_tool(() => {
    process = start_command("record out --rate 100 --editor")
    wait(100ms)
    scenarios.main_host().edit_disk((edit disk) => disk.failing_changes = [0])
    process.type_text(slip)
    expect process.wait_for_exit(1s) == 2 and process.stdout() == "show 1 3 \"olá\"\n"
    expect read_file("out/final.txt") == "olá"
  })
}

test "whichever write or sync fails, only one of the lesson's own costs the held minute"
    with scenarios {
  with_tool(() => {
    held = "insert 0 \"oi\"\nsilence 1s\nspeech 1s\ninsert 2 \"!\"\n"
    expect record_into("whole", "{held}retake\n").exit_code == 0
    process = start_command("record out --rate 100")
    process.type_text(held)
    wait(100ms)

    // The last choice lets them all through, which shows that none is left untried.
    successes = each(0..=20)
    scenarios.main_host().edit_disk((edit disk) => disk.failing_changes = [successes])
    process.type_text("retake\n")
    wait(600ms)
    process.close_input()
    exit_code = process.wait_for_exit(1m)
    has_failed = scenarios.main_host().edit_disk((edit disk) => disk.failing_changes.pop() is none)
    if successes == 20 or not has_failed {
      expect exit_code == 0 and files_in("out") == files_in("whole")
      return
    }

    expect exit_code == 2
    if process.stderr().contains("retake: \"out/lesson.rec\": ") { return }
    expect lesson_in("out") == without_end_mark(lesson_in("whole"))
  })
}

test "a full disk is reported" with scenarios {
  with_tool(() => {
    process = start_command("record out --rate 100")
    wait(1s)
    set_disk_fault(:full)
    process.type_text("speech 1s\n")
    process.close_input()
    expect process.wait_for_exit(1m) == 2
    expect process.stderr() == "retake: \"out/lesson.rec\": the disk is full\n"
  })
}

test "a sync that fails ends the session at once, and is reported" with scenarios {
  with_tool(() => {
    process = start_command("record out --rate 100")
    process.type_text("{stumble}\n")
    wait(100ms)
    scenarios.main_host().edit_disk((edit disk) => disk.failing_syncs = 1)
    expect process.wait_for_exit(1s) == 2
    expect process.stderr().contains("retake: \"out/lesson.rec\": ")
  })
}

test "whatever fails, a lesson is complete, or plays its start and says so" with scenarios {
  with_tool(() => {
    options = "--rate 1000 --pause 2ms --min-speech 0s"
    result = simulate(() => run_command("record out {options}", input: session_of(100_000)))
    scenarios.power_loss()
    replayed = run_command("text out/lesson.rec")
    expect "a".starts_with(replayed.stdout)
    if result.exit_code != 0 and replayed.exit_code != 0 { return }

    // SIGTERM or an unreadable input ends the session early, and the lesson is complete up to
    // there.
    player = start_command("wav out/lesson.rec")
    expect player.wait_for_exit(1m) == 0
    samples = (player.stdout_bytes().size - 44) / 2
    expect samples == 100_000 or result.exit_code == 143 or result.stderr.contains("standard input")
    sessions: List<Text> = if samples > 3 {
      [session_of(samples)]
    } else {
      List.filled_by(opening.size + 1, lines => opening[..lines].join("\n"))
    }

    expected = List.filled_by(sessions.size, i => {
      expect run_command("record expected{i} {options}", input: sessions[i]).exit_code == 0
      files_in("expected{i}")
    })

    expect expected.has(files_in("out"))
  })
}

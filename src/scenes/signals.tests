// Ctrl-C and the other signals, whatever is delaying the save.
import server/scenarios {
  becomes_true, read_file, run_command, set_disk_fault, start_command, wait, CommandResult,
  HostProcess,
}
import unix { SignalKind }
import ../main { files_in, lesson_in, record_into, slip, stumble, with_hung_editor, with_tool }

// What keeps the recorder from ending at once.
type Delay = nothing | hung_editor | slow_syncs | slow_syncs_at_the_end | stalled_write

table Stop | kind: SignalKind {
  ctrl_c   | :int
  shutdown | :term
  hang_up  | :hup
}

type Milliseconds = Int where 0 <= it <= 1500
type LaterStops = List<(Milliseconds, Stop)> where it.size <= 6

// Starts a recorder that holds all of `slip`, and delays it.
fn start_delayed(delay: Delay) -> HostProcess {
  process =
    start_command("record out --rate 100 {if delay is :hung_editor { "--editor" } else { "" }}")
  process.type_text(slip)
  wait(100ms)
  if delay is :slow_syncs | :slow_syncs_at_the_end { set_disk_fault(:slow(3s)) }
  if delay is :stalled_write { set_disk_fault(:stalled("out/lesson.rec")) }
  if delay is :slow_syncs_at_the_end | :stalled_write { process.close_input() }
  wait(1s)
  process
}

test "a signal ends the session, and the held minute is saved" with scenarios {
  with_tool(() => {
    expect record_into("whole", stumble).exit_code == 0
    process = start_command("record out --rate 100")
    process.type_text("{stumble}\n")
    wait(1s)
    process.signal(each(:int, :term, :hup))
    expect process.wait_for_exit(1m) is not none
    expect process.stderr().lines()[1..] == ["saving the lesson", "saved 0:03.500 with 1 cut"]
    expect files_in("out") == files_in("whole")
  })
}

test "a signal stops a long sound, and waits for a stalled write" with scenarios {
  with_tool(() => {
    process = start_command("record out --rate 1000")
    process.type_text("insert 0 \"oi\"\n")
    wait(1s)
    set_disk_fault(:stalled("out/lesson.rec"))
    process.type_text("speech 1h\n")
    wait(1s)
    process.signal(:term)
    wait(30s)
    set_disk_fault(:ok)
    expect process.wait_for_exit(1m) == 143

    player = start_command("wav out/lesson.rec")
    expect player.wait_for_exit(1m) == 0
    samples = (player.stdout_bytes().size - 44) / 2
    expect 90_000 < samples < 200_000
    input = "insert 0 \"oi\"\nspeech {samples}ms"
    expect run_command("record expected --rate 1000", input: input).exit_code == 0
    expect lesson_in("out") == lesson_in("expected") and read_file("out/final.txt") == "oi"
  })
}

test "whatever delays it, a signal is answered in a second, and no more of them stop the save" (
  delay: Delay,
  first: Stop,
  later: LaterStops,
) with scenarios {
  with_hung_editor(() => {
    expect record_into("whole", slip).exit_code == 0
    process = start_delayed(delay)
    process.signal(first.kind)
    expect becomes_true(1s, () => process.stderr().contains("saving the lesson"))
    for (gap, stop) in later {
      wait(Duration.from_ms(gap))
      process.signal(stop.kind)
    }

    set_disk_fault(:ok)
    exit_code = process.wait_for_exit(1m)
    expect files_in("out") == files_in("whole")
    expect process.stderr().lines()[1..] == ["saving the lesson", "saved 0:00.000 with 1 cut"]
    expect exit_code == Int(first.kind.exit_code())
      or later.any(((_, stop)) => exit_code == Int(stop.kind.exit_code()))
  })
}

test "a signal is answered in a second while the files are still being created" with scenarios {
  with_tool(() => {
    scenarios.main_host().edit_disk((edit disk) => disk.folders["out"] = true)
    set_disk_fault(each(scenarios.DiskFault.slow(3s), :stalled("out")))
    process = start_command("record out --rate 100")
    wait(100ms)
    process.signal(:int)
    expect becomes_true(1s, () => process.stderr() == "saving the lesson\n")
    set_disk_fault(:ok)
    expect process.wait_for_exit(1m) == 130
    expect run_command("text out/lesson.rec") == CommandResult {}
  })
}

test "of several signals, it ends by SIGTERM, or else by SIGINT" with scenarios {
  with_tool(() => {
    (first, second, exit_code) = each(
      (SignalKind.int, SignalKind.term, 143),
      (SignalKind.term, SignalKind.hup, 143),
      (SignalKind.int, SignalKind.hup, 130),
    )

    process = start_delayed(:slow_syncs)
    process.signal(first)
    wait(1s)
    process.signal(second)
    expect process.wait_for_exit(1m) == exit_code
  })
}

test "SIGQUIT or a kill ends a save at once" with scenarios {
  with_tool(() => {
    process = start_delayed(:slow_syncs)
    process.signal(:int)
    wait(1s)
    signal = each(SignalKind.quit, SignalKind.kill)
    process.signal(signal)
    expect process.wait_for_exit(10ms) == Int(signal.exit_code())
  })
}

test "a save that hangs is ended a minute after the first signal" with scenarios {
  with_tool(() => {
    process = start_command("record out --rate 100")
    wait(100ms)
    set_disk_fault(each(scenarios.DiskFault.slow(1h), :stalled("out/lesson.rec")))
    process.close_input()
    wait(1s)
    signal = each(Stop.all).kind
    process.signal(signal)
    wait(30s)
    process.signal(:hup)
    expect process.wait_for_exit(29s) is none
    expect process.wait_for_exit(2s) == Int(signal.exit_code())
    expect process.stderr().lines()
      == ["saving the lesson", "retake: gave up, since the lesson wasn't saved within a minute"]
  })
}

test "a save that fails after a signal is reported, and still ends by that signal" with scenarios {
  with_tool(() => {
    process = start_delayed(:nothing)
    set_disk_fault(:full)
    process.signal(:int)
    expect process.wait_for_exit(1m) == 130
    expect process.stderr().contains("retake: \"out/lesson.rec\": the disk is full\n")
  })
}

#!/usr/bin/env python3
"""Runs the built program, $PROGRAM, on long sessions and on the largest input that it allows."""
import hashlib
import pathlib
import random
import re
import shutil
import subprocess
import time
import wave

from helpers import MAX_CHARS, PROGRAM, check_saved, insert, pcm, whole_text

RATE = 48_000


def peak_memory(process):
    """Returns kilobytes, or 0 once it has exited. ru_maxrss would count this script too."""
    status = pathlib.Path(f"/proc/{process.pid}/status").read_text()
    found = re.search(r"VmHWM:\s*(\d+)", status)
    return int(found[1]) if found else 0


def record(folder, pieces, *options):
    """Returns the exit code, the messages and the peak memory in kilobytes."""
    with open("messages", "w+") as messages:
        command = [PROGRAM, "record", folder, *options]
        process = subprocess.Popen(
            command, stdin=subprocess.PIPE, stdout=subprocess.DEVNULL, stderr=messages, bufsize=0
        )
        try:
            for piece in pieces:
                process.stdin.write(piece)
        except BrokenPipeError:
            pass  # It has refused a line, which its exit code shows.
        peak = peak_memory(process)
        process.stdin.close()
        while process.poll() is None:
            peak = max(peak, peak_memory(process))
            time.sleep(0.001)
        messages.seek(0)
        return process.returncode, messages.read(), peak


def check_lesson(minutes):
    """Teaches with a stumble in every minute. Returns the peak memory."""
    kept_sound = hashlib.sha256()
    rng = random.Random(minutes)
    quiet = bytes(2 * RATE)

    def speech():
        return b"\x00\x40" + rng.randbytes(2 * RATE - 2)

    def session():
        for minute in range(minutes):
            for _ in range(57):
                second = speech()
                kept_sound.update(second)
                # This churn takes the rings of edits and letters all the way round within minutes.
                yield pcm(second) + (insert(0, "ç" * 20) + b"delete 0 20\n") * 200
            kept_sound.update(quiet)
            yield insert(0, f"lição {minute}\n") + pcm(quiet)
            yield pcm(speech()) + b"delete 0 5\n" + insert(0, "erro") + pcm(quiet) + b"retake\n"

    code, messages, peak = record("long", session())
    assert code == 0, messages
    check_saved("long", "".join(f"lição {minute}\n" for minute in reversed(range(minutes))))
    cuts = pathlib.Path("long/cuts.csv").read_text().splitlines()[1:]
    assert [cut.split(",")[2:] for cut in cuts] == [
        [str(58 * RATE * (minute + 1)), str(2 * RATE), "2"] for minute in range(minutes)
    ]

    saved_sound = hashlib.sha256()
    with subprocess.Popen([PROGRAM, "wav", "long/lesson.rec"], stdout=subprocess.PIPE) as player:
        sound = wave.open(player.stdout)
        assert (sound.getframerate(), sound.getnframes()) == (RATE, 58 * RATE * minutes)
        while frames := sound.readframes(RATE):
            saved_sound.update(frames)
    assert player.returncode == 0 and saved_sound.digest() == kept_sound.digest()
    shutil.rmtree("long")
    return peak


def check_busy_lesson(rounds):
    """Repeats every kind of line, so that a small leak in one shows. Returns the peak memory."""
    refused = b"# again\n\nspeech 60s\nretake\n"
    taken_back = b"silence 1s\nsamples 9000\n" + pcm(b"\x00\x40") + insert(0, "erro") + b"retake\n"
    kept = insert(0, "ç") + b"delete 0 1\n"
    # A ring's pages only count once they've been touched, so this goes all the way round first.
    warm_up = (insert(0, "a" * 32) + b"delete 0 32\n") * 40_000
    # The extra second puts the lesson's start out of the first retake's reach.
    session = [warm_up, b"speech 1s\n", *[refused + taken_back + kept] * rounds]
    code, messages, peak = record("busy", session, "--rate", "1")
    assert code == 0 and messages.endswith(f"with {rounds:,} cuts\n"), messages[-200:]
    assert messages.count("refused") == rounds
    check_saved("busy", "")
    shutil.rmtree("busy")
    return peak


def check_busy_editor(rounds):
    """Repeats a show, a stale edit and an answer. Returns the peak memory."""
    slip = b"speech 1s\n" + whole_text("alô") + b"retake\n" + insert(0, "erro")
    session = [whole_text("olá"), *(slip + b"shown %d\n" % (show + 1) for show in range(rounds))]
    code, messages, peak = record("shown", session, "--rate", "1", "--editor")
    assert code == 0 and messages.count("dropped 1 stale edit\n") == rounds, messages[-200:]
    check_saved("shown", "olá")
    shutil.rmtree("shown")
    return peak


def check_long_lines(minutes):
    """Has one line of each kind stand for that much sound. Returns the peak memory."""
    header = b"speech %dm\npcm %d\n" % (minutes, minutes * 60 * RATE)
    code, messages, peak = record("unbroken", [header, *[bytes(2 * RATE)] * (minutes * 60)])
    assert code == 0 and messages == f"saved {2 * minutes}:00.000 with 0 cuts\n", messages
    shutil.rmtree("unbroken")
    return peak


def check_same_memory(short, long):
    assert 0 < long <= short + 1024, f"memory grew from {short} KB to {long} KB"


def check_largest_input():
    longest = "🐍" * MAX_CHARS
    replace_all = b"delete 0 %d\n" % MAX_CHARS + insert(0, "a" * MAX_CHARS)
    stumble = b"silence 1s\nspeech 59s\n" + replace_all + b"retake\n"
    session = [insert(0, longest), stumble, insert(0, "!")]
    code, messages, _ = record("largest", session, "--rate", "384000")
    assert code == 1 and "line 7: the text would be longer" in messages, messages
    check_saved("largest", longest)

    code, messages, _ = record("wide", [b"samples" + b" 0" * (8 * MAX_CHARS - 4) + b"\n"])
    assert code == 0, messages
    code, messages, _ = record("too wide", [b"samples" + b" 0" * (8 * MAX_CHARS) + b"\n"])
    assert code == 1 and "line 1: the line is longer" in messages, messages


def check_largest_whole_text():
    longest = "🐍" * MAX_CHARS
    session = [whole_text("a" * MAX_CHARS), whole_text(longest), whole_text("b" * (MAX_CHARS + 1))]
    code, messages, _ = record("whole", session)
    assert code == 1 and "line 3: the text would be longer" in messages, messages
    check_saved("whole", longest)


def check_most_clicks():
    """A retake passes over a minute in which every other sample is a click with its own pause."""
    clicks = pcm(b"\x00\x00\x00\x40" * 192_000)
    session = [b"speech 1s\n", *[clicks] * 59, b"retake\n"]
    code, messages, _ = record("clicks", session, "--rate", "384000", "--pause", "1us")
    assert code == 0 and "took back 1:00.000 and 0 edits, to 0:00.000" in messages, messages


def check_longest_trim():
    """A retake looks past the most edits, and trims nearly a minute, up to what has drained."""
    keystrokes = (insert(0, "ç") + b"delete 0 1\n") * 32_768
    session = [b"speech 1s\nsilence 59.2s\nspeech 1s\n", keystrokes, b"retake\n"]
    code, messages, _ = record("trimmed", session, "--rate", "384000", "--trim", "59.999999s")
    assert code == 0 and "took back 0:59.700 and 65,536 edits, to 0:01.500" in messages, messages
    check_saved("trimmed", "")


def check_reach():
    """A retake reverses 65,536 edits, or 2,097,152 characters. One more drains its pause early."""
    keystrokes = (insert(0, "ç") + b"delete 0 1\n") * 32_768
    letters = insert(0, "ç" * 1_048_576) + b"delete 0 1048576\n"
    for typing, edits in [(keystrokes, "65,536"), (letters, "2")]:
        stumble = [b"silence 1s\nspeech 1s\n", typing]
        code, messages, _ = record(f"{edits} edits", [*stumble, b"retake\n"])
        assert code == 0 and f"took back 0:01.000 and {edits} edits" in messages, messages
        check_saved(f"{edits} edits", "")

        code, messages, _ = record(f"over {edits}", [*stumble, insert(0, "!"), b"retake\n"])
        assert code == 0 and "retake refused" in messages and "saved 0:02.000" in messages, messages
        check_saved(f"over {edits}", "!")


ten_minutes, hour = check_lesson(10), check_lesson(60)
check_same_memory(ten_minutes, hour)
check_same_memory(check_busy_lesson(1000), check_busy_lesson(200_000))
check_same_memory(check_busy_editor(20_000), check_busy_editor(200_000))
check_same_memory(check_long_lines(1), check_long_lines(10))
check_largest_input()
check_largest_whole_text()
check_most_clicks()
check_longest_trim()
check_reach()
print(f"peak memory: {ten_minutes} KB for ten minutes, and {hour} KB for an hour")

#!/usr/bin/env python3
"""Changes the files of the built program, $PROGRAM, while it records, and breaks its input."""
import pathlib
import socket
import subprocess

from helpers import PROGRAM, check_saved, insert, start_mid_lesson


def check_changed_file(name):
    """Plays the lesson into one of its own files in mid-lesson, as a shell's > would."""
    folder = f"changed {name}"
    with start_mid_lesson(folder, insert(0, "ola") + b"speech 71s\n") as process:
        player = [PROGRAM, "text", f"{folder}/lesson.rec"]
        text = subprocess.run(player, capture_output=True).stdout
        pathlib.Path(folder, name).write_bytes(text)
        if name != "lesson.rec":
            process.stdin.close()
        assert process.wait(timeout=30) == 2
        messages = process.stderr.read().decode()
    assert messages == f'retake: "{folder}/{name}": something else changed it\n', messages
    assert pathlib.Path(folder, name).read_bytes() == b"ola"


def check_broken_input():
    ours, theirs = socket.socketpair()
    ours.sendall(insert(0, "olá") + b"speech 5s\n")
    theirs.sendall(b"?")  # Closing with this unread makes the recorder's last read fail.
    ours.close()
    command = [PROGRAM, "record", "broken"]
    result = subprocess.run(command, stdin=theirs, stderr=subprocess.PIPE, text=True)
    assert result.returncode == 2 and "standard input" in result.stderr, result
    assert result.stderr.endswith("saved 0:05.000 with 0 cuts\n"), result
    check_saved("broken", "olá")


for name in ["lesson.rec", "cuts.csv", "final.txt"]:
    check_changed_file(name)
check_broken_input()

#!/usr/bin/env python3
"""Connects the built program, $PROGRAM, to editors over real pipes."""
import json
import os
import pathlib
import select
import signal
import socket
import subprocess
from subprocess import PIPE

PROGRAM = os.environ["PROGRAM"]
MAX_CHARS = 1 << 20


def start(folder, stdout=PIPE, stderr=PIPE):
    command = [PROGRAM, "record", folder, "--editor"]
    return subprocess.Popen(command, stdin=PIPE, stdout=stdout, stderr=stderr)


def send(process, *lines):
    process.stdin.write("".join(f"{line}\n" for line in lines).encode())
    process.stdin.flush()


def slip(text):
    """Returns a session that keeps a second of sound, and ends with a show of this text."""
    return [f"text {json.dumps(text)}", "silence 1s", "speech 1s", "delete 0 1", "retake"]


def check_saved(folder, text):
    assert pathlib.Path(folder, "final.txt").read_bytes() == text.encode()
    assert subprocess.check_output([PROGRAM, "text", f"{folder}/lesson.rec"]) == text.encode()


def check_slip_saved(folder, text):
    check_saved(folder, text)
    assert len(subprocess.check_output([PROGRAM, "wav", f"{folder}/lesson.rec"])) == 44 + 96_000
    assert pathlib.Path(folder, "cuts.csv").read_text().endswith(",48000,48000,1\n")


def check_longest_show():
    text = "\x01" * MAX_CHARS
    with start("longest") as process:
        send(process, *slip(text))
        assert process.stdout.readline() == f"show 1 1 {json.dumps(text)}\n".encode()
        assert process.communicate()[0] == b"" and process.returncode == 0
    check_slip_saved("longest", text)


def check_editor_dies(folder, is_midway, stderr):
    """It dies before a show, or with part of one read. It may have been reading the messages too."""
    text = "ç" * MAX_CHARS
    with start(folder, stderr=stderr) as process:
        if is_midway:
            send(process, *slip(text))
            assert b"show 1 1 " in process.stdout.read(100)  # The cut's message may come first.
            process.stdout.close()
        else:
            process.stdout.close()
            send(process, *slip(text))
        assert process.wait(timeout=30) == 2, (folder, process.returncode)
    check_slip_saved(folder, text)


def check_editor_hangs(folder, unread, stdout):
    """The show is more than its channel holds, so the signal comes in the middle of the write."""
    text = "ç" * MAX_CHARS
    with start(folder, stdout=stdout) as process:
        send(process, *slip(text))
        assert select.select([unread], [], [], 30)[0]
        process.terminate()
        assert process.wait(timeout=30) == -signal.SIGTERM
    check_slip_saved(folder, text)


check_longest_show()
check_editor_hangs("hung pipe", *os.pipe())
check_editor_hangs("hung socket", *socket.socketpair())
check_editor_dies("dead", False, PIPE)
check_editor_dies("dead midway", True, PIPE)
check_editor_dies("dead with messages", False, subprocess.STDOUT)
check_editor_dies("dead midway with messages", True, subprocess.STDOUT)

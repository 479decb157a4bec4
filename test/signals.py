#!/usr/bin/env python3
"""Sends real signals to the built program, $PROGRAM. editor.py sends some while a show is stuck."""
import fcntl
import os
import pathlib
import signal
import subprocess
import time

from helpers import PROGRAM, check_saved, insert, start_mid_lesson, wait_for_refused_retake


def expect_saved_at_signal(process, folder, presses=0):
    process.terminate()
    for _ in range(presses):
        time.sleep(0.5)
        process.send_signal(signal.SIGINT)
    try:
        assert process.wait(timeout=30) == -signal.SIGTERM
    finally:
        process.kill()
    check_saved(folder, "olá")


def check_stop():
    with start_mid_lesson("stopped", b"speech 1m\n" + insert(0, "olá") + b"speech 5s\n") as process:
        process.terminate()
        assert process.wait() == -signal.SIGTERM
    check_saved("stopped", "olá")


def check_ignored_signal(ignored):
    """A signal that it's started to ignore, as by nohup or a script's &, doesn't end the session."""
    with start_mid_lesson(
        ignored.name, b"", preexec_fn=lambda: signal.signal(ignored, signal.SIG_IGN)
    ) as process:
        process.send_signal(ignored)
        time.sleep(0.2)
        _, messages = process.communicate(b"speech 1s\n")
    assert process.returncode == 0 and messages == b"saved 0:01.000 with 0 cuts\n", messages


def check_stop_with_backlog():
    """A stuck retake button leaves minutes of searching in the input that's already been read."""
    # The comment makes the reader's chunks grow to their full size first.
    start = insert(0, "olá") + b"#" * 200_000 + b"\nsilence 1m\n"
    pathlib.Path("stuck button").write_bytes(start + b"retake\n" * 100_000)
    command = [PROGRAM, "record", "backlog", "stuck button", "--rate", "384000"]
    with subprocess.Popen(command, stderr=subprocess.PIPE) as process:
        wait_for_refused_retake(process)
        expect_saved_at_signal(process, "backlog")


def check_stop_with_unread_messages():
    """Standard error is full, as a terminal is after Ctrl-S, when a retake has to be reported."""
    unread, messages = os.pipe()
    os.write(messages, bytes(fcntl.fcntl(messages, fcntl.F_GETPIPE_SZ)))
    pathlib.Path("stumble").write_bytes(insert(0, "olá") + b"silence 1s\nspeech 1s\nretake\n")
    with subprocess.Popen([PROGRAM, "record", "unread", "stumble"], stderr=messages) as process:
        # The cut is listed just before it's reported.
        cuts = pathlib.Path("unread/cuts.csv")
        while process.poll() is None and not (cuts.exists() and "48000" in cuts.read_text()):
            time.sleep(0.01)
        expect_saved_at_signal(process, "unread", presses=2)
    os.close(unread)
    os.close(messages)


check_stop()
check_ignored_signal(signal.SIGINT)
check_ignored_signal(signal.SIGHUP)
check_stop_with_backlog()
check_stop_with_unread_messages()

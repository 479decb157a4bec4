"""What the scripts in this folder share. It has no #! line, so it isn't run as one of them."""
import json
import os
import pathlib
import signal
import subprocess
from subprocess import PIPE

PROGRAM = os.environ["PROGRAM"]
MAX_CHARS = 1 << 20

# If a script was started with SIGINT ignored, the program would inherit that.
signal.signal(signal.SIGINT, signal.default_int_handler)


def pcm(sample_bytes):
    """Returns a session's `pcm` line, and then these samples."""
    return b"pcm %d\n" % (len(sample_bytes) // 2) + sample_bytes


def insert(at, text):
    return f"insert {at} {json.dumps(text)}\n".encode()


def whole_text(text):
    return f"text {json.dumps(text)}\n".encode()


def wait_for_refused_retake(process):
    """Returns once the recorder has handled all the input before a retake that it refuses.

    Sound and edits print nothing, so a script can't see how far the recorder has got. A refused
    retake prints a message, and changes nothing in the lesson.
    """
    assert b"refused" in process.stderr.readline()


def start_mid_lesson(folder, session, **popen_options):
    """Returns a recorder that has handled this session, and is waiting for more.

    The session mustn't leave a pause that a retake could go back to.
    """
    command = [PROGRAM, "record", folder]
    process = subprocess.Popen(command, stdin=PIPE, stderr=PIPE, **popen_options)
    process.stdin.write(session + b"retake\n")
    process.stdin.flush()
    wait_for_refused_retake(process)
    return process


def check_saved(folder, text):
    """Checks that the lesson is complete, and that it and final.txt both give this text."""
    assert pathlib.Path(folder, "final.txt").read_bytes() == text.encode()
    assert subprocess.check_output([PROGRAM, "text", f"{folder}/lesson.rec"]) == text.encode()

#!/usr/bin/env python3
"""Connects the built program, $PROGRAM, to editors over real pipes."""
import json
import os
import pathlib
import random
import re
import select
import signal
import socket
import subprocess
import time
from subprocess import PIPE

from helpers import MAX_CHARS, PROGRAM, check_saved

LETTERS = 'aaaç🐍\n\r\0"\\ \x7f\u2028\ufeff'


def start(folder, *options, stdout=PIPE, stderr=PIPE):
    command = [PROGRAM, "record", folder, "--editor", *options]
    return subprocess.Popen(command, stdin=PIPE, stdout=stdout, stderr=stderr)


def send(process, *lines):
    process.stdin.write("".join(f"{line}\n" for line in lines).encode())
    process.stdin.flush()


def slip(text):
    """Returns a session that keeps a second of sound, and ends with a show of this text."""
    return [f"text {json.dumps(text)}", "silence 1s", "speech 1s", "delete 0 1", "retake"]


def check_slip_saved(folder, text):
    check_saved(folder, text)
    assert len(subprocess.check_output([PROGRAM, "wav", f"{folder}/lesson.rec"])) == 44 + 96_000
    assert pathlib.Path(folder, "cuts.csv").read_text().endswith(",48000,48000,1\n")


def check_longest_show():
    text = "\x01" * MAX_CHARS
    with start("longest") as process:
        send(process, *slip(text))
        assert process.stdout.readline() == f"show 1 1 {json.dumps(text)}\n".encode()
        assert process.communicate()[0] == b"" and process.returncode == 0
    check_slip_saved("longest", text)


def check_editor_dies(folder, is_midway, stderr):
    """It dies before a show, or with part of one read. The messages may share its pipe."""
    text = "ç" * MAX_CHARS
    with start(folder, stderr=stderr) as process:
        if is_midway:
            send(process, *slip(text))
            assert b"show 1 1 " in process.stdout.read(100)  # The cut's message may come first.
            process.stdout.close()
        else:
            process.stdout.close()
            send(process, *slip(text))
        assert process.wait(timeout=30) == 2, (folder, process.returncode)
    check_slip_saved(folder, text)


def check_editor_hangs(folder, unread, stdout):
    """The show is more than its channel holds, so the signal comes in the middle of the write."""
    text = "ç" * MAX_CHARS
    with start(folder, stdout=stdout) as process:
        send(process, *slip(text))
        assert select.select([unread], [], [], 30)[0]
        process.terminate()
        assert process.wait(timeout=30) == -signal.SIGTERM
    check_slip_saved(folder, text)


def check_second_ctrl_c():
    """The editor stops reading during a 3 MB show, and Ctrl-C is pressed again a second later."""
    text = "€" * MAX_CHARS
    with start("pressed twice") as process:
        send(process, *slip(text))
        assert b"took back" in process.stderr.readline()
        assert select.select([process.stdout], [], [], 30)[0]
        process.send_signal(signal.SIGINT)
        time.sleep(1)
        is_told = select.select([process.stderr], [], [], 0)[0]
        process.send_signal(signal.SIGINT)
        assert process.wait(timeout=30) == -signal.SIGINT
        messages = process.stderr.read().decode().splitlines()
    check_slip_saved("pressed twice", text)
    assert is_told and messages[:2] == ["saving the lesson", "saved 0:01.000 with 1 cut"], messages


def check_stale_edits_take_no_room():
    """If they took any, the lesson's start would drain, and the second retake would be refused."""
    too_long = f'text "{"a" * (MAX_CHARS + 1)}"'
    stale = ['insert 0 "a"'] * 70_000 + [too_long] * 3
    with start("flooded") as process:
        send(process, "speech 1s", *slip("olá"), *stale, "retake")
        shows, messages = process.communicate()
        assert process.returncode == 0 and b"dropped 70,003 stale edits" in messages, messages
        assert shows.decode() == 'show 1 1 "olá"\nshow 2 0 ""\n'
    check_saved("flooded", "")


class SlowEditor:
    """Obeys every show, but keeps typing while they lie in `unread`."""

    def __init__(self, process, rng):
        self.process, self.rng = process, rng
        self.text, self.unread, self.stale, self.messages = "", [], 0, ""

    def type(self):
        at = self.rng.randint(0, len(self.text))
        count = self.rng.randint(0, min(3, len(self.text) - at))
        typed = "".join(self.rng.choices(LETTERS, k=self.rng.randrange(5)))
        inserted = self.text[:at] + typed + self.text[at:]
        deleted = self.text[:at] + self.text[at + count :]
        replaced = self.text[:at] + typed + self.text[at + count :]
        line, self.text = self.rng.choice([
            (f"insert {at} {json.dumps(typed)}", inserted),
            (f"delete {at} {count}", deleted),
            (f"text {json.dumps(replaced)}", replaced),
        ])
        send(self.process, line)
        self.stale += bool(self.unread)

    def retake(self):
        # The second retake removes only the sound before it. Once it's reported, any show is out.
        send(self.process, "retake", "silence 10ms", "speech 20ms", "retake")
        reported = 0
        while reported < 2:
            message = self.process.stderr.readline().decode()
            assert re.search("took back|refused|dropped", message), message
            reported += "dropped" not in message
            self.messages += message
        if select.select([self.process.stdout], [], [], 0)[0]:
            self.unread.append(self.process.stdout.readline())

    def obey(self, count):
        """Takes that many shows, and answers only the last."""
        if shows := self.unread[:count]:
            _, number, cursor, quoted = shows[-1].decode().split(" ", 3)
            self.text, self.unread = json.loads(quoted), self.unread[count:]
            assert int(cursor) <= len(self.text)
            send(self.process, f"shown {number}")


def check_crossed_lines(seed):
    """Returns how many edits were stale."""
    rng = random.Random(seed)
    with start(f"crossed {seed}", "--pause", "10ms") as process:
        editor = SlowEditor(process, rng)
        for _ in range(rng.randrange(100)):
            step = rng.choice(["speak", "speak", "type", "type", "type", "retake", "obey"])
            if step == "speak":
                send(process, "silence 10ms", "speech 20ms")
            elif step == "type":
                editor.type()
            elif step == "retake":
                editor.retake()
            else:
                editor.obey(rng.randint(1, 2))
        editor.obey(len(editor.unread))
        process.stdin.close()
        messages = editor.messages + process.stderr.read().decode()
        assert process.wait() == 0 and process.stdout.read() == b"", (seed, messages)
    assert sum(map(int, re.findall(r"dropped (\d+) stale", messages))) == editor.stale, seed
    check_saved(f"crossed {seed}", editor.text)
    return editor.stale


assert sum(check_crossed_lines(seed) for seed in range(100)) > 100, "the lines hardly cross"
check_stale_edits_take_no_room()
check_longest_show()
check_editor_hangs("hung pipe", *os.pipe())
check_editor_hangs("hung socket", *socket.socketpair())
check_second_ctrl_c()
check_editor_dies("dead", False, PIPE)
check_editor_dies("dead midway", True, PIPE)
check_editor_dies("dead with messages", False, subprocess.STDOUT)
check_editor_dies("dead midway with messages", True, subprocess.STDOUT)

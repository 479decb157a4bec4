#!/usr/bin/env python3
"""Compares all that $PROGRAM writes and plays with a plain model, on random sessions.

This covers what lies on either side of the proofs: parsing, the file's bytes, cuts.csv and playback.
"""
import json
import os
import pathlib
import random
import shutil
import struct
import subprocess

PROGRAM = os.environ["PROGRAM"]
LETTERS = 'aç🐍\n\r\0"\\ #\x7f\xa0\u0301\u2028\ufeff'


class Model:
    """Keeps the whole lesson, and the text before each edit, so it never reverses one."""

    def __init__(self, rate, pause, quiet_level, min_speech):
        self.rate, self.pause, self.quiet_level = rate, pause, quiet_level
        self.min_speech = min_speech
        self.sound, self.text, self.earlier_texts = [], "", []
        self.drained = self.heard = self.refusals = 0
        self.rows = []

    def hear(self, samples):
        self.sound += samples
        self.heard += len(samples)
        self.drained = max(self.drained, len(self.sound) - 60 * self.rate)

    def edit(self, at, erased, typed):
        self.earlier_texts.append((len(self.sound), self.text))
        self.text = self.text[:at] + typed + self.text[at + erased :]

    def retake(self):
        loud = [abs(sample) > self.quiet_level for sample in self.sound]
        pauses, quiet_from = [], 0
        for instant, is_loud in enumerate(loud):
            if is_loud:
                if not pauses or instant - quiet_from >= self.pause:
                    pauses.append((quiet_from, instant))
                quiet_from = instant + 1
        cut, next_start = None, len(loud)
        for start, end in reversed(pauses):
            is_short = end - start < self.pause
            is_held = self.drained == 0 if is_short else end - self.pause >= self.drained
            if is_held and sum(loud[end:next_start]) >= self.min_speech:
                cut = end
                break
            next_start = start
        if cut is None:
            self.refusals += 1
            return
        edits = 0
        while self.earlier_texts and self.earlier_texts[-1][0] > cut:
            _, self.text = self.earlier_texts.pop()
            edits += 1
        removed = len(self.sound) - cut
        self.rows.append(f"{self.time(self.heard)},{self.time(cut)},{cut},{removed},{edits}")
        del self.sound[cut:]

    def time(self, samples):
        ms = samples * 1000 // self.rate
        return f"{ms // 60_000}:{ms // 1000 % 60:02}.{ms % 1000:03}"

    def text_at(self, instant):
        return next((text for edited, text in self.earlier_texts if edited > instant), self.text)


def raw(samples):
    return struct.pack(f"<{len(samples)}h", *samples)


def draw_event(rng, model):
    """Applies a random event to the model, and returns it as a session's input."""
    kind = rng.choice(["quiet", "quiet", "loud", "loud", "insert", "delete", "retake", "retake"])
    end = rng.choice(["\n", "\r\n"])
    at = rng.randint(0, len(model.text))
    if kind == "retake":
        model.retake()
        return f"retake{end}".encode()
    if kind == "delete":
        count = rng.randint(0, len(model.text) - at)
        model.edit(at, count, "")
        return f"delete {at} {count}{end}".encode()
    if kind == "insert":
        typed = "".join(rng.choices(LETTERS, k=rng.choice([0, 1, 5, 10_000])))
        model.edit(at, 0, typed)
        return f"insert {at} {json.dumps(typed, ensure_ascii=rng.random() < 0.5)}{end}".encode()

    # Lengths and levels lie on either side of each limit.
    minute = 60 * model.rate
    limits = [0, model.pause, model.min_speech, minute - model.pause, minute]
    near = rng.choice([*limits, rng.randrange(9 * model.rate)])
    level = model.quiet_level
    levels = [0, level, -level] if kind == "quiet" else [level + 1, -level - 1, -32_768, 0x0A0D]
    samples = rng.choices(levels, k=max(0, near + rng.randint(-1, 1)))
    model.hear(samples)
    if rng.random() < 0.5:
        return f"pcm {len(samples)}{end}".encode() + raw(samples)
    return f"samples {' '.join(map(str, samples))}{end}".encode()


def play(command, *options):
    return subprocess.check_output([PROGRAM, command, "out/lesson.rec", *options])


def check_session(seed):
    rng = random.Random(seed)
    rate = rng.choice([1, 2, 3, 7, 10, 100, 1000])
    pause_ms = rng.choice([1, 300, 1000, 2500, 20_000])
    level = rng.choice([0, 1000, 32_766])
    speech_ms = rng.choice([0, 20, 20, 1500, 10_000])
    model = Model(rate, (pause_ms * rate + 999) // 1000, level, (speech_ms * rate + 999) // 1000)
    session = b"".join(draw_event(rng, model) for _ in range(rng.randrange(80)))

    options = f"--rate {rate} --pause {pause_ms}ms --quiet-level {level}".split()
    options += ["--min-speech", f"{speech_ms}ms"]
    result = subprocess.run([PROGRAM, "record", "out", *options], input=session, capture_output=True)
    assert result.returncode == 0 and result.stderr.count(b"refused") == model.refusals, seed
    assert pathlib.Path("out/cuts.csv").read_text().splitlines()[1:] == model.rows, seed
    assert pathlib.Path("out/final.txt").read_bytes() == play("text") == model.text.encode(), seed
    assert play("wav")[44:] == raw(model.sound), seed
    second = rng.randint(0, len(model.sound) // rate)
    assert play("text", "--at", f"{second}s") == model.text_at(second * rate).encode(), seed
    shutil.rmtree("out")
    return len(model.rows)


cuts = sum(check_session(seed) for seed in range(100))
assert cuts > 100, "the sessions hardly try a retake"

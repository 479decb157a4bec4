#!/usr/bin/env python3
"""Compares all that $PROGRAM writes and plays with a plain model, on random sessions.

This covers what lies on either side of the proofs: parsing, the file's bytes, cuts.csv and playback.
"""
import collections
import json
import os
import pathlib
import random
import shutil
import struct
import subprocess

from helpers import PROGRAM

LETTERS = 'aç🐍\n\r\0"\\ #\x7f\xa0\u0301\u2028\ufeff'


class Model:
    """Keeps the whole lesson, and the text before each edit, so it never reverses one."""

    def __init__(self, rate, pause, quiet_level, min_speech, trim, has_editor):
        self.rate, self.pause, self.quiet_level = rate, pause, quiet_level
        self.min_speech, self.trim = min_speech, trim
        self.deciding_limits = collections.Counter()
        self.sound, self.text, self.earlier_texts = [], "", []
        self.drained = self.heard = self.refusals = 0
        self.rows = []
        self.has_editor, self.shows, self.drop_reports = has_editor, [], []
        self.answered = self.shown_at = self.dropped = 0
        self.is_overdue = False

    def hear(self, samples):
        self.sound += samples
        self.heard += len(samples)
        self.drained = max(self.drained, len(self.sound) - 60 * self.rate)

    def edit(self, at, erased, typed):
        if self.is_waiting():
            return self.drop_edit()
        self.earlier_texts.append((len(self.sound), self.text, at + erased))
        self.text = self.text[:at] + typed + self.text[at + erased :]

    def replace(self, text):
        if self.is_waiting():
            return self.drop_edit()
        at = len(os.path.commonprefix([self.text, text]))
        ending = len(os.path.commonprefix([self.text[at:][::-1], text[at:][::-1]]))
        if erased := len(self.text) - at - ending:
            self.edit(at, erased, "")
        if typed := text[at : len(text) - ending]:
            self.edit(at, 0, typed)

    def is_waiting(self):
        return self.answered < len(self.shows)

    def drop_edit(self):
        self.is_overdue = self.heard - self.shown_at > 5 * self.rate
        self.dropped += not self.is_overdue

    def answer(self, number):
        self.answered = number
        if not self.is_waiting():
            self.report_dropped()

    def report_dropped(self):
        if self.dropped:
            noun = "edit" if self.dropped == 1 else "edits"
            self.drop_reports.append(f"{self.time(self.heard)} dropped {self.dropped} stale {noun}")
        self.dropped = 0

    def retake(self):
        loud = [abs(sample) > self.quiet_level for sample in self.sound]
        pauses, quiet_from = [], 0
        for instant, is_loud in enumerate(loud):
            if is_loud:
                if not pauses or instant - quiet_from >= self.pause:
                    pauses.append((quiet_from, instant))
                quiet_from = instant + 1
        cut, next_start = None, len(loud)
        for start, end in reversed(pauses):
            is_short = end - start < self.pause
            is_held = self.drained == 0 if is_short else end - self.pause >= self.drained
            if is_held and sum(loud[end:next_start]) >= self.min_speech:
                cut = self.trimmed(start, end)
                break
            next_start = start
        if cut is None:
            self.refusals += 1
            return
        edits = 0
        while self.earlier_texts and self.earlier_texts[-1][0] > cut:
            _, self.text, cursor = self.earlier_texts.pop()
            edits += 1
        if edits and self.has_editor:
            quoted = json.dumps(self.text, ensure_ascii=False)
            self.shows.append(f"show {len(self.shows) + 1} {cursor} {quoted}\n")
            self.shown_at = self.heard
        removed = len(self.sound) - cut
        self.rows.append(f"{self.time(self.heard)},{self.time(cut)},{cut},{removed},{edits}")
        del self.sound[cut:]

    def trimmed(self, start, end):
        edits = [made for made, _, _ in self.earlier_texts if made <= end]
        limits = {
            "trim": end - self.trim,
            "loud": start + self.pause if start else 0,
            "edit": max(edits, default=0),
            "held": self.drained + self.pause if self.drained else 0,
        }
        cut = max(limits.values())
        deciding = [name for name, limit in limits.items() if limit == cut]
        if len(deciding) == 1:
            self.deciding_limits.update(deciding)
        return cut

    def time(self, samples):
        ms = samples * 1000 // self.rate
        return f"{ms // 60_000}:{ms // 1000 % 60:02}.{ms % 1000:03}"

    def text_at(self, instant):
        return next((text for made, text, _ in self.earlier_texts if made > instant), self.text)


def sample_bytes(samples):
    return struct.pack(f"<{len(samples)}h", *samples)


def draw_event(rng, model):
    """Applies a random event to the model, and returns it as a session's input."""
    kinds = ["quiet", "quiet", "loud", "loud", "insert", "delete", "text", "retake", "retake"]
    kind = rng.choice(kinds + ["shown"] * 4 * model.is_waiting())
    end = rng.choice(["\n", "\r\n"])
    at = rng.randint(0, len(model.text))
    if kind == "retake":
        model.retake()
        return f"retake{end}".encode()
    if kind == "shown":
        model.answer(rng.randint(model.answered + 1, len(model.shows)))
        return f"shown {model.answered}{end}".encode()
    if kind == "text":
        # The two parts may overlap, so that the text repeats itself.
        typed = "".join(rng.choices(LETTERS, k=rng.choice([0, 0, 1, 5])))
        text = model.text[:at] + typed + model.text[max(0, at + rng.randint(-2, 2)) :]
        model.replace(text)
        return f"text {json.dumps(text)}{end}".encode()
    if kind == "delete":
        count = rng.randint(0, len(model.text) - at)
        model.edit(at, count, "")
        return f"delete {at} {count}{end}".encode()
    if kind == "insert":
        typed = "".join(rng.choices(LETTERS, k=rng.choice([0, 1, 5, 10_000])))
        model.edit(at, 0, typed)
        return f"insert {at} {json.dumps(typed, ensure_ascii=rng.random() < 0.5)}{end}".encode()

    # Lengths and levels lie on either side of each limit.
    minute = 60 * model.rate
    limits = [0, model.pause, model.min_speech, minute - model.pause, minute]
    if model.trim:
        limits += [model.trim, model.trim + model.pause, minute - 2 * model.pause]
    near = rng.choice([*limits, rng.randrange(9 * model.rate)])
    level = model.quiet_level
    levels = [0, level, -level] if kind == "quiet" else [level + 1, -level - 1, -32_768, 0x0A0D]
    samples = rng.choices(levels, k=max(0, near + rng.randint(-1, 1)))
    model.hear(samples)
    if rng.random() < 0.5:
        return f"pcm {len(samples)}{end}".encode() + sample_bytes(samples)
    return f"samples {' '.join(map(str, samples))}{end}".encode()


def play(command, *options):
    return subprocess.check_output([PROGRAM, command, "out/lesson.rec", *options])


def check_session(seed, has_editor, trim_ms=0, rates=(1, 2, 3, 7, 10, 100, 1000)):
    rng = random.Random(seed)
    rate = rng.choice(rates)
    pause_ms = rng.choice([1, 300, 1000, 2500, 20_000])
    level = rng.choice([0, 1000, 32_766])
    speech_ms = rng.choice([0, 20, 20, 1500, 10_000])
    pause, min_speech = (pause_ms * rate + 999) // 1000, (speech_ms * rate + 999) // 1000
    model = Model(rate, pause, level, min_speech, (trim_ms * rate + 999) // 1000, has_editor)
    events = rng.randrange(80)
    session = b"".join(draw_event(rng, model) for _ in range(events) if not model.is_overdue)
    model.report_dropped()

    options = f"--rate {rate} --pause {pause_ms}ms --quiet-level {level}".split()
    options += ["--min-speech", f"{speech_ms}ms"] + ["--editor"] * has_editor
    options += ["--trim", f"{trim_ms}ms"] * (trim_ms > 0)
    result = subprocess.run([PROGRAM, "record", "out", *options], input=session, capture_output=True)
    messages = result.stderr.decode()
    assert result.returncode == (1 if model.is_overdue else 0), seed
    assert ("hasn't answered" in messages) == model.is_overdue, seed
    assert messages.count("refused") == model.refusals, seed
    assert [line for line in messages.splitlines() if "dropped" in line] == model.drop_reports, seed
    assert result.stdout.decode() == "".join(model.shows), seed
    assert pathlib.Path("out/cuts.csv").read_text().splitlines()[1:] == model.rows, seed
    assert pathlib.Path("out/final.txt").read_bytes() == play("text") == model.text.encode(), seed
    assert play("wav")[44:] == sample_bytes(model.sound), seed
    second = rng.randint(0, len(model.sound) // rate)
    assert play("text", "--at", f"{second}s") == model.text_at(second * rate).encode(), seed
    shutil.rmtree("out")
    return model


cuts = sum(len(check_session(seed, has_editor=False).rows) for seed in range(100))
assert cuts > 100, "the sessions hardly try a retake"
waits = sum(len(check_session(seed, has_editor=True).drop_reports) for seed in range(100, 300))
assert waits > 30, "the sessions hardly have a stale edit"

deciding_limits = collections.Counter()
for seed in range(300, 600):
    trim_ms = [1, 1500, 10_000, 30_000, 59_999][seed % 5]
    model = check_session(seed, has_editor=seed % 2 == 0, trim_ms=trim_ms, rates=(1, 2, 3, 7, 10))
    deciding_limits += model.deciding_limits
for limit in ["trim", "loud", "edit", "held"]:
    assert deciding_limits[limit] >= 5, f"the limit '{limit}' hardly ever decides a cut"

# Reviews
The owner has settled every question below. The program was changed for 1, 5, 6, 11, 13 and `--at`,
and stays as it was for the rest. README.md warns of 8, 10 and 14.

## 2027-01-08, at 2326985
No bug found.

### What was tried
- 1,000 random sessions against a model written for this review, at 8 to 48 kHz, with lengths a sample
  either side of each limit, trims, and enough typing to drain the minute early. All 1,812 cuts agreed
  with it, and so did the shows, final.txt, `text`, `text --at` and `wav`.
- Odd lines and options: a byte order mark, Latin-1, half a surrogate pair, text that looks like a
  session, huge numbers, each option's limits, the longest lines, and a lesson of 13 hours.
- Signals alone and in pairs, `nohup`, a terminal that's stopped or hung up, a FIFO, a socket, closed,
  full and non-blocking streams, input a byte at a time, and editors that hang or die.
- A small lesson cut short at every byte, damaged in every byte, and doubled. Links, a limit on file
  size, the program's output as its input, and files moved, replaced or changed while recording.

### For the owner to decide
Each was seen in the built program. Most are deliberate, but could still hurt. Below, `/` separates a
session's lines, and the options are the defaults unless given.

Losing work:
1. **Should a second Ctrl-C lose the held minute?** If a `show` is stuck on a hung editor, the first
   Ctrl-C does nothing visible for 2 s, which invites another. With two, a second apart, a 31 s lesson
   was lost whole. With one, it was saved. NOTES.md allows this, but rule 11 says that a hung editor
   never costs the held minute.
2. **Should a signal ignore input that has already arrived?** With `speech 20s` waiting behind a stuck
   `show`, Ctrl-C saved a lesson without those 20 s, marked complete.
3. **Should a slow editor end the session?** With `--editor`, `speech 1s / insert 0 "x" / retake /
   speech 6s / insert 0 "a" / speech 10m` saves 6 s and exits with 1. Half a surrogate pair, as in
   `insert 0 "\ud83d"`, ends it too. A teacher who isn't watching the terminal would teach on.
4. **Should trouble with lesson.rec cost the held minute?** After a limit on file size was reached, or
   the file was replaced by a copy of itself, it exited with 2 and left final.txt empty. Replacing
   cuts.csv, as some programs do when they save, ends the session too, though the minute is saved.

A wrong result with no warning:

5. **Should the recorder notice another program writing in its files?** Running
   `text aula/lesson.rec > aula/final.txt` in mid-lesson left `olaxola` there at the end, where the
   lesson's text was `xola`. Cutting lesson.rec to 1,000 bytes left no sound that would play. Both
   times the recorder said `saved 1:12.000` and exited with 0. Nothing warns against touching them.
6. **Should a last line with no line end count?** If an editor dies while writing `delete 0 12`, and
   only `delete 0 1` arrives, that edit is recorded and the exit code is 0.
7. **Should playback notice a missing record?** With one sound record removed, a 3 s lesson played as
   2.3 s, and `wav` exited with 0.

A retake that takes too much or too little, and can't be undone:

8. **Should a typo made in silence take the sentence before it?** `silence 1s / speech 20s /
   insert 0 "good" / silence 2s / insert 4 "typo" / silence 1s / retake` takes back 23 s and both edits.
9. **Should key clicks hide a pause?** After a good 20 s sentence, 3 s of quiet with a 2 ms click every
   200 ms, and a 1 s stumble, a retake took back 24 s. And twelve such clicks after a pause count as
   speech, so a retake removed only them, and left the stumble before.
10. **Should a key that bounces count twice?** Two `retake` lines at one instant took back a 1 s
    stumble, and then the good 20 s sentence before it.
11. **Should a trim be able to cost the next retake?** This is the open question in NOTES.md.
    `speech 1s / silence 1s / speech 59.5s / retake / speech 1s / retake` makes two cuts, but with
    `--trim 300ms` the second is refused.

Harmless, but not quite "rounded up to a whole sample": `--trim 0.3333333s` is refused, since it's finer
than a microsecond, and `speech 1.0000009s` makes 48,000 samples and not 48,001.

## 2027-01-08, at 8245fec
No bug found. This review looked where the one above didn't, and its questions still stand.

### What was tried
- Every Unicode character, raw and escaped, through `text` lines, shows, final.txt and playback.
- Odd folders (`.`, `..`, a dangling link, a name that isn't UTF-8), and a folder that's renamed,
  copied, locked or played while recording, or whose name another recorder then takes.
- 2,000 signals at random moments, as in the middle of a line or of `pcm` samples. Each lesson was
  complete, and was a beginning of its input. In a real shell: Ctrl-Z and then `fg`, `bg`, `kill` or a
  closed terminal, and Ctrl-C in a pipeline.
- Real system calls made to fail in turn. None led to exit code 0 with a wrong file. Syncs slowed to
  12 s each didn't hold up live sound.
- Real time: 7 minutes each of live sound, of input stalled in the middle of a sample, of a stopped
  process, of a hung editor and of a `wav` that nobody reads. Nothing was lost or timed out.
- Memory by the clock. It creeps up by about 8 kB a minute, even when idle, but that's no leak: in a
  copy that syncs every millisecond, it leveled off within 200 kB. README.md's figures for time and
  memory are about right.

### For the owner to decide
Each was seen in the built program. The numbers go on from those above.

Losing work:

12. **Should one bad bit cost the rest of a lesson?** With one bit flipped 31 s into an hour, `wav`
    gave 30.72 s, reported the damage and exited with 1. That's as NOTES.md says, but the other
    59 minutes are intact in the file, and no command can play them.
13. **Should Ctrl-C say that it's saving?** This is question 1 with a slow disk and no editor. With
    syncs of 3 s each, Ctrl-C printed nothing for 17 s, and then had saved all 91 s. A second Ctrl-C,
    a second after the first, left 30.72 s and an empty final.txt.

A retake that takes too much or is refused:

14. **Should the recorder warn when `--quiet-level` doesn't suit the room?** Nothing shows the
    microphone's level, so a wrong setting is found by a retake that can't be undone.
    - With a 60 Hz hum that peaks at 1100 in the gaps, a retake after two good 20 s sentences and a
      1 s stumble took back all 45 s. At 900 it took back 1 s. Past the first minute, it's refused.
    - After a good 20 s sentence and a pause, a stumble muttered at a level of 900 counted as quiet,
      so the retake took back the sentence too.
15. **Should a few `text` lines be able to use up the held minute?** A `text` line that changes both
    ends of a file, as a rename may, counts as erasing and typing all that's between. With 20,000
    characters, 53 such lines after `speech 5s / silence 1s` had a retake refused, though the pause
    was only 10.6 s back. With 52 it worked. NOTES.md gives the limit, but the message says only that
    no pause is left.

Small things:
- Removing cuts.csv or final.txt in mid-lesson ends in exit code 2 and no `saved` line, though all the
  sound is saved. The teacher also sees the runtime's advice to programmers, such as "its last writes
  may be lost. To handle that, call Disk.close". A removed final.txt isn't noticed until the end.
- `--at` refuses a time such as `0:02.000`, which is how the messages and cuts.csv print it.
- A terminal cuts a pasted line at 4,095 bytes, so a `samples` line of 4,800 recorded 818, with no
  warning. Files and pipes have no such limit.

# Reviews

## 2027-01-08, at 2326985
No bug found.

### What was tried
- 1,000 random sessions against a model written for this review, at 8 to 48 kHz, with lengths a sample
  either side of each limit, trims, and enough typing to drain the minute early. All 1,812 cuts agreed
  with it, and so did the shows, final.txt, `text`, `text --at` and `wav`.
- Odd lines and options: a byte order mark, Latin-1, half a surrogate pair, text that looks like a
  session, huge numbers, each option's limits, the longest lines, and a lesson of 13 hours.
- Signals alone and in pairs, `nohup`, a terminal that's stopped or hung up, a FIFO, a socket, closed,
  full and non-blocking streams, input a byte at a time, and editors that hang or die.
- A small lesson cut short at every byte, damaged in every byte, and doubled. Links, a limit on file
  size, the program's output as its input, and files moved, replaced or changed while recording.

### For the owner to decide
Each was seen in the built program. Most are deliberate, but could still hurt. Below, `/` separates a
session's lines, and the options are the defaults unless given.

Losing work:
1. **Should a second Ctrl-C lose the held minute?** If a `show` is stuck on a hung editor, the first
   Ctrl-C does nothing visible for 2 s, which invites another. With two, a second apart, a 31 s lesson
   was lost whole. With one, it was saved. NOTES.md allows this, but rule 11 says that a hung editor
   never costs the held minute.
2. **Should a signal ignore input that has already arrived?** With `speech 20s` waiting behind a stuck
   `show`, Ctrl-C saved a lesson without those 20 s, marked complete.
3. **Should a slow editor end the session?** With `--editor`, `speech 1s / insert 0 "x" / retake /
   speech 6s / insert 0 "a" / speech 10m` saves 6 s and exits with 1. Half a surrogate pair, as in
   `insert 0 "\ud83d"`, ends it too. A teacher who isn't watching the terminal would teach on.
4. **Should trouble with lesson.rec cost the held minute?** After a limit on file size was reached, or
   the file was replaced by a copy of itself, it exited with 2 and left final.txt empty. Replacing
   cuts.csv, as some programs do when they save, ends the session too, though the minute is saved.

A wrong result with no warning:

5. **Should the recorder notice another program writing in its files?** Running
   `text aula/lesson.rec > aula/final.txt` in mid-lesson left `olaxola` there at the end, where the
   lesson's text was `xola`. Cutting lesson.rec to 1,000 bytes left no sound that would play. Both
   times the recorder said `saved 1:12.000` and exited with 0. Nothing warns against touching them.
6. **Should a last line with no line end count?** If an editor dies while writing `delete 0 12`, and
   only `delete 0 1` arrives, that edit is recorded and the exit code is 0.
7. **Should playback notice a missing record?** With one sound record removed, a 3 s lesson played as
   2.3 s, and `wav` exited with 0.

A retake that takes too much or too little, and can't be undone:

8. **Should a typo made in silence take the sentence before it?** `silence 1s / speech 20s /
   insert 0 "good" / silence 2s / insert 4 "typo" / silence 1s / retake` takes back 23 s and both edits.
9. **Should key clicks hide a pause?** After a good 20 s sentence, 3 s of quiet with a 2 ms click every
   200 ms, and a 1 s stumble, a retake took back 24 s. And twelve such clicks after a pause count as
   speech, so a retake removed only them, and left the stumble before.
10. **Should a key that bounces count twice?** Two `retake` lines at one instant took back a 1 s
    stumble, and then the good 20 s sentence before it.
11. **Should a trim be able to cost the next retake?** This is the open question in NOTES.md.
    `speech 1s / silence 1s / speech 59.5s / retake / speech 1s / retake` makes two cuts, but with
    `--trim 300ms` the second is refused.

Harmless, but not quite "rounded up to a whole sample": `--trim 0.3333333s` is refused, since it's finer
than a microsecond, and `speech 1.0000009s` makes 48,000 samples and not 48,001.

# Notes

## Rules that must always hold
1. A retake cuts my voice and my typing at the same instant, so my text is then exactly what it was
   when the first removed sample arrived.
2. A retake goes back to the latest qualifying pause that's still held. If there's none, it's refused
   and changes nothing.
3. After any cut, a whole pause or the lesson's start is still held for my next try.
4. Trimming removes only quiet, and never more of it than I asked for. It never reverses an edit that
   the same retake would have kept without it.
5. What has drained is never taken back, and what has been written to disk is never changed, by a
   retake or by another recording.
6. Everything that I didn't take back is in the lesson, once and in order, except for stale edits,
   which never reach it.
7. Replaying the saved edits gives exactly the text that I ended with.
8. The recorder's memory doesn't grow, however long I teach.
9. Once an editor that obeys and answers has caught up, its text is exactly the lesson's, however its
   lines and the recorder's crossed.
10. I never lose the held minute by pressing Ctrl-C again, or to an editor that dies, hangs or answers
    wrongly.
11. `saved` means that each file had just the length that the recorder wrote.

## Other rules
These are the ones that neither SPEC.md nor README.md gives.

### Retakes
- A pause is still held while its last 300 ms (`--pause`) are, so a retake reaches back at most
  59.7 s, even with a trim, or a whole minute to the lesson's start. After a cut, it reaches less far
  until the minute has filled again.
- Typing that doesn't fit in the held minute drains the oldest sound and edits early, so a retake
  can't reach as far.
- The pause at the lesson's start ends at the first loud sample, and has to qualify like any other.
  After a cut to it, the next try has the lesson's first loud sample.
- Even an empty insert or delete stops a trim. An edit that was stale or taken back doesn't, and nor
  does a `text` line that changed nothing.
- An edit at exactly the cut's instant isn't counted in the message or in cuts.csv.
- When a further retake swallows the cut before it, both keep their rows in cuts.csv.
- A refused retake is reported on standard error. It isn't in cuts.csv, and the session goes on.
- The delete and the insert of a `text` line happen at one instant. No retake or signal comes between
  the two.
- Every duration is rounded up to a whole sample, and a printed time is rounded down to a millisecond.
  So `--at` may show an edit that's less than a sample later, and if `--pause` rounds up to a whole
  minute, only the lesson's start can qualify.

### Editors
- A `show` is printed even if the text comes out the same, or the cut can't be added to cuts.csv. The
  cut is listed and reported first.
- A stale `text` line is dropped and counted even if it changes nothing or is too long.
- A stale edit that's a bad line, because it's overdue or cut short, isn't counted among the dropped.
  A late answer is still accepted, if no overdue edit came before it.
- Dropped edits are reported once for each wait, however many `show` lines it had.
- A CR alone doesn't end a line.
- Without `--editor`, any `shown` is a bad line.
- Recording waits with no time limit for an editor that isn't reading. A signal then saves the lesson
  after up to 2 s more, and may leave that `show` unsent or cut short.

### Signals
- `saving the lesson` is printed once, even if the input has already ended. After a signal, a message
  that nobody reads is dropped after about 5 s.
- Of several signals, the program ends by SIGTERM if that came, or else by SIGINT, or else by SIGHUP,
  even if the save failed.
- A signal that it was started to ignore, as by `nohup`, stays ignored. One that comes before the
  session has been opened, as while it waits for a named pipe's writer, just ends it.

### Files
- lesson.rec and cuts.csv are synced about twice a second, even while no input arrives.
- Whatever loses the held minute also loses what had drained but wasn't yet on disk. That's up to
  64 KiB, and any writes since the last good sync. final.txt may then be empty.
- A failure to sync counts as a failure to write. The recorder doesn't wait for room on a full disk.
- If cuts.csv or final.txt can't be written, the session ends. The held minute is still saved, but the
  lesson gets no end mark.
- lesson.rec's length is checked about twice a second, though a `show` that's stuck can put off the
  end by 2 s. A change to cuts.csv is noticed at the next cut or at the end, and one to final.txt at
  the end. If it comes while the end mark is being synced, it's reported, but the mark stays.
- Recording waits while standard error is full, and so do the checks of length.

### Playback
- A lesson that's still being recorded counts as unfinished.
- `wav` doesn't check that edits fit the text, and can't read a lesson from a pipe.
- `wav` refuses sound of over 4 GiB, which is 12.4 hours at 48 kHz. The lesson itself has no limit.
- `--at` refuses a time that's too long for a duration, which is many thousands of years.

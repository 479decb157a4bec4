# Notes

## Open questions
None.

## Rules that must always hold
1. A retake cuts my voice and my typing at the same instant.
2. Replaying the saved edits gives exactly the text that I ended with.
3. A retake goes back to the latest qualifying pause that's still held. If there's none, it's refused
   and changes nothing.
4. What has been written to disk is never changed, by a retake or by another recording.
5. Everything that I didn't take back is in the lesson, once and in order. A stale edit counts as
   taken back.
6. The recorder's memory doesn't grow, however long I teach.
7. After a retake, my text is exactly what it was when the first removed sample arrived.
8. Nothing that has drained is ever taken back.
9. Once an editor that obeys and answers has caught up, its text is exactly the lesson's, however its
   lines and the recorder's crossed.
10. No stale edit ever reaches the lesson, and no other edit is dropped.
11. An editor that dies, hangs or answers wrongly never costs me the held minute.
12. Trimming removes only quiet, and never more of it than I asked for.
13. Trimming never reverses an edit that the same retake would have kept without it.
14. Pressing Ctrl-C again never costs me the held minute.
15. `saved` means that each file had just the length that the recorder wrote.
16. After any cut, a whole pause or the lesson's start is still held for my next try.

## Other rules
- A pause qualifies if the loud samples between its end and the next pause, or the retake if that
  comes first, add up to at least 20 ms (`--min-speech`). They needn't be in a row. A pause that no
  speech has followed doesn't qualify, even if I typed in it.
- `--min-speech` must be at least 0s and under 1m. With 0s, one loud sample is enough.
- A click breaks a run of quiet, and a long run of loud typing can count as speech.
- The cut removes any later clicks with the rest. It falls at the latest of these:
  - `--trim` before the pause's end. That's at least 0s, which is the default, and under 1m.
  - `--pause` after the end of the last loud sample before the pause, even a click or one that has
    drained. If there's none, this is the lesson's start.
  - The instant of my last edit at or before the pause's end, even an empty insert or delete. An edit
    that was stale or taken back doesn't count, and nor does a `text` line that changed nothing.
  - `--pause` after the oldest sample that's still held, once any sound has drained.
- Every retake trims afresh, even at a pause that was trimmed before. The message and cuts.csv give
  the place where the cut fell, and count the trimmed quiet in what was taken back.
- An edit at exactly the cut's instant stays, and isn't counted in the message or in cuts.csv. So
  what I load before any sound survives every retake.
- The quiet before the lesson's first loud sample is a pause however short it is, even if there's
  none. It ends at that sample, and has to qualify like any other. After a cut to it, the next try
  has the lesson's first loud sample, and so can be taken back too.
- A pause is still held while its last 300 ms (`--pause`) are, so a retake reaches back at most
  59.7 s, even with a trim. A shorter one at the lesson's start is held only while no sound has
  drained, which is up to a whole minute. After a cut, a retake reaches less far until the minute has
  filled again.
- Each further retake goes back one more qualifying pause. Its cut then swallows the one before, and
  both keep their rows in cuts.csv.
- A refused retake is reported on standard error. It isn't in cuts.csv, and the session goes on.
- With `--editor`, each retake that reverses an edit prints a `show`, even if the text comes out the
  same, or the cut can't be added to cuts.csv. The cut is listed and reported first.
- From a `show` until the latest one is answered, every edit is stale, and is dropped unchecked. So
  is a `text` line that changes nothing or is too long. Without `--editor`, any `shown` is a bad line.
- A stale edit is a bad line after more than 5 s of sound since the latest `show`, and then isn't
  counted among the dropped. A late answer is still accepted, if no such edit came before it.
- With `--editor`, a last line with no LF isn't counted among the dropped, even if it would have been
  stale. A CR alone doesn't end a line.
- Dropped edits are reported once for each wait, however many `show` lines it had.
- A `text` line becomes at most a delete and then an insert, at one instant. No retake or signal
  comes between the two.
- If a `show` can't be written, the session ends with 2, and the lesson is saved complete. While the
  editor isn't reading, recording waits with no time limit, and the syncs go on. A signal then saves
  the lesson after up to 2 s more, and may leave that `show` unsent or cut short.
- The held minute has room for 65,536 edits, which may type or erase 2,097,152 characters in all.
  Typing that doesn't fit drains the oldest sound and edits early, so a retake can't reach as far.
- Fixed memory also limits the text to 1,048,576 characters, and a session's line to 16 MiB.
- A bad line, an edit that doesn't fit the text or a failure to read ends the session. All that came
  before is saved as a complete lesson.
- The first SIGINT, SIGTERM or SIGHUP prints `saving the lesson` within a second, even if the input
  has already ended. The lesson is then saved, however many more come. Input that it hadn't reached
  is ignored, even if it had arrived. A message that nobody reads is dropped after about 5 s.
- It then ends by SIGTERM if that came, or else by SIGINT, or else by SIGHUP, even if the save failed.
  A signal that it was started to ignore, as by `nohup`, stays ignored. One that comes before the
  session has been opened, as while it waits for a named pipe's writer, just ends it.
- SIGQUIT, or a save that's still going a minute after the first signal, is the same as a kill.
- A kill, a power cut or a failure to write or sync lesson.rec loses the held minute, and what had
  drained but wasn't yet on disk. That's up to 64 KiB, and any writes since the last good sync. The
  lesson then has no end mark, and final.txt may be empty.
- A full disk is such a failure, and so costs the held minute. The recorder doesn't wait for room.
- lesson.rec and cuts.csv are synced about twice a second, even while no input arrives.
- Recording waits while standard error is full, and so do those syncs and the checks of length.
- If cuts.csv or final.txt can't be written, the session ends with 2. The held minute is still saved,
  but the lesson gets no end mark.
- A file that's longer or shorter than what the recorder wrote can't be written, and is left as it
  is. So a change to lesson.rec costs the held minute.
- lesson.rec's length is checked about twice a second, though a `show` that's stuck can put off the
  end by 2 s. A change to cuts.csv is noticed at the next cut or at the end, and one to final.txt at
  the end. If it comes while the end mark is being synced, it's reported, but the mark stays.
- `text` and `wav` play an unfinished or damaged lesson up to the fault, report it, and exit with 1,
  or with 2 if a read failed. A lesson that's still being recorded counts as unfinished.
- Playback may not notice whole records that were removed, repeated or swapped.
- `wav` doesn't check that edits fit the text, and can't read a lesson from a pipe.
- `wav` refuses sound of over 4 GiB, which is 12.4 hours at 48 kHz. The lesson itself has no limit.
- `--at` refuses a time that's too long for a duration, which is many thousands of years.
- A duration is rounded up to a whole sample, and a printed time is rounded down to a millisecond. So
  `--at` may show an edit that's less than a sample later, and if `--pause` rounds up to a whole
  minute, only the lesson's start can qualify.

# Notes

## Open questions
- **Which pause is "the previous" one?** A teacher usually stops talking before pressing retake, and
  cutting back to that silence would keep the stumble. So a pause only qualifies once speech has
  followed it. The price is that a slip typed in silence takes the sentence before it along too.
- **Where in the pause is the cut?** At its end, where speech resumed, so that what was typed during
  the pause is kept. An edit at exactly that instant is reversed.
- **Is the start of the lesson a pause?** No. A stumble in the first sentence can be taken back only
  if the lesson began with a pause's worth of quiet.
- **What counts as speech?** Any sample above the quiet level, which is enough for simulated sound.
  With a real microphone, a loud key click would count too, and end a pause.
- **What if a minute of typing doesn't fit in fixed memory?** The oldest sound and edits go to disk
  early, together. Nothing is lost, but a retake can't reach as far.
- **Should a bad line end the session?** It does, and so a mistyped `retake` saves the stumble and
  records no more. Skipping it would keep recording, but a skipped edit would shift all later ones.
- **Should a full disk cost the held minute?** It does. The recorder could instead wait for room, but
  would take no input meanwhile.
- **Should recording wait for its messages to be read?** It does, and so do its syncs, once standard
  error is full. The alternative is to drop messages, and a refused retake is reported nowhere else.
- **Should playback notice whole records that were removed, repeated or swapped?** Each has its own
  checksum, so it only does if an edit no longer fits. Chaining them would need a new format.

## Rules that must always hold
1. A retake cuts my voice and my typing at the same instant.
2. Replaying the saved edits gives exactly the text that I ended with.
3. A retake goes back to the latest pause that's still held. If there's none, it's refused and
   changes nothing.
4. What has been written to disk is never changed, by a retake or by another recording.
5. Everything that I didn't take back is in the lesson, once and in order.
6. The recorder's memory doesn't grow, however long I teach.

## Other rules
- A pause is still held while its last 300 ms are, so a retake reaches back at most 59.7 s. After a
  cut it reaches less far, until the minute has filled again.
- Each further retake goes back one more pause. Its cut then swallows the one before, and both keep
  their rows in cuts.csv.
- A refused retake is reported on standard error. It isn't in cuts.csv, and the session goes on.
- The held minute has room for 65,536 edits, which may type or erase 2,097,152 characters in all.
- Fixed memory also limits the text to 1,048,576 characters, and a session's line to 16 MiB.
- A bad line, an edit that doesn't fit the text or a failure to read ends the session. All that came
  before is saved as a complete lesson.
- SIGINT, SIGTERM and SIGHUP save the lesson, and then end the program by that signal. Input that it
  hadn't reached is ignored, even if it had arrived. A message that nobody reads is dropped after
  about 5 s. A second Ctrl-C, SIGQUIT or a save that takes over a minute is the same as a kill.
- A kill, a power cut or a failure to write or sync lesson.rec loses the held minute, and what had
  drained but wasn't yet on disk. That's up to 64 KiB, and any writes since the last good sync. The
  lesson then has no end mark, and final.txt may be empty.
- lesson.rec and cuts.csv are synced about twice a second, even while no input arrives.
- If cuts.csv or final.txt can't be written, the session ends with 2. The held minute is still saved,
  but the lesson gets no end mark.
- `text` and `wav` play an unfinished or damaged lesson up to the fault, report it, and exit with 1,
  or with 2 if a read failed. A lesson that's still being recorded counts as unfinished.
- `wav` doesn't check that edits fit the text, and can't read a lesson from a pipe.
- `wav` refuses sound of over 4 GiB, which is 12.4 hours at 48 kHz. The lesson itself has no limit.
- A duration is rounded up to a whole sample, and a printed time is rounded down to a millisecond. So
  `--at` may show an edit that's less than a sample later, and a `--pause` that rounds up to a whole
  minute never qualifies.

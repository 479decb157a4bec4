# Notes

## Open questions
- **Which pause is "the previous" one?** A teacher usually stops talking before pressing retake, and
  cutting back to that silence would keep the stumble. So a pause only qualifies once speech has
  followed it. The price is that a slip typed in silence takes the sentence before it along too.
- **Where in the pause is the cut?** At its end, where speech resumed, so that what was typed during
  the pause is kept. An edit at exactly that instant is reversed.
- **Is the start of the lesson a pause?** No. A stumble in the first sentence can be taken back only
  if the lesson began with a pause's worth of quiet.
- **What if a minute of typing doesn't fit in fixed memory?** The oldest sound and edits go to disk
  early, together. Nothing is lost, but a retake can't reach as far.

## Rules that must always hold
1. A retake cuts my voice and my typing at the same instant.
2. Replaying the saved edits gives exactly the text that I ended with.
3. A retake goes back to the latest pause that's still held. If there's none, it's refused and
   changes nothing.
4. What has been written to disk is never changed, by a retake or by another recording.
5. Everything that I didn't take back is in the lesson, once and in order.
6. The recorder's memory doesn't grow, however long I teach.

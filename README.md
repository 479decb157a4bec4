# retake
`retake` records a coding lesson, and lets the teacher take back a stumble without editing afterward.
It holds the last minute of sound and typing in memory. When you ask for a retake, it cuts the sound
back to the previous pause in your speech, and reverses the edits that you made since. Anything older
drains to disk and is never changed, so memory stays fixed however long you teach.

It doesn't open a microphone or watch an editor itself. It reads a *session*, which has a line for
each sound, edit and retake, from a file or from another program.

## A first lesson
Build the program in the project's top folder, with `stet build -o tmp/retake`. In this session, a
teacher types the first line of a function and pauses. She then misspells `print` and deletes the
function's name, so she asks for a `retake` and tries again.

```
$ cat demo/aula.txt
# "Hoje vamos escrever uma função."
speech 3s
insert 0 "def saudação(nome):\n"
silence 600ms

# "Agora a gente imprime... opa, apaguei o nome!"
speech 2s
insert 20 "    pirnt("
delete 4 8
speech 1s
silence 1s
retake

# "Agora a gente imprime a saudação."
speech 2.5s
insert 20 "    print(f'Olá, {nome}!')\n"
silence 500ms
$ tmp/retake record tmp/aula demo/aula.txt
0:07.600 took back 0:04.000 and 2 edits, to 0:03.600
saved 0:06.600 with 1 cut
```

The retake came 7.6 s into the session, and went back to the end of the pause, at 3.6 s. The lesson is
now in tmp/aula, without the stumble. To record it again, remove that folder or name another one.

You can print the lesson's final text, print its text at an earlier time, or save its sound.

```
$ tmp/retake text tmp/aula/lesson.rec
def saudação(nome):
    print(f'Olá, {nome}!')
$ tmp/retake text tmp/aula/lesson.rec --at 4s
def saudação(nome):
$ tmp/retake wav tmp/aula/lesson.rec > tmp/aula.wav
```

`--at` takes a duration, or a time as the program prints it. That's any number of minutes, a colon,
two digits of seconds under 60, and optionally a point and three digits. So `1:01.500` is `61500ms`.

## Writing a session
`record FOLDER [SESSION]` reads the session from a file, or from standard input as it arrives. Only
sound moves the clock, so an edit or a retake happens right after the sound above it.

| Line | What it does |
|-|-|
| `speech 1.5s`, `silence 300ms` | Adds simulated sound. Speech is a buzz, at a level of 8000. |
| `samples 12 -340 9000` | Adds microphone samples, which are mono and 16-bit. |
| `pcm 480` | Adds that many samples, which follow the line's end as raw bytes, low byte first. |
| `insert 4 "olá\n"` | Inserts a JSON string, after the first 4 characters (Unicode code points). |
| `delete 4 2` | Deletes 2 characters, after the first 4. |
| `text "olá\n"` | Gives the whole text as a JSON string, as after loading or formatting a file. |
| `retake` | Goes back to the latest qualifying pause that's still held, or is refused. |
| `shown 1` | Answers `show 1`, as "Connecting an editor" explains. |

Blank lines and those that start with `#` are skipped. There are 48,000 samples a second, unless you
give `--rate`.

A `text` line is recorded as ordinary edits. The longest beginning that the old and new texts share is
kept, and then the longest ending of what remains. What's between becomes one delete and then one
insert, leaving out either if it's empty.

A line is *bad* if it's malformed or longer than 16 MiB, or if its edit is outside the text or would
make it longer than 1,048,576 characters. A bad line ends the session, and a bad edit isn't applied,
even in part.

## Where a retake cuts
A pause is at least 300 ms (`--pause`) in which no sample is loud, which means further than 1000 from
zero (`--quiet-level`). The quiet before the lesson's first loud sample is a pause too, even if
there's none, so a first sentence can be taken back. If that's shorter than `--pause`, it's held only
until some sound drains.

A pause qualifies if the loud samples between its end and the next pause, or the retake, add up to at
least 20 ms (`--min-speech`, from 0s to under 1m). So the click of the retake key goes along with the
stumble. With 0s, one loud sample is enough. This has two limits:
- A click still breaks a run of quiet, so quiet with clicks in it may not be a pause.
- A long run of loud typing can count as speech.

A retake can't be undone, so take care:
- A slip typed in silence takes the sentence before it, since a pause only qualifies once speech
  follows it.
- A key that bounces takes back twice, since each further retake goes back one more pause.
- `--quiet-level` has to lie between the room's noise and your softest speech. If it's below the
  noise, there are no pauses, so a retake takes the whole lesson or is refused. If it's above a soft
  stumble, that counts as quiet, and the sentence before it goes too.

By default, the cut falls at the pause's end. An edit at exactly the cut's instant stays, so starter
code that's loaded before any sound survives every retake.

Words begin softly, so a cut at the pause's end can leave the start of a stumble in the lesson.
`--trim DURATION` (from 0s, the default, to under 1m) moves each cut earlier, into the pause. It's
rounded up to a whole sample. The same pause is chosen, and the cut falls at the latest of these:
- DURATION before the pause's end.
- `--pause` after the last loud sample before that pause, even a click, so that a whole pause is left
  before the next try. If there's no such sample, this is the lesson's start.
- The instant of the last edit at or before the pause's end. That edit stays.
- Once any sound has drained, `--pause` after the oldest sample that's still held, so that the next
  try can be taken back too.

Every retake trims afresh, even at a pause that was trimmed before. The message and `cuts.csv` give the
place where the cut fell, and count the trimmed quiet in what was taken back.

## Ending a lesson
To end a lesson, end its input or press Ctrl-C. The recorder then saves the held minute, and prints a
line that begins with `saved`. It does the same after a bad line, a failure to read the session or a
`show` that can't be written, so all that came before is a complete lesson.

Ctrl-C, SIGTERM and SIGHUP all print `saving the lesson` within a second, and any input that the
recorder hadn't reached is ignored. Saving may take a while on a slow disk, or if an editor has hung.
Pressing Ctrl-C again does no harm, but the recorder gives up a minute after the first signal.

You can lose the held minute if it gives up, and to SIGQUIT, a kill, a power cut or a failure to write
`lesson.rec`, as on a full disk. The lesson is then unfinished. `text` and `wav` play an unfinished or
damaged lesson as far as the fault, and then report it.

Every command ends with one of these exit codes.

| Exit code | What it means |
|-|-|
| 0 | The lesson was saved or played. |
| 1 | The session had a bad line, or the lesson couldn't be played in full. |
| 2 | An option was wrong, a file couldn't be read or written or was changed, or a `show` couldn't be written. |

After a signal, the program ends by that signal instead, so a shell shows 130 for Ctrl-C.

## What it writes
The folder has to be new or empty, and gets three files.
- `lesson.rec` is the continuous lesson, with its sound and edits together. It gets an end mark once
  all three files have been saved. src/lesson.stet gives its format.
- `cuts.csv` has a row for each cut. That says when it was asked for, where in the lesson it fell, and
  how many samples and edits it removed.
- `final.txt` is the lesson's text when the session ended.

**Don't change these files while recording,** as `text aula/lesson.rec > aula/final.txt` would. Reading
them is harmless. If one is longer or shorter than what the recorder wrote, it names the file, repairs
nothing, and leaves the lesson with no end mark and no `saved` line. For `lesson.rec`, that ends the
session within about a second, and the held minute is lost. For the other two, it may not notice until
the end, and the held minute is still saved. A change of the same length may go unnoticed.

## Connecting an editor
Run `record FOLDER --editor`, write the session to its standard input, and read its standard output.
Both are UTF-8. The lesson's text starts empty, so send a `text` line if the editor has any, and then
each change in order, as `insert`, `delete` or `text`. Sound and retakes share that input, so write
whole lines, and never between `pcm` and the end of its samples.

End each line with LF. A last line without one was cut short, so it's a bad line whatever its event,
and none of it is applied. A blank line, a comment and the samples after `pcm` need none.

Each retake that reverses at least one edit prints this at once. Nothing else goes to standard output.

    show N CURSOR "text"

- N counts these lines from 1.
- CURSOR is the position of the earliest edit reversed, or just after the restored characters if that
  was a delete. Like all positions, it counts code points, and not bytes or UTF-16 units.
- The text is the whole text after the retake, as a JSON string, with letters such as ç unescaped.
  Only LF ends the line, which may be a little over 6 MiB long.

The editor replaces all its text with that, moves its cursor, and sends `shown N` before any further
edit. It doesn't send the replacement as an edit. N must have been printed, and be higher than any
answered before, so an editor that finds several shows waiting need only answer the last. Any other
`shown` is a bad line.

From a `show` until the answer to the latest one, every edit is stale, since it was made to text
that's gone. It's dropped unchecked, and a `text` line counts as one. Sound and retakes go on. When
the wait or the session ends, the number dropped is reported on standard error. A stale edit is a bad
line if it's malformed, or if more than 5 s of sound has arrived since the latest `show`, counting any
that was taken back.

Here a file plays the editor's part. Of the recorder's four lines, only `show` is on standard output.

```
$ cat demo/editor.txt
text "# aula\n"
speech 1s
insert 7 "pirnt"
retake
# The editor hasn't read the show yet, so this key is stale.
insert 12 "("
# Now it has replaced its text.
shown 1
speech 1s
insert 7 "print()\n"
$ tmp/retake record tmp/live --editor < demo/editor.txt
0:01.000 took back 0:01.000 and 1 edit, to 0:00.000
show 1 7 "# aula\n"
0:01.000 dropped 1 stale edit
saved 0:01.000 with 1 cut
$ tmp/retake text tmp/live/lesson.rec
# aula
print()
```

If a `show` can't be written, the cut stands and the session ends. While the editor isn't reading,
recording may wait, though what has drained is still synced to disk. So keep reading while you write,
or each side may wait for the other. If standard error is a pipe, read that too, since the syncs do
wait while it's full.

Without `--editor`, standard output stays empty, no edit is stale, and the last line needs no LF.

## Speed and memory
An hour at 48 kHz records in under a second, in about 22 MB of memory. The longest line that a
session may have briefly takes about 100 MB more. A retake takes at most about 7 ms to find its pause.

## What's proved
A proved rule holds for every input, and `stet prove` checks that it does. A tested one has only been
tried on some inputs, by `stet test --scripts`.

The proofs follow an event from when its line has been read (`Recording.handle`) until its sound or
edit is handed to the writer of `lesson.rec` (`lesson.Writer.add`). Reading options and lines,
printing a `show`, and the bytes in `lesson.rec` are only tested. Most of the rules suppose that no
write has failed and that no other program changes the files, and none covers a crash.

### Recording
- Each sound, and each edit that isn't stale, is added to the end of the lesson, as it was given. Such
  an edit is only refused if it's outside the text or would make it too long.
- A `text` line that isn't stale makes the lesson's text exactly that, by adding edits. If it's too
  long, nothing changes. That it adds at most one delete and one insert is only tested.
- There's room to hold 60 s of sound and 65,536 edits, which may type or erase 2,097,152 characters.
  That room never changes size. Sound and edits drain together, and during a session only as far as
  it takes to make room.
- Less than 64 KiB of what has drained is left waiting to be written.

### Retakes
- A retake chooses the latest qualifying pause that's still held, which may be the lesson's start. If
  there's none, it changes nothing.
- What it removes has at least `--min-speech` of loud samples, though they may all be clicks.
- The cut falls at the latest of the four limits in "Where a retake cuts". With no trim, that's the
  pause's end.
- Trimming removes only quiet, and no more than `--trim`. It reverses no edit that a cut at the
  pause's end would have kept.
- After any cut, a whole pause or the lesson's start is still held, and leads right up to the cut.
- A retake removes all the sound and edits after the cut, and leaves what came before. The text is
  then exactly what it was when the first removed sample arrived.
- It never takes back a sample or an edit that has drained.

### With `--editor`
- A retake makes a `show` if it reverses an edit, and not otherwise. Edits are stale from then until
  the latest `show` is answered, and at no other time. A stale edit changes nothing in the lesson.
- If an editor follows "Connecting an editor", its text is exactly the lesson's once it has answered
  the latest `show`, however late. src/screen.stet says what such an editor does.
- `shown N` is accepted if that `show` was made and N is higher than any answered before. Any other
  answer is refused, and leaves the held minute as it was.

### Saving
- When the input ends, or a bad line or an unsent `show` ends the session, the recorder goes on to
  save the held minute. A failure in finishing `final.txt` or `cuts.csv` can't stop that. That an
  earlier failure of `cuts.csv` can't is only tested.
- Before each event, it checks whether it has been told to stop. That a signal tells it so, and that
  the save is then completed, is only tested.
- By the end, the writer has been given all that wasn't taken back and nothing else, once and in
  order, with each edit at its instant.
- Replaying those edits gives exactly the lesson's text, and that text is written to `final.txt`.
  That the file has that name, and holds nothing else, is only tested.
- All three files pass a check of their length just before the end mark is written, and again after
  its sync, before `saved`. That the check notices a wrong length is only tested.

### The whole program
The code that holds, edits and cuts the lesson can't crash on a bad index or an overflow, unless a
count passes 2^56. That leaves out reading the session and writing the files. The compiler also checks
that the program only creates files and adds to their ends, and never prints a message in a way that
a signal can't interrupt. A time that `--at` accepts is proved never to be negative.

## What's only tested
- The writer's bytes read back as the pieces that it was given, so replaying the *file* gives
  `final.txt`. An hour's lesson is compared sample by sample, and edits are tried at a block's end.
- Random sessions go through the built program, and all that it writes and plays is compared with a
  model. That covers reading options and sessions, passing each event on, the list of cuts, playback,
  the 5 s limit and the reports of dropped edits.
- Editors lag, hang and die on real pipes, even in the middle of a `show`. On a simulated machine,
  the syncs go on while one hangs, and input breaks off at every byte of a line.
- The whole process's memory is fixed. Its peak is compared between short and long runs of an
  ordinary lesson, of up to 200,000 retakes or shows, and of single lines of sound. This needs
  Linux's /proc.
- A power cut spares what was written over a second earlier, and its rows in `cuts.csv`. The disk is
  a simulated one with quick syncs, and the input comes at any pace.
- Signals are sent alone and in random series, even with a hung editor, a slow or stalled disk, a
  backlog of input or messages that nobody reads.
- Files are made longer or shorter at random points in a session, and during the save.
- Other tests try crashes, a stalled or full disk, a failure of each write and sync from a retake on,
  input that breaks off, and two recorders in one folder.

The tests of the whole command are in src/scenes/, which has a file for each topic. The scripts in
test/ run the built program.

## What's checked as it runs
- Each edit is checked against the text, when it's recorded and again when `text` replays it.
- Playback checks each record's checksum and size, and the end mark. It may not notice whole records
  that were removed, repeated or swapped.

# retake
Records a coding lesson, and holds its last minute back, so that a teacher can take back a stumble
before it reaches the file. A retake cuts the sound back to the previous pause in speech, and
reverses the edits made since. Older material drains to disk, so memory stays fixed.

    $ stet build -o tmp/retake
    $ tmp/retake record tmp/aula demo/aula.txt
    0:07.600 took back 0:04.000 and 2 edits, to 0:03.600
    saved 0:06.600 with 1 cut
    $ tmp/retake text tmp/aula/lesson.rec
    def saudação(nome):
        print(f'Olá, {nome}!')
    $ tmp/retake text tmp/aula/lesson.rec --at 4s
    def saudação(nome):
    $ tmp/retake wav tmp/aula/lesson.rec > tmp/aula.wav

## Sessions
`record FOLDER [SESSION]` reads events from a file, or from standard input as they arrive. Only sound
moves the clock, so an edit or a retake happens right after the sound above it.

| Line | Event |
|-|-|
| `speech 1.5s`, `silence 300ms` | Simulated sound. Speech is a buzz, at a level of 8000 |
| `samples 12 -340 9000` | Microphone samples, which are mono and 16-bit |
| `pcm 480` | That many samples follow the line's end as raw bytes, low byte first |
| `insert 4 "olá\n"` | Inserts a JSON string, after the first 4 characters (Unicode code points) |
| `delete 4 2` | Deletes 2 characters, after the first 4 |
| `retake` | Goes back to the end of the latest qualifying pause that's still held, or is refused |

Blank lines and those that start with `#` are skipped. There are 48,000 samples a second (`--rate`).
The end of the input, or Ctrl-C, saves the held minute.

## Where a retake cuts
A pause is at least 300 ms (`--pause`) in which no sample is loud, which means further than 1000 from
zero (`--quiet-level`). The quiet before the lesson's first loud sample is a pause too, even if
there's none, so a first sentence can be taken back. If that's shorter than `--pause`, it's held only
until some sound drains.

A pause qualifies if the loud samples between its end and the next pause, or the retake, add up to at
least 20 ms (`--min-speech`, from 0s to under 1m). So the click of the retake key goes along with the
stumble. With 0s, one loud sample is enough. This has two limits:
- A click still breaks a run of quiet, so quiet with clicks in it may not be a pause.
- A long run of loud typing can count as speech.

The cut falls at the pause's end. An edit at exactly that instant stays, so starter code that's loaded
before any sound survives every retake.

## What it writes
The folder has to be new or empty.
- `lesson.rec` is the continuous lesson, sound and edits together. src/lesson.stet gives its format.
- `cuts.csv` has a row for each cut: when it was asked for, where in the lesson it fell, and how many
  samples and edits it removed.
- `final.txt` is the editor's text when the session ended.

It exits with 1 for a mistake in a session or a lesson, and 2 for a bad option or trouble with a file.

An hour at 48 kHz records in under a second, in about 22 MB of memory. The longest line that a
session may have briefly takes about 100 MB more. A retake takes at most about 7 ms to find its pause.

## What's proved
The proofs begin with a parsed event (`Recording.handle`), and end where pieces of the lesson are
handed to the file's writer (`lesson.Writer.add`). They cover the calls that return, and most of
them suppose that no write has failed.
- Each sound and each edit is added to the end of the lesson, as it was given. An edit is only
  refused if it's outside the text or would make it too long.
- A retake chooses the latest qualifying pause that's still held, which may be the lesson's start. If
  there's none, it changes nothing.
- It never removes just a click: what goes has at least `--min-speech` of loud samples. That the
  options reach the recorder as the right numbers of samples is only tested.
- It removes the sample that ends that pause, and all the sound and edits after it, and leaves what
  came before. The text is then exactly what it was when that sample arrived.
- It never takes back a sample or an edit that has drained.
- By the end, the writer has been given all that wasn't taken back and nothing else, once and in
  order, with each edit at its instant.
- Replaying those edits gives exactly the editor's text, and that text is written to `final.txt`.
  That the file has that name, and holds nothing else, is only tested.
- Once the last minute is being saved, trouble with another file can't stop that. That a session
  gets that far is only tested.
- A check for a signal comes before each event. That the check notices one is only tested.
- The rings have room for 60 s of sound, 65,536 edits and 2,097,152 characters, and never change
  size. Sound and edits drain together, and during a session only as far as it takes to make room.
- The writer keeps less than 64 KiB waiting after each piece, and decoding samples undoes encoding
  them.
- No index, sum or requirement can fail in src/recording.stet, the recorder, its rings, its text or
  the search for a pause. They panic only if a count passes 2^56. That leaves out the writer and the
  session's reader.

The compiler also checks that the program only creates files and adds to their ends, and that it
never uses the call for standard error that a signal can't interrupt.

## What's only tested
- That the writer's bytes read back as the pieces that it was given, and so that replaying the
  *file* gives `final.txt`. An hour's lesson is compared sample by sample, and edits are tried at a
  block's end.
- Reading options and sessions, passing each event on, the list of cuts, and playback. Random
  sessions go through the built program, and all that it writes and plays is compared with a model.
- That the whole process's memory is fixed. Its peak is compared between short and long runs: of an
  ordinary lesson, of up to 200,000 retakes, and of single lines of sound. This needs Linux's /proc.
- That a power cut spares what was written over a second earlier, and its rows in `cuts.csv`. The
  disk is a simulated one with quick syncs, and the input comes at any pace.
- Signals, even with a backlog of input or with messages that nobody reads.
- Crashes, a stalled or full disk, a failure of each write and sync from a retake on, input that
  breaks off, and two recorders in one folder.

## What's checked as it runs
- Each edit is checked against the text, when it's recorded and again when `text` replays it.
- Playback checks each record's checksum and size, and the end mark. It may not notice whole records
  that were removed, repeated or swapped.

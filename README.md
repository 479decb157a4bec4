# retake
Records a coding lesson, and holds its last minute back, so that a teacher can take back a stumble
before it reaches the file. A retake cuts the sound back to the previous pause in speech, and
reverses the edits made since. Older material drains to disk, so memory stays fixed.

    $ stet build -o tmp/retake
    $ tmp/retake record tmp/aula demo/aula.txt
    0:07.600 took back 0:04.000 and 2 edits, to 0:03.600
    saved 0:06.600 with 1 cut
    $ tmp/retake text tmp/aula/lesson.rec
    def saudação(nome):
        print(f'Olá, {nome}!')
    $ tmp/retake text tmp/aula/lesson.rec --at 4s
    def saudação(nome):
    $ tmp/retake wav tmp/aula/lesson.rec > tmp/aula.wav

## Sessions
`record FOLDER [SESSION]` reads events from a file, or from standard input as they arrive. Only sound
moves the clock, so an edit or a retake happens right after the sound above it.

| Line | Event |
|-|-|
| `speech 1.5s`, `silence 300ms` | Simulated sound. Speech is a buzz, at a level of 8000 |
| `samples 12 -340 9000` | Microphone samples, which are mono and 16-bit |
| `pcm 480` | That many samples follow the line's end as raw bytes, low byte first |
| `insert 4 "olá\n"` | Inserts a JSON string, after the first 4 characters (Unicode code points) |
| `delete 4 2` | Deletes 2 characters, after the first 4 |
| `retake` | Goes back to the end of the latest pause that speech has followed, or is refused |

Blank lines and those that start with `#` are skipped. There are 48,000 samples a second (`--rate`).
A pause is at least 300 ms (`--pause`) in which no sample is further than 1000 from zero
(`--quiet-level`). The end of the input, or Ctrl-C, saves the held minute.

## What it writes
The folder has to be new or empty.
- `lesson.rec` is the continuous lesson, sound and edits together. src/lesson.stet gives its format.
- `cuts.csv` has a row for each cut: when it was asked for, where in the lesson it fell, and how many
  samples and edits it removed.
- `final.txt` is the editor's text when the session ended.

It exits with 1 for a mistake in a session or a lesson, and 2 for a bad option or trouble with a file.

An hour at 48 kHz records in under a second, in about 22 MB of memory. A retake takes at most about
5 ms to find its pause.

## What's proved
These hold of the recorder in memory (src/recorder.stet), for every call that returns:
- A retake chooses the latest pause that's still held. If there's none, it changes nothing.
- It removes all the sound and all the edits from one instant on, and leaves what came before.
- It never takes back a sample or an edit that has drained.
- Replaying the edits that weren't taken back gives exactly the editor's text.
- Sound and edits drain together, and hearing more sound only drains what no longer fits.

The compiler also checks that the program only creates files and adds to their ends.

## What's only tested
- That what drains reaches the file once, in order and intact, and so that replaying the *file* gives
  `final.txt`. The recorder is compared with a model that keeps everything, and an hour's lesson is
  compared sample by sample.
- Reading sessions, turning seconds into samples, the list of cuts, and playback.
- Fixed memory: an hour's peak is compared with that of ten minutes.
- Signals, crashes, power cuts, a full disk, and two recorders in one folder.

Playback checks each record's checksum as it runs.

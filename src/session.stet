// Reads a session: what the microphone, the editor and the retake button did, in order, with a line
// for each event. README.md lists the lines.
import io
import json
import time
import ./document { Edit }
import ./pcm { Rate }

// This has room for an insert of the longest text, even with each character as two \u escapes.
const max_line_bytes = 16 * document.max_chars

const byte_order_mark = "\u{feff}"

const simulated_block = 4096
const voice_pitch = 200
const voice_level = 8000

pub type Event = sound([i16]) | change(Edit) | text(List<Char>) | retake | shown(Size)

pub table BadLine | message: Str {
  unknown_event   | "expected samples, pcm, speech, silence, insert, delete, text, retake or shown"
  bad_samples     | "expected whole numbers from -32768 to 32767"
  bad_pcm         | "expected a count of samples, as in: pcm 480"
  short_pcm       | "the input ends before the last of these samples"
  bad_duration    | "expected a duration, such as 1.5s or 300ms"
  bad_insert      | "expected a position and a JSON string, as in: insert 0 \"oi\""
  bad_delete      | "expected a position and a count, as in: delete 0 2"
  bad_text        | "expected a JSON string, as in: text \"oi\""
  bad_retake      | "expected nothing after retake"
  bad_shown       | "expected the number of a show, as in: shown 1"
  too_long        | "the line is longer than 16 MiB"
  cut_short       | "the line was cut short"
}

// `line` is the number of the line that's being handled. The raw bytes after `pcm` aren't lines.
pub type Session {
  input: io.Reader,
  rate: Rate,
  needs_line_ends: Bool,
  pub readonly line: Size = 0,
}

// A file that's written by hand often has no LF after its last line. From a program, that means
// that the rest of the line was lost.
pub fn Session.new(take input: io.Reader, rate: Rate, needs_line_ends: Bool = false) -> Session {
  Session { input, rate, needs_line_ends }
}

// Visits each event as soon as it has arrived. A long sound comes as several events.
pub fn Session.each_event<E>(edit self, visit: fn(Event) fails E) {
  while @next_line() is some((line, is_ended)) {
    text = line.trim()
    if text.is_empty() or text.starts_with("#") { continue }
    if @needs_line_ends and not is_ended { fail BadLine.cut_short }
    (word, rest) = split_word(text)
    match word {
      "samples" => visit(:sound(parse_samples(rest)))
      "pcm" => @each_raw_block(parse_count(rest) else fail BadLine.bad_pcm, visit)
      "speech" => @simulate_sound(rest, voice_level, visit)
      "silence" => @simulate_sound(rest, 0, visit)
      "insert" => visit(:change(parse_insert(rest) else fail BadLine.bad_insert))
      "delete" => visit(:change(parse_delete(rest) else fail BadLine.bad_delete))
      "text" => visit(:text(parse_string(rest) else fail BadLine.bad_text))
      "retake" => if rest.is_empty() { visit(:retake) } else { fail BadLine.bad_retake }
      "shown" => visit(:shown(parse_count(rest) else fail BadLine.bad_shown))
      else => fail BadLine.unknown_event
    }
  }
}

// Returns the line, and whether an LF ended it.
fn Session.next_line(edit self) -> (List<u8>, Bool)? {
  @line += 1
  start = @input.position()
  found = @input.read_until('\n', max_line_bytes) catch io.Error { reason: :too_large, .. } {
    fail BadLine.too_long
  }

  var line = try found
  is_ended = @input.position() - start > line.size
  if @line == 1 and line.starts_with(byte_order_mark) { line.remove_range(0, byte_order_mark.size) }
  (line, is_ended)
}

fn Session.each_raw_block<E>(edit self, count: Size, visit: fn(Event) fails E) {
  var left = count
  while left > 0 {
    arrived = min(@input.fill(2) / 2, left)
    if arrived == 0 { fail BadLine.short_pcm }
    visit(:sound(pcm.decode(@input.buffered()[..2 * arrived])))
    @input.skip(2 * arrived)
    left -= arrived
  }
}

// Makes a square wave. It's never near zero, so a pause ends exactly where the session says.
fn Session.simulate_sound<E>(self, duration: [u8], level: i16, visit: fn(Event) fails E) {
  count = parse_length(duration, @rate) else fail BadLine.bad_duration
  half_period = @rate.ceil_div(2 * voice_pitch)
  block = List.filled_by(
    min(count, simulated_block.round_up(2 * half_period)),
    i => if i / half_period % 2 == 0 { level } else { -level },
  )

  var left = count
  while left > 0 {
    samples = block.first_items(left)
    visit(:sound(samples))
    left -= samples.size
  }
}

fn split_word(text: [u8]) -> ([u8], [u8]) {
  end = text.find_where(byte => byte.is_space()) else text.size
  (text[..end], text[end..].trim_start())
}

fn parse_count(digits: [u8]) -> Size? { Size.of(try digits.parse_digits(10)) }

fn parse_samples(text: [u8]) -> List<i16> {
  text.words().map(word => {
    number = word.to_int() else fail BadLine.bad_samples
    i16.of(number) else fail BadLine.bad_samples
  })
}

fn parse_length(text: [u8], rate: Rate) -> Int? {
  duration = try time.parse_duration(try text.utf8())
  if duration < 0s { none } else { pcm.samples_in(duration, rate) }
}

fn parse_string(quoted: [u8]) -> List<Char>? {
  text = json.decode_strict<Text>(quoted) catch _ { return none }
  text.char_list()
}

fn parse_insert(text: [u8]) -> Edit? {
  (at, quoted) = split_word(text)
  :insert(try parse_count(at), try parse_string(quoted))
}

fn parse_delete(text: [u8]) -> Edit? {
  (at, count) = split_word(text)
  :delete(try parse_count(at), try parse_count(count))
}

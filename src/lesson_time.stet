// Times in a lesson. `timestamp` prints them in the messages and cuts.csv, and `--at` reads them.
must only panic explicitly

import cli
import ./pcm { Rate }

// Writes a number of samples as minutes and seconds, rounded down to the millisecond.
pub fn timestamp(samples: Size, rate: Rate) -> Text {
  seconds = samples / rate
  "{seconds / 60}:{(seconds % 60).zero_pad(2)}.{(samples % rate * 1000 / rate).zero_pad(3)}"
}

// Reads what `timestamp` writes, with or without the milliseconds.
fn parse_timestamp(text: Str) -> LessonTime? {
  (minute_digits, some(rest)) = text.cut(':') else return none
  (second_digits, ms_digits) = rest.cut('.')
  minutes = try minute_digits.parse_digits(10)
  seconds = try parse_exactly(2, second_digits)
  ms = try parse_exactly(3, ms_digits else "000")
  if seconds >= 60 { return none }

  // Arithmetic on durations would shorten a time that's too long, and this refuses it.
  micros = try Int.of(((i128(minutes) * 60 + seconds) * 1000 + ms) * 1000)
  LessonTime { since_start: try Duration.checked_from_micros(micros) }
}

fn parse_exactly(digit_count: Size, digits: Str) -> Int? {
  if digits.size == digit_count { digits.parse_digits(10) } else { none }
}

// What `--at` takes, which is a timestamp or a duration.
pub type LessonTime { pub readonly since_start: Duration }
  claim @since_start >= 0s

pub LessonTime is Shown {
  fn text(self) -> Text { "{@since_start}" }
}

pub LessonTime is FromText {
  misfit = "must be a time such as 1:01.500, or a length of time such as 250ms, 30s or 1h30m"

  fn read(text: Str) -> LessonTime? {
    if text.has(':') { parse_timestamp(text) } else { parse_duration_option(text) }
  }
}

data DurationOption { at: Duration } where at >= 0s

DurationOption is cli.Cli

// `--at` has to take just the durations that the other options do. std only offers that parser for
// a whole command line, so this gives it one. `time.parse_duration` won't do, since it rounds a
// duration that's finer than a microsecond, which the options refuse.
fn parse_duration_option(text: Str) -> LessonTime? {
  option = cli.parse<DurationOption>("retake", ["--at={text}"]) catch _ { return none }
  LessonTime { since_start: option.at }
}

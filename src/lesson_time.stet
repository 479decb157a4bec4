// A time in a lesson, as an option gives it: a duration, or minutes and seconds as they're printed.
import cli

pub data LessonTime { since_start: Duration }

pub LessonTime is Shown {
  fn text(self) -> Text { "{@since_start}" }
}

pub LessonTime is FromText {
  misfit = "must be a time such as 1:01.500, or a length of time such as 250ms, 30s or 1h30m"

  fn read(text: Str) -> LessonTime? {
    (minutes, some(seconds)) = text.cut(':') else return from_duration(text)
    (whole, fraction) = seconds.cut('.')
    is_valid = is_digits(minutes)
      and is_digits(whole)
      and whole.size == 2
      and whole < "60"
      and if fraction is some(digits) { is_digits(digits) and digits.size == 3 } else { true }
    if is_valid { from_duration("{minutes}m{seconds}s") } else { none }
  }
}

fn is_digits(text: Str) -> Bool {
  not text.is_empty() and text.bytes.all(byte => byte.is_digit())
}

data DurationOption { at: Duration }

DurationOption is cli.Cli

// This takes just what the other options do. `time.parse_duration` would also take a negative
// duration, and one that's finer than a microsecond.
fn from_duration(text: Str) -> LessonTime? {
  option = cli.parse<DurationOption>("retake", ["--at={text}"]) catch _ { return none }
  LessonTime { since_start: option.at }
}

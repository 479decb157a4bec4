fn parse(text: Str) -> Duration? { LessonTime.read(text)?.since_start }

type UnderSixty = Int where 0 <= it < 60
type Thousandths = Int where 0 <= it < 1000

test "minutes and seconds mean that duration" (minutes: u32, seconds: UnderSixty, ms: Thousandths) {
  whole = 1m * Int(minutes) + 1s * seconds
  expect parse("{minutes}:{seconds.zero_pad(2)}") == whole
  expect parse("0{minutes}:{seconds.zero_pad(2)}.{ms.zero_pad(3)}") == whole + 1ms * ms
}

test "anything else with a colon is refused" {
  bad_minutes: List<Text> = [":", ":00", "-0:01", "+1:00", " 1:00", "1.5:00", "1h2:00", "1:00:00"]
  bad_seconds: List<Text> = ["1:", "1:0", "1:000", "0:60", "0:99.000", "1:+1", "1:.5", "1:00s"]
  bad_fractions: List<Text> = ["1:00.", "1:00.5", "1:00.50", "1:00.5000", "1:00,500", "1:00.50m"]
  for text in bad_minutes + bad_seconds + bad_fractions { expect parse(text) is none }
}

test "a duration is read as any other option's is" {
  expect parse("0") == 0s and parse("61500ms") == 61.5s and parse("1h30m") == 90m
  expect parse(each("", "5", "soon", "-1s", "0.3333333s", "99999999999999999999m")) is none
}

test "a printed time reads back, rounded down to the millisecond" (samples: u32, rate: Rate) {
  expect parse(timestamp(samples, rate)) == 1ms * (Int(samples) * 1000 / rate)
}

test "a time that's too long for a duration is refused" {
  expect parse("19215358410:06.846") == 19_215_358_410m + 6.846s
  expect parse(each("19215358410:06.847", "18446744073709551615:00", "99999999999999999999:00"))
    is none
}

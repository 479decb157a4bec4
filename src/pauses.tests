// Searches samples of which the first few have already left the ring.
fn search(samples: [i16], written: Size = 0, min_speech: Size = 0) -> Size? {
  var sound = Ring.new(20, i16(0))
  sound.push(samples)
  sound.drop_before(written)
  PauseRule { length: 3, quiet_level: 10, min_speech }.latest_end(sound)
}

test "the latest pause wins" { expect search([0, 0, 0, 99, 0, 0, 0, 0, 99, 99]) == 8 }
test "a gap between words is too short" { expect search([0, 0, 0, 99, 0, 0, 99]) == 3 }

test "silence only counts once speech follows it" {
  expect search([0, 0, 0, 99, 0, 0, 0, 0]) == 3
  expect search([99, 99, 0, 0, 0, 0], written: 1) is none
  expect search(List.filled(each(1..=4), i16(0))) is none
  expect search([]) is none
}

test "the quiet before the first loud sample is a pause, however short" {
  expect search([99, 99]) == 0
  expect search([0, 99, 0, 0, 99]) == 1
  expect search([99, 0, 0, 0, 0]) == 0
}

test "a short pause at the start is lost once any sound has drained" {
  expect search([0, 0, 99], written: each(1, 2)) is none
  expect search([99, 0, 99], written: 1) is none
}

test "a pause qualifies while its required length is held" {
  expect search([0, 0, 0, 0, 99], written: 1) == 4
  expect search([0, 0, 0, 0, 99], written: 2) is none
}

test "the quiet level is inclusive, on both sides of zero" {
  expect search([10, -10, 10, each(11, -11, -32_768, 32_767)]) == 3
  expect search([10, each(11, -11), 10, 99]) == 1
}

test "clicks are passed over, and don't add up across a pause" {
  expect search([0, 0, 0, 99, 99, 0, 0, 0, 99, 0, 0, 0, 99, 0], min_speech: 2) == 3
  expect search([99, 0, 0, 0, 99, 0, 0, 0, 99], min_speech: 2) is none
}

test "loud samples add up across shorter gaps, which don't count themselves" {
  samples: List<i16> = [0, 0, 0, 11, 10, -10, -11, 0, 11]
  expect search(samples, min_speech: 3) == 3
  expect search(samples, min_speech: 4) is none
}

test "a click breaks a run of quiet" {
  expect search([99, 99, 0, 0, 99, 0, 0, 99, 99], min_speech: 2) == 0
}

test "a click doesn't stand in for a pause that has drained" {
  expect search([0, 0, 0, 99, 99, 0, 0, 0, 99], written: 1, min_speech: 2) is none
}

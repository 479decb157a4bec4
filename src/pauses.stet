// Finds the pause that a retake goes back to.
//
// Nothing is worked out while sound arrives. The held sound is searched when a retake asks, so
// there's no list of pauses to keep in step with cuts.
must only panic explicitly

import ./ring { Ring }

pub type Level = Int where 0 <= it <= 32_767

// A pause is at least `length` samples in a row, none of them further from zero than `quiet_level`.
// The quiet before the lesson's first loud sample is one too, even if there's none.
pub data PauseRule { length: Size, quiet_level: Level } where length > 0

fn PauseRule.is_quiet(self, sample: i16) -> Bool { Int(sample).abs() <= @quiet_level }

// Whether a pause that's still held ends at this instant, with a loud sample. Its last `length`
// samples have to be held, or all of it if it's a shorter one at the lesson's start.
pub spec fn PauseRule.ends_at(self, sound: Ring<i16>, instant: Int) -> Bool {
  quiet_from = if instant < @length { 0 } else { instant - @length }
  sound.start <= quiet_from <= instant < sound.end
    and not (-@quiet_level <= sound.at(instant) <= @quiet_level)
    and every earlier in quiet_from..instant { -@quiet_level <= sound.at(earlier) <= @quiet_level }
}

// Returns the latest instant at which speech resumed after a pause.
pub fn PauseRule.latest_end(self, sound: Ring<i16>) -> Size? {
  claim if result is some(instant) { @ends_at(sound, instant) }
  claim every instant in sound.start..sound.end {
    if @ends_at(sound, instant) { result is some(chosen) and instant <= chosen }
  }

  var speech = try @last_loud(sound)
  while @pause_start(speech) >= sound.start {
    invariant sound.start <= speech < sound.end and not @is_quiet(sound.at(speech))
    invariant every later in speech + 1..sound.end { not @ends_at(sound, later) }

    // A loud sample rules out every instant up to a pause's length after it. Looking at the far end
    // first therefore crosses speech in strides of nearly that length.
    speech = @first_loud(sound, @pause_start(speech), speech) else return speech
  }

  none
}

// Where the quiet has to begin, at the latest, for a pause to end at this instant.
fn PauseRule.pause_start(self, end: Size) -> Size { max(end - @length, 0) }

fn PauseRule.first_loud(self, sound: Ring<i16>, from: Size, to: Size) -> Size? {
  require sound.start <= from <= to <= sound.end
  claim if result is some(found) { from <= found < to and not @is_quiet(sound.at(found)) }
  claim if result is none {
    every instant in from..to { @is_quiet(sound.at(instant)) }
  }

  for instant in from..to {
    if not @is_quiet(sound.at(instant)) { return instant }
  }

  none
}

fn PauseRule.last_loud(self, sound: Ring<i16>) -> Size? {
  claim if result is some(found) {
    sound.start <= found < sound.end and not @is_quiet(sound.at(found))
  }

  claim every instant in sound.start..sound.end {
    if not @is_quiet(sound.at(instant)) { result is some(found) and instant <= found }
  }

  for instant in reverse sound.start..sound.end {
    if not @is_quiet(sound.at(instant)) { return instant }
  }

  none
}

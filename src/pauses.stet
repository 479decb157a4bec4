// Finds the pause that a retake goes back to. `Recorder.trimmed` says where in it the cut falls.
//
// No pause is looked for while sound arrives. The held sound is searched when a retake asks, so
// there's no list of pauses to keep in step with cuts.
must only panic explicitly

import ./ring { Ring }

pub type Level = Int where 0 <= it <= 32_767

// A pause is at least `length` samples in a row, none of them further from zero than `quiet_level`.
// The quiet before the lesson's first loud sample is one too, even if there's none.
//
// It qualifies if `min_speech` loud samples come before the next one. Fewer are just a click.
//
// A cut may fall up to `trim` samples before its end.
pub data PauseRule { length: Size, quiet_level: Level, min_speech: Size, trim: Size = 0 }
  where length > 0

fn PauseRule.is_quiet(self, sample: i16) -> Bool { Int(sample).abs() <= @quiet_level }

// The claims' word for loud. It's kept apart from `is_quiet`, which the code uses, so that one slip
// can't change both.
pub spec fn PauseRule.is_loud(self, sample: i16) -> Bool {
  sample < -@quiet_level or sample > @quiet_level
}

// Whether a pause that's still held leads up to this instant. Its last `length` samples have to be
// held, or all of it if it's a shorter one at the lesson's start.
pub spec fn PauseRule.has_pause_before(self, sound: Ring<i16>, instant: Int) -> Bool {
  quiet_from = if instant < @length { 0 } else { instant - @length }
  sound.start <= quiet_from <= instant <= sound.end
    and every earlier in quiet_from..instant { not @is_loud(sound.at(earlier)) }
}

// Whether a pause that's still held ends at this instant, with a loud sample.
pub spec fn PauseRule.ends_at(self, sound: Ring<i16>, instant: Int) -> Bool {
  @has_pause_before(sound, instant) and instant < sound.end and @is_loud(sound.at(instant))
}

// Whether a pause that's still held ends at this instant, and enough speech follows it. The next
// pause has no loud samples, so counting up to its end is the same as counting up to its start.
pub spec fn PauseRule.qualifies_at(self, sound: Ring<i16>, instant: Int) -> Bool {
  @ends_at(sound, instant)
    and @loud_count(sound, instant, @next_end(sound, instant + 1)) >= @min_speech
}

// The first instant from this one on at which a pause ends, or the sound does.
spec fn PauseRule.next_end(self, sound: Ring<i16>, from: Int) -> Int {
  claim from <= result <= max(from, sound.end)
  claim result >= sound.end or @ends_at(sound, result)
  claim every instant in from..result { not @ends_at(sound, instant) }

  if from >= sound.end or @ends_at(sound, from) { from } else { @next_end(sound, from + 1) }
}

// How many of the held samples in `from..to` are loud.
pub spec fn PauseRule.loud_count(self, sound: Ring<i16>, from: Int, to: Int) -> Int {
  decreases max(to - from, 0)

  if to <= from { return 0 }
  is_counted = sound.start < to <= sound.end and @is_loud(sound.at(to - 1))
  @loud_count(sound, from, to - 1) + if is_counted { 1 } else { 0 }
}

pub proof fn counts_no_less(rule: PauseRule, sound: Ring<i16>, earlier: Int, from: Int, to: Int) {
  require earlier <= from
  claim rule.loud_count(sound, earlier, to) >= rule.loud_count(sound, from, to)
}

// Returns the end of the latest pause that qualifies.
pub fn PauseRule.latest_end(self, sound: Ring<i16>) -> Size? {
  claim if result is some(instant) { @qualifies_at(sound, instant) }
  claim every instant in sound.start..sound.end {
    if @qualifies_at(sound, instant) { result is some(chosen) and instant <= chosen }
  }

  claim if result is some(instant) { @loud_count(sound, instant, sound.end) >= @min_speech }

  var until = sound.end
  spec var next = sound.end  // This is the end of the pause that was last passed over, if any.
  while @last_loud(sound, sound.start, until) is some(last) {
    // What has been searched is some quiet, and then nothing but clicks and their pauses.
    invariant next == sound.end or @ends_at(sound, next)
    invariant every instant in until..next { @is_quiet(sound.at(instant)) }
    invariant every later in next..sound.end { not @qualifies_at(sound, later) }

    pause_end = try @end_before(sound, last)
    if @has_speech(sound, pause_end, last + 1) { return pause_end }
    until = @pause_start(pause_end)
    spec next = pause_end
  }

  none
}

// Returns the end of the last pause before this loud sample, whether or not it qualifies.
fn PauseRule.end_before(self, sound: Ring<i16>, loud: Size) -> Size? {
  require sound.start <= loud < sound.end and not @is_quiet(sound.at(loud))
  claim if result is some(instant) { instant <= loud and @ends_at(sound, instant) }
  claim every instant in sound.start..=loud {
    if @ends_at(sound, instant) { result is some(chosen) and instant <= chosen }
  }

  var speech = loud
  while @pause_start(speech) >= sound.start {
    // `speech` moves back from one loud sample to another.
    invariant sound.start <= speech <= loud and not @is_quiet(sound.at(speech))

    // It never skips a pause's end.
    invariant every later in speech + 1..=loud { not @ends_at(sound, later) }

    // A loud sample rules out every instant up to a pause's length after it. Looking at the far end
    // first therefore crosses speech in strides of nearly that length.
    speech = @first_loud(sound, @pause_start(speech), speech) else return speech
  }

  none
}

// Where the quiet has to begin, at the latest, for a pause to end at this instant.
pub fn PauseRule.pause_start(self, end: Size) -> Size { max(end - @length, 0) }

fn PauseRule.has_speech(self, sound: Ring<i16>, from: Size, to: Size) -> Bool {
  require sound.start <= from < to <= sound.end
  claim result == (@loud_count(sound, from, to) >= @min_speech)

  var count = 0
  for instant in from..to {
    invariant instant == from or count < @min_speech

    if not @is_quiet(sound.at(instant)) { count += 1 }
    if count >= @min_speech { return true }
  }

  false
}

fn PauseRule.first_loud(self, sound: Ring<i16>, from: Size, to: Size) -> Size? {
  require sound.start <= from <= to <= sound.end
  claim if result is some(found) { from <= found < to and not @is_quiet(sound.at(found)) }
  claim if result is none {
    every instant in from..to { @is_quiet(sound.at(instant)) }
  }

  for instant in from..to {
    if not @is_quiet(sound.at(instant)) { return instant }
  }

  none
}

pub fn PauseRule.last_loud(self, sound: Ring<i16>, from: Size, to: Size) -> Size? {
  require sound.start <= from <= to <= sound.end
  claim if result is some(found) { from <= found < to and not @is_quiet(sound.at(found)) }
  claim every instant in from..to {
    if not @is_quiet(sound.at(instant)) { result is some(found) and instant <= found }
  }

  for instant in reverse from..to {
    if not @is_quiet(sound.at(instant)) { return instant }
  }

  none
}

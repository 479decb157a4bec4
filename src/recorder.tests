import random
import ./helpers { Item, insert, items_of }

// A recorder, and all that it has written.
type Rig { recorder: Recorder, written: List<Item> = [] }

fn Rig.new(samples: Size, min_speech: Size = 0, trim: Size = 0) -> Rig {
  rule = PauseRule { length: 2, quiet_level: 9, min_speech, trim }
  Rig { recorder: Recorder.new(Capacity { samples, keystrokes: 3, text: 6, letters: 8 }, rule) }
}

fn Rig.hear(edit self, samples: [i16]) {
  @recorder.hear(samples, piece => @written.append(items_of(piece)))
}

fn Rig.change_text(edit self, change: Edit) {
  @recorder.change_text(change, piece => @written.append(items_of(piece)))
}

fn Rig.finish(edit self) { @recorder.finish(piece => @written.append(items_of(piece))) }

test "nothing is written until the ring is full, and then only the oldest" {
  var rig = Rig.new(4)
  rig.hear([1])
  rig.change_text(insert(0, "a"))
  rig.hear([2, 3, 4])
  expect rig.written == []
  rig.hear([5])
  expect rig.written == [:sample(1)]
  rig.hear([6])
  expect rig.written == [:sample(1), :change(insert(0, "a")), :sample(2)]
}

test "more sound than the ring holds passes through in order" {
  var rig = Rig.new(2)
  rig.hear([1, 2, 3, 4, 5])
  rig.finish()
  expect rig.written == [:sample(1), :sample(2), :sample(3), :sample(4), :sample(5)]
}

test "when the letters overflow, the sound before the oldest edit drains with it" {
  var rig = Rig.new(10)
  rig.hear([1])
  rig.change_text(insert(0, "função"))
  rig.hear([2])
  rig.change_text(:delete(0, 3))
  expect rig.written == [:sample(1), :change(insert(0, "função"))]
  expect rig.recorder.text.text() == "ção"
}

test "a retake keeps what was typed during the pause, and reverses the rest" {
  var rig = Rig.new(10)
  rig.hear([50, 1])
  rig.change_text(insert(0, "ação"))
  rig.hear([2])
  rig.change_text(insert(0, "x"))  // This is at the very instant of the cut.
  rig.hear([60])
  rig.change_text(:delete(2, 2))
  rig.hear([70])
  expect rig.recorder.retake() == Cut { instant: 3, samples: 2, edits: 1, cursor: 4 }
  expect rig.recorder.text.text() == "xação"
  rig.finish()
  expect rig.written
    == [:sample(50), :sample(1), :change(insert(0, "ação")), :sample(2), :change(insert(0, "x"))]
}

test "the cursor goes to the earliest edit reversed, or after what that had erased" {
  (earliest, cursor) = each((insert(2, "x"), 2), (Edit.delete(1, 2), 3))
  var rig = Rig.new(10)
  rig.change_text(insert(0, "ação"))
  rig.hear([50])
  rig.change_text(earliest)
  rig.change_text(insert(0, "y"))
  expect rig.recorder.retake() == Cut { instant: 0, samples: 1, edits: 2, cursor }
}

test "each further retake goes back one more pause" {
  var rig = Rig.new(10)
  rig.hear([0, 0, 50, 0, 0, 60])
  expect rig.recorder.retake() == Cut { instant: 5, samples: 1, edits: 0 }
  expect rig.recorder.retake() == Cut { instant: 2, samples: 3, edits: 0 }
  expect rig.recorder.retake() is none
}

test "a second try can be taken back to the same pause" {
  var rig = Rig.new(10)
  rig.hear([0, 0])
  for _ in 0..3 {
    rig.hear([50, 60])
    expect rig.recorder.retake() == Cut { instant: 2, samples: 2, edits: 0 }
  }
}

test "a retake is refused once an edit after the pause has drained early" {
  var rig = Rig.new(10)
  rig.hear([0, 0])
  for _ in 0..4 { rig.change_text(insert(0, "a")) }
  rig.hear([50])
  expect rig.recorder.retake() is none
  expect rig.recorder.text.text() == "aaaa"
}

test "edits made before any sound survive a cut to the start, even if they have drained" {
  var rig = Rig.new(10)
  for _ in 0..4 { rig.change_text(insert(0, "a")) }
  rig.hear([50])
  rig.change_text(:delete(0, 4))
  expect rig.written.size == 2
  expect rig.recorder.retake() == Cut { instant: 0, samples: 1, edits: 1, cursor: 4 }
  expect rig.recorder.retake() is none
  expect rig.recorder.text.text() == "aaaa"
  rig.finish()
  expect rig.written == List.filled(4, Item.change(insert(0, "a")))
}

test "a trim takes what was asked for, but leaves a whole pause" {
  (trim, instant) = each((0, 6), (1, 5), (3, 3), (4, 3), (99, 3))
  var rig = Rig.new(10, trim: trim)
  rig.hear([50, 0, 0, 0, 0, 0, 60])
  expect rig.recorder.retake() == Cut { instant, samples: 7 - instant, edits: 0 }
}

test "a trim stops at the last edit in the pause, even one at its very end" {
  instant = each(1..=4)
  var rig = Rig.new(10, trim: 9)
  rig.change_text(insert(0, "a"))
  rig.hear(List.filled(instant, i16(0)))
  rig.change_text(insert(1, "b"))
  rig.hear(List.filled(4 - instant, i16(0)) + [50])
  rig.change_text(insert(2, "c"))
  expect rig.recorder.retake() == Cut { instant, samples: 5 - instant, edits: 1, cursor: 2 }
  expect rig.recorder.text.text() == "ab"
}

test "a trim leaves a whole pause after all that has drained" {
  (window, instant) = each((7, 3), (6, 3), (5, 4), (4, 5), (3, 6))
  var rig = Rig.new(window, trim: 9)
  rig.hear([50, 0, 0, 0, 0, 0, 60])
  expect rig.recorder.retake() == Cut { instant, samples: 7 - instant, edits: 0 }
  rig.finish()
  expect rig.written == [Item.sample(50)].list() + List.filled(instant - 1, Item.sample(0))
}

test "a trim leaves a whole pause after sound that an edit has drained early" {
  var rig = Rig.new(10, trim: 9)
  rig.hear([0])
  rig.change_text(insert(0, "a"))
  rig.hear([0, 0, 0, 50])
  for _ in 0..3 { rig.change_text(insert(0, "b")) }
  expect rig.recorder.retake() == Cut { instant: 3, samples: 2, edits: 3, cursor: 0 }
  expect rig.recorder.text.text() == "a"
}

// The model keeps the whole lesson in one list, of which the first `written` items are on disk. It
// never reverses an edit: a retake shortens the list, and the text is replayed from the start.
type Model { lesson: List<Item> = [], written: Int = 0 }

fn Model.text(self) -> List<Char> {
  var text = List<Char>()
  for item in @lesson {
    if item is :change(:insert(at, chars)) { text = text[..at].list() + chars + text[at..].list() }
    if item is :change(:delete(at, count)) { text.remove_range(at, at + count) }
  }

  text
}

fn count_samples(items: [Item]) -> Int { items.count(item => item is :sample(_)) }
fn count_edits(items: [Item]) -> Int { items.size - count_samples(items) }

fn count_letters(items: [Item]) -> Int {
  items.sum(item => match item {
    :sample(_) => 0
    :change(:insert(_, chars)) => chars.size
    :change(:delete(_, count)) => Int(count)
  })
}

fn first_cursor(items: [Item]) -> Size? {
  for item in items {
    if item is :change(:insert(at, _)) { return at }
    if item is :change(:delete(at, count)) { return at + count }
  }

  none
}

fn Model.add(edit self, item: Item, window: Int) {
  @lesson.push(item)
  loop {
    held = @lesson[@written..]
    if count_samples(held) <= window and count_edits(held) <= 3 and count_letters(held) <= 8 {
      return
    }

    @written += 1
  }
}

// Moves a cut back from this item, by one sample at a time. It crosses no edit and nothing that's
// written, and comes no nearer than a pause to a loud sample or to one that's written.
fn Model.trimmed(self, pause_end: Int, trim: Int) -> Int {
  var cut = pause_end
  while pause_end - cut < trim and cut > @written and @lesson[cut - 1] is :sample(_) {
    before = @lesson[..cut].filter(item => item is :sample(_))
    if before.last_items(3).any(item => item is :sample(sample) and sample > 9) { break }
    if count_samples(@lesson[..@written]) > 0 and count_samples(@lesson[@written..cut]) <= 2 {
      break
    }

    cut -= 1
  }

  cut
}

fn Model.retake(edit self, min_speech: Int, trim: Int) -> Cut? {
  var samples = List<(Int, i16)>()
  for index in @written..@lesson.size {
    if @lesson[index] is :sample(sample) { samples.push((index, sample)) }
  }

  first_loud = samples.find_where(each => each.1 > 9)
  var speech = 0
  for i in reverse 0..samples.size {
    if samples[i].1 <= 9 { continue }
    speech += 1
    is_opening = first_loud == i and count_samples(@lesson[..@written]) == 0
    follows_quiet = i >= 2 and samples[i - 1].1 <= 9 and samples[i - 2].1 <= 9
    if (is_opening or follows_quiet) and speech >= min_speech {
      removed = @lesson.split_off(@trimmed(samples[i].0, trim))
      return Cut {
        instant: count_samples(@lesson),
        samples: count_samples(removed),
        edits: count_edits(removed),
        cursor: first_cursor(removed),
      }
    }

    if follows_quiet { speech = 0 }
  }

  none
}

type Step = hear(List<Bool>) | pause | speak | type_in(u8, u8) | erase(u8, u8) | retake
type Window = Int where 1 <= it <= 12
type MinSpeech = Int where 0 <= it <= 3
type Trim = Int where 0 <= it <= 12

// Every sample and letter depends on its step, so that one in the wrong place is noticed.
fn check_against_model(window: Window, min_speech: MinSpeech, trim: Trim, steps: [Step]) {
  var rig = Rig.new(window, min_speech, trim), model = Model {}
  for number, step in steps {
    var is_loud = List<Bool>(), change: Edit? = none
    size = model.text().size
    match step {
      :hear(pattern) => is_loud = pattern
      :pause => is_loud = [false, false]
      :speak => is_loud = [true]
      :type_in(at, count) => change = :insert(
        Int(at) % (size + 1),
        List.filled_by(Int(count) % (7 - size), i => Char(u8('a' + (number + i) % 26))),
      )
      :erase(at, count) => {
        from = Int(at) % (size + 1)
        change = :delete(from, Int(count) % (size - from + 1))
      }
      :retake => expect rig.recorder.retake() == model.retake(min_speech, trim)
    }

    samples = List.filled_by(is_loud.size, i => i16((number + i) % 10 + 10 * Int(is_loud[i])))
    rig.hear(samples)
    for sample in samples { model.add(:sample(sample), window) }
    if change is some(made) {
      rig.change_text(made)
      model.add(:change(made), window)
    }

    expect rig.written == model.lesson[..model.written]
    expect rig.recorder.text.text().char_list() == model.text()
  }

  rig.finish()
  expect rig.written == model.lesson
}

test "a recorder agrees with a model that keeps everything" (
  window: Window,
  min_speech: MinSpeech,
  trim: Trim,
  steps: List<Step>,
) {
  check_against_model(window, min_speech, trim, steps)
}

test "they also agree in long sessions, in which every ring wraps many times" {
  var rng = random.new(each(0..20))
  steps = List.filled_by(400, _ => match rng.below(7) {
    0 => Step.pause
    1 | 2 => :speak
    3 => :type_in(u8(rng.below(256)), u8(rng.below(256)))
    4 => :erase(u8(rng.below(256)), u8(rng.below(256)))
    5 => :hear(List.filled_by(rng.below(6), _ => rng.below(2) == 0))
    else => :retake
  })

  check_against_model(each(5, 12), each(0, 2, 3), each(0, 1, 12), steps)
}

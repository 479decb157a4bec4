import ./helpers { Item, insert, items_of }

// A recorder, and all that it has written.
type Rig { recorder: Recorder, written: List<Item> = [] }

fn Rig.new(samples: Size) -> Rig {
  Rig { recorder: Recorder.new(Capacity { samples, keystrokes: 3, text: 6, letters: 8 }) }
}

fn Rig.hear(edit self, samples: [i16]) {
  @recorder.hear(samples, piece => @written.append(items_of(piece)))
}

fn Rig.change_text(edit self, change: Edit) {
  @recorder.change_text(change, piece => @written.append(items_of(piece)))
}

fn Rig.finish(edit self) { @recorder.finish(piece => @written.append(items_of(piece))) }

test "nothing is written until the ring is full, and then only the oldest" {
  var rig = Rig.new(4)
  rig.hear([1])
  rig.change_text(insert(0, "a"))
  rig.hear([2, 3, 4])
  expect rig.written == []
  rig.hear([5])
  expect rig.written == [:sample(1)]
  rig.hear([6])
  expect rig.written == [:sample(1), :change(insert(0, "a")), :sample(2)]
}

test "more sound than the ring holds passes through in order" {
  var rig = Rig.new(2)
  rig.hear([1, 2, 3, 4, 5])
  rig.finish()
  expect rig.written == [:sample(1), :sample(2), :sample(3), :sample(4), :sample(5)]
}

test "when the letters overflow, the sound before the oldest edit drains with it" {
  var rig = Rig.new(10)
  rig.hear([1])
  rig.change_text(insert(0, "função"))
  rig.hear([2])
  rig.change_text(:delete(0, 3))
  expect rig.written == [:sample(1), :change(insert(0, "função"))]
  expect rig.recorder.text.text() == "ção"
}

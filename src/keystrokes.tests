type Step = push(Keystroke) | drop_oldest | drop_newest

test "an erasure keeps what it erased, so that it can be reversed" {
  var text = Document.new(10)
  text.apply(:insert(0, "lição".char_list()))
  keystroke = Keystroke.of(:delete(2, 2), text, 7)
  expect keystroke.forward() == :delete(2, 2)
  expect keystroke.backward() == :insert(2, ['ç', 'ã'])
}

test "the two rings agree with a plain list" (steps: List<Step>) {
  var held = Keystrokes.new(3, 7), plain = List<Keystroke>()
  for step in steps {
    match step {
      :push(keystroke) => {
        fits = plain.size < 3 and plain.sum(each => each.chars.size) + keystroke.chars.size <= 7
        expect held.has_room_for(keystroke) == fits
        if fits {
          held.push(keystroke)
          plain.push(keystroke)
        }
      }
      :drop_oldest => if not plain.is_empty() {
        held.drop_oldest()
        _ = plain.remove(0)
      }
      :drop_newest => if plain.pop() is not none { held.drop_newest() }
    }

    expect List.filled_by(held.end() - held.start(), i => held.get(held.start() + i)) == plain
  }
}

type Place = Int where 0 <= it <= 9
type Step = insert(Place, Text) | delete(Place, Place)

test "positions count characters" {
  var document = Document.new(20)
  document.apply(:insert(0, "função".char_list()))
  expect document.excerpt(3, 2) == ['ç', 'ã']
  document.apply(:delete(3, 2))
  document.apply(:insert(4, " 🐍".char_list()))
  expect document.text() == "funo 🐍"
}

test "a document agrees with a plain list" (steps: List<Step>) {
  var document = Document.new(8), plain = List<Char>()
  for step in steps {
    match step {
      :insert(at, text) => {
        chars = text.char_list()
        refusal = document.refusal(:insert(at, chars))
        if at > plain.size {
          expect refusal == :outside_text
        } else if plain.size + chars.size > 8 {
          expect refusal == :text_too_long
        } else {
          document.apply(:insert(at, chars))
          for i, char in chars { plain.insert(at + i, char) }
        }
      }
      :delete(at, count) => if at + count > plain.size {
        expect document.refusal(:delete(at, count)) == :outside_text
      } else {
        document.apply(:delete(at, count))
        plain.remove_range(at, at + count)
      }
    }

    expect document.text().char_list() == plain
  }
}

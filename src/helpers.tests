import ./document { Edit }
import ./recorder { Piece }

// A lesson in a form that doesn't depend on how its sound was split into pieces.
pub type Item = sample(i16) | change(Edit)

pub fn items_of(piece: Piece) -> List<Item> {
  match piece {
    :sound(samples) => samples.map(sample => Item.sample(sample))
    :change(change) => [:change(change)]
  }
}

pub fn insert(at: Size, text: Str) -> Edit { :insert(at, text.char_list()) }

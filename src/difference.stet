// Works out what changed, for an editor that only knows its whole text.
must only panic explicitly

// After the first `at` characters, `erased` of them give way to `typed`.
pub data Difference { at: Size, erased: Size, typed: List<Char> }

// Keeps the longest beginning that the texts share, and then the longest ending of what remains.
pub fn between(before: [Char], after: [Char]) -> Difference {
  at = before.common_prefix(after).size
  ending = shared_ending(before[at..], after[at..])
  Difference { at, erased: before.size - ending - at, typed: after[at..after.size - ending] }
}

fn shared_ending(first: [Char], second: [Char]) -> Size {
  claim result <= first.size and result <= second.size

  limit = min(first.size, second.size)
  for count in 0..limit {
    if first[first.size - 1 - count] != second[second.size - 1 - count] { return count }
  }

  limit
}

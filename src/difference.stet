// Works out what changed, for an editor that only knows its whole text.
must only panic explicitly

// After the first `at` characters, `erased` of them give way to `typed`.
pub data Difference { at: Size, erased: Size, typed: List<Char> }

// Keeps the longest beginning that the texts share, and then the longest ending of what remains.
pub fn between(before: [Char], after: [Char]) -> Difference {
  claim result.at + result.erased <= before.size
    and before[..result.at] + result.typed + before[result.at + result.erased..] == after

  // Neither the beginning nor the ending could have been longer.
  claim result.at == min(before.size, after.size) or before[result.at] != after[result.at]
  claim if result.erased > 0 and result.typed.last() is some(last) {
    before[result.at + result.erased - 1] != last
  }

  at = before.common_prefix(after).size
  ending = shared_ending(before[at..], after[at..])
  Difference { at, erased: before.size - ending - at, typed: after[at..after.size - ending] }
}

fn shared_ending(first: [Char], second: [Char]) -> Size {
  claim result <= first.size and result <= second.size
  claim first[first.size - result..] == second[second.size - result..]
  claim result == min(first.size, second.size)
    or first[first.size - 1 - result] != second[second.size - 1 - result]

  limit = min(first.size, second.size)
  for count in 0..limit {
    if first[first.size - 1 - count] != second[second.size - 1 - count] { return count }
  }

  limit
}

// A ring buffer of fixed capacity, which holds the newest part of an endless stream.
//
// Items are named by their position in the whole stream, and not by their slot. So a position stays
// valid while older items leave, and one ring can link to an item of another by storing it.
must only panic explicitly

// Holds the items at the positions `start..end`. The first of them is in the slot `head`.
pub type Ring<T: Plain> {
  slots: List<T>,
  head: Size = 0,
  pub readonly start: Size = 0,
  pub readonly end: Size = 0,
} where head < slots.size and start <= end <= start + slots.size

pub fn Ring.new<T: Plain>(capacity: Size, blank: T) -> Ring<T> {
  require capacity > 0
  claim result.capacity() == capacity and result.start == 0 and result.end == 0

  Ring { slots: List.filled(capacity, blank) }
}

pub fn Ring.capacity(self) -> Size { @slots.size }
pub fn Ring.is_empty(self) -> Bool { @start == @end }
pub fn Ring.room(self) -> Size { @slots.size - (@end - @start) }

fn Ring.slot_of(self, position: Int) -> Size {
  require @start <= position <= @end

  slot = @head + (position - @start)
  if slot < @slots.size { slot } else { slot - @slots.size }
}

pub fn Ring.at(self, position: Int) -> T {
  require @start <= position < @end

  @slots[@slot_of(position)]
}

// Returns the items from `from` on that lie side by side in memory, stopping at `to` at the latest.
pub fn Ring.run(self, from: Int, to: Int) -> [T] {
  require @start <= from <= to <= @end
  claim result.size <= to - from and (result.size > 0 or from == to)
  claim every i in 0..result.size { result[i] == @at(from + i) }

  @slots[@slot_of(from)..].first_items(to - from)
}

pub fn Ring.push(edit self, items: [T]) {
  require items.size <= @room()
  claim @start == old @start and @end == old @end + items.size
  claim @capacity() == old @capacity()
  claim every position in @start..old @end { @at(position) == (old self).at(position) }
  claim every position in old @end..@end { @at(position) == items[position - old @end] }

  slot = @slot_of(@end)
  before_wrap = min(items.size, @slots.size - slot)
  @slots[slot..slot + before_wrap].copy_from(items[..before_wrap])
  @slots[..items.size - before_wrap].copy_from(items[before_wrap..])
  @end = Size.of(@end + items.size) else panic("a stream has fewer than 2^56 items")
}

// Forgets the oldest items, to make room.
pub fn Ring.drop_before(edit self, first_kept: Int) {
  require @start <= first_kept <= @end
  claim @start == first_kept and @end == old @end
  claim @capacity() == old @capacity()
  claim every position in @start..@end { @at(position) == (old self).at(position) }

  @head = @slot_of(first_kept)
  @start = first_kept
}

// Forgets the newest items, so that their positions are used again.
pub fn Ring.drop_from(edit self, first_dropped: Int) {
  require @start <= first_dropped <= @end
  claim @start == old @start and @end == first_dropped
  claim @capacity() == old @capacity()
  claim every position in @start..@end { @at(position) == (old self).at(position) }

  @end = first_dropped
}

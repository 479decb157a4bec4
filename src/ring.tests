type Step = push(List<u8>) | drop_oldest(u8) | drop_newest(u8)

test "a run stops where the ring wraps" {
  var ring = Ring.new(4, 0)
  ring.push([1, 2, 3])
  ring.drop_before(2)
  ring.push([4, 5, 6])
  expect ring.room() == 0
  expect ring.run(2, 6) == [3, 4] and ring.run(4, 6) == [5, 6]
}

test "a ring holds the end of a plain list" (steps: List<Step>) {
  var ring = Ring.new(5, u8(0)), stream = List<u8>(), start = 0
  for step in steps {
    held = stream.size - start
    match step {
      :push(items) => {
        ring.push(items.first_items(5 - held))
        stream.extend(items.first_items(5 - held))
      }
      :drop_oldest(count) => {
        start += min(Int(count), held)
        ring.drop_before(start)
      }
      :drop_newest(count) => {
        stream.truncate(stream.size - min(Int(count), held))
        ring.drop_from(stream.size)
      }
    }

    expect ring.start == start and ring.end == stream.size
    for position in start..stream.size { expect ring.at(position) == stream[position] }
  }
}

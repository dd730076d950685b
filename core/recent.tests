type SmallSize = Int where 0 <= it <= 12

test "it has the end of all that was added" (size: SmallSize, blocks: List<SmallSize>) {
  var recent = Recent.new(size), played = List.filled(size, F32(0))
  for block in blocks {
    input = List.filled_by(block, i => F32(played.size + i + 1))
    recent.add(input)
    played.extend(input)
    for wanted in 0..=size {
      (older, newer) = recent.last(wanted)
      expect older.list() + newer.list() == played.last_items(wanted)
    }
  }
}

test "silence pushes out the oldest samples" (size: SmallSize, notes: SmallSize, gap: SmallSize) {
  var recent = Recent.new(size)
  played = List.filled_by(size + notes, i => F32(i + 1))
  for block in played.chunks(1) { recent.add(block) }
  recent.add_silence(gap)
  (older, newer) = recent.last(size)
  expect older.list() + newer.list() == (played + List.filled(gap, F32(0))).last_items(size)
}

type SmallSize = Int where 0 <= it <= 12

test "it has the end of all that was added" (size: SmallSize, blocks: List<SmallSize>) {
  var recent = Recent.new(size), played = List.filled(size, F32(0))
  for block in blocks {
    input = List.filled_by(block, i => F32(played.size + i + 1))
    recent.add(input)
    played.extend(input)
    for wanted in 0..=size {
      (older, newer) = recent.last(wanted)
      expect older.list() + newer.list() == played.last_items(wanted)
    }
  }
}

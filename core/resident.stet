import hint

// Like `List.filled`, but it writes to every item. The system would otherwise hand out a list of
// zeros as pages that don't exist yet, and find memory for each in the middle of an audio block.
pub fn filled<T: Plain>(size: Size, value: T) -> List<T> {
  claim result.size == size

  var list = List.filled(size, value)
  overwrite(edit list, value)
  list
}

// Out of line, the compiler can't tell that this changes nothing.
fn overwrite<T: Plain>(edit items: [T], value: T) {
  hint.no_inline()
  items.fill(value)
}

// Like `List.filled`, but it writes to every item. The system would otherwise hand out a list of
// zeros as pages that don't exist yet, and find memory for each in the middle of an audio block.
pub fn filled<T: Plain>(size: Size, value: T) -> List<T> {
  claim result.size == size
  claim every item in result { identical(item, value) }

  var list = List<T>()
  list.reserve(size)
  for _ in 0..size { list.push(value) }
  list
}

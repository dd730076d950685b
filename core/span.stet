// Words for proofs about the places on a circle, which are numbered from 0 up to its size.

pub spec fn after(index: Int, size: Int) -> Int {
  if index + 1 == size { 0 } else { index + 1 }
}

pub spec fn before(index: Int, size: Int) -> Int {
  if index == 0 { size - 1 } else { index - 1 }
}

// A run of places, which may go past the last place to the first.
pub spec data Span { first: Int = 0, count: Int = 0 }

pub spec fn Span.fits(self, size: Int) -> Bool { 0 <= @first < size and 0 <= @count <= size }

pub spec fn Span.has(self, index: Int, size: Int) -> Bool {
  @first <= index < @first + @count or index + size < @first + @count
}

pub spec fn Span.last(self, size: Int) -> Int {
  if @first + @count > size { @first + @count - 1 - size } else { @first + @count - 1 }
}

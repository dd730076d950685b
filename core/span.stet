// Words for proofs about the places on a circle, which are numbered from 0 up to its size.

pub spec fn after(index: Int, size: Int) -> Int {
  if index + 1 == size { 0 } else { index + 1 }
}

pub spec fn before(index: Int, size: Int) -> Int {
  if index == 0 { size - 1 } else { index - 1 }
}

// A run of places, which may go past the last place to the first.
pub spec data Span { first: Int = 0, count: Int = 0 }

pub spec fn Span.fits(self, size: Int) -> Bool { 0 <= @first < size and 0 <= @count <= size }

pub spec fn Span.has(self, index: Int, size: Int) -> Bool {
  @first <= index < @first + @count or index + size < @first + @count
}

pub spec fn Span.last(self, size: Int) -> Int {
  if @first + @count > size { @first + @count - 1 - size } else { @first + @count - 1 }
}

// The place that a count of places from 0 comes to, going around as often as it takes.
pub spec fn wrap(count: Int, size: Int) -> Int {
  opaque

  claim if size > 0 { 0 <= result < size }
  claim if 0 <= count < size { result == count }
  claim if size <= count < 2 * size { result == count - size }
  claim if -size <= count < 0 { result == count + size }

  if size > 0 { count.floor_mod(size) } else { 0 }
}

pub proof fn wraps_in_stages(count: Int, more: Int, size: Int) {
  claim wrap(wrap(count, size) + more, size) == wrap(count + more, size)

  // Without this step the proof takes a long search, which an importer's release may not finish.
  if size > 0 {
    drops_turns(wrap(count, size) + more, count.floor_div(size), size)
  }
}

proof fn drops_turns(count: Int, turns: Int, size: Int) {
  require size > 0
  claim wrap(count + turns * size, size) == wrap(count, size)

  // Both counts are the same place, after some number of whole turns.
  wraps_to_place(count.floor_div(size) + turns, wrap(count, size), size)
}

proof fn wraps_to_place(turns: Int, place: Int, size: Int) {
  require 0 <= place < size
  claim wrap(turns * size + place, size) == place
}

pub proof fn wraps_past_whole_turns(count: Int, more: Int, size: Int) {
  require more >= 0, size > 0
  claim wrap(count + more % size, size) == wrap(count + more, size)

  wraps_in_stages(more, count, size)
}

pub proof fn wraps_on(start: Int, done: Int, more: Int, size: Int) {
  claim every i in done..=done + more {
    wrap(start + i, size) == wrap(wrap(start + done, size) + i - done, size)
  } by {
    wraps_in_stages(start + done, i - done, size)
  }
}

pub proof fn wraps_ahead(count: Int, lead: Int, more: Int, size: Int) {
  claim every i in 0..more {
    wrap(wrap(count, size) + lead + i, size) == wrap(count + lead + i, size)
  } by {
    wraps_in_stages(count, lead + i, size)
  }
}

pub proof fn wraps_by_laps(lap: Int, in_lap: Int, lap_size: Int, laps: Int) {
  require lap >= 0, 0 <= in_lap < lap_size, laps >= 1
  claim wrap(lap * lap_size + in_lap, lap_size * laps) == lap % laps * lap_size + in_lap
}

pub proof fn wraps_within_a_lap(count: Int, lap_size: Int, laps: Int) {
  require lap_size >= 1, laps >= 1
  claim wrap(wrap(count, lap_size * laps), lap_size) == wrap(count, lap_size)

  size = lap_size * laps
  drops_turns(wrap(count, size), count.floor_div(size) * laps, lap_size)
}

// What's true of a tape between calls. None of this is built into a program.

part of tape

spec fn Tape.version(self) -> Version {
  Version {
    chunks: @chunks,
    chunk_pool: @chunk_pool,
    link_pool: @link_pool,
    chain: @chain,
    homes: @homes,
    sound: @sound,
    phrase: @phrase,
    laps: @laps,
    recorded_until: @recorded_until,
  }
}

spec fn Tape.is_valid(self) -> Bool { @chunk_size == @chunks.chunk_size and @version().is_valid() }

// The first take isn't closed, and may have more links than it needs.
spec fn Tape.is_open(self) -> Bool {
  @is_valid()
    and @laps == 1
    and @history.size == 0
    and @saved.size == 0
    and (@chain.order.size == 0 or @chain.order.last() == @head.link)
    and @head == Head { link: @head.link }
    and @time == 0
    and @recorded_until == 0
}

spec fn Tape.needs_every_link(self) -> Bool { (@chain.order.size - 1) * @chunk_size < @phrase }

// The first take is empty, or is being recorded.
pub spec fn Tape.is_taking(self) -> Bool { @is_open() and @needs_every_link() }

spec fn Tape.is_closed(self) -> Bool { @is_valid() and @needs_every_link() and @phrase > 0 }

// There's a loop to play.
pub spec fn Tape.is_looping(self) -> Bool {
  @is_closed()
    and @is_head(@head)
    and @has_good_steps()
    and @recorded_until <= @time <= counter.limit
}

spec fn Tape.index_of(self, head: Head) -> Int { quotient(head.in_phrase, @chunk_size) }

spec fn quotient(count: Int, size: Int) -> Int {
  if size > 0 { count / size } else { 0 }
}

spec fn Tape.place_at(self, head: Head) -> Place {
  Place { lap: head.lap, index: @index_of(head), offset: head.in_chunk }
}

// The parts of a head agree with each other, and with the circle.
spec fn Tape.is_head(self, head: Head) -> Bool {
  head.lap < @laps
    and head.in_phrase < @phrase
    and head.in_chunk < @chunk_size
    and head.in_phrase == @index_of(head) * @chunk_size + head.in_chunk
    and @chain.order.get(@index_of(head)) == head.link
}

pub spec fn Tape.has_same_memory(self, before: Tape) -> Bool {
  @chunk_size == before.chunk_size
    and @chunk_pool.size == before.chunk_pool.size
    and @chain.max_laps == before.chain.max_laps
    and @history.capacity() == before.history.capacity()
}

// Where the head is in the loop.
pub spec fn Tape.at(self) -> Int { @head.lap * @phrase + @head.in_phrase }

// Time has passed, the head has kept up with it, and nothing else has changed.
pub spec fn Tape.has_moved(self, before: Tape, size: Int) -> Bool {
  identical(self, Tape { ..before, head: @head, time: @time })
    and @time == before.time + size
    and @at() == wrap(before.at() + size, @sound.size)
}

// Each undo step goes back to its saved version, which the memory still holds.
spec fn Tape.has_good_steps(self) -> Bool {
  @saved.size == @history.size
    and (every k in 0..@saved.size { @saved[k].matches(@history.in_order()[k]) })
    and can_undo(@version(), @saved)
}

// What an undo brings back: the loop, how much of the input it has, and the memory that it takes.
pub spec data Snapshot { sound: [F32], recorded_until: Int, marks: Marks }

spec fn snapshot_of(version: Version) -> Snapshot {
  Snapshot {
    sound: version.sound,
    recorded_until: version.recorded_until,
    marks: undo_rules.marks_of(version),
  }
}

pub spec fn Tape.snapshot(self) -> Snapshot { snapshot_of(@version()) }

// The snapshot from before each undo step, oldest first.
pub spec fn Tape.past(self) -> [Snapshot] { @saved.map(saved => snapshot_of(saved.version)) }

// The past once a step is added, which pushes out the oldest if there are too many.
pub spec fn Tape.past_and_present(self) -> [Snapshot] {
  (@past() + [@snapshot()])[if @saved.size == @history.capacity() { 1 } else { 0 }..]
}

pub spec fn Tape.has_saved(self, before: Tape) -> Bool {
  identical(@past(), before.past_and_present())
}

// What's true of a tape between calls. None of this is built into a program.

part of tape

spec fn Tape.version(self) -> Version {
  Version {
    chunks: @chunks,
    chunk_pool: @chunk_pool,
    link_pool: @link_pool,
    chain: @chain,
    homes: @homes,
    sound: @sound,
    phrase: @phrase,
    laps: @laps,
    recorded_until: @recorded_until,
  }
}

pub spec fn Tape.has_valid_sizes(self) -> Bool {
  @chunk_size == @chunks.chunk_size and @version().has_valid_sizes()
}

spec fn Tape.is_valid(self) -> Bool { @chunk_size == @chunks.chunk_size and @version().is_valid() }

// The first take isn't closed, and may have more links than it needs.
spec fn Tape.is_open(self) -> Bool {
  @is_valid()
    and @laps == 1
    and @history.size == 0
    and @saved.size == 0
    and (@chain.order.size == 0 or @chain.order.last() == @head.link)
    and @head == Head { link: @head.link }
    and @time == 0
    and @recorded_until == 0
}

spec fn Tape.needs_every_link(self) -> Bool { (@chain.order.size - 1) * @chunk_size < @phrase }

// The first take is empty, or is being recorded.
pub spec fn Tape.is_taking(self) -> Bool { @is_open() and @needs_every_link() }

spec fn Tape.is_closed(self) -> Bool { @is_valid() and @needs_every_link() and @phrase > 0 }

// There's a loop to play.
pub spec fn Tape.is_looping(self) -> Bool {
  @is_closed()
    and @is_head(@head)
    and @has_good_steps()
    and @recorded_until <= @time <= counter.limit
}

// The loop is the first take, which has only been played or started again since it was closed.
pub spec fn Tape.is_as_closed(self) -> Bool {
  @is_looping() and @laps == 1 and @history.size == 0 and @recorded_until == 0
}

spec fn Tape.index_of(self, head: Head) -> Int { quotient(head.in_phrase, @chunk_size) }

spec fn quotient(count: Int, size: Int) -> Int {
  if size > 0 { count / size } else { 0 }
}

spec fn Tape.place_at(self, head: Head) -> Place {
  Place { lap: head.lap, index: @index_of(head), offset: head.in_chunk }
}

// The parts of a head agree with each other, and with the circle.
spec fn Tape.is_head(self, head: Head) -> Bool {
  head.lap < @laps
    and head.in_phrase < @phrase
    and head.in_chunk < @chunk_size
    and head.in_phrase == @index_of(head) * @chunk_size + head.in_chunk
    and @chain.order.get(@index_of(head)) == head.link
}

// The tape has the sizes that `Tape.new` was given.
pub spec fn Tape.has_memory(
  self,
  chunks: Int,
  chunk_size: Int,
  max_laps: Int,
  max_undo_steps: Int,
) -> Bool {
  @chunk_size == chunk_size
    and @chunk_pool.size == chunks + 1
    and @link_pool.size == chunks * links_per_chunk
    and @chain.max_laps == max_laps
    and @history.capacity() == max_undo_steps
}

// How many laps each link has room for.
pub spec fn Tape.max_laps(self) -> Int { @chain.max_laps }

pub spec fn Tape.has_same_memory(self, before: Tape) -> Bool {
  @chunk_size == before.chunk_size
    and @chunk_pool.size == before.chunk_pool.size
    and @link_pool.size == before.link_pool.size
    and @chain.max_laps == before.chain.max_laps
    and @history.capacity() == before.history.capacity()
}

// Where the head is in the loop.
pub spec fn Tape.at(self) -> Int { @at_head(@head) }
spec fn Tape.at_head(self, head: Head) -> Int { head.lap * @phrase + head.in_phrase }

// The most extra moves along the chain that it takes to read a block from `lead` past the head.
pub spec fn links_for_lead(lead: Int, size: Int) -> Int {
  if lead == 0 { 0 } else { lead + size }
}

// How much of the latest input came after the last that's in the loop.
pub spec fn Tape.since(self, snapshot: Snapshot) -> Int { @time - snapshot.recorded_until }

// Some time has passed, and the head has kept up with it.
pub spec fn Tape.is_ahead_by(self, before: Tape, size: Int) -> Bool {
  @time == before.time + size and @at() == wrap(before.at() + size, @sound.size)
}

// The head has moved, and nothing else has changed.
pub spec fn Tape.has_moved(self, before: Tape, size: Int) -> Bool {
  @is_ahead_by(before, size) and identical(self, Tape { ..before, head: @head, time: @time })
}

spec fn Tape.is_in_same_or_next_link(self, head: Head, before: Head) -> Bool {
  @index_of(head) == @index_of(before)
    or @index_of(head) == span.after(@index_of(before), @chain.order.size)
}

// Each undo step goes back to its saved version, which the memory still holds.
spec fn Tape.has_good_steps(self) -> Bool {
  @saved.size == @history.size
    and (every k in 0..@saved.size { @saved[k].matches(@history.in_order()[k]) })
    and can_undo(@version(), @saved)
}

// What an undo brings back: the loop, how much of the input it has, and the memory that it takes.
pub spec data Snapshot { sound: [F32], recorded_until: Int, marks: Marks }

spec fn snapshot_of(version: Version) -> Snapshot {
  Snapshot {
    sound: version.sound,
    recorded_until: version.recorded_until,
    marks: undo_rules.marks_of(version),
  }
}

pub spec fn Tape.snapshot(self) -> Snapshot { snapshot_of(@version()) }

// The snapshot from before each undo step, oldest first.
pub spec fn Tape.past(self) -> [Snapshot] { @saved.map(saved => snapshot_of(saved.version)) }

// A step has been added, which has pushed out the oldest if there were too many.
pub spec fn Tape.has_saved(self, before: Tape) -> Bool {
  identical(@past(), newest(before.past() + [before.snapshot()], @history.capacity()))
}

pub spec fn newest<T: Exact>(items: [T], count: Int) -> [T] {
  items[(items.size - count).clamp(0, items.size)..]
}

// Some of the oldest steps may be gone, and nothing else has changed.
spec fn Tape.has_only_dropped(self, before: Tape) -> Bool {
  @has_good_steps()
    and @has_same_memory(before)
    and identical(self, Tape { ..before, history: @history, saved: @saved })
    and @saved.size <= before.saved.size
    and identical(@saved, before.saved[before.saved.size - @saved.size..])
}

// Of these steps only the oldest have gone, and only if the newest of those no longer fits.
pub spec fn Tape.keeps_what_fits(self, steps: [Snapshot]) -> Bool {
  dropped = steps.size - @past().size
  dropped >= 0
    and identical(@past(), steps[dropped..])
    and (dropped == 0 or not @has_room_for(steps[dropped - 1]))
}

pub spec fn Tape.has_only_made_room(self, before: Tape) -> Bool {
  @keeps_what_fits(before.past())
    and @chunk_pool.now.acquired >= before.chunk_pool.now.acquired
    and @link_pool.now.acquired >= before.link_pool.now.acquired
}

// Says that the memory could hold every chunk and link that's been in use since the snapshot.
pub spec fn Tape.has_room_for(self, snapshot: Snapshot) -> Bool {
  @chunk_pool.now.acquired - snapshot.marks.chunks.retired <= @chunk_pool.size
    and @link_pool.now.acquired - snapshot.marks.links.retired <= @link_pool.size
}

// A layer is being recorded.
pub spec fn Tape.is_layering(self) -> Bool {
  @is_looping()
    and layer_rules.is_layer(@version(), @saved, @layer)
    and layer_rules.can_reach(@saved, @index_of(@head), @chain.order.size)
}

spec fn Tape.owns_head_link(self) -> Bool { @link_pool.birth(@head.link) >= @layer.links.acquired }

spec fn Tape.owns_head_chunk(self) -> Bool {
  @owns_head_link()
    and @chunk_pool.birth(chain.on_lap(@chain.row_of(@head.link), @head.lap))
      >= @layer.chunks.acquired
}

// The loop may be kept in other links and chunks, but it sounds the same.
spec fn Tape.has_only_copied(self, before: Tape) -> Bool {
  @has_same_memory(before)
    and @has_only_made_room(before)
    and identical(@sound, before.sound)
    and @phrase == before.phrase
    and @head == Head { ..before.head, link: @head.link }
    and @time == before.time
    and @recorded_until == before.recorded_until
}

// The input has been added to the loop at the head, whatever that cost in undo steps.
pub spec fn Tape.has_layered(self, before: Tape, input: [F32]) -> Bool {
  @is_layering()
    and @has_same_memory(before)
    and @has_only_made_room(before)
    and identical(@sound, layered(before.sound, before.at(), input))
    and @phrase == before.phrase
    and @is_ahead_by(before, input.size)
    and (if input.size == 0 { identical(self, before) } else { @recorded_until == @time })
    and (@chunk_pool.now == before.chunk_pool.now or any sample in input { sample != 0.0 })
}

pub proof fn layers_on(before: Tape, between: Tape, after: Tape, first: [F32], second: [F32]) {
  require between.has_layered(before, first), after.has_layered(between, second)
  claim after.has_layered(before, first + second)

  mix.layer_in_parts(before.sound, before.at(), first, second)
  span.wraps_in_stages(before.at() + first.size, second.size, before.sound.size)
}

// The whole chunks that a loop takes are those of its links, and they fit in the memory.
proof fn doubling_fits(tape: Tape) {
  require tape.is_closed()

  spec lap_size = tape.chain.order.size * tape.chunk_size
  claim tape.phrase.ceil_div(tape.chunk_size) == tape.chain.order.size
  claim tape.laps * lap_size <= tape.chunks.count * tape.chunk_size
}

// Making room for a layer, by dropping the oldest undo steps. A chunk that can be heard is never
// retired, so dropping a step can't change the sound.

part of tape

// Drops as few of the oldest undo steps as will free a chunk.
fn Tape.acquire_chunk(edit self) -> Id {
  proved require @is_valid() and @has_good_steps()
  claim never panics except [counter.overflow]
  claim @chunk_pool.has_exchanged(old @chunk_pool, result, -1)
  claim @chunk_pool.now.retired == old @chunk_pool.now.retired
  claim every k in 0..@saved.size { @chunk_pool.keeps(@saved[k].version.chunk_pool) }
  claim Tape { ..self, chunk_pool: old @chunk_pool }.has_only_dropped(old self)
  claim @has_only_made_room(old self)

  proof version.has_a_spare_chunk(@version())
  loop {
    invariant @has_only_dropped(old self)

    // Each step that has gone was in the way.
    invariant @saved.size == old @saved.size
      or @chunk_pool.now.acquired
        == @chunk_pool.size
          + (old @saved)[old @saved.size - @saved.size - 1].version.chunk_pool.now.retired
    decreases @history.size

    proof undo_rules.oldest_comes_first(@version(), @saved)
    if @chunk_pool.acquire(@oldest_marks().chunks) is some(chunk) { return chunk }
    @drop_oldest_step()
  }
}

// Drops as few of the oldest undo steps as will free a link.
fn Tape.acquire_link(edit self) -> Id {
  proved require @is_valid() and @has_good_steps()
  claim never panics except [counter.overflow]
  claim @link_pool.has_exchanged(old @link_pool, result, -1)
  claim @link_pool.now.retired == old @link_pool.now.retired
  claim every k in 0..@saved.size { @link_pool.keeps(@saved[k].version.link_pool) }
  claim Tape { ..self, link_pool: old @link_pool }.has_only_dropped(old self)
  claim @has_only_made_room(old self)

  loop {
    invariant @has_only_dropped(old self)

    // Each step that has gone was in the way.
    invariant @saved.size == old @saved.size
      or @link_pool.now.acquired
        == @link_pool.size
          + (old @saved)[old @saved.size - @saved.size - 1].version.link_pool.now.retired
    decreases @history.size

    proof undo_rules.oldest_comes_first(@version(), @saved)
    if @link_pool.acquire(@oldest_marks().links) is some(link) { return link }
    @drop_oldest_step()
  }
}

fn Tape.drop_oldest_step(edit self) {
  proved require @has_good_steps() and @saved.size > 0
  claim never panics
  claim @has_good_steps() and identical(@saved, (old @saved)[1..]) and @has_same_memory(old self)
  claim identical(self, Tape { ..old self, history: @history, saved: @saved })

  @history.drop_oldest()
  @saved = proof_only(@saved[1..])
}

// The earliest state that undo can go back to.
fn Tape.oldest_marks(self) -> Marks { @history.oldest()?.before else @marks() }

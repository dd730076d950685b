// The loop's samples, its undo steps, and the head that goes around it. This file has the state,
// and each job that's done with it has a part in tape/.
//
// The words in the claims are defined in tape_rules.stet. To read a file without its proofs, run
// `stet doc core/tape/layers.stet --code`.

part tape/head, tape/first_take, tape/playing, tape/layers, tape/doubling, tape/undo, tape/room
part tape_rules

import ./chain { Chain, links_followed }
import ./chunks { Chunks }
import ./counter
import ./history { History, Marks, Step }
import ./layer_rules
import ./mix { heard, layered, muted, silence }
import ./pool { Id, Pool }
import ./span { Span, wrap, wraps_on }
import ./undo_rules { Saved, can_undo }
import ./version { Place, Version, place_of }

// A layer copies the links that it passes even where it's silent, so it can use more links than
// chunks. They're small, so there are more of them.
pub const links_per_chunk = 4

pub type Tape {
  chunk_size: Size,
  chunks: Chunks,
  chunk_pool: Pool,
  link_pool: Pool,
  chain: Chain,
  history: History,
  // What was acquired after these marks belongs to the layer that's being recorded, which may
  // change it in place. They outlast the layer's undo step if that's dropped.
  layer: Marks = Marks {},
  // The length of the first take.
  pub readonly phrase: Size = 0,
  // How many times the loop goes around the chain.
  pub readonly laps: Size = 1,
  head: Head = Head {},
  // The head's time, in samples since the first take ended, and the end of the last input that's in
  // the loop.
  pub readonly time: Int = 0,
  recorded_until: Int = 0,
  // The whole loop. The claims on `play_ahead` and `copy_to` show that this is what's heard.
  pub readonly sound: ProofOnly<List<F32>> = proof_only([]),
  // For each chunk in use, the index in the circle of the link that plays it.
  homes: ProofOnly<List<Size>>,
  // For each undo step, the version that it goes back to.
  saved: ProofOnly<List<Saved>> = proof_only([]),
}

pub fn Tape.new(chunks: Size, chunk_size: Size, max_laps: Size, max_undo_steps: Size) -> Tape {
  require chunks >= 1
  claim result.is_taking() and result.sound.size == 0
  claim result.has_memory(chunks, chunk_size, max_laps, max_undo_steps)

  // The loop never fills the one spare chunk, so with no undo steps there's always room for a copy.
  with_spare = chunks + 1
  Tape {
    chunk_size,
    chunks: Chunks.new(with_spare, chunk_size),
    chunk_pool: Pool.new(with_spare),
    link_pool: Pool.new(chunks * links_per_chunk),
    chain: Chain.new(chunks * links_per_chunk, max_laps),
    history: History.new(max_undo_steps),
    homes: proof_only(range_list(0, with_spare).map(_ => Size(0))),
  }
}

pub fn Tape.clear(edit self) {
  proved require @has_valid_sizes()
  claim @is_taking() and @sound.size == 0 and @has_same_memory(old self)

  @chunk_pool.clear()
  @link_pool.clear()
  @chain.clear()
  @history.clear()
  @phrase = 0
  @laps = 1
  @head = Head {}
  @time = 0
  @recorded_until = 0
  @sound = proof_only([])
  @saved = proof_only([])
}

pub fn Tape.length(self) -> Size {
  proof if @has_valid_sizes() { version.sound_fits(@version()) }
  @phrase * @laps
}

pub fn Tape.position(self) -> Size {
  proved require @is_taking() or @is_looping()
  claim never panics
  claim result == @at() and (result == 0 or result < @sound.size)

  proof version.sound_fits(@version())
  @position_of(@head)
}

// How far the head is past the start of its lap.
pub fn Tape.in_phrase(self) -> Size {
  proved require @is_looping()
  claim never panics
  claim result == wrap(@at(), @phrase) and result < @phrase

  @head.in_phrase
}

pub fn Tape.max_length(self) -> Size { (@chunk_pool.size - 1) * @chunk_size }

pub fn Tape.undo_steps(self) -> Size { @history.size }

pub fn Tape.used_chunks(self) -> Size {
  @chunk_pool.size - @chunk_pool.free_count(@oldest_marks().chunks)
}

// How much of the latest input isn't in the loop.
pub fn Tape.unrecorded(self) -> Int { @time - @recorded_until }

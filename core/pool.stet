// Hands out the numbers of a fixed set of slots, in a way that can be undone in constant time.
//
// The pool is a queue. Numbers are acquired from its front and retired to its back, so two counters
// are all of its state. Going back to an earlier state only resets those counters, and giving up
// that state frees all that it held without visiting any of it.

import ./counter
import ./resident

pub type Id = u32

// A state of the pool that it can go back to.
pub data Mark { acquired: Int = 0, retired: Int = 0 }

const not_queued = -1

pub type Pool {
  pub readonly size: Size,
  pub readonly now: Mark = Mark {},
  // The retired numbers, as a ring. Ahead of them come 0..size, which needn't be stored.
  queue: List<Id>,
  // For each number in use, how many were acquired before it.
  acquired_at: List<Int>,
  // For each number that isn't in use, its turn in the queue.
  turns: ProofOnly<List<Int>>,
}
  claim 1 <= @size <= 1 << 32 and @queue.size == 2 * @size
  claim @acquired_at.size == @size and @turns.size == @size
  claim 0 <= @now.retired <= @now.acquired <= min(@size + @now.retired, counter.limit)
  // Each number is either in use or in the queue, once.
  claim every turn in @now.acquired..@size + @now.retired {
    @turns.get(id_at(@queue, @size, turn)) == turn
  }
  claim every id in 0..@size {
    if @turns[id] == not_queued {
      @acquired_at[id] < @now.acquired
    } else {
      @now.acquired <= @turns[id] < @size + @now.retired and id_at(@queue, @size, @turns[id]) == id
    }
  }
  claim @turns.count(turn => turn == not_queued) == @now.acquired - @now.retired

spec fn id_at(queue: [Id], size: Int, turn: Int) -> Int {
  opaque
  if turn < size or queue.size == 0 { turn } else { Int(queue[(turn - size) % queue.size]) }
}

pub spec fn Pool.is_used(self, id: Int) -> Bool { 0 <= id < @size and @turns[id] == not_queued }

// How many numbers were acquired before one that's in use.
pub spec fn Pool.birth(self, id: Int) -> Int {
  if 0 <= id < @size { @acquired_at[id] } else { 0 }
}

// Says that the pool can still be rewound to an earlier state.
pub spec fn Pool.keeps(self, earlier: Pool) -> Bool {
  earlier.size == @size
    and earlier.now.acquired <= @now.acquired <= @size + earlier.now.retired
    and earlier.now.retired <= @now.retired
    and (every turn in earlier.now.acquired..@size + earlier.now.retired {
      id_at(@queue, @size, turn) == id_at(earlier.queue, @size, turn)
    })
    and every id in 0..@size {
      if earlier.is_used(id) { @birth(id) == earlier.birth(id) }
    }
}

pub fn Pool.new(size: Size) -> Pool {
  require 1 <= size <= 1 << 32
  claim result.size == size and result.now == Mark {}
  claim every id in 0..size { not result.is_used(id) }

  // The queue has to keep what it held at the oldest mark as well as what was retired since. Each
  // of those has a number at most once.
  Pool {
    size,
    queue: resident.filled(2 * size, Id(0)),
    acquired_at: resident.filled(size, 0),
    turns: proof_only(range_list(0, size)),
  }
}

// Counts the numbers that are in use neither now nor in any state since `oldest`.
pub fn Pool.free_count(self, oldest: Mark) -> Int { @size + oldest.retired - @now.acquired }

// Returns a free number, if there is one. `oldest` is the earliest mark that may still be rewound
// to.
pub fn Pool.acquire(edit self, oldest: Mark) -> Id? {
  proved require 0 <= oldest.retired <= @now.retired and @now.acquired <= @size + oldest.retired
  claim never panics except [counter.overflow]
  claim (result is none) == (old @now.acquired == @size + oldest.retired)
  claim if result is none { identical(self, old self) }
  claim if result is some(id) { @has_exchanged(old self, id, -1) }
  claim @now.retired == old @now.retired

  // No state that can be gone back to was using the number, and they all still can be.
  claim if result is some(id) {
    every earlier: Pool {
      if (old self).keeps(earlier) and oldest.retired <= earlier.now.retired {
        @keeps(earlier) and not earlier.is_used(id)
      }
    }
  }

  if @free_count(oldest) == 0 { return none }
  turn = @now.acquired
  id = if turn < @size { Id(turn) } else { @queue[(turn - @size) % @queue.size] }
  prove id == id_at(@queue, @size, turn)
  @acquired_at[id] = turn
  @now.acquired = counter.add(turn, 1)
  @turns = proof_only(@turns.with_item_at(id, not_queued))
  id
}

// Says that one number has been acquired, and none retired but `retired`, which is -1 for none.
pub spec fn Pool.has_exchanged(self, before: Pool, id: Int, retired: Int) -> Bool {
  @size == before.size
    and @now.acquired == before.now.acquired + 1
    and @is_used(id)
    and not before.is_used(id)
    and @birth(id) == before.now.acquired
    and every other in 0..@size {
      other == id
        or (@is_used(other) == (other != retired and before.is_used(other))
          and @birth(other) == before.birth(other))
    }
}

// Ends the use of a number. It becomes free once every earlier mark has been given up.
pub fn Pool.retire(edit self, id: Id) {
  proved require @is_used(id)
  claim never panics
  claim @size == old @size
  claim @now.acquired == old @now.acquired and @now.retired == old @now.retired + 1
  claim every other in 0..@size {
    @is_used(other) == (other != id and (old self).is_used(other))
      and @birth(other) == (old self).birth(other)
  }

  claim every earlier: Pool {
    if (old self).keeps(earlier) { @keeps(earlier) }
  }

  proof ring_holds(@queue, @size, @now.retired, id)
  @queue[@now.retired % @queue.size] = id
  @turns = proof_only(@turns.with_item_at(id, @size + @now.retired))
  @now.retired += 1
}

// Retiring a number overwrites none of the last ring's worth of turns.
proof fn ring_holds(queue: [Id], size: Int, retired: Int, id: Id) {
  require size >= 1, queue.size == 2 * size, retired >= 0

  spec after = queue.with_item_at(retired % queue.size, id)
  claim id_at(after, size, size + retired) == id
  claim every turn in retired - size + 1..size + retired {
    id_at(after, size, turn) == id_at(queue, size, turn)
  }
}

// Says whether a number that's in use was acquired after the mark.
pub fn Pool.is_newer(self, id: Id, mark: Mark) -> Bool { @acquired_at[id] >= mark.acquired }

// Frees what was acquired since the mark, and puts what was retired since then back in use.
// `earlier` is the pool as it was at the mark.
pub fn Pool.rewind(edit self, mark: Mark, earlier: ProofOnly<Pool>) {
  proved require @keeps(earlier) and earlier.now == mark
  claim @is_rewound(old self, earlier)

  @now = mark
  @turns = proof_only(earlier.turns)
}

pub spec fn Pool.is_rewound(self, before: Pool, earlier: Pool) -> Bool {
  @now == earlier.now
    and @keeps(earlier)
    and (every id in 0..@size { @is_used(id) == earlier.is_used(id) })
    and every older: Pool {
      if earlier.keeps(older) and before.keeps(older) { @keeps(older) }
    }
}

// Frees every number.
pub fn Pool.clear(edit self) {
  claim @size == old @size and @now == Mark {}
  claim every id in 0..@size { not @is_used(id) }

  @now = Mark {}
  @turns = proof_only(range_list(0, @size))
}

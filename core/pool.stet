// Hands out the numbers of a fixed set of slots, in a way that can be undone in constant time.
//
// The pool is a queue. Numbers are acquired from its front and retired to its back, so two counters
// are all of its state. Going back to an earlier state only resets those counters, and giving up
// that state frees all that it held without visiting any of it.

import ./resident

pub type Id = u32

// A state of the pool that it can go back to.
pub data Mark { acquired: Int = 0, retired: Int = 0 }

pub type Pool {
  pub readonly size: Size,
  pub readonly now: Mark = Mark {},
  // The retired numbers, as a ring. Ahead of them come 0..size, which needn't be stored.
  queue: List<Id>,
  // For each number in use, how many were acquired before it.
  acquired_at: List<Int>,
}

pub fn Pool.new(size: Size) -> Pool {
  require 1 <= size <= 1 << 32

  // The queue has to keep what it held at the oldest mark as well as what was retired since. Each
  // of those has a number at most once.
  Pool { size, queue: resident.filled(2 * size, Id(0)), acquired_at: resident.filled(size, 0) }
}

// Counts the numbers that are in use neither now nor in any state since `oldest`.
pub fn Pool.free_count(self, oldest: Mark) -> Int { @size + oldest.retired - @now.acquired }

// Returns a free number, if there is one. `oldest` is the earliest mark that may still be rewound
// to.
pub fn Pool.acquire(edit self, oldest: Mark) -> Id? {
  if @free_count(oldest) == 0 { return none }
  turn = @now.acquired
  id = if turn < @size { Id(turn) } else { @queue[(turn - @size) % @queue.size] }
  @acquired_at[id] = turn
  @now.acquired += 1
  id
}

// Ends the use of a number. It becomes free once every earlier mark has been given up.
pub fn Pool.retire(edit self, id: Id) {
  @queue[@now.retired % @queue.size] = id
  @now.retired += 1
}

// Says whether a number that's in use was acquired after the mark.
pub fn Pool.is_newer(self, id: Id, mark: Mark) -> Bool { @acquired_at[id] >= mark.acquired }

// Frees what was acquired since the mark, and puts what was retired since then back in use.
pub fn Pool.rewind(edit self, mark: Mark) { @now = mark }

// Frees every number.
pub fn Pool.clear(edit self) { @now = Mark {} }

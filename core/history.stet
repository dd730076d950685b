// The undo steps, oldest first. Each is a few numbers, however much of the loop it changed.

import ./chain { Arc }
import ./pool { Mark }
import ./resident

// A state of both pools.
pub data Marks { chunks: Mark = Mark {}, links: Mark = Mark {} }

pub data Step {
  before: Marks = Marks {},
  laps_before: Size = 1,
  recorded_until_before: Int = 0,
  // The links that a layer has taken out of the chain.
  replaced: Arc? = none,
}

// A ring of steps.
pub type History { steps: List<Step>, first: Size = 0, pub readonly size: Size = 0 }
  where first < steps.size, size <= steps.size

pub fn History.new(capacity: Size) -> History {
  require capacity >= 1

  History { steps: resident.filled(capacity, Step {}) }
}

pub fn History.oldest(self) -> edit Step? {
  if @size == 0 { none } else { @steps[@slot(0)] }
}

pub fn History.newest(self) -> edit Step? {
  if @size == 0 { none } else { @steps[@slot(@size - 1)] }
}

// Adds a step, and drops the oldest if there's no room for it.
pub fn History.push(edit self, step: Step) {
  if @size == @steps.size { @drop_oldest() }
  @steps[@slot(@size)] = step
  @size += 1
}

pub fn History.pop(edit self) -> Step? {
  if @size == 0 { return none }
  @size -= 1
  @steps[@slot(@size)]
}

pub fn History.drop_oldest(edit self) {
  require @size > 0

  @first = @slot(1)
  @size -= 1
}

pub fn History.clear(edit self) { @size = 0 }

fn History.slot(self, index: Size) -> Size { (@first + index) % @steps.size }

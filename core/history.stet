// The undo steps, oldest first. Each is a few numbers, however much of the loop it changed.

import ./chain { Arc }
import ./pool { Id, Mark }
import ./resident

// A state of both pools.
pub data Marks { chunks: Mark = Mark {}, links: Mark = Mark {} }

pub data Step {
  before: Marks = Marks {},
  laps_before: Size = 1,
  recorded_until_before: Int = 0,
  // The links that a layer has taken out of the chain.
  replaced: Arc? = none,
}

// A ring of steps.
pub type History { steps: List<Step>, first: Size = 0, pub readonly size: Size = 0 }
  where first < steps.size, size <= steps.size
  claim every method { @steps.size == old @steps.size }

// The steps, oldest first.
pub spec fn History.in_order(self) -> [Step] {
  opaque

  claim result.size == @size

  (@steps[@first..] + @steps[..@first])[..@size]
}

pub fn History.new(capacity: Size) -> History {
  require capacity >= 1
  claim result.size == 0 and result.capacity() == capacity

  History { steps: resident.filled(capacity, Step {}) }
}

pub fn History.capacity(self) -> Size { @steps.size }

pub fn History.oldest(self) -> read Step? {
  claim result == @in_order().first()

  if @size == 0 { none } else { @steps[@slot(0)] }
}

// Makes a link the last of those that the newest step has replaced, if there's a step.
pub fn History.add_replaced(edit self, link: Id) {
  spec steps = (old self).in_order()
  claim @size == steps.size and every i in 0..@size - 1 { @in_order()[i] == steps[i] }
  claim if steps.last() is some(step) { @in_order()[@size - 1] == step.with_replaced(link) }

  if @size == 0 { return }
  edit step = @steps[@slot(@size - 1)]
  step.replaced = Arc { first: step.replaced?.first else link, last: link }
}

pub spec fn Step.with_replaced(self, link: Id) -> Step {
  Step { ..self, replaced: Arc { first: @replaced?.first else link, last: link } }
}

pub fn History.push(edit self, step: Step) {
  require @size < @steps.size
  claim @in_order() == (old self).in_order() + [step]

  @steps[@slot(@size)] = step
  @size += 1
}

pub fn History.pop(edit self) -> Step {
  require @size > 0
  claim (old self).in_order() == @in_order() + [result]

  @size -= 1
  @steps[@slot(@size)]
}

pub fn History.drop_oldest(edit self) {
  require @size > 0
  claim @in_order() == (old self).in_order()[1..]

  @first = @slot(1)
  @size -= 1
}

pub fn History.clear(edit self) { @size = 0 }

fn History.slot(self, index: Size) -> Size { (@first + index) % @steps.size }

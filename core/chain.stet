// The circular chain. Each link stands for one chunk's length of the first phrase, and says which
// chunk is heard there on each lap. A doubled loop goes around the same chain for twice as many
// laps, so doubling doesn't visit any link.
//
// A layer never changes the links that it passes. It swaps each for a copy, and the originals stay
// joined to each other as an arc. Undo puts that arc back by joining its two ends to the chain.

import ./pool { Id }
import ./resident
import ./span { Span, after, before }

data Link {
  previous: Id = 0,
  next: Id = 0,
  original: Id = 0,  // the link that this one is a copy of, if it's a copy
  // How many laps the loop had when the link was made. Later laps repeat those.
  laps: u32 = 1,
}

// A run of links, which may be the whole circle.
pub data Arc { first: Id, last: Id }

// Each link has a row of `max_laps` places in `chunks`.
pub type Chain {
  links: List<Link>,
  chunks: List<Id>,
  pub readonly max_laps: Size,
  // The link at the start of the phrase, if there's a circle.
  pub readonly start: Id = 0,
  // The links of the circle, from the start of the phrase.
  pub readonly order: ProofOnly<List<Id>> = proof_only([]),
}
  claim 1 <= @max_laps < 1 << 32 and @chunks.size == @links.size * @max_laps
  claim every link in @links { 1 <= link.laps <= @max_laps }
  claim has_no_repeats(@order)
  claim @order.size == 0 or @order[0] == @start
  claim every index in 0..@order.size { is_joined(@links, @order, index) }

pub spec fn has_no_repeats(order: [Id]) -> Bool {
  every j in 0..order.size {
    every i in 0..j { order[i] != order[j] }
  }
}

spec fn is_joined(links: [Link], order: [Id], index: Int) -> Bool {
  require 0 <= index < order.size

  order[index] < links.size
    and links[order[index]].previous == order[before(index, order.size)]
    and links[order[index]].next == order[after(index, order.size)]
}

pub spec fn Chain.size(self) -> Int { @links.size }

// Says that a link of some circle, which needn't be the present one, points to its neighbors there.
pub spec fn Chain.joins(self, order: [Id], index: Int) -> Bool {
  0 <= index < order.size and is_joined(@links, order, index)
}

// The chunks that a link plays, on each of the laps that the loop had when it was made.
pub spec fn Chain.row_of(self, link: Id) -> [Id] {
  opaque

  claim result.size >= 1

  if link >= @links.size { return [0] }
  @chunks[link * @max_laps..][..@links[link].laps]
}

pub spec fn on_lap(row: [Id], lap: Int) -> Id {
  opaque

  claim if lap >= 0 and row.size > 0 { row.has(result) }
  claim if 0 <= lap < row.size { result == row[lap] }

  if lap < 0 or row.size == 0 { 0 } else { row[lap % row.size] }
}

pub spec fn Chain.original_of(self, link: Id) -> Id { @links.get(link)?.original else 0 }

// Says that only one link has another row or original, and that no link has other neighbors unless
// it's that one or was in the circle.
pub spec fn Chain.differs_only_in(self, earlier: Chain, changed: Int) -> Bool {
  @size() == earlier.size() and @max_laps == earlier.max_laps and every link: Id {
    if link < @size() and link != changed {
      @row_of(link) == earlier.row_of(link)
        and @original_of(link) == earlier.original_of(link)
        and (earlier.order.has(link) or @links[link] == earlier.links[link])
    }
  }
}

pub fn Chain.new(size: Size, max_laps: Size) -> Chain {
  require 1 <= max_laps < 1 << 32
  claim result.size() == size and result.max_laps == max_laps and result.order == []

  Chain {
    links: resident.filled(size, Link {}),
    chunks: resident.filled(size * max_laps, Id(0)),
    max_laps,
  }
}

// How often the call that a claim is about goes from one link to a neighbor. Go by `next` and
// `previous` even in this module, so that every move is counted.
pub spec fn links_followed() -> Int { Chain.next.calls.size + Chain.previous.calls.size }

pub fn Chain.next(self, link: Id) -> Id { @links[link].next }
pub fn Chain.previous(self, link: Id) -> Id { @links[link].previous }
pub fn Chain.original(self, link: Id) -> Id { @links[link].original }

pub fn Chain.chunk(self, link: Id, lap: Size) -> Id {
  proved require link < @size()
  claim never panics
  claim result == on_lap(@row_of(link), lap)

  @row(link)[lap % @links[link].laps]
}

// Changes one lap of a link that was made since the last doubling.
pub fn Chain.set_chunk(edit self, link: Id, lap: Size, chunk: Id) {
  proved require link < @size() and lap < @row_of(link).size
  claim never panics
  claim @row_of(link) == (old self).row_of(link).with_item_at(lap, chunk)
  claim @differs_only_in(old self, link) and @links == old @links and @order == old @order

  @row(link)[lap] = chunk
}

// Says whether any lap plays the chunk here. No other link of the chain can share it.
pub fn Chain.has_chunk(self, link: Id, chunk: Id) -> Bool {
  proved require link < @size()
  claim never panics
  claim result == @row_of(link).has(chunk)

  @row(link).has(chunk)
}

// Adds a link after the last one, or if there's none, makes it a circle by itself.
pub fn Chain.append(edit self, link: Id, last: Id?, chunk: Id) {
  proved require link < @size() and not @order.has(link) and last == @order.last()
  claim never panics
  claim links_followed() <= 1
  claim @order == old @order + [link] and @row_of(link) == [chunk]
  claim @differs_only_in(old self, link)

  @links[link] = Link { previous: link, next: link }
  @set_chunk(link, 0, chunk)
  if last is some(previous) {
    join(edit @links, link, @next(previous))
    join(edit @links, previous, link)
  } else {
    @start = link
  }

  @order = proof_only(@order + [link])
}

pub fn Chain.remove_last(edit self, link: Id) {
  proved require @order.size > 1 and @order.last() == link
  claim never panics
  claim links_followed() <= 2
  claim @order == (old @order)[..old @order.size - 1]
  claim @differs_only_in(old self, link)

  join(edit @links, @previous(link), @next(link))
  @order = proof_only(@order[..@order.size - 1])
}

// Forgets the circle, which only a proof has to do.
pub fn Chain.clear(edit self) { @order = proof_only([]) }

// Puts a copy of `original`, which is at `index` in the circle, in its place. The copy has a chunk
// for each of the loop's laps. `is_copy` says which links the same layer has put in.
pub fn Chain.replace(
  edit self,
  original: Id,
  index: ProofOnly<Int>,
  link: Id,
  laps: Size,
  is_copy: fn(Id) -> Bool,
) {
  require 1 <= laps <= @max_laps
  proved require @order.get(index) == original and link < @size() and not @order.has(link)
  claim links_followed() <= 2
  claim @order == (old @order).with_item_at(index, link) and @original_of(link) == original
  claim @row_of(link).size == laps
  claim every lap in 0..laps {
    @row_of(link)[lap] == on_lap((old self).row_of(original), lap)
  }

  claim @differs_only_in(old self, link)

  // The original goes back to the neighbors that it had before the layer.
  spec left = old @previous(original)
  spec right = old @next(original)
  claim @previous(original)
    == if left != original and is_copy(left) { @original_of(left) } else { left }
  claim @next(original)
    == if right != original and is_copy(right) { @original_of(right) } else { right }

  previous = @previous(original)
  next = @next(original)
  @links[link] = Link { previous: link, next: link, original, laps: u32(laps) }
  spec made = self
  for lap in 0..laps {
    invariant @differs_only_in(made, link) and @links == made.links and @order == made.order
    invariant every done in 0..lap { @row_of(link)[done] == on_lap(made.row_of(original), done) }

    @set_chunk(link, lap, @chunk(original, lap))
  }

  if next != original {
    join(edit @links, previous, link)
    join(edit @links, link, next)
    if is_copy(previous) { @links[original].previous = @links[previous].original }
    if is_copy(next) { @links[original].next = @links[next].original }
  }

  if original == @start { @start = link }
  @order = proof_only(@order.with_item_at(index, link))
}

// The links of a circle that a span covers.
pub spec fn arc_of(order: [Id], span: Span) -> Arc? {
  if span.count == 0 or not span.fits(order.size) { return none }
  Arc { first: order[span.first], last: order[span.last(order.size)] }
}

// Puts an arc of originals back in the place of their copies. `earlier` is the circle that they
// were in, which began at `start`, and `span` is their part of it.
pub fn Chain.restore(
  edit self,
  arc: Arc?,
  start: Id,
  earlier: ProofOnly<List<Id>>,
  span: ProofOnly<Span>,
) {
  proved require earlier.size == @order.size
    and has_no_repeats(earlier)
    and earlier.first() == start
  proved require span.fits(earlier.size) and arc == arc_of(earlier, span)
  proved require every index in 0..earlier.size {
    if span.has(index, earlier.size) {
      @joins(earlier, index)
    } else {
      earlier[index] == @order[index]
    }
  }

  claim never panics
  claim links_followed() <= 2
  claim @is_restored(old self, earlier)

  if arc is some(Arc { first, last }) {
    (previous, next) = (@previous(first), @next(last))
    join(edit @links, previous, first)
    join(edit @links, last, next)
  }

  @start = start
  @order = earlier
}

// Says that the circle is the earlier one, and that only the neighbors of its links have changed.
pub spec fn Chain.is_restored(self, before: Chain, earlier: [Id]) -> Bool {
  @order == earlier
    and @size() == before.size()
    and @max_laps == before.max_laps
    and every link: Id {
      if link < @size() {
        @row_of(link) == before.row_of(link)
          and @original_of(link) == before.original_of(link)
          and (earlier.has(link) or @links[link] == before.links[link])
      }
    }
}

fn Chain.row(self, link: Id) -> edit [Id] { @chunks.chunk(link, @max_laps)[..@links[link].laps] }

fn join(edit links: [Link], first: Id, second: Id) {
  links[first].next = second
  links[second].previous = first
}

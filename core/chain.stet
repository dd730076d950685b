// The circular chain. Each link stands for one chunk's length of the first phrase, and says which
// chunk is heard there on each lap. A doubled loop goes around the same chain for twice as many
// laps, so doubling doesn't visit any link.
//
// A layer never changes the links that it passes. It swaps each for a copy, and the originals stay
// joined to each other as an arc. Undo puts that arc back by joining its two ends to the chain.

import ./pool { Id }
import ./resident

data Link {
  previous: Id = 0,
  next: Id = 0,
  original: Id = 0,  // the link that this one is a copy of, if it's a copy
  // How many laps the loop had when the link was made. Later laps repeat those.
  laps: u32 = 1,
}

// A run of links, which may be the whole circle.
pub data Arc { first: Id, last: Id }

// Each link has a row of `max_laps` places in `chunks`.
pub type Chain { links: List<Link>, chunks: List<Id>, pub readonly max_laps: Size }

pub fn Chain.new(size: Size, max_laps: Size) -> Chain {
  Chain {
    links: resident.filled(size, Link {}),
    chunks: resident.filled(size * max_laps, Id(0)),
    max_laps,
  }
}

pub fn Chain.next(self, link: Id) -> Id { @links[link].next }
pub fn Chain.previous(self, link: Id) -> Id { @links[link].previous }
pub fn Chain.original(self, link: Id) -> Id { @links[link].original }
pub fn Chain.chunk(self, link: Id, lap: Size) -> Id { @row(link)[lap % @links[link].laps] }

// Changes one lap of a link that was made since the last doubling.
pub fn Chain.set_chunk(edit self, link: Id, lap: Size, chunk: Id) { @row(link)[lap] = chunk }

// Says whether any lap plays the chunk here. No other link of the chain can share it.
pub fn Chain.has_chunk(self, link: Id, chunk: Id) -> Bool { @row(link).has(chunk) }

// Puts a new link after another, or if there's none, makes it a circle by itself.
pub fn Chain.insert(edit self, link: Id, after: Id?, chunk: Id) {
  @links[link] = Link { previous: link, next: link }
  @set_chunk(link, 0, chunk)
  previous = after else return
  @join(link, @next(previous))
  @join(previous, link)
}

pub fn Chain.remove(edit self, link: Id) { @join(@previous(link), @next(link)) }

// Puts a copy of `original` in its place, with a chunk for each of the loop's laps. `is_copy` says
// which links the same layer has put in.
pub fn Chain.replace(edit self, original: Id, link: Id, laps: Size, is_copy: fn(Id) -> Bool) {
  require laps <= @max_laps

  previous = @previous(original)
  next = @next(original)
  @links[link] = Link { previous: link, next: link, original, laps: u32(laps) }
  for lap in 0..laps { @set_chunk(link, lap, @chunk(original, lap)) }
  if next == original { return }
  @join(previous, link)
  @join(link, next)

  // The original goes back to the neighbors that it had before the layer.
  if is_copy(previous) { @links[original].previous = @original(previous) }
  if is_copy(next) { @links[original].next = @original(next) }
}

// Puts an arc of originals back in the place of their copies.
pub fn Chain.restore(edit self, arc: Arc) {
  @join(@previous(arc.first), arc.first)
  @join(arc.last, @next(arc.last))
}

fn Chain.row(self, link: Id) -> edit [Id] { @chunks.chunk(link, @max_laps)[..@links[link].laps] }

fn Chain.join(edit self, first: Id, second: Id) {
  @links[first].next = second
  @links[second].previous = first
}

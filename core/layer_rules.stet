// Why a layer can copy links and chunks, and add to its own, without harming the rest of the loop
// or any undo step. None of this is built into a program.

import ./chain { on_lap }
import ./history { Marks }
import ./mix { mixed }
import ./pool { Id }
import ./span { Span }
import ./undo_rules { Saved, can_undo, follows, keeps, keeps_arc, keeps_rows, keeps_samples }
import ./version { Place, Version, place_of }

// What's newer than the layer's marks may be changed in place. Such a link has a chunk for every
// lap, and such a chunk is heard on just one lap of such a link.
pub spec fn owns_newer(now: Version, layer: Marks) -> Bool {
  opaque
  every index in 0..now.chain.order.size {
    row = now.row(index)
    is_own_link = now.link_pool.birth(now.chain.order[index]) >= layer.links.acquired
    (not is_own_link or row.size == now.laps) and every lap in 0..row.size {
      if now.chunk_pool.birth(row[lap]) >= layer.chunks.acquired {
        is_own_link and every other in 0..row.size { other == lap or row[other] != row[lap] }
      }
    }
  }
}

// The layer's marks are no later than now, and no undo step needs anything that's newer.
pub spec fn is_layer(now: Version, steps: [Saved], layer: Marks) -> Bool {
  owns_newer(now, layer)
    and layer.links.acquired <= now.link_pool.now.acquired
    and layer.chunks.acquired <= now.chunk_pool.now.acquired
    and (steps.size == 0 or undo_rules.marks_of(steps[steps.size - 1].version) == layer)
    and every k in 0..steps.size {
      steps[k].version.link_pool.now.acquired <= layer.links.acquired
        and steps[k].version.chunk_pool.now.acquired <= layer.chunks.acquired
    }
}

// A layer that begins now owns nothing yet.
pub proof fn begins_with_nothing(now: Version, steps: [Saved]) {
  require now.is_valid(), can_undo(now, steps)
  require steps.size > 0, identical(steps[steps.size - 1].version, now)
  claim is_layer(now, steps, undo_rules.marks_of(now))
}

// The links that the layer owns are just those that its step has replaced.
pub proof fn replaced_links_are_newer(now: Version, steps: [Saved], layer: Marks) {
  require can_undo(now, steps), steps.size > 0

  spec newest = steps[steps.size - 1]
  spec order = newest.version.chain.order

  require undo_rules.marks_of(newest.version) == layer

  claim every index in 0..order.size {
    link = now.chain.order[index]
    if newest.replaced.has(index, order.size) {
      now.link_pool.birth(link) >= layer.links.acquired
        and now.chain.original_of(link) == order[index]
    } else {
      now.link_pool.birth(link) < layer.links.acquired and link == order[index]
    }
  }
}

// The newest step's arc already has the link at `index`, or can grow by it.
pub spec fn can_reach(steps: [Saved], index: Int, size: Int) -> Bool {
  newest = steps.last() else return true
  arc = newest.replaced
  arc.count == 0 or arc.has(index, size) or index == span.after(arc.last(size), size)
}

pub spec fn with_replaced(steps: [Saved], index: Int) -> [Saved] {
  newest = steps.last() else return steps
  first = if newest.replaced.count == 0 { index } else { newest.replaced.first }
  replaced = Span { first, count: newest.replaced.count + 1 }
  steps.with_item_at(steps.size - 1, Saved { ..newest, replaced })
}

// A fresh link has taken the place of the one at `index`, which is retired.
pub spec fn has_copied_link(now: Version, before: Version, index: Int, link: Id) -> Bool {
  original = before.chain.order.get(index) else return false
  identical(now, Version { ..before, link_pool: now.link_pool, chain: now.chain })
    and now.chain.order == before.chain.order.with_item_at(index, link)
    and now.chain.differs_only_in(before.chain, link)
    and now.chain.original_of(link) == original
    and now.row(index).size == now.laps
    and (every lap in 0..now.laps { now.row(index)[lap] == on_lap(before.row(index), lap) })
    and now.link_pool.has_exchanged(before.link_pool, link, original)
    and now.link_pool.now.retired == before.link_pool.now.retired + 1
}

pub proof fn copied_link_is_valid(
  now: Version,
  before: Version,
  index: Int,
  link: Id,
  layer: Marks,
) {
  require before.is_valid(), owns_newer(before, layer), has_copied_link(now, before, index, link)
  require before.link_pool.birth(before.chain.order[index]) < layer.links.acquired
  require layer.links.acquired <= before.link_pool.now.acquired
  claim now.is_valid() and owns_newer(now, layer)

  version.places_fit(before)
  prove every other in 0..now.chain.order.size {
    other == index or now.row(other) == before.row(other)
  }

  prove version.divides(before.row(index).size, before.laps)
  prove every chunk in now.row(index) { before.row(index).has(chunk) }
  prove every lap in 0..before.row(index).size { now.row(index)[lap] == before.row(index)[lap] }
  prove now.has_valid_links()
  prove now.has_valid_chunks()
  prove now.holds_its_sound()
  prove every chunk in before.row(index) { before.chunk_pool.birth(chunk) < layer.chunks.acquired }
  prove owns_newer(now, layer)
}

pub proof fn can_undo_copied_link(
  now: Version,
  before: Version,
  steps: [Saved],
  index: Int,
  link: Id,
) {
  require before.is_valid(), can_undo(before, steps), has_copied_link(now, before, index, link)
  require steps.size > 0, can_reach(steps, index, now.chain.order.size)

  spec newest = steps[steps.size - 1]

  require not newest.replaced.has(index, now.chain.order.size)
  require now.chain.joins(newest.version.chain.order, index)
  require every k in 0..steps.size { now.link_pool.keeps(steps[k].version.link_pool) }

  claim can_undo(now, with_replaced(steps, index))

  grown = with_replaced(steps, index)
  size = now.chain.order.size
  prove undo_rules.are_in_order(grown)
  prove every other in 0..size { before.link_pool.is_used(before.chain.order[other]) }
  prove every k in 0..steps.size { keeps(now, steps[k]) } by {
    prove keeps(before, steps[k]) and steps[k].version.is_valid()
    prove not steps[k].version.link_pool.is_used(link)
    prove keeps_rows(now, steps[k].version)
    prove keeps_arc(now, steps[k])
  }

  last = grown[steps.size - 1]
  prove keeps(now, newest) and follows(before, newest)

  prove follows(now, last)
}

// A fresh chunk has taken the place of one on a single lap. The original is retired unless another
// lap still plays it.
pub spec fn has_copied_chunk(now: Version, before: Version, place: Place, chunk: Id) -> Bool {
  link = before.chain.order.get(place.index) else return false
  original = before.row(place.index).get(place.lap) else return false
  size = min(before.chunks.chunk_size, before.phrase - place.index * before.chunks.chunk_size)
  retired = if now.row(place.index).has(original) { -1 } else { Int(original) }
  has_edited(now, before, link, chunk)
    and identical(now.sound, before.sound)
    and chunk < before.homes.size
    and now.homes == before.homes.with_item_at(chunk, Size(place.index))
    and now.row(place.index) == before.row(place.index).with_item_at(place.lap, chunk)
    and now.chunk_pool.has_exchanged(before.chunk_pool, chunk, retired)
    and every offset in 0..size {
      identical(now.chunks.at(chunk, offset), before.chunks.at(original, offset))
    }
}

// Of the links and chunks, only one link's row and one chunk's samples have changed.
pub spec fn has_edited(now: Version, before: Version, link: Id, chunk: Id) -> Bool {
  identical(now.link_pool, before.link_pool)
    and now.phrase == before.phrase
    and now.laps == before.laps
    and now.recorded_until == before.recorded_until
    and now.chain.order == before.chain.order
    and now.chain.differs_only_in(before.chain, link)
    and now.chain.original_of(link) == before.chain.original_of(link)
    and now.chunks.differs_only_in(before.chunks, chunk, 0, now.chunks.chunk_size)
}

pub proof fn copied_chunk_is_valid(
  now: Version,
  before: Version,
  place: Place,
  chunk: Id,
  layer: Marks,
) {
  require before.is_valid(), owns_newer(before, layer), has_copied_chunk(now, before, place, chunk)
  require before.link_pool.birth(before.chain.order[place.index]) >= layer.links.acquired
  require layer.chunks.acquired <= before.chunk_pool.now.acquired
  claim now.is_valid() and owns_newer(now, layer)

  version.places_fit(before)
  prove every index in 0..now.chain.order.size {
    index == place.index or now.row(index) == before.row(index)
  }

  prove before.row(place.index).size == before.laps
  prove every index in 0..now.chain.order.size {
    every other in before.row(index) { before.chunk_pool.is_used(other) }
  }

  prove now.has_valid_links()
  prove now.has_valid_chunks()
  prove now.holds_its_sound()
  prove owns_newer(now, layer)
}

// No undo step needs a link or a chunk that belongs to the layer.
pub proof fn can_undo_edit(now: Version, before: Version, steps: [Saved], link: Id, chunk: Id) {
  require before.is_valid(), can_undo(before, steps), has_edited(now, before, link, chunk)
  require before.chain.order.has(link)
  require every k in 0..steps.size {
    then = steps[k].version
    now.chunk_pool.keeps(then.chunk_pool)
      and now.chunk_pool.birth(chunk) >= then.chunk_pool.now.acquired
      and now.link_pool.birth(link) >= then.link_pool.now.acquired
  }

  claim can_undo(now, steps)

  prove every index in 0..now.chain.order.size {
    before.link_pool.is_used(before.chain.order[index])
  }

  prove every k in 0..steps.size { keeps(now, steps[k]) } by {
    prove keeps(before, steps[k]) and steps[k].version.is_valid()
    prove keeps_samples(now, steps[k].version)
    prove keeps_rows(now, steps[k].version)
    prove keeps_arc(now, steps[k])
  }

  prove steps.size == 0 or follows(now, steps[steps.size - 1])
}

// Adding to a run of one of the layer's chunks changes just that run of the loop.
pub proof fn added_is_valid(
  now: Version,
  before: Version,
  place: Place,
  input: [F32],
  layer: Marks,
) {
  spec size = before.chunks.chunk_size
  spec chunk = on_lap(before.row(place.index), place.lap)
  spec start = place.lap * before.phrase + place.index * size + place.offset
  spec end = place.offset + input.size

  require before.is_valid(), owns_newer(before, layer)
  require 0 <= place.lap < before.laps, 0 <= place.index < before.chain.order.size
  require 0 <= place.offset, end <= size, place.index * size + end <= before.phrase
  require before.chunk_pool.birth(chunk) >= layer.chunks.acquired
  require identical(now, Version {
    ..before,
    chunks: now.chunks,
    sound: mix.layered(before.sound, start, input),
  })

  require now.chunks.differs_only_in(before.chunks, chunk, place.offset, end)
  require every at in place.offset..end {
    identical(
      now.chunks.at(chunk, at),
      mixed(before.chunks.at(chunk, at), input[at - place.offset]),
    )
  }

  claim now.is_valid() and owns_newer(now, layer)

  version.places_fit(before)
  version.places_run(start, place, input.size, now.phrase, size)
  mix.layer_within_a_pass(before.sound, start, input)
  prove before.row(place.index).size == before.laps
  prove every position in 0..now.sound.size {
    identical(now.sound[position], now.sample(place_of(position, now.phrase, size)))
  } by {
    at = place_of(position, now.phrase, size)
    other = on_lap(before.row(at.index), at.lap)
    prove identical(before.sound[position], before.sample(at))
    prove before.chunk_pool.is_used(other)
    prove if other == chunk { at.index == place.index and at.lap == place.lap }
  }

  prove now.has_valid_links()
  prove now.has_valid_chunks()
  prove now.holds_its_sound()
}

// What makes an undo step good: the memory still holds the version that it goes back to. None of
// this is built into a program.

import ./chain { arc_of }
import ./history { Marks, Step }
import ./pool { Id }
import ./span { Span }
import ./version { Version }

// The version before a step, and the links of it that the step has replaced.
pub spec data Saved { version: Version, replaced: Span }

// Says that a real step is the one that goes back to this version.
pub spec fn Saved.matches(self, step: Step) -> Bool {
  step.before == marks_of(@version)
    and step.laps_before == @version.laps
    and step.recorded_until_before == @version.recorded_until
    and step.replaced == arc_of(@version.chain.order, @replaced)
}

pub spec fn marks_of(version: Version) -> Marks {
  Marks { chunks: version.chunk_pool.now, links: version.link_pool.now }
}

// Every step can be undone in turn, beginning from this version.
pub spec fn can_undo(now: Version, steps: [Saved]) -> Bool {
  are_in_order(steps)
    and (every k in 0..steps.size { keeps(now, steps[k]) })
    and (steps.size == 0 or follows(now, steps[steps.size - 1]))
}

pub spec fn are_in_order(steps: [Saved]) -> Bool {
  opaque
  (every k in 0..steps.size { steps[k].version.is_valid() })
    and (every k in 1..steps.size { follows(steps[k].version, steps[k - 1]) })
    and every later in 0..steps.size {
      every k in 0..later { keeps(steps[later].version, steps[k]) }
    }
}

// Nothing that the saved version needs has been reused or written over.
pub spec fn keeps(now: Version, saved: Saved) -> Bool {
  then = saved.version
  now.phrase == then.phrase
    and now.chain.order.size == then.chain.order.size
    and now.chain.max_laps == then.chain.max_laps
    and now.chunks.chunk_size == then.chunks.chunk_size
    and now.recorded_until >= then.recorded_until
    and saved.replaced.fits(then.chain.order.size)
    and now.chunk_pool.keeps(then.chunk_pool)
    and now.link_pool.keeps(then.link_pool)
    and keeps_samples(now, then)
    and keeps_rows(now, then)
    and keeps_arc(now, saved)
}

pub spec fn keeps_samples(now: Version, then: Version) -> Bool {
  opaque
  every chunk in 0..then.chunk_pool.size {
    every offset in 0..then.chunks.chunk_size {
      if then.chunk_pool.is_used(chunk) {
        identical(now.chunks.at(chunk, offset), then.chunks.at(chunk, offset))
      }
    }
  }
}

pub spec fn keeps_rows(now: Version, then: Version) -> Bool {
  opaque
  every link: Id {
    if then.link_pool.is_used(link) {
      now.chain.row_of(link) == then.chain.row_of(link)
        and now.chain.original_of(link) == then.chain.original_of(link)
    }
  }
}

// The replaced links are out of use, and still point to the neighbors that they had.
pub spec fn keeps_arc(now: Version, saved: Saved) -> Bool {
  opaque
  order = saved.version.chain.order
  every index in 0..order.size {
    if saved.replaced.has(index, order.size) {
      now.chain.joins(order, index) and not now.link_pool.is_used(order[index])
    }
  }
}

// The circle is the saved one, with a newer copy in the place of each replaced link.
pub spec fn follows(now: Version, saved: Saved) -> Bool {
  opaque
  order = saved.version.chain.order
  now.chain.order.size == order.size and every index in 0..order.size {
    link = now.chain.order[index]
    if saved.replaced.has(index, order.size) {
      now.chain.original_of(link) == order[index]
        and now.link_pool.birth(link) >= saved.version.link_pool.now.acquired
    } else {
      link == order[index]
    }
  }
}

// A version can be saved as a step that has replaced nothing yet.
pub proof fn can_save(now: Version, steps: [Saved]) {
  require can_undo(now, steps), now.is_valid(), now.chain.order.size > 0

  spec saved = Saved { version: now, replaced: Span {} }
  claim can_undo(now, steps + [saved])
}

// No step depends on how many laps there are now, or on the sound that's worked out from them.
pub proof fn can_undo_in_same_memory(before: Version, now: Version, steps: [Saved]) {
  require can_undo(before, steps), now.recorded_until >= before.recorded_until
  require identical(now, Version {
    ..before,
    laps: now.laps,
    sound: now.sound,
    recorded_until: now.recorded_until,
  })

  claim can_undo(now, steps)
}

// Says that a version is what undo makes of `before`, given the newest step.
pub spec fn is_undone(now: Version, before: Version, saved: Saved) -> Bool {
  then = saved.version
  identical(now, Version {
    ..then,
    chunks: before.chunks,
    chunk_pool: now.chunk_pool,
    link_pool: now.link_pool,
    chain: now.chain,
  })
    and now.chunk_pool.is_rewound(before.chunk_pool, then.chunk_pool)
    and now.link_pool.is_rewound(before.link_pool, then.link_pool)
    and now.chain.is_restored(before.chain, then.chain.order)
}

// After an undo, the memory holds the saved version's sound.
pub proof fn undone_is_valid(now: Version, before: Version, saved: Saved) {
  require before.has_valid_sizes(), saved.version.is_valid(), keeps(before, saved)
  require is_undone(now, before, saved)
  claim now.is_valid()

  then = saved.version
  version.places_fit(then)
  prove every index in 0..now.chain.order.size { now.row(index) == then.row(index) }
  prove now.has_valid_links()
  prove now.has_valid_chunks()
  prove now.holds_its_sound()
}

// After an undo, the older steps can still be undone.
pub proof fn can_undo_further(now: Version, before: Version, steps: [Saved]) {
  require steps.size > 0, before.has_valid_sizes(), can_undo(before, steps)

  spec saved = steps[steps.size - 1]
  spec older = steps[..steps.size - 1]

  require is_undone(now, before, saved)

  claim can_undo(now, older)

  prove are_in_order(older)
  prove saved.version.is_valid()
  prove every k in 0..older.size { keeps(now, older[k]) } by {
    prove keeps(saved.version, older[k]) and keeps(before, older[k]) and older[k].version.is_valid()
    prove keeps_samples(now, older[k].version)
    prove keeps_rows(now, older[k].version)
    prove keeps_arc(now, older[k])
  }
}

pub proof fn oldest_comes_first(now: Version, steps: [Saved]) {
  require can_undo(now, steps)
  claim every k in 0..steps.size {
    steps[0].version.chunk_pool.now.retired <= steps[k].version.chunk_pool.now.retired
      and steps[0].version.link_pool.now.retired <= steps[k].version.link_pool.now.retired
  }
}

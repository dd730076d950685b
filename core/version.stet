// What proofs know of the loop at one moment. None of this is built into a program.

import ./chain { Chain, on_lap }
import ./chunks { Chunks }
import ./pool { Id, Pool }

// A copy of the tape's memory, and the sound that it stands for.
pub spec data Version {
  chunks: Chunks,
  chunk_pool: Pool,
  link_pool: Pool,
  chain: Chain,
  // For each chunk in use, the index in the circle of the link that plays it.
  homes: [Size],
  sound: [F32],
  phrase: Int,
  laps: Int,
  recorded_until: Int,
}

pub spec fn Version.is_valid(self) -> Bool {
  @has_valid_sizes() and @has_valid_links() and @has_valid_chunks() and @holds_its_sound()
}

pub spec fn Version.has_valid_sizes(self) -> Bool {
  @chunks.count == @chunk_pool.size
    and @homes.size == @chunk_pool.size
    and @chain.size() == @link_pool.size
    and @chunk_pool.size <= @link_pool.size
    and 1 <= @laps <= @chain.max_laps
    and @chain.order.size * @laps < @chunk_pool.size
    and 0 <= @phrase <= @chain.order.size * @chunks.chunk_size
    and @sound.size == @phrase * @laps
    and @link_pool.now.acquired - @link_pool.now.retired == @chain.order.size
    and @recorded_until >= 0
}

// Each link of the circle is in use, and its row repeats a whole number of times.
pub spec fn Version.has_valid_links(self) -> Bool {
  opaque
  every index in 0..@chain.order.size {
    @link_pool.is_used(@chain.order[index]) and divides(@row(index).size, @laps)
  }
}

pub spec fn divides(part: Int, whole: Int) -> Bool {
  opaque

  claim if result { 1 <= part <= whole }
  claim if 1 <= part and part == whole { result }

  1 <= part <= whole and whole % part == 0
}

// The chunks in use are just those that can be heard, and no two links share one.
pub spec fn Version.has_valid_chunks(self) -> Bool {
  opaque
  (every index in 0..@chain.order.size {
    every chunk in @row(index) { @chunk_pool.is_used(chunk) and @homes.get(chunk) == index }
  })
    and every chunk in 0..@homes.size {
      if @chunk_pool.is_used(chunk) {
        @homes[chunk] < @chain.order.size and @row(@homes[chunk]).has(Id(chunk))
      }
    }
}

pub spec fn Version.holds_its_sound(self) -> Bool {
  opaque
  every position in 0..@sound.size {
    identical(@sound[position], @sample(place_of(position, @phrase, @chunks.chunk_size)))
  }
}

pub spec fn Version.row(self, index: Int) -> [Id] { @chain.row_of(@chain.order.get(index) else 0) }

pub spec fn Version.sample(self, place: Place) -> F32 {
  @chunks.at(on_lap(@row(place.index), place.lap), place.offset)
}

// Where a sample of the loop is kept: on which lap, in which link, and how far into its chunk.
pub spec data Place { lap: Int, index: Int, offset: Int }

pub spec fn place_of(position: Int, phrase: Int, chunk_size: Int) -> Place {
  opaque
  if phrase < 1 or chunk_size < 1 { return Place { lap: 0, index: 0, offset: 0 } }
  in_phrase = position % phrase
  Place { lap: position / phrase, index: in_phrase / chunk_size, offset: in_phrase % chunk_size }
}

// The loop would fit in the memory with no chunk shared, and one to spare.
pub proof fn sound_fits(version: Version) {
  require version.has_valid_sizes()
  claim version.sound.size <= (version.chunks.count - 1) * version.chunks.chunk_size
}

// Each position has a place, which is one that the loop has.
pub proof fn places_fit(version: Version) {
  require version.has_valid_sizes()

  spec size = version.chunks.chunk_size
  claim every position in 0..version.sound.size {
    place = place_of(position, version.phrase, size)
    0 <= place.lap < version.laps
      and 0 <= place.index < version.chain.order.size
      and 0 <= place.offset < size
      and place.index * size + place.offset < version.phrase
      and position == place.lap * version.phrase + place.index * size + place.offset
  }
}

// The positions that follow one in its chunk have the places that follow its place.
pub proof fn places_run(position: Int, place: Place, count: Int, phrase: Int, chunk_size: Int) {
  require place.lap >= 0, place.index >= 0, place.offset >= 0
  require position == place.lap * phrase + place.index * chunk_size + place.offset
  require place.offset + count <= chunk_size
  require place.index * chunk_size + place.offset + count <= phrase
  claim every later in position..position + count {
    place_of(later, phrase, chunk_size)
      == Place { ..place, offset: place.offset + later - position }
  }
}

// The loop alone can't use every chunk, since it has fewer laps and links to play them on.
pub proof fn has_a_spare_chunk(version: Version) {
  require version.is_valid()

  spec pool = version.chunk_pool
  claim pool.now.acquired - pool.now.retired < pool.size

  if pool.now.acquired - pool.now.retired >= pool.size {
    prove every chunk in 0..pool.size { pool.is_used(chunk) }
    pigeonhole_in_range(
      range_list(0, pool.size),
      chunk => cell_of(version, chunk),
      0,
      version.chain.order.size * version.laps,
    )
  }
}

// Numbers a link and a lap on which the chunk is heard.
spec fn cell_of(version: Version, chunk: Int) -> Int {
  index = version.homes.get(chunk) else 0
  index * version.laps + (version.row(index).find_where(other => other == chunk) else 0)
}

// A position on the first lap has the same place however long the phrase is.
pub proof fn first_lap(shorter: Int, longer: Int, chunk_size: Int) {
  require shorter <= longer
  claim every position in 0..shorter {
    place_of(position, shorter, chunk_size) == place_of(position, longer, chunk_size)
  }
}

// Going around twice as often plays the same sound twice.
pub proof fn doubled_is_valid(before: Version, now: Version) {
  require before.is_valid(), 2 * before.laps <= before.chain.max_laps
  require 2 * before.laps * before.chain.order.size < before.chunk_pool.size
  require identical(now, Version {
    ..before,
    laps: 2 * before.laps,
    sound: before.sound + before.sound,
  })

  claim now.is_valid()

  prove every index in 0..now.chain.order.size { divides(now.row(index).size, now.laps) }

  places_fit(before)
  size = now.chunks.chunk_size
  prove every position in before.sound.size..now.sound.size {
    identical(now.sound[position], now.sample(place_of(position, now.phrase, size)))
  } by {
    place = place_of(position - before.sound.size, now.phrase, size)
    places_run(position, Place { ..place, lap: place.lap + before.laps }, 1, now.phrase, size)
    row_repeats(before.row(place.index), before.laps, place.lap)
  }
}

proof fn row_repeats(row: [Id], laps: Int, lap: Int) {
  require divides(row.size, laps), lap >= 0
  claim on_lap(row, lap + laps) == on_lap(row, lap) and divides(row.size, 2 * laps)
}

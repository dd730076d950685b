// The memory for sound, as numbered chunks of one size.

import ./mix { mixed }
import ./pool { Id }
import ./resident

pub type Chunks { samples: List<F32>, pub readonly count: Size, pub readonly chunk_size: Size }
  claim @chunk_size >= 1 and @samples.size == @count * @chunk_size

// One sample of a chunk.
pub spec fn Chunks.at(self, chunk: Int, offset: Int) -> F32 {
  opaque
  @samples.get(chunk * @chunk_size + offset) else 0.0
}

pub spec fn Chunks.has_run(self, chunk: Int, offset: Int, size: Int) -> Bool {
  chunk < @count and offset + size <= @chunk_size
}

// Says that nothing has changed outside one run of a chunk.
pub spec fn Chunks.differs_only_in(self, before: Chunks, chunk: Int, from: Int, to: Int) -> Bool {
  @count == before.count and @chunk_size == before.chunk_size and every other in 0..@count {
    every offset in 0..@chunk_size {
      (other == chunk and from <= offset < to)
        or identical(@at(other, offset), before.at(other, offset))
    }
  }
}

pub fn Chunks.new(count: Size, chunk_size: Size) -> Chunks {
  require chunk_size >= 1
  claim result.count == count and result.chunk_size == chunk_size

  Chunks { samples: resident.filled(count * chunk_size, F32(0)), count, chunk_size }
}

pub fn Chunks.run(self, chunk: Id, offset: Size, size: Size) -> [F32] {
  proved require @has_run(chunk, offset, size)
  claim never panics
  claim result.size == size
  claim every i in 0..size { identical(result[i], @at(chunk, offset + i)) }

  @samples[@start_of(chunk) + offset..][..size]
}

pub fn Chunks.write(edit self, chunk: Id, offset: Size, input: [F32]) {
  proved require @has_run(chunk, offset, input.size)
  claim never panics
  claim @differs_only_in(old self, chunk, offset, offset + input.size)
  claim every at in offset..offset + input.size { identical(@at(chunk, at), input[at - offset]) }

  at = @start_of(chunk) + offset
  @samples[at..at + input.size].copy_from(input)
}

pub fn Chunks.add(edit self, chunk: Id, offset: Size, input: [F32]) {
  proved require @has_run(chunk, offset, input.size)
  claim never panics
  claim @differs_only_in(old self, chunk, offset, offset + input.size)
  claim every at in offset..offset + input.size {
    identical(@at(chunk, at), mixed((old self).at(chunk, at), input[at - offset]))
  }

  at = @start_of(chunk) + offset
  mix.add(edit @samples[at..at + input.size], input)
}

// Copies the first `size` samples of one chunk to another.
pub fn Chunks.copy_start(edit self, from: Id, to: Id, size: Size) {
  proved require @has_run(from, 0, size) and @has_run(to, 0, size)
  claim never panics
  claim @differs_only_in(old self, to, 0, size)
  claim every at in 0..size { identical(@at(to, at), (old self).at(from, at)) }

  @samples.copy_items(@start_of(from), @start_of(to), size)
}

fn Chunks.start_of(self, chunk: Id) -> Size { Int(chunk) * @chunk_size }

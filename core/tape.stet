// The loop's samples, and the playhead that goes around them.

import ./chain { Chain }
import ./pool { Id, Pool }

pub type Tape {
  chunk_size: Size,
  samples: List<F32>,
  chunk_pool: Pool,
  link_pool: Pool,
  chain: Chain,
  // The length of the first take.
  phrase: Size = 0,
  head: Head = Head {},
}

// A place in the loop. `in_phrase` and `in_chunk` count samples from the start of each.
data Head { link: Id = 0, in_phrase: Size = 0, in_chunk: Size = 0 }

pub fn Tape.new(chunks: Size, chunk_size: Size) -> Tape {
  Tape {
    chunk_size,
    samples: List.filled(chunks * chunk_size, F32(0)),
    chunk_pool: Pool.new(chunks),
    link_pool: Pool.new(chunks),
    chain: Chain.new(chunks),
  }
}

pub fn Tape.clear(edit self) {
  @chunk_pool.clear()
  @link_pool.clear()
  @phrase = 0
  @head = Head {}
}

pub fn Tape.length(self) -> Size { @phrase }
pub fn Tape.position(self) -> Size { @head.in_phrase }
pub fn Tape.max_length(self) -> Size { @chunk_pool.size * @chunk_size }
pub fn Tape.used_chunks(self) -> Size { @chunk_pool.size - @chunk_pool.free_count(@chunk_pool.now) }

// Adds to the first take. Until that's closed, the head stays on its last link.
pub fn Tape.append(edit self, input: [F32]) {
  require input.size <= @max_length() - @phrase

  var done = 0
  while done < input.size {
    in_chunk = @phrase % @chunk_size
    if in_chunk == 0 { @add_link() }
    size = min(input.size - done, @chunk_size - in_chunk)
    at = @start_of(@chain.chunk(@head.link)) + in_chunk
    @samples[at..at + size].copy_from(input[done..done + size])
    @phrase += size
    done += size
  }
}

fn Tape.add_link(edit self) {
  link = @link_pool.acquire(@link_pool.now) else panic("the take fits in memory")
  chunk = @chunk_pool.acquire(@chunk_pool.now) else panic("the take fits in memory")
  @chain.insert(link, if @phrase == 0 { none } else { @head.link }, chunk)
  @head.link = link
}

// Ends the first take, and puts the head at the loop's start.
pub fn Tape.close(edit self) {
  require @phrase > 0

  @head = Head { link: @chain.next(@head.link) }
}

pub fn Tape.play(edit self, edit output: [F32]) {
  var done = 0
  while done < output.size {
    size = min(output.size - done, @left_in_chunk(@head))
    output[done..done + size].copy_from(@sound_at(@head, size))
    @head = @moved_on(@head, size)
    done += size
  }
}

// Copies the whole loop out, from its start.
pub fn Tape.copy_to(self, edit output: [F32]) {
  require output.size == @length()

  var head = @head, done = 0
  while done < output.size {
    size = min(output.size - done, @left_in_chunk(head))
    output[head.in_phrase..][..size].copy_from(@sound_at(head, size))
    head = @moved_on(head, size)
    done += size
  }
}

fn Tape.start_of(self, chunk: Id) -> Size { Int(chunk) * @chunk_size }

fn Tape.sound_at(self, head: Head, size: Size) -> [F32] {
  @samples[@start_of(@chain.chunk(head.link)) + head.in_chunk..][..size]
}

// The phrase's last chunk usually isn't full.
fn Tape.left_in_chunk(self, head: Head) -> Size {
  min(@chunk_size - head.in_chunk, @phrase - head.in_phrase)
}

fn Tape.moved_on(self, head: Head, size: Size) -> Head {
  require size <= @left_in_chunk(head)

  in_phrase = head.in_phrase + size
  if size < @left_in_chunk(head) {
    return Head { ..head, in_phrase, in_chunk: head.in_chunk + size }
  }

  link = @chain.next(head.link)
  if in_phrase < @phrase { Head { link, in_phrase } } else { Head { link } }
}

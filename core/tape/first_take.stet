// Recording the first take, which adds a link for each chunk, and closing it into a loop.

part of tape

// Adds to the first take. Until that's closed, the head stays on its last link.
pub fn Tape.append(edit self, input: [F32]) {
  require input.size <= @max_length() - @phrase
  proved require @is_taking()
  claim never panics except [counter.overflow]
  claim links_followed() <= input.size
  claim @is_taking() and @has_same_memory(old self)
  claim identical(@sound, old @sound + input)

  var done = 0
  while done < input.size {
    invariant links_followed() <= done
    invariant 0 <= done <= input.size and @is_taking() and @has_same_memory(old self)
    invariant identical(@sound, old @sound + input[..done])

    in_chunk = @phrase % @chunk_size
    if in_chunk == 0 { @add_link() }
    size = min(input.size - done, @chunk_size - in_chunk)
    @append_in_chunk(in_chunk, input[done..done + size])
    done += size
  }
}

// Adds input that fits in the last link's chunk, which has `in_chunk` samples so far.
fn Tape.append_in_chunk(edit self, in_chunk: Size, input: [F32]) {
  proved require @is_open() and input.size > 0 and in_chunk + input.size <= @chunk_size
  proved require @phrase == (@chain.order.size - 1) * @chunk_size + in_chunk
  claim never panics
  claim @is_taking() and @has_same_memory(old self)
  claim identical(@sound, old @sound + input)

  spec before = @version()
  @chunks.write(@chunk_at(@head), in_chunk, input)
  @phrase += input.size
  @sound = proof_only(@sound + input)
  proof {
    version.places_fit(before)
    version.places_fit(@version())
    version.first_lap(before.phrase, @phrase, @chunk_size)
    place = Place { lap: 0, index: @chain.order.size - 1, offset: in_chunk }
    version.places_run(before.phrase, place, input.size, @phrase, @chunk_size)
    prove @version().has_valid_links()
    prove @version().has_valid_chunks()
    prove @version().holds_its_sound()
  }
}

fn Tape.add_link(edit self) {
  proved require @is_open() and @phrase == @chain.order.size * @chunk_size
  proved require @chain.order.size + 1 < @chunk_pool.size
  claim never panics except [counter.overflow]
  claim links_followed() <= 1
  claim @is_open() and @has_same_memory(old self)
  claim @chain.order.size == old @chain.order.size + 1
  claim identical(@sound, old @sound) and @phrase == old @phrase

  spec before = @version()
  proof version.has_a_spare_chunk(before)
  link = @link_pool.acquire(@link_pool.now) else never
  chunk = @chunk_pool.acquire(@chunk_pool.now) else never
  @chain.append(link, if @phrase == 0 { none } else { @head.link }, chunk)
  @head.link = link
  @homes = proof_only(@homes.with_item_at(chunk, before.chain.order.size))
  proof {
    version.places_fit(before)
    prove every index in 0..before.chain.order.size { @version().row(index) == before.row(index) }
    prove @version().has_valid_links()
    prove @version().has_valid_chunks()
    prove @version().holds_its_sound()
  }
}

// Ends the first take without its last `excess` samples. That end was `late_by` samples ago, and
// the head goes where it would be by now.
pub fn Tape.close(edit self, excess: Size = 0, late_by: Size = 0) {
  require excess < @phrase
  proved require @is_taking()
  claim never panics except [counter.overflow]
  claim links_followed() <= 3 * excess + late_by + 1
  claim @is_looping() and @has_same_memory(old self) and @undo_steps() == 0
  claim identical(@sound, (old @sound)[..old @sound.size - excess])
  claim @is_as_closed() and @unrecorded() == late_by and @at() == wrap(late_by, @sound.size)

  @shorten(excess)
  @head = Head { link: @chain.next(@head.link) }
  @skip(late_by)
}

// Makes a loop that has only been played into an open take again, so that it can be closed sooner.
pub fn Tape.reopen(edit self) {
  proved require @is_as_closed()
  claim never panics
  claim links_followed() <= 1
  claim @is_taking() and @has_same_memory(old self) and identical(@sound, old @sound)

  @head = Head { link: @chain.previous(@chain.start) }
  @time = 0
}

// Takes samples off the end of the first take.
fn Tape.shorten(edit self, size: Size) {
  proved require @is_taking() and size < @phrase
  claim never panics
  claim links_followed() <= 3 * size
  claim @is_taking() and @has_same_memory(old self)
  claim identical(@sound, (old @sound)[..old @sound.size - size])

  links = @phrase.ceil_div(@chunk_size)
  @phrase -= size
  @sound = proof_only(@sound[..@phrase])
  proof {
    version.first_lap(@phrase, old @phrase, @chunk_size)
    prove @version().has_valid_links()
    prove @version().has_valid_chunks()
    prove @version().holds_its_sound()
  }

  needed = @phrase.ceil_div(@chunk_size)
  for count in needed..links {
    invariant links_followed() <= 3 * (count - needed)
    invariant @is_open() and @chain.order.size == links - (count - needed)

    @remove_link()
  }
}

fn Tape.remove_link(edit self) {
  proved require @is_open() and 0 < @phrase <= (@chain.order.size - 1) * @chunk_size
  claim never panics
  claim links_followed() <= 3
  claim @is_open() and @has_same_memory(old self)
  claim @chain.order.size == old @chain.order.size - 1
  claim identical(@sound, old @sound) and @phrase == old @phrase

  spec before = @version()
  link = @head.link
  @chunk_pool.retire(@chunk_at(@head))
  @link_pool.retire(link)
  @head.link = @chain.previous(link)
  @chain.remove_last(link)
  proof {
    version.places_fit(@version())
    prove every index in 0..@chain.order.size { @version().row(index) == before.row(index) }
    prove @version().has_valid_links()
    prove @version().has_valid_chunks()
    prove @version().holds_its_sound()
  }
}

// Reading at a place in the loop, and moving the head along the chain.

part of tape

// A place in the loop. `in_phrase` and `in_chunk` count samples from the start of each.
data Head { link: Id = 0, lap: Size = 0, in_phrase: Size = 0, in_chunk: Size = 0 }

type Positive = Size where it >= 1

fn Tape.chunk_at(self, head: Head) -> Id {
  proved require head.link < @chain.size()

  @chain.chunk(head.link, head.lap)
}

fn Tape.position_of(self, head: Head) -> Size { head.lap * @phrase + head.in_phrase }

fn Tape.sound_at(self, head: Head, size: Size) -> [F32] {
  proved require @is_closed() and @is_head(head) and size <= @left_in_chunk(head)
  claim never panics
  claim @at_head(head) + size <= @sound.size
  claim identical(result, @sound[@at_head(head)..@at_head(head) + size])

  proof version.places_run(@at_head(head), @place_at(head), size, @phrase, @chunk_size)
  @chunks.run(@chunk_at(head), head.in_chunk, size)
}

// The phrase's last chunk usually isn't full.
fn Tape.left_in_chunk(self, head: Head) -> Positive {
  min(@chunk_size - head.in_chunk, @phrase - head.in_phrase)
}

fn Tape.advance(edit self, size: Size) {
  proved require @is_closed() and @is_head(@head) and size <= @left_in_chunk(@head)
  claim never panics except [counter.overflow]
  claim links_followed() <= 1
  claim @is_head(@head) and @has_moved(old self, size) and @time <= counter.limit
  claim @is_in_same_or_next_link(@head, old @head)

  @head = @moved_on(@head, size)
  @time = counter.add(@time, size)
}

// Moves the head on, without playing what it passes.
pub fn Tape.skip(edit self, distance: Size) {
  proved require @is_looping()
  claim never panics except [counter.overflow]
  claim links_followed() <= distance
  claim @is_looping() and @has_moved(old self, distance)

  @head = @far_ahead(distance)
  @time = counter.add(@time, distance)
}

// The place that's `distance` samples past the head.
fn Tape.far_ahead(self, distance: Size) -> Head {
  proved require @is_looping()
  claim never panics
  claim links_followed() <= distance
  claim @is_head(result) and @at_head(result) == wrap(@at() + distance, @sound.size)

  var head = @head, left = distance
  while left > 0 {
    invariant links_followed() <= distance - left
    invariant left <= distance and @is_head(head)
    invariant @at_head(head) == wrap(@at() + distance - left, @sound.size)

    size = min(left, @left_in_chunk(head))
    proof span.wraps_in_stages(@at() + distance - left, size, @sound.size)
    head = @moved_on(head, size)
    left -= size
  }

  head
}

fn Tape.moved_on(self, head: Head, size: Size) -> Head {
  require size <= @left_in_chunk(head)
  proved require @is_closed() and @is_head(head)
  claim never panics
  claim links_followed() <= 1
  claim @is_head(result)
  claim @at_head(result) == wrap(@at_head(head) + size, @sound.size)
  claim @is_in_same_or_next_link(result, head)

  in_phrase = head.in_phrase + size
  if size < @left_in_chunk(head) {
    return Head { ..head, in_phrase, in_chunk: head.in_chunk + size }
  }

  link = @chain.next(head.link)
  if in_phrase < @phrase { return Head { link, lap: head.lap, in_phrase } }
  Head { link, lap: (head.lap + 1) % @laps }
}

// Puts the head `lead` samples before the start of the first lap. No time passes, and any layer
// ends.
pub fn Tape.restart(edit self, lead: Size) {
  proved require @is_looping()
  claim never panics
  claim links_followed() <= lead
  claim @is_looping() and identical(self, Tape { ..old self, head: @head })
  claim @at() == wrap(-lead, @sound.size)

  @head = Head { link: @chain.start }
  @move_back(lead % @length())
}

fn Tape.move_back(edit self, size: Size) {
  proved require @is_looping()
  claim never panics
  claim links_followed() <= size
  claim @is_head(@head) and identical(self, Tape { ..old self, head: @head })
  claim @at() == wrap(old @at() - size, @sound.size)

  var left = size
  while left > @head.in_chunk {
    invariant links_followed() <= size - left
    invariant left <= size and @is_head(@head) and identical(self, Tape { ..old self, head: @head })
    invariant @at() == wrap(old @at() - (size - left), @sound.size)

    proof span.wraps_in_stages(old @at() - (size - left), -@head.in_chunk - 1, @sound.size)
    left -= @head.in_chunk + 1
    @head = @end_of_previous_chunk(@head)
  }

  proof span.wraps_in_stages(old @at() - (size - left), -left, @sound.size)
  @head.in_chunk -= left
  @head.in_phrase -= left
}

fn Tape.end_of_previous_chunk(self, head: Head) -> Head {
  proved require @is_closed() and @is_head(head)
  claim never panics
  claim links_followed() <= 1
  claim @is_head(result)
  claim @at_head(result) == wrap(@at_head(head) - head.in_chunk - 1, @sound.size)

  proof version.sound_fits(@version())
  position = (@position_of(head) - head.in_chunk - 1).floor_mod(@length())
  in_phrase = position % @phrase
  link = @chain.previous(head.link)
  Head { link, lap: position / @phrase, in_phrase, in_chunk: in_phrase % @chunk_size }
}

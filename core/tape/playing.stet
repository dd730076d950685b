// Playing the loop and copying it out, neither of which changes it.

part of tape

// Plays a block from `lead` samples past the head, and moves the head on by the block's size.
pub fn Tape.play_ahead(edit self, lead: Size, edit output: [F32]) {
  proved require @is_looping()
  claim never panics except [counter.overflow]
  claim links_followed() <= output.size + links_for_lead(lead, output.size)
  claim @is_looping() and @has_moved(old self, output.size)
  claim every i in 0..output.size {
    identical(output[i], @sound[wrap(old @at() + lead + i, @sound.size)])
  }

  // With no lead, the head goes to where the reading ends. The lines below would walk the chain a
  // second time, which is slower, and which the bound only allows when there's a lead.
  if lead == 0 {
    @head = @read_from(@head, edit output)
    @time = counter.add(@time, output.size)
    return
  }

  ahead = lead % @length()
  _ = @read_from(@far_ahead(ahead), edit output)
  prove every i in 0..output.size {
    identical(output[i], @sound[wrap(@at() + lead + i, @sound.size)])
  } by {
    span.wraps_in_stages(@at() + ahead, i, @sound.size)
    span.wraps_past_whole_turns(@at() + i, lead, @sound.size)
  }

  @skip(output.size)
}

// Fills the output with the loop from this place on, and returns the place after the last sample.
// As a call of its own, this made a short block 5% slower.
inline fn Tape.read_from(self, from: Head, edit output: [F32]) -> Head {
  proved require @is_looping() and @is_head(from)
  spec start = @at_head(from)
  claim never panics
  claim links_followed() <= output.size
  claim @is_head(result) and @at_head(result) == wrap(start + output.size, @sound.size)
  claim every i in 0..output.size { identical(output[i], @sound[wrap(start + i, @sound.size)]) }

  var head = from, done = 0
  while done < output.size {
    // Each move along the chain passes at least one sample.
    invariant links_followed() <= done
    invariant 0 <= done <= output.size
    invariant @is_head(head) and @at_head(head) == wrap(start + done, @sound.size)
    invariant every i in 0..done { identical(output[i], @sound[wrap(start + i, @sound.size)]) }

    size = min(output.size - done, @left_in_chunk(head))
    proof wraps_on(start, done, size, @sound.size)
    output[done..done + size].copy_from(@sound_at(head, size))
    head = @moved_on(head, size)
    done += size
  }

  head
}

// Copies the whole loop out, from its start.
pub fn Tape.copy_to(self, edit output: [F32]) {
  require output.size == @length()
  proved require @is_looping() or (@is_taking() and @sound.size == 0)
  claim never panics
  claim identical(output, @sound)

  spec start = @at()
  var head = @head, done = 0
  while done < output.size {
    invariant 0 <= done <= output.size
    invariant output.size == 0
      or (@is_head(head) and @at_head(head) == wrap(start + done, output.size))
    invariant every i in 0..output.size {
      if start <= i < start + done or i + output.size < start + done {
        identical(output[i], @sound[i])
      }
    }

    size = min(output.size - done, @left_in_chunk(head))
    output[@position_of(head)..][..size].copy_from(@sound_at(head, size))
    head = @moved_on(head, size)
    done += size
  }
}

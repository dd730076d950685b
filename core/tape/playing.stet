// Playing the loop and copying it out, neither of which changes it.

part of tape

pub fn Tape.play(edit self, edit output: [F32]) {
  proved require @is_looping()
  claim never panics except [counter.overflow]
  claim links_followed() <= output.size
  claim @is_looping() and @has_moved(old self, output.size)
  claim every i in 0..output.size {
    identical(output[i], @sound[wrap(old @at() + i, @sound.size)])
  }

  var done = 0
  while done < output.size {
    // Each move along the chain passes at least one sample.
    invariant links_followed() <= done

    // Only the head has moved, and the output so far is what it has passed.
    invariant 0 <= done <= output.size and @is_looping() and @has_moved(old self, done)

    // Each pass adds a run that ends by the end of the head's chunk.
    invariant every i in 0..done {
      identical(output[i], @sound[wrap(old @at() + i, @sound.size)])
    }

    size = min(output.size - done, @left_in_chunk(@head))
    proof wraps_on(old @at(), done, size, @sound.size)
    output[done..done + size].copy_from(@sound_at(@head, size))
    @advance(size)
    done += size
  }
}

// Like `play`, but the output is from `lead` samples past the head.
pub fn Tape.play_ahead(edit self, lead: Size, edit output: [F32]) {
  proved require @is_looping()
  claim never panics except [counter.overflow]
  claim links_followed() <= output.size + links_for_lead(lead, output.size)
  claim @is_looping() and @has_moved(old self, output.size)
  claim every i in 0..output.size {
    identical(output[i], @sound[wrap(old @at() + lead + i, @sound.size)])
  }

  if lead == 0 { return @play(edit output) }
  @peek(lead % @length(), edit output)
  prove every i in 0..output.size {
    identical(output[i], @sound[wrap(@at() + lead + i, @sound.size)])
  } by {
    span.wraps_past_whole_turns(@at() + i, lead, @sound.size)
  }

  @skip(output.size)
}

// Reads the loop from `lead` samples past the head, which stays where it is.
fn Tape.peek(self, lead: Size, edit output: [F32]) {
  proved require @is_looping()
  claim never panics
  claim links_followed() <= lead + output.size
  claim every i in 0..output.size {
    identical(output[i], @sound[wrap(@at() + lead + i, @sound.size)])
  }

  spec start = @at() + lead
  var head = @far_ahead(lead), done = 0
  while done < output.size {
    invariant links_followed() <= lead + done
    invariant 0 <= done <= output.size
    invariant @is_head(head) and @at_head(head) == wrap(start + done, @sound.size)
    invariant every i in 0..done { identical(output[i], @sound[wrap(start + i, @sound.size)]) }

    size = min(output.size - done, @left_in_chunk(head))
    proof wraps_on(start, done, size, @sound.size)
    output[done..done + size].copy_from(@sound_at(head, size))
    head = @moved_on(head, size)
    done += size
  }
}

// Copies the whole loop out, from its start.
pub fn Tape.copy_to(self, edit output: [F32]) {
  require output.size == @length()
  proved require @is_looping() or (@is_taking() and @sound.size == 0)
  claim never panics
  claim identical(output, @sound)

  spec start = @at()
  var head = @head, done = 0
  while done < output.size {
    invariant 0 <= done <= output.size
    invariant output.size == 0
      or (@is_head(head) and @at_head(head) == wrap(start + done, output.size))
    invariant every i in 0..output.size {
      if start <= i < start + done or i + output.size < start + done {
        identical(output[i], @sound[i])
      }
    }

    size = min(output.size - done, @left_in_chunk(head))
    output[@position_of(head)..][..size].copy_from(@sound_at(head, size))
    head = @moved_on(head, size)
    done += size
  }
}

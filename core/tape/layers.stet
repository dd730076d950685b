// Recording a layer.
//
// A layer copies a chunk the first time that it adds sound to it, and retires the old one. That's
// kept until the layer's undo step is dropped.

part of tape

// Begins a layer, with the head moved back by `samples_ago`. Until the layer ends, only `catch_up`
// and `overdub` may move the head, since the links that it replaces have to form one arc.
pub fn Tape.begin_layer(edit self, samples_ago: Size = 0) {
  require samples_ago <= @unrecorded()
  proved require @is_looping()
  claim never panics
  claim links_followed() <= samples_ago
  claim @is_layering() and @has_same_memory(old self) and @has_saved(old self)
  claim identical(@snapshot(), old @snapshot()) and @is_ahead_by(old self, -samples_ago)
  claim @phrase == old @phrase

  @push_step()
  @move_back(samples_ago)
  @time -= samples_ago
  @layer = @marks()
  proof layer_rules.begins_with_nothing(@version(), @saved)
}

// Adds input and plays nothing, as for input from before the press that began the layer.
pub fn Tape.catch_up(edit self, input: [F32]) {
  proved require @is_layering()
  claim never panics except [counter.overflow]
  claim links_followed() <= 3 * input.size
  claim @has_layered(old self, input)

  var done = 0
  while done < input.size {
    invariant links_followed() <= 3 * done
    invariant 0 <= done <= input.size and @has_layered(old self, input[..done])

    size = min(input.size - done, @left_in_chunk(@head))
    spec so_far = self
    @add_in_chunk(input[done..done + size])
    proof layers_on(old self, so_far, self, input[..done], input[done..done + size])
    done += size
  }
}

// Plays the loop, and then adds the input to what was played.
pub fn Tape.overdub(edit self, input: [F32], edit output: [F32]) {
  require output.size == input.size
  proved require @is_layering()
  claim never panics except [counter.overflow]
  claim links_followed() <= 3 * input.size
  claim @has_layered(old self, input)
  claim every i in 0..input.size {
    identical(output[i], heard(old @sound, old @at(), input, i, 0))
  }

  var done = 0
  while done < input.size {
    invariant links_followed() <= 3 * done
    invariant 0 <= done <= input.size and @has_layered(old self, input[..done])

    // In a block that's longer than the loop, later samples hear the earlier ones.
    invariant every i in 0..done {
      identical(output[i], heard(old @sound, old @at(), input, i, 0))
    }

    size = min(input.size - done, @left_in_chunk(@head))
    output[done..done + size].copy_from(@sound_at(@head, size))
    proof mix.heard_within_a_pass(old @sound, old @at(), input, done, size)
    spec so_far = self
    @add_in_chunk(input[done..done + size])
    proof layers_on(old self, so_far, self, input[..done], input[done..done + size])
    done += size
  }
}

// Like `catch_up`, for input that counts as silence.
fn Tape.add_silence(edit self, count: Size) {
  proved require @is_layering()
  claim never panics except [counter.overflow]
  claim links_followed() <= 3 * count
  claim @has_layered(old self, silence(count))

  var done = 0
  while done < count {
    invariant links_followed() <= 3 * done
    invariant 0 <= done <= count and @has_layered(old self, silence(done))

    size = min(count - done, @left_in_chunk(@head))
    spec so_far = self
    if not @link_pool.is_newer(@head.link, @layer.links) { @copy_link() }
    @pass_recorded(size)
    proof {
      mix.silence_adds_nothing(so_far.sound, so_far.at(), silence(size))
      layers_on(old self, so_far, self, silence(done), silence(size))
      prove identical(silence(done) + silence(size), silence(done + size))
    }

    done += size
  }
}

// Like `overdub`, for input that counts as silence.
fn Tape.overdub_silence(edit self, edit output: [F32]) {
  proved require @is_layering()
  claim never panics except [counter.overflow]
  claim links_followed() <= 3 * output.size
  claim @has_layered(old self, silence(output.size))
  claim every i in 0..output.size {
    identical(output[i], (old @sound)[wrap(old @at() + i, old @sound.size)])
  }

  var done = 0
  while done < output.size {
    invariant links_followed() <= 3 * done

    // The layer has gained only silence.
    invariant 0 <= done <= output.size and @has_layered(old self, silence(done))

    // So the output is the loop as it was, even on a second pass.
    invariant every i in 0..done {
      identical(output[i], (old @sound)[wrap(old @at() + i, old @sound.size)])
    }

    size = min(output.size - done, @left_in_chunk(@head))
    proof mix.silence_adds_nothing(old @sound, old @at(), silence(done))
    proof wraps_on(old @at(), done, size, @sound.size)
    output[done..done + size].copy_from(@sound_at(@head, size))
    spec so_far = self
    @add_silence(size)
    proof layers_on(old self, so_far, self, silence(done), silence(size))
    done += size
  }
}

// Like `overdub`, but the output is from `lead` samples past the head, and the first `gap` samples
// of the input count as silence.
pub fn Tape.overdub_ahead(edit self, lead: Size, gap: Size, input: [F32], edit output: [F32]) {
  require output.size == input.size, gap <= input.size
  proved require @is_layering()
  claim never panics except [counter.overflow]
  claim links_followed() <= 3 * input.size + links_for_lead(lead, input.size)
  claim @has_layered(old self, muted(input, gap))
  claim every i in 0..input.size {
    identical(output[i], heard(old @sound, old @at(), muted(input, gap), i, lead))
  }

  if lead == 0 and gap == 0 { return @overdub(input, edit output) }
  notes = input[gap..]
  proof mix.silence_adds_nothing(@sound, @at(), silence(gap))
  if lead == 0 {
    @overdub_silence(edit output[..gap])
    @overdub(notes, edit output[gap..])
    prove every i in 0..input.size {
      identical(output[i], heard(old @sound, old @at(), muted(input, gap), i, 0))
    } by {
      mix.heard_past_gap(old @sound, old @at(), input, gap, i, 0)
    }

    return
  }

  // The output has none of these notes until it comes round to where the first one lands.
  ahead = lead % @length()
  untouched = min(input.size, gap + @length() - ahead)
  @peek(ahead, edit output[..untouched])
  if gap > 0 { @add_silence(gap) }
  spec past_gap = self

  // From then on it follows the head, and is each sample that the head passed plus the note there.
  heard_again = input.size - untouched
  @overdub(notes[..heard_again], edit output[untouched..])
  mix.add(edit output[untouched..], notes[..heard_again])
  spec so_far = self
  @catch_up(notes[heard_again..])
  proof layers_on(past_gap, so_far, self, notes[..heard_again], notes[heard_again..])
  proof layers_on(old self, past_gap, self, silence(gap), notes)
  prove every i in 0..input.size {
    identical(output[i], heard(old @sound, old @at(), muted(input, gap), i, lead))
  } by {
    mix.heard_ahead_past_gap(old @sound, old @at(), input, gap, i, lead)
    if i >= untouched {
      mix.heard_so_far(old @sound, past_gap.at(), notes, heard_again, i - untouched)
    }
  }
}

// Adds input that fits in the head's chunk, and moves the head past it.
fn Tape.add_in_chunk(edit self, input: [F32]) {
  proved require @is_layering() and 1 <= input.size <= @left_in_chunk(@head)
  claim never panics except [counter.overflow]
  claim links_followed() <= 3
  claim @has_layered(old self, input)

  if not @link_pool.is_newer(@head.link, @layer.links) { @copy_link() }
  if not mix.is_silent(input) {
    if not @chunk_pool.is_newer(@chunk_at(@head), @layer.chunks) { @copy_chunk() }
    @add_in_own_chunk(input)
  } else {
    proof mix.silence_adds_nothing(@sound, @at(), input)
  }

  @pass_recorded(input.size)
}

fn Tape.add_in_own_chunk(edit self, input: [F32]) {
  proved require @is_layering() and input.size <= @left_in_chunk(@head) and @owns_head_chunk()
  claim never panics
  claim @is_layering() and identical(self, Tape { ..old self, chunks: @chunks, sound: @sound })
  claim identical(@sound, layered(old @sound, @at(), input))

  chunk = @chunk_at(@head)
  spec before = @version()
  @chunks.add(chunk, @head.in_chunk, input)
  @sound = proof_only(layered(@sound, @at(), input))
  proof {
    layer_rules.added_is_valid(@version(), before, @place_at(@head), input, @layer)
    layer_rules.can_undo_edit(@version(), before, @saved, @head.link, chunk)
  }
}

// Moves the head past input that's now in the loop.
fn Tape.pass_recorded(edit self, size: Size) {
  proved require @is_layering() and size <= @left_in_chunk(@head) and @owns_head_link()
  claim never panics except [counter.overflow]
  claim links_followed() <= 1
  claim @is_layering() and @is_ahead_by(old self, size) and @recorded_until == @time
  claim identical(self, Tape { ..old self, head: @head, time: @time, recorded_until: @time })

  spec before = @version()
  proof if @saved.size > 0 { layer_rules.replaced_links_are_newer(before, @saved, @layer) }
  @advance(size)
  @recorded_until = @time
  proof {
    undo_rules.can_undo_in_same_memory(before, @version(), @saved)
    prove @version().has_valid_links()
    prove @version().has_valid_chunks()
    prove @version().holds_its_sound()
    prove layer_rules.owns_newer(@version(), @layer)
  }
}

fn Tape.copy_link(edit self) {
  proved require @is_layering() and not @owns_head_link()
  claim never panics except [counter.overflow]
  claim links_followed() <= 2
  claim @is_layering() and @owns_head_link() and @has_only_copied(old self)
  claim @chunk_pool.now == old @chunk_pool.now

  spec before = @version()
  spec index = @index_of(@head)
  prove every other in 0..@chain.order.size { @link_pool.is_used(@chain.order[other]) }
  original = @head.link
  link = @acquire_link()
  spec steps = @saved
  @chain.replace(
    original,
    proof_only(index),
    link,
    @laps,
    other => @link_pool.is_newer(other, @layer.links),
  )
  @link_pool.retire(original)
  @head.link = link

  // The layer's own step is the last to be dropped, so any step that's newest is the layer's.
  @history.add_replaced(original)
  @saved = proof_only(layer_rules.with_replaced(@saved, index))
  proof {
    prove layer_rules.has_copied_link(@version(), before, index, link)
    layer_rules.copied_link_is_valid(@version(), before, index, link, @layer)
    if steps.size > 0 {
      newest = steps[steps.size - 1]
      layer_rules.replaced_links_are_newer(before, steps, @layer)
      prove @chain.joins(newest.version.chain.order, index)
      layer_rules.can_undo_copied_link(@version(), before, steps, index, link)
      prove @saved[steps.size - 1].matches(@history.in_order()[steps.size - 1])
    }

    prove @has_good_steps()
    prove identical(@past(), steps.map(saved => snapshot_of(saved.version)))
  }
}

fn Tape.copy_chunk(edit self) {
  proved require @is_layering() and @owns_head_link()
  claim never panics except [counter.overflow]
  claim @is_layering() and @owns_head_link() and @owns_head_chunk() and @has_only_copied(old self)

  spec before = @version()
  spec place = @place_at(@head)
  original = @chunk_at(@head)
  prove before.row(place.index).size == @laps and @chunk_pool.is_used(original)
  chunk = @acquire_chunk()
  size = @head.in_chunk + @left_in_chunk(@head)
  @chunks.copy_start(original, chunk, size)
  @chain.set_chunk(@head.link, @head.lap, chunk)
  if not @chain.has_chunk(@head.link, original) { @chunk_pool.retire(original) }

  @homes = proof_only(@homes.with_item_at(chunk, place.index))
  proof {
    layer_rules.copied_chunk_is_valid(@version(), before, place, chunk, @layer)
    layer_rules.can_undo_edit(@version(), before, @saved, @head.link, chunk)
  }
}

// Recording a layer.
//
// A layer copies a chunk the first time that it adds sound to it, and retires the old one. That's
// kept until the layer's undo step is dropped.

part of tape

// Begins a layer, with the head moved back by `samples_ago`. Until the layer ends, only `catch_up`
// and `overdub_ahead` may move the head, since the links that it replaces have to form one arc.
pub fn Tape.begin_layer(edit self, samples_ago: Size = 0) {
  require samples_ago <= @unrecorded()
  proved require @is_looping()
  claim never panics
  claim links_followed() <= samples_ago
  claim @is_layering() and @has_same_memory(old self) and @has_saved(old self)
  claim identical(@snapshot(), old @snapshot()) and @is_ahead_by(old self, -samples_ago)
  claim @phrase == old @phrase

  @push_step()
  @move_back(samples_ago)
  @time -= samples_ago
  @layer = @marks()
  proof layer_rules.begins_with_nothing(@version(), @saved)
}

// Adds input and plays nothing, as for input from before the press that began the layer.
pub fn Tape.catch_up(edit self, input: [F32]) {
  proved require @is_layering()
  claim never panics except [counter.overflow]
  claim links_followed() <= 3 * input.size
  claim @has_layered(old self, input)

  var no_output = [F32(0); 0]
  @overdub(0, input, edit no_output)
}

// Adds a block to the layer, and plays the loop from `lead` samples past the head. The first
// `on_its_way` samples of the input count as silence.
pub fn Tape.overdub_ahead(
  edit self,
  lead: Size,
  on_its_way: Size,
  input: [F32],
  edit output: [F32],
) {
  require output.size == input.size
  proved require @is_layering()
  claim never panics except [counter.overflow]
  claim links_followed() <= 3 * input.size + links_for_lead(lead, input.size)
  claim @has_layered(old self, muted(input, on_its_way))
  claim every i in 0..input.size {
    identical(output[i], heard(old @sound, old @at(), muted(input, on_its_way), i, lead))
  }

  // The lines below would give the same samples, but by a second walk along the chain. That's
  // slower, and the bound only allows it when there's a lead.
  if lead == 0 { return @overdub(on_its_way, input, edit output) }

  // The output has none of this input until it comes round to where the first sample lands.
  ahead = lead % @length()
  untouched = min(input.size, @length() - ahead)
  _ = @read_from(@far_ahead(ahead), edit output[..untouched])

  // From then on it follows the head, and is each sample that the head passed plus the note there.
  @overdub(on_its_way, input, edit output[untouched..])
  heard_again = input.size - untouched
  if heard_again > on_its_way {
    mix.add(edit output[untouched + on_its_way..], input[on_its_way..heard_again])
  }

  prove every i in 0..input.size {
    identical(output[i], heard(old @sound, old @at(), muted(input, on_its_way), i, lead))
  } by {
    span.wraps_in_stages(old @at() + ahead, i, @sound.size)
    mix.heard_ahead(old @sound, old @at(), muted(input, on_its_way), i, lead)
  }
}

// Adds the input at the head, with silence in place of its first `on_its_way` samples. For as long
// as the output lasts, it gets each sample of the loop from just before the input is added there.
// It's inline so that each caller pays only for the tests that it needs.
inline fn Tape.overdub(edit self, on_its_way: Size, input: [F32], edit output: [F32]) {
  proved require @is_layering() and output.size <= input.size
  spec notes = muted(input, on_its_way)
  claim never panics except [counter.overflow]
  claim links_followed() <= 3 * input.size
  claim @has_layered(old self, notes)
  claim every i in 0..output.size {
    identical(output[i], heard(old @sound, old @at(), notes, i, 0))
  }

  var done = 0
  while done < input.size {
    invariant links_followed() <= 3 * done
    invariant 0 <= done <= input.size and @has_layered(old self, notes[..done])

    // In a block that's longer than the loop, later samples hear the earlier ones.
    invariant every i in 0..min(done, output.size) {
      identical(output[i], heard(old @sound, old @at(), notes, i, 0))
    }

    // Each pass takes a run that's all in one chunk, and that's either all muted or not at all.
    is_muted = done < on_its_way
    var size = min(input.size - done, @left_in_chunk(@head))
    if is_muted { size = min(size, on_its_way - done) }
    if done < output.size {
      played = min(size, output.size - done)
      output[done..done + played].copy_from(@sound_at(@head, played))
      proof mix.heard_within_a_pass(old @sound, old @at(), notes, done, played)
    }

    spec so_far = self
    @add_in_chunk(input[done..done + size], is_muted)
    proof layers_on(old self, so_far, self, notes[..done], notes[done..done + size])
    done += size
  }
}

// Adds input that fits in the head's chunk, unless it's muted, and moves the head past it.
fn Tape.add_in_chunk(edit self, input: [F32], is_muted: Bool) {
  proved require @is_layering() and 1 <= input.size <= @left_in_chunk(@head)
  spec notes = if is_muted { silence(input.size) } else { input }
  claim never panics except [counter.overflow]
  claim links_followed() <= 3
  claim @has_layered(old self, notes)

  // With just one call of `own_head_link`, all of `copy_link` is inlined, which slows each block.
  if is_muted or mix.is_silent(input) {
    @own_head_link()
    proof mix.silence_adds_nothing(@sound, @at(), notes)
  } else {
    @own_head_link()
    chunk = @chunk_at(@head)
    own_chunk = if @chunk_pool.is_newer(chunk, @layer.chunks) { chunk } else { @copy_chunk() }
    @add_in_own_chunk(own_chunk, input)
  }

  @pass_recorded(input.size)
}

fn Tape.add_in_own_chunk(edit self, chunk: Id, input: [F32]) {
  proved require @is_layering() and input.size <= @left_in_chunk(@head) and @owns_head_chunk()
  proved require chunk == @chunk_at(@head)
  claim never panics
  claim @is_layering() and identical(self, Tape { ..old self, chunks: @chunks, sound: @sound })
  claim identical(@sound, layered(old @sound, @at(), input))

  spec before = @version()
  @chunks.add(chunk, @head.in_chunk, input)
  @sound = proof_only(layered(@sound, @at(), input))
  proof {
    layer_rules.added_is_valid(@version(), before, @place_at(@head), input, @layer)
    layer_rules.can_undo_edit(@version(), before, @saved, @head.link, chunk)
  }
}

// Moves the head past input that's now in the loop.
fn Tape.pass_recorded(edit self, size: Size) {
  proved require @is_layering() and size <= @left_in_chunk(@head) and @owns_head_link()
  claim never panics except [counter.overflow]
  claim links_followed() <= 1
  claim @is_layering() and @is_ahead_by(old self, size) and @recorded_until == @time
  claim identical(self, Tape { ..old self, head: @head, time: @time, recorded_until: @time })

  spec before = @version()
  proof if @saved.size > 0 { layer_rules.replaced_links_are_newer(before, @saved, @layer) }
  @advance(size)
  @recorded_until = @time
  proof {
    undo_rules.can_undo_in_same_memory(before, @version(), @saved)
    prove @version().has_valid_links()
    prove @version().has_valid_chunks()
    prove @version().holds_its_sound()
    prove layer_rules.owns_newer(@version(), @layer)
  }
}

// Copies the head's link, unless this layer already has.
inline fn Tape.own_head_link(edit self) {
  if not @link_pool.is_newer(@head.link, @layer.links) { @copy_link() }
}

fn Tape.copy_link(edit self) {
  proved require @is_layering() and not @owns_head_link()
  claim never panics except [counter.overflow]
  claim links_followed() <= 2
  claim @is_layering() and @owns_head_link() and @has_only_copied(old self)
  claim @chunk_pool.now == old @chunk_pool.now

  spec before = @version()
  spec index = @index_of(@head)
  prove every other in 0..@chain.order.size { @link_pool.is_used(@chain.order[other]) }
  original = @head.link
  link = @acquire_link()
  spec steps = @saved
  @chain.replace(
    original,
    proof_only(index),
    link,
    @laps,
    other => @link_pool.is_newer(other, @layer.links),
  )
  @link_pool.retire(original)
  @head.link = link

  // The layer's own step is the last to be dropped, so any step that's newest is the layer's.
  @history.add_replaced(original)
  @saved = proof_only(layer_rules.with_replaced(@saved, index))
  proof {
    prove layer_rules.has_copied_link(@version(), before, index, link)
    layer_rules.copied_link_is_valid(@version(), before, index, link, @layer)
    if steps.size > 0 {
      newest = steps[steps.size - 1]
      layer_rules.replaced_links_are_newer(before, steps, @layer)
      prove @chain.joins(newest.version.chain.order, index)
      layer_rules.can_undo_copied_link(@version(), before, steps, index, link)
      prove @saved[steps.size - 1].matches(@history.in_order()[steps.size - 1])
    }

    prove @has_good_steps()
    prove identical(@past(), steps.map(saved => snapshot_of(saved.version)))
  }
}

// Returns the copy, which is now the head's chunk.
fn Tape.copy_chunk(edit self) -> Id {
  proved require @is_layering() and @owns_head_link()
  claim never panics except [counter.overflow]
  claim @is_layering() and @owns_head_link() and @owns_head_chunk() and @has_only_copied(old self)
  claim result == @chunk_at(@head)

  spec before = @version()
  spec place = @place_at(@head)
  original = @chunk_at(@head)
  prove before.row(place.index).size == @laps and @chunk_pool.is_used(original)
  chunk = @acquire_chunk()
  size = @head.in_chunk + @left_in_chunk(@head)
  @chunks.copy_start(original, chunk, size)
  @chain.set_chunk(@head.link, @head.lap, chunk)
  if not @chain.has_chunk(@head.link, original) { @chunk_pool.retire(original) }

  @homes = proof_only(@homes.with_item_at(chunk, place.index))
  proof {
    layer_rules.copied_chunk_is_valid(@version(), before, place, chunk, @layer)
    layer_rules.can_undo_edit(@version(), before, @saved, @head.link, chunk)
  }

  chunk
}

// The loop's samples, its undo steps, and the playhead that goes around it.
//
// A layer copies a chunk the first time that it adds sound to it, and retires the old one. That's
// kept until the layer's undo step is dropped. A chunk that can be heard is never retired, so
// dropping a step can't change the sound.
//
// The words in the claims are defined in tape_rules.stet. To read just the code, run
// `stet doc core/tape.stet --code`.

part tape_rules

import ./chain { Chain, links_followed }
import ./chunks { Chunks }
import ./counter
import ./history { History, Marks, Step }
import ./layer_rules
import ./mix { heard, layered, muted, silence }
import ./pool { Id, Pool }
import ./span { Span, wrap, wraps_on }
import ./undo_rules { Saved, can_undo }
import ./version { Place, Version, place_of }

// A layer copies the links that it passes even where it's silent, so it can use more links than
// chunks. They're small, so there are more of them.
pub const links_per_chunk = 4

type Positive = Size where it >= 1

pub type Tape {
  chunk_size: Size,
  chunks: Chunks,
  chunk_pool: Pool,
  link_pool: Pool,
  chain: Chain,
  history: History,
  // What was acquired after these marks belongs to the layer that's being recorded, which may
  // change it in place. They outlast the layer's undo step if that's dropped.
  layer: Marks = Marks {},
  // The length of the first take.
  pub readonly phrase: Size = 0,
  // How many times the loop goes around the chain.
  pub readonly laps: Size = 1,
  head: Head = Head {},
  // The head's time, in samples since the first take ended, and the end of the last input that's in
  // the loop.
  pub readonly time: Int = 0,
  recorded_until: Int = 0,
  // The whole loop. The claims on `play` and `copy_to` show that this is what's heard.
  pub readonly sound: ProofOnly<List<F32>> = proof_only([]),
  // For each chunk in use, the index in the circle of the link that plays it.
  homes: ProofOnly<List<Size>>,
  // For each undo step, the version that it goes back to.
  saved: ProofOnly<List<Saved>> = proof_only([]),
}

// A place in the loop. `in_phrase` and `in_chunk` count samples from the start of each.
data Head { link: Id = 0, lap: Size = 0, in_phrase: Size = 0, in_chunk: Size = 0 }

pub fn Tape.new(chunks: Size, chunk_size: Size, max_laps: Size, max_undo_steps: Size) -> Tape {
  require chunks >= 1
  claim result.is_taking() and result.sound.size == 0
  claim result.has_memory(chunks, chunk_size, max_laps, max_undo_steps)

  // The loop never fills the one spare chunk, so with no undo steps there's always room for a copy.
  with_spare = chunks + 1
  Tape {
    chunk_size,
    chunks: Chunks.new(with_spare, chunk_size),
    chunk_pool: Pool.new(with_spare),
    link_pool: Pool.new(chunks * links_per_chunk),
    chain: Chain.new(chunks * links_per_chunk, max_laps),
    history: History.new(max_undo_steps),
    homes: proof_only(range_list(0, with_spare).map(_ => Size(0))),
  }
}

pub fn Tape.clear(edit self) {
  proved require @has_valid_sizes()
  claim @is_taking() and @sound.size == 0 and @has_same_memory(old self)

  @chunk_pool.clear()
  @link_pool.clear()
  @chain.clear()
  @history.clear()
  @phrase = 0
  @laps = 1
  @head = Head {}
  @time = 0
  @recorded_until = 0
  @sound = proof_only([])
  @saved = proof_only([])
}

pub fn Tape.length(self) -> Size {
  proof if @has_valid_sizes() { version.sound_fits(@version()) }
  @phrase * @laps
}

pub fn Tape.position(self) -> Size {
  proved require @is_taking() or @is_looping()
  claim never panics
  claim result == @at() and (result == 0 or result < @sound.size)

  proof version.sound_fits(@version())
  @position_of(@head)
}

// How far the head is past the start of its lap.
pub fn Tape.in_phrase(self) -> Size {
  proved require @is_looping()
  claim never panics
  claim result == wrap(@at(), @phrase) and result < @phrase

  @head.in_phrase
}

pub fn Tape.max_length(self) -> Size { (@chunk_pool.size - 1) * @chunk_size }
pub fn Tape.undo_steps(self) -> Size { @history.size }

pub fn Tape.used_chunks(self) -> Size {
  @chunk_pool.size - @chunk_pool.free_count(@oldest_marks().chunks)
}

// How much of the latest input isn't in the loop.
pub fn Tape.unrecorded(self) -> Int { @time - @recorded_until }

// Adds to the first take. Until that's closed, the head stays on its last link.
pub fn Tape.append(edit self, input: [F32]) {
  require input.size <= @max_length() - @phrase
  proved require @is_taking()
  claim never panics except [counter.overflow]
  claim links_followed() <= input.size
  claim @is_taking() and @has_same_memory(old self)
  claim identical(@sound, old @sound + input)

  var done = 0
  while done < input.size {
    invariant links_followed() <= done
    invariant 0 <= done <= input.size and @is_taking() and @has_same_memory(old self)
    invariant identical(@sound, old @sound + input[..done])

    in_chunk = @phrase % @chunk_size
    if in_chunk == 0 { @add_link() }
    size = min(input.size - done, @chunk_size - in_chunk)
    @append_in_chunk(in_chunk, input[done..done + size])
    done += size
  }
}

// Adds input that fits in the last link's chunk, which has `in_chunk` samples so far.
fn Tape.append_in_chunk(edit self, in_chunk: Size, input: [F32]) {
  proved require @is_open() and input.size > 0 and in_chunk + input.size <= @chunk_size
  proved require @phrase == (@chain.order.size - 1) * @chunk_size + in_chunk
  claim never panics
  claim @is_taking() and @has_same_memory(old self)
  claim identical(@sound, old @sound + input)

  spec before = @version()
  @chunks.write(@chunk_at(@head), in_chunk, input)
  @phrase += input.size
  @sound = proof_only(@sound + input)
  proof {
    version.places_fit(before)
    version.places_fit(@version())
    version.first_lap(before.phrase, @phrase, @chunk_size)
    place = Place { lap: 0, index: @chain.order.size - 1, offset: in_chunk }
    version.places_run(before.phrase, place, input.size, @phrase, @chunk_size)
    prove @version().has_valid_links()
    prove @version().has_valid_chunks()
    prove @version().holds_its_sound()
  }
}

fn Tape.add_link(edit self) {
  proved require @is_open() and @phrase == @chain.order.size * @chunk_size
  proved require @chain.order.size + 1 < @chunk_pool.size
  claim never panics except [counter.overflow]
  claim links_followed() <= 1
  claim @is_open() and @has_same_memory(old self)
  claim @chain.order.size == old @chain.order.size + 1
  claim identical(@sound, old @sound) and @phrase == old @phrase

  spec before = @version()
  proof version.has_a_spare_chunk(before)
  link = @link_pool.acquire(@link_pool.now) else never
  chunk = @chunk_pool.acquire(@chunk_pool.now) else never
  @chain.append(link, if @phrase == 0 { none } else { @head.link }, chunk)
  @head.link = link
  @homes = proof_only(@homes.with_item_at(chunk, before.chain.order.size))
  proof {
    version.places_fit(before)
    prove every index in 0..before.chain.order.size { @version().row(index) == before.row(index) }
    prove @version().has_valid_links()
    prove @version().has_valid_chunks()
    prove @version().holds_its_sound()
  }
}

// Ends the first take without its last `excess` samples. That end was `late_by` samples ago, and
// the head goes where it would be by now.
pub fn Tape.close(edit self, excess: Size = 0, late_by: Size = 0) {
  require excess < @phrase
  proved require @is_taking()
  claim never panics except [counter.overflow]
  claim links_followed() <= 3 * excess + late_by + 1
  claim @is_looping() and @has_same_memory(old self) and @undo_steps() == 0
  claim identical(@sound, (old @sound)[..old @sound.size - excess])
  claim @is_as_closed() and @unrecorded() == late_by and @at() == wrap(late_by, @sound.size)

  @shorten(excess)
  @head = Head { link: @chain.next(@head.link) }
  @skip(late_by)
}

// Moves the head on, without playing what it passes.
pub fn Tape.skip(edit self, distance: Size) {
  proved require @is_looping()
  claim never panics except [counter.overflow]
  claim links_followed() <= distance
  claim @is_looping() and @has_moved(old self, distance)

  @head = @far_ahead(distance)
  @time = counter.add(@time, distance)
}

// Puts the head `lead` samples before the start of the first lap. No time passes, and any layer
// ends.
pub fn Tape.restart(edit self, lead: Size) {
  proved require @is_looping()
  claim never panics
  claim links_followed() <= lead
  claim @is_looping() and identical(self, Tape { ..old self, head: @head })
  claim @at() == wrap(-lead, @sound.size)

  @head = Head { link: @chain.start }
  @move_back(lead % @length())
}

// Makes a loop that has only been played into an open take again, so that it can be closed sooner.
pub fn Tape.reopen(edit self) {
  proved require @is_as_closed()
  claim never panics
  claim links_followed() <= 1
  claim @is_taking() and @has_same_memory(old self) and identical(@sound, old @sound)

  @head = Head { link: @chain.previous(@chain.start) }
  @time = 0
}

// Takes samples off the end of the first take.
fn Tape.shorten(edit self, size: Size) {
  proved require @is_taking() and size < @phrase
  claim never panics
  claim links_followed() <= 3 * size
  claim @is_taking() and @has_same_memory(old self)
  claim identical(@sound, (old @sound)[..old @sound.size - size])

  links = @phrase.ceil_div(@chunk_size)
  @phrase -= size
  @sound = proof_only(@sound[..@phrase])
  proof {
    version.first_lap(@phrase, old @phrase, @chunk_size)
    prove @version().has_valid_links()
    prove @version().has_valid_chunks()
    prove @version().holds_its_sound()
  }

  needed = @phrase.ceil_div(@chunk_size)
  for count in needed..links {
    invariant links_followed() <= 3 * (count - needed)
    invariant @is_open() and @chain.order.size == links - (count - needed)

    @remove_link()
  }
}

fn Tape.remove_link(edit self) {
  proved require @is_open() and 0 < @phrase <= (@chain.order.size - 1) * @chunk_size
  claim never panics
  claim links_followed() <= 3
  claim @is_open() and @has_same_memory(old self)
  claim @chain.order.size == old @chain.order.size - 1
  claim identical(@sound, old @sound) and @phrase == old @phrase

  spec before = @version()
  link = @head.link
  @chunk_pool.retire(@chunk_at(@head))
  @link_pool.retire(link)
  @head.link = @chain.previous(link)
  @chain.remove_last(link)
  proof {
    version.places_fit(@version())
    prove every index in 0..@chain.order.size { @version().row(index) == before.row(index) }
    prove @version().has_valid_links()
    prove @version().has_valid_chunks()
    prove @version().holds_its_sound()
  }
}

pub fn Tape.play(edit self, edit output: [F32]) {
  proved require @is_looping()
  claim never panics except [counter.overflow]
  claim links_followed() <= output.size
  claim @is_looping() and @has_moved(old self, output.size)
  claim every i in 0..output.size {
    identical(output[i], @sound[wrap(old @at() + i, @sound.size)])
  }

  var done = 0
  while done < output.size {
    // Each move along the chain passes at least one sample.
    invariant links_followed() <= done

    // Only the head has moved, and the output so far is what it has passed.
    invariant 0 <= done <= output.size and @is_looping() and @has_moved(old self, done)

    // Each pass adds a run that ends by the end of the head's chunk.
    invariant every i in 0..done {
      identical(output[i], @sound[wrap(old @at() + i, @sound.size)])
    }

    size = min(output.size - done, @left_in_chunk(@head))
    proof wraps_on(old @at(), done, size, @sound.size)
    output[done..done + size].copy_from(@sound_at(@head, size))
    @advance(size)
    done += size
  }
}

// Like `play`, but the output is from `lead` samples past the head.
pub fn Tape.play_ahead(edit self, lead: Size, edit output: [F32]) {
  proved require @is_looping()
  claim never panics except [counter.overflow]
  claim links_followed() <= output.size + links_for_lead(lead, output.size)
  claim @is_looping() and @has_moved(old self, output.size)
  claim every i in 0..output.size {
    identical(output[i], @sound[wrap(old @at() + lead + i, @sound.size)])
  }

  if lead == 0 { return @play(edit output) }
  @peek(lead % @length(), edit output)
  prove every i in 0..output.size {
    identical(output[i], @sound[wrap(@at() + lead + i, @sound.size)])
  } by {
    span.wraps_past_whole_turns(@at() + i, lead, @sound.size)
  }

  @skip(output.size)
}

// Reads the loop from `lead` samples past the head, which stays where it is.
fn Tape.peek(self, lead: Size, edit output: [F32]) {
  proved require @is_looping()
  claim never panics
  claim links_followed() <= lead + output.size
  claim every i in 0..output.size {
    identical(output[i], @sound[wrap(@at() + lead + i, @sound.size)])
  }

  spec start = @at() + lead
  var head = @far_ahead(lead), done = 0
  while done < output.size {
    invariant links_followed() <= lead + done
    invariant 0 <= done <= output.size
    invariant @is_head(head) and @at_head(head) == wrap(start + done, @sound.size)
    invariant every i in 0..done { identical(output[i], @sound[wrap(start + i, @sound.size)]) }

    size = min(output.size - done, @left_in_chunk(head))
    proof wraps_on(start, done, size, @sound.size)
    output[done..done + size].copy_from(@sound_at(head, size))
    head = @moved_on(head, size)
    done += size
  }
}

// Begins a layer, with the head moved back by `samples_ago`. Until the layer ends, only `catch_up`
// and `overdub` may move the head, since the links that it replaces have to form one arc.
pub fn Tape.begin_layer(edit self, samples_ago: Size = 0) {
  require samples_ago <= @unrecorded()
  proved require @is_looping()
  claim never panics
  claim links_followed() <= samples_ago
  claim @is_layering() and @has_same_memory(old self) and @has_saved(old self)
  claim identical(@snapshot(), old @snapshot()) and @is_ahead_by(old self, -samples_ago)
  claim @phrase == old @phrase

  @push_step()
  @move_back(samples_ago)
  @time -= samples_ago
  @layer = @marks()
  proof layer_rules.begins_with_nothing(@version(), @saved)
}

// Adds input and plays nothing, as for input from before the press that began the layer.
pub fn Tape.catch_up(edit self, input: [F32]) {
  proved require @is_layering()
  claim never panics except [counter.overflow]
  claim links_followed() <= 3 * input.size
  claim @has_layered(old self, input)

  var done = 0
  while done < input.size {
    invariant links_followed() <= 3 * done
    invariant 0 <= done <= input.size and @has_layered(old self, input[..done])

    size = min(input.size - done, @left_in_chunk(@head))
    spec so_far = self
    @add_in_chunk(input[done..done + size])
    proof layers_on(old self, so_far, self, input[..done], input[done..done + size])
    done += size
  }
}

// Plays the loop, and then adds the input to what was played.
pub fn Tape.overdub(edit self, input: [F32], edit output: [F32]) {
  require output.size == input.size
  proved require @is_layering()
  claim never panics except [counter.overflow]
  claim links_followed() <= 3 * input.size
  claim @has_layered(old self, input)
  claim every i in 0..input.size {
    identical(output[i], heard(old @sound, old @at(), input, i, 0))
  }

  var done = 0
  while done < input.size {
    invariant links_followed() <= 3 * done
    invariant 0 <= done <= input.size and @has_layered(old self, input[..done])

    // In a block that's longer than the loop, later samples hear the earlier ones.
    invariant every i in 0..done {
      identical(output[i], heard(old @sound, old @at(), input, i, 0))
    }

    size = min(input.size - done, @left_in_chunk(@head))
    output[done..done + size].copy_from(@sound_at(@head, size))
    proof mix.heard_within_a_pass(old @sound, old @at(), input, done, size)
    spec so_far = self
    @add_in_chunk(input[done..done + size])
    proof layers_on(old self, so_far, self, input[..done], input[done..done + size])
    done += size
  }
}

// Like `catch_up`, for input that counts as silence.
fn Tape.add_silence(edit self, count: Size) {
  proved require @is_layering()
  claim never panics except [counter.overflow]
  claim links_followed() <= 3 * count
  claim @has_layered(old self, silence(count))

  var done = 0
  while done < count {
    invariant links_followed() <= 3 * done
    invariant 0 <= done <= count and @has_layered(old self, silence(done))

    size = min(count - done, @left_in_chunk(@head))
    spec so_far = self
    if not @link_pool.is_newer(@head.link, @layer.links) { @copy_link() }
    @pass_recorded(size)
    proof {
      mix.silence_adds_nothing(so_far.sound, so_far.at(), silence(size))
      layers_on(old self, so_far, self, silence(done), silence(size))
      prove identical(silence(done) + silence(size), silence(done + size))
    }

    done += size
  }
}

// Like `overdub`, for input that counts as silence.
fn Tape.overdub_silence(edit self, edit output: [F32]) {
  proved require @is_layering()
  claim never panics except [counter.overflow]
  claim links_followed() <= 3 * output.size
  claim @has_layered(old self, silence(output.size))
  claim every i in 0..output.size {
    identical(output[i], (old @sound)[wrap(old @at() + i, old @sound.size)])
  }

  var done = 0
  while done < output.size {
    invariant links_followed() <= 3 * done

    // The layer has gained only silence.
    invariant 0 <= done <= output.size and @has_layered(old self, silence(done))

    // So the output is the loop as it was, even on a second pass.
    invariant every i in 0..done {
      identical(output[i], (old @sound)[wrap(old @at() + i, old @sound.size)])
    }

    size = min(output.size - done, @left_in_chunk(@head))
    proof mix.silence_adds_nothing(old @sound, old @at(), silence(done))
    proof wraps_on(old @at(), done, size, @sound.size)
    output[done..done + size].copy_from(@sound_at(@head, size))
    spec so_far = self
    @add_silence(size)
    proof layers_on(old self, so_far, self, silence(done), silence(size))
    done += size
  }
}

// Like `overdub`, but the output is from `lead` samples past the head, and the first `gap` samples
// of the input count as silence.
pub fn Tape.overdub_ahead(edit self, lead: Size, gap: Size, input: [F32], edit output: [F32]) {
  require output.size == input.size, gap <= input.size
  proved require @is_layering()
  claim never panics except [counter.overflow]
  claim links_followed() <= 3 * input.size + links_for_lead(lead, input.size)
  claim @has_layered(old self, muted(input, gap))
  claim every i in 0..input.size {
    identical(output[i], heard(old @sound, old @at(), muted(input, gap), i, lead))
  }

  if lead == 0 and gap == 0 { return @overdub(input, edit output) }
  notes = input[gap..]
  proof mix.silence_adds_nothing(@sound, @at(), silence(gap))
  if lead == 0 {
    @overdub_silence(edit output[..gap])
    @overdub(notes, edit output[gap..])
    prove every i in 0..input.size {
      identical(output[i], heard(old @sound, old @at(), muted(input, gap), i, 0))
    } by {
      mix.heard_past_gap(old @sound, old @at(), input, gap, i, 0)
    }

    return
  }

  // The output has none of these notes until it comes round to where the first one lands.
  ahead = lead % @length()
  untouched = min(input.size, gap + @length() - ahead)
  @peek(ahead, edit output[..untouched])
  if gap > 0 { @add_silence(gap) }
  spec past_gap = self

  // From then on it follows the head, and is each sample that the head passed plus the note there.
  heard_again = input.size - untouched
  @overdub(notes[..heard_again], edit output[untouched..])
  mix.add(edit output[untouched..], notes[..heard_again])
  spec so_far = self
  @catch_up(notes[heard_again..])
  proof layers_on(past_gap, so_far, self, notes[..heard_again], notes[heard_again..])
  proof layers_on(old self, past_gap, self, silence(gap), notes)
  prove every i in 0..input.size {
    identical(output[i], heard(old @sound, old @at(), muted(input, gap), i, lead))
  } by {
    mix.heard_ahead_past_gap(old @sound, old @at(), input, gap, i, lead)
    if i >= untouched {
      mix.heard_so_far(old @sound, past_gap.at(), notes, heard_again, i - untouched)
    }
  }
}

// Adds input that fits in the head's chunk, and moves the head past it.
fn Tape.add_in_chunk(edit self, input: [F32]) {
  proved require @is_layering() and 1 <= input.size <= @left_in_chunk(@head)
  claim never panics except [counter.overflow]
  claim links_followed() <= 3
  claim @has_layered(old self, input)

  if not @link_pool.is_newer(@head.link, @layer.links) { @copy_link() }
  if not mix.is_silent(input) {
    if not @chunk_pool.is_newer(@chunk_at(@head), @layer.chunks) { @copy_chunk() }
    @add_in_own_chunk(input)
  } else {
    proof mix.silence_adds_nothing(@sound, @at(), input)
  }

  @pass_recorded(input.size)
}

fn Tape.add_in_own_chunk(edit self, input: [F32]) {
  proved require @is_layering() and input.size <= @left_in_chunk(@head) and @owns_head_chunk()
  claim never panics
  claim @is_layering() and identical(self, Tape { ..old self, chunks: @chunks, sound: @sound })
  claim identical(@sound, layered(old @sound, @at(), input))

  chunk = @chunk_at(@head)
  spec before = @version()
  @chunks.add(chunk, @head.in_chunk, input)
  @sound = proof_only(layered(@sound, @at(), input))
  proof {
    layer_rules.added_is_valid(@version(), before, @place_at(@head), input, @layer)
    layer_rules.can_undo_edit(@version(), before, @saved, @head.link, chunk)
  }
}

// Moves the head past input that's now in the loop.
fn Tape.pass_recorded(edit self, size: Size) {
  proved require @is_layering() and size <= @left_in_chunk(@head) and @owns_head_link()
  claim never panics except [counter.overflow]
  claim links_followed() <= 1
  claim @is_layering() and @is_ahead_by(old self, size) and @recorded_until == @time
  claim identical(self, Tape { ..old self, head: @head, time: @time, recorded_until: @time })

  spec before = @version()
  proof if @saved.size > 0 { layer_rules.replaced_links_are_newer(before, @saved, @layer) }
  @advance(size)
  @recorded_until = @time
  proof {
    undo_rules.can_undo_in_same_memory(before, @version(), @saved)
    prove @version().has_valid_links()
    prove @version().has_valid_chunks()
    prove @version().holds_its_sound()
    prove layer_rules.owns_newer(@version(), @layer)
  }
}

fn Tape.copy_link(edit self) {
  proved require @is_layering() and not @owns_head_link()
  claim never panics except [counter.overflow]
  claim links_followed() <= 2
  claim @is_layering() and @owns_head_link() and @has_only_copied(old self)
  claim @chunk_pool.now == old @chunk_pool.now

  spec before = @version()
  spec index = @index_of(@head)
  prove every other in 0..@chain.order.size { @link_pool.is_used(@chain.order[other]) }
  original = @head.link
  link = @acquire_link()
  spec steps = @saved
  @chain.replace(
    original,
    proof_only(index),
    link,
    @laps,
    other => @link_pool.is_newer(other, @layer.links),
  )
  @link_pool.retire(original)
  @head.link = link

  // The layer's own step is the last to be dropped, so any step that's newest is the layer's.
  @history.add_replaced(original)
  @saved = proof_only(layer_rules.with_replaced(@saved, index))
  proof {
    prove layer_rules.has_copied_link(@version(), before, index, link)
    layer_rules.copied_link_is_valid(@version(), before, index, link, @layer)
    if steps.size > 0 {
      newest = steps[steps.size - 1]
      layer_rules.replaced_links_are_newer(before, steps, @layer)
      prove @chain.joins(newest.version.chain.order, index)
      layer_rules.can_undo_copied_link(@version(), before, steps, index, link)
      prove @saved[steps.size - 1].matches(@history.in_order()[steps.size - 1])
    }

    prove @has_good_steps()
    prove identical(@past(), steps.map(saved => snapshot_of(saved.version)))
  }
}

fn Tape.copy_chunk(edit self) {
  proved require @is_layering() and @owns_head_link()
  claim never panics except [counter.overflow]
  claim @is_layering() and @owns_head_link() and @owns_head_chunk() and @has_only_copied(old self)

  spec before = @version()
  spec place = @place_at(@head)
  original = @chunk_at(@head)
  prove before.row(place.index).size == @laps and @chunk_pool.is_used(original)
  chunk = @acquire_chunk()
  size = @head.in_chunk + @left_in_chunk(@head)
  @chunks.copy_start(original, chunk, size)
  @chain.set_chunk(@head.link, @head.lap, chunk)
  if not @chain.has_chunk(@head.link, original) { @chunk_pool.retire(original) }

  @homes = proof_only(@homes.with_item_at(chunk, place.index))
  proof {
    layer_rules.copied_chunk_is_valid(@version(), before, place, chunk, @layer)
    layer_rules.can_undo_edit(@version(), before, @saved, @head.link, chunk)
  }
}

// The doubled loop has to fit even with no chunk shared, or a layer could find none to copy into.
pub fn Tape.has_room_to_double(self) -> Bool {
  proof if @is_closed() { doubling_fits(self) }
  2 * @laps * @phrase.round_up(@chunk_size) <= @max_length()
}

// Makes the loop twice as long, with the head at the same place in either half. This ends any
// layer.
pub fn Tape.double(edit self, to_second_half: Bool) {
  require 2 * @laps <= @chain.max_laps, @has_room_to_double()
  proved require @is_looping()
  claim never panics
  claim @is_looping() and @has_same_memory(old self) and @has_saved(old self)
  claim identical(@sound, old @sound + old @sound) and @phrase == old @phrase
  claim @at() == old @at() + if to_second_half { old @sound.size } else { 0 }
  claim @time == old @time and @recorded_until == old @recorded_until

  // No chunk is copied.
  claim @chunk_pool.now == old @chunk_pool.now

  @push_step()
  spec before = @version()
  if to_second_half { @head.lap += @laps }
  @laps *= 2
  @sound = proof_only(@sound + @sound)
  proof {
    doubling_fits(old self)
    version.doubled_is_valid(before, @version())
    undo_rules.can_undo_in_same_memory(before, @version(), @saved)
  }
}

fn Tape.push_step(edit self) {
  proved require @is_looping()
  claim never panics
  claim @is_looping() and @has_saved(old self) and @has_same_memory(old self)
  claim identical(self, Tape { ..old self, history: @history, saved: @saved })
  claim @saved[@saved.size - 1].replaced.count == 0
  claim identical(@saved[@saved.size - 1].version, @version())

  if @history.size == @history.capacity() { @drop_oldest_step() }
  proof undo_rules.can_save(@version(), @saved)
  @saved = proof_only(@saved + [Saved { version: @version(), replaced: Span {} }])
  @history.push(Step {
    before: @marks(),
    laps_before: @laps,
    recorded_until_before: @recorded_until,
  })
}

// Takes back the newest step, and leaves the head at the same place in the music.
pub fn Tape.undo(edit self) {
  require @undo_steps() > 0
  proved require @is_looping()
  claim never panics
  claim links_followed() <= 2
  claim @is_looping() and @has_same_memory(old self) and @time == old @time
  claim identical(@past() + [@snapshot()], old @past()) and @phrase == old @phrase
  claim @at() == wrap(old @at(), @sound.size)

  spec before = @version()
  spec steps = @saved
  spec newest = steps[steps.size - 1]
  spec then = newest.version
  prove then.is_valid() and undo_rules.keeps(before, newest) and undo_rules.follows(before, newest)
  step = @history.pop()
  @head.link = @link_before(step, @head.link)
  prove then.chain.order.get(@index_of(@head)) == @head.link
  start = @link_before(step, @chain.start)
  @chain.restore(step.replaced, start, proof_only(then.chain.order), proof_only(newest.replaced))
  @link_pool.rewind(step.before.links, proof_only(then.link_pool))
  @chunk_pool.rewind(step.before.chunks, proof_only(then.chunk_pool))
  @laps = step.laps_before
  @head.lap %= @laps
  @recorded_until = step.recorded_until_before

  @sound = proof_only(then.sound)
  @homes = proof_only(then.homes)
  @saved = proof_only(steps[..steps.size - 1])
  proof {
    undo_rules.undone_is_valid(@version(), before, newest)
    undo_rules.can_undo_further(@version(), before, steps)
    span.wraps_by_laps(old @head.lap, @head.in_phrase, @phrase, @laps)
  }
}

// The link that was in this one's place before the newest step.
fn Tape.link_before(self, step: Step, link: Id) -> Id {
  if @link_pool.is_newer(link, step.before.links) { @chain.original(link) } else { link }
}

fn Tape.drop_oldest_step(edit self) {
  proved require @has_good_steps() and @saved.size > 0
  claim never panics
  claim @has_good_steps() and identical(@saved, (old @saved)[1..]) and @has_same_memory(old self)
  claim identical(self, Tape { ..old self, history: @history, saved: @saved })

  @history.drop_oldest()
  @saved = proof_only(@saved[1..])
}

// Drops as few of the oldest undo steps as will free a chunk.
fn Tape.acquire_chunk(edit self) -> Id {
  proved require @is_valid() and @has_good_steps()
  claim never panics except [counter.overflow]
  claim @chunk_pool.has_exchanged(old @chunk_pool, result, -1)
  claim @chunk_pool.now.retired == old @chunk_pool.now.retired
  claim every k in 0..@saved.size { @chunk_pool.keeps(@saved[k].version.chunk_pool) }
  claim Tape { ..self, chunk_pool: old @chunk_pool }.has_only_dropped(old self)
  claim @has_only_made_room(old self)

  proof version.has_a_spare_chunk(@version())
  loop {
    invariant @has_only_dropped(old self)

    // Each step that has gone was in the way.
    invariant @saved.size == old @saved.size
      or @chunk_pool.now.acquired
        == @chunk_pool.size
          + (old @saved)[old @saved.size - @saved.size - 1].version.chunk_pool.now.retired
    decreases @history.size

    proof undo_rules.oldest_comes_first(@version(), @saved)
    if @chunk_pool.acquire(@oldest_marks().chunks) is some(chunk) { return chunk }
    @drop_oldest_step()
  }
}

// Drops as few of the oldest undo steps as will free a link.
fn Tape.acquire_link(edit self) -> Id {
  proved require @is_valid() and @has_good_steps()
  claim never panics except [counter.overflow]
  claim @link_pool.has_exchanged(old @link_pool, result, -1)
  claim @link_pool.now.retired == old @link_pool.now.retired
  claim every k in 0..@saved.size { @link_pool.keeps(@saved[k].version.link_pool) }
  claim Tape { ..self, link_pool: old @link_pool }.has_only_dropped(old self)
  claim @has_only_made_room(old self)

  loop {
    invariant @has_only_dropped(old self)

    // Each step that has gone was in the way.
    invariant @saved.size == old @saved.size
      or @link_pool.now.acquired
        == @link_pool.size
          + (old @saved)[old @saved.size - @saved.size - 1].version.link_pool.now.retired
    decreases @history.size

    proof undo_rules.oldest_comes_first(@version(), @saved)
    if @link_pool.acquire(@oldest_marks().links) is some(link) { return link }
    @drop_oldest_step()
  }
}

fn Tape.marks(self) -> Marks { Marks { chunks: @chunk_pool.now, links: @link_pool.now } }

// The earliest state that undo can go back to.
fn Tape.oldest_marks(self) -> Marks { @history.oldest()?.before else @marks() }

// Copies the whole loop out, from its start.
pub fn Tape.copy_to(self, edit output: [F32]) {
  require output.size == @length()
  proved require @is_looping() or (@is_taking() and @sound.size == 0)
  claim never panics
  claim identical(output, @sound)

  spec start = @at()
  var head = @head, done = 0
  while done < output.size {
    invariant 0 <= done <= output.size
    invariant output.size == 0
      or (@is_head(head) and @at_head(head) == wrap(start + done, output.size))
    invariant every i in 0..output.size {
      if start <= i < start + done or i + output.size < start + done {
        identical(output[i], @sound[i])
      }
    }

    size = min(output.size - done, @left_in_chunk(head))
    output[@position_of(head)..][..size].copy_from(@sound_at(head, size))
    head = @moved_on(head, size)
    done += size
  }
}

fn Tape.chunk_at(self, head: Head) -> Id {
  proved require head.link < @chain.size()

  @chain.chunk(head.link, head.lap)
}

fn Tape.position_of(self, head: Head) -> Size { head.lap * @phrase + head.in_phrase }

fn Tape.sound_at(self, head: Head, size: Size) -> [F32] {
  proved require @is_closed() and @is_head(head) and size <= @left_in_chunk(head)
  claim never panics
  claim @at_head(head) + size <= @sound.size
  claim identical(result, @sound[@at_head(head)..@at_head(head) + size])

  proof version.places_run(@at_head(head), @place_at(head), size, @phrase, @chunk_size)
  @chunks.run(@chunk_at(head), head.in_chunk, size)
}

// The phrase's last chunk usually isn't full.
fn Tape.left_in_chunk(self, head: Head) -> Positive {
  min(@chunk_size - head.in_chunk, @phrase - head.in_phrase)
}

fn Tape.advance(edit self, size: Size) {
  proved require @is_closed() and @is_head(@head) and size <= @left_in_chunk(@head)
  claim never panics except [counter.overflow]
  claim links_followed() <= 1
  claim @is_head(@head) and @has_moved(old self, size) and @time <= counter.limit
  claim @is_in_same_or_next_link(@head, old @head)

  @head = @moved_on(@head, size)
  @time = counter.add(@time, size)
}

fn Tape.move_back(edit self, size: Size) {
  proved require @is_looping()
  claim never panics
  claim links_followed() <= size
  claim @is_head(@head) and identical(self, Tape { ..old self, head: @head })
  claim @at() == wrap(old @at() - size, @sound.size)

  var left = size
  while left > @head.in_chunk {
    invariant links_followed() <= size - left
    invariant left <= size and @is_head(@head) and identical(self, Tape { ..old self, head: @head })
    invariant @at() == wrap(old @at() - (size - left), @sound.size)

    proof span.wraps_in_stages(old @at() - (size - left), -@head.in_chunk - 1, @sound.size)
    left -= @head.in_chunk + 1
    @head = @end_of_previous_chunk(@head)
  }

  proof span.wraps_in_stages(old @at() - (size - left), -left, @sound.size)
  @head.in_chunk -= left
  @head.in_phrase -= left
}

fn Tape.end_of_previous_chunk(self, head: Head) -> Head {
  proved require @is_closed() and @is_head(head)
  claim never panics
  claim links_followed() <= 1
  claim @is_head(result)
  claim @at_head(result) == wrap(@at_head(head) - head.in_chunk - 1, @sound.size)

  proof version.sound_fits(@version())
  position = (@position_of(head) - head.in_chunk - 1).floor_mod(@length())
  in_phrase = position % @phrase
  link = @chain.previous(head.link)
  Head { link, lap: position / @phrase, in_phrase, in_chunk: in_phrase % @chunk_size }
}

// The place that's `distance` samples past the head.
fn Tape.far_ahead(self, distance: Size) -> Head {
  proved require @is_looping()
  claim never panics
  claim links_followed() <= distance
  claim @is_head(result) and @at_head(result) == wrap(@at() + distance, @sound.size)

  var head = @head, left = distance
  while left > 0 {
    invariant links_followed() <= distance - left
    invariant left <= distance and @is_head(head)
    invariant @at_head(head) == wrap(@at() + distance - left, @sound.size)

    size = min(left, @left_in_chunk(head))
    proof span.wraps_in_stages(@at() + distance - left, size, @sound.size)
    head = @moved_on(head, size)
    left -= size
  }

  head
}

fn Tape.moved_on(self, head: Head, size: Size) -> Head {
  require size <= @left_in_chunk(head)
  proved require @is_closed() and @is_head(head)
  claim never panics
  claim links_followed() <= 1
  claim @is_head(result)
  claim @at_head(result) == wrap(@at_head(head) + size, @sound.size)
  claim @is_in_same_or_next_link(result, head)

  in_phrase = head.in_phrase + size
  if size < @left_in_chunk(head) {
    return Head { ..head, in_phrase, in_chunk: head.in_chunk + size }
  }

  link = @chain.next(head.link)
  if in_phrase < @phrase { return Head { link, lap: head.lap, in_phrase } }
  Head { link, lap: (head.lap + 1) % @laps }
}

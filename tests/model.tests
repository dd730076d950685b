// A slow, plain looper to compare the real one with. It works a sample at a time, remembers all of
// its input, and keeps a whole copy of the loop for each undo step.

import looper { Mode, Outcome, Refusal, Settings }

data Version {
  sound: List<F32> = [],
  doublings: Int = 0,
  // A name for each chunk of the loop. Chunks that could be shared have the same name.
  chunk_names: List<Int> = [],
  // For each sample of all the input so far, whether it's in this version.
  has_input: List<Bool> = [],
}

data UndoStep { before: Version, links_passed: Int = 0 }

pub type Model {
  settings: Settings,
  pub readonly mode: Mode = :empty,
  pub readonly position: Int = 0,
  pub readonly round_trip: Int = 0,
  now: Version = Version {},
  steps: List<UndoStep> = [],
  input: List<F32>,
  names_used: Int = 0,
  // How much input there had been when the memory ended the take, until the next press.
  cut_at: Int? = none,
  // How much input there had been when the loop was last started again, and how much there is once
  // the input comes to the top.
  restarted_at: Int = 0,
  top_at: Int? = none,
  // How much input there had been each time that a call other than a press stopped the recording.
  stops: List<Int> = [],
  // All that has come in during the measurement, if one is running.
  measured: List<F32>? = none,
  // What the layer that's being recorded has passed and changed, by place in the phrase and the
  // loop.
  passed: Set<Int> = Set(),
  changed: Set<Int> = Set(),
}

pub fn Model.new(settings: Settings) -> Model {
  Model { settings, input: List.filled(settings.max_late, F32(0)) }
}

pub fn Model.sound(self) -> List<F32> { @now.sound }
pub fn Model.undo_steps(self) -> Int { @steps.size }
pub fn Model.is_measuring(self) -> Bool { @measured is not none }

pub fn Model.used_chunks(self) -> Int {
  if @mode == :recording { return @now.sound.size.ceil_div(@settings.chunk_size) }
  Set.of(@now.chunk_names + @steps.flat_map(step => step.before.chunk_names)).size
}

pub fn Model.process(edit self, input: [F32]) -> (List<F32>, Outcome) {
  var output = List<F32>(), outcome = Outcome.ok
  for sample in input {
    if edit @measured is some(measured) {
      output.push(if measured.size == @settings.max_round_trip { 0.5 } else { 0.0 })
      measured.push(sample)
      if measured.size == 2 * @settings.max_round_trip + 1 { outcome = @end_measurement() }
      @input.push(0.0)
      if @mode == :playing { @position = @place(1) }
      continue
    }

    if @mode == :recording and @now.sound.size == @memory_chunks() * @settings.chunk_size {
      @close(late_by: 0)
      @cut_at = @input.size
      outcome = :take_cut_short
    }

    // Until the input comes to the top, it's what was played before starting again.
    @input.push(if @top_at is some(top) and @input.size < top { 0.0 } else { sample })
    if @mode == :recording { @now.sound.push(sample) }
    if @mode is :empty | :recording {
      output.push(0.0)
      continue
    }

    output.push(@now.sound[@place(@round_trip)])
    if @mode != :playing { @add(@input.size - 1, @position) }
    @position = (@position + 1) % @now.sound.size
    if @mode == :finishing and @is_start(0) { @mode = :playing }
  }

  (output, outcome)
}

pub fn Model.press(edit self, late_by: Int) -> Refusal? {
  if @is_measuring() { return :measuring }
  if late_by > @settings.max_late { return :too_late }

  // If the foot came down first, the take goes on as if there had been room.
  if @cut_at.take() is some(cut) and @input.size - late_by <= cut {
    @now.sound.extend(@input[cut..])
    @mode = :recording
  }

  if @mode == :recording and late_by >= @now.sound.size { return :take_is_empty }
  if @stops.any(stop => @input.size - late_by < stop) { return none }
  match @mode {
    :empty => {
      @now.sound = @input.last_items(late_by).list()
      @mode = :recording
    }
    :recording => @close(late_by)
    :playing | :finishing => {
      reach = late_by + @settings.snap_window + 1
      start =
        List.filled_by(reach, ago => ago).first_where(ago => { ago >= late_by and @is_start(-ago) })

      @begin_layer()
      @mode = :overdubbing
      var ago = 0
      while ago < (start else late_by) and @can_add(@input.size - ago - 1) { ago += 1 }
      for back in reverse 1..=ago { @add(@input.size - back, @place(-back)) }
    }
    :overdubbing => {
      // The layer can only run on to the first start from where the foot came down.
      var wait = -late_by
      while not @is_start(wait) { wait += 1 }
      @mode = if 0 < wait <= @settings.snap_window - late_by { :finishing } else { :playing }
    }
  }

  none
}

pub fn Model.double(edit self) -> Refusal? {
  if @is_measuring() { return :measuring }
  if @mode is :empty | :recording { return :no_loop }
  if @now.doublings == @settings.max_doublings { return :too_many_doublings }
  if 2 * @now.chunk_names.size > @memory_chunks() { return :too_long }
  @save()
  if @starts_within(@settings.snap_window) { @position += @now.sound.size }
  @now.sound = @now.sound.repeat(2)
  @now.chunk_names = @now.chunk_names.repeat(2)
  @now.doublings += 1
  if @mode != :playing { @begin_layer() }
  none
}

pub fn Model.undo(edit self) -> Refusal? {
  if @is_measuring() { return :measuring }
  step = @steps.pop() else return :nothing_to_undo
  @note_stop()
  @now = step.before
  @position %= @now.sound.size
  @mode = :playing
  none
}

pub fn Model.restart(edit self) -> Refusal? {
  if @is_measuring() { return :measuring }
  if @mode is :empty | :recording { return :no_loop }
  @note_stop()
  @position = (-@round_trip).floor_mod(@now.sound.size)
  @mode = :playing
  @restarted_at = @input.size
  @top_at = @input.size + @round_trip
  none
}

pub fn Model.clear(edit self) {
  @note_stop()
  self = Model {
    settings: @settings,
    input: @input,
    stops: @stops,
    round_trip: @round_trip,
    measured: @measured,
  }
}

pub fn Model.set_round_trip(edit self, round_trip: Int) -> Refusal? {
  if @is_measuring() { return :measuring }
  if round_trip > @settings.max_round_trip { return :round_trip_too_long }
  @round_trip = round_trip
  none
}

pub fn Model.measure_round_trip(edit self) -> Refusal? {
  if @is_measuring() { return :measuring }
  if @mode is not :empty | :playing { return :still_recording }
  @measured = []
  none
}

fn Model.note_stop(edit self) {
  if @mode is :recording | :overdubbing { @stops.push(@input.size) }
}

fn Model.end_measurement(edit self) -> Outcome {
  measured = @measured.take() else panic("a measurement is running")
  levels = measured.last_items(@settings.max_round_trip + 1)
    .map(sample => if sample.is_nan() { 0.0 } else { F64(sample).abs() })

  loudest =
    levels.find_where(level => levels.all(other => other <= level)) else panic("no level is NaN")
  if levels[loudest] * 128.0 < 1.0 { return :no_echo }
  @round_trip = loudest
  :echo_found
}

fn Model.close(edit self, late_by: Int) {
  @now.sound.truncate(@now.sound.size - late_by)
  @now.has_input = List.filled(@input.size - late_by, true)
  @names_used = @now.sound.size.ceil_div(@settings.chunk_size)
  @now.chunk_names = List.filled_by(@names_used, name => name)
  top = @top_at else (@input.size - late_by)
  @position = (@input.size - top).floor_mod(@now.sound.size)
  @mode = :playing
}

fn Model.save(edit self) {
  @steps.push(UndoStep { before: @now })
  if @steps.size > @settings.max_undo_steps { _ = @steps.remove(0) }
}

fn Model.begin_layer(edit self) {
  @save()
  @passed = Set()
  @changed = Set()
}

// Adds one sample of the input to the loop. There's memory for four links to a chunk, and one spare
// chunk.
fn Model.add(edit self, moment: Int, place: Int) {
  phrase = @phrase()
  links = phrase.ceil_div(@settings.chunk_size)
  link = place % phrase / @settings.chunk_size
  chunk = place / phrase * links + link
  if not @passed.has(link) {
    while links + @steps.sum(step => step.links_passed) >= 4 * @memory_chunks() {
      _ = @steps.remove(0)
    }

    if edit @steps.last() is some(step) { step.links_passed += 1 }
    @passed.add(link)
  }

  if @input[moment] != 0.0 and not @changed.has(chunk) {
    while @used_chunks() > @memory_chunks() { _ = @steps.remove(0) }
    @now.chunk_names[chunk] = @names_used
    @names_used += 1
    @changed.add(chunk)
  }

  if @input[moment] != 0.0 { @now.sound[place] += @input[moment] }
  @now.has_input.grow_to(moment + 1, false)
  @now.has_input[moment] = true
}

fn Model.can_add(self, moment: Int) -> Bool { moment >= @restarted_at and not @has(moment) }
fn Model.has(self, moment: Int) -> Bool { moment < @now.has_input.size and @now.has_input[moment] }
fn Model.place(self, from_now: Int) -> Int { (@position + from_now).floor_mod(@now.sound.size) }
fn Model.phrase(self) -> Int { @now.sound.size >> @now.doublings }
fn Model.is_start(self, from_now: Int) -> Bool { @place(from_now) % @phrase() == 0 }
fn Model.memory_chunks(self) -> Int { @settings.memory.ceil_div(@settings.chunk_size) }

fn Model.starts_within(self, samples: Int) -> Bool {
  @position != 0 and @position + samples >= @now.sound.size
}

// What each call of a looper does, in the words that its claims use. None of this is built into a
// program.

part of looper

// The whole loop, or the first take so far. `copy_to` is proved to give just this.
internal spec fn Looper.sound(self) -> [F32] { @tape.sound }

// Where in the loop the next sample goes.
internal spec fn Looper.at(self) -> Int {
  claim if @has_loop() { 0 <= result < @sound().size }

  @tape.at()
}

// The length of the first take, which a doubled loop repeats.
internal spec fn Looper.phrase(self) -> Int { @tape.phrase }

// How far the position is past the start of its repeat.
internal spec fn Looper.in_phrase(self) -> Int { wrap(@at(), @phrase()) }

// What each undo would bring back, oldest first.
internal spec fn Looper.steps(self) -> [Snapshot] { @tape.past() }

// The latest input, oldest first.
internal spec fn Looper.recent_input(self) -> [F32] { @recent.in_order() }

// How many samples have come in since the last one that's in the loop.
internal spec fn Looper.unrecorded(self) -> Int { @tape.since(@tape.snapshot()) }

// How many samples have come in since the loop was last started again, if it has been.
internal spec fn Looper.restarted_ago(self) -> Int? {
  if @moments.since_restart < long_ago { @moments.since_restart } else { none }
}

// The round trip when the loop was last started again, or 0 if it hasn't been.
spec fn Looper.restart_lead(self) -> Int { @moments.round_trip_at_restart }

// How much of the input to come was played before that restart, and so counts as silence.
internal spec fn Looper.on_its_way(self) -> Int {
  max(@restart_lead() - (@restarted_ago() else 0), 0)
}

// The last restart is the same one, and is this many samples further in the past.
spec fn Looper.keeps_restart(self, before: Looper, elapsed: Int) -> Bool {
  @restarted_ago() == before.restarted_ago().map(ago => ago + elapsed)
    and @restart_lead() == before.restart_lead()
}

internal spec fn Looper.has_loop(self) -> Bool { @mode is :playing | :overdubbing | :finishing }

// The memory ended the first take, and there has been no press since.
internal spec fn Looper.was_cut_short(self) -> Bool { @moments.since_cut < long_ago }

// The mode that a press acts on. If the foot came down before the take was cut short, that's the
// take's.
internal spec fn Looper.mode_at_foot(self, late_by: Int) -> Mode {
  if @was_cut_short() and late_by >= @unrecorded() { :recording } else { @mode }
}

// How many samples have come in since a call other than a press stopped a recording, up to
// `max_late`.
internal spec fn Looper.stopped_ago(self) -> Int { min(@moments.since_stop, @settings.max_late) }

// The last such stop is the same one, and is this many samples further in the past.
spec fn Looper.keeps_stop(self, before: Looper, elapsed: Int) -> Bool {
  @stopped_ago() == min(before.stopped_ago() + elapsed, @settings.max_late)
}

// It's a stop if a take or a layer was being recorded, but not if a layer was only running on.
spec fn Looper.has_noted_stop(self, before: Looper) -> Bool {
  if before.mode is :recording | :overdubbing {
    @stopped_ago() == 0
  } else {
    @keeps_stop(before, 0)
  }
}

// The foot came down before that stop. If a take has been begun since, the press is refused
// instead, as that take would have no samples.
internal spec fn Looper.is_overtaken(self, late_by: Int) -> Bool {
  late_by > @stopped_ago() and @mode_at_foot(late_by) != :recording
}

// All that has come in during the measurement that's running.
internal spec fn Looper.measured(self) -> [F32] {
  if @measurement is some(running) { running.input } else { [] }
}

// The round trip is as it was, and so is any measurement.
spec fn Looper.keeps_round_trip(self, before: Looper) -> Bool {
  @round_trip == before.round_trip and identical(@measurement, before.measurement)
}

// Nothing has changed but the round trip or its measurement.
spec fn Looper.differs_only_in_round_trip(self, before: Looper) -> Bool {
  @settings == before.settings
    and @mode == before.mode
    and identical(@tape, before.tape)
    and identical(@recent, before.recent)
    and @keeps_restart(before, 0)
    and @keeps_stop(before, 0)
    and @was_cut_short() == before.was_cut_short()
}

// The memory, in samples of whole chunks.
spec fn Looper.max_length(self) -> Int {
  @settings.memory.ceil_div(@settings.chunk_size) * @settings.chunk_size
}

spec fn Looper.is_valid(self) -> Bool {
  chunks = @settings.memory.ceil_div(@settings.chunk_size)
  @tape.has_memory(
    chunks,
    @settings.chunk_size,
    min(1 << @settings.max_doublings, chunks),
    @settings.max_undo_steps,
  )
    and @recent_input().size >= @settings.max_late + @settings.snap_window
    and @round_trip <= @settings.max_round_trip
    and (if @measurement is some(running) {
      @mode is :empty | :playing
        and running.longest == @settings.max_round_trip
        and running.input.size <= 2 * running.longest
    })
    and (if @restarted_ago() is some(ago) {
      @has_loop()
        and @measured().size <= ago <= @tape.time
        and @restart_lead() <= @settings.max_round_trip
    } else {
      @restart_lead() == 0
    })
    and match @mode {
      :empty => @tape.is_taking() and @sound().size == 0
      :recording => @tape.is_taking()
      :playing => @tape.is_looping()
      :overdubbing | :finishing => @tape.is_layering()
    }
    and if @was_cut_short() {
      @mode == :playing
        and @tape.is_as_closed()
        and @sound().size == @max_length()
        and @unrecorded() > 0
        and @unrecorded() == @moments.since_cut
    }
}

spec fn is_silence(samples: [F32]) -> Bool {
  every sample in samples { sample == 0.0 }
}

// What a block does outside a measurement.
spec fn Looper.has_run(
  self,
  before: Looper,
  input: [F32],
  output: [F32],
  outcome: Outcome,
) -> Bool {
  is_cut_now = before.mode == :recording and @mode != :recording
  usable = muted(input, before.on_its_way())

  identical(@recent_input(), newest(before.recent_input() + usable, @recent_input().size))
    and (if before.mode == :empty { @mode == :empty and is_silence(output) })
    and (if before.mode == :recording { @has_recorded(before, input, output) })
    and (if before.has_loop() { @has_played(before, usable, output) })
    and outcome == (if is_cut_now { :take_cut_short } else { :ok })
    and @was_cut_short() == (before.was_cut_short() or is_cut_now)
    and @keeps_round_trip(before)
    and @keeps_restart(before, input.size)
}

// A measurement takes 2M + 1 samples, where M is the longest round trip. They're silent but for the
// click in the middle, and a later press finds silence in place of their input. The loop is left
// alone and keeps its time, and is heard again from the next sample.
spec fn Looper.has_measured(
  self,
  before: Looper,
  input: [F32],
  output: [F32],
  outcome: Outcome,
) -> Bool {
  longest = @settings.max_round_trip
  earlier = before.measured().size
  size = min(input.size, 2 * longest + 1 - earlier)
  if size < 0 or output.size != input.size { return false }
  usable = silence(size) + input[size..]

  (every i in 0..size {
    output[i] == if earlier + i == longest { 0.5 } else { 0.0 }
  })
    and identical(@recent_input(), newest(before.recent_input() + usable, @recent_input().size))
    and @has_listened(before, before.measured() + input[..size], outcome)
    and @mode == before.mode
    and @was_cut_short() == before.was_cut_short()
    and @keeps_restart(before, input.size)
    and identical(@sound(), before.sound())
    and @phrase() == before.phrase()
    and identical(@steps(), before.steps())
    and @has_copied_no_chunk(before)
    and if @mode == :empty {
      is_silence(output[size..])
    } else {
      @plays(output[size..], before.at() + size + @round_trip)
        and @at() == wrap(before.at() + input.size, @sound().size)
        and @unrecorded() == before.unrecorded() + input.size
    }
}

// The round trip stays until the measurement has all of its input. Then it's the distance from the
// click to the loudest sample since, if that's loud enough.
spec fn Looper.has_listened(self, before: Looper, measured: [F32], outcome: Outcome) -> Bool {
  click = @settings.max_round_trip
  if measured.size < 2 * click + 1 {
    outcome == :ok
      and @is_measuring()
      and identical(@measured(), measured)
      and @round_trip == before.round_trip
  } else if has_no_echo(measured, click) {
    outcome == :no_echo and not @is_measuring() and @round_trip == before.round_trip
  } else {
    outcome == :echo_found
      and not @is_measuring()
      and is_loudest(measured, click, click + @round_trip)
  }
}

// The first take gains the input, for as long as there's memory. Then it plays, from a round
// trip past its start.
spec fn Looper.has_recorded(self, before: Looper, input: [F32], output: [F32]) -> Bool {
  room = @max_length() - before.sound().size
  kept = min(input.size, room)
  room >= 0
    and output.size == input.size
    and identical(@sound(), before.sound() + input[..kept])
    and @phrase() == @sound().size
    and is_silence(output[..kept])
    and @steps().size == 0
    and if kept == input.size {
      @mode == :recording
    } else {
      @mode == :playing
        and @at() == wrap(input.size - kept, @sound().size)
        and @unrecorded() == input.size - kept
        and @plays(output[kept..], @round_trip)
    }
}

spec fn Looper.plays(self, output: [F32], start: Int) -> Bool {
  @sound().size > 0 and every i in 0..output.size {
    identical(output[i], @sound()[wrap(start + i, @sound().size)])
  }
}

// The loop plays on without a gap, a round trip ahead. It gains all of the input that falls in a
// layer, and loses nothing, whichever undo steps have to go.
spec fn Looper.has_played(self, before: Looper, input: [F32], output: [F32]) -> Bool {
  start = before.at()
  until_start = max(before.phrase() - before.in_phrase(), 0)
  added = match before.mode {
    :overdubbing => input.size
    :finishing => min(input.size, until_start)
    else => 0
  }

  output.size == input.size
    and identical(@sound(), layered(before.sound(), start, input[..added]))
    and @phrase() == before.phrase()
    and (every i in 0..added {
      identical(output[i], heard(before.sound(), start, input[..added], i, @round_trip))
    })
    and @plays(output[added..], start + added + @round_trip)
    and @at() == wrap(start + input.size, @sound().size)
    and @unrecorded() == (if added == 0 { before.unrecorded() } else { -added }) + input.size
    and @mode
      == (if before.mode == :finishing and added == until_start { :playing } else { before.mode })
    and @tape.keeps_what_fits(before.steps())
    and (added > 0 or identical(@steps(), before.steps()))
    and (@has_copied_no_chunk(before) or not is_silence(input))
}

spec fn Looper.has_copied_no_chunk(self, before: Looper) -> Bool {
  @tape.snapshot().marks.chunks == before.tape.snapshot().marks.chunks
}

// The take begins with what's been played since the foot came down.
spec fn Looper.has_begun_take(self, late_by: Int) -> Bool {
  @mode == :recording
    and @sound().size == late_by
    and identical(@sound(), newest(@recent_input(), late_by))
}

// The take ends where the foot came down, and the loop has been going around since then, or since
// it was started again.
spec fn Looper.has_closed_take(self, before: Looper, late_by: Int) -> Bool {
  since_cut = if before.was_cut_short() { before.unrecorded() } else { 0 }
  length = before.sound().size + since_cut - late_by
  since_top = (before.restarted_ago() else late_by) - before.restart_lead()

  @mode == :playing
    and 0 < length <= before.sound().size
    and identical(@sound(), before.sound()[..length])
    and @phrase() == length
    and @at() == wrap(since_top, @sound().size)
    and @unrecorded() == late_by
    and @steps().size == 0
}

// The loop as it was becomes an undo step. The layer has the input from as far back as the press
// reaches, where it was played, except for what's in the loop already or came before a restart.
spec fn Looper.has_begun_layer(self, before: Looper, late_by: Int) -> Bool {
  length = before.sound().size
  since_start = wrap(before.at() - late_by, before.phrase())
  reach = late_by + if since_start <= @settings.snap_window { since_start } else { 0 }
  ago = min(min(reach, before.unrecorded()), before.restarted_ago() else reach)
  notes = newest(@recent_input(), ago)

  @mode == :overdubbing
    and notes.size == ago
    and identical(@sound(), layered(before.sound(), wrap(before.at() - ago, length), notes))
    and @phrase() == before.phrase()
    and @at() == before.at()
    and @unrecorded() == (if ago == 0 { before.unrecorded() } else { 0 })
    and @tape.keeps_what_fits(before.steps_with([before.tape.snapshot()]))
}

// Newer steps push out the oldest, if there would be too many.
spec fn Looper.steps_with(self, newer: [Snapshot]) -> [Snapshot] {
  newest(@steps() + newer, @settings.max_undo_steps)
}

// Nothing is taken out of the layer, which runs on if a repeat's start is near.
spec fn Looper.has_ended_layer(self, before: Looper, late_by: Int) -> Bool {
  identical(@tape, before.tape)
    and @mode == if before.is_near_start(late_by, before.phrase()) { :finishing } else { :playing }
}

// With a start every `period` samples, the first one from where the foot came down is still to
// come, and is within the snap window of there.
spec fn Looper.is_near_start(self, late_by: Int, period: Int) -> Bool {
  foot = wrap(@at(), period) - late_by
  foot > 0 and period <= foot + @settings.snap_window
}

// The loop repeats itself, and the doubling is an undo step. So is the rest of a layer.
spec fn Looper.has_doubled(self, before: Looper) -> Bool {
  rest_of_layer = if before.mode == :playing { [] } else { [@tape.snapshot()] }
  length = before.sound().size

  identical(@sound(), before.sound() + before.sound())
    and @phrase() == before.phrase()
    and @at() == before.at() + (if before.is_near_start(0, length) { length } else { 0 })
    and @mode == before.mode
    and @unrecorded() == before.unrecorded()
    and identical(@steps(), before.steps_with([before.tape.snapshot()] + rest_of_layer))
    and @has_copied_no_chunk(before)
}

// The loop is what the newest step saved, and plays on from the same place in the music.
spec fn Looper.has_undone(self, before: Looper) -> Bool {
  step = before.steps().last() else return false
  identical(@sound(), step.sound)
    and @phrase() == before.phrase()
    and identical(@steps() + [step], before.steps())
    and @at() == wrap(before.at(), @sound().size)
    and @unrecorded() == before.tape.since(step)
    and @mode == :playing
    and not @was_cut_short()
}

// The position is a round trip before the start. Any layer has ended, and keeps what it has.
spec fn Looper.has_restarted(self, before: Looper) -> Bool {
  @mode == :playing
    and @at() == wrap(-@round_trip, @sound().size)
    and @restarted_ago() == 0
    and @restart_lead() == @round_trip
    and identical(@sound(), before.sound())
    and @phrase() == before.phrase()
    and identical(@steps(), before.steps())
    and @unrecorded() == before.unrecorded()
    and @was_cut_short() == before.was_cut_short()
    and @has_copied_no_chunk(before)
}

// The loop is a whole number of repeats, so going around it leaves a place in the phrase as it was.
internal proof fn repeats_evenly(looper: Looper, count: Int) {
  require looper.has_loop()
  claim wrap(wrap(count, looper.sound().size), looper.phrase()) == wrap(count, looper.phrase())

  span.wraps_within_a_lap(count, looper.phrase(), looper.tape.laps)
}

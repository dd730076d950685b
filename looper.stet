// A musician's loop recorder, for one channel of audio. Every length and time is a count of
// samples.
//
// Give each audio block to `process`, and make the other calls between blocks, on the same thread.
// Only `Looper.new` allocates.

pub module

part rules

import ./core/chain { links_followed }
import ./core/counter
import ./core/measurement { Measurement, has_no_echo, is_loudest }
import ./core/mix { heard, layered, muted, silence }
import ./core/moments { Moments, long_ago }
import ./core/recent { Recent }
import ./core/snap
import ./core/span { wrap }
import ./core/tape { Snapshot, Tape, links_for_lead, links_per_chunk, newest }

// Links and chunks have 32-bit numbers, and there are several links for each chunk.
const max_chunks = (1 << 32) / links_per_chunk

// A loop that's doubled more often than this has more chunks than can be numbered.
pub type Doublings = Int where 0 <= it <= 30

pub data Settings {
  // The room for sound, which is also the longest that the loop can be. What the loop doesn't use
  // holds undo steps. It's rounded up to whole chunks.
  memory: Size,
  // The most that a press can be late by.
  max_late: Size,
  // How near a press has to be to the start of a repeat of the first take, to snap to it.
  snap_window: Size,
  chunk_size: Size = 1024,
  max_undo_steps: Size = 64,
  // Each link has room for a chunk's number on every lap, so one more of these doubles its size,
  // until there would be more laps than chunks.
  max_doublings: Doublings = 4,
  // The longest round trip that can be set or measured.
  max_round_trip: Size = 0,
}
  where chunk_size >= 1,
    1 <= memory <= max_chunks * chunk_size,
    max_late <= memory,
    max_undo_steps >= 1

// Settings for a player's foot: a press may be a quarter of a second late, and snaps from within a
// tenth of a second. The sound card's round trip may be half a second.
pub fn Settings.for_rate(sample_rate: Size, memory_seconds: Size) -> Settings {
  require sample_rate >= 1, memory_seconds >= 1
  claim result.memory == sample_rate * memory_seconds

  // These are 250 ms, 100 ms and 500 ms, rounded down to whole samples.
  claim result.max_late == sample_rate * 250 / 1000
  claim result.snap_window == sample_rate * 100 / 1000
  claim result.max_round_trip == sample_rate * 500 / 1000

  Settings {
    memory: sample_rate * memory_seconds,
    max_late: sample_rate / 4,
    snap_window: sample_rate / 10,
    max_round_trip: sample_rate / 2,
  }
}

pub type Mode =
  | empty
  | recording  // the first take, whose length becomes the loop's
  | playing
  | overdubbing  // playing, and recording a layer
  | finishing    // overdubbing until a repeat's start, which the layer's end has snapped to

// Why a call changed nothing.
pub type Refusal =
  | too_late
  | take_is_empty
  | nothing_to_undo
  | no_loop
  | too_many_doublings
  | too_long
  | round_trip_too_long
  | still_recording
  | measuring

Refusal is Shown {
  fn text(self) -> Text {
    match self {
      :too_late => "the press is later than max_late allows"
      :take_is_empty => "the loop would have no samples"
      :nothing_to_undo => "there's no step left to undo"
      :no_loop => "there's no loop yet"
      :too_many_doublings => "the loop has been doubled as often as max_doublings allows"
      :too_long => "the doubled loop wouldn't fit in the memory, at whole chunks for each lap"
      :round_trip_too_long => "the round trip is longer than max_round_trip allows"
      :still_recording => "a take or a layer is still being recorded"
      :measuring => "the round trip is being measured"
    }
  }
}

pub type Outcome =
  | ok
  | take_cut_short  // The first take filled the memory in this block, and has become the loop.
  | echo_found      // A measurement ended in this block, and has set the round trip.
  | no_echo         // A measurement ended in this block, and has left the round trip as it was.

pub unique type Looper {
  pub readonly settings: Settings,
  pub readonly mode: Mode,
  // How long sound takes to leave the sound card and come back. The output runs this far ahead.
  pub readonly round_trip: Size = 0,
  tape: Tape,
  recent: Recent,
  moments: Moments = Moments {},
  measurement: Measurement? = none,
}
  claim @is_valid()

// Sets aside all the memory that the looper will ever use.
pub fn Looper.new(settings: Settings) -> Looper {
  claim result.settings == settings and result.mode == :empty
  claim result.round_trip == 0 and not result.is_measuring()
  claim result.stopped_ago() == settings.max_late
  claim every sample in result.recent_input() { sample == 0.0 }

  // No room is set aside for laps that the memory couldn't hold, at a chunk for each.
  claim result.tape.max_laps() <= settings.memory.ceil_div(settings.chunk_size)

  chunks = settings.memory.ceil_div(settings.chunk_size)
  max_laps = min(1 << settings.max_doublings, chunks)
  tape = Tape.new(chunks, settings.chunk_size, max_laps, settings.max_undo_steps)
  Looper {
    settings,
    mode: :empty,
    tape,
    recent: Recent.new(settings.max_late + settings.snap_window),
  }
}

// Takes a block of input, of any size, and fills `output` with the loop, from a round trip past the
// position. The input isn't passed through, so add it to the output if the player needs to hear it.
pub fn Looper.process(edit self, input: [F32], edit output: [F32]) -> Outcome {
  require output.size == input.size
  claim terminates
  claim never allocates
  claim never frees
  claim never panics except [counter.overflow]

  // This holds however long the loop is.
  claim links_followed() <= 3 * input.size + 1 + 2 * links_for_lead(@round_trip, input.size)
  claim @recent_input().size == (old self).recent_input().size
  claim @keeps_stop(old self, input.size)
  claim if (old self).is_measuring() {
    @has_measured(old self, input, output, result)
  } else {
    @has_run(old self, input, output, result)
  }

  if @is_measuring() { @measure(input, edit output) } else { @run(input, edit output) }
}

// Gives the measurement as much of the block as it needs. The rest is like any other block.
fn Looper.measure(edit self, input: [F32], edit output: [F32]) -> Outcome {
  proved require @is_measuring() and output.size == input.size
  claim never panics except [counter.overflow]
  claim links_followed() <= 3 * input.size + 1 + 2 * links_for_lead(@round_trip, input.size)
  claim @recent_input().size == (old self).recent_input().size
  claim @has_measured(old self, input, output, result) and @keeps_stop(old self, input.size)

  edit running = @measurement else never
  size = min(input.size, running.left())
  running.process(input[..size], edit output[..size])
  @recent.add_silence(size)
  @moments.age_by(size)
  proof span.wraps_in_stages(@tape.at() + size, input.size - size, @tape.sound.size)
  if @mode == :playing { @tape.skip(size) }
  if running.left() > 0 { return :ok }

  echo = running.echo()
  @measurement = none
  if echo is some(distance) { @round_trip = distance }

  // A measurement outlasts any round trip, so nothing is still on its way from before a restart.
  prove identical(muted(input[size..], @on_its_way()), input[size..])

  // No take is being recorded, so there's none to cut short.
  proof span.wraps_ahead(old @at() + size, @round_trip, input.size - size, @sound().size)
  _ = @run(input[size..], edit output[size..])
  if echo is none { :no_echo } else { :echo_found }
}

// Takes input from outside any measurement. As a call of its own, this made a short block 15%
// slower.
inline fn Looper.run(edit self, input: [F32], edit output: [F32]) -> Outcome {
  proved require not @is_measuring() and output.size == input.size
  claim never panics except [counter.overflow]
  claim links_followed() <= 3 * input.size + 1 + 2 * links_for_lead(@round_trip, input.size)
  claim @recent_input().size == (old self).recent_input().size
  claim @has_run(old self, input, output, result) and @keeps_stop(old self, input.size)

  // Input that was played before a restart counts as silence.
  on_its_way = min(input.size, @moments.on_its_way())
  if on_its_way == 0 { @recent.add(input) } else { @recent.add_muted(input, on_its_way) }
  prove identical(muted(input, on_its_way), muted(input, (old self).on_its_way()))
  prove identical(
    @recent_input(),
    newest((old self).recent_input() + muted(input, on_its_way), @recent_input().size),
  )
  match @mode {
    :empty => output.fill(0.0)
    :recording => return @record(input, edit output)
    :playing => @tape.play_ahead(@round_trip, edit output)
    :overdubbing => @tape.overdub_ahead(@round_trip, on_its_way, input, edit output)
    :finishing => @run_on_to_start(on_its_way, input, edit output)
  }

  // The tape's time bounds the restart's age, so that never comes to `long_ago`. Without these two
  // steps the proof takes a long search, which an importer's release may not finish.
  prove if old @mode != :empty { old @tape.time + input.size == @tape.time <= counter.limit }
  @moments.age_by(input.size)
  prove @keeps_restart(old self, input.size)
  :ok
}

// Takes a block for the first take, which is cut short if it fills the memory.
fn Looper.record(edit self, input: [F32], edit output: [F32]) -> Outcome {
  proved require @mode == :recording and output.size == input.size
  claim never panics except [counter.overflow]
  claim links_followed() <= input.size + 1 + links_for_lead(@round_trip, input.size)
  claim @has_recorded(old self, input, output) and @keeps_stop(old self, input.size)
  claim (result == :take_cut_short) == (@mode != :recording)
  claim @was_cut_short() == (@mode != :recording)

  @moments.age_by(input.size)
  size = min(input.size, @tape.max_length() - @tape.length())
  @tape.append(input[..size])
  output[..size].fill(0.0)
  if size == input.size { return :ok }

  @tape.close()
  @mode = :playing
  @moments.since_cut = input.size - size
  @tape.play_ahead(@round_trip, edit output[size..])
  :take_cut_short
}

// Takes a block for a layer that's had its last press, and that stops at the next start.
fn Looper.run_on_to_start(edit self, on_its_way: Size, input: [F32], edit output: [F32]) {
  proved require @mode == :finishing and output.size == input.size
  claim never panics except [counter.overflow]
  claim links_followed() <= 3 * input.size + 2 * links_for_lead(@round_trip, input.size)
  claim @has_played(old self, muted(input, on_its_way), output) and @moments == old @moments

  until_start = @tape.phrase - @tape.in_phrase()
  size = min(input.size, until_start)
  @tape.overdub_ahead(@round_trip, on_its_way, input[..size], edit output[..size])
  prove identical(muted(input[..size], on_its_way), muted(input, on_its_way)[..size])
  proof span.wraps_in_stages(old @at() + size, input.size - size, @tape.sound.size)
  proof span.wraps_ahead(old @at() + size, @round_trip, input.size - size, @tape.sound.size)
  @tape.play_ahead(@round_trip, edit output[size..])
  if size == until_start { @mode = :playing }
}

// The foot pedal. The first press begins the first take, and the second closes it into a loop.
// After that, presses begin and end layers in turn.
//
// `late_by` says how long ago the foot came down, counted back along the input, as when the pedal's
// message was delayed or fell inside the last block. A take or a layer then begins back there, with
// what's been played since, and the first take ends back there, even if it has been cut short
// since. A layer that's ended late keeps all that it has recorded, and none begins further back
// than the last `restart`. If `restart`, `undo` or `clear` has stopped a recording since the foot
// came down, the press changes nothing.
//
// Every repeat of the first take has a start. A layer that's begun just after one reaches back to
// it, and a layer that's ended just before one runs on to it. Notes between the press and the start
// are kept in every case.
pub fn Looper.press(edit self, late_by: Size = 0) fails Refusal {
  claim terminates
  claim never allocates
  claim never frees
  claim never panics except [counter.overflow]
  claim links_followed()
    <= 4 * (late_by + @settings.snap_window)
      + 1
      + (if (old self).mode_at_foot(late_by) == :recording { @restart_lead() } else { 0 })
  claim fails
    == ((old self).is_measuring()
      or late_by > @settings.max_late
      or (old @mode == :recording and late_by >= (old self).sound().size))
  claim if (old self).is_measuring() { fails :measuring }
  claim if fails { identical(self, old self) }
  claim identical(@recent_input(), (old self).recent_input())
  claim @keeps_round_trip(old self) and @keeps_restart(old self, 0)
  claim @keeps_stop(old self, 0)
  claim if (old self).is_overtaken(late_by) { identical(self, old self) }
  claim if succeeds and not (old self).is_overtaken(late_by) {
    not @was_cut_short() and match (old self).mode_at_foot(late_by) {
      :empty => @has_begun_take(late_by)
      :recording => @has_closed_take(old self, late_by)
      :playing | :finishing => @has_begun_layer(old self, late_by)
      :overdubbing => @has_ended_layer(old self, late_by)
    }
  }

  if @is_measuring() { fail :measuring }
  if late_by > @settings.max_late { fail :too_late }

  is_before_cut = late_by >= @moments.since_cut
  is_overtaken = late_by > @moments.since_stop

  // An overtaken press mustn't begin or end anything, so its arm is above those that would. It's
  // below the take's, since a press from before the take began has to be refused, overtaken or not.
  match @mode {
    :recording => @close_take(late_by)
    :playing if is_before_cut => @close_cut_take(late_by)
    _ if is_overtaken => {}
    :empty => @begin_take(late_by)
    :playing | :finishing => @begin_layer(late_by)
    :overdubbing => @end_layer(late_by)
  }
}

fn Looper.begin_take(edit self, late_by: Size) {
  proved require not @is_measuring() and @mode == :empty and late_by <= @settings.max_late
  claim never panics except [counter.overflow]
  claim links_followed() <= late_by
  claim @has_begun_take(late_by)

  (older, newer) = @recent.last(late_by)
  @tape.append(older)
  @tape.append(newer)
  @mode = :recording
}

fn Looper.close_take(edit self, late_by: Size) fails Refusal {
  proved require @mode == :recording

  if late_by >= @tape.length() { fail :take_is_empty }
  @tape.close(excess: late_by, late_by: late_by)
  @mode = :playing
}

// The foot came down before the memory was full, so the take ends there after all.
fn Looper.close_cut_take(edit self, late_by: Size) {
  proved require @was_cut_short() and @unrecorded() <= late_by <= @settings.max_late
  claim never panics except [counter.overflow]
  claim links_followed() <= 4 * late_by + @restart_lead()
  claim @has_closed_take(old self, late_by) and not @was_cut_short() and @keeps_restart(old self, 0)

  excess = late_by - @moments.since_cut
  since_restart = @moments.since_restart
  @moments.since_cut = long_ago
  @tape.reopen()
  if since_restart == long_ago { return @tape.close(excess, late_by) }

  // The restart came after the foot, so it's made again on the shorter loop.
  @tape.close(excess, late_by: late_by - since_restart)
  @tape.restart(@moments.round_trip_at_restart)
  @tape.skip(since_restart)
  proof span.wraps_in_stages(-@restart_lead(), since_restart, @tape.sound.size)
}

fn Looper.begin_layer(edit self, late_by: Size) {
  proved require not @is_measuring() and @has_loop() and late_by <= @settings.max_late
  claim never panics except [counter.overflow]
  claim links_followed() <= 4 * (late_by + @settings.snap_window)
  claim @has_begun_layer(old self, late_by) and @keeps_restart(old self, 0)

  reach = snap.reach_back(@tape.in_phrase(), @tape.phrase, late_by, @settings.snap_window)
  proof span.wraps_in_stages(@at(), -late_by, @phrase())

  // Input that's already in the loop mustn't be added again, and input from before a restart was
  // played somewhere else in it.
  samples_ago = min(reach, min(@tape.unrecorded(), @moments.since_restart))
  (older, newer) = @recent.last(samples_ago)
  @tape.begin_layer(samples_ago)
  spec begun = @tape
  @tape.catch_up(older)
  spec halfway = @tape
  @tape.catch_up(newer)
  proof tape.layers_on(begun, halfway, @tape, older, newer)
  prove @tape.at() == old @tape.at() by {
    span.wraps_in_stages(old @tape.at() - samples_ago, samples_ago, @tape.sound.size)
  }

  @mode = :overdubbing
  @moments.since_cut = long_ago
}

// The press that ends a layer. If a start is near, the layer runs on to it.
fn Looper.end_layer(edit self, late_by: Size) {
  proved require @mode == :overdubbing
  claim @has_ended_layer(old self, late_by)

  runs_on = snap.is_ahead_of_start(@tape.in_phrase(), @tape.phrase, late_by, @settings.snap_window)
  @mode = if runs_on { :finishing } else { :playing }
}

// Makes the loop twice as long by repeating it, so that later layers can differ between its halves.
// If a layer is being recorded, the rest of it becomes a new layer.
//
// The pass that's playing becomes the first half, unless it's about to end. Then the next one does.
pub fn Looper.double(edit self) fails Refusal {
  claim terminates
  claim never allocates
  claim never frees
  claim never panics
  claim links_followed() == 0
  claim succeeds
    == (not (old self).is_measuring()
      and (old self).has_loop()
      and 2 * old @tape.laps <= 1 << @settings.max_doublings
      and old @tape.has_room_to_double())
  claim if (old self).is_measuring() { fails :measuring }
  claim if fails { identical(self, old self) } else { @has_doubled(old self) }
  claim @keeps_stop(old self, 0)
  claim identical(@recent_input(), (old self).recent_input())
  claim @keeps_round_trip(old self) and @keeps_restart(old self, 0)

  if @is_measuring() { fail :measuring }
  if @mode is :empty | :recording { fail :no_loop }
  if 2 * @tape.laps > 1 << @settings.max_doublings { fail :too_many_doublings }
  if not @tape.has_room_to_double() { fail :too_long }
  @tape.double(to_second_half: @is_pass_about_to_end())
  if @mode is not :playing { @tape.begin_layer() }
}

// Says whether the whole loop's start is within the snap window ahead.
fn Looper.is_pass_about_to_end(self) -> Bool {
  proved require @has_loop()
  claim result == @is_near_start(0, @sound().size)

  snap.is_ahead_of_start(@position(), @length(), 0, @settings.snap_window)
}

// Takes back the newest doubling or layer, even one that's still being recorded. The loop plays on
// from the same place.
pub fn Looper.undo(edit self) fails Refusal {
  claim terminates
  claim never allocates
  claim never frees
  claim never panics
  claim links_followed() <= 2
  claim fails == ((old self).is_measuring() or (old self).steps().size == 0)
  claim if (old self).is_measuring() { fails :measuring }
  claim if fails { identical(self, old self) } else { @has_undone(old self) }
  claim if succeeds { @has_noted_stop(old self) }
  claim identical(@recent_input(), (old self).recent_input())
  claim @keeps_round_trip(old self) and @keeps_restart(old self, 0)

  if @is_measuring() { fail :measuring }
  if @undo_steps() == 0 { fail :nothing_to_undo }
  @note_stop()
  @tape.undo()
  @mode = :playing
}

// Starts the loop again from the top. The next output is the whole loop's first sample, so the
// position is a round trip before that. A layer that's being recorded ends, and keeps what it has.
pub fn Looper.restart(edit self) fails Refusal {
  claim terminates
  claim never allocates
  claim never frees
  claim never panics
  claim links_followed() <= @round_trip
  claim succeeds == (not (old self).is_measuring() and (old self).has_loop())
  claim if (old self).is_measuring() { fails :measuring }
  claim if fails { identical(self, old self) } else { @has_restarted(old self) }
  claim if succeeds { @has_noted_stop(old self) }
  claim identical(@recent_input(), (old self).recent_input())
  claim @keeps_round_trip(old self)

  if @is_measuring() { fail :measuring }
  if @mode is :empty | :recording { fail :no_loop }
  @note_stop()
  @tape.restart(@round_trip)
  @mode = :playing
  @moments.since_restart = 0
  @moments.round_trip_at_restart = @round_trip
}

// Erases the loop and its undo steps. The round trip stays, and any measurement goes on.
pub fn Looper.clear(edit self) {
  claim terminates
  claim never allocates
  claim never frees
  claim never panics
  claim links_followed() == 0
  claim @mode == :empty and @sound().size == 0 and @steps().size == 0
  claim identical(@recent_input(), (old self).recent_input())
  claim @keeps_round_trip(old self) and @has_noted_stop(old self)

  @note_stop()
  @tape.clear()
  @mode = :empty

  // The other moments were about the loop that's gone.
  @moments = Moments { since_stop: @moments.since_stop }
}

// A press that was meant to stop this recording may still be on its way.
fn Looper.note_stop(edit self) {
  if @mode is :recording | :overdubbing { @moments.since_stop = 0 }
}

// Says how long sound takes to leave the sound card and come back. The output then runs that far
// ahead, so that a note played in time with it lands on the sample that was heard. The output jumps
// when this changes, but the position stays.
pub fn Looper.set_round_trip(edit self, round_trip: Size) fails Refusal {
  claim terminates
  claim never allocates
  claim never frees
  claim never panics
  claim links_followed() == 0
  claim fails == ((old self).is_measuring() or round_trip > @settings.max_round_trip)
  claim if (old self).is_measuring() { fails :measuring }
  claim if fails { identical(self, old self) } else { @round_trip == round_trip }
  claim identical(@measurement, old @measurement)
  claim @differs_only_in_round_trip(old self)

  if @is_measuring() { fail :measuring }
  if round_trip > @settings.max_round_trip { fail :round_trip_too_long }
  @round_trip = round_trip
}

// Begins to measure the round trip, for which the output has to reach the input. The next
// `2 * max_round_trip + 1` samples of output are silence with a click in the middle, while any loop
// moves on unheard. The loudest input from the click on is taken for its echo, and `process`
// reports the end. None of that input ever gets into a loop.
pub fn Looper.measure_round_trip(edit self) fails Refusal {
  claim terminates
  claim never allocates
  claim never frees
  claim never panics
  claim links_followed() == 0
  claim succeeds == (not (old self).is_measuring() and old @mode is :empty | :playing)
  claim if (old self).is_measuring() { fails :measuring }
  claim if fails { identical(self, old self) } else { @is_measuring() and @measured().size == 0 }
  claim @round_trip == old @round_trip
  claim @differs_only_in_round_trip(old self)

  if @is_measuring() { fail :measuring }
  if @mode is :recording | :overdubbing | :finishing { fail :still_recording }
  @measurement = Measurement.new(@settings.max_round_trip)
}

// Says whether a measurement of the round trip is running.
pub fn Looper.is_measuring(self) -> Bool {
  claim never panics

  @measurement is not none
}

// The loop's length, or during the first take, how much has been recorded.
pub fn Looper.length(self) -> Size {
  claim never panics
  claim result == @sound().size

  @tape.length()
}

// Where in the loop the next input lands. It's 0 until there's a loop.
pub fn Looper.position(self) -> Size {
  claim never panics
  claim result == @at()

  @tape.position()
}

// How many times `undo` would succeed.
pub fn Looper.undo_steps(self) -> Size {
  claim never panics
  claim result == @steps().size

  @tape.undo_steps()
}

// How many chunks hold sound, for the loop or for an undo step.
pub fn Looper.used_chunks(self) -> Size {
  claim never panics

  @tape.used_chunks()
}

// Copies the whole loop out, as for saving it. This is the one call whose work grows with the loop.
pub fn Looper.copy_to(self, edit output: [F32]) {
  require @mode is not :recording, output.size == @length()
  claim never panics
  claim identical(output, @sound())

  @tape.copy_to(edit output)
}

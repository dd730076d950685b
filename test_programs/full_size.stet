// Fills twenty minutes of memory at 48 kHz several times over. It checks every sample that's
// played, and that the system didn't have to find memory along the way.
//
// The scenes share one loop. Each goes to its top first, and is told how many layers it has, so
// none depends on where the last one stopped.

import io
import looper { Looper, Settings }

const sample_rate = 48_000
const block_size = 100
const phrase = 200 * sample_rate
const length = 2 * phrase

// The looper has over 50,000 pages. These few are for reading the count.
const allowed_faults = 50

fn main() {
  var looper = Looper(Settings.for_rate(sample_rate, memory_seconds: 20 * 60))
  faults_before = page_faults()

  record_and_double(edit looper)
  add_eight_layers_and_undo_two(edit looper)
  measure_longest_round_trip(edit looper, layers: 6)
  add_a_layer_and_restart(edit looper, layers: 6)
  for late_by in [0, looper.settings.max_late] {
    leave_out_notes_on_their_way(edit looper, late_by, layers: 7)
  }

  faults = page_faults() - faults_before
  if faults > allowed_faults { panic("the session caused {faults} page faults") }
}

fn record_and_double(edit looper: Looper) {
  looper.press()
  run(edit looper, phrase, take_at, _ => 0)
  looper.press()
  looper.double()
}

fn add_eight_layers_and_undo_two(edit looper: Looper) {
  go_to_top(edit looper, round_trip: 0)
  for layers in 0..8 {
    looper.press()
    overdub_a_pass(edit looper, layers)
    looper.press()
  }

  // The memory is three times the loop, which leaves room to undo two layers.
  if looper.undo_steps() != 2 { panic("{looper.undo_steps()} undo steps were kept") }
  for layers in [7, 6] {
    looper.undo()
    run(edit looper, length, _ => 0, at => loop_at(at, layers))
  }
}

fn measure_longest_round_trip(edit looper: Looper, layers: Int) {
  go_to_top(edit looper, round_trip: 0)
  round_trip = looper.settings.max_round_trip
  elapsed = measure(edit looper, round_trip)

  // The loop has moved on unheard for that long, and the output is now a round trip ahead of it.
  run(edit looper, length - elapsed, _ => 0, at => loop_at(elapsed + round_trip + at, layers))
}

fn add_a_layer_and_restart(edit looper: Looper, layers: Int) {
  round_trip = looper.settings.max_round_trip
  go_to_top(edit looper, round_trip)
  looper.press()
  overdub_a_pass(edit looper, layers)

  // Starting again ends the layer in the second half, and the whole loop follows from the top.
  run(edit looper, length * 3 / 4, _ => 0, at => loop_at(round_trip + at, layers + 1))
  looper.restart()
  run(edit looper, length, _ => 1, at => loop_at(at, layers + 1))
}

// A layer is begun at the moment of starting again, and notes come in for a round trip. If they
// were kept, they would be heard at the end of the pass.
fn leave_out_notes_on_their_way(edit looper: Looper, late_by: Size, layers: Int) {
  round_trip = looper.settings.max_round_trip
  looper.set_round_trip(round_trip)
  looper.restart()
  run(edit looper, late_by, _ => 1, at => loop_at(at, layers))
  looper.press(late_by)
  run(edit looper, round_trip - late_by, _ => 1, at => loop_at(late_by + at, layers))
  run(edit looper, length - round_trip, _ => 0, at => loop_at(round_trip + at, layers))
}

// Leaves the looper just playing, at position 0.
fn go_to_top(edit looper: Looper, round_trip: Size) {
  looper.set_round_trip(0)
  looper.restart()
  looper.set_round_trip(round_trip)
}

// Plays a whole layer from position 0. The output is a round trip ahead, so it has the new layer
// once it has passed the loop's end.
fn overdub_a_pass(edit looper: Looper, layers: Int) {
  round_trip = looper.round_trip
  run(edit looper, length, layer_at, at => {
    ahead = round_trip + at
    loop_at(ahead, if ahead < length { layers } else { layers + 1 })
  })
}

fn take_at(at: Int) -> Int { at % 9973 }

// Each layer adds 1 to the first half and 2 to the second.
fn layer_at(at: Int) -> Int { 1 + at / phrase }

// A sample of the loop, going round as often as needed.
fn loop_at(at: Int, layers: Int) -> Int { take_at(at % phrase) + layers * layer_at(at % length) }

// Processes `size` samples, and checks the output. Both functions count from the first of them.
fn run(edit looper: Looper, size: Size, played: fn(Int) -> Int, expected: fn(Int) -> Int) {
  var input = [F32(0); block_size], output = [F32(0); block_size]
  for start in 0..size by block_size {
    for i in 0..block_size { input[i] = F32(played(start + i)) }
    if looper.process(input, edit output) != :ok { panic("the take was cut short") }
    for i, sample in output {
      if sample != F32(expected(start + i)) { panic("sample {start + i} is {sample}") }
    }
  }
}

// Connects the output to the input by a cable whose delay is a whole number of blocks. Returns
// how many samples it processed.
fn measure(edit looper: Looper, delay: Size) -> Int {
  var input = [F32(0); block_size], output = [F32(0); block_size]
  var now = 0, click_time: Int? = none
  looper.measure_round_trip()
  while looper.is_measuring() {
    input[0] = if click_time == now - delay { 0.5 } else { 0.0 }
    _ = looper.process(input, edit output)
    if output[0] == 0.5 { click_time = now }
    now += block_size
  }

  if looper.round_trip != delay { panic("the round trip was measured as {looper.round_trip}") }
  now
}

// The count is the eighth field after the program's name.
fn page_faults() -> Int {
  stat = io.read_text("/proc/self/stat")
  (_, fields) = stat.cut_last(')')
  fields?.words().get(7)?.to_int() else panic("the status has a count of page faults")
}

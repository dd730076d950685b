// Fills twenty minutes of memory at 48 kHz several times over. It checks every sample that's
// played, and that the system didn't have to find memory along the way.

import io
import looper { Looper, Settings }

const sample_rate = 48_000
const block_size = 100
const phrase = 200 * sample_rate
const layers = 8

// The looper has over 50,000 pages. These few are for reading the count.
const allowed_faults = 50

fn main() {
  var looper = Looper(Settings.for_rate(sample_rate, memory_seconds: 20 * 60))
  faults_before = page_faults()

  looper.press()
  run(edit looper, phrase, take_at, _ => 0)
  looper.press()
  looper.double()

  // Each layer adds 1 to the first half and 2 to the second.
  for layer in 0..layers {
    looper.press()
    run(edit looper, 2 * phrase, at => 1 + at / phrase, at => loop_at(at, layer))
    looper.press()
  }

  // The memory is three times the loop, which leaves room to undo two layers.
  if looper.undo_steps() != 2 { panic("{looper.undo_steps()} undo steps were kept") }
  for layer in reverse layers - 2..layers {
    looper.undo()
    run(edit looper, 2 * phrase, _ => 0, at => loop_at(at, layer))
  }

  // The longest round trip is measured, and then one more layer is played with it.
  round_trip = looper.settings.max_round_trip
  measure(edit looper, round_trip)
  run(
    edit looper,
    2 * phrase - looper.position(),
    _ => 0,
    at => {
      loop_at((3 * round_trip + block_size + at) % (2 * phrase), layers - 2)
    },
  )

  looper.press()
  run(
    edit looper,
    2 * phrase,
    at => 1 + at / phrase,
    at => {
      ahead = at + round_trip
      loop_at(ahead % (2 * phrase), layers - 2 + ahead / (2 * phrase))
    },
  )

  // Starting again ends that layer in the second half, and the whole loop follows from the top.
  run(edit looper, 3 * phrase / 2, _ => 0, at => loop_at(at + round_trip, layers - 1))
  looper.restart()
  run(edit looper, 2 * phrase, _ => 1, at => loop_at(at, layers - 1))

  // A layer that's begun at once leaves out the half second that was on its way, even if it's late.
  for late_by in [0, looper.settings.max_late] {
    looper.restart()
    run(edit looper, late_by, _ => 1, at => loop_at(at, layers - 1))
    looper.press(late_by)
    run(edit looper, round_trip - late_by, _ => 1, at => loop_at(late_by + at, layers - 1))
    run(edit looper, 2 * phrase - round_trip, _ => 0, at => loop_at(round_trip + at, layers - 1))
  }

  faults = page_faults() - faults_before
  if faults > allowed_faults { panic("the session caused {faults} page faults") }
}

fn take_at(at: Int) -> Int { at % 9973 }

fn loop_at(at: Int, layers_heard: Int) -> Int {
  take_at(at % phrase) + layers_heard * (1 + at / phrase)
}

fn run(edit looper: Looper, size: Size, played: fn(Int) -> Int, expected: fn(Int) -> Int) {
  var input = [F32(0); block_size], output = [F32(0); block_size]
  for start in 0..size by block_size {
    for i in 0..block_size { input[i] = F32(played(start + i)) }
    if looper.process(input, edit output) != :ok { panic("the take was cut short") }
    for i, sample in output {
      if sample != F32(expected(start + i)) { panic("sample {start + i} is {sample}") }
    }
  }
}

// Connects the output to the input by a cable whose delay is a whole number of blocks.
fn measure(edit looper: Looper, delay: Size) {
  var input = [F32(0); block_size], output = [F32(0); block_size]
  var now = 0, click_time: Int? = none
  looper.measure_round_trip()
  while looper.is_measuring() {
    input[0] = if click_time == now - delay { 0.5 } else { 0.0 }
    _ = looper.process(input, edit output)
    if output[0] == 0.5 { click_time = now }
    now += block_size
  }

  if looper.round_trip != delay { panic("the round trip was measured as {looper.round_trip}") }
}

// The count is the eighth field after the program's name.
fn page_faults() -> Int {
  stat = io.read_text("/proc/self/stat")
  (_, fields) = stat.cut_last(')')
  fields?.words().get(7)?.to_int() else panic("the status has a count of page faults")
}

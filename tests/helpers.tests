// Most examples write samples as whole numbers, which are easy to read and add up exactly.
//
// A helper that takes `block` cuts its input into blocks of that size. Left out, it's one block.

import looper { Looper, Outcome, Settings }

// Has room for eight chunks of four samples.
pub const small = Settings { memory: 32, max_late: 10, snap_window: 0, chunk_size: 4 }

// Has room for 32 chunks of two samples. Its round trip is 0 unless an example sets or measures it.
pub const short_chunks = Settings {
  memory: 64,
  max_late: 4,
  snap_window: 0,
  chunk_size: 2,
  max_round_trip: 3,
}

pub const with_snap = Settings { ..short_chunks, snap_window: 2 }

// The first take of most examples.
pub const phrase: List<Int> = [1, 2, 3, 4, 5, 6]

// Returns what the player hears.
pub fn play(edit looper: Looper, input: [Int], block: Size? = none) -> List<Int> {
  whole_numbers(play_audio(edit looper, floats(input), block))
}

// Like `play`, for input that's all silence.
pub fn listen(edit looper: Looper, size: Size, block: Size? = none) -> List<Int> {
  play(edit looper, List.filled(size, 0), block)
}

// Like `play`, for samples that needn't be whole numbers.
pub fn play_audio(edit looper: Looper, input: [F32], block: Size? = none) -> List<F32> {
  (output, reports) = play_with_reports(edit looper, input, block)
  expect reports == []
  output
}

// Like `play_audio`, but also returns what the blocks reported other than `:ok`.
pub fn play_with_reports(
  edit looper: Looper,
  input: [F32],
  block: Size? = none,
) -> (List<F32>, List<Outcome>) {
  var output = List.filled(input.size, F32(-1)), reports = List<Outcome>(), start = 0
  loop {
    end = min(start + (block else input.size), input.size)
    outcome = looper.process(input[start..end], edit output[start..end])
    if outcome != :ok { reports.push(outcome) }
    if end == input.size { return (output, reports) }
    start = end
  }
}

// Returns a looper that has just recorded these notes as its first take.
pub fn looping(
  notes: [Int],
  settings: Settings = small,
  block: Size? = none,
  round_trip: Size? = none,
) -> Looper {
  var looper = Looper(settings)
  if round_trip is some(samples) { looper.set_round_trip(samples) }
  looper.press()
  expect play(edit looper, notes, block) == List.filled(notes.size, 0)
  looper.press()
  looper
}

// Records a layer from where the looper is.
pub fn add_layer(edit looper: Looper, input: [Int]) {
  looper.press()
  _ = play(edit looper, input)
  looper.press()
}

pub fn contents(looper: Looper) -> List<Int> { whole_numbers(audio_of(looper)) }

pub fn audio_of(looper: Looper) -> List<F32> {
  var output = List.filled(looper.length(), F32(-1))
  looper.copy_to(edit output)
  output
}

pub fn count_to(last: Size) -> List<Int> { List.filled_by(last, i => i + 1) }
pub fn floats(samples: [Int]) -> List<F32> { samples.map(sample => F32(sample)) }

pub fn whole_numbers(samples: [F32]) -> List<Int> {
  numbers = samples.map(sample => sample.to_int() else panic("a test's samples are finite"))
  expect floats(numbers) == samples
  numbers
}

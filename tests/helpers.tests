// Most examples write samples as whole numbers, which are easy to read and add up exactly.

import looper { Looper, Outcome, Settings }

// Has room for eight chunks of four samples.
pub const small = Settings { memory: 32, max_late: 10, snap_window: 0, chunk_size: 4 }

// Allows a round trip of three samples.
pub const with_round_trip = Settings {
  memory: 64,
  max_late: 4,
  snap_window: 0,
  chunk_size: 2,
  max_round_trip: 3,
}

// Processes one block, and returns what the player hears.
pub fn play(edit looper: Looper, input: [Int]) -> List<Int> {
  whole_numbers(play_audio(edit looper, floats(input)))
}

pub fn play_audio(edit looper: Looper, input: [F32]) -> List<F32> {
  var output = List.filled(input.size, F32(-1))
  expect looper.process(input, edit output) == :ok
  output
}

// Returns what the player hears, and what the blocks reported other than `:ok`.
pub fn play_in_blocks(edit looper: Looper, input: [F32], size: Size) -> (List<F32>, List<Outcome>) {
  var output = List.filled(input.size, F32(-1)), reports = List<Outcome>()
  for start in 0..input.size by size {
    end = min(start + size, input.size)
    outcome = looper.process(input[start..end], edit output[start..end])
    if outcome != :ok { reports.push(outcome) }
  }

  (output, reports)
}

// Returns what the player hears, from blocks that have nothing to report.
pub fn hear(edit looper: Looper, input: [Int], block: Size) -> List<Int> {
  (output, reports) = play_in_blocks(edit looper, floats(input), block)
  expect reports == []
  whole_numbers(output)
}

// Processes one block of silence.
pub fn listen(edit looper: Looper, size: Size) -> List<Int> {
  play(edit looper, List.filled(size, 0))
}

// Returns a looper that's playing the phrase, from its start.
pub fn looping(phrase: [Int], settings: Settings = small) -> Looper {
  var looper = Looper(settings)
  looper.press()
  _ = play(edit looper, phrase)
  looper.press()
  looper
}

// Sets the round trip, and then records the take.
pub fn ahead_by(round_trip: Size, notes: [Int], block: Size, settings: Settings) -> Looper {
  var looper = Looper(settings)
  looper.set_round_trip(round_trip)
  looper.press()
  expect hear(edit looper, notes, block) == List.filled(notes.size, 0)
  looper.press()
  looper
}

// Records a layer from where the looper is.
pub fn add_layer(edit looper: Looper, input: [Int]) {
  looper.press()
  _ = play(edit looper, input)
  looper.press()
}

pub fn contents(looper: Looper) -> List<Int> { whole_numbers(audio_of(looper)) }

pub fn audio_of(looper: Looper) -> List<F32> {
  var output = List.filled(looper.length(), F32(-1))
  looper.copy_to(edit output)
  output
}

pub fn count_to(last: Size) -> List<Int> { List.filled_by(last, i => i + 1) }
pub fn floats(samples: [Int]) -> List<F32> { samples.map(sample => F32(sample)) }

pub fn whole_numbers(samples: [F32]) -> List<Int> {
  numbers = samples.map(sample => sample.to_int() else panic("a test's samples are finite"))
  expect floats(numbers) == samples
  numbers
}

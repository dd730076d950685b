// Checks that none of the main calls goes through the whole loop. With chunks of one sample, this
// loop has a million links, and visiting them all would take milliseconds.
//
// every_path.stet tries many more states, and so can only afford a tenth of this length. The longer
// loop here shows up smaller amounts of work for each link.

import looper { Looper, Settings }
import ./stopwatch { Stopwatch }

const length = 1_000_000
const limit = 200us
const rounds = 7

fn main() {
  settings = Settings {
    memory: 2 * length,
    max_late: 64,
    snap_window: 64,
    chunk_size: 1,
    max_doublings: 1,
    max_round_trip: 64,
  }

  var looper = Looper(settings), watch = Stopwatch<Text>()
  for _ in 0..rounds { time_session(edit looper, edit watch) }
  for timing in watch.timings { Console.print("{timing.name}: {timing.best}") }
  if watch.first_over(limit) is some(slow) { panic("{watch.timings[slow].name} took too long") }
}

fn time_session(edit looper: Looper, edit watch: Stopwatch<Text>) {
  watch.begin_round()
  looper.press()
  play(edit looper, length + 64)
  watch.time("closing the take late", () => looper.press(late_by: 64))
  watch.time("beginning a layer late", () => looper.press(late_by: 10))
  play(edit looper, length)
  looper.press()

  // The memory is full, so the next block drops a step that holds a whole pass.
  looper.press()
  watch.time("dropping a step", () => play(edit looper, 64))
  if looper.undo_steps() != 1 { panic("the first layer's step wasn't dropped") }
  play(edit looper, length)
  watch.time("undoing a whole pass", () => looper.undo())
  watch.time("doubling", () => looper.double())
  watch.time("playing", () => play(edit looper, 64))
  looper.press()
  watch.time("overdubbing a doubled loop", () => play(edit looper, 64))
  looper.undo()
  play(edit looper, length / 2)
  looper.set_round_trip(64)
  watch.time("starting again", () => looper.restart())
  looper.set_round_trip(0)
  looper.press()
  watch.time("leaving out what was on its way", () => play(edit looper, 64))
  looper.undo()
  watch.time("undoing a doubling", () => looper.undo())
  watch.time("clearing", () => looper.clear())
}

fn play(edit looper: Looper, size: Size) {
  input = [F32(1); 64]
  var output = [F32(0); 64]
  for _ in 0..size by 64 { _ = looper.process(input, edit output) }
}

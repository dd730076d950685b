// Checks that no call goes through the whole loop. With chunks of one sample, this loop has a
// million links, and visiting them all would take milliseconds.

import looper { Looper, Settings }

const length = 1_000_000
const limit = 200us

// Each call is judged by its best round, since the machine may be busy.
const rounds = 7

fn main() {
  settings = Settings {
    memory: 2 * length,
    max_late: 64,
    snap_window: 64,
    chunk_size: 1,
    max_doublings: 1,
    max_round_trip: 64,
  }

  var looper = Looper(settings), best = Map<Text, Duration>()
  for _ in 0..rounds { time_session(edit looper, edit best) }
  for name, time in best {
    Console.print("{name}: {time}")
    if time > limit { panic("that call took too long") }
  }
}

fn time_session(edit looper: Looper, edit best: Map<Text, Duration>) {
  looper.press()
  play(edit looper, length + 64)
  time(edit best, "closing the take late", () => looper.press(late_by: 64))
  time(edit best, "beginning a layer late", () => looper.press(late_by: 10))
  play(edit looper, length)
  looper.press()

  // The memory is full, so the next block drops a step that holds a whole pass.
  looper.press()
  time(edit best, "dropping a step", () => play(edit looper, 64))
  if looper.undo_steps() != 1 { panic("the first layer's step wasn't dropped") }
  play(edit looper, length)
  time(edit best, "undoing a whole pass", () => looper.undo())
  time(edit best, "doubling", () => looper.double())
  time(edit best, "playing", () => play(edit looper, 64))
  looper.press()
  time(edit best, "overdubbing a doubled loop", () => play(edit looper, 64))
  looper.undo()
  play(edit looper, length / 2)
  looper.set_round_trip(64)
  time(edit best, "starting again", () => looper.restart())
  looper.set_round_trip(0)
  looper.press()
  time(edit best, "leaving out what was on its way", () => play(edit looper, 64))
  looper.undo()
  time(edit best, "undoing a doubling", () => looper.undo())
  time(edit best, "clearing", () => looper.clear())
}

fn play(edit looper: Looper, size: Size) {
  input = [F32(1); 64]
  var output = [F32(0); 64]
  for _ in 0..size by 64 { _ = looper.process(input, edit output) }
}

fn time<E>(edit best: Map<Text, Duration>, name: Str, call: fn() fails E) fails E {
  start = Clock.monotonic()
  call()
  taken = Clock.monotonic() - start
  best[name] = min(taken, best.get(name) else taken)
}

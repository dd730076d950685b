// Times each kind of call on a short loop and a long one. The times shouldn't differ by much.

import looper { Looper, Settings }

const sample_rate = 48_000
const block_size = 64
const rounds = 200

fn main() {
  for seconds in [2, 600] { time_calls(seconds) }
}

fn time_calls(seconds: Size) {
  Console.print("A loop of {seconds} s, with memory for {3 * seconds} s, in blocks of {block_size}")
  var looper = Looper(Settings.for_rate(sample_rate, memory_seconds: 3 * seconds))
  blocks = seconds * sample_rate / block_size

  looper.press()
  report("first take", time_blocks(edit looper, blocks))
  looper.press()
  report("playing", time_blocks(edit looper, blocks))

  // From the third of these on, each has to drop an undo step.
  var overdubbing = List<Int>()
  for _ in 0..4 {
    looper.press()
    overdubbing.append(time_blocks(edit looper, blocks))
    looper.press()
  }

  report("overdubbing", overdubbing)
  report("undo of a whole pass", [microseconds(() => looper.undo())])

  var presses = List<Int>(), doublings = List<Int>()
  for _ in 0..rounds {
    _ = time_blocks(edit looper, sample_rate / block_size)
    presses.push(microseconds(() => looper.press(looper.settings.max_late)))
    looper.undo()
    doublings.push(microseconds(() => looper.double()))
    looper.undo()
  }

  report("press, 250 ms late", presses)
  report("double", doublings)

  looper.measure_round_trip()
  report("measuring", time_blocks(edit looper, sample_rate / block_size + 1))
  looper.set_round_trip(looper.settings.max_round_trip)
  report("playing, 500 ms ahead", time_blocks(edit looper, blocks))
  looper.press()
  report("overdubbing, as far", time_blocks(edit looper, blocks))
  report("restart, as far", List.filled_by(rounds, _ => microseconds(() => looper.restart())))
}

fn time_blocks(edit looper: Looper, count: Size) -> List<Int> {
  input = [F32(0.25); block_size]
  var output = [F32(0); block_size], times = List.filled(count, -1)
  for edit time in times {
    time = microseconds(() => { _ = looper.process(input, edit output) })
  }

  times
}

fn microseconds<E>(call: fn() fails E) -> Int fails E {
  start = Clock.monotonic()
  call()
  (Clock.monotonic() - start).micros()
}

fn report(name: Str, times: [Int]) {
  sorted = times.sorted()
  mean = F64(times.sum()) / F64(times.size)
  rare = sorted[sorted.size * 999 / 1000]
  Console.print("  {name.pad_end(22)}mean {mean.to_fixed(2)} us, 99.9% within {rare} us")
}

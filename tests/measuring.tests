// Measuring the round trip. With these settings, the click is the fourth of seven samples.

import looper { Looper, Outcome, Settings }
import ./helpers {
  contents, floats, listen, looping, phrase, play, play_with_reports, short_chunks, with_snap,
}

test "the loop moves on unheard, and sounds again with the round trip that was found" {
  block = each(1..=4)
  var looper = looping(phrase, short_chunks)
  looper.measure_round_trip()
  expect play_with_reports(edit looper, [9.0, 9.0, 9.0, 0.0], block) == ([0.0, 0.0, 0.0, 0.5], [])
  expect looper.is_measuring() and looper.mode == :playing
  expect looper.press() fails :measuring

  (output, reports) = play_with_reports(edit looper, [0.125, -0.25, 0.25, 7.0], block)
  expect output == [0.0, 0.0, 0.0, 4.0] and reports == [:echo_found]
  expect looper.round_trip == 2 and looper.position() == 2 and not looper.is_measuring()
  looper.press(late_by: 4)
  expect contents(looper) == [1, 9, 3, 4, 5, 6]
}

test "a measurement goes on after clearing, and with no echo the round trip stays" {
  block = each(1..=6)
  var looper = looping(phrase, short_chunks)
  looper.set_round_trip(1)
  looper.measure_round_trip()
  expect play_with_reports(edit looper, [0.0, 0.0], block) == ([0.0, 0.0], [])
  looper.clear()
  (output, reports) = play_with_reports(edit looper, [0.0, 0.0, 0.005, 0.0, 0.0, 0.0], block)
  expect output == [0.0, 0.5, 0.0, 0.0, 0.0, 0.0] and reports == [:no_echo]
  expect looper.mode == :empty and looper.round_trip == 1
}

// Returns the round trip that's found when this is the input from the click on.
fn echo_in(window: [F32]) -> Int? {
  var looper = Looper(Settings { ..short_chunks, max_round_trip: window.size - 1 })
  looper.measure_round_trip()
  input = List.filled(window.size - 1, F32(99)) + window.list()
  (_, reports) = play_with_reports(edit looper, input)
  if reports == [:no_echo] { return none }
  expect reports == [:echo_found]
  looper.round_trip
}

test "the echo is the earliest of the loudest samples, of either sign" {
  expect echo_in([0.5, 0.0, 0.0, 0.0]) == 0
  expect echo_in([0.1, 0.2, 0.3, -0.4]) == 3
  expect echo_in([0.1, -0.3, 0.3, -0.3]) == 1
  expect echo_in([1.0, -F32.infinity(), F32.infinity()]) == 1
  expect echo_in([0.5]) == 0
}

test "NaN counts as silence" {
  expect echo_in([F32.nan(), 0.1, F32.nan(), 0.05]) == 1
  expect echo_in([F32.nan(), F32.nan()]) is none
}

test "an echo of 1/128 is just loud enough" {
  faintest = each(F32(0.0078125), F32(-0.0078125))
  expect echo_in([0.0, faintest]) == 1
  expect echo_in([0.0, F32.from_bits(faintest.bits() - 1)]) is none
}

test "only the block that has the last sample reports the end" {
  var looper = Looper(short_chunks), output = List<F32>()
  looper.measure_round_trip()
  _ = listen(edit looper, 3)
  expect play_with_reports(edit looper, [0.0, 0.0, 0.0]).1 == []
  expect looper.process([], edit output) == :ok and looper.is_measuring()
  expect play_with_reports(edit looper, [0.0]).1 == [:no_echo]
  expect looper.process([], edit output) == :ok and not looper.is_measuring()
}

test "a measurement is refused while anything is being recorded" {
  var looper = Looper(Settings { ..short_chunks, snap_window: 1 })
  looper.press()
  expect looper.measure_round_trip() fails :still_recording
  _ = play(edit looper, phrase)
  looper.press()
  looper.press()
  expect looper.measure_round_trip() fails :still_recording
  _ = listen(edit looper, 5)
  looper.press()
  expect looper.mode == :finishing
  expect looper.measure_round_trip() fails :still_recording
  _ = listen(edit looper, 1)
  looper.measure_round_trip()
}

test "a measurement is the reason for a refusal, before any other" {
  var looper = Looper(short_chunks)
  looper.measure_round_trip()
  expect looper.press(late_by: 5) fails :measuring
  expect looper.double() fails :measuring
  expect looper.undo() fails :measuring
  expect looper.set_round_trip(4) fails :measuring
  expect looper.measure_round_trip() fails :measuring
}

test "a late take has silence for the measurement, and the input from either side of it" {
  var looper = Looper(Settings { ..short_chunks, max_late: 9 })
  _ = play(edit looper, [8, 1])
  looper.measure_round_trip()
  _ = play_with_reports(edit looper, floats([9, 9, 9, 9, 9, 9, 9, 2]), each(1..=8))
  looper.press(late_by: 9)
  looper.press()
  expect contents(looper) == [1, 0, 0, 0, 0, 0, 0, 0, 2]
}

test "a snap finds silence where the measurement was" {
  var looper = looping(phrase, with_snap)
  looper.measure_round_trip()
  _ = play_with_reports(edit looper, floats([9, 9, 9, 9, 9, 9, 9, 20]), each(1..=8))
  looper.press()
  expect contents(looper) == [1, 22, 3, 4, 5, 6]
}

test "a take that was cut short can still be closed by a press that's late past a measurement" {
  var looper = Looper(Settings { ..short_chunks, memory: 6, max_late: 6, max_round_trip: 1 })
  looper.press()
  expect play_with_reports(edit looper, floats(phrase + [7])).1 == [:take_cut_short]
  looper.measure_round_trip()
  _ = play_with_reports(edit looper, floats([9, 9, 9]))
  looper.press(late_by: 5)
  expect looper.mode == :playing and contents(looper) == [1, 2, 3, 4, 5]
}

test "a cable's delay is found, though the loop is louder than the click" {
  delay = each(1..=3)
  block = each(1..=delay)
  var looper = looping(phrase, short_chunks), reports = List<Outcome>()
  var cable = floats(listen(edit looper, delay))
  looper.measure_round_trip()
  while looper.is_measuring() {
    (output, more) = play_with_reports(edit looper, cable[..block], block)
    cable = cable[block..].list() + output
    reports.extend(more)
  }

  expect reports == [:echo_found] and looper.round_trip == delay and contents(looper) == phrase
}

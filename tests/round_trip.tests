// The output runs ahead by the round trip.

import looper { Looper, Settings }
import ./helpers {
  contents, count_to, floats, listen, looping, phrase, play, play_with_reports, short_chunks,
  whole_numbers,
}

test "a layer that answers what was heard lands on it" {
  block = each(1..=6)
  var looper = looping(phrase, short_chunks, block, round_trip: 2)
  expect play(edit looper, [0, 0], block) == [3, 4]
  looper.press()
  expect play(edit looper, [30, 40, 50, 60, 10, 20], block) == [5, 6, 1, 2, 33, 44]
  looper.press()
  expect contents(looper) == [11, 22, 33, 44, 55, 66] and looper.position() == 2
  looper.undo()
  expect play(edit looper, [0, 0], block) == [5, 6]
}

test "a round trip that's longer than the loop goes round it" {
  block = each(1..=4)
  var looper = looping([1, 2], short_chunks, block, round_trip: 3)
  looper.press()
  expect play(edit looper, [10, 20, 30, 40], block) == [2, 11, 22, 41]
  expect contents(looper) == [41, 62]
}

test "a take that's closed late goes by the input" {
  block = each(1..=7)
  var looper = Looper(short_chunks)
  looper.set_round_trip(2)
  looper.press()
  _ = play(edit looper, count_to(7), block)
  looper.press(late_by: 1)
  expect contents(looper) == phrase and looper.position() == 1
  expect play(edit looper, [0, 0, 0, 0], block) == [4, 5, 6, 1]
}

test "a take that's cut short skips its opening" {
  var looper = Looper(Settings { ..short_chunks, memory: 6 })
  looper.set_round_trip(2)
  looper.press()
  (output, reports) = play_with_reports(edit looper, floats(count_to(8)), each(1..=8))
  expect whole_numbers(output) == [0, 0, 0, 0, 0, 0, 3, 4] and reports == [:take_cut_short]
}

test "snapping and running on go by the position" {
  block = each(1..=3)
  var looper = looping(phrase, Settings { ..short_chunks, snap_window: 1 }, block, round_trip: 3)
  expect play(edit looper, [10, 20], block) == [4, 5]
  looper.press(late_by: 1)
  expect contents(looper) == [11, 22, 3, 4, 5, 6]
  expect play(edit looper, [0, 0, 0], block) == [6, 11, 22]
  looper.press()
  expect looper.mode == :finishing
  expect play(edit looper, [60, 70], block) == [3, 4]
  expect contents(looper) == [11, 22, 3, 4, 5, 66] and looper.mode == :playing
}

test "the output stays ahead through a doubling and its undo" {
  block = each(1..=9)
  var looper = looping(phrase, short_chunks, block, round_trip: 2)
  looper.double()
  looper.press()
  expect play(edit looper, [10, 10], block) == [3, 4]
  looper.press()
  expect listen(edit looper, 9, block) == [5, 6, 1, 2, 3, 4, 5, 6, 11]
  looper.undo()
  expect play(edit looper, [0], block) == [2]
  looper.undo()
  expect play(edit looper, [0, 0], block) == [3, 4]
}

test "the round trip can be set during a layer, and outlasts the loop" {
  block = each(1..=2)
  var looper = looping(phrase, short_chunks)
  expect looper.round_trip == 0
  looper.press()
  expect play(edit looper, [10, 10], block) == [1, 2]
  looper.set_round_trip(3)
  expect play(edit looper, [20, 20], block) == [6, 11]
  expect contents(looper) == [11, 12, 23, 24, 5, 6] and looper.undo_steps() == 1
  expect looper.set_round_trip(4) fails :round_trip_too_long
  expect looper.measure_round_trip() fails :still_recording
  looper.clear()
  expect looper.round_trip == 3
}

// The player answers each sample with its own number, which is its last digit in every layer.
test "through a slow sound card, every layer lands on what was heard" {
  (length, round_trip) = (each(1, 2, 5, 9), each(1..=11))
  block = each(1..=round_trip)
  settings = Settings { ..short_chunks, max_round_trip: 11 }
  var looper = looping(count_to(length), settings, block, round_trip)
  var on_the_way = listen(edit looper, round_trip, block)
  for layer in 1..=4 {
    looper.press()
    for done in 0..length by block {
      size = min(block, length - done)
      answer = on_the_way[..size].map(sample => 10 * (sample % 10))
      on_the_way = on_the_way[size..].list() + play(edit looper, answer, block)
    }

    looper.press()
    expect contents(looper) == count_to(length).map(note => note + 10 * layer * note)
  }
}

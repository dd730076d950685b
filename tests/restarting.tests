// Starting again from the top.

import looper { Looper, Settings }
import ./helpers {
  contents, count_to, floats, listen, looping, phrase, play, play_with_reports, short_chunks,
  with_snap,
}

test "the loop starts again as often as the student likes, with no undo step" {
  block = each(1..=8)
  var looper = looping(phrase, short_chunks, block)
  expect listen(edit looper, 4, block) == [1, 2, 3, 4]
  looper.restart()
  expect looper.position() == 0
  expect listen(edit looper, 8, block) == [1, 2, 3, 4, 5, 6, 1, 2]
  looper.restart()
  looper.restart()
  expect listen(edit looper, 3, block) == [1, 2, 3] and looper.undo_steps() == 0
}

test "starting again skips none of the opening, and a layer lands on what was heard" {
  block = each(1..=6)
  var looper = looping(phrase, short_chunks, block, round_trip: 2)
  expect listen(edit looper, 3, block) == [3, 4, 5]
  looper.restart()
  expect looper.position() == 4
  expect listen(edit looper, 2, block) == [1, 2]
  looper.press()
  expect play(edit looper, [10, 20, 30], block) == [3, 4, 5]
  expect contents(looper) == [11, 22, 33, 4, 5, 6]
}

test "starting again goes round a loop that's shorter than the round trip" {
  block = each(1..=3)
  var looper = looping([1, 2], short_chunks, block, round_trip: 3)
  looper.restart()
  expect looper.position() == 1 and listen(edit looper, 3, block) == [1, 2, 1]
}

test "starting again ends a layer, which can still be undone" {
  block = each(1..=6)
  var looper = looping(phrase, short_chunks, block)
  looper.press()
  expect play(edit looper, [10, 10, 10], block) == [1, 2, 3]
  looper.restart()
  expect looper.mode == :playing and looper.undo_steps() == 1
  expect play(edit looper, [50, 50], block) == [11, 12]
  expect contents(looper) == [11, 12, 13, 4, 5, 6]
  looper.undo()
  expect listen(edit looper, 3, block) == [3, 4, 5]
}

test "the top of a doubled loop is the start of its first half" {
  block = each(1..=8)
  var looper = looping(phrase, short_chunks, block)
  looper.double()
  looper.press()
  expect play(edit looper, [10], block) == [1]
  looper.press()
  expect listen(edit looper, 7, block) == [2, 3, 4, 5, 6, 1, 2]
  looper.restart()
  expect listen(edit looper, 8, block) == [11, 2, 3, 4, 5, 6, 1, 2]
  looper.undo()
  looper.undo()
  looper.restart()
  expect listen(edit looper, 2, block) == [1, 2]
}

test "starting again ends a layer that's running on, and the next one snaps to the top" {
  block = each(1..=6)
  var looper = looping(phrase, with_snap, block)
  expect listen(edit looper, 3, block) == [1, 2, 3]
  looper.press()
  expect play(edit looper, [10], block) == [4]
  looper.press()
  expect looper.mode == :finishing
  looper.restart()
  expect looper.mode == :playing
  expect play(edit looper, [20], block) == [1]
  looper.press()
  expect contents(looper) == [21, 2, 3, 14, 5, 6] and looper.undo_steps() == 2
}

test "starting again is refused with no loop, and during a measurement" {
  block = each(1..=3)
  var looper = Looper(short_chunks)
  expect looper.restart() fails :no_loop
  looper.press()
  _ = play(edit looper, [1, 2, 3], block)
  expect looper.restart() fails :no_loop
  _ = play(edit looper, [4, 5, 6], block)
  looper.press()
  expect contents(looper) == phrase
  looper.measure_round_trip()
  expect looper.restart() fails :measuring
  looper.clear()
  expect looper.restart() fails :measuring
}

test "the whole loop follows from its first sample, whatever the round trip" {
  (length, round_trip, block) =
    (each(1, 2, 5), each(0, 1, 2, 4, 5, 10, 11, 1 << 56), each(1, 3, 10))
  settings = Settings { ..short_chunks, max_round_trip: round_trip }
  var looper = looping(count_to(length), settings, block, round_trip)
  looper.double()
  looper.press()
  _ = play(edit looper, List.filled(length + 1, 10), block)
  before = contents(looper)
  looper.restart()
  expect listen(edit looper, 2 * length, block) == before and looper.undo_steps() == 2
}

test "a late press doesn't put notes from before starting again at the new place" {
  block = each(1..=3)
  var looper = looping(phrase, short_chunks, block)
  _ = play(edit looper, [90, 90, 90], block)
  looper.restart()
  _ = play(edit looper, [10], block)
  looper.press(late_by: each(1..=4))
  expect contents(looper) == [11, 2, 3, 4, 5, 6] and looper.position() == 1
}

test "a press doesn't snap back to a start that was jumped over" {
  block = each(1..=2)
  var looper = looping([1, 2, 3, 4], with_snap, block, round_trip: 3)
  _ = play(edit looper, [90, 90], block)
  looper.restart()
  looper.press()
  expect contents(looper) == [1, 2, 3, 4] and looper.position() == 1
}

test "an undo doesn't let a late press reach past starting again" {
  block = each(1..=3)
  var looper = looping(phrase, short_chunks, block)
  looper.press()
  _ = play(edit looper, [90, 90, 90], block)
  looper.press()
  looper.restart()
  _ = play(edit looper, [10], block)
  looper.undo()
  looper.press(late_by: 4)
  expect contents(looper) == [11, 2, 3, 4, 5, 6]
}

test "once the loop is cleared, a late take has the input from before starting again" {
  var looper = looping(phrase, short_chunks)
  _ = play(edit looper, [10, 20, 30])
  looper.restart()
  looper.clear()
  looper.press(late_by: 3)
  looper.press(late_by: 1)
  looper.press(late_by: 1)
  expect contents(looper) == [40, 20]
}

test "a late press still closes a take that was cut short, and the loop plays on from the top" {
  (round_trip, heard, block) = (each(0..=3), each(0..=2), each(1..=7))
  var looper = Looper(Settings { ..short_chunks, memory: 6 })
  looper.set_round_trip(round_trip)
  looper.press()
  (_, reports) = play_with_reports(edit looper, floats(count_to(7)), block)
  expect reports == [:take_cut_short]
  looper.restart()
  expect listen(edit looper, heard, block) == count_to(heard)
  looper.press(late_by: 2 + heard)
  expect looper.mode == :playing and contents(looper) == count_to(5)
  expect listen(edit looper, 6 - heard, block) == [1, 2, 3, 4, 5, 1][heard..]
}

test "notes that are on their way at starting again aren't in a layer, on time or late" {
  (late_by, block) = (each(0..=4), each(1..=4))
  notes = [10, 20, 30, 40]
  var looper = looping(phrase, short_chunks, block, round_trip: 2)
  expect listen(edit looper, 2, block) == [3, 4]
  looper.restart()
  early = play(edit looper, notes[..late_by], block)
  looper.press(late_by)
  expect early + play(edit looper, notes[late_by..], block) == [1, 2, 3, 4]
  expect contents(looper) == [31, 42, 3, 4, 5, 6] and looper.used_chunks() == 4
}

test "notes are on their way for the round trip at the moment of starting again" {
  (later, block) = (each(0..=3), each(1..=3))
  var looper = looping(phrase, short_chunks, block, round_trip: 2)
  looper.restart()
  looper.set_round_trip(later)
  looper.press()
  _ = play(edit looper, [10, 20, 30], block)
  expect contents(looper) == [31, 2, 3, 4, 5, 6]
}

test "starting again once more counts that round trip afresh" {
  (second, block) = (each(0..=3), each(1..=4))
  var looper = looping(phrase, short_chunks, block, round_trip: 3)
  looper.restart()
  _ = play(edit looper, [90], block)
  looper.set_round_trip(second)
  looper.restart()
  looper.press()
  _ = play(edit looper, List.filled(second, 90) + [10], block)
  expect contents(looper) == [11, 2, 3, 4, 5, 6]
}

test "clearing ends that round trip, though what came in before it stays silent" {
  (late_by, block) = (each(0, 1), each(1..=2))
  var looper = looping(phrase, short_chunks, block, round_trip: 2)
  looper.restart()
  _ = play(edit looper, [10], block)
  looper.clear()
  looper.press(late_by)
  _ = play(edit looper, [7, 8], block)
  looper.press()
  expect contents(looper) == List.filled(late_by, 0) + [7, 8]
}

test "notes that are on their way stay out of a layer that runs on, with the round trip now 0" {
  block = each(1..=3)
  var looper = looping(phrase, with_snap, block, round_trip: 3)
  looper.restart()
  looper.set_round_trip(0)
  looper.press()
  expect play(edit looper, [90]) == [4]
  looper.press()
  expect looper.mode == :finishing
  expect play(edit looper, [90, 90, 10], block) == [5, 6, 1]
  expect looper.mode == :playing and looper.undo_steps() == 1
  expect looper.used_chunks() == 3 and contents(looper) == phrase
}

test "a doubling straight after starting again chooses its half by the position" {
  (snap_window, block) = (each(0, 2), each(1..=2))
  var looper = looping(phrase, Settings { ..short_chunks, snap_window }, block, round_trip: 2)
  looper.restart()
  looper.double()
  expect listen(edit looper, 2, block) == [1, 2]
  looper.press()
  _ = play(edit looper, [10, 20], block)
  if snap_window == 0 {
    expect contents(looper) == [1, 2, 3, 4, 5, 6, 11, 22, 3, 4, 5, 6]
  } else {
    expect contents(looper) == [11, 22, 3, 4, 5, 6, 1, 2, 3, 4, 5, 6]
  }
}

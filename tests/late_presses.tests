import looper { Looper, Mode }
import ./helpers { add_layer, contents, count_to, floats, listen, looping, play, small }

test "late presses around the first take give the phrase that was meant, and keep its time" {
  late_start = each(0, 1, 6)
  late_end = each(0, 1, 4, 10)
  phrase = count_to(6)
  var looper = Looper(small)
  _ = play(edit looper, [90, 91] + phrase[..late_start].list())
  looper.press(late_start)
  _ = play(edit looper, phrase[late_start..].list() + List.filled(late_end, 99))
  looper.press(late_end)
  expect contents(looper) == phrase and looper.used_chunks() == 2
  expect listen(edit looper, 12) == phrase.repeat(4)[late_end..][..12]
}

test "a late press closes the first take even if the memory has filled since the foot came down" {
  var looper = Looper(small), output = [F32(0); 5]
  looper.press()
  _ = play(edit looper, count_to(30))
  expect looper.process(floats([99, 99, 99, 99, 99]), edit output) == :take_cut_short
  looper.press(late_by: 5)
  expect looper.mode == :playing and contents(looper) == count_to(30)
  expect play(edit looper, [99, 99]) == [6, 7] and contents(looper) == count_to(30)
}

test "after a take is cut short, a press begins a layer unless its foot came down by then" {
  (late_by, mode) = each((2, Mode.overdubbing), (3, Mode.playing))
  var looper = Looper(small), output = [F32(0); 35]
  looper.press()
  expect looper.process(floats(count_to(35)), edit output) == :take_cut_short
  looper.press(late_by)
  expect looper.mode == mode and looper.length() == 32 and looper.position() == 3

  // Only the first press can close the take.
  looper.press(late_by: 5)
  expect looper.mode != mode and looper.length() == 32
}

test "a press from before any input reaches back into silence" {
  var looper = Looper(small)
  _ = play(edit looper, [1])
  looper.press(late_by: 3)
  looper.press()
  expect contents(looper) == [0, 0, 1]
}

test "a late layer has the notes from before the press, across the loop's end" {
  var looper = looping(count_to(6))
  _ = play(edit looper, [0, 0, 0, 90, 10, 20, 30])
  looper.press(late_by: 3)
  _ = play(edit looper, [40])
  expect contents(looper) == [31, 42, 3, 4, 15, 26]
  looper.undo()
  expect contents(looper) == count_to(6) and looper.position() == 2
}

test "two presses at once go from the first take straight into a layer" {
  var looper = Looper(small)
  looper.press()
  _ = play(edit looper, [1, 2, 3, 10, 20])
  looper.press(late_by: 2)
  looper.press(late_by: 2)
  expect contents(looper) == [11, 22, 3]
}

test "a late press doesn't add notes that are already in the loop" {
  var looper = looping(List.filled(6, 1))
  add_layer(edit looper, [10, 10])
  _ = play(edit looper, [20])
  looper.press(late_by: 8)
  expect contents(looper) == [11, 11, 21, 1, 1, 1]
}

test "a late press can reach notes whose layer was undone" {
  var looper = looping(List.filled(6, 1))
  add_layer(edit looper, [10, 20, 30])
  looper.undo()
  looper.press(late_by: 2)
  expect contents(looper) == [1, 21, 31, 1, 1, 1]
}

test "a press is refused if it's past the history, or before the take began" {
  var looper = Looper(small)
  expect looper.press(late_by: 11) fails :too_late
  looper.press()
  _ = play(edit looper, [1, 2])
  expect looper.press(late_by: 2) fails :take_is_empty
  expect looper.mode == :recording and looper.length() == 2
}

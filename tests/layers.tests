import looper { Settings }
import ./helpers { add_layer, contents, count_to, listen, looping, play, small }

test "a layer is heard from the next time around" {
  var looper = looping([1, 2, 3])
  looper.press()
  expect play(edit looper, [10, 20, 30, 100, 0, 0, 0]) == [1, 2, 3, 11, 22, 33, 111]
}

test "a layer copies only the chunks that it adds sound to, and each just once" {
  var looper = looping(count_to(16))
  add_layer(edit looper, [0, 0, 0, 0, 0, 5, 5, 0, 0, 0, 0, 0, 0, 0, 0, 0].repeat(3))
  expect looper.used_chunks() == 5
}

test "undo restores the loop and plays on, wherever the layer began and ended" {
  phrase = count_to(each(1, 4, 7, 13))
  start = each(0..13)
  size = each(0, 1, 4, 9, 13, 30)
  var looper = looping(phrase)
  _ = listen(edit looper, start)
  add_layer(edit looper, List.filled(size, 100))
  looper.undo()
  expect listen(edit looper, 26) == phrase.repeat(99)[start + size..][..26]
  expect looper.used_chunks() == phrase.size.ceil_div(4)
}

test "undo is exact where subtracting the layer wouldn't be" {
  var looper = looping([1, 2]), output = [F32(0); 2]
  looper.press()
  _ = looper.process([F32(1e30), F32.nan()], edit output)
  looper.undo()
  expect looper.mode == :playing and contents(looper) == [1, 2]
}

test "layers are undone newest first, down to the first take" {
  var looper = looping([1, 2, 3])
  add_layer(edit looper, [10, 10])
  add_layer(edit looper, [100, 100])
  expect contents(looper) == [111, 12, 103]
  looper.undo()
  expect contents(looper) == [11, 12, 3]
  looper.undo()
  expect looper.undo() fails :nothing_to_undo
  expect contents(looper) == [1, 2, 3]
}

test "when memory runs short, the oldest steps go and every layer is still heard" {
  var looper = looping(List.filled(12, 1))
  for note in [10, 100, 1000] { add_layer(edit looper, List.filled(12, note)) }
  expect contents(looper) == List.filled(12, 1111) and looper.undo_steps() == 2
  looper.undo()
  looper.undo()
  expect contents(looper) == List.filled(12, 11)
}

test "a loop that fills the memory can still take a layer, at the cost of undoing it" {
  var looper = looping(List.filled(32, 1))
  looper.press()
  _ = play(edit looper, List.filled(64, 10))
  expect looper.undo() fails :nothing_to_undo
  expect looper.mode == :overdubbing and contents(looper) == List.filled(32, 21)
}

test "running out of links drops the oldest steps too" {
  var looper = looping(count_to(32))
  for _ in 0..5 { add_layer(edit looper, List.filled(32, 0)) }
  expect looper.undo_steps() == 3 and contents(looper) == count_to(32)
}

test "a step past the limit pushes out the oldest" {
  var looper = looping([1], Settings { ..small, max_undo_steps: 2 })
  for note in [10, 100, 1000] { add_layer(edit looper, [note]) }
  looper.undo()
  looper.undo()
  expect looper.undo() fails :nothing_to_undo
  expect contents(looper) == [11]
}

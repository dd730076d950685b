import looper { Looper, Settings }
import ./helpers { add_layer, contents, count_to, listen, looping, play, small, with_snap }

test "doubling repeats the loop without copying a chunk or missing a sample" {
  var looper = looping(count_to(5))
  _ = listen(edit looper, 2)
  looper.double()
  looper.double()
  expect contents(looper) == count_to(5).repeat(4) and looper.used_chunks() == 2
  expect listen(edit looper, 5) == [3, 4, 5, 1, 2]
}

test "a layer on one half leaves the other as it was" {
  var looper = looping([1, 2, 3])
  looper.double()
  add_layer(edit looper, [10])
  looper.double()
  add_layer(edit looper, [0, 0, 0, 0, 0, 0, 100])
  expect contents(looper) == [11, 2, 3, 1, 2, 3, 11, 102, 3, 1, 2, 3]
  expect looper.used_chunks() == 3
}

test "undoing a doubling from the second half keeps the place in the phrase" {
  var looper = looping(count_to(5))
  looper.double()
  _ = listen(edit looper, 7)
  looper.undo()
  expect looper.length() == 5 and listen(edit looper, 4) == [3, 4, 5, 1]
}

test "a layer goes on through a doubling, as a step of its own" {
  var looper = looping([1, 2, 3])
  looper.press()
  _ = play(edit looper, [10])
  looper.double()
  _ = play(edit looper, [20])
  expect contents(looper) == [11, 22, 3, 11, 2, 3]
  looper.undo()
  expect contents(looper) == [11, 2, 3, 11, 2, 3]
}

test "a chunk that the other half still plays outlives the step that replaced it" {
  var looper = looping(count_to(4))
  looper.double()
  for _ in 0..20 { add_layer(edit looper, [10, 10, 10, 10, 0, 0, 0, 0]) }
  expect contents(looper) == [201, 202, 203, 204, 1, 2, 3, 4]
}

test "a loop that's doubled to fill the memory can be overdubbed all through" {
  var looper = looping(List.filled(8, 1))
  looper.double()
  looper.double()
  for _ in 0..2 { add_layer(edit looper, count_to(32)) }
  expect contents(looper) == count_to(32).map(note => 2 * note + 1)
}

test "a doubling is refused without a loop, without room, or past the limit" {
  var empty = Looper(small), long = looping(count_to(17))
  expect empty.double() fails :no_loop
  empty.press()
  expect empty.double() fails :no_loop
  expect long.double() fails :too_long

  var limited = looping([1], Settings { ..small, max_doublings: 1 })
  limited.double()
  expect limited.double() fails :too_many_doublings
  expect limited.length() == 2 and limited.undo_steps() == 1
}

test "a limit on doublings that's past what the memory could hold is no limit" {
  settings = Settings { ..Settings.for_rate(48_000, memory_seconds: 60), max_doublings: 30 }
  var looper = looping([1], settings)
  for _ in 0..11 { looper.double() }
  expect looper.double() fails :too_long
  add_layer(edit looper, count_to(2048))
  expect contents(looper).sum() == 2048 + count_to(2048).sum()
}

test "a doubling needs whole chunks for each repeat, even if it would fit to the sample" {
  var tight = looping(count_to(5), Settings { ..with_snap, memory: 10 })
  expect tight.double() fails :too_long
  expect tight.undo_steps() == 0

  var roomy = looping(count_to(5), Settings { ..with_snap, memory: 11 })
  roomy.double()
  expect roomy.length() == 10 and roomy.used_chunks() == 3
}

import looper { Looper }
import ./helpers { contents, count_to, floats, listen, looping, play, small, whole_numbers }

test "the output is silent until the first take is closed" {
  var looper = Looper(small)
  expect play(edit looper, [1, 2]) == [0, 0]
  looper.press()
  expect play(edit looper, [3, 4, 5]) == [0, 0, 0]
  looper.press()
  expect play(edit looper, [9, 9, 9, 9]) == [3, 4, 5, 3]
  expect looper.position() == 1
}

test "a phrase of any length repeats exactly, in blocks of any size" {
  phrase = count_to(each(1, 3, 4, 5, 31, 32))
  block = each(1, 4, 7, 100)
  var looper = looping(phrase), heard = List<Int>()
  while heard.size < 100 { heard.append(listen(edit looper, block)) }
  expect heard[..100] == phrase.repeat(100)[..100]
  expect contents(looper) == phrase
}

test "a take with no samples can't be closed" {
  var looper = Looper(small)
  looper.press()
  expect looper.press() fails :take_is_empty
  expect looper.mode == :recording
}

test "a take that outgrows the memory becomes the loop, and says so" {
  var looper = Looper(small), output = List.filled(35, F32(-1))
  looper.press()
  expect looper.process(floats(count_to(35)), edit output) == :take_cut_short
  expect whole_numbers(output) == List.filled(32, 0) + [1, 2, 3]
  expect looper.mode == :playing and contents(looper) == count_to(32)
}

test "clearing gives all the memory back" {
  var looper = looping(count_to(30))
  looper.clear()
  expect looper.mode == :empty and looper.used_chunks() == 0 and contents(looper) == []
  looper.press()
  _ = play(edit looper, count_to(32).reversed())
  looper.press()
  expect contents(looper) == count_to(32).reversed()
}

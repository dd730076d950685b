import looper { Looper, Settings }
import ./helpers { contents, listen, looping, phrase, play, short_chunks, small, with_snap }

// Returns a silent loop of ten samples, whose presses snap from up to two samples away.
fn snapping() -> Looper {
  looping(List.filled(10, 0), Settings { ..small, snap_window: 2 })
}

test "a layer that's begun just after the start has the notes from the start" {
  var looper = snapping()
  _ = play(edit looper, List.filled(10, 9) + [1, 2])
  looper.press()
  _ = play(edit looper, [3])
  expect contents(looper) == [1, 2, 3, 0, 0, 0, 0, 0, 0, 0]
}

test "a press outside the window doesn't snap" {
  var looper = snapping()
  _ = play(edit looper, [9, 9, 9])
  looper.press()
  _ = play(edit looper, [1, 2, 3, 4])
  looper.press()
  _ = play(edit looper, [9, 9, 9])
  expect contents(looper) == [0, 0, 0, 1, 2, 3, 4, 0, 0, 0]
}

test "a late press snaps from where the foot came down" {
  var looper = snapping()
  _ = play(edit looper, [1, 2, 3, 4, 5, 6, 7])
  looper.press(late_by: 5)
  expect contents(looper) == [1, 2, 3, 4, 5, 6, 7, 0, 0, 0]
}

test "a layer that's ended just before the start runs on to it, and no further" {
  var looper = snapping()
  _ = listen(edit looper, 7)
  looper.press()
  _ = play(edit looper, [1])
  looper.press()
  _ = play(edit looper, [2])
  expect looper.mode == :finishing
  _ = play(edit looper, [3, 9, 9])
  expect looper.mode == :playing and contents(looper) == [0, 0, 0, 0, 0, 0, 0, 1, 2, 3]
}

test "a pickup before the start and a tail after it are both kept" {
  var looper = snapping()
  _ = listen(edit looper, 9)
  looper.press()
  _ = play(edit looper, [5] + List.filled(10, 1) + [7])
  looper.press()
  _ = play(edit looper, [9, 9])
  expect contents(looper) == [8, 1, 1, 1, 1, 1, 1, 1, 1, 6]
}

test "a doubling on either side of the start begins the doubled loop there" {
  pressed_at = each(8..=12)
  var looper = snapping()
  _ = listen(edit looper, pressed_at)
  looper.double()
  _ = listen(edit looper, 13 - pressed_at)
  expect looper.position() == 3
}

test "a finishing layer still ends at the start if the loop is doubled first" {
  var looper = snapping()
  looper.press()
  _ = listen(edit looper, 8)
  looper.press()
  looper.double()
  _ = play(edit looper, [1, 2, 9, 9])
  expect contents(looper) == List.filled(18, 0) + [1, 2]
}

test "a layer that's begun just after a repeat's start has the notes from there" {
  (doublings, block) = (each(1, 2), each(1..=20))
  earlier = phrase.repeat((1 << doublings) - 1)
  var looper = looping(phrase, with_snap, block)
  for _ in 0..doublings { looper.double() }
  _ = play(edit looper, List.filled(earlier.size, 0) + [10, 20], block)
  looper.press()
  _ = play(edit looper, [30], block)
  expect contents(looper) == earlier + [11, 22, 33, 4, 5, 6]
}

test "a layer that's ended just before a repeat's start runs on to it, and no further" {
  block = each(1..=6)
  var looper = looping(phrase, with_snap, block)
  looper.double()
  looper.press()
  _ = play(edit looper, List.filled(5, 10), block)
  looper.press()
  expect looper.mode == :finishing
  _ = play(edit looper, [10, 10], block)
  expect looper.mode == :playing and contents(looper) == [11, 12, 13, 14, 15, 16, 1, 2, 3, 4, 5, 6]
}

test "a doubling chooses its half by the whole loop's start, and not by a repeat's" {
  (pressed_at, position) = each((5, 5), (11, 23))
  var looper = looping(phrase, with_snap)
  looper.double()
  _ = listen(edit looper, pressed_at)
  looper.double()
  expect looper.position() == position
}

test "on a loop that's within the snap window, a layer stops if a start came after the foot" {
  (late_by, block) = (each(0..=2), each(1..=7))
  var looper = looping(phrase, Settings { ..short_chunks, snap_window: 8 }, block)
  looper.press()
  _ = play(edit looper, List.filled(6, 10) + [20], block)
  looper.press(late_by)
  _ = play(edit looper, [50, 50], block)
  if late_by == 0 {
    expect looper.mode == :finishing and contents(looper) == [31, 62, 63, 14, 15, 16]
  } else {
    expect looper.mode == :playing and contents(looper) == [31, 12, 13, 14, 15, 16]
  }
}

// Returns a looper whose layer of 10 10 10 10 has been ended two samples before the start.
fn running_on(block: Size) -> Looper {
  var looper = looping(phrase, with_snap, block)
  looper.press()
  _ = play(edit looper, [10, 10, 10, 10], block)
  looper.press()
  expect looper.mode == :finishing
  looper
}

test "a press while a layer is running on begins a new layer at once" {
  block = each(1..=4)
  var looper = running_on(block)
  _ = play(edit looper, [20])
  looper.press()
  _ = play(edit looper, [30, 30], block)
  expect looper.mode == :overdubbing and looper.undo_steps() == 2
  expect contents(looper) == [41, 12, 13, 14, 25, 36]
  looper.undo()
  expect contents(looper) == [11, 12, 13, 14, 25, 6]
}

test "undo takes back a layer that's running on, and stops recording" {
  block = each(1..=4)
  var looper = running_on(block)
  looper.undo()
  expect play(edit looper, [50, 50, 50], block) == [5, 6, 1]
  expect looper.mode == :playing and looper.undo_steps() == 0 and contents(looper) == phrase
}

test "with several starts in the window, a layer goes back to the latest and on to the first" {
  block = each(1..=3)
  var looper = looping([1, 2], Settings { ..short_chunks, snap_window: 5 }, block)
  looper.double()
  looper.double()
  _ = play(edit looper, [10, 20, 30], block)
  looper.press()
  _ = play(edit looper, [40, 50], block)
  looper.press()
  _ = play(edit looper, [60, 70], block)
  expect looper.mode == :playing and contents(looper) == [1, 2, 31, 42, 51, 62, 1, 2]
}

test "a snap brings back the notes that were just undone, unless the undo overtook the press" {
  (late_by, block) = (each(0, 1), each(1..=2))
  var looper = looping(phrase, with_snap, block)
  looper.press()
  _ = play(edit looper, [90, 90], block)
  looper.undo()
  looper.press(late_by)
  if late_by == 0 {
    expect looper.mode == :overdubbing and looper.undo_steps() == 1
    expect contents(looper) == [91, 92, 3, 4, 5, 6]
  } else {
    expect looper.mode == :playing and looper.undo_steps() == 0 and contents(looper) == phrase
  }
}

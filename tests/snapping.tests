import looper { Looper, Settings }
import ./helpers { contents, listen, looping, play, small }

// Returns a silent loop of ten samples, whose presses snap from up to two samples away.
fn snapping() -> Looper {
  looping(List.filled(10, 0), Settings { ..small, snap_window: 2 })
}

test "a layer that's begun just after the start has the notes from the start" {
  var looper = snapping()
  _ = play(edit looper, List.filled(10, 9) + [1, 2])
  looper.press()
  _ = play(edit looper, [3])
  expect contents(looper) == [1, 2, 3, 0, 0, 0, 0, 0, 0, 0]
}

test "a press outside the window doesn't snap" {
  var looper = snapping()
  _ = play(edit looper, [9, 9, 9])
  looper.press()
  _ = play(edit looper, [1, 2, 3, 4])
  looper.press()
  _ = play(edit looper, [9, 9, 9])
  expect contents(looper) == [0, 0, 0, 1, 2, 3, 4, 0, 0, 0]
}

test "a late press snaps from where the foot came down" {
  var looper = snapping()
  _ = play(edit looper, [1, 2, 3, 4, 5, 6, 7])
  looper.press(late_by: 5)
  expect contents(looper) == [1, 2, 3, 4, 5, 6, 7, 0, 0, 0]
}

test "a layer that's ended just before the start runs on to it, and no further" {
  var looper = snapping()
  _ = listen(edit looper, 7)
  looper.press()
  _ = play(edit looper, [1])
  looper.press()
  _ = play(edit looper, [2])
  expect looper.mode == :finishing
  _ = play(edit looper, [3, 9, 9])
  expect looper.mode == :playing and contents(looper) == [0, 0, 0, 0, 0, 0, 0, 1, 2, 3]
}

test "a pickup before the start and a tail after it are both kept" {
  var looper = snapping()
  _ = listen(edit looper, 9)
  looper.press()
  _ = play(edit looper, [5] + List.filled(10, 1) + [7])
  looper.press()
  _ = play(edit looper, [9, 9])
  expect contents(looper) == [8, 1, 1, 1, 1, 1, 1, 1, 1, 6]
}

test "a doubling on either side of the start begins the doubled loop there" {
  pressed_at = each(8..=12)
  var looper = snapping()
  _ = listen(edit looper, pressed_at)
  looper.double()
  _ = listen(edit looper, 13 - pressed_at)
  expect looper.position() == 3
}

test "a finishing layer still ends at the start if the loop is doubled first" {
  var looper = snapping()
  looper.press()
  _ = listen(edit looper, 8)
  looper.press()
  looper.double()
  _ = play(edit looper, [1, 2, 9, 9])
  expect contents(looper) == List.filled(18, 0) + [1, 2]
}

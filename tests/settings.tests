// The numbers that README.md gives for `Settings.for_rate`, and what they mean for a player.

import looper { Looper, Settings }
import ./helpers { contents, listen, looping, play }

test "the settings for a sample rate are those in the README" {
  expect Settings.for_rate(44_100, memory_seconds: 60) == Settings {
    memory: 2_646_000,
    max_late: 11_025,
    snap_window: 4_410,
    chunk_size: 1024,
    max_undo_steps: 64,
    max_doublings: 4,
    max_round_trip: 22_050,
  }
}

test "the longest round trip is rounded down, and is 0 if it's left out" {
  expect Settings.for_rate(11_025, memory_seconds: 1).max_round_trip == 5_512
  expect Settings { memory: 1, max_late: 0, snap_window: 0 }.max_round_trip == 0
}

// At this rate, a sample is a millisecond.
const by_milliseconds = Settings.for_rate(1000, memory_seconds: 4)

test "a press may be 250 ms late, and no more" {
  var looper = Looper(by_milliseconds)
  expect looper.press(late_by: 251) fails :too_late
  looper.press(late_by: 250)
  expect looper.length() == 250
}

test "a layer reaches back to the start from 100 ms after it, and no further" {
  (after_start, notes_kept) = each((100, 100), (101, 0))
  var looper = looping(List.filled(1000, 0), by_milliseconds)
  _ = play(edit looper, List.filled(after_start, 1))
  looper.press()
  expect contents(looper).sum() == notes_kept
}

test "a layer runs on to the start from 100 ms before it, and no earlier" {
  (before_start, notes_kept) = each((100, 100), (101, 0))
  var looper = looping(List.filled(1000, 0), by_milliseconds)
  looper.press()
  _ = listen(edit looper, 1000 - before_start)
  looper.press()
  _ = play(edit looper, List.filled(200, 1))
  expect contents(looper).sum() == notes_kept
}

// The foot comes down to stop recording, but another call gets there before the press does.

import looper { Looper, Mode, Settings }
import ./helpers {
  contents, count_to, floats, looping, phrase, play, play_with_reports, short_chunks, with_snap,
}

type Stop = restart | undo | clear

fn make(edit looper: Looper, stop: Stop) {
  match stop {
    :restart => looper.restart()
    :undo => looper.undo()
    :clear => looper.clear()
  }
}

// Returns a looper whose layer of 10 10 10 was ended by that call, one sample ago.
fn stopped_by(stop: Stop, block: Size) -> Looper {
  var looper = looping(phrase, short_chunks, block)
  looper.press()
  _ = play(edit looper, [10, 10, 10], block)
  make(edit looper, stop)
  _ = play(edit looper, [0], block)
  looper
}

test "a press begins nothing if starting again, undo or clear ended its layer first" {
  (stop, block) = (each(Stop.all), each(1..=3))
  var looper = stopped_by(stop, block)
  for _ in 0..each(1, 2) { looper.press(late_by: 2) }
  _ = play(edit looper, [50, 50], block)
  state = (looper.mode, looper.undo_steps(), contents(looper))
  match stop {
    :restart => expect state == (Mode.playing, 1, [11, 12, 13, 4, 5, 6])
    :undo => expect state == (Mode.playing, 0, phrase)
    :clear => expect state == (Mode.empty, 0, [])
  }
}

test "a press begins nothing if clear ended its take first" {
  var looper = Looper(short_chunks)
  looper.press()
  _ = play(edit looper, [1, 2, 3], each(1..=3))
  looper.clear()
  looper.press(late_by: 1)
  expect looper.mode == :empty
  looper.press()
  expect looper.mode == :recording
}

test "other calls in between don't let an overtaken press begin anything" {
  var looper = stopped_by(:restart, 3)
  make(edit looper, each(Stop.all))
  mode = looper.mode
  looper.press(late_by: 2)
  expect looper.mode == mode
}

test "a measurement counts as time since the recording was stopped" {
  (late_by, mode) = each((7, Mode.recording), (8, Mode.empty))
  var looper = Looper(Settings { ..short_chunks, max_late: 8 })
  looper.press()
  looper.clear()
  looper.measure_round_trip()
  _ = play_with_reports(edit looper, floats(count_to(7)), each(1, 7))
  looper.press(late_by)
  expect looper.mode == mode
}

test "an overtaken press doesn't end a layer that was begun since" {
  var looper = stopped_by(:undo, 3)
  looper.press()
  looper.press(late_by: 2)
  expect looper.mode == :overdubbing
}

test "an overtaken press is refused for the same reasons as any other" {
  var looper = stopped_by(:clear, 3)
  expect looper.press(late_by: 5) fails :too_late
  looper.press()
  expect looper.press(late_by: 2) fails :take_is_empty
  looper.clear()
  looper.measure_round_trip()
  expect looper.press(late_by: 2) fails :measuring
}

test "a foot at the very moment of starting again begins a layer" {
  block = each(1..=3)
  var looper = stopped_by(:restart, block)
  looper.press(late_by: 1)
  _ = play(edit looper, [50, 50], block)
  expect contents(looper) == [11, 62, 63, 4, 5, 6] and looper.undo_steps() == 2
}

test "a press from before starting again begins a layer if the looper was just playing" {
  block = each(1..=3)
  var looper = looping(phrase, short_chunks, block)
  _ = play(edit looper, [0, 0, 0], block)
  looper.restart()
  _ = play(edit looper, [10], block)
  looper.press(late_by: 2)
  expect looper.mode == :overdubbing and contents(looper) == [11, 2, 3, 4, 5, 6]
}

test "a press from before the call records if the layer was only running on" {
  var looper = looping(phrase, with_snap)
  looper.press()
  _ = play(edit looper, [10, 10, 10, 10])
  looper.press()
  _ = play(edit looper, [10])
  stop = each(Stop.all)
  make(edit looper, stop)
  looper.press(late_by: 1)
  expect looper.mode == if stop == :clear { :recording } else { :overdubbing }
}

// Whole sessions on a looper that's small enough to keep running out of memory.

import looper { Looper, Refusal, Settings }
import random
import ./helpers { contents, floats }
import ./model { Model }

type Action = play(List<u8>) | press(Few) | double | undo | clear
type Few = Int where 0 <= it <= 8

fn check_session(settings: Settings, actions: [Action]) {
  var looper = Looper(settings), model = Model(settings)
  for action in actions {
    match action {
      :play(notes) => {
        input = notes.map(note => Int(note) - 1)
        var output = List.filled(input.size, F32(0.5))
        outcome = looper.process(floats(input), edit output)
        (expected, expected_outcome) = model.process(input)
        expect output == floats(expected) and outcome == expected_outcome
      }
      :press(late_by) => expect refusal_of(() => looper.press(late_by)) == model.press(late_by)
      :double => expect refusal_of(() => looper.double()) == model.double()
      :undo => expect refusal_of(() => looper.undo()) == model.undo()
      :clear => {
        looper.clear()
        model.clear()
      }
    }

    expect looper.mode == model.mode and looper.position() == model.position
    expect looper.length() == model.sound().size
    expect looper.undo_steps() == model.undo_steps()
    expect looper.used_chunks() == model.used_chunks()
    if looper.mode != :recording { expect contents(looper) == model.sound() }
  }
}

fn refusal_of(call: fn() fails Refusal) -> Refusal? {
  call() catch refusal { return refusal }
  none
}

fn random_settings(edit rng: random.Rng) -> Settings {
  memory = 1 + rng.below(60)
  Settings {
    memory,
    max_late: rng.below(min(memory, 8) + 1),
    snap_window: rng.below(5),
    chunk_size: 1 + rng.below(5),
    max_undo_steps: 1 + rng.below(12),
    max_doublings: rng.below(5),
  }
}

// A note of 1 is silence. Some blocks are all silence, so that layers leave chunks shared.
fn random_action(edit rng: random.Rng) -> Action {
  loudness = if rng.below(2) == 0 { 0 } else { 9 }
  match rng.below(50) {
    0..=22 => :play(List.filled_by(rng.below(12), _ => u8(1 + rng.below(loudness + 1))))
    23..=32 => :press(0)
    33..=38 => :press(rng.below(9))
    39..=42 => :double
    43..=48 => :undo
    else => :clear
  }
}

test "any calls agree with the model" (seed: u64, actions: List<Action>) {
  var rng = random.new(seed)
  check_session(random_settings(edit rng), actions)
}

test "long, busy sessions agree with the model" (seed: u64) {
  var rng = random.new(seed)
  for _ in 0..5 {
    settings = random_settings(edit rng)
    check_session(settings, List.filled_by(300, _ => random_action(edit rng)))
  }
}

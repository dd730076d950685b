// Whole sessions on a looper that's small enough to keep running out of memory.

import looper { Looper, Refusal, Settings }
import random
import ./helpers { audio_of }
import ./model { Model }

type Action =
  | play(List<F32>)
  | press(Few)
  | double
  | undo
  | restart
  | clear
  | set_round_trip(Few)
  | measure

type Few = Int where 0 <= it <= 8

// Returns the looper as the session leaves it.
fn check_session(settings: Settings, actions: [Action]) -> Looper {
  var looper = Looper(settings), model = Model(settings)
  for action in actions {
    match action {
      :play(input) => {
        var output = List.filled(input.size, F32(0.5))
        outcome = looper.process(input, edit output)
        (expected, expected_outcome) = model.process(input)
        expect sounds_same(output, expected) and outcome == expected_outcome
      }
      :press(late_by) => expect refusal_of(() => looper.press(late_by)) == model.press(late_by)
      :double => expect refusal_of(() => looper.double()) == model.double()
      :undo => expect refusal_of(() => looper.undo()) == model.undo()
      :restart => expect refusal_of(() => looper.restart()) == model.restart()
      :clear => {
        looper.clear()
        model.clear()
      }
      :set_round_trip(size) => {
        expect refusal_of(() => looper.set_round_trip(size)) == model.set_round_trip(size)
      }
      :measure => expect refusal_of(() => looper.measure_round_trip()) == model.measure_round_trip()
    }

    expect looper.mode == model.mode and looper.position() == model.position
    expect looper.round_trip == model.round_trip and looper.is_measuring() == model.is_measuring()
    expect looper.length() == model.sound().size
    expect looper.undo_steps() == model.undo_steps()
    expect looper.used_chunks() == model.used_chunks()
    if looper.mode != :recording { expect sounds_same(audio_of(looper), model.sound()) }
  }

  looper
}

// Compares every bit, except that one NaN is as good as another.
fn sounds_same(a: [F32], b: [F32]) -> Bool {
  a.size == b.size and every i in 0..a.size {
    a[i].bits() == b[i].bits() or (a[i].is_nan() and b[i].is_nan())
  }
}

fn refusal_of(call: fn() fails Refusal) -> Refusal? {
  call() catch refusal { return refusal }
  none
}

fn random_settings(edit rng: random.Rng) -> Settings {
  memory = 1 + rng.below(60)
  Settings {
    memory,
    max_late: rng.below(min(memory, 8) + 1),
    snap_window: rng.below(5),
    chunk_size: 1 + rng.below(5),
    max_undo_steps: 1 + rng.below(12),
    max_doublings: if rng.below(6) == 0 { 30 } else { rng.below(5) },
    max_round_trip: if rng.below(4) == 0 { 0 } else { rng.below(10) },
  }
}

// Half of the blocks are all silence, so that layers leave chunks shared. The rest have a level
// from well past clipping down to the quietest that an F32 holds, and some silent samples.
fn random_block(edit rng: random.Rng) -> List<F32> {
  levels = [9.0, 1.0, 1.0, 0.01, 1e-5, 1e-12, 1e-30, 1e-44]
  level = if rng.below(2) == 0 { 0.0 } else { levels[rng.below(levels.size)] }
  List.filled_by(rng.below(12), _ => {
    if rng.below(10) == 0 { F32(0) } else { F32(level * (2.0 * rng.float() - 1.0)) }
  })
}

fn random_action(edit rng: random.Rng) -> Action {
  match rng.below(59) {
    0..=22 => :play(random_block(edit rng))
    23..=32 => :press(0)
    33..=38 => :press(rng.below(9))
    39..=42 => :double
    43..=48 => :undo
    49..=51 => :set_round_trip(rng.below(9))
    52..=53 => :measure
    54..=57 => :restart
    else => :clear
  }
}

test "any calls agree with the model" (seed: u64, actions: List<Action>) {
  var rng = random.new(seed)
  _ = check_session(random_settings(edit rng), actions)
}

test "long, busy sessions agree with the model" (seed: u64) {
  var rng = random.new(seed)
  for _ in 0..5 {
    settings = random_settings(edit rng)
    _ = check_session(settings, List.filled_by(300, _ => random_action(edit rng)))
  }
}

test "a late press gives the loop that a press on time would have" (seed: u64) {
  var rng = random.new(seed)
  for _ in 0..20 {
    settings = random_settings(edit rng)
    before = List.filled_by(rng.below(16), _ => random_action(edit rng))

    // A layer that's ended late keeps what was played in the meantime, as README.md says. During a
    // measurement, a press on time would be refused.
    start = check_session(settings, before)
    if start.mode == :overdubbing or start.is_measuring() { continue }

    delay = random_block(edit rng).first_items(settings.max_late).list()
    blocks = delay.chunks(1 + rng.below(4)).map(block => Action.play(block.list()))

    // The last press closes a take that the first one began, so that it can be compared.
    after: List<Action> = [:play(random_block(edit rng)), :press(0)]
    on_time = check_session(settings, before + [:press(0)] + blocks + after)
    late = check_session(settings, before + blocks + [:press(delay.size)] + after)
    expect late.mode == on_time.mode and late.position() == on_time.position()
    if late.mode != :recording { expect sounds_same(audio_of(late), audio_of(on_time)) }
  }
}

// Random sessions seldom start again between the end of the memory and a press that's late enough.
test "starting again after a take is cut short agrees with the model" (seed: u64) {
  var rng = random.new(seed)
  for _ in 0..20 {
    settings = Settings { ..random_settings(edit rng), memory: 8 + rng.below(8), max_late: 8 }
    take_size = settings.memory.round_up(settings.chunk_size) + 1
    var actions: List<Action> = [:press(0), :play(List.filled_by(take_size, i => F32(i + 1)))]
    for _ in 0..1 + rng.below(2) {
      actions += [:set_round_trip(rng.below(9)), :restart, :play(List.filled(rng.below(3), F32(9)))]
    }

    actions += [:set_round_trip(rng.below(9)), :press(rng.below(9)), :press(rng.below(9))]
    _ = check_session(settings, actions + [:play(random_block(edit rng))])
  }
}

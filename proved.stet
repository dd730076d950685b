// The looper's promises, each as a session that a player could have, under its rule in NOTES.md. A
// session makes the real calls, from any state that meets its `require` lines.
//
// The claims read a looper by the words that rules.stet defines, such as `sound` and `at`, and they
// trust `on_its_way`, `is_overtaken` and `stopped_ago` to say which input and presses don't count.
// They don't use that file's accounts of whole calls, such as `has_run`, so they check those.
//
// Three rules have no session. Rule 5 and part of rule 4 are claims on the calls in looper.stet.
// The rest of rule 4 is tested against the slow model, and rule 11 by test/release.sh.

import ./core/counter
import ./core/mix { layered, mixed, muted }
import ./core/span { wrap }
import ./core/tape { newest }
import ./looper { Looper, Refusal, repeats_evenly }

// One block for `process`.
pub data Block { input: List<F32>, output: List<F32> } where input.size == output.size

// A call that stops a recording without a press.
pub type Stop = restart | undo | clear

// What may happen while a press is on its way.
pub type Call =
  | process(Block)
  | earlier_press(Size)
  | stop(Stop)
  | double
  | set_round_trip(Size)
  | measure

// --- Rule 1: undo gives back the loop, sample for sample.

// Undo gives back the loop from before a layer, bit for bit, however late the press was and
// whatever was played. It can only be refused, during a measurement or if memory was too short to
// keep the step.
pub fn undo_takes_back_a_layer(
  edit looper: Looper,
  late_by: Size,
  edit blocks: [Block],
  edit saved: [F32],
) fails Refusal {
  require saved.size == looper.length()
  proved require looper.mode_at_foot(late_by) == :playing and not looper.is_overtaken(late_by)
  claim if succeeds { identical(saved, (old looper).sound()) }

  looper.press(late_by)
  for edit block in blocks {
    invariant looper.mode == :overdubbing and looper.sound().size == saved.size
    invariant if looper.steps().last() is some(step) { identical(step.sound, (old looper).sound()) }

    _ = looper.process(block.input, edit block.output)
  }

  looper.press()
  looper.undo()
  looper.copy_to(edit saved)
}

// A doubling can always be undone straight away.
pub fn undo_takes_back_a_doubling(edit looper: Looper) fails Refusal {
  require looper.mode == :playing
  claim identical(looper.sound(), (old looper).sound()) and looper.at() == (old looper).at()

  looper.double()
  looper.undo()
}

// --- Rule 2: each note is in the loop once, even if the press was late or snapped.

// A late press gives the loop that a press on time would have, if that wouldn't have snapped.
pub fn late_press_loses_no_notes(edit looper: Looper, edit early: Block, edit rest: Block) {
  require looper.mode == :playing, not looper.is_measuring()
  require early.input.size <= looper.settings.max_late
  proved require looper.in_phrase() == 0 or looper.in_phrase() > looper.settings.snap_window
  spec on_its_way = (old looper).on_its_way()
  spec notes = muted(old early.input + old rest.input, on_its_way)
  claim never panics except [counter.overflow]
  claim identical(looper.sound(), layered((old looper).sound(), (old looper).at(), notes))

  spec sound = looper.sound()
  spec start = looper.at()
  _ = looper.process(early.input, edit early.output)
  prove wrap(looper.at() - early.input.size, sound.size) == start by {
    span.wraps_in_stages(start + early.input.size, -early.input.size, sound.size)
  }

  proof repeats_evenly(looper, looper.at() - early.input.size)
  looper.press(late_by: early.input.size) catch _ { never }
  prove identical(looper.sound(), layered(sound, start, muted(early.input, on_its_way))) by {
    prove identical(newest(looper.recent_input(), early.input.size), muted(early.input, on_its_way))
  }

  _ = looper.process(rest.input, edit rest.output)
  proof mix.mute_in_parts(sound, start, early.input, rest.input, on_its_way)
}

// A press just after the start of any repeat gives the loop that a press on that start would have.
pub fn snap_loses_no_notes(edit looper: Looper, edit early: Block, edit rest: Block) {
  require looper.mode == :playing, not looper.is_measuring()
  require early.input.size <= looper.settings.snap_window
  proved require looper.in_phrase() == 0 and early.input.size < looper.phrase()
  spec on_its_way = (old looper).on_its_way()
  spec notes = muted(old early.input + old rest.input, on_its_way)
  claim never panics except [counter.overflow]
  claim identical(looper.sound(), layered((old looper).sound(), (old looper).at(), notes))

  spec sound = looper.sound()
  spec start = looper.at()
  proof {
    repeats_evenly(looper, start + early.input.size)
    span.wraps_in_stages(start, early.input.size, looper.phrase())
  }

  _ = looper.process(early.input, edit early.output)
  prove looper.in_phrase() == early.input.size
  prove wrap(looper.at() - early.input.size, sound.size) == start by {
    span.wraps_in_stages(start + early.input.size, -early.input.size, sound.size)
  }

  prove identical(newest(looper.recent_input(), early.input.size), muted(early.input, on_its_way))
  looper.press() catch _ { never }
  prove identical(looper.sound(), layered(sound, start, muted(early.input, on_its_way)))
  prove looper.mode == :overdubbing and looper.at() == wrap(start + early.input.size, sound.size)
  _ = looper.process(rest.input, edit rest.output)
  proof mix.mute_in_parts(sound, start, early.input, rest.input, on_its_way)
}

// A layer that's ended just before the start of any repeat has all the notes up to it, and no more.
pub fn layer_runs_on_to_the_start(edit looper: Looper, edit last: Block, edit rest: Block) {
  require looper.mode == :overdubbing, 0 < last.input.size <= looper.settings.snap_window
  proved require 0 < looper.in_phrase() and looper.in_phrase() + last.input.size == looper.phrase()
  claim never panics except [counter.overflow]
  claim looper.mode == :playing
  spec notes = muted(old last.input, (old looper).on_its_way())
  claim identical(looper.sound(), layered((old looper).sound(), (old looper).at(), notes))

  looper.press() catch _ { never }
  _ = looper.process(last.input, edit last.output)
  _ = looper.process(rest.input, edit rest.output)
}

// However far back a new layer's press reaches, it doesn't add the last layer's notes again.
pub fn no_note_is_added_twice(edit looper: Looper, edit notes: Block, late_by: Size) fails Refusal {
  require looper.mode == :overdubbing, notes.input.size > 0
  spec played = muted(old notes.input, (old looper).on_its_way())
  claim identical(looper.sound(), layered((old looper).sound(), (old looper).at(), played))

  _ = looper.process(notes.input, edit notes.output)
  looper.press()
  looper.press(late_by)
}

// --- Rule 3: a shortage of memory never costs sound.

// However short of memory the looper is, a block changes no sample but those that it passes, and
// none at all where the player is silent.
pub fn no_sound_is_lost(edit looper: Looper, edit block: Block) {
  require looper.mode is :playing | :overdubbing | :finishing
  spec before = (old looper).sound()
  spec start = (old looper).at()
  claim looper.sound().size == before.size
  claim every place in 0..before.size {
    identical(looper.sound()[place], before[place]) or any i, sample in old block.input {
      sample != 0.0 and wrap(start + i, before.size) == place
    }
  }

  _ = looper.process(block.input, edit block.output)
  proof every_change_was_played(before, start, muted(block.input, (old looper).on_its_way()))
}

// --- Rule 6: a note that's played in time lands on the sample that was heard.

// The player listens to one block and answers in the next, each note a round trip after the sample
// that it goes with. The loop then has each note added to the very sample that was heard.
pub fn notes_land_on_what_was_heard(
  edit looper: Looper,
  edit listening: Block,
  edit answer: Block,
) {
  require looper.mode == :overdubbing, listening.input.all(sample => sample == 0.0)
  require answer.input.size <= looper.round_trip <= listening.input.size
  require answer.input.size <= looper.length()
  proved require looper.on_its_way() <= listening.input.size
  spec first_answered = (old listening).input.size - (old looper).round_trip
  spec landing = (old looper).at() + (old listening).input.size
  claim every i in 0..answer.input.size {
    identical(
      looper.sound()[wrap(landing + i, looper.sound().size)],
      mixed(listening.output[first_answered + i], answer.input[i]),
    )
  }

  spec sound = looper.sound()
  spec start = looper.at()
  spec quiet = muted(listening.input, looper.on_its_way())
  _ = looper.process(listening.input, edit listening.output)
  proof mix.silence_adds_nothing(sound, start, quiet)
  prove every i in 0..answer.input.size {
    identical(listening.output[first_answered + i], sound[wrap(landing + i, sound.size)])
  } by {
    mix.silence_adds_nothing(sound, start, quiet[..first_answered + i])
  }

  _ = looper.process(answer.input, edit answer.output)
  prove every i in 0..answer.input.size {
    place = wrap(landing + i, sound.size)
    identical(looper.sound()[place], mixed(sound[place], answer.input[i]))
  } by {
    span.wraps_in_stages(landing, i, sound.size)
    mix.layer_adds_once(sound, wrap(landing, sound.size), answer.input, i)
  }
}

// --- Rule 7: setting or measuring the round trip leaves the loop alone.

// Setting the round trip and measuring it leave the loop and its undo steps as they were, whatever
// comes in meanwhile.
pub fn measuring_changes_no_loop(edit looper: Looper, round_trip: Size, edit blocks: [Block])
    fails Refusal {
  claim identical(looper.sound(), (old looper).sound())
  claim identical(looper.steps(), (old looper).steps())

  looper.set_round_trip(round_trip)
  looper.measure_round_trip()
  for edit block in blocks {
    invariant looper.mode is :empty | :playing
    invariant identical(looper.sound(), (old looper).sound())
    invariant identical(looper.steps(), (old looper).steps())

    _ = looper.process(block.input, edit block.output)
  }
}

// A layer that reaches back into a measurement, by lateness or a snap, gains nothing from it.
pub fn no_measured_input_is_layered(edit looper: Looper, edit noise: Block, late_by: Size)
    fails Refusal {
  require looper.mode == :playing, noise.input.size == 2 * looper.settings.max_round_trip + 1
  require late_by + looper.settings.snap_window <= noise.input.size
  claim identical(looper.sound(), (old looper).sound())

  looper.measure_round_trip()
  _ = looper.process(noise.input, edit noise.output)
  spec measured = looper
  looper.press(late_by)
  prove every ago in 0..=late_by + looper.settings.snap_window {
    start = wrap(measured.at() - ago, measured.sound().size)
    identical(
      layered(measured.sound(), start, newest(measured.recent_input(), ago)),
      measured.sound(),
    )
  } by {
    mix.silence_adds_nothing(
      measured.sound(),
      wrap(measured.at() - ago, measured.sound().size),
      newest(measured.recent_input(), ago),
    )
  }
}

// Nor does a take that reaches back into one.
pub fn no_measured_input_is_taken(edit looper: Looper, edit noise: Block, late_by: Size)
    fails Refusal {
  require looper.mode == :empty, noise.input.size == 2 * looper.settings.max_round_trip + 1
  require late_by <= noise.input.size
  claim every sample in looper.sound() { sample == 0.0 }

  looper.measure_round_trip()
  _ = looper.process(noise.input, edit noise.output)
  looper.press(late_by)
}

// --- Rule 8: starting again plays the same loop from its very first sample.

// After starting again, the blocks together play the loop from its very first sample, whatever
// their sizes and the round trip. The loop and its undo steps are as they were.
pub fn restart_plays_from_the_top(edit looper: Looper, edit blocks: [Block]) {
  require looper.mode is :playing | :overdubbing | :finishing, not looper.is_measuring()
  spec sound = (old looper).sound()
  claim never panics except [counter.overflow]
  claim every k in 0..blocks.size {
    plays_from(sound, total_size(old blocks, k), blocks[k].output)
  }

  claim identical(looper.sound(), sound) and identical(looper.steps(), (old looper).steps())

  looper.restart() catch _ { never }
  for k in 0..blocks.size {
    invariant looper.mode == :playing and not looper.is_measuring()
    invariant identical(looper.sound(), sound) and identical(looper.steps(), (old looper).steps())
    invariant looper.at() == wrap(total_size(old blocks, k) - looper.round_trip, sound.size)
    invariant every done in 0..k {
      plays_from(sound, total_size(old blocks, done), blocks[done].output)
    }

    edit block = blocks[k]
    spec position = total_size(old blocks, k) - looper.round_trip
    proof span.wraps_ahead(position, looper.round_trip, block.input.size, sound.size)
    proof span.wraps_in_stages(position, block.input.size, sound.size)
    _ = looper.process(block.input, edit block.output)
  }
}

// --- Rule 9: nothing from before starting again lands at the new place.

// A press that reaches back past starting again adds all that was played since, and nothing from
// before, which would be in the wrong place. That goes for the notes that were still on their way.
pub fn no_note_crosses_a_restart(edit looper: Looper, edit since: Block, late_by: Size)
    fails Refusal {
  require late_by >= since.input.size
  proved require not looper.was_cut_short()
  spec sound = (old looper).sound()
  spec played_since = newest(old since.input, old since.input.size - old looper.round_trip)
  spec stopped_ago = if old looper.mode == :overdubbing { 0 } else { (old looper).stopped_ago() }

  // It adds nothing at all if the foot came down before a recording was stopped.
  spec added = if late_by > stopped_ago + old since.input.size { [] } else { played_since }
  claim if succeeds { identical(looper.sound(), layered(sound, 0, added)) }

  looper.restart()
  spec start = looper.at()
  _ = looper.process(since.input, edit since.output)
  proof span.wraps_in_stages(start + since.input.size, -since.input.size, sound.size)
  looper.press(late_by)
  prove identical(
    newest(looper.recent_input(), since.input.size),
    muted(since.input, looper.round_trip),
  )
  proof lands_from_the_top(sound, since.input, looper.round_trip)
}

// Nor does a layer that's begun at once have those notes. What was played since lands from the top.
pub fn no_fluffed_note_is_layered(edit looper: Looper, edit since: Block) fails Refusal {
  spec sound = (old looper).sound()
  spec played_since = newest(old since.input, old since.input.size - old looper.round_trip)
  claim if succeeds { identical(looper.sound(), layered(sound, 0, played_since)) }

  looper.restart()
  looper.press()
  _ = looper.process(since.input, edit since.output)
  proof lands_from_the_top(sound, since.input, looper.round_trip)
}

// --- Rule 10: an overtaken press never starts recording again.

// Once a call has stopped the recording, a press whose foot came down `earlier` than that call
// never starts it again, whatever happens before the press arrives.
pub fn overtaken_press_begins_nothing(
  edit looper: Looper,
  earlier: Size,
  stop: Stop,
  edit since: [Call],
) fails Refusal {
  require looper.mode is :recording | :overdubbing, earlier > 0
  claim if succeeds { looper.mode is :empty | :playing }

  stop_by(edit looper, stop)
  var late_by = earlier
  for edit call in since {
    invariant looper.mode is :empty | :playing and looper.stopped_ago() < late_by

    match edit call {
      :process(block) => {
        _ = looper.process(block.input, edit block.output)
        late_by += block.input.size
      }
      :earlier_press(by_more) => looper.press(late_by + by_more)
      :stop(again) => stop_by(edit looper, again)
      :double => looper.double()
      :set_round_trip(round_trip) => looper.set_round_trip(round_trip)
      :measure => looper.measure_round_trip()
    }
  }

  looper.press(late_by)
}

// --- From README.md: what a late press does when it ends a recording.

// A late press closes the first take where the foot came down, whatever the blocks since then have
// done, and the loop keeps its time.
pub fn late_press_closes_the_take(edit looper: Looper, edit first: Block, edit second: Block) {
  require looper.mode == :recording, looper.length() > 0
  require first.input.size + second.input.size <= looper.settings.max_late
  claim never panics except [counter.overflow]
  claim looper.mode == :playing and identical(looper.sound(), (old looper).sound())
  claim looper.at() == wrap(first.input.size + second.input.size, looper.sound().size)

  _ = looper.process(first.input, edit first.output)
  _ = looper.process(second.input, edit second.output)
  looper.press(late_by: first.input.size + second.input.size) catch _ { never }
}

// If a start comes between the foot and the press, the layer stops when the press arrives, however
// short the loop is.
pub fn late_press_waits_for_no_second_start(edit looper: Looper, edit delay: Block) {
  require looper.mode == :overdubbing, delay.input.size <= looper.settings.max_late
  proved require looper.in_phrase() == 0 or looper.in_phrase() + delay.input.size >= looper.phrase()
  claim never panics except [counter.overflow]
  claim looper.mode == :playing

  proof span.wraps_in_stages(looper.at(), delay.input.size, looper.phrase())
  _ = looper.process(delay.input, edit delay.output)
  looper.press(late_by: delay.input.size) catch _ { never }
}

// --- The sessions' helpers and lemmas.

fn stop_by(edit looper: Looper, stop: Stop) fails Refusal {
  match stop {
    :restart => looper.restart()
    :undo => looper.undo()
    :clear => looper.clear()
  }
}

// How many samples the first blocks have.
spec fn total_size(blocks: [Block], count: Int) -> Int {
  blocks[..count.clamp(0, blocks.size)].sum(block => block.input.size)
}

spec fn plays_from(sound: [F32], start: Int, output: [F32]) -> Bool {
  sound.size > 0
    and every i in 0..output.size { identical(output[i], sound[wrap(start + i, sound.size)]) }
}

proof fn every_change_was_played(sound: [F32], start: Int, input: [F32]) {
  claim every size in 0..=input.size {
    every place in 0..sound.size {
      identical(layered(sound, start, input[..size])[place], sound[place])
        or any i, sample in input { sample != 0.0 and wrap(start + i, sound.size) == place }
    }
  }
}

proof fn lands_from_the_top(sound: [F32], input: [F32], lead: Int) {
  require lead >= 0, sound.size > 0
  claim identical(
    layered(sound, wrap(-lead, sound.size), muted(input, lead)),
    layered(sound, 0, newest(input, input.size - lead)),
  )

  if lead <= input.size {
    mix.layer_past_silence(sound, wrap(-lead, sound.size), input, lead)
  } else {
    mix.silence_adds_nothing(sound, wrap(-lead, sound.size), muted(input, lead))
  }
}

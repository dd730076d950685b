// The brief's promises, each as a session that a player could have. They make the real calls, from
// any state that a looper can be in, and their claims don't use the rules in rules.stet.

import ./core/counter
import ./core/mix { layered }
import ./core/span { wrap }
import ./looper { Looper, Refusal }

// Undo gives back the loop from before a layer, bit for bit, however late the press was and
// whatever was played. It can only be refused, during a measurement or if memory was too short to
// keep the step.
pub fn undo_takes_back_a_layer(
  edit looper: Looper,
  late_by: Size,
  edit blocks: [Block],
  edit saved: [F32],
) fails Refusal {
  require saved.size == looper.length()
  proved require looper.mode_at_foot(late_by) == :playing
  claim if succeeds { identical(saved, (old looper).sound()) }

  looper.press(late_by)
  for edit block in blocks {
    invariant looper.mode == :overdubbing and looper.sound().size == saved.size
    invariant if looper.steps().last() is some(step) { identical(step.sound, (old looper).sound()) }

    _ = looper.process(block.input, edit block.output)
  }

  looper.press()
  looper.undo()
  looper.copy_to(edit saved)
}

pub data Block { input: List<F32>, output: List<F32> } where input.size == output.size

// A doubling can always be undone straight away.
pub fn undo_takes_back_a_doubling(edit looper: Looper) fails Refusal {
  require looper.mode == :playing
  claim identical(looper.sound(), (old looper).sound()) and looper.at() == (old looper).at()

  looper.double()
  looper.undo()
}

// A late press closes the first take where the foot came down, whatever the blocks since then have
// done, and the loop keeps its time.
pub fn late_press_closes_the_take(edit looper: Looper, edit first: Block, edit second: Block) {
  require looper.mode == :recording, looper.length() > 0
  require first.input.size + second.input.size <= looper.settings.max_late
  claim never panics except [counter.overflow]
  claim looper.mode == :playing and identical(looper.sound(), (old looper).sound())
  claim looper.at() == wrap(first.input.size + second.input.size, looper.sound().size)

  _ = looper.process(first.input, edit first.output)
  _ = looper.process(second.input, edit second.output)
  looper.press(late_by: first.input.size + second.input.size) catch _ { never }
}

// A late press gives the loop that a press on time would have, if that wouldn't have snapped.
pub fn late_press_loses_no_notes(edit looper: Looper, edit early: Block, edit rest: Block) {
  require looper.mode == :playing, not looper.is_measuring()
  require early.input.size <= looper.settings.max_late
  require looper.position() == 0 or looper.position() > looper.settings.snap_window
  claim never panics except [counter.overflow]
  claim identical(
    looper.sound(),
    layered((old looper).sound(), (old looper).at(), old early.input + old rest.input),
  )

  spec sound = looper.sound()
  spec start = looper.at()
  _ = looper.process(early.input, edit early.output)
  proof span.wraps_in_stages(start + early.input.size, -early.input.size, sound.size)
  looper.press(late_by: early.input.size) catch _ { never }
  _ = looper.process(rest.input, edit rest.output)
  proof mix.layer_in_parts(sound, start, early.input, rest.input)
}

// A press just after the loop's start gives the loop that a press on the start would have.
pub fn snap_loses_no_notes(edit looper: Looper, edit early: Block, edit rest: Block) {
  require looper.mode == :playing, not looper.is_measuring(), looper.position() == 0
  require early.input.size <= looper.settings.snap_window, early.input.size < looper.length()
  claim never panics except [counter.overflow]
  claim identical(
    looper.sound(),
    layered((old looper).sound(), 0, old early.input + old rest.input),
  )

  spec sound = looper.sound()
  _ = looper.process(early.input, edit early.output)
  looper.press() catch _ { never }
  _ = looper.process(rest.input, edit rest.output)
  proof mix.layer_in_parts(sound, 0, early.input, rest.input)
}

// However far back a new layer's press reaches, it doesn't add the last layer's notes again.
pub fn no_note_is_added_twice(edit looper: Looper, edit notes: Block, late_by: Size) fails Refusal {
  require looper.mode == :overdubbing, notes.input.size > 0
  claim identical(looper.sound(), layered((old looper).sound(), (old looper).at(), old notes.input))

  _ = looper.process(notes.input, edit notes.output)
  looper.press()
  looper.press(late_by)
}

// However short of memory the looper is, a block changes no sample but those that it passes, and
// none at all where the player is silent.
pub fn no_sound_is_lost(edit looper: Looper, edit block: Block) {
  require looper.mode is :playing | :overdubbing | :finishing
  spec before = (old looper).sound()
  spec start = (old looper).at()
  claim looper.sound().size == before.size
  claim every place in 0..before.size {
    identical(looper.sound()[place], before[place]) or any i, sample in old block.input {
      sample != 0.0 and wrap(start + i, before.size) == place
    }
  }

  _ = looper.process(block.input, edit block.output)
  proof every_change_was_played(before, start, block.input)
}

proof fn every_change_was_played(sound: [F32], start: Int, input: [F32]) {
  claim every size in 0..=input.size {
    every place in 0..sound.size {
      identical(layered(sound, start, input[..size])[place], sound[place])
        or any i, sample in input { sample != 0.0 and wrap(start + i, sound.size) == place }
    }
  }
}

// The calls for a display can be made at any time.
pub fn display_never_panics(looper: Looper) -> [Size; 4] {
  claim never panics

  [looper.length(), looper.position(), looper.undo_steps(), looper.used_chunks()]
}

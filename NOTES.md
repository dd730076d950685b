# Notes

## Open questions
- **Which way may a press snap?** SPEC.md asks both that a press snaps to the loop's start and that no
  note is lost. Those pull apart when a layer is begun just before the start, or ended just after it.
  Here the notes win: they stay in the layer, as a pickup or a tail. So a snap only ever makes a layer
  longer.
- **May a doubled loop be longer than the memory?** Sharing would allow it, but a later layer could then
  find no room in the middle of a note. Here that doubling is refused. So is one that fits only to the
  sample, such as 30 s in 60 s at 48 kHz, since each lap takes whole chunks.
- **Should a late press that ends a layer take back what was played since the foot came down?** Here it
  doesn't, so up to `max_late` of whatever follows stays in the layer, even past the loop's start. Taking
  it back would make up for the late press, but would remove notes that were already played.
- **Should the press after a take is cut short begin a layer?** The player may mean it to close the take.
  Here it begins a layer if the foot came down after the memory was full, and with no room for an undo
  step that layer soon can't be undone. The looper could ignore that press instead.
- **Should a doubling just before the start wait for it?** Here it copies the loop at once, so a layer's
  last notes before the start are only in the second half, as an undo step of their own.
- **Should quiet stretches of a layer cost undo steps?** Here they use links. With 60 s of memory and a
  20 s loop, whole passes of one short note each leave 10 steps, with two thirds of the chunks free.

## What must always hold
1. Undo gives me back the loop that I had before, sample for sample.
2. Every note that I play into a layer is in the loop once, at the place where I played it, even if my
   foot was late or the press snapped.
3. When memory runs short I lose undo steps, oldest first, and never any sound of the loop.
4. A layer copies only the chunks that it changes, and doubling copies none.
5. The audio never waits for the looper: nothing is allocated or freed after it's made, and the
   settings bound the work of each block and press, however long the loop is.

## Other rules
- The first take isn't an undo step. `clear` removes it, and can't be undone. There's no redo.
- Every layer is an undo step, even a silent one, so that undo never takes the layer before by surprise.
- Undo during a layer removes that layer and stops recording.
- Doubling during a layer makes the rest of it a new layer, so it takes three undos to get back.
- A doubling within the snap window before the loop's start makes the next pass the first half.
  Otherwise the pass that's playing is the first half.
- A press while a layer is running on to the loop's start begins a new layer at once.
- A late press that closes the first take leaves out what was played after the foot came down. A second
  press with the same `late_by` puts that in a layer. A late press that ends a layer removes nothing.
- The first press after a take is cut short still closes the take, if the foot came down by the time that
  the memory was full. Otherwise it begins a layer.
- A late or snapped press doesn't reach back into input that's already in the loop, but it can reach
  input whose layer was undone.
- If dropping every older step isn't enough, the layer that's being recorded loses its own undo step, and
  goes on recording.
- Each lap of the loop takes whole chunks, which counts when deciding whether a doubling fits.
- Silence is a sample of exactly 0, so a host has to gate a noisy input if quiet stretches are to stay
  shared. A layer uses a link for each chunk's length of the phrase that it passes, silent or not. There
  are four links for each chunk of memory, and running out of them drops undo steps too.
- Samples are added as they are, with no fades, clipping or filtering of NaN. A silent sample changes no
  bit of the loop, so the result doesn't depend on the size of the blocks.

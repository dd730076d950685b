# Notes

## Open questions
- **Which way may a press snap?** SPEC.md asks both that a press snaps to the loop's start and that no
  note is lost. Those pull apart when a layer is begun just before the start, or ended just after it.
  Here the notes win: they stay in the layer, as a pickup or a tail. So a snap only ever makes a layer
  longer.
- **May a doubled loop be longer than the memory?** Sharing would allow it, but a later layer could then
  find no room in the middle of a note. Here that doubling is refused.

## What must always hold
1. Undo gives me back the loop that I had before, sample for sample.
2. Every note that I play into a layer is in the loop once, at the place where I played it, even if my
   foot was late or the press snapped.
3. When memory runs short I lose undo steps, oldest first, and never any sound of the loop.
4. A layer copies only the chunks that it changes, and doubling copies none.
5. The audio never waits for the looper: nothing is allocated or freed after it's made, and no block or
   press takes more work because the loop is longer.

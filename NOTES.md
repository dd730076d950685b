# Notes

## What must always hold
1. Undo gives me back the loop that I had before, sample for sample.
2. Every note that I play into a layer is in the loop once, at the place where I played it, even if my
   foot was late or the press snapped. Rules 7 and 9 are the only exceptions.
3. When memory runs short I lose undo steps, oldest first, and never any sound of the loop.
4. A layer copies only the chunks that it changes, and doubling copies none.
5. The audio never waits for the looper: nothing is allocated or freed after it's made, and the
   settings bound the work of each block and press. It may grow with the round trip, but never with the
   loop.
6. A note that I play in time with what I hear lands on the sample that I was hearing, in every layer,
   whatever the size of the blocks. Only three things can move it while it's on its way: changing the round
   trip, a late press that closes a take that was cut short, and a doubling's choice of half.
7. Setting or measuring the round trip never changes the loop or its undo steps, and nothing that came in
   while measuring ever gets into a loop.
8. When I start again, the next thing that I hear is the loop from its very first sample, whatever the
   round trip and the size of the blocks. It changes no sample, and costs me no undo step.
9. Nothing that I played before starting again lands at the new place. The notes that were on their way
   are in no layer, and no layer reaches back past starting again, even after an undo.
10. When starting again, undo or clear has stopped the recording, a press that I made before it is
    overtaken, and changes nothing. It never starts recording again, or ends a layer that's been begun
    since, and it's refused only as any other press would be. A foot at the very moment of the call counts
    as after it, and a call that finds the looper just playing, or running on, overtakes no press.
11. A program that uses the looper can be released.

## Other rules

### Undo and memory
- The first take isn't an undo step. `clear` can't be undone, and there's no redo.
- Every layer is an undo step, even a silent one, so that undo never takes the layer before by surprise.
- Undo during a layer removes that layer and stops recording.
- A layer that loses its own undo step goes on recording.
- Quiet stretches of a layer can cost undo steps. A layer uses a link for each chunk's length of the phrase
  that it passes, silent or not, and there are four links for each chunk of memory. With 60 s of memory and
  a 20 s loop, whole passes of one short note each leave 10 steps, with two thirds of the chunks free.

### Late presses and snapping
- A snap only ever makes a layer longer. If a layer is begun just before a repeat's start, or ended just
  after it, those notes stay in it as a pickup or a tail. If the window holds several starts, a layer
  reaches back to the latest, or runs on to the first.
- A press while a layer is running on to a start begins a new layer at once.
- When a late press closes the first take, a second press with the same `late_by` puts what was played
  since the foot in a layer.
- The first press after a take is cut short still closes the take, if the foot came down by the time that
  the memory was full. Otherwise it begins a layer, which soon can't be undone, as there's no room. If the
  loop has been started again meanwhile, the shorter loop keeps its time from then.
- A late or snapped press can reach input whose layer was undone, and input from before a measurement.
- Once a loop that was just playing is cleared, a late take may reach back past starting again.

### Doubling
- A doubling is refused if the doubled loop would be longer than the memory. Each lap takes whole chunks,
  so one that fits only to the sample is refused too, such as 30 s in 60 s at 48 kHz.
- Doubling during a layer makes the rest of it a new layer, so it takes three undos to get back.
- A doubling within the snap window before the whole loop's start makes the next pass the first half.
  Otherwise the pass that's playing is the first half.
- A doubling never waits for the loop's start. So if it comes just before, a layer's last notes before the
  start are only in the second half, as an undo step of their own.

### Samples
- Silence is a sample of exactly 0, so a host has to gate a noisy input if quiet stretches are to stay
  shared.
- Samples are added as they are, with no fades, clipping or filtering of NaN. A silent sample changes no
  bit of the loop, so the result doesn't depend on the size of the blocks.

### The round trip
- Each output sample is the loop's sample a round trip past the position, going round as often as needed,
  as the loop stands just before that moment's input is added.
- Snapping, running on to a start and a doubling's choice of half go by the position, and not by the output.
- A measurement is refused while a layer is running on. Clearing doesn't end one.
- With M the longest round trip, the echo is sought in the M + 1 input samples from the click's own moment
  on. Sign is ignored, and NaN counts as silence.
- A measurement keeps the mode. The loop sounds again from the sample after it, even in mid-block, with the
  round trip that was found.

### Starting again
- The input that counts as silence lasts for the round trip at the call, even if that's then changed.
  Starting again once more counts afresh. Clearing ends that time, but what has come in by then stays silent.
- With no loop, or during the first take, starting again is refused for the same reason as a doubling.

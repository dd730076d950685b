# Notes

## Open questions
1. **Should a new take be able to reach back past starting again?** If a loop that's just playing is started
   again and then cleared, a late press begins a take with the input from before both. For now it can, as
   rules 2 and 11 are about a place in the loop, and that loop is gone.

## What must always hold
1. Undo gives me back the loop that I had before, sample for sample.
2. Every note that I play into a layer is in the loop once, at the place where I played it, even if my
   foot was late or the press snapped. What I play during a measurement is in no layer (rule 7). Nor are
   notes that are on their way when I start again, and a press doesn't reach back past starting again.
3. When memory runs short I lose undo steps, oldest first, and never any sound of the loop.
4. A layer copies only the chunks that it changes, and doubling copies none.
5. The audio never waits for the looper: nothing is allocated or freed after it's made, and the
   settings bound the work of each block and press. It may grow with the round trip, but never with the
   loop.
6. A note that I play in time with what I hear lands on the sample that I was hearing, in every layer,
   whatever the size of the blocks. Only three things can move it while it's on its way: changing the round
   trip, a late press that closes a take that was cut short, and a doubling's choice of half.
7. Setting or measuring the round trip never changes the loop or its undo steps, and nothing that came in
   while measuring ever gets into a loop.
8. When I start again, the next thing that I hear is the loop from its very first sample, whatever the
   round trip and the size of the blocks.
9. Starting again never changes a sample of the loop, or costs me an undo step.
10. A program that uses the looper can be released.
11. Nothing that I played before starting again lands at the new place.
12. When starting again, undo or clear has stopped the recording, a press that I made before it never starts
    recording again.

## Other rules
- The first take isn't an undo step. `clear` removes it, and can't be undone. There's no redo.
- Every layer is an undo step, even a silent one, so that undo never takes the layer before by surprise.
- Undo during a layer removes that layer and stops recording.
- A snap only ever makes a layer longer. If a layer is begun just before a repeat's start, or ended just
  after it, those notes stay in it as a pickup or a tail. If the window holds several starts, a layer
  reaches back to the latest, or runs on to the first.
- A doubling is refused if the doubled loop would be longer than the memory. Each lap takes whole chunks,
  so one that fits only to the sample is refused too, such as 30 s in 60 s at 48 kHz.
- Doubling during a layer makes the rest of it a new layer, so it takes three undos to get back.
- A doubling within the snap window before the whole loop's start makes the next pass the first half.
  Otherwise the pass that's playing is the first half.
- A doubling never waits for the loop's start. So if it comes just before, a layer's last notes before the
  start are only in the second half, as an undo step of their own.
- A press while a layer is running on to a start begins a new layer at once.
- When starting again, undo or clear has ended a take or a layer that was being recorded, a press whose foot
  came down before that call changes nothing. It doesn't even end a layer that's been begun since, and it's
  refused only as any other press would be. A foot at the very moment of the call counts as after it. A call
  that finds the looper just playing, or running on, holds back no press.
- A late press that closes the first take leaves out what was played after the foot came down. A second
  press with the same `late_by` puts that in a layer.
- A late press that ends a layer removes nothing, so up to `max_late` of whatever follows the foot stays in
  the layer, even past the loop's start.
- The first press after a take is cut short still closes the take, if the foot came down by the time that
  the memory was full. Otherwise it begins a layer, which soon can't be undone, as there's no room. If the
  loop has been started again meanwhile, the shorter loop keeps its time from then.
- A late or snapped press doesn't reach back into input that's already in the loop, but it can reach
  input whose layer was undone. A layer never reaches back past starting again, even after an undo.
- If dropping every older step isn't enough, the layer that's being recorded loses its own undo step, and
  goes on recording.
- Silence is a sample of exactly 0, so a host has to gate a noisy input if quiet stretches are to stay
  shared.
- Quiet stretches of a layer can cost undo steps. A layer uses a link for each chunk's length of the phrase
  that it passes, silent or not, and there are four links for each chunk of memory. With 60 s of memory and
  a 20 s loop, whole passes of one short note each leave 10 steps, with two thirds of the chunks free.
- Samples are added as they are, with no fades, clipping or filtering of NaN. A silent sample changes no
  bit of the loop, so the result doesn't depend on the size of the blocks.
- The round trip starts at 0, and can be set in any mode, up to the longest that the settings give.
  Clearing and undoing leave it alone.
- Each output sample is the loop's sample a round trip past the position, going round as often as needed,
  as the loop stands just before that moment's input is added. So the first repeat skips its opening, also
  after a take is cut short, and changing the round trip makes the output jump.
- The position is where the next input lands. Late presses, snapping, running on to the start and a
  doubling's choice of half go by the input and the position, and not by the output.
- A measurement is refused while a take or a layer is being recorded, or a layer is running on.
- With M the longest round trip, a measurement plays M samples of silence, one click of 0.5, and M of
  silence. The mode stays, and any loop moves on unheard. It sounds again from the next sample, even in
  mid-block.
- The echo is the loudest, ignoring sign, of the M + 1 input samples from the click's own moment on. The
  earliest wins a tie, and NaN counts as silence. Its distance from the click is the round trip from the
  moment the measurement ends. If it's quieter than 1/128, there's no echo, and the round trip stays. The
  block in which the measurement ends reports which it was.
- During a measurement, a press, doubling, undo, starting again, setting the round trip or another
  measurement is refused, with that as the reason before any other. Clearing works, and the measurement
  goes on.
- All input during a measurement counts as silence for a later press that reaches back to it, by lateness
  or by a snap. Such a press can still reach the input from before the measurement.
- Starting again puts the position a round trip before the start of the whole loop, even a doubled one,
  going round as often as needed. A layer that's being recorded or running on ends there, and keeps what it
  has. It isn't an undo step, and an undo after it plays on from the new place.
- After starting again, one round trip of input counts as silence, in a layer and for a later press that
  reaches back to it. That's the round trip at the call, even if it's then changed. Starting again once more
  counts afresh. Clearing ends that time, but what has come in by then stays silent.
- With no loop, or during the first take, starting again is refused for the same reason as a doubling.

# Reviews

## 2027-01-07, at 365ef3f

One small bug, which needs a loop that's no longer than the snap window.

**Tried,** from a program that adds the package, and from tests that aren't committed:
- The README's example, the demo and the benchmark.
- 4,000 random sessions of 250 calls against the slow model, with larger chunks, lateness, snap windows and
  round trips than the tests draw, and with infinite samples. All agreed.
- 300 sessions at 48 kHz in which a student restarts, answers each sample through a delay of 11 to 500 ms,
  presses late or snaps, and undoes. Every sample was right.
- Echoes at and past the longest round trip, a full memory, and each gap that README.md and NOTES.md name.
- Times on loops from one sample to a minute. The slowest call was a 250 ms late press on one sample
  doubled 11 times, at 1.4 ms.

### Bug: on a very short loop, a layer that's ended late records almost a whole extra pass
- **Input.** Use `for_rate(48_000, memory_seconds: 60)` with `snap_window: 48_000`. Record a take of 38,400
  samples, and begin a layer at once. Process 39,360 samples, and call `press(late_by: 1_920)`. So the foot
  came down 20 ms before the start, and the press arrives 20 ms after it. Then go on playing.
- **Right answer.** The looper is `:playing`, and records no more. README.md says that if the press arrives
  after the start, the layer stops when it arrives. A press on time stops at that start.
- **What it did.** It was `:finishing`, and mixed the next 37,440 samples into the layer.
- With `for_rate`'s own window it takes a loop of 100 ms or less. With the foot on the start and the press
  100 samples late, a loop of 4,800 records 4,700 more, and a loop of 4,801 records none.

### For the owner to decide
Each of these was seen, and could be what's wanted. The small examples use the take 1 2 3 4 5 6, in chunks
of 2.

1. **Should a press that was meant to end a layer begin one, if a restart overtakes it?** Begin a layer,
   play 10 10 0, restart, play 0, and `press(late_by: 2)`. The foot came down during the layer, but a new
   layer begins, and the practice that follows is recorded. If the real layer was a whole pass, and the
   memory is twice the loop, that pushes out its undo step. An undo that overtakes the press also leaves the
   looper recording.
2. **Should a layer be able to lose its own undo step with no warning?** With 60 s of memory, a whole pass
   over a 31 s loop can't be undone. Nor can the second pass over 15 s doubled, though the memory is twice
   the loop. After a take is cut short, the press that was meant to close it begins such a layer, and
   100 ms later `undo` is refused and the recording goes on. Only `undo_steps()` shows it.
3. **Should a measurement take any sound for the echo?** A steady input of 0.01 with no cable gives
   `:echo_found` and a round trip of 0. So does a cable of 600 ms, past the longest, while a loop of one
   steady level is playing, as the loop's own sound is still coming back.
4. **Where should notes go that are on their way at a restart?** With a round trip of 2, hear 3 4, restart,
   and answer 30 40. If a layer was being recorded, they're lost, though they were played before the
   restart. If one is begun at once, the loop is 1 2 3 4 35 46. A late press doesn't recover notes from
   before a restart either. NOTES.md's two open questions cover the last two.
5. **Should a doubling straight after a restart make the pass that's heard the second half?** With a round
   trip of 2 and no snap window, restart, double, hear 1 2, and layer 10 20. The loop is
   1 2 3 4 5 6 11 22 3 4 5 6, so the next restart opens without the notes. With a snap window of 2 they're
   in the first half. With `for_rate`, it takes a round trip over 100 ms.
6. **Should rule 6 hold just after a late press closes a take that was cut short?** With a memory of 6 and a
   round trip of 2, play the take and 0 0, which gives 3 4. Call `press(late_by: 3)` and `press()`, and
   answer 30 40. The loop is 1 2 3 34 45, so the notes are a sample past what was heard. That keeps the
   foot's time, but NOTES.md doesn't name it as an exception.
7. **Should a snap bring back notes that were just undone?** With a snap window of 2, layer 90 90 from the
   start, undo, and press on time. The loop is 91 92 3 4 5 6 again.
8. **Should quiet passes cost undo steps?** As NOTES.md says, passes of one short note over a 20 s loop
   leave 10 steps, with only 948 of the 2,813 chunks in use.

## 2027-01-07, second review, at 06e99a3

One new bug: a program that uses the looper can't be released. I found no new fault in the sound. The bug
above is still open.

**Tried,** where the first review didn't look:
- Adding the package to a new program, from its folder and from `stet publish`'s archive, and releasing that.
- 3,000 random sessions of 200 calls against the slow model, in an optimized build. They had snap windows and
  round trips longer than the memory, `max_late` equal to it, one undo step, chunks of 1 to 100, one buffer
  for both input and output, and samples of -0 or of any bits. All agreed.
- Times on loops doubled 4 and 11 times, up to 53 minutes long, with a round trip of 500 ms and with
  subnormal samples. The slowest block of 64 took 0.55 ms, and every other took under 0.1 ms.
- README.md's figures for memory, which hold, and settings that are too large to allocate.
- The demo's WAV file, whose header is right and whose bars repeat exactly, before and after the undo. I also
  saved it through a link, and to a folder that doesn't exist.

### Bug: a program that calls `press` or `process` fails `stet release`
- **Input.** In an empty folder, run `stet new . tool`, and empty src/ and test/. Run
  `stet add PATH/TO/THIS/FOLDER music/looper`, as README.md says, and save README.md's first example as
  src/main.stet. Run `stet release`. This was with Stet 55.
- **Right answer.** It writes out/main. SPEC.md asks for a package that other programs import, and a release
  is how they ship.
- **What it did.** It built no release:

      deps/music.looper/core/span.stet:37: not proved: no proof was found. The search reached its limit at the end of the function.
        It couldn't prove `wrap(wrap(count, size) + more, size) == wrap(count + more, size)`.
        76 more claims are held up by this one, ...
      release: FAILED: the claim at deps/music.looper/core/span.stet:37 isn't proved.

- One call of `press` or of `process` is enough. A program that only makes a looper and calls `clear` or
  `length` is released.
- That program's `stet prove` fails in the same way, with or without `--thorough`. So does its release with
  `--fresh`, under another scope, from the published archive, or with this project's proofs/found/ copied in.
- It's easy to miss. This package's own `stet release` passes, and so do the program's `stet check`,
  `stet build` and `stet prove deps`. The built example prints the right samples.

### For the owner to decide
These follow the eight above. Each was seen with `for_rate(48_000, memory_seconds: 60)`, and could be what's
wanted.

9. **Should a press snap to the start of a doubled loop's second half?** Record 2 s and double it. Play a note
   from the start of the second half, and press 60 ms into it. Those 2,880 samples are lost, though at the
   start of the first half they're all kept. The halves sound the same until one has a layer, so the student
   can't hear which start will snap.
10. **Should a late press reach back past `clear`?** Record 100 ms of a layer, clear, play 10 ms of silence,
    and call `press(late_by: 1_920)`. The foot came down to end the layer, but a new take begins, and opens
    with 1,440 samples of the layer that was erased. Question 1 asks the same of a restart and an undo.

## 2027-01-07, what became of these

Both bugs are fixed. The owner had questions 1, 4, 9 and 10 mended as faults, and settled the rest as built.
NOTES.md has the rules that now hold.

# looper

This is a loop recorder for practicing musicians, as a Stet package. A student records a phrase, and plays
over it as it repeats. They can double the loop, undo what they added, and start again from the top.

It's made to run in an audio callback. All of its memory is set aside beforehand, and the work of each block
of audio and each press of the pedal is bounded, however long the loop is.

## Recording, layering and undoing

The student has one foot pedal. The first press begins a recording, which is called the *first take*. The
second press closes that take, and it begins to repeat as the *loop*. After that, presses begin and end
*layers* in turn. What's played during a layer is added to the loop, and undo takes the newest layer out.

Add the package to your program with `stet add PATH/TO/THIS/FOLDER music/looper`. Then save this as
src/main.stet, and run it with `stet run src/main.stet`.

```stet
import music/looper { Looper, Settings }

fn main() {
  var looper = Looper(Settings.for_rate(48_000, memory_seconds: 60))
  var output = [F32(0); 4]
  silence = [F32(0); 4]

  // Record a first take of four samples.
  looper.press()
  _ = looper.process([1.0, 2.0, 3.0, 4.0], edit output)
  looper.press()

  // Play a layer over it, and listen.
  looper.press()
  _ = looper.process([0.5, 0.5, 0.5, 0.5], edit output)
  looper.press()
  _ = looper.process(silence, edit output)
  Console.print("{output}")  // [1.5, 2.5, 3.5, 4.5]

  // Undo the layer, and listen again.
  looper.undo()
  _ = looper.process(silence, edit output)
  Console.print("{output}")  // [1, 2, 3, 4]
}
```

Audio is one channel of F32, and every length and time is a count of samples. **Make all calls on one
thread.** So pass the pedal's events to your audio callback, and make those calls there, between blocks.

| Call | What it does |
|-|-|
| `process(input, edit output)` | It takes a block of input of any size, and fills the output with the loop. The input isn't passed through. |
| `press(late_by = 0)` | It's a press of the pedal, whose foot came down `late_by` samples ago. |
| `double()` | It repeats the loop to twice its length, so that later layers can differ between the halves. |
| `undo()` | It takes back the newest *undo step*, which is a layer or a doubling. The loop plays on from the same place. |
| `restart()` | It starts again at once, so the next output is the whole loop's first sample. Any layer ends, and keeps what it has. This isn't an undo step. |
| `clear()` | It erases the loop and its undo steps. |
| `set_round_trip(samples)`, `measure_round_trip()` | These make up for the sound card's delay, as described below. |
| `copy_to(edit output)` | It copies out the whole loop. **This can hold up the audio,** as it takes about 1 ms for a minute at 48 kHz. |
| `mode`, `length()`, `position()`, `undo_steps()`, `used_chunks()`, `round_trip`, `is_measuring()` | These are for a display. The *position* is where in the loop the next input lands. |

`press`, `double`, `undo`, `restart`, `set_round_trip` and `measure_round_trip` fail with a `Refusal` when
they can't be done, and then change nothing. Three mistakes cause a panic: settings that are out of range or
too large to allocate, a buffer of the wrong size, and `copy_to` during the first take.

## Late presses and snapping

A pedal's message takes time to arrive, so the looper remembers the last moments of its input. With
`late_by`, a take or a layer begins back where the foot came down, and the first take ends back there. A
layer that's ended late keeps all that was played until the press arrived.

A foot is seldom exactly on the beat, either. A *start* is a moment at which the first take begins to repeat,
so a doubled loop has several. A press near a start *snaps* to it. A layer that's begun just after one reaches
back to it, and a layer that's ended just before one runs on to it. If that press only arrives after the
start, the layer stops then.

A layer never reaches back past input that's already in the loop, or past a `restart`. If `restart`, `undo` or
`clear` has stopped the recording since the foot came down, the press changes nothing.

## Memory and settings

The loop is stored in *chunks*, which are runs of samples of one size. A layer copies the chunks that it adds
sound to, and its undo step holds the old ones. When memory runs short, the oldest undo steps are dropped.

**Allow twice the loop's length to undo a whole pass over it.** If dropping every older step isn't enough, the
layer that's being recorded loses its own.

If the first take fills the memory, it's *cut short* and becomes the loop, and `process` returns
`:take_cut_short`. **Show the student that,** as their next press will begin a layer.

| Setting | From `for_rate` | What it is |
|-|-|-|
| `memory` | as given | The room for the loop and its undo steps, rounded up to whole chunks. It's also the longest loop. Each repeat in a doubled loop counts as whole chunks. |
| `max_late` | 250 ms | The largest `late_by`. |
| `snap_window` | 100 ms | How near a start a press has to be, to snap to it. |
| `chunk_size` | 1,024 | How many samples a chunk holds. |
| `max_undo_steps` | 64 | How many undo steps are kept. One more pushes out the oldest. |
| `max_doublings` | 4 | How often a loop can be doubled. |
| `max_round_trip` | 500 ms | The longest delay of the sound card that can be set or measured. It's 0 if left out. |

With those settings, a minute of memory at 48 kHz takes about 13 MB. **Raising `max_doublings` is costly.**
That minute takes 22 MB with 8 doublings, and 132 MB with 12 or more.

## The sound card's delay

The *round trip* is how long sound takes to leave the sound card and come back. It would make each layer late
against the one before. So the looper runs its output that far ahead of the position, and a note that's played
in time lands on the sample that was heard.

The round trip starts at 0, and only setting or measuring it changes it. If you know it, set it in any mode,
as in `looper.set_round_trip(576)` for 12 ms at 48 kHz. The output jumps when it changes, and the first take's
first repeat skips that much of its opening.

`restart` skips none of the opening, so it puts the position a round trip before the whole loop's start. For
that long, the input is still what was played before, so it counts as silence.

If you don't know the round trip, have the student hold the microphone to the speaker, or connect a cable.
Call `measure_round_trip` while nothing is being recorded, and keep calling `process`. The output is
`max_round_trip` of silence, one click of 0.5, and as much silence again, which is a second with `for_rate`.
The echo is the loudest input from the click on, or the earliest in a tie. The last block returns
`:echo_found` if it has set the round trip, or `:no_echo` if nothing was as loud as 1/128.

Meanwhile any loop moves on unheard, every call that can fail is refused with `:measuring`, and the input
counts as silence for a later press. **Don't add the input to the output during a measurement,** or it will
feed back.

**Any louder noise is taken for the echo,** so a cough or a ringing string gives a wrong round trip. Ask for
quiet, and show the student the result.

**A press's lateness is counted back along the input,** from the last sample given to `process`, and the
looper doesn't adjust it for the round trip. If the pedal's message takes 40 ms to arrive, and a note that's
played with the foot takes 12 ms, then `late_by` is 28 ms. If the message arrives first, hold it until that
input has been processed.

## The demo

The demo measures the round trip of a simulated sound card, and plays a short session through that card with
a synthesized guitar. It draws the loop after each step, and saves the sound.

    stet build demo/main.stet -o tmp/demo
    tmp/demo tmp/session.wav

## How it works

The loop is a circular chain of *links* (core/chain.stet), with one for each chunk's length of the first take.
A *lap* is one trip around the chain, and each link says which chunk is heard on each lap. So doubling only
doubles the number of laps, which share their chunks.

A layer swaps the links that it passes for copies (core/tape/layers.stet). The old links stay joined, so undo
splices them back in one go. Chunks and links come from queues (core/pool.stet), and an undo step holds its
place in each. So undoing or dropping a step frees its memory without visiting any of it.

For the proofs, the looper also keeps the loop as a plain list, and a copy of its memory for each undo step.
core/version.stet and the core/*_rules.stet files tie those to the real memory. None of that is built into a
program.

bench/main.stet times the calls. On one x86-64 machine, with a ten-minute loop, a block of 64 samples took
0.05 µs to play and 0.1 µs to add to a layer, and a press that was 250 ms late took under 3 µs. A round trip
of 500 ms adds about 0.1 µs to a block.

## What's proved

The proofs hold for all settings, all input and any order of calls. rules.stet says exactly what each call
does, and proved.stet has short sessions for the rules in NOTES.md. These are the three main promises.

1. **Undo restores the previous loop sample for sample.** Every bit is the same, except that all NaNs count
   as one.
2. **A press near a start snaps to it without losing the notes already played.** Each note of a layer is in
   the loop once, in its place, even if the press was late. Input that counts as silence, during a measurement
   or just after `restart`, is left out.
3. **When memory runs short, the oldest undo steps go, and no sound of the loop does.** A layer always finds
   room. A step goes only when there are more than `max_undo_steps`, or the chunks or links run out.

These are proved too.

- Outside a measurement, the output is the loop, a round trip ahead and with no gap, whatever the size of the
  blocks. The first take is kept as it was played.
- If the round trip is right, a note that's played in time lands on the sample that was heard. Rule 6 in
  NOTES.md names the three calls that can move a note that's on its way.
- Doubling, starting again and measuring do what's described above. Nothing from before `restart` lands at the
  new place, if the round trip was right, and a press from before the recording was stopped begins nothing.
- Neither a doubling nor a silent block of a layer copies a chunk, and a refused call changes nothing.
- No call that changes the looper allocates, frees or hangs. Its moves from link to link have a bound that
  doesn't depend on the loop, which looper.stet gives for each call.
- Apart from the three mistakes above, no call panics, unless a count passes 2^62 with no `clear`. That's
  three million years of samples at 48 kHz.

## What's only tested

The tests in tests/ are examples, and random sessions that are compared bit for bit with a slow model. Only
they check these things.

- A layer with sound in it copies only the chunks that it adds sound to, and each just once. So undo steps
  last as long as they could, and `used_chunks` is right.
- The right doublings are refused, and a call outside a measurement gives the right `Refusal`.
- A late press gives the loop that a press on time would have, if only blocks came in between. That leaves out
  a press that ends a layer, and one whose foot came down during a measurement. This is proved only for closing
  the first take, and for a layer that's begun from plain playing and doesn't snap.

The scripts in test/ check these.

- Work other than moving from link to link doesn't grow with the loop. They time every kind of call in every
  mode, on very long loops that are doubled at most once. Copying a link does take a step for each lap, up to
  the limit that `max_doublings` sets.
- A session with twenty minutes of memory plays the right samples, and causes next to no page faults.
- A program that uses the looper can be released, and the example above prints what it says.

# looper

A loop recorder for practicing musicians, as a Stet package. Record a phrase, play layers over it as it
repeats, double it, and undo. It's made to run in an audio callback: all of its memory is set aside at
the start, and the settings bound the work of each block and press, however long the loop is.

## Using it

Add it to your program with `stet add PATH/TO/THIS/FOLDER music/looper`.

```stet
import music/looper { Looper, Settings }

fn main() {
  var looper = Looper(Settings.for_rate(48_000, memory_seconds: 60))
  var output = [F32(0); 4]

  looper.press()  // Begin the first take.
  _ = looper.process([1.0, 2.0, 3.0, 4.0], edit output)
  looper.press()  // Close it into a loop.

  _ = looper.process([0.5, 0.5, 0.5, 0.5], edit output)
  looper.press(late_by: 4)  // This press was late, so the layer has the block above.
  _ = looper.process([0.0, 0.0, 0.0, 0.0], edit output)
  Console.print("{output}")  // [1.5, 2.5, 3.5, 4.5]

  looper.undo()
  _ = looper.process([0.0, 0.0, 0.0, 0.0], edit output)
  Console.print("{output}")  // [1, 2, 3, 4]
}
```

Audio is one channel of F32, and lengths and times are counts of samples. Make all calls on one thread,
so pass pedal events to your audio callback and make them there, between blocks.

| Call | What it does |
|-|-|
| `process(input, edit output)` | Takes a block of any size, and gives the loop's sound from a round trip ahead, without the input. It returns `:take_cut_short` if the first take filled the memory and became the loop. Show the player that, as their next press will begin a layer. It returns `:echo_found` or `:no_echo` if a measurement ended. |
| `press(late_by = 0)` | The pedal. It begins the first take, then closes it, and then begins and ends layers in turn. `late_by` is how long ago the foot came down, counted back along the input. A layer that's ended late keeps what was played in that time. If `restart`, `undo` or `clear` has stopped the recording in that time, the press changes nothing. |
| `double()` | Repeats the loop to twice its length, so that later layers can differ between the halves. |
| `undo()` | Takes back the newest layer or doubling, and plays on from the same place. |
| `restart()` | Starts the loop again from the top, at once, so the next output is the whole loop's first sample. It ends any layer, which keeps what it has, and a later layer can't reach back past it. It isn't an undo step. |
| `clear()` | Erases the loop and its undo steps. |
| `set_round_trip(samples)` | Says how long sound takes to leave the sound card and come back. |
| `measure_round_trip()` | Begins to find that out, with a click. |
| `copy_to(edit output)` | Copies out the whole loop, once the first take is closed. Its work does grow with the loop (about 1 ms for a minute at 48 kHz), so it can hold up the audio. |
| `mode`, `length()`, `position()`, `undo_steps()`, `used_chunks()`, `round_trip`, `is_measuring()` | For a display. |

`press`, `double`, `undo`, `restart`, `set_round_trip` and `measure_round_trip` fail with a `Refusal` when
they can't be done, and then change nothing.

| Setting | From `for_rate` | What it is |
|-|-|-|
| `memory` | as given | The longest loop, once it's rounded up to whole chunks. What the loop doesn't use holds undo steps, so allow twice the loop to undo a whole pass. Each repeat of a doubled phrase counts as whole chunks. |
| `max_late` | 250 ms | The largest `late_by`. |
| `snap_window` | 100 ms | A layer that's begun this soon after a start reaches back to it, and one that's ended this soon before a start runs on to it. In a doubled loop, every repeat of the first take has a start. |
| `chunk_size` | 1,024 | How many samples are copied at a time. |
| `max_undo_steps` | 64 | One more pushes out the oldest. |
| `max_doublings` | 4 | How often a loop can be doubled. |
| `max_round_trip` | 500 ms | The longest round trip that can be set or measured. It's 0 if left out. |

With those settings, a minute of memory at 48 kHz takes about 13 MB. Of that, the links take 16 bytes
for each chunk and each lap that `max_doublings` allows, up to a lap for each chunk. So raising it is
costly: that minute takes 22 MB with 8 doublings, and 132 MB with 12 or more.

## The round trip

Sound takes time to leave the sound card and come back, which would make each layer late against the one
before. So the looper runs its output ahead by that round trip, and a note that's played in time with it
lands on the sample that was heard. The round trip starts at 0. If you know it, set it between blocks, in
any mode:

```stet
looper.set_round_trip(576)  // 12 ms at 48 kHz
```

The output jumps when the round trip changes, and a take's first repeat skips that much of its opening.
`position()` is still where the next input lands.

`restart()` skips none of the opening, so it puts the position a round trip before the start. For that
long, the input is still what was played before, so it counts as silence. A layer that's begun at once has
just what was played from the top.

If you don't know it, have the student hold the microphone to the speaker, or connect a cable, and measure
it while nothing is being recorded:

```stet
looper.measure_round_trip()

// Then, in the audio callback:
match looper.process(input, edit output) {
  :echo_found => {}  // looper.round_trip has been set.
  :no_echo => {}     // Nothing was as loud as 1/128, so the round trip is as it was.
  :ok | :take_cut_short => {}
}
```

The output is `max_round_trip` of silence, one click of 0.5, and as much silence again, which is a second
with `for_rate`. Any loop moves on unheard. Until the end, every call that can fail is refused with
`:measuring`, and nothing that comes in ever gets into a loop. Don't add the input to the output meanwhile,
or it will feed back.

**Any louder noise is taken for the echo.** The looper only picks the loudest input from the click on, so a
cough or a ringing string gives a wrong round trip. Ask for quiet, and show the student the result.

**A press's lateness is counted back along the input,** from the last sample given to `process`, and the
looper doesn't adjust it for the round trip. If the pedal's message takes 40 ms to arrive, and a note that's
played with the foot takes 12 ms, then `late_by` is 28 ms. If the message arrives first, hold it until that
input has been processed.

## The demo

It measures the round trip of a simulated sound card, and plays a short session through that card with a
synthesized guitar. It draws the loop after each step, and saves the sound.

    stet build demo/main.stet -o tmp/demo
    tmp/demo tmp/session.wav

## How it works

- The loop is a circular chain of links (core/chain.stet), each pointing to a chunk of samples for each
  lap. Doubling only doubles the number of laps, which share their chunks. The chain keeps its first link,
  so starting again only walks a round trip back from there.
- A layer swaps the links that it passes for copies, and copies a chunk when it first adds sound to it
  (core/tape.stet). The old links stay joined as an arc, so undo splices them back in one go.
- Chunks and links come from queues (core/pool.stet), and an undo step holds its place in each. So
  undoing or dropping a step frees its memory without visiting any of it.
- Each block finds its output by walking a round trip along the chain, so the round trip takes no memory.
  Nor does a measurement (core/measurement.stet), which keeps just the loudest sample so far.
- For the proofs, the tape also keeps the loop as a plain list, and a copy of its memory for each undo
  step. core/version.stet and the core/*_rules.stet files tie those to the real memory. None of that is
  built into a program.

bench/main.stet times the calls. On one x86-64 machine, with a ten-minute loop, a block of 64 samples
took 0.05 µs to play and 0.1 µs to overdub, and a press that was 250 ms late took under 3 µs. A
round trip of 500 ms adds about 0.1 µs to a block.

## What's proved, and what's tested

These are proved for all settings, all input and any order of calls. rules.stet says what each call
does, and proved.stet has the promises as short sessions. "The same" means every bit, except that all
NaNs count as one.

- **What you hear is the loop.** The first take is kept as it was played, from where the foot came down
  to where it came down again, or until the memory was full if that came first. Outside a measurement,
  `process` plays it a round trip ahead with no gap, whatever the size of the blocks, and `copy_to` gives
  the same samples.
- **Undo is exact.** It brings back the same loop as before the newest layer or doubling, and plays on
  from the same place. It's refused only when no step is left, or during a measurement.
- **Each note of a layer is in the loop once, in its place,** however quiet it is. A late press adds the
  input since the foot came down, or since a repeat's start if it snaps, but never reaches back past
  input that's already in the loop, or past a `restart`.
- **Nothing that was played before starting again lands at the new place.** One round trip of input after
  a `restart` counts as silence, in a layer and for a press that reaches back to it. So the notes that
  were on their way are in no layer, if the round trip was right at the call.
- **A layer that's ended just before a repeat's start runs on to it,** and no further. If the press only
  arrives after the start, the layer stops then, on a loop of any length.
- **A layer's note that's played in time lands on the sample that was heard,** if the round trip is right,
  and the loop doesn't jump while the note is on its way. It jumps when the round trip is changed, and when
  a late press closes a take that was cut short. A doubling in that time can put the note at the same place
  in the second half.
- **Starting again plays the loop from its very first sample,** whatever the round trip and the size of the
  blocks. It ends any layer, and changes no sample and no undo step. It's refused only with no loop, during
  the first take, or during a measurement.
- **A press from before the recording was stopped never starts it again.** Once `restart`, `undo` or `clear`
  has ended a take or a layer that was being recorded, a press whose foot came down before that call begins
  nothing. A layer that's only running on doesn't count, as it has had its press.
- **A measurement** plays the silence and the click above. The echo is the loudest sample from the click on,
  or the earliest in a tie, unless it's under 1/128. Only a measurement and `set_round_trip` change the
  round trip. Neither changes the loop or its undo steps, and a press that reaches back into a measurement
  finds silence there.
- **A shortage of memory never costs sound.** A layer always finds room, and changes no sample but those
  that it plays a sound over. Undo steps go oldest first, and only when there are more than
  `max_undo_steps`, or the chunks or links run out. Even the layer that's being recorded can lose its step.
- **Doubling** gives the same loop twice. Neither it nor a silent block copies a chunk.
- **A refused call changes nothing.**
- **A good call can't panic.** That covers every call on a looper once it's made. The one exception is a
  count of samples, chunks or links that passes 2^62 with no `clear`, which is three million years of
  samples at 48 kHz.
- **`process`, `press`, `double`, `undo`, `restart`, `clear`, `set_round_trip` and `measure_round_trip`**
  never allocate or free memory, and never hang. Their moves from link to link have a bound that doesn't
  depend on the loop:
  - A block makes at most 3 for each sample, plus 1. A round trip adds 2 for each sample of the block and
    of the round trip.
  - A press makes at most 4 for each sample of `late_by` and `snap_window`, plus 1.
  - `restart` makes at most 1 for each sample of the round trip. A late press that then closes the take
    can make those moves again.
  - `undo` makes at most 2, and the rest make none.
- **`for_rate`** gives the 250 ms, 100 ms and 500 ms above, rounded down to whole samples.

Only tested, by examples and by comparing random sessions with a slow model, bit for bit, on samples
from past full scale down to the faintest:
- A layer with sound in it copies only the chunks that it adds sound to, and each just once. So it's
  only tested that undo steps last as long as they could, and that `used_chunks` is right.
- Which doublings are refused for `max_doublings` or for memory, and which `Refusal` a call gives outside
  a measurement.
- A late press gives the loop that a press on time would have, unless it ends a layer or the foot came down
  during a measurement. It's also proved for closing the take, and for a layer that's begun from plain
  playing and doesn't snap. All of this supposes that only blocks came in between.

Bounded work is proved only for moves along the chain, which are counted as calls of `Chain.next` and
`Chain.previous`. Copying a link also takes a step for each lap, so that grows as the loop is doubled, up
to the limit that `max_doublings` sets. Other work is timed by scripts, on loops that are doubled at most
once. One makes every kind of call in every mode, near the start and away from it, with and without a
round trip or memory to spare, on a loop of 100,000 chunks. Another times the main calls on a million. A
third measures the longest round trip in a session with twenty minutes of memory. It checks the samples
that are played before and after, and that the session causes next to no page faults.

That a program which uses the looper can be released is tested by a script too. It releases the first
example above, a program that makes every call, and one for each call.

Checked at run time, with a panic: settings that are out of range or too large to allocate, a buffer of
the wrong size, and `copy_to` during the first take.

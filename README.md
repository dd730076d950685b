# looper

A loop recorder for practicing musicians, as a Stet package. Record a phrase, play layers over it as it
repeats, double it, and undo. It's made to run in an audio callback: all of its memory is set aside at
the start, and no block or press takes more work because the loop is longer.

## Using it

Add it to your program with `stet add PATH/TO/THIS/FOLDER music/looper`.

```stet
import music/looper { Looper, Settings }

fn main() {
  var looper = Looper(Settings.for_rate(48_000, memory_seconds: 60))
  var output = [F32(0); 4]

  looper.press()  // Begin the first take.
  _ = looper.process([1.0, 2.0, 3.0, 4.0], edit output)
  looper.press()  // Close it into a loop.

  _ = looper.process([0.5, 0.5, 0.5, 0.5], edit output)
  looper.press(late_by: 4)  // This press was late, so the layer has the block above.
  _ = looper.process([0.0, 0.0, 0.0, 0.0], edit output)
  Console.print("{output}")  // [1.5, 2.5, 3.5, 4.5]

  looper.undo()
  _ = looper.process([0.0, 0.0, 0.0, 0.0], edit output)
  Console.print("{output}")  // [1, 2, 3, 4]
}
```

Audio is one channel of F32, and lengths and times are counts of samples. Make all calls on one thread,
so pass pedal events to your audio callback and make them there, between blocks.

| Call | What it does |
|-|-|
| `process(input, edit output)` | Takes a block of any size, and gives the loop's sound, without the input. It returns `:take_cut_short` if the first take filled the memory and became the loop. |
| `press(late_by = 0)` | The pedal. It begins the first take, then closes it, and then begins and ends layers in turn. `late_by` is how long ago the foot came down. |
| `double()` | Repeats the loop to twice its length, so that later layers can differ between the halves. |
| `undo()` | Takes back the newest layer or doubling, and plays on from the same place. |
| `clear()` | Erases the loop and its undo steps. |
| `copy_to(edit output)` | Copies out the whole loop, once the first take is closed. Its work does grow with the loop. |
| `mode`, `length()`, `position()`, `undo_steps()`, `used_chunks()` | For a display. |

`press`, `double` and `undo` fail with a `Refusal` when they can't be done, and then change nothing.

| Setting | From `for_rate` | What it is |
|-|-|-|
| `memory` | as given | The longest loop. What the loop doesn't use holds undo steps. |
| `max_late` | 250 ms | The largest `late_by`. |
| `snap_window` | 100 ms | A layer that's begun this soon after the loop's start reaches back to it, and one that's ended this soon before the start runs on to it. |
| `chunk_size` | 1,024 | How many samples are copied at a time. |
| `max_undo_steps` | 64 | One more pushes out the oldest. |
| `max_doublings` | 4 | How often a loop can be doubled. |

With those settings, a minute of memory at 48 kHz takes about 13 MB.

## The demo

It plays a short session with a synthesized guitar, draws the loop after each step, and saves the sound.

    stet build demo/main.stet -o tmp/demo
    tmp/demo tmp/session.wav

## How it works

- The loop is a circular chain of links (core/chain.stet), each pointing to a chunk of samples for each
  lap. Doubling only doubles the number of laps, which share their chunks.
- A layer swaps the links that it passes for copies, and copies a chunk when it first adds sound to it
  (core/tape.stet). The old links stay joined as an arc, so undo splices them back in one go.
- Chunks and links come from queues (core/pool.stet), and an undo step holds its place in each. So
  undoing or dropping a step frees its memory without visiting any of it.

bench/main.stet times the calls. On one x86-64 machine, with a ten-minute loop, a block of 64 samples
took 0.05 µs to play and 0.1 µs to overdub, and a press that was 250 ms late took under 3 µs.

## What's proved, and what's tested

Proved:
- `process`, `press`, `double`, `undo` and `clear` never allocate or free memory, and never hang.
- The place that's worked out for a layer to begin is never after the foot came down. It's the loop's
  start if that had just gone by, and otherwise it's where the foot came down. Putting the notes there
  is only tested.

Only tested, by examples and by comparing random sessions with a slow model, sample for sample:
- Undo restores the previous loop exactly.
- Late and snapped presses put each note in the loop once, in its place.
- When memory runs short, only undo steps go, oldest first, and no more of them than needed.
- A layer copies only the chunks that it adds sound to, and doubling copies none.

Bounded work is only tested too: a script checks that each call stays quick on a loop of a million
chunks. Another checks every sample of a session with twenty minutes of memory, and that it causes next
to no page faults.

Indexes, settings and the sizes of buffers are checked at run time, and a bad one panics. It isn't
proved that the looper's own indexes are always good.

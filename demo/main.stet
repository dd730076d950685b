// A student's practice session, with a synthesized guitar, a slow sound card and a foot that's
// never quite on time. It measures the card's round trip, and then draws the loop after each step.
// Given a file's name, it also saves what the student heard after the measurement.

import io
import looper { Looper, Settings }
import ./sound { Note, sample_rate }

const block_size = 128
const beat = sample_rate / 2
const bar = 4 * beat

// The pedal's messages take 40 ms to arrive.
const pedal_delay = sample_rate * 40 / 1000

// What's played in the room reaches the looper 12 ms later. The looper has to find that out.
const card_delay = sample_rate * 12 / 1000

type Session { looper: Looper, guitar: List<F32>, heard: List<F32> = [] }

fn main() {
  settings = Settings.for_rate(sample_rate, memory_seconds: 12)
  var session = Session { looper: Looper(settings), guitar: sound.pluck(score(), 10 * bar) }

  measure(edit session.looper)

  session.press_at(0)
  session.press_at(bar)
  session.show("Record a bass line")

  // This foot is 60 ms behind the downbeat, and then 60 ms ahead of it.
  off_beat = sample_rate * 60 / 1000
  session.press_at(2 * bar + off_beat)
  session.press_at(3 * bar - off_beat)
  session.play_until(3 * bar + card_delay)
  session.show("Add a chord. The press is late, but its attack is kept")

  session.looper.double()
  session.show("Double the loop, which copies nothing")

  session.press_at(4 * bar)
  session.press_at(5 * bar)
  session.show("Fumble a tune in the second half")

  session.play_until(6 * bar)
  session.looper.undo()
  session.show("Undo it")

  session.press_at(6 * bar)
  session.press_at(7 * bar)
  session.show("Play it right")

  session.play_until(9 * bar)
  if Env.args() is [file] { io.save("{file}", sound.wav(session.heard)) }
}

// The student holds the microphone to the speaker, which it picks up at a fifth of the level.
fn measure(edit looper: Looper) {
  var speaker = List<F32>(), output = [F32(0); block_size]
  looper.measure_round_trip()
  while looper.is_measuring() {
    input = through_card(speaker, speaker.size, block_size).map(sample => 0.2 * sample)
    match looper.process(input, edit output) {
      :echo_found => Console.print("Measure the round trip ({looper.round_trip} samples)")
      :no_echo => Console.print("The click had no echo")
      :ok | :take_cut_short => {}
    }

    speaker.extend(output)
  }
}

// The block of input that begins at `start`, given the sound in the room.
fn through_card(room: [F32], start: Int, size: Size) -> List<F32> {
  List.filled_by(size, i => if start + i < card_delay { 0.0 } else { room[start + i - card_delay] })
}

// What the student plays, by the bar and the beat.
fn score() -> List<Note> {
  bass = [(0.0, 45), (1.5, 45), (2.0, 52), (3.0, 43)]
  chord = [(0.0, 57), (0.04, 60), (0.08, 64)]
  fumbled = [(0.5, 76), (1.2, 75), (1.4, 70)]
  tune = [(0.5, 76), (1.0, 74), (1.5, 72), (2.5, 69)]
  in_bar(0, bass) + in_bar(2, chord) + in_bar(4, fumbled) + in_bar(6, tune)
}

fn in_bar(number: Int, notes: [(F64, Int)]) -> List<Note> {
  notes.map(((beats, pitch)) => {
    offset = (beats * F64(beat)).to_int() else panic("a beat is finite")
    Note { start: number * bar + offset, pitch }
  })
}

// This stands in for an audio driver, which would call `process` from its callback.
fn Session.play_until(edit self, end: Int) {
  var output = [F32(0); block_size]
  while @heard.size < end {
    start = @heard.size
    input = through_card(@guitar, start, min(block_size, end - start))
    if @looper.process(input, edit output[..input.size]) is :take_cut_short {
      Log.line("the first take filled the memory")
    }

    for i in 0..input.size { @heard.push(@guitar[start + i] + output[i]) }
  }
}

// Lateness is counted back along the input, which is itself a round trip behind the student.
fn Session.press_at(edit self, foot_down: Int) {
  @play_until(foot_down + pedal_delay)
  @looper.press(late_by: pedal_delay - @looper.round_trip)
}

fn Session.show(self, step: Str) {
  var samples = List.filled(@looper.length(), F32(0))
  @looper.copy_to(edit samples)
  Console.print("{step} ({@looper.used_chunks()} chunks, {@looper.undo_steps()} to undo)")
  Console.print("  {sound.outline(samples, beat / 8)}")
}

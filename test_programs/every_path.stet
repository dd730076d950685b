// Makes every kind of call in every kind of state, and checks that none goes through the whole
// loop. Each call is timed, even those that only lead to the state. With chunks of one sample, this
// loop has 100,000 links, and a walk of them takes several times the limit.
//
// This finds a walk on a rare path. bounded_work.stet times just the main calls, on a longer loop.

import looper { Looper, Mode, Settings }
import ./stopwatch { Stopwatch }

const phrase = 100_000
const block_size = 8
const limit = 30us

// A scene is played again while any call's best time is over the limit, as the machine may be busy.
const tries = 12

// What the looper has been through.
type Past =
  | first_take
  | doubled
  | out_of_chunks
  | out_of_links
  | out_of_steps
  | cut_short
  | just_cut_short
  | just_cut_short_and_restarted

type Place = just_after_start | middle | just_before_start

type Call =
  | quiet_block
  | loud_block
  | press
  | late_press
  | double
  | undo
  | restart
  | clear
  | set_round_trip
  | measure

data Scene { past: Past, mode: Mode, place: Place, round_trip: Size, call: Call }

type Stage { looper: Looper, watch: Stopwatch<Call> = Stopwatch() }

fn main() {
  settings = Settings {
    memory: 2 * phrase,
    max_late: block_size,
    snap_window: block_size,
    chunk_size: 1,
    max_undo_steps: 10,
    max_doublings: 1,
    max_round_trip: block_size,
  }

  var stage = Stage { looper: Looper(settings) }
  for past in Past.all {
    for mode in Mode.all {
      for place in Place.all {
        if not can_happen(past, mode, place) { continue }
        for round_trip in [0, block_size] {
          for call in Call.all { stage.check(Scene { past, mode, place, round_trip, call }) }
        }
      }
    }
  }
}

fn can_happen(past: Past, mode: Mode, place: Place) -> Bool {
  match mode {
    :empty => place == :middle
    :recording => past == :first_take
    :playing | :overdubbing => true
    :finishing => place == :just_before_start
  }
}

fn Stage.check(edit self, scene: Scene) {
  @watch = Stopwatch()
  for _ in 0..tries {
    @watch.begin_round()
    @perform(scene)
    if @watch.first_over(limit) is none { return }
  }

  slow = @watch.first_over(limit) else panic("a call was slow")
  Console.print("In {scene}, call {slow + 1} of {@watch.timings.size} was {@watch.timings[slow]}")
  panic("that call took too long")
}

fn Stage.perform(edit self, scene: Scene) {
  @make(:clear)
  @make(:set_round_trip, 0)
  @make(:press)
  if scene.mode == :recording {
    // A take that's at the end of the memory is cut short by the next block.
    @play(distance_to(scene.place, 2 * phrase), :loud_block)
  } else {
    @go_through(scene.past)
    if scene.mode is :overdubbing | :finishing { @make(:press) }
    @play(distance_to(scene.place, @looper.length()), :loud_block)
    if scene.mode == :finishing { @make(:press) }
    if scene.mode == :empty { @make(:clear) }
  }

  if @looper.mode != scene.mode { panic("{scene} wasn't reached") }
  @make(:set_round_trip, scene.round_trip)
  @make(scene.call)

  // A measurement ends in the middle of the last of these blocks.
  @play(3 * block_size, :loud_block)
}

// Goes from the start of the first take to the start of a loop that's playing.
fn Stage.go_through(edit self, past: Past) {
  if past is :cut_short | :just_cut_short | :just_cut_short_and_restarted {
    @play(if past == :cut_short { 4 * phrase } else { 2 * phrase + 1 }, :loud_block)
    if past == :just_cut_short_and_restarted {
      @make(:set_round_trip, 1)
      @make(:restart)
      @play(1, :loud_block)
    }

    return
  }

  @play(phrase, :loud_block)
  @make(:press)
  match past {
    :first_take | :cut_short | :just_cut_short | :just_cut_short_and_restarted => {}
    :doubled => @make(:double)
    :out_of_chunks => @add_layers(2, phrase, :loud_block)
    :out_of_links => @add_layers(7, phrase, :quiet_block)
    :out_of_steps => @add_layers(10, phrase / 10, :loud_block)
  }
}

fn distance_to(place: Place, length: Int) -> Int {
  match place {
    :just_after_start => block_size / 2
    :middle => length / 2
    :just_before_start => length - block_size / 2
  }
}

fn Stage.add_layers(edit self, count: Int, size: Int, block: Call) {
  for _ in 0..count {
    @make(:press)
    @play(size, block)
    @make(:press)
  }
}

fn Stage.play(edit self, size: Int, block: Call) {
  for done in 0..size by block_size { @make(block, min(block_size, size - done)) }
}

// Makes a call, and keeps its best time. A refusal has to be quick too.
fn Stage.make(edit self, call: Call, size: Int = block_size) {
  input = [if call == :loud_block { F32(0.5) } else { F32(0) }; block_size]
  var output = [F32(0); block_size]

  edit looper = @looper
  @watch.time(call, () => {
    match call {
      :quiet_block | :loud_block => _ = looper.process(input[..size], edit output[..size])
      :press => looper.press() catch _ {}
      :late_press => looper.press(late_by: block_size) catch _ {}
      :double => looper.double() catch _ {}
      :undo => looper.undo() catch _ {}
      :restart => looper.restart() catch _ {}
      :clear => looper.clear()
      :set_round_trip => looper.set_round_trip(size) catch _ {}
      :measure => looper.measure_round_trip() catch _ {}
    }
  })
}

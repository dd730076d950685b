// Measures the round trip, by playing a click and listening for its echo.
//
// It plays `longest` samples of silence, so that the loop's own sound has come back before it
// listens. Then it plays the click, and as much silence again.

const click = F32(0.5)
const faintest_echo = F32(1.0 / 128.0)

pub type Measurement {
  pub readonly longest: Size,
  // The time of the next sample, counted from the click.
  time: Int,
  // The level of the loudest input since the click, and its time.
  peak: F32 = 0.0,
  peak_time: Size = 0,
  // All that has come in so far.
  pub readonly input: ProofOnly<List<F32>> = proof_only([]),
}
  claim @time == @input.size - @longest and @time <= @longest + 1
  claim has_peak(@input, @longest, @peak, @peak_time)

// How loud a sample is. NaN counts as silence.
pub spec fn level(sample: F32) -> F32 {
  if sample.is_nan() { 0.0 } else { sample.abs() }
}

// Of the input from `start` on, the sample at `at` is the earliest of the loudest.
pub spec fn is_loudest(input: [F32], start: Int, at: Int) -> Bool {
  0 <= start <= at < input.size
    and (every i in start..at { level(input[i]) < level(input[at]) })
    and every i in at..input.size { level(input[i]) <= level(input[at]) }
}

// All of the input from `start` on is quieter than 1/128.
pub spec fn has_no_echo(input: [F32], start: Int) -> Bool {
  0 <= start and every i in start..input.size { level(input[i]) < 0.0078125 }
}

spec fn has_peak(input: [F32], start: Int, peak: F32, peak_time: Int) -> Bool {
  if input.size <= start { return peak == 0.0 and peak_time == 0 }
  is_loudest(input, start, start + peak_time) and peak == level(input[start + peak_time])
}

pub fn Measurement.new(longest: Size) -> Measurement {
  claim result.longest == longest and result.input.size == 0

  Measurement { longest, time: -longest }
}

// How many samples are still to come.
pub fn Measurement.left(self) -> Int {
  claim never panics
  claim result == 2 * @longest + 1 - @input.size and result >= 0

  @longest + 1 - @time
}

pub fn Measurement.process(edit self, input: [F32], edit output: [F32]) {
  require output.size == input.size, input.size <= @left()
  claim never panics
  claim @longest == old @longest and identical(@input, old @input + input)
  claim every i in 0..output.size {
    output[i] == if old @input.size + i == @longest { 0.5 } else { 0.0 }
  }

  for i, sample in input {
    // The samples so far have been counted, and the peak is the loudest of them.
    invariant identical(@input, old @input + input[..i]) and @time == old @time + i
    invariant has_peak(@input, @longest, @peak, @peak_time)

    output[i] = if @time == 0 { click } else { 0.0 }

    // A NaN is never greater, and a tie leaves the earlier one.
    if @time >= 0 and sample.abs() > @peak {
      @peak = sample.abs()
      @peak_time = @time
    }

    @time += 1
    @input = proof_only(@input + [sample])
  }
}

// The echo's distance from the click, if there has been one.
pub fn Measurement.echo(self) -> Size? {
  claim (result is none) == has_no_echo(@input, @longest)
  claim if result is some(distance) {
    distance <= @longest and is_loudest(@input, @longest, @longest + distance)
  }

  if @peak >= faintest_echo { @peak_time } else { none }
}

// Measures the round trip, by playing a click and listening for its echo.
//
// It plays `longest` samples of silence, so that the loop's own sound has come back before it
// listens. Then it plays the click, and as much silence again.

const click = F32(0.5)
const faintest_echo = F32(1.0 / 128.0)

pub type Measurement {
  longest: Size,
  // The time of the next sample, counted from the click.
  time: Int,
  // The level of the loudest input since the click, and its time.
  peak: F32 = 0.0,
  peak_time: Size = 0,
}

pub fn Measurement.new(longest: Size) -> Measurement { Measurement { longest, time: -longest } }

// How many samples are still to come.
pub fn Measurement.left(self) -> Int { @longest + 1 - @time }

pub fn Measurement.process(edit self, input: [F32], edit output: [F32]) {
  require output.size == input.size, input.size <= @left()

  for i, sample in input {
    output[i] = if @time == 0 { click } else { 0.0 }

    // A NaN is never greater, and a tie leaves the earlier one.
    if @time >= 0 and sample.abs() > @peak {
      @peak = sample.abs()
      @peak_time = @time
    }

    @time += 1
  }
}

// The echo's distance from the click, if there has been one.
pub fn Measurement.echo(self) -> Size? {
  if @peak >= faintest_echo { @peak_time } else { none }
}

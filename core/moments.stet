// The three past moments that a late press's foot may have come down before.

import ./counter

// The age of a moment that there hasn't been. It's further back than any press reaches, and than
// any loop has played.
pub const long_ago = counter.limit + 1

// How many samples have come in since a moment.
pub type Age = Int where 0 <= it <= long_ago

pub data Moments {
  // The memory ended the first take. The next press forgets this.
  since_cut: Age = long_ago,
  // The loop was started again.
  since_restart: Age = long_ago,
  // `restart`, `undo` or `clear` stopped a recording.
  since_stop: Age = long_ago,
  round_trip_at_restart: Size = 0,
}

pub fn Moments.age_by(edit self, samples: Size) {
  @since_cut = min(@since_cut + samples, long_ago)
  @since_restart = min(@since_restart + samples, long_ago)
  @since_stop = min(@since_stop + samples, long_ago)
}

// How much of the input to come was played before the loop was started again.
pub fn Moments.on_its_way(self) -> Size { max(@round_trip_at_restart - @since_restart, 0) }

// Times a series of calls that's made several times over. Each call is judged by its best round,
// since the machine may be busy.

pub data Timing<Name: Owned> { name: Name, best: Duration }

// A call is known by its turn, so every round has to make the same calls in the same order.
pub type Stopwatch<Name: Owned> { pub readonly timings: List<Timing<Name>>, turn: Size }

pub fn Stopwatch.new() -> Stopwatch<Name> { Stopwatch { timings: [], turn: 0 } }

pub fn Stopwatch.begin_round(edit self) { @turn = 0 }

pub fn Stopwatch.time<Name: Owned, E>(edit self, take name: Name, call: fn() fails E) fails E {
  start = Clock.monotonic()
  call()
  taken = Clock.monotonic() - start

  if @turn == @timings.size { @timings.push(Timing { name, best: taken }) }
  @timings[@turn].best = min(@timings[@turn].best, taken)
  @turn += 1
}

// The turn of the first call that was over the limit in every round.
pub fn Stopwatch.first_over(self, limit: Duration) -> Int? {
  @timings.find_where(timing => timing.best > limit)
}

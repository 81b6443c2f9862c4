// The timer that all the benchmarks use.

// How long each call of each job took.
pub type Stopwatch { laps: Map<Text, List<Duration>> }

pub fn Stopwatch.new() -> Stopwatch { Stopwatch { laps: Map() } }

pub fn Stopwatch.time<T: Owned, E>(edit self, job: Str, call: fn() -> T fails E) -> T fails E {
  start = Clock.monotonic()
  answer = call()
  lap = Clock.monotonic() - start
  @laps.get_or_insert(job, []).push(lap)
  answer
}

// Writes each job's time to standard error, and then their total.
pub fn Stopwatch.report(self) {
  for job, laps in @laps {
    if laps.size > 1 and laps.min() is some(shortest) {
      Log.line("{job}: {ms([shortest])} ms at best, and {ms(laps)} ms for {laps.size} calls")
    } else {
      Log.line("{job}: {ms(laps)} ms")
    }
  }

  Log.line("in all: {ms(@laps.values().flatten())} ms")
}

// Their total in milliseconds, to one decimal place.
fn ms(laps: [Duration]) -> F64 { F64(laps.sum(lap => lap.micros()) / 100) / 10.0 }

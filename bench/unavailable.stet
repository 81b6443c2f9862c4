// Times a large city's requests with more and more posts left out. The first to go are those that
// the plans use, since the search has to pass over them most often.

import standby { Options, Region }
import ./metropolis { Metropolis }

fn main() {
  hour = Metropolis.new(1000, 100_000).at_hour(12)
  region = Region.new(hour.times, hour.calls)
  usual = Options { reach: 8 * 60 }
  own = region.plan(60, usual).posts
  wanted = own + region.plan_each(3, 80, usual).flat_map(plan => plan.posts)
  order = Set.of(wanted + List.filled_by(region.post_count(), post => post)).keys()
  for count in [0, 1, 5, 60, 500, 920] {
    options = Options { reach: usual.reach, unavailable: copy order[..count] }
    Console.print("{count} unavailable")
    print_time("plan_each from 3 to 80", () => region.plan_each(3, 80, options))
    print_time("plan for 60", () => region.plan(60, options))
    print_time("smallest_fleet for 95%", () => region.smallest_fleet(3, 80, options, 9500))
    print_time("improve the usual 60", () => region.improve(own, options))
  }
}

// Prints the shortest time of nine calls.
fn print_time<T: Owned, E>(job: Str, call: fn() -> T fails E) fails E {
  var shortest = 1h
  for _ in 0..9 {
    start = Clock.monotonic()
    _ = call()
    shortest = min(shortest, Clock.monotonic() - start)
  }

  Console.print("  {job}: {(shortest.float_seconds() * 1000.0).to_fixed(1)} ms")
}

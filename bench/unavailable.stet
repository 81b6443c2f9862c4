// Times a large city's requests with more and more posts left out. The first to go are those that
// the plans use, since the search has to pass over them most often.

import standby { Options, Region }
import ./metropolis { Metropolis }
import ./stopwatch { Stopwatch }

fn main() {
  town = Metropolis.new(1000, 100_000).at_hour(12)
  region = Region.new(town.times, town.calls)
  usual = Options { reach: 8 * 60 }
  own = region.plan(60, usual).posts
  wanted = own + region.plan_each(3, 80, usual).flat_map(plan => plan.posts)
  order = Set.of(wanted + List.filled_by(region.post_count(), post => post)).keys()
  var watch = Stopwatch.new()
  for count in [0, 1, 5, 60, 500, 920] {
    options = Options { reach: usual.reach, unavailable: copy order[..count] }
    left_out = "{count} unavailable"
    for _ in 0..9 {
      _ = watch.time("{left_out}, plan_each from 3 to 80", () => region.plan_each(3, 80, options))
      _ = watch.time("{left_out}, plan for 60", () => region.plan(60, options))
      _ = watch.time("{left_out}, fleet for 95%", () => region.smallest_fleet(3, 80, options, 9500))
      _ = watch.time("{left_out}, improve the usual 60", () => region.improve(own, options))
    }
  }

  watch.report()
}

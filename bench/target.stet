// Times a large city's table at several penalties, and shows the fleet that each one needs.

import standby { Options, Region }
import ./metropolis { Metropolis }
import ./stopwatch { Stopwatch }

const penalties: List<u32> = [0, 300, 1000, 5000, 30_000, 1_000_000, 0xffff_ffff]

fn main() {
  town = Metropolis.new(1000, 100_000).at_hour(12)
  region = Region.new(town.times, town.calls)
  var watch = Stopwatch.new()
  for penalty in penalties {
    options = Options { reach: 8 * 60, required: [0, 1, 2], penalty }
    plans = watch.time("plan_each, penalty {penalty}", () => region.plan_each(3, 80, options))
    Console.print("penalty {penalty}")

    sample = plans[20 - 3].service
    late = 100.0 * F64(sample.late_calls) / F64(sample.total_calls)
    Console.print("  20 vehicles: {late.to_fixed(1)}% late")
    Console.print("  their mean time: {sample.travel_cost / sample.total_calls} s")
    if region.smallest_fleet(3, 80, options, 9500) is some(plan) {
      Console.print("  95% of calls in reach: {plan.posts.size} vehicles")
    }
  }

  watch.report()
}

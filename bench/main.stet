// Times the package on two made-up cities, and checks some of its plans by brute force.
//
//     bench [POSTS AREAS VEHICLES THREADS [PENALTY]]
//
// The plans go to standard output, and the timings to standard error.

import parallel
import standby { Options, Plan, Region }
import /demo/city { City }
import ./metropolis { Metropolis, Town }
import ./stopwatch { Stopwatch }

type Usage {}
data WrongPlan { vehicles: Int }

Usage is Shown {
  fn text(self) -> Text { "usage: bench [POSTS AREAS VEHICLES THREADS [PENALTY]]" }
}

fn main() {
  numbers = Env.args().map(arg => arg.to_int() else fail Usage {})
  (posts, areas, vehicles, threads, penalty) = match numbers {
    [] => (1000, 100_000, 60, 16, 0)
    [a, b, c, d] if min(min(a, b), c) > 0 => (a, b, c, d, 0)
    [a, b, c, d, e] if min(min(a, b), c) > 0 and u32.of(e) is not none => (a, b, c, d, e)
    else => fail Usage {}
  }

  options = Options { reach: 8 * 60, required: [0], threads, penalty: u32(penalty) }
  city = City.new(posts, areas)
  plan_and_check(Town { times: city.times, calls: city.calls }, vehicles, options)
  plan_and_check(Metropolis.new(posts, areas).at_hour(8), vehicles, options)
}

fn plan_and_check(town: Town, vehicles: Int, options: Options) {
  var watch = Stopwatch.new()
  region = watch.time("Region.new", () => Region.new(town.times, town.calls))
  single = watch.time("plan", () => region.plan(vehicles, options))
  plans = watch.time("plan_each", () => region.plan_each(1, vehicles, options))

  // Half of the single plan's vehicles have to move.
  flood = Options { ..options, unavailable: single.posts.last_items(vehicles / 2) }
  moved = watch.time("improve", () => region.improve(single.posts, flood))

  for plan in plans + [single, moved] {
    Console.print("{plan.posts} {plan.service.cost} {plan.service.out_of_reach.size} {plan.steps}")
  }

  watch.time("brute force", () => {
    for plan in [plans[vehicles / 10], plans[vehicles - 1], single] {
      if not is_settled(town, plan, options) { fail WrongPlan { vehicles: plan.posts.size } }
    }

    if not is_settled(town, moved, flood) { fail WrongPlan { vehicles } }
  })

  Log.line("{town.times.size} posts, {town.calls.size} areas and {vehicles} vehicles")
  in_table = plans.sum(plan => plan.steps.size)
  Log.line("swaps: plan {single.steps.size}, plan_each {in_table}, improve {moved.steps.size}")
  watch.report()
}

// The plan's times and cost are right, post 0 is open and no unavailable one is, and no swap of
// another post for an available one helps.
fn is_settled(town: Town, plan: Plan, options: Options) -> Bool {
  if plan.posts.any(post => options.unavailable.has(post)) { return false }

  times = nearest_times(town, plan.posts)
  if plan.service.times != times or plan.posts[0] != 0 { return false }
  if plan.service.cost != cost_of_nearer(times, times, town.calls, options) { return false }

  available =
    List.filled_by(town.times.size, post => post).filter(post => not options.unavailable.has(post))
  lower_counts = parallel.map(plan.posts[1..], close => {
    rest = nearest_times(town, plan.posts.filter(post => post != close))
    available.count(
      open => cost_of_nearer(rest, town.times[open], town.calls, options) < plan.service.cost
    )
  })

  lower_counts.sum() == 0
}

fn nearest_times(town: Town, posts: [Int]) -> List<u16> {
  var times = List.filled(town.calls.size, standby.no_route)
  for post in posts {
    for area, time in town.times[post] { times[area] = min(times[area], time) }
  }

  times
}

simd fn cost_of_nearer(a: [u16], b: [u16], calls: [u32], options: Options) -> Int {
  require a.size == calls.size, b.size == calls.size

  var cost = 0, late_calls = 0
  for area, count in calls {
    time = min(a[area], b[area])
    cost += Int(count) * Int(time)
    late_calls += if time > options.reach { count } else { 0 }
  }

  cost + Int(options.penalty) * late_calls
}

// Times a vendor's rebuild of a day's posting tables, leaving out the making of the input.
//
//     day [POSTS AREAS HOURS]
//
// A digest of every answer goes to standard output, and the timings to standard error.

import standby { Options, Plan, Region, Service }
import ./metropolis { Metropolis, Town }
import ./stopwatch { Stopwatch }

const fewest = 3
const most = 80
const carried_over = [10, 20, 40, 60, 80]

type Usage {}

Usage is Shown {
  fn text(self) -> Text { "usage: day [POSTS AREAS HOURS], with 80 posts or more" }
}

fn main() {
  (posts, areas, hours) = match Env.args().map(arg => arg.to_int() else -1) {
    [] => (1000, 100_000, 24)
    [a, b, c] if a >= most and b >= 0 and 0 <= c <= 24 => (a, b, c)
    else => fail Usage {}
  }

  city = Metropolis.new(posts, areas)
  var watch = Stopwatch.new(), earlier = List<List<Int>>()
  for hour in 0..hours { earlier = rebuild(edit watch, city.at_hour(hour), earlier) }

  watch.report()
}

// Makes one hour's tables, and returns the posts that the next hour starts from.
fn rebuild(edit watch: Stopwatch, town: Town, earlier: [List<Int>]) -> List<List<Int>> {
  options = Options { reach: 8 * 60, required: [0, 1, 2] }
  region = watch.time("Region.new", () => Region.new(town.times, town.calls))
  plans = watch.time("plan_each", () => region.plan_each(fewest, most, options))
  for plan in plans { print_plan(plan) }

  print_plan(watch.time("plan", () => region.plan(60, options)))
  for posts in earlier {
    Console.print(digest(watch.time("assess", () => region.assess(posts, options.reach))))
    print_plan(watch.time("improve", () => region.improve(posts, options)))
  }

  carried_over.map(vehicles => plans[vehicles - fewest].posts)
}

fn print_plan(plan: Plan) {
  Console.print("{plan.posts} {plan.steps} {digest(plan.service)}")
}

fn digest(service: Service) -> Text {
  var hash = 0
  for time in service.times { hash = hash *% 1_000_003 +% Int(time) }
  for area in service.out_of_reach { hash = hash *% 1_000_003 +% area }
  "{service.cost} {service.districts} {service.out_of_reach.size} {hash}"
}

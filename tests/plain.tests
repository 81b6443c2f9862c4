// A slow and obvious version of the package, written from the spec. It calls none of its code.

import standby { District, Options, Plan, Service, Step }

pub data Town { times: List<List<u16>>, calls: List<u32> }

pub fn Town.all_posts(self) -> List<Int> { List.filled_by(@times.size, post => post) }

fn Town.time(self, posts: [Int], area: Int) -> u16 {
  var time: u16 = 65_535
  for post in posts { time = min(time, @times[post][area]) }
  time
}

fn Town.travel_cost(self, posts: [Int]) -> Int { @cost(posts, 0, penalty: 0) }

pub fn Town.cost(self, posts: [Int], reach: u16, penalty: u32) -> Int {
  var cost = 0
  for area, calls in @calls {
    time = @time(posts, area)
    cost += Int(calls) * Int(time)
    if time == 65_535 or time > reach { cost += Int(calls) * Int(penalty) }
  }

  cost
}

pub fn Town.service(self, posts: [Int], reach: u16, penalty: u32 = 0) -> Service {
  times = List.filled_by(@calls.size, area => @time(posts, area))
  var districts = posts.sorted().map(post => District { post }), out_of_reach = List<Int>()
  for area, time in times {
    if time == 65_535 or time > reach { out_of_reach.push(area) }
    if time != 65_535 and districts.find_where(d => @times[d.post][area] == time) is some(at) {
      districts[at].calls += @calls[area]
      districts[at].weighted_time += Int(@calls[area]) * Int(time)
      if time > reach { districts[at].late_calls += @calls[area] }
    }
  }

  late_calls = out_of_reach.sum(area => Int(@calls[area]))
  Service {
    cost: @travel_cost(posts) + Int(penalty) * late_calls,
    travel_cost: @travel_cost(posts),
    late_calls,
    total_calls: @calls.sum(count => Int(count)),
    times,
    districts,
    out_of_reach,
  }
}

pub fn swapped(posts: [Int], close: Int, open: Int) -> List<Int> {
  (posts.filter(post => post != close) + [open]).sorted()
}

fn Town.spare(self, posts: [Int], options: Options) -> List<Int> {
  @all_posts().filter(post => not posts.has(post) and not options.unavailable.has(post))
}

pub fn Town.plan(self, vehicles: Int, options: Options) -> Plan {
  @improve(@fill(options.required, vehicles, options), options)
}

// Each plan starts from the one before.
pub fn Town.plan_each(self, fewest: Int, most: Int, options: Options) -> List<Plan> {
  var plans = List<Plan>(), posts = options.required
  for vehicles in fewest..=most {
    plan = @improve(@fill(posts, vehicles, options), options)
    posts = plan.posts
    plans.push(plan)
  }

  plans
}

// Replaces the unavailable posts. Then it works out the whole cost of every swap, and makes the
// best, until none helps.
pub fn Town.improve(self, start: [Int], options: Options) -> Plan {
  kept = start.filter(post => not options.unavailable.has(post))
  var posts = @fill(kept, start.size, options).sorted(), steps = List<Step>()
  loop {
    cost = @cost(posts, options.reach, options.penalty)
    var best = Step { close: 0, open: 0, saving: 0 }
    for close in posts.filter(post => not options.required.has(post)) {
      for open in @spare(posts, options) {
        saving = cost - @cost(swapped(posts, close, open), options.reach, options.penalty)
        if saving > best.saving { best = Step { close, open, saving } }
      }
    }

    if best.saving == 0 {
      return Plan { posts, service: @service(posts, options.reach, options.penalty), steps }
    }

    posts = swapped(posts, best.close, best.open)
    steps.push(best)
  }
}

// Adds the post that gives the lowest cost, until there are enough.
fn Town.fill(self, start: [Int], vehicles: Int, options: Options) -> List<Int> {
  var posts = copy start
  while posts.size < vehicles {
    spare = @spare(posts, options)
    posts.push(
      spare.min_by(post => @cost(posts + [post], options.reach, options.penalty))
        else panic("a post is spare")
    )
  }

  posts
}

// Chooses the posts where free ambulances should wait, so that calls are reached soonest on
// average, and with a penalty, so that few are reached late.
//
// Posts and areas are numbered from 0, by their positions in what's given to `Region.new`.

pub module

// Without this, a `decreases` is only advice, and a loop that never ends keeps every claim.
must terminate

// refusals.stet has `Problem`, and the checks that each call begins with.
part refusals, proofs/standby

import ./engine/descent { filled, grown, is_descent }
import ./engine/describer
import ./engine/lateness
import ./engine/matrix { Matrix }
import ./engine/model
import ./engine/rules
import ./engine/search { Search }
import ./engine/service
import ./engine/vectors

pub type Service = service.Service
pub type District = service.District
pub type Step = descent.Step

// Only claims use these.
pub type Input = model.Input
pub type Lateness = lateness.Lateness
pub type Rules = rules.Rules

// The time to give where a post has no route to an area. The cost counts it as a trip of 65,535.
pub const no_route: u16 = vectors.no_route

claim no_route == 65_535

// The most calls that a region can have in all, about 1.4e14. With more, a cost could overflow.
pub const max_total_calls: Int = Int.max_value() / Int(no_route)

claim max_total_calls * 65_535 <= Int.max_value() < (max_total_calls + 1) * 65_535

// A target is in hundredths of a percent.
const every_call = 10_000

pub data Options {
  // An area is in reach if its travel time is at most this. The calls of any other are late.
  reach: u16,

  // Posts that have to be open.
  required: List<Int> = [],

  // The most threads that the search uses. It cuts its work into at most this many runs, which the
  // machine's cores work through. It changes only the speed, and any number below 1 means 1.
  threads: Int = 16,

  // Each late call adds this to the cost, in the unit of the times. With none, the reach doesn't
  // affect the choice of posts.
  penalty: u32 = 0,

  // Posts that can't be used for this request. None of them can be required too.
  unavailable: List<Int> = [],
}

// What the cost depends on, besides the posts.
pub fn Options.late(self) -> Lateness {
  claim result.reach == @reach and result.penalty == @penalty

  Lateness { reach: @reach, penalty: @penalty }
}

// All of the options that can change a plan, which leaves out `threads`.
pub fn Options.rules(self) -> Rules {
  claim result.late == @late()
    and result.required == @required
    and result.unavailable == @unavailable

  Rules { late: @late(), required: @required, unavailable: @unavailable }
}

pub data Plan {
  // Where the vehicles should wait, in rising order.
  posts: List<Int>,
  service: Service,

  // The swaps that led to these posts, in the order they were made.
  steps: List<Step>,
}

// The plan is where the best swaps lead from the start, and its service is the true one.
pub spec fn Plan.is_reached_from(self, start: [Int], input: Input, options: Options) -> Bool {
  is_descent(input, options.rules(), start, @steps, @posts)
    and @service.is_true(input, options.late(), @posts)
}

// A table's first plan starts from the required posts, filled up to `fewest`. Each other one starts
// from the `previous` plan's posts, and one more.
pub spec fn table_start(
  input: Input,
  fewest: Int,
  options: Options,
  previous: List<Int>?,
) -> List<Int> {
  posts = previous else return filled(input, options.rules(), options.required, fewest)
  grown(input, options.rules(), posts)
}

pub spec fn is_table(plans: [Plan], input: Input, fewest: Int, options: Options) -> Bool {
  every at, plan in plans {
    start = table_start(input, fewest, options, plans.get(at - 1)?.posts)
    plan.is_reached_from(start, input, options)
  }
}

// Travel times and expected calls, prepared once for any number of searches.
pub type Region { matrix: Matrix }
  // A request with no penalty is never refused for it.
  claim allows(@matrix.input, 0)

// The times and calls that the region was made from. engine/model.stet has its methods.
pub spec fn Region.input(self) -> Input { @matrix.input }

// `times[post][area]` is a travel time, in seconds or any other one unit, and `calls[area]` is how
// many calls are expected there. The region keeps its own copy of both.
//
// An area with no calls is never planned for, at any penalty. So scale the calls up, and give each
// area that matters at least one.
pub fn Region.new(times: [List<u16>], calls: [u32]) -> Region fails Problem {
  claim fails == (times.any(row => row.size != calls.size) or calls.sum() > max_total_calls)
  claim if succeeds { result.input() == Input { times, calls } }
  claim if fails Problem(problem) { problem.is_true(Input { times, calls }, Request {}) }

  if times.find_where(row => row.size != calls.size) is some(post) {
    fail :wrong_row_size(post, times[post].size, calls.size)
  }

  var total = 0
  for area, count in calls {
    invariant total == calls[..area].sum() and total <= max_total_calls

    total += count
    if total > max_total_calls { fail :too_many_calls }
  }

  Region { matrix: Matrix.new(times, calls) }
}

pub fn Region.post_count(self) -> Size {
  claim result == @input().times.size

  @matrix.post_count
}

// Says how well these posts serve the region. An area is in reach if its time is at most `reach`,
// and each call of any other area adds `penalty` to the cost.
pub fn Region.assess(self, posts: [Int], reach: u16, penalty: u32 = 0) -> Service fails Problem {
  claim succeeds == (@are_distinct(posts) and allows(@input(), penalty))
  claim if succeeds {
    result.is_true(@input(), Lateness { reach, penalty }, posts.sorted())
  }

  claim if fails Problem(problem) { problem.is_true(@input(), Request { posts, penalty }) }
  claim if fails :penalty_too_large(_, _) { @are_distinct(posts) }

  @check_distinct(posts)
  @check_penalty(penalty)
  describer.describe(@matrix, Lateness { reach, penalty }, posts.sorted())
}

// Chooses a post for each vehicle. It opens the required posts, adds the most useful one until
// there are enough, and then swaps until no single swap lowers the cost.
pub fn Region.plan(self, vehicles: Int, options: Options) -> Plan fails Problem {
  spec posts_fit = @can_staff(vehicles, options)
  spec start = filled(@input(), options.rules(), options.required, vehicles)

  claim succeeds == (posts_fit and allows(@input(), options.penalty))
  claim if fails :penalty_too_large(_, _) { posts_fit }
  claim if fails Problem(problem) { problem.is_true(@input(), options.request([vehicles])) }

  claim if succeeds { @is_staffed(result.posts, vehicles, options) }
  claim if succeeds { result.is_reached_from(start, @input(), options) }

  @check_staffing(vehicles, options)
  @check_penalty(options.penalty)
  var search = @search_from(options.required, vehicles, options)
  @finish(edit search, options)
}

// Returns a plan for each number of vehicles from `fewest` to `most`, in that order. Each starts
// from the one before, so it never costs more than that one, and may differ from what `plan` gives.
pub fn Region.plan_each(self, fewest: Int, most: Int, options: Options) -> List<Plan>
    fails Problem {
  spec posts_fit = @can_staff(fewest, options) and @can_staff(most, options)

  claim succeeds == (posts_fit and allows(@input(), options.penalty))
  claim if fails :penalty_too_large(_, _) { posts_fit }
  claim if fails Problem(problem) { problem.is_true(@input(), options.request([fewest, most])) }

  claim if succeeds { result.size == max(most - fewest + 1, 0) }
  claim if succeeds {
    every at, plan in result { @is_staffed(plan.posts, fewest + at, options) }
  }

  claim if succeeds { is_table(result, @input(), fewest, options) }

  @check_staffing(fewest, options)
  @check_staffing(most, options)
  @check_penalty(options.penalty)
  if most < fewest { return [] }

  var search = @search_from(options.required, fewest, options)
  var steps: List<List<Step>> = [search.settle(@matrix)]
  var sets: List<List<Int>> = [search.posts()]
  for vehicles in fewest..most {
    invariant search.is_ready(@matrix, options.rules()) and search.posts().size == vehicles
    invariant sets.size == vehicles - fewest + 1
      and steps.size == sets.size
      and sets.last() == search.posts()
    invariant every at, posts in sets { @is_staffed(posts, fewest + at, options) }
    invariant every at, posts in sets {
      start = table_start(@input(), fewest, options, sets.get(at - 1))
      is_descent(@input(), options.rules(), start, steps[at], posts)
    }

    search.grow(@matrix)
    steps.push(search.settle(@matrix))

    // Without this step, the invariant takes a long search.
    proof a_search_is_staffed(self, search, options)
    sets.push(search.posts())
  }

  services = describer.describe_each(@matrix, options.late(), sets)
  var plans = List<Plan>()
  for at, described in take services {
    invariant plans.size == at
    invariant every earlier, plan in plans {
      plan.posts == sets[earlier]
        and plan.steps == steps[earlier]
        and plan.service.is_true(@input(), options.late(), plan.posts)
    }

    plans.push(Plan { posts: sets[at], service: described, steps: steps[at] })
  }

  plans
}

// Returns the first plan that `plan_each` would give to have `target` hundredths of a percent of
// the calls in reach, or none if no plan of that table does. That's no proof that fewer vehicles
// couldn't meet the target, and a later plan of the table may miss it.
pub fn Region.smallest_fleet(self, fewest: Int, most: Int, options: Options, target: Int) -> Plan?
    fails Problem {
  spec posts_fit = @can_staff(fewest, options) and @can_staff(most, options)
  spec has_table = posts_fit and allows(@input(), options.penalty)

  claim succeeds == (has_table and 0 <= target <= 10_000)
  claim if fails :penalty_too_large(_, _) { posts_fit }
  claim if fails :target_out_of_range(_) { has_table }
  claim if fails Problem(problem) {
    problem.is_true(@input(), Request { ..options.request([fewest, most]), target })
  }

  claim if succeeds and result is some(plan) { @is_staffed(plan.posts, plan.posts.size, options) }
  claim if succeeds and @plan_each(fewest, most, options) returns plans {
    result == plans.first_where(plan => @input().meets(plan.posts, options.reach, target))
  }

  @check_staffing(fewest, options)
  @check_staffing(most, options)
  @check_penalty(options.penalty)
  if not 0 <= target <= every_call { fail :target_out_of_range(target) }
  if most < fewest { return none }

  // The rest of the table is never made, so a generous `most` costs nothing once the target is met.
  var search = @search_from(options.required, fewest, options)
  spec var made: List<Plan> = []
  for vehicles in fewest..most + 1 {
    invariant search.is_ready(@matrix, options.rules())
      and search.posts().size == min(vehicles, most)
    invariant made.size == vehicles - fewest and is_table(made, @input(), fewest, options)
    invariant vehicles > most
      or search.posts() == table_start(@input(), fewest, options, made.last()?.posts)
    invariant every earlier in made { not @input().meets(earlier.posts, options.reach, target) }

    plan = @finish(edit search, options)
    spec made = made + [plan]
    total = plan.service.total_calls
    if (total - plan.service.late_calls) * every_call >= target * total {
      proof if @plan_each(fewest, most, options) returns plans {
        tables_agree(@input(), fewest, options, made, plans)
      }

      return plan
    }

    if vehicles < most { search.grow(@matrix) }
  }

  proof if @plan_each(fewest, most, options) returns plans {
    tables_agree(@input(), fewest, options, made, plans)
  }

  none
}

// Swaps posts, starting from these, until no single swap lowers the cost. First it takes out any
// that are unavailable, and adds the most useful post once for each. Those moves aren't steps.
pub fn Region.improve(self, start: [Int], options: Options) -> Plan fails Problem {
  spec posts_fit = @can_start_from(start, options)
  spec moved = filled(@input(), options.rules(), start, start.size)

  claim succeeds == (posts_fit and allows(@input(), options.penalty))
  claim if fails :penalty_too_large(_, _) { posts_fit }
  claim if fails Problem(problem) {
    problem.is_true(@input(), Request { ..options.request([]), posts: start })
  }

  claim if succeeds { @is_staffed(result.posts, start.size, options) }
  claim if succeeds { result.is_reached_from(moved, @input(), options) }

  @check_start(start, options)
  @check_penalty(options.penalty)
  var search = @search_from(start, start.size, options)
  @finish(edit search, options)
}

// The posts are real, and none is repeated.
pub spec fn Region.are_distinct(self, posts: [Int]) -> Bool {
  (every post in posts { @input().is_post(post) })
    and (every at in 0..posts.size { not posts[..at].has(posts[at]) })
}

// The required and the unavailable posts are real, and no post is both.
pub spec fn Region.are_consistent(self, options: Options) -> Bool {
  (every post in options.required { @input().is_post(post) and not options.unavailable.has(post) })
    and (every post in options.unavailable { @input().is_post(post) })
}

// There's also a vehicle for each required post, and an available post for each vehicle.
pub spec fn Region.can_staff(self, vehicles: Int, options: Options) -> Bool {
  @are_consistent(options)
    and Set.of(options.required).size <= vehicles <= @input().available_count(options.unavailable)
}

// The posts are distinct and include the required ones, and there are as many available posts.
pub spec fn Region.can_start_from(self, start: [Int], options: Options) -> Bool {
  @are_distinct(start)
    and @are_consistent(options)
    and start.size <= @input().available_count(options.unavailable)
    and every post in options.required { start.has(post) }
}

// There's one real, available post for each vehicle, none is repeated, and the required ones are
// among them.
pub spec fn Region.is_staffed(self, posts: [Int], vehicles: Int, options: Options) -> Bool {
  posts.size == vehicles
    and (every post in posts { @input().is_post(post) and not options.unavailable.has(post) })
    and model.is_rising(posts)
    and (every post in options.required { posts.has(post) })
}

// Opens the available posts of `start`, and adds more until there's one for each vehicle.
inline fn Region.search_from(self, start: [Int], vehicles: Int, options: Options) -> Search {
  Search.fill(@matrix, options.rules(), start, vehicles, options.threads)
}

// Makes the search's swaps, and works out the service of the posts that it ends with.
fn Region.finish(self, edit search: Search, options: Options) -> Plan {
  proved require search.is_ready(@matrix, options.rules())
  claim @is_staffed(result.posts, (old search).posts().size, options)
  claim result.is_reached_from((old search).posts(), @input(), options)
  claim search.is_ready(@matrix, options.rules()) and search.posts() == result.posts

  steps = search.settle(@matrix)
  posts = search.posts()
  Plan { posts, service: describer.describe(@matrix, options.late(), posts), steps }
}

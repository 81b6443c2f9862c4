// The promises that follow from the claims in standby.stet, stated from a caller's side.

import ./engine/descent { filled, grown, posts_after }
import ./engine/model { Input }
import ./standby { Options, Plan, Region, Service, plan_is_unique, tables_agree }

// Whichever vehicle is moved from a post that isn't required to one that's available, `assess`
// gives no lower a cost. Every plan that's returned meets the first two `require` lines.
pub proof fn no_move_improves_a_plan(
  region: Region,
  plan: Plan,
  start: [Int],
  options: Options,
  moved: List<Int>,
  at: Size,
  post: Int,
) {
  require plan.is_reached_from(start, region.input(), options)
  require model.is_rising(plan.posts)
  require at < plan.posts.size,
    not options.required.has(plan.posts[at]),
    not options.unavailable.has(post),
    moved == plan.posts.with_item_at(at, post)
  claim if region.assess(moved, options.reach, options.penalty) returns other {
    other.cost >= plan.service.cost
  }

  if region.are_distinct(moved) {
    input = region.input()
    prove input.saving(options.late(), plan.posts, plan.posts[at], post) <= 0
    model.more_posts_cost_no_more(
      input,
      options.late(),
      moved.sorted(),
      input.swapped(plan.posts, plan.posts[at], post),
    )
  }
}

// Each of a plan's steps is a legal move, and strictly lowers the cost by just its `saving`.
pub proof fn every_step_lowers_the_cost(
  input: Input,
  plan: Plan,
  start: [Int],
  options: Options,
  at: Size,
) {
  require plan.is_reached_from(start, input, options), at < plan.steps.size

  spec step = plan.steps[at]
  spec before = posts_after(input, start, plan.steps[..at])
  spec after = posts_after(input, start, plan.steps[..at + 1])

  claim input.cost(options.late(), after) < input.cost(options.late(), before)
    and input.cost(options.late(), before) - input.cost(options.late(), after) == step.saving
  claim before.has(step.close) and not options.required.has(step.close)
  claim input.is_post(step.open)
    and not before.has(step.open)
    and not options.unavailable.has(step.open)

  descent.each_step_is_best(input, options.rules(), start, plan.steps, at)
}

// No call's answer has a vehicle at an unavailable post.
pub proof fn no_vehicle_waits_at_an_unavailable_post(
  region: Region,
  start: [Int],
  fewest: Int,
  most: Int,
  options: Options,
  target: Int,
  post: Int,
) {
  require options.unavailable.has(post)
  claim if region.plan(most, options) returns plan { not plan.posts.has(post) }
  claim if region.improve(start, options) returns plan { not plan.posts.has(post) }
  claim if region.plan_each(fewest, most, options) returns plans {
    every plan in plans { not plan.posts.has(post) }
  }

  claim if region.smallest_fleet(fewest, most, options, target) returns some(plan) {
    not plan.posts.has(post)
  }
}

// If no vehicle is at an unavailable post, `improve` moves none but by the steps that it lists.
pub proof fn only_steps_move_a_usable_start(region: Region, start: [Int], options: Options) {
  require every post in start { not options.unavailable.has(post) }
  claim if region.improve(start, options) returns plan {
    plan.is_reached_from(start.sorted(), region.input(), options)
  }

  if region.are_distinct(start) {
    model.same_posts(
      start.sorted(),
      region.input()
        .candidates()
        .filter(post => start.has(post) and not options.unavailable.has(post)),
    )
  }
}

// If no vehicle is at an unavailable post, the savings of the steps are just what `improve` took
// off the starting cost, and it never adds any.
pub proof fn improving_never_hurts(region: Region, start: [Int], options: Options) {
  require every post in start { not options.unavailable.has(post) }
  claim if region.improve(start, options) returns plan
      and region.assess(start, options.reach, options.penalty) returns before {
    plan.service.cost <= before.cost
      and plan.service.cost == before.cost - plan.steps.sum(step => step.saving)
  }

  if region.improve(start, options) returns plan {
    only_steps_move_a_usable_start(region, start, options)
    descent.savings_add_up(region.input(), options.rules(), start.sorted(), plan.steps)
  }
}

// In one call of `plan_each`, another vehicle never raises the cost.
pub proof fn another_vehicle_never_hurts(
  region: Region,
  fewest: Int,
  most: Int,
  options: Options,
  at: Size,
) {
  claim if region.plan_each(fewest, most, options) returns plans and at + 1 < plans.size {
    plans[at + 1].service.cost <= plans[at].service.cost
  }

  if region.plan_each(fewest, most, options) returns plans and at + 1 < plans.size {
    (input, start) = (region.input(), grown(region.input(), options.rules(), plans[at].posts))
    descent.growing_costs_no_more(input, options.rules(), plans[at].posts)
    descent.savings_add_up(input, options.rules(), start, plans[at + 1].steps)
  }
}

// An area is only left off `out_of_reach` if some post really has a route that's within the reach.
pub proof fn no_area_is_wrongly_called_in_reach(
  region: Region,
  posts: [Int],
  reach: u16,
  penalty: u32,
  area: Size,
) {
  require area < region.input().calls.size
  claim if region.assess(posts, reach, penalty) returns service {
    service.out_of_reach.has(area)
      or any post in posts { region.input().time(post, area) <= min(reach, 65_534) }
  } by {
    prove region.input().areas()[area] == area
  }
}

// The smallest fleet meets the target by its own counts. No plan of the table with fewer vehicles
// does, and with no smallest fleet, no plan of it does at all.
pub proof fn no_earlier_plan_meets_the_target(
  region: Region,
  fewest: Int,
  most: Int,
  options: Options,
  target: Int,
) {
  claim if region.smallest_fleet(fewest, most, options, target) returns found
      and region.plan_each(fewest, most, options) returns plans {
    (if found is some(fleet) { plans.has(fleet) and is_on_target(fleet.service, target) })
      and every plan in plans {
        not is_on_target(plan.service, target)
          or (found is some(fleet) and fleet.posts.size <= plan.posts.size)
      }
  }
}

spec fn is_on_target(service: Service, target: Int) -> Bool {
  service.late_calls * 10_000 <= (10_000 - target) * service.total_calls
}

// A penalty changes nothing in a service but its cost, which rises by just that for each late call.
pub proof fn a_penalty_changes_only_the_cost(
  region: Region,
  posts: [Int],
  reach: u16,
  penalty: u32,
) {
  claim if region.assess(posts, reach) returns plain
      and region.assess(posts, reach, penalty) returns strict {
    plain.cost == plain.travel_cost
      and strict.cost == plain.cost + Int(penalty) * plain.late_calls
      and Service { ..strict, cost: plain.cost } == plain
  }
}

// Making `Options` never stops a caller's program, whatever numbers it has. So the laws here, which
// take `Options` that are already made, hold for any numbers.
pub fn any_numbers_make_options(
  reach: u16,
  required: [Int],
  threads: Int,
  penalty: u32,
  unavailable: [Int],
) -> Options {
  claim never panics

  Options { reach, required, threads, penalty, unavailable }
}

spec fn differ_only_in_threads(a: Options, b: Options) -> Bool {
  a.reach == b.reach
    and a.penalty == b.penalty
    and a.required == b.required
    and a.unavailable == b.unavailable
}

pub proof fn threads_never_change_a_plan(region: Region, vehicles: Int, a: Options, b: Options) {
  require differ_only_in_threads(a, b)
  claim if region.plan(vehicles, a) returns one and region.plan(vehicles, b) returns other {
    one == other
  }

  if region.plan(vehicles, a) returns one and region.plan(vehicles, b) returns other {
    plan_is_unique(
      region.input(),
      filled(region.input(), a.rules(), a.required, vehicles),
      a,
      one,
      other,
    )
  }
}

pub proof fn threads_never_change_an_improvement(
  region: Region,
  start: [Int],
  a: Options,
  b: Options,
) {
  require differ_only_in_threads(a, b)
  claim if region.improve(start, a) returns one and region.improve(start, b) returns other {
    one == other
  }

  if region.improve(start, a) returns one and region.improve(start, b) returns other {
    moved = filled(region.input(), a.rules(), start, start.size)
    plan_is_unique(region.input(), moved, a, one, other)
  }
}

pub proof fn threads_never_change_a_series(
  region: Region,
  fewest: Int,
  most: Int,
  a: Options,
  b: Options,
) {
  require differ_only_in_threads(a, b)
  claim if region.plan_each(fewest, most, a) returns one
      and region.plan_each(fewest, most, b) returns other {
    one == other
  }

  if region.plan_each(fewest, most, a) returns one
      and region.plan_each(fewest, most, b) returns other {
    tables_agree(region.input(), fewest, a, one, other)
  }
}

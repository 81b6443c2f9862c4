// Late calls, their penalty, and the smallest fleet that meets a target.

import standby { District, Options, Region, Step, no_route }
import ./towns { Few, Recipe, Terms, town_a }

type Target = Int where 0 <= it <= 10_000

test "calls past the reach are late, and those with no route are in no district" {
  (reach, cost, late_calls, in_district) =
    each((489, 2_050_300, 65, 35), (490, 2_025_300, 40, 10), (65_535, 2_015_300, 30, 0))
  service = town_a().assess([3], u16(reach), 1000)
  expect service.cost == cost
  expect service.times == [no_route, 640, 490, 120] and service.travel_cost == 1_985_300
  expect service.late_calls == late_calls and service.total_calls == 70
  expect service.districts
    == [District { post: 3, calls: 40, weighted_time: 19_250, late_calls: in_district }]
}

test "the longest time is still a route" {
  region = Region.new([[65_534, no_route]], [2, 3])
  service = region.assess([0], each(65_534, 65_535), 10)
  expect service.cost == 327_703 and service.travel_cost == 327_673 and service.out_of_reach == [1]
  expect service.districts == [District { post: 0, calls: 2, weighted_time: 131_068 }]

  shorter = region.assess([0], 65_533, 10)
  expect shorter.cost == 327_723 and shorter.out_of_reach == [0, 1]
  expect shorter.districts[0].calls == 2 and shorter.districts[0].late_calls == 2
}

test "with no posts, every call is late" {
  service = town_a().assess([], 480, penalty: 1000)
  expect service.cost == 4_657_450 and service.late_calls == 70
}

test "one region gives a table with a penalty, and then one without" {
  region = town_a()
  plans = region.plan_each(1, 3, Options { reach: 480, required: [1], penalty: 2000 })
  expect plans.map(plan => plan.posts) == [[1], [1, 3], [1, 2, 3]]
  expect plans.all(plan => plan.steps.is_empty() and plan.service.total_calls == 70)
  expect plans.map(plan => plan.service.cost) == [33_750, 21_100, 13_100]
  expect plans.map(plan => plan.service.travel_cost) == [23_750, 21_100, 13_100]
  expect plans.map(plan => plan.service.late_calls) == [5, 0, 0]

  usual = region.plan_each(1, 3, Options { reach: 480, required: [1] })
  expect usual.map(plan => plan.posts) == [[1], [1, 2], [0, 1, 2]]
  expect usual.map(plan => plan.service.cost) == [23_750, 15_000, 7200]
  expect usual.map(plan => plan.service.late_calls) == [5, 5, 5]
}

test "a swap has to save more in penalties than it adds in travel" {
  options = Options { reach: 480, required: [1], penalty: 1180 }
  kept = town_a().improve([0, 1, 2], options)
  expect kept.steps == [] and kept.service.cost == 13_100 and kept.service.travel_cost == 7200

  moved = town_a().improve([0, 1, 2], Options { ..options, penalty: 1181 })
  expect moved.steps == [Step { close: 0, open: 3, saving: 5 }]
  expect moved.service.cost == 13_100 and moved.service.travel_cost == 13_100
}

test "a large enough penalty keeps an area from being cut off" {
  region = Region.new([[100, no_route], [200, 400]], [1000, 1])
  (penalty, post, cost) =
    each((0, 0, 165_535), (34_865, 0, 200_400), (34_866, 1, 200_400), (0xffff_ffff, 1, 200_400))
  plan = region.plan(1, Options { reach: 480, penalty: u32(penalty) })
  expect plan.posts == [post] and plan.service.cost == cost
}

test "no penalty protects an area that no post has in reach" {
  region = Region.new([[200, 500], [100, no_route]], [1000, 1])
  options = Options { reach: 480, penalty: 0xffff_ffff }
  plan = region.plan(1, options)
  expect plan.posts == [1] and plan.service.cost == 4_295_132_830
  expect plan.service.times[1] == no_route

  wider = region.plan(1, Options { ..options, reach: 500 })
  expect wider.posts == [0] and wider.service.cost == 200_500
}

test "no penalty protects an area with no calls, but scaling them up and giving it one does" {
  times: List<List<u16>> = [[100, no_route], [no_route, no_route], [900, 100]]
  plan = Region.new(times, [5, 0]).plan(2, Options { reach: 480, penalty: 0xffff_ffff })
  expect plan.posts == [0, 1] and plan.service.cost == 500 and plan.service.out_of_reach == [1]

  scaled = Region.new(times, [5000, 1]).plan(2, Options { reach: 480 })
  expect scaled.posts == [0, 2] and scaled.service.cost == 500_100
  expect scaled.service.out_of_reach == []
}

fn unreachable_crowd() -> Region { Region.new([[no_route]], [0xffff_ffff]) }

test "the largest penalty fits in a cost, and one more is refused" {
  region = unreachable_crowd()
  (largest, cost) = (Options { reach: 480, penalty: 2_147_418_113 }, 9_223_372_034_707_292_160)
  expect region.assess([0], 480, largest.penalty).cost == cost
  expect region.plan(1, largest).service.cost == cost

  over = Options { reach: 480, penalty: 2_147_418_114 }
  expect region.assess([0], 480, over.penalty) fails :penalty_too_large(
    2_147_418_114,
    2_147_418_113,
  )
  expect region.plan(1, over) fails :penalty_too_large(2_147_418_114, 2_147_418_113)
  expect region.plan_each(1, each(0, 1), over) fails :penalty_too_large(
    2_147_418_114,
    2_147_418_113,
  )
  expect region.smallest_fleet(1, 1, over, each(0, 10_001)) fails :penalty_too_large(
    2_147_418_114,
    2_147_418_113,
  )
  expect region.improve([0], over) fails :penalty_too_large(2_147_418_114, 2_147_418_113)
}

test "one swap can save the whole of the largest cost" {
  region = Region.new([[no_route], [0]], [0xffff_ffff])
  expect region.improve([0], Options { reach: 480, penalty: 2_147_418_113 }).steps
    == [Step { close: 0, open: 1, saving: 9_223_372_034_707_292_160 }]
}

test "a problem with the posts or vehicles comes before one with the penalty" {
  region = unreachable_crowd()
  expect region.assess([1], 480, 0xffff_ffff) fails :unknown_post(1)
  expect region.assess([0, 0], 480, 0xffff_ffff) fails :repeated_post(0)

  options = Options { reach: 480, required: [0], penalty: 0xffff_ffff }
  expect region.plan(0, options) fails :too_few_vehicles(0, 1)
  expect region.plan_each(1, 2, options) fails :too_many_vehicles(2, 1)
  expect region.smallest_fleet(1, 2, options, 0) fails :too_many_vehicles(2, 1)
  expect region.improve([], options) fails :required_post_missing(0)
}

test "a region with no calls allows any penalty" {
  expect Region.new([[no_route]], [0]).assess([0], 480, 0xffff_ffff).cost == 0
}

test "the smallest fleet is the first to meet the target, and a penalty can make it smaller" {
  options = Options { reach: 480, required: [1] }
  expect town_a().smallest_fleet(1, 4, options, 9285)?.posts == [1]
  expect town_a().smallest_fleet(1, 4, options, 9286)?.posts == [0, 1, 2, 3]
  expect town_a().smallest_fleet(1, 4, Options { ..options, penalty: 2000 }, 9286)?.posts == [1, 3]
}

test "there's no smallest fleet if no plan meets the target, or the range runs backward" {
  options = Options { reach: 480, required: [1] }
  expect town_a().smallest_fleet(1, 3, options, 9286) is none
  expect town_a().smallest_fleet(3, 2, options, 0) is none
}

test "no smallest fleet is no proof that the target can't be met" {
  region = Region.new(
    [[900, 300, 200, 800], [400, 800, 700, 100], [700, 600, 100, 100], [300, 800, 200, 600]],
    [1, 1, 1, 1],
  )
  options = Options { reach: 480, penalty: 4800 }
  expect region.smallest_fleet(1, 2, options, 10_000) is none

  plans = region.plan_each(1, 2, options)
  expect plans.map(plan => plan.posts) == [[2], [2, 3]]
  expect plans.map(plan => plan.service.cost) == [11_100, 5900]

  better = region.assess([0, 1], 480, 4800)
  expect better.cost == 1000 and better.late_calls == 0
}

test "a target that's out of range is refused, unless the table is" {
  (options, target) = (Options { reach: 480, required: [1] }, each(-1, 10_001))
  expect town_a().smallest_fleet(1, 4, options, target) fails :target_out_of_range(named)
    and named == target
  expect town_a().smallest_fleet(3, 2, options, target) fails :target_out_of_range(_)
  expect town_a().smallest_fleet(1, 5, options, each(0, target)) fails :too_many_vehicles(5, 4)
}

test "one more vehicle can miss the target" {
  region = Region.new([[400, 400, 400], [10, 900, 900], [900, 10, 900]], [10, 10, 1])
  options = Options { reach: 480 }
  plans = region.plan_each(1, 3, options)
  expect plans.map(plan => plan.posts) == [[0], [1, 2], [0, 1, 2]]
  expect plans.map(plan => plan.service.late_calls) == [0, 1, 0]
  expect region.smallest_fleet(1, 3, options, 10_000)?.posts == [0]
  expect region.smallest_fleet(2, 3, options, 10_000)?.posts == [0, 1, 2]
}

test "with no calls, every plan meets any target" {
  region = Region.new([[no_route]], [0])
  expect region.smallest_fleet(0, 1, Options { reach: 0 }, 10_000)?.posts == []
}

test "one late call in the most that a region can have misses a target of them all" {
  in_reach = towns.packed_calls(standby.max_total_calls - 1)
  region = Region.new([List.filled(in_reach.size, u16(0)) + [1]], in_reach + [1])
  expect region.smallest_fleet(0, 1, Options { reach: 0 }, 10_000) is none
  expect region.smallest_fleet(0, 1, Options { reach: 0 }, 9999)?.posts == [0]
}

test "the smallest fleet is the table's first plan to meet the target, swaps included" (
  recipe: Recipe,
  terms: Terms,
  from: Few,
  to: Few,
  required: Few,
  any_target: Target,
) {
  (town, region, drawn) = towns.set_up(recipe, terms)
  (fewest, most) = (min(from / 2, town.times.size), min(to, town.times.size))
  options = Options {
    ..drawn,
    required: towns.some_posts(town, recipe.seed, min(required / 3, min(fewest, most))),
  }

  plans = region.plan_each(fewest, most, options)

  // These targets are on both sides of what each plan achieves.
  total = town.calls.sum(count => Int(count))
  shares = plans.map(plan => (total - plan.service.late_calls) * 10_000 / max(total, 1))
  for target in shares + shares.map(share => min(share + 1, 10_000)) + [any_target] {
    expect region.smallest_fleet(fewest, most, options, target) == plans.first_where(plan => {
      (total - town.service(plan.posts, options.reach).late_calls) * 10_000 >= target * total
    })
  }
}

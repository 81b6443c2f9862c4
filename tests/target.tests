// Late calls, their penalty, and the smallest fleet that meets a target.

import standby { District, Options, Region, Step, no_route }

fn town_a() -> Region {
  Region.new(
    [[60, 300, 700, 900], [320, 90, 400, 650], [720, 380, 80, 500], [no_route, 640, 490, 120]],
    [30, 10, 25, 5],
  )
}

test "calls past the reach are late, and those with no route are in no district" {
  (reach, cost, late_calls, in_district) =
    each((489, 2_050_300, 65, 35), (490, 2_025_300, 40, 10), (65_535, 2_015_300, 30, 0))
  service = town_a().assess([3], u16(reach), 1000)
  expect service.cost == cost
  expect service.times == [no_route, 640, 490, 120] and service.travel_cost == 1_985_300
  expect service.late_calls == late_calls and service.total_calls == 70
  expect service.districts
    == [District { post: 3, calls: 40, weighted_time: 19_250, late_calls: in_district }]
}

test "with no posts, every call is late" {
  service = town_a().assess([], 480, penalty: 1000)
  expect service.cost == 4_657_450 and service.late_calls == 70
}

test "one region gives a table with a penalty, and then one without" {
  region = town_a()
  plans = region.plan_each(1, 3, Options { reach: 480, required: [1], penalty: 2000 })
  expect plans.map(plan => plan.posts) == [[1], [1, 3], [1, 2, 3]]
  expect plans.all(plan => plan.steps.is_empty() and plan.service.total_calls == 70)
  expect plans.map(plan => plan.service.cost) == [33_750, 21_100, 13_100]
  expect plans.map(plan => plan.service.travel_cost) == [23_750, 21_100, 13_100]
  expect plans.map(plan => plan.service.late_calls) == [5, 0, 0]

  usual = region.plan_each(1, 3, Options { reach: 480, required: [1] })
  expect usual.map(plan => plan.posts) == [[1], [1, 2], [0, 1, 2]]
  expect usual.map(plan => plan.service.cost) == [23_750, 15_000, 7200]
  expect usual.map(plan => plan.service.late_calls) == [5, 5, 5]
}

test "a swap has to save more in penalties than it adds in travel" {
  options = Options { reach: 480, required: [1], penalty: 1180 }
  kept = town_a().improve([0, 1, 2], options)
  expect kept.steps == [] and kept.service.cost == 13_100 and kept.service.travel_cost == 7200

  moved = town_a().improve([0, 1, 2], Options { ..options, penalty: 1181 })
  expect moved.steps == [Step { close: 0, open: 3, saving: 5 }]
  expect moved.service.cost == 13_100 and moved.service.travel_cost == 13_100
}

test "a large enough penalty keeps an area from being cut off" {
  region = Region.new([[100, no_route], [200, 400]], [1000, 1])
  (penalty, post, cost) =
    each((0, 0, 165_535), (34_865, 0, 200_400), (34_866, 1, 200_400), (0xffff_ffff, 1, 200_400))
  plan = region.plan(1, Options { reach: 480, penalty: u32(penalty) })
  expect plan.posts == [post] and plan.service.cost == cost
}

fn unreachable_crowd() -> Region { Region.new([[no_route]], [0xffff_ffff]) }

test "the largest penalty fits in a cost, and one more is refused" {
  region = unreachable_crowd()
  (largest, cost) = (Options { reach: 480, penalty: 2_147_418_113 }, 9_223_372_034_707_292_160)
  expect region.assess([0], 480, largest.penalty).cost == cost
  expect region.plan(1, largest).service.cost == cost

  over = Options { reach: 480, penalty: 2_147_418_114 }
  expect region.assess([0], 480, over.penalty) fails :penalty_too_large(
    2_147_418_114,
    2_147_418_113,
  )
  expect region.plan(1, over) fails :penalty_too_large(2_147_418_114, 2_147_418_113)
  expect region.plan_each(1, each(0, 1), over) fails :penalty_too_large(
    2_147_418_114,
    2_147_418_113,
  )
  expect region.improve([0], over) fails :penalty_too_large(2_147_418_114, 2_147_418_113)
}

test "one swap can save the whole of the largest cost" {
  region = Region.new([[no_route], [0]], [0xffff_ffff])
  expect region.improve([0], Options { reach: 480, penalty: 2_147_418_113 }).steps
    == [Step { close: 0, open: 1, saving: 9_223_372_034_707_292_160 }]
}

test "a problem with the posts or vehicles comes before one with the penalty" {
  region = unreachable_crowd()
  expect region.assess([1], 480, 0xffff_ffff) fails :unknown_post(1)
  expect region.assess([0, 0], 480, 0xffff_ffff) fails :repeated_post(0)

  options = Options { reach: 480, required: [0], penalty: 0xffff_ffff }
  expect region.plan(0, options) fails :too_few_vehicles(0, 1)
  expect region.plan_each(1, 2, options) fails :too_many_vehicles(2, 1)
  expect region.improve([], options) fails :required_post_missing(0)
}

test "a region with no calls allows any penalty" {
  expect Region.new([[no_route]], [0]).assess([0], 480, 0xffff_ffff).cost == 0
}

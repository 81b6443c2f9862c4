// Late calls, their penalty, and the smallest fleet that meets a target.

import standby { District, Region, no_route }

fn town_a() -> Region {
  Region.new(
    [[60, 300, 700, 900], [320, 90, 400, 650], [720, 380, 80, 500], [no_route, 640, 490, 120]],
    [30, 10, 25, 5],
  )
}

test "calls past the reach are late, and those with no route are in no district" {
  (reach, cost, late_calls, in_district) =
    each((489, 2_050_300, 65, 35), (490, 2_025_300, 40, 10), (65_535, 2_015_300, 30, 0))
  service = town_a().assess([3], u16(reach), 1000)
  expect service.cost == cost
  expect service.times == [no_route, 640, 490, 120] and service.travel_cost == 1_985_300
  expect service.late_calls == late_calls and service.total_calls == 70
  expect service.districts
    == [District { post: 3, calls: 40, weighted_time: 19_250, late_calls: in_district }]
}

test "with no posts, every call is late" {
  service = town_a().assess([], 480, penalty: 1000)
  expect service.cost == 4_657_450 and service.late_calls == 70
}

fn unreachable_crowd() -> Region { Region.new([[no_route]], [0xffff_ffff]) }

test "the largest penalty fits in a cost, and one more is refused" {
  region = unreachable_crowd()
  expect region.assess([0], 480, 2_147_418_113).cost == 9_223_372_034_707_292_160
  expect region.assess([0], 480, 2_147_418_114) fails :penalty_too_large(
    2_147_418_114,
    2_147_418_113,
  )
}

test "a problem with the posts or vehicles comes before one with the penalty" {
  region = unreachable_crowd()
  expect region.assess([1], 480, 0xffff_ffff) fails :unknown_post(1)
  expect region.assess([0, 0], 480, 0xffff_ffff) fails :repeated_post(0)
}

test "a region with no calls allows any penalty" {
  expect Region.new([[no_route]], [0]).assess([0], 480, 0xffff_ffff).cost == 0
}

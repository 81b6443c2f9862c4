// Late calls, their penalty, and the smallest fleet that meets a target.

import standby { District, Region, no_route }

fn town_a() -> Region {
  Region.new(
    [[60, 300, 700, 900], [320, 90, 400, 650], [720, 380, 80, 500], [no_route, 640, 490, 120]],
    [30, 10, 25, 5],
  )
}

test "calls past the reach are late, and those with no route are in no district" {
  (reach, late_calls, in_district) = each((489, 65, 35), (490, 40, 10), (65_535, 30, 0))
  service = town_a().assess([3], u16(reach))
  expect service.times == [no_route, 640, 490, 120] and service.travel_cost == 1_985_300
  expect service.late_calls == late_calls and service.total_calls == 70
  expect service.districts
    == [District { post: 3, calls: 40, weighted_time: 19_250, late_calls: in_district }]
}

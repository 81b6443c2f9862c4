// The cap on a search's threads.

import standby { Options, Step }
import ./requests { Request }
import ./towns { Demand, Terrain, town_a }

fn capped(threads: Int) -> Options { Options { reach: 480, threads } }

test "a cap below 1 still gives the plan" {
  plan = town_a().plan(2, capped(each(0, -1, Int.min_value())))
  expect plan.posts == [0, 2] and plan.service.cost == 9300
  expect plan.steps == [Step { close: 1, open: 0, saving: 5700 }]
}

test "a cap of 0 still gives a table, an improvement and a smallest fleet" {
  plans = town_a().plan_each(1, 3, capped(0))
  expect plans.map(plan => plan.posts) == [[1], [0, 2], [0, 1, 2]]
  expect plans.map(plan => plan.service.cost) == [23_750, 9300, 7200]

  moved = town_a().improve([2, 3], Options { ..capped(0), unavailable: [2] })
  expect moved.posts == [0, 1] and moved.service.cost == 15_950

  fleet = town_a().smallest_fleet(1, 4, Options { ..capped(0), required: [1], penalty: 2000 }, 9500)
  expect fleet?.posts == [1, 3] and fleet?.service.cost == 21_100
}

test "a cap of 0 still gives the refusal" {
  expect town_a().plan(5, capped(0)) fails :too_many_vehicles(5, 4)
  expect Request.plan(5).outcome(town_a(), capped(0)).words()
    == "5 vehicles don't fit in 4 available posts"
}

// These areas are enough for a search to make 16 runs of them.
test "a large region's table is the same with a cap of 0, 1 or 16" {
  town = towns.generate(3, Terrain.streets, Demand.busy, 12, 10_000)
  region = towns.region_of(town)
  plans = region.plan_each(1, 6, capped(0))
  expect plans.any(plan => not plan.steps.is_empty())
  for threads in [1, 16] { expect region.plan_each(1, 6, capped(threads)) == plans }
}

// These are plain numbers, since generated `Options` would have only those that their type allows.
test "any numbers get an answer or a refusal, and the same one with any cap" (
  request: Request,
  threads: Int,
  reach: u16,
  penalty: u32,
  required: List<Int>,
  unavailable: List<Int>,
) {
  // Most lists name a post that doesn't exist, so the request is also tried without them.
  usual = Options { reach, penalty }
  for options in [usual, Options { ..usual, required, unavailable }] {
    expect request.outcome(town_a(), Options { ..options, threads })
      == request.outcome(town_a(), options)
  }
}

import standby { Options, Plan, Region, Step }
import ./plain { Town }
import ./towns { Demand, Few, Recipe, Terms, Terrain }

// Five posts and five areas, a minute apart along one road. Both ends are busy.
fn road() -> Region {
  times = List.filled_by(5, post => List.filled_by(5, area => u16(60 * (post - area).abs())))
  Region.new(times, [10, 1, 1, 1, 9])
}

test "vehicles move to the busy ends, the best swap first" {
  plan = road().improve([2, 1], Options { reach: 60 })
  expect plan.posts == [0, 4]
  expect plan.steps
    == [Step { close: 2, open: 4, saving: 1020 }, Step { close: 1, open: 0, saving: 480 }]

  expect plan.service.cost == 240 and plan.service.out_of_reach == [2]
}

test "a required post stays open, though closing it would help" {
  expect road().improve([2, 1], Options { reach: 60, required: [2] }).posts == [0, 2]
}

test "a swap that saves nothing isn't made, and one that saves 1 is" {
  region = Region.new([[5], [5], [4]], [1])
  expect region.improve([2, 1], Options { reach: 0 }).steps == []
  expect region.improve([1, 0], Options { reach: 0 }).steps
    == [Step { close: 0, open: 2, saving: 1 }]
}

test "a bad start is refused" {
  expect road().improve([0, 5], Options { reach: 60 }) fails :unknown_post(5)
  expect road().improve([1, 1], Options { reach: 60 }) fails :repeated_post(1)
  expect road().improve([1], Options { reach: 60, required: [9] }) fails :unknown_post(9)
  expect road().improve([1], Options { reach: 60, required: [2] }) fails :required_post_missing(2)
}

test "the largest costs don't overflow" {
  calls = towns.packed_calls(standby.max_total_calls)
  region = Region.new([65_535, 1, 0].map(time => List.filled(calls.size, u16(time))), calls)
  (start, time) = each((0, 65_535), (1, 1))
  plan = region.improve([start], Options { reach: 0 })
  expect plan.steps == [Step { close: start, open: 2, saving: standby.max_total_calls * time }]
}

// The spec's promises, checked by brute force with no thought for how the search goes about them.
fn expect_promises(town: Town, plan: Plan, vehicles: Int, options: Options) {
  expect plan.posts.size == vehicles and Set.of(plan.posts).size == vehicles
  expect options.required.all(post => plan.posts.has(post))
  expect plan.service == town.service(plan.posts, options.reach, options.penalty)
  for close in plan.posts.filter(post => not options.required.has(post)) {
    for open in town.all_posts() {
      expect town.cost(plain.swapped(plan.posts, close, open), options.reach, options.penalty)
        >= plan.service.cost
    }
  }

  var posts = plan.posts
  for step in reverse plan.steps {
    earlier = plain.swapped(posts, step.open, step.close)
    expect step.saving > 0
      and town.cost(earlier, options.reach, options.penalty)
        == town.cost(posts, options.reach, options.penalty) + step.saving
    posts = earlier
  }
}

test "improving makes the plain version's swaps, on any number of threads" (
  recipe: Recipe,
  count: Few,
  required: Few,
  terms: Terms,
) {
  (town, region, drawn) = towns.set_up(recipe, terms)
  start = towns.some_posts(town, recipe.seed, count)
  options = Options { ..drawn, required: start.first_items(required / 2) }
  expected = town.improve(start, options)
  for threads in [1, 2, 3, Int.max_value()] {
    expect region.improve(start, Options { ..options, threads }) == expected
  }

  expect_promises(town, region.improve(start, options), start.size, options)
}

test "there's a plan for every number of vehicles, from none to one at each post" {
  plans = road().plan_each(0, 5, Options { reach: 60 })
  expect plans.map(plan => plan.posts)
    == [[], [1], [0, 4], [0, 1, 4], [0, 1, 2, 4], [0, 1, 2, 3, 4]]
  expect plans.map(plan => plan.service.cost) == [22 * 65_535, 2400, 240, 120, 60, 0]
  expect road().plan_each(3, 2, Options { reach: 60 }) == []
}

test "a table can beat a single plan" {
  times: List<List<u16>> = [
    [400, 200, 500, 900],
    [600, 700, 100, 600],
    [100, 200, 400, 900],
    [100, 600, 400, 400],
    [200, 800, 200, 300],
  ]

  (region, options) = (Region.new(times, [1, 1, 1, 1]), Options { reach: 480 })
  single = region.plan(3, options)
  expect single.posts == [0, 1, 3] and single.service.cost == 800 and single.steps == []
  expect region.plan_each(3, 3, options) == [single]

  plans = region.plan_each(1, 3, options)
  expect plans.map(plan => plan.posts) == [[3], [2, 4], [1, 2, 4]]
  expect plans.map(plan => plan.service.cost) == [1500, 800, 700]
}

test "every vehicle gets a post, even if it's no use there" {
  expect Region.new([[], [], []], []).plan(2, Options { reach: 0 }).posts == [0, 1]
  expect Region.new([[7], [0], [0]], [1]).plan(3, Options { reach: 0 }).posts == [0, 1, 2]
  expect Region.new([], [4]).plan(0, Options { reach: 0 }).service.out_of_reach == [0]
}

test "a post that's required twice needs one vehicle" {
  expect road().plan(1, Options { reach: 60, required: [3, 3] }).posts == [3]
}

test "a request that no plan could meet is refused" {
  options = Options { reach: 60, required: [1, 2] }
  expect road().plan(1, options) fails :too_few_vehicles(1, 2)
  expect road().plan(-1, Options { reach: 60 }) fails :too_few_vehicles(-1, 0)
  expect road().plan(6, options) fails :too_many_vehicles(6, 5)
  expect road().plan(2, Options { reach: 60, required: [5] }) fails :unknown_post(5)
  expect road().plan_each(1, 4, options) fails :too_few_vehicles(1, 2)
  expect road().plan_each(2, 6, options) fails :too_many_vehicles(6, 5)
}

test "plans are the plain version's" (recipe: Recipe, count: Few, required: Few, terms: Terms) {
  (town, region, drawn) = towns.set_up(recipe, terms)
  most = min(count, town.times.size)
  options = Options {
    ..drawn,
    required: towns.some_posts(town, recipe.seed, min(required / 2, most)),
  }

  plan = region.plan(most, options)
  expect plan == town.plan(most, options)
  expect_promises(town, plan, most, options)

  plans = region.plan_each(options.required.size, most, options)
  expect plans.size == most - options.required.size + 1
  expect plans == region.plan_each(options.required.size, most, Options { ..options, threads: 1 })
  expect plans == town.plan_each(options.required.size, most, options)
  for at, row in plans {
    before = plans.get(at - 1)?.posts else options.required
    expect row.service.cost <= town.cost(before, options.reach, options.penalty)
  }
}

test "the promises hold when many posts are open" (
  seed: u32,
  terrain: Terrain,
  demand: Demand,
  terms: Terms,
) {
  town = towns.generate(seed, terrain, demand, 36, 130)
  options = Options { ..terms.options(town), required: [35] }
  plans = towns.region_of(town).plan_each(1, 36, options)
  for vehicles in [20, 36] {
    expect_promises(town, plans[vehicles - 1], vehicles, options)
  }
}

test "plans are the plain version's, swap for swap, for up to 34 vehicles" {
  set_time_limit(120s)
  town = towns.generate(11, each(Terrain.all), each(Demand.few, Demand.mixed), 40, 70)
  region = towns.region_of(town)
  options = Options { reach: 200, required: [39, 4], penalty: each(0, 5000) }
  expect region.plan_each(2, 34, options) == town.plan_each(2, 34, options)
  expect region.plan(15, options) == town.plan(15, options)

  // A poor start takes many more swaps than a filled one.
  start = options.required + List.filled_by(18, at => 10 + at)
  expect region.improve(start, options) == town.improve(start, options)
}

// These sizes go past one section of posts, one group of peaks and one strip of tiles.
test "plans are the plain version's in a town of many posts, or of many areas" {
  set_time_limit(120s)
  (posts, areas) = each((140, 130), (1030, 9), (12, 2200))
  town = towns.generate(5, each(Terrain.all), each(Demand.few, Demand.mixed), posts, areas)
  region = towns.region_of(town)
  options = Options { reach: 300, required: [7], penalty: each(0, 5000) }
  expect region.plan(4, options) == town.plan(4, options)

  expected = town.improve([0, 1, 2, 7], options)
  for threads in [1, 3, 16] {
    expect region.improve([0, 1, 2, 7], Options { ..options, threads }) == expected
  }
}

// The proofs are about calls that return, so these last tests look for input that would panic.

test "no sum overflows with the most calls, whatever the times and moves" {
  set_time_limit(120s)
  calls = towns.packed_calls(standby.max_total_calls).reversed()
  terrain = each(Terrain.extremes, :backwoods, :islands)
  var town = Town { ..towns.generate(2, terrain, Demand.few, 5, calls.size), calls }

  // With these, one move can gain or lose the whole of the largest cost.
  for time in [65_535, 65_534, 0] { town.times.push(List.filled(calls.size, u16(time))) }
  region = towns.region_of(town)
  options = Options { reach: 300, threads: each(1, 16) }
  starts: List<List<Int>> = [[5], [6, 5], [0, 6], [7, 1]]
  for start in starts {
    expect region.improve(start, options) == town.improve(start, options)
  }

  for vehicles, plan in region.plan_each(0, 2, options) {
    expect_promises(town, plan, vehicles, options)
  }
}

test "no sum overflows with the largest penalty, whatever the times and moves" {
  var town =
    towns.generate(2, each(Terrain.extremes, :backwoods, :islands), each(Demand.all), 5, 300)

  // With these, one move can make every call late, or none.
  for time in [65_535, 301, 300, 0] { town.times.push(List.filled(300, u16(time))) }
  region = towns.region_of(town)
  options = Options { reach: 300, penalty: towns.largest_penalty(town), threads: each(1, 16) }
  starts: List<List<Int>> = [[5], [6], [7, 5], [6, 5], [0, 6], [8, 1]]
  for start in starts {
    expect region.improve(start, options) == town.improve(start, options)
  }

  for vehicles, plan in region.plan_each(0, 3, options) {
    expect_promises(town, plan, vehicles, options)
  }
}

// These are on both sides of a quad, a band and a section of posts, and of a tile, a strip and a
// batch of areas.
test "no size at the edge of a block panics" {
  set_time_limit(120s)
  posts = each(0, 1, 3, 4, 5, 31, 32, 33, 127, 128, 129)
  for at, areas in [0, 1, 63, 64, 65, 2047, 2048, 2049, 4096, 4097] {
    terrain = Terrain.all[(posts + at) % Terrain.all.size]
    town = towns.generate(7, terrain, Demand.all[at % Demand.all.size], posts, areas)
    (vehicles, options) = (min(posts, 2), Options { reach: 300 })
    plans = towns.region_of(town).plan_each(0, vehicles, options)
    expect_promises(town, plans[vehicles], vehicles, options)
  }
}

test "a town with no calls, no routes or all its times alike has a plan for every count" {
  town = Town {
    times: List.filled(34, List.filled(300, u16(each(0, 7, 65_535)))),
    calls: List.filled(300, u32(each(0, 1, 0xffff_ffff))),
  }

  options = Options { reach: 7 }
  for vehicles, plan in towns.region_of(town).plan_each(0, 34, options) {
    posts = town.all_posts().first_items(vehicles)
    expect plan == Plan { posts, service: town.service(posts, 7), steps: [] }
  }
}

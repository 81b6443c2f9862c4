// Posts that a request can't use.

import standby { Options, Region, Step }
import ./plain { Town }
import ./requests { Request }
import ./towns { Demand, Few, Recipe, Terms, Terrain, town_a }

fn without(unavailable: [Int]) -> Options { Options { reach: 480, unavailable } }

test "a table leaves out a post, however often it's listed, and the next table has it back" {
  region = town_a()
  plans = region.plan_each(1, 3, without(List.filled(each(1, 2, 5), 1)))
  expect plans.map(plan => plan.posts) == [[0], [0, 2], [0, 2, 3]]
  expect plans.all(plan => plan.steps.is_empty())
  expect plans.map(plan => plan.service.cost) == [26_800, 9300, 7400]

  usual = region.plan_each(1, 3, Options { reach: 480 })
  expect usual.map(plan => plan.posts) == [[1], [0, 2], [0, 1, 2]]
  expect usual.map(plan => plan.service.cost) == [23_750, 9300, 7200]
}

test "a penalty doesn't bring in an unavailable post" {
  options = Options { reach: 480, required: [1], penalty: 2000 }
  plan = town_a().plan(2, Options { ..options, unavailable: [3] })
  expect plan.posts == [1, 2] and plan.service.cost == 25_000
  expect plan.service.travel_cost == 15_000 and plan.service.late_calls == 5

  usual = town_a().plan(2, options)
  expect usual.posts == [1, 3] and usual.service.cost == 21_100
}

test "the next best swap is made if the best one's post is unavailable" {
  plan = town_a().improve([3], without([1]))
  expect plan.steps == [Step { close: 3, open: 0, saving: 1_958_500 }]
  expect plan.posts == [0] and plan.service.cost == 26_800
}

test "vehicles at unavailable posts move first, and only the swaps after that are listed" {
  one = town_a().improve([2, 3], without([2]))
  expect one.steps == [Step { close: 3, open: 1, saving: 1700 }]
  expect one.posts == [0, 1] and one.service.cost == 15_950

  both = town_a().improve([0, 2], without([0, 2]))
  expect both.posts == [1, 3] and both.service.cost == 21_100 and both.steps == []
}

test "a step can close a post that the caller never had" {
  region = Region.new(
    [[100, 100, 200], [700, 600, 700], [400, 300, 100], [700, 100, 400], [100, 700, 200]],
    [1, 1, 1],
  )
  plan = region.improve([0, 1], without([0]))
  expect plan.posts == [3, 4] and plan.service.cost == 400
  expect plan.steps
    == [Step { close: 1, open: 4, saving: 300 }, Step { close: 2, open: 3, saving: 100 }]
}

test "the smallest fleet uses only available posts" {
  options = Options { reach: 480, penalty: 2000 }
  expect town_a().smallest_fleet(1, 3, Options { ..options, unavailable: [0] }, 10_000)?.posts
    == [1, 3]
  expect town_a().smallest_fleet(1, 3, Options { ..options, unavailable: [3] }, 10_000) is none
}

test "a tie goes to the lowest available post" {
  region = Region.new([[100], [100], [100], [900]], [1])
  expect region.plan(1, without([0])).posts == [1]
  expect region.plan(3, without([0])).posts == [1, 2, 3]
  expect region.improve([3], without([0])).steps == [Step { close: 3, open: 1, saving: 800 }]
}

test "an unavailable post that doesn't exist is refused" {
  expect town_a().plan(1, without([4])) fails :unknown_post(4)
  expect town_a().plan_each(3, 2, without([-1])) fails :unknown_post(-1)
  expect town_a().smallest_fleet(3, 2, without([4]), -1) fails :unknown_post(4)
  expect town_a().improve([0], without([0, 4])) fails :unknown_post(4)
}

test "a post that's both required and unavailable is refused" {
  options = Options { reach: 480, required: [0, 1], unavailable: [1] }
  expect town_a().plan(2, options) fails :required_post_unavailable(1)
  expect town_a().plan_each(3, each(2, 3), options) fails :required_post_unavailable(1)
  expect town_a().smallest_fleet(2, 3, options, 0) fails :required_post_unavailable(1)
  expect town_a().improve([0, each(1, 2)], options) fails :required_post_unavailable(1)
}

test "more vehicles than available posts are refused" {
  options = without([1, 1])
  expect town_a().plan(4, options) fails :too_many_vehicles(4, 3)
  expect town_a().plan_each(1, 4, options) fails :too_many_vehicles(4, 3)
  expect town_a().plan_each(4, 1, options) fails :too_many_vehicles(4, 3)
  expect town_a().smallest_fleet(1, 4, options, 0) fails :too_many_vehicles(4, 3)
  expect town_a().improve([0, 1, 2, 3], options) fails :too_many_vehicles(4, 3)
}

test "with one post flooded, each refusal says that it counts the available posts" {
  (region, options) = (town_a(), without([2]))
  for request in [Request.plan(4), :table(1, 4), :fleet(1, 4, 5000), :improve([0, 1, 2, 3])] {
    expect request.outcome(region, options).words() == "4 vehicles don't fit in 3 available posts"
  }

  fleet = region.smallest_fleet(1, 3, options, 5000)
  expect fleet?.posts == [1] and fleet?.service.cost == 23_750
}

test "a refusal says that one post is available, or none" {
  expect Request.plan(2).outcome(town_a(), without([0, 1, 2])).words()
    == "2 vehicles don't fit in 1 available post"
  expect Request.plan(1).outcome(town_a(), without([0, 1, 2, 3])).words()
    == "1 vehicle doesn't fit in 0 available posts"
}

test "if both ends of a range are wrong, the first is reported" {
  options = Options { reach: 480, required: [1] }
  (fewest, most, words) = each(
    (5, 0, "5 vehicles don't fit in 4 available posts"),
    (0, 5, "0 vehicles can't fill 1 required post"),
  )
  for request in [Request.table(fewest, most), :fleet(fewest, most, 0)] {
    expect request.outcome(town_a(), options).words() == words
  }
}

test "a start with two things wrong is refused for the first" {
  options = Options { reach: 480 }
  expect Request.improve([1, 1, 9]).outcome(town_a(), options).words() == "there's no post 9"
  expect Request.improve([1, 1]).outcome(town_a(), Options { ..options, required: [9] }).words()
    == "post 1 is listed twice"

  crowded = Options { ..options, required: [1], unavailable: [2, 3] }
  expect Request.improve([0, 2, 3]).outcome(town_a(), crowded).words()
    == "post 1 is required, but isn't among the starting posts"
}

test "a refusal for too many vehicles gives a number that the caller can count in their request" (
  is_flooded: List<Bool>,
  repeats: Few,
  extra: Few,
) {
  region = Region.new(is_flooded.map(_ => [60]), [1])
  posts = List.filled_by(is_flooded.size, post => post)
  flooded = posts.filter(post => is_flooded[post])
  options = without(flooded + flooded.first_items(repeats))
  room = is_flooded.count(is_out => not is_out)
  expect Request.plan(room).outcome(region, options).words() is none

  vehicles = room + 1 + extra
  var requests: List<Request> = [:plan(vehicles), :table(0, vehicles), :fleet(vehicles, 0, 0)]
  if room < posts.size { requests.push(:improve(posts)) }
  ending = if room == 1 { " in 1 available post" } else { " in {room} available posts" }
  for request in requests {
    expect request.outcome(region, options).words() is some(text) and text.ends_with(ending)
  }
}

test "with every post unavailable, there's only a plan for no vehicles" {
  options = without([3, 2, 1, 0])
  expect town_a().plan(0, options).service.out_of_reach == [0, 1, 2, 3]
  expect town_a().improve([], options).posts == []
  expect town_a().plan(1, options) fails :too_many_vehicles(1, 0)
  expect town_a().improve([2], options) fails :too_many_vehicles(1, 0)
}

test "an unknown post is reported first, then a clash, then the vehicles, and then the penalty" {
  region = Region.new([[1], [2]], [0xffff_ffff])
  options = Options { reach: 480, required: [0], penalty: 0xffff_ffff }
  expect region.plan(2, Options { ..options, unavailable: [0, 2] }) fails :unknown_post(2)
  expect region.plan(2, Options { ..options, unavailable: [0] }) fails :required_post_unavailable(0)

  crowded = Options { ..options, unavailable: [1] }
  expect region.plan(2, crowded) fails :too_many_vehicles(2, 1)
  expect region.improve([0, 1], crowded) fails :too_many_vehicles(2, 1)
  expect region.plan(1, crowded) fails :penalty_too_large(_, _)
}

test "a repeated starting post is refused, even if it's unavailable" {
  expect town_a().improve([1, 1], without([1])) fails :repeated_post(1)
}

// Leaves out the posts that a plan would choose, and then any others, as far as there's room.
fn closing(town: Town, seed: u32, vehicles: Int, count: Int, options: Options) -> Options {
  wanted = towns.region_of(town).plan(vehicles, options).posts
  unavailable = (wanted + towns.some_posts(town, seed, town.times.size).reversed()).filter(
    post => not options.required.has(post)
  )
  Options {
    ..options,
    unavailable: unavailable.first_items(min(count, town.times.size - vehicles)),
  }
}

test "with posts left out, every answer is the plain version's, on any number of threads" (
  recipe: Recipe,
  terms: Terms,
  count: Few,
  required: Few,
  left_out: u8,
  is_parallel: Bool,
) {
  (town, region, drawn) = towns.set_up(recipe, terms)
  own = towns.some_posts(town, recipe.seed, count)
  threads = if is_parallel { 16 } else { 1 }
  usual = Options { ..drawn, threads, required: own.first_items(required / 2) }
  options = closing(town, recipe.seed, own.size, Int(left_out) % 70, usual)

  plan = region.plan(own.size, options)
  expect plan == town.plan(own.size, options)
  for start in [own, region.plan(own.size, usual).posts] {
    expect region.improve(start, options) == town.improve(start, options)
  }

  plans = region.plan_each(options.required.size, own.size, options)
  expect plans == town.plan_each(options.required.size, own.size, options)
  for row in plans {
    expect not row.posts.any(post => options.unavailable.has(post))
  }
}

// These sizes go past one band of posts, one section and one group of peaks.
test "a table is that of a region made without those posts, but for their numbers" {
  set_time_limit(120s)
  (posts, areas) = each((40, 70), (140, 70), (1030, 9))
  town = towns.generate(5, each(Terrain.all), Demand.mixed, posts, areas)
  usual = Options { reach: 300, penalty: each(0, 5000) }
  options = closing(town, 5, 20, each(3, posts), usual)
  left = town.all_posts().filter(post => not options.unavailable.has(post))
  smaller = Region.new(left.map(post => town.times[post]), town.calls)

  plans = towns.region_of(town).plan_each(0, 20, options)
  for at, other in smaller.plan_each(0, 20, usual) {
    expect plans[at].posts == other.posts.map(post => left[post])
    expect plans[at].service.cost == other.service.cost
    expect plans[at].steps
      == other.steps.map(step => Step { ..step, close: left[step.close], open: left[step.open] })
  }
}

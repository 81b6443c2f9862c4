import standby { District, Problem, Region, Service, no_route }
import ./towns { Recipe, Terms }

fn valley() -> Region {
  Region.new([[60, 300, 481, no_route], [500, 300, 490, no_route], [0, 0, 0, 0]], [2, 10, 0, 1])
}

test "each area is served by its nearest post, and a tie goes to the lowest" {
  expect valley().assess([1, 0], 480) == Service {
    cost: 2 * 60 + 10 * 300 + 65_535,
    travel_cost: 2 * 60 + 10 * 300 + 65_535,
    late_calls: 1,
    total_calls: 13,
    times: [60, 300, 481, no_route],
    districts: [District { post: 0, calls: 12, weighted_time: 3120 }, District { post: 1 }],
    out_of_reach: [2, 3],
  }
}

test "an area at just the reach is in reach, and one with no route never is" {
  expect valley().assess([0], each(481, 65_535)).out_of_reach == [3]
}

test "with no posts, every area is out of reach" {
  expect valley().assess([], 480).out_of_reach == [0, 1, 2, 3]
}

test "posts that are unknown or repeated are refused" {
  expect valley().assess([0, 3], 480) fails :unknown_post(3)
  expect valley().assess([-1], 480) fails :unknown_post(-1)
  expect valley().assess([1, 0, 1], 480) fails :repeated_post(1)
}

test "a row of the wrong size is refused" {
  expect Region.new([[1, 2], [3]], [1, 1]) fails :wrong_row_size(1, 1, 2)
  expect "{Problem.wrong_row_size(1, 3, 2)}" == "post 1 has 3 times for 2 areas"
}

test "the most calls fit in a cost, and one more is refused" {
  calls = towns.packed_calls(standby.max_total_calls)
  times = [List.filled(calls.size, no_route)]
  expect Region.new(times, calls).assess([0], 0).cost == standby.max_total_calls * 65_535
  expect Region.new(times, calls).assess([0], 0, 1) fails :penalty_too_large(1, 0)
  expect Region.new(times, towns.packed_calls(standby.max_total_calls + 1)) fails :too_many_calls
}

test "an assessment agrees with the plain version" (recipe: Recipe, count: u8, terms: Terms) {
  (town, region, options) = towns.set_up(recipe, terms)
  posts = towns.some_posts(town, recipe.seed, count)
  expect region.assess(posts, options.reach, options.penalty)
    == town.service(posts, options.reach, options.penalty)
}

test "each refusal says what's wrong" {
  expect "{Problem.too_many_calls}" == "the calls add up to more than 140739635871744"
  expect "{Problem.unknown_post(7)}" == "there's no post 7"
  expect "{Problem.repeated_post(7)}" == "post 7 is listed twice"
  expect "{Problem.required_post_missing(7)}"
    == "post 7 is required, but isn't among the starting posts"
  expect "{Problem.required_post_unavailable(7)}" == "post 7 is required, but is unavailable"
  expect "{Problem.too_few_vehicles(2, 3)}" == "2 vehicles can't fill 3 required posts"
  expect "{Problem.too_many_vehicles(6, 5)}" == "6 vehicles don't fit in 5 available posts"
  expect "{Problem.penalty_too_large(2000, 1999)}"
    == "penalty 2,000 is over this region's largest, 1,999"
  expect "{Problem.target_out_of_range(10_001)}" == "target 10,001 isn't from 0 to 10,000"
  expect "{Problem.target_out_of_range(Int.min_value())}"
    == "target -9,223,372,036,854,775,808 isn't from 0 to 10,000"
}

test "a refusal's nouns agree with a count of one" {
  expect "{Problem.wrong_row_size(0, 1, 2)}" == "post 0 has 1 time for 2 areas"
  expect "{Problem.wrong_row_size(0, 2, 1)}" == "post 0 has 2 times for 1 area"
  expect "{Problem.too_few_vehicles(1, 2)}" == "1 vehicle can't fill 2 required posts"
  expect "{Problem.too_few_vehicles(0, 1)}" == "0 vehicles can't fill 1 required post"
  expect "{Problem.too_many_vehicles(1, 0)}" == "1 vehicle doesn't fit in 0 available posts"
  expect "{Problem.too_many_vehicles(2, 1)}" == "2 vehicles don't fit in 1 available post"
}

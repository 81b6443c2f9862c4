// How well a set of posts serves each area, in the caller's terms, and what makes that true.

import ./lateness { Lateness }
import ./model { Input, is_late }

pub data Service {
  // The travel cost, plus the penalty for each late call. This is what the search lowers.
  cost: Int,

  // The sum, over all areas, of calls times travel time.
  travel_cost: Int = 0,

  // The calls of the areas that are out of reach, and of the whole region.
  late_calls: Int = 0,
  total_calls: Int = 0,

  // Each area's travel time from its nearest open post, or no_route.
  times: List<u16>,

  // One for each open post, in rising order of post.
  districts: List<District>,

  // The areas whose time is over the reach, or that have no route, in rising order.
  out_of_reach: List<Int>,
}

// The totals of the areas that are nearest to one post. A tie goes to the lowest post, and an area
// with no route is in no district.
pub data District { post: Int, calls: Int = 0, weighted_time: Int = 0, late_calls: Int = 0 }

// Every part of the service is what the caller's times and calls say for these posts.
pub spec fn Service.is_true(self, input: Input, late: Lateness, posts: [Int]) -> Bool {
  opaque

  @cost == input.cost(late, posts)
    and @travel_cost == input.travel_cost(posts)
    and @late_calls == input.late_calls(posts, late.reach)
    and @total_calls == input.calls.sum()
    and @times == input.areas().map(area => input.time_from(posts, area))
    and @out_of_reach
      == input.areas().filter(area => is_late(input.time_from(posts, area), late.reach))
    and @districts.map(district => district.post) == posts
    and every district in @districts { district.is_true(input, posts, late.reach) }
}

pub spec fn District.is_true(self, input: Input, posts: [Int], reach: u16) -> Bool {
  @calls == input.weighted(area => Int(input.serves(posts, @post, area)))
    and @weighted_time == input.weighted(area => {
      if input.serves(posts, @post, area) { input.time(@post, area) } else { 0 }
    })
    and @late_calls == input.weighted(area => {
      Int(input.serves(posts, @post, area) and is_late(input.time(@post, area), reach))
    })
}

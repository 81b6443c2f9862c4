// How well a set of posts serves each area, in the caller's terms.

import parallel
import ./cover { Cover }
import ./matrix { Matrix }
import ./tiles { no_route, tile_size }

pub data Service {
  // The sum, over all areas, of calls times travel time. This is what the search lowers.
  cost: Int,

  // Each area's travel time from its nearest open post, or no_route.
  times: List<u16>,

  // One for each open post, in rising order of post.
  districts: List<District>,

  // The areas whose time is over the reach, or that have no route, in rising order.
  out_of_reach: List<Int>,
}

// The totals of the areas that are nearest to one post. A tie goes to the lowest post, and an area
// with no route is in no district.
pub data District { post: Int, calls: Int = 0, weighted_time: Int = 0 }

// `posts` are in rising order.
pub fn describe(matrix: Matrix, posts: [Int], reach: u16) -> Service {
  covers = parallel.filled_by(matrix.tiling.areas.size, tile => Cover.new(matrix, tile, posts))
  var districts = List.filled_by(matrix.post_count, post => District { post })
  var times = List.filled(matrix.tiling.area_count, no_route), cost = 0
  for tile, cover in covers {
    calls = matrix.tiling.calls.get(tile) else [u32(0); tile_size]
    cost += cover.cost(calls)
    for lane, area in matrix.tiling.areas[tile] {
      time = cover.first[lane]
      if time == no_route { continue }
      times[area] = time
      edit district = districts[cover.nearest[lane]]
      district.calls += calls[lane]
      district.weighted_time += Int(calls[lane]) * Int(time)
    }
  }

  var out_of_reach = List<Int>()
  for area, time in times {
    if time > reach or time == no_route { out_of_reach.push(area) }
  }

  Service { cost, times, districts: posts.map(post => districts[post]), out_of_reach }
}

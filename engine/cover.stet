// The nearest and second-nearest open posts to the areas of one tile.

import ./matrix { Matrix }
import ./tiles { Times, no_route, tile_size }

pub data Cover {
  // These are no_route where too few open posts have a route.
  first: Times = [no_route; tile_size],
  second: Times = [no_route; tile_size],

  // The post that gives the first time, or the lowest such post. It means nothing for no_route.
  nearest: [u32; tile_size] = [0; tile_size],

  // The longest second time. A post that's further than this from every area changes nothing here.
  horizon: u16 = no_route,
}

// `posts` are the open ones, in rising order.
pub simd fn Cover.new(matrix: Matrix, tile: Int, posts: [Int]) -> Cover {
  var cover = Cover {}
  for post in posts {
    if matrix.shortest(post, tile) < cover.horizon {
      cover.add(u32(post), matrix.times(post, tile))
    }
  }

  cover
}

inline fn Cover.add(edit self, post: u32, times: Times) {
  var horizon: u16 = 0
  for lane in 0..tile_size {
    time = times[lane]
    @nearest[lane] = if time < @first[lane] { post } else { @nearest[lane] }
    @second[lane] = min(@second[lane], max(@first[lane], time))
    @first[lane] = min(@first[lane], time)
    horizon = max(horizon, @second[lane])
  }

  @horizon = horizon
}

// The tile's weighted travel time.
pub simd fn Cover.cost(self, calls: [u32; tile_size]) -> Int {
  var cost = 0
  for lane in 0..tile_size { cost += Int(calls[lane]) * Int(@first[lane]) }
  cost
}

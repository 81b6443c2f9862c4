// The nearest and second-nearest open posts to the areas of one tile.

import masks
import cpu/simd512
import ./matrix { Matrix }
import ./quad { Bounds }
import ./tiles { Calls, Times, no_route, strip_size, tile_size }

// How many posts to find for each area. With just the nearest, `second` means nothing.
pub type Depth = nearest | two_nearest

pub data Cover {
  // These are no_route where too few open posts have a route.
  first: Times = [no_route; tile_size],
  second: Times = [no_route; tile_size],

  // The post that gives the first time, or the earliest added. It means nothing for no_route.
  nearest: [u32; tile_size] = [0; tile_size],
}

// The tile's weighted travel time.
pub inline fn Cover.cost(self, calls: Calls) -> Int {
  var cost = 0
  for lane in 0..tile_size { cost += Int(calls[lane]) * Int(@first[lane]) }
  cost
}

// Divides some lanes by their nearest post, and visits each post with its lanes.
pub inline fn Cover.each_district(self, lanes: u64, visit: fn(Int, u64)) {
  var left = lanes
  while left != 0 {
    decreases left

    post = @nearest[masks.first_set_bit(left)]
    served = left & masks.bitmask_x64(lane => @nearest[lane] == post)
    left = masks.clear_first_set_bit(left) & ~served
    visit(Int(post), served)
  }
}

// For each tile of a strip, a time such that a post that's further from every area changes nothing.
pub type Horizons = [u16; strip_size]

// The tiles of a strip whose covers may change if a post opens or closes.
pub inline fn tiles_touched(bounds: Bounds, horizons: Horizons) -> u32 {
  // A post at just the horizon may be some area's second nearest, or win a tie.
  masks.bitmask_x32(at => bounds.shortest[at] <= min(horizons[at], no_route - 1))
}

// The open posts that may be among the nearest in some tiles of one strip.
pub type Contenders { depth: Depth, strip: Size = 0, posts: List<Contender> = [] }
type Contender { post: u32, tiles: u32 }

pub fn Contenders.new(depth: Depth) -> Contenders { Contenders { depth } }

// Gets ready to cover the `wanted` tiles of a strip with `posts`, which are in rising order.
// `other` has times within which one more open post is known to reach each whole tile.
pub simd fn Contenders.find(
  edit self,
  matrix: Matrix,
  posts: [Int],
  strip: Size,
  wanted: u32,
  other: Horizons = [no_route; strip_size],
) {
  simd512.enable()

  // Some post reaches a whole tile in the first of these times, and another in the second.
  var first = copy other, second = [no_route; strip_size]
  for post in posts {
    longest = copy matrix.strip_bounds(post, strip).longest
    for at in 0..strip_size { second[at] = min(second[at], max(first[at], longest[at])) }
    for at in 0..strip_size { first[at] = min(first[at], longest[at]) }
  }

  if @depth is :nearest { second = first }
  @strip = strip
  @posts.clear()
  for post in posts {
    near = wanted & tiles_touched(matrix.strip_bounds(post, strip), second)
    if near != 0 { @posts.push(Contender { post: u32(post), tiles: near }) }
  }

  for contender in @posts {
    matrix.start_prefetch(contender.post, strip, contender.tiles)
  }

  for contender in @posts {
    matrix.finish_prefetch(contender.post, strip, contender.tiles)
  }
}

// Covers one of the wanted tiles, by its place in the strip.
pub inline fn Contenders.cover(self, matrix: Matrix, at: masks.Lane32) -> Cover {
  var cover = Cover {}
  for contender in @posts {
    if ((contender.tiles >> at) & 1) == 0 { continue }
    cover.add(contender.post, matrix.times(contender.post, @strip * strip_size + at))
  }

  cover
}

pub inline fn Cover.add(edit self, post: u32, times: Times) {
  for lane in 0..tile_size {
    @nearest[lane] = if times[lane] < @first[lane] { post } else { @nearest[lane] }
  }

  for lane in 0..tile_size {
    @second[lane] = min(@second[lane], max(@first[lane], times[lane]))
  }

  for lane in 0..tile_size { @first[lane] = min(@first[lane], times[lane]) }
}

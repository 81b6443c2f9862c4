// The nearest and second-nearest open posts to the areas of one tile.

part proofs/cover

import masks
import cpu/simd512
import ./matrix { Matrix }
import ./model { Input, is_rising }
import ./sizes { strip_size, tile_size }
import ./vectors { Calls, Times, all_lanes, no_route }

// How many posts to find for each area. With just the nearest, `second` means nothing.
pub type Depth = nearest | two_nearest

pub data Cover {
  // These are no_route where too few open posts have a route.
  first: Times = [no_route; tile_size],
  second: Times = [no_route; tile_size],

  // The post that gives the first time, or the earliest added. It means nothing for no_route.
  nearest: [u32; tile_size] = [0; tile_size],
}

// What a cover says of one area.
pub spec data Nearest { first: u16, second: u16, post: Int }

pub spec fn Cover.at(self, lane: Int) -> Nearest {
  if not 0 <= lane < tile_size {
    return Nearest { first: no_route, second: no_route, post: 0 }
  }

  Nearest { first: @first[lane], second: @second[lane], post: @nearest[lane] }
}

// The times come from two different open posts, and no other that's within the cutoff is nearer.
pub spec fn Nearest.holds_within(self, input: Input, posts: [Int], area: Int, cutoff: u16) -> Bool {
  opaque

  @first <= @second
    and (@first == no_route or (posts.has(@post) and input.time(@post, area) == @first))
    and (@second == no_route
      or any post in posts { post != @post and input.time(post, area) == @second })
    and every post in posts {
      time = input.time(post, area)
      time > cutoff or time >= if post == @post { @first } else { @second }
    }
}

// These are the area's true nearest posts, to that depth.
pub spec fn Nearest.is_true(self, input: Input, posts: [Int], area: Int, depth: Depth) -> Bool {
  @holds_within(input, posts, area, if depth is :nearest { @first } else { @second })
}

pub spec fn Cover.is_true(self, matrix: Matrix, posts: [Int], tile: Int, depth: Depth) -> Bool {
  every lane in 0..tile_size {
    @at(lane).is_true(matrix.input, posts, matrix.tiling.area(tile, lane), depth)
  }
}

// The sum, over the tile's areas, of calls times travel time.
pub inline fn Cover.travel_cost(self, calls: Calls) -> Int {
  claim result == all_lanes().sum(lane => Int(calls[lane]) * @first[lane])

  var sum = 0
  for lane in 0..tile_size { sum += Int(calls[lane]) * Int(@first[lane]) }
  sum
}

// Returns one of the posts that are nearest to the lanes that are left, and takes out its lanes.
pub inline fn Cover.take_district(self, edit left: u64) -> (Int, u64) {
  require left != 0
  claim left < old left
  claim every lane in 0..tile_size {
    has_bit(result.1, lane) == (has_bit(old left, lane) and @nearest[lane] == result.0)
      and has_bit(left, lane) == (has_bit(old left, lane) and @nearest[lane] != result.0)
  }

  post = @nearest[masks.first_set_bit(left)]
  own = masks.bitmask_x64(lane => @nearest[lane] == post)
  served = left & own
  left = masks.clear_first_set_bit(left) & ~own
  (Int(post), served)
}

// For each tile of a strip, a time such that a post that's further from every area changes nothing.
pub type Horizons = [u16; strip_size]

// The tiles of a strip whose covers may change if a post opens or closes.
pub inline fn tiles_touched(matrix: Matrix, post: Int, strip: Size, horizons: Horizons) -> u32 {
  claim every at in 0..strip_size {
    tile = strip * strip_size + at
    has_bit(result, at)
      or tile >= matrix.tiling.areas.size
      or matrix.is_beyond(post, tile, horizons[at])
  }

  // A post at just the horizon may be some area's second nearest, or win a tie.
  bounds = matrix.strip_bounds(post, strip)
  masks.bitmask_x32(at => bounds.shortest[at] <= min(horizons[at], no_route - 1))
}

// For each tile of a strip, a time that one more open post is known to take at most, to any area.
// That post is added to the cover later. With no such post, it's no_route.
pub type Backstops = [u16; strip_size]

// For each tile of a strip, a time that enough open posts take at most, to any area. A post that's
// further away is left out of the cover.
type Cutoffs = [u16; strip_size]

// The open posts that may be among the nearest in some tiles of one strip.
pub type Contenders {
  pub readonly depth: Depth,
  pub readonly strip: Size = 0,
  posts: List<Contender> = [],

  // What `find` was last given, and the times past which it left posts out.
  pub readonly open: ProofOnly<List<Int>> = proof_only([]),
  pub readonly backstops: ProofOnly<Backstops> = proof_only([no_route; strip_size]),
  cutoffs: ProofOnly<Cutoffs> = proof_only([no_route; strip_size]),
}

type Contender { post: u32, tiles: u32 }

pub fn Contenders.new(depth: Depth) -> Contenders { Contenders { depth } }

// Gets ready to cover the `wanted` tiles of a strip with `posts`, which are in rising order.
pub simd fn Contenders.find(
  edit self,
  matrix: Matrix,
  posts: [Int],
  strip: Size,
  wanted: u32,
  backstops: Backstops = [no_route; strip_size],
) {
  claim @depth == old @depth and @strip == strip and @open == posts and @backstops == backstops
  claim every at in 0..strip_size {
    if is_rising(posts)
        and has_bit(wanted, at)
        and strip * strip_size + at < matrix.tiling.areas.size {
      @is_ready(matrix, at)
    }
  }

  simd512.enable()
  cutoffs = cutoffs_of(matrix, posts, strip, @depth, backstops)
  list_contenders(matrix, posts, strip, wanted, cutoffs, edit @posts)
  @strip = strip
  (@open, @backstops, @cutoffs) = (proof_only(posts), proof_only(backstops), proof_only(cutoffs))
  for contender in @posts {
    matrix.start_prefetch(contender.post, strip, contender.tiles)
  }

  for contender in @posts {
    matrix.finish_prefetch(contender.post, strip, contender.tiles)
  }
}

inline fn cutoffs_of(
  matrix: Matrix,
  posts: [Int],
  strip: Size,
  depth: Depth,
  backstops: Backstops,
) -> Cutoffs {
  claim are_enough(matrix, posts, strip, depth, backstops, result)

  // Some post is within the first of these times of a whole tile, and another within the second.
  var first = copy backstops, second = [no_route; strip_size]
  for done, post in posts {
    invariant are_enough(matrix, posts[..done], strip, :nearest, backstops, first)

    // Two different posts are within `second`.
    invariant are_enough(matrix, posts[..done], strip, :two_nearest, backstops, second)

    longest = copy matrix.strip_bounds(post, strip).longest
    for at in 0..strip_size { second[at] = min(second[at], max(first[at], longest[at])) }
    for at in 0..strip_size { first[at] = min(first[at], longest[at]) }
  }

  if depth is :nearest { first } else { second }
}

inline fn list_contenders(
  matrix: Matrix,
  posts: [Int],
  strip: Size,
  wanted: u32,
  cutoffs: Cutoffs,
  edit found: List<Contender>,
) {
  claim are_among(found, posts)
  claim every at in 0..strip_size {
    tile = strip * strip_size + at
    if has_bit(wanted, at) and tile < matrix.tiling.areas.size {
      every post in posts {
        is_listed(found, post, at) or matrix.is_beyond(post, tile, cutoffs[at])
      }
    }
  }

  found.clear()
  for done, post in posts {
    invariant are_among(found, posts[..done])
    invariant every at in 0..strip_size {
      tile = strip * strip_size + at
      if has_bit(wanted, at) and tile < matrix.tiling.areas.size {
        every earlier in posts[..done] {
          is_listed(found, earlier, at) or matrix.is_beyond(earlier, tile, cutoffs[at])
        }
      }
    }

    touched = tiles_touched(matrix, post, strip, cutoffs)
    near = wanted & touched

    if near != 0 { found.push(Contender { post: u32(post), tiles: near }) }
  }
}

// Covers one of the wanted tiles, by its place in the strip.
pub inline fn Contenders.cover(self, matrix: Matrix, at: masks.Lane32) -> Cover {
  spec tile = @strip * strip_size + at

  proved require @is_ready(matrix, at)
  claim result.lacks_only(matrix, @open, tile, @depth, @backstops[at])
  claim if @backstops[at] == no_route {
    result.is_true(matrix, @open, tile, @depth) and result.favors_lowest(matrix, @open, tile)
  }

  var cover = Cover {}
  spec var added: List<Int> = []
  for done, contender in @posts {
    // The cover is the true one for the contenders that have been added.
    invariant cover.is_true(matrix, added, tile, :two_nearest)
      and cover.favors_lowest(matrix, added, tile)
    invariant every post in added { 0 <= post and done > 0 and post <= @posts[done - 1].post }

    if ((contender.tiles >> at) & 1) == 0 { continue }
    spec before = cover
    cover.add(contender.post, matrix.times(contender.post, @strip * strip_size + at))
    proof adding_completes(
      before, cover, matrix, added, contender.post, tile, :two_nearest, no_route,
    )
    proof adding_keeps_ties(before, cover, matrix, added, contender.post, tile)
    spec added = added + [Int(contender.post)]
  }

  proof contenders_suffice(self, cover, matrix, added, at)
  cover
}

pub inline fn Cover.add(edit self, post: u32, times: Times) {
  claim @is_added(old self, post, times)

  for lane in 0..tile_size {
    @nearest[lane] = if times[lane] < @first[lane] { post } else { @nearest[lane] }
  }

  for lane in 0..tile_size {
    @second[lane] = min(@second[lane], max(@first[lane], times[lane]))
  }

  for lane in 0..tile_size { @first[lane] = min(@first[lane], times[lane]) }
}

// Why a cover has the true nearest posts, though most open posts are never looked at.

part of cover

spec fn Nearest.plus(self, post: Int, time: u16) -> Nearest {
  Nearest {
    first: min(@first, time),
    second: min(@second, max(@first, time)),
    post: if time < @first { post } else { @post },
  }
}

pub spec fn Cover.is_added(self, before: Cover, post: Int, times: Times) -> Bool {
  every lane in 0..tile_size { @at(lane) == before.at(lane).plus(post, times[lane]) }
}

// No post matters past this time, once one that's within the backstop has been added.
spec fn Nearest.cutoff(self, depth: Depth, backstop: u16) -> u16 {
  if depth is :nearest { min(@first, backstop) } else { min(@second, max(@first, backstop)) }
}

// The cover will be true once it has one more post that's within the backstop of every area.
pub spec fn Cover.lacks_only(
  self,
  matrix: Matrix,
  posts: [Int],
  tile: Int,
  depth: Depth,
  backstop: u16,
) -> Bool {
  every lane in 0..tile_size {
    @at(lane).holds_within(
      matrix.input,
      posts,
      matrix.tiling.area(tile, lane),
      @at(lane).cutoff(depth, backstop),
    )
  }
}

// Of posts that are equally near an area, its nearest is the lowest.
pub spec fn Cover.favors_lowest(self, matrix: Matrix, posts: [Int], tile: Int) -> Bool {
  every lane in 0..tile_size {
    @at(lane).favors_lowest(matrix.input, posts, matrix.tiling.area(tile, lane))
  }
}

pub spec fn Nearest.favors_lowest(self, input: Input, posts: [Int], area: Int) -> Bool {
  @first == no_route or every post in posts { input.time(post, area) != @first or @post <= post }
}

pub proof fn adding_completes(
  before: Cover,
  after: Cover,
  matrix: Matrix,
  posts: [Int],
  post: Int,
  tile: Int,
  depth: Depth,
  backstop: u16,
) {
  require before.lacks_only(matrix, posts, tile, depth, backstop), not posts.has(post)
  require after.is_added(before, post, matrix.given(post, tile))
  require every lane in 0..tile_size { matrix.given(post, tile)[lane] <= backstop }
  claim after.is_true(matrix, posts + [post], tile, depth)
}

proof fn adding_keeps_ties(
  before: Cover,
  after: Cover,
  matrix: Matrix,
  posts: [Int],
  post: Int,
  tile: Int,
) {
  require before.is_true(matrix, posts, tile, :two_nearest),
    before.favors_lowest(matrix, posts, tile)
  require after.is_added(before, post, matrix.given(post, tile)),
    every earlier in posts { earlier < post }
  claim after.favors_lowest(matrix, posts + [post], tile)
}

pub proof fn first_is_nearest(found: Nearest, input: Input, posts: [Int], area: Int, depth: Depth) {
  require found.is_true(input, posts, area, depth)
  claim found.first == input.time_from(posts, area)
}

// With the backstop's post, there are as many posts within the cutoff as the depth needs.
spec fn is_enough(
  input: Input,
  posts: [Int],
  area: Int,
  depth: Depth,
  backstop: u16,
  cutoff: u16,
) -> Bool {
  opaque

  needed = (if depth is :nearest { 1 } else { 2 }) - Int(backstop <= cutoff)
  cutoff == no_route or needed == 0 or any later in 0..posts.size {
    input.time(posts[later], area) <= cutoff
      and (needed == 1 or any at in 0..later { input.time(posts[at], area) <= cutoff })
  }
}

spec fn are_enough(
  matrix: Matrix,
  posts: [Int],
  strip: Int,
  depth: Depth,
  backstops: Backstops,
  cutoffs: Cutoffs,
) -> Bool {
  every at in 0..strip_size {
    tile = strip * strip_size + at
    every lane in 0..tile_size {
      tile >= matrix.tiling.areas.size
        or is_enough(
          matrix.input,
          posts,
          matrix.tiling.area(tile, lane),
          depth,
          backstops[at],
          cutoffs[at],
        )
    }
  }
}

spec fn is_listed(found: [Contender], post: Int, at: Int) -> Bool {
  any contender in found { contender.post == post and has_bit(contender.tiles, at) }
}

// The contenders are some of the posts, in the same order.
spec fn are_among(found: [Contender], posts: [Int]) -> Bool {
  (every contender in found { posts.has(Int(contender.post)) })
    and (not is_rising(posts) or every later in 0..found.size {
      every at in 0..later { found[at].post < found[later].post }
    })
}

pub spec fn Contenders.is_ready(self, matrix: Matrix, at: masks.Lane32) -> Bool {
  opaque

  tile = @strip * strip_size + at
  tile < matrix.tiling.areas.size
    and is_rising(@open)
    and are_among(@posts, @open)
    and are_enough(matrix, @open, @strip, @depth, @backstops, @cutoffs)
    and every post in @open {
      is_listed(@posts, post, at) or matrix.is_beyond(post, tile, @cutoffs[at])
    }
}

// A cover of just the contenders serves as one of all the open posts.
proof fn contenders_suffice(
  contenders: Contenders,
  cover: Cover,
  matrix: Matrix,
  added: [Int],
  at: masks.Lane32,
) {
  spec tile = contenders.strip * strip_size + at
  spec (open, depth, backstop) = (contenders.open, contenders.depth, contenders.backstops[at])

  require contenders.is_ready(matrix, at)
  require every post in added { open.has(post) }
  require every post in open { added.has(post) or not is_listed(contenders.posts, post, at) }
  require cover.is_true(matrix, added, tile, :two_nearest), cover.favors_lowest(matrix, added, tile)

  claim cover.lacks_only(matrix, open, tile, depth, backstop)
  claim if backstop == no_route {
    cover.is_true(matrix, open, tile, depth) and cover.favors_lowest(matrix, open, tile)
  }
}

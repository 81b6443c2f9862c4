// Why a cover has the true nearest posts, though most open posts are never looked at.

part of cover

spec fn Nearest.plus(self, post: Int, time: u16) -> Nearest {
  Nearest {
    first: min(@first, time),
    second: min(@second, max(@first, time)),
    post: if time < @first { post } else { @post },
  }
}

pub spec fn Cover.is_added(self, before: Cover, post: Int, times: Times) -> Bool {
  every lane in 0..tile_size { @at(lane) == before.at(lane).plus(post, times[lane]) }
}

// No post matters past this time, once another that's within `other` has been added.
spec fn Nearest.reach(self, depth: Depth, other: u16) -> u16 {
  if depth is :nearest { min(@first, other) } else { min(@second, max(@first, other)) }
}

// The cover will be true once it has one more post, which reaches the whole tile within `other`.
pub spec fn Cover.lacks_only(
  self,
  matrix: Matrix,
  posts: [Int],
  tile: Int,
  depth: Depth,
  other: u16,
) -> Bool {
  every lane in 0..tile_size {
    @at(lane).holds_within(
      matrix.input,
      posts,
      matrix.tiling.area(tile, lane),
      @at(lane).reach(depth, other),
    )
  }
}

// Of posts that are equally near an area, its nearest is the lowest.
pub spec fn Cover.favors_lowest(self, matrix: Matrix, posts: [Int], tile: Int) -> Bool {
  every lane in 0..tile_size {
    @at(lane).favors_lowest(matrix.input, posts, matrix.tiling.area(tile, lane))
  }
}

pub spec fn Nearest.favors_lowest(self, input: Input, posts: [Int], area: Int) -> Bool {
  @first == no_route or every post in posts { input.time(post, area) != @first or @post <= post }
}

pub proof fn adding_completes(
  before: Cover,
  after: Cover,
  matrix: Matrix,
  posts: [Int],
  post: Int,
  tile: Int,
  depth: Depth,
  other: u16,
) {
  require before.lacks_only(matrix, posts, tile, depth, other), not posts.has(post)
  require after.is_added(before, post, matrix.given(post, tile))
  require every lane in 0..tile_size { matrix.given(post, tile)[lane] <= other }
  claim after.is_true(matrix, posts + [post], tile, depth)

  prove every lane in 0..tile_size {
    after.at(lane).is_true(matrix.input, posts + [post], matrix.tiling.area(tile, lane), depth)
  } by {
    prove matrix.given(post, tile)[lane] <= other
    adding_completes_area(
      before.at(lane),
      matrix.input,
      posts,
      post,
      matrix.tiling.area(tile, lane),
      depth,
      other,
    )
  }
}

proof fn adding_completes_area(
  found: Nearest,
  input: Input,
  posts: [Int],
  post: Int,
  area: Int,
  depth: Depth,
  other: u16,
) {
  require found.holds_within(input, posts, area, found.reach(depth, other))
  require not posts.has(post), input.time(post, area) <= other
  claim found.plus(post, input.time(post, area)).is_true(input, posts + [post], area, depth)
}

proof fn adding_keeps_ties(
  before: Cover,
  after: Cover,
  matrix: Matrix,
  posts: [Int],
  post: Int,
  tile: Int,
) {
  require before.is_true(matrix, posts, tile, :two_nearest),
    before.favors_lowest(matrix, posts, tile)
  require after.is_added(before, post, matrix.given(post, tile)),
    every earlier in posts { earlier < post }
  claim after.favors_lowest(matrix, posts + [post], tile)

  prove every lane in 0..tile_size {
    after.at(lane).favors_lowest(matrix.input, posts + [post], matrix.tiling.area(tile, lane))
  } by {
    first_is_nearest(
      before.at(lane),
      matrix.input,
      posts,
      matrix.tiling.area(tile, lane),
      :two_nearest,
    )
  }
}

pub proof fn first_is_nearest(found: Nearest, input: Input, posts: [Int], area: Int, depth: Depth) {
  require found.is_true(input, posts, area, depth)
  claim found.first == input.time_from(posts, area)
}

// With the one that's `other` away, there are as many posts within the limit as the depth needs.
spec fn is_enough(
  input: Input,
  posts: [Int],
  area: Int,
  depth: Depth,
  other: u16,
  limit: u16,
) -> Bool {
  opaque

  needed = (if depth is :nearest { 1 } else { 2 }) - Int(other <= limit)
  limit == no_route or needed == 0 or any later in 0..posts.size {
    input.time(posts[later], area) <= limit
      and (needed == 1 or any at in 0..later { input.time(posts[at], area) <= limit })
  }
}

spec fn are_enough(
  matrix: Matrix,
  posts: [Int],
  strip: Int,
  depth: Depth,
  other: Horizons,
  limits: Horizons,
) -> Bool {
  every at in 0..strip_size {
    tile = strip * strip_size + at
    every lane in 0..tile_size {
      tile >= matrix.tiling.areas.size
        or is_enough(
          matrix.input,
          posts,
          matrix.tiling.area(tile, lane),
          depth,
          other[at],
          limits[at],
        )
    }
  }
}

proof fn limit_tightens(
  input: Input,
  posts: [Int],
  post: Int,
  area: Int,
  other: u16,
  longest: u16,
  first: u16,
  second: u16,
) {
  require is_enough(input, posts, area, :nearest, other, first)
  require is_enough(input, posts, area, :two_nearest, other, second)
  require input.time(post, area) <= longest
  claim is_enough(input, posts + [post], area, :nearest, other, min(first, longest))
  claim is_enough(
    input,
    posts + [post],
    area,
    :two_nearest,
    other,
    min(second, max(first, longest)),
  )

  prove (posts + [post])[posts.size] == post
  prove every at in 0..posts.size { (posts + [post])[at] == posts[at] }
}

proof fn limits_tighten(
  matrix: Matrix,
  posts: [Int],
  post: Int,
  strip: Int,
  other: Horizons,
  longest: Horizons,
  before: (Horizons, Horizons),
  after: (Horizons, Horizons),
) {
  require are_enough(matrix, posts, strip, :nearest, other, before.0)
  require are_enough(matrix, posts, strip, :two_nearest, other, before.1)
  require every at in 0..strip_size {
    tile = strip * strip_size + at
    after.0[at] == min(before.0[at], longest[at])
      and after.1[at] == min(before.1[at], max(before.0[at], longest[at]))
      and (tile >= matrix.tiling.areas.size
        or every lane in 0..tile_size { matrix.given(post, tile)[lane] <= longest[at] })
  }

  claim are_enough(matrix, posts + [post], strip, :nearest, other, after.0)
  claim are_enough(matrix, posts + [post], strip, :two_nearest, other, after.1)

  prove every at in 0..strip_size {
    every lane in 0..tile_size {
      if strip * strip_size + at < matrix.tiling.areas.size {
        area = matrix.tiling.area(strip * strip_size + at, lane)
        is_enough(matrix.input, posts + [post], area, :nearest, other[at], after.0[at])
          and is_enough(matrix.input, posts + [post], area, :two_nearest, other[at], after.1[at])
      }
    }
  } by {
    tile = strip * strip_size + at
    prove matrix.given(post, tile)[lane] <= longest[at]
    limit_tightens(
      matrix.input,
      posts,
      post,
      matrix.tiling.area(tile, lane),
      other[at],
      longest[at],
      before.0[at],
      before.1[at],
    )
  }
}

spec fn is_listed(found: [Contender], post: Int, at: Int) -> Bool {
  any contender in found { contender.post == post and has_bit(contender.tiles, at) }
}

// The contenders are some of the posts, in the same order.
spec fn are_among(found: [Contender], posts: [Int]) -> Bool {
  (every contender in found { posts.has(Int(contender.post)) })
    and (not is_rising(posts) or every later in 0..found.size {
      every at in 0..later { found[at].post < found[later].post }
    })
}

pub spec fn Contenders.is_ready(self, matrix: Matrix, at: masks.Lane32) -> Bool {
  opaque

  tile = @strip * strip_size + at
  tile < matrix.tiling.areas.size
    and is_rising(@open)
    and are_among(@posts, @open)
    and are_enough(matrix, @open, @strip, @depth, @other, @limits)
    and every post in @open {
      is_listed(@posts, post, at) or matrix.is_beyond(post, tile, @limits[at])
    }
}

// A cover of just the contenders serves as one of all the open posts.
proof fn contenders_suffice(
  contenders: Contenders,
  cover: Cover,
  matrix: Matrix,
  added: [Int],
  at: masks.Lane32,
) {
  spec tile = contenders.strip * strip_size + at
  spec (open, depth, other) = (contenders.open, contenders.depth, contenders.other[at])

  require contenders.is_ready(matrix, at)
  require every post in added { open.has(post) }
  require every post in open { added.has(post) or not is_listed(contenders.posts, post, at) }
  require cover.is_true(matrix, added, tile, :two_nearest), cover.favors_lowest(matrix, added, tile)

  claim cover.lacks_only(matrix, open, tile, depth, other)
  claim if other == no_route {
    cover.is_true(matrix, open, tile, depth) and cover.favors_lowest(matrix, open, tile)
  }

  prove every lane in 0..tile_size {
    (found, area) = (cover.at(lane), matrix.tiling.area(tile, lane))
    found.holds_within(matrix.input, open, area, found.reach(depth, other))
      and (other != no_route or found.favors_lowest(matrix.input, open, area))
  } by {
    nearer_posts_suffice(
      cover.at(lane),
      matrix.input,
      added,
      open,
      matrix.tiling.area(tile, lane),
      depth,
      other,
      contenders.limits[at],
    )
  }
}

proof fn nearer_posts_suffice(
  found: Nearest,
  input: Input,
  added: [Int],
  open: [Int],
  area: Int,
  depth: Depth,
  other: u16,
  limit: u16,
) {
  require found.is_true(input, added, area, :two_nearest), found.favors_lowest(input, added, area)
  require is_rising(open), is_enough(input, open, area, depth, other, limit)
  require every post in added { open.has(post) }
  require every post in open {
    added.has(post) or input.time(post, area) > min(limit, no_route - 1)
  }

  claim found.holds_within(input, open, area, found.reach(depth, other))
  claim if other == no_route { found.favors_lowest(input, open, area) }

  unfold found.holds_within(input, added, area, found.second)
  prove found.reach(depth, other) <= limit
}

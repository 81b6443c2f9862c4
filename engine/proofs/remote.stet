// Why an area's list of routes gives its two nearest posts, and all that it adds to the tally.

part of remote

spec fn are_open(is_open: [Bool], matrix: Matrix, posts: [Int]) -> Bool {
  is_open.size == matrix.post_count
    and every seat, post in matrix.posts { is_open[seat] == posts.has(post) }
}

spec fn is_found(found: Nearest, matrix: Matrix, posts: [Int], tile: Int, lane: Int) -> Bool {
  matrix.tiling.calls_at(tile, lane) == 0
    or found.is_true(matrix.input, posts, matrix.tiling.area(tile, lane), :two_nearest)
}

// All of a tile's lanes have their nearest posts, but for the `stale` ones.
spec fn is_current(cover: Cover, matrix: Matrix, posts: [Int], tile: Int, stale: u64) -> Bool {
  every lane in 0..tile_size {
    has_bit(stale, lane) or is_found(cover.at(lane), matrix, posts, tile, lane)
  }
}

spec fn is_ordered(cover: Cover, matrix: Matrix, tile: Int) -> Bool {
  every lane in 0..tile_size {
    matrix.tiling.calls_at(tile, lane) == 0 or cover.at(lane).first <= cover.at(lane).second
  }
}

spec fn are_beyond(matrix: Matrix, moved: [Int], tile: Int, cover: Cover, touched: u64) -> Bool {
  every lane in 0..tile_size {
    has_bit(touched, lane) or every post in moved {
      matrix.input.time(post, matrix.tiling.area(tile, lane))
        > min(cover.second[lane], no_route - 1)
    }
  }
}

proof fn untouched_stay_found(
  cover: Cover,
  matrix: Matrix,
  before: [Int],
  after: [Int],
  moved: [Int],
  tile: Int,
  touched: u64,
) {
  require is_current(cover, matrix, before, tile, 0), differ_by(before, after, moved)
  require are_beyond(matrix, moved, tile, cover, touched)
  claim is_ordered(cover, matrix, tile) and is_current(cover, matrix, after, tile, touched)

  prove every lane in 0..tile_size {
    has_bit(touched, lane) or is_found(cover.at(lane), matrix, after, tile, lane)
  }
}

pub proof fn remote_ignores_order(
  remote: RemoteAreas,
  matrix: Matrix,
  posts: [Int],
  reordered: [Int],
) {
  require remote.is_true(matrix, posts), differ_by(posts, reordered, [])
  claim remote.is_true(matrix, reordered)

  prove every tile, cover in remote.covers { is_current(cover, matrix, reordered, tile, 0) } by {
    untouched_stay_found(cover, matrix, posts, reordered, [], tile, 0)
  }
}

proof fn one_lane_changes(
  matrix: Matrix,
  rows: [Size?],
  late: Lateness,
  tile: Int,
  before: Cover,
  after: Cover,
  lane: masks.Lane64,
) {
  require every other in 0..tile_size { other == lane or after.at(other) == before.at(other) }
  claim every cell: Cell {
    cover_amount(matrix, rows, late, tile, after, cell)
        - lane_amount(matrix, rows, late, tile, after, cell, lane)
      == cover_amount(matrix, rows, late, tile, before, cell)
        - lane_amount(matrix, rows, late, tile, before, cell, lane)
  } by {
    sum_differs_at(
      all_lanes(),
      lane,
      other => lane_amount(matrix, rows, late, tile, after, cell, other),
      other => lane_amount(matrix, rows, late, tile, before, cell, other),
    )
  }
}

// By seat.
spec fn times_to(matrix: Matrix, area: Int) -> List<u16> {
  matrix.posts.map(post => matrix.input.time(post, area))
}

spec fn time_in(times: [u16], cell: Cell) -> u16 {
  if cell.column is :seat(seat) { times.get(seat) else no_route } else { 0 }
}

spec fn is_next_open(routes: [Route], is_open: [Bool], start: Size, next: Int) -> Bool {
  start <= next
    and (next >= routes.size or is_open.get(routes[next].seat) == true)
    and every at in start..min(next, routes.size) { is_open.get(routes[at].seat) == false }
}

spec fn is_to_come(routes: [Route], done: Size, cell: Cell) -> Bool {
  cell.column is :seat(seat) and any at in done..routes.size { routes[at].seat == seat }
}

proof fn listed_once(routes: [Route], times: [u16], at: Size) {
  require are_routes(routes, times), at < routes.size
  claim every later in at + 1..routes.size { routes[later].seat != routes[at].seat }
}

proof fn routes_give_nearest(
  found: Nearest,
  routes: [Route],
  is_open: [Bool],
  first: Size,
  second: Size,
  matrix: Matrix,
  posts: [Int],
  area: Int,
) {
  require are_routes(routes, times_to(matrix, area)), are_open(is_open, matrix, posts)
  require first < second,
    is_next_open(routes, is_open, 0, first),
    is_next_open(routes, is_open, first + 1, second)
  require found.first == (routes.get(first)?.time else no_route),
    found.second == (routes.get(second)?.time else no_route)
  require if routes.get(first) is some(route) { matrix.posts.get(route.seat) == found.post }
  claim found.is_true(matrix.input, posts, area, :two_nearest)

  prove every post in posts {
    matrix.input.time(post, area) >= if post == found.post { found.first } else { found.second }
  } by {
    seat = matrix.seats[post]
    prove matrix.posts[seat] == post
      and times_to(matrix, area)[seat] == matrix.input.time(post, area)
      and is_open[seat]
  }
}

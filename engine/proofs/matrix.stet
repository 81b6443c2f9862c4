// How each part of a matrix stands for the caller's times.

part of matrix

pub spec fn is_seating(posts: [Int], seats: [Size]) -> Bool {
  posts.size == seats.size
    and (every seat, post in posts { seats.get(post) == seat })
    and (every post, seat in seats { posts.get(seat) == post })
}

spec fn has_every_time(quads: [Quad], input: Input, posts: [Int], tiling: Tiling) -> Bool {
  opaque

  every number, members in quads {
    members.has_rows(
      posts.map(post => input.times.get(post) else []),
      number * quad_size,
      tiling.areas,
    )
  }
}

spec fn are_rows(rows: [[u16]], input: Input, posts: [Int]) -> Bool {
  rows.size == posts.size
    and every seat, post in posts { rows[seat] == (input.times.get(post) else []) }
}

pub proof fn quad_has_times(matrix: Matrix, seat: Int, tile: Int) {
  spec times = matrix.given(matrix.posts.get(seat) else -1, tile)

  require 0 <= seat < matrix.quads.size * quad_size, 0 <= tile < matrix.tiling.areas.size

  claim matrix.quads[seat / quad_size].given.size == matrix.tiling.areas.size
  claim matrix.quads[seat / quad_size].given[tile][seat % quad_size] == times
  claim matrix.quads[seat / quad_size].bounds[tile / strip_size][seat % quad_size].hold(
    tile % strip_size,
    times,
  )
}

spec fn are_shortest(sections: [StripTimes], quads: [Quad], strip: Int) -> Bool {
  opaque

  sections.size == quads.size.ceil_div(quads_per_section)
    and every number, members in quads { is_shortest(sections, number, members, strip) }
}

spec fn is_shortest(sections: [StripTimes], number: Int, members: Quad, strip: Int) -> Bool {
  require 0 <= number < sections.size * quads_per_section

  0 <= strip < members.bounds.size and every at in 0..strip_size {
    sections[number / quads_per_section][at][number % quads_per_section]
      == nearest_of(members.bounds[strip], at)
  }
}

proof fn quad_time_holds(matrix: Matrix, seat: Int, tile: Int) {
  require 0 <= tile < matrix.tile_count(),
    0 <= seat < matrix.shortest[tile / strip_size].size * section_size
  claim matrix.is_no_nearer(
    seat,
    tile,
    matrix.shortest[tile / strip_size][seat / section_size][tile % strip_size][seat / quad_size
      % quads_per_section],
  )

  if seat < matrix.post_count {
    (strip, number) = (tile / strip_size, seat / quad_size)
    prove are_shortest(matrix.shortest[strip], matrix.quads, strip)
  }
}

spec fn column(rows: [[u16]], area: Int) -> List<u16> {
  rows.map(row => row.get(area) else no_route)
}

// There's one route for each seat that has a time, and it has that time.
pub spec fn lists_each(routes: [Route], times: [u16]) -> Bool {
  (every route in routes {
    route.time != no_route and times.get(route.seat) == route.time
  })
    and (every seat, time in times {
      routes.count(route => route.seat == seat) == Int(time != no_route)
    })
}

pub spec fn are_routes(routes: [Route], times: [u16]) -> Bool {
  lists_each(routes, times) and every later in 0..routes.size {
    every at in 0..later { routes[at].time <= routes[later].time }
  }
}

// An area with no calls adds nothing to any total, so it needs no routes.
pub spec fn has_every_route(
  by_lane: [List<Route>],
  input: Input,
  posts: [Int],
  tiling: Tiling,
  tile: Int,
) -> Bool {
  opaque

  by_lane.size == tile_size and every lane, routes in by_lane {
    tiling.calls_at(tile, lane) == 0
      or are_routes(routes, posts.map(post => input.time(post, tiling.area(tile, lane))))
  }
}

proof fn rows_give_every_route(
  by_lane: [List<Route>],
  rows: [[u16]],
  input: Input,
  posts: [Int],
  tiling: Tiling,
  tile: Int,
) {
  require are_rows(rows, input, posts), by_lane.size == tile_size
  require every lane, routes in by_lane {
    tiling.calls_at(tile, lane) == 0 or are_routes(routes, column(rows, tiling.area(tile, lane)))
  }

  claim has_every_route(by_lane, input, posts, tiling, tile)
}

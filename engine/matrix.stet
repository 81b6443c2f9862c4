// Travel times and call counts, laid out for vector code.

part proofs/matrix

import masks
import parallel
import ./locality
import ./model { Input }
import ./quad { Bounds, Quad }
import ./sizes { quad_size, quads_per_section, section_size, strip_size, tile_size }
import ./tiling { Tiling }
import ./vectors { Times, gathered, no_route }

// The shortest time to a tile from each quad of a section.
pub type QuadTimes = [u16; quads_per_section]

// The same, for each tile of a strip.
type StripTimes = [QuadTimes; strip_size]

// One thread packs this many posts in a row.
const batch_size = 8 * quad_size

pub type Matrix {
  pub readonly post_count: Size,
  pub readonly total_calls: Int,
  pub readonly tiling: Tiling,
  pub readonly quads: List<Quad>,

  // The post in each seat, and the seat of each post.
  pub readonly posts: List<Int>,
  pub readonly seats: List<Size>,

  // The routes to each area of the remote tiles, by tile and lane, from the shortest.
  pub readonly routes: List<List<List<Route>>>,

  // By strip, and then by section.
  shortest: List<List<StripTimes>>,

  pub readonly input: ProofOnly<Input>,
}
  claim @input.times.size == @post_count and @posts.size == @post_count
  claim @total_calls == @input.calls.sum()
  claim is_seating(@posts, @seats)
  claim @tiling.is_fair(@input.calls)
  claim @quads.size == @post_count.ceil_div(quad_size)
  claim has_every_time(@quads, @input, @posts, @tiling)
  claim @shortest.size == @tiling.calls.size.ceil_div(strip_size)
  claim every strip, sections in @shortest { are_shortest(sections, @quads, strip) }
  claim @routes.size == @tiling.remote_tiles
  claim every tile, by_lane in @routes { has_every_route(by_lane, @input, @posts, @tiling, tile) }

pub data Route { seat: u32, time: u16 }

// The time that the caller gave from the post in a seat. A spare seat has no routes.
pub spec fn Matrix.seat_time(self, seat: Int, area: Int) -> u16 {
  @input.time(@posts.get(seat) else -1, area)
}

// The times that the caller gave from a post to the areas of a tile.
pub spec fn Matrix.given(self, post: Int, tile: Int) -> Times {
  opaque

  claim every lane in 0..tile_size { result[lane] == @input.time(post, @tiling.area(tile, lane)) }

  gathered(@input.times.get(post) else [], @tiling.areas.get(tile) else [-1; tile_size])
}

// The post has no route to any area of the tile that takes this time or less.
pub spec fn Matrix.is_beyond(self, post: Int, tile: Int, cutoff: u16) -> Bool {
  every lane in 0..tile_size {
    @input.time(post, @tiling.area(tile, lane)) > min(cutoff, no_route - 1)
  }
}

// `times` has a row for each post.
pub fn Matrix.new(times: [List<u16>], calls: [u32]) -> Matrix {
  require times.all(row => row.size == calls.size)
  claim result.input == Input { times, calls }

  tiling = locality.tile_areas(times, calls)
  Matrix.arranged(times, calls, tiling, locality.order_posts(times, calls.size))
}

fn Matrix.arranged(
  times: [List<u16>],
  calls: [u32],
  take tiling: Tiling,
  take posts: List<Int>,
) -> Matrix {
  claim result.input == Input { times, calls }

  var seats = List<Size>.filled(posts.size, 0)
  for seat, post in posts { seats[post] = seat }
  if not (posts.size == times.size and check_seating(posts, seats) and tiling.check(calls)) {
    panic("a post, an area or a call was lost in arranging them")
  }

  spec input = Input { times, calls }
  rows = posts.map(post => times[post][..])
  quads = pack_all(rows, tiling)

  shortest =
    parallel.filled_by(tiling.calls.size.ceil_div(strip_size), strip => shortest_in(quads, strip))
  routes = parallel.filled_by(tiling.remote_tiles, tile => routes_to_tile(rows, tiling, tile))
  prove every tile, by_lane in routes { has_every_route(by_lane, input, posts, tiling, tile) } by {
    rows_give_every_route(by_lane, rows, input, posts, tiling, tile)
  }

  Matrix {
    post_count: times.size,
    total_calls: calls.sum(count => Int(count)),
    tiling,
    quads,
    posts,
    seats,
    routes,
    shortest,
    input: proof_only(input),
  }
}

fn check_seating(posts: [Int], seats: [Size]) -> Bool {
  claim result == is_seating(posts, seats)

  posts.size == seats.size
    and (every seat, post in posts { seats.get(post) == seat })
    and (every post, seat in seats { posts.get(seat) == post })
}

fn pack_all(rows: [[u16]], tiling: Tiling) -> List<Quad> {
  claim result.size == rows.size.ceil_div(quad_size)
  claim every number, members in result { members.has_rows(rows, number * quad_size, tiling.areas) }

  batches = parallel.filled_by(rows.size.ceil_div(batch_size), batch => {
    quad.pack(rows.chunk_up_to(batch, batch_size), tiling.areas)
  })

  var quads = List<Quad>()
  for at, batch in take batches {
    invariant quads.size == min(at * batch_size, rows.size).ceil_div(quad_size)

    quads.append(batch)
  }

  quads
}

fn routes_to_tile(rows: [[u16]], tiling: Tiling, tile: Int) -> List<List<Route>> {
  claim result.size == tile_size
  claim every lane, routes in result {
    tiling.calls_at(tile, lane) == 0 or are_routes(routes, column(rows, tiling.area(tile, lane)))
  }

  (calls, areas) = (tiling.calls[tile], tiling.areas[tile])
  parallel.filled_by(tile_size, lane => if calls[lane] == 0 {
    []
  } else {
    routes_to(rows, areas[lane])
  })
}

fn routes_to(rows: [[u16]], area: Int) -> List<Route> {
  claim are_routes(result, column(rows, area))

  times = rows.map(row => row[area])
  var routes = List<Route>()
  for seat, time in times {
    invariant lists_each(routes, times[..seat])

    if time != no_route { routes.push(Route { seat: u32(seat), time }) }
  }

  routes.sort_by(route => route.time)
  routes
}

simd fn shortest_in(quads: [Quad], strip: Size) -> List<StripTimes> {
  claim are_shortest(result, quads, strip)

  var sections =
    List.filled(quads.size.ceil_div(quads_per_section), [[no_route; quads_per_section]; strip_size])
  for number, members in quads {
    invariant every done in 0..number { is_shortest(sections, done, quads[done], strip) }

    if quads.get(number + 4) is some(later) { later.bounds.prefetch(strip) }

    set_shortest(
      edit sections[number / quads_per_section],
      number % quads_per_section,
      members.bounds[strip],
    )
  }

  sections
}

inline fn set_shortest(edit section: StripTimes, place: masks.Lane32, bounds: [Bounds; quad_size]) {
  claim every at in 0..strip_size {
    every other in 0..quads_per_section {
      section[at][other]
        == if other == place { nearest_of(bounds, at) } else { (old section)[at][other] }
    }
  }

  var shortest = [no_route; strip_size]
  for at in 0..strip_size { shortest[at] = nearest_of(bounds, at) }
  for at in 0..strip_size { section[at][place] = shortest[at] }
}

inline fn nearest_of(bounds: [Bounds; quad_size], at: masks.Lane32) -> u16 {
  min(
    min(bounds[0].shortest[at], bounds[1].shortest[at]),
    min(bounds[2].shortest[at], bounds[3].shortest[at]),
  )
}

pub fn Matrix.section_count(self) -> Size { @quads.size.ceil_div(quads_per_section) }

// How many tiles have any calls. Those come first.
pub fn Matrix.tile_count(self) -> Size { @tiling.calls.size }

pub inline fn Matrix.times(self, post: Int, tile: Size) -> Times {
  claim result == @given(post, tile)

  seat = @seats[post]
  @quads[seat / quad_size].times(seat % quad_size, tile)
}

// A post's times to some tiles of a strip are prefetched in two rounds, since the first fetches
// what the second has to read.
pub inline fn Matrix.start_prefetch(self, post: Int, strip: Size, wanted: u32) {
  members = @quads[@seats[post] / quad_size]
  member = @seats[post] % quad_size
  vectors.each_bit(wanted, at => members.prefetch_line(member, strip * strip_size + at))
  wide = wanted & members.bounds[strip][member].wide_tiles()
  vectors.each_bit(wide, at => members.prefetch_label(strip * strip_size + at))
}

pub inline fn Matrix.finish_prefetch(self, post: Int, strip: Size, wanted: u32) {
  members = @quads[@seats[post] / quad_size]
  wide = wanted & @strip_bounds(post, strip).wide_tiles()
  vectors.each_bit(wide, at => members.prefetch_layers(strip * strip_size + at))
}

pub inline fn Matrix.strip_bounds(self, post: Int, strip: Int) -> read Bounds {
  claim every at in 0..strip_size {
    if strip * strip_size + at < @tiling.areas.size {
      result.hold(at, @given(post, strip * strip_size + at))
    }
  }

  seat = @seats[post]
  @quads[seat / quad_size].bounds[strip][seat % quad_size]
}

pub inline fn Matrix.quad_times(self, tile: Size, section: Size) -> read QuadTimes {
  proved require tile < @tile_count()

  // No post of a quad is nearer than its time to any area of the tile.
  claim every seat in section * section_size..(section + 1) * section_size {
    @is_no_nearer(seat, tile, result[seat / quad_size % quads_per_section])
  }

  times = @shortest[tile / strip_size][section][tile % strip_size]
  prove every seat in section * section_size..(section + 1) * section_size {
    @is_no_nearer(seat, tile, times[seat / quad_size % quads_per_section])
  } by {
    quad_time_holds(self, seat, tile)
  }

  times
}

pub spec fn Matrix.is_no_nearer(self, seat: Int, tile: Int, time: u16) -> Bool {
  every lane in 0..tile_size { @seat_time(seat, @tiling.area(tile, lane)) >= time }
}

pub inline fn Matrix.prefetch_tile(self, tile: Size) {
  @tiling.calls.prefetch(tile)
  for section in @shortest[tile / strip_size] { section.prefetch(tile % strip_size) }
}

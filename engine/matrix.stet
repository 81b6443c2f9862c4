// Travel times and call counts, laid out for vector code.
//
// Each post has a seat, and neighbors are seated together. One comparison rules out the quads of a
// whole section that are too far from a tile to matter.

import parallel
import ./locality
import ./quad { Bounds, Quad, quad_size }
import ./tiles { Times, no_route, strip_size, tile_size }
import ./tiling { Tiling }

pub const quads_per_section = 32

// The shortest time to a tile from each quad of a section.
pub type QuadTimes = [u16; quads_per_section]

// One thread packs this many posts in a row.
const batch_size = 8 * quad_size

pub type Matrix {
  pub readonly post_count: Size,
  pub readonly tiling: Tiling,
  pub readonly quads: List<Quad>,

  // The post in each seat, and the seat of each post.
  pub readonly posts: List<Int>,
  pub readonly seats: List<Size>,

  // The routes to each area of the remote tiles, from the shortest.
  pub readonly routes: List<List<Route>>,

  // By tile, and then by section.
  shortest: List<QuadTimes>,
}

pub data Route { seat: u32, time: u16 }

// `times` has a row for each post.
pub fn Matrix.new(times: [List<u16>], calls: [u32]) -> Matrix {
  require times.all(row => row.size == calls.size)

  tiling = locality.tile_areas(times, calls)
  if not tiling.check(calls) {
    panic("the tiles don't hold just the region's areas and calls")
  }

  Matrix.arranged(times, tiling, locality.order_posts(times, calls.size))
}

fn Matrix.arranged(times: [List<u16>], take tiling: Tiling, take posts: List<Int>) -> Matrix {
  var seats = List<Size>.filled(posts.size, 0)
  for seat, post in posts { seats[post] = seat }

  rows = posts.map(post => times[post][..])
  var quads = List<Quad>()
  batches = parallel.map(rows.chunks(batch_size).list(), batch => quad.pack(batch, tiling.areas))
  for batch in take batches { quads.append(batch) }

  sections = quads.size.ceil_div(quads_per_section)
  var shortest = List.filled(tiling.calls.size * sections, [no_route; quads_per_section])
  shortest.parallel_chunks(max(sections, 1) * strip_size, (start, edit chunk) => {
    fill_strip(quads, start / (sections * strip_size), sections, edit chunk)
  })

  routes = parallel.filled_by(tiling.remote_tiles * tile_size, at => {
    (tile, lane) = (at / tile_size, at % tile_size)
    if tiling.calls[tile][lane] == 0 { [] } else { routes_to(rows, tiling.areas[tile][lane]) }
  })

  Matrix { post_count: times.size, tiling, quads, posts, seats, routes, shortest }
}

fn routes_to(rows: [[u16]], area: Int) -> List<Route> {
  var routes = List<Route>()
  for seat, time in rows.map(row => row[area]) {
    if time != no_route { routes.push(Route { seat: u32(seat), time }) }
  }

  routes.sort_by(route => route.time)
  routes
}

simd fn fill_strip(quads: [Quad], strip: Int, sections: Size, edit by_tile: [QuadTimes]) {
  for number, members in quads {
    if quads.get(number + 4) is some(later) { later.bounds.prefetch(strip) }

    var shortest = [no_route; strip_size]
    for bounds in members.bounds[strip] {
      for at in 0..strip_size { shortest[at] = min(shortest[at], bounds.shortest[at]) }
    }

    for at in 0..by_tile.size / sections {
      by_tile[at * sections + number / quads_per_section][number % quads_per_section] = shortest[at]
    }
  }
}

pub fn Matrix.section_count(self) -> Size { @quads.size.ceil_div(quads_per_section) }

// How many tiles have any calls. Those come first.
pub fn Matrix.tile_count(self) -> Size { @tiling.calls.size }

pub inline fn Matrix.times(self, post: Int, tile: Size) -> Times {
  @quads[@seats[post] / quad_size].times(@seats[post] % quad_size, tile)
}

// A post's times to some tiles of a strip are prefetched in two rounds, since the first fetches
// what the second has to read.
pub inline fn Matrix.start_prefetch(self, post: Int, strip: Size, wanted: u32) {
  members = @quads[@seats[post] / quad_size]
  member = @seats[post] % quad_size
  tiles.each_bit(wanted, at => members.prefetch_line(member, strip * strip_size + at))
  wide = wanted & members.bounds[strip][member].wide_tiles()
  tiles.each_bit(wide, at => members.prefetch_label(strip * strip_size + at))
}

pub inline fn Matrix.finish_prefetch(self, post: Int, strip: Size, wanted: u32) {
  members = @quads[@seats[post] / quad_size]
  wide = wanted & @strip_bounds(post, strip).wide_tiles()
  tiles.each_bit(wide, at => members.prefetch_layers(strip * strip_size + at))
}

pub inline fn Matrix.strip_bounds(self, post: Int, strip: Int) -> read Bounds {
  @quads[@seats[post] / quad_size].bounds[strip][@seats[post] % quad_size]
}

// By section.
pub inline fn Matrix.quad_times(self, tile: Size) -> [QuadTimes] {
  @shortest.chunk(tile, @section_count())
}

pub inline fn Matrix.prefetch_tile(self, tile: Size) {
  @tiling.calls.prefetch(tile)
  for times in @quad_times(tile) { times.prefetch(0) }
}

// Travel times and call counts, laid out for vector code.
//
// Each post has a seat, and neighbors are seated together. One comparison rules out the quads of a
// whole section that are too far from a tile to matter.

import parallel
import ./quad { Bounds, Quad, quad_size }
import ./locality
import ./tiles { Tiling, Times, no_route, strip_size, tile_size }

// The number of seats in a section.
pub const section_size = 32 * quad_size

// One thread packs this many posts in a row.
const batch_size = 8 * quad_size

pub type Matrix {
  pub readonly post_count: Size,
  pub readonly tiling: Tiling,
  pub readonly quads: List<Quad>,

  // The post in each seat, and the seat of each post.
  pub readonly posts: List<Int>,
  pub readonly seats: List<Size>,

  // The routes to each area of the remote tiles, from the shortest.
  pub readonly routes: List<List<Route>>,

  // The bounds of each quad, by tile and then by section.
  quad_bounds: List<Bounds>,
}

pub data Route { seat: u32, time: u16 }

// `times` has a row for each post.
pub fn Matrix.new(times: [List<u16>], calls: [u32]) -> Matrix {
  require times.all(row => row.size == calls.size)

  Matrix.arranged(times, locality.tile_areas(times, calls), locality.order_posts(times, calls.size))
}

fn Matrix.arranged(times: [List<u16>], take tiling: Tiling, take posts: List<Int>) -> Matrix {
  var seats = List<Size>.filled(posts.size, 0)
  for seat, post in posts { seats[post] = seat }

  rows = posts.map(post => times[post][..])
  var quads = List<Quad>()
  batches = parallel.map(rows.chunks(batch_size).list(), batch => quad.pack(batch, tiling.areas))
  for batch in take batches { quads.append(batch) }

  sections = times.size.ceil_div(section_size)
  var quad_bounds = List.filled(tiling.calls.size * sections, Bounds {})
  quad_bounds.parallel_chunks(max(sections, 1) * strip_size, (start, edit chunk) => {
    bound_quads(quads, start / (sections * strip_size), sections, edit chunk)
  })

  routes = parallel.filled_by(tiling.remote_tiles * tile_size, at => {
    (tile, lane) = (at / tile_size, at % tile_size)
    if tiling.calls[tile][lane] == 0 { [] } else { routes_to(rows, tiling.areas[tile][lane]) }
  })

  Matrix { post_count: times.size, tiling, quads, posts, seats, routes, quad_bounds }
}

fn routes_to(rows: [[u16]], area: Int) -> List<Route> {
  var routes = List<Route>()
  for seat, time in rows.map(row => row[area]) {
    if time != no_route { routes.push(Route { seat: u32(seat), time }) }
  }

  routes.sort_by(route => route.time)
  routes
}

// Fills in the quads' bounds for the tiles of one strip.
simd fn bound_quads(quads: [Quad], strip: Int, sections: Size, edit by_tile: [Bounds]) {
  for number, members in quads {
    var shortest = [no_route; strip_size], longest = [u16(0); strip_size]
    for post in 0..quad_size {
      bounds = members.bounds[strip][post]
      for at in 0..strip_size { shortest[at] = min(shortest[at], bounds.shortest[at]) }
      for at in 0..strip_size { longest[at] = max(longest[at], bounds.longest[at]) }
    }

    for at in 0..by_tile.size / sections {
      edit bounds = by_tile[at * sections + number / 32]
      (bounds.shortest[number % 32], bounds.longest[number % 32]) = (shortest[at], longest[at])
    }
  }
}

pub fn Matrix.section_count(self) -> Size { @post_count.ceil_div(section_size) }

// How many tiles have any calls. Those come first.
pub fn Matrix.tile_count(self) -> Size { @tiling.calls.size }

pub inline fn Matrix.times(self, post: Int, tile: Size) -> Times {
  @quads[@seats[post] / quad_size].times(@seats[post] % quad_size, tile)
}

pub inline fn Matrix.prefetch(self, post: Int, tile: Size) {
  @quads[@seats[post] / quad_size].prefetch_times(@seats[post] % quad_size, tile)
}

pub inline fn Matrix.strip_bounds(self, post: Int, strip: Int) -> read Bounds {
  @quads[@seats[post] / quad_size].bounds[strip][@seats[post] % quad_size]
}

// The bounds of each quad for one tile, by section.
pub inline fn Matrix.tile_bounds(self, tile: Size) -> [Bounds] {
  @quad_bounds.chunk(tile, @section_count())
}

pub inline fn Matrix.prefetch_tile(self, tile: Size) {
  @tiling.calls.prefetch(tile)
  for bounds in @tile_bounds(tile) { bounds.shortest.prefetch(0) }
}

// Travel times and call counts, laid out for vector code.
//
// Each post has a seat, and neighbors are seated together, in bands of 32. So few bands are near
// any tile, and one comparison rules out the posts of a band that are too far from it to matter.

import masks
import parallel
import ./band { Band, Bounds, band_size }
import ./locality
import ./tiles { Tiling, Times, no_route, tile_size }

pub type Matrix {
  pub readonly post_count: Size,
  pub readonly tiling: Tiling,
  pub readonly bands: List<Band>,

  // The post in each seat, and the seat of each post.
  pub readonly posts: List<Int>,
  pub readonly seats: List<Size>,

  // The routes to each area of the remote tiles, from the shortest.
  pub readonly routes: List<List<Route>>,

  // The shortest time from any post of a band to a tile, by each 32 bands and then by tile.
  band_times: List<List<[u16; 32]>>,
}

pub data Route { seat: u32, time: u16 }

// `times` has a row for each post.
pub fn Matrix.new(times: [List<u16>], calls: [u32]) -> Matrix {
  require times.all(row => row.size == calls.size)

  Matrix.arranged(times, locality.tile_areas(times, calls), locality.order_posts(times, calls.size))
}

fn Matrix.arranged(times: [List<u16>], take tiling: Tiling, take posts: List<Int>) -> Matrix {
  var seats = List<Size>.filled(posts.size, 0)
  for seat, post in posts { seats[post] = seat }

  rows = posts.map(post => times[post][..])
  bands = parallel.map(rows.chunks(band_size).list(), members => Band.new(members, tiling.areas))
  band_times = bands.chunks(32).map(group => {
    parallel.filled_by(tiling.calls.size, tile => shortest_of_each(group, tile))
  })

  routes = parallel.filled_by(tiling.remote_tiles * tile_size, at => {
    (tile, lane) = (at / tile_size, at % tile_size)
    if tiling.calls[tile][lane] == 0 { [] } else { routes_to(rows, tiling.areas[tile][lane]) }
  })

  Matrix { post_count: times.size, tiling, bands, posts, seats, routes, band_times }
}

fn routes_to(rows: [[u16]], area: Int) -> List<Route> {
  var routes = List<Route>()
  for seat, time in rows.map(row => row[area]) {
    if time != no_route { routes.push(Route { seat: u32(seat), time }) }
  }

  routes.sort_by(route => route.time)
  routes
}

simd fn shortest_of_each(bands: [Band], tile: Int) -> [u16; 32] {
  var times = [no_route; 32]
  for number, members in bands {
    var shortest = no_route
    for time in members.bounds[tile].shortest { shortest = min(shortest, time) }
    times[number] = shortest
  }

  times
}

// How many tiles have any calls. Those come first.
pub fn Matrix.tile_count(self) -> Size { @tiling.calls.size }

pub inline fn Matrix.times(self, post: Int, tile: Size) -> Times {
  @bands[@seats[post] / band_size].times(@seats[post] % band_size, tile)
}

pub inline fn Matrix.prefetch(self, post: Int, tile: Size) {
  @bands[@seats[post] / band_size].prefetch(@seats[post] % band_size, tile)
}

pub inline fn Matrix.strip_bounds(self, post: Int, strip: Int) -> read Bounds {
  @bands[@seats[post] / band_size].strips[strip][@seats[post] % band_size]
}

// Visits each band with a post that reaches some area of a tile in less than `limit`.
pub inline fn Matrix.each_band_under(self, tile: Int, limit: u16, visit: fn(Int, Band)) {
  for group, by_tile in @band_times {
    times = by_tile[tile]
    near = masks.bitmask_x32(at => times[at] < limit)
    tiles.each_bit(near, at => visit(group * 32 + at, @bands[group * 32 + at]))
  }
}

// Travel times and call counts, laid out for vector code.
//
// Posts are grouped into bands of 32. The matrix keeps each post's shortest time to each tile, so
// one comparison rules out the posts of a band that are too far from a tile to matter.

import masks
import parallel
import ./band { Band, Bounds, band_size }
import ./tiles { Tiling, Times }

pub type Matrix { pub readonly post_count: Size, pub readonly tiling: Tiling, bands: List<Band> }

// `times` has a row for each post.
pub fn Matrix.new(times: [List<u16>], take tiling: Tiling) -> Matrix {
  require times.all(row => row.size == tiling.area_count)

  rows = times.map(row => row[..])
  bands = parallel.map(rows.chunks(band_size).list(), members => Band.new(members, tiling.areas))
  Matrix { post_count: times.size, tiling, bands }
}

// How many tiles have any calls. Those come first.
pub fn Matrix.tile_count(self) -> Size { @tiling.calls.size }

pub inline fn Matrix.times(self, post: Size, tile: Int) -> Times {
  @bands[post / band_size].times(post % band_size, tile)
}

pub inline fn Matrix.prefetch(self, post: Size, tile: Int) {
  @bands[post / band_size].prefetch(post % band_size, tile)
}

pub inline fn Matrix.strip_bounds(self, post: Size, strip: Int) -> read Bounds {
  @bands[post / band_size].strips[strip][post % band_size]
}

// Visits each post that reaches some area of a tile in less than `limit`.
pub inline fn Matrix.each_post_under(self, tile: Int, limit: u16, visit: fn(Int)) {
  for number, members in @bands {
    bounds = members.bounds[tile]
    var near = u64(masks.bitmask_x32(member => bounds.shortest[member] < limit))
    while near != 0 {
      visit(number * band_size + masks.first_set_bit(near))
      near = masks.clear_first_set_bit(near)
    }
  }
}

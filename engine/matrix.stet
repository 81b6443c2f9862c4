// Travel times and call counts, laid out for vector code.
//
// Areas are grouped into tiles of 64, and each area is one lane of its tile. Posts are grouped into
// bands of 32. The matrix also keeps each post's shortest time to each tile, so one comparison
// rules out the posts of a band that are too far from a tile to matter.

import masks
import parallel
import ./tiles { Areas, Tiling, Times, no_route, tile_size }

pub const band_size = 32

// The times from one band's posts to one tile's areas.
type Block { shortest: [u16; band_size], times: [Times; band_size] }

pub type Matrix {
  pub readonly post_count: Size,
  pub readonly tiling: Tiling,

  // Each band has a block for each tile. The last band's spare posts have no routes.
  bands: List<List<Block>>,
}

// `times` has a row for each post.
pub fn Matrix.new(times: [List<u16>], take tiling: Tiling) -> Matrix {
  require times.all(row => row.size == tiling.area_count)

  bands = parallel.map(times.chunks(band_size).list(), rows => blocks_of(rows, tiling.areas))
  Matrix { post_count: times.size, tiling, bands }
}

simd fn blocks_of(rows: [List<u16>], lanes: [Areas]) -> List<Block> {
  require rows.size <= band_size

  empty = Block { shortest: [no_route; band_size], times: [[no_route; tile_size]; band_size] }
  var blocks = List.filled(lanes.size, empty)
  for member, row in rows {
    for tile, edit block in blocks {
      areas = lanes[tile]
      var shortest = no_route
      for lane in 0..tile_size { block.times[member][lane] = row[areas[lane]] }
      for time in block.times[member] { shortest = min(shortest, time) }
      block.shortest[member] = shortest
    }
  }

  blocks
}

// How many tiles have any calls. Those come first.
pub fn Matrix.tile_count(self) -> Size { @tiling.calls.size }

pub inline fn Matrix.times(self, post: Int, tile: Int) -> read Times {
  @bands[post / band_size][tile].times[post % band_size]
}

// The time from a post to the area of a tile that's nearest to it.
pub inline fn Matrix.shortest(self, post: Int, tile: Int) -> u16 {
  @bands[post / band_size][tile].shortest[post % band_size]
}

// Visits each post that reaches some area of a tile in less than `limit`, with its times to the
// tile.
pub inline fn Matrix.each_post_under(self, tile: Int, limit: u16, visit: fn(Int, Times)) {
  for band, blocks in @bands {
    block = blocks[tile]
    var near = u64(masks.bitmask_x32(member => block.shortest[member] < limit))
    while near != 0 {
      member = masks.first_set_bit(near)
      near = masks.clear_first_set_bit(near)
      visit(band * band_size + member, block.times[member])
    }
  }
}

// Travel times and call counts, laid out for vector code.
//
// Areas are grouped into tiles of 64, and each area is one lane of its tile. Posts are grouped into
// bands of 32. The matrix also keeps each post's shortest time to each tile, so one comparison
// rules out the posts of a band that are too far from a tile to matter.

import masks
import parallel

pub const tile_size = 64
pub const band_size = 32

// This is also the longest time, so a post with no route is never nearer than another.
pub const no_route: u16 = 0xffff

// A time for each area of a tile.
pub type Times = [u16; tile_size]

// The times from one band's posts to one tile's areas.
type Block { shortest: [u16; band_size], times: [Times; band_size] }

pub type Matrix {
  pub readonly post_count: Size,

  // The caller's number for each area, tile by tile. The last tile may have spare lanes, which have
  // no calls and repeat the times of its last area.
  pub readonly areas: List<Int>,
  pub readonly calls: List<[u32; tile_size]>,

  // Each band has a block for each tile. The last band's spare posts have no routes.
  bands: List<List<Block>>,
}

// `times` has a row for each post. `areas` has each area once, in the order to store them.
pub fn Matrix.new(times: [List<u16>], calls: [u32], take areas: List<Int>) -> Matrix {
  require areas.size == calls.size, times.all(row => row.size == calls.size)

  var tile_calls = List.filled(areas.size.ceil_div(tile_size), [u32(0); tile_size])
  for at, area in areas { tile_calls[at / tile_size][at % tile_size] = calls[area] }

  lanes = List.filled_by(tile_calls.size * tile_size, at => areas[min(at, areas.size - 1)])
  bands = parallel.map(times.chunks(band_size).list(), rows => blocks_of(rows, lanes))
  Matrix { post_count: times.size, areas, calls: tile_calls, bands }
}

simd fn blocks_of(rows: [List<u16>], lanes: [Int]) -> List<Block> {
  require rows.size <= band_size

  empty = Block { shortest: [no_route; band_size], times: [[no_route; tile_size]; band_size] }
  var blocks = List.filled(lanes.size / tile_size, empty)
  for member, row in rows {
    for tile, edit block in blocks {
      areas = lanes[tile * tile_size..][..tile_size]
      var shortest = no_route
      for lane in 0..tile_size { block.times[member][lane] = row[areas[lane]] }
      for time in block.times[member] { shortest = min(shortest, time) }
      block.shortest[member] = shortest
    }
  }

  blocks
}

pub fn Matrix.tile_count(self) -> Size { @calls.size }

pub inline fn Matrix.times(self, post: Int, tile: Int) -> read Times {
  @bands[post / band_size][tile].times[post % band_size]
}

// The time from a post to the area of a tile that's nearest to it.
pub inline fn Matrix.shortest(self, post: Int, tile: Int) -> u16 {
  @bands[post / band_size][tile].shortest[post % band_size]
}

// Visits each post that reaches some area of a tile in less than `limit`, with its times to the
// tile.
pub inline fn Matrix.each_post_under(self, tile: Int, limit: u16, visit: fn(Int, Times)) {
  for band, blocks in @bands {
    block = blocks[tile]
    var near = u64(masks.bitmask_x32(member => block.shortest[member] < limit))
    while near != 0 {
      member = masks.first_set_bit(near)
      near = masks.clear_first_set_bit(near)
      visit(band * band_size + member, block.times[member])
    }
  }
}

// Which areas are in each tile. The code that chooses a tiling isn't proved, so its choice is
// checked here, and the other proofs rely only on that.

part proofs/tiling

import ./sizes { tile_size }
import ./vectors { Areas, Calls, all_lanes }

// A tile's spare lanes repeat one of its areas, and have no calls.
pub data Tiling {
  area_count: Size,
  areas: List<Areas>,

  // Tiles whose areas have no calls come last, and aren't listed here. The search ignores them.
  calls: List<Calls>,

  // This many tiles come first, and have areas that most posts have no route to.
  remote_tiles: Size = 0,
}

pub spec fn Tiling.area(self, tile: Int, lane: Int) -> Int {
  if 0 <= tile < @areas.size and 0 <= lane < tile_size { @areas[tile][lane] } else { -1 }
}

pub spec fn Tiling.calls_at(self, tile: Int, lane: Int) -> Int {
  if 0 <= tile < @calls.size and 0 <= lane < tile_size { @calls[tile][lane] } else { 0 }
}

// Every area is in some tile, and its lanes have just its calls between them.
pub spec fn Tiling.is_fair(self, calls: [u32]) -> Bool {
  @area_count == calls.size
    and @remote_tiles <= @calls.size <= @areas.size
    and @has_real_areas(@areas.size)
    and (every area in 0..calls.size { @is_placed(area, @areas.size) })
    and (every area in 0..calls.size { @counted(area, @calls.size) == calls[area] })
}

// These three are about the first `count` tiles.
pub spec fn Tiling.has_real_areas(self, count: Int) -> Bool {
  require count <= @areas.size

  every tile in 0..count {
    every lane in 0..tile_size { 0 <= @areas[tile][lane] < @area_count }
  }
}

pub spec fn Tiling.is_placed(self, area: Int, count: Int) -> Bool {
  require count <= @areas.size

  any tile in 0..count { @areas[tile].has(area) }
}

spec fn Tiling.counted(self, area: Int, count: Int) -> Int {
  range_list(0, count).sum(tile => @counted_in(tile, area, tile_size))
}

spec fn Tiling.counted_in(self, tile: Int, area: Int, lanes: Int) -> Int {
  range_list(0, lanes)
    .sum(lane => if @area(tile, lane) == area { @calls_at(tile, lane) } else { 0 })
}

pub fn Tiling.check(self, calls: [u32]) -> Bool {
  claim if result { @is_fair(calls) }

  @area_count == calls.size
    and @remote_tiles <= @calls.size <= @areas.size
    and @has_every_area()
    and @has_every_call(calls)
}

fn Tiling.has_every_area(self) -> Bool {
  claim if result {
    @has_real_areas(@areas.size) and every area in 0..@area_count { @is_placed(area, @areas.size) }
  }

  var is_seen = List.filled(@area_count, false)
  for tile, areas in @areas {
    invariant @has_real_areas(tile)
    invariant every area in 0..@area_count { not is_seen[area] or @is_placed(area, tile) }

    for area in areas {
      if not 0 <= area < @area_count { return false }
      is_seen[area] = true
    }
  }

  not is_seen.has(false)
}

fn Tiling.has_every_call(self, calls: [u32]) -> Bool {
  proved require @area_count == calls.size, @calls.size <= @areas.size, @has_real_areas(@areas.size)
  claim if result {
    every area in 0..calls.size { @counted(area, @calls.size) == calls[area] }
  }

  var left = copy calls
  for tile, counts in @calls {
    invariant every area in 0..calls.size { left[area] == calls[area] - @counted(area, tile) }

    for lane, area in @areas[tile] {
      invariant every other in 0..calls.size {
        left[other] == calls[other] - @counted(other, tile) - @counted_in(tile, other, lane)
      }

      left[area] = left[area].checked_sub(counts[lane]) else return false
    }
  }

  left.all(count => count == 0)
}

// Adds up the calls of each of a tile's areas times its `amount`.
pub spec fn Tiling.weighted(self, tile: Int, amount: fn(Int) -> Int) -> Int {
  all_lanes().sum(lane => @calls_at(tile, lane) * amount(@area(tile, lane)))
}

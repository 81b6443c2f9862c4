// Why a sum over a fair tiling's lanes is the sum over the areas.

part of tiling

// A sum over the areas can be taken tile by tile.
pub proof fn sum_by_tiles(tiling: Tiling, calls: [u32], amount: fn(Int) -> Int) {
  require tiling.is_fair(calls)
  claim range_list(0, tiling.calls.size).sum(tile => tiling.weighted(tile, amount))
    == range_list(0, calls.size).sum(area => Int(calls.get(area) else 0) * amount(area))

  (busy, areas) = (range_list(0, tiling.calls.size), range_list(0, calls.size))
  prove every tile in busy {
    tiling.weighted(tile, amount)
      == areas.sum(area => tiling.counted_in(tile, area, tile_size) * amount(area))
  } by {
    sum_by_lanes(tiling, tile, calls.size, tile_size, amount)
  }

  sum_by_rows_or_columns(
    busy,
    areas,
    (tile, area) => tiling.counted_in(tile, area, tile_size) * amount(area),
    tile => tiling.weighted(tile, amount),
    area => Int(calls.get(area) else 0) * amount(area),
  )
}

proof fn sum_by_lanes(
  tiling: Tiling,
  tile: Int,
  area_count: Int,
  lanes: Int,
  amount: fn(Int) -> Int,
) {
  require 0 <= lanes <= tile_size,
    every lane in 0..tile_size { 0 <= tiling.area(tile, lane) < area_count }
  claim range_list(0, lanes)
      .sum(lane => tiling.calls_at(tile, lane) * amount(tiling.area(tile, lane)))
    == range_list(0, area_count).sum(area => tiling.counted_in(tile, area, lanes) * amount(area))

  if lanes > 0 {
    sum_by_lanes(tiling, tile, area_count, lanes - 1, amount)
    sum_differs_at(
      range_list(0, area_count),
      tiling.area(tile, lanes - 1),
      area => tiling.counted_in(tile, area, lanes) * amount(area),
      area => tiling.counted_in(tile, area, lanes - 1) * amount(area),
    )
  }
}

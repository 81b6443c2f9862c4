// A call's *share* is what it should add to a cell of the tally, going by its tile's cover. None of
// this runs.

import ./cover { Cover, Nearest }
import ./lateness { Lateness }
import ./matrix { Matrix }
import ./sizes { tile_size }
import ./tally { Cell, Column, gains_row }
import ./vectors { Times, all_lanes }

// A row's total is what it would have for a post that's no time away.
pub spec fn column_time(matrix: Matrix, column: Column, area: Int) -> u16 {
  if column is :seat(seat) { matrix.seat_time(seat, area) } else { 0 }
}

pub spec fn column_times(matrix: Matrix, column: Column, tile: Int) -> Times {
  claim every lane in 0..tile_size {
    result[lane] == column_time(matrix, column, matrix.tiling.area(tile, lane))
  }

  if column is :seat(seat) {
    matrix.given(matrix.posts.get(seat) else -1, tile)
  } else {
    [0; tile_size]
  }
}

pub spec fn lane_time(matrix: Matrix, cell: Cell, tile: Int, lane: Int) -> u16 {
  column_time(matrix, cell.column, matrix.tiling.area(tile, lane))
}

// `rows` has the tally's row for each post that could close.
pub spec fn row_of(rows: [Size?], post: Int) -> Size? {
  if 0 <= post < rows.size { rows[post] } else { none }
}

pub spec fn owns(rows: [Size?], post: Int, row: Int) -> Bool {
  row_of(rows, post) is some(own) and own == row
}

// What one call adds to a row, for a post that's this far away. See the top of tally.stet.
pub spec fn share(found: Nearest, rows: [Size?], late: Lateness, row: Int, time: u16) -> Int {
  gain = late.under(found.first, time)
  refund = late.under(found.second, time) - gain
  (if row == gains_row { gain } else { 0 }) + (if owns(rows, found.post, row) { refund } else { 0 })
}

pub spec fn lane_amount(
  matrix: Matrix,
  rows: [Size?],
  late: Lateness,
  tile: Int,
  cover: Cover,
  cell: Cell,
  lane: Int,
) -> Int {
  matrix.tiling.calls_at(tile, lane)
    * share(cover.at(lane), rows, late, cell.row, lane_time(matrix, cell, tile, lane))
}

// What a tile adds to a cell, going by its cover.
pub spec fn cover_amount(
  matrix: Matrix,
  rows: [Size?],
  late: Lateness,
  tile: Int,
  cover: Cover,
  cell: Cell,
) -> Int {
  opaque

  all_lanes().sum(lane => lane_amount(matrix, rows, late, tile, cover, cell, lane))
}

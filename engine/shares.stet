// What each area should add to each cell of the tally. None of this runs.

import ./matrix { Matrix }
import ./tally { Column }
import ./tiles { Times, tile_size }

// A row's total is what it would have for a post that's no time away.
pub spec fn column_time(matrix: Matrix, column: Column, area: Int) -> u16 {
  if column is :seat(seat) { matrix.seat_time(seat, area) } else { 0 }
}

pub spec fn column_times(matrix: Matrix, column: Column, tile: Int) -> Times {
  claim every lane in 0..tile_size {
    result[lane] == column_time(matrix, column, matrix.tiling.area(tile, lane))
  }

  if column is :seat(seat) {
    matrix.given(matrix.posts.get(seat) else -1, tile)
  } else {
    [0; tile_size]
  }
}

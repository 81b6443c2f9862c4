// What the tally should hold for some open posts, in terms of the caller's times. None of this
// runs.

part proofs/lineup

import ./cover { Cover, Depth, Nearest, first_is_nearest }
import ./lateness { Lateness }
import ./matrix { Matrix }
import ./model { Input }
import ./shares { column_time, cover_amount, lane_amount, lane_time, owns, row_of, share }
import ./sizes { tile_size }
import ./tally { Cell, gains_row }
import ./vectors { no_route }

// The open posts, the tally's row for each post that could close, and what a late call costs.
pub spec data Lineup { posts: List<Int>, rows: List<Size?>, late: Lateness }

// No two posts share a row. None has one if only the gains are kept.
pub spec fn Lineup.is_sound(self, depth: Depth) -> Bool {
  every post in @posts {
    if row_of(@rows, post) is some(row) {
      depth is :two_nearest
        and row != gains_row
        and every other in @posts { other == post or not owns(@rows, other, row) }
    }
  }
}

// An area's time if the post that has this row closed.
pub spec fn Lineup.level(self, input: Input, row: Int, area: Int) -> u16 {
  opaque

  claim every post in @posts { owns(@rows, post, row) or result <= input.time(post, area) }
  claim result == no_route or any post in @posts {
    not owns(@rows, post, row) and result == input.time(post, area)
  }

  input.time_from(@posts.filter(post => not owns(@rows, post, row)), area)
}

// What each of an area's calls adds to a cell.
pub spec fn Lineup.share(self, matrix: Matrix, cell: Cell, area: Int) -> Int {
  time = column_time(matrix, cell.column, area)
  gain = @late.under(matrix.input.time_from(@posts, area), time)
  if cell.row == gains_row {
    gain
  } else {
    @late.under(@level(matrix.input, cell.row, area), time) - gain
  }
}

pub spec fn Lineup.tile_amount(self, matrix: Matrix, tile: Int, cell: Cell) -> Int {
  opaque

  matrix.tiling.weighted(tile, area => @share(matrix, cell, area))
}

// No time that the area's shares depend on is past the horizon.
spec fn Lineup.is_near(self, input: Input, area: Int, horizon: u16) -> Bool {
  input.time_from(@posts, area) <= horizon and every post in @posts {
    if row_of(@rows, post) is some(row) { @level(input, row, area) <= horizon }
  }
}

pub spec fn Lineup.is_within(self, matrix: Matrix, tile: Int, horizon: u16) -> Bool {
  opaque

  claim horizon != no_route or result

  every lane in 0..tile_size {
    @is_near(matrix.input, matrix.tiling.area(tile, lane), horizon)
  }
}

// An area's second time only matters if its nearest post could close.
pub spec fn is_horizon(cover: Cover, rows: [Size?], horizon: u16) -> Bool {
  every lane in 0..tile_size {
    cover.first[lane] <= horizon
      and (row_of(rows, cover.nearest[lane]) is none or cover.second[lane] <= horizon)
  }
}

// Apart from the `moved` posts, the two have the same posts in the same rows, and the same costs.
pub spec fn Lineup.differs_by(self, other: Lineup, moved: [Int]) -> Bool {
  @late == other.late
    and (every post in @posts {
      moved.has(post) or (other.posts.has(post) and row_of(@rows, post) == row_of(other.rows, post))
    })
    and (every post in other.posts { moved.has(post) or @posts.has(post) })
}

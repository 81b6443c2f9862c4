// What the tally should hold for some open posts, in terms of the caller's times. None of this
// runs.

import ./cover { Cover, Depth, Nearest, first_is_nearest }
import ./matrix { Matrix }
import ./model { Input }
import ./shares { column_time, cover_amount, lane_amount, lane_time, owns, row_of, share }
import ./shift { under }
import ./tally { Cell, gains_row }
import ./tiles { no_route, tile_size }

// The open posts, and the tally's row for each post that could close.
pub spec data Lineup { posts: List<Int>, rows: List<Size?> }

// No two posts share a row. None has one if only the gains are kept.
pub spec fn Lineup.is_sound(self, depth: Depth) -> Bool {
  every post in @posts {
    if row_of(@rows, post) is some(row) {
      depth is :two_nearest
        and row != gains_row
        and every other in @posts { other == post or not owns(@rows, other, row) }
    }
  }
}

// An area's time if the post that has this row closed.
pub spec fn Lineup.level(self, input: Input, row: Int, area: Int) -> u16 {
  opaque

  claim every post in @posts { owns(@rows, post, row) or result <= input.time(post, area) }
  claim result == no_route or any post in @posts {
    not owns(@rows, post, row) and result == input.time(post, area)
  }

  input.time_from(@posts.filter(post => not owns(@rows, post, row)), area)
}

// What each of an area's calls adds to a cell.
pub spec fn Lineup.share(self, matrix: Matrix, cell: Cell, area: Int) -> Int {
  time = column_time(matrix, cell.column, area)
  gain = under(matrix.input.time_from(@posts, area), time)
  if cell.row == gains_row {
    gain
  } else {
    under(@level(matrix.input, cell.row, area), time) - gain
  }
}

pub spec fn Lineup.tile_amount(self, matrix: Matrix, tile: Int, cell: Cell) -> Int {
  opaque

  matrix.tiling.weighted(tile, area => @share(matrix, cell, area))
}

// No time that the area's shares depend on is past the horizon.
spec fn Lineup.is_near(self, input: Input, area: Int, horizon: u16) -> Bool {
  input.time_from(@posts, area) <= horizon and every post in @posts {
    if row_of(@rows, post) is some(row) { @level(input, row, area) <= horizon }
  }
}

pub spec fn Lineup.is_within(self, matrix: Matrix, tile: Int, horizon: u16) -> Bool {
  opaque

  claim horizon != no_route or result

  every lane in 0..tile_size {
    @is_near(matrix.input, matrix.tiling.area(tile, lane), horizon)
  }
}

// An area's two nearest posts give its time whichever post closes.
proof fn nearest_gives_level(
  lineup: Lineup,
  found: Nearest,
  input: Input,
  row: Int,
  area: Int,
  depth: Depth,
) {
  require lineup.is_sound(depth), found.is_true(input, lineup.posts, area, depth)
  claim input.time_from(lineup.posts, area) == found.first
  claim lineup.level(input, row, area)
    == if owns(lineup.rows, found.post, row) { found.second } else { found.first }

  first_is_nearest(found, input, lineup.posts, area, depth)
}

pub proof fn cover_gives_amounts(
  lineup: Lineup,
  served: Cover,
  matrix: Matrix,
  tile: Int,
  depth: Depth,
) {
  require lineup.is_sound(depth)
  require every lane in 0..tile_size {
    matrix.tiling.calls_at(tile, lane) == 0
      or served.at(lane).is_true(matrix.input, lineup.posts, matrix.tiling.area(tile, lane), depth)
  }

  claim every cell: Cell {
    cover_amount(matrix, lineup.rows, tile, served, cell) == lineup.tile_amount(matrix, tile, cell)
  } by {
    prove every lane in 0..tile_size {
      lane_amount(matrix, lineup.rows, tile, served, cell, lane)
        == matrix.tiling.calls_at(tile, lane)
          * lineup.share(matrix, cell, matrix.tiling.area(tile, lane))
    } by {
      if matrix.tiling.calls_at(tile, lane) != 0 {
        nearest_gives_level(
          lineup,
          served.at(lane),
          matrix.input,
          cell.row,
          matrix.tiling.area(tile, lane),
          depth,
        )
        prove share(served.at(lane), lineup.rows, cell.row, lane_time(matrix, cell, tile, lane))
          == lineup.share(matrix, cell, matrix.tiling.area(tile, lane))
      }
    }
  }
}

// An area's second time only matters if its nearest post could close.
pub spec fn is_horizon(served: Cover, rows: [Size?], horizon: u16) -> Bool {
  every lane in 0..tile_size {
    served.first[lane] <= horizon
      and (row_of(rows, served.nearest[lane]) is none or served.second[lane] <= horizon)
  }
}

pub proof fn cover_gives_horizon(
  lineup: Lineup,
  served: Cover,
  matrix: Matrix,
  tile: Int,
  depth: Depth,
  horizon: u16,
) {
  require lineup.is_sound(depth), served.is_true(matrix, lineup.posts, tile, depth)
  require is_horizon(served, lineup.rows, horizon)
  claim lineup.is_within(matrix, tile, horizon)

  prove every lane in 0..tile_size {
    lineup.is_near(matrix.input, matrix.tiling.area(tile, lane), horizon)
  } by {
    area = matrix.tiling.area(tile, lane)
    first_is_nearest(served.at(lane), matrix.input, lineup.posts, area, depth)
    prove every row: Size { lineup.level(matrix.input, row, area) <= horizon } by {
      nearest_gives_level(lineup, served.at(lane), matrix.input, row, area, depth)
    }
  }
}

// Apart from the `moved` posts, the two have the same posts in the same rows.
pub spec fn Lineup.differs_by(self, other: Lineup, moved: [Int]) -> Bool {
  (every post in @posts {
    moved.has(post) or (other.posts.has(post) and row_of(@rows, post) == row_of(other.rows, post))
  }) and (every post in other.posts { moved.has(post) or @posts.has(post) })
}

proof fn far_posts_keep_level(
  before: Lineup,
  after: Lineup,
  moved: [Int],
  input: Input,
  row: Int,
  area: Int,
  horizon: u16,
) {
  require before.differs_by(after, moved), before.is_near(input, area, horizon)
  require every post in moved { input.time(post, area) > min(horizon, no_route - 1) }
  claim input.time_from(after.posts, area) == input.time_from(before.posts, area)
  claim after.level(input, row, area) == before.level(input, row, area)
    and after.level(input, row, area) <= horizon

  prove before.level(input, row, area) <= horizon
  prove after.level(input, row, area) <= before.level(input, row, area)
}

// No horizon hides a change: posts that are past it can open and close with no effect on the tile.
pub proof fn far_posts_change_nothing(
  before: Lineup,
  after: Lineup,
  moved: [Int],
  matrix: Matrix,
  tile: Int,
  horizon: u16,
) {
  require before.differs_by(after, moved), before.is_within(matrix, tile, horizon)
  require every post in moved { matrix.is_beyond(post, tile, horizon) }
  claim after.is_within(matrix, tile, horizon)
  claim every cell: Cell {
    after.tile_amount(matrix, tile, cell) == before.tile_amount(matrix, tile, cell)
  } by {
    prove every lane in 0..tile_size {
      area = matrix.tiling.area(tile, lane)
      after.share(matrix, cell, area) == before.share(matrix, cell, area)
    } by {
      far_posts_keep_level(
        before,
        after,
        moved,
        matrix.input,
        cell.row,
        matrix.tiling.area(tile, lane),
        horizon,
      )
    }
  }

  prove every lane in 0..tile_size {
    after.is_near(matrix.input, matrix.tiling.area(tile, lane), horizon)
  } by {
    area = matrix.tiling.area(tile, lane)
    far_posts_keep_level(before, after, moved, matrix.input, gains_row, area, horizon)
    prove every row: Size { after.level(matrix.input, row, area) <= horizon } by {
      far_posts_keep_level(before, after, moved, matrix.input, row, area, horizon)
    }
  }
}

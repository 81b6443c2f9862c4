// Why a true cover gives the true amounts, and why a horizon hides no change.

part of lineup

// An area's two nearest posts give its time whichever post closes.
proof fn nearest_gives_level(
  lineup: Lineup,
  found: Nearest,
  input: Input,
  row: Int,
  area: Int,
  depth: Depth,
) {
  require lineup.is_sound(depth), found.is_true(input, lineup.posts, area, depth)
  claim input.time_from(lineup.posts, area) == found.first
  claim lineup.level(input, row, area)
    == if owns(lineup.rows, found.post, row) { found.second } else { found.first }
}

pub proof fn cover_gives_amounts(
  lineup: Lineup,
  cover: Cover,
  matrix: Matrix,
  tile: Int,
  depth: Depth,
) {
  require lineup.is_sound(depth)
  require every lane in 0..tile_size {
    matrix.tiling.calls_at(tile, lane) == 0
      or cover.at(lane).is_true(matrix.input, lineup.posts, matrix.tiling.area(tile, lane), depth)
  }

  claim every cell: Cell {
    cover_amount(matrix, lineup.rows, lineup.late, tile, cover, cell)
      == lineup.tile_amount(matrix, tile, cell)
  } by {
    prove every lane in 0..tile_size {
      lane_amount(matrix, lineup.rows, lineup.late, tile, cover, cell, lane)
        == matrix.tiling.calls_at(tile, lane)
          * lineup.share(matrix, cell, matrix.tiling.area(tile, lane))
    } by {
      if matrix.tiling.calls_at(tile, lane) != 0 {
        nearest_gives_level(
          lineup,
          cover.at(lane),
          matrix.input,
          cell.row,
          matrix.tiling.area(tile, lane),
          depth,
        )
      }
    }
  }
}

pub proof fn cover_gives_horizon(
  lineup: Lineup,
  cover: Cover,
  matrix: Matrix,
  tile: Int,
  depth: Depth,
  horizon: u16,
) {
  require lineup.is_sound(depth), cover.is_true(matrix, lineup.posts, tile, depth)
  require is_horizon(cover, lineup.rows, horizon)
  claim lineup.is_within(matrix, tile, horizon)
}

proof fn far_posts_keep_level(
  before: Lineup,
  after: Lineup,
  moved: [Int],
  input: Input,
  row: Int,
  area: Int,
  horizon: u16,
) {
  require before.differs_by(after, moved), before.is_near(input, area, horizon)
  require every post in moved { input.time(post, area) > min(horizon, no_route - 1) }
  claim input.time_from(after.posts, area) == input.time_from(before.posts, area)
  claim after.level(input, row, area) == before.level(input, row, area)
    and after.level(input, row, area) <= horizon
}

// No horizon hides a change: posts that are past it can open and close with no effect on the tile.
pub proof fn far_posts_change_nothing(
  before: Lineup,
  after: Lineup,
  moved: [Int],
  matrix: Matrix,
  tile: Int,
  horizon: u16,
) {
  require before.differs_by(after, moved), before.is_within(matrix, tile, horizon)
  require every post in moved { matrix.is_beyond(post, tile, horizon) }
  claim after.is_within(matrix, tile, horizon)
  claim every cell: Cell {
    after.tile_amount(matrix, tile, cell) == before.tile_amount(matrix, tile, cell)
  } by {
    prove every lane in 0..tile_size {
      area = matrix.tiling.area(tile, lane)
      after.share(matrix, cell, area) == before.share(matrix, cell, area)
    } by {
      far_posts_keep_level(
        before,
        after,
        moved,
        matrix.input,
        cell.row,
        matrix.tiling.area(tile, lane),
        horizon,
      )
    }
  }

  prove every lane in 0..tile_size {
    after.is_near(matrix.input, matrix.tiling.area(tile, lane), horizon)
  } by {
    area = matrix.tiling.area(tile, lane)
    far_posts_keep_level(before, after, moved, matrix.input, gains_row, area, horizon)
  }
}

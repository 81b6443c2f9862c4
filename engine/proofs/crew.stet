// What has to be true of the horizons, and of the tiles that a move skips.

part of crew

spec fn Crew.is_idle(self, matrix: Matrix, depth: Depth) -> Bool {
  @horizons.size == matrix.tile_count().ceil_div(strip_size)
    and every worker in @workers { worker.is_idle(matrix, depth) }
}

spec fn holds(horizons: [Horizons], matrix: Matrix, lineup: Lineup, tile: Int) -> Bool {
  0 <= tile < horizons.size * strip_size
    and lineup.is_within(matrix, tile, horizons[tile / strip_size][tile % strip_size])
}

spec fn is_own(matrix: Matrix, tile: Int) -> Bool {
  matrix.tiling.remote_tiles <= tile < matrix.tile_count()
}

spec fn Crew.is_far(self, matrix: Matrix, move: Move, tile: Int) -> Bool {
  0 <= tile < @horizons.size * strip_size and every post in move.posts() {
    matrix.is_beyond(post, tile, @horizons[tile / strip_size][tile % strip_size])
  }
}

// The list has each tile before `end` that the move may change.
spec fn Crew.are_near(self, found: [Int], matrix: Matrix, move: Move, end: Int) -> Bool {
  is_rising(found)
    and (every tile in found { is_own(matrix, tile) and tile < end })
    and (every tile in 0..end {
      not is_own(matrix, tile) or found.has(tile) or @is_far(matrix, move, tile)
    })
}

// The horizons hold for the tiles that are `done`, and for any that they held for before.
spec fn are_renewed(
  before: [Horizons],
  after: [Horizons],
  matrix: Matrix,
  lineup: Lineup,
  done: [Int],
) -> Bool {
  after.size == before.size and every tile in 0..matrix.tile_count() {
    if done.has(tile) or holds(before, matrix, lineup, tile) { holds(after, matrix, lineup, tile) }
  }
}

pub proof fn crew_ignores_order(
  crew: Crew,
  matrix: Matrix,
  lineup: Lineup,
  reordered: Lineup,
  depth: Depth,
) {
  require crew.is_true(matrix, lineup, depth), lineup.differs_by(reordered, [])
  claim crew.is_true(matrix, reordered, depth)

  prove every tile in matrix.tiling.remote_tiles..matrix.tile_count() {
    holds(crew.horizons, matrix, reordered, tile)
  } by {
    far_posts_change_nothing(
      lineup,
      reordered,
      [],
      matrix,
      tile,
      crew.horizons[tile / strip_size][tile % strip_size],
    )
  }
}

// Why the tally stays exact, and why an exact tally has each swap's true saving.

part of scores

spec fn is_laid_out(open: Lineup, matrix: Matrix, totals: Tally, depth: Depth) -> Bool {
  is_rising(open.posts)
    and open.is_sound(depth)
    and open.rows.size == matrix.post_count
    and totals.seat_count == matrix.post_count
    and every post in open.posts {
      matrix.input.is_post(post) and (row_of(open.rows, post) else 0) < totals.row_count()
    }
}

spec fn whole_amount(open: Lineup, matrix: Matrix, cell: Cell) -> Int {
  opaque

  range_list(0, matrix.tile_count()).sum(tile => open.tile_amount(matrix, tile, cell))
}

proof fn parts_make_the_whole(matrix: Matrix, change: Job) {
  claim every cell: Cell {
    remote_amount(matrix, change, matrix.tiling.remote_tiles, cell)
        + crew_amount(matrix, change, cell)
      == whole_amount(change.after(), matrix, cell)
        - if change.move is none { 0 } else { whole_amount(change.before(), matrix, cell) }
  } by {
    prove remote_amount(matrix, change, matrix.tiling.remote_tiles, cell)
        + crew_amount(matrix, change, cell)
      == change.amount(matrix, range_list(0, matrix.tile_count()), cell)
    cases change.move is none
  }
}

proof fn order_is_ignored(
  team: Crew,
  areas: RemoteAreas,
  matrix: Matrix,
  open: Lineup,
  reordered: Lineup,
  depth: Depth,
) {
  require team.is_true(matrix, open, depth),
    areas.is_true(matrix, open.posts),
    open.differs_by(reordered, [])
  claim team.is_true(matrix, reordered, depth) and areas.is_true(matrix, reordered.posts)
  claim every cell: Cell {
    whole_amount(open, matrix, cell) == whole_amount(reordered, matrix, cell)
  } by {
    prove every tile in 0..matrix.tile_count() {
      open.tile_amount(matrix, tile, cell) == reordered.tile_amount(matrix, tile, cell)
    } by {
      far_posts_change_nothing(open, reordered, [], matrix, tile, no_route)
    }
  }

  crew.order_is_ignored(team, matrix, open, reordered, depth)
  remote.order_is_ignored(areas, matrix, open.posts, reordered.posts)
}

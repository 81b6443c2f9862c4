// Why the tally stays exact, and why an exact tally has each swap's true saving.

part of scores

spec fn is_laid_out(lineup: Lineup, matrix: Matrix, tally: Tally, depth: Depth) -> Bool {
  is_rising(lineup.posts)
    and lineup.is_sound(depth)
    and lineup.rows.size == matrix.post_count
    and tally.seat_count == matrix.post_count
    and every post in lineup.posts {
      matrix.input.is_post(post) and (row_of(lineup.rows, post) else 0) < tally.row_count()
    }
}

spec fn whole_amount(lineup: Lineup, matrix: Matrix, cell: Cell) -> Int {
  opaque

  range_list(0, matrix.tile_count()).sum(tile => lineup.tile_amount(matrix, tile, cell))
}

proof fn parts_make_the_whole(matrix: Matrix, job: Job) {
  claim every cell: Cell {
    remote_amount(matrix, job, matrix.tiling.remote_tiles, cell) + crew_amount(matrix, job, cell)
      == whole_amount(job.after(), matrix, cell)
        - if job.move is none { 0 } else { whole_amount(job.before(), matrix, cell) }
  } by {
    prove remote_amount(matrix, job, matrix.tiling.remote_tiles, cell)
        + crew_amount(matrix, job, cell)
      == job.amount(matrix, range_list(0, matrix.tile_count()), cell)
  }
}

proof fn order_is_ignored(
  crew: Crew,
  remote: RemoteAreas,
  matrix: Matrix,
  lineup: Lineup,
  reordered: Lineup,
  depth: Depth,
) {
  require crew.is_true(matrix, lineup, depth),
    remote.is_true(matrix, lineup.posts),
    lineup.differs_by(reordered, [])
  claim crew.is_true(matrix, reordered, depth) and remote.is_true(matrix, reordered.posts)
  claim every cell: Cell {
    whole_amount(lineup, matrix, cell) == whole_amount(reordered, matrix, cell)
  } by {
    prove every tile in 0..matrix.tile_count() {
      lineup.tile_amount(matrix, tile, cell) == reordered.tile_amount(matrix, tile, cell)
    } by {
      far_posts_change_nothing(lineup, reordered, [], matrix, tile, no_route)
    }
  }

  crew_ignores_order(crew, matrix, lineup, reordered, depth)
  remote_ignores_order(remote, matrix, lineup.posts, reordered.posts)
}

proof fn cell_is_true(scores: Scores, matrix: Matrix, cell: Cell) {
  require scores.is_exact(matrix)
  claim scores.tally.amount(cell)
    == matrix.input.weighted(area => scores.lineup().share(matrix, cell, area))

  prove scores.tally.amount(cell) == whole_amount(scores.lineup(), matrix, cell)

  tiling.sum_by_tiles(
    matrix.tiling,
    matrix.input.calls,
    area => scores.lineup().share(matrix, cell, area),
  )
}

spec fn call_cost(input: Input, late: Lateness, posts: [Int], area: Int) -> Int {
  time = input.time_from(posts, area)
  Int(time) + if is_late(time, late.reach) { Int(late.penalty) } else { 0 }
}

proof fn cost_is_by_calls(input: Input, late: Lateness, posts: [Int]) {
  claim input.cost(late, posts) == input.weighted(area => call_cost(input, late, posts, area))

  adding.with_scaled_part(
    input,
    area => call_cost(input, late, posts, area),
    area => input.time_from(posts, area),
    late.penalty,
    area => Int(is_late(input.time_from(posts, area), late.reach)),
  )
}

// A swap saves gain - loss + refund. With no row, nothing closes, and it saves the gain.
proof fn area_saves(lineup: Lineup, matrix: Matrix, close: Int, row: Int, seat: Size, area: Int) {
  spec post = matrix.posts.get(seat) else -1

  require row != gains_row
  require every other in lineup.posts {
    matrix.input.is_post(other) and owns(lineup.rows, other, row) == (other == close)
  }

  claim call_cost(matrix.input, lineup.late, lineup.posts, area)
      - call_cost(matrix.input, lineup.late, matrix.input.swapped(lineup.posts, close, post), area)
    == saved_at(lineup, matrix, row, seat, area)
}

spec fn saved_at(lineup: Lineup, matrix: Matrix, row: Int, seat: Size, area: Int) -> Int {
  lineup.share(matrix, Cell { row: gains_row, column: :seat(seat) }, area)
    - lineup.share(matrix, Cell { row, column: :total }, area)
    + lineup.share(matrix, Cell { row, column: :seat(seat) }, area)
}

proof fn row_saves(scores: Scores, matrix: Matrix, close: Int, row: Int, seat: Size) {
  require scores.is_exact(matrix), row != gains_row
  require every other in scores.posts { owns(scores.rows, other, row) == (other == close) }
  claim scores.tally.saving(row, seat)
    == matrix.input.saving(scores.late, scores.posts, close, matrix.posts.get(seat) else -1)

  (input, lineup) = (matrix.input, scores.lineup())
  after = input.swapped(scores.posts, close, matrix.posts.get(seat) else -1)
  (gain, loss, refund) = (
    Cell { row: gains_row, column: :seat(seat) },
    Cell { row, column: :total },
    Cell { row, column: :seat(seat) },
  )

  // The costs before and after, and the three cells, are all sums over the areas.
  cost_is_by_calls(input, lineup.late, lineup.posts)
  cost_is_by_calls(input, lineup.late, after)
  cell_is_true(scores, matrix, gain)
  cell_is_true(scores, matrix, loss)
  cell_is_true(scores, matrix, refund)

  // It holds of each area, and so of their sum.
  prove every area in input.areas() {
    call_cost(input, lineup.late, lineup.posts, area)
      == call_cost(input, lineup.late, after, area) + saved_at(lineup, matrix, row, seat, area)
  } by {
    // This is the idea at the top of tally.stet.
    area_saves(lineup, matrix, close, row, seat, area)
  }

  adding.by_areas(
    input,
    area => call_cost(input, lineup.late, lineup.posts, area),
    area => call_cost(input, lineup.late, after, area),
    area => saved_at(lineup, matrix, row, seat, area),
  )
  adding.by_areas(
    input,
    area => lineup.share(matrix, gain, area) + lineup.share(matrix, refund, area),
    area => lineup.share(matrix, loss, area),
    area => saved_at(lineup, matrix, row, seat, area),
  )
}

// The tally has the true saving of each swap. Only a swap for a closed post saves anything.
pub proof fn saving_is_true(scores: Scores, matrix: Matrix, close: Int, row: Size, seat: Size) {
  spec post = matrix.posts.get(seat) else -1

  require scores.is_exact(matrix), scores.posts.has(close), row_of(scores.rows, close) == row

  claim scores.tally.saving(row, seat)
    == matrix.input.saving(scores.late, scores.posts, close, post)
  claim matrix.input.can_open(scores.posts, post) or scores.tally.saving(row, seat) <= 0

  row_saves(scores, matrix, close, row, seat)
  if not matrix.input.can_open(scores.posts, post) {
    model.more_posts_cost_no_more(
      matrix.input,
      scores.late,
      matrix.input.swapped(scores.posts, close, post),
      scores.posts,
    )
  }
}

pub proof fn gain_is_true(scores: Scores, matrix: Matrix, post: Int) {
  require scores.is_exact(matrix), matrix.input.can_open(scores.posts, post)
  claim scores.tally.amount(Cell { row: gains_row, column: :seat(matrix.seats[post]) })
    == matrix.input.gain(scores.late, scores.posts, post)
  claim matrix.input.gain(scores.late, scores.posts, post) >= 0

  row_saves(scores, matrix, post, -1, matrix.seats[post])
  model.more_posts_cost_no_more(
    matrix.input,
    scores.late,
    scores.posts,
    matrix.input.added(scores.posts, post),
  )
}

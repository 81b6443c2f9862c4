// One thread's part in scoring: it finds its tiles' nearest posts, and what they add to the tally.
//
// No covers are kept between moves. Working one out again costs less than fetching it from the
// cache of whichever core had it last.

import masks
import cpu/simd512
import ./cover { Backstops, Contenders, Cover, Depth, adding_completes }
import ./job { Job, Move }
import ./lineup { cover_gives_amounts, cover_gives_horizon, is_horizon }
import ./matrix { Matrix }
import ./patch { Patch }
import ./recount
import ./shares { row_of }
import ./sizes { strip_size, tile_size }
import ./tally { Cell, Changes }
import ./vectors { no_route }

pub type Worker {
  // What the last run changed, and the horizon of each of its tiles.
  pub readonly changes: Changes = Changes {},
  pub readonly horizons: List<u16> = [],
  contenders: Contenders,
  patch: Patch,
}

pub spec fn Worker.is_idle(self, matrix: Matrix, depth: Depth) -> Bool {
  opaque

  @patch.is_empty(matrix) and @contenders.depth == depth
}

pub spec fn Worker.has_scored(self, matrix: Matrix, job: Job, run: [Int]) -> Bool {
  are_horizons(@horizons, matrix, job, run)
    and every cell: Cell { @changes.amount(cell) == job.amount(matrix, run, cell) }
}

pub spec fn are_horizons(horizons: [u16], matrix: Matrix, job: Job, run: [Int]) -> Bool {
  horizons.size == run.size
    and every at, tile in run { job.after().is_within(matrix, tile, horizons[at]) }
}

pub fn Worker.new(matrix: Matrix, depth: Depth) -> Worker {
  claim result.is_idle(matrix, depth)

  Worker { patch: Patch.new(matrix), contenders: Contenders.new(depth) }
}

// `run` has some tiles, in rising order.
pub simd fn Worker.score(edit self, matrix: Matrix, job: Job, run: [Int]) {
  proved require @is_idle(matrix, job.depth), job.is_sound()
  proved require every tile in run { 0 <= tile < matrix.tile_count() }
  claim @is_idle(matrix, job.depth) and @has_scored(matrix, job, run)

  simd512.enable()
  @patch.start(job.row_count, proof_only(matrix))
  @horizons.clear()
  var done: Size = 0
  while done < run.size {
    decreases run.size - done
    invariant done <= run.size
      and @contenders.depth == job.depth
      and @is_up_to(matrix, job, run[..done])

    (wanted, end) = next_strip(run, done)
    @find_contenders(matrix, job, run[done], wanted)
    for at in done..end {
      invariant @is_up_to(matrix, job, run[..at])

      if at + 1 < end { matrix.prefetch_tile(run[at + 1]) }
      @horizons.push(score_tile(matrix, job, run[at], @contenders, edit @patch))
    }

    done = end
  }

  @patch.finish(matrix, edit @changes)
}

spec fn Worker.is_up_to(self, matrix: Matrix, job: Job, done: [Int]) -> Bool {
  @patch.is_valid(matrix) and are_horizons(@horizons, matrix, job, done) and every cell: Cell {
    @patch.amount(matrix, cell) == job.amount(matrix, done, cell)
  }
}

// Finds where the tiles from `start` on leave its strip, with a bit for each tile up to there.
inline fn next_strip(run: [Int], start: Size) -> (u32, Size) {
  proved require start < run.size, every tile in run { tile >= 0 }
  claim start < result.1 <= run.size
  claim every at in start..result.1 {
    run[at] / strip_size == run[start] / strip_size and has_bit(result.0, run[at] % strip_size)
  }

  var wanted: u32 = 0, end = start
  while end < run.size and run[end] / strip_size == run[start] / strip_size {
    decreases run.size - end

    wanted = with_bit(wanted, run[end] % strip_size)
    end += 1
  }

  (wanted, end)
}

inline fn with_bit(mask: u32, at: masks.Lane32) -> u32 {
  claim every other in 0..32 {
    has_bit(result, other) == (has_bit(mask, other) or other == at)
  }

  mask | (u32(1) << at)
}

inline fn Worker.find_contenders(edit self, matrix: Matrix, job: Job, first: Size, wanted: u32) {
  strip = first / strip_size
  matrix.prefetch_tile(first)
  each_moved(job.move, post => matrix.start_prefetch(post, strip, wanted))
  @contenders.find(matrix, job.posts, strip, wanted, backstops_of(matrix, job.move, strip))
  each_moved(job.move, post => matrix.finish_prefetch(post, strip, wanted))
}

// Adds a tile's change to the patch, and returns its new horizon.
inline fn score_tile(
  matrix: Matrix,
  job: Job,
  tile: Size,
  contenders: Contenders,
  edit patch: Patch,
) -> u16 {
  spec depth = job.depth
  spec backstop = contenders.backstops[tile % strip_size]

  proved require patch.is_valid(matrix), job.is_sound(), tile < matrix.tile_count()
  proved require contenders.is_ready(matrix, tile % strip_size),
    is_backstop(matrix, job.move, tile, backstop)
  proved require contenders.strip == tile / strip_size, contenders.open == job.posts
  proved require contenders.depth == depth
  claim patch.is_valid(matrix) and job.after().is_within(matrix, tile, result)
  claim every cell: Cell {
    patch.amount(matrix, cell) == (old patch).amount(matrix, cell) + job.change(matrix, tile, cell)
  }

  var after = contenders.cover(matrix, tile % strip_size)
  spec common = after
  if job.move is some(move) {
    var before = copy after
    if move.close is some(post) { before.add(u32(post), matrix.times(post, tile)) }

    after.add(u32(move.open), matrix.times(move.open, tile))
    proof adding_completes(common, after, matrix, job.posts, move.open, tile, depth, backstop)
    proof cover_gives_amounts(job.before(), before, matrix, tile, depth)
    recount.change_tile(edit patch, matrix, job.rows, job.late, tile, before, after)
  } else {
    recount.add_tile(edit patch, matrix, job.rows, job.late, tile, after)
  }

  horizon = horizon_of(after, job.rows)
  proof cover_gives_amounts(job.after(), after, matrix, tile, depth)
  proof cover_gives_horizon(job.after(), after, matrix, tile, depth, horizon)
  horizon
}

inline fn each_moved(move: Move?, visit: fn(Int)) {
  some(Move { close, open }) = move else return
  visit(open)
  if close is some(post) { visit(post) }
}

// Whichever post of a swap is open, it takes at most this time to any area of the tile.
spec fn is_backstop(matrix: Matrix, move: Move?, tile: Int, time: u16) -> Bool {
  some(Move { close: some(close), open }) = move else return time == no_route
  every lane in 0..tile_size {
    max(matrix.given(open, tile)[lane], matrix.given(close, tile)[lane]) <= time
  }
}

inline fn backstops_of(matrix: Matrix, move: Move?, strip: Int) -> Backstops {
  claim every at in 0..strip_size {
    tile = strip * strip_size + at
    tile >= matrix.tiling.areas.size or is_backstop(matrix, move, tile, result[at])
  }

  var backstops = [no_route; strip_size]
  if move is some(Move { close: some(close), open }) {
    (one, other) =
      (matrix.strip_bounds(open, strip).longest, matrix.strip_bounds(close, strip).longest)
    for at in 0..strip_size { backstops[at] = max(one[at], other[at]) }
  }

  backstops
}

inline fn horizon_of(cover: Cover, rows: [Size?]) -> u16 {
  claim is_horizon(cover, rows, result)

  var at_risk: u64 = 0, left = u64.max_value()
  while left != 0 {
    decreases left
    invariant every lane in 0..tile_size {
      has_bit(left, lane) or has_bit(at_risk, lane) or row_of(rows, cover.nearest[lane]) is none
    }

    (post, lanes) = cover.take_district(edit left)
    if rows.get(post) is some(some(_)) { at_risk = vectors.either(at_risk, lanes) }
  }

  max(vectors.longest(cover.first), vectors.longest(vectors.only(at_risk, cover.second, 0)))
}

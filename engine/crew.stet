// Cuts the tiles that a move touches into runs, for threads to score, and adds up what they find.
// It has all the tiles with calls, but for the remote ones.

part proofs/crew

import cpu/simd512
import ./cover { Depth, Horizons, tiles_touched }
import ./job { Job, Move }
import ./lineup { Lineup, far_posts_change_nothing }
import ./matrix { Matrix }
import ./model { is_rising }
import ./proofs/adding
import ./sizes { strip_size }
import ./tally { Cell, Tally }
import ./vectors
import ./worker { Worker }

pub type Threads = Int where it >= 1

// A shorter run isn't worth handing to a thread, and merging what it finds.
const tiles_per_run = 12

pub type Crew { workers: List<Worker> = [], horizons: List<Horizons>, threads: Threads }

// The workers have nothing left over, and each tile's horizon holds for these posts.
pub spec fn Crew.is_true(self, matrix: Matrix, lineup: Lineup, depth: Depth) -> Bool {
  @is_idle(matrix, depth) and every tile in matrix.tiling.remote_tiles..matrix.tile_count() {
    holds(@horizons, matrix, lineup, tile)
  }
}

pub spec fn crew_amount(matrix: Matrix, job: Job, cell: Cell) -> Int {
  job.amount(matrix, range_list(matrix.tiling.remote_tiles, matrix.tile_count()), cell)
}

// Adds the tiles to a tally.
pub fn Crew.new(matrix: Matrix, job: Job, threads: Threads, edit tally: Tally) -> Crew {
  proved require job.is_sound()
  claim result.is_true(matrix, job.after(), job.depth) and tally.is_shaped_like(old tally)
  claim every cell: Cell {
    tally.amount(cell) == (old tally).amount(cell) + crew_amount(matrix, job, cell)
  }

  horizons = List.filled(matrix.tile_count().ceil_div(strip_size), [u16(0); strip_size])
  var crew = Crew { horizons, threads }
  first = matrix.tiling.remote_tiles
  all = List.filled_by(matrix.tile_count() - first, at => first + at)
  prove every tile in first..matrix.tile_count() { all[tile - first] == tile }
  crew.rescore(matrix, job, all, edit tally)
  crew
}

// Catches up with the job's move.
pub fn Crew.update(edit self, matrix: Matrix, job: Job, move: Move, edit tally: Tally) {
  proved require job.move == move, job.is_sound(), @is_true(matrix, job.before(), job.depth)
  claim @is_true(matrix, job.after(), job.depth) and tally.is_shaped_like(old tally)
  claim every cell: Cell {
    tally.amount(cell) == (old tally).amount(cell) + crew_amount(matrix, job, cell)
  }

  touched = @tiles_near(matrix, move)
  prove every tile in matrix.tiling.remote_tiles..matrix.tile_count() {
    touched.has(tile)
      or (holds(@horizons, matrix, job.after(), tile)
        and every cell: Cell { job.change(matrix, tile, cell) == 0 })
  } by {
    horizon = @horizons[tile / strip_size][tile % strip_size]
    far_posts_change_nothing(job.before(), job.after(), move.posts(), matrix, tile, horizon)
  }

  prove every cell: Cell {
    job.amount(matrix, touched, cell) == crew_amount(matrix, job, cell)
  } by {
    adding.without_zeros(
      touched,
      matrix.tiling.remote_tiles,
      matrix.tile_count(),
      tile => job.change(matrix, tile, cell),
    )
  }

  @rescore(matrix, job, touched, edit tally)
}

simd fn Crew.tiles_near(self, matrix: Matrix, move: Move) -> List<Int> {
  claim @are_near(result, matrix, move, @horizons.size * strip_size)

  simd512.enable()
  var found = List<Int>()
  for strip, horizons in @horizons {
    var near = vectors.either(
      tiles_touched(matrix, move.open, strip, horizons),
      tiles_touched(matrix, move.close else move.open, strip, horizons),
    )
    spec var from = 0
    while near != 0 {
      decreases near
      invariant 0 <= from <= strip_size
        and @are_near(found, matrix, move, strip * strip_size + from)
      invariant every at in 0..64 { from <= at < strip_size or not has_bit(near, at) }
      invariant every other in strip * strip_size + from..(strip + 1) * strip_size {
        has_bit(near, other % strip_size)
          or not is_own(matrix, other)
          or @is_far(matrix, move, other)
      }

      at = vectors.take_lane(edit near)
      tile = strip * strip_size + at
      if matrix.tiling.remote_tiles <= tile < matrix.tile_count() { found.push(tile) }
      spec from = at + 1
    }
  }

  found
}

// Each worker gets a run of the tiles and a patch of its own, so they share nothing that changes.
fn Crew.rescore(edit self, matrix: Matrix, job: Job, touched: [Int], edit tally: Tally) {
  proved require @is_idle(matrix, job.depth),
    job.is_sound(),
    every tile in touched { is_own(matrix, tile) }
  claim @is_idle(matrix, job.depth) and tally.is_shaped_like(old tally)
  claim are_renewed(old @horizons, @horizons, matrix, job.after(), touched)

  // However the tiles are split, the total is the same.
  claim every cell: Cell {
    tally.amount(cell) == (old tally).amount(cell) + job.amount(matrix, touched, cell)
  }

  if touched.is_empty() { return }

  cuts = cuts_of(touched.size, min(@threads, touched.size.ceil_div(tiles_per_run * 4) * 4))
  runs = List.filled_by(cuts.size - 1, number => touched[cuts[number]..cuts[number + 1]])
  while @workers.size < runs.size {
    decreases runs.size - @workers.size

    @workers.push(Worker.new(matrix, job.depth))
  }

  score_runs(edit @workers[..runs.size], matrix, job, runs)
  spec (start, earlier) = (tally, @horizons)
  for number, run in runs {
    invariant tally.is_shaped_like(start)
      and are_renewed(earlier, @horizons, matrix, job.after(), touched[..cuts[number]])
    invariant every cell: Cell {
      tally.amount(cell) == start.amount(cell) + job.amount(matrix, touched[..cuts[number]], cell)
    }

    worker = @workers[number]
    renew(edit @horizons, run, worker.horizons, proof_only(matrix), proof_only(job.after()))
    tally.apply(worker.changes)
  }
}

fn score_runs(edit workers: [Worker], matrix: Matrix, job: Job, runs: [[Int]]) {
  proved require workers.size == runs.size, job.is_sound()
  proved require every worker in workers { worker.is_idle(matrix, job.depth) }
  proved require every run in runs {
    every tile in run { is_own(matrix, tile) }
  }

  claim every number, worker in workers {
    worker.is_idle(matrix, job.depth) and worker.has_scored(matrix, job, runs[number])
  }

  workers.parallel_each((number, edit worker) => worker.score(matrix, job, runs[number]))
}

inline fn renew(
  edit horizons: [Horizons],
  run: [Int],
  found: [u16],
  matrix: ProofOnly<Matrix>,
  lineup: ProofOnly<Lineup>,
) {
  proved require found.size == run.size,
    every at, tile in run { lineup.is_within(matrix, tile, found[at]) }
  claim are_renewed(old horizons, horizons, matrix, lineup, run)

  for at, tile in run { horizons[tile / strip_size][tile % strip_size] = found[at] }
}

// Where to cut some tiles into at most `count` runs. A core starts on its own stretch of runs, and
// then helps the others, so the runs get shorter through each quarter, and the cores finish closer
// together.
fn cuts_of(size: Size, count: Int) -> List<Int> {
  proved require size > 0, count > 0
  claim result.size > 1 and result[0] == 0 and result[result.size - 1] == size
  claim is_rising(result) and every cut in result { 0 <= cut <= size }

  quarter = count.ceil_div(4)
  weights = List.filled_by(count, run => quarter - run % quarter)
  total = weights.sum()
  var cuts: List<Int> = [0], done = 0
  for weight in weights {
    done += weight
    cut = Int(i128(done) * size / total)
    if cuts[cuts.size - 1] < cut < size { cuts.push(cut) }
  }

  cuts.push(size)
  cuts
}

// Keeps the savings of every swap up to date as posts open and close.

import cpu/simd512
import ./cover { Depth, Horizons, tiles_touched }
import ./job { Job, Move }
import ./matrix { Matrix }
import ./remote { RemoteAreas }
import ./tally { Tally }
import ./tiles { strip_size }
import ./worker { Worker }

pub type Threads = Int where it >= 1

// A shorter run isn't worth handing to a thread, and merging what it finds.
const tiles_per_run = 12

pub type Scores {
  // The open posts, in rising order.
  pub readonly posts: List<Int>,

  // The tally's row for each post that could close.
  pub readonly rows: List<Size?>,
  pub readonly tally: Tally,
  workers: List<Worker> = [],
  horizons: List<Horizons>,
  remote: RemoteAreas,
  depth: Depth,
  threads: Threads,
}

// `posts` are the open ones, in rising order. At a depth of one post, only the gains are kept.
pub fn Scores.new(
  matrix: Matrix,
  posts: [Int],
  required: Set<Int>,
  depth: Depth,
  threads: Threads,
) -> Scores {
  var rows = List<Size?>.filled(matrix.post_count, none), totals = Tally.new(matrix.post_count)
  for post in posts {
    if depth is :two_nearest and not required.has(post) { rows[post] = totals.add_row() }
  }

  first = Job { posts, move: none, rows, row_count: totals.row_count(), depth }
  var scores = Scores {
    remote: RemoteAreas.new(matrix, first, edit totals),
    posts,
    rows,
    tally: totals,
    horizons: List.filled(matrix.tile_count().ceil_div(strip_size), [u16(0); strip_size]),
    depth,
    threads,
  }

  all = List.filled_by(matrix.tile_count(), tile => tile)
  scores.rescore(matrix, all[matrix.tiling.remote_tiles..], none)
  scores
}

// Catches up after one post has opened, and perhaps another has closed.
pub fn Scores.update(edit self, matrix: Matrix, opened: Int, closed: Int?) {
  @posts.retain(post => post != closed)
  if @depth is :two_nearest {
    @rows[opened] = if closed is some(post) { @rows[post] } else { @tally.add_row() }
  }

  @rescore(matrix, @tiles_near(matrix, opened, closed else opened), Move { opened, closed })
  move = Move { opened, closed }
  change = Job { posts: @posts, move, rows: @rows, row_count: @tally.row_count(), depth: @depth }
  @remote.update(matrix, change, move, edit @tally)
  @posts.insert(@posts.partition_point(post => post < opened), opened)
  if closed is some(post) { @rows[post] = none }
}

simd fn Scores.tiles_near(self, matrix: Matrix, post: Int, other: Int) -> List<Int> {
  simd512.enable()
  var found = List<Int>()
  for strip, horizons in @horizons {
    near =
      tiles_touched(matrix, post, strip, horizons) | tiles_touched(matrix, other, strip, horizons)
    tiles.each_bit(near, at => {
      tile = strip * strip_size + at
      if matrix.tiling.remote_tiles <= tile < matrix.tile_count() { found.push(tile) }
    })
  }

  found
}

// Each worker gets a run of the tiles and a patch of its own, so they share nothing that changes.
fn Scores.rescore(edit self, matrix: Matrix, touched: [Int], move: Move?) {
  if touched.is_empty() { return }

  runs = runs_of(touched, min(@threads, touched.size.ceil_div(tiles_per_run * 4) * 4))
  while @workers.size < runs.size { @workers.push(Worker.new(matrix, @depth)) }

  job = Job { posts: @posts, move, rows: @rows, row_count: @tally.row_count(), depth: @depth }
  @workers[..runs.size].parallel_each((number, edit worker) => {
    worker.score(matrix, job, runs[number])
  })

  for number, run in runs {
    worker = @workers[number]
    for at, tile in run {
      @horizons[tile / strip_size][tile % strip_size] = worker.horizons[at]
    }

    @tally.apply(worker.changes)
  }
}

// Cuts the tiles into at most `count` runs. A core starts on its own stretch of runs, and then
// helps the others, so the runs get shorter through each quarter, and the cores finish closer
// together.
fn runs_of(touched: [Int], count: Int) -> List<[Int]> {
  quarter = count.ceil_div(4)
  weights = List.filled_by(count, run => quarter - run % quarter)
  total = weights.sum()
  var runs = List<[Int]>(), done = 0
  for weight in weights {
    run = touched[done * touched.size / total..(done + weight) * touched.size / total]
    if not run.is_empty() { runs.push(run) }
    done += weight
  }

  runs
}

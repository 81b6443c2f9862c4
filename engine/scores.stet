// Keeps the savings of every swap up to date as posts open and close.

import parallel
import cpu/simd512
import ./cover { Contenders, Cover, Depth, Horizons, tiles_touched }
import ./matrix { Matrix }
import ./patch { Patch }
import ./remote { RemoteAreas }
import ./tally { Tally }
import ./tiles { strip_size }
import ./tiles

pub type Threads = Int where it >= 1

// Fewer tiles than this aren't worth handing to a thread, and merging what it finds.
const smallest_share = 12

pub type Scores {
  // The open posts, in rising order.
  pub readonly posts: List<Int>,

  // The tally's row for each post that could close.
  pub readonly rows: List<Size?>,
  pub readonly tally: Tally,
  covers: List<Cover>,
  horizons: List<Horizons>,
  remote: RemoteAreas,
  depth: Depth,
  threads: Threads,
}

// One thread's answer: the new horizons of its tiles, and how they change the totals.
data Share { horizons: List<u16>, patch: Patch }

// `posts` are the open ones, in rising order. At a depth of one post, only the gains are kept.
pub fn Scores.new(
  matrix: Matrix,
  posts: [Int],
  required: Set<Int>,
  depth: Depth,
  threads: Threads,
) -> Scores {
  var rows = List<Size?>.filled(matrix.post_count, none), totals = Tally.new(matrix.post_count)
  for post in posts {
    if depth is :two_nearest and not required.has(post) { rows[post] = totals.add_row() }
  }

  var scores = Scores {
    remote: RemoteAreas.new(matrix, posts, rows, edit totals),
    posts,
    rows,
    tally: totals,
    covers: List.filled(matrix.tile_count(), Cover {}),
    horizons: List.filled(matrix.tile_count().ceil_div(strip_size), [u16(0); strip_size]),
    depth,
    threads,
  }

  all = List.filled_by(matrix.tile_count(), tile => tile)
  scores.rescore(matrix, all[matrix.tiling.remote_tiles..], are_new: true)
  scores
}

// Catches up after one post has opened, and perhaps another has closed.
pub fn Scores.update(edit self, matrix: Matrix, opened: Int, closed: Int?) {
  @posts.retain(post => post != closed)
  @posts.insert(@posts.partition_point(post => post < opened), opened)
  if @depth is :two_nearest {
    @rows[opened] = if closed is some(post) { @rows[post] } else { @tally.add_row() }
  }

  @rescore(matrix, @tiles_near(matrix, opened, closed else opened), are_new: false)
  @remote.update(matrix, @rows, opened, closed, edit @tally)
  if closed is some(post) { @rows[post] = none }
}

simd fn Scores.tiles_near(self, matrix: Matrix, post: Int, other: Int) -> List<Int> {
  simd512.enable()
  var found = List<Int>()
  for strip, horizons in @horizons {
    near = tiles_touched(matrix.strip_bounds(post, strip), horizons)
      | tiles_touched(matrix.strip_bounds(other, strip), horizons)
    tiles.each_bit(near, at => {
      tile = strip * strip_size + at
      if matrix.tiling.remote_tiles <= tile < @covers.size { found.push(tile) }
    })
  }

  found
}

// Each thread gets a run of the tiles and a patch of its own, so they share nothing that changes.
fn Scores.rescore(edit self, matrix: Matrix, touched: [Int], are_new: Bool) {
  if touched.is_empty() { return }

  count = min(@threads, touched.size.ceil_div(smallest_share * 4) * 4)
  runs = touched.chunks(touched.size.ceil_div(count)).list()
  starts = runs.map(run => run[0]) + [@covers.size]
  posts = @posts
  rows = @rows
  depth = @depth
  row_count = @tally.row_count()
  shares = parallel.map_parts(edit @covers, starts, (number, edit covers) => {
    score_run(matrix, posts, rows, row_count, depth, runs[number], edit covers, are_new)
  })

  for number, share in shares {
    for at, tile in runs[number] {
      @horizons[tile / strip_size][tile % strip_size] = share.horizons[at]
    }

    share.patch.apply(edit @tally)
  }
}

// `covers` starts with that of the run's first tile.
simd fn score_run(
  matrix: Matrix,
  posts: [Int],
  rows: [Size?],
  row_count: Size,
  depth: Depth,
  run: [Int],
  edit covers: [Cover],
  are_new: Bool,
) -> Share {
  simd512.enable()
  var contenders = Contenders.new(depth)
  var share = Share { horizons: [], patch: Patch.new(row_count, matrix.section_count()) }
  for members in run.chunks_by(tile => tile / strip_size) {
    var wanted: u32 = 0
    for tile in members { wanted |= u32(1) << (tile % strip_size) }
    contenders.find(matrix, posts, members[0] / strip_size, wanted)
    for tile in members {
      after = contenders.cover(matrix, tile % strip_size)
      if are_new {
        share.patch.add_tile(matrix, rows, tile, after)
      } else {
        share.patch.change_tile(matrix, rows, tile, covers[tile - run[0]], after)
      }

      share.horizons.push(after.horizon())
      covers[tile - run[0]] = after
    }
  }

  share.patch.finish(matrix)
  share
}

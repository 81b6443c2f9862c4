// One thread's part in scoring: it finds its tiles' nearest posts, and what they add to the tally.
//
// No covers are kept between moves. Working one out again costs less than fetching it from the
// cache of whichever core had it last.

import cpu/simd512
import ./cover { Contenders, Cover, Depth, Horizons }
import ./matrix { Matrix }
import ./patch { Patch }
import ./recount
import ./tally { Changes }
import ./tiles { no_route, strip_size }

pub data Move { opened: Int, closed: Int? }

// With no move, the tiles are being counted for the first time.
pub data Job {
  // The posts that are open both before and after the move, in rising order.
  posts: [Int],
  move: Move?,

  // The tally's row for each post that could close.
  rows: [Size?],
  row_count: Size,
}

pub type Worker {
  // What the last run changed, and the horizon of each of its tiles.
  pub readonly changes: Changes = Changes {},
  pub readonly horizons: List<u16> = [],
  contenders: Contenders,
  patch: Patch,
}

pub fn Worker.new(matrix: Matrix, depth: Depth) -> Worker {
  Worker { patch: Patch.new(matrix), contenders: Contenders.new(depth) }
}

// `run` has some tiles, in rising order.
pub simd fn Worker.score(edit self, matrix: Matrix, job: Job, run: [Int]) {
  simd512.enable()
  @patch.start(job.row_count, proof_only(matrix))
  @horizons.clear()
  for members in run.chunks_by(tile => tile / strip_size) {
    strip = members[0] / strip_size
    var wanted: u32 = 0
    for tile in members { wanted |= u32(1) << (tile % strip_size) }

    matrix.prefetch_tile(members[0])
    each_moved(job.move, post => matrix.start_prefetch(post, strip, wanted))
    @contenders.find(matrix, job.posts, strip, wanted, reach_of(matrix, job.move, strip))
    each_moved(job.move, post => matrix.finish_prefetch(post, strip, wanted))
    for at, tile in members {
      if members.get(at + 1) is some(next) { matrix.prefetch_tile(next) }

      var after = @contenders.cover(matrix, tile % strip_size)
      if job.move is some(move) {
        var before = copy after
        if move.closed is some(post) { before.add(u32(post), matrix.times(post, tile)) }
        after.add(u32(move.opened), matrix.times(move.opened, tile))
        recount.change_tile(edit @patch, matrix, job.rows, tile, before, after)
      } else {
        recount.add_tile(edit @patch, matrix, job.rows, tile, after)
      }

      @horizons.push(horizon_of(after, job.rows))
    }
  }

  @patch.finish(matrix, edit @changes)
}

inline fn each_moved(move: Move?, visit: fn(Int)) {
  some(Move { opened, closed }) = move else return
  visit(opened)
  if closed is some(post) { visit(post) }
}

// Whichever post of a swap is open, it reaches each whole tile of the strip within these times.
inline fn reach_of(matrix: Matrix, move: Move?, strip: Int) -> Horizons {
  var reach = [no_route; strip_size]
  if move is some(Move { opened, closed: some(closed) }) {
    (one, other) =
      (matrix.strip_bounds(opened, strip).longest, matrix.strip_bounds(closed, strip).longest)
    for at in 0..strip_size { reach[at] = max(one[at], other[at]) }
  }

  reach
}

// An area's second time only matters if its nearest post could close.
inline fn horizon_of(cover: Cover, rows: [Size?]) -> u16 {
  var at_risk: u64 = 0
  cover.each_district(u64.max_value(), (post, lanes) => {
    if rows.get(post) is some(some(_)) { at_risk |= lanes }
  })

  max(tiles.longest(cover.first), tiles.longest(tiles.only(at_risk, cover.second, 0)))
}

// Scores the few areas that most posts have no route to, one at a time.
//
// Such areas are scattered and their times are far apart, so as a tile they would rule out no post.
// Each has a short list of its routes instead.

part proofs/remote

import masks
import ./cover { Cover, Nearest }
import ./job { Job, Move }
import ./lateness { Lateness }
import ./lineup { cover_gives_amounts }
import ./matrix { Matrix, Route, are_routes, has_every_route }
import ./model { Input, differ_by }
import ./shares { column_time, cover_amount, lane_amount }
import ./sizes { tile_size }
import ./tally { Cell, Tally, gains_row }
import ./vectors { Sign, all_lanes, no_route, signed }

pub type RemoteAreas {
  // By seat.
  is_open: List<Bool>,

  // By tile.
  covers: List<Cover>,
}

// Each area that has calls has its two nearest of these posts.
pub spec fn RemoteAreas.is_true(self, matrix: Matrix, posts: [Int]) -> Bool {
  opaque

  are_open(@is_open, matrix, posts)
    and @covers.size == matrix.tiling.remote_tiles
    and every tile, cover in @covers { is_current(cover, matrix, posts, tile, 0) }
}

pub spec fn remote_amount(matrix: Matrix, job: Job, tile_count: Int, cell: Cell) -> Int {
  job.amount(matrix, range_list(0, tile_count), cell)
}

// Adds the areas to a tally.
pub fn RemoteAreas.new(matrix: Matrix, job: Job, edit tally: Tally) -> RemoteAreas {
  proved require job.move is none, job.is_sound()
  claim result.is_true(matrix, job.posts) and tally.is_shaped_like(old tally)
  claim every cell: Cell {
    tally.amount(cell)
      == (old tally).amount(cell) + remote_amount(matrix, job, matrix.tiling.remote_tiles, cell)
  }

  is_open = open_seats(matrix, job.posts)
  var covers = List<Cover>()
  for tile in 0..matrix.tiling.remote_tiles {
    cover = cover_of(matrix, is_open, tile, proof_only(job.posts))
    count_tile(matrix, job.rows, job.late, tile, cover, edit tally)
    proof cover_gives_amounts(job.after(), cover, matrix, tile, :two_nearest)
    covers.push(cover)
  }

  RemoteAreas { is_open, covers }
}

fn open_seats(matrix: Matrix, posts: [Int]) -> List<Bool> {
  claim are_open(result, matrix, posts)

  var is_open = List.filled(matrix.post_count, false)
  for post in posts { is_open[matrix.seats[post]] = true }

  is_open
}

fn cover_of(matrix: Matrix, is_open: [Bool], tile: Size, posts: ProofOnly<List<Int>>) -> Cover {
  proved require are_open(is_open, matrix, posts), tile < matrix.tiling.remote_tiles
  claim is_current(result, matrix, posts, tile, 0)

  var cover = Cover {}
  for lane in 0..tile_size { find_nearest(edit cover, matrix, is_open, tile, lane, posts) }

  cover
}

fn count_tile(
  matrix: Matrix,
  rows: [Size?],
  late: Lateness,
  tile: Size,
  cover: Cover,
  edit tally: Tally,
) {
  proved require tile < matrix.tiling.remote_tiles, is_ordered(cover, matrix, tile)
  claim tally.is_shaped_like(old tally)
  claim every cell: Cell {
    tally.amount(cell)
      == (old tally).amount(cell) + cover_amount(matrix, rows, late, tile, cover, cell)
  }

  spec start = tally
  for lane in 0..tile_size {
    invariant tally.is_shaped_like(start)

    count(matrix, rows, late, tile, cover, lane, 1, edit tally)
  }
}

// Catches up with the job's move.
pub simd fn RemoteAreas.update(edit self, matrix: Matrix, job: Job, move: Move, edit tally: Tally) {
  proved require job.move == move, job.is_sound(), @is_true(matrix, job.before().posts)
  claim @is_true(matrix, job.after().posts) and tally.is_shaped_like(old tally)
  claim every cell: Cell {
    tally.amount(cell)
      == (old tally).amount(cell) + remote_amount(matrix, job, matrix.tiling.remote_tiles, cell)
  }

  spec (start, before, after) = (tally, job.before().posts, job.after().posts)
  @is_open[matrix.seats[move.open]] = true
  if move.close is some(post) { @is_open[matrix.seats[post]] = false }
  prove are_open(@is_open, matrix, after)
  for tile in 0..matrix.tiling.remote_tiles {
    // The tiles so far have caught up with the move, and the rest haven't.
    invariant every other, cover in @covers {
      is_current(cover, matrix, if other < tile { after } else { before }, other, 0)
    }

    touched = lanes_touched(matrix, move, tile, @covers[tile])
    proof cover_gives_amounts(job.before(), @covers[tile], matrix, tile, :two_nearest)
    proof untouched_stay_found(@covers[tile], matrix, before, after, move.posts(), tile, touched)
    recount(
      matrix,
      job.rows,
      job.late,
      @is_open,
      tile,
      touched,
      edit @covers[tile],
      edit tally,
      proof_only(after),
    )
    proof cover_gives_amounts(job.after(), @covers[tile], matrix, tile, :two_nearest)
  }
}

inline fn lanes_touched(matrix: Matrix, move: Move, tile: Size, cover: Cover) -> u64 {
  claim are_beyond(matrix, move.posts(), tile, cover, result)

  one = matrix.times(move.open, tile)
  other = matrix.times(move.close else move.open, tile)
  masks.bitmask_x64(lane => min(one[lane], other[lane]) <= min(cover.second[lane], no_route - 1))
}

inline fn recount(
  matrix: Matrix,
  rows: [Size?],
  late: Lateness,
  is_open: [Bool],
  tile: Size,
  touched: u64,
  edit cover: Cover,
  edit tally: Tally,
  posts: ProofOnly<List<Int>>,
) {
  proved require are_open(is_open, matrix, posts), tile < matrix.tiling.remote_tiles
  proved require is_current(cover, matrix, posts, tile, touched), is_ordered(cover, matrix, tile)
  claim is_current(cover, matrix, posts, tile, 0) and tally.is_shaped_like(old tally)
  claim every cell: Cell {
    tally.amount(cell) - cover_amount(matrix, rows, late, tile, cover, cell)
      == (old tally).amount(cell) - cover_amount(matrix, rows, late, tile, old cover, cell)
  }

  var left = touched
  while left != 0 {
    decreases left

    spec earlier = cover
    lane = vectors.take_lane(edit left)
    count(matrix, rows, late, tile, cover, lane, -1, edit tally)
    find_nearest(edit cover, matrix, is_open, tile, lane, posts)
    count(matrix, rows, late, tile, cover, lane, 1, edit tally)
    proof one_lane_changes(matrix, rows, late, tile, earlier, cover, lane)
  }
}

// Either of two equally near posts may count as the nearest, since neither has a loss here.
fn find_nearest(
  edit cover: Cover,
  matrix: Matrix,
  is_open: [Bool],
  tile: Size,
  lane: masks.Lane64,
  posts: ProofOnly<List<Int>>,
) {
  proved require are_open(is_open, matrix, posts), tile < matrix.tiling.remote_tiles
  claim is_found(cover.at(lane), matrix, posts, tile, lane)
  claim every other in 0..tile_size { other == lane or cover.at(other) == (old cover).at(other) }

  routes = matrix.routes[tile][lane]
  first = next_open(routes, is_open, 0)
  second = next_open(routes, is_open, first + 1)
  cover.first[lane] = routes.get(first)?.time else no_route
  cover.second[lane] = routes.get(second)?.time else no_route
  if routes.get(first) is some(route) { cover.nearest[lane] = u32(matrix.posts[route.seat]) }
  proof if matrix.tiling.calls_at(tile, lane) != 0 {
    routes_give_nearest(
      cover.at(lane),
      routes,
      is_open,
      first,
      second,
      matrix,
      posts,
      matrix.tiling.area(tile, lane),
    )
  }
}

// The position of the first route from an open post, from `start` on, or one that's past the end.
inline fn next_open(routes: [Route], is_open: [Bool], start: Size) -> Size {
  claim is_next_open(routes, is_open, start, result)

  for at in start..routes.size {
    if is_open[routes[at].seat] { return at }
  }

  max(start, routes.size)
}

// Adds an area to the tally, or takes it out.
fn count(
  matrix: Matrix,
  rows: [Size?],
  late: Lateness,
  tile: Size,
  cover: Cover,
  lane: masks.Lane64,
  sign: Sign,
  edit tally: Tally,
) {
  proved require tile < matrix.tiling.remote_tiles, is_ordered(cover, matrix, tile)
  claim tally.is_shaped_like(old tally)
  claim every cell: Cell {
    tally.amount(cell)
      == (old tally).amount(cell)
        + signed(sign, lane_amount(matrix, rows, late, tile, cover, cell, lane))
  }

  calls = sign * Int(matrix.tiling.calls[tile][lane])
  prove calls == signed(sign, matrix.tiling.calls_at(tile, lane))
  if calls == 0 { return }

  spec times = times_to(matrix, matrix.tiling.area(tile, lane))
  prove every cell: Cell {
    time_in(times, cell) == column_time(matrix, cell.column, matrix.tiling.area(tile, lane))
  }

  routes = matrix.routes[tile][lane]
  (first, second) = (cover.first[lane], cover.second[lane])
  add_stretch(edit tally, late, gains_row, routes, calls, 0, first, proof_only(times))
  if first < second and rows[cover.nearest[lane]] is some(row) {
    add_stretch(edit tally, late, row, routes, calls, first, second, proof_only(times))
  }
}

// Adds how far each post's time is under `high`, counting no further down than `low`.
fn add_stretch(
  edit tally: Tally,
  late: Lateness,
  row: Int,
  routes: [Route],
  calls: Int,
  low: u16,
  high: u16,
  times: ProofOnly<List<u16>>,
) {
  proved require are_routes(routes, times), low <= high
  claim tally.is_shaped_like(old tally)
  claim every cell: Cell {
    stretch = late.under(high, time_in(times, cell)) - late.under(low, time_in(times, cell))
    tally.amount(cell)
      == (old tally).amount(cell) + if cell.row == row { calls * stretch } else { 0 }
  }

  spec start = tally
  tally.add_to_total(row, calls * late.cost_between(low, high))
  for done, route in routes {
    invariant every cell: Cell {
      stretch = late.under(high, time_in(times, cell)) - late.under(low, time_in(times, cell))
      tally.amount(cell)
        == start.amount(cell)
          + if cell.row == row and not is_to_come(routes, done, cell) { calls * stretch } else { 0 }
    }

    if route.time >= high { return }
    proof listed_once(routes, times, done)
    tally.add_to_seat(row, route.seat, calls * late.cost_between(max(route.time, low), high))
  }
}

// Keeps the savings of every swap up to date as posts open and close.

import parallel
import ./cover { Cover }
import ./matrix { Matrix }
import ./tally { Tally }
import ./tiles { no_route, tile_size }

pub type Threads = Int where it >= 1

pub type Scores { pub readonly covers: List<Cover>, pub readonly tally: Tally, threads: Threads }

// One thread's answer: the new covers of its tiles, and how they change the totals.
data Share { covers: List<Cover>, change: Tally }

// `posts` are the open ones, in rising order.
pub fn Scores.new(matrix: Matrix, posts: [Int], threads: Threads) -> Scores {
  // Areas that are no time away add nothing, so these covers match an empty tally.
  nothing = Cover { first: [0; tile_size], second: [0; tile_size] }
  var scores = Scores {
    covers: List.filled(matrix.tile_count(), nothing),
    tally: Tally.new(matrix.post_count),
    threads,
  }

  scores.rescore(matrix, posts, List.filled_by(matrix.tile_count(), tile => tile))
  scores
}

// Catches up after one post has opened, and perhaps another has closed, which leaves `posts` open.
pub fn Scores.update(edit self, matrix: Matrix, posts: [Int], opened: Int, closed: Int?) {
  var touched = List<Int>()
  for tile, cover in @covers {
    var time = matrix.shortest(opened, tile)
    if closed is some(post) { time = min(time, matrix.shortest(post, tile)) }

    // A post at just the horizon may be some area's second nearest.
    if time <= cover.horizon and time != no_route { touched.push(tile) }
  }

  @rescore(matrix, posts, touched)
  if closed is some(post) { @tally.forget(post) }
}

// Each thread gets a run of the tiles and a tally of its own, so they share nothing that changes.
fn Scores.rescore(edit self, matrix: Matrix, posts: [Int], touched: [Int]) {
  if touched.is_empty() { return }

  runs = touched.chunks(touched.size.ceil_div(@threads)).list()
  shares = parallel.map(runs, run => {
    covers = run.map(tile => Cover.new(matrix, tile, posts))
    var change = Tally.new(matrix.post_count)
    for at, tile in run { change.replace(matrix, tile, @covers[tile], covers[at]) }
    Share { covers, change }
  })

  for number, share in take shares {
    for at, tile in runs[number] { @covers[tile] = share.covers[at] }
    @tally.merge(share.change)
  }
}

// Keeps the savings of every swap up to date as posts open and close.

import parallel
import ./band { strip_size }
import ./cover { Contenders, Cover, Horizons, tiles_touched }
import ./matrix { Matrix }
import ./tally { Tally }
import ./tiles { no_route, tile_size }

pub type Threads = Int where it >= 1

pub type Scores {
  covers: List<Cover>,
  horizons: List<Horizons>,
  pub readonly tally: Tally,
  threads: Threads,
}

// One thread's answer: the new covers of its tiles, and how they change the totals.
data Share { covers: List<Cover>, change: Tally }

// `posts` are the open ones, in rising order.
pub fn Scores.new(matrix: Matrix, posts: [Int], threads: Threads) -> Scores {
  // Areas that are no time away add nothing, so these covers match an empty tally.
  nothing = Cover { first: [0; tile_size], second: [0; tile_size] }
  var scores = Scores {
    covers: List.filled(matrix.tile_count(), nothing),
    horizons: List.filled(matrix.tile_count().ceil_div(strip_size), [no_route; strip_size]),
    tally: Tally.new(matrix.post_count),
    threads,
  }

  scores.rescore(matrix, posts, List.filled_by(matrix.tile_count(), tile => tile))
  scores
}

// Catches up after one post has opened, and perhaps another has closed, which leaves `posts` open.
pub simd fn Scores.update(edit self, matrix: Matrix, posts: [Int], opened: Int, closed: Int?) {
  var touched = List<Int>()
  for strip, horizons in @horizons {
    var near = tiles_touched(matrix.strip_bounds(opened, strip), horizons)
    if closed is some(post) {
      near |= tiles_touched(matrix.strip_bounds(post, strip), horizons)
    }

    tiles.each_bit(near, at => {
      if strip * strip_size + at < @covers.size { touched.push(strip * strip_size + at) }
    })
  }

  @rescore(matrix, posts, touched)
  if closed is some(post) { @tally.forget(post) }
}

// Each thread gets a run of the tiles and a tally of its own, so they share nothing that changes.
fn Scores.rescore(edit self, matrix: Matrix, posts: [Int], touched: [Int]) {
  if touched.is_empty() { return }

  runs = touched.chunks(touched.size.ceil_div(@threads)).list()
  shares = parallel.map(runs, run => {
    covers = covers_of(matrix, posts, run)
    var change = Tally.new(matrix.post_count)
    for at, tile in run { change.replace(matrix, tile, @covers[tile], covers[at]) }
    Share { covers, change }
  })

  for number, share in take shares {
    for at, tile in runs[number] {
      @covers[tile] = share.covers[at]
      @horizons[tile / strip_size][tile % strip_size] = share.covers[at].horizon()
    }

    @tally.merge(share.change)
  }
}

simd fn covers_of(matrix: Matrix, posts: [Int], run: [Int]) -> List<Cover> {
  var contenders = Contenders.new(:two_nearest), covers = List<Cover>()
  for strip in run.chunks_by(tile => tile / strip_size) {
    var wanted: u32 = 0
    for tile in strip { wanted |= u32(1) << (tile % strip_size) }
    contenders.find(matrix, posts, strip[0] / strip_size, wanted)
    tiles.each_bit(wanted, at => covers.push(contenders.cover(matrix, at)))
  }

  covers
}

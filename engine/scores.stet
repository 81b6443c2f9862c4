// Keeps the savings of every swap up to date as posts open and close.

part proofs/scores

import ./cover { Depth }
import ./crew { Crew, Threads, crew_amount, crew_ignores_order }
import ./job { Job, Move }
import ./lateness { Lateness }
import ./lineup { Lineup, far_posts_change_nothing }
import ./matrix { Matrix }
import ./model { Input, is_late, is_rising }
import ./proofs/adding
import ./remote { RemoteAreas, remote_amount, remote_ignores_order }
import ./shares { owns, row_of }
import ./tally { Cell, Tally, gains_row }
import ./tiling
import ./vectors { no_route }

pub type Scores {
  // The open posts that the tally is exact for, in rising order.
  pub readonly posts: List<Int>,

  // The tally's row for each post that could close.
  pub readonly rows: List<Size?>,
  pub readonly tally: Tally,
  pub readonly depth: Depth,
  pub readonly late: Lateness,
  crew: Crew,
  remote: RemoteAreas,
}

pub spec fn Scores.lineup(self) -> Lineup { Lineup { posts: @posts, rows: @rows, late: @late } }

pub spec fn Scores.has_row(self, post: Int) -> Bool { row_of(@rows, post) is not none }

// Every cell of the tally has what the caller's times say that it should, for the open posts.
pub spec fn Scores.is_exact(self, matrix: Matrix) -> Bool {
  opaque

  is_laid_out(@lineup(), matrix, @tally, @depth)
    and @crew.is_true(matrix, @lineup(), @depth)
    and @remote.is_true(matrix, @posts)
    and every cell: Cell { @tally.amount(cell) == whole_amount(@lineup(), matrix, cell) }
}

// `posts` are the open ones. At a depth of one post, only the gains are kept.
pub fn Scores.new(
  matrix: Matrix,
  late: Lateness,
  posts: [Int],
  required: Set<Int>,
  depth: Depth,
  threads: Threads,
) -> Scores {
  proved require is_rising(posts), every post in posts { matrix.input.is_post(post) }
  claim result.is_exact(matrix)
    and result.posts == posts
    and result.depth == depth
    and result.late == late
  claim every post in posts {
    result.has_row(post) == (depth is :two_nearest and not required.has(post))
  }

  var rows = List<Size?>.filled(matrix.post_count, none), tally = Tally.new(matrix.post_count)
  for done, post in posts {
    invariant is_laid_out(Lineup { posts, rows, late }, matrix, tally, depth)
    invariant every at, other in posts {
      (row_of(rows, other) is not none)
        == (at < done and depth is :two_nearest and not required.has(other))
    }

    if depth is :two_nearest and not required.has(post) { rows[post] = tally.add_row() }
  }

  job = Job { posts, move: none, rows, row_count: tally.row_count(), depth, late }
  remote = RemoteAreas.new(matrix, job, edit tally)
  crew = Crew.new(matrix, job, threads, edit tally)
  proof parts_make_the_whole(matrix, job)
  Scores { posts, rows, tally, depth, late, crew, remote }
}

// Catches up with a move.
pub fn Scores.update(edit self, matrix: Matrix, move: Move) {
  proved require @is_exact(matrix), matrix.input.is_post(move.open), not @posts.has(move.open)
  proved require if move.close is some(post) { @posts.has(post) and @has_row(post) }
  claim @is_exact(matrix) and @depth == old @depth and @late == old @late
  claim @posts.size == old @posts.size + Int(move.close is none)
  claim @posts == matrix.input.swapped(old @posts, move.close else move.open, move.open)
  claim every post in @posts {
    @has_row(post)
      == if post == move.open { @depth is :two_nearest } else { (old self).has_row(post) }
  }

  spec (before, start) = (@lineup(), @tally)
  prove is_laid_out(before, matrix, @tally, @depth)
  remove(edit @posts, move.close)
  @rows[move.open] = match (move.close, @depth) {
    (some(post), _) => @rows[post]
    (none, :two_nearest) => @tally.add_row()
    (none, :nearest) => none
  }

  job = Job {
    posts: @posts,
    move,
    rows: @rows,
    row_count: @tally.row_count(),
    depth: @depth,
    late: @late,
  }

  spec (from, to) = (job.before(), job.after())
  prove before.differs_by(from, [])
  prove from.is_sound(@depth)
  prove to.is_sound(@depth)
  proof order_is_ignored(@crew, @remote, matrix, before, from, @depth)
  @crew.update(matrix, job, move, edit @tally)
  @remote.update(matrix, job, move, edit @tally)
  proof parts_make_the_whole(matrix, job)

  insert(edit @posts, move.open)
  if move.close is some(post) { @rows[post] = none }
  prove to.differs_by(@lineup(), [])
  proof order_is_ignored(@crew, @remote, matrix, to, @lineup(), @depth)
  prove is_laid_out(@lineup(), matrix, @tally, @depth)
  proof model.same_posts(
    @posts,
    matrix.input.swapped(before.posts, move.close else move.open, move.open),
  )
}

fn remove(edit posts: List<Int>, close: Int?) {
  proved require is_rising(posts), if close is some(post) { posts.has(post) }
  claim posts.size == old posts.size - Int(close is not none)
  claim is_rising(posts)
    and every post: Int { posts.has(post) == ((old posts).has(post) and post != close) }

  if close is some(post) and posts.find(post) is some(at) { _ = posts.remove(at) }
}

fn insert(edit posts: List<Int>, open: Int) {
  proved require is_rising(posts), not posts.has(open)
  claim posts.size == old posts.size + 1
  claim is_rising(posts)
    and every post: Int { posts.has(post) == ((old posts).has(post) or post == open) }

  posts.insert(posts.partition_point(post => post < open), open)
}

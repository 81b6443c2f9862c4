// The swap search. Ties always go to the lowest posts, so its choices depend only on the totals.

import ./crew { Threads }
import ./matrix { Matrix }
import ./roster { Roster, Swap }
import ./scores { Scores }
import ./tally { Tally }

// A swap that the search accepted, and how much it lowered the cost.
pub data Step { close: Int, open: Int, saving: Int }

pub type Search { pub readonly roster: Roster, pub readonly scores: Scores }

pub fn Search.new(matrix: Matrix, take roster: Roster, threads: Threads) -> Search {
  claim identical(result.roster, old roster)

  scores = Scores.new(matrix, roster.posts(), roster.required, :two_nearest, threads)
  Search { roster, scores }
}

// Opens the most useful post until there's one for each vehicle. Nothing closes meanwhile, so this
// totals only the gains, which is far less work.
pub fn fill(matrix: Matrix, take roster: Roster, vehicles: Int, threads: Threads) -> Roster {
  require roster.open.size <= vehicles <= roster.post_count
  claim result.open.size == vehicles
  claim result.post_count == old roster.post_count
    and identical(result.required, old roster.required)

  if roster.open.size == vehicles { return roster }

  scores = Scores.new(matrix, roster.posts(), roster.required, :nearest, threads)
  var search = Search { roster, scores }
  for _ in search.roster.open.size..vehicles { search.grow(matrix) }
  search.roster
}

// Opens the post that lowers the cost most. If none lowers it, that's the lowest closed post.
pub fn Search.grow(edit self, matrix: Matrix) {
  require @roster.open.size < @roster.post_count
  claim @roster.open.size == old @roster.open.size + 1
  claim @roster.post_count == old @roster.post_count
    and identical(@roster.required, old @roster.required)

  post = best_opening(matrix, @scores.tally, @roster) else panic("some post is still closed")
  @roster.add(post)
  @scores.update(matrix, post, none)
}

fn best_opening(matrix: Matrix, tally: Tally, roster: Roster) -> Int? {
  var best: Int? = none, most = -1
  for post, seat in matrix.seats {
    gain = tally.gain(seat)
    if gain > most and roster.can_open(post) { (best, most) = (post, gain) }
  }

  best
}

// Makes the best swap until none lowers the cost, and returns those that it made.
pub fn Search.settle(edit self, matrix: Matrix) -> List<Step> {
  claim @roster.open.size == old @roster.open.size
  claim @roster.post_count == old @roster.post_count
    and identical(@roster.required, old @roster.required)
  claim every step in result { step.saving > 0 }

  var steps = List<Step>()
  while best_step(matrix, @scores) is some(step) {
    decreases @scores.tally.cost()

    expected = @scores.tally.cost() - step.saving
    @roster.swap(Swap { close: step.close, open: step.open })
    @scores.update(matrix, step.open, step.close)

    // The cost comes from the areas' new times, and not from the gains and losses that chose the
    // swap.
    if expected < 0 or @scores.tally.cost() != expected {
      panic("a swap didn't save what it was scored to")
    }

    steps.push(step)
  }

  steps
}

// The swap that saves the most, if any saves something. An open post has no gain, and its refund is
// at most the loss, so it's never the one to open.
fn best_step(matrix: Matrix, scores: Scores) -> Step? {
  claim if result is some(step) { step.saving > 0 }

  var best: Step? = none
  for close in scores.posts {
    row = scores.rows[close] else continue
    if scores.tally.best_replacement(row, matrix.posts, best?.saving else 0) is some(offer) {
      best = Step { close, open: offer.post, saving: offer.saving }
    }
  }

  best
}

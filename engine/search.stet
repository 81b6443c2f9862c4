// The swap search. Ties always go to the lowest posts, so its choices depend only on the totals.

import ./cover { Depth }
import ./crew { Threads }
import ./descent {
  Step, are_best, filled, grown, is_descent, is_most_useful, is_settled, posts_after,
}
import ./job { Move }
import ./matrix { Matrix }
import ./model { same_posts }
import ./roster { Roster }
import ./rules { Rules }
import ./scores { Scores, gain_is_true, saving_is_true }
import ./tally { Offer, beats }

// Both parts know the open posts, for different jobs. The roster decides which are open, and has
// them as a set, to test a post at once. It's there before any scores, and outlasts those that
// `fill` throws away. The scores list the posts that their tally is exact for, in the order that
// settles ties, and catch up after each change to the roster.
pub type Search { roster: Roster, scores: Scores }

// The open posts, in rising order.
pub fn Search.posts(self) -> [Int] { @scores.posts }

// The scores are exact for the roster's posts, and have a row for each that could close.
spec fn Search.is_scored(self, matrix: Matrix, rules: Rules) -> Bool {
  @roster.is_for(matrix.post_count, rules)
    and @roster.is_listed(@scores.posts)
    and @scores.is_exact(matrix)
    and @scores.late == rules.late
    and every post in @scores.posts {
      @scores.has_row(post) == (@scores.depth is :two_nearest and not rules.required.has(post))
    }
}

pub spec fn Search.is_ready(self, matrix: Matrix, rules: Rules) -> Bool {
  @is_scored(matrix, rules) and @scores.depth is :two_nearest
}

pub fn Search.new(
  matrix: Matrix,
  rules: Rules,
  take roster: Roster,
  depth: Depth,
  threads: Threads,
) -> Search {
  proved require roster.is_for(matrix.post_count, rules)
  claim identical(result.roster, old roster) and result.scores.depth == depth
  claim result.is_scored(matrix, rules)

  scores = Scores.new(matrix, rules.late, roster.posts(), roster.required, depth, threads)
  Search { roster, scores }
}

// Opens the available posts of `start`, and then the most useful post until there's one for each
// vehicle. Nothing closes meanwhile, so this totals only the gains, which is far less work.
pub fn Search.fill(
  matrix: Matrix,
  rules: Rules,
  start: [Int],
  vehicles: Int,
  thread_cap: Int,
) -> Search {
  proved require every post in start { matrix.input.is_post(post) }
  proved require every post in rules.required {
    start.has(post) and not rules.unavailable.has(post)
  }

  // A post that's repeated in `start` needs only one vehicle.
  proved require start.size <= vehicles or Set.of(start).size <= vehicles
  proved require vehicles <= matrix.input.available_count(rules.unavailable)
  claim result.is_ready(matrix, rules) and result.posts().size == vehicles
  claim result.posts() == filled(matrix.input, rules, start, vehicles)

  // Even a cap below 1 leaves the caller's own thread.
  threads: Threads = max(thread_cap, 1)
  kept = Set.of(start).difference(Set.of(rules.unavailable))
  prove every post: Int {
    kept.has(post) == (start.has(post) and not rules.unavailable.has(post))
  }

  var roster = Roster.new(matrix.post_count, rules, kept)
  fewest = roster.open.size
  proof same_posts(
    roster.posts(),
    matrix.input.candidates().filter(post => start.has(post) and not rules.unavailable.has(post)),
  )
  prove roster.is_listed(filled(matrix.input, rules, start, fewest))
  if fewest < vehicles {
    var filling = Search.new(matrix, rules, roster, :nearest, threads)
    proof same_posts(filling.posts(), filled(matrix.input, rules, start, fewest))
    for count in fewest..vehicles {
      invariant filling.is_scored(matrix, rules) and filling.posts().size == count
      invariant filling.posts() == filled(matrix.input, rules, start, count)

      filling.grow(matrix)
    }

    roster = filling.roster
  }

  search = Search.new(matrix, rules, roster, :two_nearest, threads)
  proof same_posts(search.posts(), filled(matrix.input, rules, start, vehicles))
  search
}

// Opens the available post that lowers the cost most. If none lowers it, that's the lowest closed
// one.
pub fn Search.grow(edit self, matrix: Matrix) {
  spec rules = old @roster.rules

  proved require @is_scored(matrix, rules),
    @posts().size < matrix.input.available_count(rules.unavailable)
  claim @is_scored(matrix, rules) and @scores.depth == old @scores.depth
  claim @posts() == grown(matrix.input, rules, (old self).posts())
    and @posts().size == (old self).posts().size + 1

  post = @best_opening(matrix)
  proof descent.only_one_is_most_useful(matrix.input, rules, @posts(), post)
  @roster.add(post)
  @scores.update(matrix, Move { close: none, open: post })
}

fn Search.best_opening(self, matrix: Matrix) -> Int {
  spec rules = @roster.rules

  proved require @is_scored(matrix, rules),
    @posts().size < matrix.input.available_count(rules.unavailable)
  claim is_most_useful(matrix.input, rules, @posts(), result)

  var best = 0, most = -1
  for post, seat in matrix.seats {
    invariant most == -1
      or (most >= 0
        and best < post
        and matrix.input.can_open(@posts(), best)
        and not rules.unavailable.has(best)
        and most == matrix.input.gain(rules.late, @posts(), best))
    invariant every other in 0..post {
      rival = matrix.input.gain(rules.late, @posts(), other)
      @posts().has(other)
        or rules.unavailable.has(other)
        or (most >= 0 and (rival < most or (rival == most and best <= other)))
    }

    gain = @scores.tally.gain(seat)
    proof if not @posts().has(post) { gain_is_true(@scores, matrix, post) }
    if gain > most and @roster.can_open(post) { (best, most) = (post, gain) }
  }

  // There are fewer open posts than available ones, so one of those was closed.
  proof if most == -1 {
    pigeonhole(
      matrix.input.candidates().filter(post => not rules.unavailable.has(post)),
      post => post,
      @posts(),
    )
  }

  best
}

// Makes the best swap until none lowers the cost, and returns those that it made.
pub fn Search.settle(edit self, matrix: Matrix) -> List<Step> {
  spec rules = old @roster.rules
  spec start = (old self).posts()

  proved require @is_ready(matrix, rules)
  claim @is_ready(matrix, rules) and @posts().size == start.size
  claim is_descent(matrix.input, rules, start, result, @posts())

  var steps = List<Step>()
  while @best_step(matrix) is some(step) {
    decreases matrix.input.cost(rules.late, @posts())

    // Every swap so far was the best one for the posts at the time.
    invariant @is_ready(matrix, rules)
      and @posts() == posts_after(matrix.input, start, steps)
      and are_best(matrix.input, rules, start, steps)

    @make(matrix, step)
    steps.push(step)
  }

  steps
}

fn Search.make(edit self, matrix: Matrix, step: Step) {
  spec rules = old @roster.rules

  proved require @is_ready(matrix, rules), step.helps(matrix.input, rules, @posts())
  claim @is_ready(matrix, rules) and @posts().size == (old self).posts().size
  claim @posts() == matrix.input.swapped((old self).posts(), step.close, step.open)

  // Every required post is open already, so the new one gets a row.
  prove not rules.required.has(step.open)
  spec before = @scores.posts
  @roster.swap(step.close, step.open)
  prove every post in @roster.open {
    post == step.open or (before.has(post) and post != step.close)
  }

  @scores.update(matrix, Move { close: step.close, open: step.open })
  prove every post in @posts() { @scores.has_row(post) == not rules.required.has(post) }
  prove every post in @posts() { @roster.open.has(post) }
  prove every post in @roster.open { @posts().has(post) }
}

// The swap that saves the most, if any saves something.
fn Search.best_step(self, matrix: Matrix) -> Step? {
  spec rules = @roster.rules

  proved require @is_ready(matrix, rules)
  claim if result is some(step) {
    step.is_best(matrix.input, rules, @posts())
  } else {
    is_settled(matrix.input, rules, @posts())
  }

  var best: Step? = none
  for done, close in @scores.posts {
    invariant if best is some(step) {
      step.helps(matrix.input, rules, @posts()) and @posts()[..done].has(step.close)
    }

    invariant every earlier in @posts()[..done] {
      rules.required.has(earlier) or every open in 0..matrix.post_count {
        saving = matrix.input.saving(rules.late, @posts(), earlier, open)
        rules.unavailable.has(open)
          or if best is some(step) { step.beats(earlier, open, saving) } else { saving <= 0 }
      }
    }

    if best_replacement(matrix, @scores, close, @roster.unavailable, best?.saving else 0)
        is some(offer) {
      best = Step { close, open: offer.post, saving: offer.saving }
    }
  }

  best
}

// The best available post to open in place of one, if that could close, and the swap saves over
// `to_beat`.
fn best_replacement(
  matrix: Matrix,
  scores: Scores,
  close: Int,
  unavailable: Set<Int>,
  to_beat: Int,
) -> Offer? {
  proved require scores.is_exact(matrix), scores.posts.has(close), to_beat >= 0
  claim if result is some(offer) {
    scores.has_row(close)
      and matrix.input.can_open(scores.posts, offer.post)
      and not unavailable.has(offer.post)
      and offer.saving > to_beat
      and offer.saving == matrix.input.saving(scores.late, scores.posts, close, offer.post)
  }

  claim if scores.has_row(close) {
    every open in 0..matrix.post_count {
      unavailable.has(open)
        or beats(result, to_beat, open, matrix.input.saving(scores.late, scores.posts, close, open))
    }
  }

  row = try scores.rows[close]
  prove every seat: Size {
    (post, saving) = (matrix.posts.get(seat) else -1, scores.tally.saving(row, seat))
    saving == matrix.input.saving(scores.late, scores.posts, close, post)
      and (matrix.input.can_open(scores.posts, post) or saving <= 0)
  } by {
    saving_is_true(scores, matrix, close, row, seat)
  }

  scores.tally.best_replacement(row, matrix.posts, unavailable, to_beat)
}

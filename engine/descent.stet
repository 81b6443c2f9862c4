// Which posts a search has to choose, in terms of the cost. This leaves it no freedom, and says
// nothing of threads. None of it runs.

part proofs/descent

import ./model { Input }
import ./rules { Rules }

// A swap that the search accepted, and how much it lowered the cost.
pub data Step { close: Int, open: Int, saving: Int }

// No single swap of a post that isn't required, for one that's available, lowers the cost.
pub spec fn is_settled(input: Input, rules: Rules, posts: [Int]) -> Bool {
  every close in posts {
    rules.required.has(close) or every open in 0..input.times.size {
      rules.unavailable.has(open) or input.saving(rules.late, posts, close, open) <= 0
    }
  }
}

// The swap is allowed, and lowers the cost by just what it says.
pub spec fn Step.helps(self, input: Input, rules: Rules, posts: [Int]) -> Bool {
  posts.has(@close)
    and not rules.required.has(@close)
    and input.can_open(posts, @open)
    and not rules.unavailable.has(@open)
    and @saving > 0
    and @saving == input.saving(rules.late, posts, @close, @open)
}

// It saves more than the other swap would, or as much with posts that are no higher.
pub spec fn Step.beats(self, close: Int, open: Int, saving: Int) -> Bool {
  saving < @saving
    or (saving == @saving and (@close < close or (@close == close and @open <= open)))
}

pub spec fn Step.is_best(self, input: Input, rules: Rules, posts: [Int]) -> Bool {
  opaque

  @helps(input, rules, posts) and every close in posts {
    rules.required.has(close) or every open in 0..input.times.size {
      rules.unavailable.has(open)
        or @beats(close, open, input.saving(rules.late, posts, close, open))
    }
  }
}

pub spec fn posts_after(input: Input, start: [Int], steps: [Step]) -> List<Int> {
  last = steps.last() else return start
  input.swapped(posts_after(input, start, steps[..steps.size - 1]), last.close, last.open)
}

pub spec fn are_best(input: Input, rules: Rules, start: [Int], steps: [Step]) -> Bool {
  last = steps.last() else return true
  earlier = steps[..steps.size - 1]
  are_best(input, rules, start, earlier)
    and last.is_best(input, rules, posts_after(input, start, earlier))
}

// The steps lead from the start to the end, each is the best swap there is, and then none helps.
pub spec fn is_descent(
  input: Input,
  rules: Rules,
  start: [Int],
  steps: [Step],
  end: [Int],
) -> Bool {
  opaque

  end == posts_after(input, start, steps)
    and are_best(input, rules, start, steps)
    and is_settled(input, rules, end)
}

// Of the available posts, opening this one lowers the cost most, and it's the lowest that does.
pub spec fn is_most_useful(input: Input, rules: Rules, posts: [Int], post: Int) -> Bool {
  input.can_open(posts, post)
    and not rules.unavailable.has(post)
    and every other in 0..input.times.size {
      (gain, rival) = (input.gain(rules.late, posts, post), input.gain(rules.late, posts, other))
      posts.has(other)
        or rules.unavailable.has(other)
        or rival < gain
        or (rival == gain and post <= other)
    }
}

// The posts with the most useful one added.
pub spec fn grown(input: Input, rules: Rules, posts: [Int]) -> List<Int> {
  opaque

  best = input.candidates().first_where(post => is_most_useful(input, rules, posts, post))
    else return posts
  input.added(posts, best)
}

// Those of some posts that are available, grown until there's one for each vehicle.
pub spec fn filled(input: Input, rules: Rules, start: [Int], vehicles: Int) -> List<Int> {
  decreases vehicles

  fewest = input.candidates().filter(post => start.has(post) and not rules.unavailable.has(post))
  if vehicles <= fewest.size {
    fewest
  } else {
    grown(input, rules, filled(input, rules, start, vehicles - 1))
  }
}

// Which posts are open. Every change to that goes through this module, so however the search
// misjudges a swap, it can't close a required post, open an unavailable one or change the number of
// posts.

import ./model { is_rising }
import ./rules { Rules }

pub type Roster {
  pub readonly post_count: Size,
  pub readonly required: Set<Int>,
  pub readonly unavailable: Set<Int>,
  pub readonly open: Set<Int>,

  // These have the required and unavailable posts as the caller listed them.
  pub readonly rules: ProofOnly<Rules>,
}
  claim every post: Int { @required.has(post) == @rules.required.has(post) }
  claim every post: Int { @unavailable.has(post) == @rules.unavailable.has(post) }
  claim every post in @open { 0 <= post < @post_count and not @unavailable.has(post) }
  claim every post in @required { @open.has(post) }

pub spec fn Roster.is_for(self, post_count: Int, rules: Rules) -> Bool {
  @post_count == post_count and @rules == rules
}

// These are just the open posts, in rising order.
pub spec fn Roster.is_listed(self, posts: [Int]) -> Bool {
  posts.size == @open.size
    and is_rising(posts)
    and (every post in posts { @open.has(post) })
    and (every post in @open { posts.has(post) })
}

pub fn Roster.new(post_count: Size, rules: Rules, take open: Set<Int>) -> Roster {
  proved require every post in open { 0 <= post < post_count and not rules.unavailable.has(post) }
  proved require every post in rules.required { open.has(post) }
  claim result.post_count == post_count and identical(result.open, old open)
  claim result.required == Set.of(rules.required) and result.rules == rules

  Roster {
    post_count,
    required: Set.of(rules.required),
    unavailable: Set.of(rules.unavailable),
    open,
    rules: proof_only(rules),
  }
}

pub fn Roster.can_open(self, post: Int) -> Bool {
  0 <= post < @post_count and not @open.has(post) and not @unavailable.has(post)
}

pub fn Roster.can_close(self, post: Int) -> Bool { @open.has(post) and not @required.has(post) }

pub fn Roster.add(edit self, post: Int) {
  proved require @can_open(post)
  claim @open.size == old @open.size + 1
  claim every other: Int {
    @open.has(other) == ((old @open).has(other) or other == post)
  }

  claim identical(self, Roster { ..old self, open: @open })

  _ = @open.add(post)
}

pub fn Roster.swap(edit self, close: Int, open: Int) {
  proved require @can_close(close), @can_open(open)
  claim @open.size == old @open.size
  claim every post: Int {
    @open.has(post) == (post == open or ((old @open).has(post) and post != close))
  }

  claim identical(self, Roster { ..old self, open: @open })

  _ = @open.swap_remove(close)
  _ = @open.add(open)
}

// The open posts, in rising order.
pub fn Roster.posts(self) -> List<Int> {
  claim @is_listed(result)

  @open.keys().sorted()
}

// Which posts are open. Every change to that goes through this module, so however the search
// misjudges a swap, it can't close a required post or change the number of posts.

import ./model { is_rising }

pub type Roster {
  pub readonly post_count: Size,
  pub readonly required: Set<Int>,
  pub readonly open: Set<Int>,
}
  claim every post in @open { 0 <= post < @post_count }
  claim every post in @required { @open.has(post) }

// An exchange of one open post for a closed one.
pub data Swap { close: Int, open: Int }

pub fn Roster.new(post_count: Size, required: [Int], take open: Set<Int>) -> Roster {
  proved require every post in open { 0 <= post < post_count }
  proved require every post in required { open.has(post) }
  claim result.post_count == post_count and identical(result.open, old open)
  claim result.required == Set.of(required)

  Roster { post_count, required: Set.of(required), open }
}

pub fn Roster.can_open(self, post: Int) -> Bool { 0 <= post < @post_count and not @open.has(post) }

pub fn Roster.can_close(self, post: Int) -> Bool { @open.has(post) and not @required.has(post) }

pub fn Roster.add(edit self, post: Int) {
  require @can_open(post)
  claim @open.size == old @open.size + 1 and @open.has(post)
  claim identical(self, Roster { ..old self, open: @open })

  _ = @open.add(post)
}

pub fn Roster.swap(edit self, swap: Swap) {
  require @can_close(swap.close), @can_open(swap.open)
  claim @open.size == old @open.size and @open.has(swap.open) and not @open.has(swap.close)
  claim identical(self, Roster { ..old self, open: @open })

  _ = @open.swap_remove(swap.close)
  _ = @open.add(swap.open)
}

// The open posts, in rising order.
pub fn Roster.posts(self) -> List<Int> {
  claim result.size == @open.size
  claim every post: Int { result.has(post) == @open.has(post) }
  claim is_rising(result)

  @open.keys().sorted()
}

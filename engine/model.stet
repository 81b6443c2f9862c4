// What the package's answers mean, in terms of just what the caller gave. The claims are written in
// these words. None of it runs, and it uses none of the code that it judges.

import ./lateness { Lateness }

// What was given to `Region.new`.
pub spec data Input { times: List<List<u16>>, calls: List<u32> }

// The time where there's no route.
const unreached: u16 = 65_535

pub spec fn Input.time(self, post: Int, area: Int) -> u16 {
  (@times.get(post) else []).get(area) else unreached
}

pub spec fn is_rising(numbers: [Int]) -> Bool {
  every later in 0..numbers.size {
    every at in 0..later { numbers[at] < numbers[later] }
  }
}

// Only `moved` posts are in one list and not the other.
pub spec fn differ_by(before: [Int], after: [Int], moved: [Int]) -> Bool {
  (every post in before { after.has(post) or moved.has(post) })
    and (every post in after { before.has(post) or moved.has(post) })
}

// An area's time from the nearest of some posts.
pub spec fn Input.time_from(self, posts: [Int], area: Int) -> u16 {
  opaque

  claim every post in posts { result <= @time(post, area) }
  claim result == unreached or any post in posts { result == @time(post, area) }

  last = posts.last() else return unreached
  min(@time_from(posts[..posts.size - 1], area), @time(last, area))
}

pub spec fn Input.areas(self) -> List<Int> { range_list(0, @calls.size) }

// Adds up each area's calls times its `amount`.
pub spec fn Input.weighted(self, amount: fn(Int) -> Int) -> Int {
  @areas().sum(area => Int(@calls.get(area) else 0) * amount(area))
}

pub spec fn Input.travel_cost(self, posts: [Int]) -> Int {
  opaque

  claim result >= 0

  @weighted(area => @time_from(posts, area))
}

// A call with this travel time is late.
pub spec fn is_late(time: Int, reach: u16) -> Bool { time > reach or time == unreached }

pub spec fn Input.late_calls(self, posts: [Int], reach: u16) -> Int {
  opaque

  claim result >= 0

  @weighted(area => Int(is_late(@time_from(posts, area), reach)))
}

// The target is the share of calls to have in reach, in hundredths of a percent.
pub spec fn Input.meets(self, posts: [Int], reach: u16, target: Int) -> Bool {
  (@calls.sum() - @late_calls(posts, reach)) * 10_000 >= target * @calls.sum()
}

// The travel cost, plus the penalty for each late call. This is what the search lowers.
pub spec fn Input.cost(self, late: Lateness, posts: [Int]) -> Int {
  opaque

  claim result >= 0

  @travel_cost(posts) + Int(late.penalty) * @late_calls(posts, late.reach)
}

// The area is in the post's district: it has a route, and is the lowest of the nearest posts.
pub spec fn Input.serves(self, posts: [Int], post: Int, area: Int) -> Bool {
  opaque

  time = @time(post, area)
  posts.has(post) and time != unreached and every other in posts {
    time < @time(other, area) or (time == @time(other, area) and post <= other)
  }
}

pub spec fn Input.is_post(self, post: Int) -> Bool { 0 <= post < @times.size }

// How many posts are left without these.
pub spec fn Input.available_count(self, unavailable: [Int]) -> Int {
  @candidates().count(post => not unavailable.has(post))
}

pub spec fn Input.candidates(self) -> List<Int> {
  claim every post in 0..@times.size { result.has(post) } by { prove result[post] == post }

  range_list(0, @times.size)
}

// The posts after one closes and another opens, in rising order.
pub spec fn Input.swapped(self, posts: [Int], close: Int, open: Int) -> List<Int> {
  opaque

  claim is_rising(result)
  claim every post in result {
    @is_post(post) and (post == open or (posts.has(post) and post != close))
  }

  claim every post in posts { post == close or not @is_post(post) or result.has(post) }
  claim not @is_post(open) or result.has(open)

  @candidates().filter(post => post == open or (posts.has(post) and post != close))
}

pub spec fn Input.added(self, posts: [Int], open: Int) -> List<Int> { @swapped(posts, open, open) }

// How much a swap lowers the cost.
pub spec fn Input.saving(self, late: Lateness, posts: [Int], close: Int, open: Int) -> Int {
  @cost(late, posts) - @cost(late, @swapped(posts, close, open))
}

// How much opening one more post lowers the cost.
pub spec fn Input.gain(self, late: Lateness, posts: [Int], open: Int) -> Int {
  @cost(late, posts) - @cost(late, @added(posts, open))
}

pub spec fn Input.can_open(self, posts: [Int], post: Int) -> Bool {
  @is_post(post) and not posts.has(post)
}

pub proof fn more_posts_cost_no_more(input: Input, late: Lateness, fewer: [Int], more: [Int]) {
  require every post in fewer { more.has(post) }
  claim input.cost(late, more) <= input.cost(late, fewer)

  prove input.travel_cost(more) <= input.travel_cost(fewer)
  prove input.late_calls(more, late.reach) <= input.late_calls(fewer, late.reach)
}

// `distinct` has each unavailable post once.
pub proof fn each_post_is_left_out_once(input: Input, unavailable: [Int], distinct: [Int]) {
  require distinct.all_distinct(post => post),
    every post in distinct { unavailable.has(post) },
    every post in unavailable { input.is_post(post) and distinct.has(post) }
  claim input.available_count(unavailable) == input.times.size - distinct.size

  left_out = input.candidates().filter(post => unavailable.has(post))
  pigeonhole(distinct, post => post, left_out)
  pigeonhole(left_out, post => post, distinct)
}

pub proof fn same_posts(a: [Int], b: [Int]) {
  require is_rising(a),
    is_rising(b),
    every post in a { b.has(post) },
    every post in b { a.has(post) }
  claim a == b
}

// What the package's answers mean, in terms of just what the caller gave. The claims are written in
// these words. None of it runs, and it uses none of the code that it judges.

// What was given to `Region.new`.
pub spec data Input { times: List<List<u16>>, calls: List<u32> }

// The time where there's no route.
const unreached: u16 = 65_535

pub spec fn Input.time(self, post: Int, area: Int) -> u16 {
  (@times.get(post) else []).get(area) else unreached
}

pub spec fn is_rising(numbers: [Int]) -> Bool {
  every later in 0..numbers.size {
    every at in 0..later { numbers[at] < numbers[later] }
  }
}

// An area's time from the nearest of some posts.
pub spec fn Input.time_from(self, posts: [Int], area: Int) -> u16 {
  opaque

  claim every post in posts { result <= @time(post, area) }
  claim result == unreached or any post in posts { result == @time(post, area) }

  last = posts.last() else return unreached
  min(@time_from(posts[..posts.size - 1], area), @time(last, area))
}

pub spec fn Input.areas(self) -> List<Int> { range_list(0, @calls.size) }

// Adds up each area's calls times its `amount`.
pub spec fn Input.weighted(self, amount: fn(Int) -> Int) -> Int {
  @areas().sum(area => Int(@calls.get(area) else 0) * amount(area))
}

pub spec fn Input.cost(self, posts: [Int]) -> Int {
  claim result >= 0

  @weighted(area => @time_from(posts, area))
}

// The area is in the post's district: it has a route, and is the lowest of the nearest posts.
pub spec fn Input.serves(self, posts: [Int], post: Int, area: Int) -> Bool {
  opaque

  time = @time(post, area)
  posts.has(post) and time != unreached and every other in posts {
    time < @time(other, area) or (time == @time(other, area) and post <= other)
  }
}

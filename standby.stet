// Chooses the posts where free ambulances should wait, so that calls are reached soonest on
// average.
//
// Posts and areas are numbered from 0, by their positions in what's given to `Region.new`.

pub module

import parallel
import ./engine/cover { Cover }
import ./engine/matrix { Matrix }
import ./engine/roster { Roster }
import ./engine/search as swap_search { Search }
import ./engine/service

pub type Service = service.Service
pub type District = service.District
pub type Step = swap_search.Step

// The time to give where a post can't reach an area. The cost counts it as a trip of 65,535.
pub const no_route: u16 = matrix.no_route

// The most calls that a region can have in all, about 1.4e14. With more, a cost could overflow.
pub const max_total_calls: Int = Int.max_value() / Int(no_route)

pub type Problem =
  | wrong_row_size(post: Int, size: Int, areas: Int)
  | too_many_calls
  | unknown_post(Int)
  | repeated_post(Int)
  | required_post_missing(Int)

Problem is Shown {
  fn text(self) -> Text {
    match self {
      :wrong_row_size(post, size, areas) => "post {post} has {size} times for {areas} areas"
      :too_many_calls => "the calls add up to more than {max_total_calls}"
      :unknown_post(post) => "there's no post {post}"
      :repeated_post(post) => "post {post} is listed twice"
      :required_post_missing(post) => "post {post} is required, but isn't among the starting posts"
    }
  }
}

pub data Options {
  // An area is in reach if its travel time is at most this. It doesn't affect the choice of posts.
  reach: u16,

  // Posts that have to be open.
  required: List<Int> = [],

  // The search splits the areas into this many shares at most, which the machine's cores work
  // through. It changes only the speed.
  threads: Int where it >= 1 = 16,
}

pub data Plan {
  // Where the vehicles should wait, in rising order.
  posts: List<Int>,
  service: Service,

  // The swaps that led to these posts, in the order they were made.
  steps: List<Step>,
}

// Travel times and expected calls, prepared once for any number of searches.
pub type Region { matrix: Matrix }

// `times[post][area]` is a travel time, in seconds or any other one unit, and `calls[area]` is how
// many calls are expected there. The region keeps its own copy of both.
pub fn Region.new(times: [List<u16>], calls: [u32]) -> Region fails Problem {
  if times.find_where(row => row.size != calls.size) is some(post) {
    fail :wrong_row_size(post, times[post].size, calls.size)
  }

  var total = 0
  for count in calls {
    total += count
    if total > max_total_calls { fail :too_many_calls }
  }

  Region { matrix: Matrix.new(times, calls, List.filled_by(calls.size, area => area)) }
}

pub fn Region.post_count(self) -> Size { @matrix.post_count }

// Says how well these posts serve the region. An area is in reach if its time is at most `reach`.
pub fn Region.assess(self, posts: [Int], reach: u16) -> Service fails Problem {
  sorted = @distinct(posts).keys().sorted()
  covers = parallel.filled_by(@matrix.tile_count(), tile => Cover.new(@matrix, tile, sorted))
  service.describe(@matrix, covers, sorted, reach)
}

// Swaps posts, starting from these, until no single swap lowers the cost.
pub fn Region.improve(self, start: [Int], options: Options) -> Plan fails Problem {
  claim if succeeds { @is_staffed(result.posts, start.size, options.required) }

  open = @distinct(start)
  @check_known(options.required)
  if options.required.first_where(post => not open.has(post)) is some(post) {
    fail :required_post_missing(post)
  }

  roster = Roster.new(@post_count(), options.required, open)
  var search = Search.new(@matrix, roster, options.threads)
  @finish(edit search, options.reach)
}

// There's one real post for each vehicle, none is repeated, and the required ones are among them.
pub spec fn Region.is_staffed(self, posts: [Int], vehicles: Int, required: [Int]) -> Bool {
  posts.size == vehicles
    and (every post in posts { 0 <= post < @matrix.post_count })
    and (every at in 1..posts.size { posts[at - 1] < posts[at] })
    and (every post in required { posts.has(post) })
}

fn Region.finish(self, edit search: Search, reach: u16) -> Plan {
  steps = search.settle(@matrix)
  posts = search.roster.posts()
  Plan { posts, service: service.describe(@matrix, search.scores.covers, posts, reach), steps }
}

fn Region.check_known(self, posts: [Int]) fails Problem {
  for post in posts {
    if not 0 <= post < @post_count() { fail :unknown_post(post) }
  }
}

fn Region.distinct(self, posts: [Int]) -> Set<Int> fails Problem {
  claim if succeeds { result.size == posts.size }

  @check_known(posts)
  var seen = Set<Int>()
  for post in posts {
    if not seen.add(post) { fail :repeated_post(post) }
  }

  seen
}

// What a call can be refused for, and the checks that find it. NOTES.md has their order.

part of standby

pub type Problem =
  | wrong_row_size(post: Int, size: Int, areas: Int)
  | too_many_calls
  | unknown_post(Int)
  | repeated_post(Int)
  | required_post_missing(Int)
  | too_few_vehicles(vehicles: Int, required: Int)
  | too_many_vehicles(vehicles: Int, posts: Int)
  | penalty_too_large(penalty: Int, largest: Int)
  | target_out_of_range(Int)
  | required_post_unavailable(Int)

Problem is Shown {
  fn text(self) -> Text {
    match self {
      :wrong_row_size(post, size, areas) =>
        "post {post} has {size.with_noun("time")} for {areas.with_noun("area")}"
      :too_many_calls => "the calls add up to more than {max_total_calls}"
      :unknown_post(post) => "there's no post {post}"
      :repeated_post(post) => "post {post} is listed twice"
      :required_post_missing(post) => "post {post} is required, but isn't among the starting posts"
      :too_few_vehicles(vehicles, required) =>
        "{vehicles.with_noun("vehicle")} can't fill {required.with_noun("required post")}"
      :too_many_vehicles(vehicles, posts) => {
        verb = if vehicles == 1 { "doesn't" } else { "don't" }
        "{vehicles.with_noun("vehicle")} {verb} fit in {posts.with_noun("available post")}"
      }
      :penalty_too_large(penalty, largest) =>
        "penalty {penalty.with_commas()} is over this region's largest, {largest.with_commas()}"
      :target_out_of_range(target) =>
        "target {target.with_commas()} isn't from 0 to {every_call.with_commas()}"
      :required_post_unavailable(post) => "post {post} is required, but is unavailable"
    }
  }
}

// What a call was given. It has either `posts`, or `counts` of vehicles.
pub spec data Request {
  posts: List<Int> = [],
  required: List<Int> = [],
  unavailable: List<Int> = [],
  counts: List<Int> = [],
  penalty: u32 = 0,
  target: Int = 0,
}

// A request for these counts of vehicles, with these options.
pub spec fn Options.request(self, counts: [Int]) -> Request {
  Request { required: @required, unavailable: @unavailable, counts, penalty: @penalty }
}

// The input or the request really has this problem, with just these numbers.
pub spec fn Problem.is_true(self, input: Input, asked: Request) -> Bool {
  match self {
    :wrong_row_size(post, size, areas) =>
      input.times.get(post)?.size == size and areas == input.calls.size and size != areas
    :too_many_calls => input.calls.sum() > max_total_calls
    :unknown_post(post) => not input.is_post(post)
      and (asked.posts.has(post) or asked.required.has(post) or asked.unavailable.has(post))
    :repeated_post(post) => asked.posts.count(other => other == post) > 1
    :required_post_missing(post) =>
      asked.required.has(post) and not asked.posts.has(post) and asked.counts.is_empty()
    :too_few_vehicles(vehicles, required) =>
      asked.counts.has(vehicles) and required == Set.of(asked.required).size and vehicles < required
    :too_many_vehicles(vehicles, posts) => vehicles > posts
      and posts == input.available_count(asked.unavailable)
      and (asked.counts.has(vehicles) or (asked.counts.is_empty() and vehicles == asked.posts.size))
    :penalty_too_large(penalty, largest) => penalty == asked.penalty
      and penalty > largest
      and allows(input, largest)
      and not allows(input, largest + 1)
    :target_out_of_range(target) => target == asked.target and not 0 <= target <= 10_000
    :required_post_unavailable(post) => asked.required.has(post) and asked.unavailable.has(post)
  }
}

// With this penalty, even the cost of having no routes at all fits in an Int.
pub spec fn allows(input: Input, penalty: Int) -> Bool {
  input.calls.sum() * (65_535 + penalty) <= 9_223_372_036_854_775_807
}

fn Region.check_staffing(self, vehicles: Int, options: Options) fails Problem {
  claim succeeds == @can_staff(vehicles, options)
  claim if fails Problem(problem) {
    problem is not :penalty_too_large(_, _)
      and problem.is_true(@input(), options.request([vehicles]))
  }

  @check_consistent(options)
  fewest = Set.of(options.required).size
  if vehicles < fewest { fail :too_few_vehicles(vehicles, fewest) }
  @check_room(vehicles, options.unavailable)
}

fn Region.check_start(self, start: [Int], options: Options) fails Problem {
  claim succeeds == @can_start_from(start, options)
  claim if fails Problem(problem) {
    problem is not :penalty_too_large(_, _)
      and problem.is_true(@input(), Request { ..options.request([]), posts: start })
  }

  @check_distinct(start)
  @check_consistent(options)
  open = Set.of(start)
  if options.required.first_where(post => not open.has(post)) is some(post) {
    fail :required_post_missing(post)
  }

  @check_room(start.size, options.unavailable)
}

fn Region.check_consistent(self, options: Options) fails Problem {
  claim succeeds == @are_consistent(options)
  claim if fails Problem(problem) {
    problem is :unknown_post(_) | :required_post_unavailable(_)
      and problem.is_true(@input(), options.request([]))
  }

  @check_known(options.required)
  @check_known(options.unavailable)
  unavailable = Set.of(options.unavailable)
  if options.required.first_where(post => unavailable.has(post)) is some(post) {
    fail :required_post_unavailable(post)
  }
}

fn Region.check_room(self, vehicles: Int, unavailable: [Int]) fails Problem {
  spec room = @input().available_count(unavailable)

  proved require every post in unavailable { @input().is_post(post) }
  claim succeeds == (vehicles <= room)
  claim succeeds or (fails :too_many_vehicles(asked, posts) and asked == vehicles and posts == room)

  left_out = Set.of(unavailable)
  proof model.each_post_is_left_out_once(@input(), unavailable, left_out.keys())
  available = @post_count() - left_out.size
  if vehicles > available { fail :too_many_vehicles(vehicles, available) }
}

fn Region.check_distinct(self, posts: [Int]) fails Problem {
  claim succeeds == @are_distinct(posts)
  claim if fails Problem(problem) { problem.is_true(@input(), Request { posts }) }

  @check_known(posts)
  var seen = Set<Int>()
  for at, post in posts {
    invariant every known: Int { seen.has(known) == posts[..at].has(known) }

    if not seen.add(post) { fail :repeated_post(post) }
  }
}

fn Region.check_known(self, posts: [Int]) fails Problem {
  claim succeeds == every post in posts { @input().is_post(post) }
  claim succeeds or (fails :unknown_post(post) and posts.has(post) and not @input().is_post(post))

  for post in posts {
    if not 0 <= post < @post_count() { fail :unknown_post(post) }
  }
}

fn Region.check_penalty(self, penalty: u32) fails Problem {
  claim succeeds == allows(@input(), penalty)
  claim if fails Problem(problem) {
    problem is :penalty_too_large(_, _) and problem.is_true(@input(), Request { penalty })
  }

  if @matrix.total_calls == 0 { return }

  largest = Int.max_value() / @matrix.total_calls - Int(no_route)
  if penalty > largest { fail :penalty_too_large(penalty, largest) }
}

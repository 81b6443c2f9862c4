// What follows from the rules: the cost only falls, and there's just one way to keep them.

part of descent

pub proof fn only_one_is_most_useful(
  input: Input,
  late: Lateness,
  limits: Limits,
  posts: [Int],
  post: Int,
) {
  require is_most_useful(input, late, limits, posts, post)
  claim grown(input, late, limits, posts) == input.added(posts, post)

  prove input.candidates().has(post)
}

pub proof fn each_step_is_best(
  input: Input,
  late: Lateness,
  start: [Int],
  limits: Limits,
  steps: [Step],
  at: Int,
) {
  require are_best(input, late, start, limits, steps), 0 <= at < steps.size
  decreases steps.size
  claim steps[at].is_best(input, late, posts_after(input, start, steps[..at]), limits)

  if at < steps.size - 1 {
    each_step_is_best(input, late, start, limits, steps[..steps.size - 1], at)
  }
}

pub proof fn savings_add_up(
  input: Input,
  late: Lateness,
  start: [Int],
  limits: Limits,
  steps: [Step],
) {
  require are_best(input, late, start, limits, steps)
  claim input.cost(late, posts_after(input, start, steps))
    == input.cost(late, start) - steps.sum(step => step.saving)
  claim input.cost(late, posts_after(input, start, steps)) <= input.cost(late, start)

  if not steps.is_empty() {
    savings_add_up(input, late, start, limits, steps[..steps.size - 1])
  }
}

pub proof fn growing_costs_no_more(input: Input, late: Lateness, limits: Limits, posts: [Int]) {
  require every post in posts { input.is_post(post) }
  claim input.cost(late, grown(input, late, limits, posts)) <= input.cost(late, posts)

  model.more_posts_cost_no_more(input, late, posts, grown(input, late, limits, posts))
}

proof fn best_steps_agree(
  input: Input,
  late: Lateness,
  start: [Int],
  limits: Limits,
  a: [Step],
  b: [Step],
  count: Int,
) {
  require are_best(input, late, start, limits, a), are_best(input, late, start, limits, b)
  require 0 <= count <= min(a.size, b.size)
  decreases count
  claim a[..count] == b[..count]

  if count > 0 {
    best_steps_agree(input, late, start, limits, a, b, count - 1)
    each_step_is_best(input, late, start, limits, a, count - 1)
    each_step_is_best(input, late, start, limits, b, count - 1)
  }
}

pub proof fn descent_is_unique(
  input: Input,
  late: Lateness,
  start: [Int],
  limits: Limits,
  a: [Step],
  a_end: [Int],
  b: [Step],
  b_end: [Int],
) {
  require is_descent(input, late, start, limits, a, a_end),
    is_descent(input, late, start, limits, b, b_end)
  claim a == b and a_end == b_end

  best_steps_agree(input, late, start, limits, a, b, min(a.size, b.size))
  if a.size < b.size { each_step_is_best(input, late, start, limits, b, a.size) }

  if b.size < a.size { each_step_is_best(input, late, start, limits, a, b.size) }
}

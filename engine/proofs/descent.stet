// What follows from the rules: the cost only falls, and there's just one way to keep them.

part of descent

pub proof fn only_one_is_most_useful(input: Input, posts: [Int], post: Int) {
  require is_most_useful(input, posts, post)
  claim grown(input, posts) == input.added(posts, post)

  prove input.candidates().has(post)
}

pub proof fn each_step_is_best(
  input: Input,
  start: [Int],
  required: [Int],
  steps: [Step],
  at: Int,
) {
  require are_best(input, start, required, steps), 0 <= at < steps.size
  decreases steps.size
  claim steps[at].is_best(input, posts_after(input, start, steps[..at]), required)

  if at < steps.size - 1 {
    each_step_is_best(input, start, required, steps[..steps.size - 1], at)
  }
}

pub proof fn savings_add_up(input: Input, start: [Int], required: [Int], steps: [Step]) {
  require are_best(input, start, required, steps)
  claim input.cost(posts_after(input, start, steps))
    == input.cost(start) - steps.sum(step => step.saving)
  claim input.cost(posts_after(input, start, steps)) <= input.cost(start)

  if not steps.is_empty() {
    savings_add_up(input, start, required, steps[..steps.size - 1])
  }
}

pub proof fn growing_costs_no_more(input: Input, posts: [Int]) {
  require every post in posts { input.is_post(post) }
  claim input.cost(grown(input, posts)) <= input.cost(posts)
}

proof fn best_steps_agree(
  input: Input,
  start: [Int],
  required: [Int],
  a: [Step],
  b: [Step],
  count: Int,
) {
  require are_best(input, start, required, a), are_best(input, start, required, b)
  require 0 <= count <= min(a.size, b.size)
  decreases count
  claim a[..count] == b[..count]

  if count > 0 {
    best_steps_agree(input, start, required, a, b, count - 1)
    each_step_is_best(input, start, required, a, count - 1)
    each_step_is_best(input, start, required, b, count - 1)
  }
}

pub proof fn descent_is_unique(
  input: Input,
  start: [Int],
  required: [Int],
  a: [Step],
  a_end: [Int],
  b: [Step],
  b_end: [Int],
) {
  require is_descent(input, start, required, a, a_end), is_descent(input, start, required, b, b_end)
  claim a == b and a_end == b_end

  best_steps_agree(input, start, required, a, b, min(a.size, b.size))
  if a.size < b.size { each_step_is_best(input, start, required, b, a.size) }

  if b.size < a.size { each_step_is_best(input, start, required, a, b.size) }
}

// What follows from the rules: the cost only falls, and there's just one way to keep them.

part of descent

pub proof fn only_one_is_most_useful(input: Input, rules: Rules, posts: [Int], post: Int) {
  require is_most_useful(input, rules, posts, post)
  claim grown(input, rules, posts) == input.added(posts, post)

  prove input.candidates().has(post)
}

pub proof fn each_step_is_best(input: Input, rules: Rules, start: [Int], steps: [Step], at: Int) {
  require are_best(input, rules, start, steps), 0 <= at < steps.size
  decreases steps.size
  claim steps[at].is_best(input, rules, posts_after(input, start, steps[..at]))

  if at < steps.size - 1 {
    each_step_is_best(input, rules, start, steps[..steps.size - 1], at)
  }
}

pub proof fn savings_add_up(input: Input, rules: Rules, start: [Int], steps: [Step]) {
  require are_best(input, rules, start, steps)
  claim input.cost(rules.late, posts_after(input, start, steps))
    == input.cost(rules.late, start) - steps.sum(step => step.saving)
  claim input.cost(rules.late, posts_after(input, start, steps)) <= input.cost(rules.late, start)

  if not steps.is_empty() { savings_add_up(input, rules, start, steps[..steps.size - 1]) }
}

pub proof fn growing_costs_no_more(input: Input, rules: Rules, posts: [Int]) {
  require every post in posts { input.is_post(post) }
  claim input.cost(rules.late, grown(input, rules, posts)) <= input.cost(rules.late, posts)

  model.more_posts_cost_no_more(input, rules.late, posts, grown(input, rules, posts))
}

proof fn best_steps_agree(
  input: Input,
  rules: Rules,
  start: [Int],
  a: [Step],
  b: [Step],
  count: Int,
) {
  require are_best(input, rules, start, a), are_best(input, rules, start, b)
  require 0 <= count <= min(a.size, b.size)
  decreases count
  claim a[..count] == b[..count]

  if count > 0 {
    best_steps_agree(input, rules, start, a, b, count - 1)
    each_step_is_best(input, rules, start, a, count - 1)
    each_step_is_best(input, rules, start, b, count - 1)
  }
}

pub proof fn descent_is_unique(
  input: Input,
  rules: Rules,
  start: [Int],
  a: [Step],
  a_end: [Int],
  b: [Step],
  b_end: [Int],
) {
  require is_descent(input, rules, start, a, a_end), is_descent(input, rules, start, b, b_end)
  claim a == b and a_end == b_end

  best_steps_agree(input, rules, start, a, b, min(a.size, b.size))
  if a.size < b.size { each_step_is_best(input, rules, start, b, a.size) }

  if b.size < a.size { each_step_is_best(input, rules, start, a, b.size) }
}

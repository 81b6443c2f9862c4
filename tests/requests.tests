// Any request as a value, so that a test can try each kind, and compare answers and refusals alike.

import standby { Options, Plan, Problem, Region }

pub type Request =
  | plan(vehicles: Int)
  | table(fewest: Int, most: Int)
  | fleet(fewest: Int, most: Int, target: Int)
  | improve(start: List<Int>)

pub type Outcome = plans(List<Plan>) | fleet(Plan?) | refusal(Problem)

pub fn Request.outcome(self, region: Region, options: Options) -> Outcome {
  {
    match self {
      :plan(vehicles) => Outcome.plans([region.plan(vehicles, options)])
      :table(fewest, most) => :plans(region.plan_each(fewest, most, options))
      :fleet(fewest, most, target) => :fleet(region.smallest_fleet(fewest, most, options, target))
      :improve(start) => :plans([region.improve(start, options)])
    }
  } catch problem {
    :refusal(problem)
  }
}

// The words of the refusal, if it's one.
pub fn Outcome.words(self) -> Text? {
  if self is :refusal(problem) { "{problem}" } else { none }
}

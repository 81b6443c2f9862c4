# standby

This Stet package chooses where free ambulances should wait. You give it the travel time from each
candidate post to each area, and the calls that each area expects. For any number of vehicles, it adds
the most useful posts, and then swaps posts until no single swap lowers the cost.

The *travel cost* is the sum, over all areas, of calls times the travel time from the nearest open
post. A call is *late* if that time is over the *reach* that you set, or if there's no route. The
*cost* is the travel cost plus your *penalty* for each late call.

## Making a table of plans
Add the package to your project with `stet add PATH/TO/THIS/FOLDER ems/standby`. Save this program as
src/main.stet, and run it with `stet run src/main.stet`.

```stet
import ems/standby { Options, Region }

fn main() {
  // A row of seconds for each post, with a column for each area. Both count from 0.
  times: List<List<u16>> = [
    [60, 300, 700, 900],
    [320, 90, 400, 650],
    [720, 380, 80, 500],
    [standby.no_route, 640, 490, 120],
  ]

  region = Region.new(times, [30, 10, 25, 5])
  options = Options { reach: 480, required: [1] }
  for plan in region.plan_each(1, 3, options) {
    Console.print("{plan.posts} cost {plan.service.cost}, missing {plan.service.out_of_reach}")
  }

  // A target is in hundredths of a percent, so this asks for 95% of calls in reach.
  if region.smallest_fleet(1, 4, Options { ..options, penalty: 2000 }, 9500) is some(plan) {
    Console.print("{plan.posts} meet the target")
  }

  flooded = Options { reach: 480, unavailable: [2] }
  Console.print("[2, 3] move to {region.improve([2, 3], flooded).posts}")
}
```
```text
[1] cost 23750, missing [3]
[1, 2] cost 15000, missing [3]
[0, 1, 2] cost 7200, missing [3]
[1, 3] meet the target
[2, 3] move to [0, 1]
```

| Call | What it does |
|-|-|
| `Region.new(times, calls)` | It prepares a copy of the data, which serves any number of requests and never changes. |
| `region.plan(vehicles, options)` | It makes one plan, starting from the required posts. |
| `region.plan_each(fewest, most, options)` | It makes a *table*, with a plan for each number of vehicles. Each starts from the one before. |
| `region.smallest_fleet(fewest, most, options, target)` | It returns the first plan of that table to meet the target, or none. |
| `region.improve(posts, options)` | It makes a plan, starting from your own posts. |
| `region.assess(posts, reach, penalty)` | It returns the service that any posts give, with no search. The penalty is 0 if left out. |

Times are whole numbers up to 65,534, or `no_route`, which costs as much as 65,535. Calls are whole
numbers too, so scale fractions up. `Options` has the `reach`, the `penalty` in the unit of the times,
the `required` and `unavailable` posts, and a cap on `threads`. A `Plan` has the `posts`, the swaps that
were made (`steps`), and a `service`. That has the cost, the travel cost, the late and total calls, each
area's time, each post's totals (`districts`) and the areas out of reach.

Bad input fails with a `Problem`. [NOTES.md](NOTES.md) lists the refusals, and the rules for ties. To see
plans and a map for a made-up city, run `stet build demo/main.stet -o tmp/demo && tmp/demo` here.

## Before you trust a plan
- **A plan isn't always the best one.** Changing several posts at once may do better. A table's plan
  may differ from `plan`'s, and `plan` can, rarely, cost more for more vehicles.
- **With no penalty, the reach doesn't affect the choice of posts,** and nothing keeps an area from being
  cut off. A swap will leave 1 call with no route, to save 100 seconds on each of 1,000 others. The
  penalty is how much travel you'd add, over all calls, to have one more call in time. Start at about
  ten times the reach, and try a few, as bench/target.stet does. A larger one costs more travel, and
  doesn't always leave fewer calls late.
- **No penalty protects an area that no available post has in reach.** Its calls pay the penalty in
  every plan, so it may be left with no route.
- **An area with no calls is never planned for.** Even a spare vehicle may go to a post that serves
  nothing, and leave that area with no route. Scale the calls up, and give each area that matters at
  least one, so that 5 and 0 become 5,000 and 1.
- **The smallest fleet is no proof that fewer vehicles couldn't do it,** and none is no proof that the
  target can't be met. Another penalty or another `fewest` may do better. The table's next plan can also
  miss the target, since one more vehicle may save travel and leave more calls late.
- **`steps` isn't the list of vehicles to move.** `improve` first takes out all of your posts that are
  unavailable, and adds the most useful post once for each. Those moves aren't steps, and can raise the
  cost, and a step can then close a post that you never had. Compare the plan's `posts` with yours.
- **An unavailable post can get a whole request refused.** Take it out of `required` while it's out of
  use, and ask for no more vehicles than there are available posts, even as a range's `most`.

## Speed
These are the mean times for a city of 1,000 posts and 100,000 areas, with three posts required, on a
shared Xeon with AVX-512. Other Xeons have been up to three times as fast, so time your own with
`stet build bench/day.stet -o tmp/day && tmp/day > /dev/null`, and with `STET_CORES=1` for one core.

| Call | 4 cores | 1 core |
|-|-:|-:|
| `Region.new` | 40 ms | 135 ms |
| `plan_each` from 3 to 80 | 45 ms | 130 ms |
| `plan` for 60 vehicles | 16 ms | 42 ms |
| `improve` an hour-old plan | 7 ms | 18 ms |
| `assess` | under 1 ms | under 2 ms |

- A penalty or a few unavailable posts make little difference. With no post required, this city's table
  takes two or three times as long. `improve` takes about as long as `plan` if every vehicle has to move.
- `smallest_fleet` stops at its answer. If there's none, it takes about as long as the table plus an
  `assess` of each plan, which is up to ten times the table's time for very large fleets.
- Random times, with no geography, are far slower to search. The same table then takes 7 s on four cores.
- A region keeps about 1.2 bytes for each time, or 2.2 if many routes are missing or the times are random.
  A search also keeps at least 8 bytes for each pair of a vehicle and a post.
- `threads` caps only the search. It's 16 by default, and any number below 1 means 1. Preparing a region
  and working out services use every core that they can get.

**In a server's request, each call gets only one core,** whatever `threads` is, so go by the last column
there. The same goes for a server's background work, `tasks.isolated`, `tasks.workers`, `cores.compute`
and `stet test`, and for any time when no other core is idle. Builds for JavaScript or Wasm get one core
too. The answers are the same. By default, Stet's server also stops a request that computes for over
250 ms, as a long table can. `stet doc SERVER-DEFAULTS` says how to allow more.

## What's proved, and what's only tested
**These are proved** for every call that doesn't panic, from the times and calls that you gave to the
answer that you get, at every penalty. The proofs cover the packing, the vector code and the threads,
and take it that Stet's parallel loops give a plain loop's result.
- A plan has exactly as many posts as you asked for, and they're all different, real candidates. It has
  every required post and no unavailable one.
- Each post that's added is the available one that lowers the cost most. After that, the posts change
  only by the swaps in `steps`. Each is the best one that's allowed, and lowers the cost by exactly its
  `saving`, which is over 0. Ties go to the lowest posts.
- The search stops only when no swap that's allowed lowers the cost.
- Every part of a service is the true one for its posts.
- The smallest fleet is the table's first plan to meet the target. If it's none, no plan of the table does.
- One more vehicle in a table never raises the cost. Nor does `improve`, if all your posts are available.
- Making `Options` never panics, and `threads` changes neither a plan nor whether a request is refused.
- A call is refused just if it has one of the problems in NOTES.md, and the `Problem` is one that it
  really has, with the true numbers. One with the posts or vehicles comes first, then the penalty, and
  then the target.
- Every call ends, though nothing is proved about how soon. `stet add` still reports two loops that may
  not end, since it doesn't read those claims.

**One thing is checked on every call** of `Region.new`: that arranging the posts and areas for speed lost
no post, area or call. The code that arranges them isn't proved, and a slip there would panic.

**These are only tested:**
- No call panics. About 190 guards on indexes, sums and conversions stay in the code, so a slip there
  would panic, and wouldn't give a wrong answer.
- A `Problem` has the right words. If the posts and vehicles have several, the first in NOTES.md's list
  is reported, with any `threads`.
- Listing posts as unavailable gives the same table as a region without them, but for the posts' numbers.
- The built program does what the source says. Generated towns are compared, swap for swap, with a
  brute-force version. Plans for 100,000 areas are checked by brute force, and compared on 1 to 4 cores,
  with AVX-512 and without.

The claims are in standby.stet and proved.stet. Their words are defined in standby.stet, refusals.stet,
engine/model.stet, engine/descent.stet and engine/service.stet. To change the code, start from
[engine/README.md](engine/README.md), and run `stet prove --thorough` and `stet test --thorough --scripts`.

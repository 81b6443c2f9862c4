# standby

A Stet package that chooses where free ambulances should wait. Give it the travel times from each
candidate post to each area, and the calls that each area expects. For any number of vehicles, it
picks posts, and swaps them until no single swap lowers the *cost*. That's the *travel cost*, which is
the sum over all areas of calls times the travel time from the nearest open post, plus any penalty
that you set for each late call. A plan is a local optimum: changing several posts at once may do
better.

## Using it
Add it to your project with `stet add PATH/TO/THIS/FOLDER ems/standby`.

```stet
import ems/standby { Options, Region }

fn main() {
  // A row of seconds for each post, with a column for each area.
  times: List<List<u16>> = [
    [60, 300, 700, 900],
    [320, 90, 400, 650],
    [720, 380, 80, 500],
    [standby.no_route, 640, 490, 120],
  ]

  region = Region.new(times, [30, 10, 25, 5])
  for plan in region.plan_each(1, 3, Options { reach: 480, required: [1] }) {
    Console.print("{plan.posts} cost {plan.service.cost}, missing {plan.service.out_of_reach}")
  }
}
```
```text
[1] cost 23750, missing [3]
[1, 2] cost 15000, missing [3]
[0, 1, 2] cost 7200, missing [3]
```

| Call | What it does |
|-|-|
| `Region.new(times, calls)` | Prepares the data once, in a copy of about 1.2 bytes for each time, or 2.2 if many routes are missing or neighboring areas have unrelated times. |
| `region.plan(vehicles, options)` | Adds the most useful post until there are enough, and then swaps. Each call starts afresh, so one for more vehicles can, rarely, cost more. |
| `region.plan_each(fewest, most, options)` | Makes a plan for each number of vehicles. Each starts from the one before, so it may differ from `plan`'s. |
| `region.smallest_fleet(fewest, most, options, target)` | Returns the first plan of `plan_each`'s table that meets a target, or none. |
| `region.improve(posts, options)` | Swaps, starting from your own posts, after moving any vehicles off unavailable ones. |
| `region.assess(posts, reach, penalty)` | Returns the `Service` that some posts give, with no search. The penalty is 0 if left out. |

- A `Plan` has the `posts`, the swaps that were made (`steps`), and a `service`. That has the `cost`,
  the `travel_cost`, the `late_calls` and `total_calls`, each area's time, each post's calls, weighted
  time and late calls (`districts`), and the areas `out_of_reach`. Only `cost` has penalties in it.
- `Options` has the `reach`, the `penalty`, the `required` and `unavailable` posts, and `threads`,
  which caps how many the search uses. It's 16 by default, and any number below 1 means 1.
  Preparing a region and working out its services ignore it, and use every core that they can get.
  **In a server's request or an isolated task, each call gets only one core**
  ([see below](#where-a-call-gets-only-one-core)).
- Times are whole numbers up to 65,534, or `no_route`, which costs as much as 65,535. Calls are whole
  numbers too, so scale fractions up, as in calls per hundred years. An area with 0 calls is never
  planned for, so give each area that matters at least one.
- Bad input fails with a `Problem`, such as fewer vehicles than required posts.

`stet build demo/main.stet -o tmp/demo && tmp/demo` prints plans and a map for a made-up city.

## Planning for a response-time target
A call is *late* if its area is out of reach. Each late call adds the `penalty` to the cost, in the
unit of the times, so one with no route costs 65,535 plus the penalty. With the default of 0, the
reach doesn't affect the choice of posts. One region serves any reach and penalty. With the one above:

```stet
for penalty in [0, 2000] {
  options = Options { reach: 480, required: [1], penalty: u32(penalty) }

  // A target is in hundredths of a percent, so this asks for 95% of calls in reach.
  if region.smallest_fleet(1, 4, options, 9500) is some(plan) {
    Console.print("{plan.posts}, with {plan.service.late_calls} late calls")
  }
}
```
```text
[0, 1, 2, 3], with 0 late calls
[1, 3], with 0 late calls
```

**The smallest fleet is the first in the table, and is no proof that fewer vehicles couldn't do it.**
Another penalty or another `fewest` may find a smaller one. The table's next plan can also miss the
target, since one more vehicle may save travel and leave more calls late.

**Choosing a penalty.** It's how much travel you'd add, over all calls, to have one more call in time.
Start at about ten times the reach, and try a few, since each table is quick. A larger one costs more
travel, and doesn't always leave fewer calls late. bench/target.stet gives these for a city of 1,000
posts and 100,000 areas, with a reach of 480 s, on four cores of a shared Xeon:

| Penalty | `plan_each` from 3 to 80 | Late, with 20 vehicles | Their mean time | Fleet for 95% |
|-:|-:|-:|-:|-:|
| 0 | 33 ms | 14.1% | 329 s | 61 |
| 300 | 29 ms | 13.0% | 331 s | 48 |
| 1,000 | 31 ms | 11.1% | 344 s | 41 |
| 5,000 | 41 ms | 9.7% | 369 s | 35 |
| 30,000 | 37 ms | 9.9% | 366 s | 34 |
| 1,000,000 | 28 ms | 10.2% | 370 s | 36 |
| 4,294,967,295 | 30 ms | 10.2% | 370 s | 36 |

- **No penalty keeps these two kinds of area from being cut off:**
  - One that no available post has in reach. Its calls pay the penalty in every plan, with a route or
    without.
  - One with no expected calls, as counts from past records often have. It adds nothing to the cost or
    to a target, so it's never planned for. Even a spare vehicle may go to a post that reaches nothing,
    and leave that area with no route. **Scale the calls up, and give each area that matters at least
    one,** so that 5 and 0 become 5,000 and 1. It's then weighed by its calls, like any other.
- A request is refused if the total calls times (65,535 plus the penalty) is over 2^63 - 1. That takes
  over two billion calls, and the refusal gives the largest penalty that the region allows.
- `smallest_fleet` stops at its answer. If there's none, it takes about as long as the table plus an
  `assess` of each of its plans, since it works out each service afresh. In that city, from 0 to 1,000
  vehicles, that's about five times as long as the table: 1.3 s against 0.25, or on one core 2.3 s
  against 0.5. The multiple isn't fixed. It's under two from 3 to 80, and up to seven from 500 to 1,000.
  With 3,000 posts, from 2,000 to 3,000 vehicles, it was ten on one core.
- In code from before there were penalties, a `match` that lists every `Problem` needs arms for
  `penalty_too_large` and `target_out_of_range`. A whole `Service` or `District` is printed and compared
  with its new fields. In claims, `Input.saving`, `Input.gain` and `District.is_true` take one more
  argument.

## Leaving out posts that can't be used
List them as `unavailable` in the options of `plan`, `plan_each`, `smallest_fleet` or `improve`. That
request never adds them or swaps them in. Every post keeps its number, and the region doesn't change.
With the one above:

```stet
flooded = Options { reach: 480, unavailable: [2] }
Console.print("{region.plan(3, flooded).posts}")

// Post 0 takes the place of post 2, and then the swaps begin.
moved = region.improve([2, 3], flooded)
for step in moved.steps { Console.print("{step.close} to {step.open} saves {step.saving}") }
Console.print("{moved.posts} cost {moved.service.cost}")
```
```text
[0, 1, 3]
3 to 1 saves 1700
[0, 1] cost 15950
```

`improve` first takes out all of your posts that are unavailable, and adds the most useful post once
for each. **Those moves aren't in `steps`,** so compare the plan's `posts` with yours to see every
vehicle that has to move. The plan can then cost more than your posts did.

- A post that's listed twice counts once. One that doesn't exist fails with `unknown_post`.
- A post that's also required fails with `required_post_unavailable`, so take it out of `required`
  while it's out of use. A `match` that lists every `Problem` needs an arm for that.
- More vehicles than available posts fail with `too_many_vehicles`, which counts only those posts.
  That goes for `improve`, and for both ends of a range, so you may have to lower `most`.
- `assess` judges whichever posts you give it.
- In claims, `Region.can_staff` and `Region.is_staffed` take the `Options`, where they used to take the
  required posts.

Leaving out a few posts takes about as long as leaving out none. Each vehicle that has to move adds
work for `improve`, which takes about as long as a new plan if they all do. bench/unavailable.stet
leaves out the posts that the plans would use first, in the city above, with none required:

| Unavailable, of 1,000 | `plan_each` from 3 to 80 | `plan` for 60 | Fleet for 95% | `improve` the usual 60 |
|-:|-:|-:|-:|-:|
| 0 | 57 ms | 21 ms | 86 ms | 2.2 ms |
| 1 | 60 ms | 24 ms | 82 ms | 2.7 ms |
| 5 | 71 ms | 24 ms | 88 ms | 3.3 ms |
| 60 | 77 ms | 25 ms | 83 ms | 24 ms |
| 500 | 51 ms | 29 ms | 87 ms | 24 ms |
| 920 | 97 ms | 24 ms | 134 ms | 29 ms |

## How it works, and how fast
Each area's two nearest open posts say what any swap would gain and lose there
(engine/tally.stet). Threads total that over their own areas, in exact integers. After a swap, they
redo only the areas that it touched (engine/crew.stet and engine/worker.stet).

- Neighboring areas are stored in tiles of 64, and neighboring posts in quads of four
  (engine/locality.stet). Vector code scores a quad against a tile (engine/shift.stet), and skips the
  quads that are too far away.
- A time is stored as an offset from the tile's shortest, mostly in one byte (engine/quad.stet).
- The search leaves out areas with no calls, and scores the few that most posts have no route to one
  at a time (engine/remote.stet).
- A penalty takes one more pass, over the areas whose times cross the reach (engine/lateness.stet).
- Unavailable posts are scored like any other, and passed over when the best is chosen.
- Services are worked out after the search, each from the one before (engine/describer.stet).

`stet build bench/day.stet -o tmp/day && tmp/day > /dev/null` times a day's rebuild for a large city:
24 hours, each with its own times and calls for 1,000 posts and 100,000 areas.

| For one hour, on a shared Xeon with AVX-512 | 4 cores | 1 core |
|-|-:|-:|
| `Region.new` | 14 ms | 44 ms |
| `plan_each` from 3 to 80, with 3 posts required | 17 ms | 44 ms |
| `plan` for 60 vehicles | 6 ms | 13 ms |
| `assess` and `improve` five of the last hour's plans | 12 ms | 29 ms |
| **All 24 hours** | **1.2 s** | **3.1 s** |

Other shared Xeons have taken up to three times as long. The peak is 420 MB, of which 200 MB is the
caller's input. A search also keeps at least 8 bytes for each pair of a vehicle and a post, which
matters only with thousands of both. Random times, with no geography to exploit, are far slower to
search: about 1.5 s for the plans from 1 to 30, and a minute for all 1,000. On the slower machine that
timed the penalties, 3 to 80 took about 6 s with no penalty, and 6 to 9 s with one.

### Where a call gets only one core
The package uses Stet's parallel loops, so the place that you call it from decides how many cores it
gets. In these places, preparing a region, the search and its services all run on one, whatever
`threads` is. The answers are the same.
- **A server's request,** or its background work.
- A `tasks.isolated` call, an item of `tasks.workers`, `cores.compute` or `stet test`.
- Anywhere while no other core is idle, and in a build for JavaScript or Wasm.

**Size a native program's calls in those places by the "1 core" column above.** The times in the tables
of penalties and unavailable posts are for four cores, and are up to about three times as long on one.
To time a benchmark that way, run it with `STET_CORES=1`. On a slower Xeon, the large city took:

| On a machine with four cores | `Region.new` | `plan_each` from 3 to 80, with 3 posts required |
|-|-:|-:|
| Called from `main` | 25 ms | 30 to 35 ms |
| In `tasks.isolated` | 55 to 65 ms | 70 to 80 ms |
| In a server's request, timed by the client | 85 ms | 95 ms |

By default, Stet's server also stops a request that computes for over 250 ms, as a long table or
`smallest_fleet` can. `stet doc SERVER-DEFAULTS` says how to allow more, and `stet doc CORES` has the
rule for cores.

## What's proved, checked and tested
**Proved,** for every call that doesn't panic, from the times and calls that you gave to the answer
that you get. That includes the packing, the vector code, the threads and every shortcut. The proofs
take it that Stet's parallel loops give a plain loop's result. All of it holds at every penalty,
and whichever posts are unavailable.
- Each plan has exactly as many posts as were asked for, they're all different, real candidates, and
  the required ones are among them.
- No plan has an unavailable post, and none of its steps opens one.
- Posts are added one at a time, and each is the available one that lowers the cost most. `plan`, and
  a table's first plan, add to the required posts. A table's later plans add one to the plan before.
  `improve` keeps your available posts, and adds one for each unavailable one.
- After that, the posts change only by the swaps in `steps`. Each closes a post that isn't required and
  opens an available one. It's the best such swap, and lowers the cost by exactly its `saving`, which
  is over 0. Ties, in adding and in swapping, go to the lowest posts, as NOTES.md says.
- The search stops only when no such swap lowers the cost. A cheaper plan may still exist.
- Making `Options` never panics. `threads`, however small or large, changes nothing in a plan: not its
  posts, its steps or its service. Nor does it change whether a request is refused.
- The travel cost, times, districts, areas out of reach and counts of late and total calls are the true
  ones, in a plan and from `assess`. The cost is the travel cost plus the penalty for each late call.
- The smallest fleet is the first plan of `plan_each`'s table that meets the target, steps included.
  If it's none, no plan of that table meets it, though other posts might.
- `improve` never raises the cost if all your posts are available. One more vehicle in a call of
  `plan_each` never does.
- A region is refused if a row has the wrong size, or its calls add up to more than `max_total_calls`,
  and for no other reason.
- A request is refused in these cases, and no others:
  - It names a post that doesn't exist, or requires one that's unavailable.
  - It has fewer vehicles than required posts, or more vehicles than available posts. A range is
    checked at both ends.
  - The posts given to `assess` or `improve` repeat, or those given to `improve` lack a required one.
  - Its penalty is too large for the region, or its target isn't from 0 to 10,000.
- A refusal's `Problem` is one that the call really has, with the true numbers in it. If there are
  several, one with the posts or vehicles is reported first, then the penalty, and then the target.
- Every call ends, but nothing is proved about how long it takes. `stet add` still reports two loops
  that may not end, since it doesn't read the claims that prove that they do.

To see just what's claimed, read the claims in standby.stet and proved.stet. Their words are defined
in engine/model.stet, engine/descent.stet and engine/service.stet. The engine's other
claims, and engine/proofs/, are only steps on the way.

**Checked as each region is made:** that its tiles and seats hold every area, each post once and each
call once. The code that chooses them (engine/locality.stet and engine/clusters.stet) isn't proved.
If it got that wrong, `Region.new` would panic, which is the package's one call of `panic`.

**Only tested:**
- That no call panics. About 190 guards on indexes, sums and conversions stay in the code, so a slip
  there would panic, and wouldn't give a wrong answer. The tests try the largest costs and penalties,
  sizes on both sides of the engine's blocks, and towns with no calls or no routes.
- How a `Problem` is worded, and which is reported if the posts and vehicles have more than one. That
  includes its being the same one with any `threads`.
- That listing posts as unavailable gives the same table as making a region without them, apart from
  the posts' numbers.
- That the built program does what the source says. Generated towns are compared, swap for swap, with
  a brute-force version (tests/plain.tests), for up to 34 vehicles, and test/optimized.sh does that
  again on real vector instructions. test/full_size.sh checks plans for two cities of 100,000 areas by
  brute force (bench/main.stet), and compares them on 1 to 4 cores, with `threads` from the smallest
  integer to the largest, and without AVX-512. The brute force, and comparisons of each kind, are done
  with penalties and without, and with unavailable posts and without.

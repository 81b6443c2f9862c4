# Reviews

## 2027-01-08, at d41ee6a: no bug found
**What I tried,** from a separate project that added the package with `stet add`:
- About 24,000 generated regions, with up to 2,200 posts or 82,000 areas. They had street grids, ties,
  random times, missing routes, calls and penalties at their limits, and required and unavailable
  posts. I ran them on one core and on four, with AVX-512 and without, and with `threads` from 1 to the
  largest Int. Nothing panicked. Every table matched that of a region made without the unavailable
  posts. About 20,000 were also checked by a brute force of my own, and matched swap for swap.
- README.md's examples, empty regions, every post unavailable, extreme counts and post numbers, and 50
  planted best posts among 1,000, which both `plan` and `improve` found.
- Speed, on 14 kinds of region with 1,000 posts and 100,000 areas, and on street grids with up to
  100,000 posts or a million areas. In the first, a table of 80 took under 0.5 s with a geography or
  ties, and 2 to 16 s with random times, which README.md warns of. With three posts left out it took
  about as long, but for a region where one post was nearest to every area. Without that post the
  table needs 482 swaps in place of none, and took 0.6 s against 0.1.
- In a scratch copy, I made a loop in engine/locality.stet hang. `stet prove` reported it, so "every
  loop ends" covers that code too, though its answers aren't proved.

**For the owner to decide.** These are all documented, so they aren't bugs, but each could hurt a user.
Town A is README.md's region, and the reach is 480.
1. **One flooded post can leave a caller with no plan at all.** In town A with post 2 unavailable,
   `plan_each(1, 4, …)` and `smallest_fleet(1, 4, …, 5000)` are refused, though one vehicle meets that
   target. So is improving [0, 1, 2, 3], and any request that also requires post 2. The first three say
   "4 vehicles don't fit in 3 posts", with no word of unavailable ones. NOTES.md asks about both rules.
2. **"None" can be the answer when a fleet in the range meets the target,** even at the suggested
   penalty. Take four areas with 1 call each, and the rows (900, 300, 200, 800), (400, 800, 700, 100),
   (700, 600, 100, 100) and (300, 800, 200, 600). With a penalty of 4,800, the smallest fleet from 1 to
   2 for every call is none, but [0, 1] has no late call. The search stops at [2, 3], which costs 5,900
   against 1,000, since no single swap helps. That happened in 42 of 20,000 small street towns.
3. **`steps` isn't the list of vehicles to move.** In town A, improving [0, 2] with both unavailable
   gives [1, 3] and no steps, as the ticket asks. A caller that sends only the steps to its crews leaves
   both at closed posts. A later step can also close a post that the caller never had a vehicle at.
4. **`threads: 0` panics,** where other bad input gives a `Problem`. A caller that passes its cores
   minus one would stop on a machine with one core.
5. **No penalty protects an area that no post has in reach.** With the calls 1,000 and 1, and the rows
   (200, 500) and (100, no route), one vehicle goes to post 1 even at the largest penalty, and cuts the
   second area off. The owner has already accepted this one.

## 2027-01-08, at 4b35fc4: a second review, and no bug found
**What I tried,** from a separate project, looking where the first review didn't:
- Large fleets, and closures that change from shift to shift. In about 7,400 regions, with up to 399
  vehicles, I improved each shift's posts for the next, three times, and made tables and smallest
  fleets. Half had nearly all their calls in a few areas that few posts reach, often at the largest
  penalty. All 222,000 plans matched a plain search of my own, swap for swap, and nothing panicked.
- Sixteen callers at once on one region, with different options, by `parallel.map`, `cores.map`,
  `cores.compute` and `cores.each`. Each got the answers that it got alone. Rebuilding a region and its
  plans 4,000 times in one process peaked at 81 MB, against 75 MB for 1,000 times.
- A wrapper built for Python (called from eight threads), Wasm and JavaScript. All three gave the same
  25 tables. JavaScript took 44 s, where Wasm took 0.6.
- `stet release` of the package, the demo, the wording of refusals at the smallest and largest Int, and
  a caller's own claims. A true one about `plan` was proved, and a false one was refused.
- Speed, on 20 kinds of region with 1,000 posts and 100,000 areas, such as one long road, times that are
  capped or in whole minutes, and routes cut off at a limit. A table of 80 took at most 0.6 s, except
  with scattered gaps or zeros in the times. The slowest, with 5% of routes missing at random, took
  2.2 s. Some kinds also ran with up to 10,000 posts or 5,000 vehicles.

**Two remarks on speed in README.md are off.** No answer is wrong, and I left README.md as it is.
1. It says that a `smallest_fleet` of none takes "up to about three times as long as the table". In its
   own example, bench/metropolis.stet's city at hour 12 from 0 to 1,000 vehicles, a target of 10,000
   took four to five times as long: 1.25 s against 0.26 to 0.35. Its figure of 1.4 s holds.
2. It says that preparing a region uses every core. Inside `tasks.isolated` it took 80 ms against 23,
   and the table from 3 to 80 took 230 ms against 65. Stet runs parallel loops on one thread there, and
   `stet doc CORES` says that it does in a server's request too, which is a likely place for these calls.

**For the owner to decide,** besides the five above. These follow from documented rules, so they aren't
bugs, but each could hurt a user. The reach is 480.
1. **An area with no expected calls is never planned for, even by a spare vehicle.** Take the calls 5
   and 0, and the rows (100, no route), (no route, no route) and (900, 100). At the largest penalty, two
   vehicles go to [0, 1]. Post 1 reaches nothing, and the second area has no route, though [0, 2] costs
   the same and has both areas 100 s away. Post 1 wins only as the lowest of a tie. Such areas can be
   common, as over a quarter of the benchmark's city is, and README.md's warning about areas that the
   penalty can't protect doesn't mention them.
2. **The smallest fleet isn't a threshold: one more vehicle can miss the target.** Take the calls 6, 3
   and 9, and the rows (700, 500, 300), (300, 500, 700) and (400, 400, 400), with no penalty. The table
   from 1 to 3 starts with [2], which has no late call, and then [0, 1], which has 3 of 18 late. In the
   benchmark's city, from 3 to 80, late calls rose at four steps, and at two with a penalty of 5,000,
   each time by under 0.03% of all calls. With that penalty, `plan` also costs more for 72 vehicles than
   for 71.

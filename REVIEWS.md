# Reviews

## 2027-01-08, at d41ee6a: no bug found
**What I tried,** from a separate project that added the package with `stet add`:
- About 24,000 generated regions, with up to 2,200 posts or 82,000 areas. They had street grids, ties,
  random times, missing routes, calls and penalties at their limits, and required and unavailable
  posts. I ran them on one core and on four, with AVX-512 and without, and with `threads` from 1 to the
  largest Int. Nothing panicked. Every table matched that of a region made without the unavailable
  posts. About 20,000 were also checked by a brute force of my own, and matched swap for swap.
- README.md's examples, empty regions, every post unavailable, extreme counts and post numbers, and 50
  planted best posts among 1,000, which both `plan` and `improve` found.
- Speed, on 14 kinds of region with 1,000 posts and 100,000 areas, and on street grids with up to
  100,000 posts or a million areas. In the first, a table of 80 took under 0.5 s with a geography or
  ties, and 2 to 16 s with random times, which README.md warns of. With three posts left out it took
  about as long, but for a region where one post was nearest to every area. Without that post the
  table needs 482 swaps in place of none, and took 0.6 s against 0.1.
- In a scratch copy, I made a loop in engine/locality.stet hang. `stet prove` reported it, so "every
  loop ends" covers that code too, though its answers aren't proved.

**For the owner to decide.** These are all documented, so they aren't bugs, but each could hurt a user.
Town A is README.md's region, and the reach is 480.
1. **One flooded post can leave a caller with no plan at all.** In town A with post 2 unavailable,
   `plan_each(1, 4, …)` and `smallest_fleet(1, 4, …, 5000)` are refused, though one vehicle meets that
   target. So is improving [0, 1, 2, 3], and any request that also requires post 2. The first three say
   "4 vehicles don't fit in 3 posts", with no word of unavailable ones. NOTES.md asks about both rules.
2. **"None" can be the answer when a fleet in the range meets the target,** even at the suggested
   penalty. Take four areas with 1 call each, and the rows (900, 300, 200, 800), (400, 800, 700, 100),
   (700, 600, 100, 100) and (300, 800, 200, 600). With a penalty of 4,800, the smallest fleet from 1 to
   2 for every call is none, but [0, 1] has no late call. The search stops at [2, 3], which costs 5,900
   against 1,000, since no single swap helps. That happened in 42 of 20,000 small street towns.
3. **`steps` isn't the list of vehicles to move.** In town A, improving [0, 2] with both unavailable
   gives [1, 3] and no steps, as the ticket asks. A caller that sends only the steps to its crews leaves
   both at closed posts. A later step can also close a post that the caller never had a vehicle at.
4. **`threads: 0` panics,** where other bad input gives a `Problem`. A caller that passes its cores
   minus one would stop on a machine with one core.
5. **No penalty protects an area that no post has in reach.** With the calls 1,000 and 1, and the rows
   (200, 500) and (100, no route), one vehicle goes to post 1 even at the largest penalty, and cuts the
   second area off. The owner has already accepted this one.

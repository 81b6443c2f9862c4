# Notes

## Open questions about the spec
- **What if fewer vehicles are free than there are required posts?** No plan can keep both rules, so
  the request is refused. The caller can ask again with fewer required posts.
- **What does "out of reach" mean?** Here it's an area whose nearest open post is further than a
  response time that the caller gives, or has no route to it. Reach is only reported. The search
  lowers weighted travel time, and may leave a quiet area out of reach to do so. So one more vehicle
  can leave more areas out of reach. The alternative is to add a penalty for them to the cost.
- **What does an area with no route cost?** Each of its calls counts as the longest time, 65,535.
  That keeps the cost one integer, and favors a plan that reaches the area without insisting on it.
  So a swap will cut off an area with 1 call, to save 100 seconds on each of 1,000 calls elsewhere.
  The alternative is to rank plans by their calls with no route first.
- **Can two vehicles share a post?** No, so asking for more vehicles than there are posts is refused.

## Rules that must always hold
1. Every post that I require is in the plan.
2. I get exactly as many posts as I asked for, and they're all different, real candidates.
3. Every swap that the search accepts strictly lowers the cost.
4. The search finishes, and then no single swap of a post that isn't required can lower the cost.
5. I get the same plan on any number of threads.
6. The times, the cost, the districts and the areas out of reach are the true ones for the posts that
   I was given.

## Other rules
- Of swaps that save the same, the one that closes the lowest post wins, and then the one that opens
  the lowest. Of posts that are equally useful to add, the lowest wins.
- An area that's equally near two open posts is in the lower one's district. One with no route from
  any open post is in no district, but still adds to the cost.
- An area at exactly the reach is in reach. One with no route never is. An area with no calls can be
  out of reach like any other.
- Zero vehicles is a valid request if no post is required, and leaves every area out of reach.
- A post that's required twice counts once. One that's repeated in `improve` or `assess` is refused.
- `plan_each` refuses the whole range if either end can't be met. Otherwise a range that runs
  backward gives no plans. No plan in it costs more than the one before.
- A region whose calls add up to more than `max_total_calls`, about 1.4e14, is refused, since its
  cost might not fit in an integer.

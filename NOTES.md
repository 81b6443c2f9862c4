# Notes

## Open questions about the spec
None.

## Rules that must always hold
These hold at every penalty, and whichever posts are unavailable.
1. Every post that I require is in the plan.
2. I get exactly as many posts as I asked for, and they're all different, real candidates.
3. Every swap that the search accepts strictly lowers the cost.
4. The search finishes, and then no single swap of a post that isn't required, for one that's
   available, can lower the cost.
5. I get the same plan, or the same refusal, on any number of threads. No cap on them, however small or
   large, stops my program.
6. The times, the cost, the districts and the areas out of reach are the true ones for the posts that
   I was given.
7. The cost is exactly the travel cost plus the penalty for each late call, and every count of late
   calls is the true one.
8. The smallest fleet really meets my target, and no earlier plan of its table does. "None" means
   that no plan of it does.
9. No plan sends a vehicle to a post that its request lists as unavailable, or leaves one there.

## Other rules
- Of swaps that save the same, the one that closes the lowest post wins, and then the one that opens
  the lowest. Of posts that are equally useful to add, the lowest wins.
- An area that's equally near two open posts is in the lower one's district. One with no route from
  any open post is in no district, but its calls are late, and each costs 65,535 plus the penalty.
- An area is out of reach if its nearest open post is further than the reach. One at exactly the reach
  is in reach. One with no route never is. An area with no calls can be out of reach like any other.
- Only the penalty keeps an area from being cut off. With none, a swap will leave an area with 1 call
  with no route, to save 100 seconds on each of 1,000 calls elsewhere.
- Fewer vehicles than required posts are refused, and so are more vehicles than available posts,
  in `improve` too. That refusal counts only the available posts, and calls them that even if no post
  is unavailable.
- A post that's both required and unavailable is refused, and so is an unavailable one that doesn't
  exist. An unknown post is reported first, then such a clash, and then the number of vehicles.
- `improve` first takes out all of its posts that are unavailable, and adds the most useful post once
  for each. Those moves aren't among its steps, and can raise the cost.
- Zero vehicles is a valid request if no post is required, and leaves every area out of reach.
- A post that's required twice, or unavailable twice, counts once. One that's repeated in the posts
  given to `improve` or `assess` is refused.
- `plan_each` and `smallest_fleet` refuse the whole range if either end can't be met. A range that runs
  backward gives no plans, unless it's refused. No plan in a table costs more than the one before.
- A region whose calls add up to more than `max_total_calls`, about 1.4e14, is refused, since its
  cost might not fit in an integer. For the same reason, a request is refused if the total calls times
  (65,535 plus its penalty) is over 2^63 - 1, even if no call would be late.
- A plan meets a target if its calls in reach times 10,000 is at least the target times the total
  calls. So with no calls, every plan does.
- A request with several problems is refused for its posts or vehicles first, then for its penalty,
  and then for its target. A range that runs backward is checked for all three.

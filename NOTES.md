# Notes

## Rules that must always hold
These hold at every penalty, and whichever posts are unavailable.
1. Every post that I require is in the plan, and none that I list as unavailable is.
2. I get exactly as many posts as I asked for, and they're all different, real candidates.
3. Every swap that the search accepts strictly lowers the cost.
4. The search finishes, and then no single swap of a post that isn't required, for one that's
   available, can lower the cost.
5. I get the same plan, or the same refusal, on any number of threads. No cap on them, however small or
   large, stops my program.
6. The times, the travel cost, the districts, the areas out of reach and every count of late calls are
   the true ones for the posts that I was given. The cost is exactly the travel cost plus the penalty
   for each late call.
7. The smallest fleet really meets my target, and no earlier plan of its table does. "None" means
   that no plan of it does.

## Other rules
- Of swaps that save the same, the one that closes the lowest post wins, and then the one that opens
  the lowest. Of posts that are equally useful to add, the lowest wins.
- An area that's equally near two open posts is in the lower one's district. One with no route from
  any open post is in no district.
- An area at exactly the reach is in reach. One with no route never is, even with a reach of 65,535.
  An area with no calls can be out of reach like any other.
- Zero vehicles is a valid request if no post is required, and leaves every area out of reach.
- A post that's required twice, or unavailable twice, counts once.
- A range that runs backward is checked like any other, and then gives no plans.
- A plan meets a target if its calls in reach times 10,000 is at least the target times the total
  calls. So with no calls, every plan does.
- A region is refused if a row doesn't have one time for each area, or if its calls add up to more
  than `max_total_calls`, about 1.4e14, since its cost might not fit in an integer.
- A request is refused for the first of these problems that it has:
  1. One of the posts given to `assess` or `improve` doesn't exist, or else one of them is repeated.
  2. A required or an unavailable post doesn't exist.
  3. A post is both required and unavailable.
  4. The posts given to `improve` lack a required one.
  5. There are fewer vehicles than required posts, or more than available posts. A range is checked at
     `fewest`, and then at `most`. The refusal counts only the available posts, and calls them that
     even if no post is unavailable.
  6. The total calls times (65,535 plus the penalty) is over 2^63 - 1, even if no call would be late.
     The refusal gives the largest penalty that the region allows.
  7. The target isn't from 0 to 10,000.

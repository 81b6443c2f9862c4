# A map of the engine
../standby.stet checks a request, and then uses three things here. A `Matrix` holds the region, a
`Search` chooses posts, and `describe` works out the `Service` that they give.

## The parts
**What the answers mean.** The claims are written in these words, which use none of the code that they
judge. They look like slow copies of it, and have to stay apart from it.

| File | What it has |
|-|-|
| model.stet | The times, travel cost, late calls and cost that some posts give. |
| rules.stet, lateness.stet | The required and unavailable posts, the reach and the penalty. The search uses these too. |
| descent.stet | `Step`, and which posts a search has to add and swap. |
| service.stet | `Service` and `District`, and when they're true. |

**Storing a region,** which happens once, in `Region.new`.

| File | What it has |
|-|-|
| sizes.stet | What lanes, tiles, strips, seats, quads, bands and sections are. **Read this first.** |
| vectors.stet | Operations on the lanes of a tile, which most other files use. |
| locality.stet, clusters.stet | The choice of which areas share a tile, and where each post sits. It affects only speed. |
| tiling.stet | The areas and calls of each tile, and the check that none was lost. |
| quad.stet | Four posts' times, packed into a little over a byte each. |
| matrix.stet | All of the region's quads, and the bounds that rule out far ones. |

**Searching,** from the top down.

| File | What it has |
|-|-|
| search.stet | The loops that add the most useful post and make the best swap. |
| roster.stet | Which posts are open, and which may open or close. |
| tally.stet | The totals that give every swap's saving. Its first comment has the main idea. |
| scores.stet | The tally for the open posts, which it keeps exact as they change. |
| job.stet | A `Move`, and the `Job` of scoring one. |
| crew.stet, worker.stet | The threads, and what one of them does. |
| cover.stet | The two nearest open posts to each area of a tile. |
| recount.stet, patch.stet, queue.stet, shift.stet | The way from a changed cover to changes in the tally. |
| remote.stet | The same job for the few areas that most posts have no route to. |
| shares.stet, lineup.stet | For proofs alone, what the tally should hold, going by covers and by the caller's times. |

**Reporting.** describer.stet works out services once the search is over, each from the one before.

proofs/NAME.stet has the lemmas for NAME.stet, and proofs/adding.stet has general ones about sums.

## How a swap passes through them
1. The **search** asks the **tally** for the best post to open in place of each that could close. It
   passes over unavailable posts, which are scored like any other.
2. It makes the best swap in the **roster**, and gives it to the **scores** as a `Move`. They wrap that
   in a **job**, with the posts that stay open.
3. The **crew** picks the tiles that have a moved post within their horizon. It cuts them into runs,
   and gives each run to a **worker**.
4. For each tile, the worker finds the **cover** before the move and after it.
5. **recount** turns the difference into a few transfers, and adds them to the worker's **patch**.
6. The patch turns each transfer into **shifts**, with more for a penalty. Its **queue** scores each
   shift against the quads that are near the tile. Most of the time goes here.
7. Each patch ends as a short list of `Changes`, which the crew adds to the tally. The totals are exact
   integers, so it doesn't matter how the runs were cut.
8. **remote** adds its own areas' changes, one area at a time, and the search goes back to step 1.

Adding a post goes the same way, as a move that closes nothing. The search leaves out areas with no
calls, so only the describer looks at those.

## Words
| Word | Its one meaning |
|-|-|
| cost, travel cost | The cost has the penalties in it, and the travel cost doesn't. |
| reach | The caller's longest time that isn't late. |
| move, step | A move opens a post, and may close another. A step is a swap with its saving, as the caller gets it. |
| row, cell, share | The tally has a row for the gains, and one for each post that could close. A cell is one number in a row, and a share is what one call adds to it. |
| depth | Whether covers have two posts for each area, or just the nearest, which is enough while none closes. |
| horizon | A tile's time past which a post can open or close without changing it. |
| contender, cutoff | A contender is an open post that may be in a tile's cover, since it isn't past the tile's cutoff. |
| backstop | The longest that either post of a swap takes to a tile. One of them is always open, so it lowers the cutoff. |
| level, transfer, shift | Each total adds up how far a post's times are under some levels. A transfer moves a tile's levels for a row, and a shift is a part of one that fits 16-bit multiplies. |
| run, batch | A run is the tiles that one worker scores for a move. A batch is one thread's piece of any other work. |
| block | One quad's times to one tile. |

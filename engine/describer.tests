import /tests/plain { Town }
import /tests/towns { Demand, Recipe, Terrain }

// The sets have nothing to do with each other, and there are more than one thread's batch of them.
fn expect_plain(town: Town, seed: u32, reach: u16, penalty: u16) {
  matrix = Matrix.new(town.times, town.calls)
  sets = List.filled_by(batch_size + 3, at => {
    towns.some_posts(town, seed ^ u32(at / 2), (Int(seed) + at) % 5).sorted()
  })

  expect describe_each(matrix, Lateness { reach, penalty }, sets)
    == sets.map(posts => town.service(posts, reach, penalty))
}

test "each service of a series is the plain version's" (recipe: Recipe, reach: u16, penalty: u16) {
  expect_plain(recipe.town(), recipe.seed, reach, penalty)
}

test "services are right in a town of several strips" {
  expect_plain(towns.generate(1, each(Terrain.all), Demand.few, 9, 2500), 1, 300, 1000)
}

test "a post that wins one area leaves the rest of its tile's districts out of the update" {
  // Each area of the one tile has a post of its own, and the last post is nearer to area 0.
  times = List.filled_by(65, post => {
    List.filled_by(64, area => u16(if area == post % 64 { 100 - post } else { 500 }))
  })

  matrix = Matrix.new(times, List.filled(64, u32(1)))
  sets = [64, 65].map(count => List.filled_by(count, post => post))
  expect updates_of(matrix, 0, sets, [[], [64]], 60)[1].districts == [
    District { post: 0, calls: -1, weighted_time: -100, late_calls: -1 },
    District { post: 64, calls: 1, weighted_time: 36 },
  ]
}

// The lowest of an area's nearest posts, or -1 if it has no route.
fn serving(town: Town, posts: [Int], area: Int) -> Int {
  routed = posts.filter(post => town.times[post][area] != no_route)
  routed.min_by(post => town.times[post][area]) else -1
}

// A whole series of updates is kept at once, so this is what limits its memory.
test "an update has at most two district entries for each area that changes posts" (
  recipe: Recipe,
  count: u8,
  is_swap: Bool,
) {
  town = recipe.town()
  matrix = Matrix.new(town.times, town.calls)
  posts = towns.some_posts(town, recipe.seed, count)
  before = posts.first_items(max(posts.size - 1, 0)).sorted()
  after = posts.last_items(max(posts.size - Int(is_swap), 0)).sorted()
  changed = List
    .filled_by(town.calls.size, area => area)
    .count(area => serving(town, before, area) != serving(town, after, area))

  strips = List.filled_by(matrix.tiling.areas.size.ceil_div(strip_size), strip => {
    updates_of(matrix, strip, [before, after], [[], differences(before, after)], 300)
  })

  expect strips.sum(updates => updates[1].districts.size) <= 2 * changed
}

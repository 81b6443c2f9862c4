// How well a set of posts serves each area, in the caller's terms.
//
// One plan's posts are mostly the last one's, so a series of them is worked out as updates.

import masks
import parallel
import cpu/simd512
import ./cover { Contenders, Cover, tiles_touched }
import ./matrix { Matrix }
import ./tiles { Areas, Calls, Sign, Times, no_route, strip_size, tile_size }

// One thread puts together this many services in a row, each from the one before.
const run_size = 10

pub data Service {
  // The sum, over all areas, of calls times travel time. This is what the search lowers.
  cost: Int,

  // Each area's travel time from its nearest open post, or no_route.
  times: List<u16>,

  // One for each open post, in rising order of post.
  districts: List<District>,

  // The areas whose time is over the reach, or that have no route, in rising order.
  out_of_reach: List<Int>,
}

// The totals of the areas that are nearest to one post. A tie goes to the lowest post, and an area
// with no route is in no district.
pub data District { post: Int, calls: Int = 0, weighted_time: Int = 0 }

// How one strip's service differs from what the set of posts before gave it. The cost and the
// districts are amounts to add, and a post may have several.
data Update { cost: Int = 0, tiles: List<TileTimes> = [], districts: List<District> = [] }
data TileTimes { tile: Int, times: Times }

// `posts` are in rising order.
pub fn describe(matrix: Matrix, posts: [Int], reach: u16) -> Service {
  var services = describe_each(matrix, [posts.list()], reach)
  services.remove(0)
}

// Describes each set of posts. Each is in rising order.
pub fn describe_each(matrix: Matrix, sets: [List<Int>], reach: u16) -> List<Service> {
  moved =
    List.filled_by(sets.size, at => if at == 0 { [] } else { differences(sets[at - 1], sets[at]) })
  strips = parallel.filled_by(matrix.tiling.areas.size.ceil_div(strip_size), strip => {
    updates_of(matrix, strip, sets, moved)
  })

  runs = parallel.filled_by(sets.size.ceil_div(run_size), run => {
    services_from(run * run_size, matrix, sets.first_items((run + 1) * run_size), strips, reach)
  })

  var services = List<Service>()
  for run in take runs { services.append(run) }
  services
}

// The posts that are in just one of two sets.
fn differences(before: [Int], after: [Int]) -> List<Int> {
  before.filter(post => not has(after, post)) + after.filter(post => not has(before, post))
}

fn has(rising: [Int], post: Int) -> Bool {
  rising.get(rising.partition_point(other => other < post)) == post
}

// Follows one strip through the sets. `moved` has the posts that opened or closed to make each.
simd fn updates_of(
  matrix: Matrix,
  strip: Size,
  sets: [List<Int>],
  moved: [List<Int>],
) -> List<Update> {
  simd512.enable()
  count = matrix.tiling.areas.chunk_up_to(strip, strip_size).size
  var covers = List.filled(count, Cover {})
  var horizons = [no_route; strip_size]
  var costs = [0; strip_size]
  var contenders = Contenders.new(:nearest), updates = List.filled(sets.size, Update {})
  for number, edit update in updates {
    var touched = if number == 0 { masks.bitmask_x32(at => at < count) } else { 0 }
    for post in moved[number] { touched |= tiles_touched(matrix, post, strip, horizons) }

    if touched == 0 { continue }

    contenders.find(matrix, sets[number], strip, touched)
    update.tiles.reserve_exact(touched.count_ones())
    tiles.each_bit(touched, at => {
      tile = strip * strip_size + at
      after = contenders.cover(matrix, at)
      update.tiles.push(TileTimes { tile, times: after.first })
      if matrix.tiling.calls.get(tile) is some(calls) {
        cost = after.cost(calls)
        update.cost += cost - replace(edit costs[at], cost)
        add_districts(edit update.districts, covers[at], calls, -1)
        add_districts(edit update.districts, after, calls, 1)
      }

      horizons[at] = tiles.longest(after.first)
      covers[at] = after
    })
  }

  updates
}

inline fn add_districts(edit districts: List<District>, served: Cover, calls: Calls, sign: Sign) {
  served.each_district(masks.bitmask_x64(lane => served.first[lane] != no_route), (post, lanes) => {
    counts = tiles.only(lanes, calls, 0)
    var total = 0
    for lane in 0..tile_size { total += counts[lane] }
    districts.push(District {
      post,
      calls: sign * total,
      weighted_time: sign * served.cost(counts),
    })
  })
}

// Adds up the strips' updates, and returns the service of each set from number `first` on.
fn services_from(
  first: Size,
  matrix: Matrix,
  sets: [List<Int>],
  strips: [List<Update>],
  reach: u16,
) -> List<Service> {
  areas = matrix.tiling.areas
  var times = List.filled(matrix.tiling.area_count, u16(0)), is_set = List.filled(areas.size, false)
  for updates in strips {
    for update in reverse updates[..first] {
      for change in update.tiles {
        if not replace(edit is_set[change.tile], true) {
          scatter(change.times, areas[change.tile], edit times)
        }
      }
    }
  }

  var districts = List.filled_by(matrix.post_count, post => District { post })
  var cost = 0, services = List<Service>()
  for number, posts in sets {
    for updates in strips {
      update = updates[number]
      cost += update.cost
      for change in update.districts {
        districts[change.post].calls += change.calls
        districts[change.post].weighted_time += change.weighted_time
      }

      if number < first { continue }
      for change in update.tiles { scatter(change.times, areas[change.tile], edit times) }
    }

    if number < first { continue }
    services.push(Service {
      cost,
      districts: posts.map(post => districts[post]),
      out_of_reach: areas_over(times, min(reach, no_route - 1)),
      times: if number == sets.size - 1 { times.take() } else { copy times },
    })
  }

  services
}

fn scatter(times: Times, areas: Areas, edit by_area: [u16]) {
  for lane, area in areas { by_area[area] = times[lane] }
}

simd fn areas_over(times: [u16], limit: u16) -> List<Int> {
  simd512.enable()
  var areas = List<Int>()
  areas.reserve_exact(times.count(time => time > limit))
  whole = times.size / 64 * 64
  for start in 0..whole by 64 {
    over = masks.bitmask_x64(at => times[start + at] > limit)
    tiles.each_lane(over, at => areas.push(start + at))
  }

  for area in whole..times.size {
    if times[area] > limit { areas.push(area) }
  }

  areas
}

// Why a series of updates adds up to each set's true service.

part of describer

// One of the numbers in a service that's a sum over areas.
spec type Total = travel_cost | calls_in_reach | calls(Int) | weighted_time(Int) | late_calls(Int)

spec fn Total.is_real(self, post_count: Int) -> Bool {
  match self {
    :travel_cost | :calls_in_reach => true
    :calls(post) | :weighted_time(post) | :late_calls(post) => 0 <= post < post_count
  }
}

// What each of an area's calls adds to a total.
spec fn term(input: Input, posts: [Int], reach: u16, total: Total, area: Int) -> Int {
  match total {
    :travel_cost => input.time_from(posts, area)
    :calls_in_reach => Int(not is_late(input.time_from(posts, area), reach))
    :calls(post) => Int(input.serves(posts, post, area))
    :weighted_time(post) => if input.serves(posts, post, area) { input.time(post, area) } else { 0 }
    :late_calls(post) =>
      Int(input.serves(posts, post, area) and is_late(input.time(post, area), reach))
  }
}

// The true totals of one of the sets. Before the first set, they're all 0.
spec fn true_total(input: Input, sets: [List<Int>], number: Int, reach: u16, total: Total) -> Int {
  posts = sets.get(number) else return 0
  input.weighted(area => term(input, posts, reach, total, area))
}

spec fn tile_total(
  matrix: Matrix,
  tile: Int,
  sets: [List<Int>],
  number: Int,
  reach: u16,
  total: Total,
) -> Int {
  opaque

  claim (tile < matrix.tile_count() and number >= 0) or result == 0

  posts = sets.get(number) else return 0
  matrix.tiling.weighted(tile, area => term(matrix.input, posts, reach, total, area))
}

spec fn total_before(
  matrix: Matrix,
  strip: Int,
  sets: [List<Int>],
  number: Int,
  reach: u16,
  total: Total,
) -> Int {
  range_list(0, strip * strip_size)
    .sum(tile => tile_total(matrix, tile, sets, number, reach, total))
}

spec fn strip_total(
  matrix: Matrix,
  strip: Int,
  sets: [List<Int>],
  number: Int,
  reach: u16,
  total: Total,
) -> Int {
  claim number >= 0 or result == 0

  total_before(matrix, strip + 1, sets, number, reach, total)
    - total_before(matrix, strip, sets, number, reach, total)
}

proof fn strips_add_up(matrix: Matrix, sets: [List<Int>], number: Int, reach: u16, total: Total) {
  spec strips = matrix.tiling.areas.size.ceil_div(strip_size)

  require number < sets.size

  claim total_before(matrix, strips, sets, number, reach, total)
    == true_total(matrix.input, sets, number, reach, total)

  if sets.get(number) is some(posts) {
    tiling.sum_by_tiles(
      matrix.tiling,
      matrix.input.calls,
      area => term(matrix.input, posts, reach, total, area),
    )
    prove range_list(matrix.tile_count(), strips * strip_size)
        .sum(tile => tile_total(matrix, tile, sets, number, reach, total))
      == 0
    prove every tile in 0..matrix.tile_count() {
      tile_total(matrix, tile, sets, number, reach, total)
        == matrix.tiling.weighted(tile, area => term(matrix.input, posts, reach, total, area))
    }
  }
}

// What the code's records hold of each total.

spec fn district_amount(district: District, total: Total) -> Int {
  match total {
    :calls_in_reach => district.calls - district.late_calls
    :calls(post) if post == district.post => district.calls
    :weighted_time(post) if post == district.post => district.weighted_time
    :late_calls(post) if post == district.post => district.late_calls
    else => 0
  }
}

spec fn listed(districts: [District], total: Total) -> Int {
  claim total is not :travel_cost or result == 0

  districts.sum(district => district_amount(district, total))
}

spec fn Update.amount(self, total: Total) -> Int {
  if total is :travel_cost { @travel_cost } else { listed(@districts, total) }
}

spec fn Totals.amount(self, total: Total) -> Int {
  match total {
    :travel_cost => @travel_cost
    :calls_in_reach => @calls_in_reach
    :calls(post) => @districts.get(post)?.calls else 0
    :weighted_time(post) => @districts.get(post)?.weighted_time else 0
    :late_calls(post) => @districts.get(post)?.late_calls else 0
  }
}

spec fn covered_lane(
  cover: Cover,
  calls: Calls,
  lanes: u64,
  reach: u16,
  total: Total,
  lane: Int,
) -> Int {
  if not has_bit(lanes, lane) or cover.first[lane] == no_route { return 0 }
  if total == :calls(cover.nearest[lane]) { return calls[lane] }
  if is_late(cover.first[lane], reach) {
    if total == :late_calls(cover.nearest[lane]) { return calls[lane] }
  } else if total is :calls_in_reach {
    return calls[lane]
  }

  if total == :weighted_time(cover.nearest[lane]) {
    Int(calls[lane]) * cover.first[lane]
  } else {
    0
  }
}

spec fn covered(cover: Cover, calls: Calls, lanes: u64, reach: u16, total: Total) -> Int {
  all_lanes().sum(lane => covered_lane(cover, calls, lanes, reach, total, lane))
}

proof fn covered_splits(
  cover: Cover,
  calls: Calls,
  both: u64,
  one: u64,
  other: u64,
  reach: u16,
  total: Total,
) {
  require every lane in 0..tile_size {
    Int(has_bit(both, lane)) == Int(has_bit(one, lane)) + Int(has_bit(other, lane))
  }

  claim covered(cover, calls, both, reach, total)
    == covered(cover, calls, one, reach, total) + covered(cover, calls, other, reach, total)
}

proof fn unchanged_lanes_cancel(
  before: Cover,
  after: Cover,
  calls: Calls,
  changed: u64,
  reach: u16,
) {
  spec all = u64.max_value()

  require every lane in 0..tile_size {
    has_bit(changed, lane)
      or (before.first[lane] == after.first[lane] and before.nearest[lane] == after.nearest[lane])
  }

  claim every total: Total {
    covered(after, calls, all, reach, total) - covered(before, calls, all, reach, total)
      == covered(after, calls, changed, reach, total)
        - covered(before, calls, changed, reach, total)
  }
}

spec fn Served.amount(self, tiling: Tiling, tile: Int, reach: u16, total: Total) -> Int {
  calls = tiling.calls.get(tile) else return 0
  if total is :travel_cost {
    @travel_cost
  } else {
    covered(@cover, calls, u64.max_value(), reach, total)
  }
}

spec fn amount_at(
  served: [Served],
  tiling: Tiling,
  strip: Int,
  tile: Int,
  reach: u16,
  total: Total,
) -> Int {
  opaque

  found = served.get(tile - strip * strip_size) else return 0
  found.amount(tiling, tile, reach, total)
}

spec fn tiles_of(strip: Int) -> List<Int> {
  range_list(strip * strip_size, (strip + 1) * strip_size)
}

spec fn amount_in(served: [Served], tiling: Tiling, strip: Int, reach: u16, total: Total) -> Int {
  opaque

  tiles_of(strip).sum(tile => amount_at(served, tiling, strip, tile, reach, total))
}

proof fn one_tile_changes(
  before: [Served],
  after: [Served],
  tiling: Tiling,
  strip: Int,
  at: masks.Lane32,
  reach: u16,
  total: Total,
) {
  spec tile = strip * strip_size + at

  require before.size == strip_size, after.size == strip_size
  require every other in 0..strip_size { other == at or before[other] == after[other] }

  claim amount_in(after, tiling, strip, reach, total)
      - amount_in(before, tiling, strip, reach, total)
    == after[at].amount(tiling, tile, reach, total) - before[at].amount(tiling, tile, reach, total)

  sum_differs_at(
    tiles_of(strip),
    at,
    other => amount_at(after, tiling, strip, other, reach, total),
    other => amount_at(before, tiling, strip, other, reach, total),
  )
}

proof fn nothing_is_served(served: [Served], matrix: Matrix, strip: Int, reach: u16) {
  require every found in served { found == Served {} }
  claim every total: Total { amount_in(served, matrix.tiling, strip, reach, total) == 0 } by {
    prove every tile in tiles_of(strip) {
      amount_at(served, matrix.tiling, strip, tile, reach, total) == 0
    }
  }
}

// When a tile's service is current.

spec fn Served.has_its_travel_cost(self, tiling: Tiling, tile: Int) -> Bool {
  calls = tiling.calls.get(tile) else return true
  @travel_cost == all_lanes().sum(lane => Int(calls[lane]) * @cover.first[lane])
}

spec fn is_served(found: Nearest, horizon: u16, input: Input, posts: [Int], area: Int) -> Bool {
  found.first == input.time_from(posts, area)
    and found.first <= horizon
    and (found.first == no_route or input.serves(posts, found.post, area))
}

spec fn Served.is_current(self, horizon: u16, matrix: Matrix, tile: Int, posts: [Int]) -> Bool {
  opaque

  @has_its_travel_cost(matrix.tiling, tile) and every lane in 0..tile_size {
    is_served(@cover.at(lane), horizon, matrix.input, posts, matrix.tiling.area(tile, lane))
  }
}

// All of a strip's tiles are current, but for the `stale` ones.
spec fn is_current(
  served: [Served],
  horizons: Horizons,
  matrix: Matrix,
  strip: Int,
  posts: [Int],
  stale: u32,
) -> Bool {
  served.size == strip_size and every at in 0..strip_size {
    tile = strip * strip_size + at
    has_bit(stale, at)
      or tile >= matrix.tiling.areas.size
      or served[at].is_current(horizons[at], matrix, tile, posts)
  }
}

proof fn cover_is_current(
  served: Served,
  horizon: u16,
  matrix: Matrix,
  tile: Int,
  posts: [Int],
  depth: Depth,
) {
  require served.cover.is_true(matrix, posts, tile, depth),
    served.cover.favors_lowest(matrix, posts, tile)
  require served.has_its_travel_cost(matrix.tiling, tile),
    every lane in 0..tile_size { served.cover.first[lane] <= horizon }
  claim served.is_current(horizon, matrix, tile, posts)
  claim every lane in 0..tile_size {
    served.cover.first[lane] == matrix.input.time_from(posts, matrix.tiling.area(tile, lane))
  }
}

proof fn amount_is_true(
  served: Served,
  horizon: u16,
  matrix: Matrix,
  tile: Int,
  posts: [Int],
  reach: u16,
  total: Total,
) {
  require 0 <= tile < matrix.tile_count(), served.is_current(horizon, matrix, tile, posts)
  claim served.amount(matrix.tiling, tile, reach, total)
    == matrix.tiling.weighted(tile, area => term(matrix.input, posts, reach, total, area))

  calls = matrix.tiling.calls[tile]
  prove every lane in 0..tile_size {
    matrix.tiling.calls_at(tile, lane)
        * term(matrix.input, posts, reach, total, matrix.tiling.area(tile, lane))
      == if total is :travel_cost {
        Int(calls[lane]) * served.cover.first[lane]
      } else {
        covered_lane(served.cover, calls, u64.max_value(), reach, total, lane)
      }
  } by {
    term_is_true(
      served.cover.at(lane),
      horizon,
      matrix.input,
      posts,
      matrix.tiling.area(tile, lane),
      reach,
      total,
    )
  }
}

proof fn term_is_true(
  found: Nearest,
  horizon: u16,
  input: Input,
  posts: [Int],
  area: Int,
  reach: u16,
  total: Total,
) {
  require is_served(found, horizon, input, posts, area)
  claim term(input, posts, reach, total, area) == match total {
    :travel_cost => found.first
    :calls_in_reach => Int(not is_late(found.first, reach))
    :late_calls(post) => Int(post == found.post and found.first != no_route and found.first > reach)
    :calls(post) => Int(post == found.post and found.first != no_route)
    :weighted_time(post) => if post == found.post and found.first != no_route {
      found.first
    } else {
      0
    }
  }
}

proof fn amounts_are_true(
  served: [Served],
  horizons: Horizons,
  matrix: Matrix,
  strip: Size,
  sets: [List<Int>],
  number: Size,
  reach: u16,
  total: Total,
) {
  require number < sets.size, is_current(served, horizons, matrix, strip, sets[number], 0)
  claim amount_in(served, matrix.tiling, strip, reach, total)
    == strip_total(matrix, strip, sets, number, reach, total)

  prove every tile in tiles_of(strip) {
    amount_at(served, matrix.tiling, strip, tile, reach, total)
      == tile_total(matrix, tile, sets, number, reach, total)
  } by {
    at = tile - strip * strip_size
    if tile < matrix.tile_count() {
      amount_is_true(served[at], horizons[at], matrix, tile, sets[number], reach, total)
    }
  }
}

// Why the tiles that no moved post is near can be skipped.

spec fn are_real(touched: u32, matrix: Matrix, strip: Int) -> Bool {
  every at in 0..strip_size {
    not has_bit(touched, at) or strip * strip_size + at < matrix.tiling.areas.size
  }
}

spec fn are_beyond(
  matrix: Matrix,
  moved: [Int],
  strip: Int,
  horizons: Horizons,
  touched: u32,
) -> Bool {
  every at in 0..strip_size {
    tile = strip * strip_size + at
    has_bit(touched, at)
      or tile >= matrix.tiling.areas.size
      or every post in moved { matrix.is_beyond(post, tile, horizons[at]) }
  }
}

// Two of the sets give a tile the same times.
spec fn is_unchanged(
  matrix: Matrix,
  tile: Int,
  sets: [List<Int>],
  earlier: Int,
  later: Int,
) -> Bool {
  tile >= matrix.tiling.areas.size
    or (0 <= earlier <= later < sets.size
      and has_same_times(matrix, tile, sets[earlier], sets[later]))
}

spec fn has_same_times(matrix: Matrix, tile: Int, before: [Int], after: [Int]) -> Bool {
  every lane in 0..tile_size {
    area = matrix.tiling.area(tile, lane)
    matrix.input.time_from(before, area) == matrix.input.time_from(after, area)
  }
}

proof fn area_stays_served(
  found: Nearest,
  horizon: u16,
  input: Input,
  before: [Int],
  after: [Int],
  moved: [Int],
  area: Int,
) {
  require is_served(found, horizon, input, before, area), differ_by(before, after, moved)
  require every post in moved { input.time(post, area) > min(horizon, no_route - 1) }
  claim is_served(found, horizon, input, after, area)
}

proof fn tile_stays_current(
  served: Served,
  horizon: u16,
  matrix: Matrix,
  tile: Int,
  before: [Int],
  after: [Int],
  moved: [Int],
) {
  require served.is_current(horizon, matrix, tile, before), differ_by(before, after, moved)
  require every post in moved { matrix.is_beyond(post, tile, horizon) }
  claim served.is_current(horizon, matrix, tile, after)
    and has_same_times(matrix, tile, before, after)

  prove every lane in 0..tile_size {
    area = matrix.tiling.area(tile, lane)
    is_served(served.cover.at(lane), horizon, matrix.input, after, area)
      and matrix.input.time_from(before, area) == matrix.input.time_from(after, area)
  } by {
    area_stays_served(
      served.cover.at(lane),
      horizon,
      matrix.input,
      before,
      after,
      moved,
      matrix.tiling.area(tile, lane),
    )
  }
}

proof fn untouched_stay_current(
  served: [Served],
  horizons: Horizons,
  matrix: Matrix,
  strip: Int,
  before: [Int],
  after: [Int],
  moved: [Int],
  touched: u32,
) {
  require is_current(served, horizons, matrix, strip, before, 0), differ_by(before, after, moved)
  require are_beyond(matrix, moved, strip, horizons, touched)
  claim every at in 0..strip_size {
    tile = strip * strip_size + at
    has_bit(touched, at)
      or tile >= matrix.tiling.areas.size
      or (served[at].is_current(horizons[at], matrix, tile, after)
        and has_same_times(matrix, tile, before, after))
  } by {
    tile_stays_current(
      served[at],
      horizons[at],
      matrix,
      strip * strip_size + at,
      before,
      after,
      moved,
    )
  }
}

// What the strips hand to the threads that put services together.

spec fn TileTimes.is_true(self, matrix: Matrix, strip: Int, posts: [Int]) -> Bool {
  tile = strip * strip_size + @at
  tile < matrix.tiling.areas.size and every lane in 0..tile_size {
    @times[lane] == matrix.input.time_from(posts, matrix.tiling.area(tile, lane))
  }
}

spec fn Update.lists(self, at: Int) -> Bool {
  any change in @tiles { change.at == at }
}

spec fn Update.is_true(
  self,
  matrix: Matrix,
  strip: Int,
  sets: [List<Int>],
  number: Int,
  reach: u16,
) -> Bool {
  opaque

  0 <= number < sets.size
    and (every total: Total {
      @amount(total)
        == strip_total(matrix, strip, sets, number, reach, total)
          - strip_total(matrix, strip, sets, number - 1, reach, total)
    })
    and (every change in @tiles { change.is_true(matrix, strip, sets[number]) })
    and (every at in 0..strip_size {
      @lists(at) or is_unchanged(matrix, strip * strip_size + at, sets, number - 1, number)
    })
}

spec fn are_updates(strips: [List<Update>], matrix: Matrix, sets: [List<Int>], reach: u16) -> Bool {
  strips.size == matrix.tiling.areas.size.ceil_div(strip_size) and every strip, updates in strips {
    updates.size == sets.size
      and every number, update in updates { update.is_true(matrix, strip, sets, number, reach) }
  }
}

spec fn Totals.is_true(self, matrix: Matrix, sets: [List<Int>], number: Int, reach: u16) -> Bool {
  @districts.size == matrix.post_count
    and (every post, district in @districts { district.post == post })
    and every total: Total {
      not total.is_real(matrix.post_count)
        or @amount(total) == true_total(matrix.input, sets, number, reach, total)
    }
}

// Putting the times in the caller's order.

spec fn is_right(times: [u16], input: Input, posts: [Int], area: Int) -> Bool {
  times.get(area) == input.time_from(posts, area)
}

spec fn are_times(times: [u16], input: Input, posts: [Int]) -> Bool {
  times.size == input.calls.size
    and every area, time in times { time == input.time_from(posts, area) }
}

spec fn has_tile(times: [u16], matrix: Matrix, posts: [Int], tile: Int) -> Bool {
  tile >= matrix.tiling.areas.size or every lane in 0..tile_size {
    is_right(times, matrix.input, posts, matrix.tiling.area(tile, lane))
  }
}

spec fn spoils_none(before: [u16], after: [u16], input: Input, posts: [Int]) -> Bool {
  every area in 0..before.size {
    not is_right(before, input, posts, area) or is_right(after, input, posts, area)
  }
}

spec fn has_unchanged(times: [u16], input: Input, before: [Int], after: [Int]) -> Bool {
  every area in 0..times.size {
    input.time_from(before, area) != input.time_from(after, area)
      or is_right(times, input, after, area)
  }
}

proof fn tiles_give_every_time(times: [u16], matrix: Matrix, posts: [Int]) {
  require times.size == matrix.tiling.area_count
  require every tile in 0..matrix.tiling.areas.size { has_tile(times, matrix, posts, tile) }
  claim are_times(times, matrix.input, posts)
}

spec fn over_before(times: [u16], limit: u16, end: Int) -> List<Int> {
  range_list(0, end).filter(area => (times.get(area) else 0) > limit)
}

proof fn none_are_over(times: [u16], limit: u16, start: Size, from: Int, to: Int) {
  require 0 <= from <= to,
    start + to <= times.size,
    every at in from..to { times[start + at] <= limit }
  decreases to
  claim over_before(times, limit, start + to) == over_before(times, limit, start + from)

  if from < to { none_are_over(times, limit, start, from, to - 1) }
}

// The services are those of the sets from number `first` on.
spec fn are_true(
  services: [Service],
  input: Input,
  late: Lateness,
  sets: [List<Int>],
  first: Int,
) -> Bool {
  0 <= first <= sets.size - services.size
    and every at, found in services { found.is_true(input, late, sets[first + at]) }
}

proof fn the_rest_are_late(input: Input, posts: [Int], reach: u16) {
  claim input.late_calls(posts, reach)
    == input.calls.sum() - input.weighted(area => term(input, posts, reach, :calls_in_reach, area))
}

proof fn parts_make_a_service(
  found: Service,
  totals: Totals,
  matrix: Matrix,
  late: Lateness,
  sets: [List<Int>],
  number: Size,
) {
  require number < sets.size, totals.is_true(matrix, sets, number, late.reach)
  require found.cost == totals.travel_cost + Int(late.penalty) * found.late_calls
  require found.travel_cost == totals.travel_cost, found.total_calls == matrix.total_calls
  require found.late_calls == matrix.total_calls - totals.calls_in_reach
  require found.districts.size == sets[number].size
  require every at, post in sets[number] { totals.districts.get(post) == found.districts[at] }
  require are_times(found.times, matrix.input, sets[number])
  require found.out_of_reach
    == over_before(found.times, last_in_reach(late.reach), found.times.size)
  claim found.is_true(matrix.input, late, sets[number])

  prove totals.amount(:travel_cost) == matrix.input.travel_cost(sets[number])
  prove totals.amount(:calls_in_reach)
    == true_total(matrix.input, sets, number, late.reach, :calls_in_reach)

  the_rest_are_late(matrix.input, sets[number], late.reach)
  prove every at, district in found.districts {
    district.post == sets[number][at] and district.is_true(matrix.input, sets[number], late.reach)
  } by {
    district_is_true(totals, matrix, sets, number, late.reach, sets[number][at])
  }
}

proof fn district_is_true(
  totals: Totals,
  matrix: Matrix,
  sets: [List<Int>],
  number: Size,
  reach: u16,
  post: Int,
) {
  require number < sets.size,
    totals.is_true(matrix, sets, number, reach),
    0 <= post < totals.districts.size
  claim totals.districts[post].is_true(matrix.input, sets[number], reach)

  (input, posts, district) = (matrix.input, sets[number], totals.districts[post])
  prove totals.amount(:calls(post)) == true_total(input, sets, number, reach, :calls(post))
  prove district.calls == input.weighted(area => Int(input.serves(posts, post, area)))
  prove totals.amount(:weighted_time(post))
    == true_total(input, sets, number, reach, :weighted_time(post))

  prove totals.amount(:late_calls(post))
    == true_total(input, sets, number, reach, :late_calls(post))
  prove district.late_calls == input.weighted(area => {
    Int(input.serves(posts, post, area) and is_late(input.time(post, area), reach))
  })
}

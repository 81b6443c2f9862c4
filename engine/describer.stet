// Works out the `Service` that a set of posts gives.
//
// One plan's posts are mostly the last one's, so a series of them is worked out as updates.

part proofs/describer

import masks
import parallel
import cpu/simd512
import ./cover { Contenders, Cover, Depth, Horizons, Nearest, tiles_touched }
import ./lateness { Lateness }
import ./matrix { Matrix }
import ./model { Input, differ_by, is_late, is_rising }
import ./proofs/adding
import ./service { District, Service }
import ./sizes { strip_size, tile_size }
import ./tiling { Tiling }
import ./vectors { Calls, Sign, Times, all_lanes, last_in_reach, no_route, signed }

// One thread puts together this many services in a row, each from the one before.
const batch_size = 10

// How one strip's service differs from what the set of posts before gave it. The travel cost and
// the districts are amounts to add, and a post may have several.
data Update { travel_cost: Int = 0, tiles: List<TileTimes> = [], districts: List<District> = [] }

// A tile's new times, by its place in the strip.
data TileTimes { at: masks.Lane32, times: Times }

// One tile's service from the latest set of posts.
data Served { cover: Cover = Cover {}, travel_cost: Int = 0 }

// The sum of some updates. There's a district for each post.
data Totals { travel_cost: Int = 0, calls_in_reach: Int = 0, districts: List<District> }

pub fn describe(matrix: Matrix, late: Lateness, posts: [Int]) -> Service {
  proved require is_rising(posts)
  claim result.is_true(matrix.input, late, posts)

  var services = describe_each(matrix, late, [posts.list()])
  services.remove(0)
}

pub fn describe_each(matrix: Matrix, late: Lateness, sets: [List<Int>]) -> List<Service> {
  proved require every posts in sets { is_rising(posts) }
  claim result.size == sets.size
  claim every at, found in result { found.is_true(matrix.input, late, sets[at]) }

  moved =
    List.filled_by(sets.size, at => if at == 0 { [] } else { differences(sets[at - 1], sets[at]) })
  strips = parallel.filled_by(matrix.tiling.areas.size.ceil_div(strip_size), strip => {
    updates_of(matrix, strip, sets, moved, late.reach)
  })

  batches = parallel.filled_by(sets.size.ceil_div(batch_size), batch => {
    services_from(
      batch * batch_size,
      min((batch + 1) * batch_size, sets.size),
      matrix,
      late,
      sets,
      strips,
    )
  })

  var services = List<Service>()
  for number, batch in take batches {
    invariant services.size == min(number * batch_size, sets.size)

    services.append(batch)
  }

  services
}

// The posts that are in just one of two sets.
fn differences(before: [Int], after: [Int]) -> List<Int> {
  claim differ_by(before, after, result)

  before.filter(post => not has(after, post)) + after.filter(post => not has(before, post))
}

fn has(rising: [Int], post: Int) -> Bool {
  claim if result { rising.has(post) }

  rising.get(rising.partition_point(other => other < post)) == post
}

// Follows one strip through the sets. `moved` has the posts that opened or closed to make each.
simd fn updates_of(
  matrix: Matrix,
  strip: Size,
  sets: [List<Int>],
  moved: [List<Int>],
  reach: u16,
) -> List<Update> {
  proved require moved.size == sets.size, every posts in sets { is_rising(posts) }
  proved require every at in 1..sets.size { differ_by(sets[at - 1], sets[at], moved[at]) }
  claim result.size == sets.size
  claim every number, update in result { update.is_true(matrix, strip, sets, number, reach) }

  simd512.enable()
  real = masks.bitmask_x32(at => strip * strip_size + at < matrix.tiling.areas.size)
  var served = List.filled(strip_size, Served {}), horizons = [no_route; strip_size]
  var contenders = Contenders.new(:nearest), updates = List<Update>()
  proof nothing_is_served(served, matrix, strip, reach)
  for number, posts in sets {
    invariant updates.size == number and served.size == strip_size

    // Each tile has the last set's service, even if that set's moves skipped it.
    invariant number == 0 or is_current(served, horizons, matrix, strip, sets[number - 1], 0)

    invariant every total: Total {
      amount_in(served, matrix.tiling, strip, reach, total)
        == strip_total(matrix, strip, sets, number - 1, reach, total)
    }

    var touched = real
    if number > 0 {
      touched = touched_by(matrix, moved[number], strip, horizons, real)
      proof untouched_stay_current(
        served,
        horizons,
        matrix,
        strip,
        sets[number - 1],
        posts,
        moved[number],
        touched,
      )
    }

    update =
      advance(matrix, posts, reach, strip, touched, edit contenders, edit served, edit horizons)
    prove every total: Total {
      amount_in(served, matrix.tiling, strip, reach, total)
        == strip_total(matrix, strip, sets, number, reach, total)
    } by {
      amounts_are_true(served, horizons, matrix, strip, sets, number, reach, total)
    }

    updates.push(update)
  }

  updates
}

// Those of the `real` tiles whose covers may change if some posts open or close.
inline fn touched_by(
  matrix: Matrix,
  moved: [Int],
  strip: Size,
  horizons: Horizons,
  real: u32,
) -> u32 {
  proved require every at in 0..strip_size {
    has_bit(real, at) == (strip * strip_size + at < matrix.tiling.areas.size)
  }

  claim are_real(result, matrix, strip) and are_beyond(matrix, moved, strip, horizons, result)

  var touched: u32 = 0
  for post in moved {
    near = tiles_touched(matrix, post, strip, horizons)

    touched |= near
  }

  touched & real
}

// Covers the touched tiles of a strip again, and returns what changed.
inline fn advance(
  matrix: Matrix,
  posts: [Int],
  reach: u16,
  strip: Size,
  touched: u32,
  edit contenders: Contenders,
  edit served: [Served],
  edit horizons: Horizons,
) -> Update {
  proved require is_rising(posts), served.size == strip_size, are_real(touched, matrix, strip)
  proved require is_current(served, horizons, matrix, strip, posts, touched)
  claim is_current(served, horizons, matrix, strip, posts, 0)
  claim every total: Total {
    result.amount(total)
      == amount_in(served, matrix.tiling, strip, reach, total)
        - amount_in(old served, matrix.tiling, strip, reach, total)
  }

  claim every change in result.tiles { change.is_true(matrix, strip, posts) }
  claim every at in 0..strip_size { not has_bit(touched, at) or result.lists(at) }

  var update = Update {}
  if touched == 0 { return update }

  contenders.find(matrix, posts, strip, touched)
  update.tiles.reserve_exact(touched.count_ones())
  spec start = served
  var left = touched
  while left != 0 {
    decreases left
    invariant every at in 0..strip_size {
      if has_bit(left, at) {
        has_bit(touched, at)
      } else {
        not has_bit(touched, at) or update.lists(at)
      }
    }

    at = vectors.take_bit(edit left)
    tile = strip * strip_size + at
    after = contenders.cover(matrix, at)
    spec before = served
    served[at].change_to(after, matrix.tiling, tile, reach, edit update)
    horizons[at] = vectors.longest(after.first)
    proof cover_is_current(served[at], horizons[at], matrix, tile, posts, contenders.depth)
    prove every total: Total {
      update.amount(total)
        == amount_in(served, matrix.tiling, strip, reach, total)
          - amount_in(start, matrix.tiling, strip, reach, total)
    } by {
      one_tile_changes(before, served, matrix.tiling, strip, at, reach, total)
    }

    update.tiles.push(TileTimes { at, times: after.first })
  }

  update
}

inline fn Served.change_to(
  edit self,
  after: Cover,
  tiling: Tiling,
  tile: Int,
  reach: u16,
  edit update: Update,
) {
  claim @cover == after and @has_its_travel_cost(tiling, tile) and update.tiles == old update.tiles
  claim every total: Total {
    update.amount(total)
      == (old update).amount(total)
        + @amount(tiling, tile, reach, total)
        - (old self).amount(tiling, tile, reach, total)
  }

  if tiling.calls.get(tile) is some(calls) {
    travel_cost = after.travel_cost(calls)
    update.travel_cost += travel_cost - replace(edit @travel_cost, travel_cost)

    // The other lanes would cancel out, and every update of a series is kept until its end.
    changed = changed_lanes(@cover, after)
    add_districts(edit update.districts, @cover, calls, changed, reach, -1)
    add_districts(edit update.districts, after, calls, changed, reach, 1)
    proof unchanged_lanes_cancel(@cover, after, calls, changed, reach)
  }

  @cover = after
}

inline fn changed_lanes(before: Cover, after: Cover) -> u64 {
  moved = masks.bitmask_x64(lane => before.nearest[lane] != after.nearest[lane])
  vectors.either(moved, vectors.differing(before.first, after.first))
}

inline fn add_districts(
  edit districts: List<District>,
  cover: Cover,
  calls: Calls,
  wanted: u64,
  reach: u16,
  sign: Sign,
) {
  claim every total: Total {
    listed(districts, total)
      == listed(old districts, total) + signed(sign, covered(cover, calls, wanted, reach, total))
  }

  spec start = districts
  var left = vectors.both(wanted, masks.bitmask_x64(lane => cover.first[lane] != no_route))

  while left != 0 {
    decreases left
    invariant every lane in 0..tile_size {
      not has_bit(left, lane) or cover.first[lane] != no_route
    }

    invariant every total: Total {
      listed(districts, total)
        == listed(start, total) + signed(
          sign,
          covered(cover, calls, wanted, reach, total) - covered(cover, calls, left, reach, total),
        )
    }

    spec before = left
    (post, lanes) = cover.take_district(edit left)
    prove every total: Total {
      covered(cover, calls, before, reach, total)
        == covered(cover, calls, lanes, reach, total) + covered(cover, calls, left, reach, total)
    } by {
      covered_splits(cover, calls, before, lanes, left, reach, total)
    }

    districts.push(district_of(cover, calls, post, lanes, reach, sign))
  }

  prove every total: Total { covered(cover, calls, 0, reach, total) == 0 }
}

inline fn district_of(
  cover: Cover,
  calls: Calls,
  post: Int,
  lanes: u64,
  reach: u16,
  sign: Sign,
) -> District {
  proved require every lane in 0..tile_size {
    not has_bit(lanes, lane) or (cover.nearest[lane] == post and cover.first[lane] != no_route)
  }

  claim every total: Total {
    district_amount(result, total) == signed(sign, covered(cover, calls, lanes, reach, total))
  }

  counts = vectors.only(lanes, calls, 0)
  (sum, weighted_time) = (total_of(counts), cover.travel_cost(counts))
  over = masks.bitmask_x64(lane => cover.first[lane] > last_in_reach(reach))
  late_calls = total_of(vectors.only(over, counts, 0))
  prove covered(cover, calls, lanes, reach, :calls(post)) == sum
  prove covered(cover, calls, lanes, reach, :weighted_time(post)) == weighted_time
  prove covered(cover, calls, lanes, reach, :late_calls(post)) == late_calls
  prove covered(cover, calls, lanes, reach, :calls_in_reach) == sum - late_calls

  District {
    post,
    calls: sign * sum,
    weighted_time: sign * weighted_time,
    late_calls: sign * late_calls,
  }
}

inline fn total_of(calls: Calls) -> Int {
  claim result == all_lanes().sum(lane => Int(calls[lane]))

  var sum = 0
  for lane in 0..tile_size { sum += calls[lane] }
  sum
}

// Adds up the strips' updates, and returns the service of each set from `first` up to `end`.
fn services_from(
  first: Size,
  end: Size,
  matrix: Matrix,
  late: Lateness,
  sets: [List<Int>],
  strips: [List<Update>],
) -> List<Service> {
  proved require first <= end <= sets.size, are_updates(strips, matrix, sets, late.reach)
  claim result.size == end - first and are_true(result, matrix.input, late, sets, first)

  var totals = Totals { districts: List.filled_by(matrix.post_count, post => District { post }) }
  for number in 0..first {
    totals.add_set(strips, number, proof_only(matrix), proof_only(sets), proof_only(late.reach))
  }

  var times = List.filled(matrix.tiling.area_count, u16(0)), services = List<Service>()
  for number in first..end {
    invariant number == end
      or (times.size == matrix.tiling.area_count
        and (number == first or are_times(times, matrix.input, sets[number - 1])))

    totals.add_set(strips, number, proof_only(matrix), proof_only(sets), proof_only(late.reach))
    catch_up(
      edit times,
      matrix,
      strips,
      if number == first { 0 } else { number },
      number,
      proof_only(sets),
      proof_only(late.reach),
    )
    late_calls = matrix.total_calls - totals.calls_in_reach
    found = Service {
      cost: totals.travel_cost + Int(late.penalty) * late_calls,
      travel_cost: totals.travel_cost,
      late_calls,
      total_calls: matrix.total_calls,
      districts: sets[number].map(post => totals.districts[post]),
      out_of_reach: areas_over(times, last_in_reach(late.reach)),
      times: if number == end - 1 { times.take() } else { copy times },
    }

    proof parts_make_a_service(found, totals, matrix, late, sets, number)
    services.push(found)
  }

  services
}

fn Totals.add_set(
  edit self,
  strips: [List<Update>],
  number: Size,
  matrix: ProofOnly<Matrix>,
  sets: ProofOnly<List<List<Int>>>,
  reach: ProofOnly<u16>,
) {
  proved require number < sets.size,
    are_updates(strips, matrix, sets, reach),
    @is_true(matrix, sets, number - 1, reach)
  claim @is_true(matrix, sets, number, reach)

  spec start = self
  for strip, updates in strips {
    invariant every total: Total {
      not total.is_real(matrix.post_count)
        or @amount(total)
          == start.amount(total)
            + total_before(matrix, strip, sets, number, reach, total)
            - total_before(matrix, strip, sets, number - 1, reach, total)
    }

    prove updates[number].is_true(matrix, strip, sets, number, reach)
    @add(updates[number])
  }

  prove every total: Total {
    not total.is_real(matrix.post_count)
      or @amount(total) == true_total(matrix.input, sets, number, reach, total)
  } by {
    strips_add_up(matrix, sets, number - 1, reach, total)
  }
}

inline fn Totals.add(edit self, update: Update) {
  claim @districts.size == old @districts.size
  claim every post, district in @districts { district.post == (old @districts)[post].post }
  claim every total: Total {
    not total.is_real(@districts.size)
      or @amount(total) == (old self).amount(total) + update.amount(total)
  }

  @travel_cost += update.travel_cost
  for change in update.districts {
    @districts[change.post].calls += change.calls
    @districts[change.post].weighted_time += change.weighted_time
    @districts[change.post].late_calls += change.late_calls

    // Late calls with no route are in no district, but every call that's in reach is in one.
    @calls_in_reach += change.calls - change.late_calls
  }
}

// Brings the times up to set number `last`, from the one before `first`.
fn catch_up(
  edit times: [u16],
  matrix: Matrix,
  strips: [List<Update>],
  first: Size,
  last: Size,
  sets: ProofOnly<List<List<Int>>>,
  reach: ProofOnly<u16>,
) {
  proved require first <= last < sets.size, are_updates(strips, matrix, sets, reach)
  proved require times.size == matrix.tiling.area_count,
    first == 0 or are_times(times, matrix.input, sets[first - 1])
  claim are_times(times, matrix.input, sets[last])

  for strip, updates in strips {
    invariant every tile in 0..strip * strip_size { has_tile(times, matrix, sets[last], tile) }

    catch_up_strip(edit times, matrix, strip, updates, first, last, sets, reach)
  }

  proof tiles_give_every_time(times, matrix, sets[last])
}

// Only the latest times of each tile are written.
inline fn catch_up_strip(
  edit times: [u16],
  matrix: Matrix,
  strip: Size,
  updates: [Update],
  first: Size,
  last: Size,
  sets: ProofOnly<List<List<Int>>>,
  reach: ProofOnly<u16>,
) {
  spec posts = sets[last]

  proved require first <= last < sets.size,
    updates.size == sets.size,
    times.size == matrix.tiling.area_count
  proved require every number, update in updates {
    update.is_true(matrix, strip, sets, number, reach)
  }

  proved require first == 0 or has_unchanged(times, matrix.input, sets[first - 1], posts)
  claim spoils_none(old times, times, matrix.input, posts)
  claim every tile in strip * strip_size..(strip + 1) * strip_size {
    has_tile(times, matrix, posts, tile)
  }

  var is_set = [false; strip_size]
  for number in reverse first..last + 1 {
    invariant every at in 0..strip_size {
      tile = strip * strip_size + at
      if is_set[at] {
        has_tile(times, matrix, posts, tile)
      } else {
        is_unchanged(matrix, tile, sets, number - 1, last)
      }
    }

    spec was_set = is_set
    for done, change in updates[number].tiles {
      invariant every earlier in updates[number].tiles[..done] { is_set[earlier.at] }
      invariant every at in 0..strip_size {
        if is_set[at] {
          has_tile(times, matrix, posts, strip * strip_size + at)
        } else {
          not was_set[at]
        }
      }

      if replace(edit is_set[change.at], true) { continue }
      scatter(change.times, matrix, strip * strip_size + change.at, edit times, proof_only(posts))
    }
  }
}

fn scatter(
  times: Times,
  matrix: Matrix,
  tile: Int,
  edit by_area: [u16],
  posts: ProofOnly<List<Int>>,
) {
  proved require every lane in 0..tile_size {
    times[lane] == matrix.input.time_from(posts, matrix.tiling.area(tile, lane))
  }

  claim spoils_none(old by_area, by_area, matrix.input, posts)
  claim every other: Int {
    if other == tile or has_tile(old by_area, matrix, posts, other) {
      has_tile(by_area, matrix, posts, other)
    }
  }

  for lane, area in matrix.tiling.areas[tile] { by_area[area] = times[lane] }
}

simd fn areas_over(times: [u16], limit: u16) -> List<Int> {
  claim result == over_before(times, limit, times.size)

  simd512.enable()
  var areas = List<Int>()
  areas.reserve_exact(times.count(time => time > limit))
  for block in 0..times.size / 64 {
    invariant areas == over_before(times, limit, block * 64)

    start = block * 64
    var over = masks.bitmask_x64(at => times[start + at] > limit)
    spec var from = 0
    while over != 0 {
      decreases over
      invariant 0 <= from <= 64 and areas == over_before(times, limit, start + from)
      invariant every at in 0..64 {
        has_bit(over, at) == (at >= from and times[start + at] > limit)
      }

      lane = vectors.take_lane(edit over)
      proof none_are_over(times, limit, start, from, lane)
      areas.push(start + lane)
      spec from = lane + 1
    }

    proof none_are_over(times, limit, start, from, 64)
  }

  for area in times.size / 64 * 64..times.size {
    invariant areas == over_before(times, limit, area)

    if times[area] > limit { areas.push(area) }
  }

  areas
}

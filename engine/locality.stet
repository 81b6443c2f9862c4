// Puts neighboring areas in the same tile and neighboring posts in the same band, using only travel
// times.
//
// A tile of neighbors is near few posts, so a swap changes few tiles, and each of those skips most
// posts. The tiling changes only the speed of a search, and never its choices.
//
// A few posts serve as anchors. Areas are grouped by their nearest anchor, and each group is cut
// into tiles by its areas' times from the anchors around it.

import parallel
import cpu/simd512
import ./clusters
import ./sizes { band_size, quad_size, tile_size }
import ./tiling { Tiling }
import ./vectors { Areas, Calls, no_route }

// A usual area should have routes from about this many anchors. More would leave more tiles part
// full, and each costs a pass over its row.
const anchors_wanted = 32
const max_anchors = 1024

// An area's position is its times from this many anchors.
const axis_count = 8
type Position = [u16; axis_count]

// A post's position is its times to this many areas.
const landmark_count = 16

// Routes are counted between this many posts and this many areas.
const survey_size = 48

// Anchors are compared with each other at about this many areas.
const sample_size = 512

// This many areas' times from every anchor fit in a core's cache.
const batch_size = 4096

// Areas of different kinds never share a tile, and are stored in this order. A remote area has
// under three quarters of the usual number of routes, and a quiet one has no calls.
type Kind = remote | busy | quiet

// Remote areas are scored one at a time, unless they're more than one area in this many.
const remote_rarity = 16

data Group { areas: List<Int> = [], positions: List<Position> = [] }

pub fn tile_areas(times: [List<u16>], calls: [u32]) -> Tiling {
  routes = usual_routes(times, calls.size)
  wanted = min(anchors_wanted, (calls.size / tile_size).isqrt()) * survey_size / max(routes, 1)
  count = min(min(wanted, max_anchors), min(times.size, calls.size / tile_size))
  anchors = List.filled_by(count, anchor => times[anchor * times.size / count][..])
  axes = parallel.map(anchors, row => axes_around(anchors, home_of(row)))
  fewest_routes = count * routes * 3 / (survey_size * 4)
  batches = parallel.filled_by(calls.size.ceil_div(batch_size), batch => {
    start = batch * batch_size
    numbers = classify(anchors, fewest_routes, start, calls.chunk_up_to(batch, batch_size))
    groups_of(anchors, axes, start, numbers)
  })

  groups_per_kind = max(count, 1)
  remote = List
    .filled_by(groups_per_kind, anchor => batches.flat_map(batch => batch[anchor].areas))
    .flatten()
  are_few = remote.size <= calls.size / remote_rarity
  groups = parallel.filled_by(Kind.all.size * groups_per_kind, group => {
    if are_few and group < groups_per_kind { [] } else { tiles_of(batches, group) }
  })

  apart = if are_few { remote.chunks(tile_size).map(members => tile_of(members)) } else { [] }
  var areas = copy apart
  areas.reserve_exact(groups.sum(group => group.size))
  for group in groups { areas.extend(group) }

  quiet = groups[Int(Kind.quiet) * groups_per_kind..].sum(group => group.size)
  Tiling {
    area_count: calls.size,
    calls: parallel.map(areas[..areas.size - quiet], tile => calls_of(tile, calls)),
    areas,
    remote_tiles: apart.size,
  }
}

// Of some posts, how many have a route to the median one of some areas.
fn usual_routes(times: [List<u16>], area_count: Size) -> Int {
  if times.is_empty() or area_count < tile_size { return survey_size }

  var counts = [0; survey_size]
  for post in 0..survey_size {
    row = times[post * times.size / survey_size]
    for area, edit count in counts {
      count += Int(row[area * area_count / survey_size] != no_route)
    }
  }

  counts.sort()
  counts[survey_size / 2]
}

// Returns each post once.
pub fn order_posts(times: [List<u16>], area_count: Size) -> List<Int> {
  if times.size <= band_size or area_count == 0 { return List.filled_by(times.size, post => post) }

  columns = parallel.filled_by(landmark_count, landmark => {
    column = times.map(row => row[landmark * area_count / landmark_count])

    // A missing route would outweigh every real difference between two posts.
    longest = column.filter(time => time != no_route).max() else 0
    column.map(time => min(time, longest))
  })

  var positions = List.filled(times.size, [u16(0); landmark_count])
  for landmark, column in columns {
    for post, time in column { positions[post][landmark] = time }
  }

  clusters.arrange(positions, band_size).chunks(band_size).list().flat_map(members => {
    clusters.arrange(members.map(post => positions[post]), quad_size).map(at => members[at])
  })
}

// An area that's near a post. No times between posts are known, so this stands in for the post.
fn home_of(row: [u16]) -> Int {
  var home = 0, area = 0
  while area < row.size {
    if row[area] < row[home] { home = area }
    area += row.size.ceil_div(sample_size)
  }

  home
}

fn axes_around(anchors: [[u16]], home: Int) -> List<Int> {
  nearest_first = anchors.sorted_indexes((a, b) => a[home] < b[home])
  List.filled_by(axis_count, rank => nearest_first[rank % anchors.size])
}

// Sorts the areas from `start` on into a group for each kind and anchor.
fn groups_of(anchors: [[u16]], axes: [List<Int>], start: Size, numbers: [u16]) -> List<Group> {
  groups_per_kind = max(anchors.size, 1)
  var groups = List.filled(Kind.all.size * groups_per_kind, Group {})
  for at, number in numbers { groups[number].areas.push(start + at) }
  for number, edit group in groups {
    group.positions = List.filled(group.areas.size, [u16(0); axis_count])
    if anchors.is_empty() { continue }

    for axis, anchor in axes[number % groups_per_kind] {
      row = anchors[anchor]
      for at, area in group.areas { group.positions[at][axis] = row[area] }
    }
  }

  groups
}

// Returns the number of each area's group.
simd fn classify(anchors: [[u16]], fewest_routes: Int, start: Size, calls: [u32]) -> List<u16> {
  require anchors.size <= max_anchors, calls.size <= batch_size

  simd512.enable()
  var nearest = [u16(0); batch_size], shortest = [no_route; batch_size]
  var routes = [u16(0); batch_size]
  for number, row in anchors {
    anchor = u16(number)
    for at, time in row[start..][..calls.size] {
      nearest[at] = if time < shortest[at] { anchor } else { nearest[at] }
      shortest[at] = min(shortest[at], time)
      routes[at] += u16(time != no_route)
    }
  }

  List.filled_by(calls.size, at => {
    with_calls = if routes[at] < fewest_routes { Int(Kind.remote) } else { Int(Kind.busy) }
    kind = if calls[at] == 0 { Int(Kind.quiet) } else { with_calls }
    u16(kind * max(anchors.size, 1)) + nearest[at]
  })
}

fn tiles_of(batches: [List<Group>], number: Int) -> List<Areas> {
  var group = Group {}
  for batch in batches {
    group.areas.extend(batch[number].areas)
    group.positions.extend(batch[number].positions)
  }

  clusters.arrange(group.positions, tile_size)
    .chunks(tile_size)
    .map(members => tile_of(members.map(member => group.areas[member])))
}

fn tile_of(members: [Int]) -> Areas {
  var areas: Areas = [members[0]; tile_size]
  areas[..members.size].copy_from(members)
  areas
}

// Spare lanes repeat the first one's area.
fn calls_of(areas: Areas, calls: [u32]) -> Calls {
  var counts: Calls = [0; tile_size]
  for lane, area in areas {
    if lane == 0 or area != areas[0] { counts[lane] = calls[area] }
  }

  counts
}

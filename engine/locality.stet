// Puts neighboring areas in the same tile and neighboring posts in the same band, using only travel
// times.
//
// A tile of neighbors is near few posts, so a swap changes few tiles, and each of those skips most
// posts. The tiling changes only the speed of a search, and never its choices.
//
// A few posts serve as anchors. Areas are grouped by their nearest anchor, and each group is cut
// into tiles by its areas' times from the anchors around it.

import parallel
import cpu/simd512
import ./quad { quad_size }
import ./tally { band_size }
import ./clusters
import ./tiles { Areas, Calls, Tiling, no_route, tile_size }

// Each anchor leaves some tiles part full, and costs a pass over its row.
const max_anchors = 32

// An area's position is its times from this many anchors.
const axis_count = 8
type Position = [u16; axis_count]

// A post's position is its times to this many areas.
const landmark_count = 16

// Anchors are compared with each other at about this many areas.
const sample_size = 512

// This many areas' times from every anchor fit in a core's cache.
const batch_size = 4096

// Areas of different kinds never share a tile, and are stored in this order. Most posts have no
// route to a remote area, and a quiet one has no calls.
type Kind = remote | busy | quiet

// Remote areas are scored one at a time, unless they're more than one area in this many.
const remote_share = 16

data Group { areas: List<Int> = [], positions: List<Position> = [] }

pub fn tile_areas(times: [List<u16>], calls: [u32]) -> Tiling {
  count = min(min(times.size, (calls.size / tile_size).isqrt()), max_anchors)
  anchors = List.filled_by(count, anchor => times[anchor * times.size / count][..])
  axes = parallel.map(anchors, row => axes_around(anchors, home_of(row)))
  batches = parallel.filled_by(calls.size.ceil_div(batch_size), batch => {
    groups_of(anchors, axes, batch * batch_size, calls.chunk_up_to(batch, batch_size))
  })

  cells = max(count, 1)
  remote = List.filled_by(cells, cell => batches.flat_map(batch => batch[cell].areas)).flatten()
  are_few = remote.size <= calls.size / remote_share
  groups = parallel.filled_by(Kind.all.size * cells, group => {
    if are_few and group < cells { [] } else { tiles_of(batches, group) }
  })

  apart = if are_few { remote.chunks(tile_size).map(members => tile_of(members)) } else { [] }
  var areas = copy apart
  areas.reserve_exact(groups.sum(group => group.size))
  for group in groups { areas.extend(group) }

  quiet = groups[Int(Kind.quiet) * cells..].sum(group => group.size)
  Tiling {
    area_count: calls.size,
    calls: parallel.map(areas[..areas.size - quiet], tile => calls_of(tile, calls)),
    areas,
    remote_tiles: apart.size,
  }
}

// Returns each post once.
pub fn order_posts(times: [List<u16>], area_count: Size) -> List<Int> {
  if times.size <= band_size or area_count == 0 { return List.filled_by(times.size, post => post) }

  columns = parallel.filled_by(landmark_count, landmark => {
    column = times.map(row => row[landmark * area_count / landmark_count])

    // A missing route would outweigh every real difference between two posts.
    longest = column.filter(time => time != no_route).max() else 0
    column.map(time => min(time, longest))
  })

  var positions = List.filled(times.size, [u16(0); landmark_count])
  for landmark, column in columns {
    for post, time in column { positions[post][landmark] = time }
  }

  clusters.arrange(positions, band_size).chunks(band_size).list().flat_map(members => {
    clusters.arrange(members.map(post => positions[post]), quad_size).map(at => members[at])
  })
}

// An area that's near a post. No times between posts are known, so this stands in for the post.
fn home_of(row: [u16]) -> Int {
  var home = 0, area = 0
  while area < row.size {
    if row[area] < row[home] { home = area }
    area += row.size.ceil_div(sample_size)
  }

  home
}

fn axes_around(anchors: [[u16]], home: Int) -> List<Int> {
  nearest_first = anchors.sorted_indexes((a, b) => a[home] < b[home])
  List.filled_by(axis_count, rank => nearest_first[rank % anchors.size])
}

// Sorts the areas from `start` on into a group for each kind and anchor.
fn groups_of(anchors: [[u16]], axes: [List<Int>], start: Size, calls: [u32]) -> List<Group> {
  cells = max(anchors.size, 1)
  var groups = List.filled(Kind.all.size * cells, Group {})
  for at, number in classify(anchors, start, calls) { groups[number].areas.push(start + at) }
  for number, edit group in groups {
    group.positions = List.filled(group.areas.size, [u16(0); axis_count])
    if anchors.is_empty() { continue }

    for axis, anchor in axes[number % cells] {
      row = anchors[anchor]
      for at, area in group.areas { group.positions[at][axis] = row[area] }
    }
  }

  groups
}

// Returns the number of each area's group.
simd fn classify(anchors: [[u16]], start: Size, calls: [u32]) -> List<u16> {
  require anchors.size <= max_anchors, calls.size <= batch_size

  simd512.enable()
  var nearest = [u16(0); batch_size], shortest = [no_route; batch_size]
  var missing = [u16(0); batch_size]
  for number, row in anchors {
    anchor = u16(number)
    for at, time in row[start..][..calls.size] {
      nearest[at] = if time < shortest[at] { anchor } else { nearest[at] }
      shortest[at] = min(shortest[at], time)
      missing[at] += u16(time == no_route)
    }
  }

  List.filled_by(calls.size, at => {
    with_calls = if Int(missing[at]) * 2 > anchors.size { Int(Kind.remote) } else { Int(Kind.busy) }
    kind = if calls[at] == 0 { Int(Kind.quiet) } else { with_calls }
    u16(kind * max(anchors.size, 1)) + nearest[at]
  })
}

fn tiles_of(batches: [List<Group>], number: Int) -> List<Areas> {
  var group = Group {}
  for batch in batches {
    group.areas.extend(batch[number].areas)
    group.positions.extend(batch[number].positions)
  }

  clusters.arrange(group.positions, tile_size)
    .chunks(tile_size)
    .map(members => { tile_of(members.map(member => group.areas[member])) })
}

fn tile_of(members: [Int]) -> Areas {
  var areas: Areas = [members[0]; tile_size]
  areas[..members.size].copy_from(members)
  areas
}

// Spare lanes repeat the first one's area.
fn calls_of(areas: Areas, calls: [u32]) -> Calls {
  var counts: Calls = [0; tile_size]
  for lane, area in areas {
    if lane == 0 or area != areas[0] { counts[lane] = calls[area] }
  }

  counts
}

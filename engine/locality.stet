// Orders the areas so that neighbors are close together in the list, using only travel times.
//
// A tile of neighbors is near few posts, so a swap changes few tiles, and each of those skips most
// posts. The order changes only the speed of a search, and never its choices.

import parallel
import ./matrix { no_route, tile_size }

// More anchors would take longer to order than they'd save.
const max_anchors = 1024

// Finding the nearest anchors reads this many areas' times from each row at once.
const batch_size = 2048

// An area's two nearest anchors, and its time from the first.
data Spot { first: u16, second: u16, time: u16 }

// Returns each area once. Some of the posts serve as anchors. Areas are grouped by their nearest
// anchor, and then by their second nearest, and the groups follow a walk through the anchors.
pub fn order_areas(times: [List<u16>], area_count: Size) -> List<Int> {
  var areas = List.filled_by(area_count, area => area)
  count = min(min(times.size, area_count / tile_size), max_anchors)
  if count < 2 { return areas }

  anchors = List.filled_by(count, anchor => times[anchor * times.size / count][..])
  spots = parallel
    .filled_by(area_count.ceil_div(batch_size), batch => {
      spots_of(anchors, batch * batch_size, min((batch + 1) * batch_size, area_count))
    })
    .flatten()

  ranks = walk(anchors, spots)
  keys = spots.map(spot => ranks[spot.first] * count + ranks[spot.second])
  areas.sort_by_int(area => keys[area])
  areas
}

simd fn spots_of(anchors: [[u16]], start: Size, end: Size) -> List<Spot> {
  require start <= end <= start + batch_size

  var first = [u16(0); batch_size], first_time = [no_route; batch_size]
  var second = [u16(0); batch_size], second_time = [no_route; batch_size]
  for number, row in anchors {
    anchor = u16(number)
    for at, time in row[start..end] {
      runner_up = if time < second_time[at] { anchor } else { second[at] }
      second[at] = if time < first_time[at] { first[at] } else { runner_up }
      first[at] = if time < first_time[at] { anchor } else { first[at] }
      second_time[at] = min(second_time[at], max(first_time[at], time))
      first_time[at] = min(first_time[at], time)
    }
  }

  List.filled_by(end - start, at => Spot {
    first: first[at],
    second: second[at],
    time: first_time[at],
  })
}

// Goes from each anchor to the nearest one that's left, and returns each one's place in that walk.
// No times between posts are known, so an anchor's nearest area stands in for it.
fn walk(anchors: [[u16]], spots: [Spot]) -> List<Int> {
  var homes = List<Int?>.filled(anchors.size, none)
  for area, spot in spots {
    if homes[spot.first] is some(home) and spots[home].time <= spot.time { continue }
    homes[spot.first] = area
  }

  // An anchor that's no area's nearest comes last.
  distances =
    parallel.map(anchors, row => homes.map(home => home.map(area => row[area]) else no_route))
  var ranks = List.filled(anchors.size, 0), here = 0
  var left = List.filled_by(anchors.size - 1, anchor => anchor + 1)
  for rank in 1..anchors.size {
    nearest = left.find_min_by(anchor => distances[here][anchor]) else panic("an anchor is left")
    here = left.swap_remove(nearest)
    ranks[here] = rank
  }

  ranks
}

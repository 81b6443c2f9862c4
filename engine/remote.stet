// Scores the few areas that most posts have no route to, one at a time.
//
// Such areas are scattered and their times are far apart, so as a tile they would rule out no post.
// Each has a short list of its routes instead.

import masks
import ./cover { Cover }
import ./matrix { Matrix, Route }
import ./tally { Tally, gains_row }
import ./tiles { Sign, no_route, tile_size }

pub type RemoteAreas {
  // By seat.
  is_open: List<Bool>,

  // By tile.
  covers: List<Cover>,
}

// Adds the areas to a tally. `rows` has the tally's row for each post that could close.
pub fn RemoteAreas.new(
  matrix: Matrix,
  posts: [Int],
  rows: [Size?],
  edit totals: Tally,
) -> RemoteAreas {
  var remote = RemoteAreas {
    is_open: List.filled(matrix.post_count, false),
    covers: List.filled(matrix.tiling.remote_tiles, Cover {}),
  }

  for post in posts { remote.is_open[matrix.seats[post]] = true }
  for area in 0..matrix.routes.size * tile_size {
    remote.find_nearest(matrix, area)
    remote.count(matrix, rows, area, 1, edit totals)
  }

  remote
}

// Catches up after one post has opened, and perhaps another has closed.
pub simd fn RemoteAreas.update(
  edit self,
  matrix: Matrix,
  rows: [Size?],
  opened: Int,
  closed: Int?,
  edit totals: Tally,
) {
  @is_open[matrix.seats[opened]] = true
  if closed is some(post) { @is_open[matrix.seats[post]] = false }
  for tile in 0..@covers.size {
    one = matrix.times(opened, tile)
    other = matrix.times(closed else opened, tile)
    touched = masks.bitmask_x64(lane => {
      min(one[lane], other[lane]) <= min(@covers[tile].second[lane], no_route - 1)
    })

    tiles.each_lane(touched, lane => {
      area = tile * tile_size + lane
      @count(matrix, rows, area, -1, edit totals)
      @find_nearest(matrix, area)
      @count(matrix, rows, area, 1, edit totals)
    })
  }
}

// Either of two equally near posts may count as the nearest, since neither has a loss here.
fn RemoteAreas.find_nearest(edit self, matrix: Matrix, area: Size) {
  edit cover = @covers[area / tile_size]
  lane = area % tile_size
  (cover.first[lane], cover.second[lane]) = (no_route, no_route)
  for route in matrix.routes[area / tile_size][lane] {
    if not @is_open[route.seat] { continue }
    if cover.first[lane] != no_route {
      cover.second[lane] = route.time
      return
    }

    (cover.first[lane], cover.nearest[lane]) = (route.time, u32(matrix.posts[route.seat]))
  }
}

// Adds an area to the tally, or takes it out.
fn RemoteAreas.count(
  self,
  matrix: Matrix,
  rows: [Size?],
  area: Size,
  sign: Sign,
  edit totals: Tally,
) {
  cover = @covers[area / tile_size]
  lane = area % tile_size
  calls = sign * Int(matrix.tiling.calls[area / tile_size][lane])
  add_stretch(
    edit totals,
    gains_row,
    matrix.routes[area / tile_size][lane],
    calls,
    0,
    cover.first[lane],
  )
  if cover.first[lane] < cover.second[lane] and rows[cover.nearest[lane]] is some(row) {
    add_stretch(
      edit totals,
      row,
      matrix.routes[area / tile_size][lane],
      calls,
      cover.first[lane],
      cover.second[lane],
    )
  }
}

// Adds how far each post's time is under `high`, counting no further down than `low`.
fn add_stretch(edit totals: Tally, row: Int, routes: [Route], calls: Int, low: u16, high: u16) {
  totals.add_to_total(row, calls * Int(high - low))
  for route in routes {
    if route.time >= high { return }
    totals.add_to_seat(row, route.seat, calls * Int(high - max(route.time, low)))
  }
}

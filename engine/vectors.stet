// Vectors with an item for each lane of a tile, masks with a bit for each, and operations on them.

import masks
import ./sizes { tile_size }

// This is also the longest time, so a post with no route is never nearer than another.
pub const no_route: u16 = 0xffff

// The longest time that isn't late. An area with no route is never in reach.
pub inline fn last_in_reach(reach: u16) -> u16 { min(reach, no_route - 1) }

// A time for each area of a tile.
pub type Times = [u16; tile_size]
pub type Calls = [u32; tile_size]

// The caller's number for each area of a tile.
pub type Areas = [Int; tile_size]

// The lanes of a tile, to add up over.
pub spec fn all_lanes() -> List<Int> { range_list(0, tile_size) }

// The times that are these offsets over the shortest.
pub spec fn raised(offsets: Times, shortest: u16) -> Times {
  opaque

  claim every lane in 0..tile_size { result[lane] == offsets[lane] +% shortest }

  var times = offsets
  for lane in 0..tile_size { times[lane] = offsets[lane] +% shortest }
  times
}

// One post's times to a tile, from its row of times by area.
pub spec fn gathered(row: [u16], areas: Areas) -> Times {
  opaque

  claim every lane in 0..tile_size { result[lane] == (row.get(areas[lane]) else no_route) }

  var times = [no_route; tile_size]
  for lane in 0..tile_size { times[lane] = row.get(areas[lane]) else no_route }
  times
}

// Whether areas are being added to some totals, or taken out.
pub type Sign = Int where -1 <= it <= 1 and it != 0

pub spec fn signed(sign: Sign, amount: Int) -> Int {
  if sign < 0 { -amount } else { amount }
}

// Visits the position of each bit that's set, from the lowest.
pub inline fn each_bit(mask: u32, visit: fn(masks.Lane32)) {
  var left = mask
  while left != 0 {
    decreases left

    visit(left.trailing_zeros())
    left &= left - 1
  }
}

// Clears the lowest bit that's set, and returns its position.
pub inline fn take_bit(edit left: u32) -> masks.Lane32 {
  require left != 0
  claim left < old left and is_taken(old left, left, result)

  at = left.trailing_zeros()
  left &= left - 1
  at
}

pub inline fn take_lane(edit left: u64) -> masks.Lane64 {
  require left != 0
  claim left < old left and is_taken(old left, left, result)

  lane = masks.first_set_bit(left)
  left = masks.clear_first_set_bit(left)
  lane
}

pub spec fn is_taken(before: u64, after: u64, lowest: Int) -> Bool {
  has_bit(before, lowest)
    and (every at in 0..lowest { not has_bit(before, at) })
    and (every at in 0..64 { has_bit(after, at) == (has_bit(before, at) and at != lowest) })
}

// Sets of lanes.
pub inline fn both(a: u64, b: u64) -> u64 {
  claim every lane in 0..tile_size {
    has_bit(result, lane) == (has_bit(a, lane) and has_bit(b, lane))
  }

  a & b
}

pub inline fn either(a: u64, b: u64) -> u64 {
  claim every lane in 0..tile_size {
    has_bit(result, lane) == (has_bit(a, lane) or has_bit(b, lane))
  }

  a | b
}

pub inline fn without(a: u64, b: u64) -> u64 {
  claim every lane in 0..tile_size {
    has_bit(result, lane) == (has_bit(a, lane) and not has_bit(b, lane))
  }

  a & ~b
}

pub inline fn differing(a: Times, b: Times) -> u64 {
  claim every lane in 0..tile_size { has_bit(result, lane) == (a[lane] != b[lane]) }

  masks.bitmask_x64(lane => a[lane] != b[lane])
}

// Keeps the items in some lanes, and puts `other` in the rest.
pub inline fn only<T: Plain>(lanes: u64, items: [T; tile_size], other: T) -> [T; tile_size] {
  claim every lane in 0..tile_size {
    identical(result[lane], if has_bit(lanes, lane) { items[lane] } else { other })
  }

  var kept = [other; tile_size]
  for lane in 0..tile_size {
    kept[lane] = if ((lanes >> lane) & 1) != 0 { items[lane] } else { other }
  }

  kept
}

pub inline fn longest(times: Times) -> u16 {
  claim every lane in 0..tile_size { times[lane] <= result }

  var most: u16 = 0
  for time in times { most = max(most, time) }
  most
}

pub inline fn least(times: Times) -> u16 {
  claim every lane in 0..tile_size { result <= times[lane] }

  var lowest = no_route
  for time in times { lowest = min(lowest, time) }
  lowest
}

// Every total that the search keeps is a sum, over areas, of calls times how far a post's time is
// under some level. A shift moves the levels of one tile, and says how that sum changes.

import masks
import ./tiles { Calls, Times, no_route, tile_size }

pub type Shift {
  from: Times,
  to: Times,
  calls: Calls,

  // Nothing changes for a post that's this far from every area.
  pub readonly ceiling: u16,

  // The change is `total` for a post that's this near to every area.
  pub readonly floor: u16,
  pub readonly total: Int,

  // Nearly always, 16-bit multiplies and a 32-bit sum are exact.
  pub readonly is_small: Bool,
}

// Only the levels in `lanes` move.
pub inline fn Shift.new(lanes: u64, from: Times, to: Times, calls: Calls) -> Shift {
  moved = lanes & masks.bitmask_x64(lane => from[lane] != to[lane])
  var low: Times = [0; tile_size], high: Times = [0; tile_size]
  for lane in 0..tile_size { low[lane] = min(from[lane], to[lane]) }
  for lane in 0..tile_size { high[lane] = max(from[lane], to[lane]) }

  var floor = no_route, ceiling: u16 = 0, busiest: u32 = 0
  counts = tiles.only(moved, calls, 0)
  for level in tiles.only(moved, low, no_route) { floor = min(floor, level) }
  for level in tiles.only(moved, high, 0) { ceiling = max(ceiling, level) }
  for count in counts { busiest = max(busiest, count) }

  var shift = Shift { from, to, calls: counts, ceiling, floor, total: 0, is_small: false }
  if busiest <= 0x7fff {
    var sum = 0
    for count in counts { sum += count }
    shift.is_small = Int(sum) * (Int(ceiling) - Int(floor)) <= 0x7fff_ffff
  }

  shift.total = if shift.is_small {
    shift.small().change([0; tile_size], 0)
  } else {
    shift.change([0; tile_size])
  }

  shift
}

// The change for a post with these times.
pub inline fn Shift.change(self, times: Times) -> Int {
  var before = 0, after = 0
  for lane in 0..tile_size {
    before += Int(@calls[lane]) * Int(@from[lane].saturating_sub(times[lane]))
  }

  for lane in 0..tile_size {
    after += Int(@calls[lane]) * Int(@to[lane].saturating_sub(times[lane]))
  }

  after - before
}

// A shift in the form that vectors are quickest at. Calls are negative where the level falls.
pub type SmallShift { low: Signed, high: Signed, calls: Signed, at_high: i32 }
type Signed = [i16; tile_size]

// The multiplies are signed, so this is taken off each time. It cancels out of the differences.
const bias = 0x8000

pub inline fn Shift.small(self) -> SmallShift {
  require @is_small

  var low: Signed = [0; tile_size], high: Signed = [0; tile_size], calls: Signed = [0; tile_size]
  for lane in 0..tile_size { low[lane] = i16.wrap(min(@from[lane], @to[lane]) ^ bias) }
  for lane in 0..tile_size { high[lane] = i16.wrap(max(@from[lane], @to[lane]) ^ bias) }
  for lane in 0..tile_size { calls[lane] = i16.wrap(@calls[lane]) }
  for lane in 0..tile_size {
    calls[lane] = if @to[lane] < @from[lane] { 0 -% calls[lane] } else { calls[lane] }
  }

  SmallShift { low, high, calls, at_high: dot(calls, high) }
}

// The change for a post whose times are `base` plus these offsets.
pub inline fn SmallShift.change(self, offsets: Times, base: u16) -> Int {
  var levels: Signed = [0; tile_size]
  for lane in 0..tile_size { levels[lane] = i16.wrap(offsets[lane] +% (base ^ bias)) }
  for lane in 0..tile_size {
    levels[lane] = min(max(levels[lane], @low[lane]), @high[lane])
  }

  // Either sum may wrap, but their true difference fits, so it comes out exact.
  Int(@at_high -% dot(@calls, levels))
}

inline fn dot(a: Signed, b: Signed) -> i32 {
  var sum: i32 = 0
  for lane in 0..tile_size { sum = sum +% i32(a[lane]) * i32(b[lane]) }
  sum
}

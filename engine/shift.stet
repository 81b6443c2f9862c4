// Every total that the search keeps is a sum, over areas, of calls times how far a post's time is
// under some level. A shift moves the levels of one tile, and says how that sum changes.

import masks
import ./quad { quad_size }
import ./tiles { Calls, Times, no_route, tile_size }

// Its calls are so few that 16-bit multiplies and a 32-bit sum are exact. Each stands for `scale`
// real ones, and they're negative where the level falls.
pub type Shift {
  low: Signed,
  high: Signed,
  calls: Signed,
  at_high: i32,
  scale: i32,

  // Nothing changes for a post that's this far from every area.
  pub readonly ceiling: u16,

  // The change for a post that's no time away.
  pub readonly total: Int,
}

type Signed = [i16; tile_size]

// The multiplies are signed, so this is taken off each time. It cancels out of the differences.
const bias = 0x8000

// With counts of this many bits, even 64 of the longest times add up to less than 2^31.
const digit_bits = 9

// Visits shifts that together move the levels in `lanes`. Nearly always there's just one, but a
// busy tile has one for each digit of its calls.
pub inline fn each_shift(lanes: u64, from: Times, to: Times, calls: Calls, visit: fn(Shift)) {
  var low: Times = [0; tile_size], high: Times = [0; tile_size]
  for lane in 0..tile_size { low[lane] = min(from[lane], to[lane]) }
  for lane in 0..tile_size { high[lane] = max(from[lane], to[lane]) }

  var left = tiles.only(lanes & masks.bitmask_x64(lane => low[lane] < high[lane]), calls, 0)
  var scale = 1
  loop {
    active = masks.bitmask_x64(lane => left[lane] != 0)
    if active == 0 { return }

    var floor = no_route, ceiling: u16 = 0, busiest: u32 = 0
    for level in tiles.only(active, low, no_route) { floor = min(floor, level) }
    for level in tiles.only(active, high, 0) { ceiling = max(ceiling, level) }
    for count in left { busiest = max(busiest, count) }

    largest = Int(busiest) * tile_size * (Int(ceiling) - Int(floor))
    is_last = busiest <= 0x7fff and largest <= 0x7fff_ffff
    digit: u32 = if is_last { 0x7fff } else { (1 << digit_bits) - 1 }
    var counts: Signed = [0; tile_size]
    for lane in 0..tile_size { counts[lane] = i16(left[lane] & digit & 0x7fff) }
    for lane in 0..tile_size {
      counts[lane] = if to[lane] < from[lane] { -counts[lane] } else { counts[lane] }
    }

    at_high = dot(counts, signed(high))
    visit(Shift {
      low: signed(low),
      high: signed(high),
      calls: counts,
      at_high,
      scale: i32(scale),
      ceiling,
      total: Int(at_high -% dot(counts, signed(low))) * scale,
    })

    if is_last { return }
    for lane in 0..tile_size { left[lane] >>= digit_bits }
    scale <<= digit_bits
  }
}

inline fn signed(times: Times) -> Signed {
  var biased: Signed = [0; tile_size]
  for lane in 0..tile_size { biased[lane] = i16.wrap(times[lane] ^ bias) }
  biased
}

// Sums of products are taken modulo 2^32. Only the difference of two is used, and that fits in an
// i32, so it comes out exact.
inline fn dot(a: Signed, b: Signed) -> i32 {
  var sum: i32 = 0
  for lane in 0..tile_size { sum = sum +% i32(a[lane]) * i32(b[lane]) }
  sum
}

// Does most of the work for four posts, whose times are their shortest plus their offsets.
pub inline fn Shift.sums(self, offsets: [Times; quad_size], shortest: [u16; quad_size]) -> Sums {
  var sums: [Sums; quad_size] = [[0; 16]; quad_size]
  for post in 0..quad_size { sums[post] = @partial_sums(offsets[post], shortest[post]) }

  // Adding up all four together takes far fewer shuffles than adding up each.
  interleave<2>(interleave<1>(sums[0], sums[1]), interleave<1>(sums[2], sums[3]))
}

// The change for each of those posts.
pub inline fn Shift.changes(self, sums: Sums) -> [Int; quad_size] {
  var halves = [i32(0); 8], totals = [i32(0); quad_size], changes = [0; quad_size]
  for k in 0..8 { halves[k] = sums[k] +% sums[k + 8] }
  for post in 0..quad_size {
    totals[post] = @at_high -% (halves[post] +% halves[post + 4])
  }

  for post in 0..quad_size { changes[post] = Int(totals[post]) * Int(@scale) }
  changes
}

pub type Sums = [i32; 16]

inline fn Shift.partial_sums(self, offsets: Times, shortest: u16) -> Sums {
  var levels: Signed = [0; tile_size], sums: Sums = [0; 16]
  for lane in 0..tile_size { levels[lane] = i16.wrap(offsets[lane] +% (shortest ^ bias)) }
  for lane in 0..tile_size {
    levels[lane] = min(max(levels[lane], @low[lane]), @high[lane])
  }

  for half in 0..2 {
    for k in 0..16 {
      (even, odd) = (half * 32 + 2 * k, half * 32 + 2 * k + 1)
      sums[k] =
        sums[k] +% (i32(levels[even]) * i32(@calls[even]) +% i32(levels[odd]) * i32(@calls[odd]))
    }
  }

  sums
}

// Halves each four sums of `a` and of `b` by adding, and takes `n` from each in turn.
inline fn interleave<n>(a: Sums, b: Sums) -> Sums {
  var front: Sums = [0; 16], back: Sums = [0; 16]
  for k in 0..16 {
    at = k / 4 * 4 + k % 4 / (2 * n) + k % n
    front[k] = if k / n % 2 == 0 { a[at] } else { b[at] }
  }

  for k in 0..16 {
    at = k / 4 * 4 + k % 4 / (2 * n) + k % n + 2
    back[k] = if k / n % 2 == 0 { a[at] } else { b[at] }
  }

  for k in 0..16 { front[k] = front[k] +% back[k] }
  front
}

// Every total that the search keeps is a sum, over areas, of calls times how far a post's time is
// under some level. A shift moves the levels of one tile, and says how that sum changes.

part proofs/shift

import masks
import ./proofs/adding
import ./quad { Member }
import ./sizes { quad_size, tile_size }
import ./vectors { Calls, Times, all_lanes, no_route }

pub spec fn under(level: Int, time: Int) -> Int { max(level - time, 0) }

// What moving one tile's levels does to that sum, for a post with these times.
pub spec fn plain_change(calls: Calls, from: Times, to: Times, times: Times) -> Int {
  all_lanes().sum(lane => lane_change(calls, from, to, times, lane))
}

pub spec fn lane_change(calls: Calls, from: Times, to: Times, times: Times, lane: Int) -> Int {
  if not 0 <= lane < tile_size { return 0 }
  Int(calls[lane]) * (under(to[lane], times[lane]) - under(from[lane], times[lane]))
}

// Its calls are so few that 16-bit multiplies and a 32-bit sum are exact. Each stands for `scale`
// real ones, and they're negative where the level falls.
pub type Shift {
  low: Signed,
  high: Signed,
  calls: Signed,
  at_high: i32,
  scale: Int,

  // Nothing changes for a post that's this far from every area.
  pub readonly ceiling: u16,

  // The change for a post that's no time away.
  pub readonly total: Int,
}
  claim fits(@calls, @low, @high)
  claim @at_high == wrapped(plain_dot(@calls, @high))
  claim @total == @scale * spans(@calls, @low, @high, [0; tile_size])
  claim every lane in 0..tile_size { @calls[lane] == 0 or @high[lane] + bias <= @ceiling }

// The change for a post with these times, in arithmetic that doesn't wrap.
pub spec fn Shift.change(self, times: Times) -> Int { @scale * spans(@calls, @low, @high, times) }

type Signed = [i16; tile_size]

// The multiplies are signed, so this is taken off each time. It cancels out of the differences.
const bias = 0x8000

// With counts of this many bits, even 64 of the longest times add up to less than 2^31.
const digit_bits = 9
const base = 1 << digit_bits

// Shifts that together move some levels. Nearly always there's just one, but a busy tile has one
// for each digit of its calls.
pub type Shifts { from: Times, to: Times, left: Calls, scale: Int }

// The change for a post from all the shifts that are still to come.
pub spec fn Shifts.change(self, times: Times) -> Int {
  @scale * plain_change(@left, @from, @to, times)
}

pub spec fn Shifts.calls_left(self) -> Int { @left.sum() }

// Each call counts `scale` times.
pub inline fn Shifts.new(calls: Calls, from: Times, to: Times, scale: u32 = 1) -> Shifts {
  claim every times: Times {
    result.change(times) == Int(scale) * plain_change(calls, from, to, times)
  }

  Shifts { from, to, left: calls, scale }
}

pub inline fn Shifts.next(edit self) -> Shift? {
  claim result is none or @calls_left() < (old self).calls_left()

  // For any post, the shifts add up to just the change that was asked for.
  claim if result is some(shift) {
    every times: Times {
      (old self).change(times) == shift.change(times) + @change(times)
    }
  }

  claim if result is none {
    every times: Times { (old self).change(times) == 0 }
  }

  active = masks.bitmask_x64(lane => @left[lane] != 0)
  if active == 0 {
    prove every times: Times { plain_change(@left, @from, @to, times) == 0 }

    return none
  }

  var low: Times = [0; tile_size], high: Times = [0; tile_size]
  for lane in 0..tile_size { low[lane] = min(@from[lane], @to[lane]) }
  for lane in 0..tile_size { high[lane] = max(@from[lane], @to[lane]) }

  floor = vectors.least(vectors.only(active, low, no_route))
  ceiling = vectors.longest(vectors.only(active, high, 0))
  busiest = most_calls(@left)
  is_last =
    busiest <= 0x7fff and Int(busiest) * tile_size * (Int(ceiling) - Int(floor)) <= 0x7fff_ffff

  spec before = self
  scale = @scale
  counts = directed(take_digit(edit @left, is_last), @from, @to)
  @scale *= base
  prove every lane in 0..tile_size {
    counts[lane] == 0 or (floor <= low[lane] and high[lane] <= ceiling)
  }

  prove every lane in 0..tile_size { is_small(counts[lane], high[lane] - low[lane]) } by {
    if is_last and counts[lane] != 0 {
      small_within(counts[lane], high[lane] - low[lane], busiest, ceiling - floor)
    }
  }

  shift = Shift.new(counts, low, high, scale, ceiling)
  prove every times: Times { before.change(times) == shift.change(times) + @change(times) } by {
    digit_splits(before, shift, self, times)
  }

  shift
}

inline fn most_calls(calls: Calls) -> u32 {
  claim every lane in 0..tile_size { calls[lane] <= result }

  var most: u32 = 0
  for count in calls { most = max(most, count) }
  most
}

// Takes the lowest digit off each count, or all that's left if it's the last.
inline fn take_digit(edit left: Calls, is_last: Bool) -> Signed {
  proved require if is_last {
    every lane in 0..tile_size { left[lane] <= 0x7fff }
  }

  claim every lane in 0..tile_size {
    (old left)[lane] == result[lane] + base * left[lane]
      and result[lane] >= 0
      and (is_last or result[lane] < base)
  }

  (digit, bits) = if is_last { (u32(0x7fff), 15) } else { (u32(base - 1), digit_bits) }
  var counts: Signed = [0; tile_size]
  for lane in 0..tile_size { counts[lane] = i16(left[lane] & digit & 0x7fff) }
  for lane in 0..tile_size { left[lane] >>= bits }
  counts
}

inline fn directed(counts: Signed, from: Times, to: Times) -> Signed {
  claim every lane in 0..tile_size {
    result[lane] == if to[lane] < from[lane] { -counts[lane] } else { counts[lane] }
  }

  var calls: Signed = [0; tile_size]
  for lane in 0..tile_size {
    calls[lane] = if to[lane] < from[lane] { -counts[lane] } else { counts[lane] }
  }

  calls
}

inline fn Shift.new(calls: Signed, low: Times, high: Times, scale: Int, ceiling: u16) -> Shift {
  proved require every lane in 0..tile_size { is_small(calls[lane], high[lane] - low[lane]) }
  proved require every lane in 0..tile_size { calls[lane] == 0 or high[lane] <= ceiling }
  claim result.calls == calls and result.scale == scale
  claim every lane in 0..tile_size {
    result.low[lane] == low[lane] - bias and result.high[lane] == high[lane] - bias
  }

  (bottom, top) = (signed(low), signed(high))
  at_high = dot(calls, top)
  proof total_is_exact(calls, bottom, top)
  Shift {
    low: bottom,
    high: top,
    calls,
    at_high,
    scale,
    ceiling,
    total: Int(at_high -% dot(calls, bottom)) * scale,
  }
}

inline fn signed(times: Times) -> Signed {
  claim every lane in 0..tile_size { result[lane] == times[lane] - bias }

  var biased: Signed = [0; tile_size]
  for lane in 0..tile_size { biased[lane] = i16.wrap(times[lane] ^ bias) }
  biased
}

// Sums of products are taken modulo 2^32. Only the difference of two is used, and that fits in an
// i32, so it comes out exact.
inline fn dot(a: Signed, b: Signed) -> i32 {
  claim result == wrapped(plain_dot(a, b))

  var sum: i32 = 0
  for lane in 0..tile_size {
    invariant sum == wrapped(range_list(0, lane).sum(k => Int(a[k]) * b[k]))

    sum = sum +% i32(a[lane]) * i32(b[lane])
  }

  sum
}

// Does most of the work for four posts, whose times are their shortest plus their offsets.
pub inline fn Shift.sums(self, offsets: [Times; quad_size], shortest: [u16; quad_size]) -> Sums {
  // Though the sums wrap, the change that they stand for is exact.
  claim every post in 0..quad_size {
    @change_in(result, post) == @change(vectors.raised(offsets[post], shortest[post]))
  }

  var sums: [Sums; quad_size] = [[0; 16]; quad_size]
  for post in 0..quad_size {
    invariant every done in 0..post {
      wrapped(sum_of(sums[done]))
        == wrapped(plain_dot(@calls, @levels(offsets[done], shortest[done])))
    }

    sums[post] = partial_sums(@calls, @levels(offsets[post], shortest[post]))
  }

  merged = merge(sums)
  prove every post in 0..quad_size {
    @change_in(merged, post) == @change(vectors.raised(offsets[post], shortest[post]))
  } by {
    times = vectors.raised(offsets[post], shortest[post])
    change_is_exact(self, times, @levels(offsets[post], shortest[post]), sum_for(merged, post))
  }

  merged
}

// The change for one post that some sums stand for.
pub spec fn Shift.change_in(self, sums: Sums, post: Member) -> Int {
  @scale * wrapped(@at_high - sum_for(sums, post))
}

// The change for each of those posts.
pub inline fn Shift.changes(self, sums: Sums) -> [Int; quad_size] {
  claim every post in 0..quad_size { result[post] == @change_in(sums, post) }

  var halves = [i32(0); 8], totals = [i32(0); quad_size], changes = [0; quad_size]
  for k in 0..8 { halves[k] = sums[k] +% sums[k + 8] }
  for post in 0..quad_size {
    totals[post] = @at_high -% (halves[post] +% halves[post + 4])
  }

  prove every post in 0..quad_size { totals[post] == wrapped(@at_high - sum_for(sums, post)) }
  for post in 0..quad_size { changes[post] = Int(totals[post]) * @scale }
  changes
}

pub type Sums = [i32; 16]

// A post's times, each held between its lane's two levels.
inline fn Shift.levels(self, offsets: Times, shortest: u16) -> Signed {
  claim every lane in 0..tile_size {
    result[lane] == held(offsets[lane] +% shortest, @low[lane], @high[lane])
  }

  var times: Signed = [0; tile_size], levels: Signed = [0; tile_size]
  prove (shortest ^ bias) == (shortest + bias) % 0x10000
  for lane in 0..tile_size { times[lane] = i16.wrap(offsets[lane] +% (shortest ^ bias)) }
  for lane in 0..tile_size {
    levels[lane] = min(max(times[lane], @low[lane]), @high[lane])
  }

  levels
}

inline fn partial_sums(calls: Signed, levels: Signed) -> Sums {
  claim wrapped(sum_of(result)) == wrapped(plain_dot(calls, levels))

  spec products = all_lanes().map(lane => Int(calls[lane]) * levels[lane])
  var sums: Sums = [0; 16]
  for half in 0..2 {
    for k in 0..16 {
      invariant every j in 0..16 { sums[j] == wrapped(pairs_of(products, j, half + Int(j < k))) }

      (even, odd) = (half * 32 + 2 * k, half * 32 + 2 * k + 1)
      sums[k] =
        sums[k] +% (i32(levels[even]) * i32(calls[even]) +% i32(levels[odd]) * i32(calls[odd]))
    }
  }

  proof pairs_add_up(products, sums)
  sums
}

// Adding up all four posts' sums together takes far fewer shuffles than adding up each.
inline fn merge(sums: [Sums; quad_size]) -> Sums {
  claim every post in 0..quad_size {
    wrapped(sum_for(result, post)) == wrapped(sum_of(sums[post]))
  }

  interleave<2>(interleave<1>(sums[0], sums[1]), interleave<1>(sums[2], sums[3]))
}

// Halves each four sums of `a` and of `b` by adding, and takes `n` from each in turn.
inline fn interleave<n>(a: Sums, b: Sums) -> Sums {
  claim every k in 0..16 {
    at = k / 4 * 4 + k % 4 / (2 * n) + k % n
    result[k] == if k / n % 2 == 0 { a[at] +% a[at + 2] } else { b[at] +% b[at + 2] }
  }

  var front: Sums = [0; 16], back: Sums = [0; 16]
  for k in 0..16 {
    at = k / 4 * 4 + k % 4 / (2 * n) + k % n
    front[k] = if k / n % 2 == 0 { a[at] } else { b[at] }
  }

  for k in 0..16 {
    at = k / 4 * 4 + k % 4 / (2 * n) + k % n + 2
    back[k] = if k / n % 2 == 0 { a[at] } else { b[at] }
  }

  for k in 0..16 { front[k] = front[k] +% back[k] }
  front
}

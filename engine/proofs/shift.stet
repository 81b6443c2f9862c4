// Why a shift's sums are exact, though they wrap.

part of shift

// What an i32 keeps of a number.
spec fn wrapped(n: Int) -> Int { (n + (1 << 31)).floor_mod(1 << 32) - (1 << 31) }

spec fn plain_dot(a: Signed, b: Signed) -> Int { all_lanes().sum(k => Int(a[k]) * b[k]) }

// A time with the bias taken off, held between two levels.
spec fn held(time: Int, low: Int, high: Int) -> Int { min(max(time - bias, low), high) }

// The sum of calls times how much of the stretch between each lane's levels is over its time.
spec fn spans(calls: Signed, low: Signed, high: Signed, times: Times) -> Int {
  all_lanes().sum(lane => lane_span(calls, low, high, times, lane))
}

spec fn lane_span(calls: Signed, low: Signed, high: Signed, times: Times, lane: Int) -> Int {
  if not 0 <= lane < tile_size { return 0 }
  Int(calls[lane]) * (high[lane] - held(times[lane], low[lane], high[lane]))
}

// A product for each lane of this size or less adds up to an i32.
const max_product = 0x7fff_ffff / tile_size

spec fn is_small(calls: Int, span: Int) -> Bool {
  span >= 0 and -max_product <= calls * span <= max_product
}

spec fn fits(calls: Signed, low: Signed, high: Signed) -> Bool {
  every lane in 0..tile_size { is_small(calls[lane], high[lane] - low[lane]) }
}

// After `merge`, every fourth sum is one post's.
spec fn sum_for(sums: Sums, post: Member) -> Int {
  Int(sums[post]) + sums[post + 4] + sums[post + 8] + sums[post + 12]
}

spec fn sum_of(sums: Sums) -> Int {
  sum_for(sums, 0) + sum_for(sums, 1) + sum_for(sums, 2) + sum_for(sums, 3)
}

// What partial sum number `k` gets from some halves of a tile.
spec fn pairs_of(products: [Int], k: Int, halves: Int) -> Int {
  require products.size == tile_size, 0 <= k < 16

  (if halves > 0 { products[2 * k] + products[2 * k + 1] } else { 0 })
    + (if halves > 1 { products[2 * k + 32] + products[2 * k + 33] } else { 0 })
}

proof fn pairs_add_up(products: [Int], sums: Sums) {
  require products.size == tile_size
  require every k in 0..16 { sums[k] == wrapped(pairs_of(products, k, 2)) }
  claim wrapped(sum_of(sums)) == wrapped(products.sum())

  prove every k in 0..17 {
    wrapped(sums[..k].sum()) == wrapped(products[..2 * k].sum() + products[32..32 + 2 * k].sum())
  }

  prove sum_of(sums) == sums[..16].sum()
  prove products.sum() == products[..32].sum() + products[32..64].sum()
}

proof fn small_within(calls: Int, span: Int, most_calls: Int, widest: Int) {
  require -most_calls <= calls <= most_calls, 0 <= span <= widest
  require most_calls * tile_size * widest <= 0x7fff_ffff
  claim is_small(calls, span)
}

proof fn spans_fit(calls: Signed, low: Signed, high: Signed, times: Times, levels: Signed) {
  require fits(calls, low, high)
  require every lane in 0..tile_size { levels[lane] == held(times[lane], low[lane], high[lane]) }
  claim spans(calls, low, high, times) == plain_dot(calls, high) - plain_dot(calls, levels)
  claim -0x7fff_ffff <= spans(calls, low, high, times) <= 0x7fff_ffff

  sum_bounds(
    all_lanes(),
    lane => Int(calls[lane]) * (high[lane] - levels[lane]),
    -max_product,
    max_product,
  )
}

proof fn total_is_exact(calls: Signed, low: Signed, high: Signed) {
  require fits(calls, low, high)
  claim spans(calls, low, high, [0; tile_size])
    == wrapped(wrapped(plain_dot(calls, high)) - wrapped(plain_dot(calls, low)))

  spans_fit(calls, low, high, [0; tile_size], low)
}

proof fn change_is_exact(shift: Shift, times: Times, levels: Signed, sum: Int) {
  require every lane in 0..tile_size {
    levels[lane] == held(times[lane], shift.low[lane], shift.high[lane])
  }

  require wrapped(sum) == wrapped(plain_dot(shift.calls, levels))
  claim shift.scale * wrapped(shift.at_high - sum) == shift.change(times)

  spans_fit(shift.calls, shift.low, shift.high, times, levels)
}

// Taking a digit off the calls splits the change between that digit's shift and the later ones.
proof fn digit_splits(before: Shifts, shift: Shift, after: Shifts, times: Times) {
  spec (from, to) = (before.from, before.to)

  require after.from == from,
    after.to == to,
    shift.scale == before.scale,
    after.scale == before.scale * base
  require every lane in 0..tile_size {
    digit = before.left[lane] - base * after.left[lane]
    shift.calls[lane] == (if to[lane] < from[lane] { -digit } else { digit })
      and shift.low[lane] == min(from[lane], to[lane]) - bias
      and shift.high[lane] == max(from[lane], to[lane]) - bias
  }

  claim before.change(times) == shift.change(times) + after.change(times)

  adding.by_parts(
    all_lanes(),
    lane => lane_change(before.left, from, to, times, lane),
    lane => lane_span(shift.calls, shift.low, shift.high, times, lane),
    lane => base * lane_change(after.left, from, to, times, lane),
  )
  prove plain_change(before.left, from, to, times)
    == spans(shift.calls, shift.low, shift.high, times)
      + base * plain_change(after.left, from, to, times)
}

// This is why a post that's at the ceiling or further from every area can be skipped.
pub proof fn no_change_past_ceiling(shift: Shift, times: Times) {
  require every lane in 0..tile_size { times[lane] >= shift.ceiling }
  claim shift.change(times) == 0

  prove spans(shift.calls, shift.low, shift.high, times) == 0
}

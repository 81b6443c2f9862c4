// What every possible swap would save, totaled over some tiles.
//
// Take an area whose two nearest open posts are `first` and `second` away, and a closed post that's
// `time` away. For each of the area's calls:
//
//   gain    opening that post saves           first - time,               if that's positive
//   loss    closing the nearest post costs    second - first
//   refund  doing both wins back, of that,    second - max(time, first),  if that's positive
//
// A swap saves gain - loss + refund. Only a post that's nearer than `second` has a gain or a
// refund, so most posts are never looked at. The totals are exact, and can be added in any order.

import masks
import ./cover { Cover }
import ./matrix { Matrix }
import ./tiles { Times, tile_size }
import ./weights { Weights }

pub type Tally {
  pub readonly cost: Int = 0,

  // By the post that would open.
  pub readonly gains: List<Int>,

  // By the post that would close. One that isn't here has no loss and no refunds.
  pub readonly closings: Map<Int, Closing> = Map(),
}

pub data Closing { loss: Int, refunds: List<Int> }

pub fn Tally.new(post_count: Size) -> Tally { Tally { gains: List.filled(post_count, 0) } }

// Takes out what a tile added under one cover, and puts in what it adds under another. Areas that
// are covered as before are skipped.
pub simd fn Tally.replace(edit self, matrix: Matrix, tile: Int, before: Cover, after: Cover) {
  new_first = masks.bitmask_x64(lane => before.first[lane] != after.first[lane])
  new_second = masks.bitmask_x64(lane => before.second[lane] != after.second[lane])
  new_nearest = masks.bitmask_x64(lane => before.nearest[lane] != after.nearest[lane])
  changed = new_first | new_second | new_nearest

  // Ask for all the times at once, or each would be a separate wait for memory.
  matrix.each_post_under(tile, max(before.horizon(), after.horizon()), post => {
    matrix.prefetch(post, tile)
  })

  weights = Weights.new(matrix.tiling.calls[tile])
  @cost += weights.total(after.first) - weights.total(before.first)
  add_savings(edit @gains, matrix, tile, weights, [0; tile_size], only(new_first, before.first), -1)
  add_savings(edit @gains, matrix, tile, weights, [0; tile_size], only(new_first, after.first), 1)
  @add_closings(matrix, tile, weights, before, changed, -1)
  @add_closings(matrix, tile, weights, after, changed, 1)
}

// Adds the losses and refunds of some lanes, for one nearest post at a time.
simd fn Tally.add_closings(
  edit self,
  matrix: Matrix,
  tile: Int,
  weights: Weights,
  cover: Cover,
  lanes: u64,
  sign: Sign,
) {
  var left = lanes & masks.bitmask_x64(lane => cover.first[lane] < cover.second[lane])
  while left != 0 {
    decreases left

    post = cover.nearest[masks.first_set_bit(left)]
    served = left & masks.bitmask_x64(lane => cover.nearest[lane] == post)
    left = masks.clear_first_set_bit(left) & ~served

    second = only(served, cover.second)
    edit closing = @closings.get_or_insert_by(Int(post), () => {
      Closing { loss: 0, refunds: List.filled(matrix.post_count, 0) }
    })

    closing.loss += sign * weights.total(gaps(cover.first, second))
    add_savings(edit closing.refunds, matrix, tile, weights, cover.first, second, sign)
  }
}

type Sign = Int where -1 <= it <= 1

// For each post, adds up how far its times are under `high`, counting no further down than `low`.
// Nearly all of a search's time is spent here.
simd fn add_savings(
  edit totals: [Int],
  matrix: Matrix,
  tile: Int,
  weights: Weights,
  low: Times,
  high: Times,
  sign: Sign,
) {
  var limit: u16 = 0
  for time in high { limit = max(limit, time) }
  if limit == 0 { return }

  matrix.each_post_under(tile, limit, post => {
    times = matrix.times(post, tile)
    var floors: Times = [0; tile_size]
    for lane in 0..tile_size { floors[lane] = max(times[lane], low[lane]) }
    totals[post] += sign * weights.total(gaps(floors, high))
  })
}

// How far `low` is under `high` in each lane, or 0 where it isn't.
inline fn gaps(low: Times, high: Times) -> Times {
  var result: Times = [0; tile_size]
  for lane in 0..tile_size { result[lane] = high[lane].saturating_sub(low[lane]) }
  result
}

// Keeps the times in some lanes, and makes the rest 0.
inline fn only(lanes: u64, times: Times) -> Times {
  var kept: Times = [0; tile_size]
  for lane in 0..tile_size {
    kept[lane] = if ((lanes >> lane) & 1) != 0 { times[lane] } else { 0 }
  }

  kept
}

// Adds the totals of other tiles.
pub simd fn Tally.merge(edit self, take other: Tally) {
  @cost += other.cost
  add_each(edit @gains, other.gains)
  for post, closing in other.closings {
    if edit @closings.get(post) is some(total) {
      total.loss += closing.loss
      add_each(edit total.refunds, closing.refunds)
    } else {
      @closings[post] = closing
    }
  }
}

inline fn add_each(edit totals: [Int], amounts: [Int]) {
  require totals.size == amounts.size

  for at, edit total in totals { total += amounts[at] }
}

// Frees the row of a post that has closed, which is all zeros by now.
pub fn Tally.forget(edit self, post: Int) { _ = @closings.swap_remove(post) }

// The lowest post that saves the most in place of `close`, and that saving, if it's over `to_beat`.
pub simd fn Tally.best_replacement(self, close: Int, to_beat: Int) -> (Int, Int)? {
  claim if result is some((_, saving)) { saving > to_beat }

  closing = @closings.get(close) else {
    open = try @gains.find_max_by(gain => gain)
    return if @gains[open] > to_beat { (open, @gains[open]) } else { none }
  }

  // A refund is at most the loss, so in this order no sum leaves the range of a cost.
  var most = to_beat
  for open, gain in @gains {
    most = max(most, closing.refunds[open] - closing.loss + gain)
  }

  if most == to_beat { return none }
  for open, gain in @gains {
    if closing.refunds[open] - closing.loss + gain == most { return (open, most) }
  }

  panic("some post gave the largest saving")
}

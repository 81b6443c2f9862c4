// Arranges points in compact clusters, as the leaves of a k-d tree are.

// A split's axis is chosen from about this many points.
const sample_size = 48

// Returns the position of each point once. Each `cluster_size` in a row are close together.
pub fn arrange<n>(points: [[u16; n]], cluster_size: Int) -> List<Int> {
  require cluster_size > 0

  var order = List.filled_by(points.size, at => at)
  var scratch = Scratch { keys: List.filled(points.size, u16(0)), order: copy order }

  // Each round halves the number of clusters in every part.
  var parts: List<(Size, Size)> = [(0, points.size)]
  for _ in 0..u64(points.size / cluster_size).bit_width() {
    for (start, end) in parts.take() {
      if end - start <= cluster_size { continue }

      half = (end - start).ceil_div(cluster_size) / 2 * cluster_size
      axis = widest_axis(points, order[start..end])
      move_lowest_first(points, edit order[start..end], axis, half, edit scratch)
      parts.push((start, start + half))
      parts.push((start + half, end))
    }
  }

  order
}

type Scratch { keys: List<u16>, order: List<Int> }

// The axis along which a sample of the points varies most.
simd fn widest_axis<n>(points: [[u16; n]], order: [Int]) -> Int {
  origin = points[order[0]]
  var sums = [F32(0); n], squares = [F32(0); n], count = F32(0)
  var at = 0
  while at < order.size {
    point = points[order[at]]
    for axis in 0..n {
      offset = F32(i32(point[axis]) - i32(origin[axis]))
      sums[axis] += offset
      squares[axis] += offset * offset
    }

    count += 1.0
    at += order.size.ceil_div(sample_size)
  }

  var widest = 0, most = F32(0)
  for axis in 0..n {
    spread = squares[axis] * count - sums[axis] * sums[axis]
    if spread > most { (widest, most) = (axis, spread) }
  }

  widest
}

// Moves the `count` points that are lowest on an axis to the front.
simd fn move_lowest_first<n>(
  points: [[u16; n]],
  edit order: [Int],
  axis: Int,
  count: Int,
  edit scratch: Scratch,
) {
  require 0 <= axis < n

  edit keys = scratch.keys[..order.size]
  edit before = scratch.order[..order.size]
  before.copy_from(order)
  for at, point in order { keys[at] = points[point][axis] }

  (cut, under) = cut_at(keys, count)
  var ties = count - under, low = 0, high = count
  for at, key in keys {
    // Which side a point goes to can't be predicted, so this has no branch.
    is_tie = Int(key == cut) & Int(ties > 0)
    is_low = Int(key < cut) | is_tie
    order[high + (low - high) * is_low] = before[at]
    (ties, low, high) = (ties - is_tie, low + is_low, high + 1 - is_low)
  }
}

// The highest value that no more than `count` keys are under, and how many are.
inline fn cut_at(keys: [u16], count: Int) -> (u16, Int) {
  var cut: u16 = 0, under = 0
  for bit in reverse 0..16 {
    trial = cut | (u16(1) << bit)
    found = keys.count(key => key < trial)
    if found <= count { (cut, under) = (trial, found) }
  }

  (cut, under)
}

// Facts about sums that several proofs use.

import ../model { Input, is_rising }

pub proof fn by_parts(
  xs: [Int],
  whole: fn(Int) -> Int,
  one: fn(Int) -> Int,
  other: fn(Int) -> Int,
) {
  require every x in xs { whole(x) == one(x) + other(x) }
  claim xs.sum(whole) == xs.sum(one) + xs.sum(other)
}

// A sum over a range can leave out the numbers that add nothing.
pub proof fn without_zeros(kept: [Int], from: Int, to: Int, amount: fn(Int) -> Int) {
  require is_rising(kept), every x in kept { from <= x < to }
  require every x in from..to { kept.has(x) or amount(x) == 0 }
  decreases to - from
  claim kept.sum(amount) == range_list(from, to).sum(amount)

  if from < to {
    if kept.last() == to - 1 {
      without_zeros(kept[..kept.size - 1], from, to - 1, amount)
    } else {
      without_zeros(kept, from, to - 1, amount)
    }
  }
}

pub proof fn by_areas(
  input: Input,
  whole: fn(Int) -> Int,
  one: fn(Int) -> Int,
  other: fn(Int) -> Int,
) {
  require every area in input.areas() { whole(area) == one(area) + other(area) }
  claim input.weighted(whole) == input.weighted(one) + input.weighted(other)
}

pub proof fn with_scaled_part(
  input: Input,
  whole: fn(Int) -> Int,
  one: fn(Int) -> Int,
  scale: Int,
  other: fn(Int) -> Int,
) {
  require every area in input.areas() { whole(area) == one(area) + scale * other(area) }
  claim input.weighted(whole) == input.weighted(one) + scale * input.weighted(other)

  sum_scaled(
    input.areas(),
    scale,
    area => Int(input.calls.get(area) else 0) * other(area),
    area => Int(input.calls.get(area) else 0) * (scale * other(area)),
  )
}

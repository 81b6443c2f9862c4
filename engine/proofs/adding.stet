// Facts about sums that several proofs use.

pub proof fn by_parts(
  xs: [Int],
  whole: fn(Int) -> Int,
  one: fn(Int) -> Int,
  other: fn(Int) -> Int,
) {
  require every x in xs { whole(x) == one(x) + other(x) }
  claim xs.sum(whole) == xs.sum(one) + xs.sum(other)
}

// Areas 0 and 1 share a tile, and area 2, which has no calls, has its own.
fn sample() -> Tiling {
  var found = Tiling { area_count: 3, areas: [[0; 64], [2; 64]], calls: [[0; 64]] }
  (found.areas[0][1], found.calls[0][0], found.calls[0][1]) = (1, 5, 7)
  found
}

test "a tiling passes only with just the region's calls" {
  expect sample().check([5, 7, 0])
  expect not sample().check(each([5, 6, 0], [5, 8, 0], [7, 5, 0], [5, 7, 1]))
  expect not sample().check([5, 7])
}

test "a tiling that loses an area, or makes one up, is caught" {
  var wrong = sample()
  wrong.areas[1] = [each(-1, 0, 3); 64]
  expect not wrong.check([5, 7, 0])
}

test "a spare lane that repeats an area's calls is caught" {
  var wrong = sample()
  wrong.calls[0][2] = 5
  expect not wrong.check([5, 7, 0])
}

import ./lateness { Lateness }

fn roster_of(
  post_count: Size,
  open: [Int],
  required: [Int] = [],
  unavailable: [Int] = [],
) -> Roster {
  Roster.new(post_count, Rules { late: Lateness { reach: 0 }, required, unavailable }, Set.of(open))
}

test "a post that's required twice is open once" {
  expect roster_of(5, [3, 1], required: [3, 1, 3]).posts() == [1, 3]
}

test "posts stay in rising order as they're added and swapped" {
  var roster = roster_of(5, [3], required: [3])
  roster.add(4)
  roster.add(1)
  roster.swap(close: 4, open: 0)
  expect roster.posts() == [0, 1, 3]
}

test "only a closed candidate can open, and only an optional open post can close" {
  roster = roster_of(3, [0, 1], required: [0])
  expect [-1, 0, 1, 2, 3].filter(post => roster.can_open(post)) == [2]
  expect [-1, 0, 1, 2, 3].filter(post => roster.can_close(post)) == [1]
}

test "an unavailable post can't open" {
  roster = roster_of(4, [0], unavailable: [3, 1, 3])
  expect [0, 1, 2, 3].filter(post => roster.can_open(post)) == [2]
}

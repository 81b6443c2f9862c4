test "a post that's required twice is open once" {
  expect Roster.new(5, Limits { required: [3, 1, 3] }, Set.of([3, 1])).posts() == [1, 3]
}

test "posts stay in rising order as they're added and swapped" {
  var roster = Roster.new(5, Limits { required: [3] }, Set.of([3]))
  roster.add(4)
  roster.add(1)
  roster.swap(Swap { close: 4, open: 0 })
  expect roster.posts() == [0, 1, 3]
}

test "only a closed candidate can open, and only an optional open post can close" {
  roster = Roster.new(3, Limits { required: [0] }, Set.of([0, 1]))
  expect [-1, 0, 1, 2, 3].filter(post => roster.can_open(post)) == [2]
  expect [-1, 0, 1, 2, 3].filter(post => roster.can_close(post)) == [1]
}

test "an unavailable post can't open" {
  roster = Roster.new(4, Limits { unavailable: [3, 1, 3] }, Set.of([0]))
  expect [0, 1, 2, 3].filter(post => roster.can_open(post)) == [2]
}

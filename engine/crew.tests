// This is what a search of 1.6 billion areas asks for, with no cap on its threads.
test "the most runs of a huge region are cut without overflow" {
  size = 25_000_000
  count = size / tiles_per_run
  cuts = cuts_of(size, count)
  expect cuts.first() == 0 and cuts.last() == size and cuts.size <= count + 1
  expect every at in 1..cuts.size { 0 < cuts[at] - cuts[at - 1] <= 2 * tiles_per_run + 1 }
}

test "a search neither adds an unavailable post nor swaps one in" {
  matrix = Matrix.new([[40], [10], [30], [20]], [1])
  (late, limits) = (Lateness { reach: 0 }, Limits { unavailable: [1] })
  expect Search.fill(matrix, late, limits, [], 2, 1).posts() == [0, 3]

  var search = Search.new(matrix, late, Roster.new(4, limits, Set.of([0])), :two_nearest, 1)
  expect search.settle(matrix) == [Step { close: 0, open: 3, saving: 20 }]
}

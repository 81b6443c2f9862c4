import ./lateness { Lateness }

test "a search neither adds an unavailable post nor swaps one in" {
  matrix = Matrix.new([[40], [10], [30], [20]], [1])
  rules = Rules { late: Lateness { reach: 0 }, unavailable: [1] }
  expect Search.fill(matrix, rules, [], 2, 1).posts() == [0, 3]

  var search = Search.new(matrix, rules, Roster.new(4, rules, Set.of([0])), :two_nearest, 1)
  expect search.settle(matrix) == [Step { close: 0, open: 3, saving: 20 }]
}

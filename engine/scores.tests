import /tests/plain { Town }
import /tests/towns { Demand, Recipe, Terrain }

// Compares the running totals with the plain cost of every opening and every swap.
fn expect_exact(matrix: Matrix, scores: Scores, town: Town, posts: [Int]) {
  cost = town.cost(posts)
  expect scores.tally.cost() == cost
  for open in town.all_posts() {
    gain = scores.tally.gain(matrix.seats[open])
    expect gain == cost - town.cost(posts + [open])
    for close in posts {
      row = scores.rows[close] else panic("no post is required")
      saving = scores.tally.saving(row, matrix.seats[open])
      expect saving == cost - town.cost(posts.filter(post => post != close) + [open])
    }
  }
}

data Choice { open: u8, close: u8? }
type Moves = List<Choice> where it.size <= 5
type Few = Int where 0 <= it <= 4

test "every swap's saving stays exact through any moves, good or bad" (
  recipe: Recipe,
  count: Few,
  threads: Threads,
  moves: Moves,
) {
  town = recipe.town()
  expect_exact_through(town, towns.some_posts(town, recipe.seed, count), threads, moves)
}

test "savings stay exact with several tiles of remote areas, and several strips" {
  town = towns.generate(3, Terrain.backwoods, Demand.busy, 9, 2500)
  expect Matrix.new(town.times, town.calls).tiling.remote_tiles == 2
  moves = [
    Choice { open: 1, close: none },
    Choice { open: 2, close: 0 },
    Choice { open: 4, close: 1 },
  ]
  expect_exact_through(town, [0, 5], 3, moves)
}

fn expect_exact_through(town: Town, start: [Int], threads: Threads, moves: [Choice]) {
  matrix = Matrix.new(town.times, town.calls)
  var posts = start.sorted()
  var scores = Scores.new(matrix, posts, Set(), :two_nearest, threads)
  expect_exact(matrix, scores, town, posts)
  for move in moves {
    spare = town.all_posts().filter(post => not posts.has(post))
    if spare.is_empty() { break }

    opened = spare[Int(move.open) % spare.size]
    var closed: Int? = none
    if move.close is some(at) and not posts.is_empty() {
      closed = posts.remove(Int(at) % posts.size)
    }

    posts = (posts + [opened]).sorted()
    scores.update(matrix, opened, closed)
    expect_exact(matrix, scores, town, posts)
  }
}

test "closing a post at just the horizon is noticed" {
  town = Town { times: [[10], [20], [30]], calls: [1] }
  matrix = Matrix.new(town.times, town.calls)
  var scores = Scores.new(matrix, [0, 1], Set(), :two_nearest, 1)
  scores.update(matrix, 2, 1)
  expect_exact(matrix, scores, town, [0, 2])
}

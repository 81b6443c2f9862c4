import /tests/plain { Town }
import /tests/towns { Recipe }

// Compares the running totals with the plain cost of every opening and every swap.
fn expect_exact(scores: Scores, town: Town, posts: [Int]) {
  cost = town.cost(posts)
  expect scores.tally.cost == cost
  for open in town.all_posts() {
    gain = scores.tally.gains[open]
    expect gain == cost - town.cost(posts + [open])
    for close in posts {
      closing = scores.tally.closings.get(close)
      saving = gain - (closing.map(row => row.loss - row.refunds[open]) else 0)
      expect saving == cost - town.cost(posts.filter(post => post != close) + [open])
    }
  }
}

data Move { open: u8, close: u8? }
type Moves = List<Move> where it.size <= 5
type Few = Int where 0 <= it <= 4

test "every swap's saving stays exact through any moves, good or bad" (
  recipe: Recipe,
  count: Few,
  threads: Threads,
  moves: Moves,
) {
  town = recipe.town()
  matrix = Matrix.new(town.times, town.calls)
  var posts = towns.some_posts(town, recipe.seed, count).sorted()
  var scores = Scores.new(matrix, posts, threads)
  expect_exact(scores, town, posts)
  for move in moves {
    spare = town.all_posts().filter(post => not posts.has(post))
    if spare.is_empty() { break }

    opened = spare[Int(move.open) % spare.size]
    var closed: Int? = none
    if move.close is some(at) and not posts.is_empty() {
      closed = posts.remove(Int(at) % posts.size)
    }

    posts = (posts + [opened]).sorted()
    scores.update(matrix, posts, opened, closed)
    expect_exact(scores, town, posts)
  }
}

test "closing a post at just the horizon is noticed" {
  town = Town { times: [[10], [20], [30]], calls: [1] }
  matrix = Matrix.new(town.times, town.calls)
  var scores = Scores.new(matrix, [0, 1], 1)
  scores.update(matrix, [0, 2], 2, 1)
  expect_exact(scores, town, [0, 2])
}

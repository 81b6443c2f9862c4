import /tests/plain { Town }
import /tests/towns { Demand, Few, Recipe, Terms, Terrain }

// The first `required` of the starting posts never close.
data Setup {
  required: Few = 0,
  depth: Depth = :two_nearest,
  threads: Threads = 1,
  late: Lateness = Lateness { reach: 0 },
}

// Picks a move, by places among the posts that could open and close.
data Choice { open: u8, close: u8? }
type Moves = List<Choice> where it.size <= 5

// Compares the running totals with the plain cost of every opening, and of every swap of the
// `optional` posts. Just those have rows.
fn expect_exact(matrix: Matrix, scores: Scores, town: Town, posts: [Int], optional: [Int]) {
  (reach, penalty) = (scores.late.reach, scores.late.penalty)
  cost = town.cost(posts, reach, penalty)
  expect scores.tally.cost_for_tests() == cost
  expect town.all_posts().filter(post => scores.rows[post] is not none) == optional
  for open in town.all_posts() {
    gain = scores.tally.gain(matrix.seats[open])
    expect gain == cost - town.cost(posts + [open], reach, penalty)
    for close in optional {
      row = scores.rows[close] else panic("an optional post has a row")
      saving = scores.tally.saving_for_tests(row, matrix.seats[open])
      expect saving
        == cost - town.cost(posts.filter(post => post != close) + [open], reach, penalty)
    }
  }
}

fn expect_exact_through(town: Town, start: [Int], setup: Setup, moves: [Choice]) {
  matrix = Matrix.new(town.times, town.calls)
  required = Set.of(start.first_items(setup.required))
  has_rows = setup.depth is :two_nearest
  var posts = start.sorted(), optional = posts.filter(post => not required.has(post))
  var scores = Scores.new(matrix, setup.late, posts, required, setup.depth, setup.threads)
  expect_exact(matrix, scores, town, posts, optional.filter(_ => has_rows))
  for choice in moves {
    spare = town.all_posts().filter(post => not posts.has(post))
    if spare.is_empty() { break }

    open = spare[Int(choice.open) % spare.size]
    var close: Int? = none
    if has_rows and choice.close is some(at) and not optional.is_empty() {
      close = optional[Int(at) % optional.size]
    }

    posts = (posts.filter(post => post != close) + [open]).sorted()
    optional = posts.filter(post => not required.has(post))
    scores.update(matrix, Move { close, open })
    expect_exact(matrix, scores, town, posts, optional.filter(_ => has_rows))
  }
}

test "every swap's saving stays exact through any moves, good or bad" (
  recipe: Recipe,
  count: Few,
  setup: Setup,
  moves: Moves,
  terms: Terms,
) {
  town = recipe.town()
  start = towns.some_posts(town, recipe.seed, setup.required + count)
  expect_exact_through(town, start, Setup { ..setup, late: terms.options(town).late() }, moves)
}

test "savings stay exact with several tiles of remote areas, and several strips" {
  town = towns.generate(3, Terrain.backwoods, Demand.busy, 9, 2500)
  expect Matrix.new(town.times, town.calls).tiling.remote_tiles == 2
  moves = [
    Choice { open: 1, close: none },
    Choice { open: 2, close: 0 },
    Choice { open: 4, close: 1 },
  ]
  late = Lateness { reach: 500, penalty: each(0, 0xffff_ffff) }
  setup = Setup { required: each(0, 1, 2), depth: each(Depth.all), threads: 3, late }
  expect_exact_through(town, [0, 5], setup, moves)
}

test "closing a post at just the horizon is noticed" {
  town = Town { times: [[10], [20], [30]], calls: [1] }
  matrix = Matrix.new(town.times, town.calls)
  var scores = Scores.new(matrix, Lateness { reach: 0 }, [0, 1], Set(), :two_nearest, 1)
  scores.update(matrix, Move { close: 1, open: 2 })
  expect_exact(matrix, scores, town, [0, 2], [0, 2])
}

// With one area, every bound and horizon is exact, so each shortcut is tried at its very edge. An
// area whose nearest post is required ignores the others, until an optional one is nearer still.
test "savings stay exact for every order of four posts' times, with ties and missing routes" {
  levels = [0, 1, 65_534, 65_535]
  (reach, penalty) = each((0, 0), (0, 7), (1, 7), (65_534, 7), (65_535, 7))
  late = Lateness { reach: u16(reach), penalty: u32(penalty) }
  setup = Setup { required: each(0, 1), depth: each(Depth.all), late }
  for number in 0..256 {
    times = List.filled_by(4, post => [u16(levels[(number >> (2 * post)) & 3])].list())
    moves = [
      Choice { open: 0, close: none },
      Choice { open: 0, close: 0 },
      Choice { open: 1, close: none },
      Choice { open: 0, close: 1 },
    ]
    expect_exact_through(Town { times, calls: [3] }, [0], setup, moves)
  }
}

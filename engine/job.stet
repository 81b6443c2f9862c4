// A change in the open posts, as it's handed to the code that scores it.

import ./cover { Depth }
import ./lateness { Lateness }
import ./lineup { Lineup }
import ./matrix { Matrix }
import ./model { is_rising }
import ./tally { Cell }

// A post opens, and in a swap another closes. A `Step` is a swap with its saving, for the caller.
pub data Move { close: Int?, open: Int }

// With no move, the tiles are being counted for the first time.
pub data Job {
  // The posts that are open both before and after the move, in rising order.
  posts: [Int],
  move: Move?,

  // The tally's row for each post that could close.
  rows: [Size?],
  row_count: Size,
  depth: Depth,
  late: Lateness,
}

pub spec fn Move.posts(self) -> List<Int> { [@open, @close else @open] }

pub spec fn Job.before(self) -> Lineup {
  Lineup {
    posts: if @move is some(move) and move.close is some(post) { @posts + [post] } else { @posts },
    rows: @rows,
    late: @late,
  }
}

pub spec fn Job.after(self) -> Lineup {
  Lineup {
    posts: if @move is some(move) { @posts + [move.open] } else { @posts },
    rows: @rows,
    late: @late,
  }
}

pub spec fn Job.is_sound(self) -> Bool {
  is_rising(@posts)
    and @before().is_sound(@depth)
    and @after().is_sound(@depth)
    and if @move is some(move) {
      move.close != move.open and every post in move.posts() { not @posts.has(post) }
    }
}

// What the job should add to a cell for one tile.
pub spec fn Job.change(self, matrix: Matrix, tile: Int, cell: Cell) -> Int {
  @after().tile_amount(matrix, tile, cell)
    - if @move is none { 0 } else { @before().tile_amount(matrix, tile, cell) }
}

pub spec fn Job.amount(self, matrix: Matrix, run: [Int], cell: Cell) -> Int {
  run.sum(tile => @change(matrix, tile, cell))
}

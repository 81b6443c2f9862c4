// What one thread's tiles add to the tally. It holds only the rows that they change.

part proofs/patch

import cpu/simd512
import ./lateness { Lateness }
import ./matrix { Matrix }
import ./proofs/adding
import ./queue { Booking, Queue, Subtotals, change_of, is_marked }
import ./shares { column_time, column_times }
import ./shift { Shift, Shifts, plain_change }
import ./sizes { quad_size, quads_per_section, section_size, tile_size }
import ./tally { Cell, Changes, Column, QuadChange, RowChange, amount_for }
import ./vectors { Calls, Times, all_lanes, differing }

pub type Patch {
  // The place of each row of the tally, if it has one yet, and the row in each place.
  places: List<Size?> = [],
  numbers: List<Size> = [],

  // By place. Any past the last row are spare, and all zeros.
  rows: List<Subtotals> = [],

  // By place and section, a bit for each quad that may have an amount.
  marked: List<List<u32>> = [],
  queue: Queue,

  // Scratch space, with a mask for each section.
  near: List<u32>,
}

// What the patch will add to a cell, counting the work that's still queued.
pub spec fn Patch.amount(self, matrix: Matrix, cell: Cell) -> Int {
  opaque

  some(some(place)) = @places.get(cell.row) else return 0
  @held(matrix, place, cell.column)
}

pub spec fn Patch.is_valid(self, matrix: Matrix) -> Bool {
  opaque

  @queue.is_valid(matrix)
    and @numbers.size <= @rows.size
    and @rows.size == @marked.size
    and @near.size == matrix.section_count()
    and (every marks in @marked { marks.size == @near.size })
    and (every place, number in @numbers { number < @places.size and @places[number] == place })
    and (every number, found in @places {
      if found is some(place) { @numbers.get(place) == number }
    })
    and (every place: Size {
      every column: Column {
        @may_have(place, column) or @held(matrix, place, column) == 0
      }
    })
}

pub spec fn Patch.is_empty(self, matrix: Matrix) -> Bool {
  @is_valid(matrix) and every cell: Cell { @amount(matrix, cell) == 0 }
}

pub fn Patch.new(matrix: Matrix) -> Patch {
  claim result.is_empty(matrix)

  Patch { queue: Queue.new(), near: List.filled(matrix.section_count(), u32(0)) }
}

// Gets ready for a tally with this many rows.
pub fn Patch.start(edit self, row_count: Size, matrix: ProofOnly<Matrix>) {
  proved require @is_empty(matrix)
  claim @is_empty(matrix)

  @places.grow_to(row_count, none)
}

// A move of some lanes' levels. Each post's change is added to one row of the tally, and may be
// taken from another. With no row to add it to, nothing changes.
pub data Transfer { lanes: u64, from: Times, to: Times, credit: Size?, debit: Size? = none }

// What that adds to a row for each call in a lane, for a post that's this far away.
pub spec fn Transfer.share(self, late: Lateness, lane: Int, row: Int, time: u16) -> Int {
  credit = @credit else return 0
  if not has_bit(@lanes, lane) { return 0 }
  Booking { credit, debit: @debit }.at(
    row,
    late.under(@to[lane], time) - late.under(@from[lane], time),
  )
}

pub spec fn Transfer.amount(self, matrix: Matrix, late: Lateness, tile: Int, cell: Cell) -> Int {
  all_lanes().sum(lane => {
    matrix.tiling.calls_at(tile, lane) * @share(
      late,
      lane,
      cell.row,
      column_time(matrix, cell.column, matrix.tiling.area(tile, lane)),
    )
  })
}

pub simd fn Patch.add(edit self, matrix: Matrix, late: Lateness, tile: Size, transfer: Transfer) {
  proved require @is_valid(matrix), tile < matrix.tile_count()
  claim @is_valid(matrix)
  claim every cell: Cell {
    @amount(matrix, cell)
      == (old self).amount(matrix, cell) + transfer.amount(matrix, late, tile, cell)
  }

  simd512.enable()
  moving = transfer.lanes & differing(transfer.from, transfer.to)

  if moving != 0 and transfer.credit is some(credit) {
    calls = vectors.only(moving, matrix.tiling.calls[tile], 0)
    booking = Booking { credit, debit: transfer.debit }
    prove every cell: Cell {
      times = column_times(matrix, cell.column, tile)
      transfer.amount(matrix, late, tile, cell)
        == booking.at(cell.row, plain_change(calls, transfer.from, transfer.to, times))
          + booking.at(cell.row, penalty_change(late, calls, transfer, times))
    } by {
      transfer_is_a_shift(transfer, booking, calls, matrix, late, tile, cell)
    }

    @add_shifts(matrix, tile, Shifts.new(calls, transfer.from, transfer.to), booking)
    if late.penalty != 0 { @add_penalties(matrix, late, tile, calls, transfer, booking) }
  } else {
    prove every cell: Cell { transfer.amount(matrix, late, tile, cell) == 0 }
  }
}

// The penalties are one more shift, of the levels that cross the edge of the reach.
simd fn Patch.add_penalties(
  edit self,
  matrix: Matrix,
  late: Lateness,
  tile: Size,
  calls: Calls,
  transfer: Transfer,
  booking: Booking,
) {
  proved require @is_valid(matrix), tile < matrix.tile_count()
  claim @is_valid(matrix)
  claim every cell: Cell {
    times = column_times(matrix, cell.column, tile)
    @amount(matrix, cell)
      == (old self).amount(matrix, cell)
        + booking.at(cell.row, penalty_change(late, calls, transfer, times))
  }

  simd512.enable()
  (from, to) = (late.at_edge(transfer.from), late.at_edge(transfer.to))
  crossing = vectors.only(differing(from, to), calls, 0)
  prove every times: Times {
    plain_change(crossing, from, to, times) == plain_change(calls, from, to, times)
  }

  @add_shifts(matrix, tile, Shifts.new(crossing, from, to, late.penalty), booking)
}

// The booking has rows of the tally.
inline fn Patch.add_shifts(edit self, matrix: Matrix, tile: Size, all: Shifts, booking: Booking) {
  proved require @is_valid(matrix), tile < matrix.tile_count()
  claim @is_valid(matrix)
  claim every cell: Cell {
    @amount(matrix, cell)
      == (old self).amount(matrix, cell)
        + booking.at(cell.row, all.change(column_times(matrix, cell.column, tile)))
  }

  var placed = Booking { credit: @place_of(booking.credit, proof_only(matrix)), debit: none }
  if booking.debit is some(row) { placed.debit = @place_of(row, proof_only(matrix)) }

  spec start = self
  var shifts = copy all
  loop {
    decreases shifts.calls_left()
    invariant every place: Size {
      every column: Column {
        times = column_times(matrix, column, tile)
        @held(matrix, place, column)
          == start.held(matrix, place, column)
            + placed.at(place, all.change(times) - shifts.change(times))
      }
    }

    next = shifts.next() else break
    @enqueue(matrix, tile, next, placed)
  }

  prove every number, found in @places {
    if found is some(place) {
      (place == placed.credit) == (number == booking.credit)
        and (placed.debit == place) == (booking.debit == number)
    }
  }
}

inline fn Patch.enqueue(edit self, matrix: Matrix, tile: Size, next: Shift, booking: Booking) {
  proved require @is_valid(matrix), tile < matrix.tile_count()
  proved require booking.credit < @numbers.size, (booking.debit else 0) < @numbers.size
  claim @is_valid(matrix) and @places == old @places and @numbers == old @numbers
  claim every place: Size {
    every column: Column {
      @held(matrix, place, column)
        == (old self).held(matrix, place, column)
          + booking.at(place, change_of(next, matrix, tile, column))
    }
  }

  spec before = self
  @queue.push(matrix, next, tile, booking, edit @near)
  mark(edit @marked[booking.credit], @near)
  if booking.debit is some(place) { mark(edit @marked[place], @near) }
  if @queue.is_full() { @queue.drain(matrix, edit @rows) }

  prove every place: Size {
    every column: Column {
      @held(matrix, place, column)
        == before.held(matrix, place, column)
          + booking.at(place, change_of(next, matrix, tile, column))
    }
  }
}

inline fn mark(edit marked: [u32], near: [u32]) {
  require marked.size == near.size
  claim every seat: Size {
    is_marked(marked, seat) == (is_marked(old marked, seat) or is_marked(near, seat))
  }

  for section in 0..near.size { marked[section] |= near[section] }
}

inline fn Patch.place_of(edit self, number: Size, matrix: ProofOnly<Matrix>) -> Size {
  proved require @is_valid(matrix)
  claim @is_valid(matrix)
    and (old @numbers).is_prefix_of(@numbers)
    and @numbers.get(result) == number
  claim every cell: Cell { @amount(matrix, cell) == (old self).amount(matrix, cell) }

  if @places[number] is some(place) { return place }
  if @numbers.size == @rows.size { @add_spare_row() }
  @places[number] = @numbers.size
  @numbers.push(number)

  @numbers.size - 1
}

fn Patch.add_spare_row(edit self) {
  @rows.push(Subtotals { quads: List.filled(@near.size * quads_per_section, [0; quad_size]) })
  @marked.push(List.filled(@near.size, u32(0)))
}

// Moves all that the patch holds into a list, which is short and in one piece, since another core
// will read it.
pub simd fn Patch.finish(edit self, matrix: Matrix, edit changes: Changes) {
  proved require @is_valid(matrix)
  claim @is_empty(matrix)
  claim every cell: Cell { changes.amount(cell) == (old self).amount(matrix, cell) }

  simd512.enable()
  spec before = self
  @queue.drain(matrix, edit @rows)
  changes.rows.clear()
  changes.quads.clear()
  for place, number in @numbers {
    invariant every other, row in @rows {
      every column: Column {
        row.amount(column) == if other < place { 0 } else { before.held(matrix, other, column) }
      }
    }

    invariant every cell: Cell {
      changes.amount(cell)
        == if @places.get(cell.row) is some(some(other)) and other < place {
          before.held(matrix, other, cell.column)
        } else {
          0
        }
    }

    hand_over(edit @rows[place], edit @marked[place], number, edit changes)
  }

  for done, number in @numbers {
    invariant every other, found in @places {
      if found is some(place) { place >= done and before.places[other] == place }
    }

    @places[number] = none
  }

  prove every found in @places { found is none }
  @numbers.clear()
}

inline fn hand_over(edit row: Subtotals, edit marked: [u32], number: Size, edit changes: Changes) {
  proved require every seat: Size { is_marked(marked, seat) or row.amount(:seat(seat)) == 0 }
  proved require every change in changes.rows { change.end <= changes.quads.size }
  claim every change in changes.rows { change.end <= changes.quads.size }
  claim every column: Column { row.amount(column) == 0 }
  claim every cell: Cell {
    changes.amount(cell)
      == (old changes).amount(cell)
        + if cell.row == number { (old row).amount(cell.column) } else { 0 }
  }

  spec (before, earlier) = (row, changes)
  start = changes.quads.size
  for section, marks in marked {
    invariant is_moved(before, row, earlier.quads, changes.quads)
    invariant every seat: Size {
      (seat / section_size >= section and is_marked(marked, seat)) or row.amount(:seat(seat)) == 0
    }

    var left = marks
    while left != 0 {
      decreases left
      invariant every seat: Size {
        (seat / section_size > section and is_marked(marked, seat))
          or (seat / section_size == section
            and has_bit(left, seat / quad_size % quads_per_section))
          or row.amount(:seat(seat)) == 0
      }

      quad = section * quads_per_section + vectors.take_bit(edit left)
      move_quad(edit row, quad, edit changes.quads)
    }
  }

  marked.fill(0)
  prove every seat: Size {
    amount_for(changes.quads[start..], seat) == before.amount(:seat(seat))
  }

  changes.rows.push(RowChange {
    row: number,
    total: replace(edit row.total, 0),
    start,
    end: changes.quads.size,
  })
}

inline fn move_quad(edit row: Subtotals, quad: Size, edit moved: List<QuadChange>) {
  claim is_moved(old row, row, old moved, moved)
  claim every seat: Size {
    row.amount(:seat(seat))
      == if seat / quad_size == quad { 0 } else { (old row).amount(:seat(seat)) }
  }

  amounts = replace(edit row.quads[quad], [0; quad_size])
  if (amounts[0] | amounts[1] | amounts[2] | amounts[3]) != 0 {
    moved.push(QuadChange { quad, amounts })
  }
}

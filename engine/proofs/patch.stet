// How a patch's rows stand for its amounts.

part of patch

spec fn Patch.held(self, matrix: Matrix, place: Size, column: Column) -> Int {
  (if place < @rows.size { @rows[place].amount(column) } else { 0 })
    + @queue.amount(matrix, place, column)
}

spec fn Patch.may_have(self, place: Size, column: Column) -> Bool {
  place < @numbers.size
    and place < @reached.size
    and if column is :seat(seat) { is_marked(@reached[place], seat) } else { true }
}

proof fn transfer_is_a_shift(
  transfer: Transfer,
  booking: Booking,
  calls: tiles.Calls,
  matrix: Matrix,
  tile: Int,
  cell: Cell,
) {
  spec (from, to, times) = (transfer.from, transfer.to, column_times(matrix, cell.column, tile))

  require transfer.credit == booking.credit, transfer.debit == booking.debit
  require every lane in 0..tile_size {
    calls[lane]
      == if has_bit(transfer.lanes, lane) and from[lane] != to[lane] {
        matrix.tiling.calls_at(tile, lane)
      } else {
        0
      }
  }

  claim transfer.amount(matrix, tile, cell)
    == booking.at(cell.row, plain_change(calls, from, to, times))

  sum_scaled(
    all_lanes(),
    booking.at(cell.row, 1),
    lane => shift.lane_change(calls, from, to, times, lane),
    lane => matrix.tiling.calls_at(tile, lane) * transfer.share(
      lane,
      cell.row,
      column_time(matrix, cell.column, matrix.tiling.area(tile, lane)),
    ),
  )
}

// Whatever has left the row has been added to the list.
spec fn is_moved(
  before: Subtotals,
  after: Subtotals,
  earlier: [QuadChange],
  later: [QuadChange],
) -> Bool {
  after.total == before.total and earlier.is_prefix_of(later) and every seat: Size {
    after.amount(:seat(seat)) + amount_for(later, seat)
      == before.amount(:seat(seat)) + amount_for(earlier, seat)
  }
}

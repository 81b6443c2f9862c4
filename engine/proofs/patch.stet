// How a patch's rows stand for its amounts.

part of patch

spec fn Patch.held(self, matrix: Matrix, place: Size, column: Column) -> Int {
  (if place < @rows.size { @rows[place].amount(column) } else { 0 })
    + @queue.amount(matrix, place, column)
}

spec fn Patch.may_have(self, place: Size, column: Column) -> Bool {
  place < @numbers.size
    and place < @marked.size
    and if column is :seat(seat) { is_marked(@marked[place], seat) } else { true }
}

spec fn penalty_change(late: Lateness, calls: Calls, transfer: Transfer, times: Times) -> Int {
  Int(late.penalty)
    * plain_change(calls, late.at_edge(transfer.from), late.at_edge(transfer.to), times)
}

proof fn transfer_is_a_shift(
  transfer: Transfer,
  booking: Booking,
  calls: Calls,
  matrix: Matrix,
  late: Lateness,
  tile: Int,
  cell: Cell,
) {
  spec (from, to, times) = (transfer.from, transfer.to, column_times(matrix, cell.column, tile))

  require transfer.credit == booking.credit, transfer.debit == booking.debit
  require every lane in 0..tile_size {
    calls[lane]
      == if has_bit(transfer.lanes, lane) and from[lane] != to[lane] {
        matrix.tiling.calls_at(tile, lane)
      } else {
        0
      }
  }

  claim transfer.amount(matrix, late, tile, cell)
    == booking.at(cell.row, plain_change(calls, from, to, times))
      + booking.at(cell.row, penalty_change(late, calls, transfer, times))

  cost_splits(late, calls, transfer, times)
  sum_scaled(
    all_lanes(),
    booking.at(cell.row, 1),
    lane => lane_cost(late, calls, transfer, times, lane),
    lane => matrix.tiling.calls_at(tile, lane) * transfer.share(
      late,
      lane,
      cell.row,
      column_time(matrix, cell.column, matrix.tiling.area(tile, lane)),
    ),
  )
}

spec fn lane_cost(
  late: Lateness,
  calls: Calls,
  transfer: Transfer,
  times: Times,
  lane: Int,
) -> Int {
  if not 0 <= lane < tile_size { return 0 }
  Int(calls[lane])
    * (late.under(transfer.to[lane], times[lane]) - late.under(transfer.from[lane], times[lane]))
}

// A change in cost is one in travel time, and one in penalties.
proof fn cost_splits(late: Lateness, calls: Calls, transfer: Transfer, times: Times) {
  claim all_lanes().sum(lane => lane_cost(late, calls, transfer, times, lane))
    == plain_change(calls, transfer.from, transfer.to, times)
      + penalty_change(late, calls, transfer, times)

  (from, to, penalty) = (late.at_edge(transfer.from), late.at_edge(transfer.to), Int(late.penalty))
  adding.by_parts(
    all_lanes(),
    lane => lane_cost(late, calls, transfer, times, lane),
    lane => shift.lane_change(calls, transfer.from, transfer.to, times, lane),
    lane => penalty * shift.lane_change(calls, from, to, times, lane),
  )
}

// Whatever has left the row has been added to the list.
spec fn is_moved(
  before: Subtotals,
  after: Subtotals,
  earlier: [QuadChange],
  later: [QuadChange],
) -> Bool {
  after.total == before.total and earlier.is_prefix_of(later) and every seat: Size {
    after.amount(:seat(seat)) + amount_for(later, seat)
      == before.amount(:seat(seat)) + amount_for(earlier, seat)
  }
}

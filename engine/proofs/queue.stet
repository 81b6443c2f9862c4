// What has to be true of a queued shift's blocks and sums.

part of queue

spec fn QueuedShift.amount(self, matrix: Matrix, place: Int, column: Column) -> Int {
  @booking.at(place, change_of(@shift, matrix, @tile, column))
}

// No quad is listed twice, and those that aren't listed don't change.
spec fn are_enough(blocks: [QueuedBlock], shift: Shift, matrix: Matrix, tile: Int) -> Bool {
  every seat: Size {
    listings(blocks, seat) == 1
      or (listings(blocks, seat) == 0 and change_of(shift, matrix, tile, :seat(seat)) == 0)
  }
}

spec fn listings(blocks: [QueuedBlock], seat: Size) -> Int {
  blocks.count(block => block.quad == seat / quad_size)
}

spec fn QueuedShift.is_summed(self, matrix: Matrix, quad: Size, sums: Sums) -> Bool {
  every seat: Size {
    seat / quad_size != quad
      or @shift.change_in(sums, seat % quad_size) == change_of(@shift, matrix, @tile, :seat(seat))
  }
}

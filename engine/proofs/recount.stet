// Why a tile's transfers add up to the change in its shares. Each loop keeps track of what's still
// owed for the lanes that it hasn't come to.

part of recount

spec data Count { matrix: Matrix, rows: List<Size?>, late: Lateness, tile: Int, cover: Cover }

spec fn Count.owed_at(self, left: u64, cell: Cell, lane: Int) -> Int {
  (found, time) = (@cover.at(lane), lane_time(@matrix, cell, @tile, lane))
  is_owed = has_bit(left, lane) and owns(@rows, found.post, cell.row)
  @matrix.tiling.calls_at(@tile, lane)
    * (if is_owed {
      @late.under(found.second, time) - @late.under(found.first, time)
    } else {
      0
    })
}

spec fn Count.owed(self, left: u64, cell: Cell) -> Int {
  opaque

  claim left != 0 or result == 0

  all_lanes().sum(lane => @owed_at(left, cell, lane))
}

spec fn paid_at(
  transfer: Transfer,
  matrix: Matrix,
  late: Lateness,
  tile: Int,
  cell: Cell,
  lane: Int,
) -> Int {
  matrix.tiling.calls_at(tile, lane)
    * transfer.share(late, lane, cell.row, lane_time(matrix, cell, tile, lane))
}

proof fn gains_leave_refunds(count: Count, gains: Transfer, left: u64) {
  spec (matrix, tile, cover) = (count.matrix, count.tile, count.cover)

  require gains
    == Transfer { lanes: u64.max_value(), from: [0; tile_size], to: cover.first, credit: gains_row }

  require every lane in 0..tile_size {
    has_bit(left, lane) == (cover.first[lane] != cover.second[lane])
  }

  claim every cell: Cell {
    cover_amount(matrix, count.rows, count.late, tile, cover, cell)
      == gains.amount(matrix, count.late, tile, cell) + count.owed(left, cell)
  } by {
    adding.by_parts(
      all_lanes(),
      lane => lane_amount(matrix, count.rows, count.late, tile, cover, cell, lane),
      lane => paid_at(gains, matrix, count.late, tile, cell, lane),
      lane => count.owed_at(left, cell, lane),
    )
  }
}

spec fn splits(whole: u64, part: u64, rest: u64) -> Bool {
  every lane in 0..tile_size {
    Int(has_bit(whole, lane)) == Int(has_bit(part, lane)) + Int(has_bit(rest, lane))
  }
}

// The lanes' nearest posts all have this row.
spec fn are_in_row(cover: Cover, rows: [Size?], lanes: u64, row: Size?) -> Bool {
  every lane in 0..tile_size {
    not has_bit(lanes, lane) or row_of(rows, cover.nearest[lane]) == row
  }
}

proof fn district_is_refunded(count: Count, refunds: Transfer, earlier: u64, left: u64) {
  require refunds.from == count.cover.first, refunds.to == count.cover.second, refunds.debit is none
  require splits(earlier, refunds.lanes, left),
    are_in_row(count.cover, count.rows, refunds.lanes, refunds.credit)
  claim every cell: Cell {
    count.owed(earlier, cell)
      == refunds.amount(count.matrix, count.late, count.tile, cell) + count.owed(left, cell)
  } by {
    adding.by_parts(
      all_lanes(),
      lane => count.owed_at(earlier, cell, lane),
      lane => paid_at(refunds, count.matrix, count.late, count.tile, cell, lane),
      lane => count.owed_at(left, cell, lane),
    )
  }
}

spec data Recount {
  matrix: Matrix,
  rows: List<Size?>,
  late: Lateness,
  tile: Int,
  before: Cover,
  after: Cover,
}

spec fn Contrast.is_between(self, before: Cover, after: Cover) -> Bool {
  every lane in 0..tile_size {
    @between[lane] == max(before.first[lane], after.first[lane])
      and has_bit(@nearer, lane) == (after.first[lane] < before.first[lane])
      and has_bit(@further, lane) == (after.first[lane] > before.first[lane])
      and has_bit(@moved, lane) == (after.nearest[lane] != before.nearest[lane])
      and has_bit(@changed, lane) == (after.at(lane) != before.at(lane))
  }
}

spec fn Recount.stays(self, lane: Int) -> Bool {
  row_of(@rows, @before.at(lane).post) == row_of(@rows, @after.at(lane).post)
}

// These three are for one call, and a post that's `time` away.
spec fn Recount.change(self, lane: Int, row: Int, time: u16) -> Int {
  share(@after.at(lane), @rows, @late, row, time) - share(@before.at(lane), @rows, @late, row, time)
}

// The part of the change that's made as an area leaves its old row.
spec fn Recount.on_leaving(self, lane: Int, row: Int, time: u16) -> Int {
  if @stays(lane) { return 0 }
  earlier = @before.at(lane)
  between = @late.under(max(earlier.first, @after.at(lane).first), time)
  (if row == gains_row { between - @late.under(earlier.first, time) } else { 0 })
    - (if owns(@rows, earlier.post, row) {
      @late.under(earlier.second, time) - @late.under(earlier.first, time)
    } else {
      0
    })
}

spec fn Recount.owed_for(self, left: (u64, u64), lane: Int, row: Int, time: u16) -> Int {
  (arriving, leaving) = left
  (if has_bit(arriving, lane) {
    @change(lane, row, time) - @on_leaving(lane, row, time)
  } else {
    0
  }) + (if has_bit(leaving, lane) { @on_leaving(lane, row, time) } else { 0 })
}

spec fn Recount.owed_at(self, left: (u64, u64), cell: Cell, lane: Int) -> Int {
  @matrix.tiling.calls_at(@tile, lane)
    * @owed_for(left, lane, cell.row, lane_time(@matrix, cell, @tile, lane))
}

spec fn Recount.owed(self, left: (u64, u64), cell: Cell) -> Int {
  opaque

  claim left != (0, 0) or result == 0

  all_lanes().sum(lane => @owed_at(left, cell, lane))
}

spec fn Recount.whole(self, cell: Cell) -> Int {
  cover_amount(@matrix, @rows, @late, @tile, @after, cell)
    - cover_amount(@matrix, @rows, @late, @tile, @before, cell)
}

spec fn Recount.is_on_track(self, start: Patch, now: Patch, arriving: u64, leaving: u64) -> Bool {
  every cell: Cell {
    now.amount(@matrix, cell) + @owed((arriving, leaving), cell)
      == start.amount(@matrix, cell) + @whole(cell)
  }
}

proof fn all_is_owed(recount: Recount, contrast: Contrast) {
  spec (matrix, rows, late, tile) = (recount.matrix, recount.rows, recount.late, recount.tile)
  spec left = (contrast.changed, contrast.moved)

  require contrast.is_between(recount.before, recount.after)

  claim every cell: Cell { recount.owed(left, cell) == recount.whole(cell) } by {
    adding.by_parts(
      all_lanes(),
      lane => lane_amount(matrix, rows, late, tile, recount.after, cell, lane),
      lane => lane_amount(matrix, rows, late, tile, recount.before, cell, lane),
      lane => recount.owed_at(left, cell, lane),
    )
  }
}

// Two transfers make up the difference between what was owed and what's owed now.
spec fn Recount.is_paid(
  self,
  pair: (Transfer, Transfer),
  earlier: (u64, u64),
  left: (u64, u64),
) -> Bool {
  every cell: Cell {
    @owed(earlier, cell)
      == pair.0.amount(@matrix, @late, @tile, cell)
        + pair.1.amount(@matrix, @late, @tile, cell)
        + @owed(left, cell)
  }
}

spec fn Recount.is_paid_for(
  self,
  pair: (Transfer, Transfer),
  earlier: (u64, u64),
  left: (u64, u64),
  cell: Cell,
  lane: Int,
) -> Bool {
  (row, time) = (cell.row, lane_time(@matrix, cell, @tile, lane))
  @owed_for(earlier, lane, row, time)
    == pair.0.share(@late, lane, row, time)
      + pair.1.share(@late, lane, row, time)
      + @owed_for(left, lane, row, time)
}

proof fn lanes_are_paid(
  recount: Recount,
  pair: (Transfer, Transfer),
  earlier: (u64, u64),
  left: (u64, u64),
) {
  require every cell: Cell {
    every lane in 0..tile_size { recount.is_paid_for(pair, earlier, left, cell, lane) }
  }

  claim recount.is_paid(pair, earlier, left)

  (matrix, late, tile) = (recount.matrix, recount.late, recount.tile)
  prove every cell: Cell {
    recount.owed(earlier, cell)
      == pair.0.amount(matrix, late, tile, cell)
        + pair.1.amount(matrix, late, tile, cell)
        + recount.owed(left, cell)
  } by {
    // It holds of each lane, and so of their sum.
    prove every lane in 0..tile_size {
      recount.owed_at(earlier, cell, lane)
        == paid_at(pair.0, matrix, late, tile, cell, lane)
          + paid_at(pair.1, matrix, late, tile, cell, lane)
          + recount.owed_at(left, cell, lane)
    }

    adding.by_parts(
      all_lanes(),
      lane => recount.owed_at(earlier, cell, lane),
      lane => paid_at(pair.0, matrix, late, tile, cell, lane)
        + paid_at(pair.1, matrix, late, tile, cell, lane),
      lane => recount.owed_at(left, cell, lane),
    )
    adding.by_parts(
      all_lanes(),
      lane => paid_at(pair.0, matrix, late, tile, cell, lane)
        + paid_at(pair.1, matrix, late, tile, cell, lane),
      lane => paid_at(pair.0, matrix, late, tile, cell, lane),
      lane => paid_at(pair.1, matrix, late, tile, cell, lane),
    )
  }
}

proof fn district_arrives(
  recount: Recount,
  contrast: Contrast,
  lanes: u64,
  staying: u64,
  row: Size?,
  earlier: (u64, u64),
  left: (u64, u64),
) {
  spec pair = arrival(contrast, recount.before, recount.after, lanes, staying, row)

  require contrast.is_between(recount.before, recount.after)
  require splits(earlier.0, lanes, left.0), are_in_row(recount.after, recount.rows, lanes, row)
  require every lane in 0..tile_size {
    has_bit(staying, lane) == (has_bit(lanes, lane) and recount.stays(lane))
  }

  require left.1 == without(earlier.1, staying)

  claim recount.is_paid(pair, earlier, left)

  lanes_are_paid(recount, pair, earlier, left)
}

proof fn district_leaves(
  recount: Recount,
  contrast: Contrast,
  lanes: u64,
  row: Size?,
  earlier: u64,
  left: u64,
) {
  spec pair = departure(contrast, recount.before, recount.after, lanes, row)

  require contrast.is_between(recount.before, recount.after)
  require splits(earlier, lanes, left), are_in_row(recount.before, recount.rows, lanes, row)
  require every lane in 0..tile_size { not has_bit(lanes, lane) or not recount.stays(lane) }

  claim recount.is_paid(pair, (0, earlier), (0, left))

  lanes_are_paid(recount, pair, (0, earlier), (0, left))
}

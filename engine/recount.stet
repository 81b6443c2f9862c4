// Turns a change in a tile's cover into as few transfers as it can, since each is a pass over the
// posts that are near the tile.

part proofs/recount

import masks
import ./cover { Cover }
import ./lateness { Lateness }
import ./matrix { Matrix }
import ./patch { Patch, Transfer }
import ./proofs/adding
import ./shares { cover_amount, lane_amount, lane_time, owns, row_of, share }
import ./sizes { tile_size }
import ./tally { Cell, gains_row }
import ./vectors { Times, all_lanes, both, differing, either, without }

// Counts a tile for the first time. `rows` has the tally's row for each post that could close.
pub inline fn add_tile(
  edit patch: Patch,
  matrix: Matrix,
  rows: [Size?],
  late: Lateness,
  tile: Size,
  cover: Cover,
) {
  proved require patch.is_valid(matrix), tile < matrix.tile_count()
  claim patch.is_valid(matrix)
  claim every cell: Cell {
    patch.amount(matrix, cell)
      == (old patch).amount(matrix, cell) + cover_amount(matrix, rows, late, tile, cover, cell)
  }

  spec (start, count) = (patch, Count { matrix, rows, late, tile, cover })
  gains = Transfer {
    lanes: u64.max_value(),
    from: [0; tile_size],
    to: cover.first,
    credit: gains_row,
  }

  patch.add(matrix, late, tile, gains)
  var left = differing(cover.first, cover.second)
  proof gains_leave_refunds(count, gains, left)
  while left != 0 {
    decreases left
    invariant every cell: Cell {
      patch.amount(matrix, cell) + count.owed(left, cell)
        == start.amount(matrix, cell) + cover_amount(matrix, rows, late, tile, cover, cell)
    }

    spec earlier = left
    (post, lanes) = cover.take_district(edit left)
    refunds = Transfer { lanes, from: cover.first, to: cover.second, credit: rows[post] }
    patch.add(matrix, late, tile, refunds)
    proof district_is_refunded(count, refunds, earlier, left)
  }
}

// Goes from what a tile added under one cover to what it adds under another.
//
// An area either stays in its row or leaves it for another. A post takes over the row of the one
// that it replaces, often with most of its areas.
pub inline fn change_tile(
  edit patch: Patch,
  matrix: Matrix,
  rows: [Size?],
  late: Lateness,
  tile: Size,
  before: Cover,
  after: Cover,
) {
  proved require patch.is_valid(matrix), tile < matrix.tile_count()
  claim patch.is_valid(matrix)
  claim every cell: Cell {
    patch.amount(matrix, cell)
      == (old patch).amount(matrix, cell)
        + cover_amount(matrix, rows, late, tile, after, cell)
        - cover_amount(matrix, rows, late, tile, before, cell)
  }

  spec (start, recount) = (patch, Recount { matrix, rows, late, tile, before, after })
  contrast = Contrast.new(before, after)
  var arriving = contrast.changed, leaving = contrast.moved
  proof all_is_owed(recount, contrast)
  while arriving != 0 {
    decreases arriving
    invariant patch.is_valid(matrix) and recount.is_on_track(start, patch, arriving, leaving)
    invariant every lane in 0..tile_size {
      not has_bit(leaving, lane) or has_bit(arriving, lane) or not recount.stays(lane)
    }

    spec earlier = (arriving, leaving)
    (post, lanes) = after.take_district(edit arriving)
    row = rows[post]
    staying = staying_lanes(before, rows, lanes, contrast.moved, row)
    (firsts, rest) = arrival(contrast, before, after, lanes, staying, row)
    patch.add(matrix, late, tile, firsts)
    patch.add(matrix, late, tile, rest)
    leaving = without(leaving, staying)
    proof district_arrives(recount, contrast, lanes, staying, row, earlier, (arriving, leaving))
  }

  while leaving != 0 {
    decreases leaving
    invariant patch.is_valid(matrix) and recount.is_on_track(start, patch, 0, leaving)
    invariant every lane in 0..tile_size { not has_bit(leaving, lane) or not recount.stays(lane) }

    spec earlier = leaving
    (post, lanes) = before.take_district(edit leaving)
    (firsts, rest) = departure(contrast, before, after, lanes, rows[post])
    patch.add(matrix, late, tile, firsts)
    patch.add(matrix, late, tile, rest)
    proof district_leaves(recount, contrast, lanes, rows[post], earlier, leaving)
  }
}

// How two covers differ. `between` has the longer of each area's two first times.
data Contrast { between: Times, nearer: u64, further: u64, moved: u64, changed: u64 }

inline fn Contrast.new(before: Cover, after: Cover) -> Contrast {
  claim result.is_between(before, after)

  var between: Times = [0; tile_size]
  for lane in 0..tile_size { between[lane] = max(before.first[lane], after.first[lane]) }
  (nearer, further) = (differing(after.first, between), differing(before.first, between))
  moved = masks.bitmask_x64(lane => before.nearest[lane] != after.nearest[lane])
  changed = either(either(nearer, further), either(moved, differing(before.second, after.second)))
  Contrast { between, nearer, further, moved, changed }
}

// Those of a district's lanes that were already in its row.
inline fn staying_lanes(before: Cover, rows: [Size?], lanes: u64, moved: u64, row: Size?) -> u64 {
  claim every lane in 0..tile_size {
    has_bit(result, lane)
      == (has_bit(lanes, lane)
        and (not has_bit(moved, lane) or row_of(rows, before.nearest[lane]) == row))
  }

  var staying = without(lanes, moved), left = both(lanes, moved)
  while left != 0 {
    decreases left
    invariant every lane in 0..tile_size {
      not has_bit(left, lane) or (has_bit(lanes, lane) and has_bit(moved, lane))
    }

    invariant every lane in 0..tile_size {
      has_bit(staying, lane)
        == (has_bit(lanes, lane)
          and not has_bit(left, lane)
          and (not has_bit(moved, lane) or row_of(rows, before.nearest[lane]) == row))
    }

    (earlier, common) = before.take_district(edit left)
    if rows[earlier] == row { staying = either(staying, common) }
  }

  staying
}

// The stretch between an area's two first times counts as a gain under one cover, and as a refund
// under the other, so one pass over the posts serves both rows. The rest of its refund runs from
// the longer of those to its second time.
inline fn arrival(
  contrast: Contrast,
  before: Cover,
  after: Cover,
  lanes: u64,
  staying: u64,
  row: Size?,
) -> (Transfer, Transfer) {
  firsts = either(both(lanes, contrast.nearer), both(staying, contrast.further))
  (
    Transfer { lanes: firsts, from: before.first, to: after.first, credit: gains_row, debit: row },
    Transfer {
      lanes,
      from: blend(staying, before.second, contrast.between),
      to: after.second,
      credit: row,
    },
  )
}

inline fn departure(
  contrast: Contrast,
  before: Cover,
  after: Cover,
  lanes: u64,
  row: Size?,
) -> (Transfer, Transfer) {
  firsts = both(lanes, contrast.further)
  (
    Transfer { lanes: firsts, from: before.first, to: after.first, credit: gains_row, debit: row },
    Transfer { lanes, from: before.second, to: contrast.between, credit: row },
  )
}

inline fn blend(lanes: u64, inside: Times, outside: Times) -> Times {
  claim every lane in 0..tile_size {
    result[lane] == if has_bit(lanes, lane) { inside[lane] } else { outside[lane] }
  }

  var times: Times = [0; tile_size]
  for lane in 0..tile_size {
    times[lane] = if ((lanes >> lane) & 1) != 0 { inside[lane] } else { outside[lane] }
  }

  times
}

// What one thread's tiles add to the tally. It holds only the rows that they reach.

import masks
import cpu/simd512
import ./cover { Cover }
import ./matrix { Matrix, quads_per_section }
import ./quad { Quad, quad_size }
import ./shift { Shift, Shifts, Sums }
import ./tally { Changes, QuadChange, RowChange, gains_row }
import ./tiles { Times, tile_size }

// Blocks are queued, so that each can be prefetched this many turns before it's scored.
const lookahead = 16
const queue_size = 1024

pub type Patch {
  section_count: Size,

  // The place in `rows` of each row of the tally. Those from `used` on are spare, and all zeros.
  places: List<Size?> = [],
  rows: List<Row> = [],
  used: Size = 0,

  // The work that's queued.
  shifts: List<QueuedShift> = [],
  blocks: List<QueuedBlock> = [],
  sums: List<Sums> = [],
}

// For each section, `reached` has a bit for each quad that may have an amount.
type Row { number: Size = 0, total: Int = 0, quads: List<[Int; quad_size]>, reached: List<u32> }

// The changes are added to the row at one place, and may be taken from another. The shift's blocks
// end at `end`, where the next one's start.
type QueuedShift { shift: Shift, tile: Size, credit: Size, debit: Size?, end: Size }
type QueuedBlock { quad: Size, tile: Size }

pub fn Patch.new(section_count: Size) -> Patch { Patch { section_count } }

// Gets ready for a tally with this many rows.
pub fn Patch.start(edit self, row_count: Size) { @places.grow_to(row_count, none) }

// Moves all that the patch holds into a list, which is short and in one piece, since another core
// will read it.
pub simd fn Patch.finish(edit self, matrix: Matrix, edit changes: Changes) {
  simd512.enable()
  @run_queue(matrix)
  changes.rows.clear()
  changes.quads.clear()
  for edit row in @rows[..@used] {
    start = changes.quads.size
    for section, edit reached in row.reached {
      tiles.each_bit(replace(edit reached, 0), at => {
        quad = section * quads_per_section + at
        amounts = replace(edit row.quads[quad], [0; quad_size])
        if (amounts[0] | amounts[1] | amounts[2] | amounts[3]) != 0 {
          changes.quads.push(QuadChange { quad, amounts })
        }
      })
    }

    @places[row.number] = none
    changes.rows.push(RowChange {
      row: row.number,
      total: replace(edit row.total, 0),
      start,
      end: changes.quads.size,
    })
  }

  @used = 0
}

// Counts a tile for the first time. `rows` has the tally's row for each post that could close.
pub inline fn Patch.add_tile(edit self, matrix: Matrix, rows: [Size?], tile: Size, cover: Cover) {
  @add_shift(matrix, tile, u64.max_value(), [0; tile_size], cover.first, gains_row, none)
  cover.each_district(differing(cover.first, cover.second), (post, lanes) => {
    @add_shift(matrix, tile, lanes, cover.first, cover.second, rows[post], none)
  })
}

// Goes from what a tile added under one cover to what it adds under another.
pub inline fn Patch.change_tile(
  edit self,
  matrix: Matrix,
  rows: [Size?],
  tile: Size,
  before: Cover,
  after: Cover,
) {
  var between: Times = [0; tile_size]
  for lane in 0..tile_size { between[lane] = max(before.first[lane], after.first[lane]) }
  (nearer, further) = (differing(after.first, between), differing(before.first, between))
  moved = masks.bitmask_x64(lane => before.nearest[lane] != after.nearest[lane])
  changed = nearer | further | moved | differing(before.second, after.second)

  // An area either stays in its row or leaves it for another. A post takes over the row of the one
  // that it replaces, often with most of its areas.
  var leaving = moved
  after.each_district(changed, (post, lanes) => {
    var staying = lanes & ~moved
    before.each_district(lanes & moved, (earlier, common) => {
      if rows[earlier] == rows[post] { staying |= common }
    })

    // The stretch between an area's two first times counts as a gain under one cover, and as a
    // refund under the other, so one pass over the posts serves both rows.
    firsts = (lanes & nearer) | (staying & further)
    @add_shift(matrix, tile, firsts, before.first, after.first, gains_row, rows[post])

    // The rest of its refund runs from the longer of those to its second time.
    var from: Times = [0; tile_size]
    for lane in 0..tile_size {
      from[lane] = if ((staying >> lane) & 1) != 0 { before.second[lane] } else { between[lane] }
    }

    @add_shift(matrix, tile, lanes, from, after.second, rows[post], none)
    leaving &= ~staying
  })

  before.each_district(leaving, (post, lanes) => {
    @add_shift(matrix, tile, lanes & further, before.first, after.first, gains_row, rows[post])
    @add_shift(matrix, tile, lanes, before.second, between, rows[post], none)
  })
}

inline fn differing(a: Times, b: Times) -> u64 { masks.bitmask_x64(lane => a[lane] != b[lane]) }

// Moves the levels of some lanes. Each post's change is added to one row and taken from another.
simd fn Patch.add_shift(
  edit self,
  matrix: Matrix,
  tile: Size,
  lanes: u64,
  from: Times,
  to: Times,
  credit: Size?,
  debit: Size?,
) {
  simd512.enable()
  row = credit else return
  moving = lanes & differing(from, to)
  if moving == 0 { return }

  (adding, taking) = (@place_of(row), debit.map(other => @place_of(other)))
  var shifts = Shifts.new(tiles.only(moving, matrix.tiling.calls[tile], 0), from, to)
  while shifts.next() is some(shift) {
    @rows[adding].total += shift.total
    if taking is some(place) { @rows[place].total -= shift.total }
    for section in 0..@section_count {
      shortest = matrix.quad_times(tile, section)
      near = masks.bitmask_x32(quad => shortest[quad] < shift.ceiling)
      @rows[adding].reached[section] |= near
      if taking is some(place) { @rows[place].reached[section] |= near }
      tiles.each_bit(near, at => {
        quad = section * quads_per_section + at
        matrix.quads[quad].prefetch_label(tile)
        @blocks.push(QueuedBlock { quad, tile })
      })
    }

    @shifts.push(QueuedShift { shift, tile, credit: adding, debit: taking, end: @blocks.size })
  }

  if @blocks.size >= queue_size { @run_queue(matrix) }
}

// Does the work that's queued. Most of a search's time is spent here.
simd fn Patch.run_queue(edit self, matrix: Matrix) {
  simd512.enable()
  for block in @blocks.first_items(lookahead) {
    matrix.quads[block.quad].prefetch_block(block.tile)
  }

  var start: Size = 0
  for queued in @shifts {
    count = queued.end - start
    @sums.grow_to(count, [0; 16])
    sum_blocks(matrix.quads, queued, @blocks[start..], edit @sums[..count])

    // In one loop, each block's chain of instructions would be too long to overlap the next one's.
    blocks = @blocks[start..queued.end]
    combine(edit @rows[queued.credit].quads, queued.shift, blocks, @sums[..count], (a, b) => a + b)
    if queued.debit is some(place) {
      combine(edit @rows[place].quads, queued.shift, blocks, @sums[..count], (a, b) => a - b)
    }

    start = queued.end
  }

  @shifts.clear()
  @blocks.clear()
}

// `blocks` has the shift's own, and then those of later shifts.
simd fn sum_blocks(quads: [Quad], queued: QueuedShift, blocks: [QueuedBlock], edit sums: [Sums]) {
  require sums.size <= blocks.size

  simd512.enable()
  (shift, tile) = (copy queued.shift, queued.tile)
  for at in 0..sums.size {
    later = blocks[min(at + lookahead, blocks.size - 1)]
    quads[later.quad].prefetch_block(later.tile)

    members = quads[blocks[at].quad]
    sums[at] = shift.sums(members.offsets(tile), members.shortest(tile))
  }
}

inline fn combine(
  edit quads: [[Int; quad_size]],
  shift: Shift,
  blocks: [QueuedBlock],
  sums: [Sums],
  operation: fn(Int, Int) -> Int,
) {
  require sums.size == blocks.size

  for at, block in blocks {
    changes = shift.changes(sums[at])
    edit amounts = quads[block.quad]
    for post in 0..quad_size { amounts[post] = operation(amounts[post], changes[post]) }
  }
}

inline fn Patch.place_of(edit self, row: Size) -> Size { @places[row] else @add_row(row) }

fn Patch.add_row(edit self, number: Size) -> Size {
  if @used == @rows.size {
    @rows.push(Row {
      quads: List.filled(@section_count * quads_per_section, [0; quad_size]),
      reached: List.filled(@section_count, u32(0)),
    })
  }

  (@places[number], @rows[@used].number) = (@used, number)
  @used += 1
  @used - 1
}

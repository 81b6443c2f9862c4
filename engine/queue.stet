// Shifts that are waiting to be scored against the posts that are near them.
//
// Blocks are queued, so that each can be prefetched some turns before it's scored.

part proofs/queue

import masks
import cpu/simd512
import ./matrix { Matrix, quad_has_times }
import ./shares { column_times }
import ./shift { Shift, Sums, no_change_past_ceiling }
import ./sizes { quad_size, quads_per_section, section_size }
import ./tally { Column }
import ./vectors { Sign, signed }

const lookahead = 16
const queue_size = 1024

// What has been scored for one row of the tally.
pub data Subtotals { total: Int = 0, quads: List<[Int; quad_size]> }

pub spec fn Subtotals.amount(self, column: Column) -> Int {
  :seat(seat) = column else return @total
  if seat / quad_size < @quads.size { @quads[seat / quad_size][seat % quad_size] } else { 0 }
}

// A shift's changes are added to the subtotals at one place, and may be taken from another.
pub data Booking { credit: Size, debit: Size? }

pub spec fn Booking.at(self, place: Int, amount: Int) -> Int {
  (if @credit == place { amount } else { 0 })
    - (if @debit is some(other) and other == place { amount } else { 0 })
}

pub type Queue {
  shifts: List<QueuedShift> = [],
  blocks: List<QueuedBlock> = [],
  sums: List<Sums> = [],
}

// The shift's blocks are those from its start to its end.
type QueuedShift { shift: Shift, tile: Size, booking: Booking, start: Size, end: Size }
type QueuedBlock { quad: Size, tile: Size }

// What the queue has yet to add to the subtotals at a place.
pub spec fn Queue.amount(self, matrix: Matrix, place: Int, column: Column) -> Int {
  opaque

  @shifts.sum(queued => queued.amount(matrix, place, column))
}

pub spec fn change_of(shift: Shift, matrix: Matrix, tile: Int, column: Column) -> Int {
  opaque

  shift.change(column_times(matrix, column, tile))
}

pub spec fn Queue.is_valid(self, matrix: Matrix) -> Bool {
  opaque

  every queued in @shifts {
    queued.tile < matrix.tile_count()
      and queued.start <= queued.end <= @blocks.size
      and are_enough(@blocks[queued.start..queued.end], queued.shift, matrix, queued.tile)
  }
}

pub fn Queue.new() -> Queue {
  claim result.is_empty()

  Queue {}
}

pub spec fn Queue.is_empty(self) -> Bool { @shifts.is_empty() }

pub fn Queue.is_full(self) -> Bool { @blocks.size >= queue_size }

// Queues a shift. `near` gets a mask for each section, of the quads that it may change.
pub inline fn Queue.push(
  edit self,
  matrix: Matrix,
  shift: Shift,
  tile: Size,
  booking: Booking,
  edit near: [u32],
) {
  proved require @is_valid(matrix), tile < matrix.tile_count(), near.size == matrix.section_count()
  claim @is_valid(matrix)
  claim every place: Size {
    every column: Column {
      @amount(matrix, place, column)
        == (old self).amount(matrix, place, column)
          + booking.at(place, change_of(shift, matrix, tile, column))
    }
  }

  claim every seat: Size {
    is_marked(near, seat) or change_of(shift, matrix, tile, :seat(seat)) == 0
  }

  spec before = self
  start = @blocks.size
  for section in 0..near.size {
    invariant before.blocks.is_prefix_of(@blocks)
    invariant every seat: Size {
      listings(@blocks[start..], seat)
        == Int(seat / section_size < section and is_marked(near, seat))
    }

    invariant every seat: Size {
      seat / section_size >= section
        or is_marked(near, seat)
        or change_of(shift, matrix, tile, :seat(seat)) == 0
    }

    near[section] = quads_near(matrix, shift, tile, section)
    push_blocks(edit @blocks, matrix, tile, section, near[section])
  }

  prove every seat: Size {
    seat < matrix.post_count or change_of(shift, matrix, tile, :seat(seat)) == 0
  } by {
    no_change_past_ceiling(shift, column_times(matrix, :seat(seat), tile))
  }

  prove are_enough(@blocks[start..], shift, matrix, tile)
  prove every queued in @shifts {
    queued.start <= queued.end <= start
      and @blocks[queued.start..queued.end] == before.blocks[queued.start..queued.end]
  }

  @shifts.push(QueuedShift { shift, tile, booking, start, end: @blocks.size })
}

pub spec fn is_marked(sections: [u32], seat: Size) -> Bool {
  seat / section_size < sections.size
    and has_bit(sections[seat / section_size], seat / quad_size % quads_per_section)
}

inline fn quads_near(matrix: Matrix, shift: Shift, tile: Size, section: Size) -> u32 {
  proved require tile < matrix.tile_count()

  // No bound hides a post that the shift changes.
  claim every seat: Size {
    seat / section_size != section
      or has_bit(result, seat / quad_size % quads_per_section)
      or change_of(shift, matrix, tile, :seat(seat)) == 0
  } by {
    no_change_past_ceiling(shift, column_times(matrix, :seat(seat), tile))
  }

  shortest = matrix.quad_times(tile, section)
  masks.bitmask_x32(quad => shortest[quad] < shift.ceiling)
}

inline fn push_blocks(
  edit blocks: List<QueuedBlock>,
  matrix: Matrix,
  tile: Size,
  section: Size,
  near: u32,
) {
  claim (old blocks).is_prefix_of(blocks)
  claim every start in 0..old blocks.size + 1 {
    every seat: Size {
      listings(blocks[start..], seat)
        == listings((old blocks)[start..], seat) + Int(
          seat / section_size == section and has_bit(near, seat / quad_size % quads_per_section)
        )
    }
  }

  spec before = blocks
  var left = near
  while left != 0 {
    decreases left
    invariant before.is_prefix_of(blocks)
      and every at in 0..32 { not has_bit(left, at) or has_bit(near, at) }
    invariant every start in 0..before.size + 1 {
      every seat: Size {
        at = seat / quad_size % quads_per_section
        listings(blocks[start..], seat)
          == listings(before[start..], seat)
            + Int(seat / section_size == section and has_bit(near, at) and not has_bit(left, at))
      }
    }

    quad = section * quads_per_section + vectors.take_bit(edit left)
    matrix.quads[quad].prefetch_label(tile)
    blocks.push(QueuedBlock { quad, tile })
  }
}

// Does the work that's queued. Most of a search's time is spent here.
pub simd fn Queue.drain(edit self, matrix: Matrix, edit rows: [Subtotals]) {
  proved require @is_valid(matrix)
  claim @is_empty()
  claim every place, row in rows {
    every column: Column {
      row.amount(column)
        == (old rows)[place].amount(column) + (old self).amount(matrix, place, column)
    }
  }

  simd512.enable()
  for block in @blocks.first_items(lookahead) {
    matrix.quads[block.quad].prefetch_block(block.tile)
  }

  spec before = rows
  for done, queued in @shifts {
    invariant every place, row in rows {
      every column: Column {
        row.amount(column)
          == before[place].amount(column)
            + @shifts[..done].sum(earlier => earlier.amount(matrix, place, column))
      }
    }

    @sums.grow_to(queued.end - queued.start, [0; 16])
    queued.score(
      matrix,
      @blocks[queued.start..],
      edit @sums[..queued.end - queued.start],
      edit rows,
    )
  }

  @shifts.clear()
  @blocks.clear()
}

// `blocks` has the shift's own, one for each of the `sums`, and then those of later shifts.
inline fn QueuedShift.score(
  self,
  matrix: Matrix,
  blocks: [QueuedBlock],
  edit sums: [Sums],
  edit rows: [Subtotals],
) {
  proved require @tile < matrix.tile_count(),
    sums.size <= blocks.size,
    are_enough(blocks[..sums.size], @shift, matrix, @tile)
  claim every place, row in rows {
    every column: Column {
      row.amount(column) == (old rows)[place].amount(column) + @amount(matrix, place, column)
    }
  }

  @sum_blocks(matrix, blocks, edit sums)

  // In one loop, each block's chain of instructions would be too long to overlap the next one's.
  own = blocks[..sums.size]
  @add_to(edit rows[@booking.credit], own, sums, 1, proof_only(matrix))
  if @booking.debit is some(place) { @add_to(edit rows[place], own, sums, -1, proof_only(matrix)) }
}

simd fn QueuedShift.sum_blocks(self, matrix: Matrix, blocks: [QueuedBlock], edit sums: [Sums]) {
  require sums.size <= blocks.size
  proved require @tile < matrix.tile_count()
  claim every at in 0..sums.size { @is_summed(matrix, blocks[at].quad, sums[at]) }

  simd512.enable()
  (shift, tile, quads) = (copy @shift, @tile, matrix.quads[..])
  for at in 0..sums.size {
    later = blocks[min(at + lookahead, blocks.size - 1)]
    quads[later.quad].prefetch_block(later.tile)

    members = quads[blocks[at].quad]
    sums[at] = shift.sums(members.offsets(tile), members.shortest(tile))
    prove every seat: Size {
      seat / quad_size != blocks[at].quad
        or members.given[tile][seat % quad_size] == column_times(matrix, :seat(seat), tile)
    } by {
      quad_has_times(matrix, seat, tile)
    }

    prove @is_summed(matrix, blocks[at].quad, sums[at])
  }
}

inline fn QueuedShift.add_to(
  self,
  edit row: Subtotals,
  blocks: [QueuedBlock],
  sums: [Sums],
  sign: Sign,
  matrix: ProofOnly<Matrix>,
) {
  require sums.size == blocks.size
  proved require are_enough(blocks, @shift, matrix, @tile)
  proved require every at in 0..sums.size { @is_summed(matrix, blocks[at].quad, sums[at]) }
  claim every column: Column {
    row.amount(column)
      == (old row).amount(column) + signed(sign, change_of(@shift, matrix, @tile, column))
  }

  row.total += sign * @shift.total
  prove @shift.total == change_of(@shift, matrix, @tile, :total)
  spec before = row
  for at, block in blocks {
    invariant every seat: Size {
      change = signed(sign, change_of(@shift, matrix, @tile, :seat(seat)))
      row.amount(:seat(seat))
        == before.amount(:seat(seat)) + if listings(blocks[..at], seat) > 0 { change } else { 0 }
    }

    add_quad(edit row.quads[block.quad], @shift.changes(sums[at]), sign)
  }
}

inline fn add_quad(edit amounts: [Int; quad_size], changes: [Int; quad_size], sign: Sign) {
  claim every post in 0..quad_size {
    amounts[post] == (old amounts)[post] + signed(sign, changes[post])
  }

  if sign > 0 {
    for post in 0..quad_size { amounts[post] += changes[post] }
  } else {
    for post in 0..quad_size { amounts[post] -= changes[post] }
  }
}

// What one thread's tiles add to the tally. It holds only the rows and bands that they reach.

import hint
import masks
import masks
import cpu/simd512
import ./quad { quad_size }
import ./cover { Cover }
import ./matrix { Matrix, section_size }
import ./shift { Shift, Sums, each_shift }
import ./tally { Amounts, Tally, band_size, gains_row }
import ./tiles { Times }

const bands_per_section = section_size / band_size
const quads_per_band = band_size / quad_size

// Blocks are queued, so that each can be prefetched this many turns before it's scored.
const lookahead = 8
const queue_size = 512

pub type Patch {
  section_count: Size,

  // By row: what to add to its total, and where its sections start in `places`.
  totals: List<Int> = [],
  starts: List<Size?> = [],

  // Each section's place in the two lists below.
  places: List<Size?> = [],
  spots: List<Spot> = [],
  amounts: List<[Amounts; bands_per_section]> = [],

  // The work that's queued.
  shifts: List<QueuedShift> = [],
  blocks: List<QueuedBlock> = [],
  sums: List<Sums> = [],
}

// `quads` has a bit for each one that may have an amount.
type Spot { row: Int, section: Int, quads: u32 = 0 }

// A shift's blocks end at `end`, where the next one's start.
type QueuedShift { shift: Shift, tile: Size, end: Size }

// The block's changes are added at one place, and may be taken from another.
type QueuedBlock { quad: Size, tile: Size, credit: Size, debit: Size? }

pub fn Patch.new(section_count: Size) -> Patch { Patch { section_count } }

// Empties the patch, and keeps its memory.
pub fn Patch.reset(edit self, row_count: Size) {
  @totals.clear()
  @totals.grow_to(row_count, 0)
  @starts.clear()
  @starts.grow_to(row_count, none)
  @places.clear()
  @spots.clear()
}

pub simd fn Patch.apply(self, edit totals: Tally) {
  require @blocks.is_empty()

  simd512.enable()
  for row, amount in @totals { totals.add_to_total(row, amount) }
  for place, spot in @spots {
    for part in 0..bands_per_section {
      if ((spot.quads >> (part * quads_per_band)) & 0xff) == 0 { continue }
      totals.add_to_band(spot.row, spot.section * bands_per_section + part, @amounts[place][part])
    }
  }
}

// Counts a tile for the first time. `rows` has the tally's row for each post that could close.
pub inline fn Patch.add_tile(edit self, matrix: Matrix, rows: [Size?], tile: Size, cover: Cover) {
  @add_shift(matrix, tile, u64.max_value(), [0; 64], cover.first, gains_row, none)
  cover.each_district(differing(cover.first, cover.second), (post, lanes) => {
    @add_shift(matrix, tile, lanes, cover.first, cover.second, rows[post], none)
  })
}

// Goes from what a tile added under one cover to what it adds under another.
pub inline fn Patch.change_tile(
  edit self,
  matrix: Matrix,
  rows: [Size?],
  tile: Size,
  before: Cover,
  after: Cover,
) {
  // The stretch between an area's two first times counts as a gain under one cover, and as a refund
  // under the other, so one pass over the posts serves both rows.
  var between: Times = [0; 64]
  for lane in 0..64 { between[lane] = max(before.first[lane], after.first[lane]) }
  var nearer = differing(after.first, between), further = differing(before.first, between)
  moved = masks.bitmask_x64(lane => before.nearest[lane] != after.nearest[lane])
  var leaving = moved

  after.each_district(
    nearer | further | moved | differing(before.second, after.second),
    (post, lanes) => {
      // A post takes over the row of the one that it replaces, often with most of its areas.
      var staying = lanes & ~moved
      before.each_district(lanes & moved, (earlier, common) => {
        if rows[earlier] == rows[post] { staying |= common }
      })

      firsts = (lanes & nearer) | (staying & further)
      @add_shift(matrix, tile, firsts, before.first, after.first, gains_row, rows[post])

      var from: Times = [0; 64]
      for lane in 0..64 {
        from[lane] = if ((staying >> lane) & 1) != 0 { before.second[lane] } else { between[lane] }
      }

      @add_shift(matrix, tile, lanes, from, after.second, rows[post], none)
      leaving &= ~staying
    },
  )

  before.each_district(leaving, (post, lanes) => {
    @add_shift(matrix, tile, lanes & further, before.first, after.first, gains_row, rows[post])
    @add_shift(matrix, tile, lanes, before.second, between, rows[post], none)
  })
}

inline fn differing(a: Times, b: Times) -> u64 { masks.bitmask_x64(lane => a[lane] != b[lane]) }

// Moves the levels of some lanes. Each post's change is added to one row and taken from another.
simd fn Patch.add_shift(
  edit self,
  matrix: Matrix,
  tile: Size,
  lanes: u64,
  from: Times,
  to: Times,
  credit: Size?,
  debit: Size?,
) {
  simd512.enable()
  hint.no_inline()
  row = credit else return
  if (lanes & differing(from, to)) == 0 { return }

  each_shift(lanes, from, to, matrix.tiling.calls[tile], shift => {
    @totals[row] += shift.total
    if debit is some(other) { @totals[other] -= shift.total }
    for section, bounds in matrix.tile_bounds(tile) {
      near = masks.bitmask_x32(quad => bounds.shortest[quad] < shift.ceiling)
      if near == 0 { continue }

      adding = @place_of(row, section, near)
      taking = debit.map(other => @place_of(other, section, near))
      inside = masks.bitmask_x32(quad => bounds.longest[quad] <= shift.floor)
      tiles.each_bit(inside, quad => {
        transfer(edit @amounts, quad, [shift.total; quad_size], adding, taking)
      })

      tiles.each_bit(near & ~inside, quad => {
        matrix.quads[section * 32 + quad].prefetch_label(tile)
        @blocks.push(QueuedBlock { quad: section * 32 + quad, tile, credit: adding, debit: taking })
      })
    }

    @shifts.push(QueuedShift { shift, tile, end: @blocks.size })
  })

  if @blocks.size >= queue_size { @finish(matrix) }
}

// Does the work that's queued. Most of a search's time is spent here.
pub simd fn Patch.finish(edit self, matrix: Matrix) {
  simd512.enable()
  for block in @blocks.first_items(lookahead) { prefetch(matrix, block) }

  var start: Size = 0
  for queued in @shifts {
    (shift, tile) = (copy queued.shift, queued.tile)
    @sums.grow_to(queued.end - start, [0; 16])
    for at in start..queued.end {
      if @blocks.get(at + lookahead) is some(later) { prefetch(matrix, later) }

      members = matrix.quads[@blocks[at].quad]
      @sums[at - start] = shift.sums(members.offsets<quad_size>(0, tile), members.shortest(tile))
    }

    // In one loop, each block's chain of instructions would be too long to overlap the next one's.
    for at, block in @blocks[start..queued.end] {
      transfer(edit @amounts, block.quad % 32, shift.changes(@sums[at]), block.credit, block.debit)
    }

    start = queued.end
  }

  @shifts.clear()
  @blocks.clear()
}

inline fn prefetch(matrix: Matrix, block: QueuedBlock) {
  matrix.quads[block.quad].prefetch_block(block.tile)
}

inline fn transfer(
  edit amounts: [[Amounts; bands_per_section]],
  quad: masks.Lane32,
  changes: [Int; quad_size],
  credit: Size,
  debit: Size?,
) {
  (part, first) = (quad / quads_per_band, quad % quads_per_band * quad_size)
  edit credited = amounts[credit][part]
  for post in 0..quad_size { credited[first + post] += changes[post] }
  if debit is some(place) {
    edit debited = amounts[place][part]
    for post in 0..quad_size { debited[first + post] -= changes[post] }
  }
}

// Finds the place for a row's section, and notes that these quads of it are in use.
inline fn Patch.place_of(edit self, row: Int, section: Int, quads: u32) -> Size {
  known = if @starts[row] is some(start) { @places[start + section] } else { none }
  place = known else @add_place(row, section)
  @spots[place].quads |= quads
  place
}

simd fn Patch.add_place(edit self, row: Int, section: Int) -> Size {
  simd512.enable()
  hint.no_inline()
  start = @starts[row] else @places.size
  @starts[row] = start
  @places.grow_to(start + @section_count, none)
  @places[start + section] = @spots.size
  @spots.push(Spot { row, section })
  if @amounts.size < @spots.size { @amounts.push([[0; band_size]; bands_per_section]) }
  for edit amounts in @amounts[@spots.size - 1] { amounts = [0; band_size] }
  @spots.size - 1
}

// What one thread's tiles add to the tally. It holds only the rows and bands that they reach.

import hint
import masks
import cpu/simd512
import ./band { Band, Bounds, band_size }
import ./cover { Cover }
import ./matrix { Matrix }
import ./shift { Shift }
import ./tally { Amounts, Tally, gains_row }
import ./tiles { Times }

pub type Patch {
  band_count: Size,

  // By row: what to add to its total, and where its bands start in `places`.
  totals: List<Int>,
  starts: List<Size?>,

  // Each band's place in the two lists below.
  places: List<Size?> = [],
  keys: List<Spot> = [],
  amounts: List<Amounts> = [],
}

type Spot { row: Int, band: Int }

pub fn Patch.new(row_count: Size, band_count: Size) -> Patch {
  Patch {
    band_count,
    totals: List.filled(row_count, 0),
    starts: List<Size?>.filled(row_count, none),
  }
}

pub simd fn Patch.apply(self, edit totals: Tally) {
  simd512.enable()
  for row, amount in @totals { totals.add_to_total(row, amount) }
  for place, key in @keys { totals.add_to_band(key.row, key.band, @amounts[place]) }
}

// Counts a tile for the first time. `rows` has the tally's row for each post that could close.
pub inline fn Patch.add_tile(edit self, matrix: Matrix, rows: [Size?], tile: Size, cover: Cover) {
  @add_shift(matrix, tile, u64.max_value(), [0; 64], cover.first, gains_row, none)
  cover.each_district(differing(cover.first, cover.second), (post, lanes) => {
    @add_shift(matrix, tile, lanes, cover.first, cover.second, rows[post], none)
  })
}

// Goes from what a tile added under one cover to what it adds under another.
pub inline fn Patch.change_tile(
  edit self,
  matrix: Matrix,
  rows: [Size?],
  tile: Size,
  before: Cover,
  after: Cover,
) {
  // The stretch between an area's two first times counts as a gain under one cover, and as a refund
  // under the other, so one pass over the posts serves both rows.
  var between: Times = [0; 64]
  for lane in 0..64 { between[lane] = max(before.first[lane], after.first[lane]) }
  var nearer = differing(after.first, between), further = differing(before.first, between)
  moved = masks.bitmask_x64(lane => before.nearest[lane] != after.nearest[lane])
  var leaving = moved

  after.each_district(
    nearer | further | moved | differing(before.second, after.second),
    (post, lanes) => {
      // A post takes over the row of the one that it replaces, often with most of its areas.
      var staying = lanes & ~moved
      before.each_district(lanes & moved, (earlier, common) => {
        if rows[earlier] == rows[post] { staying |= common }
      })

      firsts = (lanes & nearer) | (staying & further)
      @add_shift(matrix, tile, firsts, before.first, after.first, gains_row, rows[post])

      var from: Times = [0; 64]
      for lane in 0..64 {
        from[lane] = if ((staying >> lane) & 1) != 0 { before.second[lane] } else { between[lane] }
      }

      @add_shift(matrix, tile, lanes, from, after.second, rows[post], none)
      leaving &= ~staying
    },
  )

  before.each_district(leaving, (post, lanes) => {
    @add_shift(matrix, tile, lanes & further, before.first, after.first, gains_row, rows[post])
    @add_shift(matrix, tile, lanes, before.second, between, rows[post], none)
  })
}

inline fn differing(a: Times, b: Times) -> u64 { masks.bitmask_x64(lane => a[lane] != b[lane]) }

// Moves the levels of some lanes. Each post's change is added to one row and taken from another.
// Nearly all of a search's time is spent here.
simd fn Patch.add_shift(
  edit self,
  matrix: Matrix,
  tile: Size,
  lanes: u64,
  from: Times,
  to: Times,
  credit: Size?,
  debit: Size?,
) {
  simd512.enable()
  hint.no_inline()
  row = credit else return
  if (lanes & differing(from, to)) == 0 { return }

  shift = Shift.new(lanes, from, to, matrix.tiling.calls[tile])
  if not shift.is_small {
    @add_changes(matrix, tile, shift, row, debit, (members, member) => {
      shift.change(members.times(member, tile))
    })

    return
  }

  small = shift.small()
  @add_changes(matrix, tile, shift, row, debit, (members, member) => {
    bounds = members.bounds[tile]
    shortest = bounds.shortest[member]
    members.prefetch(member, tile + 1)
    small.change(members.offsets(member, tile, bounds.longest[member] - shortest), shortest)
  })
}

inline fn Patch.add_changes(
  edit self,
  matrix: Matrix,
  tile: Size,
  shift: Shift,
  credit: Size,
  debit: Size?,
  change_for: fn(Band, band.Member) -> Int,
) {
  @totals[credit] += shift.total
  if debit is some(row) { @totals[row] -= shift.total }
  matrix.each_band_under(tile, shift.ceiling, (number, members) => {
    bounds = members.bounds[tile]
    near = masks.bitmask_x32(member => bounds.shortest[member] < shift.ceiling)
    inside = masks.bitmask_x32(member => bounds.longest[member] <= shift.floor)
    var changes: Amounts = [0; band_size]
    for member in 0..band_size {
      changes[member] = if ((inside >> member) & 1) != 0 { shift.total } else { 0 }
    }

    tiles.each_bit(near & ~inside, member => { changes[member] = change_for(members, member) })
    place = @place_of(credit, number)
    tally.add(edit @amounts[place], changes)
    if debit is some(row) {
      other = @place_of(row, number)
      tally.subtract(edit @amounts[other], changes)
    }
  })
}

inline fn Patch.place_of(edit self, row: Int, number: Int) -> Size {
  if @starts[row] is some(start) and @places[start + number] is some(place) { return place }
  @add_place(row, number)
}

fn Patch.add_place(edit self, row: Int, number: Int) -> Size {
  hint.no_inline()
  start = @starts[row] else @places.size
  @starts[row] = start
  @places.grow_to(start + @band_count, none)
  @places[start + number] = @keys.size
  @keys.push(Spot { row, band: number })
  @amounts.push([0; band_size])
  @keys.size - 1
}

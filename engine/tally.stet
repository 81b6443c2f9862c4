// What every possible swap would save, totaled over all areas.
//
// Take an area whose two nearest open posts are `first` and `second` away, and a closed post that's
// `time` away. For each of the area's calls:
//
//   gain    opening that post saves           first - time,               if that's positive
//   loss    closing the nearest post costs    second - first
//   refund  doing both wins back, of that,    second - max(time, first),  if that's positive
//
// With a late penalty, each of those times that's out of reach counts as that much longer.
//
// A swap saves gain - loss + refund. Only a post that's nearer than `second` has a gain or a
// refund, so most posts are never looked at. The totals are exact, and can be added in any order.

import masks
import cpu/simd512
import ./sizes { band_size, quad_size, quads_per_band }
import ./vectors

// An amount for each seat of a band.
type Amounts = [Int; band_size]

inline fn add(edit totals: Amounts, amounts: Amounts) {
  claim every at in 0..band_size { totals[at] == (old totals)[at] + amounts[at] }

  for at in 0..band_size { totals[at] += amounts[at] }
}

// This row has the cost and the gains. Each other one has the loss and the refunds of an open post.
pub const gains_row = 0

// A row has an amount for each seat, and a total, which is the cost or the loss.
pub spec type Column = total | seat(Size)
pub spec data Cell { row: Int, column: Column }

pub type Tally { pub readonly seat_count: Size, rows: List<Row> }
  claim @rows.size > 0 and every row in @rows { row.bands.size == @seat_count.ceil_div(band_size) }
  claim every row in @rows { row.is_under_peaks() }

// Peaks are in groups, so that they fill vectors too.
type Row { total: Int = 0, bands: List<Amounts>, peaks: List<Amounts> }

// No amount in a band is over that band's peak.
spec fn Row.is_under_peaks(self) -> Bool {
  @peaks.size == @bands.size.ceil_div(band_size)
    and every band in 0..@bands.size { @is_under_peak(band) }
}

spec fn Row.is_under_peak(self, band: Int) -> Bool {
  0 <= band < @bands.size and band / band_size < @peaks.size and every at in 0..band_size {
    @bands[band][at] <= @peaks[band / band_size][band % band_size]
  }
}

spec fn Row.amount(self, column: Column) -> Int {
  :seat(seat) = column else return @total
  if seat / band_size < @bands.size { @bands[seat / band_size][seat % band_size] } else { 0 }
}

pub spec fn Tally.amount(self, cell: Cell) -> Int {
  if 0 <= cell.row < @rows.size { @rows[cell.row].amount(cell.column) } else { 0 }
}

// What the tally says that a swap of a row's post for the one in a seat saves.
pub spec fn Tally.saving(self, row: Int, seat: Size) -> Int {
  gain = @amount(Cell { row: gains_row, column: :seat(seat) })
  gain - @amount(Cell { row, column: :total }) + @amount(Cell { row, column: :seat(seat) })
}

fn Row.new(band_count: Size) -> Row {
  claim result.bands.size == band_count and result.is_under_peaks()
  claim every column: Column { result.amount(column) == 0 }

  Row {
    bands: List.filled(band_count, [0; band_size]),
    peaks: List.filled(band_count.ceil_div(band_size), [0; band_size]),
  }
}

pub fn Tally.new(seat_count: Size) -> Tally {
  claim result.seat_count == seat_count and every cell: Cell { result.amount(cell) == 0 }

  Tally { seat_count, rows: [Row.new(seat_count.ceil_div(band_size))] }
}

pub fn Tally.row_count(self) -> Size { @rows.size }

pub spec fn Tally.is_shaped_like(self, other: Tally) -> Bool {
  @seat_count == other.seat_count and @rows.size == other.rows.size
}

// Returns the number of a new row of zeros.
pub fn Tally.add_row(edit self) -> Size {
  claim result == (old self).row_count() and @row_count() == result + 1 and result != gains_row
  claim @seat_count == old @seat_count
  claim every cell: Cell { @amount(cell) == (old self).amount(cell) }

  @rows.push(Row.new(@seat_count.ceil_div(band_size)))
  @rows.size - 1
}

// Amounts to add to a tally. A row's quads are those from its start to its end, in rising order.
pub data Changes { rows: List<RowChange> = [], quads: List<QuadChange> = [] }
pub data RowChange { row: Size, total: Int, start: Size, end: Size }
pub data QuadChange { quad: Size, amounts: [Int; quad_size] }

pub spec fn Changes.amount(self, cell: Cell) -> Int {
  @rows.sum(change => change.amount(@quads, cell))
}

pub spec fn RowChange.amount(self, quads: [QuadChange], cell: Cell) -> Int {
  if @row != cell.row or not @start <= @end <= quads.size { return 0 }
  if cell.column is :seat(seat) { amount_for(quads[@start..@end], seat) } else { @total }
}

pub spec fn amount_for(quads: [QuadChange], seat: Size) -> Int {
  quads.sum(entry => if entry.quad == seat / quad_size {
    entry.amounts[seat % quad_size]
  } else {
    0
  })
}

pub simd fn Tally.apply(edit self, changes: Changes) {
  claim @is_shaped_like(old self)
  claim every cell: Cell {
    @amount(cell) == (old self).amount(cell) + changes.amount(cell)
  }

  simd512.enable()
  for change in changes.rows { @apply_row(change, changes.quads) }
}

inline fn Tally.apply_row(edit self, change: RowChange, quads: [QuadChange]) {
  claim @is_shaped_like(old self)
  claim every cell: Cell {
    @amount(cell) == (old self).amount(cell) + change.amount(quads, cell)
  }

  edit row = @rows[change.row]
  row.total += change.total
  row.add_quads(quads[change.start..change.end])
}

inline fn Row.add_quads(edit self, quads: [QuadChange]) {
  proved require @is_under_peaks()
  claim @is_under_peaks() and @bands.size == old @bands.size and @total == old @total
  claim every seat: Size {
    @amount(:seat(seat)) == (old self).amount(:seat(seat)) + amount_for(quads, seat)
  }

  spec start = self
  for done, entry in quads {
    invariant every seat: Size {
      @amount(:seat(seat)) == start.amount(:seat(seat)) + amount_for(quads[..done], seat)
    }

    add_quad(edit @bands[entry.quad / quads_per_band], entry)
  }

  var last = -1
  for done, entry in quads {
    invariant @peaks.size == start.peaks.size and (last == -1 or @is_under_peak(last))
    invariant every other in 0..@bands.size {
      @is_under_peak(other)
        or any at in done..quads.size { quads[at].quad / quads_per_band == other }
    }

    band = entry.quad / quads_per_band
    if band != last {
      @peaks[band / band_size][band % band_size] = highest(@bands[band])
    }

    last = band
  }
}

inline fn add_quad(edit totals: Amounts, entry: QuadChange) {
  claim every at in 0..band_size {
    is_own = at / quad_size == entry.quad % quads_per_band
    totals[at] == (old totals)[at] + if is_own { entry.amounts[at % quad_size] } else { 0 }
  }

  first = entry.quad % quads_per_band * quad_size
  for post in 0..quad_size { totals[first + post] += entry.amounts[post] }
}

pub inline fn Tally.add_to_total(edit self, row: Int, amount: Int) {
  claim @is_added(old self, Cell { row, column: :total }, amount)

  @rows[row].total += amount
}

pub inline fn Tally.add_to_seat(edit self, row: Int, seat: Size, amount: Int) {
  claim @is_added(old self, Cell { row, column: :seat(seat) }, amount)

  @rows[row].add_to_seat(seat, amount)
}

pub spec fn Tally.is_added(self, before: Tally, changed: Cell, amount: Int) -> Bool {
  @is_shaped_like(before) and every cell: Cell {
    @amount(cell) == before.amount(cell) + if cell == changed { amount } else { 0 }
  }
}

inline fn Row.add_to_seat(edit self, seat: Size, amount: Int) {
  proved require @is_under_peaks()
  claim @is_under_peaks() and @bands.size == old @bands.size
  claim every column: Column {
    @amount(column) == (old self).amount(column) + if column == :seat(seat) { amount } else { 0 }
  }

  band = seat / band_size
  edit total = @bands[band][seat % band_size]
  total += amount
  edit peak = @peaks[band / band_size][band % band_size]
  peak = max(peak, total)
}

pub fn Tally.gain(self, seat: Size) -> Int {
  claim result == @amount(Cell { row: gains_row, column: :seat(seat) })

  @rows[gains_row].bands[seat / band_size][seat % band_size]
}

// Works out `saving` for each seat of a band.
inline fn Tally.band_savings(self, row: Int, band: Int) -> Amounts {
  claim 0 <= band < @seat_count.ceil_div(band_size)
  claim every at in 0..band_size { result[at] == @saving(row, band * band_size + at) }

  // A refund is at most the loss, so in this order no sum leaves the range of a cost.
  var savings = copy @rows[row].bands[band]
  add(edit savings, [-@rows[row].total; band_size])
  add(edit savings, @rows[gains_row].bands[band])
  savings
}

// A post to open, and what that saves.
pub data Offer { post: Int, saving: Int }

// The offer saves more than another would, or as much with a post that's no higher.
pub spec fn beats(best: Offer?, to_beat: Int, post: Int, saving: Int) -> Bool {
  offer = best else return saving <= to_beat
  saving < offer.saving or (saving == offer.saving and offer.post <= post)
}

pub spec fn Tally.makes(
  self,
  best: Offer?,
  row: Int,
  posts: [Int],
  unavailable: Set<Int>,
  to_beat: Int,
) -> Bool {
  require posts.size == @seat_count

  offer = best else return true
  offer.saving > to_beat
    and not unavailable.has(offer.post)
    and any seat, post in posts { post == offer.post and @saving(row, seat) == offer.saving }
}

// The lowest available post that saves the most in place of a row's, if that's over `to_beat`.
// `posts` has the post in each seat.
pub simd fn Tally.best_replacement(
  self,
  row: Int,
  posts: [Int],
  unavailable: Set<Int>,
  to_beat: Int,
) -> Offer? {
  proved require to_beat >= 0 and posts.size == @seat_count
  proved require every seat: Size { seat < posts.size or @saving(row, seat) <= 0 }
  claim @makes(result, row, posts, unavailable, to_beat)

  // No peak hides a better one.
  claim every seat, post in posts {
    unavailable.has(post) or beats(result, to_beat, post, @saving(row, seat))
  }

  simd512.enable()
  var best: Offer? = none
  for group in 0..@rows[row].peaks.size {
    invariant @makes(best, row, posts, unavailable, to_beat)

    var hopeful = @hopeful_bands(row, group)
    while hopeful != 0 {
      decreases hopeful
      invariant every seat, post in posts {
        band = seat / band_size
        is_left = band / band_size > group
          or (band / band_size == group and has_bit(hopeful, band % band_size))
        is_left or unavailable.has(post) or beats(best, to_beat, post, @saving(row, seat))
      }

      best = @best_in_band(
        row,
        posts,
        unavailable,
        to_beat,
        group * band_size + vectors.take_bit(edit hopeful),
        best,
      )
    }
  }

  best
}

// Few bands have peaks that make up for the loss.
inline fn Tally.hopeful_bands(self, row: Int, group: Size) -> u32 {
  claim every seat in 0..@seat_count {
    band = seat / band_size
    band / band_size != group or has_bit(result, band % band_size) or @saving(row, seat) <= 0
  }

  (refunds, gains) = (@rows[row].peaks[group], @rows[gains_row].peaks[group])
  var needed = [@rows[row].total; band_size]
  for at in 0..band_size { needed[at] -= gains[at] }

  masks.bitmask_x32(at => refunds[at] > needed[at])
}

inline fn Tally.best_in_band(
  self,
  row: Int,
  posts: [Int],
  unavailable: Set<Int>,
  to_beat: Int,
  band: Int,
  so_far: Offer?,
) -> Offer? {
  proved require to_beat >= 0
    and posts.size == @seat_count
    and @makes(so_far, row, posts, unavailable, to_beat)
  proved require every seat: Size { seat < posts.size or @saving(row, seat) <= 0 }
  claim @makes(result, row, posts, unavailable, to_beat)
  claim if so_far is some(offer) { beats(result, to_beat, offer.post, offer.saving) }
  claim every seat, post in posts {
    seat / band_size != band
      or unavailable.has(post)
      or beats(result, to_beat, post, @saving(row, seat))
  }

  savings = @band_savings(row, band)
  top = highest(savings)

  if top <= to_beat or top < (so_far?.saving else 0) { return so_far }

  // The top saving may be an unavailable post's, so a lower one can still be the best.
  var best = so_far
  members = posts.chunk_up_to(band, band_size)
  for at, post in members {
    // No available post so far is better.
    invariant every done in 0..at {
      unavailable.has(members[done]) or beats(best, to_beat, members[done], savings[done])
    }

    saving = savings[at]
    if saving <= to_beat or saving < (best?.saving else 0) { continue }
    if best is some(offer) and offer.saving == saving and offer.post < post { continue }
    if not unavailable.has(post) { best = Offer { post, saving } }
  }

  best
}

// This is 0 if they're all negative.
inline fn highest(amounts: Amounts) -> Int {
  claim every at in 0..band_size { amounts[at] <= result }
  claim result == 0 or any at in 0..band_size { amounts[at] == result }

  var most = 0
  for amount in amounts { most = max(most, amount) }
  most
}

// Only tests call these two, since they can't run `amount` or `saving`.
pub fn Tally.cost_for_tests(self) -> Int {
  claim result == @amount(Cell { row: gains_row, column: :total })

  @rows[gains_row].total
}

pub fn Tally.saving_for_tests(self, row: Int, seat: Size) -> Int {
  @band_savings(row, seat / band_size)[seat % band_size]
}

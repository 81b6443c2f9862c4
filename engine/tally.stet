// What every possible swap would save, totaled over all areas.
//
// Take an area whose two nearest open posts are `first` and `second` away, and a closed post that's
// `time` away. For each of the area's calls:
//
//   gain    opening that post saves           first - time,               if that's positive
//   loss    closing the nearest post costs    second - first
//   refund  doing both wins back, of that,    second - max(time, first),  if that's positive
//
// A swap saves gain - loss + refund. Only a post that's nearer than `second` has a gain or a
// refund, so most posts are never looked at. The totals are exact, and can be added in any order.

import masks
import cpu/simd512
import ./quad { quad_size }

// Seats are totaled in bands of this many.
pub const band_size = 32
const quads_per_band = band_size / quad_size

// An amount for each seat of a band.
type Amounts = [Int; band_size]

inline fn add(edit totals: Amounts, amounts: Amounts) {
  for at in 0..band_size { totals[at] += amounts[at] }
}

// This row has the cost and the gains. Each other one has the loss and the refunds of an open post.
pub const gains_row = 0

pub type Tally { rows: List<Row> }

// No amount in a band is over that band's peak. Peaks are in groups, so that they fill vectors too.
type Row { total: Int = 0, bands: List<Amounts>, peaks: List<Amounts> }

fn Row.new(band_count: Size) -> Row {
  Row {
    bands: List.filled(band_count, [0; band_size]),
    peaks: List.filled(band_count.ceil_div(band_size), [0; band_size]),
  }
}

pub fn Tally.new(seat_count: Size) -> Tally {
  Tally { rows: [Row.new(seat_count.ceil_div(band_size))] }
}

pub fn Tally.row_count(self) -> Size { @rows.size }

// Returns the number of a new row of zeros.
pub fn Tally.add_row(edit self) -> Size {
  @rows.push(Row.new(@rows[gains_row].bands.size))
  @rows.size - 1
}

pub inline fn Tally.add_to_total(edit self, row: Int, amount: Int) { @rows[row].total += amount }

// Amounts to add to a tally. A row's quads are in rising order, and end where the next row's start.
pub data Changes { rows: List<RowChange> = [], quads: List<QuadChange> = [] }
pub data RowChange { row: Size, total: Int, end: Size }
pub data QuadChange { quad: Size, amounts: [Int; quad_size] }

pub simd fn Tally.apply(edit self, changes: Changes) {
  simd512.enable()
  var start: Size = 0
  for change in changes.rows {
    edit row = @rows[change.row]
    row.total += change.total
    quads = changes.quads[start..change.end]
    for entry in quads {
      edit totals = row.bands[entry.quad / quads_per_band]
      first = entry.quad % quads_per_band * quad_size
      for post in 0..quad_size { totals[first + post] += entry.amounts[post] }
    }

    var last = -1
    for entry in quads {
      band = entry.quad / quads_per_band
      if band != last {
        row.peaks[band / band_size][band % band_size] = highest(row.bands[band])
      }

      last = band
    }

    start = change.end
  }
}

pub inline fn Tally.add_to_seat(edit self, row: Int, seat: Size, amount: Int) {
  edit totals = @rows[row]
  edit total = totals.bands[seat / band_size][seat % band_size]
  total += amount
  edit peak = totals.peaks[seat / band_size / band_size][seat / band_size % band_size]
  peak = max(peak, total)
}

pub fn Tally.cost(self) -> Int { @rows[gains_row].total }

pub fn Tally.gain(self, seat: Size) -> Int {
  @rows[gains_row].bands[seat / band_size][seat % band_size]
}

// What a swap of a row's post for the one in a seat saves.
pub fn Tally.saving(self, row: Int, seat: Size) -> Int {
  number = seat / band_size
  savings = savings_of(@rows[row].bands[number], @rows[row].total, @rows[gains_row].bands[number])
  savings[seat % band_size]
}

inline fn savings_of(refunds: Amounts, loss: Int, gains: Amounts) -> Amounts {
  // A refund is at most the loss, so in this order no sum leaves the range of a cost.
  var savings = copy refunds
  add(edit savings, [-loss; band_size])
  add(edit savings, gains)
  savings
}

// The lowest post that saves the most in place of a row's, and that saving, if it's over `to_beat`.
// `posts` has the post in each seat.
pub simd fn Tally.best_replacement(self, row: Int, posts: [Int], to_beat: Int) -> (Int, Int)? {
  require to_beat >= 0
  claim if result is some((_, saving)) { saving > to_beat }

  simd512.enable()
  gains = @rows[gains_row]
  closing = @rows[row]
  var best: (Int, Int)? = none, most = to_beat
  for group, peaks in closing.peaks {
    // Few bands have peaks that make up for the loss.
    var needed = [closing.total; band_size]
    for at in 0..band_size { needed[at] -= gains.peaks[group][at] }
    var hopeful = u64(masks.bitmask_x32(at => peaks[at] > needed[at]))
    while hopeful != 0 {
      decreases hopeful

      number = group * band_size + masks.first_set_bit(hopeful)
      hopeful = masks.clear_first_set_bit(hopeful)

      savings = savings_of(closing.bands[number], closing.total, gains.bands[number])
      top = highest(savings)
      if top < most or top <= to_beat { continue }

      for at, post in posts.chunk_up_to(number, band_size) {
        if savings[at] != top { continue }
        if best is some((lower, saving)) and saving == top and lower < post { continue }
        (best, most) = ((post, top), top)
      }
    }
  }

  best
}

// This is 0 if they're all negative.
inline fn highest(amounts: Amounts) -> Int {
  var most = 0
  for amount in amounts { most = max(most, amount) }
  most
}

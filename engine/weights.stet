// Multiplies a tile's times by its calls, and adds them up.

import ./tiles { Times, tile_size }

// Most tiles have so few calls that 16-bit multiplies and a 32-bit sum are exact, and a vector
// holds four times as many of those.
pub type Weights { calls: [u32; tile_size], narrow: [i16; tile_size], sum: Int }

// Those multiplies are signed, so this is taken off each time, and added back to the total.
const bias = 0x8000

pub inline fn Weights.new(calls: [u32; tile_size]) -> Weights {
  var narrow = [i16(0); tile_size], sum = 0
  for lane in 0..tile_size { narrow[lane] = i16.wrap(calls[lane]) }
  for lane in 0..tile_size { sum += calls[lane] }
  Weights { calls, narrow, sum }
}

pub inline fn Weights.total(self, times: Times) -> Int {
  // Then every count fits in an i16, and the total is within 2^30 of 0, so nothing wraps.
  if @sum < bias {
    var signed = [i16(0); tile_size]
    for lane in 0..tile_size { signed[lane] = i16.wrap(times[lane] ^ bias) }
    var total: i32 = 0
    for lane in 0..tile_size { total = total +% i32(@narrow[lane]) * i32(signed[lane]) }
    return Int(total) + @sum * bias
  }

  var total = 0
  for lane in 0..tile_size { total += Int(@calls[lane]) * Int(times[lane]) }
  total
}

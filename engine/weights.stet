// Multiplies a tile's times by its calls, and adds them up.

import ./matrix { Times, tile_size }

pub type Weights { calls: [u32; tile_size] }

pub inline fn Weights.new(calls: [u32; tile_size]) -> Weights { Weights { calls } }

pub inline fn Weights.total(self, times: Times) -> Int {
  var total = 0
  for lane in 0..tile_size { total += Int(@calls[lane]) * Int(times[lane]) }
  total
}

// When a call is late, and what that adds to its cost.
//
// A longer time never costs less, so the nearest posts are the same at any penalty.

import ./shift { under }
import ./sizes { tile_size }
import ./vectors { Times, last_in_reach }

// A call is late if its time is over the reach, or it has no route.
pub data Lateness { reach: u16, penalty: u32 = 0 }

// How much less a call costs at `time` than at `level`, if that's positive.
pub spec fn Lateness.under(self, level: Int, time: Int) -> Int {
  under(level, time) + if time <= last_in_reach(@reach) < level { Int(@penalty) } else { 0 }
}

pub inline fn Lateness.cost_between(self, low: u16, high: u16) -> Int {
  proved require low <= high
  claim result == @under(high, low)

  Int(high - low) + if low <= last_in_reach(@reach) < high { Int(@penalty) } else { 0 }
}

// Holds each time between the last that's in reach and the first that's late. A post is then 1
// further under a late level than under any other, if the post itself is in reach.
pub inline fn Lateness.at_edge(self, times: Times) -> Times {
  claim every lane in 0..tile_size {
    result[lane] == last_in_reach(@reach) + Int(times[lane] > last_in_reach(@reach))
  }

  last = last_in_reach(@reach)
  var held: Times = [0; tile_size]
  for lane in 0..tile_size { held[lane] = min(max(times[lane], last), last + 1) }
  held
}

fn expect_exact(lanes: u64, from: Times, to: Times, calls: Calls, times: Times) {
  var change = 0
  for lane in 0..tile_size {
    if ((lanes >> lane) & 1) == 0 { continue }
    time = Int(times[lane])
    change += Int(calls[lane]) * (max(Int(to[lane]) - time, 0) - max(Int(from[lane]) - time, 0))
  }

  var found = 0
  var shifts = Shifts.new(vectors.only(lanes, calls, 0), from, to)
  while shifts.next() is some(shift) {
    part = shift.changes(shift.sums([times; 4], [0; 4]))[0]
    found += part
    if times.all(time => time == 0) { expect part == shift.total }
    if times.all(time => time >= shift.ceiling) { expect part == 0 }
  }

  expect found == change
}

test "changes are exact on both sides of the switch to digits" {
  sum = each(0, 1, 511, 512, 513, 32_767, 32_768, 32_769, 65_535, 65_536, 0xffff_ffff)
  busy_lanes = each(1, 2, 64)
  var calls = [u32(0); tile_size]
  for lane in 0..busy_lanes { calls[lane] = u32((sum + lane) / busy_lanes) }

  levels = [0, 1, 32_767, 32_768, 65_535].map(time => [u16(time); tile_size])
  for from in levels {
    for to in levels {
      for times in levels { expect_exact(u64.max_value(), from, to, calls, times) }
    }
  }
}

test "changes are exact for few calls" (
  lanes: u64,
  from: Times,
  to: Times,
  calls: [u8; tile_size],
  times: Times,
) {
  var wide = [u32(0); tile_size]
  for lane, count in calls { wide[lane] = count }
  expect_exact(lanes, from, to, wide, times)
}

test "changes are exact for many calls" (
  lanes: u64,
  from: Times,
  to: Times,
  calls: Calls,
  times: Times,
) {
  expect_exact(lanes, from, to, calls, times)
}

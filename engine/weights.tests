fn expect_exact(calls: [u32; tile_size], times: Times) {
  var total = 0
  for lane in 0..tile_size { total += Int(calls[lane]) * Int(times[lane]) }
  expect Weights.new(calls).total(times) == total
}

test "totals are exact on both sides of the switch to wide multiplies" {
  sum = each(0, 1, 32_767, 32_768, 65_535, 65_536, 0xffff_ffff)
  busy_lanes = each(1, 2, 64)
  var calls = [u32(0); tile_size]
  for lane in 0..busy_lanes { calls[lane] = u32((sum + lane) / busy_lanes) }
  expect_exact(calls, [u16(each(0, 1, 32_767, 32_768, 65_535)); tile_size])
}

test "totals are exact for few calls" (calls: [u8; tile_size], times: Times) {
  var wide = [u32(0); tile_size]
  for lane, count in calls { wide[lane] = count }
  expect_exact(wide, times)
}

test "totals are exact for many calls" (calls: [u32; tile_size], times: Times) {
  expect_exact(calls, times)
}

// Each time spells out its post and its area.
fn numbered(post_count: Size, area_count: Size) -> Matrix {
  times = List.filled_by(post_count, post => {
    List.filled_by(area_count, area => u16(post * 200 + area))
  })

  calls = List.filled_by(area_count, area => u32(area + 1))
  Matrix.new(times, calls, List.filled_by(area_count, at => area_count - 1 - at))
}

test "every time and call count is kept, whatever is left over in the last band and tile" {
  post_count = each(0, 1, 32, 33)
  area_count = each(0, 1, 63, 64, 65, 130)
  matrix = numbered(post_count, area_count)
  for at, area in matrix.areas {
    expect matrix.calls[at / 64][at % 64] == area + 1
    for post in 0..post_count {
      expect matrix.times(post, at / 64)[at % 64] == post * 200 + area
    }
  }

  expect matrix.calls.sum(calls => calls.sum(n => Int(n))) == area_count * (area_count + 1) / 2
}

test "just the posts under a limit are visited" {
  matrix = numbered(40, 70)  // The first tile has areas 69 down to 6.
  expect matrix.shortest(33, 0) == 6606 and matrix.shortest(33, 1) == 6600

  (limit, count) = each((6, 0), (7, 1), (6606, 33), (6607, 34), (65_535, 40))
  var visited = List<Int>()
  matrix.each_post_under(0, u16(limit), (post, times) => {
    expect times[0] == post * 200 + 69
    visited.push(post)
  })

  expect visited == List.filled_by(count, post => post)
}

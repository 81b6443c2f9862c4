// Each time spells out its post and its area.
fn numbered(post_count: Size, area_count: Size) -> Matrix {
  times = List.filled_by(post_count, post => {
    List.filled_by(area_count, area => u16(post * 200 + area))
  })

  // The areas and the posts are stored backward.
  var areas = List.filled(area_count.ceil_div(64), [0; 64])
  var calls = List.filled(areas.size, [u32(0); 64])
  for at in 0..area_count {
    (areas[at / 64][at % 64], calls[at / 64][at % 64]) = (area_count - 1 - at, 1)
  }

  posts = List.filled_by(post_count, seat => post_count - 1 - seat)
  Matrix.arranged(
    times,
    List.filled(area_count, u32(1)),
    Tiling { area_count, areas, calls },
    posts,
  )
}

test "every time is kept, whatever is left over in the last band and tile" {
  post_count = each(0, 1, 32, 33)
  matrix = numbered(post_count, each(0, 1, 63, 64, 65, 130))
  for tile, areas in matrix.tiling.areas {
    for post in 0..post_count {
      expect matrix.times(post, tile).list() == areas.map(area => u16(post * 200 + area))
    }
  }
}

test "each quad's shortest time is that of its nearest post" {
  // The first tile has areas 69 down to 6, and the first quad has posts 133 down to 130.
  matrix = numbered(134, 70)
  expect matrix.strip_bounds(33, 0).shortest[..3] == [6606, 6600, 65_535]

  expect matrix.section_count() == 2
  (first, second) = (matrix.quad_times(0, 0), matrix.quad_times(0, 1))
  expect first[0] == 26_006 and second[..3] == [406, 6, 65_535]
}

test "a seating that repeats a post is caught" {
  expect check_seating([2, 0, 1], [1, 2, 0])
  expect not check_seating([2, 0, 0], [2, 0, 0])
}

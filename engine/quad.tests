import random

type Posts = Int where 1 <= it <= 9

// Each tile's times lie within a random number of bits of each other.
fn expect_kept(seed: u32, post_count: Posts, tile_count: Size) {
  var rng = random.new(seed)
  rows = List.filled_by(post_count, _ => {
    List
      .filled_by(tile_count, _ => {
        span = 1 << rng.below(17)
        shortest = rng.below(65_537 - span)
        List.filled_by(64, _ => u16(shortest + rng.below(span)))
      })
      .flatten()
  })

  quads = pack(rows.map(row => row[..]), in_order(tile_count))
  for member, row in rows {
    for tile in 0..tile_count {
      expect quads[member / 4].times(member % 4, tile).list() == row.chunk(tile, 64)
      expect quads[member / 4].bounds[tile / 32][member % 4].shortest[tile % 32]
        == row.chunk(tile, 64).min()
      expect quads[member / 4].bounds[tile / 32][member % 4].longest[tile % 32]
        == row.chunk(tile, 64).max()
    }
  }
}

fn in_order(tile_count: Size) -> List<Areas> {
  var areas = List.filled(tile_count, [0; 64])
  for area in 0..tile_count * 64 { areas[area / 64][area % 64] = area }
  areas
}

test "times are kept, however far apart they are" (seed: u32, post_count: Posts) {
  expect_kept(seed, post_count, 3)
}

test "layers are found past the first strip" { expect_kept(1, 5, 150) }

test "times are kept on both sides of each new layer" {
  span = each(0, 255, 256, 1023, 1024, 4095, 4096, 16_383, 16_384, 65_535)
  shortest = each(0, 65_535 - span)
  row = List.filled_by(130 * 64, area => u16(shortest + Int(area % 63 == 0) * span))
  quads = pack([row[..]], in_order(130))
  for tile in 0..130 { expect quads[0].times(0, tile).list() == row.chunk(tile, 64) }
  expect quads[0].bounds[0][1].shortest[0] == no_route
}

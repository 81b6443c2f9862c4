// What the packed bytes stand for, and why they unpack to the times that were given.

part of quad

spec fn time_in(rows: [[u16]], post: Int, area: Int) -> u16 {
  (rows.get(post) else []).get(area) else no_route
}

// Where `fetch` puts a lane. These undo `lane_of`.
spec fn part_of(lane: masks.Lane64) -> Eighth { lane / 32 * 4 + lane % 8 / 2 }
spec fn place_of(lane: masks.Lane64) -> Eighth { lane % 32 / 8 * 2 + lane % 2 }

// A tile's times by post, and then by lane.
spec fn unwoven(times: [Woven; 8]) -> [Times; quad_size] {
  opaque

  claim every post in 0..quad_size {
    every lane in 0..tile_size {
      result[post][lane] == times[part_of(lane)][place_of(lane) * quad_size + post]
    }
  }

  [strand(times, 0), strand(times, 1), strand(times, 2), strand(times, 3)]
}

spec fn strand(times: [Woven; 8], post: Member) -> Times {
  opaque

  claim every lane in 0..tile_size {
    result[lane] == times[part_of(lane)][place_of(lane) * quad_size + post]
  }

  var found: Times = [0; tile_size]
  for lane in 0..tile_size {
    found[lane] = times[part_of(lane)][place_of(lane) * quad_size + post]
  }

  found
}

spec fn has_area(times: Woven, at: Eighth, woven: [[u16; quad_size]], area: Int) -> Bool {
  0 <= area < woven.size
    and every post in 0..quad_size { times[at * quad_size + post] == woven[area][post] }
}

spec fn is_part(times: Woven, woven: [[u16; quad_size]], areas: Areas, part: Eighth) -> Bool {
  every at in 0..8 { has_area(times, at, woven, areas[lane_of(part, at)]) }
}

spec fn is_fetched(given: [Times; quad_size], woven: [[u16; quad_size]], areas: Areas) -> Bool {
  every post in 0..quad_size {
    every lane in 0..tile_size {
      0 <= areas[lane] < woven.size and given[post][lane] == woven[areas[lane]][post]
    }
  }
}

proof fn parts_make_a_tile(times: [Woven; 8], woven: [[u16; quad_size]], areas: Areas) {
  require every part in 0..8 { is_part(times[part], woven, areas, part) }
  claim is_fetched(unwoven(times), woven, areas)

  prove every lane in 0..tile_size {
    has_area(times[part_of(lane)], place_of(lane), woven, areas[lane])
  }
}

spec fn byte_in(line: Line, lane: masks.Lane64) -> u16 {
  claim result <= 0xff

  if lane < 32 { line[lane] & 0xff } else { line[lane - 32] >> 8 }
}

spec fn two_bits(byte: u16, pair: Member) -> u16 {
  claim result <= 3

  (byte >> (2 * pair)) & 3
}

spec fn is_layer(layer: Line, high_bytes: Block, number: LayerNumber) -> Bool {
  every post in 0..quad_size {
    every lane in 0..tile_size {
      two_bits(byte_in(layer, lane), post) == two_bits(byte_in(high_bytes[post], lane), number)
    }
  }
}

// What the first `count` layers say of an offset's high byte.
spec fn high_bits(layers: [Line], count: Int, post: Member, lane: masks.Lane64) -> Int {
  known = min(count, layers.size)
  (if known > 0 { Int(two_bits(byte_in(layers[0], lane), post)) } else { 0 })
    + (if known > 1 { 4 * Int(two_bits(byte_in(layers[1], lane), post)) } else { 0 })
    + (if known > 2 { 16 * Int(two_bits(byte_in(layers[2], lane), post)) } else { 0 })
    + (if known > 3 { 64 * Int(two_bits(byte_in(layers[3], lane), post)) } else { 0 })
}

spec fn high_byte(layers: [Line], post: Member, lane: masks.Lane64) -> Int {
  high_bits(layers, 4, post, lane)
}

proof fn layers_make_a_byte(layers: [Line], high_bytes: Block, post: Member, lane: masks.Lane64) {
  spec byte = byte_in(high_bytes[post], lane)

  require 1 + Int(byte > 3) + Int(byte > 15) + Int(byte > 63) <= layers.size <= 4
  require every number, layer in layers { is_layer(layer, high_bytes, number) }

  claim high_byte(layers, post, lane) == byte
}

// Each time is its post's shortest, plus a low byte from the block and a high one from the layers.
spec fn spells(
  block: Block,
  layers: [Line],
  shortest: [u16; quad_size],
  given: [Times; quad_size],
) -> Bool {
  every post in 0..quad_size {
    every lane in 0..tile_size {
      given[post][lane]
        == shortest[post] + byte_in(block[post], lane) + 256 * high_byte(layers, post, lane)
    }
  }
}

spec fn is_packed(
  blocks: [Block],
  labels: [Label],
  layers: [Line],
  tile: Int,
  given: [Times; quad_size],
) -> Bool {
  require 0 <= tile < blocks.size, tile + 1 < labels.size

  (start, end) = (labels[tile].first_layer, labels[tile + 1].first_layer)
  start <= end <= layers.size
    and spells(blocks[tile], layers[start..end], labels[tile].shortest, given)
}

spec fn is_bounded(
  bounds: [[Bounds; quad_size]],
  labels: [Label],
  tile: Int,
  given: [Times; quad_size],
) -> Bool {
  require 0 <= tile < labels.size, tile / strip_size < bounds.size

  every post in 0..quad_size {
    own = bounds[tile / strip_size][post]
    own.hold(tile % strip_size, given[post])
      and own.shortest[tile % strip_size] == labels[tile].shortest[post]
  }
}

// The offsets have their low bytes, and the bits from the first `count` layers.
spec fn is_unpacked(
  offsets: Times,
  block: Block,
  layers: [Line],
  post: Member,
  count: Int,
) -> Bool {
  every lane in 0..tile_size {
    offsets[lane] == byte_in(block[post], lane) + 256 * high_bits(layers, count, post, lane)
  }
}

proof fn one_more_layer(
  before: Times,
  after: Times,
  block: Block,
  layers: [Line],
  post: Member,
  number: LayerNumber,
) {
  require number < layers.size, is_unpacked(before, block, layers, post, number)
  require every lane in 0..tile_size {
    after[lane]
      == before[lane] | (two_bits(byte_in(layers[number], lane), post) <<% (8 + 2 * number))
  }

  claim is_unpacked(after, block, layers, post, number + 1)

  prove every lane in 0..tile_size {
    after[lane] == byte_in(block[post], lane) + 256 * high_bits(layers, number + 1, post, lane)
  } by {
    or_adds(before[lane], two_bits(byte_in(layers[number], lane), post), number)
  }
}

proof fn or_adds(offset: u16, bits: u16, number: LayerNumber) {
  spec weight = [256, 1024, 4096, 16_384][number]

  require bits <= 3, offset < weight

  claim (offset | (bits <<% (8 + 2 * number))) == offset + weight * bits
}

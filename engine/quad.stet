// The travel times from four posts, in a little over a byte each.
//
// A post's times to one tile are close together, so each is stored as an offset from the shortest.
// The offsets' low bytes fill one cache line. Any higher bits are kept apart, two in each layer.

import masks
import cpu/simd512
import ./tiles { Areas, Times, no_route, strip_size, tile_size }

// Posts are packed and scored four at a time.
pub const quad_size = 4
pub type Member = Int where 0 <= it < quad_size

// A post's times to the nearest and furthest areas of each tile in a strip. Spare tiles have no
// routes.
pub data Bounds { shortest: [u16; 32] = [no_route; 32], longest: [u16; 32] = [no_route; 32] }

// A byte for each lane of a tile. Item n has lane n in its low half, and lane n + 32 in its high.
type Line = [u16; 32]

// A quad's lines for one tile.
type Block = [Line; quad_size]

// What it takes to unpack a block. Its layers end where the next block's start.
type Label { shortest: [u16; quad_size], first_layer: Size }

// The times from four posts.
pub type Quad {
  // By strip, and then by post.
  pub readonly bounds: List<[Bounds; quad_size]>,

  // By tile. One more label ends the last block's layers.
  blocks: List<Block> = [],
  labels: List<Label> = [],

  // A layer's byte has two bits from each post, so a block has up to four layers.
  layers: List<Line> = [],
}

// `rows` has each post's times, by the caller's number for the area.
pub fn pack(rows: [[u16]], areas: [Areas]) -> List<Quad> {
  // Areas are fetched in no order, so each fetch is made to bring four posts' times.
  var woven = List.filled(rows.first()?.size else 0, [u16(0); quad_size])
  var layers = List<Line>()
  rows.chunks(quad_size).map(members => {
    weave(members, edit woven)
    Quad.new(woven, areas, edit layers)
  })
}

// If there are fewer than four rows, the spare posts have no routes.
simd fn weave(rows: [[u16]], edit woven: [[u16; quad_size]]) {
  simd512.enable()
  if rows.size < quad_size {
    woven.fill([no_route; quad_size])
    for post, row in rows {
      for area, time in row { woven[area][post] = time }
    }

    return
  }

  (a, b) = (rows[0][..woven.size], rows[1][..woven.size])
  (c, d) = (rows[2][..woven.size], rows[3][..woven.size])
  for area in 0..woven.size { woven[area] = [a[area], b[area], c[area], d[area]] }
}

// Eight areas' times from each post of a quad, area by area.
type Woven = [u16; 32]

// `layers` is scratch space.
simd fn Quad.new(woven: [[u16; quad_size]], areas: [Areas], edit layers: List<Line>) -> Quad {
  simd512.enable()
  var bounds = List.filled(areas.size.ceil_div(strip_size), [Bounds {}; quad_size])
  var labels = List.filled(areas.size + 1, Label { shortest: [0; quad_size], first_layer: 0 })
  var blocks = List<Block>()
  blocks.reserve_exact(areas.size)
  layers.clear()
  for tile, members in areas {
    var times: [Woven; 8] = [[0; 32]; 8]
    for part in 0..8 { times[part] = fetch(woven, members, part) }

    shortest = fold_posts(times, (a, b) => min(a, b))
    longest = fold_posts(times, (a, b) => max(a, b))
    edit strip = bounds[tile / strip_size]
    for post in 0..quad_size { labels[tile].shortest[post] = shortest[post] }
    for post in 0..quad_size { strip[post].shortest[tile % strip_size] = shortest[post] }
    for post in 0..quad_size { strip[post].longest[tile % strip_size] = longest[post] }

    var widest: u16 = 0
    for post in 0..quad_size { widest = max(widest, longest[post] - shortest[post]) }
    for part in 0..8 {
      for k in 0..32 { times[part][k] = times[part][k].saturating_sub(shortest[k]) }
    }

    blocks.push(block_of(times, offset => offset & 0xff))
    if widest > 0xff {
      add_layers(edit layers, block_of(times, offset => offset >> 8), widest >> 8)
    }

    labels[tile + 1].first_layer = layers.size
  }

  Quad { bounds, blocks, labels, layers }
}

// The areas are taken in the order that leaves each in its own lane after `block_of`.
inline fn fetch(woven: [[u16; quad_size]], areas: Areas, part: Int) -> Woven {
  var times: Woven = [0; 32]
  for at in 0..8 {
    quad = woven[areas[part / 4 * 32 + at / 2 * 8 + part % 4 * 2 + at % 2]]
    for post in 0..quad_size { times[at * quad_size + post] = quad[post] }
  }

  times
}

// Combines each post's times, and gives the result for each of eight areas.
inline fn fold_posts(times: [Woven; 8], combine: fn(u16, u16) -> u16) -> Woven {
  var total = copy times[0]
  for part in 1..8 {
    for k in 0..32 { total[k] = combine(total[k], times[part][k]) }
  }

  var halves: Woven = [0; 32], quarters: Woven = [0; 32]
  for k in 0..32 { halves[k] = combine(total[k], total[k ^ 16]) }
  for k in 0..32 { quarters[k] = combine(halves[k], halves[k ^ 8]) }
  for k in 0..32 { total[k] = combine(quarters[k], quarters[k ^ 4]) }
  total
}

inline fn add_layers(edit layers: List<Line>, high_bytes: Block, highest: u16) {
  var high = copy high_bytes, left = highest
  while left != 0 {
    var layer: Line = [0; 32]
    for post in 0..quad_size {
      for k in 0..32 { layer[k] |= (high[post][k] & 0x0303) << (2 * post) }
      for k in 0..32 { high[post][k] >>= 2 }
    }

    layers.push(layer)
    left >>= 2
  }
}

// Takes a byte of each offset, and gives each post its own line of them.
inline fn block_of(offsets: [Woven; 8], byte_of: fn(u16) -> u16) -> Block {
  var pairs: Block = [[0; 32]; quad_size]
  for part in 0..4 {
    for k in 0..32 {
      pairs[part][k] = byte_of(offsets[part][k]) | (byte_of(offsets[part + 4][k]) << 8)
    }
  }

  riffle(riffle(riffle(pairs)))
}

// Interleaves the first half of a block with the second, separately in each eight items of a line.
inline fn riffle(block: Block) -> Block {
  var mixed: Block = [[0; 32]; quad_size]
  for line in 0..quad_size {
    (a, b) = (copy block[line / 2], copy block[line / 2 + 2])
    for k in 0..32 {
      from = k / 8 * 8 + line % 2 * 4 + k % 8 / 2
      mixed[line][k] = if k % 2 == 0 { a[from] } else { b[from] }
    }
  }

  mixed
}

pub inline fn Quad.prefetch_label(self, tile: Size) { @labels.prefetch(tile) }

// This reads the label. A block with no layers prefetches the next one's.
pub inline fn Quad.prefetch_layers(self, tile: Size) { @layers.prefetch(@labels[tile].first_layer) }

pub inline fn Quad.prefetch_line(self, post: Member, tile: Size) { @blocks[tile][post].prefetch(0) }

pub inline fn Quad.prefetch_block(self, tile: Size) {
  for post in 0..quad_size { @prefetch_line(post, tile) }
  @prefetch_layers(tile)
}

// The tiles of a strip where a post's offsets need layers.
pub inline fn Bounds.wide_tiles(self) -> u32 {
  masks.bitmask_x32(at => @longest[at].saturating_sub(@shortest[at]) > 0xff)
}

// The times from one post to the areas of a tile.
pub inline fn Quad.times(self, post: Member, tile: Size) -> Times {
  bounds = @bounds[tile / strip_size][post]
  shortest = bounds.shortest[tile % strip_size]
  var times = [low_bytes(@blocks[tile][post])]
  if bounds.longest[tile % strip_size] - shortest > 0xff { @add_high_bits(edit times, post, tile) }
  for lane in 0..tile_size { times[0][lane] += shortest }
  times[0]
}

// Each post's shortest time to a tile.
pub inline fn Quad.shortest(self, tile: Size) -> [u16; quad_size] { @labels[tile].shortest }

// How far each post's times to a tile are over its shortest.
pub inline fn Quad.offsets(self, tile: Size) -> [Times; quad_size] {
  var offsets: [Times; quad_size] = [[0; tile_size]; quad_size]
  for post in 0..quad_size { offsets[post] = low_bytes(@blocks[tile][post]) }
  @add_high_bits(edit offsets, 0, tile)
  offsets
}

inline fn low_bytes(line: Line) -> Times {
  var offsets: Times = [0; tile_size]
  for k in 0..32 { offsets[k] = line[k] & 0xff }
  for k in 0..32 { offsets[k + 32] = line[k] >> 8 }
  offsets
}

// The offsets are those of `n` posts, from the `first`.
inline fn Quad.add_high_bits<n>(self, edit offsets: [Times; n], first: Member, tile: Size) {
  require first + n <= quad_size

  (start, end) = (@labels[tile].first_layer, @labels[tile + 1].first_layer)
  for number in 0..4 {
    if start + number >= end { break }

    layer = copy @layers[start + number]
    for post in 0..n {
      (from, to) = (2 * (first + post), 8 + 2 * number)
      for k in 0..32 { offsets[post][k] |= (layer[k] <<% (to - from)) & (3 << to) }
      for k in 0..32 {
        offsets[post][k + 32] |= ((layer[k] >> from) <<% (to - 8)) & (3 << to)
      }
    }
  }
}

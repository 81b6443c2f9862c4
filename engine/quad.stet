// The travel times from four posts, in a little over a byte each.
//
// A post's times to one tile are close together, so each is stored as an offset from the shortest.
// The offsets' low bytes fill one cache line. Any higher bits are kept apart, two in each layer.

part proofs/quad

import masks
import cpu/simd512
import ./sizes { quad_size, strip_size, tile_size }
import ./vectors { Areas, Times, gathered, no_route }

// A post's place in its quad.
pub type Member = Int where 0 <= it < quad_size

// A post's times to the nearest and furthest areas of each tile in a strip. Spare tiles have no
// routes.
pub data Bounds { shortest: [u16; 32] = [no_route; 32], longest: [u16; 32] = [no_route; 32] }

pub spec fn Bounds.hold(self, at: masks.Lane32, times: Times) -> Bool {
  every lane in 0..tile_size { @shortest[at] <= times[lane] <= @longest[at] }
}

// A byte for each lane of a tile. Item n has lane n in its low half, and lane n + 32 in its high.
type Line = [u16; 32]

// A quad's lines for one tile.
type Block = [Line; quad_size]

type LayerNumber = Int where 0 <= it < 4

// What it takes to unpack a block. Its layers end where the next block's start.
type Label { shortest: [u16; quad_size], first_layer: Size }

// The times from four posts.
pub type Quad {
  // By strip, and then by post.
  pub readonly bounds: List<[Bounds; quad_size]>,

  // By tile. One more label ends the last block's layers.
  blocks: List<Block> = [],
  labels: List<Label> = [],

  // A layer's byte has two bits from each post, so a block has up to four layers.
  layers: List<Line> = [],

  // The times that were packed, by tile and then by post.
  pub readonly given: ProofOnly<List<[Times; quad_size]>>,
}
  claim @blocks.size == @given.size and @labels.size == @given.size + 1
  claim @bounds.size == @given.size.ceil_div(strip_size)
  claim every tile in 0..@given.size { is_bounded(@bounds, @labels, tile, @given[tile]) }
  claim every tile in 0..@given.size { is_packed(@blocks, @labels, @layers, tile, @given[tile]) }

// The quad has the times from the rows from `first` on. Posts past the last row have no routes.
pub spec fn Quad.has_rows(self, rows: [[u16]], first: Int, areas: [Areas]) -> Bool {
  @given.size == areas.size and every tile in 0..areas.size {
    every post in 0..quad_size {
      @given[tile][post] == gathered(rows.get(first + post) else [], areas[tile])
    }
  }
}

// `rows` has each post's times, by the caller's number for the area.
pub fn pack(rows: [[u16]], areas: [Areas]) -> List<Quad> {
  claim result.size == rows.size.ceil_div(quad_size)
  claim every number, members in result { members.has_rows(rows, number * quad_size, areas) }

  // Areas are fetched in no order, so each fetch is made to bring four posts' times.
  var woven = List.filled(rows.first()?.size else 0, [u16(0); quad_size])
  var layers = List<Line>(), quads = List<Quad>()
  for number in 0..rows.size.ceil_div(quad_size) {
    invariant quads.size == number

    weave(rows.chunk_up_to(number, quad_size), edit woven)
    packed = Quad.new(woven, areas, edit layers)
    prove every tile in 0..areas.size {
      every post in 0..quad_size {
        packed.given[tile][post]
          == gathered(rows.get(number * quad_size + post) else [], areas[tile])
      }
    }

    quads.push(packed)
  }

  quads
}

// If there are fewer than four rows, the spare posts have no routes.
simd fn weave(rows: [[u16]], edit woven: [[u16; quad_size]]) {
  claim every area in 0..woven.size {
    every post in 0..quad_size { woven[area][post] == time_in(rows, post, area) }
  }

  simd512.enable()
  if rows.size < quad_size {
    woven.fill([no_route; quad_size])
    for post, row in rows { weave_one(row, post, edit woven) }

    return
  }

  (a, b) = (rows[0][..woven.size], rows[1][..woven.size])
  (c, d) = (rows[2][..woven.size], rows[3][..woven.size])
  for area in 0..woven.size { woven[area] = [a[area], b[area], c[area], d[area]] }
}

inline fn weave_one(row: [u16], post: Member, edit woven: [[u16; quad_size]]) {
  claim every area in 0..woven.size {
    every member in 0..quad_size {
      woven[area][member]
        == if member == post and area < row.size { row[area] } else { (old woven)[area][member] }
    }
  }

  for area, time in row { woven[area][post] = time }
}

// Eight areas' times from each post of a quad, area by area.
type Woven = [u16; 32]

// `layers` is scratch space.
simd fn Quad.new(woven: [[u16; quad_size]], areas: [Areas], edit layers: List<Line>) -> Quad {
  claim result.given.size == areas.size
  claim every tile in 0..areas.size { is_fetched(result.given[tile], woven, areas[tile]) }

  simd512.enable()
  var bounds = List.filled(areas.size.ceil_div(strip_size), [Bounds {}; quad_size])
  var labels = List.filled(areas.size + 1, Label { shortest: [0; quad_size], first_layer: 0 })
  var blocks = List<Block>()
  spec var given: List<[Times; quad_size]> = []
  blocks.reserve_exact(areas.size)
  layers.clear()
  for tile, members in areas {
    invariant given.size == tile and blocks.size == tile and labels[tile].first_layer == layers.size

    // Packing a tile leaves the bytes and bounds of the earlier ones as they were.
    invariant every done in 0..tile { is_packed(blocks, labels, layers, done, given[done]) }
    invariant every done in 0..tile { is_bounded(bounds, labels, done, given[done]) }

    times = fetch_tile(woven, members)
    shortest = fold_posts(times, (a, b) => min(a, b))
    longest = fold_posts(times, (a, b) => max(a, b))
    spec (old_bounds, old_labels, old_blocks, old_layers) = (bounds, labels, blocks, layers)
    set_bounds(edit bounds[tile / strip_size], tile % strip_size, shortest, longest)
    labels[tile].shortest = [shortest[0], shortest[1], shortest[2], shortest[3]]
    blocks.push(pack_tile(times, shortest, longest, edit layers))
    labels[tile + 1].first_layer = layers.size

    prove every done in 0..tile { is_packed(blocks, labels, layers, done, given[done]) } by {
      (start, end) = (labels[done].first_layer, labels[done + 1].first_layer)
      prove layers[start..end] == old_layers[start..end]
    }

    spec given = given + [unwoven(times)]
  }

  Quad { bounds, blocks, labels, layers, given: proof_only(given) }
}

inline fn set_bounds(
  edit strip: [Bounds; quad_size],
  at: masks.Lane32,
  shortest: Woven,
  longest: Woven,
) {
  claim every post in 0..quad_size {
    strip[post].shortest == (old strip)[post].shortest.with_item_at(at, shortest[post])
      and strip[post].longest == (old strip)[post].longest.with_item_at(at, longest[post])
  }

  for post in 0..quad_size { strip[post].shortest[at] = shortest[post] }
  for post in 0..quad_size { strip[post].longest[at] = longest[post] }
}

// Returns the low bytes of a tile's offsets, and adds any layers that they need.
inline fn pack_tile(
  times: [Woven; 8],
  shortest: Woven,
  longest: Woven,
  edit layers: List<Line>,
) -> Block {
  proved require every k in 0..32 { shortest[k] == shortest[k % quad_size] }
  proved require every part in 0..8 {
    every k in 0..32 {
      shortest[k % quad_size] <= times[part][k] <= longest[k % quad_size]
    }
  }

  claim (old layers).is_prefix_of(layers)
  claim spells(
    result,
    layers[old layers.size..],
    [shortest[0], shortest[1], shortest[2], shortest[3]],
    unwoven(times),
  )

  var widest: u16 = 0
  for post in 0..quad_size { widest = max(widest, longest[post] - shortest[post]) }
  offsets = lowered(times, shortest)

  if widest > 0xff { add_layers(edit layers, block_of(offsets, 8), widest >> 8) }
  block_of(offsets, 0)
}

inline fn lowered(times: [Woven; 8], shortest: Woven) -> [Woven; 8] {
  claim every part in 0..8 {
    every k in 0..32 { result[part][k] == max(times[part][k] - shortest[k], 0) }
  }

  var offsets: [Woven; 8] = [[0; 32]; 8]
  for part in 0..8 {
    for k in 0..32 {
      offsets[part][k] = times[part][k].saturating_sub(shortest[k])
    }
  }

  offsets
}

inline fn fetch_tile(woven: [[u16; quad_size]], areas: Areas) -> [Woven; 8] {
  claim is_fetched(unwoven(result), woven, areas)

  var times: [Woven; 8] = [[0; 32]; 8]
  for part in 0..8 { times[part] = fetch(woven, areas, part) }

  proof parts_make_a_tile(times, woven, areas)
  times
}

inline fn fetch(woven: [[u16; quad_size]], areas: Areas, part: Eighth) -> Woven {
  claim is_part(result, woven, areas, part)

  var times: Woven = [0; 32]
  for at in 0..8 {
    quad = woven[areas[lane_of(part, at)]]
    for post in 0..quad_size { times[at * quad_size + post] = quad[post] }
  }

  times
}

type Eighth = Int where 0 <= it < 8

// The areas are taken in the order that leaves each in its own lane after `block_of`.
inline fn lane_of(part: Eighth, at: Eighth) -> masks.Lane64 {
  part / 4 * 32 + at / 2 * 8 + part % 4 * 2 + at % 2
}

// Combines each post's times, and gives the result for each of eight areas.
inline fn fold_posts(times: [Woven; 8], combine: fn(u16, u16) -> u16) -> Woven {
  claim every k in 0..32 { result[k] == result[k % quad_size] }
  claim every part in 0..8 {
    every k in 0..32 {
      combine(result[k % quad_size], times[part][k]) == result[k % quad_size]
    }
  }

  var total = copy times[0]
  for part in 1..8 {
    invariant every done in 0..part {
      every k in 0..32 { combine(total[k], times[done][k]) == total[k] }
    }

    for k in 0..32 { total[k] = combine(total[k], times[part][k]) }
  }

  var halves: Woven = [0; 32], quarters: Woven = [0; 32], folded: Woven = [0; 32]
  for k in 0..32 { halves[k] = combine(total[k], total[k ^ 16]) }
  prove every k in 0..32 { halves[k] == combine(total[k % 16], total[k % 16 + 16]) }
  for k in 0..32 { quarters[k] = combine(halves[k], halves[k ^ 8]) }
  prove every k in 0..32 { quarters[k] == combine(halves[k % 8], halves[k % 8 + 8]) }
  for k in 0..32 { folded[k] = combine(quarters[k], quarters[k ^ 4]) }
  prove every k in 0..32 { folded[k] == combine(quarters[k % 4], quarters[k % 4 + 4]) } by {
    cases k
  }

  folded
}

inline fn add_layers(edit layers: List<Line>, high_bytes: Block, highest: u16) {
  proved require highest <= 0xff
  proved require every post in 0..quad_size {
    every lane in 0..tile_size { byte_in(high_bytes[post], lane) <= highest }
  }

  claim (old layers).is_prefix_of(layers)
  claim every post in 0..quad_size {
    every lane in 0..tile_size {
      high_byte(layers[old layers.size..], post, lane) == byte_in(high_bytes[post], lane)
    }
  }

  spec earlier = layers
  count = 1 + Int(highest > 3) + Int(highest > 15) + Int(highest > 63)
  for number in 0..count { layers.push(layer_of(high_bytes, number)) }

  prove every post in 0..quad_size {
    every lane in 0..tile_size {
      high_byte(layers[earlier.size..], post, lane) == byte_in(high_bytes[post], lane)
    }
  } by {
    layers_make_a_byte(layers[earlier.size..], high_bytes, post, lane)
  }
}

inline fn layer_of(high_bytes: Block, number: LayerNumber) -> Line {
  claim is_layer(result, high_bytes, number)

  var layer: Line = [0; 32]
  for k in 0..32 {
    layer[k] =
      layer_item([high_bytes[0][k], high_bytes[1][k], high_bytes[2][k], high_bytes[3][k]], number)
  }

  layer
}

inline fn layer_item(items: [u16; quad_size], number: LayerNumber) -> u16 {
  claim every post in 0..quad_size {
    two_bits(result & 0xff, post) == two_bits(items[post] & 0xff, number)
      and two_bits(result >> 8, post) == two_bits(items[post] >> 8, number)
  }

  ((items[0] >> (2 * number)) & 0x0303)
    | (((items[1] >> (2 * number)) & 0x0303) << 2)
    | (((items[2] >> (2 * number)) & 0x0303) << 4)
    | (((items[3] >> (2 * number)) & 0x0303) << 6)
}

// Takes a byte of each offset, from bit `from` up, and gives each post its own line of them.
inline fn block_of(offsets: [Woven; 8], from: masks.Lane16) -> Block {
  claim every post in 0..quad_size {
    every lane in 0..tile_size {
      byte_in(result[post], lane) == (unwoven(offsets)[post][lane] >> from) & 0xff
    }
  }

  var pairs: Block = [[0; 32]; quad_size]
  for part in 0..4 {
    for k in 0..32 {
      pairs[part][k] = pair_of(offsets[part][k] >> from, offsets[part + 4][k] >> from)
    }
  }

  prove every part in 0..4 {
    every k in 0..32 {
      pairs[part][k] == pair_of(offsets[part][k] >> from, offsets[part + 4][k] >> from)
    }
  }

  block = by_post(pairs)
  prove every post in 0..quad_size {
    every k in 0..32 {
      block[post][k]
        == pair_of(unwoven(offsets)[post][k] >> from, unwoven(offsets)[post][k + 32] >> from)
    }
  }

  block
}

inline fn pair_of(low: u16, high: u16) -> u16 {
  claim (result & 0xff) == (low & 0xff) and (result >> 8) == (high & 0xff)

  (low & 0xff) | ((high & 0xff) << 8)
}

inline fn by_post(pairs: Block) -> Block {
  claim every post in 0..quad_size {
    every k in 0..32 {
      result[post][k] == pairs[part_of(k)][place_of(k) * quad_size + post]
    }
  }

  riffle(riffle(riffle(pairs)))
}

// Interleaves the first half of a block with the second, separately in each eight items of a line.
inline fn riffle(block: Block) -> Block {
  claim every line in 0..quad_size {
    every k in 0..32 {
      result[line][k] == block[line / 2 + k % 2 * 2][k / 8 * 8 + line % 2 * 4 + k % 8 / 2]
    }
  }

  var mixed: Block = [[0; 32]; quad_size]
  for line in 0..quad_size {
    (a, b) = (copy block[line / 2], copy block[line / 2 + 2])
    for k in 0..32 {
      from = k / 8 * 8 + line % 2 * 4 + k % 8 / 2
      mixed[line][k] = if k % 2 == 0 { a[from] } else { b[from] }
    }
  }

  mixed
}

pub inline fn Quad.prefetch_label(self, tile: Size) { @labels.prefetch(tile) }

// This reads the label. A block with no layers prefetches the next one's.
pub inline fn Quad.prefetch_layers(self, tile: Size) { @layers.prefetch(@labels[tile].first_layer) }

pub inline fn Quad.prefetch_line(self, post: Member, tile: Size) { @blocks[tile][post].prefetch(0) }

pub inline fn Quad.prefetch_block(self, tile: Size) {
  for post in 0..quad_size { @prefetch_line(post, tile) }
  @prefetch_layers(tile)
}

// The tiles of a strip where a post's offsets need layers.
pub inline fn Bounds.wide_tiles(self) -> u32 {
  masks.bitmask_x32(at => @longest[at].saturating_sub(@shortest[at]) > 0xff)
}

// The times from one post to the areas of a tile.
pub inline fn Quad.times(self, post: Member, tile: Size) -> Times {
  // Each time comes back as it was given.
  claim tile < @given.size and result == @given[tile][post]

  bounds = @bounds[tile / strip_size][post]
  shortest = bounds.shortest[tile % strip_size]
  var times = [low_bytes(@blocks[tile][post])]
  if bounds.longest[tile % strip_size] - shortest > 0xff { @add_high_bits(edit times, post, tile) }
  for lane in 0..tile_size { times[0][lane] += shortest }
  times[0]
}

// Each post's shortest time to a tile.
pub inline fn Quad.shortest(self, tile: Size) -> [u16; quad_size] { @labels[tile].shortest }

// How far each post's times to a tile are over its shortest.
pub inline fn Quad.offsets(self, tile: Size) -> [Times; quad_size] {
  claim tile < @given.size
  claim every post in 0..quad_size {
    vectors.raised(result[post], @shortest(tile)[post]) == @given[tile][post]
  }

  var offsets: [Times; quad_size] = [[0; tile_size]; quad_size]
  for post in 0..quad_size { offsets[post] = low_bytes(@blocks[tile][post]) }
  @add_high_bits(edit offsets, 0, tile)

  offsets
}

inline fn low_bytes(line: Line) -> Times {
  claim every lane in 0..tile_size { result[lane] == byte_in(line, lane) }

  var offsets: Times = [0; tile_size]
  for k in 0..32 { offsets[k] = line[k] & 0xff }
  for k in 0..32 { offsets[k + 32] = line[k] >> 8 }
  offsets
}

// The offsets are those of `n` posts, from the `first`.
inline fn Quad.add_high_bits<n>(self, edit offsets: [Times; n], first: Member, tile: Size) {
  require first + n <= quad_size
  proved require tile < @given.size
  proved require every post in 0..n {
    every lane in 0..tile_size {
      offsets[post][lane] == byte_in(@blocks[tile][first + post], lane)
    }
  }

  claim every post in 0..n {
    every lane in 0..tile_size {
      offsets[post][lane] + @labels[tile].shortest[first + post] == @given[tile][first + post][lane]
    }
  }

  (start, end) = (@labels[tile].first_layer, @labels[tile + 1].first_layer)
  prove is_packed(@blocks, @labels, @layers, tile, @given[tile])
  for number in 0..4 {
    invariant start + number <= end
    invariant every post in 0..n {
      is_unpacked(offsets[post], @blocks[tile], @layers[start..end], first + post, number)
    }

    if start + number >= end { break }

    layer = copy @layers[start + number]
    for post in 0..n {
      spec before = offsets[post]
      add_layer(edit offsets[post], layer, first + post, number)
      proof one_more_layer(
        before,
        offsets[post],
        @blocks[tile],
        @layers[start..end],
        first + post,
        number,
      )
    }
  }
}

inline fn add_layer(edit offsets: Times, layer: Line, post: Member, number: LayerNumber) {
  claim every lane in 0..tile_size {
    offsets[lane]
      == (old offsets)[lane] | (two_bits(byte_in(layer, lane), post) <<% (8 + 2 * number))
  }

  (from, to) = (2 * post, 8 + 2 * number)
  prove every k in 0..32 {
    ((layer[k] <<% (to - from)) & (3 << to)) == two_bits(layer[k] & 0xff, post) <<% to
      and (((layer[k] >> from) <<% (to - 8)) & (3 << to)) == two_bits(layer[k] >> 8, post) <<% to
  }

  for k in 0..32 { offsets[k] |= (layer[k] <<% (to - from)) & (3 << to) }
  for k in 0..32 {
    offsets[k + 32] |= ((layer[k] >> from) <<% (to - 8)) & (3 << to)
  }
}

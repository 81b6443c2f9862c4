// The travel times from up to 32 posts, in a little over a byte each.
//
// A post's times to one tile are close together, so each is stored as an offset from the shortest.
// The offsets' low bytes fill one cache line. Any higher bits are kept apart, two in each layer.

import cpu/simd512
import ./tiles { Areas, Times, no_route, tile_size }

pub const band_size = 32
pub type Member = Int where 0 <= it < band_size

// Tiles are grouped too.
pub const strip_size = band_size

// The times from a post to the nearest and furthest areas of a tile, either for each post of a band
// or for each tile of a strip. Spare posts and tiles have no routes.
pub data Bounds {
  shortest: [u16; band_size] = [no_route; band_size],
  longest: [u16; band_size] = [no_route; band_size],
}

// A byte for each lane of a tile. Item n has lane n in its low half, and lane n + 32 in its high.
type Line = [u16; 32]

// Four posts are packed at a time. A block has their lines for one tile.
const quad_size = 4
type Block = [Line; quad_size]

// The layers of this many blocks can be counted in a byte.
const page_size = 64

pub type Band {
  // By tile.
  pub readonly bounds: List<Bounds>,

  // The same numbers, by strip and then by post.
  pub readonly strips: List<[Bounds; band_size]> = [],

  // By quad, and then by tile.
  blocks: List<Block> = [],

  // A layer's byte has two bits from each post of a quad. A block has up to four layers, which
  // start at its page's start plus its own.
  layers: List<Line> = [],
  page_starts: List<Size> = [],
  block_starts: List<u8> = [],
}

// `rows` has each post's times, by the caller's number for the area.
pub fn Band.new(rows: [[u16]], areas: [Areas]) -> Band {
  require 0 < rows.size <= band_size

  var band = Band { bounds: List.filled(areas.size, Bounds {}) }
  band.blocks.reserve_exact(rows.size.ceil_div(quad_size) * areas.size)
  band.block_starts.reserve_exact(rows.size.ceil_div(quad_size) * areas.size)

  // Areas are fetched in no order, so each fetch is made to bring four posts' times.
  var woven = List.filled(rows[0].size, [u16(0); quad_size])
  for quad in 0..rows.size.ceil_div(quad_size) {
    weave(rows.chunk_up_to(quad, quad_size), edit woven)
    band.add_quad(quad, woven, areas)
  }

  for member in rows.size..band_size {
    for edit bounds in band.bounds {
      (bounds.shortest[member], bounds.longest[member]) = (no_route, no_route)
    }
  }

  band.strips = band.bounds.chunks(strip_size).list().map(strip => by_post(strip))
  band.layers.shrink_to_fit()
  band
}

fn by_post(by_tile: [Bounds]) -> [Bounds; band_size] {
  require by_tile.size <= strip_size

  var posts = [Bounds {}; band_size]
  for at, bounds in by_tile {
    for member, edit post in posts {
      (post.shortest[at], post.longest[at]) = (bounds.shortest[member], bounds.longest[member])
    }
  }

  posts
}

// If there are fewer than four rows, they're repeated.
simd fn weave(rows: [[u16]], edit woven: [[u16; quad_size]]) {
  simd512.enable()
  a = rows[0][..woven.size]
  b = rows[1 % rows.size][..woven.size]
  c = rows[2 % rows.size][..woven.size]
  d = rows[3 % rows.size][..woven.size]
  for area in 0..woven.size { woven[area] = [a[area], b[area], c[area], d[area]] }
}

// Eight areas' times from each post of a quad, area by area.
type Woven = [u16; 32]

simd fn Band.add_quad(edit self, quad: Int, woven: [[u16; quad_size]], areas: [Areas]) {
  require 0 <= quad < band_size / quad_size

  simd512.enable()
  for tile, members in areas {
    var times: [Woven; 8] = [[0; 32]; 8]
    for part in 0..8 { times[part] = fetch(woven, members, part) }

    shortest = fold_posts(times, (a, b) => min(a, b))
    longest = fold_posts(times, (a, b) => max(a, b))
    edit bounds = @bounds[tile]
    for post in 0..quad_size { bounds.shortest[quad * quad_size + post] = shortest[post] }
    for post in 0..quad_size { bounds.longest[quad * quad_size + post] = longest[post] }

    var widest: u16 = 0
    for k in 0..32 { widest = max(widest, longest[k].saturating_sub(shortest[k])) }
    for part in 0..8 {
      for k in 0..32 { times[part][k] = times[part][k].saturating_sub(shortest[k]) }
    }

    @add_block(times, widest)
  }
}

inline fn fetch(woven: [[u16; quad_size]], areas: Areas, part: Int) -> Woven {
  var times: Woven = [0; 32]
  for at in 0..8 {
    quad = woven[areas[part * 8 + at]]
    for post in 0..quad_size { times[at * quad_size + post] = quad[post] }
  }

  times
}

// Combines each post's times, and gives the result for each of eight areas.
inline fn fold_posts(times: [Woven; 8], combine: fn(u16, u16) -> u16) -> Woven {
  var total = copy times[0]
  for part in 1..8 {
    for k in 0..32 { total[k] = combine(total[k], times[part][k]) }
  }

  var halves: Woven = [0; 32], quarters: Woven = [0; 32]
  for k in 0..32 { halves[k] = combine(total[k], total[k ^ 16]) }
  for k in 0..32 { quarters[k] = combine(halves[k], halves[k ^ 8]) }
  for k in 0..32 { total[k] = combine(quarters[k], quarters[k ^ 4]) }
  total
}

inline fn Band.add_block(edit self, offsets: [Woven; 8], widest: u16) {
  if @blocks.size % page_size == 0 { @page_starts.push(@layers.size) }
  @block_starts.push(u8(@layers.size - @page_starts[@blocks.size / page_size]))
  @blocks.push(block_of(offsets, offset => offset & 0xff))
  if widest <= 0xff { return }

  var high = block_of(offsets, offset => offset >> 8), left = widest >> 8
  while left != 0 {
    var layer: Line = [0; 32]
    for post in 0..quad_size {
      for k in 0..32 { layer[k] |= (high[post][k] & 0x0303) << (2 * post) }
      for k in 0..32 { high[post][k] >>= 2 }
    }

    @layers.push(layer)
    left >>= 2
  }
}

// Takes a byte of each offset, and gives each post its own line of them.
inline fn block_of(offsets: [Woven; 8], byte_of: fn(u16) -> u16) -> Block {
  var pairs: Block = [[0; 32]; quad_size]
  for part in 0..4 {
    for k in 0..32 {
      pairs[part][k] = byte_of(offsets[part][k]) | (byte_of(offsets[part + 4][k]) << 8)
    }
  }

  unzip(unzip(pairs))
}

// Moves the even items of a block to its first half, and the odd ones to its second.
inline fn unzip(block: Block) -> Block {
  var parted: Block = [[0; 32]; quad_size]
  for line in 0..quad_size {
    (a, b) = (copy block[line % 2 * 2], copy block[line % 2 * 2 + 1])
    for k in 0..32 {
      from = (2 * k + line / 2) % 32
      parted[line][k] = if k < 16 { a[from] } else { b[from] }
    }
  }

  parted
}

inline fn Band.block_number(self, member: Member, tile: Size) -> Int {
  member / quad_size * @bounds.size + tile
}

// The tile may be past the last.
pub inline fn Band.prefetch(self, member: Member, tile: Size) {
  if @blocks.get(@block_number(member, tile)) is some(block) { block.prefetch(member % quad_size) }
}

// The times from one post to the areas of a tile.
pub inline fn Band.times(self, member: Member, tile: Size) -> Times {
  bounds = @strips[tile / strip_size][member]
  shortest = bounds.shortest[tile % strip_size]
  var times = @offsets(member, tile, bounds.longest[tile % strip_size] - shortest)
  for lane in 0..tile_size { times[lane] += shortest }
  times
}

// How much those times are over their shortest. `span` is how much their longest is.
pub inline fn Band.offsets(self, member: Member, tile: Size, span: u16) -> Times {
  block = @block_number(member, tile)
  line = copy @blocks[block][member % quad_size]
  var offsets: Times = [0; tile_size]
  for k in 0..32 { offsets[k] = line[k] & 0xff }
  for k in 0..32 { offsets[k + 32] = line[k] >> 8 }

  var bit: Int = 8
  while bit < 16 and (span >> bit) != 0 {
    layer = copy @layers[@page_starts[block / page_size] + @block_starts[block] + (bit - 8) / 2]
    shift = 2 * (member % quad_size)
    for k in 0..32 { offsets[k] |= ((layer[k] >> shift) & 3) <<% bit }
    for k in 0..32 { offsets[k + 32] |= ((layer[k] >> (shift + 8)) & 3) <<% bit }
    bit += 2
  }

  offsets
}

// Areas are grouped into tiles, and each area is one lane of its tile.

pub const tile_size = 64

// This is also the longest time, so a post with no route is never nearer than another.
pub const no_route: u16 = 0xffff

// A time for each area of a tile.
pub type Times = [u16; tile_size]
pub type Calls = [u32; tile_size]

// The caller's number for each area of a tile.
pub type Areas = [Int; tile_size]

// Which areas are in each tile. A tile's spare lanes repeat one of its areas, and have no calls.
pub data Tiling {
  area_count: Size,
  areas: List<Areas>,

  // Tiles whose areas have no calls come last, and aren't listed here. The search ignores them.
  calls: List<Calls>,
}

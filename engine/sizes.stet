// How areas and posts are grouped, so that each group fills a vector or a mask.

// Each area is one *lane* of a *tile* of its neighbors.
pub const tile_size = 64

// A *strip* is some tiles in a row. One vector holds a time for each.
pub const strip_size = 32

// Each post has a *seat*, beside its neighbors. A *quad* of seats is packed and scored together.
pub const quad_size = 4

// A *band* is the seats whose savings are totaled and compared together.
pub const band_size = 32
pub const quads_per_band = band_size / quad_size

// A *section* is the quads that one comparison tests for being too far from a tile to matter.
pub const quads_per_section = 32
pub const section_size = quads_per_section * quad_size

// Makes up a city, in place of a vendor's road network and call history. It's 36 km by 18 km, with
// a few busy centers, and a river that has two bridges.

import parallel
import random { Rng }

pub const width = 36_000
pub const height = 18_000
pub const river_x = 21_000
pub const bridge_ys = [4500, 13_500]

// In meters from the north-west corner.
pub data Place { x: Int where 0 <= it < width, y: Int where 0 <= it < height }

pub data City { posts: List<Place>, areas: List<Place>, times: List<List<u16>>, calls: List<u32> }

pub fn City.new(post_count: Size, area_count: Size) -> City {
  var rng = random.new(112)
  centers = List.filled_by(6, _ => anywhere(edit rng))
  posts = List.filled_by(post_count, _ => somewhere(edit rng, centers))
  areas = List.filled_by(area_count, _ => somewhere(edit rng, centers))
  City {
    posts,
    areas,
    times: parallel.map(posts, post => areas.map(area => seconds(post, area))),
    calls: List.filled_by(area_count, _ => u32(1 + rng.below(1 << rng.below(8)))),
  }
}

fn anywhere(edit rng: Rng) -> Place { Place { x: rng.below(width), y: rng.below(height) } }

// Two places in three are near a center.
fn somewhere(edit rng: Rng, centers: [Place]) -> Place {
  if rng.below(3) == 0 { return anywhere(edit rng) }

  center = centers[rng.below(centers.size)]
  loop {
    x = center.x + rng.below(4000) - rng.below(4000)
    y = center.y + rng.below(4000) - rng.below(4000)
    if 0 <= x < width and 0 <= y < height { return Place { x, y } }
  }
}

// Half a minute to set off, and then a grid of streets at 16 m/s, with up to 15 s of luck.
fn seconds(from: Place, to: Place) -> u16 {
  var along = (from.y - to.y).abs()
  if (from.x < river_x) != (to.x < river_x) {
    along = min(via(from, bridge_ys[0], to), via(from, bridge_ys[1], to))
  }

  u16(30 + ((from.x - to.x).abs() + along) / 16 + ((from.x ^ to.y) & 15))
}

fn via(from: Place, y: Int, to: Place) -> Int { (from.y - y).abs() + (y - to.y).abs() }

import /tests/towns { Demand, Terrain }

test "every area is in a tile, and its calls are counted once" (
  seed: u32,
  terrain: Terrain,
  demand: Demand,
  posts: u8,
  areas: u8,
) {
  town = towns.generate(seed, terrain, demand, posts % 12, Int(areas) * 17)
  tiling = tile_areas(town.times, town.calls)
  var counted = List<Int?>.filled(town.calls.size, none)
  for tile, members in tiling.areas {
    for lane, area in members {
      calls = tiling.calls.get(tile).map(counts => Int(counts[lane])) else 0
      counted[area] = (counted[area] else 0) + calls
    }
  }

  for area, calls in town.calls { expect counted[area] == Int(calls) }
}

test "shuffled areas along a road end up in tiles of neighbors" {
  // Area n is at 7 n mod 5120, and the 40 posts are 128 apart, also out of order.
  places = List.filled_by(5120, area => area * 7 % 5120)
  times = List.filled_by(40, post => places.map(place => u16((place - post * 11 % 40 * 128).abs())))
  for tile in tile_areas(times, List.filled(5120, u32(1))).areas {
    spread = tile.map(area => places[area]).sorted()
    expect spread[63] - spread[0] < 64
  }
}

test "every post is listed once" (seed: u32, terrain: Terrain, posts: u8, areas: u8) {
  town = towns.generate(seed, terrain, Demand.few, posts, areas % 20)
  expect order_posts(town.times, town.calls.size).sorted() == town.all_posts()
}

test "shuffled posts along a road end up in bands of neighbors" {
  times = List.filled_by(128, post => [u16(post * 11 % 128), no_route].list())
  for members in order_posts(times, 2).chunks(32) {
    expect Set.of(members.map(post => times[post][0] / 32)).size == 1
  }
}

test "neighbors are still found where only short trips have routes" {
  places = List.filled_by(5120, area => area * 7 % 5120)
  times = List.filled_by(41, post => {
    places
      .map(place => (place - post * 128).abs())
      .map(time => if time < 80 { u16(time) } else { no_route })
  })

  for tile in tile_areas(times, List.filled(5120, u32(1))).areas {
    spread = tile.map(area => places[area]).sorted()
    expect spread[63] - spread[0] <= 128
  }
}

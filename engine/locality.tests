import /tests/towns { Demand, Terrain }

test "every area is listed once" (seed: u32, terrain: Terrain, posts: u8, areas: u8) {
  town = towns.generate(seed, terrain, Demand.few, posts % 12, Int(areas) * 17)
  expect order_areas(town.times, town.calls.size).sorted()
    == List.filled_by(town.calls.size, area => area)
}

test "shuffled areas along a road end up in tiles of neighbors" {
  // Area n is at 7 n mod 2560, and the 40 posts are 64 apart, also out of order.
  places = List.filled_by(2560, area => area * 7 % 2560)
  times = List.filled_by(40, post => places.map(place => u16((place - post * 11 % 40 * 64).abs())))
  for tile in order_areas(times, 2560).chunks(64) {
    spread = tile.map(area => places[area]).sorted()

    // A tile draws on three groups at most. Each spans 32 places, and the one at the far end 95.
    expect spread[63] - spread[0] < 32 + 32 + 95
  }
}

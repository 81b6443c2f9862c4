// README.md's town, and generated ones of every kind that the fast code might treat differently.

import random { Rng }
import standby { Options, Region, no_route }
import ./plain { Town }

pub fn town_a() -> Region {
  Region.new(
    [[60, 300, 700, 900], [320, 90, 400, 650], [720, 380, 80, 500], [no_route, 640, 490, 120]],
    [30, 10, 25, 5],
  )
}

pub fn region_of(town: Town) -> Region { Region.new(town.times, town.calls) }

// This many calls, in as few areas as can hold them. Only the last area isn't full.
pub fn packed_calls(total: Int) -> List<u32> {
  full = u32.max_value()
  List.filled(total / full, full) + [u32(total % full)]
}

// `streets` has places on a map, `islands` cuts its long routes, and `backwoods` cuts most routes
// to a few areas. The others have no geography.
pub type Terrain = streets | islands | backwoods | noise | ties | extremes
pub type Demand = few | busy | huge | mixed

// A count of posts or vehicles. It's small because the plain version tries every swap of each.
pub type Few = Int where 0 <= it <= 6

// The sizes go past two bands of posts and three tiles of areas.
pub data Recipe {
  seed: u32,
  terrain: Terrain,
  demand: Demand,
  post_count: Int where 0 <= it <= 70,
  area_count: Int where 0 <= it <= 200,
}

pub fn Recipe.town(self) -> Town { generate(@seed, @terrain, @demand, @post_count, @area_count) }

pub fn generate(seed: u32, terrain: Terrain, demand: Demand, posts: Size, areas: Size) -> Town {
  var rng = random.new(seed)
  places = List.filled_by(areas, _ => (rng.below(1000), rng.below(1000)))
  times = List.filled_by(posts, _ => {
    (x, y) = (rng.below(1000), rng.below(1000))
    places.map(place => {
      if terrain is :backwoods and place.0 % 25 == 0 and rng.below(5) != 0 { return u16(65_535) }
      travel_time(edit rng, terrain, (place.0 - x).abs() + (place.1 - y).abs())
    })
  })

  Town { times, calls: List.filled_by(areas, _ => call_count(edit rng, demand)) }
}

fn travel_time(edit rng: Rng, terrain: Terrain, distance: Int) -> u16 {
  u16(match terrain {
    :streets | :backwoods => distance + rng.below(20)
    :islands => if distance < 300 { distance } else { 65_535 }
    :noise => rng.below(65_536)
    :ties => rng.below(3)
    :extremes => [0, 1, 32_767, 32_768, 65_534, 65_535, 65_535, 65_535][rng.below(8)]
  })
}

fn call_count(edit rng: Rng, demand: Demand) -> u32 {
  u32(match demand {
    :few => rng.below(3)
    :busy => rng.below(2000)
    :huge => 0xffff_ffff - rng.below(2)
    :mixed => rng.below(1 << rng.below(33))
  })
}

// Up to `count` different posts, in any order.
pub fn some_posts(town: Town, seed: u32, count: Size) -> List<Int> {
  var rng = random.new(Int(seed) + 1), posts = town.all_posts()
  rng.shuffle(edit posts)
  posts.truncate(count)
  posts
}

// A reach and a penalty, to suit any town.
pub data Terms { reach: Reach, penalty: Penalty }

// A reach that's `near` one of the town's times is that time, or 1 less.
pub type Reach = exactly(u16) | near(pick: u16, is_under: Bool)
pub type Penalty = zero | small(u8) | large(u32) | largest

pub fn Terms.options(self, town: Town) -> Options {
  times = town.times.flatten()
  reach = match @reach {
    :exactly(time) => time
    :near(pick, _) if times.is_empty() => pick
    :near(pick, is_under) => times[Int(pick) % times.size].saturating_sub(u16(is_under))
  }

  penalty: u32 = match @penalty {
    :zero => 0
    :small(amount) => amount
    :large(amount) => min(amount, largest_penalty(town))
    :largest => largest_penalty(town)
  }

  Options { reach, penalty }
}

// What a drawn test starts from. The options have just the reach and the penalty.
pub fn set_up(recipe: Recipe, terms: Terms) -> (Town, Region, Options) {
  town = recipe.town()
  (town, region_of(town), terms.options(town))
}

pub fn largest_penalty(town: Town) -> u32 {
  calls = max(town.calls.sum(count => Int(count)), 1)
  u32(min(Int.max_value() / calls - 65_535, 0xffff_ffff))
}

// Makes up a large city's travel times and calls for each hour of a day. It's 48 km by 36 km, with
// busy centers, thin outskirts, and a river that has three bridges.

import parallel
import random { Rng }
import standby { no_route }

const width = 48_000
const height = 36_000
const river_x = 26_000
const bridge_ys = [7000, 17_000, 29_000]

// How many percent longer a trip takes than on empty roads, from midnight on.
const traffic = [
  2, 0, 0, 0, 3, 10, 28, 55, 62, 40, 28, 30, 34, 32, 35, 46, 60, 66, 48, 30, 20, 14, 9, 5,
]

// In meters from the north-west corner. `center` is none in the outskirts.
data Place { x: Int where 0 <= it < width, y: Int where 0 <= it < height, center: Int? }

// Only about one post in twenty has a route to an area that's cut off.
data Area { place: Place, usual_calls: Size, is_cut_off: Bool }

pub type Metropolis { posts: List<Place>, areas: List<Area> }

// What `Region.new` takes.
pub data Town { times: List<List<u16>>, calls: List<u32> }

pub fn Metropolis.new(post_count: Size, area_count: Size) -> Metropolis {
  var rng = random.new(999)
  centers = List.filled_by(7, _ => {
    (8000 + rng.below(width - 16_000), 7000 + rng.below(height - 14_000))
  })

  Metropolis {
    posts: List.filled_by(post_count, _ => somewhere(edit rng, centers)),
    areas: List.filled_by(area_count, _ => Area {
      place: somewhere(edit rng, centers),
      usual_calls: usual_calls(edit rng),
      is_cut_off: rng.below(1000) == 0,
    }),
  }
}

// Three places in four are near a center.
fn somewhere(edit rng: Rng, centers: [(Int, Int)]) -> Place {
  if rng.below(4) == 0 {
    return Place { x: rng.below(width), y: rng.below(height), center: none }
  }

  center = rng.below(centers.size)
  radius = 3000 + 600 * center
  Place {
    x: centers[center].0 + rng.below(radius) - rng.below(radius),
    y: centers[center].1 + rng.below(radius) - rng.below(radius),
    center,
  }
}

fn usual_calls(edit rng: Rng) -> Size {
  match rng.below(10_000) {
    0..=3 => 15_000 + rng.below(40_000)
    4..=199 => 100 + rng.below(900)
    200..=2999 => 0
    else => 1 + rng.below(1 + rng.below(90))
  }
}

pub fn Metropolis.at_hour(self, hour: Int) -> Town {
  var rng = random.new(hour)

  // Each center has its own jams and its own share of the calls, which change by the hour.
  jams = List.filled_by(8, _ => rng.below(10 + traffic[hour]))
  bustle = List.filled_by(8, _ => 70 + rng.below(60))
  calls = @areas.map(area => {
    percent = bustle[area.place.center else 7] + rng.below(61) - 30
    u32((area.usual_calls * percent + 50) / 100)
  })

  delays = @areas.map(area => jams[area.place.center else 7] + rng.below(20))
  times = parallel.filled_by(@posts.size, post => {
    var luck = random.new(hour * @posts.size + post)
    start = 30 + jams[@posts[post].center else 7] + luck.below(20)
    List.filled_by(@areas.size, at => {
      area = @areas[at]
      if area.is_cut_off and (@posts[post].x + area.place.y) % 20 != 0 { return no_route }

      // Streets form a grid, where 16 m/s is usual, and each trip takes up to 3% longer by luck.
      drive = meters(@posts[post], area.place) * (100 + traffic[hour]) * (1024 + luck.below(32))
      u16(start + drive / (16 * 100 * 1024) + delays[at])
    })
  })

  Town { times, calls }
}

fn meters(from: Place, to: Place) -> Int {
  across = (from.x - to.x).abs()
  if (from.x < river_x) == (to.x < river_x) { return across + (from.y - to.y).abs() }

  var along = 2 * height
  for y in bridge_ys { along = min(along, (from.y - y).abs() + (y - to.y).abs()) }
  across + along
}

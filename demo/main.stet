// Prints where 1 to 12 free ambulances should wait in a made-up city, and a map of the last plan.

import standby { Options, Plan, Region }
import ./city { City, Place }

const columns = 72
const rows = 18

fn main() {
  town = City.new(200, 20_000)
  region = Region.new(town.times, town.calls)

  // Post 0 is the hospital, and an area is in reach if it's within eight minutes.
  plans = region.plan_each(1, 12, Options { reach: 8 * 60, required: [0] })

  Console.print("free  mean time  areas out of reach  posts")
  for plan in plans {
    free = "{plan.posts.size}".pad_start(4)
    mean = "{plan.service.travel_cost / plan.service.total_calls} s".pad_start(9)
    missed = "{plan.service.out_of_reach.size}".pad_start(18)
    Console.print("{free}  {mean}  {missed}  {plan.posts}")
  }

  Console.print("\nH hospital   A ambulance   . out of reach   | river\n")
  if plans.last() is some(plan) { draw(town, plan) }
}

fn draw(town: City, plan: Plan) {
  var cells = List.filled(rows * columns, u8(' '))
  for area in plan.service.out_of_reach { cells[cell_at(town.areas[area])] = '.' }
  for row in 0..rows {
    cells[row * columns + city.river_x * columns / city.width] = '|'
  }

  for y in city.bridge_ys { cells[cell_at(Place { x: city.river_x, y })] = '=' }
  for post in plan.posts {
    cells[cell_at(town.posts[post])] = if post == 0 { 'H' } else { 'A' }
  }

  for line in cells.chunks(columns) { Console.print(line.trim_end().utf8_lossy()) }
}

fn cell_at(place: Place) -> Int {
  place.y * rows / city.height * columns + place.x * columns / city.width
}

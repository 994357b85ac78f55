import wildfire { Cell, Extent, Ground, Level, Point, Region, Rules, World }
import ./helpers { cells_of, count, run }

fn level_map(width: Extent, height: Extent) -> World {
  World(width, height, 1, _ => Ground { fuel: 6 })
}

fn fuels(world: World) -> List<Level> { cells_of(world).map(cell => cell.fuel) }

const middle = Point(5, 5)

// Its middle has burned for three ticks, and has neither spread nor used any fuel.
fn steady_fire() -> World {
  var world = level_map(10, 10)
  world.rules = Rules { spread: 0.0, burn: 0.0, regrowth: 0.0, embers: 0.0 }
  world.ignite(Region.around(middle))
  run(edit world, 3)
  world
}

test "thinning takes from the fuel that each cell has now, and two amounts add up" {
  var world = World(4, 1, 1, point => Ground { fuel: [7, 5, 2, 0][point.x], dampness: 3 })
  var once = world.future()
  world.thin(world.bounds(), 0)
  expect cells_of(world) == cells_of(once)

  world.thin(world.bounds(), 2)
  expect fuels(world) == [5, 3, 0, 0]

  world.thin(world.bounds(), 2)
  once.thin(once.bounds(), 4)
  expect fuels(world) == [3, 1, 0, 0] and cells_of(world) == cells_of(once)
  expect cells_of(world).map(cell => cell.planted) == [7, 5, 2, 0]
  expect cells_of(world).all(cell => cell.dampness == 3)
}

test "thinning stops at the map's edges, and the next step reports it" {
  var world = level_map(130, 70)
  world.rules.regrowth = 0.0
  belt = Region(60, 60, 200, 200)
  world.thin(belt, 4)
  expect count(world, (_, cell) => cell.fuel == 2) == 700
  expect count(world, (point, cell) => cell.fuel != if belt.has(point) { 2 } else { 6 }) == 0

  regions = world.step()
  expect regions.all(region => region.intersection(world.bounds()) == region)
  world.each_cell(belt, (point, _) => { expect regions.any(region => region.has(point)) })
}

test "thinning an empty region, or one that's off the map, changes nothing" {
  var world = level_map(130, 70)
  region =
    each(Region(5, 5, 5, 9), Region(9, 9, 3, 3), Region(130, 0, 140, 70), Region(-9, -9, 0, 0))
  world.thin(region, 4)
  expect world == level_map(130, 70)
}

test "thinning the largest region there is thins the whole map" {
  var world = level_map(130, 70)
  world.thin(Region(Int.min_value(), Int.min_value(), Int.max_value(), Int.max_value()), 4)
  expect count(world, (_, cell) => cell.fuel == 2) == 130 * 70
}

test "thinned ground grows back with no fire near, and a firebreak stays bare" {
  var world = level_map(100, 100)
  world.rules.regrowth = 1.0
  world.cut_firebreak([Point(50, 0), Point(50, 99)])
  world.thin(world.bounds(), 3)
  expect count(world, (_, cell) => cell.fuel == 3) == 9900
  for fuel in 4..=6 {
    for _ in 0..16 {
      world.step()
      world.each_cell(Region(50, 0, 51, 100), (_, cell) => { expect cell.fuel == 0 })
    }

    expect count(world, (_, cell) => cell.fuel == fuel) == 9900
  }

  for _ in 0..16 {
    expect world.awake_tiles() == 0
    world.step()
  }
}

test "thinning that takes no fuel is reported, and wakes no tile" {
  (fuel, amount) = each((6, 0), (0, 7))
  var world = World(64, 64, 1, _ => Ground { fuel })
  world.thin(world.bounds(), amount)
  expect world.awake_tiles() == 0
  expect world.step() == [world.bounds()]
}

test "a thinned fire goes on burning, with less to burn" {
  var world = steady_fire()
  world.thin(world.bounds(), 4)
  expect world.cell(middle) == Cell { fuel: 2, planted: 6, burn_age: 4, smoke: 7 }
  expect world.burning_cells() == 1

  world.rules.burn = 1.0
  world.step()
  expect world.cell(middle) == Cell { fuel: 1, planted: 6, burn_age: 5, smoke: 7 }
}

test "a fire that's thinned of all its fuel goes out, and the world's save still loads" {
  var world = steady_fire()
  world.thin(Region.around(middle), each(6, 7))
  expect world.cell(middle) == Cell { fuel: 0, planted: 6, burn_age: 0, smoke: 7 }
  expect world.burning_cells() == 0
  expect cells_of(World.load(world.save(), 10, 10)) == cells_of(world)

  // It lights no neighbor, and doesn't come back with the fuel.
  world.rules = Rules { spread: 1.0, regrowth: 1.0, embers: 1.0 }
  expect world.forecast(16).mean_burned(world.bounds()) == 0.0
  run(edit world, 16)
  expect world.burning_cells() == 0 and world.cell(middle)?.fuel == 1
}

test "a forecast counts a thinned cell only if fire reaches it, and the real world isn't thinned" {
  world = steady_fire()
  var plan = world.future()
  plan.thin(plan.bounds(), 4)
  expect plan.forecast(40, futures: 2).mean_burned(plan.bounds()) == 1.0

  plan.rules.spread = 1.0
  expect plan.forecast(40, futures: 2).mean_burned(plan.bounds()) == 100.0
  expect world == steady_fire()
}

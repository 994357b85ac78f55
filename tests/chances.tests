// Counts how often things happen, against chances that were worked out by hand.

import wildfire { Ground, Point, Region, Rules, Wind, World }
import ./helpers { burn_out, count, forest, is_likely, run }

const blocks = 10_000

// A map of 3 by 3 blocks, each with a fire at the given places.
fn with_fires(ground: Ground, places: [Point]) -> World {
  var world = World(300, 300, 5, _ => ground)
  for block in 0..blocks {
    for place in places {
      world.ignite(Region.around(Point(block % 100 * 3 + place.x, block / 100 * 3 + place.y)))
    }
  }

  world
}

fn burning_at(world: World, place: Point) -> Int {
  count(world, (point, cell) => cell.is_burning() and Point(point.x % 3, point.y % 3) == place)
}

test "each neighbor's chance follows the wind" {
  var world = with_fires(Ground { fuel: 7 }, [Point(1, 1)])
  world.rules = Rules { spread: 0.2 }
  world.wind = Wind { east: 1.0, south: -0.5 }
  world.step()
  for y, row in [[0.0558, 0.3906, 0.3584], [0.025, 1.0, 0.675], [0.0104, 0.0844, 0.163]] {
    for x, chance in row {
      expect is_likely(burning_at(world, Point(x, y)), blocks, chance)
    }
  }
}

test "thin or damp fuel is less likely to catch" {
  (fuel, dampness, chance) = each((7, 0, 1.0), (1, 0, 0.25), (7, 7, 0.125), (4, 2, 0.46875))
  var world = with_fires(Ground { fuel, dampness }, [Point(1, 1)])
  world.rules = Rules { spread: 1.0 }
  world.step()
  expect is_likely(burning_at(world, Point(2, 1)), blocks, chance)
}

test "two burning neighbors have a chance each" {
  var world = with_fires(Ground { fuel: 7 }, [Point(0, 1), Point(2, 1)])
  world.rules = Rules { spread: 0.3 }
  world.step()
  expect is_likely(burning_at(world, Point(1, 1)), blocks, 1.0 - 0.7 * 0.7)
}

test "fuel is used up at the rules' rate" {
  var world = forest(100, 100)
  world.rules = Rules { burn: 0.4 }
  world.ignite(world.bounds())
  world.step()
  expect is_likely(count(world, (_, cell) => cell.fuel == 6), 10_000, 0.4)
}

test "a fire ages, and goes out with the last of its fuel" {
  var world = forest(1, 1)
  world.rules = Rules { burn: 1.0 }
  world.ignite(world.bounds())
  for age in 1..=7 {
    expect world.cell(Point(0, 0)) is some(cell) and cell.burn_age == age and cell.fuel == 8 - age
    world.step()
  }

  run(edit world, each(0, 3))
  expect world.cell(Point(0, 0)) is some(cell) and cell.burn_age == 0 and cell.fuel == 0
}

test "smoke blows downwind, over bare ground, and clears when the fire is out" {
  var world = World(140, 40, 1, _ => Ground { fuel: 0 })
  world.rules = Rules { burn: 0.0 }
  world.wind = Wind { east: -0.8 }
  world.plant(Region(80, 15, 90, 25), 7)
  world.ignite(world.bounds())
  run(edit world, 60)
  expect count(world, (point, cell) => cell.smoke > 0 and point.x < 64) > 100
  expect count(world, (point, cell) => cell.smoke > 0 and point.x > 92) == 0

  world.extinguish(world.bounds())
  run(edit world, 200)
  expect count(world, (_, cell) => cell.smoke > 0) == 0
}

test "a scar grows at the rules' rate" {
  var world = forest(100, 100)
  burn_out(edit world, [world.bounds()])
  world.rules.regrowth = 0.3
  run(edit world, 32)
  for fuel, chance in [0.49, 0.42, 0.09] {
    expect is_likely(count(world, (_, cell) => cell.fuel == fuel), 10_000, chance)
  }
}

test "a scar grows back to what was planted, and a firebreak stays bare" {
  var world = World(70, 8, 1, point => Ground { fuel: point.y })
  world.cut_firebreak([Point(64, 0), Point(64, 7)])
  burn_out(edit world, [world.bounds()])
  expect count(world, (_, cell) => cell.fuel > 0) == 0

  world.rules.regrowth = 1.0
  run(edit world, 200)
  expect count(world, (point, cell) => cell.fuel != if point.x == 64 { 0 } else { point.y }) == 0
}

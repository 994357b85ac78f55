import wildfire { Ground, Point, Region, Rules, Wind, World }
import ./helpers { count, forest, is_likely, run }

const only_embers = Rules { spread: 0.0, burn: 0.0, embers: 1.0, ember_reach: 160 }

fn burning_in(world: World, region: Region) -> Int {
  count(world, (point, cell) => cell.is_burning() and region.has(point))
}

test "an established fire throws embers downwind, as far as their reach" {
  var world = forest(400, 100)
  (world.rules, world.wind) = (only_embers, Wind { east: -1.0 })
  world.ignite(Region(300, 40, 310, 60))
  run(edit world, 3)
  expect burning_in(world, world.bounds()) == 200

  world.step()
  expect burning_in(world, Region(120, 20, 330, 80)) == burning_in(world, world.bounds())
  expect burning_in(world, Region(120, 20, 170, 80)) > 15
}

test "an ember takes hold as a spark does" {
  (fuel, dampness, chance) = each((7, 0, 1.0), (0, 0, 0.0), (1, 0, 0.25), (4, 2, 0.46875))
  var world = World(500, 500, 3, _ => Ground { fuel, dampness })
  world.rules = Rules { ..only_embers, embers: 0.5, ember_reach: 1600 }
  source = Region.around(Point(250, 250), 15)
  world.plant(source, 7)
  world.ignite(source)
  run(edit world, 4)
  expect is_likely(burning_in(world, world.bounds()) - 961, 961, 0.5 * chance)
}

test "embers that leave the map are gone" {
  var world = forest(10, 10)
  world.rules = Rules { ..only_embers, ember_reach: 1 << 56 }
  world.wind = Wind { east: each(-1.0, 1.0), south: 1.0 }
  world.ignite(Region(0, 0, 10, 1))
  run(edit world, 10)
  expect burning_in(world, world.bounds()) == 10
}

test "embers with no reach light nothing, even in a gale" {
  var world = World(130, 70, 7, _ => Ground { fuel: 6 })
  world.rules = Rules { ..only_embers, ember_reach: 0 }
  world.wind = Wind { east: 1.0, south: 1.0 }
  world.ignite(Region(60, 60, 70, 70))
  expect world.forecast(20, futures: 3).mean_burned(world.bounds()) == 100.0
  run(edit world, 20)
  expect world.burning_cells() == 100
}

import random
import wildfire { Point, Region, Rules }
import ./games { any_actions, any_world }
import ./helpers { cells_of, forest }

test "a screen that redraws only the changed regions is never stale" (seed: u64) {
  set_time_limit(120s)
  var rng = random.new(seed)
  (width, height) = [(72, 70), (135, 20), (5, 135), (128, 64)][rng.below(4)]
  var world = any_world(edit rng, width, height)
  var screen = cells_of(world)
  for action in any_actions(edit rng, world.bounds(), 40) {
    action.apply(edit world)
    regions = world.step()
    for i, region in regions {
      expect not region.is_empty() and region.intersection(world.bounds()) == region
      expect regions[..i].all(earlier => earlier.intersection(region).is_empty())
      world.each_cell(region, (point, cell) => { screen[point.y * width + point.x] = cell })
    }

    expect screen == cells_of(world)
  }
}

test "a quiet world reports each edit once" {
  var world = forest(100, 100)
  expect world.step().is_empty()

  world.set_dampness(Region(60, 3, 70, 5), 2)
  world.plant(Region(10, 10, 11, 11), 1)
  expect world.step() == [Region(10, 3, 64, 11), Region(64, 3, 70, 5)]
  expect world.step().is_empty()
}

test "a region is no larger than the change" {
  var world = forest(200, 200)
  world.rules = Rules { spread: 0.0, burn: 0.0, smoke_fade: 1.0, embers: 0.0 }
  world.ignite(Region.around(Point(100, 150), 5))
  world.step()
  expect world.step() == [Region.around(Point(100, 150), 6)]
}

import random
import wildfire { Ground, Point, Region, Rules, Wind, World }
import ./games { any_actions, any_world }
import ./helpers { cells_of, forest, is_likely, run }

// Steps a world, and returns whether each of its cells was ever on fire.
fn ever_burning(take world: World, ticks: Size) -> List<Bool> {
  var burned = cells_of(world).map(cell => cell.is_burning())
  for _ in 0..ticks {
    world.step()
    for i, cell in cells_of(world) { burned[i] = burned[i] or cell.is_burning() }
  }

  burned
}

test "a forecast tells what happens in each future" (seed: u64) {
  set_time_limit(120s)
  var rng = random.new(seed)
  (width, height) = [(72, 70), (135, 10), (5, 135)][rng.below(3)]
  var world = any_world(edit rng, width, height)
  for action in any_actions(edit rng, world.bounds(), 8) {
    action.apply(edit world)
    world.step()
  }

  (ticks, futures) = (rng.below(25), rng.between(1, 3))
  forecast = world.forecast(ticks, futures)

  // The first future is what really happens.
  outcomes = List.filled_by(
    futures,
    number => ever_burning(if number == 0 { world } else { world.future(number) }, ticks),
  )

  region = Region.around(Point(rng.below(width), rng.below(height)), rng.below(70))
  regions = forecast.regions()
  var in_region = 0
  world.each_cell(world.bounds(), (point, _) => {
    times = outcomes.count(burned => burned[point.y * width + point.x])
    expect forecast.risk(point) == F64(times) / F64(futures)
    if times > 0 { expect regions.count(area => area.has(point)) == 1 }
    if region.has(point) { in_region += times }
  })

  expect forecast.mean_burned(region) == F64(in_region) / F64(futures)
}

test "a forecast's regions are in the order that fire reaches them, future by future" (seed: u64) {
  set_time_limit(120s)
  var world = forest(130, 70, seed)
  world.rules = Rules { spread: 0.3, embers: 0.02, ember_reach: 64 }
  world.ignite(Region.around(Point(68, 60)))
  tiles = List.filled_by(6, i => {
    Region(i % 3 * 64, i / 3 * 64, i % 3 * 64 + 64, i / 3 * 64 + 64).intersection(world.bounds())
  })

  var reached = List<Region>()
  for number in 0..2 {
    var future = world.future(number)
    for _ in 0..=9 {
      for tile in tiles {
        future.each_cell(tile, (_, cell) => {
          if cell.is_burning() { reached.push_unique(tile) }
        })
      }

      future.step()
    }
  }

  expect world.forecast(9, 2).regions() == reached
}

test "a forecast's fire finds the fuel that has grown back in its way" (seed: u64) {
  set_time_limit(120s)
  var world = World(200, 3, seed, _ => Ground { fuel: 7 })
  world.rules = Rules { spread: 0.0, burn: 1.0, regrowth: 0.0, embers: 0.0 }
  world.ignite(Region(60, 0, 200, 3))
  run(edit world, 7)

  world.rules = Rules { spread: 0.9, burn: 0.1, regrowth: 0.5, embers: 0.01, ember_reach: 16 }
  world.wind = Wind { east: 1.0 }
  world.ignite(Region(0, 0, 2, 3))
  forecast = world.forecast(130)
  expect forecast.mean_burned(Region(64, 0, 200, 3)) > 0.0
  for i, has_burned in ever_burning(world, 130) {
    expect forecast.risk(Point(i % 200, i / 200)) == if has_burned { 1.0 } else { 0.0 }
  }
}

fn windy_fire() -> World {
  var world = forest(150, 70)
  (world.rules, world.wind) = (Rules { embers: 0.0 }, Wind { east: 0.8 })
  world.ignite(Region.around(Point(55, 35), 2))
  run(edit world, 10)
  world
}

test "a firebreak in a future helps there, and leaves the real world alone" {
  var world = windy_fire(), untouched = windy_fire()
  var plan = world.future()
  plan.cut_firebreak([Point(80, 0), Point(80, 69)])
  beyond = Region(80, 0, 150, 70)
  expect plan.forecast(150, 4).mean_burned(beyond) == 0.0
  expect world.forecast(150, 4).mean_burned(beyond) > 1000.0

  run(edit plan, 20)
  expect world == untouched
  expect world.step() == untouched.step() and world == untouched
}

test "each future has luck of its own" {
  var world = forest(2, 1)
  world.rules = Rules { spread: 0.3 }
  world.ignite(Region.around(Point(0, 0)))
  caught = world.forecast(1, 1024).risk(Point(1, 0)) * 1024.0
  expect caught.to_int() is some(wins) and is_likely(wins, 1024, 0.3)
}

test "nothing is at risk off the map" {
  var world = forest(10, 10)
  world.ignite(world.bounds())
  forecast = world.forecast(5)
  x = each(Int.min_value(), -64, -1, 10, 64, Int.max_value())
  expect forecast.risk(Point(x, 0)) == 0.0 and forecast.risk(Point(0, x)) == 0.0
  expect forecast.regions() == [world.bounds()]
}

test "a copy stays as it was while the real world is stepped and edited in place" {
  var world = windy_fire()
  expected = windy_fire()
  plan = world.future()
  world.set_dampness(Region(50, 30, 70, 40), 3)
  world.plant(Region(55, 0, 57, 70), 2)
  run(edit world, 20)
  expect plan == expected and cells_of(plan) == cells_of(expected)
}

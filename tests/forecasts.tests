import random
import wildfire { Ground, Point, Region, Rules, Wind, World }
import ./games { any_actions, any_rules, any_wind, any_world, play }
import ./helpers { burn_out, cells_of, forest, is_likely, run }

// Steps a world, and returns whether each of its cells was ever on fire.
fn ever_burning(take world: World, ticks: Size) -> List<Bool> {
  var burned = cells_of(world).map(cell => cell.is_burning())
  for _ in 0..ticks {
    world.step()
    for i, cell in cells_of(world) { burned[i] = burned[i] or cell.is_burning() }
  }

  burned
}

fn expect_to_come_true(world: World, ticks: Size) {
  forecast = world.forecast(ticks)
  width = world.bounds().right
  for i, has_burned in ever_burning(world, ticks) {
    expect forecast.risk(Point(i % width, i / width)) == if has_burned { 1.0 } else { 0.0 }
  }
}

test "a forecast tells what happens in each future" (seed: u64) {
  set_time_limit(120s)
  var rng = random.new(seed)
  (width, height) = [(72, 70), (135, 10), (5, 135)][rng.below(3)]
  var world = any_world(edit rng, width, height)
  play(edit world, any_actions(edit rng, world.bounds(), rng.between(8, 40)))

  (ticks, futures) = (rng.below(25), rng.between(1, 3))
  forecast = world.forecast(ticks, futures)

  // The first future is what really happens.
  outcomes = List.filled_by(
    futures,
    number => ever_burning(if number == 0 { world } else { world.future(number) }, ticks),
  )

  region = Region.around(Point(rng.below(width), rng.below(height)), rng.below(70))
  regions = forecast.regions()
  var in_region = 0
  world.each_cell(world.bounds(), (point, _) => {
    times = outcomes.count(burned => burned[point.y * width + point.x])
    expect forecast.risk(point) == F64(times) / F64(futures)
    if times > 0 { expect regions.count(area => area.has(point)) == 1 }
    if region.has(point) { in_region += times }
  })

  expect forecast.mean_burned(region) == F64(in_region) / F64(futures)
}

// Every band of eight tiles is alight, so a tick's rolls take several batches.
test "a forecast of a dense fire comes true" (seed: u64) {
  set_time_limit(120s)
  var rng = random.new(seed)
  var world = forest(8, 512, seed)
  (world.rules, world.wind) = (any_rules(edit rng), any_wind(edit rng))
  for x in [1, 5] { world.ignite(Region(x, 0, x + 1, 512)) }
  expect_to_come_true(world, 2)
}

test "a forecast's regions are in the order that fire reaches them, future by future" (seed: u64) {
  set_time_limit(120s)
  var world = forest(130, 70, seed)
  world.rules = Rules { spread: 0.3, embers: 0.02, ember_reach: 64 }
  world.ignite(Region.around(Point(68, 60)))
  tiles = List.filled_by(6, i => {
    Region(i % 3 * 64, i / 3 * 64, i % 3 * 64 + 64, i / 3 * 64 + 64).intersection(world.bounds())
  })

  var reached = List<Region>()
  for number in 0..2 {
    var future = world.future(number)
    for _ in 0..=9 {
      for tile in tiles {
        future.each_cell(tile, (_, cell) => {
          if cell.is_burning() { reached.push_unique(tile) }
        })
      }

      future.step()
    }
  }

  expect world.forecast(9, 2).regions() == reached
}

// Few embers land on so thin a map, so later futures still reach new tiles.
test "a forecast of many futures adds up the forecast of each" (seed: u64) {
  set_time_limit(120s)
  var world = forest(640, 1, seed)
  world.rules = Rules { spread: 0.3, burn: 0.0, embers: 1.0, ember_reach: 600 }
  world.wind = Wind { east: 1.0 }
  world.ignite(Region(0, 0, 10, 1))
  run(edit world, 3)

  futures = [31, 32, 33, 64, 100][Int(seed % 5)]
  forecast = world.forecast(2, futures)
  singles = List.filled_by(futures, number => world.future(number).forecast(2))
  for x in 0..640 {
    times = singles.sum(single => single.risk(Point(x, 0)))
    expect forecast.risk(Point(x, 0)) == times / F64(futures)
  }

  var reached = List<Region>()
  for region in singles.flat_map(single => single.regions()) { reached.push_unique(region) }
  expect forecast.regions() == reached
}

test "a forecast's fire finds the fuel that has grown back in its way" (seed: u64) {
  set_time_limit(120s)
  var world = World(200, 3, seed, _ => Ground { fuel: 7 })
  burn_out(edit world, [Region(60, 0, 200, 3)])

  world.rules = Rules { spread: 0.9, burn: 0.1, regrowth: 0.5, embers: 0.01, ember_reach: 16 }
  world.wind = Wind { east: 1.0 }
  world.ignite(Region(0, 0, 2, 3))
  expect world.forecast(130).mean_burned(Region(64, 0, 200, 3)) > 0.0
  expect_to_come_true(world, 130)
}

// Fire moves at most a cell in a tick, so it takes over 600 to reach the scar. That heals so slowly
// that some of its cells have fuel only because of their first turns to grow.
test "a forecast's fire finds all that has grown, however long it takes to get there" (seed: u64) {
  set_time_limit(120s)
  var world = forest(720, 3, seed)
  scar = Region(660, 0, 720, 3)
  burn_out(edit world, [Region { ..scar, bottom: 1 }, Region { ..scar, top: 2 }])

  world.rules = Rules { spread: 1.0, burn: 0.1, smoke_fade: 1.0, regrowth: 0.02, embers: 0.0 }
  world.wind = Wind { east: 1.0 }
  world.ignite(Region(0, 0, 1, 3))
  expect world.forecast(740).mean_burned(scar) > 60.0
  expect_to_come_true(world, 740)
}

test "a forecast's ember finds the fuel that a sleeping scar has grown in that same tick" {
  var world = forest(200, 40)
  scar = Region(64, 0, 200, 40)
  burn_out(edit world, [scar])
  world.rules = Rules { spread: 0.0, burn: 0.0, regrowth: 1.0, embers: 1.0, ember_reach: 160 }
  world.wind = Wind { east: 1.0 }
  world.ignite(Region(10, 15, 20, 25))
  expect world.forecast(20).mean_burned(scar) > 100.0
  expect_to_come_true(world, 20)
}

// A fire at one of the four cells where tiles meet, in a gale that blows toward the opposite one.
fn light_corner(edit world: World, from: Point, regrowth: F64) {
  world.rules = Rules { spread: 1.0, burn: 0.0, regrowth, embers: 0.0 }
  world.wind = Wind { east: F64(127 - 2 * from.x), south: F64(127 - 2 * from.y) }
  world.ignite(Region.around(from))
}

test "where four tiles meet, a forecast's fire doesn't pass between two burned-out cells" {
  from = Point(each(63, 64), each(63, 64))
  to = Point(127 - from.x, 127 - from.y)
  sides = [Region.around(Point(to.x, from.y)), Region.around(Point(from.x, to.y))]
  (first, end) = each((0, 2), (0, 1), (1, 2))
  var world = forest(66, 66)
  burn_out(edit world, sides[first..end])
  light_corner(edit world, from, regrowth: 0.0)
  expect world.forecast(1).risk(to) == if end - first == 2 { 0.0 } else { 1.0 }
  expect_to_come_true(world, 1)
}

test "a forecast's fire passes between two burned-out cells just when one has grown back" {
  from = Point(each(63, 64), each(63, 64))
  to = Point(127 - from.x, 127 - from.y)
  var world = World(66, 66, 1, _ => Ground { fuel: 0 })
  world.plant(Region(63, 63, 65, 65), 7)
  burn_out(edit world, [Region.around(Point(to.x, from.y)), Region.around(Point(from.x, to.y))])
  light_corner(edit world, from, regrowth: 1.0)
  start = world.future()
  for ticks in 1..=17 {
    world.step()
    has_caught = world.cell(to) is some(cell) and cell.is_burning()
    expect start.forecast(ticks).risk(to) == if has_caught { 1.0 } else { 0.0 }
  }

  expect start.forecast(1).risk(to) == 0.0 and start.forecast(17).risk(to) == 1.0
}

fn windy_fire() -> World {
  var world = forest(150, 70)
  (world.rules, world.wind) = (Rules { embers: 0.0 }, Wind { east: 0.8 })
  world.ignite(Region.around(Point(55, 35), 2))
  run(edit world, 10)
  world
}

test "a firebreak in a future helps there, and leaves the real world alone" {
  var world = windy_fire(), untouched = windy_fire()
  var plan = world.future()
  plan.cut_firebreak([Point(80, 0), Point(80, 69)])
  beyond = Region(80, 0, 150, 70)
  expect plan.forecast(150, 4).mean_burned(beyond) == 0.0
  expect world.forecast(150, 4).mean_burned(beyond) > 1000.0

  run(edit plan, 20)
  expect world == untouched
  expect world.step() == untouched.step() and world == untouched
}

test "each future has luck of its own" {
  var world = forest(2, 1)
  world.rules = Rules { spread: 0.3 }
  world.ignite(Region.around(Point(0, 0)))
  forecast = world.forecast(1, 1024)
  expect forecast.risk(Point(0, 0)) == 1.0
  caught = forecast.risk(Point(1, 0)) * 1024.0
  expect caught.to_int() is some(wins) and is_likely(wins, 1024, 0.3)
}

test "nothing is at risk off the map" {
  var world = forest(10, 10)
  world.ignite(world.bounds())
  forecast = world.forecast(5)
  x = each(Int.min_value(), -64, -1, 10, 64, Int.max_value())
  expect forecast.risk(Point(x, 0)) == 0.0 and forecast.risk(Point(0, x)) == 0.0
  expect forecast.regions() == [world.bounds()]
}

test "mean_burned adds up the risks of the part of any region that's on the map" (region: Region) {
  var world = forest(130, 3)
  world.ignite(Region(0, 0, 100, 2))
  forecast = world.forecast(3, futures: 4)
  var total = 0.0
  world.each_cell(region, (point, _) => { total += forecast.risk(point) })
  expect forecast.mean_burned(region) == total
}

test "a copy stays as it was while the real world is stepped and edited in place" {
  var world = windy_fire()
  expected = windy_fire()
  plan = world.future()
  world.set_dampness(Region(50, 30, 70, 40), 3)
  world.plant(Region(55, 0, 57, 70), 2)
  run(edit world, 20)
  expect plan == expected and cells_of(plan) == cells_of(expected)
}

test "a world and its future play on as if neither had the other" (seed: u64) {
  set_time_limit(120s)
  var rng = random.new(seed)
  (width, height) = [(72, 70), (135, 10), (5, 135)][rng.below(3)]
  bounds = Region(0, 0, width, height)

  // The first two share their tiles. Each has a twin that was made apart, and shares none.
  opening = any_actions(edit rng, bounds, 10)
  var worlds = List.filled_by(3, _ => {
    var same_rng = random.new(seed)
    any_world(edit same_rng, width, height)
  })

  for edit world in worlds { play(edit world, opening) }
  worlds.insert(1, worlds[0].future())
  for turn in 0..6 {
    actions = any_actions(edit rng, bounds, 7)[1..].filter(action => action is not :wait) + [:wait]
    play(edit worlds[turn % 2], actions)
    play(edit worlds[turn % 2 + 2], actions)
    _ = worlds[turn % 2].forecast(20, 2)
    expect worlds[..2] == worlds[2..]
  }
}

// What a call may cost. A test's CPU time is counted in calls and passes of loops, so these limits
// are the same on every machine.

import random
import tasks { Limits }
import wildfire { Ground, Point, Region, World }
import ./games { Action, any_actions, any_point_on, any_rules, any_wind, any_world, play }
import ./helpers { count, forest, run }

test "a forecast of a thousand futures doesn't keep them all" {
  var world = forest(512, 1)
  world.ignite(world.bounds())
  risk = tasks.isolated(
    limits: Limits { memory: 1 << 20 },
    () => world.forecast(0, futures: 1000).risk(Point(0, 0)),
  )

  expect risk == 1.0
}

// Either it has many futures or they're long. A megabyte is ample for six tiles.
test "a forecast's memory depends on its map, and not on how much it simulates" (seed: u64) {
  set_time_limit(120s)
  var rng = random.new(seed)
  (width, height) = [(330, 2), (2, 330)][rng.below(2)]
  var world = any_world(edit rng, width, height)
  play(edit world, any_actions(edit rng, world.bounds(), 8))
  world.ignite(world.bounds())

  (few, many) = (rng.between(1, 2), rng.between(400, 800))
  (ticks, futures) = if rng.chance(0.5) { (few, many) } else { (many, few) }
  burned = tasks.isolated(
    limits: Limits { memory: 1 << 20 },
    () => world.forecast(ticks, futures).mean_burned(world.bounds()),
  )

  expect burned >= F64(world.burning_cells())
}

// The rolls take about 400 KB, and each tile may have 16 KB. A list of its embers could take 128
// KB.
test "a tick's memory goes with its tiles, whatever the wind and the rules are" (seed: u64) {
  set_time_limit(120s)
  var rng = random.new(seed)
  (columns, rows) = (rng.between(1, 4), rng.between(1, 3))
  var world = forest(64 * columns, 64 * rows, seed)
  world.rules.burn = 0.0
  world.ignite(Region(0, 0, 64 * rng.between(1, columns), 64 * rows))
  run(edit world, 3)
  (world.rules, world.wind) = (any_rules(edit rng), any_wind(edit rng))
  for way in 0..2 {
    tasks.isolated(limits: Limits { memory: (512 + 16 * columns * rows) << 10 }, () => {
      var plan = world.future()
      if way == 0 { _ = plan.step() } else { _ = plan.forecast(2) }
    })
  }
}

test "a wide firebreak doesn't stall the game" {
  world = forest(2, 4096)
  cleared = tasks.isolated(limits: Limits { cpu: :total(20ms) }, () => {
    var plan = world.future()
    plan.cut_firebreak([Point(0, 0), Point(0, 4095)], radius: 4096)
    plan
  })

  expect count(cleared, (_, cell) => cell.fuel > 0) == 0
}

// The map is long and thin, so that going over its tiles again and again would show.
test "an edit's time is in proportion to the map, however far the edit reaches" (seed: u64) {
  set_time_limit(120s)
  var rng = random.new(seed)
  (width, height) = [(2048, 2), (2, 2048)][rng.below(2)]
  world = forest(width, height)
  path = List.filled_by(3, _ => any_point_on(edit rng, world.bounds()))
  radius = 1 << rng.below(16)
  square = Region.around(path[0], radius)
  edits: List<Action> = [
    :cut_firebreak(path, radius),
    :ignite(square),
    :extinguish(square),
    :plant(square, 3),
    :thin(square, 3),
    :set_dampness(square, 3),
  ]

  for action in edits {
    tasks.isolated(limits: Limits { cpu: :total(2us * (width * height)) }, () => {
      var plan = world.future()
      action.apply(edit plan)
    })
  }
}

// Each call has 40 us, which is enough to edit only a few of the thousand tiles.
test "thinning's time goes with the part of its region that's on the map" {
  world = forest(64_000, 1)
  far = 1 << 40
  thinned = tasks.isolated(limits: Limits { cpu: :total(40us * 250) }, () => {
    var plan = world.future()
    for _ in 0..250 { plan.thin(Region(-far, -far, 10, far), 1) }
    plan
  })

  expect count(thinned, (_, cell) => cell.fuel == 0) == 10
}

// The time is too little to unpack the rows of a hundred tiles. The base shares none with the
// world.
test "quiet, level ground costs a change save little, whatever the map's shape" (seed: u64) {
  set_time_limit(120s)
  var rng = random.new(seed)
  thin = rng.between(1, 64)
  (width, height) = [(6400, thin), (thin, 6400), (576 + thin, 640)][rng.below(3)]
  ground = Ground { fuel: rng.below(8), dampness: rng.below(8) }
  var world = World(width, height, seed, _ => ground)
  world.plant(Region(0, 0, 64 * rng.below(100), 64 * rng.below(100)), rng.below(8))
  (world.rules, world.wind) = (any_rules(edit rng), any_wind(edit rng))
  base = World.load(world.save(), width, height)

  limits = Limits { cpu: :total(30us) }
  save = tasks.isolated(limits: limits, () => world.save_changes(base))
  tasks.isolated(limits: limits, () => { _ = World.load_changes(save, base) })
}

// A thousand tiles in a row, all on fire.
fn long_fire() -> World {
  var world = forest(64_000, 1)
  world.ignite(world.bounds())
  world
}

test "asking a forecast about each of its regions doesn't stall the game" {
  forecast = long_fire().forecast(0)
  burned = tasks.isolated(
    limits: Limits { cpu: :total(2ms) },
    () => forecast.regions().sum(region => forecast.mean_burned(region)),
  )

  expect burned == 64_000.0
}

// Each call has 4 us, which is too little to go through the tiles.
test "reading one cell is quick, however large the map and the fire are" (seed: u64) {
  set_time_limit(120s)
  var rng = random.new(seed)
  world = long_fire()
  forecast = world.forecast(0, rng.between(1, 3))
  points = List.filled_by(250, _ => any_point_on(edit rng, world.bounds()))
  for way in 0..4 {
    tasks.isolated(limits: Limits { cpu: :total(4us * points.size) }, () => {
      for point in points {
        match way {
          0 => expect world.cell(point) is some(cell) and cell.is_burning()
          1 => world.each_cell(Region.around(point), (_, cell) => { expect cell.is_burning() })
          2 => expect forecast.risk(point) == 1.0
          else => expect forecast.mean_burned(Region.around(point)) == 1.0
        }
      }
    })
  }
}

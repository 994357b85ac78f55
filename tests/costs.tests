// What a call may cost. A test's CPU time is counted in calls and passes of loops, so these limits
// are the same on every machine.

import random
import tasks { Limits }
import wildfire { Point, Region }
import ./games { any_actions, any_world, play }
import ./helpers { count, forest }

test "a forecast of a thousand futures doesn't keep them all" {
  var world = forest(512, 1)
  world.ignite(world.bounds())
  risk = tasks.isolated(
    limits: Limits { memory: 1 << 20 },
    () => world.forecast(0, futures: 1000).risk(Point(0, 0)),
  )

  expect risk == 1.0
}

// Either it has many futures or they're long. A megabyte is ample for six tiles.
test "a forecast's memory depends on its map, and not on how much it simulates" (seed: u64) {
  set_time_limit(120s)
  var rng = random.new(seed)
  (width, height) = [(330, 2), (2, 330)][rng.below(2)]
  var world = any_world(edit rng, width, height)
  play(edit world, any_actions(edit rng, world.bounds(), 8))
  world.ignite(world.bounds())

  (few, many) = (rng.between(1, 2), rng.between(400, 800))
  (ticks, futures) = if rng.chance(0.5) { (few, many) } else { (many, few) }
  burned = tasks.isolated(
    limits: Limits { memory: 1 << 20 },
    () => world.forecast(ticks, futures).mean_burned(world.bounds()),
  )

  expect burned >= F64(world.burning_cells())
}

test "a wide firebreak doesn't stall the game" {
  world = forest(2, 4096)
  cleared = tasks.isolated(limits: Limits { cpu: :total(20ms) }, () => {
    var plan = world.future()
    plan.cut_firebreak([Point(0, 0), Point(0, 4095)], radius: 4096)
    plan
  })

  expect count(cleared, (_, cell) => cell.fuel > 0) == 0
}

// What a call may cost.

import tasks { Limits }
import wildfire { Point, Region }
import ./helpers { forest }

test "a forecast of a thousand futures doesn't keep them all" {
  var world = forest(512, 1)
  world.ignite(world.bounds())
  risk = tasks.isolated(
    limits: Limits { memory: 1 << 20 },
    () => world.forecast(0, futures: 1000).risk(Point(0, 0)),
  )

  expect risk == 1.0
}

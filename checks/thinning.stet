// Checks thinning on large maps, with the vector code and threads that tests don't use.

import wildfire { Cell, Ground, Point, Region, Wind, World }
import ./shared { check }

fn town_losses(world: World) -> F64 {
  world.forecast(400, futures: 8).mean_burned(Region(300, 206, 400, 306))
}

fn thin_a_belt() {
  base = World(512, 512, 7, _ => Ground { fuel: 6, dampness: 1 })
  var world = base.future()
  world.wind = Wind { east: 0.7 }
  world.ignite(Region.around(Point(100, 256), 2))
  for _ in 0..100 { world.step() }
  check(world.burning_cells() == 1412, "the fire has spread")

  var plan = world.future()
  plan.thin(Region(220, 0, 280, 512), 4)
  check(town_losses(plan) == 856.75, "a thinned belt slows the fire")
  check(town_losses(world) == 9921.25, "thinning a future leaves the real world alone")

  var copies = [
    World.load(plan.save(), 512, 512),
    World.load_changes(plan.save_changes(base), base),
  ]
  for _ in 0..400 { plan.step() }
  for edit loaded in copies {
    for _ in 0..400 { loaded.step() }
    check(loaded.burning_cells() == 5012, "a loaded world's fire goes on")
    plan.each_cell(plan.bounds(), (point, cell) => {
      check(loaded.cell(point) == cell, "it has the cells of the world that was saved")
    })
  }
}

fn thin_a_whole_map() {
  var world = World(8192, 8192, 7, _ => Ground { fuel: 6 })
  start = Clock.monotonic()
  world.thin(world.bounds(), 7)
  check(Clock.monotonic() - start < 1s, "thinning 67 million cells takes under a second")
  world.each_cell(world.bounds(), (_, cell) => {
    check(cell == Cell { planted: 6 }, "it takes all the fuel, and nothing else")
  })

  burned = world.forecast(20, futures: 2).mean_burned(world.bounds())
  check(burned == 0.0, "thinned cells don't count as burned")
}

fn main() {
  thin_a_belt()
  thin_a_whole_map()
}

// Checks the rules on 16 million cells, with the vector code and threads that tests don't use.

import parallel
import wildfire { Ground, Point, Region, Rules, Wind, World }
import ./shared { check }

const side = 4096
const ticks = 300

// A firebreak runs from corner to corner, and the fires start just south-west of it.
fn divided_map() -> World {
  var world = World(side, side, 9, point => Ground { fuel: 3 + (point.x / 50 + point.y / 70) % 5 })
  (world.rules, world.wind) = (Rules { embers: 0.0 }, Wind { east: 0.8, south: -0.5 })
  world.cut_firebreak([Point(0, 0), Point(side - 1, side - 1)])
  for y in 30..side by 200 { world.ignite(Region.around(Point(y - 20, y), 2)) }
  world
}

// Edits, steps and forecasts a copy, which begins by sharing every tile with the world.
fn try_plan(world: World, number: Size) -> F64 {
  var plan = world.future(number)
  plan.set_dampness(plan.bounds(), number % 8)
  for _ in 0..10 { plan.step() }
  plan.forecast(10, futures: 2).mean_burned(plan.bounds())
}

fn main() {
  var world = divided_map(), sleepless = divided_map()
  forecast = world.forecast(ticks, futures: 4)
  for tick in 0..2 * ticks {
    if tick == ticks {
      world.each_cell(world.bounds(), (point, cell) => {
        if cell.is_burning() or cell.fuel < cell.planted {
          check(point.x < point.y, "fire never crosses a firebreak")
          check(forecast.risk(point) > 0.0, "a forecast comes true")
        }
      })

      world.rules = Rules { embers: 0.002 }
      sleepless.rules = world.rules
    }

    changed = world.step()
    check(changed == sleepless.step_every_tile(), "sleep doesn't change the regions")
  }

  check(world == sleepless, "sleep doesn't change the world")
  check(world.burning_cells() > 100_000, "the fire is large")
  check(world.awake_tiles() < 1024, "most tiles sleep")

  together = parallel.filled_by(8, number => try_plan(world, number))
  in_turn = List.filled_by(8, number => try_plan(world, number))
  check(together == in_turn, "futures that run at the same time don't change each other")
  check(world == sleepless, "futures don't change the world")
}

// Checks the memory of a step and a forecast when every fire on a large map throws an ember, as a
// small save can make them do.

import unix
import wildfire { Ground, Region, Rules, Wind, World }
import ./shared { check }

const side = 8192

// Its fires are `width` cells across, and old enough to throw embers in the next tick.
fn stormy_save(width: Int, spread: F64, wind: Wind, ember_reach: Size) -> List<u8> {
  var world = World(side, side, 7, _ => Ground { fuel: 6 })
  (world.rules, world.wind) = (Rules { spread, burn: 0.0 }, wind)
  world.ignite(Region(0, 0, width, side))
  for _ in 0..3 { world.step() }
  world.rules = Rules { ..world.rules, embers: 1.0, ember_reach }
  world.save()
}

fn play(save: [u8], burning: Int) {
  var world = World.load(save, side, side)
  check(world.forecast(1).mean_burned(world.bounds()) == F64(burning), "a forecast's embers catch")
  world.step()
  check(world.burning_cells() == burning, "a step's embers catch")

  :ok(_, _, peak) = Process.resource_usage() else panic("a program can read its own peak memory")
  check(peak < 500_000_000, "it takes under 500 MB")
}

fn main() {
  play(stormy_save(side / 2, 0.0, Wind { east: 1.0 }, ember_reach: 4096), burning: 44_463_141)
  play(stormy_save(side, 0.1, Wind {}, ember_reach: 32), burning: side * side)
}

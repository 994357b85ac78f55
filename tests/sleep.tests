import random
import wildfire { Ground, Point, Region, Rules, World }
import ./games { any_actions, any_world }
import ./helpers { count, forest, run }

test "skipping sleeping tiles gives the same world as stepping them all" (seed: u64) {
  set_time_limit(120s)
  var rng = random.new(seed)
  (width, height) = [(200, 140), (192, 192), (330, 20), (1, 260)][rng.below(4)]
  var world = any_world(edit rng, width, height)
  var sleepless = copy world
  for action in any_actions(edit rng, world.bounds(), 50) {
    action.apply(edit world)
    action.apply(edit sleepless)
    changed = world.step()
    expect sleepless.step_every_tile() == changed
    expect world == sleepless
  }
}

test "a fire wakes only the tiles that it touches" {
  var world = forest(192, 192)
  expect world.awake_tiles() == 0

  (x, y) = (each(64, 65, 126, 127), each(64, 65, 126, 127))
  world.rules = Rules { spread: 1.0 }
  world.ignite(Region.around(Point(x, y)))
  expect world.awake_tiles()
    == (if x is 64 | 127 { 2 } else { 1 }) * (if y is 64 | 127 { 2 } else { 1 })

  var sleepless = copy world
  world.step()
  sleepless.step_every_tile()
  expect world == sleepless
}

test "a fire in the map's corner wakes nothing beyond it" {
  var world = forest(128, 128)
  world.ignite(Region.around(Point(each(0, 127), each(0, 127))))
  expect world.awake_tiles() == 1
}

test "a scar wakes for one tick in 16, until it has healed" {
  var world = World(64, 64, 1, _ => Ground { fuel: 1 })
  world.rules = Rules { burn: 1.0, regrowth: 0.0 }
  world.ignite(world.bounds())
  world.step()
  var awake = 0
  for _ in 0..32 {
    awake += world.awake_tiles()
    world.step()
  }

  expect awake == 2

  world.rules.regrowth = 1.0
  run(edit world, 16)
  expect count(world, (_, cell) => cell.fuel == 0) == 0
  for _ in 0..16 {
    expect world.awake_tiles() == 0
    world.step()
  }
}

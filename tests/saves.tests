import random
import tasks { Limits }
import wildfire { Cell, Ground, Point, Region, Rules, World }
import ./games { any_actions, any_world, play }
import ./helpers { cells_of, count, run }

fn reloaded(world: World) -> World {
  World.load(world.save(), world.bounds().right, world.bounds().bottom)
}

// Four tiles, of which three reach past the map.
fn ragged() -> World { World(65, 66, 1, _ => Ground { fuel: 5 }) }

test "a game that's saved and loaded again and again goes as one that never is" (seed: u64) {
  set_time_limit(120s)
  var rng = random.new(seed)
  (width, height) = [(72, 70), (135, 6), (5, 135), (128, 64), (1, 1)][rng.below(5)]
  var world = any_world(edit rng, width, height)
  var resumed = copy world
  for action in any_actions(edit rng, world.bounds(), 30) {
    action.apply(edit world)
    action.apply(edit resumed)
    if rng.chance(0.3) { resumed = reloaded(resumed) }
    world.step()
    resumed.step()

    // Equal worlds also store their tiles in the same way, and have the same ones asleep.
    expect resumed == world
  }

  resumed = reloaded(resumed)
  expect cells_of(resumed) == cells_of(world) and resumed.save() == world.save()
  expect resumed.future(3) == world.future(3)
  expect resumed.forecast(10, 2).mean_burned(world.bounds())
    == world.forecast(10, 2).mean_burned(world.bounds())
}

test "a scar grows back after it's loaded" {
  var world = World(100, 100, 1, _ => Ground { fuel: 1 })
  world.rules = Rules { spread: 0.0, burn: 1.0, smoke_fade: 1.0, regrowth: 1.0, embers: 0.0 }
  world.ignite(world.bounds())
  world.step()
  var loaded = reloaded(world)
  expect count(loaded, (_, cell) => cell.fuel == 0 and cell.planted == 1) == 10_000
  expect loaded.burning_cells() == 0

  run(edit loaded, 16)
  expect count(loaded, (_, cell) => cell.fuel == 1) == 10_000
}

test "an edit is saved, and only the saved world reports it" {
  var world = ragged()
  world.set_dampness(Region.around(Point(64, 65)), 3)
  var loaded = reloaded(world)
  expect loaded.cell(Point(64, 65)) == Cell { fuel: 5, planted: 5, dampness: 3 }
  expect loaded.step().is_empty()
  expect world.step() is [region] and region.has(Point(64, 65))
}

test "a save doesn't depend on a world's history" {
  var plain = ragged(), replanted = ragged()
  replanted.plant(Region(10, 10, 65, 66), 7)
  replanted.plant(Region(10, 10, 65, 66), 5)
  expect replanted.save() == plain.save()

  plain.ignite(Region.around(Point(63, 63)))
  replanted.ignite(Region.around(Point(63, 63)))
  for _ in 0..50 {
    plain.step()
    replanted.step_every_tile()
  }

  expect replanted.save() == plain.save()
}

test "a map is too large just when the game accepts less of either side" {
  save = ragged().save()
  expect World.load(save, 65, 66) == ragged()
  expect World.load(save, 64, 66) fails :too_large
  expect World.load(save, 65, 65) fails :too_large
}

test "a tile whose cells are all alike takes at most 16 bytes, at the map's edge too" {
  var world = World(6401, 3, 1, _ => Ground { fuel: 6, dampness: 1 })
  world.rules = Rules { burn: 0.0 }
  one_tile = World(1, 1, 1, _ => Ground { fuel: 6 }).save().size
  expect one_tile <= 1024 and world.save().size <= one_tile + 100 * 16

  world.ignite(world.bounds())
  world.step()
  expect world.save().size <= one_tile + 100 * 16
}

test "a loaded world's quiet tiles sleep, and take little memory" {
  save = World(64_000, 1, 1, _ => Ground { fuel: 6, dampness: 1 }).save()
  loaded = tasks.isolated(limits: Limits { memory: 1000 * 400 }, () => World.load(save, 64_000, 1))
  expect loaded.awake_tiles() == 0
}

// Checks saves of large maps, with the vector code and threads that tests don't use. It prints each
// save's size and check, which are the same on any machine.

import random
import wildfire { Ground, Point, Region, Rules, SaveError, Wind, World }
import ./shared { check }

const kilobyte = 1024

fn report(name: Str, save: [u8]) {
  Console.print("{name}: {save.size} bytes, check {save.load_le64(save.size - 8).hex(16)}")
}

fn level_map(side: Int) -> World { World(side, side, 7, _ => Ground { fuel: 6, dampness: 1 }) }

// Each cell has its own ground, which doesn't depend on the seed.
fn painted_map(width: Int, height: Int, seed: u64) -> World {
  var rng = random.new(1)
  World(width, height, seed, _ => Ground { fuel: rng.below(8), dampness: rng.below(8) })
}

fn resume_a_fire() {
  var world = level_map(2048)
  world.wind = Wind { east: 0.7 }
  world.ignite(Region.around(Point(900, 1000), 2))
  for _ in 0..37 { world.step() }

  (full, changes) = (world.save(), world.save_changes(level_map(2048)))
  report("A fire", full)
  report("Its changes", changes)
  var copies = [World.load(full, 2048, 2048), World.load_changes(changes, level_map(2048))]
  for edit loaded in copies {
    check(loaded.save() == full, "a loaded world has the same full save")
    check(loaded.save_changes(level_map(2048)) == changes, "and the same change save")
    for _ in 0..63 { loaded.step() }
    check(loaded.ticks == 100 and loaded.burning_cells() == 1336, "its fire goes on")
    lost = loaded.forecast(400, futures: 8).mean_burned(Region(1100, 950, 1200, 1050))
    check(lost == 9940.875, "it has the same forecast")
  }
}

fn tune_the_rules() {
  var base = World(2048, 2048, 7, _ => Ground { fuel: 6 })
  var world = base.future()
  world.ignite(Region.around(Point(900, 1000), 2))
  for _ in 0..1000 { world.step() }
  save = world.save_changes(base)
  report("An autosave", save)

  base = World(2048, 2048, 7, _ => Ground { fuel: 6 })
  (base.rules.regrowth, base.wind.east) = (0.03, 0.5)
  for (regrowth, burning) in [(0.02, 31_483), (0.03, 31_495)] {
    var loaded = World.load_changes(save, base)
    check(loaded.wind == Wind {} and loaded.rules == Rules {}, "a save has its own wind and rules")
    check(loaded.burning_cells() == 15_026, "and its own fire")
    loaded.rules.regrowth = regrowth
    for _ in 0..1000 { loaded.step() }
    check(loaded.burning_cells() == burning, "the game can tune the rules after loading")
  }
}

fn is_wrong_base<T: Owned>(attempt: fn() -> T fails SaveError) -> Bool {
  _ = attempt() catch reason { return reason is :wrong_base }
  false
}

fn save_a_firebreak() {
  base = painted_map(1024, 1024, 1)
  var world = base.future()
  world.cut_firebreak([Point(10, 10), Point(100, 10)])
  save = world.save_changes(base)
  report("A firebreak", save)
  check(save.size <= 17 * kilobyte, "a change save leaves out the painted map")
  check(base.save_changes(base).size <= kilobyte, "a world doesn't differ from itself")
  check(World.load_changes(save, base).save() == world.save(), "it gives what a full save would")

  var damper = base.future()
  cell = base.cell(Point(1000, 1000)) else panic("it's on the map")
  damper.set_dampness(Region.around(Point(1000, 1000)), (cell.dampness + 1) % 8)
  check(is_wrong_base(() => World.load(save, 1024, 1024)), "it needs a base")
  check(is_wrong_base(() => World.load_changes(save, damper)), "each cell of the base matters")
  reseeded = painted_map(1024, 1024, 2)
  check(is_wrong_base(() => World.load_changes(save, reseeded)), "the base's seed matters")
  shorter = painted_map(1024, 1023, 1)
  check(is_wrong_base(() => world.save_changes(shorter)), "a base has to be of the same size")
}

fn save_a_quiet_map() {
  save = level_map(8192).save()
  report("A quiet map", save)
  check(save.size <= 257 * kilobyte, "level tiles take little room")
  check(World.load(save, 8192, 8192).awake_tiles() == 0, "quiet tiles sleep once they're loaded")
}

// It's the best of several tries, since the machine may be busy.
fn time_of<T: Owned>(work: fn() -> T fails SaveError) -> Duration {
  var best = 1h
  for _ in 0..5 {
    start = Clock.monotonic()
    _ = work()
    best = min(best, Clock.monotonic() - start)
  }

  best
}

fn autosave_a_huge_map() {
  base = level_map(32_768)
  check(base.save_changes(base).size <= kilobyte, "a huge map doesn't differ from itself")

  var world = base.future()
  world.wind = Wind { east: 0.7 }
  world.ignite(Region.around(Point(900, 1000), 2))
  for _ in 0..100 { world.step() }
  save = world.save_changes(base)
  check(World.load_changes(save, base).burning_cells() == 1343, "its fire is saved")

  check(time_of(() => base.save_changes(base)) <= 130ms, "saving no changes is quick")
  check(time_of(() => world.save_changes(base)) <= 130ms, "saving a small fire is quick")
  check(time_of(() => World.load_changes(save, base)) <= 68ms, "loading it is quick")
}

fn main() {
  resume_a_fire()
  tune_the_rules()
  save_a_firebreak()
  save_a_quiet_map()
  autosave_a_huge_map()
}

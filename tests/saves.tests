import random
import tasks { Limits }
import wildfire { Cell, Ground, Point, Region, Rules, Wind, World }
import ./games { any_actions, any_point_on, any_rules, any_wind, any_world, play }
import ./helpers { cells_of, count, ragged, run, windy }

fn reloaded(world: World) -> World {
  World.load(world.save(), world.bounds().right, world.bounds().bottom)
}

test "a game that's saved and loaded again and again goes as one that never is" (seed: u64) {
  set_time_limit(120s)
  var rng = random.new(seed)
  (width, height) = [(72, 70), (135, 6), (5, 135), (128, 64), (1, 1)][rng.below(5)]
  var world = any_world(edit rng, width, height)
  first = world.future()
  var resumed = copy world
  for action in any_actions(edit rng, world.bounds(), 30) {
    action.apply(edit world)
    action.apply(edit resumed)
    match rng.below(6) {
      0 => resumed = reloaded(resumed)
      1 => resumed = World.load_changes(resumed.save_changes(first), first)
      else => {}
    }

    world.step()
    resumed.step()

    // Equal worlds also store their tiles in the same way, and have the same ones asleep.
    expect resumed == world
  }

  // A base may be the later world.
  expect World.load_changes(first.save_changes(world), resumed) == first

  resumed = reloaded(resumed)
  expect cells_of(resumed) == cells_of(world) and resumed.save() == world.save()
  expect resumed.future(3) == world.future(3)
  expect resumed.forecast(10, 2).mean_burned(world.bounds())
    == world.forecast(10, 2).mean_burned(world.bounds())
}

test "a scar grows back after it's loaded" {
  var world = World(100, 100, 1, _ => Ground { fuel: 1 })
  world.rules = Rules { spread: 0.0, burn: 1.0, smoke_fade: 1.0, regrowth: 1.0, embers: 0.0 }
  world.ignite(world.bounds())
  world.step()
  var loaded = reloaded(world)
  expect count(loaded, (_, cell) => cell.fuel == 0 and cell.planted == 1) == 10_000
  expect loaded.burning_cells() == 0

  run(edit loaded, 16)
  expect count(loaded, (_, cell) => cell.fuel == 1) == 10_000
}

test "an edit is saved, and only the saved world reports it" {
  var world = ragged()
  world.set_dampness(Region.around(Point(64, 65)), 3)
  var loaded = reloaded(world)
  expect loaded.cell(Point(64, 65)) == Cell { fuel: 5, planted: 5, dampness: 3 }
  expect loaded.step().is_empty()
  expect world.step() is [region] and region.has(Point(64, 65))
}

test "a save doesn't depend on a world's history" {
  var plain = ragged(), replanted = ragged()
  replanted.plant(Region(10, 10, 65, 66), 7)
  replanted.plant(Region(10, 10, 65, 66), 5)
  expect replanted.save() == plain.save()

  var later = plain.future(1)
  later.plant(Region(0, 0, 3, 3), 2)
  later.step()
  expect World.load_changes(later.save_changes(plain), replanted) == later
  expect World.load_changes(later.save_changes(replanted), plain) == later

  plain.ignite(Region.around(Point(63, 63)))
  replanted.ignite(Region.around(Point(63, 63)))
  for _ in 0..50 {
    plain.step()
    replanted.step_every_tile()
  }

  expect replanted.save() == plain.save()
}

test "a zero's sign, which a save drops, changes nothing that happens" {
  var world = ragged()
  world.wind = Wind { east: -0.0, south: -0.0 }
  world.rules = Rules {
    spread: each(-0.0, 0.5),
    burn: -0.0,
    smoke_fade: -0.0,
    regrowth: -0.0,
    embers: each(-0.0, 0.5),
  }

  world.ignite(Region.around(Point(60, 60), 2))
  var loaded = reloaded(world)
  for _ in 0..20 {
    world.step()
    loaded.step()
  }

  expect loaded == world and loaded.save() == world.save()
}

test "a map is too large just when the game accepts less of either side" {
  save = ragged().save()
  expect World.load(save, 65, 66) == ragged()
  expect World.load(save, 64, 66) fails :too_large
  expect World.load(save, 65, 65) fails :too_large
}

test "a tile whose cells are all alike takes at most 16 bytes, at the map's edge too" {
  var world = World(6401, 3, 1, _ => Ground { fuel: 6, dampness: 1 })
  world.rules = Rules { burn: 0.0 }
  one_tile = World(1, 1, 1, _ => Ground { fuel: 6 }).save().size
  expect one_tile <= 1024 and world.save().size <= one_tile + 100 * 16

  world.ignite(world.bounds())
  world.step()
  expect world.save().size <= one_tile + 100 * 16
}

test "a loaded world's quiet tiles sleep, and take little memory" {
  save = World(64_000, 1, 1, _ => Ground { fuel: 6, dampness: 1 }).save()
  loaded = tasks.isolated(limits: Limits { memory: 1000 * 400 }, () => World.load(save, 64_000, 1))
  expect loaded.awake_tiles() == 0
}

test "a change save lists just the tiles that differ" {
  base = ragged()
  var world = copy base
  world.plant(world.bounds(), 5)
  world.wind.east = 0.5
  unchanged = base.save_changes(base).size
  expect unchanged <= 1024 and world.save_changes(base).size == unchanged

  world.set_dampness(Region(64, 64, 65, 66), 1)
  expect unchanged < world.save_changes(base).size <= unchanged + 16
}

test "a change save lists thinned tiles only until they've grown back" {
  base = ragged(seed: 7)
  var world = base.future()
  world.rules.regrowth = 1.0
  world.thin(world.bounds(), 1)
  expect world.save_changes(base).size == 204

  run(edit world, 16)
  save = world.save_changes(base)
  expect save.size == 144

  loaded = World.load_changes(save, base)
  expect loaded.ticks == 16 and loaded.awake_tiles() == 0
  expect count(loaded, (_, cell) => cell.fuel == 5) == 65 * 66
}

test "a loaded world reports none of its base's edits, and leaves the base alone" {
  var base = ragged()
  base.ignite(Region(0, 0, 2, 2))
  before = base.save()
  var loaded = World.load_changes(base.save_changes(base), base)
  loaded.extinguish(Region(0, 0, 1, 1))
  run(edit loaded, 5)
  expect base.save() == before

  base.extinguish(base.bounds())
  loaded = World.load_changes(base.save_changes(base), base)
  expect loaded.step().is_empty() and not base.step().is_empty()
}

fn damp_corner_save() -> List<u8> {
  base = windy(ragged(seed: 7))
  var world = base.future()
  world.set_dampness(Region.around(Point(64, 65)), 3)
  world.save_changes(base)
}

test "a change save loads after its base's wind and rules have changed, and has its own" {
  loaded = World.load_changes(damp_corner_save(), ragged(seed: 7))
  expect loaded.rules == Rules { spread: 0.2 } and loaded.wind == Wind { east: 0.5 }
  expect loaded.cell(Point(64, 65)) == Cell { fuel: 5, planted: 5, dampness: 3 }
}

// Worlds that differ from a base in just its seed, its count of ticks or the dampness at a point.
fn wrong_bases(base: World, point: Point) -> List<World> {
  var later = base.future(), damper = base.future()
  later.step()
  cell = base.cell(point) else panic("it's on the map")
  damper.set_dampness(Region.around(point), (cell.dampness + 1) % 8)
  [base.future(1), later, damper]
}

test "a base serves just if it has the same cells, seed and ticks, in any weather" (seed: u64) {
  set_time_limit(120s)
  var rng = random.new(seed)
  var base = any_world(edit rng, 67, 5)
  play(edit base, any_actions(edit rng, base.bounds(), rng.below(4)))
  var world = base.future()
  play(edit world, any_actions(edit rng, world.bounds(), 4))
  save = world.save_changes(base)

  var other = reloaded(base)
  if rng.chance(0.7) { other.rules = any_rules(edit rng) }
  if rng.chance(0.7) { other.wind = any_wind(edit rng) }
  expect World.load_changes(save, other) == world

  for wrong in wrong_bases(other, any_point_on(edit rng, other.bounds())) {
    expect World.load_changes(save, wrong) fails :wrong_base
  }
}

test "a base that differs in more than its wind and rules is the wrong base, in either weather" {
  base = ragged(seed: 7)
  save = each(damp_corner_save(), base.future(1).save_changes(base))
  var replanted = base.future(), alight = base.future()
  replanted.plant(Region.around(Point(0, 0)), 4)
  alight.ignite(Region.around(Point(64, 0)))
  var others = wrong_bases(base, each(Point(0, 0), Point(64, 65)))
  others.append([replanted, alight, ragged(seed: 8)])
  for side in [66, 1] { others.push(World(side, side, 7, _ => Ground { fuel: 5 })) }

  for other in others {
    expect World.load_changes(save, other) fails :wrong_base
    expect World.load_changes(save, windy(other)) fails :wrong_base
  }
}

test "a change save needs its base, and a full save has none" {
  expect World.load(ragged().save_changes(ragged()), 65, 66) fails :wrong_base
  expect World.load_changes(ragged().save(), ragged()) fails :wrong_base
}

test "a base of another size is refused, even if it has as many tiles" {
  (width, height) = each((66, 66), (65, 65), (1, 1))
  expect ragged().save_changes(World(width, height, 1, _ => Ground { fuel: 5 })) fails :wrong_base
}

// A game that makes every public call, for released.sh to release. A release proves `World.new` and
// `each_cell` again for each closure that they're given, so it gives them several kinds.

import random
import wildfire { Cell, Ground, Point, Region, Rules, Wind, World }

type Found { point: Point }

fn maps() -> List<World> {
  var rng = random.new(1)
  rows = List.filled(70, List.filled(130, Ground { fuel: 4, dampness: 2 }))
  lake = Region(20, 20, 40, 40)
  [
    World(130, 70, 7, _ => Ground { fuel: 6 }),
    World(130, 70, 7, point => rows[point.y][point.x]),
    World(130, 70, 7, _ => Ground { fuel: rng.below(8), dampness: rng.below(3) }),
    World(130, 70, 7, point => {
      if lake.has(point) { return Ground { fuel: 0, dampness: 7 } }
      Ground { fuel: (5.0 + 3.0 * F64(point.x).sin()).to_int_clamped(0, 7) }
    }),
  ]
}

fn play(edit world: World) {
  (world.wind, world.rules) = (Wind { east: 0.5 }, Rules { embers: 0.01 })
  world.plant(Region.around(Point(60, 60), 3), 7)
  world.ignite(Region.around(Point(60, 60), 3))
  world.extinguish(Region(57, 57, 59, 59))
  world.thin(Region(70, 0, 80, 70), 2)
  world.set_dampness(Region(50, 50, 55, 70), 5)
  world.cut_firebreak([Point(100, 0), Point(100, 69)], radius: 1)
  world.cut_firebreak([Point(-1, 0)]) catch off_map { Console.print("{off_map}") }

  var redrawn = Region.around(Point(60, 60))
  for _ in 0..10 {
    for region in world.step() { redrawn = redrawn.hull(region) }
    world.step_every_tile()
  }

  is_safe = redrawn.intersection(Region(110, 0, 130, 70)).is_empty()
  Console.print("Seed {world.seed}, tick {world.ticks}: the town is safe: {is_safe}")
}

fn look(world: World) {
  var cells = List<Cell>()
  world.each_cell(world.bounds(), (_, cell) => cells.push(cell))
  Console.print(
    "{world.burning_cells()} of {cells.size} cells burn, in {world.awake_tiles()} tiles"
  )
  world.each_cell(Region(0, 0, 1, 1), (point, cell) => {
    Console.print("{cell} is drawn as it's read: {world.cell(point) == cell}")
  })

  world.each_cell(world.bounds(), (point, cell) => {
    if cell.is_burning() { fail Found { point } }
  }) catch found {
    Console.print("The first fire is at {found.point}")
  }

  forecast = world.future(1).forecast(20, futures: 3)
  burned = forecast.regions().sum(region => forecast.mean_burned(region))
  Console.print("In {forecast.futures} futures, {burned} cells burn")
  Console.print("The risk is {forecast.risk(Point(68, 60))}")
}

fn save_and_load(world: World, base: World) {
  from_full = World.load(world.save(), 130, 70)
  from_changes = World.load_changes(world.save_changes(base), base)
  Console.print("Both saves load the world: {from_full == world and from_changes == world}")
  _ = World.load(world.save(), 1, 1) catch reason { Console.print("{reason}") }
}

fn main() {
  for base in maps() {
    var world = base.future()
    play(edit world)
    look(world)
    save_and_load(world, base)
  }
}

import random { Rng }
import wildfire { Point, Region, World }
import ./games { Action, any_actions, any_world }
import ./helpers { cells_of }
import ./model { Model }

fn apply(action: Action, edit plain: Model) {
  match action {
    :wait => {}
    :ignite(region) => plain.edit_cells(region, (edit cell) => {
      if cell.fuel > 0 and cell.burn_age == 0 { cell.burn_age = 1 }
    })
    :extinguish(region) => plain.edit_cells(region, (edit cell) => { cell.burn_age = 0 })
    :plant(region, fuel) => plain.plant(region, fuel)
    :thin(region, amount) => plain.edit_cells(region, (edit cell) => {
      cell.fuel -= min(amount, cell.fuel)
      if cell.fuel == 0 { cell.burn_age = 0 }
    })
    :set_dampness(region, level) =>
      plain.edit_cells(region, (edit cell) => { cell.dampness = level })
    :set_weather(rules, wind) => (plain.rules, plain.wind) = (rules, wind)
    :cut_firebreak(path, radius) => plain.cut_firebreak(path, radius)
    :switch_to_future(number) => plain.switch_to_future(number)
  }
}

// Plays a random game in both, and compares them after every tick.
fn compare(edit rng: Rng, edit world: World, ticks: Size) {
  var plain = Model.of(world)
  for action in any_actions(edit rng, world.bounds(), ticks) {
    action.apply(edit world)
    apply(action, edit plain)
    expect world.step() == plain.step()
    expect cells_of(world) == plain.cells
    expect world.burning_cells() == plain.cells.count(cell => cell.burn_age > 0)
  }

  // `cell` has its own way of reading a tile.
  for i, cell in plain.cells {
    expect world.cell(Point(i % plain.width, i / plain.width)) == cell
  }
}

test "every cell and changed region agrees with the plain model after every tick" (seed: u64) {
  set_time_limit(120s)
  var rng = random.new(seed)
  (width, height) = [(72, 70), (135, 6), (5, 135), (128, 3), (64, 65)][rng.below(5)]
  var world = any_world(edit rng, width, height)
  compare(edit rng, edit world, 40)
}

// A step hands its tiles out in parts, and settles each part's rolls in batches.
test "a map with fire in several parts and batches agrees with the plain model" (seed: u64) {
  set_time_limit(120s)
  var rng = random.new(seed)
  (width, height) = [(2, 1700), (1700, 2)][rng.below(2)]
  var world = any_world(edit rng, width, height)
  for _ in 0..100 {
    world.ignite(Region.around(Point(rng.below(width), rng.below(height)), 1))
  }

  world.step()
  compare(edit rng, edit world, 8)
}

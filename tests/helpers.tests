import wildfire { Cell, Extent, Ground, Point, Region, Rules, World }

pub fn forest(width: Extent, height: Extent, seed: u64 = 1) -> World {
  World(width, height, seed, _ => Ground { fuel: 7 })
}

// Four tiles, of which three reach past the map.
pub fn ragged(seed: u64 = 1) -> World { World(65, 66, seed, _ => Ground { fuel: 5 }) }

// The same world, with a wind and a rule that aren't the defaults. tests/format.tests keeps a save
// that was made with just these.
pub fn windy(take world: World) -> World {
  (world.rules.spread, world.wind.east) = (0.2, 0.5)
  world
}

pub fn run(edit world: World, ticks: Size) {
  for _ in 0..ticks { world.step() }
}

// Burns up the fuel of some regions, and no other.
pub fn burn_out(edit world: World, regions: [Region]) {
  world.rules = Rules { spread: 0.0, burn: 1.0, regrowth: 0.0, embers: 0.0 }
  for region in regions { world.ignite(region) }
  run(edit world, 7)
}

pub fn count(world: World, matches: fn(Point, Cell) -> Bool) -> Int {
  var found = 0
  world.each_cell(world.bounds(), (point, cell) => { found += Int(matches(point, cell)) })
  found
}

// Whether a count is within five standard deviations of its mean.
pub fn is_likely(wins: Int, tries: Int, chance: F64) -> Bool {
  mean = F64(tries) * chance
  (F64(wins) - mean).abs() <= 5.0 * (mean * (1.0 - chance)).sqrt()
}

pub fn cells_of(world: World) -> List<Cell> {
  var cells = List<Cell>()
  world.each_cell(world.bounds(), (_, cell) => cells.push(cell))
  cells
}

import wildfire { Cell, Extent, Ground, Point, World }

pub fn forest(width: Extent, height: Extent, seed: u64 = 1) -> World {
  World(width, height, seed, _ => Ground { fuel: 7 })
}

pub fn run(edit world: World, ticks: Size) {
  for _ in 0..ticks { world.step() }
}

pub fn count(world: World, matches: fn(Point, Cell) -> Bool) -> Int {
  var found = 0
  world.each_cell(world.bounds(), (point, cell) => { found += Int(matches(point, cell)) })
  found
}

// Whether a count is within five standard deviations of its mean.
pub fn is_likely(wins: Int, tries: Int, chance: F64) -> Bool {
  mean = F64(tries) * chance
  (F64(wins) - mean).abs() <= 5.0 * (mean * (1.0 - chance)).sqrt()
}

pub fn cells_of(world: World) -> List<Cell> {
  var cells = List<Cell>()
  world.each_cell(world.bounds(), (_, cell) => cells.push(cell))
  cells
}

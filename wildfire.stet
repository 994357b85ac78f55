// Spreads fire, smoke and regrowth across millions of cells. README.md has the rules of a tick.

pub module

import ./bits/levels
import ./map/cell as cells
import ./map/geometry
import ./map/grid as grids { Grid }

pub type Cell = cells.Cell
pub type Extent = grids.Extent
pub type Ground = cells.Ground
pub type Level = levels.Level
pub type Point = geometry.Point
pub type Region = geometry.Region

pub type World { seed: u64, grid: Grid }

// Makes a fully grown map with no fire. `ground_at` is called once for each cell.
pub fn World.new(
  width: Extent,
  height: Extent,
  seed: u64,
  ground_at: fn(Point) -> Ground,
) -> World {
  World { seed, grid: Grid(width, height, ground_at) }
}

pub fn World.bounds(self) -> Region { @grid.bounds() }

// Returns none for a point that's off the map.
pub fn World.cell(self, point: Point) -> Cell? {
  claim (result is not none) == @bounds().has(point)

  // A cell without fuel never burns.
  claim if result is some(cell) and cell.fuel == 0 { cell.burn_age == 0 and not cell.is_burning() }
  claim if result is some(cell) { 0 <= cell.fuel <= cell.planted }

  @grid.cell(point)
}

// Visits the cells of a region that are on the map, row by row. It's quicker than calling `cell`
// for each.
pub fn World.each_cell<E>(self, region: Region, visit: fn(Point, Cell) fails E) fails E {
  @grid.each_cell(region, visit)
}

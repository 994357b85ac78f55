// What proofs see of a map from one of its tiles. None of this is compiled.

import ../../bits/plane { side }
import ../cell { Cell }
import ../geometry { Point }
import ../grid { Grid }
import ../tile { Tile }

pub spec data Patch { grid: Grid, column: Int, row: Int }

pub spec fn Patch.of(grid: Grid, index: Size) -> Patch {
  opaque

  claim identical(result.grid, grid)
  claim result.column == index % grid.tiling.columns and result.row == index / grid.tiling.columns
  claim if index < grid.tiles.size { result.has_tile() and result.index() == index }

  Patch { grid, column: index % grid.tiling.columns, row: index / grid.tiling.columns }
}

pub spec fn Patch.has_tile(self) -> Bool { @grid.tiling.has_tile(@column, @row) }

pub spec fn Patch.index(self) -> Size {
  if @has_tile() { @grid.tiling.number(@column, @row) } else { 0 }
}

pub spec fn Patch.moved(self, dx: Int, dy: Int) -> Patch {
  Patch { grid: @grid, column: @column + dx, row: @row + dy }
}

// The cell at (x, y) from the tile's north-west corner. It may be in another tile.
pub spec fn Patch.at(self, x: Int, y: Int) -> Cell {
  opaque

  claim result.fuel <= result.planted and (result.burn_age == 0 or result.fuel > 0)

  @grid.at(@column * side + x, @row * side + y)
}

pub spec fn Patch.is_on_map(self, x: Int, y: Int) -> Bool {
  @grid.bounds().covers(@column * side + x, @row * side + y)
}

// Whether a tile has the cells of this one.
pub spec fn Patch.shows(self, tile: Tile) -> Bool {
  every y in 0..64 {
    every x in 0..64 { tile.at(x, y) == @at(x, y) }
  }
}

// Whether a cell's neighbor at (dx, dy) is burning, and isn't cut off by two bare cells that touch
// at a corner.
pub spec fn Patch.exposes(self, x: Int, y: Int, dx: Int, dy: Int) -> Bool {
  opaque

  @at(x + dx, y + dy).burn_age > 0
    and (dx == 0 or dy == 0 or @at(x + dx, y).fuel > 0 or @at(x, y + dy).fuel > 0)
}

// Whether row y has no fire, even just beyond the tile's sides.
pub spec fn Patch.is_dark(self, y: Int) -> Bool {
  opaque

  every x in -1..65 { @at(x, y).burn_age == 0 }
}

pub proof fn own_cells(patch: Patch) {
  claim every y in 0..64 {
    every x in 0..64 {
      patch.at(x, y)
        == if patch.has_tile() { patch.grid.tiles[patch.index()].at(x, y) } else { Cell {} }
    }
  }
}

// The cells around a tile are on the rims of the tiles around it.
pub proof fn cells_around(patch: Patch) {
  claim every x in 0..64 { patch.at(x, -1) == patch.moved(0, -1).at(x, 63) }
  claim every x in 0..64 { patch.at(x, 64) == patch.moved(0, 1).at(x, 0) }
  claim every y in 0..64 { patch.at(-1, y) == patch.moved(-1, 0).at(63, y) }
  claim every y in 0..64 { patch.at(64, y) == patch.moved(1, 0).at(0, y) }
  claim patch.at(-1, -1) == patch.moved(-1, -1).at(63, 63)
    and patch.at(64, -1) == patch.moved(1, -1).at(0, 63)
  claim patch.at(-1, 64) == patch.moved(-1, 1).at(63, 0)
    and patch.at(64, 64) == patch.moved(1, 1).at(0, 0)
}

// A cell is the same whether it's found from the map's corner or from a tile's.
pub proof fn same_cell(grid: Grid, point: Point, dx: Int, dy: Int) {
  spec index = grid.tiling.tile_of(point.x, point.y)

  require index >= 0

  claim Patch.of(grid, index).at(point.x % 64 + dx, point.y % 64 + dy)
    == grid.at(point.x + dx, point.y + dy)
}

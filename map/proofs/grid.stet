part of grid

pub proof fn tiles_are_valid(grid: Grid) {
  require grid.has_valid_cells()

  claim every index, tile in grid.tiles { tile.has_valid_cells(grid.tiling, index) } by {
    prove every y in 0..64 {
      every x in 0..64 { tile.at(x, y).is_valid(grid.tiling.has_cell(index, x, y)) }
    } by {
      point = grid.tiling.point_in(index, x, y)
      prove grid.at(point.x, point.y).is_valid(grid.bounds().has(point))
    }
  }
}

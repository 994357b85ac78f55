// What the plain rules imply. None of this is compiled.

import ../map/direction { Direction }
import ../map/geometry { Point }
import ../map/grid { Grid }
import ../map/proofs/patch { Patch, same_cell }
import ./embers { Ember }
import ./plain
import ./tick { Tick }

// Whether a cell is burning, or one of its neighbors is. A diagonal one only counts if one of the
// two cells between them has fuel.
pub spec fn is_exposed(grid: Grid, x: Int, y: Int) -> Bool {
  any dx in -1..2 {
    any dy in -1..2 { is_exposed_from(grid, x, y, dx, dy) }
  }
}

pub spec fn is_exposed_from(grid: Grid, x: Int, y: Int, dx: Int, dy: Int) -> Bool {
  opaque

  grid.at(x + dx, y + dy).burn_age > 0
    and (dx == 0 or dy == 0 or grid.at(x + dx, y).fuel > 0 or grid.at(x, y + dy).fuel > 0)
}

pub proof fn only_beside_fire(tick: Tick, grid: Grid, point: Point) {
  require tick.burning.has_no_embers(), plain.next_cell(tick, grid, point).burn_age > 0

  claim is_exposed(grid, point.x, point.y)

  prove every ember: Ember { not plain.is_thrown(tick, grid, 0, grid.tiles.size, ember) } by {
    prove every index in 0..grid.tiles.size {
      every y in 0..64 {
        not plain.is_thrown_from_row(tick, Patch.of(grid, index), ember, y)
      }
    }
  }

  prove plain.before_embers(tick, grid, point).burn_age > 0

  (patch, x, y) =
    (Patch.of(grid, grid.tiling.tile_of(point.x, point.y)), point.x % 64, point.y % 64)
  prove patch.at(x, y).burn_age > 0 or plain.catches(tick, patch, x, y)
  prove patch.at(x, y).burn_age == 0 or is_exposed_from(grid, point.x, point.y, 0, 0)

  prove every source: Direction {
    patch.exposes(x, y, source.dx, source.dy)
      == is_exposed_from(grid, point.x, point.y, source.dx, source.dy)
  } by {
    same_cell(grid, point, source.dx, 0)  // The cell between them in this row.
    same_cell(grid, point, 0, source.dy)  // The one in this column.
  }
}

// A tick leaves no cell that loading would refuse.
pub proof fn cells_stay_valid(tick: Tick, grid: Grid, next: Grid) {
  require grid.has_valid_cells(), next.tiling == grid.tiling
  require every point: Point {
    next.at(point.x, point.y) == plain.next_cell(tick, grid, point)
  }

  claim next.has_valid_cells()

  prove every point: Point {
    plain.next_cell(tick, grid, point).is_valid(grid.bounds().has(point))
  } by {
    cell_stays_valid(tick, grid, point)
  }
}

proof fn cell_stays_valid(tick: Tick, grid: Grid, point: Point) {
  require grid.at(point.x, point.y).is_valid(grid.bounds().has(point))

  claim plain.next_cell(tick, grid, point).is_valid(grid.bounds().has(point))

  index = grid.tiling.tile_of(point.x, point.y)
  if index >= 0 {
    (patch, x, y) = (Patch.of(grid, index), point.x % 64, point.y % 64)
    prove plain.stepped(tick, patch, x, y).is_valid(grid.bounds().has(point))
  }
}

// A tick only depends on a map's cells, and not on how they're stored.
pub proof fn only_cells_matter(tick: Tick, grid: Grid, other: Grid, point: Point) {
  require have_same_cells(grid, other)

  claim plain.next_cell(tick, grid, point) == plain.next_cell(tick, other, point)

  tile = grid.tiling.tile_of(point.x, point.y)
  prove plain.before_embers(tick, grid, point) == plain.before_embers(tick, other, point) by {
    if tile >= 0 { same_tile(tick, grid, other, tile) }
  }

  prove every index in 0..grid.tiles.size {
    every ember: Ember {
      plain.is_thrown_from(tick, Patch.of(grid, index), ember)
        == plain.is_thrown_from(tick, Patch.of(other, index), ember)
    }
  } by {
    same_tile(tick, grid, other, index)
  }

  prove every ember: Ember {
    plain.is_thrown(tick, grid, 0, grid.tiles.size, ember)
      == plain.is_thrown(tick, other, 0, other.tiles.size, ember)
  }
}

pub spec fn have_same_cells(grid: Grid, other: Grid) -> Bool {
  grid.tiling == other.tiling
    and every point: Point { grid.at(point.x, point.y) == other.at(point.x, point.y) }
}

proof fn same_tile(tick: Tick, grid: Grid, other: Grid, index: Size) {
  require have_same_cells(grid, other), index < grid.tiles.size

  spec first = Patch.of(grid, index)
  spec second = Patch.of(other, index)
  claim every y in 0..64 {
    every x in 0..64 {
      plain.stepped(tick, first, x, y) == plain.stepped(tick, second, x, y)
    }
  }

  claim every ember: Ember {
    plain.is_thrown_from(tick, first, ember) == plain.is_thrown_from(tick, second, ember)
  }

  prove every y in -1..65 {
    every x in -1..65 { first.at(x, y) == second.at(x, y) }
  }

  prove every y in 0..64 {
    every x in 0..64 {
      plain.catches(tick, first, x, y) == plain.catches(tick, second, x, y)
    }
  }

  // The same cells catch, so both tiles burn alike.
  prove every y in 0..64 {
    every x in 0..64 {
      plain.burned(tick, first, x, y) == plain.burned(tick, second, x, y)
    }
  }

  // They have the same burn ages and dice, so the same cells throw embers.
  prove every y in 0..64 {
    every x in 0..64 {
      plain.throws(tick, first, x, y) == plain.throws(tick, second, x, y)
    }
  }

  // An ember's flight doesn't depend on the cells.
  prove every ember: Ember {
    every y in 0..64 {
      plain.is_thrown_from_row(tick, first, ember, y)
        == plain.is_thrown_from_row(tick, second, ember, y)
    }
  }
}

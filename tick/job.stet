// What a tile needs to know of the others before it's stepped, and which of its rows could change.

part proofs/job

import ../bits/band
import ../bits/levels { Layer, Levels, row_of }
import ../bits/plane { Offset, is_within }
import ../map/cell { Cell }
import ../map/direction { Step }
import ../map/fire { Fire, Rims }
import ../map/grid { Grid }
import ../map/proofs/patch as patches { Patch }
import ../map/rim { Rim }
import ../map/smoke { Smoke, SmokeRims }
import ../map/tile { Tile }
import ./border as borders { Border, each_corner }
import ./drift

pub type Job {
  pub readonly index: Size,
  pub readonly fire_rows: u64,
  pub readonly smoke_rows: u64,
  pub readonly border: Border,
  pub readonly smoke_border: SmokeRims,
  pub readonly patch: ProofOnly<Patch>,  // The map as it was when the tick began.
}
  claim @patch.has_tile() and @patch.index() == @index
  claim is_fire_around(@border, @patch) and is_smoke_around(@smoke_border, @patch)

  // A row that it leaves out has no fire, or no smoke, in it or beside it.
  claim has_fire_rows(@fire_rows, @patch) and has_smoke_rows(@smoke_rows, @patch)
  claim is_within(@fire_rows, @smoke_rows)

// The tile works on `least_rows`, besides those that could change.
pub inline fn Job.new(grid: Grid, index: Size, least_rows: u64) -> Job {
  claim result.index == index and identical(result.patch, Patch.of(grid, index))

  tile = grid.tiles[index]
  spec patch = Patch.of(grid, index)
  (column, row) = (index % grid.tiling.columns, index / grid.tiling.columns)
  (border, smoke_border) = (fire_around(grid, column, row), smoke_around(grid, column, row))
  prove patch.shows(tile) by { patches.own_cells(patch) }
  fire_rows = rows_at_risk(tile, border, proof_only(patch)) | least_rows
  smoke_rows = rows_near_smoke(tile, smoke_border, proof_only(patch)) | fire_rows
  Job { index, fire_rows, smoke_rows, border, smoke_border, patch: proof_only(patch) }
}

inline fn rows_at_risk(tile: Tile, border: Border, patch: ProofOnly<Patch>) -> u64 {
  proved require patch.shows(tile) and is_fire_around(border, patch)
  claim has_fire_rows(result, patch) by { sees_fire(border, tile, patch) }

  border.rows_at_risk(tile.fire().burning_rows)
}

inline fn rows_near_smoke(tile: Tile, outside: SmokeRims, patch: ProofOnly<Patch>) -> u64 {
  proved require patch.shows(tile) and is_smoke_around(outside, patch)
  claim has_smoke_rows(result, patch)

  (rim, smoky_rows) = (outside.nonzero(), tile.smoke().smoky_rows)
  proof sees_smoke(outside, tile, patch)
  prove every y in -1..65 { rim.is_in_row(smoky_rows, y) or is_clear(patch, y) } by {
    prove outside.row(tile.smoke().bands, y).nonzero() == 0
  }

  rim.rows_reached(smoky_rows)
}

inline fn fire_around(grid: Grid, column: Int, row: Int) -> Border {
  spec patch = Patch { grid, column, row }
  claim is_fire_around(result, patch)

  var border = Border((dx, dy) => fire_rims(grid, column + dx, row + dy))
  prove are_edges_right(border, patch) by { patches.cells_around(patch) }
  each_corner((dx, dy) => look_past(edit border, grid, column, row, dx, dy))
  border
}

inline fn look_past(
  edit border: Border,
  grid: Grid,
  column: Int,
  row: Int,
  east: Step,
  south: Step,
) {
  spec patch = Patch { grid, column, row }
  proved require are_edges_right(border, patch) and east != 0 and south != 0
  claim are_edges_right(border, patch) and shows_way_in(border, patch, east, south)
  claim every dx: Step {
    every dy: Step {
      if shows_way_in(old border, patch, dx, dy) { shows_way_in(border, patch, dx, dy) }
    }
  }

  proof patches.cells_around(patch)
  border.look_past(east, south, (dx, dy, x, y) => has_fuel(grid, column + dx, row + dy, x, y))
}

inline fn smoke_around(grid: Grid, column: Int, row: Int) -> SmokeRims {
  claim is_smoke_around(result, Patch { grid, column, row }) by {
    patches.cells_around(Patch { grid, column, row })
  }

  drift.border((dx, dy) => smoke_rims(grid, column + dx, row + dy))
}

// These three are blank beyond the map's edges.
inline fn fire_rims(grid: Grid, column: Int, row: Int) -> Rims {
  spec patch = Patch { grid, column, row }
  claim every x in 0..64 {
    tells(result.burning.north, result.fueled.north, x, patch.at(x, 0))
  }

  claim every x in 0..64 {
    tells(result.burning.south, result.fueled.south, x, patch.at(x, 63))
  }

  claim every y in 0..64 {
    tells(result.burning.west, result.fueled.west, y, patch.at(0, y))
  }

  claim every y in 0..64 {
    tells(result.burning.east, result.fueled.east, y, patch.at(63, y))
  }

  proof patches.own_cells(patch)
  tile = grid.tile_at(column, row) else return Rims {}
  proof rims_of_fire(tile)
  tile.fire().rims
}

inline fn has_fuel(grid: Grid, column: Int, row: Int, x: Offset, y: Offset) -> Bool {
  spec patch = Patch { grid, column, row }
  claim result == (patch.at(x, y).fuel > 0)

  grid.tile_at(column, row) is some(tile) and tile.tinder(x, y).fuel > 0
}

inline fn smoke_rims(grid: Grid, column: Int, row: Int) -> SmokeRims {
  spec patch = Patch { grid, column, row }
  claim every i in 0..64 {
    result.north().at(i) == patch.at(i, 0).smoke and result.south().at(i) == patch.at(i, 63).smoke
  }

  claim every i in 0..64 {
    result.west().at(i) == patch.at(0, i).smoke and result.east().at(i) == patch.at(63, i).smoke
  }

  proof patches.own_cells(patch)
  tile = grid.tile_at(column, row) else return SmokeRims {}
  proof rims_of_smoke(tile.smoke())
  tile.smoke().rims
}

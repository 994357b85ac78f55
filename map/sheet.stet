// A tile's cells written out in full, with nothing packed, shared or summed up. A save is made of
// these, so it doesn't depend on how a tile is stored. One that's read from a save may hold
// anything.

part proofs/sheet

import ../bits/levels { Levels }
import ../bits/plane { Offset, side }
import ./cell { Cell }
import ./geometry { Region }
import ./tiling { is_part }

pub type Rows = [Levels; side]

const blank: Rows = [levels.zeros; side]

pub data Sheet {
  fuel: Rows = blank,
  planted: Rows = blank,
  dampness: Rows = blank,
  burn_age: Rows = blank,
  smoke: Rows = blank,
}

pub fn Sheet.at(self, x: Offset, y: Offset) -> Cell {
  Cell {
    fuel: @fuel[y].at(x),
    planted: @planted[y].at(x),
    dampness: @dampness[y].at(x),
    burn_age: @burn_age[y].at(x),
    smoke: @smoke[y].at(x),
  }
}

// A sheet whose cells are all alike, for a tile that covers `area` of the map. Any that are past
// the map's edges are blank.
pub fn Sheet.filled(cell: Cell, area: Region) -> Sheet {
  proved require is_part(area)
  claim every y in 0..64 {
    every x in 0..64 {
      result.at(x, y) == if is_on_map(area, x, y) { cell } else { Cell {} }
    }
  }

  var sheet = Sheet {}
  for y in 0..side {
    cells = cells_on_map(area, y)
    sheet.fuel[y] = Levels.filled(cell.fuel).only(cells)
    sheet.planted[y] = Levels.filled(cell.planted).only(cells)
    sheet.dampness[y] = Levels.filled(cell.dampness).only(cells)
    sheet.burn_age[y] = Levels.filled(cell.burn_age).only(cells)
    sheet.smoke[y] = Levels.filled(cell.smoke).only(cells)
  }

  sheet
}

// Checks a row at a time, for a tile that covers `area` of the map.
pub fn Sheet.has_invalid_cell(self, area: Region) -> Bool {
  proved require is_part(area)
  claim result == not @has_valid_cells(area)

  for y in 0..side {
    if @invalid_cells(y, cells_on_map(area, y)) != 0 { return true }
  }

  false
}

pub spec fn Sheet.has_valid_cells(self, area: Region) -> Bool {
  every y in 0..64 {
    every x in 0..64 { @at(x, y).is_valid(is_on_map(area, x, y)) }
  }
}

pub spec fn is_on_map(area: Region, x: Int, y: Int) -> Bool {
  x < area.right - area.left and y < area.bottom - area.top
}

inline fn Sheet.invalid_cells(self, y: Offset, on_map: u64) -> u64 {
  claim every x in 0..64 {
    has_bit(result, x) == not @at(x, y).is_valid(has_bit(on_map, x))
  }

  (fuel, planted, age, smoke) = (@fuel[y], @planted[y], @burn_age[y], @smoke[y])
  overgrown = planted.below(fuel)
  unfueled = age.nonzero() & ~fuel.nonzero()
  smokeless = Levels.filled(1).below(age) & smoke.below(Levels.filled(7))
  off_map = (planted.nonzero() | @dampness[y].nonzero() | smoke.nonzero()) & ~on_map
  overgrown | unfueled | smokeless | off_map
}

pub inline fn cells_on_map(area: Region, y: Offset) -> u64 {
  proved require is_part(area)
  claim every x in 0..64 { has_bit(result, x) == is_on_map(area, x, y) }

  if y < area.bottom - area.top { plane.span(0, area.right - area.left - 1) } else { 0 }
}

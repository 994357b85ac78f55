// The bytes of one tile's cells. If they're all alike, that's one cell's five levels. Otherwise
// it's the rows of each of the five layers, with a run of equal rows written once.

part proofs/sheets

import ../bits/levels { Level, Levels }
import ../bits/plane { Offset, side }
import ../map/cell { Cell }
import ../map/geometry { Region }
import ../map/sheet as sheets { Rows, Sheet }
import ../map/tile { Tile }
import ../map/tiling { is_part }

const layers = 5

// A count of rows, and the three words that each of them has.
const run_size = 25

// The tile covers `area` of the map. Quiet, level ground needs no sheet, and gives the same bytes.
pub fn encode_tile(tile: Tile, area: Region) -> List<u8> {
  proved require is_part(area)
  claim result == encode(tile.sheet(), area)

  cell = tile.level_cell(area) else return encode(tile.sheet(), area)
  proof sheets.same_sheet(tile.sheet(), Sheet.filled(cell, area))
  encode_cell(cell)
}

pub fn encode(sheet: Sheet, area: Region) -> List<u8> {
  proved require is_part(area)
  claim describes(result, area, sheet)
  claim result.size <= 8000

  cell = sheet.at(0, 0)
  if sheet == Sheet.filled(cell, area) { return encode_cell(cell) }

  var bytes = List<u8>()
  put_rows(edit bytes, sheet.fuel)
  put_rows(edit bytes, sheet.planted)
  put_rows(edit bytes, sheet.dampness)
  put_rows(edit bytes, sheet.burn_age)
  put_rows(edit bytes, sheet.smoke)
  prove has_rows(rows_in(bytes), sheet)
  bytes
}

fn encode_cell(cell: Cell) -> List<u8> {
  [u8(cell.fuel), u8(cell.planted), u8(cell.dampness), u8(cell.burn_age), u8(cell.smoke)]
}

fn put_rows(edit bytes: List<u8>, rows: Rows) {
  proved require are_runs(bytes)
  claim are_runs(bytes) and rows_in(bytes) == rows_in(old bytes) + rows
  claim bytes.size <= old bytes.size + side * run_size

  var first = 0
  for y in 0..side {
    invariant 0 <= first <= y and (y < side or first == side)
    invariant every row in first..y { rows[row] == rows[row + 1] and rows[row] == rows[min(y, 63)] }
    invariant are_runs(bytes) and rows_in(bytes) == rows_in(old bytes) + rows[..first]
    invariant bytes.size <= old bytes.size + first * run_size

    if y + 1 < side and rows[y + 1] == rows[y] { continue }
    put_run(edit bytes, u8(y + 1 - first), rows[y])
    first = y + 1
  }
}

inline fn put_run(edit bytes: List<u8>, count: u8, row: Levels) {
  claim bytes.size == old bytes.size + run_size
  claim rows_in(bytes) == rows_in(old bytes) + repeated(row, count)
  claim if are_runs(old bytes) and count > 0 { are_runs(bytes) }

  bytes.push(count)
  bytes.put_le64(row.ones)
  bytes.put_le64(row.twos)
  bytes.put_le64(row.fours)
}

// Returns none unless the bytes describe cells that the tile could have.
pub fn decode(bytes: [u8], area: Region) -> Sheet? {
  proved require is_part(area)
  claim if result is some(sheet) {
    sheet.has_valid_cells(area) and describes(bytes, area, sheet)
  }

  claim if describes_valid_cells(bytes, area) { result is not none }

  sheet = if bytes.size == layers {
    Sheet.filled(try read_cell(bytes), area)
  } else {
    try read_runs(bytes)
  }

  if sheet.has_invalid_cell(area) { none } else { sheet }
}

fn read_cell(bytes: [u8]) -> Cell? {
  require bytes.size == layers

  Cell {
    fuel: try Level.of(bytes[0]),
    planted: try Level.of(bytes[1]),
    dampness: try Level.of(bytes[2]),
    burn_age: try Level.of(bytes[3]),
    smoke: try Level.of(bytes[4]),
  }
}

fn read_runs(bytes: [u8]) -> Sheet? {
  claim (result is not none) == (are_runs(bytes) and rows_in(bytes).size == layers * side)
  claim if result is some(sheet) { has_rows(rows_in(bytes), sheet) }

  if bytes.size % run_size != 0 { return none }
  var rows = List<Levels>()
  rows.reserve(layers * side)
  for run in 0..bytes.size / run_size {
    invariant rows == rows_in(bytes[..run * run_size])
    invariant every done in 0..run { bytes[done * run_size] > 0 }

    at = run * run_size
    proof rows_only_grow(bytes, at + run_size)
    if bytes[at] == 0 or bytes[at] > layers * side - rows.size { return none }
    rows.grow_by(bytes[at], Levels {
      ones: bytes.load_le64(at + 1),
      twos: bytes.load_le64(at + 9),
      fours: bytes.load_le64(at + 17),
    })
  }

  if rows.size != layers * side { return none }
  var sheet = Sheet {}
  for y in 0..side {
    sheet.fuel[y] = rows[y]
    sheet.planted[y] = rows[side + y]
    sheet.dampness[y] = rows[2 * side + y]
    sheet.burn_age[y] = rows[3 * side + y]
    sheet.smoke[y] = rows[4 * side + y]
  }

  sheet
}

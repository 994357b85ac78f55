part of sheets

// The rows that some runs make.
spec fn rows_in(bytes: [u8]) -> List<Levels> {
  at = bytes.size - run_size
  if at < 0 { return [] }
  rows_in(bytes[..at]) + repeated(row_at(bytes, at), bytes[at])
}

spec fn row_at(bytes: [u8], at: Int) -> Levels {
  require 0 <= at <= bytes.size - run_size

  Levels {
    ones: bytes.load_le64(at + 1),
    twos: bytes.load_le64(at + 9),
    fours: bytes.load_le64(at + 17),
  }
}

spec fn repeated(row: Levels, count: Int) -> List<Levels> {
  claim result.size == max(count, 0)
  claim every item in result { item == row }

  if count <= 0 { [] } else { repeated(row, count - 1) + [row] }
}

spec fn are_runs(bytes: [u8]) -> Bool {
  bytes.size % run_size == 0 and every run in 0..bytes.size / run_size { bytes[run * run_size] > 0 }
}

proof fn rows_only_grow(bytes: [u8], end: Int) {
  require 0 <= end <= bytes.size, (bytes.size - end) % run_size == 0
  decreases bytes.size

  claim rows_in(bytes[..end]).size <= rows_in(bytes).size

  if end < bytes.size { rows_only_grow(bytes[..bytes.size - run_size], end) }
}

// Whether the bytes take one of the two forms.
pub spec fn is_whole(bytes: [u8]) -> Bool {
  if bytes.size == layers {
    every level in bytes { level <= 7 }
  } else {
    are_runs(bytes) and rows_in(bytes).size == layers * side
  }
}

// The cell that they give at (x, y), for a tile that covers `area`.
pub spec fn cell_in(bytes: [u8], area: Region, x: Offset, y: Offset) -> Cell {
  opaque

  if not is_whole(bytes) { return Cell {} }
  if bytes.size == layers {
    if not sheets.is_on_map(area, x, y) { return Cell {} }
    return Cell {
      fuel: bytes[0],
      planted: bytes[1],
      dampness: bytes[2],
      burn_age: bytes[3],
      smoke: bytes[4],
    }
  }

  rows = rows_in(bytes)
  Cell {
    fuel: rows[y].at(x),
    planted: rows[side + y].at(x),
    dampness: rows[2 * side + y].at(x),
    burn_age: rows[3 * side + y].at(x),
    smoke: rows[4 * side + y].at(x),
  }
}

pub spec fn describes(bytes: [u8], area: Region, sheet: Sheet) -> Bool {
  is_whole(bytes) and every y in 0..64 {
    every x in 0..64 { cell_in(bytes, area, x, y) == sheet.at(x, y) }
  }
}

pub spec fn describes_valid_cells(bytes: [u8], area: Region) -> Bool {
  is_whole(bytes) and every y in 0..64 {
    every x in 0..64 {
      cell_in(bytes, area, x, y).is_valid(sheets.is_on_map(area, x, y))
    }
  }
}

spec fn has_rows(rows: [Levels], sheet: Sheet) -> Bool {
  rows.size == layers * side and every y in 0..64 {
    sheet.fuel[y] == rows[y]
      and sheet.planted[y] == rows[side + y]
      and sheet.dampness[y] == rows[2 * side + y]
      and sheet.burn_age[y] == rows[3 * side + y]
      and sheet.smoke[y] == rows[4 * side + y]
  }
}

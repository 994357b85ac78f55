part of save

// Whether a save is intact, and begins in this way.
spec fn begins(save: [u8], kind: u64, base_check: u64) -> Bool {
  envelope.is_sealed(save) and body_begins(envelope.body_of(save), kind, base_check)
}

spec fn body_begins(body: [u8], kind: u64, base_check: u64) -> Bool {
  body.size >= entries_at and body.load_le64(0) == kind and body.load_le64(8) == base_check
}

pub spec fn header_of(save: [u8]) -> Header? {
  body = envelope.body_of(save)
  if body.size >= entries_at { headers.decode(body[header_at..entries_at]) } else { none }
}

// What `header_of` gives for a save that was written with this header.
pub spec fn read_back(header: Header) -> Header? {
  if header.ticks <= headers.most_ticks { header } else { none }
}

spec fn entries_of(save: [u8]) -> [u8] {
  body = envelope.body_of(save)
  if body.size >= entries_at { body[entries_at..] } else { [] }
}

spec fn list_in(body: [u8]) -> List<Listed> {
  if body.size >= entries_at { entries.listed(body[entries_at..]) } else { [] }
}

spec fn list_of(save: [u8]) -> List<Listed> { entries.listed(entries_of(save)) }

// Whether an entry gives just a tile's cells.
spec fn gives(entry: Listed, tiling: Tiling, tile: Tile) -> Bool {
  opaque

  0 <= entry.index <= Size.largest() and sheets.is_whole(entry.cells) and every y in 0..64 {
    every x in 0..64 {
      sheets.cell_in(entry.cells, tiling.area_of(entry.index), x, y) == tile.at(x, y)
    }
  }
}

// Whether it gives them in just the bytes that `sheets.encode` does.
spec fn is_encoded(entry: Listed, tiling: Tiling, tile: Tile) -> Bool {
  opaque

  0 <= entry.index < tiling.columns * tiling.rows
    and entry.index <= Size.largest()
    and tile.sheet() returns _
    and sheets.encode(tile.sheet(), tiling.area_of(entry.index)) returns _
    and entry.cells == sheets.encode(tile.sheet(), tiling.area_of(entry.index))
}

// Whether the bytes are the entries of a grid's first n tiles.
spec fn are_first_tiles(bytes: [u8], grid: Grid, n: Int) -> Bool {
  list = entries.listed(bytes)
  entries.is_whole(bytes)
    and list.size == n
    and n <= grid.tiles.size
    and every index, entry in list {
      entry.index == index
        and gives(entry, grid.tiling, grid.tiles[index])
        and is_encoded(entry, grid.tiling, grid.tiles[index])
        and gives_valid_cells(entry, grid.tiling)
    }
}

spec fn gives_valid_cells(entry: Listed, tiling: Tiling) -> Bool {
  opaque

  0 <= entry.index < tiling.columns * tiling.rows
    and entry.index <= Size.largest()
    and sheets.describes_valid_cells(entry.cells, tiling.area_of(entry.index))
}

spec fn are_alike(tile: Tile, other: Tile) -> Bool {
  opaque

  every y in 0..64 {
    every x in 0..64 { tile.at(x, y) == other.at(x, y) }
  }
}

// Whether each entry gives its tile's cells.
spec fn lists(list: [Listed], tiling: Tiling, tiles: [Tile]) -> Bool {
  every entry in list {
    0 <= entry.index < tiles.size and gives(entry, tiling, tiles[entry.index])
  }
}

spec fn is_listed(list: [Listed], index: Int) -> Bool {
  any entry in list { entry.index == index }
}

spec fn lists_valid_cells(save: [u8], tiling: Tiling) -> Bool {
  entries.is_whole(entries_of(save))
    and entries.is_in_order(list_of(save))
    and every entry in list_of(save) { gives_valid_cells(entry, tiling) }
}

// Whether `load_full` has to accept it, where the game accepts its size.
pub spec fn is_full(save: [u8], tiling: Tiling) -> Bool {
  opaque

  begins(save, full_kind, 0)
    and lists_valid_cells(save, tiling)
    and list_of(save).size == tiling.columns * tiling.rows
    and every index, entry in list_of(save) { entry.index == index }
}

// Whether `load_changes` has to.
pub spec fn is_changes(save: [u8], tiling: Tiling, base_check: u64) -> Bool {
  opaque

  begins(save, changes_kind, base_check) and lists_valid_cells(save, tiling)
}

// Whether a save gives every cell of a grid.
pub spec fn gives_all(save: [u8], grid: Grid) -> Bool {
  opaque

  list_of(save).size == grid.tiles.size
    and every index, entry in list_of(save) { gives(entry, grid.tiling, grid.tiles[index]) }
}

// Whether it gives the cells of each tile that isn't as it is in `base`.
pub spec fn gives_changes(save: [u8], grid: Grid, base: Grid) -> Bool {
  opaque

  grid.tiling == base.tiling
    and lists(list_of(save), grid.tiling, grid.tiles)
    and every index, tile in grid.tiles {
      is_listed(list_of(save), index) or are_alike(tile, base.tiles[index])
    }
}

// One full save describes just one map.
pub proof fn same_by_full(save: [u8], grid: Grid, other: Grid) {
  require grid.tiling == other.tiling, gives_all(save, grid), gives_all(save, other)

  claim laws.have_same_cells(grid, other)

  prove every index, tile in grid.tiles { are_alike(tile, other.tiles[index]) } by {
    prove gives(list_of(save)[index], grid.tiling, other.tiles[index])
  }
}

// So does one change save, if its bases have the same cells.
pub proof fn same_by_changes(save: [u8], grid: Grid, base: Grid, other: Grid, other_base: Grid) {
  require gives_changes(save, grid, base), gives_changes(save, other, other_base)
  require laws.have_same_cells(base, other_base)

  claim laws.have_same_cells(grid, other)

  tiles_are_alike(base, other_base)
  prove every index, tile in grid.tiles { are_alike(tile, other.tiles[index]) } by {
    prove are_alike(base.tiles[index], other_base.tiles[index])
    if list_of(save).first_where(entry => entry.index == index) is some(entry) {
      prove gives(entry, grid.tiling, tile) and gives(entry, grid.tiling, other.tiles[index])
    } else {
      prove not is_listed(list_of(save), index)
      prove are_alike(tile, base.tiles[index])
        and are_alike(other.tiles[index], other_base.tiles[index])
    }
  }
}

// Whether it's the check of the full save that has this header and these cells.
pub spec fn is_check_of(check: u64, header: Header, grid: Grid) -> Bool {
  any tiles: List<u8> {
    are_first_tiles(tiles, grid, grid.tiles.size)
      and full_check(header, tiles) returns _
      and full_check(header, tiles) == check
  }
}

// One map has just one check.
proof fn same_check(header: Header, grid: Grid, check: u64, other: u64) {
  require is_check_of(check, header, grid), is_check_of(other, header, grid)

  claim check == other

  prove every tiles: List<u8> {
    every others: List<u8> {
      if are_first_tiles(tiles, grid, grid.tiles.size)
          and are_first_tiles(others, grid, grid.tiles.size) {
        tiles == others
      }
    }
  } by {
    same_entries(grid, tiles, others)
  }
}

proof fn same_entries(grid: Grid, tiles: [u8], others: [u8]) {
  require are_first_tiles(tiles, grid, grid.tiles.size),
    are_first_tiles(others, grid, grid.tiles.size)

  claim tiles == others

  entries.same_bytes(tiles, others)
}

// A check depends on the cells, and not on how they're stored.
pub proof fn serves_both(check: u64, header: Header, grid: Grid, other: Grid) {
  require is_check_of(check, header, grid), laws.have_same_cells(grid, other)

  claim is_check_of(check, header, other)

  tiles_are_alike(grid, other)
  prove every tiles: List<u8> {
    if are_first_tiles(tiles, grid, grid.tiles.size) {
      are_first_tiles(tiles, other, other.tiles.size)
    }
  } by {
    prove every index, entry in entries.listed(tiles) {
      gives(entry, other.tiling, other.tiles[index])
        and is_encoded(entry, other.tiling, other.tiles[index])
    } by {
      entry_serves_both(entry, grid.tiling, grid.tiles[index], other.tiles[index])
    }
  }
}

proof fn entry_serves_both(entry: Listed, tiling: Tiling, tile: Tile, other: Tile) {
  require gives(entry, tiling, tile), is_encoded(entry, tiling, tile), are_alike(tile, other)

  claim gives(entry, tiling, other) and is_encoded(entry, tiling, other)

  same_sheet(tile.sheet(), other.sheet())
}

proof fn tiles_are_alike(grid: Grid, other: Grid) {
  require laws.have_same_cells(grid, other)

  claim every index, tile in grid.tiles { are_alike(tile, other.tiles[index]) } by {
    prove every y in 0..64 {
      every x in 0..64 { tile.at(x, y) == other.tiles[index].at(x, y) }
    } by {
      point = grid.tiling.point_in(index, x, y)
      prove grid.at(point.x, point.y) == other.at(point.x, point.y)
    }
  }
}

pub spec fn Loaded.is_from(self, save: [u8]) -> Bool {
  header_of(save) == @header and @grid.tiling == Tiling(@header.width, @header.height)
}

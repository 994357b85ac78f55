// Turns a world into bytes, and back. README.md gives the format, which later versions have to
// read.

part proofs/save

import ../map/grid as grids { Grid }
import ../map/sheet { same_sheet }
import ../map/tile { Tile }
import ../map/tiling as tilings { Tiling }
import ../tick/laws
import ./entries { Entry, Listed }
import ./envelope { SaveError }
import ./header as headers { Header }
import ./sheets

pub data Loaded { header: Header, grid: Grid }

// A body begins with its kind and its base's check, and then has the header and the entries.
const full_kind = 0
const changes_kind = 1
const header_at = 16
const entries_at = header_at + headers.size

pub fn full(header: Header, grid: Grid) -> List<u8> {
  proved require grid.has_valid_cells()
  claim envelope.is_sealed(result) and header_of(result) == read_back(header)
  claim is_full(result, grid.tiling) and gives_all(result, grid)

  envelope.seal(full_body(header, grid))
}

fn full_body(header: Header, grid: Grid) -> List<u8> {
  proved require grid.has_valid_cells()
  claim body_begins(result, full_kind, 0)
  claim headers.decode(result[header_at..entries_at]) == read_back(header)
  claim are_first_tiles(result[entries_at..], grid, grid.tiles.size)

  var body = begin(full_kind, 0, header)
  for index in 0..grid.tiles.size {
    invariant body.size >= entries_at and are_first_tiles(body[entries_at..], grid, index)

    put_tile(edit body, grid, index)
  }

  body
}

// What a change save knows its base by. It's the check that the base's full save would have with an
// untuned header.
pub fn check_of_base(header: Header, grid: Grid) -> u64 {
  proved require grid.has_valid_cells()
  claim is_check_of(result, header.untuned(), grid)

  full_check(header.untuned(), full_body(header, grid)[entries_at..])
}

// Whether a change save that holds `check` was made against this base.
fn is_base_for(check: u64, header: Header, grid: Grid) -> Bool {
  proved require grid.has_valid_cells()
  claim if is_check_of(check, header.untuned(), grid) { result }

  // This doesn't call `check_of_base`, so that an old save's base is still encoded only once.
  body = full_body(header, grid)
  tiles = body[entries_at..]
  untuned = full_check(header.untuned(), tiles)
  proof if is_check_of(check, header.untuned(), grid) {
    same_check(header.untuned(), grid, check, untuned)
  }

  if check == untuned { return true }

  // An old change save holds the check of its base's own full save, with the wind and the rules.
  check == full_check(header, tiles)
}

fn full_check(header: Header, tiles: [u8]) -> u64 {
  envelope.check_for(begin(full_kind, 0, header), tiles)
}

pub fn changes(header: Header, grid: Grid, base: Grid, base_check: u64) -> List<u8> {
  proved require grid.tiling == base.tiling and grid.has_valid_cells()
  claim envelope.is_sealed(result) and header_of(result) == read_back(header)
  claim is_changes(result, grid.tiling, base_check) and gives_changes(result, grid, base)

  var body = begin(changes_kind, base_check, header)
  for index, tile in grid.tiles {
    spec list = list_in(body)

    invariant entries.is_in_order(list) and lists(list, grid.tiling, grid.tiles)
    invariant every entry in list {
      entry.index < index and gives_valid_cells(entry, grid.tiling)
    }

    invariant every done in 0..index {
      is_listed(list, done) or are_alike(grid.tiles[done], base.tiles[done])
    }

    // Most tiles are stored just as the base's are, and then they needn't be unpacked.
    if tile == base.tiles[index] { continue }
    if tile.sheet() != base.tiles[index].sheet() { put_tile(edit body, grid, index) }
  }

  envelope.seal(body)
}

fn begin(kind: u64, base_check: u64, header: Header) -> List<u8> {
  claim result.size == entries_at and body_begins(result, kind, base_check)
  claim headers.decode(result[header_at..entries_at]) == read_back(header)

  var body = List<u8>()
  body.put_le64(kind)
  body.put_le64(base_check)
  body.extend(headers.encode(header))
  body
}

fn put_tile(edit body: List<u8>, grid: Grid, index: Size) {
  proved require index < grid.tiles.size and grid.has_valid_cells()
  proved require body.size >= entries_at and entries.is_whole(body[entries_at..])
  claim (old body).is_prefix_of(body) and entries.is_whole(body[entries_at..])

  claim list_in(body).last() is some(entry)
    and list_in(body) == list_in(old body) + [entry]
    and entry.index == index
    and gives(entry, grid.tiling, grid.tiles[index])
    and is_encoded(entry, grid.tiling, grid.tiles[index])
    and gives_valid_cells(entry, grid.tiling)

  cells = sheets.encode_tile(grid.tiles[index], grid.tiling.area_of(index))
  entries.put(edit body, index, cells)
  proof entries.adds(old body, body, entries_at, index, cells)
  proof grids.tiles_are_valid(grid)
  prove grid.tiles[index].has_valid_cells(grid.tiling, index)
  prove gives_valid_cells(Listed { index, cells }, grid.tiling)
}

// A full save has no base.
data Contents { base_check: u64?, header: Header, entries: [u8] }

fn open(save: [u8]) -> Contents fails SaveError {
  claim if succeeds {
    header_of(save) == result.header and result.entries == entries_of(save)
  }

  claim every check: u64 {
    if header_of(save) is not none and begins(save, changes_kind, check) {
      succeeds and result.base_check == check
    }
  }

  claim if header_of(save) is not none and begins(save, full_kind, 0) {
    succeeds and result.base_check is none
  }

  claim if succeeds { envelope.is_sealed(save) }

  body = envelope.open(save)
  if body.size < entries_at { fail :damaged }
  (kind, base_check) = (body.load_le64(0), body.load_le64(8))
  if not (kind == changes_kind or (kind == full_kind and base_check == 0)) { fail :damaged }
  Contents {
    base_check: if kind == changes_kind { base_check } else { none },
    header: headers.decode(body[header_at..entries_at]) else fail :damaged,
    entries: body[entries_at..],
  }
}

pub fn load_full(save: [u8], max_width: Size, max_height: Size) -> Loaded fails SaveError {
  claim if header_of(save) is some(header) and is_full(save, Tiling(header.width, header.height)) {
    if header.width > max_width or header.height > max_height { fails :too_large } else { succeeds }
  }

  claim if succeeds { result.is_from(save) and gives_all(save, result.grid) }
  claim if succeeds { envelope.is_sealed(save) }
  claim if succeeds { result.grid.is_summed_up() and result.grid.has_valid_cells() }

  contents = open(save)
  header = contents.header
  if contents.base_check is not none { fail :wrong_base }
  if header.width > max_width or header.height > max_height { fail :too_large }

  // No memory is taken for a tile unless the save has bytes for it.
  tiling = Tiling(header.width, header.height)
  listed = entries.split(contents.entries) else fail :damaged
  if tiling.columns.checked_mul(tiling.rows) != listed.size { fail :damaged }
  var tiles = List<Tile>()
  tiles.reserve(listed.size)
  for index, entry in listed {
    invariant tiles.size == index and every done, tile in tiles {
      tile.is_at_rest()
        and tile.has_valid_cells(tiling, done)
        and gives(list_of(save)[done], tiling, tile)
    }

    if entry.index != index { fail :damaged }
    tiles.push(read_tile(entry, tiling))
  }

  Loaded { header, grid: Grid.of_tiles(tiling, tiles) }
}

// The result shares each tile that the save doesn't list with the base.
pub fn load_changes(save: [u8], base_header: Header, base: Grid) -> Loaded fails SaveError {
  proved require base.is_summed_up() and base.has_valid_cells()
  claim every check: u64 {
    if header_of(save) is some(header)
        and Tiling(header.width, header.height) == base.tiling
        and is_changes(save, base.tiling, check)
        and is_check_of(check, base_header.untuned(), base) {
      succeeds
    }
  }

  claim if succeeds {
    result.is_from(save) and gives_changes(save, result.grid, base)
  }

  claim if succeeds { envelope.is_sealed(save) }
  claim if succeeds { result.grid.is_summed_up() and result.grid.has_valid_cells() }

  contents = open(save)
  header = contents.header
  check = contents.base_check else fail :wrong_base
  if not is_base_for(check, base_header, base) { fail :wrong_base }
  if Tiling(header.width, header.height) != base.tiling { fail :damaged }

  listed = entries.split(contents.entries) else fail :damaged
  var tiles = copy base.tiles
  proof grids.tiles_are_valid(base)
  for done, entry in listed {
    invariant lists(list_of(save)[..done], base.tiling, tiles)
    invariant every index, tile in tiles {
      is_listed(list_of(save), index) or identical(tile, base.tiles[index])
    }

    tile = read_tile(entry, base.tiling)
    tiles[entry.index] = tile
  }

  Loaded { header, grid: Grid.of_tiles(base.tiling, tiles) }
}

fn read_tile(entry: Entry, tiling: Tiling) -> Tile fails SaveError {
  proved require tiling.columns * tiling.rows <= Size.largest()
  claim never panics
  claim if succeeds {
    result.is_at_rest() and result.has_valid_cells(tiling, entry.index)
  }

  claim if succeeds { entry.index < tiling.columns * tiling.rows }
  claim if succeeds {
    gives(Listed { index: entry.index, cells: entry.cells }, tiling, result)
  }

  claim if gives_valid_cells(Listed { index: entry.index, cells: entry.cells }, tiling) { succeeds }

  if entry.index >= tiling.count() { fail :damaged }
  Tile.of_sheet(sheets.decode(entry.cells, tiling.area_of(entry.index)) else fail :damaged)
}

// Turns a world into bytes, and back. README.md gives the format, which later versions have to
// read.

import ../map/grid as grids { Grid }
import ../map/tile { Tile }
import ../map/tiling as tilings { Tiling }
import ./entries { Entry }
import ./envelope { SaveError }
import ./header as headers { Header }
import ./sheets

pub data Loaded { header: Header, grid: Grid }

// A body begins with its kind and its base's check, and then has the header and the entries.
const full_kind = 0
const changes_kind = 1
const header_at = 16
const entries_at = header_at + headers.size

pub fn full(header: Header, grid: Grid) -> List<u8> {
  claim envelope.is_sealed(result)

  var body = begin(full_kind, 0, header)
  for index, tile in grid.tiles {
    entries.put(edit body, index, sheets.encode(tile.sheet(), grid.tiling.area_of(index)))
  }

  envelope.seal(body)
}

// `base_check` is the check of the base's full save.
pub fn changes(header: Header, grid: Grid, base: Grid, base_check: u64) -> List<u8> {
  proved require grid.tiling == base.tiling
  claim envelope.is_sealed(result)

  var body = begin(changes_kind, base_check, header)
  for index, tile in grid.tiles {
    sheet = tile.sheet()
    if sheet == base.tiles[index].sheet() { continue }
    entries.put(edit body, index, sheets.encode(sheet, grid.tiling.area_of(index)))
  }

  envelope.seal(body)
}

fn begin(kind: u64, base_check: u64, header: Header) -> List<u8> {
  var body = List<u8>()
  body.put_le64(kind)
  body.put_le64(base_check)
  body.extend(headers.encode(header))
  body
}

// A full save has no base.
data Contents { base_check: u64?, header: Header, entries: [u8] }

fn open(save: [u8]) -> Contents fails SaveError {
  body = envelope.open(save)
  if body.size < entries_at { fail :damaged }
  (kind, base_check) = (body.load_le64(0), body.load_le64(8))
  if not (kind == changes_kind or (kind == full_kind and base_check == 0)) { fail :damaged }
  Contents {
    base_check: if kind == changes_kind { base_check } else { none },
    header: headers.decode(body[header_at..entries_at]) else fail :damaged,
    entries: body[entries_at..],
  }
}

pub fn load_full(save: [u8], max_width: Size, max_height: Size) -> Loaded fails SaveError {
  claim if succeeds { envelope.is_sealed(save) }
  claim if succeeds { result.grid.is_summed_up() and result.grid.is_sound() }

  contents = open(save)
  header = contents.header
  if contents.base_check is not none { fail :wrong_base }
  if header.width > max_width or header.height > max_height { fail :too_large }

  // No memory is taken for a tile unless the save has bytes for it.
  tiling = Tiling(header.width, header.height)
  listed = entries.split(contents.entries) else fail :damaged
  if tiling.columns.checked_mul(tiling.rows) != listed.size { fail :damaged }
  var tiles = List<Tile>()
  tiles.reserve(listed.size)
  for index, entry in listed {
    if entry.index != index { fail :damaged }
    tiles.push(read_tile(entry, tiling))
  }

  Loaded { header, grid: Grid.of_tiles(tiling, tiles) }
}

// The result shares each tile that the save doesn't list with the base.
pub fn load_changes(save: [u8], base: Grid, base_check: u64) -> Loaded fails SaveError {
  proved require base.is_summed_up() and base.is_sound()
  claim if succeeds { envelope.is_sealed(save) }
  claim if succeeds { result.grid.is_summed_up() and result.grid.is_sound() }

  contents = open(save)
  header = contents.header
  if contents.base_check != base_check { fail :wrong_base }
  if Tiling(header.width, header.height) != base.tiling { fail :damaged }

  listed = entries.split(contents.entries) else fail :damaged
  var tiles = copy base.tiles
  proof grids.tiles_fit(base)
  for entry in listed {
    invariant tiles.size == base.tiles.size
    invariant every index, tile in tiles {
      tile.is_at_rest() and grids.fits(base.tiling, index, tile)
    }

    tile = read_tile(entry, base.tiling)
    tiles[entry.index] = tile
  }

  Loaded { header, grid: Grid.of_tiles(base.tiling, tiles) }
}

fn read_tile(entry: Entry, tiling: Tiling) -> Tile fails SaveError {
  proved require tiling.columns * tiling.rows <= Size.largest()
  claim never panics
  claim if succeeds {
    result.is_at_rest() and grids.fits(tiling, entry.index, result)
  }

  claim if succeeds { entry.index < tiling.columns * tiling.rows }

  if entry.index >= tiling.count() { fail :damaged }
  Tile.of_sheet(sheets.decode(entry.cells, tiling.area_of(entry.index)) else fail :damaged)
}

// Turns a world into bytes, and back. README.md gives the format, which later versions have to
// read.

import ../map/grid { Grid }
import ../map/tile { Tile }
import ../map/tiling as tilings { Tiling }
import ./entries { Entry }
import ./envelope { SaveError }
import ./header as headers { Header }
import ./sheets

pub data Loaded { header: Header, grid: Grid }

// A body begins with its kind and its base's check, and then has the header and the entries.
const full_kind = 0
const header_at = 16
const entries_at = header_at + headers.size

pub fn full(header: Header, grid: Grid) -> List<u8> {
  var body = begin(full_kind, 0, header)
  for index, tile in grid.tiles {
    entries.put(edit body, index, sheets.encode(tile.sheet(), grid.tiling.area_of(index)))
  }

  envelope.seal(body)
}

fn begin(kind: u64, base_check: u64, header: Header) -> List<u8> {
  var body = List<u8>()
  body.put_le64(kind)
  body.put_le64(base_check)
  body.extend(headers.encode(header))
  body
}

pub fn load_full(save: [u8], max_width: Size, max_height: Size) -> Loaded fails SaveError {
  body = envelope.open(save)
  if body.size < entries_at { fail :damaged }
  header = headers.decode(body[header_at..entries_at]) else fail :damaged
  if (body.load_le64(0), body.load_le64(8)) != (full_kind, 0) { fail :damaged }
  if header.width > max_width or header.height > max_height { fail :too_large }

  // No memory is taken for a tile unless the save has bytes for it. The entries are in order, so if
  // there are enough and all are on the map, there's one for each tile.
  tiling = Tiling(header.width, header.height)
  listed = entries.split(body[entries_at..]) else fail :damaged
  if tiling.columns.checked_mul(tiling.rows) != listed.size { fail :damaged }
  Loaded { header, grid: Grid.of_tiles(tiling, listed.map(entry => read_tile(entry, tiling))) }
}

fn read_tile(entry: Entry, tiling: Tiling) -> Tile fails SaveError {
  if entry.index >= tiling.count() { fail :damaged }
  Tile.of_sheet(sheets.decode(entry.cells, tiling.area_of(entry.index)) else fail :damaged)
}

// A map's tiles, numbered row by row. Tiles are shared, so a copy of a grid costs one pointer for
// each. Those on the east and south edges may reach past the map, and their cells there stay blank.

import arrays
import bitset { BitSet }
import ../bits/band
import ../bits/levels { LevelBand, Levels }
import ../bits/plane { Plane, side }
import ./cell { Cell, Ground }
import ./fire { Fire }
import ./geometry { Point, Region }
import ./neighborhood { Neighborhood, Strip }
import ./slot { Slot }
import ./tile { Row, Tile }

// A map's width or height, in cells.
pub type Extent = Size where it >= 1

pub type Grid {
  pub readonly width: Extent,
  pub readonly height: Extent,
  pub readonly columns: Extent,
  rows: Extent,
  pub readonly slots: List<Slot>,
  blank: Frozen<Tile>,  // Stands in for the tiles beyond the edges.
  // For each tile that has changed, a region around the change.
  changes: Map<Size, Region> = Map(),
}

Grid is Equal

pub fn Grid.new(width: Extent, height: Extent, ground_at: fn(Point) -> Ground) -> Grid {
  (columns, rows) = (width.ceil_div(side), height.ceil_div(side))
  blank = Frozen.of(Tile.of_rows(_ => Row(Levels.filled(0), Levels.filled(0))))
  var grid = Grid { width, height, columns, rows, slots: [], blank }
  for index in 0..columns * rows {
    area = grid.area_of(index)
    grid.slots.push(Slot(Frozen.of(Tile.of_rows(y => new_row(area, area.top + y, ground_at)))))
  }

  grid
}

fn new_row(area: Region, y: Int, ground_at: fn(Point) -> Ground) -> Row {
  var fuel = Levels.filled(0), dampness = Levels.filled(0)
  if y < area.bottom {
    for x in area.left..area.right {
      ground = ground_at(Point(x, y))
      bit = u64(1) << (x - area.left)
      fuel = fuel.replaced(bit, Levels.filled(ground.fuel))
      dampness = dampness.replaced(bit, Levels.filled(ground.dampness))
    }
  }

  Row(fuel, dampness)
}

pub fn Grid.bounds(self) -> Region { Region(0, 0, @width, @height) }

// The part of the map that a tile covers.
pub fn Grid.area_of(self, index: Size) -> Region {
  left = index % @columns * side
  top = index / @columns * side
  Region(left, top, left + side, top + side).intersection(@bounds())
}

pub fn Grid.index_at(self, point: Point) -> Size {
  require @bounds().has(point)

  point.y / side * @columns + point.x / side
}

pub fn Grid.neighborhood(self, index: Size) -> Neighborhood {
  (column, row) = (index % @columns, index / @columns)
  Neighborhood {
    north: @strip(column, row - 1),
    middle: @strip(column, row),
    south: @strip(column, row + 1),
  }
}

fn Grid.strip(self, column: Int, row: Int) -> Strip {
  Strip {
    west: @tile_at(column - 1, row),
    middle: @tile_at(column, row),
    east: @tile_at(column + 1, row),
  }
}

fn Grid.tile_at(self, column: Int, row: Int) -> read Tile {
  if 0 <= column < @columns and 0 <= row < @rows {
    @tile(row * @columns + column)
  } else {
    @blank.value
  }
}

pub fn Grid.tile(self, index: Size) -> read Tile { @slots[index].tile.value }

pub fn Grid.has_tile(self, column: Int, row: Int) -> Bool {
  0 <= column < @columns and 0 <= row < @rows
}

// A copy of what a fire needs of a tile.
pub fn Grid.fire_of(self, index: Size) -> Fire {
  var copied = Fire()
  copied.edit_bands(plane.all_ones, (place, edit cells) => {
    for k in 0..band.height {
      row = @tile(index).row(place * band.height + k)
      cells.set_row(k, fire.Row(row.fuel, row.age))
      cells.dampness.set_row(k, row.dampness)
    }
  })

  copied
}

pub simd fn Grid.planted_of(self, index: Size) -> [LevelBand; band.count] {
  arrays.filled_by<band.count, LevelBand>(
    place => LevelBand.of_rows(k => @tile(index).row(place * band.height + k).planted)
  )
}

// A tile's new contents, and the region around the cells that differ.
pub type Update { index: Size, slot: Slot, changed: Region }

// Returns none if `next` is the same as the tile that's there, which other worlds can then go on
// sharing. It's apart from `apply` so that tiles can be compared in parallel.
pub simd fn Grid.update_to(self, index: Size, take next: Frozen<Tile>) -> Update? {
  tile = @tile(index)
  differing = plane.of_rows(y => tile.row(y).differing(next.row(y)))
  changed = try region_around(differing, @area_of(index))
  Update { index, slot: Slot(next), changed }
}

// The smallest region that has all the given cells of the tile that covers `area`.
fn region_around(cells: Plane, area: Region) -> Region? {
  columns = plane.columns(cells)
  Region {
    left: area.left + columns.trailing_zeros(),
    top: area.top + (try cells.find_where(row => row != 0)),
    right: area.left + columns.bit_width(),
    bottom: area.top + (try cells.find_last_where(row => row != 0)) + 1,
  }
}

pub fn Grid.apply(edit self, take update: Update) {
  @note_change(update.index, update.changed)
  @slots[update.index] = update.slot
}

fn Grid.note_change(edit self, index: Size, region: Region) {
  edit noted = @changes.get_or_insert(index, region)
  noted = noted.hull(region)
}

// Returns the regions that have changed since the last call.
pub fn Grid.take_changes(edit self) -> List<Region> {
  regions = @changes.values()
  @changes.clear()
  regions
}

// The tiles that have fire or smoke in them, or in a cell beside them.
pub fn Grid.stirred(self) -> BitSet {
  var stirred = BitSet()
  for index, slot in @slots {
    activity = slot.activity
    if not activity.is_stirring { continue }
    (column, row) = (index % @columns, index / @columns)
    west = if activity.at_west and column > 0 { column - 1 } else { column }
    east = if activity.at_east and column + 1 < @columns { column + 1 } else { column }
    north = if activity.at_north and row > 0 { row - 1 } else { row }
    south = if activity.at_south and row + 1 < @rows { row + 1 } else { row }
    for near_row in north..=south {
      for near_column in west..=east { stirred.add(near_row * @columns + near_column) }
    }
  }

  stirred
}

pub fn Grid.cell(self, point: Point) -> Cell? {
  if not @bounds().has(point) { return none }
  @tile(@index_at(point)).row(point.y % side).cell(point.x % side)
}

pub fn Grid.each_cell<E>(self, region: Region, visit: fn(Point, Cell) fails E) fails E {
  area = region.intersection(@bounds())
  for y in area.top..area.bottom {
    var start = area.left
    while start < area.right {
      row = @tile(@index_at(Point(start, y))).row(y % side)
      end = min(start - start % side + side, area.right)
      for x in start..end { visit(Point(x, y), row.cell(x % side)) }
      start = end
    }
  }
}

// The tiles that a region touches, each with the part of the region that's in it.
pub fn Grid.parts_of(self, region: Region) -> List<(Size, Region)> {
  area = region.intersection(@bounds())
  var parts = List<(Size, Region)>()
  if area.is_empty() { return parts }

  for row in area.top / side..area.bottom.ceil_div(side) {
    for column in area.left / side..area.right.ceil_div(side) {
      index = row * @columns + column
      parts.push((index, area.intersection(@area_of(index))))
    }
  }

  parts
}

// The bits of a row that a part of one tile covers.
pub fn mask_of(part: Region) -> u64 { plane.span(part.left % side, (part.right - 1) % side) }

// Replaces each row that a region touches. `change` is also given the row's cells in the region.
pub fn Grid.edit_rows(edit self, region: Region, change: pure fn(Row, u64) -> Row) {
  for (index, part) in @parts_of(region) {
    @note_change(index, part)
    cells = mask_of(part)
    @slots[index].edit_tile((edit tile) => {
      for y in part.top..part.bottom { tile.set_row(y % side, change(tile.row(y % side), cells)) }
    })
  }
}

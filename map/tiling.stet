// How a map is cut into tiles, which are numbered row by row. Those on the east and south edges may
// reach past the map, and their cells there stay blank.

import ../bits/plane { side }
import ./geometry { Point, Region }

// A map's width or height, in cells.
pub type Extent = Size where it >= 1

pub type Tiling {
  width: Extent,
  height: Extent,
  pub readonly columns: Extent,
  pub readonly rows: Extent,
}
  claim @columns == @width.ceil_div(side) and @rows == @height.ceil_div(side)

Tiling is Equal

pub spec fn Tiling.has_tile(self, column: Int, row: Int) -> Bool {
  0 <= column < @columns and 0 <= row < @rows
}

pub spec fn Tiling.number(self, column: Int, row: Int) -> Int {
  opaque

  claim if @has_tile(column, row) {
    0 <= result < @columns * @rows and result % @columns == column and result / @columns == row
  }

  row * @columns + column
}

pub fn Tiling.new(width: Extent, height: Extent) -> Tiling {
  Tiling { width, height, columns: width.ceil_div(side), rows: height.ceil_div(side) }
}

pub fn Tiling.count(self) -> Size { @columns * @rows }

pub fn Tiling.bounds(self) -> Region { Region(0, 0, @width, @height) }

// The part of the map that a tile covers.
pub inline fn Tiling.area_of(self, index: Size) -> Region {
  left = index % @columns * side
  top = index / @columns * side
  Region(left, top, min(left + side, @width), min(top + side, @height))
}

pub inline fn Tiling.index_at(self, point: Point) -> Size {
  require @bounds().has(point)

  claim result == @number(point.x / side, point.y / side)

  point.y / side * @columns + point.x / side
}

// Returns none beyond the map's edges.
pub inline fn Tiling.index_of(self, column: Int, row: Int) -> Size? {
  claim (result is not none) == @has_tile(column, row)
  claim if result is some(index) { index == @number(column, row) }

  if 0 <= column < @columns and 0 <= row < @rows { row * @columns + column } else { none }
}

// Visits the tiles that a region touches, each with the part of the region that's in it.
pub inline fn Tiling.each_part(self, region: Region, visit: fn(Size, Region)) {
  area = region.intersection(@bounds())
  if area.is_empty() { return }

  for row in area.top / side..area.bottom.ceil_div(side) {
    for column in area.left / side..area.right.ceil_div(side) {
      tile = Region(column * side, row * side, (column + 1) * side, (row + 1) * side)
      visit(row * @columns + column, area.intersection(tile))
    }
  }
}

// The columns of its tile that a part covers.
pub fn columns_of(part: Region) -> u64 { plane.span(part.left % side, (part.right - 1) % side) }

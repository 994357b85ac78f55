// How a map is cut into tiles, which are numbered row by row. Those on the east and south edges may
// reach past the map, and their cells there stay blank.

import ../bits/plane { Offset, side }
import ./geometry { Point, Region }

// A map's width or height, in cells.
pub type Extent = Size where it >= 1

pub type Tiling {
  width: Extent,
  height: Extent,
  pub readonly columns: Extent,
  pub readonly rows: Extent,
}
  claim @columns == @width.ceil_div(side) and @rows == @height.ceil_div(side)

Tiling is Equal

pub spec fn Tiling.has_tile(self, column: Int, row: Int) -> Bool {
  0 <= column < @columns and 0 <= row < @rows
}

pub spec fn Tiling.number(self, column: Int, row: Int) -> Int {
  opaque

  claim if @has_tile(column, row) {
    0 <= result < @columns * @rows and result % @columns == column and result / @columns == row
  }

  row * @columns + column
}

// The number of the tile that has a point, or -1 if none does.
pub spec fn Tiling.tile_of(self, x: Int, y: Int) -> Int {
  if x >= 0 and y >= 0 and @has_tile(x / side, y / side) { @number(x / side, y / side) } else { -1 }
}

// Whether the cell at (x, y) within a tile is on the map.
pub spec fn Tiling.has_cell(self, index: Int, x: Int, y: Int) -> Bool {
  index % @columns * side + x < @width and index / @columns * side + y < @height
}

// Where that cell is on the map.
pub spec fn Tiling.point_in(self, index: Int, x: Offset, y: Offset) -> Point {
  opaque

  require 0 <= index < @columns * @rows

  claim @tile_of(result.x, result.y) == index and result.x % side == x and result.y % side == y
  claim @bounds().has(result) == @has_cell(index, x, y)

  Point { x: index % @columns * side + x, y: index / @columns * side + y }
}

pub fn Tiling.new(width: Extent, height: Extent) -> Tiling {
  Tiling { width, height, columns: width.ceil_div(side), rows: height.ceil_div(side) }
}

pub fn Tiling.count(self) -> Size { @columns * @rows }

pub fn Tiling.bounds(self) -> Region { Region(0, 0, @width, @height) }

// The part of the map that a tile covers.
pub inline fn Tiling.area_of(self, index: Size) -> Region {
  claim if index < @columns * @rows { is_part(result) }

  left = index % @columns * side
  top = index / @columns * side
  Region(left, top, min(left + side, @width), min(top + side, @height))
}

pub inline fn Tiling.index_at(self, point: Point) -> Size {
  require @bounds().has(point)

  claim result == @number(point.x / side, point.y / side)

  point.y / side * @columns + point.x / side
}

// Returns none beyond the map's edges.
pub inline fn Tiling.index_of(self, column: Int, row: Int) -> Size? {
  claim (result is not none) == @has_tile(column, row)
  claim if result is some(index) { index == @number(column, row) }

  if 0 <= column < @columns and 0 <= row < @rows { row * @columns + column } else { none }
}

// The columns and rows of the tiles that a region touches.
pub inline fn Tiling.tiles_under(self, region: Region) -> Region {
  area = region.intersection(@bounds())
  if area.is_empty() { return Region(0, 0, 0, 0) }
  Region(area.left / side, area.top / side, area.right.ceil_div(side), area.bottom.ceil_div(side))
}

// The number of one of those tiles, and the part of the region that's in it and on the map.
pub inline fn Tiling.part(self, region: Region, column: Int, row: Int) -> (Size, Region) {
  proved require @tiles_under(region).covers(column, row)
  claim @has_tile(column, row) and result.0 == @number(column, row) and is_part(result.1)
  claim every point: Point {
    (@tile_of(point.x, point.y) == result.0 and part_has(result.1, point.x % side, point.y % side))
      == (@clips(region, point) and point.x / side == column and point.y / side == row)
  }

  tile = Region(column * side, row * side, (column + 1) * side, (row + 1) * side)
  (row * @columns + column, region.intersection(@bounds()).intersection(tile))
}

// Whether a point is both in a region and on the map.
pub spec fn Tiling.clips(self, region: Region, point: Point) -> Bool {
  region.has(point) and @bounds().has(point)
}

// A part has some cells, and they're all in one tile.
pub spec fn is_part(part: Region) -> Bool {
  0 <= part.left < part.right
    and 0 <= part.top < part.bottom
    and part.left / side == (part.right - 1) / side
    and part.top / side == (part.bottom - 1) / side
}

// Whether a part has the cell that's at (x, y) within its tile.
pub spec fn part_has(part: Region, x: Int, y: Int) -> Bool {
  part.left % side <= x <= (part.right - 1) % side
    and part.top % side <= y <= (part.bottom - 1) % side
}

// The columns of its tile that a part covers.
pub fn columns_of(part: Region) -> u64 { plane.span(part.left % side, (part.right - 1) % side) }

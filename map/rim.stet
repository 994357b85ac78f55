import ../bits/band { Band, Place }
import ../bits/plane { side }
import ./direction { Step }

// The outermost cells of a plane. A tile keeps its rims up to date, so that the tiles around it
// needn't read its bands. A column has a bit for each row.
pub data Rim { north: u64 = 0, south: u64 = 0, west: u64 = 0, east: u64 = 0 }

// Whether the rim is right about row y, which holds `cells`.
pub spec fn Rim.matches(self, y: Int, cells: u64) -> Bool {
  has_bit(@west, y) == has_bit(cells, 0)
    and has_bit(@east, y) == has_bit(cells, side - 1)
    and (y != 0 or @north == cells)
    and (y != side - 1 or @south == cells)
}

// Call it for each band that has changed.
pub inline fn Rim.update(edit self, place: Place, cells: Band) {
  claim every y in 0..64 {
    if y / band.height == place {
      @matches(y, cells[y % band.height])
    } else {
      has_bit(@west, y) == has_bit(old @west, y) and has_bit(@east, y) == has_bit(old @east, y)
    }
  }

  claim place == 0 or @north == old @north
  claim place == band.count - 1 or @south == old @south

  @west = band.with_bits(@west, place, band.occupied(band.of_rows(k => cells[k] & 1)))
  @east = band.with_bits(@east, place, band.occupied(band.of_rows(k => cells[k] >> (side - 1))))
  @north = if place == 0 { cells[0] } else { @north }
  @south = if place == band.count - 1 { cells[band.height - 1] } else { @south }
}

// The cells that lie around a tile, given the rims of the tiles at its four sides.
pub inline fn Rim.facing(north: Rim, south: Rim, west: Rim, east: Rim) -> Rim {
  Rim { north: north.south, south: south.north, west: west.east, east: east.west }
}

pub inline fn Rim.union(self, other: Rim) -> Rim {
  Rim {
    north: @north | other.north,
    south: @south | other.south,
    west: @west | other.west,
    east: @east | other.east,
  }
}

// Whether it has either of the two cells at one of its corners.
pub inline fn Rim.has_corner(self, dx: Step, dy: Step) -> Bool {
  (row, y) = if dy < 0 { (@north, 0) } else { (@south, side - 1) }
  (column, x) = if dx < 0 { (@west, 0) } else { (@east, side - 1) }
  plane.is_set(row, x) | plane.is_set(column, y)
}

// Adds either or both of them: the one in its north or south row, and the one in its column.
pub inline fn Rim.add_corner(edit self, dx: Step, dy: Step, in_row: Bool, in_column: Bool) {
  spec end_x = if dx < 0 { 0 } else { 63 }
  spec end_y = if dy < 0 { 0 } else { 63 }
  claim every x in 0..64 {
    has_bit(@north, x) == (has_bit(old @north, x) or (in_row and dy < 0 and x == end_x))
  }

  claim every x in 0..64 {
    has_bit(@south, x) == (has_bit(old @south, x) or (in_row and dy >= 0 and x == end_x))
  }

  claim every y in 0..64 {
    has_bit(@west, y) == (has_bit(old @west, y) or (in_column and dx < 0 and y == end_y))
  }

  claim every y in 0..64 {
    has_bit(@east, y) == (has_bit(old @east, y) or (in_column and dx >= 0 and y == end_y))
  }

  row = u64(Int(in_row)) << (if dx < 0 { 0 } else { side - 1 })
  column = u64(Int(in_column)) << (if dy < 0 { 0 } else { side - 1 })
  if dy < 0 { @north |= row } else { @south |= row }
  if dx < 0 { @west |= column } else { @east |= column }
}

// The rows of a tile that have something in them or beside them, if this rim lies around the tile
// and `rows` have it inside.
pub inline fn Rim.rows_reached(self, rows: u64) -> u64 {
  claim every y in 0..64 {
    has_bit(result, y)
      == (@is_in_row(rows, y - 1) or @is_in_row(rows, y) or @is_in_row(rows, y + 1))
  }

  near = rows | @west | @east
  top = u64(Int(@north != 0))
  bottom = u64(Int(@south != 0)) << (side - 1)
  near | (near <<% 1) | (near >> 1) | top | bottom
}

pub spec fn Rim.is_in_row(self, rows: u64, y: Int) -> Bool {
  if y < 0 { return @north != 0 }
  if y >= side { return @south != 0 }
  has_bit(rows, y) or has_bit(@west, y) or has_bit(@east, y)
}

// One plane's bits for the four cells beside each cell of a band.
pub data Sides { north: Band, south: Band, west: Band, east: Band }

// `above` and `below` are the rows beside the band, and `outside` lies around its tile.
pub inline fn Sides.new(cells: Band, above: u64, below: u64, outside: Rim, place: Place) -> Sides {
  Sides {
    north: band.from_north(cells, above),
    south: band.from_south(cells, below),
    west: band.from_west(cells, outside.west, place),
    east: band.from_east(cells, outside.east, place),
  }
}

import ../bits/plane { Offset, side }
import ./tile { Row, Tile }

pub type Step = Int where -1 <= it <= 1

pub table Direction | dx: Step | dy: Step {
  north_west        | -1       | -1
  north             | 0        | -1
  north_east        | 1        | -1
  west              | -1       | 0
  east              | 1        | 0
  south_west        | -1       | 1
  south             | 0        | 1
  south_east        | 1        | 1
}

// Three tiles side by side.
pub data Strip { west: read Tile, middle: read Tile, east: read Tile }

// A tile and the eight around it.
pub data Neighborhood { north: Strip, middle: Strip, south: Strip }

pub inline fn Neighborhood.center(self) -> read Tile { @middle.middle }

// A plane with a border of one cell from the tiles around it. It's kept three times, shifted by a
// cell each time, so that a row's neighbors in any direction are one word.
pub type Bordered { shifted: [[u64; side + 2]; 3] }

pub inline fn Neighborhood.bordered(self, bits: fn(Row) -> u64) -> Bordered {
  var bordered = Bordered { shifted: [[0; side + 2]; 3] }
  bordered.set_row(0, @north, side - 1, bits)
  for y in 0..side { bordered.set_row(y + 1, @middle, y, bits) }
  bordered.set_row(side + 1, @south, 0, bits)
  bordered
}

inline fn Bordered.set_row(edit self, at: Size, strip: Strip, y: Offset, bits: fn(Row) -> u64) {
  require at < side + 2

  middle = bits(strip.middle.row(y))
  @shifted[0][at] = (middle <<% 1) | (bits(strip.west.row(y)) >> (side - 1))
  @shifted[1][at] = middle
  @shifted[2][at] = (middle >> 1) | (bits(strip.east.row(y)) <<% (side - 1))
}

// Bit x of the result is the cell at (x + dx, y + dy).
pub inline fn Bordered.beside(self, y: Offset, dx: Step, dy: Step) -> u64 {
  @shifted[dx + 1][y + dy + 1]
}

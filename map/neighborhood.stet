import ../bits/plane { Offset, side }
import ./tile { Row, Tile }

pub type Step = Int where -1 <= it <= 1

pub table Direction | dx: Step | dy: Step {
  north_west        | -1       | -1
  north             | 0        | -1
  north_east        | 1        | -1
  west              | -1       | 0
  east              | 1        | 0
  south_west        | -1       | 1
  south             | 0        | 1
  south_east        | 1        | 1
}

// Three tiles side by side.
pub data Strip { west: read Tile, middle: read Tile, east: read Tile }

// A tile and the eight around it.
pub data Neighborhood { north: Strip, middle: Strip, south: Strip }

pub inline fn Neighborhood.center(self) -> read Tile { @middle.middle }

// A plane with a border of one cell from the tiles around it. It's kept three times, shifted by a
// cell each time, so that a row's neighbors in any direction are one word.
pub type Bordered { shifted: [[u64; side + 2]; 3] }

pub inline fn Neighborhood.bordered(self, bits: fn(Row) -> u64) -> Bordered {
  var bordered = Bordered { shifted: [[0; side + 2]; 3] }
  for dx in -1..=1 {
    edit rows = bordered.shifted[dx + 1]
    rows[0] = @north.shifted(side - 1, dx, bits)
    for y in 0..side { rows[y + 1] = @middle.shifted(y, dx, bits) }
    rows[side + 1] = @south.shifted(0, dx, bits)
  }

  bordered
}

// Bit x of the result is the cell at (x + dx, y).
inline fn Strip.shifted(self, y: Offset, dx: Step, bits: fn(Row) -> u64) -> u64 {
  middle = bits(@middle.row(y))
  match dx {
    -1 => (middle <<% 1) | (bits(@west.row(y)) >> (side - 1))
    0 => middle
    1 => (middle >> 1) | (bits(@east.row(y)) <<% (side - 1))
  }
}

// Bit x of the result is the cell at (x + dx, y + dy).
pub inline fn Bordered.beside(self, y: Offset, dx: Step, dy: Step) -> u64 {
  @shifted[dx + 1][y + dy + 1]
}

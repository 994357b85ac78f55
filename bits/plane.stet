// A plane holds one bit for each cell of a tile. Bit x of word y is the cell at (x, y).

// The cells along each side of a tile, which is also the bits in a word.
pub const side = 64

// A cell's column or row within its tile.
pub type Offset = Int where 0 <= it < side

pub type Plane = [u64; side]

pub const all_ones: u64 = 0xffff_ffff_ffff_ffff
pub const empty: Plane = [0; side]

pub inline fn is_set(row: u64, x: Offset) -> Bool { (row >> x) & 1 == 1 }

// Whether each of some cells is one of `others`.
pub spec fn is_within(cells: u64, others: u64) -> Bool { cells & ~others == 0 }

pub proof fn same_bits(cells: u64, others: u64) {
  require every x in 0..64 { has_bit(cells, x) == has_bit(others, x) }

  claim cells == others by bits
}

pub inline fn choose(mask: u64, if_set: u64, if_clear: u64) -> u64 {
  (mask & if_set) | (~mask & if_clear)
}

pub inline fn is_empty(cells: Plane) -> Bool {
  var found: u64 = 0
  for y in 0..side { found |= cells[y] }
  found == 0
}

// A plane that has just one cell.
pub inline fn of_cell(x: Offset, y: Offset) -> Plane {
  var cells = empty
  cells[y] = u64(1) << x
  cells
}

// The bits of a row from `first` to `last`, inclusive.
pub inline fn span(first: Offset, last: Offset) -> u64 {
  claim every x in 0..64 { has_bit(result, x) == (first <= x <= last) }

  (all_ones <<% first) & (all_ones >> (side - 1 - last))
}

// Visits the bits of a word that are set, from the lowest.
pub inline fn each_bit(word: u64, visit: fn(Offset)) {
  var rest = word
  while rest != 0 {
    visit(rest.trailing_zeros())
    rest &= rest - 1
  }
}

// A plane holds one bit for each cell of a tile. Bit x of word y is the cell at (x, y).

// The cells along each side of a tile, which is also the bits in a word.
pub const side = 64

// A cell's column or row within its tile.
pub type Offset = Int where 0 <= it < side

pub type Plane = [u64; side]

pub const all_ones: u64 = 0xffff_ffff_ffff_ffff
pub const empty: Plane = [0; side]

pub inline fn is_set(row: u64, x: Offset) -> Bool { (row >> x) & 1 == 1 }

// Whether each of some cells is one of `others`.
pub spec fn is_within(cells: u64, others: u64) -> Bool { cells & ~others == 0 }

pub proof fn same_bits(cells: u64, others: u64) {
  require every x in 0..64 { has_bit(cells, x) == has_bit(others, x) }

  claim cells == others by bits
}

pub inline fn choose(mask: u64, if_set: u64, if_clear: u64) -> u64 {
  (mask & if_set) | (~mask & if_clear)
}

pub inline fn is_empty(cells: Plane) -> Bool {
  claim if result {
    every y in 0..64 { cells[y] == 0 }
  }

  var found: u64 = 0
  for y in 0..side { found |= cells[y] }

  found == 0
}

// A plane that has just one cell.
pub inline fn of_cell(x: Offset, y: Offset) -> Plane {
  claim every row in 0..64 {
    every column in 0..64 { has_bit(result[row], column) == (column == x and row == y) }
  }

  var cells = empty
  cells[y] = u64(1) << x
  cells
}

// The bits of a row from `first` to `last`, inclusive.
pub inline fn span(first: Offset, last: Offset) -> u64 {
  claim every x in 0..64 { has_bit(result, x) == (first <= x <= last) }

  (all_ones <<% first) & (all_ones >> (side - 1 - last))
}

// The bits of a word that are set, from the lowest.
pub inline fn bits_of(word: u64) -> Bits {
  claim result.word == word and result.passed == 0

  Bits { rest: word, word: proof_only(word), passed: proof_only(0) }
}

pub type Bits {
  rest: u64,
  pub readonly word: ProofOnly<u64>,
  pub readonly passed: ProofOnly<Int>,  // How many bits have been visited or skipped.
}
  claim 0 <= @passed <= side
  claim every x in 0..64 { has_bit(@rest, x) == (x >= @passed and has_bit(@word, x)) }

pub Bits is Iterator {
  inline fn next(edit self) -> Offset? {
    claim @word == old @word
    claim if result is some(x) { has_bit(@word, x) and x >= old @passed and @passed == x + 1 }
    claim every x in old @passed..(result else side) { not has_bit(@word, x) }

    if @rest == 0 { return none }
    x = @rest.trailing_zeros()
    @rest &= @rest - 1
    @passed = proof_only(x + 1)
    x
  }
}

// What a loop over the bits of a word knows about each pass.
pub proof fn lowest_bit(word: u64) {
  require word != 0

  spec (at, rest) = (word.trailing_zeros(), word & (word -% 1))
  claim every y in 0..64 {
    if y < at { not has_bit(word, y) }
  }

  claim has_bit(word, at) and at < rest.trailing_zeros()
  claim every y in 0..64 {
    if y > at { has_bit(rest, y) == has_bit(word, y) }
  }

  claim every y in 0..64 {
    if y < rest.trailing_zeros() { not has_bit(rest, y) }
  }
}

// Arithmetic on 64 small numbers at once. Each number has one bit in each of three words, so a few
// logical operations add, subtract or compare them all.

import masks
import ./band { Band, Lane }
import ./plane { Offset, all_ones, choose, side }

pub const max_level = 7

pub type Level = Int where 0 <= it <= max_level

// A level for each cell of a row.
pub data Levels { ones: u64, twos: u64, fours: u64 }

pub const zeros = Levels { ones: 0, twos: 0, fours: 0 }

pub inline fn Levels.filled(level: Level) -> Levels {
  claim every x in 0..64 { result.at(x) == level }

  Levels {
    ones: if level & 1 != 0 { all_ones } else { 0 },
    twos: if level & 2 != 0 { all_ones } else { 0 },
    fours: if level & 4 != 0 { all_ones } else { 0 },
  }
}

pub inline fn Levels.at(self, x: Offset) -> Level {
  claim result == Int(has_bit(@ones, x)) + 2 * Int(has_bit(@twos, x)) + 4 * Int(has_bit(@fours, x))

  Int(((@ones >> x) & 1) | (((@twos >> x) & 1) << 1) | (((@fours >> x) & 1) << 2))
}

pub proof fn same_levels(row: Levels, other: Levels) {
  require every x in 0..64 { row.at(x) == other.at(x) }

  claim row == other
}

pub inline fn Levels.nonzero(self) -> u64 {
  claim every x in 0..64 { has_bit(result, x) == (@at(x) > 0) }

  @ones | @twos | @fours
}

// Returns the cells whose level is lower here than in `other`.
pub inline fn Levels.below(self, other: Levels) -> u64 {
  claim every x in 0..64 { has_bit(result, x) == (@at(x) < other.at(x)) }

  by_ones = ~@ones & other.ones
  by_twos = choose(@twos ^ other.twos, other.twos, by_ones)
  choose(@fours ^ other.fours, other.fours, by_twos)
}

// Whether no cell's level is higher here than in `other`.
pub spec fn Levels.is_at_most(self, other: Levels) -> Bool {
  every x in 0..64 { @at(x) <= other.at(x) }
}

// Returns the cells whose level isn't the same in `other`.
pub inline fn Levels.differing(self, other: Levels) -> u64 {
  claim every x in 0..64 { has_bit(result, x) == (@at(x) != other.at(x)) }

  (@ones ^ other.ones) | (@twos ^ other.twos) | (@fours ^ other.fours)
}

// Gives `cells` the levels that they have in `other`.
pub inline fn Levels.replaced(self, cells: u64, other: Levels) -> Levels {
  claim every x in 0..64 {
    result.at(x) == if has_bit(cells, x) { other.at(x) } else { @at(x) }
  }

  Levels {
    ones: choose(cells, other.ones, @ones),
    twos: choose(cells, other.twos, @twos),
    fours: choose(cells, other.fours, @fours),
  }
}

// Sets every cell but `cells` to zero.
pub inline fn Levels.only(self, cells: u64) -> Levels {
  claim every x in 0..64 {
    result.at(x) == if has_bit(cells, x) { @at(x) } else { 0 }
  }

  Levels { ones: @ones & cells, twos: @twos & cells, fours: @fours & cells }
}

// Adds one to each of `cells` that isn't at the top level.
pub inline fn Levels.raised(self, cells: u64) -> Levels {
  claim every x in 0..64 {
    result.at(x) == if has_bit(cells, x) and @at(x) < 7 { @at(x) + 1 } else { @at(x) }
  }

  carry = cells & ~(@ones & @twos & @fours)
  Levels {
    ones: @ones ^ carry,
    twos: @twos ^ (carry & @ones),
    fours: @fours ^ (carry & @ones & @twos),
  }
}

// Takes one from each of `cells` that isn't at zero.
pub inline fn Levels.lowered(self, cells: u64) -> Levels {
  claim every x in 0..64 {
    result.at(x) == if has_bit(cells, x) and @at(x) > 0 { @at(x) - 1 } else { @at(x) }
  }

  borrow = cells & @nonzero()
  Levels {
    ones: @ones ^ borrow,
    twos: @twos ^ (borrow & ~@ones),
    fours: @fours ^ (borrow & ~@ones & ~@twos),
  }
}

// Takes `amount` from each of `cells`, or all that it has if that's less.
pub inline fn Levels.lowered_by(self, cells: u64, amount: Level) -> Levels {
  claim every x in 0..64 {
    result.at(x) == if has_bit(cells, x) { max(@at(x) - amount, 0) } else { @at(x) }
  }

  taken = Levels.filled(amount).only(cells)
  from_twos = ~@ones & taken.ones
  from_fours = choose(@twos ^ taken.twos, taken.twos, from_twos)
  difference = Levels {
    ones: @ones ^ taken.ones,
    twos: @twos ^ taken.twos ^ from_twos,
    fours: @fours ^ taken.fours ^ from_fours,
  }

  difference.only(~@below(taken))
}

// A row's levels with a byte for each, which is quicker for going through them one at a time.
pub type LevelBytes = [u8; side]

pub inline fn Levels.bytes(self) -> LevelBytes {
  claim every x in 0..64 { result[x] == @at(x) }

  var bytes = [u8(0); side]
  for x in 0..side {
    bytes[x] = worth(@ones, x, 1) | worth(@twos, x, 2) | worth(@fours, x, 4)
  }

  bytes
}

inline fn worth(row: u64, x: Offset, value: u8) -> u8 {
  if (row >> x) & 1 != 0 { value } else { 0 }
}

pub inline fn Levels.of_bytes(bytes: LevelBytes) -> Levels {
  claim every x in 0..64 { result.at(x) == bytes[x] & 7 }

  Levels {
    ones: masks.bitmask_x64(x => bytes[x] & 1 != 0),
    twos: masks.bitmask_x64(x => bytes[x] & 2 != 0),
    fours: masks.bitmask_x64(x => bytes[x] & 4 != 0),
  }
}

// A level for each cell of a band. Each bit has its own vector.
pub data LevelBand { ones: Band = band.empty, twos: Band = band.empty, fours: Band = band.empty }

pub inline fn LevelBand.of_rows(row_at: fn(Lane) -> Levels) -> LevelBand {
  claim every k in 0..8 { result.row(k) == row_at(k) }

  var levels = LevelBand {}
  for k in 0..band.height { levels.set_row(k, row_at(k)) }
  levels
}

pub inline fn LevelBand.row(self, k: Lane) -> Levels {
  Levels { ones: @ones[k], twos: @twos[k], fours: @fours[k] }
}

pub inline fn LevelBand.set_row(edit self, k: Lane, row: Levels) {
  @ones[k] = row.ones
  @twos[k] = row.twos
  @fours[k] = row.fours
}

pub inline fn LevelBand.nonzero(self) -> Band { band.of_rows(k => @row(k).nonzero()) }

pub inline fn LevelBand.prefetch(self) {
  @ones.prefetch(0)
  @twos.prefetch(0)
  @fours.prefetch(0)
}

// A level for each cell of a tile.
pub type Layer = [LevelBand; band.count]

pub const blank: Layer = [LevelBand {}; band.count]

pub spec fn row_of(layer: Layer, y: Offset) -> Levels {
  layer[y / band.height].row(y % band.height)
}

pub proof fn blank_rows(layer: Layer) {
  claim if every y in 0..64 { row_of(layer, y).nonzero() == 0 } { layer == blank }

  if every y in 0..64 { row_of(layer, y).nonzero() == 0 } {
    prove every place in 0..8 { layer[place] == blank[place] } by {
      prove every k in 0..8 { layer[place].row(k) == zeros } by {
        prove row_of(layer, place * 8 + k).nonzero() == 0
      }
    }
  }
}

pub fn layer_of(rows: [Levels; side]) -> Layer {
  claim every y in 0..64 { row_of(result, y) == rows[y] }

  var layer = blank
  for y in 0..side { set_row(edit layer, y, rows[y]) }
  layer
}

pub inline fn set_row(edit layer: Layer, y: Offset, row: Levels) {
  claim every other in 0..64 {
    row_of(layer, other) == if other == y { row } else { row_of(old layer, other) }
  }

  layer[y / band.height].set_row(y % band.height, row)
}

// A tile's levels in little memory, for those that seldom change. Ground comes in patches, so a row
// of a plane is often the same as the row above it, and then it isn't stored.

part proofs/packed

import ./band { Band, Place }
import ./levels { Layer, LevelBand, Levels, row_of }
import ./plane { Offset, all_ones, side }

// Where to find one plane's rows.
data Runs {
  starts: u64,  // A bit for each row that differs from the one above it, and for the first.
  offset: u8,   // Where its words begin.
}

pub type Packed { ones: Runs, twos: Runs, fours: Runs, words: List<u64> }
  claim @ones.offset == 0 and @twos.offset == @ones.stop() and @fours.offset == @twos.stop()
  claim @words.size == @fours.stop()
  claim has_bit(@ones.starts, 0) and has_bit(@twos.starts, 0) and has_bit(@fours.starts, 0)

// The levels of row y.
pub spec fn Packed.at(self, y: Offset) -> Levels {
  opaque

  Levels {
    ones: @ones.word_in(@words, y),
    twos: @twos.word_in(@words, y),
    fours: @fours.word_in(@words, y),
  }
}

Packed is Equal

pub simd fn Packed.new(layer: Layer) -> Packed {
  claim every y in 0..64 { result.at(y) == row_of(layer, y) }

  ones = Runs { starts: run_starts(place => layer[place].ones), offset: 0 }
  twos = ones.followed_by(run_starts(place => layer[place].twos))
  fours = twos.followed_by(run_starts(place => layer[place].fours))
  var words = List<u64>()
  words.reserve(fours.end())
  ones.store(edit words, y => layer[y / band.height].ones[y % band.height])
  twos.store(edit words, y => layer[y / band.height].twos[y % band.height])
  fours.store(edit words, y => layer[y / band.height].fours[y % band.height])
  Packed { ones, twos, fours, words }
}

// Adds the first row of each run.
inline fn Runs.store(self, edit words: List<u64>, row_at: fn(Offset) -> u64) {
  proved require words.size == @offset and has_bit(@starts, 0)
  proved require every y in 1..64 { has_bit(@starts, y) or row_at(y) == row_at(y - 1) }
  claim words.size == @stop() and (old words).is_prefix_of(words)
  claim every y in 0..64 { @word_in(words, y) == row_at(y) }

  var rest = @starts
  while rest != 0 {
    spec done = rest.trailing_zeros()

    invariant every y in 0..64 {
      if y >= done { has_bit(rest, y) == has_bit(@starts, y) }
    }

    invariant words.size == @offset + bits_below(@starts, done) and (old words).is_prefix_of(words)
    invariant every y in 0..done { @word_in(words, y) == row_at(y) }

    spec start = rest.trailing_zeros()
    proof plane.lowest_bit(rest)
    words.push(row_at(rest.trailing_zeros()))
    rest &= rest - 1
    prove every y in start..rest.trailing_zeros() {
      bits_below(@starts, y + 1) == bits_below(@starts, start) + 1 and row_at(y) == row_at(start)
    }
  }
}

inline fn run_starts(band_at: fn(Place) -> Band) -> u64 {
  claim has_bit(result, 0)
  claim every y in 1..64 {
    has_bit(result, y) or band_at(y / 8)[y % 8] == band_at((y - 1) / 8)[(y - 1) % 8]
  }

  var starts: u64 = 1, above: u64 = 0
  for place in 0..band.count {
    invariant has_bit(starts, 0) and (place == 0 or above == band_at(place - 1)[7])
    invariant every y in 1..place * 8 {
      has_bit(starts, y) or band_at(y / 8)[y % 8] == band_at((y - 1) / 8)[(y - 1) % 8]
    }

    rows = band_at(place)
    shifted = band.from_north(rows, above)
    differing = band.occupied(band.of_rows(k => rows[k] ^ shifted[k]))
    prove every k in 0..8 { has_bit(u64(differing), k) or rows[k] == shifted[k] }
    starts = band.add_bits(starts, place, differing)

    above = rows[band.height - 1]
  }

  starts
}

inline fn Runs.end(self) -> Size {
  claim result == @stop()

  Int(@offset) + @starts.count_ones()
}

inline fn Runs.followed_by(self, starts: u64) -> Runs { Runs { starts, offset: u8(@end()) } }

pub inline fn Packed.row(self, y: Offset) -> Levels {
  claim result == @at(y)

  if @words is [ones, twos, fours] { return Levels { ones, twos, fours } }
  Levels { ones: @word(@ones, y), twos: @word(@twos, y), fours: @word(@fours, y) }
}

pub inline fn Packed.band(self, place: Place) -> LevelBand {
  claim every k in 0..8 { result.row(k) == @at(place * band.height + k) }

  LevelBand { ones: @rows(@ones, place), twos: @rows(@twos, place), fours: @rows(@fours, place) }
}

// Whether its first `height` rows are `row`, and any others are blank. It reads just two of them.
pub inline fn Packed.repeats(self, row: Levels, height: Int) -> Bool {
  proved require 1 <= height <= side
  claim every y in 0..64 {
    if result {
      @at(y) == if y < height { row } else { levels.zeros }
    }
  } by {
    if y < height { same_row(self, 0, y) } else { same_row(self, height, y) }
  }

  starts = @ones.starts | @twos.starts | @fours.starts
  if height == side { return starts == 1 and @row(0) == row }
  starts & ~(u64(1) << height) == 1 and @row(0) == row and @row(height) == levels.zeros
}

pub inline fn Packed.prefetch(self) { @words.prefetch(0) }

pub simd fn Packed.unpacked(self) -> Layer {
  claim every y in 0..64 { row_of(result, y) == @at(y) }

  var layer = levels.blank
  for place in 0..band.count { layer[place] = @band(place) }
  layer
}

inline fn Packed.word(self, runs: Runs, y: Offset) -> u64 {
  proved require runs == @ones or runs == @twos or runs == @fours
  claim never panics
  claim result == runs.word_in(@words, y)

  proof counts_bits(runs.starts, y + 1)
  @words[Int(runs.offset) + (runs.starts <<% (side - 1 - y)).count_ones() - 1]
}

inline fn Packed.rows(self, runs: Runs, place: Place) -> Band {
  proved require runs == @ones or runs == @twos or runs == @fours
  claim every k in 0..8 { result[k] == runs.word_in(@words, place * band.height + k) }

  top = place * band.height
  if (runs.starts >> top) & 0xfe == 0 {
    prove every y in top + 1..top + 8 { not has_bit(runs.starts, y) }

    return [@word(runs, top); band.height]
  }

  band.of_rows(k => @word(runs, top + k))
}

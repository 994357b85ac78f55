// A tile's levels in little memory, for those that seldom change. Ground comes in patches, so a row
// of a plane is often the same as the row above it, and then it isn't stored.

import ./band { Band, Place }
import ./levels { Layer, LevelBand, Levels }
import ./plane { Offset, all_ones, side }

// Where to find one plane's rows.
data Runs {
  starts: u64,  // A bit for each row that differs from the one above it, and for the first.
  offset: u8,   // Where its words begin.
}

pub type Packed { ones: Runs, twos: Runs, fours: Runs, words: List<u64> }

Packed is Equal

pub simd fn Packed.new(layer: Layer) -> Packed {
  ones = Runs { starts: run_starts(place => layer[place].ones), offset: 0 }
  twos = ones.followed_by(run_starts(place => layer[place].twos))
  fours = twos.followed_by(run_starts(place => layer[place].fours))
  var words = List<u64>()
  words.reserve(fours.end())
  plane.each_bit(ones.starts, y => words.push(layer[y / band.height].ones[y % band.height]))
  plane.each_bit(twos.starts, y => words.push(layer[y / band.height].twos[y % band.height]))
  plane.each_bit(fours.starts, y => words.push(layer[y / band.height].fours[y % band.height]))
  Packed { ones, twos, fours, words }
}

inline fn run_starts(band_at: fn(Place) -> Band) -> u64 {
  var starts: u64 = 1, above: u64 = 0
  for place in 0..band.count {
    rows = band_at(place)
    shifted = band.from_north(rows, above)
    starts |= u64(band.occupied(band.of_rows(k => rows[k] ^ shifted[k]))) << (place * band.height)
    above = rows[band.height - 1]
  }

  starts
}

inline fn Runs.end(self) -> Size { Int(@offset) + @starts.count_ones() }

inline fn Runs.followed_by(self, starts: u64) -> Runs { Runs { starts, offset: u8(@end()) } }

pub inline fn Packed.row(self, y: Offset) -> Levels {
  if @words is [ones, twos, fours] { return Levels { ones, twos, fours } }
  Levels { ones: @word(@ones, y), twos: @word(@twos, y), fours: @word(@fours, y) }
}

pub inline fn Packed.band(self, place: Place) -> LevelBand {
  LevelBand { ones: @rows(@ones, place), twos: @rows(@twos, place), fours: @rows(@fours, place) }
}

pub inline fn Packed.prefetch(self) { @words.prefetch(0) }

pub simd fn Packed.unpacked(self) -> Layer {
  var layer = levels.blank
  for place in 0..band.count { layer[place] = @band(place) }
  layer
}

inline fn Packed.word(self, runs: Runs, y: Offset) -> u64 {
  @words[Int(runs.offset) + (runs.starts <<% (side - 1 - y)).count_ones() - 1]
}

inline fn Packed.rows(self, runs: Runs, place: Place) -> Band {
  top = place * band.height
  if (runs.starts >> top) & 0xfe == 0 { return [@word(runs, top); band.height] }
  band.of_rows(k => @word(runs, top + k))
}

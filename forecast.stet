// Where fire went, in each of several futures.

import parallel
import ./bits/dice { Chance }
import ./bits/plane { side }
import ./map/geometry { Point, Region }
import ./map/tiling as tilings { Tiling }
import ./tick/future { Scar }

pub type FutureCount = Size where it >= 1

// It counts the futures in which each cell was on fire, in binary, with a word for each digit of a
// row's counts.
pub type Forecast {
  pub readonly futures: FutureCount,
  tiling: Tiling,
  threatened: List<Size> = [],  // The tiles that fire reached.
  // Where each tile's rows begin in `words`. The first rows are blank, for the tiles that it
  // didn't.
  starts: List<Size>,
  words: List<u64> = [],
  digits: Size,
}

// How many futures' scars are held at once. It's enough to keep a machine's cores busy.
const futures_per_round = 32

// Runs the futures on all cores. It's a plain function so that the package's users, who get
// Forecast's methods, don't get it.
pub fn combine(
  tiling: Tiling,
  futures: FutureCount,
  scars_of: pure fn(Size) -> List<Scar>,
) -> Forecast {
  var forecast = Forecast {
    futures,
    tiling,
    starts: List.filled(tiling.count(), 0),
    digits: futures.bit_width(),
  }

  for first in 0..futures by futures_per_round {
    count = min(futures - first, futures_per_round)
    forecast.add(parallel.filled_by(count, k => scars_of(first + k)))
  }

  forecast
}

// Counts the scars of some futures.
fn Forecast.add(edit self, scars: [List<Scar>]) {
  for future in scars {
    for scar in future {
      if @starts[scar.index] != 0 { continue }
      @threatened.push(scar.index)
      @starts[scar.index] = @threatened.size * side * @digits
    }
  }

  @words.grow_to((@threatened.size + 1) * side * @digits, 0)
  for future in scars {
    for scar in future {
      for y in 0..side {
        start = @starts[scar.index] + y * @digits
        add_one(edit @words[start..start + @digits], scar.cells[y])
      }
    }
  }
}

inline fn add_one(edit counts: [u64], cells: u64) {
  var carry = cells
  for edit digit in counts { (digit, carry) = (digit ^ carry, digit & carry) }
}

// The digits of the counts in one row of the map and one tile, from the lowest.
inline fn Forecast.counts(self, index: Size, y: Int) -> [u64] {
  start = @starts[index] + y % side * @digits
  @words[start..start + @digits]
}

// The share of the futures in which a cell was on fire at any time, including the start.
pub inline fn Forecast.risk(self, point: Point) -> Chance {
  if not @tiling.bounds().has(point) { return 0.0 }
  index = @tiling.index_at(point)
  if @starts[index] == 0 { return 0.0 }

  var times: u64 = 0
  for digit in reverse @counts(index, point.y) {
    times = (times <<% 1) | ((digit >> (point.x % side)) & 1)
  }

  F64(times) / F64(@futures)
}

// How many of a region's cells were on fire at any time, on average.
pub fn Forecast.mean_burned(self, region: Region) -> F64 {
  var burned = 0
  touched = @tiling.tiles_under(region)
  for row in touched.top..touched.bottom {
    for column in touched.left..touched.right {
      (index, part) = @tiling.part(region, column, row)
      if @starts[index] != 0 { burned += @total(index, part) }
    }
  }

  F64(burned) / F64(@futures)
}

// Adds up the counts in a part of one tile.
inline fn Forecast.total(self, index: Size, part: Region) -> Int {
  columns = tilings.columns_of(part)
  var total = 0
  for y in part.top..part.bottom {
    for power, digit in @counts(index, y) { total += (digit & columns).count_ones() << power }
  }

  total
}

// Regions that hold every cell with any risk. They're on the map, and don't overlap.
pub fn Forecast.regions(self) -> List<Region> { @threatened.map(index => @tiling.area_of(index)) }

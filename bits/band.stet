// A band is eight rows of a tile, which fill one vector of 64 bytes. Fire and smoke seldom cover a
// whole tile, so a tick works on just the bands that they reach.

import ./plane { Plane, side }

pub const height = 8

// How many bands a tile has.
pub const count = side / height

// A row's place in its band.
pub type Lane = Int where 0 <= it < height

// A band's place in its tile.
pub type Place = Int where 0 <= it < count

pub type Band = [u64; height]

pub const empty: Band = [0; height]

pub inline fn of_rows(row: fn(Lane) -> u64) -> Band {
  claim every k in 0..8 { result[k] == row(k) }

  var rows = [u64(0); height]
  for k in 0..height { rows[k] = row(k) }
  rows
}

// Bit k of the result says whether row k has any cell.
pub inline fn occupied(cells: Band) -> u8 {
  claim every k in 0..8 { has_bit(u64(result), k) == (cells[k] != 0) }

  var found: u8 = 0
  for k in 0..height {
    found |= if cells[k] != 0 { u8(1) << k } else { 0 }
  }

  found
}

pub inline fn is_empty(cells: Band) -> Bool {
  claim if result {
    every k in 0..8 { cells[k] == 0 }
  }

  occupied(cells) == 0
}

// For each set of lanes, those lanes in order.
const packing_orders = make_packing_orders()

fn make_packing_orders() -> [[u8; height]; 256] {
  var orders = [[u8(0); height]; 256]
  for lanes in 0..256 {
    var packed = 0
    for k in 0..height {
      if (lanes >> k) & 1 == 0 { continue }
      orders[lanes][packed] = u8(k)
      packed += 1
    }
  }

  orders
}

// The build checks the table, so that proofs can rely on it.
const is_packing_right: Bool = packs_lanes(packing_orders)

fn packs_lanes(orders: [[u8; height]; 256]) -> Bool {
  claim if result {
    every lanes: u8 { packs(orders[lanes], lanes) }
  }

  every lanes in 0..256 { packs(orders[lanes], u8(lanes)) }
}

fn packs(order: [u8; height], lanes: u8) -> Bool {
  size = lanes.count_ones()
  (every at in 0..height { order[at] < height }) and every k in 0..height {
    ((lanes >> k) & 1 == 1) == any at in 0..height { at < size and order[at] == k }
  }
}

// Lists the lanes whose bits are set, followed by zeros.
pub inline fn packing_order(lanes: u8) -> Band {
  claim every at in 0..8 { result[at] < 8 }
  claim every k in 0..8 {
    has_bit(u64(lanes), k) == any at in 0..8 { at < lanes.count_ones() and result[at] == k }
  }

  prove is_packing_right
  prove packs(packing_orders[lanes], lanes)
  of_rows(k => u64(packing_orders[lanes][k]))
}

// Lane k of the result is lane `order[k]` of `rows`. With AVX-512, it's one instruction.
pub inline fn shuffled(rows: Band, order: Band) -> Band {
  claim every k in 0..8 {
    if order[k] < 8 { result[k] == rows[Int(order[k])] }
  }

  of_rows(k => rows[Int(order[k] & 7)])
}

expect occupied([0, 5, 0, 0, 1, 0, 0, 1 << 63]) == 0b1001_0010
expect shuffled([10, 11, 12, 13, 14, 15, 16, 17], packing_order(0b1001_0010))[..3] == [11, 14, 17]

// The bands that have any of a tile's `rows`, from north to south.
pub inline fn places(rows: u64) -> Places {
  claim result.rows == rows and result.passed == 0

  Places { rest: rows, rows: proof_only(rows), passed: proof_only(0) }
}

pub type Places {
  rest: u64,
  pub readonly rows: ProofOnly<u64>,
  pub readonly passed: ProofOnly<Int>,  // How many bands have been visited or skipped.
}
  claim 0 <= @passed <= count
  claim every place in 0..8 {
    has_any(@rest, place) == (place >= @passed and has_any(@rows, place))
  }

pub Places is Iterator {
  inline fn next(edit self) -> Place? {
    claim @rows == old @rows
    claim if result is some(place) {
      has_any(@rows, place) and place >= old @passed and @passed == place + 1
    }

    claim every place in 0..8 {
      if old @passed <= place < (result else count) { not has_any(@rows, place) }
    }

    claim count_before(@rows, result else count) == count_before(@rows, old @passed)
    claim if result is some(place) {
      count_before(@rows, @passed) == count_before(@rows, place) + 1
    }

    prove every n in @passed..(if @rest == 0 { count } else { first(@rest) }) + 1 {
      count_before(@rows, n) == count_before(@rows, @passed)
    }

    if @rest == 0 { return none }
    place = first(@rest)

    // `after` clears the lowest bit anyway. Doing that first shows a build that a loop ends.
    @rest = after(@rest & (@rest - 1), place)
    @passed = proof_only(place + 1)
    place
  }
}

// How many of the first n bands have any of a tile's `rows`.
pub spec fn count_before(rows: u64, n: Int) -> Int {
  claim 0 <= result <= max(n, 0)
  claim rows != 0 or result == 0
  claim every place in 0..8 {
    if place < n and has_any(rows, place) { count_before(rows, place) < result }
  }

  if n <= 0 {
    0
  } else {
    count_before(rows, n - 1) + Int(n <= count and has_any(rows, n - 1))
  }
}

// Removes the first band from a tile's `rows`, and returns it. With none left, it gives the last
// band. Fetching the next tile's bands one at a time keeps the processor from waiting for memory.
pub inline fn next_to_fetch(edit rows: u64) -> Place {
  place = first(rows | (1 << (side - 1)))
  rows = after(rows, place)
  place
}

// The first band that has any of a tile's `rows`.
pub inline fn first(rows: u64) -> Place {
  require rows != 0

  claim has_any(rows, result)
  claim every place in 0..8 {
    if place < result { not has_any(rows, place) }
  }

  claim after(rows & (rows -% 1), result) == after(rows, result)

  rows.trailing_zeros() / height
}

pub inline fn has_any(rows: u64, place: Place) -> Bool {
  claim every y in 0..64 {
    if has_bit(rows, y) and y / height == place { result }
  }

  (rows >> (place * height)) & 0xff != 0
}

// Those of a tile's `rows` that come after a band.
pub inline fn after(rows: u64, place: Place) -> u64 {
  claim every other in 0..8 {
    has_any(result, other) == (other > place and has_any(rows, other))
  }

  rows & (~u64(0xff) <<% (place * height))
}

// Replaces a band's eight bits, in a word that has a bit for each row of a tile.
pub inline fn with_bits(word: u64, place: Place, bits: u8) -> u64 {
  claim every y in 0..64 {
    has_bit(result, y)
      == if y / height == place { has_bit(u64(bits), y % height) } else { has_bit(word, y) }
  }

  (word & ~(u64(0xff) << (place * height))) | (u64(bits) << (place * height))
}

// The same, but it keeps those of the band's bits that are set.
pub inline fn add_bits(word: u64, place: Place, bits: u8) -> u64 {
  claim every y in 0..64 {
    has_bit(result, y)
      == (has_bit(word, y) or (y / height == place and has_bit(u64(bits), y % height)))
  }

  word | (u64(bits) << (place * height))
}

// In these four, each cell takes the bit of its neighbor. What comes in from outside the band is a
// row, or a column with a bit for each row of the tile.
pub inline fn from_north(cells: Band, row: u64) -> Band {
  claim every k in 0..8 {
    result[k] == if k == 0 { row } else { cells[k - 1] }
  }

  of_rows(k => if k == 0 { row } else { cells[(k + height - 1) % height] })
}

pub inline fn from_south(cells: Band, row: u64) -> Band {
  claim every k in 0..8 {
    result[k] == if k == 7 { row } else { cells[k + 1] }
  }

  of_rows(k => if k == height - 1 { row } else { cells[(k + 1) % height] })
}

pub inline fn from_west(cells: Band, column: u64, place: Place) -> Band {
  claim every k in 0..8 {
    every x in 0..64 {
      has_bit(result[k], x)
        == if x == 0 { has_bit(column, place * 8 + k) } else { has_bit(cells[k], x - 1) }
    }
  }

  bits = column >> (place * height)
  of_rows(k => (cells[k] <<% 1) | ((bits >> k) & 1))
}

pub inline fn from_east(cells: Band, column: u64, place: Place) -> Band {
  claim every k in 0..8 {
    every x in 0..64 {
      has_bit(result[k], x)
        == if x == 63 { has_bit(column, place * 8 + k) } else { has_bit(cells[k], x + 1) }
    }
  }

  bits = column >> (place * height)
  of_rows(k => (cells[k] >> 1) | ((bits >> k) <<% (side - 1)))
}

// The first row of the next band that has any of `rows`, or `last` if there's none. Where `rows`
// are all that have something in them or beside them, a band that's skipped is blank, and so are
// the rows beside it. So the other bands can be treated as if they touched.
pub inline fn row_below(rows: u64, place: Place, last: u64, first_row: fn(Place) -> u64) -> u64 {
  claim place < 7 or result == last
  claim if place < 7 and has_any(rows, place + 1) { result == first_row(place + 1) }
  claim if place < 7 and not has_any(rows, place + 1) {
    (not has_any(rows, 7) and result == last) or any next in 1..8 {
      next > place and not has_any(rows, next - 1) and result == first_row(next)
    }
  }

  later = after(rows, place)

  // It's read in any case, which costs less than a branch.
  row = first_row(first(if later == 0 { rows } else { later }))
  if later == 0 { last } else { row }
}

pub inline fn of(cells: Plane, place: Place) -> Band { of_rows(k => cells[place * height + k]) }

pub inline fn join(band_at: fn(Place) -> Band) -> Plane {
  claim every y in 0..64 { result[y] == band_at(y / height)[y % height] }

  var cells = plane.empty
  for place in 0..count {
    rows = band_at(place)
    for k in 0..height { cells[place * height + k] = rows[k] }
  }

  cells
}

// A bit for each row of a plane that has any cell.
pub inline fn occupied_rows(cells: Plane) -> u64 {
  claim every y in 0..64 { has_bit(result, y) == (cells[y] != 0) }

  var rows: u64 = 0
  for place in 0..count {
    invariant every y in 0..64 { has_bit(rows, y) == (y < place * height and cells[y] != 0) }

    rows = add_bits(rows, place, occupied(of(cells, place)))
  }

  rows
}

pub inline fn count_cells(cells: Band) -> Int {
  claim 0 <= result <= height * side
  claim result == size_of(cells)

  cells.sum(row => row.count_ones())
}

pub spec fn size_of(cells: Band) -> Int {
  opaque

  claim if every k in 0..8 { cells[k] == 0 } { result == 0 }

  cells.sum(row => row.count_ones())
}

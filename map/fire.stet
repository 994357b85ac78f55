// What a fire needs of a tile, laid out by bands. Only this module can change those cells, so its
// claims hold for every fire.

part proofs/fire

import ../bits/band { Band, Lane, Place }
import ../bits/dice { Dice, Odds }
import ../bits/levels { Layer, Level, LevelBand, Levels, row_of }
import ../bits/plane { Offset, Plane }
import ./activity { Activity }
import ./cell { Cell }
import ./rim { Rim }

// The fuel and the burn ages of one row.
pub type Row { pub readonly fuel: Levels, pub readonly age: Levels }
  claim burns_only_fuel(@fuel, @age)

// No cell burns without fuel. It's the part of `Cell.is_valid` that a row of a fire can keep alone.
pub spec fn burns_only_fuel(fuel: Levels, age: Levels) -> Bool {
  age.nonzero() & ~fuel.nonzero() == 0
}

pub inline fn Row.unlit(fuel: Levels) -> Row { Row { fuel, age: Levels.filled(0) } }

pub inline fn Row.burning(self) -> u64 { @age.nonzero() }

// The cells whose burn age is 4 or more.
pub inline fn Row.blazing(self) -> u64 {
  claim every x in 0..64 { has_bit(result, x) == (@age.at(x) >= 4) }

  @age.fours
}

// The cells that could catch fire.
pub inline fn Row.flammable(self) -> u64 { @fuel.nonzero() & ~@burning() }

// The cells that could grow.
pub inline fn Row.depleted(self, planted: Levels) -> u64 { @fuel.below(planted) & ~@burning() }

pub inline fn Row.regrown(self, cells: u64) -> Row {
  claim if cells == 0 { result == self }

  Row { ..self, fuel: @fuel.raised(cells) }
}

// The row once those of `winners` that could grow have done so.
pub spec fn Row.grown(self, planted: Levels, winners: u64) -> Row {
  opaque

  claim result.age == @age
  claim if @fuel == planted { result == self }
  claim every x in 0..64 {
    result.fuel.at(x)
      == @fuel.at(x) + Int(has_bit(winners, x) and @age.at(x) == 0 and @fuel.at(x) < planted.at(x))
  }

  @regrown(@depleted(planted) & winners)
}

pub inline fn Row.ignited(self, cells: u64) -> Row {
  claim if cells == 0 { result == self }
  claim result.fuel == @fuel and result.burning() == @burning() | (cells & @fuel.nonzero())
  claim every x in 0..64 {
    result.age.at(x)
      == if has_bit(cells, x) and @fuel.at(x) > 0 { max(@age.at(x), 1) } else { @age.at(x) }
  }

  Row { ..self, age: Levels { ..@age, ones: @age.ones | (cells & @flammable()) } }
}

// Ages each fire by a tick. Those in `consumed` use a level of fuel, and go out if it was the last.
pub inline fn Row.burned(self, consumed: u64) -> Row {
  // Fuel at zero doesn't wrap around to the top level.
  claim every x in 0..64 { @fuel.at(x) - 1 <= result.fuel.at(x) <= @fuel.at(x) }
  claim every x in 0..64 {
    (result.fuel.at(x) < @fuel.at(x)) == (has_bit(consumed, x) and @age.at(x) > 0)
  }

  claim every x in 0..64 {
    result.age.at(x)
      == if @age.at(x) > 0 and result.fuel.at(x) > 0 { min(@age.at(x) + 1, 7) } else { 0 }
  }

  fuel = @fuel.lowered(consumed & @burning())
  Row { fuel, age: @age.raised(@burning()).only(fuel.nonzero()) }
}

pub inline fn Row.extinguished(self, cells: u64) -> Row {
  claim if cells == 0 { result == self }

  Row { ..self, age: @age.only(~cells) }
}

pub inline fn Row.refueled(self, cells: u64, level: Level) -> Row {
  claim every x in 0..64 {
    result.fuel.at(x) == if has_bit(cells, x) { level } else { @fuel.at(x) }
  }

  claim every x in 0..64 {
    result.age.at(x) == if has_bit(cells, x) and level == 0 { 0 } else { @age.at(x) }
  }

  claim if cells == 0 { result == self }

  fuel = @fuel.replaced(cells, Levels.filled(level))
  Row { fuel, age: @age.only(fuel.nonzero()) }
}

// Takes fuel from `cells`. A fire goes out only if it's left with none.
pub inline fn Row.thinned(self, cells: u64, amount: Level) -> Row {
  claim every x in 0..64 {
    result.fuel.at(x) == if has_bit(cells, x) { max(@fuel.at(x) - amount, 0) } else { @fuel.at(x) }
  }

  claim every x in 0..64 {
    result.age.at(x) == if result.fuel.at(x) > 0 { @age.at(x) } else { 0 }
  }

  claim if cells == 0 { result == self }

  fuel = @fuel.lowered_by(cells, amount)
  Row { fuel, age: @age.only(fuel.nonzero()) }
}

// The cells that aren't the same in `other`.
pub inline fn Row.differing(self, other: Row) -> u64 {
  claim every x in 0..64 {
    has_bit(result, x) == (@fuel.at(x) != other.fuel.at(x) or @age.at(x) != other.age.at(x))
  }

  @fuel.differing(other.fuel) | @age.differing(other.age)
}

pub type FireBand {
  pub readonly fuel: LevelBand = LevelBand {},
  age: LevelBand = LevelBand {},
  pub dampness: LevelBand = LevelBand {},
}
  claim every k in 0..band.height { burns_only_fuel(@fuel.row(k), @age.row(k)) }

FireBand is Equal

pub inline fn FireBand.row(self, k: Lane) -> Row { Row { fuel: @fuel.row(k), age: @age.row(k) } }

pub inline fn FireBand.set_row(edit self, k: Lane, row: Row) {
  claim @dampness == old @dampness
  claim every j in 0..8 {
    @row(j) == if j == k { row } else { (old self).row(j) }
  }

  @fuel.set_row(k, row.fuel)
  @age.set_row(k, row.age)
}

pub inline fn FireBand.burning(self) -> Band { band.of_rows(k => @row(k).burning()) }

pub inline fn FireBand.blazing(self) -> Band { band.of_rows(k => @row(k).blazing()) }

pub inline fn FireBand.fueled(self) -> Band { band.of_rows(k => @fuel.row(k).nonzero()) }

pub inline fn FireBand.prefetch(self) {
  @fuel.prefetch()
  @age.prefetch()
  @dampness.prefetch()
}

// What the tiles around a fire need to know of it.
pub data Rims { burning: Rim = Rim {}, fueled: Rim = Rim {} }

pub type Fire {
  pub readonly bands: [FireBand; band.count] = [FireBand {}; band.count],
  pub readonly rims: Rims = Rims {},
  pub readonly burning_rows: u64 = 0,  // A bit for each row that has a burning cell.
}
  claim every y in 0..64 {
    has_bit(@burning_rows, y) == (row_in(@bands, y).burning() != 0)
  }
  claim every y in 0..64 { @rims.burning.matches(y, row_in(@bands, y).burning()) }
  claim every y in 0..64 { @rims.fueled.matches(y, row_in(@bands, y).fuel.nonzero()) }

spec fn row_in(bands: [FireBand; band.count], y: Offset) -> Row {
  bands[y / band.height].row(y % band.height)
}

pub spec fn Fire.row(self, y: Offset) -> Row { row_in(@bands, y) }

pub spec fn Fire.dampness_row(self, y: Offset) -> Levels {
  @bands[y / band.height].dampness.row(y % band.height)
}

pub spec fn Fire.is_as_damp_as(self, other: Fire) -> Bool {
  every y in 0..64 { @dampness_row(y) == other.dampness_row(y) }
}

Fire is Equal

pub fn Fire.new() -> Fire { Fire {} }

pub simd fn Fire.unlit(fuel: Layer, dampness: Layer) -> Fire {
  claim every y in 0..64 { result.dampness_row(y) == row_of(dampness, y) }
  claim every y in 0..64 { result.row(y) == Row.unlit(row_of(fuel, y)) }

  var fire = Fire()
  for place in 0..band.count {
    invariant every y in 0..place * 8 { fire.dampness_row(y) == row_of(dampness, y) }
    invariant every y in 0..place * 8 { fire.row(y) == Row.unlit(row_of(fuel, y)) }

    fire.set_band(place, FireBand { fuel: fuel[place], dampness: dampness[place] })
  }

  fire
}

pub fn Fire.of_layers(fuel: Layer, age: Layer, dampness: Layer) -> Fire {
  proved require every y in 0..64 { burns_only_fuel(row_of(fuel, y), row_of(age, y)) }
  claim every y in 0..64 { result.dampness_row(y) == row_of(dampness, y) }
  claim every y in 0..64 {
    result.row(y).fuel == row_of(fuel, y) and result.row(y).age == row_of(age, y)
  }

  var fire = Fire()
  for place in 0..band.count {
    invariant every y in 0..place * 8 { fire.dampness_row(y) == row_of(dampness, y) }
    invariant every y in 0..place * 8 {
      fire.row(y).fuel == row_of(fuel, y) and fire.row(y).age == row_of(age, y)
    }

    fire.set_band(place, FireBand { fuel: fuel[place], age: age[place], dampness: dampness[place] })
  }

  fire
}

pub inline fn Fire.set_band(edit self, place: Place, cells: FireBand) {
  claim @bands == (old @bands).with_item_at(place, cells)
  claim every y in 0..64 {
    @dampness_row(y)
      == if y / 8 == place { cells.dampness.row(y % 8) } else { (old self).dampness_row(y) }
  }

  claim every y in 0..64 {
    @row(y) == if y / 8 == place { cells.row(y % 8) } else { (old self).row(y) }
  }

  burning = cells.burning()
  var rims = @rims
  rims.burning.update(place, burning)
  rims.fueled.update(place, cells.fueled())
  @rims = rims
  @burning_rows = band.with_bits(@burning_rows, place, band.occupied(burning))
  @bands[place] = cells
}

// Replaces each row that's in a band with any of `cells`. `change` is also given the row's part of
// them.
inline fn Fire.edit_rows(edit self, cells: Plane, change: fn(Row, u64) -> Row) {
  chosen_rows = band.occupied_rows(cells)
  prove every y in 0..64 { band.has_any(chosen_rows, y / 8) or cells[y] == 0 }
  prove every y in 0..64 {
    band.has_any(chosen_rows, y / 8) or change(@row(y), cells[y]) == @row(y)
  }

  for place in band.places(chosen_rows) {
    invariant _rest.rows == chosen_rows and @is_as_damp_as(old self)
    invariant every y in 0.._rest.passed * 8 { @row(y) == change((old self).row(y), cells[y]) }
    invariant every y in _rest.passed * 8..64 { @row(y) == (old self).row(y) }

    var rows = copy @bands[place]
    for k in 0..band.height {
      invariant every j in 0..k {
        rows.row(j) == change(@bands[place].row(j), cells[place * 8 + j])
      }

      invariant rows.dampness == @bands[place].dampness
      invariant every j in k..8 { rows.row(j) == @bands[place].row(j) }

      rows.set_row(k, change(rows.row(k), cells[place * band.height + k]))
    }

    prove every y in place * 8..place * 8 + 8 { rows.row(y % 8) == change(@row(y), cells[y]) }
    @set_band(place, rows)
  }
}

pub simd fn Fire.ignite(edit self, cells: Plane) {
  claim @is_as_damp_as(old self)
  claim every y in 0..64 { @row(y) == (old self).row(y).ignited(cells[y]) }

  @edit_rows(cells, (row, chosen) => row.ignited(chosen))
}

pub simd fn Fire.extinguish(edit self, cells: Plane) {
  claim @is_as_damp_as(old self)
  claim every y in 0..64 { @row(y) == (old self).row(y).extinguished(cells[y]) }

  @edit_rows(cells, (row, chosen) => row.extinguished(chosen))
}

pub simd fn Fire.refuel(edit self, cells: Plane, level: Level) {
  claim @is_as_damp_as(old self)
  claim every y in 0..64 { @row(y) == (old self).row(y).refueled(cells[y], level) }

  @edit_rows(cells, (row, chosen) => row.refueled(chosen, level))
}

pub simd fn Fire.thin(edit self, cells: Plane, amount: Level) {
  claim @is_as_damp_as(old self)
  claim every y in 0..64 { @row(y) == (old self).row(y).thinned(cells[y], amount) }

  @edit_rows(cells, (row, chosen) => row.thinned(chosen, amount))
}

pub fn Fire.set_dampness(edit self, dampness: Layer) {
  claim every y in 0..64 { @dampness_row(y) == row_of(dampness, y) }
  claim every y in 0..64 { @row(y) == (old self).row(y) }

  for place in 0..band.count { @bands[place].dampness = dampness[place] }
}

// Adds a level of fuel to each cell that could grow and wins its roll. Returns those cells.
pub simd fn Fire.grow(edit self, planted: Layer, dice: Dice, odds: Odds) -> ignorable Plane {
  claim @burning_rows == old @burning_rows by { plane.same_bits(@burning_rows, old @burning_rows) }
  claim @is_as_damp_as(old self)
  claim every y in 0..64 {
    @row(y) == (old self).row(y).grown(row_of(planted, y), dice.winning(odds, y))
  }

  depleted =
    band.join(place => band.of_rows(k => @bands[place].row(k).depleted(planted[place].row(k))))
  grown = dice.winners(odds, depleted)
  @edit_rows(grown, (row, chosen) => row.regrown(chosen))
  grown
}

pub inline fn Fire.burning(self, place: Place) -> Band {
  claim every k in 0..8 { result[k] == @row(place * 8 + k).burning() }

  // A band with no fire is seldom in the cache, so its rows aren't read.
  if band.has_any(@burning_rows, place) { @bands[place].burning() } else { band.empty }
}

// A cell's fuel, burn age and dampness, which decide whether it can catch.
pub inline fn Fire.tinder(self, x: Offset, y: Offset) -> Cell {
  cells = @bands[y / band.height]
  k = y % band.height
  Cell {
    fuel: cells.fuel.row(k).at(x),
    burn_age: cells.age.row(k).at(x),
    dampness: cells.dampness.row(k).at(x),
  }
}

// How many cells are burning.
pub spec fn Fire.count(self) -> Int { @count_before(band.count) }

// How many cells are burning in the first n bands.
pub spec fn Fire.count_before(self, n: Int) -> Int {
  opaque

  if 0 < n <= band.count { @count_before(n - 1) + band.size_of(@bands[n - 1].burning()) } else { 0 }
}

pub simd fn Fire.burning_cells(self) -> u16 {
  claim never panics
  claim result == @count()

  var cells = 0
  spec var passed = 0
  for place in band.places(@burning_rows) {
    invariant _rest.rows == @burning_rows
      and _rest.passed == passed
      and cells == @count_before(passed)

    proof skipped_count(self, @burning_rows, passed, place)
    cells += band.count_cells(@bands[place].burning())
    spec passed = place + 1
  }

  proof skipped_count(self, @burning_rows, passed, 8)
  u16(cells)
}

pub fn Fire.fuel(self) -> Layer {
  claim every y in 0..64 { row_of(result, y) == @row(y).fuel }

  var fuel = levels.blank
  for place in 0..band.count { fuel[place] = @bands[place].fuel }
  fuel
}

pub inline fn Fire.activity(self) -> Activity {
  claim @burning_rows == 0 or result & activity.stirring != 0
  claim every y in 0..64 {
    every x in 0..64 {
      if has_bit(@row(y).burning(), x) { activity.tells_of(result, x, y) }
    }
  } by {
    activity.tells_of_row(@burning_rows, @rims.burning, @row(y).burning(), x, y)
  }

  activity.of(@burning_rows, @rims.burning)
}

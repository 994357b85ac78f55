// The cells of a 64 by 64 square, as bit planes. Only this module can change them, so the claims on
// its two types hold for every cell of every world.

import ../bits/levels { PlaneLayer, Level, Levels, max_level }
import ../bits/plane { Offset, side }
import ./cell { Cell }

// One row of a tile.
pub type Row {
  pub readonly fuel: Levels,
  pub readonly planted: Levels,
  pub readonly dampness: Levels,
  pub readonly age: Levels,
  pub readonly smoke: Levels,
}
  claim is_sound(@fuel, @planted, @age)

// No cell burns without fuel, and none has more fuel than was planted.
spec fn is_sound(fuel: Levels, planted: Levels, age: Levels) -> Bool {
  age.nonzero() & ~fuel.nonzero() == 0 and planted.below(fuel) == 0
}

// A row that's fully grown, with no fire or smoke.
pub inline fn Row.new(fuel: Levels, dampness: Levels) -> Row {
  Row { fuel, planted: fuel, dampness, age: Levels.filled(0), smoke: Levels.filled(0) }
}

pub inline fn Row.cell(self, x: Offset) -> Cell {
  claim if result.burn_age > 0 { result.fuel > 0 }
  claim result.fuel <= result.planted

  Cell {
    fuel: @fuel.at(x),
    planted: @planted.at(x),
    dampness: @dampness.at(x),
    burn_age: @age.at(x),
    smoke: @smoke.at(x),
  }
}

// The cells that aren't the same in `other`.
pub inline fn Row.differing(self, other: Row) -> u64 {
  claim every x in 0..64 { has_bit(result, x) == (@cell(x) != other.cell(x)) }

  @fuel.differing(other.fuel)
    | @planted.differing(other.planted)
    | @dampness.differing(other.dampness)
    | @age.differing(other.age)
    | @smoke.differing(other.smoke)
}

pub inline fn Row.burning(self) -> u64 { @age.nonzero() }

// The cells whose burn age is 4 or more.
pub inline fn Row.blazing(self) -> u64 { @age.fours }

// The cells that could catch fire.
pub inline fn Row.flammable(self) -> u64 { @fuel.nonzero() & ~@burning() }

// The cells that could grow.
pub inline fn Row.depleted(self) -> u64 { @fuel.below(@planted) & ~@burning() }

pub inline fn Row.regrown(self, cells: u64) -> Row {
  Row { ..self, fuel: @fuel.raised(cells & @depleted()) }
}

pub inline fn Row.ignited(self, cells: u64) -> Row {
  Row { ..self, age: @age.raised(cells & @flammable()) }
}

// Ages each fire by a tick. Those in `consumed` use a level of fuel, and go out if it was the last.
pub inline fn Row.burned(self, consumed: u64) -> Row {
  // Fuel at zero doesn't wrap around to the top level.
  claim every x in 0..64 { @fuel.at(x) - 1 <= result.fuel.at(x) <= @fuel.at(x) }
  claim every x in 0..64 {
    (result.fuel.at(x) < @fuel.at(x)) == (has_bit(consumed, x) and @age.at(x) > 0)
  }

  fuel = @fuel.lowered(consumed & @burning())
  Row { ..self, fuel, age: @age.raised(@burning()).only(fuel.nonzero()) }
}

// Takes the smoke that has drifted here, and adds that of the row's own fires.
pub inline fn Row.smoked(self, drifted: Levels) -> Row {
  Row { ..self, smoke: drifted.replaced(@burning(), Levels.filled(max_level)) }
}

pub inline fn Row.extinguished(self, cells: u64) -> Row { Row { ..self, age: @age.only(~cells) } }

pub inline fn Row.replanted(self, cells: u64, level: Level) -> Row {
  fuel = @fuel.replaced(cells, Levels.filled(level))
  Row { ..self, fuel, planted: @planted.replaced(cells, fuel), age: @age.only(fuel.nonzero()) }
}

pub inline fn Row.dampened(self, cells: u64, level: Level) -> Row {
  Row { ..self, dampness: @dampness.replaced(cells, Levels.filled(level)) }
}

pub type Tile {
  fuel: PlaneLayer = PlaneLayer {},
  planted: PlaneLayer = PlaneLayer {},
  dampness: PlaneLayer = PlaneLayer {},
  age: PlaneLayer = PlaneLayer {},
  smoke: PlaneLayer = PlaneLayer {},
}
  claim every y in 0..side { is_sound(@fuel.row(y), @planted.row(y), @age.row(y)) }

Tile is Equal

pub inline fn Tile.of_rows(row_at: fn(Offset) -> Row) -> Tile {
  var tile = Tile {}
  for y in 0..side { tile.set_row(y, row_at(y)) }
  tile
}

pub inline fn Tile.row(self, y: Offset) -> Row {
  Row {
    fuel: @fuel.row(y),
    planted: @planted.row(y),
    dampness: @dampness.row(y),
    age: @age.row(y),
    smoke: @smoke.row(y),
  }
}

pub inline fn Tile.set_row(edit self, y: Offset, row: Row) {
  @fuel.set_row(y, row.fuel)
  @planted.set_row(y, row.planted)
  @dampness.set_row(y, row.dampness)
  @age.set_row(y, row.age)
  @smoke.set_row(y, row.smoke)
}

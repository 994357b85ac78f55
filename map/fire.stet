// What a fire needs of a tile, laid out by bands. Only this module can change those cells, so its
// claims hold for every fire.

import ../bits/band { Band, Lane, Place }
import ../bits/levels { LevelBand, Levels }
import ../bits/plane { Offset, all_ones }
import ./rim { Rim }

// The fuel and the burn ages of one row.
pub type Row { pub readonly fuel: Levels, pub readonly age: Levels }
  claim is_sound(@fuel, @age)

// No cell burns without fuel.
spec fn is_sound(fuel: Levels, age: Levels) -> Bool { age.nonzero() & ~fuel.nonzero() == 0 }

pub inline fn Row.new(fuel: Levels, age: Levels) -> Row {
  Row { fuel, age: age.only(fuel.nonzero()) }
}

pub inline fn Row.burning(self) -> u64 { @age.nonzero() }

// The cells whose burn age is 4 or more.
pub inline fn Row.blazing(self) -> u64 { @age.fours }

// The cells that could catch fire.
pub inline fn Row.flammable(self) -> u64 { @fuel.nonzero() & ~@burning() }

// The cells that could grow.
pub inline fn Row.depleted(self, planted: Levels) -> u64 { @fuel.below(planted) & ~@burning() }

pub inline fn Row.regrown(self, cells: u64, planted: Levels) -> Row {
  Row { ..self, fuel: @fuel.raised(cells & @depleted(planted)) }
}

pub inline fn Row.ignited(self, cells: u64) -> Row {
  Row { ..self, age: Levels { ..@age, ones: @age.ones | (cells & @flammable()) } }
}

// Ages each fire by a tick. Those in `consumed` use a level of fuel, and go out if it was the last.
pub inline fn Row.burned(self, consumed: u64) -> Row {
  // Fuel at zero doesn't wrap around to the top level.
  claim every x in 0..64 { @fuel.at(x) - 1 <= result.fuel.at(x) <= @fuel.at(x) }
  claim every x in 0..64 {
    (result.fuel.at(x) < @fuel.at(x)) == (has_bit(consumed, x) and @age.at(x) > 0)
  }

  Row(@fuel.lowered(consumed & @burning()), @age.raised(@burning()))
}

pub type FireBand {
  fuel: LevelBand = LevelBand {},
  age: LevelBand = LevelBand {},
  pub dampness: LevelBand = LevelBand {},
}
  claim every k in 0..band.height { is_sound(@fuel.row(k), @age.row(k)) }

pub inline fn FireBand.row(self, k: Lane) -> Row { Row { fuel: @fuel.row(k), age: @age.row(k) } }

pub inline fn FireBand.set_row(edit self, k: Lane, row: Row) {
  @fuel.set_row(k, row.fuel)
  @age.set_row(k, row.age)
}

pub inline fn FireBand.burning(self) -> Band { band.of_rows(k => @row(k).burning()) }

pub inline fn FireBand.fueled(self) -> Band { band.of_rows(k => @fuel.row(k).nonzero()) }

pub inline fn FireBand.prefetch(self) {
  @fuel.prefetch()
  @age.prefetch()
  @dampness.prefetch()
}

// What the tiles around a fire need to know of it.
pub data Rims { burning: Rim = Rim {}, fueled: Rim = Rim {} }

pub type Fire {
  pub readonly bands: [FireBand; band.count] = [FireBand {}; band.count],
  pub readonly rims: Rims = Rims {},
  pub readonly burning_rows: u64 = 0,  // A bit for each row that has a burning cell.
}

pub fn Fire.new() -> Fire { Fire {} }

// Changes each band that has any of `rows`.
pub inline fn Fire.edit_bands(edit self, rows: u64, change: fn(Place, edit FireBand)) {
  var rims = @rims, burning_rows = @burning_rows
  band.each(rows, place => {
    edit cells = @bands[place]
    change(place, edit cells)
    burning = cells.burning()
    burning_rows = band.with_bits(burning_rows, place, band.occupied(burning))
    rims.burning.update(place, burning)
    rims.fueled.update(place, cells.fueled())
  })

  (@rims, @burning_rows) = (rims, burning_rows)
}

pub inline fn Fire.row(self, y: Offset) -> Row { @bands[y / band.height].row(y % band.height) }

pub inline fn Fire.dampness(self, y: Offset) -> Levels {
  @bands[y / band.height].dampness.row(y % band.height)
}

// Sets fire to one cell, if it could catch.
pub simd fn Fire.ignite(edit self, x: Offset, y: Offset) {
  @edit_bands(u64(1) << y, (_, edit cells) => {
    k = y % band.height
    cells.set_row(k, cells.row(k).ignited(u64(1) << x))
  })
}

import ../bits/band { Place }
import ../bits/levels { Layer, Level, LevelBand, Levels, row_of }
import ./activity { Activity }
import ./rim { Rim }

// The rim of each of a layer's planes.
pub data SmokeRims { ones: Rim = Rim {}, twos: Rim = Rim {}, fours: Rim = Rim {} }

// The cells of the rim that have any smoke.
pub inline fn SmokeRims.nonzero(self) -> Rim { @ones.union(@twos).union(@fours) }

pub spec fn SmokeRims.north(self) -> Levels {
  Levels { ones: @ones.north, twos: @twos.north, fours: @fours.north }
}

pub spec fn SmokeRims.south(self) -> Levels {
  Levels { ones: @ones.south, twos: @twos.south, fours: @fours.south }
}

pub spec fn SmokeRims.west(self) -> Levels {
  Levels { ones: @ones.west, twos: @twos.west, fours: @fours.west }
}

pub spec fn SmokeRims.east(self) -> Levels {
  Levels { ones: @ones.east, twos: @twos.east, fours: @fours.east }
}

pub spec fn SmokeRims.matches(self, y: Int, row: Levels) -> Bool {
  @ones.matches(y, row.ones) and @twos.matches(y, row.twos) and @fours.matches(y, row.fours)
}

// These three take the rims to lie around a tile, whose smoke is `bands`.
pub spec fn SmokeRims.row(self, bands: Layer, y: Int) -> Levels {
  opaque

  if y < 0 { return @north() }

  if y > 63 { return @south() }

  row_of(bands, y)
}

// The smoke of a cell that's in the tile, or at one of its sides.
pub spec fn SmokeRims.level(self, bands: Layer, x: Int, y: Int) -> Level {
  opaque

  if 0 <= x < 64 { return @row(bands, y).at(x) }
  if not (0 <= y < 64) { return 0 }
  if x < 0 { return @west().at(y) }

  @east().at(y)
}

// Whether each band that `rows` skips is clear, and so are the rows beside it.
pub spec fn SmokeRims.skips_none(self, bands: Layer, rows: u64) -> Bool {
  every place in 0..8 {
    band.has_any(rows, place)
      or every y in place * 8 - 1..place * 8 + 9 { @row(bands, y) == levels.zeros }
  }
}

// A tile's smoke.
pub type Smoke {
  pub readonly bands: Layer = levels.blank,
  pub readonly rims: SmokeRims = SmokeRims {},
  pub readonly smoky_rows: u64 = 0,  // A bit for each row that has any.
}
  claim every y in 0..64 {
    has_bit(@smoky_rows, y) == (row_of(@bands, y).nonzero() != 0)
  }
  claim every y in 0..64 { @rims.matches(y, row_of(@bands, y)) }

Smoke is Equal

pub fn Smoke.new() -> Smoke { Smoke {} }

pub fn Smoke.of_layer(layer: Layer) -> Smoke {
  claim every y in 0..64 { row_of(result.bands, y) == row_of(layer, y) }

  var smoke = Smoke()
  for place in 0..band.count { smoke.set_band(place, layer[place]) }
  smoke
}

pub inline fn Smoke.set_band(edit self, place: Place, smoke: LevelBand) {
  claim every other in 0..8 {
    @bands[other] == if other == place { smoke } else { (old @bands)[other] }
  }

  var rims = @rims
  rims.ones.update(place, smoke.ones)
  rims.twos.update(place, smoke.twos)
  rims.fours.update(place, smoke.fours)
  @rims = rims
  @smoky_rows = band.with_bits(@smoky_rows, place, band.occupied(smoke.nonzero()))
  @bands[place] = smoke
}

pub inline fn Smoke.activity(self) -> Activity {
  claim every y in 0..64 {
    every x in 0..64 {
      if has_bit(row_of(@bands, y).nonzero(), x) { activity.tells_of(result, x, y) }
    }
  } by {
    activity.tells_of_row(@smoky_rows, @rims.nonzero(), row_of(@bands, y).nonzero(), x, y)
  }

  activity.of(@smoky_rows, @rims.nonzero())
}

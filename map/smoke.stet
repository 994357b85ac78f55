import ../bits/band { Place }
import ../bits/levels { Layer, LevelBand, Levels, row_of }
import ./rim { Rim }

// The rim of each of a layer's planes.
pub data SmokeRims { ones: Rim = Rim {}, twos: Rim = Rim {}, fours: Rim = Rim {} }

// The cells of the rim that have any smoke.
pub inline fn SmokeRims.nonzero(self) -> Rim { @ones.union(@twos).union(@fours) }

pub spec fn SmokeRims.matches(self, y: Int, row: Levels) -> Bool {
  @ones.matches(y, row.ones) and @twos.matches(y, row.twos) and @fours.matches(y, row.fours)
}

// A tile's smoke.
pub type Smoke {
  pub readonly bands: Layer = levels.blank,
  pub readonly rims: SmokeRims = SmokeRims {},
  pub readonly smoky_rows: u64 = 0,  // A bit for each row that has any.
}
  claim every y in 0..64 {
    has_bit(@smoky_rows, y) == (row_of(@bands, y).nonzero() != 0)
  }
  claim every y in 0..64 { @rims.matches(y, row_of(@bands, y)) }

Smoke is Equal

pub fn Smoke.new() -> Smoke { Smoke {} }

pub inline fn Smoke.set_band(edit self, place: Place, smoke: LevelBand) {
  claim every other in 0..8 {
    @bands[other] == if other == place { smoke } else { (old @bands)[other] }
  }

  var rims = @rims
  rims.ones.update(place, smoke.ones)
  rims.twos.update(place, smoke.twos)
  rims.fours.update(place, smoke.fours)
  @rims = rims
  @smoky_rows = band.with_bits(@smoky_rows, place, band.occupied(smoke.nonzero()))
  @bands[place] = smoke
}

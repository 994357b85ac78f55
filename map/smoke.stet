import ../bits/band { Place }
import ../bits/levels { Layer, LevelBand }
import ./rim { Rim }

// The rim of each of a layer's planes.
pub data SmokeRims { ones: Rim = Rim {}, twos: Rim = Rim {}, fours: Rim = Rim {} }

// The cells of the rim that have any smoke.
pub inline fn SmokeRims.nonzero(self) -> Rim { @ones.union(@twos).union(@fours) }

// A tile's smoke.
pub type Smoke {
  pub readonly bands: Layer = levels.blank,
  pub readonly rims: SmokeRims = SmokeRims {},
  pub readonly smoky_rows: u64 = 0,  // A bit for each row that has any.
}

Smoke is Equal

pub fn Smoke.new() -> Smoke { Smoke {} }

// Replaces each band that has any of `rows`, from north to south. Those have to hold all the smoke.
pub inline fn Smoke.replace_bands(edit self, rows: u64, next: fn(Place, Layer) -> LevelBand) {
  var rims = SmokeRims {}, smoky_rows: u64 = 0
  band.each(rows, place => {
    smoke = next(place, @bands)
    @bands[place] = smoke
    smoky_rows = band.with_bits(smoky_rows, place, band.occupied(smoke.nonzero()))
    rims.ones.update(place, smoke.ones)
    rims.twos.update(place, smoke.twos)
    rims.fours.update(place, smoke.fours)
  })

  (@rims, @smoky_rows) = (rims, smoky_rows)
}

// How smoke moves. Each cell takes the smoke of one of the four cells beside it, picked at random
// with upwind the likeliest. That both carries a plume downwind and widens it.

import ../bits/dice { Chance, Dice, Odds, odds_of }
import ../bits/levels { PlaneLayer }
import ../bits/plane { Offset, Plane, choose, side }
import ../map/geometry { Region }
import ../map/grid
import ../map/neighborhood { Bordered, Direction, Neighborhood }
import ./rules { Wind, wind_boost }

// A cell first picks an axis, and then one of its two ends.
pub type Drift { sideways: Odds, from_west: Odds, from_north: Odds, fade: Odds }

const sideways_label = 0
const west_label = 1
const north_label = 2
const fade_label = 3

pub fn Drift.new(fade: Chance, wind: Wind) -> Drift {
  (west, east) = (weight(wind, :west), weight(wind, :east))
  (north, south) = (weight(wind, :north), weight(wind, :south))
  Drift {
    sideways: odds_between(west + east, north + south),
    from_west: odds_between(west, east),
    from_north: odds_between(north, south),
    fade: odds_of(fade),
  }
}

// The wind pushes smoke harder than it does fire, so that smoke runs ahead.
fn weight(wind: Wind, source: Direction) -> F64 {
  boost = wind_boost(wind, source)
  boost * boost
}

fn odds_between(first: F64, second: F64) -> Odds { odds_of(first / (first + second)) }

// Returns the middle tile's smoke once it has moved and faded. Any that leaves `area`, the part of
// that tile that's on the map, is gone.
pub simd fn Drift.smoke(self, around: Neighborhood, area: Region, dice: Dice) -> PlaneLayer {
  ones = around.bordered(row => row.smoke.ones)
  twos = around.bordered(row => row.smoke.twos)
  fours = around.bordered(row => row.smoke.fours)
  on_map = grid.mask_of(area)
  var reached = plane.of_rows(
    y => on_map & (at_any_side(ones, y) | at_any_side(twos, y) | at_any_side(fours, y))
  )
  reached[area.bottom - area.top..].fill(0)

  picks = Picks {
    sideways: dice.derive(sideways_label).winners(@sideways, reached),
    from_west: dice.derive(west_label).winners(@from_west, reached),
    from_north: dice.derive(north_label).winners(@from_north, reached),
  }

  var smoke = PlaneLayer {
    ones: plane.of_rows(y => reached[y] & picks.row(ones, y)),
    twos: plane.of_rows(y => reached[y] & picks.row(twos, y)),
    fours: plane.of_rows(y => reached[y] & picks.row(fours, y)),
  }

  fading = dice.derive(fade_label).winners(@fade, plane.of_rows(y => smoke.row(y).nonzero()))
  for y in 0..side { smoke.set_row(y, smoke.row(y).lowered(fading[y])) }
  smoke
}

inline fn at_any_side(bits: Bordered, y: Offset) -> u64 {
  bits.beside(y, -1, 0) | bits.beside(y, 1, 0) | bits.beside(y, 0, -1) | bits.beside(y, 0, 1)
}

// Where each cell takes its smoke from.
data Picks { sideways: Plane, from_west: Plane, from_north: Plane }

inline fn Picks.row(self, bits: Bordered, y: Offset) -> u64 {
  horizontal = choose(@from_west[y], bits.beside(y, -1, 0), bits.beside(y, 1, 0))
  vertical = choose(@from_north[y], bits.beside(y, 0, -1), bits.beside(y, 0, 1))
  choose(@sideways[y], horizontal, vertical)
}

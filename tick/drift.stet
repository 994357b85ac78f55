// How smoke moves. Each cell takes the smoke of one of the four cells beside it, picked at random
// with upwind the likeliest. That both carries a plume downwind and widens it.

import ../bits/band { Band, Place }
import ../bits/dice { Chance, Dice, Odds, odds_of }
import ../bits/levels { LevelBand, Levels, max_level }
import ../bits/plane { choose }
import ../bits/rolls { Rolls }
import ../map/direction { Direction, Step }
import ../map/fire { Fire }
import ../map/geometry { Region }
import ../map/rim { Rim, Sides }
import ../map/smoke { Smoke, SmokeRims }
import ../map/tiling
import ./rules { Wind, wind_boost }

// A cell first picks an axis, and then one of its two ends.
pub type Drift { sideways: Odds, from_west: Odds, from_north: Odds, fade: Odds }

const sideways_label = 0
const west_label = 1
const north_label = 2
const fade_label = 3

pub fn Drift.new(fade: Chance, wind: Wind) -> Drift {
  (west, east) = (weight(wind, :west), weight(wind, :east))
  (north, south) = (weight(wind, :north), weight(wind, :south))
  Drift {
    sideways: odds_between(west + east, north + south),
    from_west: odds_between(west, east),
    from_north: odds_between(north, south),
    fade: odds_of(fade),
  }
}

// The wind pushes smoke harder than it does fire, so that smoke runs ahead.
fn weight(wind: Wind, source: Direction) -> F64 {
  boost = wind_boost(wind, source)
  boost * boost
}

fn odds_between(first: F64, second: F64) -> Odds { odds_of(first / (first + second)) }

// The smoke that lies just outside a tile. `rims_at` gives the rims of the tile that's one step
// away.
pub inline fn border(rims_at: fn(Step, Step) -> SmokeRims) -> SmokeRims {
  (north, south, west, east) = (rims_at(0, -1), rims_at(0, 1), rims_at(-1, 0), rims_at(1, 0))
  SmokeRims {
    ones: Rim.facing(north.ones, south.ones, west.ones, east.ones),
    twos: Rim.facing(north.twos, south.twos, west.twos, east.twos),
    fours: Rim.facing(north.fours, south.fours, west.fours, east.fours),
  }
}

// Each band takes a ticket for each label.
const tickets_per_band = 4
pub const most_tickets = tickets_per_band * band.count

// Starts the rolls for each band that has any of `rows`, and moves `ticket` past those it takes.
// The last two arguments say what to fetch for the next call.
pub simd fn Drift.roll(
  self,
  smoke: Smoke,
  outside: SmokeRims,
  rows: u64,
  dice: Dice,
  edit rolls: Rolls,
  edit ticket: Int,
  next_smoke: Smoke,
  next_rows: u64,
) {
  proved require ticket == rolls.outcomes.size
  claim ticket == rolls.outcomes.size

  (sideways_dice, fade_dice) = (dice.derive(sideways_label), dice.derive(fade_label))
  (west_dice, north_dice) = (dice.derive(west_label), dice.derive(north_label))
  rolls.make_room(most_tickets)
  rim = outside.nonzero()
  var above = rim.north, unfetched = next_rows
  for place in band.places(rows) {
    next_smoke.bands[band.next_to_fetch(edit unfetched)].prefetch()
    smoky = smoke.bands[place].nonzero()
    below = band.row_below(rows, place, rim.south, next => smoke.bands[next].row(0).nonzero())
    sides = Sides(smoky, above, below, rim, place)
    horizontal = band.of_rows(k => sides.west[k] | sides.east[k])
    vertical = band.of_rows(k => sides.north[k] | sides.south[k])
    reached = band.of_rows(k => horizontal[k] | vertical[k])

    // A cell only rolls for an end of the axis that it may have picked.
    so_far = rolls.roll<6>(ticket + sideways_label, sideways_dice, @sideways, place, reached)
    across = band.of_rows(k => horizontal[k] & (so_far.won[k] | so_far.undecided[k]))
    along = band.of_rows(k => vertical[k] & ~so_far.won[k])
    rolls.roll<5>(ticket + west_label, west_dice, @from_west, place, across)
    rolls.roll<4>(ticket + north_label, north_dice, @from_north, place, along)
    rolls.roll<3>(ticket + fade_label, fade_dice, @fade, place, reached)
    above = smoky[band.height - 1]
    ticket += tickets_per_band
  }

  for place in band.places(unfetched) { next_smoke.bands[place].prefetch() }
}

// Moves and thins a tile's smoke by the rolls that `roll` started for the same `rows` and `ticket`,
// and adds that of its fire. Any that leaves `area`, the part of the tile that's on the map, is
// gone. `report` is given the cells of each band that change.
pub inline fn apply(
  edit smoke: Smoke,
  fire: Fire,
  outside: SmokeRims,
  rows: u64,
  area: Region,
  rolls: Rolls,
  edit ticket: Int,
  report: fn(Place, Band),
) {
  (columns_on_map, height) = (tiling.columns_of(area), area.bottom - area.top)
  var above = Levels {
    ones: outside.ones.north,
    twos: outside.twos.north,
    fours: outside.fours.north,
  }

  for place in band.places(rows) {
    bands = smoke.bands[..]
    before = bands[place]
    picks = Picks {
      sideways: rolls.winners_of(ticket + sideways_label),
      from_west: rolls.winners_of(ticket + west_label),
      from_north: rolls.winners_of(ticket + north_label),
    }

    below = Levels {
      ones: band.row_below(rows, place, outside.ones.south, next => bands[next].ones[0]),
      twos: band.row_below(rows, place, outside.twos.south, next => bands[next].twos[0]),
      fours: band.row_below(rows, place, outside.fours.south, next => bands[next].fours[0]),
    }

    drifted = LevelBand {
      ones: picks.from(Sides(before.ones, above.ones, below.ones, outside.ones, place)),
      twos: picks.from(Sides(before.twos, above.twos, below.twos, outside.twos, place)),
      fours: picks.from(Sides(before.fours, above.fours, below.fours, outside.fours, place)),
    }

    fading = rolls.winners_of(ticket + fade_label)
    burning = fire.burning(place)
    after = LevelBand.of_rows(k => {
      on_map = if k < height - place * band.height { columns_on_map } else { 0 }
      drifted.row(k).only(on_map).lowered(fading[k]).replaced(burning[k], Levels.filled(max_level))
    })

    report(place, band.of_rows(k => after.row(k).differing(before.row(k))))
    above = before.row(band.height - 1)
    ticket += tickets_per_band
    smoke.set_band(place, after)
  }
}

// Where each cell takes its smoke from.
data Picks { sideways: Band, from_west: Band, from_north: Band }

inline fn Picks.from(self, sides: Sides) -> Band {
  band.of_rows(k => {
    horizontal = choose(@from_west[k], sides.west[k], sides.east[k])
    vertical = choose(@from_north[k], sides.north[k], sides.south[k])
    choose(@sideways[k], horizontal, vertical)
  })
}

// How smoke moves. Each cell takes the smoke of one of the four cells beside it, picked at random
// with upwind the likeliest. That both carries a plume downwind and widens it.

part proofs/drift

import ../bits/band { Band, Place }
import ../bits/dice { Chance, Dice, Odds, odds_of }
import ../bits/levels { Layer, LevelBand, Levels, max_level, row_of }
import ../bits/plane { Offset }
import ../bits/rolls { Rolls, row_won }
import ../map/direction { Direction, Step }
import ../map/fire { Fire }
import ../map/geometry { Region }
import ../map/rim { Rim, Sides }
import ../map/smoke { Smoke, SmokeRims }
import ../map/tiling
import ./rules { Wind, wind_boost }

// A cell first picks an axis, and then one of its two ends.
pub type Drift { sideways: Odds, from_west: Odds, from_north: Odds, fade: Odds }

const sideways_label = 0
const west_label = 1
const north_label = 2
const fade_label = 3

pub fn Drift.new(fade: Chance, wind: Wind) -> Drift {
  (west, east) = (weight(wind, :west), weight(wind, :east))
  (north, south) = (weight(wind, :north), weight(wind, :south))
  Drift {
    sideways: odds_between(west + east, north + south),
    from_west: odds_between(west, east),
    from_north: odds_between(north, south),
    fade: odds_of(fade),
  }
}

// The wind pushes smoke harder than it does fire, so that smoke runs ahead.
fn weight(wind: Wind, source: Direction) -> F64 {
  boost = wind_boost(wind, source)
  boost * boost
}

fn odds_between(first: F64, second: F64) -> Odds { odds_of(first / (first + second)) }

// The smoke that lies just outside a tile. `rims_at` gives the rims of the tile that's one step
// away.
pub inline fn border(rims_at: fn(Step, Step) -> SmokeRims) -> SmokeRims {
  (north, south, west, east) = (rims_at(0, -1), rims_at(0, 1), rims_at(-1, 0), rims_at(1, 0))
  SmokeRims {
    ones: Rim.facing(north.ones, south.ones, west.ones, east.ones),
    twos: Rim.facing(north.twos, south.twos, west.twos, east.twos),
    fours: Rim.facing(north.fours, south.fours, west.fours, east.fours),
  }
}

// Each band takes a ticket for each label.
pub const tickets_per_band = 4
pub const most_tickets = tickets_per_band * band.count

// The cells of a row that win each of their four rolls.
pub data Luck { sideways: u64, from_west: u64, from_north: u64, fading: u64 }

// What the dice have in store for row y.
pub spec fn Drift.luck(self, dice: Dice, y: Offset) -> Luck {
  opaque

  Luck {
    sideways: dice.derive(sideways_label).winning(@sideways, y),
    from_west: dice.derive(west_label).winning(@from_west, y),
    from_north: dice.derive(north_label).winning(@from_north, y),
    fading: dice.derive(fade_label).winning(@fade, y),
  }
}

// The smoke that a cell gets, given that of the four cells beside it.
pub spec fn Luck.drifted(self, x: Offset, west: Int, east: Int, north: Int, south: Int) -> Int {
  across = if has_bit(@from_west, x) { west } else { east }
  along = if has_bit(@from_north, x) { north } else { south }
  level = if has_bit(@sideways, x) { across } else { along }
  if level > 0 and has_bit(@fading, x) { level - 1 } else { level }
}

// Starts the rolls for each band that has any of `rows`, and moves `ticket` past those it takes.
// The last two arguments say what to fetch for the next call.
pub simd fn Drift.roll(
  self,
  smoke: Smoke,
  outside: SmokeRims,
  rows: u64,
  dice: Dice,
  edit rolls: Rolls,
  edit ticket: Int,
  next_smoke: Smoke,
  next_rows: u64,
) {
  proved require ticket == rolls.outcomes.size
  claim ticket == rolls.outcomes.size and (old rolls.outcomes).is_prefix_of(rolls.outcomes)
  claim ticket == old ticket + tickets_per_band * band.count_before(rows, 8)
  claim if outside.skips_none(smoke.bands, rows) {
    every y in 0..64 {
      if band.has_any(rows, y / 8) {
        @is_right(row_luck(rolls.outcomes, old ticket, rows, y), smoke.bands, outside, dice, y)
      }
    }
  }

  labeled = DriftDice(dice)
  rolls.make_room(most_tickets)
  rim = outside.nonzero()
  spec is_covered = outside.skips_none(smoke.bands, rows)
  var above = rim.north, unfetched = next_rows
  for place in band.places(rows) {
    invariant _rest.rows == rows
      and ticket == old ticket + 4 * band.count_before(rows, _rest.passed)
    invariant rolls.room() >= tickets_per_band * (band.count - _rest.passed)
    invariant above == outside.row(smoke.bands, _rest.passed * 8 - 1).nonzero()
    invariant every y in 0.._rest.passed * 8 {
      if is_covered and band.has_any(rows, y / 8) {
        @is_right(row_luck(rolls.outcomes, old ticket, rows, y), smoke.bands, outside, dice, y)
      }
    }

    next_smoke.bands[band.next_to_fetch(edit unfetched)].prefetch()
    (horizontal, vertical) = beside_smoke(smoke.bands, outside, rim, rows, place, above)
    spec earlier = rolls.outcomes
    @roll_band(horizontal, vertical, place, labeled, edit rolls, ticket)
    prove every y in 0..place * 8 {
      if band.has_any(rows, y / 8) {
        row_luck(rolls.outcomes, old ticket, rows, y) == row_luck(earlier, old ticket, rows, y)
      }
    }

    prove every y in place * 8..place * 8 + 8 {
      if is_covered {
        @is_right(row_luck(rolls.outcomes, old ticket, rows, y), smoke.bands, outside, dice, y)
      }
    } by {
      luck_is_right(
        self,
        lane_luck(rolls.outcomes, ticket, y % 8),
        horizontal[y % 8],
        vertical[y % 8],
        smoke.bands,
        outside,
        dice,
        y,
      )
    }

    above = smoke.bands[place].nonzero()[band.height - 1]
    ticket += tickets_per_band
  }

  for place in band.places(unfetched) { next_smoke.bands[place].prefetch() }
}

data DriftDice { sideways: Dice, west: Dice, north: Dice, fade: Dice }

inline fn DriftDice.new(dice: Dice) -> DriftDice {
  DriftDice {
    sideways: dice.derive(sideways_label),
    west: dice.derive(west_label),
    north: dice.derive(north_label),
    fade: dice.derive(fade_label),
  }
}

// The cells of a band that have smoke to the west or the east, and to the north or the south.
// `above` has the smoky cells of the row above it.
inline fn beside_smoke(
  bands: Layer,
  outside: SmokeRims,
  rim: Rim,
  rows: u64,
  place: Place,
  above: u64,
) -> (Band, Band) {
  proved require rim == outside.nonzero()
  claim every k in 0..8 {
    if outside.skips_none(bands, rows) and above == outside.row(bands, place * 8 - 1).nonzero() {
      has_smoke_beside(result.0[k], result.1[k], bands, outside, place * 8 + k)
    }
  }

  smoky = bands[place].nonzero()
  below = band.row_below(rows, place, rim.south, next => bands[next].row(0).nonzero())
  prove if outside.skips_none(bands, rows) {
    below == outside.row(bands, place * 8 + 8).nonzero()
  } by {
    rows_below(bands, outside, rows)
  }

  sides = Sides(smoky, above, below, rim, place)
  prove every k in 0..8 { smoky[k] == outside.row(bands, place * 8 + k).nonzero() }
  prove every y in 0..64 { has_bit(rim.west, y) == (outside.level(bands, -1, y) > 0) }
  prove every k in 0..8 {
    every x in 0..64 {
      has_bit(smoky[k], x) == (outside.level(bands, x, place * 8 + k) > 0)
    }
  }

  horizontal = band.of_rows(k => sides.west[k] | sides.east[k])
  vertical = band.of_rows(k => sides.north[k] | sides.south[k])
  prove every k in 0..8 {
    if outside.skips_none(bands, rows) and above == outside.row(bands, place * 8 - 1).nonzero() {
      has_smoke_beside(horizontal[k], vertical[k], bands, outside, place * 8 + k)
    }
  } by {
    both_axes(sides.west[k], sides.east[k], bands, outside, place * 8 + k)
  }

  (horizontal, vertical)
}

inline fn Drift.roll_band(
  self,
  horizontal: Band,
  vertical: Band,
  place: Place,
  dice: DriftDice,
  edit rolls: Rolls,
  ticket: Int,
) {
  proved require ticket == rolls.outcomes.size
  proved require rolls.room() >= tickets_per_band
  claim rolls.room() >= (old rolls).room() - tickets_per_band
  claim rolls.outcomes.size == ticket + 4 and (old rolls.outcomes).is_prefix_of(rolls.outcomes)
  claim every k in 0..8 {
    lane_luck(rolls.outcomes, ticket, k)
      .agrees_with(@labeled_luck(dice, place * 8 + k), horizontal[k], vertical[k])
  }

  // A cell only rolls for an end of the axis that it may have picked.
  reached = band.of_rows(k => horizontal[k] | vertical[k])
  so_far = rolls.roll<6>(ticket + sideways_label, dice.sideways, @sideways, place, reached)
  across = band.of_rows(k => horizontal[k] & (so_far.won[k] | so_far.undecided[k]))
  along = band.of_rows(k => vertical[k] & ~so_far.won[k])
  rolls.roll<5>(ticket + west_label, dice.west, @from_west, place, across)
  rolls.roll<4>(ticket + north_label, dice.north, @from_north, place, along)
  rolls.roll<3>(ticket + fade_label, dice.fade, @fade, place, reached)
}

// Moves and thins a tile's smoke by the rolls that `roll` started for the same `rows` and `ticket`,
// and adds that of its fire. Any that leaves `area`, the part of the tile that's on the map, is
// gone. `report` is given the cells of each band that change.
pub inline fn apply(
  edit smoke: Smoke,
  fire: Fire,
  outside: SmokeRims,
  rows: u64,
  area: Region,
  rolls: Rolls,
  edit ticket: Int,
  report: fn(Place, Band),
) {
  spec end = old ticket + tickets_per_band * band.count_before(rows, 8)
  spec is_ready = rolls.is_settled()
    and end <= rolls.outcomes.size
    and outside.skips_none(old smoke.bands, rows)
    and tiling.is_part(area)
  claim ticket == end
  claim if is_ready {
    every y in 0..64 {
      has_blown(
        row_of(smoke.bands, y),
        old smoke.bands,
        fire,
        outside,
        rows,
        area,
        rolls.outcomes,
        old ticket,
        y,
      )
    }
  }

  (columns_on_map, height) = (tiling.columns_of(area), area.bottom - area.top)
  var above = Levels {
    ones: outside.ones.north,
    twos: outside.twos.north,
    fours: outside.fours.north,
  }

  for place in band.places(rows) {
    invariant _rest.rows == rows
      and ticket == old ticket + 4 * band.count_before(rows, _rest.passed)
    invariant above == outside.row(old smoke.bands, _rest.passed * 8 - 1)
    invariant every other in 0..8 {
      (other < _rest.passed and band.has_any(rows, other))
        or smoke.bands[other] == (old smoke.bands)[other]
    }

    invariant every y in 0.._rest.passed * 8 {
      if is_ready and band.has_any(rows, y / 8) {
        is_blown(
          row_of(smoke.bands, y),
          row_luck(rolls.outcomes, old ticket, rows, y),
          old smoke.bands,
          outside,
          fire.row(y).burning(),
          cells_on_map(area, y),
          y,
        )
      }
    }

    before = smoke.bands[place]
    below = row_below(smoke.bands, outside, rows, place)
    prove if is_ready { above == outside.row(old smoke.bands, place * 8 - 1) }
    picks = Picks(rolls, ticket)
    on_map = band.of_rows(k => if k < height - place * band.height { columns_on_map } else { 0 })
    burning = fire.burning(place)
    after = picks.blown(before, above, below, outside, place, burning, on_map)
    prove every y in place * 8..place * 8 + 8 {
      if is_ready {
        is_blown(
          after.row(y % 8),
          row_luck(rolls.outcomes, old ticket, rows, y),
          old smoke.bands,
          outside,
          fire.row(y).burning(),
          cells_on_map(area, y),
          y,
        )
      }
    } by {
      prove row_luck(rolls.outcomes, old ticket, rows, y) == picks.row(y % 8)
      prove on_map[y % 8] == cells_on_map(area, y) and burning[y % 8] == fire.row(y).burning()
      prove lies_between(before, above, below, old smoke.bands, outside, place)
        and place * 8 + y % 8 == y
    }

    report(place, band.of_rows(k => after.row(k).differing(before.row(k))))
    above = before.row(band.height - 1)
    ticket += tickets_per_band
    smoke.set_band(place, after)
  }
}

// The row below a band. It only reads the bands after that one, which haven't been changed yet.
inline fn row_below(bands: Layer, outside: SmokeRims, rows: u64, place: Place) -> Levels {
  claim every unchanged: Layer {
    if outside.skips_none(unchanged, rows)
        and every later in place + 1..8 { bands[later] == unchanged[later] } {
      result == outside.row(unchanged, place * 8 + 8)
    }
  } by {
    rows_below(unchanged, outside, rows)
  }

  Levels {
    ones: band.row_below(rows, place, outside.ones.south, next => bands[next].ones[0]),
    twos: band.row_below(rows, place, outside.twos.south, next => bands[next].twos[0]),
    fours: band.row_below(rows, place, outside.fours.south, next => bands[next].fours[0]),
  }
}

// Where each cell of a band takes its smoke from, and whether that thins.
data Picks { sideways: Band, from_west: Band, from_north: Band, fading: Band }

inline fn Picks.new(rolls: Rolls, ticket: Int) -> Picks {
  claim if rolls.is_settled() and ticket + tickets_per_band <= rolls.outcomes.size {
    every k in 0..8 { result.row(k) == lane_luck(rolls.outcomes, ticket, k) }
  }

  Picks {
    sideways: rolls.winners_of(ticket + sideways_label),
    from_west: rolls.winners_of(ticket + west_label),
    from_north: rolls.winners_of(ticket + north_label),
    fading: rolls.winners_of(ticket + fade_label),
  }
}

inline fn Picks.row(self, k: band.Lane) -> Luck {
  Luck {
    sideways: @sideways[k],
    from_west: @from_west[k],
    from_north: @from_north[k],
    fading: @fading[k],
  }
}

// A band's next smoke. `above` and `below` are the rows beside it.
inline fn Picks.blown(
  self,
  smoke: LevelBand,
  above: Levels,
  below: Levels,
  outside: SmokeRims,
  place: Place,
  burning: Band,
  on_map: Band,
) -> LevelBand {
  claim every bands: Layer {
    every k in 0..8 {
      if lies_between(smoke, above, below, bands, outside, place) {
        is_blown(result.row(k), @row(k), bands, outside, burning[k], on_map[k], place * 8 + k)
      }
    }
  }

  near = Near(smoke, above, below, outside, place)
  LevelBand.of_rows(
    k => @row(k).blown(
      near.west.row(k),
      near.east.row(k),
      near.north.row(k),
      near.south.row(k),
      burning[k],
      on_map[k],
    )
  )
}

inline fn Luck.blown(
  self,
  west: Levels,
  east: Levels,
  north: Levels,
  south: Levels,
  burning: u64,
  on_map: u64,
) -> Levels {
  claim every x in 0..64 {
    drifted = @drifted(x, west.at(x), east.at(x), north.at(x), south.at(x))
    result.at(x) == if has_bit(burning, x) { 7 } else if has_bit(on_map, x) { drifted } else { 0 }
  }

  drifted = south.replaced(@from_north, north).replaced(@sideways, east.replaced(@from_west, west))
  drifted.only(on_map).lowered(@fading).replaced(burning, Levels.filled(max_level))
}

// The smoke of the four cells beside each cell of a band.
data Near { north: LevelBand, south: LevelBand, west: LevelBand, east: LevelBand }

inline fn Near.new(
  smoke: LevelBand,
  above: Levels,
  below: Levels,
  outside: SmokeRims,
  place: Place,
) -> Near {
  claim every bands: Layer {
    every k in 0..8 {
      if lies_between(smoke, above, below, bands, outside, place) {
        y = place * 8 + k
        result.north.row(k) == outside.row(bands, y - 1)
          and result.south.row(k) == outside.row(bands, y + 1)
          and (every x in 0..64 { result.west.row(k).at(x) == outside.level(bands, x - 1, y) })
          and every x in 0..64 { result.east.row(k).at(x) == outside.level(bands, x + 1, y) }
      }
    }
  } by {
    prove smoke.row(k) == outside.row(bands, place * 8 + k)
  }

  ones = Sides(smoke.ones, above.ones, below.ones, outside.ones, place)
  twos = Sides(smoke.twos, above.twos, below.twos, outside.twos, place)
  fours = Sides(smoke.fours, above.fours, below.fours, outside.fours, place)
  Near {
    north: LevelBand { ones: ones.north, twos: twos.north, fours: fours.north },
    south: LevelBand { ones: ones.south, twos: twos.south, fours: fours.south },
    west: LevelBand { ones: ones.west, twos: twos.west, fours: fours.west },
    east: LevelBand { ones: ones.east, twos: twos.east, fours: fours.east },
  }
}

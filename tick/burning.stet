// How a tile's fire spreads and burns in one tick. It takes two passes, so that the rolls of many
// tiles can be settled together: `roll` starts them, and `apply` acts on their winners.

part proofs/burning

import ../bits/band { Band, Place }
import ../bits/dice { Dice, Odds, odds_of }
import ../bits/levels { LevelBand }
import ../bits/plane { Offset }
import ../bits/rolls { Rolls, row_won }
import ../map/direction { Direction, Step }
import ../map/fire { Fire, FireBand, Row }
import ../map/rim { Sides }
import ./border { Border }
import ./rules { Rules, Wind, spark_chance }

// A tile's dice for one tick.
pub data FireDice { spread: Dice, burn: Dice, throw: Dice }

// The labels before these are the directions'.
const fuel_label = 8
const dampness_label = 9

// Each band takes a ticket for the cells that catch, that use up fuel, and that throw an ember.
const caught_ticket = 0
const consumed_ticket = 1
const thrown_ticket = 2
pub const tickets_per_band = 3
pub const most_tickets = tickets_per_band * band.count

// One for each direction's sparks, one for fuel and one for embers.
const rolls_per_band = 10

// The odds of a spark from each direction, and those of a cell that's burning.
pub type Burning { sparks: [Odds; 8], burn: Odds, throw: Odds }

pub fn Burning.new(rules: Rules, wind: Wind) -> Burning {
  var sparks: [Odds; 8] = [0; 8]
  for source in Direction.all {
    sparks[Int(source)] = odds_of(spark_chance(rules.spread, wind, source))
  }

  Burning { sparks, burn: odds_of(rules.burn), throw: odds_of(rules.embers) }
}

// A direction's place in `Direction.all`.
pub type Source = Int where 0 <= it < 8

// These four say what the dice have in store for a cell.
pub spec fn Burning.sparks_from(
  self,
  source: Source,
  dice: FireDice,
  x: Offset,
  y: Offset,
) -> Bool {
  opaque

  dice.spread.first_eight()[source].wins(@sparks[source], x, y)
}

pub spec fn FireDice.lets_catch(self, fuel: Int, dampness: Int, x: Offset, y: Offset) -> Bool {
  opaque

  fuel >= @spread.derive(fuel_label).level_at(x, y)
    and dampness <= @spread.derive(dampness_label).level_at(x, y)
}

pub spec fn Burning.consumes(self, dice: FireDice, x: Offset, y: Offset) -> Bool {
  dice.burn.wins(@burn, x, y)
}

pub spec fn Burning.throws(self, dice: FireDice, x: Offset, y: Offset) -> Bool {
  dice.throw.wins(@throw, x, y)
}

pub spec fn Burning.has_no_embers(self) -> Bool { @throw == 0 }

// Starts the rolls for each band that has any of `rows`, and moves `ticket` past those it takes.
// The last two arguments say what to fetch for the next call.
pub simd fn Burning.roll(
  self,
  fire: Fire,
  border: Border,
  rows: u64,
  dice: FireDice,
  edit rolls: Rolls,
  edit ticket: Int,
  next_fire: Fire,
  next_rows: u64,
) {
  proved require ticket == rolls.outcomes.size
  claim ticket == rolls.outcomes.size and (old rolls.outcomes).is_prefix_of(rolls.outcomes)
  claim ticket == old ticket + tickets_per_band * band.count_before(rows, 8)
  claim if border.has_risks(fire, rows) {
    every y in 0..64 {
      @is_right(row_luck(rolls.outcomes, old ticket, rows, y), fire, border, dice, y)
    }
  }

  spark_dice = dice.spread.first_eight()
  (fuel_dice, dampness_dice) = (dice.spread.derive(fuel_label), dice.spread.derive(dampness_label))
  rolls.make_room(rolls_per_band * band.count)

  spec is_covered = border.has_risks(fire, rows)
  var burning_above = border.burning.north, fueled_above = border.fueled.north
  var unfetched = next_rows
  for place in band.places(rows) {
    invariant _rest.rows == rows
      and ticket == old ticket + 3 * band.count_before(rows, _rest.passed)
    invariant rolls.room() >= rolls_per_band * (band.count - _rest.passed)
    invariant burning_above == border.lit_row(fire, _rest.passed * 8 - 1)
    invariant fueled_above == border.fueled_row(fire, _rest.passed * 8 - 1)
    invariant every y in 0.._rest.passed * 8 {
      if is_covered and band.has_any(rows, y / 8) {
        @is_right(row_luck(rolls.outcomes, old ticket, rows, y), fire, border, dice, y)
      }
    }

    next_fire.bands[band.next_to_fetch(edit unfetched)].prefetch()
    cells = fire.bands[place]

    // Rolling for this first leaves fewer sparks to roll for.
    ready = ready_to_catch(cells, fuel_dice, dampness_dice, place)
    prove if is_covered {
      stands_for(burning_above, fueled_above, fire, border, place * 8 - 1)
    } by {
      skipped_bands_are_dark(fire, border, rows)
    }

    sources = exposure(fire, border, rows, place, burning_above, fueled_above)
    spec earlier = rolls.outcomes
    @roll_band(cells, ready, sources, place, dice, spark_dice, edit rolls, ticket)
    prove every y in 0..place * 8 {
      row_luck(rolls.outcomes, old ticket, rows, y) == row_luck(earlier, old ticket, rows, y)
    }

    prove every y in place * 8..place * 8 + 8 {
      if is_covered {
        @is_right(row_luck(rolls.outcomes, old ticket, rows, y), fire, border, dice, y)
      }
    } by {
      luck_is_right(
        self,
        lane_luck(rolls.outcomes, ticket, y % 8),
        ready,
        sources,
        fire,
        border,
        dice,
        place,
        y % 8,
      )
    }

    (burning_above, fueled_above) =
      (cells.burning()[band.height - 1], cells.fueled()[band.height - 1])
    ticket += tickets_per_band
  }

  prove every y in 0..64 {
    if is_covered and not band.has_any(rows, y / 8) { @is_right(Luck {}, fire, border, dice, y) }
  } by {
    nothing_in_the_dark(self, fire, border, dice, y)
  }

  for place in band.places(unfetched) { next_fire.bands[place].prefetch() }
}

inline fn Burning.roll_band(
  self,
  cells: FireBand,
  ready: Band,
  sources: [Band; 8],
  place: Place,
  dice: FireDice,
  spark_dice: [Dice; 8],
  edit rolls: Rolls,
  ticket: Int,
) {
  proved require ticket == rolls.outcomes.size and spark_dice == dice.spread.first_eight()
  proved require rolls.room() >= rolls_per_band
  claim rolls.room() >= (old rolls).room() - rolls_per_band
  claim rolls.outcomes.size == ticket + 3 and (old rolls.outcomes).is_prefix_of(rolls.outcomes)
  claim every k in 0..8 {
    @is_rolled(lane_luck(rolls.outcomes, ticket, k), cells, ready, sources, dice, place, k)
  }

  rolls.set_winners(ticket + caught_ticket, band.empty)
  rolls.roll<2>(ticket + consumed_ticket, dice.burn, @burn, place, cells.burning())
  rolls.roll<4>(ticket + thrown_ticket, dice.throw, @throw, place, cells.blazing())
  spec unsparked = rolls.outcomes
  for source in 0..8 {
    invariant rolls.room() >= (old rolls).room() - 2 - source  // Fuel and embers took two.
    invariant rolls.outcomes.size == ticket + 3
    invariant every other in 0..ticket + 3 {
      other == ticket or rolls.outcomes[other] == unsparked[other]
    }

    invariant every k in 0..8 {
      every x in 0..64 {
        is_sparked = @is_sparked_by(source, sources, dice, place, k, x)
        has_bit(rolls.outcomes[ticket][k], x) == (has_bit(ready[k], x) and is_sparked)
      }
    }

    // Each direction adds just its own sparks.
    prove every k in 0..8 {
      every x in 0..64 {
        @is_sparked_by(source + 1, sources, dice, place, k, x)
          == (@is_sparked_by(source, sources, dice, place, k, x)
            or (has_bit(sources[source][k], x) and @sparks_from(source, dice, x, place * 8 + k)))
      }
    }

    exposed = band.of_rows(k => ready[k] & sources[source][k])
    rolls.add_roll(ticket + caught_ticket, spark_dice[source], @sparks[source], place, exposed)
  }
}

// For each direction, the cells of a band that a fire could spark from there. The last two
// arguments are about the row above it.
inline fn exposure(
  fire: Fire,
  border: Border,
  rows: u64,
  place: Place,
  burning_above: u64,
  fueled_above: u64,
) -> [Band; 8] {
  claim if border.has_risks(fire, rows)
      and stands_for(burning_above, fueled_above, fire, border, place * 8 - 1) {
    every source in 0..8 {
      shows_exposure(
        result[source],
        fire,
        border,
        place,
        Direction.all[source].dx,
        Direction.all[source].dy,
      )
    }
  }

  cells = fire.bands[place]
  (burning, fueled) = (cells.burning(), cells.fueled())
  (burning_below, fueled_below) = row_below(fire, border, rows, place)
  fires = Sides(burning, burning_above, burning_below, border.burning, place)
  fuels = Sides(fueled, fueled_above, fueled_below, border.fueled, place)
  prove if border.has_risks(fire, rows)
      and stands_for(burning_above, fueled_above, fire, border, place * 8 - 1) {
    are_sides(fires, fuels, fire, border, place)
  } by {
    prove every k in 0..8 {
      burning[k] == border.lit_row(fire, place * 8 + k)
        and fueled[k] == border.fueled_row(fire, place * 8 + k)
    }

    prove is_beside(fires.west, fuels.west, fire, border, place, -1)
    prove is_beside(fires.east, fuels.east, fire, border, place, 1)
  }

  spark_sources(fires, fuels, border, place)
}

// The burning and the fueled cells of the row below a band.
inline fn row_below(fire: Fire, border: Border, rows: u64, place: Place) -> (u64, u64) {
  claim if border.has_risks(fire, rows) {
    stands_for(result.0, result.1, fire, border, place * 8 + 8)
  } by {
    skipped_bands_are_dark(fire, border, rows)
    prove every next in 0..8 {
      fire.bands[next].row(0).burning() == border.lit_row(fire, next * 8)
    }

    prove every next in 1..8 {
      band.has_any(rows, next - 1) or border.lit_row(fire, next * 8) == 0
    }

    prove border.burning.south == border.lit_row(fire, 64)
  }

  (
    band.row_below(rows, place, border.burning.south, next => fire.bands[next].row(0).burning()),
    band.row_below(
      rows,
      place,
      border.fueled.south,
      next => fire.bands[next].fuel.row(0).nonzero(),
    ),
  )
}

// The cells in which a spark would take hold, with a chance of (fuel + 1) / 8 times
// (8 - dampness) / 8.
inline fn ready_to_catch(
  cells: FireBand,
  fuel_dice: Dice,
  dampness_dice: Dice,
  place: Place,
) -> Band {
  claim are_ready(result, cells, fuel_dice, dampness_dice, place)

  (least_fuel, most_dampness) = (fuel_dice.levels(place), dampness_dice.levels(place))
  band.of_rows(k => {
    too_sparse = cells.row(k).fuel.below(least_fuel.row(k))
    too_damp = most_dampness.row(k).below(cells.dampness.row(k))
    cells.row(k).flammable() & ~too_sparse & ~too_damp
  })
}

inline fn spark_sources(fires: Sides, fuels: Sides, border: Border, place: Place) -> [Band; 8] {
  claim every fire: Fire {
    if are_sides(fires, fuels, fire, border, place) {
      every source in 0..8 {
        shows_exposure(
          result[source],
          fire,
          border,
          place,
          Direction.all[source].dx,
          Direction.all[source].dy,
        )
      }
    }
  } by {
    prove shows_exposure(fires.north, fire, border, place, 0, -1)
    prove shows_exposure(fires.south, fire, border, place, 0, 1)
    prove shows_exposure(fires.west, fire, border, place, -1, 0)
    prove shows_exposure(fires.east, fire, border, place, 1, 0)
  }

  [
    across_corner(fires, fuels, border, place, -1, -1),
    fires.north,
    across_corner(fires, fuels, border, place, 1, -1),
    fires.west,
    fires.east,
    across_corner(fires, fuels, border, place, -1, 1),
    fires.south,
    across_corner(fires, fuels, border, place, 1, 1),
  ]
}

// Fire can't slip between two bare cells that touch at a corner, or it would cross a diagonal
// firebreak.
inline fn across_corner(
  fires: Sides,
  fuels: Sides,
  border: Border,
  place: Place,
  dx: Step,
  dy: Step,
) -> Band {
  proved require dx != 0 and dy != 0
  claim every fire: Fire {
    if are_sides(fires, fuels, fire, border, place) {
      shows_exposure(result, fire, border, place, dx, dy)
    }
  }

  (fire_row, one_side) = if dy < 0 {
    (fires.north, fuels.north)
  } else {
    (fires.south, fuels.south)
  }

  other_side = if dx < 0 { fuels.west } else { fuels.east }
  column = border.corner_column(dx, dy)
  burning = if dx < 0 {
    band.from_west(fire_row, column, place)
  } else {
    band.from_east(fire_row, column, place)
  }

  exposed = band.of_rows(k => burning[k] & (one_side[k] | other_side[k]))
  prove every fire: Fire {
    every k in 0..8 {
      every x in 0..64 {
        if are_sides(fires, fuels, fire, border, place) {
          has_bit(exposed[k], x) == border.exposes(fire, x, place * 8 + k, dx, dy)
        }
      }
    }
  } by {
    prove stands_for(fire_row[k], one_side[k], fire, border, place * 8 + k + dy)
    prove has_bit(other_side[k], x) == border.is_fueled(fire, x + dx, place * 8 + k)
  }

  exposed
}

// What happened in a band.
pub data Events {
  changed: Band,
  burning: Band,  // By the end of the tick.
  thrown: Band,   // The cells that throw an ember.
}

// Burning adds no fuel.
pub spec fn has_burned(before: Fire, after: Fire) -> Bool {
  after.is_as_damp_as(before)
    and every y in 0..64 { after.row(y).fuel.is_at_most(before.row(y).fuel) }
}

// Acts on the rolls that `roll` started for a band, once they're settled, and moves `ticket` past
// them.
pub inline fn apply(edit fire: Fire, place: Place, rolls: Rolls, edit ticket: Int) -> Events {
  spec is_ready = rolls.is_settled() and old ticket + tickets_per_band <= rolls.outcomes.size
  claim has_burned(old fire, fire) and ticket == old ticket + tickets_per_band
  claim every other in 0..8 {
    other == place or fire.bands[other] == (old fire.bands)[other]
  }

  claim result.burning == fire.bands[place].burning()
  claim every y in 0..64 { y / 8 == place or fire.row(y) == (old fire).row(y) }
  claim every y in 0..64 {
    if is_ready and y / 8 == place {
      fire.row(y) == lane_luck(rolls.outcomes, old ticket, y % 8).applied((old fire).row(y))
    }
  }

  claim every k in 0..8 {
    if is_ready {
      result.thrown[k] == lane_luck(rolls.outcomes, old ticket, k).thrown
    }
  }

  var cells = copy fire.bands[place]
  caught = rolls.winners_of(ticket + caught_ticket)
  changed = burn_band(edit cells, caught, rolls.winners_of(ticket + consumed_ticket))
  thrown = rolls.winners_of(ticket + thrown_ticket)
  fire.set_band(place, cells)
  ticket += tickets_per_band
  Events { changed, burning: cells.burning(), thrown }
}

// Returns the cells that change.
inline fn burn_band(edit cells: FireBand, caught: Band, consumed: Band) -> Band {
  claim cells.dampness == old cells.dampness
  claim every k in 0..8 {
    cells.row(k) == (old cells).row(k).burned(consumed[k]).ignited(caught[k])
  }

  var changed = band.empty
  for k in 0..band.height {
    invariant every j in 0..k {
      cells.row(j) == (old cells).row(j).burned(consumed[j]).ignited(caught[j])
    }

    invariant every j in k..8 { cells.row(j) == (old cells).row(j) }

    before = cells.row(k)
    after = before.burned(consumed[k]).ignited(caught[k])
    cells.set_row(k, after)
    changed[k] = after.differing(before)
  }

  changed
}

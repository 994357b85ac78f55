// How a tile's fire spreads and burns in one tick. It takes two passes, so that the rolls of many
// tiles can be settled together: `roll` starts them, and `apply` acts on their winners.

import ../bits/band { Band, Place }
import ../bits/dice { Dice, Odds, odds_of }
import ../bits/levels { LevelBand }
import ../bits/rolls { Rolls }
import ../map/direction { Direction }
import ../map/fire { Fire, FireBand }
import ../map/rim { Sides }
import ./border { Border }
import ./rules { Rules, Wind, spark_chance }

// A tile's dice for one tick.
pub data FireDice { spread: Dice, burn: Dice, throw: Dice }

// The labels before these are the directions'.
const fuel_label = 8
const dampness_label = 9

// Each band takes a ticket for the cells that catch, that use up fuel, and that throw an ember.
const caught_ticket = 0
const consumed_ticket = 1
const thrown_ticket = 2
const tickets_per_band = 3
pub const most_tickets = tickets_per_band * band.count

// One for each direction's sparks, one for fuel and one for embers.
const rolls_per_band = 10

// The odds of a spark from each direction, and those of a cell that's burning.
pub type Burning { sparks: [Odds; 8], burn: Odds, throw: Odds }

pub fn Burning.new(rules: Rules, wind: Wind) -> Burning {
  var sparks: [Odds; 8] = [0; 8]
  for source in Direction.all {
    sparks[Int(source)] = odds_of(spark_chance(rules.spread, wind, source))
  }

  Burning { sparks, burn: odds_of(rules.burn), throw: odds_of(rules.embers) }
}

// Starts the rolls for each band that has any of `rows`, and moves `ticket` past those it takes.
// The last two arguments say what to fetch for the next call.
pub simd fn Burning.roll(
  self,
  fire: Fire,
  border: Border,
  rows: u64,
  dice: FireDice,
  edit rolls: Rolls,
  edit ticket: Int,
  next_fire: Fire,
  next_rows: u64,
) {
  proved require ticket == rolls.outcomes.size
  claim ticket == rolls.outcomes.size

  spark_dice = dice.spread.first_eight()
  (fuel_dice, dampness_dice) = (dice.spread.derive(fuel_label), dice.spread.derive(dampness_label))
  rolls.make_room(rolls_per_band * band.count)

  var burning_above = border.burning.north, fueled_above = border.fueled.north
  band.each_fetching(
    rows,
    next_rows,
    place => next_fire.bands[place].prefetch(),
    place => {
      cells = fire.bands[place]
      (burning, fueled) = (cells.burning(), cells.fueled())
      burning_below =
        band.row_below(rows, place, border.burning.south, next => fire.bands[next].row(0).burning())
      fueled_below = band.row_below(
        rows,
        place,
        border.fueled.south,
        next => fire.bands[next].fuel.row(0).nonzero(),
      )

      // Rolling for this first leaves fewer sparks to roll for.
      ready = ready_to_catch(cells, fuel_dice.levels(place), dampness_dice.levels(place))
      rolls.set_winners(ticket + caught_ticket, band.empty)
      rolls.roll<2>(ticket + consumed_ticket, dice.burn, @burn, place, burning)
      rolls.roll<4>(ticket + thrown_ticket, dice.throw, @throw, place, cells.blazing())

      fires = Sides(burning, burning_above, burning_below, border.burning, place)
      fuels = Sides(fueled, fueled_above, fueled_below, border.fueled, place)
      sources = spark_sources(fires, fuels, border, place)
      for source in 0..8 {
        exposed = band.of_rows(k => ready[k] & sources[source][k])
        rolls.add_roll(ticket + caught_ticket, spark_dice[source], @sparks[source], place, exposed)
      }

      (burning_above, fueled_above) = (burning[band.height - 1], fueled[band.height - 1])
      ticket += tickets_per_band
    },
  )
}

// The cells in which a spark would take hold, with a chance of (fuel + 1) / 8 times
// (8 - dampness) / 8.
inline fn ready_to_catch(cells: FireBand, least_fuel: LevelBand, most_dampness: LevelBand) -> Band {
  band.of_rows(k => {
    too_sparse = cells.row(k).fuel.below(least_fuel.row(k))
    too_damp = most_dampness.row(k).below(cells.dampness.row(k))
    cells.row(k).flammable() & ~too_sparse & ~too_damp
  })
}

// For each direction, the cells of a band that a fire could spark from there.
inline fn spark_sources(fires: Sides, fuels: Sides, border: Border, place: Place) -> [Band; 8] {
  north_west = band.from_west(fires.north, border.north_west_column(), place)
  north_east = band.from_east(fires.north, border.north_east_column(), place)
  south_west = band.from_west(fires.south, border.south_west_column(), place)
  south_east = band.from_east(fires.south, border.south_east_column(), place)
  [
    across_corner(north_west, fuels.north, fuels.west),
    fires.north,
    across_corner(north_east, fuels.north, fuels.east),
    fires.west,
    fires.east,
    across_corner(south_west, fuels.south, fuels.west),
    fires.south,
    across_corner(south_east, fuels.south, fuels.east),
  ]
}

// Fire can't slip between two bare cells that touch at a corner, or it would cross a diagonal
// firebreak.
inline fn across_corner(burning: Band, one_side: Band, other_side: Band) -> Band {
  band.of_rows(k => burning[k] & (one_side[k] | other_side[k]))
}

// What happened in a band.
pub data Events {
  changed: Band,
  burning: Band,  // By the end of the tick.
  thrown: Band,   // The cells that throw an ember.
}

// Burning adds no fuel.
pub spec fn has_burned(before: Fire, after: Fire) -> Bool {
  every y in 0..64 { after.row(y).fuel.is_at_most(before.row(y).fuel) }
}

// Acts on the rolls that `roll` started for the same `rows` and `ticket`, once they're settled.
pub inline fn apply(
  edit fire: Fire,
  rows: u64,
  rolls: Rolls,
  edit ticket: Int,
  report: fn(Place, Events),
) {
  claim has_burned(old fire, fire)

  for place in band.places(rows) {
    invariant every y in 0..64 { fire.row(y).fuel.is_at_most((old fire).row(y).fuel) }

    var cells = copy fire.bands[place]
    caught = rolls.winners_of(ticket + caught_ticket)
    changed = burn_band(edit cells, caught, rolls.winners_of(ticket + consumed_ticket))
    thrown = rolls.winners_of(ticket + thrown_ticket)
    report(place, Events { changed, burning: cells.burning(), thrown })
    fire.set_band(place, cells)
    ticket += tickets_per_band
  }
}

// Returns the cells that change.
inline fn burn_band(edit cells: FireBand, caught: Band, consumed: Band) -> Band {
  claim every k in 0..8 {
    cells.row(k) == (old cells).row(k).burned(consumed[k]).ignited(caught[k])
  }

  var changed = band.empty
  for k in 0..band.height {
    invariant every j in 0..k {
      cells.row(j) == (old cells).row(j).burned(consumed[j]).ignited(caught[j])
    }

    invariant every j in k..8 { cells.row(j) == (old cells).row(j) }

    before = cells.row(k)
    after = before.burned(consumed[k]).ignited(caught[k])
    cells.set_row(k, after)
    changed[k] = after.differing(before)
  }

  changed
}

// How a tile's fire spreads and burns in one tick. It takes two passes, so that the rolls of many
// tiles can be settled together: `roll` starts them, and `apply` acts on their winners.

import ../bits/band { Band, Place }
import ../bits/dice { Dice, Odds, odds_of }
import ../bits/levels { Levels }
import ../bits/plane { Offset, side }
import ../bits/rolls { Rolls, Ticket }
import ../map/direction { Direction, Step }
import ../map/fire { Fire, Rims }
import ../map/rim { Rim }
import ./rules { Rules, Wind, spark_chance }

// The cells that lie just outside a tile, as they were when the tick began.
pub data Border {
  burning: Rim,
  fueled: Rim,
  // Whether the cell beyond each corner is burning, as 0 or 1.
  north_west: u64,
  north_east: u64,
  south_west: u64,
  south_east: u64,
}

// `rims_at` gives the rims of the tile that's one step away, which may be blank if it isn't
// burning. `fuel_at` gives a row of that tile's fuel.
pub inline fn Border.new(
  rims_at: fn(Step, Step) -> Rims,
  fuel_at: fn(Step, Step, Offset) -> Levels,
) -> Border {
  (north, south, west, east) = (rims_at(0, -1), rims_at(0, 1), rims_at(-1, 0), rims_at(1, 0))
  var border = Border {
    burning: Rim.facing(north.burning, south.burning, west.burning, east.burning),
    fueled: Rim.facing(north.fueled, south.fueled, west.fueled, east.fueled),
    north_west: rims_at(-1, -1).burning.south >> last,
    north_east: rims_at(1, -1).burning.south & 1,
    south_west: rims_at(-1, 1).burning.north >> last,
    south_east: rims_at(1, 1).burning.north & 1,
  }

  // Fire from beyond a corner passes between two other tiles, whose fuel matters even if they
  // aren't burning.
  edit fueled = border.fueled
  if border.north_west & ~(fueled.north | fueled.west) != 0 {
    fueled.north |= fuel_at(0, -1, last).nonzero()
    fueled.west |= fuel_at(-1, 0, 0).nonzero() >> last
  }

  if border.north_east & ~((fueled.north >> last) | fueled.east) != 0 {
    fueled.north |= fuel_at(0, -1, last).nonzero()
    fueled.east |= fuel_at(1, 0, 0).nonzero() & 1
  }

  if border.south_west & ~(fueled.south | (fueled.west >> last)) != 0 {
    fueled.south |= fuel_at(0, 1, 0).nonzero()
    fueled.west |= (fuel_at(-1, 0, last).nonzero() >> last) << last
  }

  if border.south_east & ~((fueled.south | fueled.east) >> last) != 0 {
    fueled.south |= fuel_at(0, 1, 0).nonzero()
    fueled.east |= fuel_at(1, 0, last).nonzero() <<% last
  }

  border
}

// A tile's last row or column.
const last = side - 1

// The rows that have a fire in them or beside them. No other row can burn or catch.
pub inline fn Border.rows_at_risk(self, burning_rows: u64) -> u64 {
  corners = @north_west | @north_east | ((@south_west | @south_east) <<% last)
  @burning.rows_reached(burning_rows) | corners
}

// A tile's dice for one tick.
pub data FireDice { spread: Dice, burn: Dice, throw: Dice }

// The labels before these are the directions'.
const fuel_label = 8
const dampness_label = 9

// Each band takes a ticket for the cells that catch, that use up fuel, and that throw an ember.
const caught_ticket = 0
const consumed_ticket = 1
const thrown_ticket = 2
const tickets_per_band = 3
pub const most_tickets = tickets_per_band * band.count

// The odds of a spark from each direction, and those of a cell that's burning.
pub type Burning { sparks: [Odds; 8], burn: Odds, throw: Odds }

pub fn Burning.new(rules: Rules, wind: Wind) -> Burning {
  var sparks: [Odds; 8] = [0; 8]
  for source in Direction.all {
    sparks[Int(source)] = odds_of(spark_chance(rules.spread, wind, source))
  }

  Burning { sparks, burn: odds_of(rules.burn), throw: odds_of(rules.embers) }
}

// Starts the rolls for each band that has any of `rows`, and moves `ticket` past those it takes.
// The last two arguments say what to fetch for the next call.
pub simd fn Burning.roll(
  self,
  fire: Fire,
  border: Border,
  rows: u64,
  dice: FireDice,
  edit rolls: Rolls,
  edit ticket: Int,
  next_fire: Fire,
  next_rows: u64,
) {
  spark_dice = dice.spread.first_eight()
  (fuel_dice, dampness_dice) = (dice.spread.derive(fuel_label), dice.spread.derive(dampness_label))
  rolls.make_room(10 * band.count)

  var burning_above = border.burning.north, fueled_above = border.fueled.north
  band.each_fetching(
    rows,
    next_rows,
    place => next_fire.bands[place].prefetch(),
    place => {
      cells = fire.bands[place]
      (burning, fueled) = (cells.burning(), cells.fueled())
      burning_below =
        band.row_below(rows, place, border.burning.south, next => fire.bands[next].row(0).burning())
      fueled_below = band.row_below(
        rows,
        place,
        border.fueled.south,
        next => fire.bands[next].fuel.row(0).nonzero(),
      )

      // A spark takes hold with a chance of (fuel + 1) / 8 times (8 - dampness) / 8. Rolling that
      // first leaves fewer sparks to roll.
      (least_fuel, most_dampness) = (fuel_dice.levels(place), dampness_dice.levels(place))
      ready = band.of_rows(k => {
        too_sparse = cells.row(k).fuel.below(least_fuel.row(k))
        too_damp = most_dampness.row(k).below(cells.dampness.row(k))
        cells.row(k).flammable() & ~too_sparse & ~too_damp
      })

      rolls.roll<2>(ticket + consumed_ticket, dice.burn, @burn, place, burning)
      blazing = band.of_rows(k => cells.row(k).blazing())
      rolls.roll<4>(ticket + thrown_ticket, dice.throw, @throw, place, blazing)

      (north, south) =
        (band.from_north(burning, burning_above), band.from_south(burning, burning_below))
      (west, east) = (border.burning.west, border.burning.east)
      fuel_north = band.from_north(fueled, fueled_above)
      fuel_south = band.from_south(fueled, fueled_below)
      fuel_west = band.from_west(fueled, border.fueled.west, place)
      fuel_east = band.from_east(fueled, border.fueled.east, place)
      sources = [
        across_corner(
          band.from_west(north, (west <<% 1) | border.north_west, place),
          fuel_north,
          fuel_west,
        ),
        north,
        across_corner(
          band.from_east(north, (east <<% 1) | border.north_east, place),
          fuel_north,
          fuel_east,
        ),
        band.from_west(burning, west, place),
        band.from_east(burning, east, place),
        across_corner(
          band.from_west(south, (west >> 1) | (border.south_west <<% last), place),
          fuel_south,
          fuel_west,
        ),
        south,
        across_corner(
          band.from_east(south, (east >> 1) | (border.south_east <<% last), place),
          fuel_south,
          fuel_east,
        ),
      ]

      rolls.set_winners(ticket + caught_ticket, band.empty)
      for source in 0..8 {
        exposed = band.of_rows(k => ready[k] & sources[source][k])
        rolls.add_roll(ticket + caught_ticket, spark_dice[source], @sparks[source], place, exposed)
      }

      (burning_above, fueled_above) = (burning[band.height - 1], fueled[band.height - 1])
      ticket += tickets_per_band
    },
  )
}

// Fire can't slip between two bare cells that touch at a corner, or it would cross a diagonal
// firebreak.
inline fn across_corner(burning: Band, one_side: Band, other_side: Band) -> Band {
  band.of_rows(k => burning[k] & (one_side[k] | other_side[k]))
}

// What happened in a band.
pub data Events {
  changed: Band,
  burning: Band,  // By the end of the tick.
  thrown: Band,   // The cells that throw an ember.
}

// Acts on the rolls that `roll` started for the same `rows` and `ticket`, once they're settled.
pub inline fn apply(
  edit fire: Fire,
  rows: u64,
  rolls: Rolls,
  edit ticket: Int,
  report: fn(Place, Events),
) {
  fire.edit_bands(rows, (place, edit cells) => {
    caught = rolls.winners_of(ticket + caught_ticket)
    consumed = rolls.winners_of(ticket + consumed_ticket)
    var changed = band.empty
    for k in 0..band.height {
      before = cells.row(k)
      after = before.burned(consumed[k]).ignited(caught[k])
      cells.set_row(k, after)
      changed[k] = after.differing(before)
    }

    thrown = rolls.winners_of(ticket + thrown_ticket)
    report(place, Events { changed, burning: cells.burning(), thrown })
    ticket += tickets_per_band
  })
}

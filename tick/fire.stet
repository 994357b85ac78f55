// Which cells catch fire from their neighbors.

import ../bits/dice { Chance, Dice, Odds, odds_of }
import ../bits/levels { Levels }
import ../bits/plane { Offset, Plane, side }
import ../map/neighborhood { Direction, Neighborhood }
import ./rules { Wind, spark_chance }

// The odds of a spark from each direction.
pub type Spread { sparks: [Odds; 8] }

pub fn Spread.new(spread: Chance, wind: Wind) -> Spread {
  var sparks: [Odds; 8] = [0; 8]
  for source in Direction.all {
    sparks[Int(source)] = odds_of(spark_chance(spread, wind, source))
  }

  Spread { sparks }
}

// The labels before these are the directions'.
const fuel_label = 8
const dampness_label = 9

// Returns the cells of the middle tile that catch fire.
pub simd fn Spread.caught(self, around: Neighborhood, dice: Dice) -> Plane {
  sparked = @sparked(around, dice)
  if plane.is_empty(sparked) { return sparked }

  // A spark takes hold with a chance of (fuel + 1) / 8 times (8 - dampness) / 8.
  (fuel_dice, dampness_dice) = (dice.derive(fuel_label), dice.derive(dampness_label))
  plane.of_rows(y => {
    row = around.center().row(y)
    too_sparse = row.fuel.below(random_levels(fuel_dice, y))
    too_damp = random_levels(dampness_dice, y).below(row.dampness)
    sparked[y] & ~too_sparse & ~too_damp
  })
}

// Returns the flammable cells that any neighbor sparks. Each burning neighbor has its own roll.
simd fn Spread.sparked(self, around: Neighborhood, dice: Dice) -> Plane {
  burning = around.bordered(row => row.burning())
  fueled = around.bordered(row => row.fuel.nonzero())
  flammable = plane.of_rows(y => around.center().row(y).flammable())
  var sparked: Plane = [0; side]
  for source in Direction.all {
    (dx, dy) = (source.dx, source.dy)
    exposed = plane.of_rows(y => {
      // Fire can't slip between two bare cells that touch at a corner, or it would cross a diagonal
      // firebreak. For a neighbor at a side, one of these two is the cell itself.
      open = fueled.beside(y, dx, 0) | fueled.beside(y, 0, dy)
      flammable[y] & ~sparked[y] & burning.beside(y, dx, dy) & open
    })

    winners = dice.derive(Int(source)).winners(@sparks[Int(source)], exposed)
    for y in 0..side { sparked[y] |= winners[y] }
  }

  sparked
}

inline fn random_levels(dice: Dice, y: Offset) -> Levels {
  Levels { fours: dice.digit(0, y), twos: dice.digit(1, y), ones: dice.digit(2, y) }
}

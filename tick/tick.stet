// What one tick does to one tile. It only reads the map as it was when the tick began, and its luck
// depends only on the seed, the tick and the tile. So tiles can be stepped in any order.

import ../bits/dice { Dice, Odds, odds_of }
import ../bits/plane { Plane }
import ../map/grid { Grid }
import ../map/tile { Tile }
import ./fire { Spread }
import ./rules { Rules, Wind }
import ./smoke { Drift }

// Each has dice of its own. Reordering them would change every seed's world.
type Purpose = spread | burn | smoke | regrowth

// A scar takes thousands of ticks to heal. Tiles take turns to grow, so that it's quiet for most.
const growth_period = 16

pub type Tick { number: Size, dice: Dice, spread: Spread, burn: Odds, drift: Drift, regrowth: Odds }

pub fn Tick.new(seed: u64, number: Size, rules: Rules, wind: Wind) -> Tick {
  Tick {
    number,
    dice: Dice(seed).derive(number),
    spread: Spread(rules.spread, wind),
    burn: odds_of(rules.burn),
    drift: Drift(rules.smoke_fade, wind),
    regrowth: odds_of(rules.regrowth),
  }
}

fn Tick.is_turn_to_grow(self, index: Size) -> Bool { (@number + index) % growth_period == 0 }

fn Tick.dice_for(self, index: Size, purpose: Purpose) -> Dice {
  @dice.derive(index).derive(Int(purpose))
}

pub simd fn Tick.next_tile(self, grid: Grid, index: Size) -> Frozen<Tile> {
  around = grid.neighborhood(index)
  tile = around.center()
  caught = @spread.caught(around, @dice_for(index, :spread))
  consumed = @dice_for(index, :burn).winners(@burn, plane.of_rows(y => tile.row(y).burning()))
  drifted = @drift.smoke(around, grid.area_of(index), @dice_for(index, :smoke))
  grown = @grown(tile, index)
  Frozen.of(Tile.of_rows(y => {
    tile.row(y).regrown(grown[y]).burned(consumed[y]).ignited(caught[y]).smoked(drifted.row(y))
  }))
}

simd fn Tick.grown(self, tile: Tile, index: Size) -> Plane {
  if not @is_turn_to_grow(index) { return plane.empty }
  @dice_for(index, :regrowth).winners(@regrowth, plane.of_rows(y => tile.row(y).depleted()))
}

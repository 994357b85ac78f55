// What one tick does to one tile. It only reads the map as it was when the tick began, and its luck
// depends only on the seed, the tick and the tile. So tiles can be stepped in any order.

import ../bits/dice { Dice, Odds, odds_of }
import ../bits/plane
import ../map/grid { Grid }
import ../map/tile { Tile }
import ./fire { Spread }
import ./rules { Rules, Wind }
import ./smoke { Drift }

// Each has dice of its own. Reordering them would change every seed's world.
type Purpose = spread | burn | smoke

pub type Tick { dice: Dice, spread: Spread, burn: Odds, drift: Drift }

pub fn Tick.new(seed: u64, number: Size, rules: Rules, wind: Wind) -> Tick {
  Tick {
    dice: Dice(seed).derive(number),
    spread: Spread(rules.spread, wind),
    burn: odds_of(rules.burn),
    drift: Drift(rules.smoke_fade, wind),
  }
}

fn Tick.dice_for(self, index: Size, purpose: Purpose) -> Dice {
  @dice.derive(index).derive(Int(purpose))
}

pub simd fn Tick.next_tile(self, grid: Grid, index: Size) -> Frozen<Tile> {
  around = grid.neighborhood(index)
  tile = around.center()
  caught = @spread.caught(around, @dice_for(index, :spread))
  consumed = @dice_for(index, :burn).winners(@burn, plane.of_rows(y => tile.row(y).burning()))
  drifted = @drift.smoke(around, grid.area_of(index), @dice_for(index, :smoke))
  Frozen.of(
    Tile.of_rows(y => tile.row(y).burned(consumed[y]).ignited(caught[y]).smoked(drifted.row(y)))
  )
}

// What one tick does to one tile. It only reads the map as it was when the tick began, and its luck
// depends only on the seed, the tick and the tile. So tiles can be stepped in any order.

import ../bits/dice { Dice, Odds, odds_of }
import ../bits/plane
import ../map/grid { Grid }
import ../map/tile { Tile }
import ./fire { Spread }
import ./rules { Rules, Wind }

// Each has dice of its own. Reordering them would change every seed's world.
type Purpose = spread | burn

pub type Tick { dice: Dice, spread: Spread, burn: Odds }

pub fn Tick.new(seed: u64, number: Size, rules: Rules, wind: Wind) -> Tick {
  Tick {
    dice: Dice(seed).derive(number),
    spread: Spread(rules.spread, wind),
    burn: odds_of(rules.burn),
  }
}

fn Tick.dice_for(self, index: Size, purpose: Purpose) -> Dice {
  @dice.derive(index).derive(Int(purpose))
}

pub simd fn Tick.next_tile(self, grid: Grid, index: Size) -> Frozen<Tile> {
  around = grid.neighborhood(index)
  tile = around.center()
  caught = @spread.caught(around, @dice_for(index, :spread))
  consumed = @dice_for(index, :burn).winners(@burn, plane.of_rows(y => tile.row(y).burning()))
  Frozen.of(Tile.of_rows(y => tile.row(y).burned(consumed[y]).ignited(caught[y])))
}

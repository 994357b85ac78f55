// The odds and the dice of one tick. A tile's luck depends only on the seed, the tick and the tile,
// so tiles can be stepped in any order.

import ../bits/band { Band, Place }
import ../bits/dice { Dice, Odds, odds_of }
import ../map/tiling { Tiling }
import ./burning { Burning, FireDice }
import ./drift { Drift }
import ./embers { Ember, Flight }
import ./rules { Rules, Wind }

// Each has dice of its own. Reordering them would change every seed's world.
type Purpose = spread | burn | smoke | regrowth | embers

// A scar takes thousands of ticks to heal. Tiles take turns to grow, so that it's quiet for most.
pub const growth_period = 16

pub type Tick {
  pub readonly number: Size,
  pub readonly burning: Burning,
  pub readonly drift: Drift,
  pub readonly regrowth: Odds,
  seed: u64,
  dice: Dice,
  flight: Flight,
}

pub fn Tick.new(seed: u64, number: Size, rules: Rules, wind: Wind) -> Tick {
  Tick {
    number,
    burning: Burning(rules, wind),
    drift: Drift(rules.smoke_fade, wind),
    seed,
    dice: Dice(seed).derive(number),
    regrowth: odds_of(rules.regrowth),
    flight: Flight(rules.ember_reach, wind),
  }
}

// Another tick, with the same seed, rules and wind.
pub fn Tick.at(self, number: Size) -> Tick {
  Tick { ..self, number, dice: Dice(@seed).derive(number) }
}

pub fn Tick.next(self) -> Tick { @at(@number + 1) }

inline fn Tick.dice_for(self, index: Size, purpose: Purpose) -> Dice {
  @dice.derive(index).derive(Int(purpose))
}

pub inline fn Tick.fire_dice(self, index: Size) -> FireDice {
  FireDice {
    spread: @dice_for(index, :spread),
    burn: @dice_for(index, :burn),
    throw: embers.throw_dice(@dice_for(index, :embers)),
  }
}

pub inline fn Tick.smoke_dice(self, index: Size) -> Dice { @dice_for(index, :smoke) }

// Adds an ember to `flying` for each of a band's cells in `thrown`.
pub fn Tick.throw(
  self,
  tiling: Tiling,
  index: Size,
  place: Place,
  thrown: Band,
  edit flying: List<Ember>,
) {
  @flight.throw(tiling.area_of(index), place, thrown, @dice_for(index, :embers), edit flying)
}

// The first tick from `number` on that's a tile's turn to grow. By symmetry, it's also the first
// tile from `number` on whose turn it is in tick `index`.
pub inline fn first_turn(index: Size, number: Size) -> Size {
  number + (-(number + index)).floor_mod(growth_period)
}

pub inline fn Tick.is_turn_to_grow(self, index: Size) -> Bool {
  (@number + index) % growth_period == 0
}

pub inline fn Tick.growth_dice(self, index: Size) -> Dice { @dice_for(index, :regrowth) }

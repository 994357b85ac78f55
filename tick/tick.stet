// The odds and the dice of one tick. A tile's luck depends only on the seed, the tick and the tile,
// so tiles can be stepped in any order.

import ../bits/dice { Dice, Odds, odds_of }
import ./burning { Burning, FireDice }
import ./drift { Drift }
import ./rules { Rules, Wind }

// Each has dice of its own. Reordering them would change every seed's world.
type Purpose = spread | burn | smoke | regrowth | embers

// The embers' dice both pick the cells that throw one, and decide where each flies.
const throw_label = 0
const flight_label = 1

// A scar takes thousands of ticks to heal. Tiles take turns to grow, so that it's quiet for most.
pub const growth_period = 16

pub type Tick {
  pub readonly number: Size,
  pub readonly burning: Burning,
  pub readonly drift: Drift,
  pub readonly regrowth: Odds,
  pub readonly ember_reach: F64,
  pub readonly wind: Wind,
  seed: u64,
  dice: Dice,
}

pub fn Tick.new(seed: u64, number: Size, rules: Rules, wind: Wind) -> Tick {
  Tick {
    number,
    burning: Burning(rules, wind),
    drift: Drift(rules.smoke_fade, wind),
    seed,
    dice: Dice(seed).derive(number),
    regrowth: odds_of(rules.regrowth),
    ember_reach: F64(rules.ember_reach),
    wind,
  }
}

// Another tick, with the same seed, rules and wind.
pub fn Tick.at(self, number: Size) -> Tick {
  Tick { ..self, number, dice: Dice(@seed).derive(number) }
}

pub fn Tick.next(self) -> Tick { @at(@number + 1) }

inline fn Tick.dice_for(self, index: Size, purpose: Purpose) -> Dice {
  @dice.derive(index).derive(Int(purpose))
}

pub inline fn Tick.fire_dice(self, index: Size) -> FireDice {
  FireDice {
    spread: @dice_for(index, :spread),
    burn: @dice_for(index, :burn),
    throw: @dice_for(index, :embers).derive(throw_label),
  }
}

pub inline fn Tick.flight_dice(self, index: Size) -> Dice {
  @dice_for(index, :embers).derive(flight_label)
}

pub inline fn Tick.smoke_dice(self, index: Size) -> Dice { @dice_for(index, :smoke) }

// The first tick from `number` on that's a tile's turn to grow. By symmetry, it's also the first
// tile from `number` on whose turn it is in tick `index`.
pub inline fn first_turn(index: Size, number: Size) -> Size {
  number + (-(number + index)).floor_mod(growth_period)
}

pub inline fn Tick.is_turn_to_grow(self, index: Size) -> Bool {
  (@number + index) % growth_period == 0
}

pub inline fn Tick.growth_dice(self, index: Size) -> Dice { @dice_for(index, :regrowth) }

// The odds and the dice of one tick. A tile's luck depends only on the seed, the tick and the tile,
// so tiles can be stepped in any order.

import ../bits/dice { Dice, Odds, odds_of }
import ../bits/plane { Offset }
import ../map/tiling { Tiling }
import ./burning { Burning, FireDice }
import ./drift { Drift }
import ./embers { Ember, Flight, Volley }
import ./rules { Rules, Wind }

// Each has dice of its own. Reordering them would change every seed's world.
type Purpose = spread | burn | smoke | regrowth | embers

// A scar takes thousands of ticks to heal. Tiles take turns to grow, so that it's quiet for most.
pub const growth_period = 16

pub type Tick {
  pub readonly number: Size,
  pub readonly burning: Burning,
  pub readonly drift: Drift,
  pub readonly regrowth: Odds,
  seed: u64,
  dice: Dice,
  flight: Flight,
}

pub fn Tick.new(seed: u64, number: Size, rules: Rules, wind: Wind) -> Tick {
  Tick {
    number,
    burning: Burning(rules, wind),
    drift: Drift(rules.smoke_fade, wind),
    seed,
    dice: Dice(seed).derive(number),
    regrowth: odds_of(rules.regrowth),
    flight: Flight(rules.ember_reach, wind),
  }
}

// Another tick, with the same seed, rules and wind.
pub fn Tick.at(self, number: Size) -> Tick {
  Tick { ..self, number, dice: Dice(@seed).derive(number) }
}

pub fn Tick.next(self) -> Tick { @at(@number + 1) }

inline fn Tick.dice_for(self, index: Size, purpose: Purpose) -> Dice {
  @dice.derive(index).derive(Int(purpose))
}

pub inline fn Tick.fire_dice(self, index: Size) -> FireDice {
  FireDice {
    spread: @dice_for(index, :spread),
    burn: @dice_for(index, :burn),
    throw: embers.throw_dice(@dice_for(index, :embers)),
  }
}

pub inline fn Tick.smoke_dice(self, index: Size) -> Dice { @dice_for(index, :smoke) }

// Replaces `flying` with those of a volley's embers that land on the map.
pub fn Tick.fly(self, tiling: Tiling, volley: Volley, edit flying: List<Ember>) {
  claim every ember: Ember {
    flying.has(ember) == @is_from_row(ember, tiling, volley.index, volley.cells, volley.y)
  }

  Volley { index, y, cells } = volley
  flying.clear()
  for x in plane.bits_of(cells) {
    invariant every ember: Ember {
      flying.has(ember) == any done in 0.._rest.passed {
        has_bit(cells, done) and @is_ember_of(ember, tiling, index, done, y)
      }
    }

    if @ember_of(tiling, index, x, y) is some(ember) { flying.push(ember) }
  }
}

// The ember that a cell would throw, unless that would leave the map.
fn Tick.ember_of(self, tiling: Tiling, index: Size, x: Offset, y: Offset) -> Ember? {
  claim never panics

  ember = @flight.ember_of(tiling.area_of(index), x, y, @dice_for(index, :embers))
  if tiling.bounds().has(ember.lands_at) { ember } else { none }
}

pub spec fn Tick.is_ember_of(
  self,
  ember: Ember,
  tiling: Tiling,
  index: Size,
  x: Offset,
  y: Offset,
) -> Bool {
  opaque

  @ember_of(tiling, index, x, y) == ember
}

// Whether an ember is from one of some cells of row y.
pub spec fn Tick.is_from_row(
  self,
  ember: Ember,
  tiling: Tiling,
  index: Size,
  cells: u64,
  y: Offset,
) -> Bool {
  opaque

  claim if result { cells != 0 }

  any x in 0..64 {
    has_bit(cells, x) and @is_ember_of(ember, tiling, index, x, y)
  }
}

pub spec fn Tick.is_from_volleys(self, ember: Ember, tiling: Tiling, volleys: [Volley]) -> Bool {
  opaque

  any volley in volleys {
    @is_from_row(ember, tiling, volley.index, volley.cells, volley.y)
  }
}

// The first tick from `number` on that's a tile's turn to grow. By symmetry, it's also the first
// tile from `number` on whose turn it is in tick `index`.
pub inline fn first_turn(index: Size, number: Size) -> Size {
  number + (-(number + index)).floor_mod(growth_period)
}

pub inline fn Tick.is_turn_to_grow(self, index: Size) -> Bool {
  (@number + index) % growth_period == 0
}

pub inline fn Tick.growth_dice(self, index: Size) -> Dice { @dice_for(index, :regrowth) }

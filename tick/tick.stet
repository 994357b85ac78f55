// One tick. A tile only reads the map as it was when the tick began, and its luck depends only on
// the seed, the tick and the tile. So tiles can be stepped in any order.

import parallel
import ../bits/dice { Dice, Odds, odds_of }
import ../bits/band { Band, Place }
import ../bits/levels { PlaneLayer, LevelBand }
import ../bits/plane { Plane, side }
import ../map/geometry { Region }
import ../map/grid { Grid, Update }
import ../map/tile { Tile }
import ../map/fire as fires { Fire }
import ./burning { Burning, FireDice }
import ./embers { Ember, Flight }
import ./fire { Spread }
import ./rules { Rules, Wind }
import ./smoke { Drift }

// Each has dice of its own. Reordering them would change every seed's world.
type Purpose = spread | burn | smoke | regrowth | embers

// A scar takes thousands of ticks to heal. Tiles take turns to grow, so that it's quiet for most.
pub const growth_period = 16

pub type Tick {
  seed: u64,
  pub readonly number: Size,
  pub readonly burning: Burning,
  dice: Dice,
  spread: Spread,
  burn: Odds,
  drift: Drift,
  regrowth: Odds,
  flight: Flight,
}

pub fn Tick.new(seed: u64, number: Size, rules: Rules, wind: Wind) -> Tick {
  Tick {
    seed,
    number,
    burning: Burning(rules, wind),
    dice: Dice(seed).derive(number),
    spread: Spread(rules.spread, wind),
    burn: odds_of(rules.burn),
    drift: Drift(rules.smoke_fade, wind),
    regrowth: odds_of(rules.regrowth),
    flight: Flight(rules.embers, rules.ember_reach, wind),
  }
}

// The tiles that stepping could change, in order. An ember lands on a tile whether it's awake or
// not.
pub fn Tick.awake_tiles(self, grid: Grid) -> List<Size> {
  var awake = grid.stirred()
  for index, slot in grid.slots {
    if @is_turn_to_grow(index) and slot.activity.is_depleted { awake.add(index) }
  }

  awake.list()
}

// Steps the given tiles, and then lands their embers. One ember can't change whether another takes
// hold in a different cell, so their order doesn't matter.
pub fn Tick.advance(self, edit grid: Grid, tiles: [Size]) {
  outcomes = parallel.map(tiles, index => @outcome(grid, index))
  var embers = List<Ember>()
  for outcome in take outcomes {
    embers.extend(outcome.embers)
    if take outcome.update is some(update) { grid.apply(update) }
  }

  for ember in embers {
    if grid.cell(ember.lands_at) is some(cell) and ember.lights(cell) {
      grid.edit_rows(Region.around(ember.lands_at), (row, chosen) => row.ignited(chosen))
    }
  }
}

data Outcome { update: Update?, embers: List<Ember> }

fn Tick.outcome(self, grid: Grid, index: Size) -> Outcome {
  Outcome {
    update: grid.update_to(index, @next_tile(grid, index)),
    embers: @flight.embers(grid.tile(index), grid.area_of(index), @dice_for(index, :embers)),
  }
}

// Another tick, with the same seed, rules and wind.
pub fn Tick.at(self, number: Size) -> Tick {
  Tick { ..self, number, dice: Dice(@seed).derive(number) }
}

pub fn Tick.next(self) -> Tick { @at(@number + 1) }

pub inline fn Tick.fire_dice(self, index: Size) -> FireDice {
  FireDice {
    spread: @dice_for(index, :spread),
    burn: @dice_for(index, :burn),
    throw: embers.throw_dice(@dice_for(index, :embers)),
  }
}

pub fn Tick.throw(
  self,
  index: Size,
  area: Region,
  place: Place,
  thrown: Band,
  edit flying: List<Ember>,
) {
  @flight.throw(area, place, thrown, @dice_for(index, :embers), edit flying)
}

// The first tick from `number` on that's a tile's turn to grow.
pub fn first_turn(index: Size, number: Size) -> Size {
  number + (-(number + index)).floor_mod(growth_period)
}

pub simd fn Tick.grow(self, index: Size, edit fire: Fire, planted: [LevelBand; band.count]) {
  dice = @dice_for(index, :regrowth)
  fire.edit_bands(plane.all_ones, (place, edit cells) => {
    depleted = band.of_rows(k => cells.row(k).depleted(planted[place].row(k)))
    grown = dice.band_winners(@regrowth, place, depleted)
    for k in 0..band.height {
      cells.set_row(k, cells.row(k).regrown(grown[k], planted[place].row(k)))
    }
  })
}

fn Tick.is_turn_to_grow(self, index: Size) -> Bool { (@number + index) % growth_period == 0 }

fn Tick.dice_for(self, index: Size, purpose: Purpose) -> Dice {
  @dice.derive(index).derive(Int(purpose))
}

simd fn Tick.next_tile(self, grid: Grid, index: Size) -> Frozen<Tile> {
  around = grid.neighborhood(index)
  tile = around.center()
  caught = @spread.caught(around, @dice_for(index, :spread))
  consumed = @dice_for(index, :burn).winners(@burn, plane.of_rows(y => tile.row(y).burning()))
  drifted = @drift.smoke(around, grid.area_of(index), @dice_for(index, :smoke))
  grown = @grown(tile, index)
  var next = grid.slots[index].tile
  next.edit_value((edit cells) => apply_rolls(edit cells, grown, consumed, caught, drifted))
  next
}

// It edits a copy in place, since a loop that builds a new tile isn't vectorized.
simd fn apply_rolls(
  edit tile: Tile,
  grown: Plane,
  consumed: Plane,
  caught: Plane,
  drifted: PlaneLayer,
) {
  for y in 0..side {
    row = tile.row(y).regrown(grown[y]).burned(consumed[y]).ignited(caught[y])
    tile.set_row(y, row.smoked(drifted.row(y)))
  }
}

simd fn Tick.grown(self, tile: Tile, index: Size) -> Plane {
  if not @is_turn_to_grow(index) { return plane.empty }
  @dice_for(index, :regrowth).winners(@regrowth, plane.of_rows(y => tile.row(y).depleted()))
}

// The rules of a tick, for one cell at a time, with no bands, queues or sleep. None of this is
// compiled. Stepping is proved to give just these cells.

import ../bits/plane { Offset }
import ../map/cell { Cell }
import ../map/direction { Direction }
import ../map/geometry { Point }
import ../map/grid { Grid }
import ../map/proofs/patch { Patch, same_cell }
import ./embers { Ember }
import ./tick { Tick }

// What a tick makes of the cell at a point.
pub spec fn next_cell(tick: Tick, grid: Grid, point: Point) -> Cell {
  opaque

  claim result.planted == grid.at(point.x, point.y).planted

  cell = before_embers(tick, grid, point)
  is_lit = any ember: Ember {
    is_thrown(tick, grid, 0, grid.tiles.size, ember) and ember.lights_at(point, cell)
  }

  if is_lit { cell.after(:ignite) } else { cell }
}

pub spec fn before_embers(tick: Tick, grid: Grid, point: Point) -> Cell {
  opaque

  claim result.planted == grid.at(point.x, point.y).planted by {
    if grid.tiling.tile_of(point.x, point.y) >= 0 { same_cell(grid, point, 0, 0) }
  }

  index = grid.tiling.tile_of(point.x, point.y)
  if index < 0 {
    Cell {}
  } else {
    stepped(tick, Patch.of(grid, index), point.x % 64, point.y % 64)
  }
}

// A cell at the end of a tick, before any ember lands.
pub spec fn stepped(tick: Tick, patch: Patch, x: Offset, y: Offset) -> Cell {
  opaque

  cell = burned(tick, patch, x, y)
  if cell.burn_age > 0 { return Cell { ..cell, smoke: 7 } }
  Cell { ..cell, smoke: if patch.is_on_map(x, y) { drifted(tick, patch, x, y) } else { 0 } }
}

// A cell once it has grown and burned. It still has its old smoke.
pub spec fn burned(tick: Tick, patch: Patch, x: Offset, y: Offset) -> Cell {
  opaque

  patch.at(x, y)
    .grown(grows(tick, patch, x, y))
    .burned(consumes(tick, patch, x, y), catches(tick, patch, x, y))
}

pub spec fn grows(tick: Tick, patch: Patch, x: Offset, y: Offset) -> Bool {
  tick.is_turn_to_grow(patch.index()) and tick.growth_dice(patch.index()).wins(tick.regrowth, x, y)
}

pub spec fn consumes(tick: Tick, patch: Patch, x: Offset, y: Offset) -> Bool {
  patch.at(x, y).burn_age > 0 and tick.burning.consumes(tick.fire_dice(patch.index()), x, y)
}

pub spec fn catches(tick: Tick, patch: Patch, x: Offset, y: Offset) -> Bool {
  opaque

  (cell, dice) = (patch.at(x, y), tick.fire_dice(patch.index()))
  is_sparked = any source in 0..8 {
    patch.exposes(x, y, Direction.all[source].dx, Direction.all[source].dy)
      and tick.burning.sparks_from(source, dice, x, y)
  }

  cell.fuel > 0
    and cell.burn_age == 0
    and is_sparked
    and dice.lets_catch(cell.fuel, cell.dampness, x, y)
}

pub spec fn drifted(tick: Tick, patch: Patch, x: Offset, y: Offset) -> Int {
  luck = tick.drift.luck(tick.smoke_dice(patch.index()), y)
  luck.drifted(
    x,
    patch.at(x - 1, y).smoke,
    patch.at(x + 1, y).smoke,
    patch.at(x, y - 1).smoke,
    patch.at(x, y + 1).smoke,
  )
}

pub spec fn throws(tick: Tick, patch: Patch, x: Offset, y: Offset) -> Bool {
  opaque

  patch.at(x, y).burn_age >= 4 and tick.burning.throws(tick.fire_dice(patch.index()), x, y)
}

// Whether one of the tiles from `first` up to `end` throws this ember.
pub spec fn is_thrown(tick: Tick, grid: Grid, first: Int, end: Int, ember: Ember) -> Bool {
  opaque

  any index in max(first, 0)..min(end, grid.tiles.size) {
    is_thrown_from(tick, Patch.of(grid, index), ember)
  }
}

// Whether some cell of a tile throws this ember.
pub spec fn is_thrown_from(tick: Tick, patch: Patch, ember: Ember) -> Bool {
  opaque

  any y in 0..64 { is_thrown_from_row(tick, patch, ember, y) }
}

pub spec fn is_thrown_from_row(tick: Tick, patch: Patch, ember: Ember, y: Offset) -> Bool {
  opaque

  any x in 0..64 {
    throws(tick, patch, x, y) and ember.is_from_cell(tick, patch.grid.tiling, patch.index(), x, y)
  }
}

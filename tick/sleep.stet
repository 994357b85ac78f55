// Which tiles a tick can skip.

import ../map/activity
import ../map/direction { Step }
import ../map/grid { Grid }
import ../map/proofs/patch as patches { Patch }
import ./embers { Ember }
import ./plain
import ./tick as ticks { Tick }
import ./work

// The tiles that stepping could change, in order. An ember lands on a tile whether it's awake or
// not.
pub fn awake_tiles(grid: Grid, tick: Tick) -> List<Size> {
  proved require grid.is_summed_up()
  claim activity.is_in_order(result, grid.tiles.size)
  claim every index in 0..grid.tiles.size { result.has(index) or is_quiet(tick, grid, index) }

  var marks = activity.stirred(grid.activities, grid.tiling.columns)
  spec stirred = marks
  var turn = ticks.first_turn(tick.number, 0)
  while turn < marks.size {
    invariant marks.size == stirred.size and (tick.number + turn) % 16 == 0
    invariant every index, mark in marks {
      if mark == activity.asleep {
        stirred[index] == activity.asleep and (index >= turn or not may_grow(tick, grid, index))
      }
    }

    marks[turn] |= grid.activities[turn] & activity.scarred
    turn += ticks.growth_period
  }

  prove every index, mark in marks {
    if mark == activity.asleep { is_quiet(tick, grid, index) }
  } by {
    sleeper_is_quiet(tick, grid, stirred, index)
  }

  activity.list(marks)
}

// Whether stepping a tile would leave it as it is, and throw no ember.
pub spec fn is_quiet(tick: Tick, grid: Grid, index: Int) -> Bool {
  opaque

  0 <= index < grid.tiles.size
    and work.is_stepped(tick, Patch.of(grid, index), grid.tiles[index])
    and every ember: Ember { not plain.is_thrown_from(tick, Patch.of(grid, index), ember) }
}

spec fn may_grow(tick: Tick, grid: Grid, index: Size) -> Bool {
  tick.is_turn_to_grow(index) and (grid.activities.get(index) else 0) & activity.scarred != 0
}

spec fn is_unstirred(grid: Grid, marks: [u8], index: Size) -> Bool {
  grid.is_summed_up()
    and marks.size == grid.tiles.size
    and index < marks.size
    and marks[index] == activity.asleep
    and every other, summary in grid.activities {
      activity.has_woken(marks, summary, grid.tiling.columns, other)
    }
}

proof fn sleeper_is_quiet(tick: Tick, grid: Grid, marks: [u8], index: Size) {
  require is_unstirred(grid, marks, index), not may_grow(tick, grid, index)

  claim is_quiet(tick, grid, index)

  (patch, tile) = (Patch.of(grid, index), grid.tiles[index])
  prove every y in -1..65 {
    every x in -1..65 { not patch.at(x, y).is_stirring() }
  } by {
    nothing_stirs(grid, marks, index, x, y)
  }

  prove patch.shows(tile)
  prove tile.is_at_rest() and grid.activities[index] == tile.activity()
  prove tile.activity() & activity.stirring == 0 by { wakes_nothing(grid, marks, index, 0, 0) }
  prove every y in 0..64 {
    every x in 0..64 { tile.at(x, y) == plain.stepped(tick, patch, x, y) }
  } by {
    prove not plain.catches(tick, patch, x, y) and plain.drifted(tick, patch, x, y) == 0
    prove tile.at(x, y).fuel >= tile.at(x, y).planted or tile.activity() & activity.scarred != 0

    prove not plain.grows(tick, patch, x, y) or tile.at(x, y).fuel >= tile.at(x, y).planted
    prove plain.burned(tick, patch, x, y) == patch.at(x, y)
  }
}

// There's no fire or smoke in a sleeping tile, or beside it.
proof fn nothing_stirs(grid: Grid, marks: [u8], index: Size, x: Int, y: Int) {
  require is_unstirred(grid, marks, index), -1 <= x <= 64, -1 <= y <= 64

  claim not Patch.of(grid, index).at(x, y).is_stirring()

  dx = if x < 0 { -1 } else if x > 63 { 1 } else { 0 }
  dy = if y < 0 { -1 } else if y > 63 { 1 } else { 0 }
  near = Patch.of(grid, index).moved(dx, dy)
  prove Patch.of(grid, index).at(x, y) == near.at(x - dx * 64, y - dy * 64)
  patches.own_cells(near)
  if near.has_tile() { wakes_nothing(grid, marks, index, dx, dy) }
}

proof fn wakes_nothing(grid: Grid, marks: [u8], index: Size, dx: Step, dy: Step) {
  spec near = Patch.of(grid, index).moved(dx, dy)

  require is_unstirred(grid, marks, index), near.has_tile()

  claim grid.activities.get(near.index()) is some(summary) and not activity.wakes(summary, -dx, -dy)

  (tiling, patch) = (grid.tiling, Patch.of(grid, index))

  prove activity.neighbor(marks.size, tiling.columns, near.index(), -dx, -dy) == index
}

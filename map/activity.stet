// A byte for each tile that says what's going on in it. A tick reads these to find out which tiles
// can sleep, without touching their cells.

part proofs/activity

import masks
import ../bits/plane
import ./direction { Step }
import ./rim { Rim }
import ./tiling { Extent }

pub type Activity = u8

pub const asleep: Activity = 0

// It has fire or smoke.
pub const stirring: Activity = 1

// It has fire or smoke along an edge, from where that could enter the next tile.
const at_west: Activity = 2
const at_east: Activity = 4
const at_north: Activity = 8
const at_south: Activity = 16

// It isn't burning, and has cells that could grow.
pub const scarred: Activity = 32

// Whether an activity tells of fire or smoke in the cell at (x, y).
pub spec fn tells_of(activity: Activity, x: Int, y: Int) -> Bool {
  activity & stirring != 0
    and (x != 0 or activity & at_west != 0)
    and (x != 63 or activity & at_east != 0)
    and (y != 0 or activity & at_north != 0)
    and (y != 63 or activity & at_south != 0)
}

// Whether a tile's activity wakes the one that's dx columns and dy rows from it.
pub spec fn wakes(activity: Activity, dx: Step, dy: Step) -> Bool {
  tells_of(
    activity,
    if dx < 0 { 0 } else if dx > 0 { 63 } else { 1 },
    if dy < 0 { 0 } else if dy > 0 { 63 } else { 1 },
  )
}

// The number of that tile, or -1 if there's none.
pub spec fn neighbor(count: Int, columns: Extent, index: Int, dx: Step, dy: Step) -> Int {
  opaque

  claim -1 <= result and (result < 0 or result < count)

  middle = if dy < 0 { index - columns } else if dy > 0 { index + columns } else { index }
  if 0 <= index % columns + dx < columns and 0 <= middle < count and 0 <= middle + dx < count {
    middle + dx
  } else {
    -1
  }
}

// Whether each tile that this one wakes is marked.
pub spec fn has_woken(marks: [Activity], activity: Activity, columns: Extent, index: Int) -> Bool {
  every dx: Step {
    every dy: Step {
      near = neighbor(marks.size, columns, index, dx, dy)
      near < 0 or not wakes(activity, dx, dy) or marks[near] == stirring
    }
  }
}

// The activity of a fire or a smoke that's in `rows`.
pub inline fn of(rows: u64, rim: Rim) -> Activity {
  flag(rows != 0, stirring)
    | flag(rim.west != 0, at_west)
    | flag(rim.east != 0, at_east)
    | flag(rim.north != 0, at_north)
    | flag(rim.south != 0, at_south)
}

// A tile's activity, given those of its fire and its smoke.
pub inline fn joined(fire: Activity, smoke: Activity, is_scarred: Bool) -> Activity {
  claim every y in 0..64 {
    every x in 0..64 {
      if tells_of(fire, x, y) or tells_of(smoke, x, y) { tells_of(result, x, y) }
    }
  }

  fire | smoke | flag(is_scarred, scarred)
}

inline fn flag(is_set: Bool, activity: Activity) -> Activity { u8(Int(is_set)) * activity }

// Returns a byte for each tile of a map, which is `stirring` if there's fire or smoke in it or in a
// cell beside it.
pub simd fn stirred(activities: [Activity], columns: Extent) -> List<Activity> {
  claim result.size == activities.size
  claim every index, activity in activities { has_woken(result, activity, columns, index) }

  var marks = List.filled(activities.size, asleep), row_start = 0
  for block in 0..activities.size.ceil_div(64) {
    flags = flagged(activities, stirring, block * 64)
    for k in plane.bits_of(flags) {
      spec passed = block * 64 + _rest.passed

      invariant 0 <= row_start <= passed and row_start % columns == 0
      invariant every done, activity in activities {
        done >= passed or has_woken(marks, activity, columns, done)
      }

      index = block * 64 + k
      if index >= row_start + columns { row_start = index - index % columns }
      wake_around(edit marks, activities[index], columns, index, row_start)
    }
  }

  marks
}

inline fn wake_around(
  edit marks: [Activity],
  activity: Activity,
  columns: Extent,
  index: Size,
  row_start: Int,
) {
  proved require row_start == index - index % columns
  claim has_woken(marks, activity, columns, index)
  claim every i, mark in old marks {
    if mark == stirring { marks[i] == stirring }
  }

  west = Int((activity & at_west != 0) & (index > row_start))
  east = Int((activity & at_east != 0) & (index + 1 < row_start + columns))
  north = columns * Int((activity & at_north != 0) & (index >= columns))
  south = columns * Int((activity & at_south != 0) & (index + columns < marks.size))

  // Marking a tile twice costs less than a branch.
  mark_row(edit marks, index - north, west, east)
  mark_row(edit marks, index, west, east)
  mark_row(edit marks, index + south, west, east)
}

inline fn mark_row(edit marks: [Activity], middle: Int, west: Int, east: Int) {
  claim every i, mark in old marks {
    marks[i]
      == if i == middle - west or i == middle or i == middle + east { stirring } else { mark }
  }

  marks[middle - west] = stirring
  marks[middle] = stirring
  marks[middle + east] = stirring
}

spec fn has_flag(activities: [Activity], flags: Activity, index: Int) -> Bool {
  0 <= index < activities.size and activities[index] & flags != 0
}

// A bit for each of the 64 tiles from `start` on that has any of some flags.
inline fn flagged(activities: [Activity], flags: Activity, start: Int) -> u64 {
  require 0 <= start <= activities.size

  claim every k in 0..64 { has_bit(result, k) == has_flag(activities, flags, start + k) }
  claim every index, activity in activities {
    if start <= index < start + 64 { has_bit(result, index - start) == (activity & flags != 0) }
  }

  if activities.size - start >= 64 {
    block = activities[start..start + 64]
    return masks.bitmask_x64(k => block[k] & flags != 0)
  }

  var found: u64 = 0
  for done, activity in activities[start..] {
    found |= if activity & flags != 0 { u64(1) <<% done } else { 0 }
  }

  found
}

// The tiles that aren't asleep, in order.
pub simd fn list(marks: [Activity]) -> List<Size> {
  claim is_in_order(result, marks.size)
  claim every index, mark in marks { mark == asleep or result.has(index) }

  var tiles = List<Size>()
  for block in 0..marks.size.ceil_div(64) {
    flags = flagged(marks, ~asleep, block * 64)
    for k in plane.bits_of(flags) {
      spec passed = block * 64 + _rest.passed

      invariant _rest.word == flags and is_in_order(tiles, min(passed, marks.size))
      invariant every done, mark in marks { done >= passed or mark == asleep or tiles.has(done) }

      tiles.push(block * 64 + k)
    }
  }

  tiles
}

// Whether each tile comes after the one before it, and they're all below `count`.
pub spec fn is_in_order(tiles: [Size], count: Int) -> Bool {
  every j, tile in tiles {
    tile < count and every i in 0..j { tiles[i] < tile }
  }
}

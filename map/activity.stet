// A byte for each tile that says what's going on in it. A tick reads these to find out which tiles
// can sleep, without touching their cells.

import masks
import ./rim { Rim }
import ./tiling { Extent }

pub type Activity = u8

pub const asleep: Activity = 0

// It has fire or smoke.
pub const stirring: Activity = 1

// It has fire or smoke along an edge, from where that could enter the next tile.
const at_west: Activity = 2
const at_east: Activity = 4
const at_north: Activity = 8
const at_south: Activity = 16

// It isn't burning, and has cells that could grow.
pub const scarred: Activity = 32

// The activity of a fire or a smoke that's in `rows`.
pub inline fn of(rows: u64, rim: Rim) -> Activity {
  flag(rows != 0, stirring)
    | flag(rim.west != 0, at_west)
    | flag(rim.east != 0, at_east)
    | flag(rim.north != 0, at_north)
    | flag(rim.south != 0, at_south)
}

inline fn flag(is_set: Bool, activity: Activity) -> Activity { u8(Int(is_set)) * activity }

// Returns a byte for each tile of a map, which is `stirring` if there's fire or smoke in it or in a
// cell beside it.
pub simd fn stirred(activities: [Activity], columns: Extent) -> List<Activity> {
  var marks = List.filled(activities.size, asleep), row_start = 0
  each_with(activities, stirring, index => {
    if index >= row_start + columns { row_start = index - index % columns }
    activity = activities[index]
    west = Int((activity & at_west != 0) & (index > row_start))
    east = Int((activity & at_east != 0) & (index + 1 < row_start + columns))
    north = columns * Int((activity & at_north != 0) & (row_start > 0))
    south = columns * Int((activity & at_south != 0) & (index + columns < activities.size))

    // Marking a tile twice costs less than a branch.
    for middle in [index - north, index, index + south] {
      for near in [middle - west, middle, middle + east] { marks[near] = stirring }
    }
  })

  marks
}

// Visits the tiles that have any of some flags, in order.
inline fn each_with(activities: [Activity], flags: Activity, visit: fn(Size)) {
  whole = activities.size / 64 * 64
  for start in 0..whole by 64 {
    block = activities[start..start + 64]
    var rest = masks.bitmask_x64(k => block[k] & flags != 0)
    while rest != 0 {
      visit(start + rest.trailing_zeros())
      rest &= rest - 1
    }
  }

  for index in whole..activities.size {
    if activities[index] & flags != 0 { visit(index) }
  }
}

// The tiles that aren't asleep, in order.
pub simd fn list(marks: [Activity]) -> List<Size> {
  var tiles = List<Size>()
  each_with(marks, ~asleep, index => tiles.push(index))
  tiles
}

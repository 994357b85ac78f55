// A tile, with a summary of what's going on in it. A tick reads the summaries to find out which
// tiles can sleep, without touching their cells.

import ../bits/plane { side }
import ./tile { Tile }

pub data Activity {
  burning: u16,       // How many of its cells are.
  is_depleted: Bool,  // Whether any of its cells could grow.
  is_stirring: Bool,  // Whether it has any fire or smoke.
  // Whether it has fire or smoke along each edge, from where it could enter the next tile.
  at_west: Bool,
  at_east: Bool,
  at_north: Bool,
  at_south: Bool,
}

pub type Slot { pub readonly tile: Frozen<Tile>, pub readonly activity: Activity }
  claim @activity == activity_of(@tile.value)

Slot is Equal

pub fn Slot.new(take tile: Frozen<Tile>) -> Slot {
  Slot { activity: activity_of(tile.value), tile }
}

// Copies the tile first if another world shares it.
pub fn Slot.edit_tile(edit self, change: pure fn(edit Tile)) {
  @tile.edit_value(change)
  @activity = activity_of(@tile.value)
}

simd fn activity_of(tile: Tile) -> Activity {
  stirring = plane.of_rows(y => tile.row(y).burning() | tile.row(y).smoke.nonzero())
  columns = plane.columns(stirring)
  Activity {
    burning: u16(plane.count(plane.of_rows(y => tile.row(y).burning()))),
    is_depleted: not plane.is_empty(plane.of_rows(y => tile.row(y).depleted())),
    is_stirring: columns != 0,
    at_west: plane.is_set(columns, 0),
    at_east: plane.is_set(columns, side - 1),
    at_north: stirring[0] != 0,
    at_south: stirring[side - 1] != 0,
  }
}

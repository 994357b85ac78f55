// The cells of a 64 by 64 square. Most tiles have no fire, smoke or scar, and hold only their
// packed terrain. Each part is shared with the world's copies until one of them changes it.
//
// This file says how a tile is stored. The files in tile/ read it, grow it, edit it and convert it.

part tile/edits, tile/growth, tile/reading, tile/sheets, proofs/tile

import ../bits/band
import ../bits/dice { Dice, Odds }
import ../bits/levels { Layer, Level, LevelBand, Levels, row_of }
import ../bits/packed { Packed }
import ../bits/plane { Offset, Plane, side }
import ./activity { Activity }
import ./cell { Cell, Edit }
import ./fire as fires { Fire, Row }
import ./geometry { Region }
import ./sheet { Sheet, cells_on_map, is_on_map }
import ./smoke { Smoke }
import ./tiling { Tiling, is_part }

// `edit_value` copies what's in a Frozen even if it has one owner, so this makes that one pointer.
pub type Shared<T> = Frozen<Box<T>>

// What only the game changes.
data Terrain { planted: Packed, dampness: Packed }

// Between ticks and edits, a tile has the first of these that fits, and has smoke only if some cell
// does. So tiles with the same cells are equal.
type Land =
  | grown                   // Every cell has the fuel that was planted.
  | scarred(Frozen<Layer>)  // Nothing is burning, and this is the fuel.
  | alight(Shared<Fire>)

spec fn Land.row(self, y: Offset, planted: Packed) -> Row {
  match self {
    :grown => Row.unlit(planted.at(y))
    :scarred(fuel) => Row.unlit(row_of(fuel.value, y))
    :alight(fire) => fire.row(y)
  }
}

// Land that has no fire.
fn Land.unlit(fuel: Layer, planted: Layer) -> Land {
  if fuel == planted { :grown } else { :scarred(Frozen.of(fuel)) }
}

// Changes the fire, if the land is burning or has been kindled.
inline fn Land.edit_fire(edit self, change: nonblocking fn(edit Fire)) {
  if edit self is :alight(fire) { fire.edit_value((edit boxed) => change(edit boxed.value)) }
}

pub type Tile { terrain: Frozen<Terrain>, land: Land = :grown, smoke: Shared<Smoke>? = none }
  // No cell has more fuel than was planted.
  claim every y in 0..64 {
    @land.row(y, @terrain.planted).fuel.is_at_most(@terrain.planted.at(y))
  }
  // A fire's copy of the dampness is never stale.
  claim if @land is :alight(fire) {
    every y in 0..64 { fire.dampness_row(y) == @terrain.dampness.at(y) }
  }

pub spec fn Tile.is_kindled(self) -> Bool { @land is :alight(_) }

// Between ticks and edits, a tile is only kindled if it's burning.
pub spec fn Tile.is_at_rest(self) -> Bool {
  not (@land is :alight(fire) and fire.burning_rows == 0)
}

// The fuel and the burn ages of a row.
pub spec fn Tile.fire_row(self, y: Offset) -> Row { @land.row(y, @terrain.planted) }

pub spec fn Tile.planted_row(self, y: Offset) -> Levels { @terrain.planted.at(y) }

pub spec fn Tile.dampness_row(self, y: Offset) -> Levels { @terrain.dampness.at(y) }

pub spec fn Tile.smoke_row(self, y: Offset) -> Levels {
  if @smoke is some(smoke) { row_of(smoke.bands, y) } else { Levels.filled(0) }
}

// The cell that each way of reading a tile has to give.
pub spec fn Tile.at(self, x: Offset, y: Offset) -> Cell {
  opaque

  claim if result.burn_age > 0 { result.fuel > 0 }
  claim result.fuel <= result.planted

  Cell {
    fuel: @fire_row(y).fuel.at(x),
    planted: @planted_row(y).at(x),
    dampness: @dampness_row(y).at(x),
    burn_age: @fire_row(y).age.at(x),
    smoke: @smoke_row(y).at(x),
  }
}

pub spec fn Tile.has_terrain_of(self, other: Tile) -> Bool { identical(@terrain, other.terrain) }

pub spec fn Tile.has_cells_of(self, other: Tile) -> Bool {
  identical(@terrain, other.terrain)
    and identical(@smoke, other.smoke)
    and every y in 0..64 { @fire_row(y) == other.fire_row(y) }
}

pub spec fn Tile.is_untouched(self) -> Bool {
  opaque

  every y in 0..64 {
    every x in 0..64 { @at(x, y).is_untouched() }
  }
}

// It's tile number `index` of the map.
pub spec fn Tile.has_valid_cells(self, tiling: Tiling, index: Int) -> Bool {
  opaque

  every y in 0..64 {
    every x in 0..64 { @at(x, y).is_valid(tiling.has_cell(index, x, y)) }
  }
}

Tile is Equal

// A tile that's fully grown, with no fire or smoke.
pub fn Tile.new(fuel: Layer, dampness: Layer) -> Tile {
  claim result.is_at_rest() and result.activity() == activity.asleep
  claim result.fire().count() == 0 by { fires.skipped_count(result.fire(), 0, 0, 8) }
  claim every y in 0..64 { result.planted_row(y) == row_of(fuel, y) }
  claim every y in 0..64 { result.dampness_row(y) == row_of(dampness, y) }
  claim result.is_untouched()

  Tile { terrain: Frozen.of(Terrain { planted: Packed(fuel), dampness: Packed(dampness) }) }
}

const no_fire = Fire()
const no_smoke = Smoke()

// It's blank unless the tile is burning, or `kindle` has been called.
pub inline fn Tile.fire(self) -> read Fire {
  claim every y in 0..64 { result.row(y).age == @fire_row(y).age }
  claim every y in 0..64 {
    if @is_kindled() {
      result.row(y) == @fire_row(y) and result.dampness_row(y) == @dampness_row(y)
    } else {
      result.row(y).fuel == levels.zeros
    }
  }

  if @land is :alight(fire) { fire.value.value } else { no_fire }
}

// It's blank if the tile stores none.
pub inline fn Tile.smoke(self) -> read Smoke {
  claim every y in 0..64 { row_of(result.bands, y) == @smoke_row(y) }

  if @smoke is some(smoke) { smoke.value.value } else { no_smoke }
}

pub inline fn Tile.activity(self) -> Activity {
  claim every y in 0..64 {
    every x in 0..64 {
      if @at(x, y).is_stirring() { activity.tells_of(result, x, y) }
    }
  } by {
    prove has_bit(@fire().row(y).burning(), x) or has_bit(row_of(@smoke().bands, y).nonzero(), x)
    prove if has_bit(@fire().row(y).burning(), x) { activity.tells_of(@fire().activity(), x, y) }
    prove if has_bit(row_of(@smoke().bands, y).nonzero(), x) {
      activity.tells_of(@smoke().activity(), x, y)
    }
  }

  claim every y in 0..64 {
    every x in 0..64 {
      if @is_at_rest() and @at(x, y).fuel < @at(x, y).planted {
        result & (activity.stirring | activity.scarred) != 0
      }
    }
  } by {
    prove @fire_row(y).fuel.at(x) < @planted_row(y).at(x) and @land is not :grown
  }

  activity.joined(@fire().activity(), @smoke().activity(), @land is :scarred(_))
}

// Unpacks what a fire needs. Call `rest` once the tick or the edit is over.
pub inline fn Tile.kindle(edit self) {
  claim @is_kindled()
  claim @has_cells_of(old self)

  if @land is not :alight(_) { @land = :alight(Frozen.of(@unpacked())) }
}

// A copy of what a fire needs of the tile.
pub fn Tile.unpacked(self) -> Box<Fire> {
  claim every y in 0..64 { result.dampness_row(y) == @dampness_row(y) }
  claim every y in 0..64 { result.row(y) == @fire_row(y) }

  match @land {
    :grown => Box.of(Fire.unlit(@planted(), @terrain.dampness.unpacked()))
    :scarred(fuel) => Box.of(Fire.unlit(fuel.value, @terrain.dampness.unpacked()))
    :alight(fire) => fire.value
  }
}

pub fn Tile.planted(self) -> Layer { @terrain.planted.unpacked() }

// Packs the tile away again if nothing in it is burning.
pub inline fn Tile.rest(edit self) {
  claim @fire().count() == (old self).fire().count() by {
    if (old self).fire().burning_rows == 0 {
      fires.skipped_count((old self).fire(), 0, 0, 8)
      fires.skipped_count(@fire(), 0, 0, 8)
    }
  }

  claim @is_at_rest()
  claim @has_cells_of(old self)

  if @land is :alight(fire) and fire.burning_rows == 0 { @leave_fuel(fire.fuel()) }
}

// Leaves the tile with no fire, and with this fuel.
pub fn Tile.leave_fuel(edit self, fuel: Layer) {
  proved require every y in 0..64 { row_of(fuel, y).is_at_most(@planted_row(y)) }

  @land = Land.unlit(fuel, @planted())
}

// Takes the fire out of a tile that's burning or has been kindled. Call `put_fire` to put it back.
pub inline fn Tile.take_fire(edit self) -> Shared<Fire> {
  claim result.value.value == (old self).fire()
  claim every y in 0..64 { result.row(y) == (old self).fire_row(y) }

  :alight(fire) = replace(edit @land, :grown) else panic("a tile is kindled before it burns")
  fire
}

pub inline fn Tile.put_fire(edit self, take fire: Shared<Fire>) {
  proved require every y in 0..64 { fire.dampness_row(y) == @dampness_row(y) }
  proved require every y in 0..64 { fire.row(y).fuel.is_at_most(@planted_row(y)) }

  claim every y in 0..64 { @fire_row(y) == fire.row(y) }
  claim @fire().count() == fire.count()

  @land = :alight(fire)
  @rest()
}

// Changes the smoke, given the tile's fire.
pub inline fn Tile.edit_smoke(edit self, change: nonblocking fn(edit Smoke, Fire)) {
  var smoke = @take_smoke()
  smoke.edit_value((edit boxed) => change(edit boxed.value, @fire()))
  @put_smoke(smoke)
}

inline fn Tile.take_smoke(edit self) -> Shared<Smoke> {
  claim result.bands == (old self).smoke().bands and @smoke is none

  @smoke.take() else Frozen.of(Box.of(Smoke()))
}

inline fn Tile.put_smoke(edit self, take smoke: Shared<Smoke>) {
  proved require @smoke is none
  claim every y in 0..64 { @smoke_row(y) == row_of(smoke.bands, y) }

  if smoke.smoky_rows != 0 { @smoke = smoke }
}

// Replaces each row. `change` is also given the row's part of `cells`.
inline fn edit_rows(edit layer: Layer, cells: Plane, change: fn(Levels, u64) -> Levels) {
  for place in 0..band.count {
    invariant every y in 0..64 {
      row_of(layer, y)
        == if y < place * 8 { change(row_of(old layer, y), cells[y]) } else { row_of(old layer, y) }
    }

    layer[place] =
      LevelBand.of_rows(k => change(layer[place].row(k), cells[place * band.height + k]))
  }
}

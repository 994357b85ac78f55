// The cells of a 64 by 64 square. Most tiles have no fire, smoke or scar, and hold only their
// packed terrain. Each part is shared with the world's copies until one of them changes it.

part proofs/tile

import ../bits/band
import ../bits/dice { Dice, Odds }
import ../bits/levels { Layer, Level, LevelBand, Levels, row_of }
import ../bits/packed { Packed }
import ../bits/plane { Offset, Plane, side }
import ./activity { Activity }
import ./cell { Cell, Edit }
import ./fire as fires { Fire, Row }
import ./geometry { Region }
import ./sheet { Sheet, cells_on_map, is_on_map }
import ./smoke { Smoke }
import ./tiling { Tiling, is_part }

// `edit_value` copies what's in a Frozen even if it has one owner, so this makes that one pointer.
pub type Shared<T> = Frozen<Box<T>>

// What only the game changes.
data Terrain { planted: Packed, dampness: Packed }

// Between ticks and edits, a tile has the first of these that fits, and has smoke only if some cell
// does. So tiles with the same cells are equal.
type Land =
  | grown                   // Every cell has the fuel that was planted.
  | scarred(Frozen<Layer>)  // Nothing is burning, and this is the fuel.
  | alight(Shared<Fire>)

spec fn Land.row(self, y: Offset, planted: Packed) -> Row {
  match self {
    :grown => Row.unlit(planted.at(y))
    :scarred(fuel) => Row.unlit(row_of(fuel.value, y))
    :alight(fire) => fire.row(y)
  }
}

// Land that has no fire.
fn Land.unlit(fuel: Layer, planted: Layer) -> Land {
  if fuel == planted { :grown } else { :scarred(Frozen.of(fuel)) }
}

// Changes the fire, if the land is burning or has been kindled.
inline fn Land.edit_fire(edit self, change: nonblocking fn(edit Fire)) {
  if edit self is :alight(fire) { fire.edit_value((edit boxed) => change(edit boxed.value)) }
}

pub type Tile { terrain: Frozen<Terrain>, land: Land = :grown, smoke: Shared<Smoke>? = none }
  // No cell has more fuel than was planted.
  claim every y in 0..64 {
    @land.row(y, @terrain.planted).fuel.is_at_most(@terrain.planted.at(y))
  }
  // A fire's copy of the dampness is never stale.
  claim if @land is :alight(fire) {
    every y in 0..64 { fire.dampness_row(y) == @terrain.dampness.at(y) }
  }

pub spec fn Tile.is_kindled(self) -> Bool { @land is :alight(_) }

// Between ticks and edits, a tile is only kindled if it's burning.
pub spec fn Tile.is_at_rest(self) -> Bool {
  not (@land is :alight(fire) and fire.burning_rows == 0)
}

// The fuel and the burn ages of a row.
pub spec fn Tile.fire_row(self, y: Offset) -> Row { @land.row(y, @terrain.planted) }

pub spec fn Tile.planted_row(self, y: Offset) -> Levels { @terrain.planted.at(y) }

pub spec fn Tile.dampness_row(self, y: Offset) -> Levels { @terrain.dampness.at(y) }

pub spec fn Tile.smoke_row(self, y: Offset) -> Levels {
  if @smoke is some(smoke) { row_of(smoke.bands, y) } else { Levels.filled(0) }
}

// The cell that each way of reading a tile has to give.
pub spec fn Tile.at(self, x: Offset, y: Offset) -> Cell {
  opaque

  claim if result.burn_age > 0 { result.fuel > 0 }
  claim result.fuel <= result.planted

  Cell {
    fuel: @fire_row(y).fuel.at(x),
    planted: @planted_row(y).at(x),
    dampness: @dampness_row(y).at(x),
    burn_age: @fire_row(y).age.at(x),
    smoke: @smoke_row(y).at(x),
  }
}

pub spec fn Tile.has_terrain_of(self, other: Tile) -> Bool { identical(@terrain, other.terrain) }

pub spec fn Tile.has_cells_of(self, other: Tile) -> Bool {
  identical(@terrain, other.terrain)
    and identical(@smoke, other.smoke)
    and every y in 0..64 { @fire_row(y) == other.fire_row(y) }
}

pub spec fn Tile.is_untouched(self) -> Bool {
  opaque

  every y in 0..64 {
    every x in 0..64 { @at(x, y).is_untouched() }
  }
}

// It's tile number `index` of the map.
pub spec fn Tile.has_valid_cells(self, tiling: Tiling, index: Int) -> Bool {
  opaque

  every y in 0..64 {
    every x in 0..64 { @at(x, y).is_valid(tiling.has_cell(index, x, y)) }
  }
}

Tile is Equal

// A tile that's fully grown, with no fire or smoke.
pub fn Tile.new(fuel: Layer, dampness: Layer) -> Tile {
  claim result.is_at_rest() and result.activity() == activity.asleep
  claim result.fire().count() == 0 by { fires.skipped_count(result.fire(), 0, 0, 8) }
  claim every y in 0..64 { result.planted_row(y) == row_of(fuel, y) }
  claim every y in 0..64 { result.dampness_row(y) == row_of(dampness, y) }
  claim result.is_untouched()

  Tile { terrain: Frozen.of(Terrain { planted: Packed(fuel), dampness: Packed(dampness) }) }
}

// A tile with a sheet's cells, which takes no more memory than any other with those cells.
pub fn Tile.of_sheet(sheet: Sheet) -> Tile {
  proved require every y in 0..64 {
    every x in 0..64 { sheet.at(x, y).is_valid(is_on_map: true) }
  }

  claim result.is_at_rest() and result.shows(sheet)

  (fuel, planted) = (levels.layer_of(sheet.fuel), levels.layer_of(sheet.planted))
  (dampness, age) = (levels.layer_of(sheet.dampness), levels.layer_of(sheet.burn_age))
  smoke = Smoke.of_layer(levels.layer_of(sheet.smoke))
  prove every y in 0..64 { fires.burns_only_fuel(sheet.fuel[y], sheet.burn_age[y]) } by {
    prove every x in 0..64 { sheet.at(x, y).is_valid(is_on_map: true) }
    fires.cells_burn_only_fuel(sheet.fuel[y], sheet.burn_age[y])
  }

  prove every y in 0..64 { sheet.fuel[y].is_at_most(sheet.planted[y]) } by {
    prove every x in 0..64 { sheet.at(x, y).is_valid(is_on_map: true) }
  }

  land = if age == levels.blank {
    Land.unlit(fuel, planted)
  } else {
    Land.alight(Frozen.of(Box.of(Fire.of_layers(fuel, age, dampness))))
  }

  terrain = Terrain { planted: Packed(planted), dampness: Packed(dampness) }
  prove every y in 0..64 {
    land.row(y, terrain.planted).fuel == sheet.fuel[y]
      and land.row(y, terrain.planted).age == sheet.burn_age[y]
  }

  prove age == levels.blank or any y in 0..64 { row_of(age, y).nonzero() != 0 } by {
    levels.blank_rows(age)
  }

  tile = Tile {
    terrain: Frozen.of(terrain),
    land,
    smoke: if smoke.smoky_rows == 0 { none } else { Frozen.of(Box.of(smoke)) },
  }

  prove tile.has_rows_of(sheet)
  tile
}

spec fn Tile.has_rows_of(self, sheet: Sheet) -> Bool {
  every y in 0..64 {
    @fire_row(y).fuel == sheet.fuel[y]
      and @planted_row(y) == sheet.planted[y]
      and @dampness_row(y) == sheet.dampness[y]
      and @fire_row(y).age == sheet.burn_age[y]
      and @smoke_row(y) == sheet.smoke[y]
  }
}

pub spec fn Tile.shows(self, sheet: Sheet) -> Bool {
  every y in 0..64 {
    every x in 0..64 { @at(x, y) == sheet.at(x, y) }
  }
}

pub fn Tile.sheet(self) -> Sheet {
  claim @shows(result)

  var sheet = Sheet {}
  for y in 0..side {
    row = @row(y)
    (sheet.fuel[y], sheet.burn_age[y]) = (row.fire.fuel, row.fire.age)
    (sheet.planted[y], sheet.dampness[y], sheet.smoke[y]) = (row.planted, row.dampness, row.smoke)
  }

  sheet
}

// The cell that fills a tile of quiet, level ground, which covers `area` of the map. It's none for
// any other tile. That takes far less time to find than a sheet does.
pub fn Tile.level_cell(self, area: Region) -> Cell? {
  proved require is_part(area)
  claim if result is some(cell) {
    every y in 0..64 {
      every x in 0..64 {
        @at(x, y) == if is_on_map(area, x, y) { cell } else { Cell {} }
      }
    }
  }

  if @land is not :grown or @smoke is not none { return none }
  cell = @cell(0, 0)
  (columns, height) = (cells_on_map(area, 0), area.bottom - area.top)
  planted = Levels.filled(cell.planted).only(columns)
  dampness = Levels.filled(cell.dampness).only(columns)
  if not @terrain.planted.repeats(planted, height) { return none }
  if not @terrain.dampness.repeats(dampness, height) { return none }

  prove cell.is_untouched()
  prove every y in 0..64 {
    every x in 0..64 {
      @at(x, y) == if is_on_map(area, x, y) { cell } else { Cell {} }
    }
  } by {
    prove @at(x, y).is_untouched()
    prove @planted_row(y).at(x) == if is_on_map(area, x, y) { cell.planted } else { 0 }
    prove @dampness_row(y).at(x) == if is_on_map(area, x, y) { cell.dampness } else { 0 }
  }

  cell
}

// All that there is to know about one row.
pub data Cells { fire: Row, planted: Levels, dampness: Levels, smoke: Levels }

// Visits the cells from `first` up to `end`.
pub inline fn Cells.each<E>(self, first: Offset, end: Int, visit: fn(Offset, Cell) fails E)
    fails E {
  require end <= side

  (fuel, planted, dampness) = (@fire.fuel.bytes(), @planted.bytes(), @dampness.bytes())
  (burn_age, smoke) = (@fire.age.bytes(), @smoke.bytes())
  for x in first..end {
    visit(x, Cell {
      fuel: level(fuel[x]),
      planted: level(planted[x]),
      dampness: level(dampness[x]),
      burn_age: level(burn_age[x]),
      smoke: level(smoke[x]),
    })
  }
}

// The byte is known to fit. The mask tells the compiler so, for the sake of the caller's loop.
inline fn level(byte: u8) -> Level { Int(byte & 7) }

pub inline fn Tile.row(self, y: Offset) -> Cells {
  claim result.fire == @fire_row(y) and result.planted == @planted_row(y)
  claim result.dampness == @dampness_row(y) and result.smoke == @smoke_row(y)

  (place, k) = (y / band.height, y % band.height)
  planted = @terrain.planted.row(y)
  Cells {
    fire: match @land {
      :grown => Row.unlit(planted)
      :scarred(fuel) => Row.unlit(fuel.value[place].row(k))
      :alight(fire) => fire.bands[place].row(k)
    },
    planted,
    dampness: @terrain.dampness.row(y),
    smoke: if @smoke is some(smoke) { smoke.bands[place].row(k) } else { Levels.filled(0) },
  }
}

// It gives what `row` has for one cell, and is quicker where there's no fire or smoke.
pub inline fn Tile.cell(self, x: Offset, y: Offset) -> Cell {
  claim result == @at(x, y)

  (place, k) = (y / band.height, y % band.height)
  planted = @terrain.planted.row(y).at(x)
  var cell = Cell { fuel: planted, planted, dampness: @terrain.dampness.row(y).at(x) }
  match @land {
    :grown => {}
    :scarred(fuel) => cell.fuel = fuel.value[place].row(k).at(x)
    :alight(fire) => {
      row = fire.bands[place].row(k)
      (cell.fuel, cell.burn_age) = (row.fuel.at(x), row.age.at(x))
    }
  }

  if @smoke is some(smoke) { cell.smoke = smoke.bands[place].row(k).at(x) }
  cell
}

// What decides whether a cell can catch. Its smoke and what was planted may be left out.
pub inline fn Tile.tinder(self, x: Offset, y: Offset) -> Cell {
  claim result == Cell { ..@at(x, y), planted: result.planted, smoke: result.smoke }

  if @land is :alight(fire) { fire.tinder(x, y) } else { @cell(x, y) }
}

const no_fire = Fire()
const no_smoke = Smoke()

// It's blank unless the tile is burning, or `kindle` has been called.
pub inline fn Tile.fire(self) -> read Fire {
  claim every y in 0..64 { result.row(y).age == @fire_row(y).age }
  claim every y in 0..64 {
    if @is_kindled() {
      result.row(y) == @fire_row(y) and result.dampness_row(y) == @dampness_row(y)
    } else {
      result.row(y).fuel == levels.zeros
    }
  }

  if @land is :alight(fire) { fire.value.value } else { no_fire }
}

pub inline fn Tile.haze(self) -> read Smoke {
  claim every y in 0..64 { row_of(result.bands, y) == @smoke_row(y) }

  if @smoke is some(smoke) { smoke.value.value } else { no_smoke }
}

pub inline fn Tile.activity(self) -> Activity {
  claim every y in 0..64 {
    every x in 0..64 {
      if @at(x, y).is_stirring() { activity.tells_of(result, x, y) }
    }
  } by {
    prove has_bit(@fire().row(y).burning(), x) or has_bit(row_of(@haze().bands, y).nonzero(), x)
    prove if has_bit(@fire().row(y).burning(), x) { activity.tells_of(@fire().activity(), x, y) }
    prove if has_bit(row_of(@haze().bands, y).nonzero(), x) {
      activity.tells_of(@haze().activity(), x, y)
    }
  }

  claim every y in 0..64 {
    every x in 0..64 {
      if @is_at_rest() and @at(x, y).fuel < @at(x, y).planted {
        result & (activity.stirring | activity.scarred) != 0
      }
    }
  } by {
    prove @fire_row(y).fuel.at(x) < @planted_row(y).at(x) and @land is not :grown
  }

  activity.joined(@fire().activity(), @haze().activity(), @land is :scarred(_))
}

// Unpacks what a fire needs. Call `rest` once the tick or the edit is over.
pub inline fn Tile.kindle(edit self) {
  claim @is_kindled()
  claim @has_cells_of(old self)

  if @land is not :alight(_) { @land = :alight(Frozen.of(@unpacked())) }
}

// A copy of what a fire needs of the tile.
pub fn Tile.unpacked(self) -> Box<Fire> {
  claim every y in 0..64 { result.dampness_row(y) == @dampness_row(y) }
  claim every y in 0..64 { result.row(y) == @fire_row(y) }

  match @land {
    :grown => Box.of(Fire.unlit(@planted(), @terrain.dampness.unpacked()))
    :scarred(fuel) => Box.of(Fire.unlit(fuel.value, @terrain.dampness.unpacked()))
    :alight(fire) => fire.value
  }
}

pub fn Tile.planted(self) -> Layer { @terrain.planted.unpacked() }

// Call it some time before the tile grows.
pub inline fn Tile.prefetch_growth(self) {
  @terrain.planted.prefetch()
  if @land is :scarred(fuel) {
    for place in 0..band.count { fuel.value[place].prefetch() }
  }
}

// Packs the tile away again if nothing in it is burning.
pub inline fn Tile.rest(edit self) {
  claim @fire().count() == (old self).fire().count() by {
    if (old self).fire().burning_rows == 0 {
      fires.skipped_count((old self).fire(), 0, 0, 8)
      fires.skipped_count(@fire(), 0, 0, 8)
    }
  }

  claim @is_at_rest()
  claim @has_cells_of(old self)

  if @land is :alight(fire) and fire.burning_rows == 0 { @leave_fuel(fire.fuel()) }
}

// Leaves the tile with no fire, and with this fuel.
pub fn Tile.leave_fuel(edit self, fuel: Layer) {
  proved require every y in 0..64 { row_of(fuel, y).is_at_most(@planted_row(y)) }

  @land = Land.unlit(fuel, @planted())
}

// Takes the fire out of a tile that's burning or has been kindled. Call `put_fire` to put it back.
pub inline fn Tile.take_fire(edit self) -> Shared<Fire> {
  claim result.value.value == (old self).fire()
  claim every y in 0..64 { result.row(y) == (old self).fire_row(y) }

  :alight(fire) = replace(edit @land, :grown) else panic("a tile is kindled before it burns")
  fire
}

pub inline fn Tile.put_fire(edit self, take fire: Shared<Fire>) {
  proved require every y in 0..64 { fire.dampness_row(y) == @dampness_row(y) }
  proved require every y in 0..64 { fire.row(y).fuel.is_at_most(@planted_row(y)) }

  claim every y in 0..64 { @fire_row(y) == fire.row(y) }
  claim @fire().count() == fire.count()

  @land = :alight(fire)
  @rest()
}

// Changes the smoke, given the tile's fire.
pub inline fn Tile.edit_smoke(edit self, change: nonblocking fn(edit Smoke, Fire)) {
  var smoke = @take_smoke()
  smoke.edit_value((edit boxed) => change(edit boxed.value, @fire()))
  @put_smoke(smoke)
}

inline fn Tile.take_smoke(edit self) -> Shared<Smoke> {
  claim result.bands == (old self).haze().bands and @smoke is none

  @smoke.take() else Frozen.of(Box.of(Smoke()))
}

inline fn Tile.put_smoke(edit self, take smoke: Shared<Smoke>) {
  proved require @smoke is none
  claim every y in 0..64 { @smoke_row(y) == row_of(smoke.bands, y) }

  if smoke.smoky_rows != 0 { @smoke = smoke }
}

// Adds a level of fuel to each cell that could grow and wins its roll. Returns those cells.
pub fn Tile.grow(edit self, dice: Dice, odds: Odds) -> ignorable Plane {
  claim @is_kindled() == (old self).is_kindled()
  claim if (old self).is_at_rest() { @is_at_rest() }
  claim every y in 0..64 { @planted_row(y) == (old self).planted_row(y) }
  claim every y in 0..64 {
    every x in 0..64 {
      @at(x, y) == (old self).at(x, y).grown(dice.wins(odds, x, y))
    }
  }

  grown = @land.grow(@terrain.planted, dice, odds)
  prove every y in 0..64 {
    @fire_row(y) == (old self).fire_row(y).grown(@planted_row(y), dice.winning(odds, y))
  }

  grown
}

fn Land.grow(edit self, packed: Packed, dice: Dice, odds: Odds) -> Plane {
  claim (self is :alight(_)) == (old self is :alight(_))
  claim if self is :alight(fire) and old self is :alight(before) {
    fire.is_as_damp_as(before.value.value) and fire.burning_rows == before.burning_rows
  }

  claim every y in 0..64 {
    @row(y, packed) == (old self).row(y, packed).grown(packed.at(y), dice.winning(odds, y))
  }

  if self is :grown { return plane.empty }
  planted = packed.unpacked()
  var grown = plane.empty
  if self is :scarred(scar) {
    var fuel = copy scar.value
    grown = grow_scar(edit fuel, planted, dice, odds)
    prove every y in 0..64 {
      Row.unlit(row_of(fuel, y)) == @row(y, packed).grown(packed.at(y), dice.winning(odds, y))
        and (grown[y] != 0 or row_of(fuel, y) == row_of(scar.value, y))
    } by {
      scar_grows(row_of(scar.value, y), packed.at(y), dice.winning(odds, y))
    }

    if not plane.is_empty(grown) { self = Land.unlit(fuel, planted) }
  } else {
    @edit_fire((edit fire) => { grown = fire.grow(planted, dice, odds) })
  }

  grown
}

simd fn grow_scar(edit fuel: Layer, planted: Layer, dice: Dice, odds: Odds) -> Plane {
  claim every y in 0..64 { row_of(fuel, y) == row_of(old fuel, y).raised(result[y]) }
  claim every y in 0..64 {
    result[y] == row_of(old fuel, y).below(row_of(planted, y)) & dice.winning(odds, y)
  }

  depleted = band.join(place => band.of_rows(k => fuel[place].row(k).below(planted[place].row(k))))
  grown = dice.winners(odds, depleted)
  edit_rows(edit fuel, grown, (row, chosen) => row.raised(chosen))
  grown
}

pub fn Tile.apply(edit self, change: Edit, cells: Plane) {
  claim if (old self).is_at_rest() { @is_at_rest() }
  claim @is_edited(old self, change, cells)

  match change {
    :ignite => @ignite(cells)
    :extinguish => @extinguish(cells)
    :plant(level) => @plant(cells, level)
    :dampen(level) => @dampen(cells, level)
    :thin(amount) => @thin(cells, amount)
  }
}

// Whether it's `before` with an edit made to some cells, and to no others.
pub spec fn Tile.is_edited(self, before: Tile, change: Edit, cells: Plane) -> Bool {
  every y in 0..64 {
    every x in 0..64 {
      @at(x, y)
        == if has_bit(cells[y], x) { before.at(x, y).after(change) } else { before.at(x, y) }
    }
  }
}

fn Tile.ignite(edit self, cells: Plane) {
  claim if (old self).is_at_rest() { @is_at_rest() }
  claim @is_edited(old self, :ignite, cells)

  @kindle()
  @land.edit_fire((edit fire) => fire.ignite(cells))
  @rest()
  prove every y in 0..64 { @fire_row(y) == (old self).fire_row(y).ignited(cells[y]) }
}

fn Tile.extinguish(edit self, cells: Plane) {
  claim if (old self).is_at_rest() { @is_at_rest() }
  claim @is_edited(old self, :extinguish, cells)

  @land.edit_fire((edit fire) => fire.extinguish(cells))
  @rest()
  prove every y in 0..64 {
    @fire_row(y) == (old self).fire_row(y).extinguished(cells[y])
  }
}

fn Tile.plant(edit self, cells: Plane, level: Level) {
  claim if (old self).is_at_rest() { @is_at_rest() }
  claim @is_edited(old self, :plant(level), cells)

  planted = painted(@planted(), cells, level)
  @terrain.edit_value((edit terrain) => { terrain.planted = Packed(planted) })
  if @land is :scarred(fuel) {
    @land = Land.unlit(painted(fuel.value, cells, level), planted)
  }

  @land.edit_fire((edit fire) => fire.refuel(cells, level))
  prove every y in 0..64 {
    @terrain.planted.at(y) == (old self).planted_row(y).replaced(cells[y], Levels.filled(level))
  }

  prove every y in 0..64 {
    @land.row(y, @terrain.planted) == (old self).fire_row(y).refueled(cells[y], level)
  }

  @rest()
  proof is_planted(old self, self, cells, level)
}

fn Tile.dampen(edit self, cells: Plane, level: Level) {
  claim if (old self).is_at_rest() { @is_at_rest() }
  claim @is_edited(old self, :dampen(level), cells)

  dampness = painted(@terrain.dampness.unpacked(), cells, level)
  @terrain.edit_value((edit terrain) => { terrain.dampness = Packed(dampness) })
  @land.edit_fire((edit fire) => fire.set_dampness(dampness))
  prove every y in 0..64 { @fire_row(y) == (old self).fire_row(y) }
  prove every y in 0..64 {
    @dampness_row(y) == (old self).dampness_row(y).replaced(cells[y], Levels.filled(level))
  }
}

// A tile with no fire is kindled too, and comes to rest as a scar if it has fuel to grow back.
fn Tile.thin(edit self, cells: Plane, amount: Level) {
  claim if (old self).is_at_rest() { @is_at_rest() }
  claim @is_edited(old self, :thin(amount), cells)

  @kindle()
  @land.edit_fire((edit fire) => fire.thin(cells, amount))

  // Each row is thinned, so none has more fuel than was planted. A game's release searches for this
  // proof again, and can run out of steps if it isn't told that.
  prove every y in 0..64 {
    @land.row(y, @terrain.planted) == (old self).fire_row(y).thinned(cells[y], amount)
  }

  prove every y in 0..64 {
    @land.row(y, @terrain.planted).fuel.is_at_most(@terrain.planted.at(y))
  } by {
    thins_within((old self).fire_row(y), cells[y], amount, @terrain.planted.at(y))
  }

  @rest()
  proof is_thinned(old self, self, cells, amount)
}

// Gives `cells` a level.
simd fn painted(take layer: Layer, cells: Plane, level: Level) -> Layer {
  claim every y in 0..64 {
    row_of(result, y) == row_of(layer, y).replaced(cells[y], Levels.filled(level))
  }

  edit_rows(edit layer, cells, (row, chosen) => row.replaced(chosen, Levels.filled(level)))
  layer
}

// Replaces each row. `change` is also given the row's part of `cells`.
inline fn edit_rows(edit layer: Layer, cells: Plane, change: fn(Levels, u64) -> Levels) {
  for place in 0..band.count {
    invariant every y in 0..64 {
      row_of(layer, y)
        == if y < place * 8 { change(row_of(old layer, y), cells[y]) } else { row_of(old layer, y) }
    }

    layer[place] =
      LevelBand.of_rows(k => change(layer[place].row(k), cells[place * band.height + k]))
  }
}

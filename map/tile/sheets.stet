// Turns a tile into a sheet, for saving, and back.

part of tile

// A tile with a sheet's cells, which takes no more memory than any other with those cells.
pub fn Tile.of_sheet(sheet: Sheet) -> Tile {
  proved require every y in 0..64 {
    every x in 0..64 { sheet.at(x, y).is_valid(is_on_map: true) }
  }

  claim result.is_at_rest() and result.shows(sheet)

  (fuel, planted) = (levels.layer_of(sheet.fuel), levels.layer_of(sheet.planted))
  (dampness, age) = (levels.layer_of(sheet.dampness), levels.layer_of(sheet.burn_age))
  smoke = Smoke.of_layer(levels.layer_of(sheet.smoke))
  prove every y in 0..64 { fires.burns_only_fuel(sheet.fuel[y], sheet.burn_age[y]) } by {
    prove every x in 0..64 { sheet.at(x, y).is_valid(is_on_map: true) }
    fires.cells_burn_only_fuel(sheet.fuel[y], sheet.burn_age[y])
  }

  prove every y in 0..64 { sheet.fuel[y].is_at_most(sheet.planted[y]) } by {
    prove every x in 0..64 { sheet.at(x, y).is_valid(is_on_map: true) }
  }

  land = if age == levels.blank {
    Land.unlit(fuel, planted)
  } else {
    Land.alight(Frozen.of(Box.of(Fire.of_layers(fuel, age, dampness))))
  }

  terrain = Terrain { planted: Packed(planted), dampness: Packed(dampness) }
  prove every y in 0..64 {
    land.row(y, terrain.planted).fuel == sheet.fuel[y]
      and land.row(y, terrain.planted).age == sheet.burn_age[y]
  }

  prove age == levels.blank or any y in 0..64 { row_of(age, y).nonzero() != 0 } by {
    levels.blank_rows(age)
  }

  tile = Tile {
    terrain: Frozen.of(terrain),
    land,
    smoke: if smoke.smoky_rows == 0 { none } else { Frozen.of(Box.of(smoke)) },
  }

  prove tile.has_rows_of(sheet)
  tile
}

spec fn Tile.has_rows_of(self, sheet: Sheet) -> Bool {
  every y in 0..64 {
    @fire_row(y).fuel == sheet.fuel[y]
      and @planted_row(y) == sheet.planted[y]
      and @dampness_row(y) == sheet.dampness[y]
      and @fire_row(y).age == sheet.burn_age[y]
      and @smoke_row(y) == sheet.smoke[y]
  }
}

pub spec fn Tile.shows(self, sheet: Sheet) -> Bool {
  every y in 0..64 {
    every x in 0..64 { @at(x, y) == sheet.at(x, y) }
  }
}

pub fn Tile.sheet(self) -> Sheet {
  claim @shows(result)

  var sheet = Sheet {}
  for y in 0..side {
    row = @row(y)
    (sheet.fuel[y], sheet.burn_age[y]) = (row.fire.fuel, row.fire.age)
    (sheet.planted[y], sheet.dampness[y], sheet.smoke[y]) = (row.planted, row.dampness, row.smoke)
  }

  sheet
}

// The cell that fills a tile of quiet, level ground, which covers `area` of the map. It's none for
// any other tile. That takes far less time to find than a sheet does.
pub fn Tile.level_cell(self, area: Region) -> Cell? {
  proved require is_part(area)
  claim if result is some(cell) {
    every y in 0..64 {
      every x in 0..64 {
        @at(x, y) == if is_on_map(area, x, y) { cell } else { Cell {} }
      }
    }
  }

  if @land is not :grown or @smoke is not none { return none }
  cell = @cell(0, 0)
  (columns, height) = (cells_on_map(area, 0), area.bottom - area.top)
  planted = Levels.filled(cell.planted).only(columns)
  dampness = Levels.filled(cell.dampness).only(columns)
  if not @terrain.planted.repeats(planted, height) { return none }
  if not @terrain.dampness.repeats(dampness, height) { return none }

  prove cell.is_untouched()
  prove every y in 0..64 {
    every x in 0..64 {
      @at(x, y) == if is_on_map(area, x, y) { cell } else { Cell {} }
    }
  } by {
    prove @at(x, y).is_untouched()
    prove @planted_row(y).at(x) == if is_on_map(area, x, y) { cell.planted } else { 0 }
    prove @dampness_row(y).at(x) == if is_on_map(area, x, y) { cell.dampness } else { 0 }
  }

  cell
}

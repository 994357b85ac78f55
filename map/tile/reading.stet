// Three ways to read a tile's cells: `row` for many of them, `cell` for one, and `tinder` for just
// what decides whether one can catch.

part of tile

// All that there is to know about one row.
pub data Cells { fire: Row, planted: Levels, dampness: Levels, smoke: Levels }

// Visits the cells from `first` up to `end`.
pub inline fn Cells.each<E>(self, first: Offset, end: Int, visit: fn(Offset, Cell) fails E)
    fails E {
  require end <= side

  (fuel, planted, dampness) = (@fire.fuel.bytes(), @planted.bytes(), @dampness.bytes())
  (burn_age, smoke) = (@fire.age.bytes(), @smoke.bytes())
  for x in first..end {
    visit(x, Cell {
      fuel: level(fuel[x]),
      planted: level(planted[x]),
      dampness: level(dampness[x]),
      burn_age: level(burn_age[x]),
      smoke: level(smoke[x]),
    })
  }
}

// The byte is known to fit. The mask tells the compiler so, for the sake of the caller's loop.
inline fn level(byte: u8) -> Level { Int(byte & 7) }

pub inline fn Tile.row(self, y: Offset) -> Cells {
  claim result.fire == @fire_row(y) and result.planted == @planted_row(y)
  claim result.dampness == @dampness_row(y) and result.smoke == @smoke_row(y)

  (place, k) = (y / band.height, y % band.height)
  planted = @terrain.planted.row(y)
  Cells {
    fire: match @land {
      :grown => Row.unlit(planted)
      :scarred(fuel) => Row.unlit(fuel.value[place].row(k))
      :alight(fire) => fire.bands[place].row(k)
    },
    planted,
    dampness: @terrain.dampness.row(y),
    smoke: if @smoke is some(smoke) { smoke.bands[place].row(k) } else { Levels.filled(0) },
  }
}

// It gives what `row` has for one cell, and is quicker where there's no fire or smoke.
pub inline fn Tile.cell(self, x: Offset, y: Offset) -> Cell {
  claim result == @at(x, y)

  (place, k) = (y / band.height, y % band.height)
  planted = @terrain.planted.row(y).at(x)
  var cell = Cell { fuel: planted, planted, dampness: @terrain.dampness.row(y).at(x) }
  match @land {
    :grown => {}
    :scarred(fuel) => cell.fuel = fuel.value[place].row(k).at(x)
    :alight(fire) => {
      row = fire.bands[place].row(k)
      (cell.fuel, cell.burn_age) = (row.fuel.at(x), row.age.at(x))
    }
  }

  if @smoke is some(smoke) { cell.smoke = smoke.bands[place].row(k).at(x) }
  cell
}

// What decides whether a cell can catch. Its smoke and what was planted may be left out.
pub inline fn Tile.tinder(self, x: Offset, y: Offset) -> Cell {
  claim result == Cell { ..@at(x, y), planted: result.planted, smoke: result.smoke }

  if @land is :alight(fire) { fire.tinder(x, y) } else { @cell(x, y) }
}

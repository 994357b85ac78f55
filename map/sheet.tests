import ./tile { Tile }

const whole = Region(0, 0, 64, 64)

test "a cell is valid just when it keeps the rules" {
  (fuel, planted) = (each(0..8), each(0..8))
  for burn_age in 0..8 {
    for smoke in 0..8 {
      cell = Cell { fuel, planted, dampness: 3, burn_age, smoke }
      expect Sheet.filled(cell, whole).has_invalid_cell(whole)
        != (fuel <= planted and (burn_age == 0 or fuel > 0) and (burn_age < 2 or smoke == 7))
    }
  }
}

test "only a blank cell is valid past the map's edges" {
  cell = each(Cell { planted: 1 }, Cell { dampness: 2 }, Cell { smoke: 4 })
  sheet = Sheet.filled(cell, Region(64, 128, 70, 130))
  expect sheet.at(5, 1) == cell and sheet.at(6, 1) == Cell {} and sheet.at(5, 2) == Cell {}
  expect not sheet.has_invalid_cell(Region(64, 128, 70, 130))
  expect sheet.has_invalid_cell(Region(64, 128, 69, 130))
  expect sheet.has_invalid_cell(Region(64, 128, 70, 129))
}

test "a tile has the cells of its sheet" {
  cell = each(
    Cell { fuel: 5, planted: 5, dampness: 2 },
    Cell { fuel: 1, planted: 6 },
    Cell { fuel: 3, planted: 3, smoke: 4 },
    Cell { fuel: 2, planted: 7, burn_age: 1 },
    Cell { fuel: 4, planted: 4, dampness: 1, burn_age: 6, smoke: 7 },
  )

  sheet = Sheet.filled(cell, Region(0, 0, 40, 9))
  tile = Tile.of_sheet(sheet)
  expect tile.cell(39, 8) == cell and tile.cell(40, 8) == Cell {}
  expect tile.sheet() == sheet
}

test "a quiet tile is stored as a new one is" (fuel: Rows, dampness: Rows) {
  expect Tile.of_sheet(Sheet { fuel, planted: fuel, dampness })
    == Tile(levels.layer_of(fuel), levels.layer_of(dampness))
}

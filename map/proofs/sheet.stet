part of sheet

pub proof fn same_sheet(sheet: Sheet, other: Sheet) {
  require every y in 0..64 {
    every x in 0..64 { sheet.at(x, y) == other.at(x, y) }
  }

  claim sheet == other

  prove every y in 0..64 {
    sheet.fuel[y] == other.fuel[y]
      and sheet.planted[y] == other.planted[y]
      and sheet.dampness[y] == other.dampness[y]
      and sheet.burn_age[y] == other.burn_age[y]
      and sheet.smoke[y] == other.smoke[y]
  } by {
    levels.same_levels(sheet.fuel[y], other.fuel[y])
    levels.same_levels(sheet.planted[y], other.planted[y])
    levels.same_levels(sheet.dampness[y], other.dampness[y])
    levels.same_levels(sheet.burn_age[y], other.burn_age[y])
    levels.same_levels(sheet.smoke[y], other.smoke[y])
  }
}

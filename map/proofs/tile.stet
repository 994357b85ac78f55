part of tile

proof fn scar_grows(fuel: Levels, planted: Levels, winners: u64) {
  claim Row.unlit(fuel.raised(fuel.below(planted) & winners))
    == Row.unlit(fuel).grown(planted, winners)
  claim fuel.raised(0) == fuel
}

proof fn is_planted(before: Tile, after: Tile, cells: Plane, level: Level) {
  require every y in 0..64 {
    after.fire_row(y) == before.fire_row(y).refueled(cells[y], level)
  }

  require every y in 0..64 {
    after.planted_row(y) == before.planted_row(y).replaced(cells[y], Levels.filled(level))
  }

  require identical(after.terrain.dampness, before.terrain.dampness),
    identical(after.smoke, before.smoke)

  claim after.is_edited(before, :plant(level), cells)
}

proof fn thins_within(row: Row, cells: u64, amount: Level, planted: Levels) {
  require row.fuel.is_at_most(planted)

  claim row.thinned(cells, amount).fuel.is_at_most(planted)
}

proof fn is_thinned(before: Tile, after: Tile, cells: Plane, amount: Level) {
  require after.has_terrain_of(before), identical(after.smoke, before.smoke)
  require every y in 0..64 {
    after.fire_row(y) == before.fire_row(y).thinned(cells[y], amount)
  }

  claim after.is_edited(before, :thin(amount), cells)
}

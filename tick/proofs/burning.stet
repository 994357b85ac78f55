part of burning

// The cells of a row that catch, that use up fuel, and that throw an ember.
pub spec data Luck { caught: u64 = 0, consumed: u64 = 0, thrown: u64 = 0 }

pub spec fn Luck.applied(self, row: Row) -> Row {
  opaque

  row.burned(@consumed).ignited(@caught)
}

// What was rolled for row y of a tile, whose tickets begin at `ticket`.
pub spec fn row_luck(outcomes: [Band], ticket: Int, rows: u64, y: Offset) -> Luck {
  if not band.has_any(rows, y / 8) { return Luck {} }
  lane_luck(outcomes, ticket + tickets_per_band * band.count_before(rows, y / 8), y % 8)
}

// The same, for row k of a band.
pub spec fn lane_luck(outcomes: [Band], ticket: Int, k: band.Lane) -> Luck {
  Luck {
    caught: row_won(outcomes, ticket + caught_ticket, k),
    consumed: row_won(outcomes, ticket + consumed_ticket, k),
    thrown: row_won(outcomes, ticket + thrown_ticket, k),
  }
}

// Whether each cell of row y has the luck that it should.
pub spec fn Burning.is_right(
  self,
  luck: Luck,
  fire: Fire,
  border: Border,
  dice: FireDice,
  y: Offset,
) -> Bool {
  opaque

  every x in 0..64 {
    (fuel, age) = (fire.row(y).fuel.at(x), fire.row(y).age.at(x))
    is_ready = fuel > 0 and age == 0 and dice.lets_catch(fuel, fire.dampness_row(y).at(x), x, y)
    is_sparked = any source in 0..8 {
      border.exposes(fire, x, y, Direction.all[source].dx, Direction.all[source].dy)
        and @sparks_from(source, dice, x, y)
    }

    has_bit(luck.caught, x) == (is_ready and is_sparked)
      and has_bit(luck.consumed, x) == (age > 0 and @consumes(dice, x, y))
      and has_bit(luck.thrown, x) == (age >= 4 and @throws(dice, x, y))
  }
}

// Whether two words can stand for the fire and the fuel of row y. Its fuel only matters beside a
// fire.
spec fn stands_for(burning: u64, fueled: u64, fire: Fire, border: Border, y: Int) -> Bool {
  burning == border.lit_row(fire, y)
    and (fueled == border.fueled_row(fire, y) or border.is_dark(fire, y))
}

spec fn are_sides(fires: Sides, fuels: Sides, fire: Fire, border: Border, place: Place) -> Bool {
  opaque

  (every k in 0..8 {
    stands_for(fires.north[k], fuels.north[k], fire, border, place * 8 + k - 1)
  })
    and (every k in 0..8 {
      stands_for(fires.south[k], fuels.south[k], fire, border, place * 8 + k + 1)
    })
    and is_beside(fires.west, fuels.west, fire, border, place, -1)
    and is_beside(fires.east, fuels.east, fire, border, place, 1)
}

// Whether these show the fire and the fuel of the cell that's dx from each cell of a band.
spec fn is_beside(
  burning: Band,
  fueled: Band,
  fire: Fire,
  border: Border,
  place: Place,
  dx: Int,
) -> Bool {
  opaque

  every k in 0..8 {
    every x in 0..64 {
      has_bit(burning[k], x) == border.is_lit(fire, x + dx, place * 8 + k)
        and has_bit(fueled[k], x) == border.is_fueled(fire, x + dx, place * 8 + k)
    }
  }
}

spec fn shows_exposure(
  cells: Band,
  fire: Fire,
  border: Border,
  place: Place,
  dx: Int,
  dy: Int,
) -> Bool {
  opaque

  every k in 0..8 {
    every x in 0..64 {
      has_bit(cells[k], x) == border.exposes(fire, x, place * 8 + k, dx, dy)
    }
  }
}

spec fn are_ready(
  ready: Band,
  cells: FireBand,
  fuel_dice: Dice,
  dampness_dice: Dice,
  place: Place,
) -> Bool {
  opaque

  every k in 0..8 {
    (row, y) = (cells.row(k), place * 8 + k)
    every x in 0..64 {
      has_bit(ready[k], x)
        == (row.fuel.at(x) > 0
          and row.age.at(x) == 0
          and row.fuel.at(x) >= fuel_dice.level_at(x, y)
          and cells.dampness.row(k).at(x) <= dampness_dice.level_at(x, y))
    }
  }
}

// Whether row k of a band has the luck that the dice give it.
spec fn Burning.is_rolled(
  self,
  luck: Luck,
  cells: FireBand,
  ready: Band,
  sources: [Band; 8],
  dice: FireDice,
  place: Place,
  k: band.Lane,
) -> Bool {
  opaque

  y = place * 8 + k
  every x in 0..64 {
    is_sparked = @is_sparked_by(8, sources, dice, place, k, x)
    has_bit(luck.caught, x) == (has_bit(ready[k], x) and is_sparked)
      and has_bit(luck.consumed, x) == (cells.row(k).age.at(x) > 0 and @consumes(dice, x, y))
      and has_bit(luck.thrown, x) == (cells.row(k).age.at(x) >= 4 and @throws(dice, x, y))
  }
}

// Whether a cell is sparked from one of the first `count` directions.
spec fn Burning.is_sparked_by(
  self,
  count: Int,
  sources: [Band; 8],
  dice: FireDice,
  place: Place,
  k: band.Lane,
  x: Offset,
) -> Bool {
  opaque

  any source in 0..8 {
    source < count
      and has_bit(sources[source][k], x)
      and @sparks_from(source, dice, x, place * 8 + k)
  }
}

proof fn luck_is_right(
  burning: Burning,
  luck: Luck,
  ready: Band,
  sources: [Band; 8],
  fire: Fire,
  border: Border,
  dice: FireDice,
  place: Place,
  k: band.Lane,
) {
  require burning.is_rolled(luck, fire.bands[place], ready, sources, dice, place, k)
  require are_ready(
    ready,
    fire.bands[place],
    dice.spread.derive(fuel_label),
    dice.spread.derive(dampness_label),
    place,
  )
  require every source in 0..8 {
    shows_exposure(
      sources[source],
      fire,
      border,
      place,
      Direction.all[source].dx,
      Direction.all[source].dy,
    )
  }

  claim burning.is_right(luck, fire, border, dice, place * 8 + k)

  y = place * 8 + k
  prove fire.row(y) == fire.bands[place].row(k)
    and fire.dampness_row(y) == fire.bands[place].dampness.row(k)
  prove every source in 0..8 {
    every x in 0..64 {
      has_bit(sources[source][k], x)
        == border.exposes(fire, x, y, Direction.all[source].dx, Direction.all[source].dy)
    }
  }
}

proof fn skipped_bands_are_dark(fire: Fire, border: Border, rows: u64) {
  require border.has_risks(fire, rows)

  claim every place in 0..8 {
    every y in place * 8 - 1..place * 8 + 9 {
      band.has_any(rows, place) or (border.is_dark(fire, y) and border.lit_row(fire, y) == 0)
    }
  }
}

proof fn nothing_in_the_dark(
  burning: Burning,
  fire: Fire,
  border: Border,
  dice: FireDice,
  y: Offset,
) {
  require border.is_dark(fire, y - 1), border.is_dark(fire, y), border.is_dark(fire, y + 1)

  claim burning.is_right(Luck {}, fire, border, dice, y)
}

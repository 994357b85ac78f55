// Grows a tile's fuel back toward what was planted.

part of tile

// Call it some time before the tile grows.
pub inline fn Tile.prefetch_growth(self) {
  @terrain.planted.prefetch()
  if @land is :scarred(fuel) {
    for place in 0..band.count { fuel.value[place].prefetch() }
  }
}

// Adds a level of fuel to each cell that could grow and wins its roll. Returns those cells.
pub fn Tile.grow(edit self, dice: Dice, odds: Odds) -> ignorable Plane {
  claim @is_kindled() == (old self).is_kindled()
  claim if (old self).is_at_rest() { @is_at_rest() }
  claim every y in 0..64 { @planted_row(y) == (old self).planted_row(y) }
  claim every y in 0..64 {
    every x in 0..64 {
      @at(x, y) == (old self).at(x, y).grown(dice.wins(odds, x, y))
    }
  }

  grown = @land.grow(@terrain.planted, dice, odds)
  prove every y in 0..64 {
    @fire_row(y) == (old self).fire_row(y).grown(@planted_row(y), dice.winning(odds, y))
  }

  grown
}

fn Land.grow(edit self, packed: Packed, dice: Dice, odds: Odds) -> Plane {
  claim (self is :alight(_)) == (old self is :alight(_))
  claim if self is :alight(fire) and old self is :alight(before) {
    fire.is_as_damp_as(before.value.value) and fire.burning_rows == before.burning_rows
  }

  claim every y in 0..64 {
    @row(y, packed) == (old self).row(y, packed).grown(packed.at(y), dice.winning(odds, y))
  }

  if self is :grown { return plane.empty }
  planted = packed.unpacked()
  var grown = plane.empty
  if self is :scarred(scar) {
    var fuel = copy scar.value
    grown = grow_scar(edit fuel, planted, dice, odds)
    prove every y in 0..64 {
      Row.unlit(row_of(fuel, y)) == @row(y, packed).grown(packed.at(y), dice.winning(odds, y))
        and (grown[y] != 0 or row_of(fuel, y) == row_of(scar.value, y))
    } by {
      scar_grows(row_of(scar.value, y), packed.at(y), dice.winning(odds, y))
    }

    if not plane.is_empty(grown) { self = Land.unlit(fuel, planted) }
  } else {
    @edit_fire((edit fire) => { grown = fire.grow(planted, dice, odds) })
  }

  grown
}

simd fn grow_scar(edit fuel: Layer, planted: Layer, dice: Dice, odds: Odds) -> Plane {
  claim every y in 0..64 { row_of(fuel, y) == row_of(old fuel, y).raised(result[y]) }
  claim every y in 0..64 {
    result[y] == row_of(old fuel, y).below(row_of(planted, y)) & dice.winning(odds, y)
  }

  depleted = band.join(place => band.of_rows(k => fuel[place].row(k).below(planted[place].row(k))))
  grown = dice.winners(odds, depleted)
  edit_rows(edit fuel, grown, (row, chosen) => row.raised(chosen))
  grown
}

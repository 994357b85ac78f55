// The five edits that a game can make to a tile's cells.

part of tile

pub fn Tile.apply(edit self, change: Edit, cells: Plane) {
  claim if (old self).is_at_rest() { @is_at_rest() }
  claim @is_edited(old self, change, cells)

  match change {
    :ignite => @ignite(cells)
    :extinguish => @extinguish(cells)
    :plant(level) => @plant(cells, level)
    :dampen(level) => @dampen(cells, level)
    :thin(amount) => @thin(cells, amount)
  }
}

// Whether it's `before` with an edit made to some cells, and to no others.
pub spec fn Tile.is_edited(self, before: Tile, change: Edit, cells: Plane) -> Bool {
  every y in 0..64 {
    every x in 0..64 {
      @at(x, y)
        == if has_bit(cells[y], x) { before.at(x, y).after(change) } else { before.at(x, y) }
    }
  }
}

fn Tile.ignite(edit self, cells: Plane) {
  claim if (old self).is_at_rest() { @is_at_rest() }
  claim @is_edited(old self, :ignite, cells)

  @kindle()
  @land.edit_fire((edit fire) => fire.ignite(cells))
  @rest()
  prove every y in 0..64 { @fire_row(y) == (old self).fire_row(y).ignited(cells[y]) }
}

fn Tile.extinguish(edit self, cells: Plane) {
  claim if (old self).is_at_rest() { @is_at_rest() }
  claim @is_edited(old self, :extinguish, cells)

  @land.edit_fire((edit fire) => fire.extinguish(cells))
  @rest()
  prove every y in 0..64 {
    @fire_row(y) == (old self).fire_row(y).extinguished(cells[y])
  }
}

fn Tile.plant(edit self, cells: Plane, level: Level) {
  claim if (old self).is_at_rest() { @is_at_rest() }
  claim @is_edited(old self, :plant(level), cells)

  planted = painted(@planted(), cells, level)
  @terrain.edit_value((edit terrain) => { terrain.planted = Packed(planted) })
  if @land is :scarred(fuel) {
    @land = Land.unlit(painted(fuel.value, cells, level), planted)
  }

  @land.edit_fire((edit fire) => fire.refuel(cells, level))
  prove every y in 0..64 {
    @terrain.planted.at(y) == (old self).planted_row(y).replaced(cells[y], Levels.filled(level))
  }

  prove every y in 0..64 {
    @land.row(y, @terrain.planted) == (old self).fire_row(y).refueled(cells[y], level)
  }

  @rest()
  proof is_planted(old self, self, cells, level)
}

fn Tile.dampen(edit self, cells: Plane, level: Level) {
  claim if (old self).is_at_rest() { @is_at_rest() }
  claim @is_edited(old self, :dampen(level), cells)

  dampness = painted(@terrain.dampness.unpacked(), cells, level)
  @terrain.edit_value((edit terrain) => { terrain.dampness = Packed(dampness) })
  @land.edit_fire((edit fire) => fire.set_dampness(dampness))
  prove every y in 0..64 { @fire_row(y) == (old self).fire_row(y) }
  prove every y in 0..64 {
    @dampness_row(y) == (old self).dampness_row(y).replaced(cells[y], Levels.filled(level))
  }
}

// A tile with no fire is kindled too, and comes to rest as a scar if it has fuel to grow back.
fn Tile.thin(edit self, cells: Plane, amount: Level) {
  claim if (old self).is_at_rest() { @is_at_rest() }
  claim @is_edited(old self, :thin(amount), cells)

  @kindle()
  @land.edit_fire((edit fire) => fire.thin(cells, amount))

  // Each row is thinned, so none has more fuel than was planted. A game's release searches for this
  // proof again, and can run out of steps if it isn't told that.
  prove every y in 0..64 {
    @land.row(y, @terrain.planted) == (old self).fire_row(y).thinned(cells[y], amount)
  }

  prove every y in 0..64 {
    @land.row(y, @terrain.planted).fuel.is_at_most(@terrain.planted.at(y))
  } by {
    thins_within((old self).fire_row(y), cells[y], amount, @terrain.planted.at(y))
  }

  @rest()
  proof is_thinned(old self, self, cells, amount)
}

// Gives `cells` a level.
simd fn painted(take layer: Layer, cells: Plane, level: Level) -> Layer {
  claim every y in 0..64 {
    row_of(result, y) == row_of(layer, y).replaced(cells[y], Levels.filled(level))
  }

  edit_rows(edit layer, cells, (row, chosen) => row.replaced(chosen, Levels.filled(level)))
  layer
}

part of job

// Whether bit i of an edge is right about its cell. An edge with no fire may leave out its fuel.
spec fn tells(burning: u64, fueled: u64, i: Int, cell: Cell) -> Bool {
  has_bit(burning, i) == (cell.burn_age > 0)
    and if has_bit(fueled, i) { cell.fuel > 0 } else { cell.fuel == 0 or burning == 0 }
}

spec fn are_edges_right(border: Border, patch: Patch) -> Bool {
  opaque

  (burning, fueled) = (border.burning, border.fueled)
  (every x in 0..64 { tells(burning.north, fueled.north, x, patch.at(x, -1)) })
    and (every x in 0..64 { tells(burning.south, fueled.south, x, patch.at(x, 64)) })
    and (every y in 0..64 { tells(burning.west, fueled.west, y, patch.at(-1, y)) })
    and (every y in 0..64 { tells(burning.east, fueled.east, y, patch.at(64, y)) })
    and (border.north_west == 1) == (patch.at(-1, -1).burn_age > 0)
    and (border.north_east == 1) == (patch.at(64, -1).burn_age > 0)
    and (border.south_west == 1) == (patch.at(-1, 64).burn_age > 0)
    and (border.south_east == 1) == (patch.at(64, 64).burn_age > 0)
}

// Whether a fire beyond a corner is shown a way in, if it has one.
spec fn shows_way_in(border: Border, patch: Patch, dx: Step, dy: Step) -> Bool {
  opaque

  (x, y) = (if dx < 0 { 0 } else { 63 }, if dy < 0 { 0 } else { 63 })
  border.corner(dx, dy) == 0
    or border.fueled.has_corner(dx, dy)
    or patch.at(x + dx, y).fuel + patch.at(x, y + dy).fuel == 0
}

pub spec fn is_fire_around(border: Border, patch: Patch) -> Bool {
  are_edges_right(border, patch)
    and shows_way_in(border, patch, -1, -1)
    and shows_way_in(border, patch, 1, -1)
    and shows_way_in(border, patch, -1, 1)
    and shows_way_in(border, patch, 1, 1)
}

pub spec fn is_smoke_around(outside: SmokeRims, patch: Patch) -> Bool {
  opaque

  (every x in 0..64 { outside.north().at(x) == patch.at(x, -1).smoke })
    and (every x in 0..64 { outside.south().at(x) == patch.at(x, 64).smoke })
    and (every y in 0..64 { outside.west().at(y) == patch.at(-1, y).smoke })
    and every y in 0..64 { outside.east().at(y) == patch.at(64, y).smoke }
}

pub spec fn has_fire_rows(rows: u64, patch: Patch) -> Bool {
  opaque

  every y in 0..64 {
    has_bit(rows, y) or (patch.is_dark(y - 1) and patch.is_dark(y) and patch.is_dark(y + 1))
  }
}

pub spec fn has_smoke_rows(rows: u64, patch: Patch) -> Bool {
  opaque

  every y in 0..64 {
    has_bit(rows, y)
      or (is_clear(patch, y - 1)
        and is_clear(patch, y)
        and is_clear(patch, y + 1)
        and patch.at(-1, y).smoke + patch.at(64, y).smoke == 0)
  }
}

pub spec fn is_clear(patch: Patch, y: Int) -> Bool {
  opaque

  every x in 0..64 { patch.at(x, y).smoke == 0 }
}

proof fn rims_of_fire(tile: Tile) {
  spec (burning, fueled) = (tile.fire().rims.burning, tile.fire().rims.fueled)
  claim every x in 0..64 { tells(burning.north, fueled.north, x, tile.at(x, 0)) }
  claim every x in 0..64 { tells(burning.south, fueled.south, x, tile.at(x, 63)) }
  claim every y in 0..64 { tells(burning.west, fueled.west, y, tile.at(0, y)) }
  claim every y in 0..64 { tells(burning.east, fueled.east, y, tile.at(63, y)) }

  prove tile.is_kindled() or tile.fire().rims == Rims {}
  prove every y in 0..64 { burning.matches(y, tile.fire_row(y).burning()) } by {
    prove burning.matches(y, tile.fire().row(y).burning())
  }

  prove every y in 0..64 {
    if tile.is_kindled() { fueled.matches(y, tile.fire_row(y).fuel.nonzero()) }
  } by {
    prove fueled.matches(y, tile.fire().row(y).fuel.nonzero())
  }
}

proof fn rims_of_smoke(smoke: Smoke) {
  claim smoke.rims.north() == row_of(smoke.bands, 0)
    and smoke.rims.south() == row_of(smoke.bands, 63)
  claim every y in 0..64 { smoke.rims.west().at(y) == row_of(smoke.bands, y).at(0) }
  claim every y in 0..64 { smoke.rims.east().at(y) == row_of(smoke.bands, y).at(63) }
}

// A tile and its border have the fire that the map does.
pub proof fn sees_fire(border: Border, tile: Tile, patch: Patch) {
  require patch.shows(tile), is_fire_around(border, patch)

  claim every y in -1..65 {
    every x in -1..65 {
      border.is_lit(tile.fire(), x, y) == (patch.at(x, y).burn_age > 0)
    }
  }

  claim every y in -1..65 { border.is_dark(tile.fire(), y) == patch.is_dark(y) }

  prove every y in -1..65 {
    every x in 0..64 {
      has_bit(border.lit_row(tile.fire(), y), x) == (patch.at(x, y).burn_age > 0)
    }
  }
}

pub proof fn sees_exposure(
  border: Border,
  tile: Tile,
  patch: Patch,
  x: Offset,
  y: Offset,
  dx: Step,
  dy: Step,
) {
  require patch.shows(tile), is_fire_around(border, patch), tile.is_kindled()

  claim border.exposes(tile.fire(), x, y, dx, dy) == patch.exposes(x, y, dx, dy)

  fire = tile.fire()
  prove border.is_lit(fire, x + dx, y + dy) == (patch.at(x + dx, y + dy).burn_age > 0) by {
    sees_fire(border, tile, patch)
  }

  if dx != 0 and dy != 0 and border.is_lit(fire, x + dx, y + dy) {
    if 0 <= x + dx < 64 or 0 <= y + dy < 64 {
      prove border.is_fueled(fire, x + dx, y) == (patch.at(x + dx, y).fuel > 0)
      prove border.is_fueled(fire, x, y + dy) == (patch.at(x, y + dy).fuel > 0) by {
        if 0 <= y + dy < 64 {
          prove tile.at(x, y + dy).fuel == fire.row(y + dy).fuel.at(x)
        } else {
          prove tells(
            border.lit_row(fire, y + dy),
            border.fueled_row(fire, y + dy),
            x,
            patch.at(x, y + dy),
          )
        }
      }
    } else {
      prove (border.is_fueled(fire, x + dx, y) or border.is_fueled(fire, x, y + dy))
        == (patch.at(x + dx, y).fuel > 0 or patch.at(x, y + dy).fuel > 0)
    }
  }
}

pub proof fn sees_smoke(outside: SmokeRims, tile: Tile, patch: Patch) {
  require is_smoke_around(outside, patch)
  require every y in 0..64 {
    every x in 0..64 { tile.at(x, y).smoke == patch.at(x, y).smoke }
  }

  claim every y in -1..65 {
    every x in -1..65 {
      if 0 <= x < 64 or 0 <= y < 64 {
        outside.level(tile.smoke().bands, x, y) == patch.at(x, y).smoke
      }
    }
  }
}

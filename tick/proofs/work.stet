part of work

// What's true of a tile at each stage of its tick.
pub spec fn is_ready(job: Job, tile: Tile) -> Bool {
  opaque

  job.patch.shows(tile) and if job.fire_rows != 0 { tile.is_kindled() } else { tile.is_at_rest() }
}

spec fn has_grown(tick: Tick, job: Job, tile: Tile) -> Bool {
  opaque

  (if job.fire_rows != 0 { tile.is_kindled() } else { tile.is_at_rest() }) and every y in 0..64 {
    every x in 0..64 {
      tile.at(x, y) == job.patch.at(x, y).grown(plain.grows(tick, job.patch, x, y))
    }
  }
}

spec fn has_burned(tick: Tick, patch: Patch, tile: Tile) -> Bool {
  opaque

  tile.is_at_rest() and every y in 0..64 {
    every x in 0..64 { tile.at(x, y) == plain.burned(tick, patch, x, y) }
  }
}

pub spec fn is_stepped(tick: Tick, patch: Patch, tile: Tile) -> Bool {
  opaque

  tile.is_at_rest() and every y in 0..64 {
    every x in 0..64 { tile.at(x, y) == plain.stepped(tick, patch, x, y) }
  }
}

// Whether a tile's embers, and no others, have been added to a list.
pub spec fn has_thrown(tick: Tick, patch: Patch, before: [Volley], after: [Volley]) -> Bool {
  every ember: Ember {
    ember.is_from_volleys(tick, patch.grid.tiling, after)
      == (ember.is_from_volleys(tick, patch.grid.tiling, before)
        or plain.is_thrown_from(tick, patch, ember))
  }
}

spec fn fire_tickets(job: Job) -> Int {
  burning.tickets_per_band * band.count_before(job.fire_rows, 8)
}

spec fn smoke_tickets(job: Job) -> Int {
  drift.tickets_per_band * band.count_before(job.smoke_rows, 8)
}

pub spec fn tickets_of(job: Job) -> Int { fire_tickets(job) + smoke_tickets(job) }

// Whether the tickets from `ticket` on have the luck that the plain rules give a tile.
pub spec fn is_rolled(tick: Tick, job: Job, outcomes: [band.Band], ticket: Int) -> Bool {
  opaque

  is_fire_rolled(tick, job, outcomes, ticket)
    and is_smoke_rolled(tick, job, outcomes, ticket + fire_tickets(job))
}

spec fn is_fire_rolled(tick: Tick, job: Job, outcomes: [band.Band], ticket: Int) -> Bool {
  opaque

  ticket + fire_tickets(job) <= outcomes.size and every y in 0..64 {
    is_fire_luck(burning.row_luck(outcomes, ticket, job.fire_rows, y), tick, job.patch, y)
  }
}

spec fn is_smoke_rolled(tick: Tick, job: Job, outcomes: [band.Band], ticket: Int) -> Bool {
  opaque

  ticket + smoke_tickets(job) <= outcomes.size and every y in 0..64 {
    if band.has_any(job.smoke_rows, y / 8) {
      is_smoke_luck(drift.row_luck(outcomes, ticket, job.smoke_rows, y), tick, job.patch, y)
    }
  }
}

spec fn is_fire_luck(luck: burning.Luck, tick: Tick, patch: Patch, y: Offset) -> Bool {
  opaque

  every x in 0..64 {
    has_bit(luck.caught, x) == plain.catches(tick, patch, x, y)
      and has_bit(luck.consumed, x) == plain.consumes(tick, patch, x, y)
      and has_bit(luck.thrown, x) == plain.throws(tick, patch, x, y)
  }
}

spec fn is_smoke_luck(luck: drift.Luck, tick: Tick, patch: Patch, y: Offset) -> Bool {
  opaque

  every x in 0..64 {
    luck.drifted(
      x,
      patch.at(x - 1, y).smoke,
      patch.at(x + 1, y).smoke,
      patch.at(x, y - 1).smoke,
      patch.at(x, y + 1).smoke,
    ) == plain.drifted(tick, patch, x, y)
  }
}

proof fn fire_is_rolled(tick: Tick, job: Job, tile: Tile, outcomes: [band.Band], ticket: Int) {
  require is_ready(job, tile), ticket + fire_tickets(job) <= outcomes.size
  require if job.fire_rows != 0 and job.border.has_risks(tile.fire(), job.fire_rows) {
    every y in 0..64 {
      tick.burning.is_right(
        burning.row_luck(outcomes, ticket, job.fire_rows, y),
        tile.fire(),
        job.border,
        tick.fire_dice(job.index),
        y,
      )
    }
  }

  claim is_fire_rolled(tick, job, outcomes, ticket)

  prove job.border.has_risks(tile.fire(), job.fire_rows) by {
    jobs.sees_fire(job.border, tile, job.patch)
  }

  prove every y in 0..64 {
    is_fire_luck(burning.row_luck(outcomes, ticket, job.fire_rows, y), tick, job.patch, y)
  } by {
    if job.fire_rows == 0 {
      skipped_row_is_dark(tick, job, y)
    } else {
      fire_luck_is_right(burning.row_luck(outcomes, ticket, job.fire_rows, y), tick, job, tile, y)
    }
  }
}

proof fn skipped_row_is_dark(tick: Tick, job: Job, y: Offset) {
  require not has_bit(job.fire_rows, y)

  claim every x in 0..64 {
    job.patch.at(x, y).burn_age == 0 and not plain.catches(tick, job.patch, x, y)
  }

  claim is_fire_luck(burning.Luck {}, tick, job.patch, y)

  prove job.patch.is_dark(y - 1) and job.patch.is_dark(y) and job.patch.is_dark(y + 1)
}

proof fn fire_luck_is_right(luck: burning.Luck, tick: Tick, job: Job, tile: Tile, y: Offset) {
  require job.patch.shows(tile), tile.is_kindled()
  require tick.burning.is_right(luck, tile.fire(), job.border, tick.fire_dice(job.index), y)

  claim is_fire_luck(luck, tick, job.patch, y)

  fire = tile.fire()
  prove every x in 0..64 {
    every source in 0..8 {
      job.border.exposes(fire, x, y, Direction.all[source].dx, Direction.all[source].dy)
        == job.patch.exposes(x, y, Direction.all[source].dx, Direction.all[source].dy)
    }
  } by {
    jobs.sees_exposure(
      job.border,
      tile,
      job.patch,
      x,
      y,
      Direction.all[source].dx,
      Direction.all[source].dy,
    )
  }

  prove every x in 0..64 {
    cell = job.patch.at(x, y)
    cell.fuel == fire.row(y).fuel.at(x)
      and cell.burn_age == fire.row(y).age.at(x)
      and cell.dampness == fire.dampness_row(y).at(x)
  }
}

// No smoke is in a band that's skipped, or beside one.
proof fn smoke_rows_suffice(job: Job, tile: Tile) {
  require every y in 0..64 {
    every x in 0..64 { tile.at(x, y).smoke == job.patch.at(x, y).smoke }
  }

  claim job.smoke_border.skips_none(tile.smoke().bands, job.smoke_rows)

  (outside, bands) = (job.smoke_border, tile.smoke().bands)
  jobs.sees_smoke(outside, tile, job.patch)
  prove every y in -1..65 {
    if jobs.is_clear(job.patch, y) { outside.row(bands, y) == levels.zeros }
  } by {
    prove every x in 0..64 { not has_bit(outside.row(bands, y).nonzero(), x) } by {
      prove outside.level(bands, x, y) == 0
    }
  }
}

proof fn smoke_is_rolled(tick: Tick, job: Job, tile: Tile, outcomes: [band.Band], ticket: Int) {
  require is_ready(job, tile), ticket + smoke_tickets(job) <= outcomes.size
  require every y in 0..64 {
    if band.has_any(job.smoke_rows, y / 8) {
      tick.drift.is_right(
        drift.row_luck(outcomes, ticket, job.smoke_rows, y),
        tile.smoke().bands,
        job.smoke_border,
        tick.smoke_dice(job.index),
        y,
      )
    }
  }

  claim is_smoke_rolled(tick, job, outcomes, ticket)

  jobs.sees_smoke(job.smoke_border, tile, job.patch)
}

// Later rolls leave a tile's luck alone.
pub proof fn stays_rolled(
  tick: Tick,
  job: Job,
  outcomes: [band.Band],
  later: [band.Band],
  ticket: Int,
) {
  require is_rolled(tick, job, outcomes, ticket), outcomes.is_prefix_of(later)

  claim is_rolled(tick, job, later, ticket)

  fire_stays_rolled(tick, job, outcomes, later, ticket)
  (rows, first) = (job.smoke_rows, ticket + fire_tickets(job))
  prove every y in 0..64 {
    if band.has_any(rows, y / 8) {
      drift.row_luck(later, first, rows, y) == drift.row_luck(outcomes, first, rows, y)
    }
  }
}

proof fn fire_stays_rolled(
  tick: Tick,
  job: Job,
  outcomes: [band.Band],
  later: [band.Band],
  ticket: Int,
) {
  require is_fire_rolled(tick, job, outcomes, ticket), outcomes.is_prefix_of(later)

  claim is_fire_rolled(tick, job, later, ticket)
}

spec fn has_all_fire(rows: u64, fire: Fire) -> Bool {
  every y in 0..64 { band.has_any(rows, y / 8) or fire.row(y).burning() == 0 }
}

proof fn no_fire_is_skipped(tick: Tick, job: Job, tile: Tile) {
  require has_grown(tick, job, tile)

  claim has_all_fire(job.fire_rows, tile.fire())

  prove every y in 0..64 {
    if not has_bit(job.fire_rows, y) { tile.fire().row(y).burning() == 0 }
  } by {
    skipped_row_is_dark(tick, job, y)
    prove every x in 0..64 { not has_bit(tile.fire().row(y).burning(), x) } by {
      prove tile.at(x, y).burn_age == 0
    }
  }
}

// What the rolls make of row y.
spec fn next_row(
  job: Job,
  row: fires.Row,
  outcomes: [band.Band],
  ticket: Int,
  y: Offset,
) -> fires.Row {
  if not band.has_any(job.fire_rows, y / 8) { return row }
  burning.row_luck(outcomes, ticket, job.fire_rows, y).applied(row)
}

proof fn burning_is_right(
  tick: Tick,
  job: Job,
  before: Tile,
  after: Tile,
  outcomes: [band.Band],
  ticket: Int,
) {
  require has_grown(tick, job, before), is_fire_rolled(tick, job, outcomes, ticket)
  require after.is_at_rest(), after.has_terrain_of(before)
  require every y in 0..64 { after.smoke_row(y) == before.smoke_row(y) }
  require every y in 0..64 {
    after.fire_row(y) == next_row(job, before.fire_row(y), outcomes, ticket, y)
  }

  claim has_burned(tick, job.patch, after)

  prove every y in 0..64 {
    every x in 0..64 { after.at(x, y) == plain.burned(tick, job.patch, x, y) }
  } by {
    luck = burning.row_luck(outcomes, ticket, job.fire_rows, y)
    prove is_fire_luck(luck, tick, job.patch, y)
    if band.has_any(job.fire_rows, y / 8) {
      cell_burns(luck, before, after, x, y)
    } else {
      skipped_row_is_dark(tick, job, y)
      prove after.at(x, y) == before.at(x, y)
    }
  }
}

proof fn cell_burns(luck: burning.Luck, before: Tile, after: Tile, x: Offset, y: Offset) {
  require after.has_terrain_of(before), after.smoke_row(y) == before.smoke_row(y)
  require after.fire_row(y) == luck.applied(before.fire_row(y))

  claim after.at(x, y) == before.at(x, y).burned(has_bit(luck.consumed, x), has_bit(luck.caught, x))
}

// Whether the rolls throw an ember from one of a tile's first n bands.
spec fn is_from_first_bands(
  ember: Ember,
  tick: Tick,
  job: Job,
  outcomes: [band.Band],
  ticket: Int,
  n: Int,
) -> Bool {
  any place in 0..8 {
    place < n
      and band.has_any(job.fire_rows, place)
      and is_from_band(ember, tick, job, outcomes, ticket, place)
  }
}

spec fn is_from_band(
  ember: Ember,
  tick: Tick,
  job: Job,
  outcomes: [band.Band],
  ticket: Int,
  place: Place,
) -> Bool {
  opaque

  any k in 0..8 {
    thrown = burning.row_luck(outcomes, ticket, job.fire_rows, place * 8 + k).thrown
    volley = Volley { index: job.index, y: place * 8 + k, cells: thrown }
    ember.is_from_volley(tick, job.patch.grid.tiling, volley)
  }
}

proof fn band_is_thrown(
  tick: Tick,
  tiling: Tiling,
  index: Size,
  place: Place,
  thrown: band.Band,
  before: [Volley],
  after: [Volley],
) {
  require every volley: Volley {
    after.has(volley) == (before.has(volley) or volley.is_row_of(index, place, thrown))
  }

  claim every ember: Ember {
    ember.is_from_volleys(tick, tiling, after)
      == (ember.is_from_volleys(tick, tiling, before) or any k in 0..8 {
        ember.is_from_volley(tick, tiling, Volley { index, y: place * 8 + k, cells: thrown[k] })
      })
  }

  prove every volley in before { after.has(volley) }
  prove every volley in after { before.has(volley) or volley.is_row_of(index, place, thrown) }

  // Each row that throws anything has its volley.
  prove every k in 0..8 {
    thrown[k] == 0 or after.has(Volley { index, y: place * 8 + k, cells: thrown[k] })
  }
}

proof fn embers_are_right(tick: Tick, job: Job, outcomes: [band.Band], ticket: Int) {
  require is_fire_rolled(tick, job, outcomes, ticket)

  claim every ember: Ember {
    is_from_first_bands(ember, tick, job, outcomes, ticket, 8)
      == plain.is_thrown_from(tick, job.patch, ember)
  } by {
    prove every y in 0..64 {
      thrown = burning.row_luck(outcomes, ticket, job.fire_rows, y).thrown
      volley = Volley { index: job.index, y, cells: thrown }
      ember.is_from_volley(tick, job.patch.grid.tiling, volley)
        == plain.is_thrown_from_row(tick, job.patch, ember, y)
    }
  }
}

// Whether a region is the part of the map that a tile covers.
spec fn is_area_of(area: Region, patch: Patch) -> Bool {
  bounds = patch.grid.bounds()
  area.left == patch.column * 64
    and area.top == patch.row * 64
    and area.right == min(area.left + 64, bounds.right)
    and area.bottom == min(area.top + 64, bounds.bottom)
}

proof fn blowing_is_right(
  tick: Tick,
  job: Job,
  area: Region,
  before: Tile,
  after: Tile,
  outcomes: [band.Band],
  ticket: Int,
) {
  require is_area_of(area, job.patch),
    has_burned(tick, job.patch, before),
    is_smoke_rolled(tick, job, outcomes, ticket)
  require after.is_at_rest(), after.has_terrain_of(before)
  require every y in 0..64 { after.fire_row(y) == before.fire_row(y) }
  require every y in 0..64 {
    drift.has_blown(
      after.smoke_row(y),
      before.smoke().bands,
      before.fire(),
      job.smoke_border,
      job.smoke_rows,
      area,
      outcomes,
      ticket,
      y,
    )
  }

  claim is_stepped(tick, job.patch, after)

  prove every y in 0..64 {
    every x in 0..64 { before.at(x, y).smoke == job.patch.at(x, y).smoke }
  }

  prove every y in 0..64 {
    every x in 0..64 { after.at(x, y) == plain.stepped(tick, job.patch, x, y) }
  } by {
    prove before.at(x, y) == plain.burned(tick, job.patch, x, y)
    prove after.at(x, y) == Cell { ..before.at(x, y), smoke: after.smoke_row(y).at(x) }
    if band.has_any(job.smoke_rows, y / 8) {
      luck = drift.row_luck(outcomes, ticket, job.smoke_rows, y)
      prove luck.level(before.smoke().bands, job.smoke_border, x, y)
          == plain.drifted(tick, job.patch, x, y) by {
        jobs.sees_smoke(job.smoke_border, before, job.patch)
        prove is_smoke_luck(luck, tick, job.patch, y)
      }

      area_is_on_map(area, job.patch, x, y)
      prove has_bit(before.fire().row(y).burning(), x) == (before.at(x, y).burn_age > 0)
    } else {
      skipped_cell_is_clear(tick, job, x, y)
      prove after.at(x, y) == before.at(x, y)
    }
  }
}

proof fn area_is_on_map(area: Region, patch: Patch, x: Offset, y: Offset) {
  require is_area_of(area, patch), patch.has_tile()

  claim has_bit(drift.cells_on_map(area, y), x) == patch.is_on_map(x, y)
}

proof fn skipped_cell_is_clear(tick: Tick, job: Job, x: Offset, y: Offset) {
  require not has_bit(job.smoke_rows, y)

  claim plain.stepped(tick, job.patch, x, y) == plain.burned(tick, job.patch, x, y)

  skipped_row_is_dark(tick, job, y)
  prove plain.drifted(tick, job.patch, x, y) == 0 and job.patch.at(x, y).smoke == 0
}

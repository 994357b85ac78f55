// Steps one tile of the real world, in two passes. Between them, the rolls have to be settled.

part proofs/work

import ../bits/band { Place }
import ../bits/levels { Layer, row_of }
import ../bits/plane { Offset }
import ../bits/rolls { Rolls }
import ../map/direction { Direction }
import ../map/cell { Cell }
import ../map/fire as fires { Fire }
import ../map/geometry { Region }
import ../map/grid { Outcome }
import ../map/proofs/patch { Patch }
import ../map/smoke { Smoke }
import ../map/tile { Tile }
import ../map/tiling as tilings { Tiling }
import ./burning
import ./changes { Footprint }
import ./drift
import ./embers { Ember, Volley }
import ./job as jobs { Job }
import ./plain
import ./tick { Tick }

// Call it before `roll`.
pub inline fn kindle(job: Job, edit tile: Tile) {
  proved require job.patch.shows(tile) and tile.is_at_rest()
  claim is_ready(job, tile)

  if job.fire_rows != 0 { tile.kindle() }
  prove every y in 0..64 {
    every x in 0..64 { tile.at(x, y) == (old tile).at(x, y) }
  }
}

// Starts a tile's rolls, and moves `ticket` past those it takes. It also fetches the next tile.
pub inline fn roll(
  tick: Tick,
  job: Job,
  tile: Tile,
  next_job: Job,
  next: Tile,
  edit rolls: Rolls,
  edit ticket: Int,
) {
  proved require ticket == rolls.outcomes.size and is_ready(job, tile)
  claim ticket == rolls.outcomes.size and (old rolls.outcomes).is_prefix_of(rolls.outcomes)
  claim ticket == old ticket + tickets_of(job) and is_rolled(tick, job, rolls.outcomes, old ticket)

  if tick.is_turn_to_grow(job.index) { tile.prefetch_growth() }
  if job.fire_rows != 0 {
    dice = tick.fire_dice(job.index)
    tick.burning.roll(
      tile.fire(),
      job.border,
      job.fire_rows,
      dice,
      edit rolls,
      edit ticket,
      next.fire(),
      next_job.fire_rows,
    )
  }

  spec (for_fire, smoke_ticket) = (rolls.outcomes, ticket)
  proof fire_is_rolled(tick, job, tile, for_fire, old ticket)
  if job.smoke_rows != 0 {
    dice = tick.smoke_dice(job.index)
    proof smoke_rows_suffice(job, tile)
    tick.drift.roll(
      tile.smoke(),
      job.smoke_border,
      job.smoke_rows,
      dice,
      edit rolls,
      edit ticket,
      next.smoke(),
      next_job.smoke_rows,
    )
  }

  proof smoke_is_rolled(tick, job, tile, rolls.outcomes, smoke_ticket)
  proof fire_stays_rolled(tick, job, for_fire, rolls.outcomes, old ticket)
}

// Acts on the rolls that `roll` started for the same `ticket`, and moves that past them.
pub fn apply(
  tick: Tick,
  tiling: Tiling,
  job: Job,
  edit tile: Tile,
  rolls: Rolls,
  edit ticket: Int,
  edit volleys: List<Volley>,
) -> Outcome {
  proved require tiling == job.patch.grid.tiling and is_ready(job, tile)
  proved require rolls.is_settled() and is_rolled(tick, job, rolls.outcomes, ticket)
  claim ticket == old ticket + tickets_of(job)
  claim is_stepped(tick, job.patch, tile) and has_thrown(tick, job.patch, old volleys, volleys)
  claim result.index == job.index and grid.sums_up(result.activity, result.burning, tile)

  area = tiling.area_of(job.index)
  var changed = Footprint {}
  grow(tick, job, edit tile, edit changed)
  burning_cells =
    burn_tile(proof_only(tick), job, edit tile, rolls, edit ticket, edit changed, edit volleys)
  blow_tile(proof_only(tick), job, area, edit tile, rolls, edit ticket, edit changed)
  Outcome {
    index: job.index,
    changed: changed.region(area),
    activity: tile.activity(),
    burning: u16(burning_cells),
  }
}

inline fn grow(tick: Tick, job: Job, edit tile: Tile, edit changed: Footprint) {
  proved require is_ready(job, tile)
  claim has_grown(tick, job, tile)

  if tick.is_turn_to_grow(job.index) {
    changed.add_plane(tile.grow(tick.growth_dice(job.index), tick.regrowth))
  }
}

// Returns how many cells are then burning.
inline fn burn_tile(
  tick: ProofOnly<Tick>,
  job: Job,
  edit tile: Tile,
  rolls: Rolls,
  edit ticket: Int,
  edit changed: Footprint,
  edit volleys: List<Volley>,
) -> Int {
  proved require has_grown(tick, job, tile)
  proved require rolls.is_settled() and is_fire_rolled(tick, job, rolls.outcomes, ticket)
  claim ticket == old ticket + fire_tickets(job)
  claim result == tile.fire().count()
  claim has_burned(tick, job.patch, tile) and has_thrown(tick, job.patch, old volleys, volleys)

  proof embers_are_right(tick, job, rolls.outcomes, ticket)
  proof no_fire_is_skipped(tick, job, tile)
  if job.fire_rows == 0 {
    proof burning_is_right(tick, job, tile, tile, rolls.outcomes, ticket)
    proof fires.skipped_count(tile.fire(), 0, 0, 8)
    return 0
  }

  var fire = tile.take_fire()
  burning_cells = fire.edit_value((edit boxed) => {
    burn(tick, job, edit boxed.value, rolls, edit ticket, edit changed, edit volleys)
  })

  tile.put_fire(fire)
  proof burning_is_right(tick, job, old tile, tile, rolls.outcomes, old ticket)
  burning_cells
}

simd fn burn(
  tick: ProofOnly<Tick>,
  job: Job,
  edit fire: Fire,
  rolls: Rolls,
  edit ticket: Int,
  edit changed: Footprint,
  edit volleys: List<Volley>,
) -> Int {
  spec tiling = job.patch.grid.tiling
  proved require rolls.is_settled() and ticket + fire_tickets(job) <= rolls.outcomes.size
  proved require has_all_fire(job.fire_rows, fire)
  claim result == fire.count()
  claim burning.has_burned(old fire, fire) and ticket == old ticket + fire_tickets(job)
  claim every y in 0..64 {
    fire.row(y) == next_row(job, (old fire).row(y), rolls.outcomes, old ticket, y)
  }

  claim every ember: Ember {
    ember.is_from_volleys(tick, tiling, volleys)
      == (ember.is_from_volleys(tick, tiling, old volleys)
        or is_from_first_bands(ember, tick, job, rolls.outcomes, old ticket, 8))
  }

  var burning_cells = 0
  spec var passed = 0
  for place in band.places(job.fire_rows) {
    invariant _rest.passed == passed
      and burning_cells == fire.count_before(passed)
      and has_all_fire(job.fire_rows, fire)
    invariant ticket == old ticket + 3 * band.count_before(job.fire_rows, _rest.passed)
    invariant every y in 0.._rest.passed * 8 {
      fire.row(y) == next_row(job, (old fire).row(y), rolls.outcomes, old ticket, y)
    }

    invariant every y in _rest.passed * 8..64 { fire.row(y) == (old fire).row(y) }
    invariant every ember: Ember {
      ember.is_from_volleys(tick, tiling, volleys)
        == (ember.is_from_volleys(tick, tiling, old volleys)
          or is_from_first_bands(ember, tick, job, rolls.outcomes, old ticket, _rest.passed))
    }

    proof fires.skipped_count(fire, job.fire_rows, passed, place)
    spec unburned = fire
    events = burning.apply(edit fire, place, rolls, edit ticket)
    changed.add(place, events.changed)
    burning_cells += band.count_cells(events.burning)
    proof fires.same_count(fire, unburned, place)
    spec passed = place + 1
    spec earlier = volleys
    if not band.is_empty(events.thrown) {
      embers.throw(job.index, place, events.thrown, edit volleys)
    }

    proof band_is_thrown(tick, tiling, job.index, place, events.thrown, earlier, volleys)
    prove every k in 0..8 {
      events.thrown[k]
        == burning.row_luck(rolls.outcomes, old ticket, job.fire_rows, place * 8 + k).thrown
    }

    prove every ember: Ember {
      ember.is_from_volleys(tick, tiling, volleys)
        == (ember.is_from_volleys(tick, tiling, earlier)
          or is_from_band(ember, tick, job, rolls.outcomes, old ticket, place))
    }
  }

  proof fires.skipped_count(fire, job.fire_rows, passed, 8)
  burning_cells
}

inline fn blow_tile(
  tick: ProofOnly<Tick>,
  job: Job,
  area: Region,
  edit tile: Tile,
  rolls: Rolls,
  edit ticket: Int,
  edit changed: Footprint,
) {
  proved require is_area_of(area, job.patch) and has_burned(tick, job.patch, tile)
  proved require rolls.is_settled() and is_smoke_rolled(tick, job, rolls.outcomes, ticket)
  claim tile.fire() == (old tile).fire()
  claim ticket == old ticket + smoke_tickets(job) and is_stepped(tick, job.patch, tile)

  proof smoke_rows_suffice(job, tile)
  if job.smoke_rows != 0 {
    tile.edit_smoke(
      (edit smoke, fire) => blow(job, area, edit smoke, fire, rolls, edit ticket, edit changed)
    )
  }

  proof blowing_is_right(tick, job, area, old tile, tile, rolls.outcomes, old ticket)
}

simd fn blow(
  job: Job,
  area: Region,
  edit smoke: Smoke,
  fire: Fire,
  rolls: Rolls,
  edit ticket: Int,
  edit changed: Footprint,
) {
  proved require rolls.is_settled() and ticket + smoke_tickets(job) <= rolls.outcomes.size
  proved require tilings.is_part(area) and job.smoke_border.skips_none(smoke.bands, job.smoke_rows)
  claim ticket == old ticket + smoke_tickets(job)
  claim every y in 0..64 {
    drift.has_blown(
      row_of(smoke.bands, y),
      old smoke.bands,
      fire,
      job.smoke_border,
      job.smoke_rows,
      area,
      rolls.outcomes,
      old ticket,
      y,
    )
  }

  drift.apply(
    edit smoke,
    fire,
    job.smoke_border,
    job.smoke_rows,
    area,
    rolls,
    edit ticket,
    (place, cells) => changed.add(place, cells),
  )
}

// Steps the real world, on all cores. First each awake tile notes what lies along its borders.
// After that no tile needs another, so each is changed in place.

import parallel
import ../bits/band
import ../bits/plane { all_ones, side }
import ../bits/rolls as rolling { Rolls }
import ../map/activity
import ../map/fire { Fire }
import ../map/geometry { Region }
import ../map/grid as grids { Grid, Outcome }
import ../map/smoke { Smoke }
import ../map/tile { Tile }
import ../map/tiling { Tiling }
import ./burning
import ./changes { Changes, Footprint }
import ./drift
import ./embers { Ember }
import ./job { Job }
import ./tick as ticks { Tick }

// The tiles that stepping could change, in order. An ember lands on a tile whether it's awake or
// not.
pub fn awake_tiles(grid: Grid, tick: Tick) -> List<Size> {
  var marks = activity.stirred(grid.activities, grid.tiling.columns)
  for index in ticks.first_turn(tick.number, 0)..marks.size by ticks.growth_period {
    marks[index] |= grid.activities[index] & activity.scarred
  }

  activity.list(marks)
}

// Steps the tiles that are awake, and just the bands of those that could change. Returns the
// regions that have changed since the last step.
pub fn step(edit grid: Grid, tick: Tick) -> List<Region> {
  advance(edit grid, tick, awake_tiles(grid, tick), 0)
}

pub fn step_every_tile(edit grid: Grid, tick: Tick) -> List<Region> {
  advance(edit grid, tick, List.filled_by(grid.tiles.size, index => index), all_ones)
}

// How many tiles a core takes at a time. Each part costs a few microseconds to set up, and there
// should be enough of them to keep the cores evenly busy.
fn part_size(tiles: Size) -> Size { tiles.ceil_div(20).clamp(24, 256) }

// Each tile works on `least_rows`, besides those that could change.
fn advance(edit grid: Grid, tick: Tick, tiles: [Size], least_rows: u64) -> List<Region> {
  parts = tiles.chunks(part_size(tiles.size)).list()
  jobs = parallel.map(parts, part => part.map(index => Job(grid, index, least_rows)))
  var bounds: List<Int> = parts.map(part => part[0])
  bounds.push(grid.tiles.size)
  tiling = grid.tiling
  stepped =
    grid.step_parts(bounds, (part, edit run) => step_part(tick, tiling, jobs[part], edit run))

  var changes = Changes(grid.take_edits())
  for (outcomes, _) in stepped { changes.add_stepped(outcomes) }
  for (_, embers) in stepped {
    for ember in embers { land(ember, edit grid, edit changes) }
  }

  changes.regions()
}

// One ember can't change whether another takes hold in a different cell, so the order in which they
// land doesn't matter to the cells.
fn land(ember: Ember, edit grid: Grid, edit changes: Changes) {
  if not grid.bounds().has(ember.lands_at) { return }
  index = grid.tiling.index_at(ember.lands_at)
  (x, y) = (ember.lands_at.x % side, ember.lands_at.y % side)
  if not ember.lights(grid.tiles[index].tinder(x, y)) { return }

  grid.edit_tile(index, :ignite, plane.of_cell(x, y))
  changes.add(index, Region.around(ember.lands_at))
}

// Steps a run of tiles, which begins with the first job's.
fn step_part(
  tick: Tick,
  tiling: Tiling,
  jobs: [Job],
  edit run: [Tile],
) -> (List<Outcome>, List<Ember>) {
  var outcomes = List<Outcome>(), embers = List<Ember>(), rolls = Rolls(), done = 0
  outcomes.reserve(jobs.size)
  first = jobs[0].index
  for job in jobs {
    if job.fire_rows != 0 { run[job.index - first].kindle() }
  }

  while done < jobs.size {
    invariant rolls.is_settled()

    var ticket = rolls.first_ticket(), end = done
    while end < jobs.size
        and ticket <= rolling.ticket_count - burning.most_tickets - drift.most_tickets {
      (job, next) = (jobs[end], jobs[min(end + 1, jobs.size - 1)])
      roll(
        tick,
        job,
        run[job.index - first],
        next,
        run[next.index - first],
        edit rolls,
        edit ticket,
      )
      end += 1
    }

    rolls.settle()
    ticket = 0
    for job in jobs[done..end] {
      edit tile = run[job.index - first]
      outcomes.push(apply(tick, tiling, job, edit tile, rolls, edit ticket, edit embers))
    }

    done = end
  }

  (outcomes, embers)
}

inline fn roll(
  tick: Tick,
  job: Job,
  tile: Tile,
  next_job: Job,
  next: Tile,
  edit rolls: Rolls,
  edit ticket: Int,
) {
  proved require ticket == rolls.outcomes.size
  claim ticket == rolls.outcomes.size

  if tick.is_turn_to_grow(job.index) { tile.prefetch_growth() }
  if job.fire_rows != 0 {
    dice = tick.fire_dice(job.index)
    tick.burning.roll(
      tile.fire(),
      job.border,
      job.fire_rows,
      dice,
      edit rolls,
      edit ticket,
      next.fire(),
      next_job.fire_rows,
    )
  }

  if job.smoke_rows != 0 {
    dice = tick.smoke_dice(job.index)
    tick.drift.roll(
      tile.haze(),
      job.smoke_border,
      job.smoke_rows,
      dice,
      edit rolls,
      edit ticket,
      next.haze(),
      next_job.smoke_rows,
    )
  }
}

fn apply(
  tick: Tick,
  tiling: Tiling,
  job: Job,
  edit tile: Tile,
  rolls: Rolls,
  edit ticket: Int,
  edit embers: List<Ember>,
) -> Outcome {
  area = tiling.area_of(job.index)
  var changed = Footprint {}, burning_cells = 0
  if tick.is_turn_to_grow(job.index) {
    changed.add_plane(tile.grow(tick.growth_dice(job.index), tick.regrowth))
  }

  if job.fire_rows != 0 {
    var fire = tile.take_fire()
    burning_cells = fire.edit_value((edit boxed) => {
      burn(tick, tiling, job, edit boxed.value, rolls, edit ticket, edit changed, edit embers)
    })

    tile.put_fire(fire)
  }

  if job.smoke_rows != 0 {
    tile.edit_smoke(
      (edit smoke, fire) => blow(job, area, edit smoke, fire, rolls, edit ticket, edit changed)
    )
  }

  Outcome {
    index: job.index,
    changed: changed.region(area),
    activity: tile.activity(),
    burning: u16(burning_cells),
  }
}

// Returns how many cells are then burning.
simd fn burn(
  tick: Tick,
  tiling: Tiling,
  job: Job,
  edit fire: Fire,
  rolls: Rolls,
  edit ticket: Int,
  edit changed: Footprint,
  edit embers: List<Ember>,
) -> Int {
  claim burning.has_burned(old fire, fire)

  var burning_cells = 0
  burning.apply(edit fire, job.fire_rows, rolls, edit ticket, (place, events) => {
    changed.add(place, events.changed)
    burning_cells += band.count_cells(events.burning)
    if not band.is_empty(events.thrown) {
      tick.throw(tiling, job.index, place, events.thrown, edit embers)
    }
  })

  burning_cells
}

simd fn blow(
  job: Job,
  area: Region,
  edit smoke: Smoke,
  fire: Fire,
  rolls: Rolls,
  edit ticket: Int,
  edit changed: Footprint,
) {
  drift.apply(
    edit smoke,
    fire,
    job.smoke_border,
    job.smoke_rows,
    area,
    rolls,
    edit ticket,
    (place, cells) => changed.add(place, cells),
  )
}

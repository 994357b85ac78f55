// Steps the real world, on all cores. First each awake tile notes what lies along its borders.
// After that no tile needs another, so each is changed in place.

import parallel
import ../bits/plane { all_ones, side }
import ../bits/rolls as rolling { Rolls }
import ../map/activity
import ../map/geometry { Region }
import ../map/grid as grids { Grid, Outcome }
import ../map/tile { Tile }
import ../map/tiling { Tiling }
import ./burning
import ./changes { Changes }
import ./drift
import ./embers { Ember }
import ./job { Job }
import ./tick as ticks { Tick }
import ./work

// The tiles that stepping could change, in order. An ember lands on a tile whether it's awake or
// not.
pub fn awake_tiles(grid: Grid, tick: Tick) -> List<Size> {
  var marks = activity.stirred(grid.activities, grid.tiling.columns)
  for index in ticks.first_turn(tick.number, 0)..marks.size by ticks.growth_period {
    marks[index] |= grid.activities[index] & activity.scarred
  }

  activity.list(marks)
}

// Steps the tiles that are awake, and just the bands of those that could change. Returns the
// regions that have changed since the last step.
pub fn step(edit grid: Grid, tick: Tick) -> List<Region> {
  advance(edit grid, tick, awake_tiles(grid, tick), 0)
}

pub fn step_every_tile(edit grid: Grid, tick: Tick) -> List<Region> {
  advance(edit grid, tick, List.filled_by(grid.tiles.size, index => index), all_ones)
}

// How many tiles a core takes at a time. Each part costs a few microseconds to set up, and there
// should be enough of them to keep the cores evenly busy.
fn part_size(tiles: Size) -> Size { tiles.ceil_div(20).clamp(24, 256) }

// Each tile works on `least_rows`, besides those that could change.
fn advance(edit grid: Grid, tick: Tick, tiles: [Size], least_rows: u64) -> List<Region> {
  parts = tiles.chunks(part_size(tiles.size)).list()
  jobs = parallel.map(parts, part => part.map(index => Job(grid, index, least_rows)))
  var bounds: List<Int> = parts.map(part => part[0])
  bounds.push(grid.tiles.size)
  tiling = grid.tiling
  stepped =
    grid.step_parts(bounds, (part, edit run) => step_part(tick, tiling, jobs[part], edit run))

  var changes = Changes(grid.take_edits())
  for (outcomes, _) in stepped { changes.add_stepped(outcomes) }
  for (_, embers) in stepped {
    for ember in embers { land(ember, edit grid, edit changes) }
  }

  changes.regions()
}

// One ember can't change whether another takes hold in a different cell, so the order in which they
// land doesn't matter to the cells.
fn land(ember: Ember, edit grid: Grid, edit changes: Changes) {
  index = grid.tiling.index_at(ember.lands_at)
  (x, y) = (ember.lands_at.x % side, ember.lands_at.y % side)
  if not ember.lights(grid.tiles[index].tinder(x, y)) { return }

  grid.edit_tile(index, :ignite, plane.of_cell(x, y))
  changes.add(index, Region.around(ember.lands_at))
}

// Steps a run of tiles, which begins with the first job's.
fn step_part(
  tick: Tick,
  tiling: Tiling,
  jobs: [Job],
  edit run: [Tile],
) -> (List<Outcome>, List<Ember>) {
  var outcomes = List<Outcome>(), embers = List<Ember>(), rolls = Rolls(), done = 0
  outcomes.reserve(jobs.size)
  first = jobs[0].index
  for job in jobs {
    if job.fire_rows != 0 { run[job.index - first].kindle() }
  }

  while done < jobs.size {
    invariant rolls.is_settled()

    var ticket = rolls.first_ticket(), end = done
    while end < jobs.size
        and ticket <= rolling.ticket_count - burning.most_tickets - drift.most_tickets {
      (job, next) = (jobs[end], jobs[min(end + 1, jobs.size - 1)])
      work.roll(
        tick,
        job,
        run[job.index - first],
        next,
        run[next.index - first],
        edit rolls,
        edit ticket,
      )
      end += 1
    }

    rolls.settle()
    ticket = 0
    for job in jobs[done..end] {
      edit tile = run[job.index - first]
      outcomes.push(work.apply(tick, tiling, job, edit tile, rolls, edit ticket, edit embers))
    }

    done = end
  }

  (outcomes, embers)
}

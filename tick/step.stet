// Steps the real world, on all cores. First each awake tile notes what lies along its borders.
// After that no tile needs another, so each is changed in place.

part proofs/step

import parallel
import ../bits/plane { all_ones, side }
import ../map/activity { is_in_order }
import ../map/cell { Cell }
import ../map/geometry { Point, Region }
import ../map/grid as grids { Grid }
import ../map/proofs/patch { Patch }
import ../map/tile { Tile }
import ../map/tiling as tilings { Tiling }
import ./changes { Changes }
import ./embers { Ember, Volley }
import ./job { Job }
import ./plain
import ./run as runs { Report }
import ./sleep
import ./tick { Tick }
import ./work

// Whether a map is what the plain rules make of the one before.
pub spec fn follows(grid: Grid, before: Grid, tick: Tick) -> Bool {
  grid.tiling == before.tiling and grid.is_summed_up() and every point: Point {
    grid.at(point.x, point.y) == plain.next_cell(tick, before, point)
  }
}

// Steps the tiles that are awake, and just the bands of those that could change. Returns the
// regions that have changed since the last step.
pub fn step(edit grid: Grid, tick: Tick) -> List<Region> {
  proved require grid.is_summed_up()
  claim follows(grid, old grid, tick)

  advance(edit grid, tick, sleep.awake_tiles(grid, tick), 0)
}

pub fn step_every_tile(edit grid: Grid, tick: Tick) -> List<Region> {
  proved require grid.is_summed_up()
  claim follows(grid, old grid, tick)

  tiles = List<Size>.filled_by(grid.tiles.size, index => index)
  advance(edit grid, tick, tiles, all_ones)
}

// Each tile works on `least_rows`, besides those that could change.
fn advance(edit grid: Grid, tick: Tick, tiles: [Size], least_rows: u64) -> List<Region> {
  proved require grid.is_summed_up() and skips_only_quiet(tiles, tick, grid)
  claim follows(grid, old grid, tick)

  reports = step_tiles(edit grid, tick, tiles, least_rows)
  var changes = Changes(grid.take_edits())
  volleys = gather(reports, edit grid, edit changes)
  proof all_have_stepped(tick, old grid, grid)
  proof all_are_gathered(tick, old grid, reports, volleys)
  land_embers(volleys, tick, edit grid, edit changes)
  changes.regions()
}

// It's inline since a game's release can't otherwise prove which parts of the grid it leaves alone.
inline fn step_tiles(edit grid: Grid, tick: Tick, tiles: [Size], least_rows: u64) -> List<Report> {
  proved require grid.is_summed_up() and skips_only_quiet(tiles, tick, grid)
  claim grid.tiling == old grid.tiling and grid.activities == old grid.activities
  claim grid.burning == old grid.burning
  claim are_reported(tick, old grid, grid.tiles, result)

  (parts, bounds) = split(tiles, grid.tiles.size)
  jobs = parallel.map(parts, part => jobs_for(grid, part, least_rows))
  prove every k in 0..jobs.size {
    runs.are_jobs_for(jobs[k], tick, grid, bounds[k], bounds[k + 1])
  } by {
    jobs_cover(tick, grid, tiles, parts[k], jobs[k], bounds[k], bounds[k + 1])
  }

  reports = step_runs(edit grid, tick, jobs, bounds)
  proof parts_make_whole(tick, old grid, bounds, grid.tiles, reports)
  reports
}

fn step_runs(edit grid: Grid, tick: Tick, jobs: [List<Job>], bounds: [Int]) -> List<Report> {
  proved require grid.is_summed_up() and bounds.size == jobs.size + 1
  proved require every k in 0..jobs.size { 0 <= bounds[k] < bounds[k + 1] <= grid.tiles.size }
  proved require every k in 0..jobs.size {
    runs.are_jobs_for(jobs[k], tick, grid, bounds[k], bounds[k + 1])
  }

  claim grid.tiling == old grid.tiling and grid.activities == old grid.activities
  claim grid.burning == old grid.burning
  claim result.size == jobs.size
  claim every k in 0..jobs.size {
    runs.has_stepped(tick, old grid, bounds[k], grid.tiles[bounds[k]..bounds[k + 1]], result[k])
  }

  claim every index in 0..grid.tiles.size {
    if index < bounds[0] { identical(grid.tiles[index], (old grid.tiles)[index]) }
  }

  tiling = grid.tiling
  before: ProofOnly<Grid> = proof_only(grid)
  prove every k in 0..jobs.size { jobs[k].size > 0 and jobs[k][0].index == bounds[k] }
  grid.step_parts(bounds, (k, edit run) => {
    invariant every index, tile in grid.tiles {
      index < bounds[k] or identical(tile, before.tiles[index])
    }

    runs.step(tick, tiling, jobs[k], edit run, before)
  })
}

fn jobs_for(grid: Grid, part: [Size], least_rows: u64) -> List<Job> {
  claim are_jobs_of(result, part, grid)

  part.map(index => Job(grid, index, least_rows))
}

// Cuts some of a map's `count` tiles into the parts that a core takes at a time. It also returns
// the first tile of each, followed by `count`.
fn split(tiles: [Size], count: Size) -> (List<[Size]>, List<Int>) {
  proved require is_in_order(tiles, count)
  claim result.1.size == result.0.size + 1 and result.1.last() == count
  claim every tile in tiles { tile >= result.1[0] }
  claim every k, part in result.0 { is_part_of(part, tiles, result.1[k], result.1[k + 1], count) }

  // Each part costs a few microseconds to set up, and there should be enough of them to keep the
  // cores evenly busy.
  size = tiles.size.ceil_div(20).clamp(24, 256)
  var parts = List<[Size]>(), bounds: List<Int> = [tiles.first() else count], start = 0
  while start < tiles.size {
    invariant bounds[parts.size] == (tiles.get(start) else count)

    end = min(start + size, tiles.size)
    parts.push(tiles[start..end])
    bounds.push(tiles.get(end) else count)
    start = end
  }

  (parts, bounds)
}

// Takes note of each tile's outcome, and returns all the volleys.
fn gather(reports: [Report], edit grid: Grid, edit changes: Changes) -> List<Volley> {
  proved require every report in reports {
    every outcome in report.outcomes { outcome.is_of(grid.tiles, 0) }
  }

  claim has_recorded(grid, old grid, reports, reports.size)
  claim every volley: Volley {
    result.has(volley) == any report in reports { report.volleys.has(volley) }
  }

  var volleys = List<Volley>()
  volleys.reserve(reports.sum(report => report.volleys.size))
  for report in reports {
    grid.record(report.outcomes)
    changes.add_stepped(report.outcomes)
    volleys.extend(report.volleys)
  }

  volleys
}

// One ember can't change whether another takes hold in a different cell, so the order in which they
// land doesn't matter to the cells.
fn land_embers(volleys: [Volley], tick: Tick, edit grid: Grid, edit changes: Changes) {
  proved require grid.is_summed_up()
  claim grid.is_summed_up() and grid.tiling == old grid.tiling
  claim every point: Point {
    grid.is_edited(old grid, :ignite, point, any ember: Ember {
      ember.is_from_volleys(tick, old grid.tiling, volleys)
        and ember.lights_at(point, (old grid).at(point.x, point.y))
    })
  }

  var flying = List<Ember>()
  for done, volley in volleys {
    invariant every point: Point {
      cell = (old grid).at(point.x, point.y)
      grid.is_edited(old grid, :ignite, point, any i, earlier in volleys {
        i < done and lights(tick, old grid.tiling, earlier, point, cell)
      })
    }

    spec before = grid
    embers.fly(tick, grid.tiling, volley, edit flying)
    for landed, ember in flying {
      invariant every point: Point {
        grid.is_edited(before, :ignite, point, any i, earlier in flying {
          i < landed and earlier.lights_at(point, before.at(point.x, point.y))
        })
      }

      land(ember, edit grid, edit changes)
    }

    // Those were all of the volley's embers.
    prove every point: Point {
      is_lit = lights(tick, before.tiling, volley, point, before.at(point.x, point.y))
      grid.is_edited(before, :ignite, point, is_lit)
    }
  }
}

inline fn land(ember: Ember, edit grid: Grid, edit changes: Changes) {
  proved require grid.is_summed_up()
  claim grid.is_summed_up() and grid.tiling == old grid.tiling
  claim every point: Point {
    grid.is_edited(
      old grid,
      :ignite,
      point,
      ember.lights_at(point, (old grid).at(point.x, point.y)),
    )
  }

  index = grid.tiling.index_at(ember.lands_at)
  (x, y) = (ember.lands_at.x % side, ember.lands_at.y % side)

  // That's the cell that it lands in.
  prove grid.at(ember.lands_at.x, ember.lands_at.y) == grid.tiles[index].at(x, y)
  if not ember.lights(grid.tiles[index].tinder(x, y)) { return }

  cell = plane.of_cell(x, y)

  // The edit picks no other cell.
  prove every point: Point {
    (grid.tiling.tile_of(point.x, point.y) == index and grids.has_point(cell, point))
      == (point == ember.lands_at)
  }

  grid.edit_tile(index, :ignite, cell)
  changes.add_lit(index, Region.around(ember.lands_at))
}

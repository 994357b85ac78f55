part of step

spec fn skips_only_quiet(tiles: [Size], tick: Tick, grid: Grid) -> Bool {
  is_in_order(tiles, grid.tiles.size)
    and every index in 0..grid.tiles.size { tiles.has(index) or sleep.is_quiet(tick, grid, index) }
}

// Whether a part has each of `tiles` that's from `first` up to `end`.
spec fn is_part_of(part: [Size], tiles: [Size], first: Int, end: Int, count: Int) -> Bool {
  opaque

  claim if result {
    0 <= first < end <= count and part.size > 0 and part[0] == first
  }

  part.size > 0
    and part[0] == first
    and end <= count
    and is_in_order(part, end)
    and every tile in tiles {
      if first <= tile < end { part.has(tile) }
    }
}

spec fn are_jobs_of(jobs: [Job], part: [Size], grid: Grid) -> Bool {
  jobs.size == part.size and every i, index in part {
    jobs[i].index == index and identical(jobs[i].patch, Patch.of(grid, index))
  }
}

proof fn jobs_cover(
  tick: Tick,
  grid: Grid,
  tiles: [Size],
  part: [Size],
  jobs: [Job],
  first: Int,
  end: Int,
) {
  require skips_only_quiet(tiles, tick, grid),
    is_part_of(part, tiles, first, end, grid.tiles.size),
    are_jobs_of(jobs, part, grid)

  claim runs.are_jobs_for(jobs, tick, grid, first, end)

  prove every i, job in jobs { job.index == part[i] }
  prove every index in part { runs.has_job(jobs, index) }
}

// Whether all of a map's tiles follow the plain rules, and the reports tell of all that changed.
spec fn are_reported(tick: Tick, before: Grid, tiles: [Tile], reports: [Report]) -> Bool {
  tiles.size == before.tiles.size
    and (every index, tile in tiles { work.is_stepped(tick, Patch.of(before, index), tile) })
    and (every index, tile in tiles {
      identical(tile, before.tiles[index]) or any report in reports { report.has(index) }
    })
    and (every report in reports {
      every outcome in report.outcomes { outcome.is_of(tiles, 0) }
    })
    and every ember: Ember {
      plain.is_thrown(tick, before, 0, tiles.size, ember)
        == any report in reports { ember.is_from_volleys(tick, before.tiling, report.volleys) }
    }
}

// The last of the first n parts that begins at or before a tile.
spec fn part_with(bounds: [Int], index: Int, n: Int) -> Int {
  claim if 0 < n < bounds.size and bounds[0] <= index < bounds[n] {
    0 <= result < n and bounds[result] <= index < bounds[result + 1]
  }

  if not (1 < n < bounds.size) { return 0 }
  if bounds[n - 1] <= index { n - 1 } else { part_with(bounds, index, n - 1) }
}

proof fn parts_make_whole(
  tick: Tick,
  before: Grid,
  bounds: [Int],
  tiles: [Tile],
  reports: [Report],
) {
  require tiles.size == before.tiles.size,
    bounds.size == reports.size + 1,
    bounds[reports.size] == tiles.size
  require every k in 0..reports.size { 0 <= bounds[k] < bounds[k + 1] <= tiles.size }
  require every k, report in reports {
    runs.has_stepped(tick, before, bounds[k], tiles[bounds[k]..bounds[k + 1]], report)
  }

  require every index, tile in tiles {
    if index < bounds[0] {
      identical(tile, before.tiles[index]) and sleep.is_quiet(tick, before, index)
    }
  }

  claim are_reported(tick, before, tiles, reports)

  prove every index, tile in tiles {
    work.is_stepped(tick, Patch.of(before, index), tile)
      and (identical(tile, before.tiles[index]) or any report in reports { report.has(index) })
  } by {
    if index >= bounds[0] {
      k = part_with(bounds, index, reports.size)
      prove runs.has_stepped(tick, before, bounds[k], tiles[bounds[k]..bounds[k + 1]], reports[k])
      prove identical(tiles[bounds[k]..bounds[k + 1]][index - bounds[k]], tile)
    }
  }

  prove every k, report in reports {
    every outcome in report.outcomes { outcome.is_of(tiles, 0) }
  } by {
    prove outcome.is_of(tiles[bounds[k]..bounds[k + 1]], bounds[k])
  }

  prove every k, report in reports {
    every ember: Ember {
      ember.is_from_volleys(tick, before.tiling, report.volleys)
        == plain.is_thrown(tick, before, bounds[k], bounds[k + 1], ember)
    }
  }

  prove every ember: Ember {
    every index in 0..tiles.size {
      if plain.is_thrown_from(tick, Patch.of(before, index), ember) {
        any report in reports { ember.is_from_volleys(tick, before.tiling, report.volleys) }
      }
    }
  } by {
    prove index >= bounds[0] by {
      prove index >= bounds[0] or identical(tiles[index], before.tiles[index])
    }

    k = part_with(bounds, index, reports.size)
    prove plain.is_thrown(tick, before, bounds[k], bounds[k + 1], ember)
      and ember.is_from_volleys(tick, before.tiling, reports[k].volleys)
  }
}

// Whether a map has the summaries from the first n reports, and has lost none.
spec fn has_recorded(grid: Grid, before: Grid, reports: [Report], n: Int) -> Bool {
  identical(grid.tiles, before.tiles)
    and grid.tiling == before.tiling
    and (every index in 0..grid.tiles.size {
      if before.is_current(index) { grid.is_current(index) }
    })
    and every k, report in reports {
      k >= n or every outcome in report.outcomes { grid.is_current(outcome.index) }
    }
}

proof fn all_have_stepped(tick: Tick, before: Grid, grid: Grid) {
  require grid.tiling == before.tiling
  require every index, tile in grid.tiles { work.is_stepped(tick, Patch.of(before, index), tile) }

  claim every tile in grid.tiles { tile.is_at_rest() }
  claim every point: Point {
    grid.at(point.x, point.y) == plain.before_embers(tick, before, point)
  }
}

// Whether one of a volley's embers takes hold in the cell at a point.
spec fn lights(tick: Tick, tiling: Tiling, volley: Volley, point: Point, cell: Cell) -> Bool {
  opaque

  claim if result { cell.fuel > 0 and cell.burn_age == 0 }

  any ember: Ember {
    ember.is_from_volley(tick, tiling, volley) and ember.lights_at(point, cell)
  }
}

proof fn all_are_gathered(tick: Tick, before: Grid, reports: [Report], volleys: [Volley]) {
  require every volley: Volley {
    volleys.has(volley) == any report in reports { report.volleys.has(volley) }
  }

  claim every ember: Ember {
    ember.is_from_volleys(tick, before.tiling, volleys)
      == any report in reports { ember.is_from_volleys(tick, before.tiling, report.volleys) }
  }
}

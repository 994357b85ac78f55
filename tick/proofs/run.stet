part of run

// Whether there's a job for each tile from `first` up to `end` that isn't quiet.
pub spec fn are_jobs_for(jobs: [Job], tick: Tick, grid: Grid, first: Int, end: Int) -> Bool {
  opaque

  are_in_order(jobs, end - first)
    and jobs[0].index == first
    and end <= grid.tiles.size
    and (every job in jobs { identical(job.patch, Patch.of(grid, job.index)) })
    and every index in first..end { has_job(jobs, index) or sleep.is_quiet(tick, grid, index) }
}

// Whether a run that begins with tile number `first` follows the plain rules, and its report is
// true.
pub spec fn has_stepped(tick: Tick, grid: Grid, first: Int, run: [Tile], report: Report) -> Bool {
  opaque

  0 <= first <= grid.tiles.size - run.size
    and (every index in first..first + run.size {
      work.is_stepped(tick, Patch.of(grid, index), run[index - first])
    })
    and (every index in first..first + run.size {
      report.has(index) or identical(run[index - first], grid.tiles[index])
    })
    and (every outcome in report.outcomes { outcome.is_of(run, first) })
    and every ember: Ember {
      ember.is_from_volleys(tick, grid.tiling, report.volleys)
        == plain.is_thrown(tick, grid, first, first + run.size, ember)
    }
}

pub spec fn is_run_of(run: [Tile], grid: Grid, first: Size) -> Bool {
  first + run.size <= grid.tiles.size
    and every i in 0..run.size { identical(run[i], grid.tiles[first + i]) }
}

pub spec fn Report.has(self, index: Int) -> Bool {
  any outcome in @outcomes { outcome.index == index }
}

pub spec fn has_job(jobs: [Job], index: Int) -> Bool {
  any job in jobs { job.index == index }
}

spec fn are_in_order(jobs: [Job], size: Int) -> Bool {
  jobs.size > 0 and every j, job in jobs {
    0 <= job.index - jobs[0].index < size and every i in 0..j { jobs[i].index < job.index }
  }
}

spec fn are_ready(jobs: [Job], done: Int, run: [Tile]) -> Bool {
  are_in_order(jobs, run.size) and every i, job in jobs {
    i < done or work.is_ready(job, run[job.index - jobs[0].index])
  }
}

spec fn only_changes(jobs: [Job], before: [Tile], run: [Tile]) -> Bool {
  jobs.size > 0 and run.size == before.size and every i, tile in run {
    has_job(jobs, jobs[0].index + i) or identical(tile, before[i])
  }
}

// Whether the jobs in the report are finished, and the rest are ready.
spec fn is_partway(tick: Tick, jobs: [Job], before: [Tile], run: [Tile], report: Report) -> Bool {
  done = report.outcomes.size
  done <= jobs.size
    and are_ready(jobs, done, run)
    and only_changes(jobs, before, run)
    and (every i, outcome in report.outcomes {
      outcome.index == jobs[i].index and outcome.is_of(run, jobs[0].index)
    })
    and (every i in 0..done {
      work.is_stepped(tick, jobs[i].patch, run[jobs[i].index - jobs[0].index])
    })
    and every ember: Ember {
      ember.is_from_volleys(tick, jobs[0].patch.grid.tiling, report.volleys)
        == any i in 0..done { plain.is_thrown_from(tick, jobs[i].patch, ember) }
    }
}

spec fn tickets_between(jobs: [Job], first: Int, end: Int) -> Int {
  if not (0 <= first < end <= jobs.size) { return 0 }
  tickets_between(jobs, first, end - 1) + work.tickets_of(jobs[end - 1])
}

proof fn all_are_stepped(
  tick: Tick,
  grid: Grid,
  jobs: [Job],
  before: [Tile],
  run: [Tile],
  report: Report,
) {
  require is_partway(tick, jobs, before, run, report), report.outcomes.size == jobs.size
  require are_jobs_for(jobs, tick, grid, jobs[0].index, jobs[0].index + run.size)
  require is_run_of(before, grid, jobs[0].index)

  claim has_stepped(tick, grid, jobs[0].index, run, report)

  (first, end) = (jobs[0].index, jobs[0].index + run.size)
  prove every index in first..end {
    has_job(jobs, index) or identical(run[index - first], grid.tiles[index])
  }

  prove every index in first..end {
    work.is_stepped(tick, Patch.of(grid, index), run[index - first])
  } by {
    cases has_job(jobs, index)
  }

  prove every ember: Ember {
    ember.is_from_volleys(tick, grid.tiling, report.volleys)
      == plain.is_thrown(tick, grid, first, end, ember)
  }
}

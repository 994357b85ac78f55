// Steps the run of tiles that one core takes, a batch at a time.

part proofs/run

import ../bits/rolls as rolling { Rolls }
import ../map/grid as grids { Grid, Outcome }
import ../map/proofs/patch as patches { Patch }
import ../map/tile { Tile }
import ../map/tiling { Tiling }
import ./burning
import ./drift
import ./embers { Ember, Volley }
import ./job { Job }
import ./plain
import ./sleep
import ./tick { Tick }
import ./work

// The outcome of each job so far, and the embers that their tiles threw.
pub data Report { outcomes: List<Outcome> = [], volleys: List<Volley> = [] }

// Steps a run of tiles, which begins with the first job's. `grid` is the map as the tick began.
pub fn step(
  tick: Tick,
  tiling: Tiling,
  jobs: [Job],
  edit run: [Tile],
  grid: ProofOnly<Grid>,
) -> Report {
  proved require jobs.size > 0 and tiling == grid.tiling and grid.is_summed_up()
  proved require are_jobs_for(jobs, tick, grid, jobs[0].index, jobs[0].index + run.size)
  proved require is_run_of(run, grid, jobs[0].index)
  claim has_stepped(tick, grid, jobs[0].index, run, result)

  var report = Report {}, rolls = Rolls()
  report.outcomes.reserve(jobs.size)
  prove every job in jobs {
    job.patch.shows(run[job.index - jobs[0].index]) and run[job.index - jobs[0].index].is_at_rest()
  } by {
    patches.own_cells(job.patch)
  }

  kindle(jobs, edit run)
  while report.outcomes.size < jobs.size {
    decreases jobs.size - report.outcomes.size

    // Between batches no roll is waiting, and just the jobs in the report have been stepped.
    invariant rolls.is_settled() and is_partway(tick, jobs, old run, run, report)

    done = report.outcomes.size
    end = roll_batch(tick, jobs, done, run, edit rolls)
    rolls.settle()
    var ticket = 0
    for i in done..end {
      invariant report.outcomes.size == i and ticket == tickets_between(jobs, done, i)

      // Each job changes only its own tile, so the rest of the batch stays as it was rolled for.
      invariant is_partway(tick, jobs, old run, run, report)

      apply_next(tick, tiling, jobs, edit run, rolls, edit ticket, edit report, proof_only(old run))
    }
  }

  proof all_are_stepped(tick, grid, jobs, old run, run, report)
  report
}

inline fn kindle(jobs: [Job], edit run: [Tile]) {
  proved require are_in_order(jobs, run.size)
  proved require every job in jobs {
    job.patch.shows(run[job.index - jobs[0].index]) and run[job.index - jobs[0].index].is_at_rest()
  }

  claim are_ready(jobs, 0, run) and only_changes(jobs, old run, run)

  for done, job in jobs {
    invariant every i in done..jobs.size {
      identical(run[jobs[i].index - jobs[0].index], (old run)[jobs[i].index - jobs[0].index])
    }

    work.kindle(job, edit run[job.index - jobs[0].index])
  }
}

// Starts the rolls of as many jobs as there are tickets for, and returns where those end.
inline fn roll_batch(tick: Tick, jobs: [Job], done: Size, run: [Tile], edit rolls: Rolls) -> Size {
  require done < jobs.size

  proved require rolls.is_settled() and are_in_order(jobs, run.size) and are_ready(jobs, done, run)
  claim done < result <= jobs.size
  claim every i in done..result {
    work.is_rolled(tick, jobs[i], rolls.outcomes, tickets_between(jobs, done, i))
  }

  first = jobs[0].index
  var ticket = rolls.first_ticket()
  for at in done..jobs.size {
    invariant ticket == rolls.outcomes.size and ticket == tickets_between(jobs, done, at)

    (job, next) = (jobs[at], jobs[min(at + 1, jobs.size - 1)])
    spec earlier = rolls.outcomes
    work.roll(
      tick,
      job,
      run[job.index - first],
      next,
      run[next.index - first],
      edit rolls,
      edit ticket,
    )
    prove every i in done..at {
      work.is_rolled(tick, jobs[i], rolls.outcomes, tickets_between(jobs, done, i))
    } by {
      work.stays_rolled(tick, jobs[i], earlier, rolls.outcomes, tickets_between(jobs, done, i))
    }

    if ticket > rolling.ticket_count - burning.most_tickets - drift.most_tickets { return at + 1 }
  }

  jobs.size
}

// Finishes the first job that isn't in the report.
inline fn apply_next(
  tick: Tick,
  tiling: Tiling,
  jobs: [Job],
  edit run: [Tile],
  rolls: Rolls,
  edit ticket: Int,
  edit report: Report,
  before: ProofOnly<List<Tile>>,
) {
  spec done = old report.outcomes.size
  proved require done < jobs.size and is_partway(tick, jobs, before, run, report)
  proved require rolls.is_settled() and work.is_rolled(tick, jobs[done], rolls.outcomes, ticket)
  proved require tiling == jobs[done].patch.grid.tiling and tiling == jobs[0].patch.grid.tiling
  claim report.outcomes.size == done + 1 and ticket == old ticket + work.tickets_of(jobs[done])
  claim is_partway(tick, jobs, before, run, report)

  job = jobs[report.outcomes.size]
  edit tile = run[job.index - jobs[0].index]
  report.outcomes.push(
    work.apply(tick, tiling, job, edit tile, rolls, edit ticket, edit report.volleys)
  )
}

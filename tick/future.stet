// Runs a world's fire on, to see where it goes. Only the fire matters, so there's no smoke, and a
// scar doesn't grow until the fire comes back to it. It then catches up on the turns that it
// missed.

import ../bits/band { Band }
import ../bits/plane { Plane, all_ones, side }
import ../bits/rolls as rolling { Rolls }
import ../map/activity { Activity }
import ../map/cell { Cell }
import ../map/fire { Fire, Rims }
import ../map/grid { Grid }
import ./burning { Border }
import ./embers { Ember }
import ./tick { Tick }

// The cells of a tile that have been alight.
pub data Scar { index: Size, cells: Plane }

// A tile that the fire has come near.
type Site {
  fire: Fire,
  scar: Plane,
  grown_until: Size,  // The first tick whose growth it hasn't had.
  lit_at: Size?,      // The first tick that began with fire in it.
}

type Future { grid: read Grid, start: Size, sites: List<Box<Site>?>, activities: List<Activity> }

// Returns the scars in the order that they were lit.
pub fn scars_after(grid: Grid, first: Tick, ticks: Size) -> List<Scar> {
  var future = Future {
    grid,
    start: first.number,
    sites: List.filled_by(grid.slots.size, _ => none),
    activities: List.filled(grid.slots.size, activity.asleep),
  }

  for index, slot in grid.slots {
    if slot.activity.burning > 0 {
      future.wake(index, first)
      future.note_fire(index, first.number)
    }
  }

  var rolls = Box.of(Rolls()), tick = first
  for _ in 0..ticks {
    awake = activity.list(activity.stirred(future.activities, grid.columns))
    if awake.is_empty() { break }
    future.advance(tick, awake, edit rolls.value)
    tick = tick.next()
  }

  var lit = List<(Size, Size)>()
  for index, site in future.sites {
    if site?.lit_at is some(number) { lit.push((number, index)) }
  }

  lit.sort()
  lit.map(((_, index)) => Scar { index, cells: future.site(index).scar })
}

fn Future.site(self, index: Size) -> edit Site {
  (@sites[index] else panic("a tile is woken before it's used")).value
}

// Brings a tile up to the start of a tick.
fn Future.wake(edit self, index: Size, tick: Tick) {
  if @sites[index] is none {
    fire = @grid.fire_of(index)
    @sites[index] = Box.of(Site {
      scar: plane.of_rows(y => fire.row(y).burning()),
      fire,
      grown_until: @start,
      lit_at: none,
    })
  }

  @grow(index, tick)
}

inline fn Future.grow(edit self, index: Size, until: Tick) {
  var turn = tick.first_turn(index, @site(index).grown_until)
  while turn < until.number {
    planted = @grid.planted_of(index)
    until.at(turn).grow(index, edit @site(index).fire, planted)
    turn += tick.growth_period
    @site(index).grown_until = turn
  }
}

inline fn Future.note_fire(edit self, index: Size, number: Size) {
  edit site = @site(index)
  if site.lit_at is none and site.fire.burning_rows != 0 { site.lit_at = number }
  @activities[index] = activity.of(site.fire.burning_rows, site.fire.rims.burning)
}

data Job { index: Size, rows: u64, border: Border }

simd fn Future.advance(edit self, now: Tick, awake: [Size], edit rolls: Rolls) {
  for index in awake { @wake(index, now) }
  jobs = awake.map(index => @job(index))
  var embers = List<Ember>(), done = 0
  next = now.next()
  while done < jobs.size {
    var ticket = 0, end = done
    while end < jobs.size and ticket <= rolling.ticket_count - burning.most_tickets {
      job = jobs[end]
      dice = now.fire_dice(job.index)
      now.burning.roll(@site(job.index).fire, job.border, job.rows, dice, edit rolls, edit ticket)
      end += 1
    }

    rolls.settle()
    ticket = 0
    for job in jobs[done..end] {
      @grow(job.index, next)
      edit site = @site(job.index)
      burning.apply(edit site.fire, job.rows, rolls, edit ticket, (place, events) => {
        for k in 0..band.height { site.scar[place * band.height + k] |= events.caught[k] }
        if not band.is_empty(events.thrown) {
          now.throw(job.index, @grid.area_of(job.index), place, events.thrown, edit embers)
        }
      })

      @note_fire(job.index, next.number)
    }

    done = end
  }

  for ember in embers { @land(ember, next) }
}

inline fn Future.job(self, index: Size) -> Job {
  (column, row) = (index % @grid.columns, index / @grid.columns)
  border = Border((dx, dy) => {
    if @grid.has_tile(column + dx, row + dy)
        and @sites[index + dy * @grid.columns + dx] is some(site) {
      site.fire.rims
    } else {
      Rims {}
    }
  })

  Job { index, rows: border.rows_at_risk(@site(index).fire.burning_rows), border }
}

fn Future.land(edit self, ember: Ember, next: Tick) {
  if not @grid.bounds().has(ember.lands_at) { return }
  index = @grid.index_at(ember.lands_at)
  (x, y) = (ember.lands_at.x % side, ember.lands_at.y % side)
  @wake(index, next)
  edit site = @site(index)
  row = site.fire.row(y)
  if ember.lights(Cell {
    fuel: row.fuel.at(x),
    burn_age: row.age.at(x),
    dampness: site.fire.dampness(y).at(x),
  }) {
    site.fire.ignite(x, y)
    site.scar[y] |= u64(1) << x
    @note_fire(index, next.number)
  }
}

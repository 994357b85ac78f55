// Runs a world's fire on, to see where it goes. Only the fire matters, so there's no smoke, and a
// scar doesn't grow until the fire comes back to it. It then catches up on the turns that it
// missed.

import ../bits/band
import ../bits/plane { Plane, side }
import ../bits/rolls as rolling { Rolls }
import ../map/activity { Activity }
import ../map/grid { Grid }
import ./border as borders { Border, each_corner }
import ./burning
import ./embers { Ember, Volley }
import ./site { Site }
import ./tick { Tick }

// The cells of a tile that have been alight.
pub data Scar { index: Size, cells: Box<Plane> }

type Future {
  grid: read Grid,
  start: Size,
  // Each tile's place in `sites`. The first site is blank, and stands in for those that have none.
  places: List<Size>,
  sites: List<Site>,
  activities: List<Activity>,
}

// Returns the scars in the order that they were lit.
pub fn scars_after(grid: Grid, first: Tick, count: Size) -> List<Scar> {
  var future = Future {
    grid,
    start: first.number,
    places: List.filled(grid.tiles.size, 0),
    sites: [Site(0, grid.tiles[0], grown_until: 0)],
    activities: List.filled(grid.tiles.size, activity.asleep),
  }

  for index in activity.list(grid.activities) {
    if grid.tiles[index].fire().burning_rows == 0 { continue }
    edit site = future.sites[future.place_of(index)]
    site.unpack()
    future.activities[index] = site.review(first.number)
  }

  var rolls = Box.of(Rolls()), tick = first
  for _ in 0..count {
    awake = activity.list(activity.stirred(future.activities, grid.tiling.columns))
    if awake.is_empty() { break }
    future.advance(tick, awake, edit rolls.value)
    tick = tick.next()
  }

  var sites = take future.sites
  sites.retain(site => site.lit_at is not none)
  sites.sort_by(site => (site.lit_at else 0, site.index))
  var scars = List<Scar>()
  for edit site in sites {
    if site.scar.take() is some(cells) { scars.push(Scar { index: site.index, cells }) }
  }

  scars
}

// Makes a site for the tile if it has none.
inline fn Future.place_of(edit self, index: Size) -> Size {
  if @places[index] == 0 {
    @places[index] = @sites.size
    @sites.push(Site(index, @grid.tiles[index], grown_until: @start))
  }

  @places[index]
}

// The rows of a site that could change in this tick, and the fire around it.
data SiteJob { place: Size, rows: u64, border: Border }

fn Future.advance(edit self, now: Tick, awake: [Size], edit rolls: Rolls) {
  proved require rolls.is_settled()
  claim rolls.is_settled()

  for i, index in awake {
    @sites.prefetch(@places[awake[min(i + 8, awake.size - 1)]])
    place = @place_of(index)
    @sites[place].grow(now.number, now)
  }

  var jobs = List<SiteJob>(), volleys = List<Volley>(), done = 0
  jobs.reserve(awake.size)
  for index in awake {
    job = @job(index)
    if job.rows == 0 { continue }
    @sites[job.place].kindle()
    jobs.push(job)
  }

  while done < jobs.size {
    invariant rolls.is_settled()

    var ticket = rolls.first_ticket(), end = done
    while end < jobs.size and ticket <= rolling.ticket_count - burning.most_tickets {
      @roll(now, jobs[end], jobs[min(end + 1, jobs.size - 1)], edit rolls, edit ticket)
      end += 1
    }

    rolls.settle()
    ticket = 0
    for job in jobs[done..end] {
      edit site = @sites[job.place]
      site.grow(now.number + 1, now)
      site.burn(job.rows, rolls, edit ticket, edit volleys)
      @activities[site.index] = site.review(now.number + 1)
    }

    done = end
  }

  var flying = List<Ember>()
  for volley in volleys {
    embers.fly(now, @grid.tiling, volley, edit flying)
    for ember in flying { @land(ember, now) }
  }
}

inline fn Future.roll(
  self,
  now: Tick,
  job: SiteJob,
  next: SiteJob,
  edit rolls: Rolls,
  edit ticket: Int,
) {
  proved require ticket == rolls.outcomes.size
  claim ticket == rolls.outcomes.size

  site = @sites[job.place]
  if now.is_turn_to_grow(site.index) { site.tile.prefetch_growth() }
  if site.scar is some(scar) {
    for place in band.places(job.rows) { scar.value.prefetch(place * band.height) }
  }

  next_fire = @sites[next.place].kindled()
  now.burning.roll(
    site.kindled(),
    job.border,
    job.rows,
    now.fire_dice(site.index),
    edit rolls,
    edit ticket,
    next_fire,
    next.rows,
  )
}

inline fn Future.job(self, index: Size) -> SiteJob {
  tiling = @grid.tiling
  (column, row) = (index % tiling.columns, index / tiling.columns)
  var border = Border((dx, dy) => {
    @sites[
      if tiling.index_of(column + dx, row + dy) is some(near) { @places[near] } else { 0 }
    ].rims
  })

  each_corner((east, south) => border.look_past(east, south, (dx, dy, x, y) => {
    @sites[@places[index + dy * tiling.columns + dx]].fuel(y).at(x) > 0
  }))

  place = @places[index]
  SiteJob { place, rows: border.rows_at_risk(@sites[place].burning_rows), border }
}

fn Future.land(edit self, ember: Ember, now: Tick) {
  index = @grid.tiling.index_at(ember.lands_at)
  (x, y) = (ember.lands_at.x % side, ember.lands_at.y % side)
  place = @place_of(index)
  edit site = @sites[place]
  site.grow(now.number + 1, now)
  if not ember.lights(site.tinder(x, y)) { return }

  site.light(x, y)
  @activities[index] = site.review(now.number + 1)
}

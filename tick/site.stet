import ../bits/band
import ../bits/levels { Levels }
import ../bits/plane { Offset, Plane }
import ../bits/rolls { Rolls }
import ../map/activity { Activity }
import ../map/cell { Cell }
import ../map/fire { Fire, Rims }
import ../map/tile { Tile }
import ./burning
import ./embers { Volley }
import ./tick as ticks { Tick }

// A tile that a future's fire has come near.
pub type Site {
  pub readonly index: Size,
  pub readonly tile: Tile,
  // While there's a fire, this stands in for the tile's fuel, and isn't shared.
  fire: Box<Fire>? = none,
  // These two are the fire's. They're kept here too, since the sites are more often in the cache.
  pub readonly rims: Rims = Rims {},
  pub readonly burning_rows: u64 = 0,
  grown_until: Size,  // The first tick whose growth it hasn't had.
  pub scar: Box<Plane>? = none,
  pub readonly lit_at: Size? = none,  // The first tick that began with fire in it.
}
  claim if @fire is some(fire) {
    every y in 0..64 { fire.row(y).fuel.is_at_most(@tile.planted_row(y)) }
  }

pub inline fn Site.new(index: Size, take tile: Tile, grown_until: Size) -> Site {
  Site { index, tile, grown_until }
}

// Gives the site the turns to grow that it has missed before a tick.
pub inline fn Site.grow(edit self, until: Size, tick: Tick) {
  if ticks.first_turn(@index, @grown_until) < until { @catch_up(until, tick) }
}

fn Site.catch_up(edit self, until: Size, tick: Tick) {
  for turn in ticks.first_turn(@index, @grown_until)..until by ticks.growth_period {
    dice = tick.at(turn).growth_dice(@index)
    if edit @fire is some(fire) {
      fire.grow(@tile.planted(), dice, tick.regrowth)
    } else {
      @tile.grow(dice, tick.regrowth)
    }
  }

  @grown_until = until
}

pub inline fn Site.kindle(edit self) {
  if @fire is none { @unpack() }
}

pub inline fn Site.kindled(self) -> read Fire {
  (@fire else panic("a site is kindled before it burns")).value
}

// Acts on the rolls that were started for the same `rows` and `ticket`.
pub inline fn Site.burn(
  edit self,
  rows: u64,
  rolls: Rolls,
  edit ticket: Int,
  edit volleys: List<Volley>,
) {
  if edit @fire is some(fire) and edit @scar is some(scar) {
    burn(@index, rows, edit fire.value, edit scar.value, rolls, edit ticket, edit volleys)
  }
}

simd fn burn(
  index: Size,
  rows: u64,
  edit fire: Fire,
  edit scar: Plane,
  rolls: Rolls,
  edit ticket: Int,
  edit volleys: List<Volley>,
) {
  claim burning.has_burned(old fire, fire)

  for place in band.places(rows) {
    events = burning.apply(edit fire, place, rolls, edit ticket)
    for k in 0..band.height { scar[place * band.height + k] |= events.burning[k] }
    if not band.is_empty(events.thrown) { embers.throw(index, place, events.thrown, edit volleys) }
  }
}

pub fn Site.light(edit self, x: Offset, y: Offset) {
  @kindle()
  if edit @fire is some(fire) and edit @scar is some(scar) {
    fire.ignite(plane.of_cell(x, y))
    scar.value[y] |= u64(1) << x
  }
}

pub fn Site.unpack(edit self) {
  fire = @tile.unpacked()
  if @scar is none { @scar = Box.of(band.join(place => fire.burning(place))) }
  @fire = fire
}

// Takes note of how the fire stands at the start of a tick, and packs it away if it's out.
pub inline fn Site.review(edit self, number: Size) -> Activity {
  fire = @fire else return activity.asleep
  (@rims, @burning_rows) = (fire.rims, fire.burning_rows)
  if @burning_rows == 0 { @pack() } else if @lit_at is none { @lit_at = number }

  activity.of(@burning_rows, @rims.burning)
}

fn Site.pack(edit self) {
  if @fire.take() is some(fire) { @tile.leave_fuel(fire.fuel()) }
  @rims = Rims {}
}

pub inline fn Site.tinder(self, x: Offset, y: Offset) -> Cell {
  if @fire is some(fire) { fire.tinder(x, y) } else { @tile.tinder(x, y) }
}

pub fn Site.fuel(self, y: Offset) -> Levels {
  fire = @fire else return @tile.row(y).fire.fuel
  fire.bands[y / band.height].fuel.row(y % band.height)
}

// Embers, which carry fire over the cells in between. While a tile burns, `throw` notes the cells
// that throw one. Once every tile has burned, `fly` says where each lands, and `Ember.lights` says
// whether it takes hold there.

import ../bits/band { Band, Place }
import ../bits/levels { Level }
import ../bits/plane { Offset, side }
import ../map/cell { Cell }
import ../map/geometry { Point }
import ../map/tiling { Tiling }
import ./tick { Tick }

// The cells of one row of a tile that throw an ember. A tick holds these in place of the embers, so
// it holds at most 64 for a tile, however many embers fly.
pub data Volley { index: Size, y: Offset, cells: u64 }

// Adds a volley for each of a band's rows that has any cell in `thrown`.
pub fn throw(index: Size, place: Place, thrown: Band, edit volleys: List<Volley>) {
  claim every volley: Volley {
    volleys.has(volley) == ((old volleys).has(volley) or volley.is_row_of(index, place, thrown))
  }

  for k in 0..band.height {
    // Just the rows above this one have been added.
    invariant every volley: Volley {
      volleys.has(volley)
        == ((old volleys).has(volley)
          or (volley.is_row_of(index, place, thrown) and volley.y % 8 < k))
    }

    if thrown[k] != 0 {
      volleys.push(Volley { index, y: place * band.height + k, cells: thrown[k] })
    }
  }
}

pub spec fn Volley.is_row_of(self, index: Size, place: Place, thrown: Band) -> Bool {
  @index == index and @y / 8 == place and @cells == thrown[@y % 8] and @cells != 0
}

pub data Ember { lands_at: Point, least_fuel: Level, most_dampness: Level }

// Replaces `flying` with those of a volley's embers that land on the map. The list is there for
// speed. Landing each ember as soon as its flight is known takes up to twice as long.
pub fn fly(tick: Tick, tiling: Tiling, volley: Volley, edit flying: List<Ember>) {
  claim every ember: Ember {
    flying.has(ember) == ember.is_from_volley(tick, tiling, volley)
  }

  Volley { index, y, cells } = volley
  flying.clear()
  for x in plane.bits_of(cells) {
    invariant every ember: Ember {
      flying.has(ember) == any done in 0.._rest.passed {
        has_bit(cells, done) and ember.is_from_cell(tick, tiling, index, done, y)
      }
    }

    if ember_of(tick, tiling, index, x, y) is some(ember) { flying.push(ember) }
  }
}

// The ember that a cell of a tile would throw, unless that would leave the map.
fn ember_of(tick: Tick, tiling: Tiling, index: Size, x: Offset, y: Offset) -> Ember? {
  claim never panics

  (area, dice) = (tiling.area_of(index), tick.flight_dice(index).derive(y * side + x))
  carried = dice.fraction(0)
  lands_at = Point(
    area.left + x + distance(tick.ember_reach, carried * tick.wind.east, dice.fraction(1)),
    area.top + y + distance(tick.ember_reach, carried * tick.wind.south, dice.fraction(2)),
  )

  if not tiling.bounds().has(lands_at) { return none }
  Ember { lands_at, least_fuel: dice.level(3), most_dampness: dice.level(4) }
}

// How far an ember may stray from the wind's line, as a part of its reach.
const scatter = 0.125

// No reach carries an ember this far, and no map is this large. The limit only shows the prover
// that working out a flight can't panic.
const furthest = 1 << 58

// The cells that an ember travels along one axis.
fn distance(reach: F64, carried: F64, stray: F64) -> Int {
  claim -furthest <= result <= furthest

  cells = reach * (carried + scatter * (2.0 * stray - 1.0))
  cells.round().to_int_clamped(-furthest, furthest)
}

// An ember has the same chance of taking hold as a spark does.
pub fn Ember.lights(self, cell: Cell) -> Bool {
  cell.fuel > 0
    and not cell.is_burning()
    and cell.fuel >= @least_fuel
    and cell.dampness <= @most_dampness
}

pub spec fn Ember.lights_at(self, point: Point, cell: Cell) -> Bool {
  @lands_at == point and @lights(cell)
}

// Whether it's the ember that a cell would throw.
pub spec fn Ember.is_from_cell(
  self,
  tick: Tick,
  tiling: Tiling,
  index: Size,
  x: Offset,
  y: Offset,
) -> Bool {
  opaque

  ember_of(tick, tiling, index, x, y) == self
}

pub spec fn Ember.is_from_volley(self, tick: Tick, tiling: Tiling, volley: Volley) -> Bool {
  opaque

  claim if result { volley.cells != 0 }

  any x in 0..64 {
    has_bit(volley.cells, x) and @is_from_cell(tick, tiling, volley.index, x, volley.y)
  }
}

pub spec fn Ember.is_from_volleys(self, tick: Tick, tiling: Tiling, volleys: [Volley]) -> Bool {
  opaque

  any volley in volleys { @is_from_volley(tick, tiling, volley) }
}

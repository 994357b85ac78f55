// Embers, which carry fire over the cells in between. They're rare, so once a word of rolls has
// picked the cells that throw one, each is followed by itself.

import ../bits/band { Band, Place }
import ../bits/dice { Dice }
import ../bits/levels { Level }
import ../bits/plane { Offset, side }
import ../map/cell { Cell }
import ../map/geometry { Point, Region }
import ./rules { Wind }

// The cells of one row of a tile that throw an ember. A tick holds these until every tile has
// burned, and only then works out their flights. So it holds at most 64 for a tile, however many
// embers fly.
pub data Volley { index: Size, y: Offset, cells: u64 }

// Adds a volley for each of a band's rows that has any cell in `thrown`.
pub fn throw(index: Size, place: Place, thrown: Band, edit volleys: List<Volley>) {
  claim every volley: Volley {
    volleys.has(volley) == ((old volleys).has(volley) or volley.is_from(index, place, thrown))
  }

  for k in 0..band.height {
    // Just the rows above this one have been added.
    invariant every volley: Volley {
      volleys.has(volley)
        == ((old volleys).has(volley)
          or (volley.is_from(index, place, thrown) and volley.y % 8 < k))
    }

    if thrown[k] != 0 {
      volleys.push(Volley { index, y: place * band.height + k, cells: thrown[k] })
    }
  }
}

pub spec fn Volley.is_from(self, index: Size, place: Place, thrown: Band) -> Bool {
  @index == index and @y / 8 == place and @cells == thrown[@y % 8] and @cells != 0
}

pub data Ember {
  lands_at: Point,  // This may be off the map.
  least_fuel: Level,
  most_dampness: Level,
}

// An ember has the same chance of taking hold as a spark does.
pub fn Ember.lights(self, cell: Cell) -> Bool {
  cell.fuel > 0
    and not cell.is_burning()
    and cell.fuel >= @least_fuel
    and cell.dampness <= @most_dampness
}

pub spec fn Ember.lights_at(self, point: Point, cell: Cell) -> Bool {
  @lands_at == point and @lights(cell)
}

pub type Flight { reach: F64, wind: Wind }

// How far an ember may stray from the wind's line, as a part of its reach.
const scatter = 0.125

// No reach carries an ember this far, and no map is this large. The limit only shows the prover
// that working out a flight can't panic.
const furthest = 1 << 58

const throw_label = 0
const path_label = 1

pub fn Flight.new(reach: Size, wind: Wind) -> Flight { Flight { reach: F64(reach), wind } }

// The dice that pick the cells that throw one.
pub inline fn throw_dice(dice: Dice) -> Dice { dice.derive(throw_label) }

// The ember that a cell would throw. Its tile covers `area` of the map.
pub inline fn Flight.ember_of(self, area: Region, x: Offset, y: Offset, dice: Dice) -> Ember {
  @ember(Point(area.left + x, area.top + y), dice.derive(path_label).derive(y * side + x))
}

fn Flight.ember(self, start: Point, dice: Dice) -> Ember {
  carried = dice.fraction(0)
  Ember {
    lands_at: Point(
      start.x + @distance(carried * @wind.east, dice.fraction(1)),
      start.y + @distance(carried * @wind.south, dice.fraction(2)),
    ),
    least_fuel: dice.level(3),
    most_dampness: dice.level(4),
  }
}

// The cells that an ember travels along one axis.
fn Flight.distance(self, carried: F64, stray: F64) -> Int {
  claim -furthest <= result <= furthest

  cells = @reach * (carried + scatter * (2.0 * stray - 1.0))
  cells.round().to_int_clamped(-furthest, furthest)
}

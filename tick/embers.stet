// Embers, which carry fire over the cells in between. They're rare, so once a word of rolls has
// picked the cells that throw one, each is followed by itself.

import ../bits/band { Band, Place }
import ../bits/dice { Dice }
import ../bits/levels { Level }
import ../bits/plane { side }
import ../map/cell { Cell }
import ../map/geometry { Point, Region }
import ./rules { Wind }

pub data Ember {
  lands_at: Point,  // This may be off the map.
  least_fuel: Level,
  most_dampness: Level,
}

// An ember has the same chance of taking hold as a spark does.
pub fn Ember.lights(self, cell: Cell) -> Bool {
  cell.fuel > 0
    and not cell.is_burning()
    and cell.fuel >= @least_fuel
    and cell.dampness <= @most_dampness
}

pub type Flight { reach: F64, wind: Wind }

// How far an ember may stray from the wind's line, as a part of its reach.
const scatter = 0.125

const throw_label = 0
const path_label = 1

pub fn Flight.new(reach: Size, wind: Wind) -> Flight { Flight { reach: F64(reach), wind } }

// The dice that pick the cells that throw one.
pub inline fn throw_dice(dice: Dice) -> Dice { dice.derive(throw_label) }

// Adds an ember for each of a band's cells in `thrown`. Its tile covers `area` of the map.
pub fn Flight.throw(
  self,
  area: Region,
  place: Place,
  thrown: Band,
  dice: Dice,
  edit embers: List<Ember>,
) {
  for k in 0..band.height {
    y = place * band.height + k
    for x in plane.bits_of(thrown[k]) {
      path_dice = dice.derive(path_label).derive(y * side + x)
      embers.push(@ember(Point(area.left + x, area.top + y), path_dice))
    }
  }
}

fn Flight.ember(self, start: Point, dice: Dice) -> Ember {
  carried = dice.fraction(0)
  Ember {
    lands_at: Point(
      start.x + @distance(carried * @wind.east, dice.fraction(1)),
      start.y + @distance(carried * @wind.south, dice.fraction(2)),
    ),
    least_fuel: dice.level(3),
    most_dampness: dice.level(4),
  }
}

// The cells that an ember travels along one axis.
fn Flight.distance(self, carried: F64, stray: F64) -> Int {
  cells = @reach * (carried + scatter * (2.0 * stray - 1.0))
  cells.round().to_int() else panic("a reach is far inside Int's range")
}

import ../bits/levels { Levels }
import ../bits/plane { Offset, side }
import ../map/direction { Step }
import ../map/fire { Rims }
import ../map/rim { Rim }

// The cells that lie just outside a tile, as they were when the tick began.
pub data Border {
  burning: Rim,
  fueled: Rim,
  // Whether the cell beyond each corner is burning, as 0 or 1.
  north_west: u64,
  north_east: u64,
  south_west: u64,
  south_east: u64,
}

// `rims_at` gives the rims of the tile that's one step away, which may be blank if it isn't
// burning. `fuel_at` gives a row of that tile's fuel.
pub inline fn Border.new(
  rims_at: fn(Step, Step) -> Rims,
  fuel_at: fn(Step, Step, Offset) -> Levels,
) -> Border {
  (north, south, west, east) = (rims_at(0, -1), rims_at(0, 1), rims_at(-1, 0), rims_at(1, 0))
  var border = Border {
    burning: Rim.facing(north.burning, south.burning, west.burning, east.burning),
    fueled: Rim.facing(north.fueled, south.fueled, west.fueled, east.fueled),
    north_west: rims_at(-1, -1).burning.south >> last,
    north_east: rims_at(1, -1).burning.south & 1,
    south_west: rims_at(-1, 1).burning.north >> last,
    south_east: rims_at(1, 1).burning.north & 1,
  }

  // Fire from beyond a corner passes between two other tiles, whose fuel matters even if they
  // aren't burning.
  edit fueled = border.fueled
  if border.north_west & ~(fueled.north | fueled.west) != 0 {
    fueled.north |= fuel_at(0, -1, last).nonzero()
    fueled.west |= fuel_at(-1, 0, 0).nonzero() >> last
  }

  if border.north_east & ~((fueled.north >> last) | fueled.east) != 0 {
    fueled.north |= fuel_at(0, -1, last).nonzero()
    fueled.east |= fuel_at(1, 0, 0).nonzero() & 1
  }

  if border.south_west & ~(fueled.south | (fueled.west >> last)) != 0 {
    fueled.south |= fuel_at(0, 1, 0).nonzero()
    fueled.west |= (fuel_at(-1, 0, last).nonzero() >> last) << last
  }

  if border.south_east & ~((fueled.south | fueled.east) >> last) != 0 {
    fueled.south |= fuel_at(0, 1, 0).nonzero()
    fueled.east |= fuel_at(1, 0, last).nonzero() <<% last
  }

  border
}

// A tile's last row or column.
const last = side - 1

// The rows that have a fire in them or beside them. No other row can burn or catch.
pub inline fn Border.rows_at_risk(self, burning_rows: u64) -> u64 {
  corners = @north_west | @north_east | ((@south_west | @south_east) <<% last)
  @burning.rows_reached(burning_rows) | corners
}

// The burning cells beyond each side, with bit y for the one that's north or south of row y.
pub inline fn Border.north_west_column(self) -> u64 { (@burning.west <<% 1) | @north_west }

pub inline fn Border.north_east_column(self) -> u64 { (@burning.east <<% 1) | @north_east }

pub inline fn Border.south_west_column(self) -> u64 {
  (@burning.west >> 1) | (@south_west <<% last)
}

pub inline fn Border.south_east_column(self) -> u64 {
  (@burning.east >> 1) | (@south_east <<% last)
}

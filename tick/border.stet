import ../bits/plane { Offset, side }
import ../map/direction { Step }
import ../map/fire { Fire, Rims }
import ../map/rim { Rim }

// The cells that lie just outside a tile, as they were when the tick began.
pub data Border {
  burning: Rim,
  fueled: Rim,
  // Whether the cell beyond each corner is burning.
  north_west: Bit,
  north_east: Bit,
  south_west: Bit,
  south_east: Bit,
}

type Bit = u64 where it <= 1

// Whether a cell's neighbor at (dx, dy) is burning, with a way to reach the cell.
pub spec fn Border.exposes(self, fire: Fire, x: Int, y: Int, dx: Int, dy: Int) -> Bool {
  opaque

  @is_lit(fire, x + dx, y + dy)
    and (dx == 0 or dy == 0 or @is_fueled(fire, x + dx, y) or @is_fueled(fire, x, y + dy))
}

// These four are about a tile's cells, and those just outside it.
pub spec fn Border.lit_row(self, fire: Fire, y: Int) -> u64 {
  opaque

  if y < 0 { @burning.north } else if y > last { @burning.south } else { fire.row(y).burning() }
}

pub spec fn Border.fueled_row(self, fire: Fire, y: Int) -> u64 {
  opaque

  if y < 0 { @fueled.north } else if y > last { @fueled.south } else { fire.row(y).fuel.nonzero() }
}

pub spec fn Border.is_lit(self, fire: Fire, x: Int, y: Int) -> Bool {
  if 0 <= x <= last { return has_bit(@lit_row(fire, y), x) }
  if y < 0 {
    return (if x < 0 { @north_west } else { @north_east }) == 1
  }

  if y > last {
    return (if x < 0 { @south_west } else { @south_east }) == 1
  }

  has_bit(if x < 0 { @burning.west } else { @burning.east }, y)
}

pub spec fn Border.is_fueled(self, fire: Fire, x: Int, y: Int) -> Bool {
  if 0 <= x <= last { return has_bit(@fueled_row(fire, y), x) }
  has_bit(if x < 0 { @fueled.west } else { @fueled.east }, y)
}

// Whether row y has no fire, even just beyond its ends.
pub spec fn Border.is_dark(self, fire: Fire, y: Int) -> Bool {
  opaque

  @lit_row(fire, y) == 0 and not @is_lit(fire, -1, y) and not @is_lit(fire, side, y)
}

// Whether `rows` has each row with a fire in it or beside it.
pub spec fn Border.has_risks(self, fire: Fire, rows: u64) -> Bool {
  every y in 0..64 {
    has_bit(rows, y) or (@is_dark(fire, y - 1) and @is_dark(fire, y) and @is_dark(fire, y + 1))
  }
}

// `rims_at` gives the rims of the tile that's one step away, which may be blank if it isn't
// burning. Next, call `look_past` for each corner.
pub inline fn Border.new(rims_at: fn(Step, Step) -> Rims) -> Border {
  (north, south, west, east) = (rims_at(0, -1), rims_at(0, 1), rims_at(-1, 0), rims_at(1, 0))
  Border {
    burning: Rim.facing(north.burning, south.burning, west.burning, east.burning),
    fueled: Rim.facing(north.fueled, south.fueled, west.fueled, east.fueled),
    north_west: rims_at(-1, -1).burning.south >> last,
    north_east: rims_at(1, -1).burning.south & 1,
    south_west: rims_at(-1, 1).burning.north >> last,
    south_east: rims_at(1, 1).burning.north & 1,
  }
}

// Fire from beyond a corner passes between two other tiles, whose fuel matters even if they aren't
// burning. `has_fuel` says whether a cell of the tile that's one step away does.
pub inline fn Border.look_past(
  edit self,
  dx: Step,
  dy: Step,
  has_fuel: fn(Step, Step, Offset, Offset) -> Bool,
) {
  if (@corner(dx, dy) != 0) & (not @fueled.has_corner(dx, dy)) {
    (x, y) = (if dx < 0 { 0 } else { last }, if dy < 0 { 0 } else { last })
    @fueled.add_corner(dx, dy, has_fuel(0, dy, x, last - y), has_fuel(dx, 0, last - x, y))
  }
}

pub inline fn Border.corner(self, dx: Step, dy: Step) -> u64 {
  if dy < 0 {
    return if dx < 0 { @north_west } else { @north_east }
  }

  if dx < 0 { @south_west } else { @south_east }
}

pub inline fn each_corner(visit: fn(Step, Step)) {
  visit(-1, -1)
  visit(1, -1)
  visit(-1, 1)
  visit(1, 1)
}

// A tile's last row or column.
const last = side - 1

// The rows that have a fire in them or beside them. No other row can burn or catch.
pub inline fn Border.rows_at_risk(self, burning_rows: u64) -> u64 {
  claim every fire: Fire {
    if fire.burning_rows == burning_rows { @has_risks(fire, result) }
  }

  corners = @north_west | @north_east | ((@south_west | @south_east) <<% last)
  prove has_bit(corners, 0) or @north_west + @north_east == 0
  prove has_bit(corners, last) or @south_west + @south_east == 0
  prove every fire: Fire {
    every y in -1..65 {
      if fire.burning_rows == burning_rows and not @burning.is_in_row(burning_rows, y) {
        @is_dark(fire, y)
          or (y < 0 and has_bit(corners, 0))
          or (y > last and has_bit(corners, last))
      }
    }
  }

  @burning.rows_reached(burning_rows) | corners
}

// The burning cells beyond the west or the east side, with bit y for the one in row y + dy.
pub inline fn Border.corner_column(self, dx: Step, dy: Step) -> u64 {
  proved require dx != 0 and dy != 0
  claim every fire: Fire {
    every y in 0..64 {
      has_bit(result, y) == @is_lit(fire, if dx < 0 { -1 } else { side }, y + dy)
    }
  }

  (column, above, below) = if dx < 0 {
    (@burning.west, @north_west, @south_west)
  } else {
    (@burning.east, @north_east, @south_east)
  }

  if dy < 0 { (column <<% 1) | above } else { (column >> 1) | (u64(below) <<% last) }
}

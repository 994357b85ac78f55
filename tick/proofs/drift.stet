part of drift

// What was rolled for row y of a tile, whose tickets begin at `ticket`.
pub spec fn row_luck(outcomes: [Band], ticket: Int, rows: u64, y: Offset) -> Luck {
  lane_luck(outcomes, ticket + tickets_per_band * band.count_before(rows, y / 8), y % 8)
}

// The same, for row k of a band.
spec fn lane_luck(outcomes: [Band], ticket: Int, k: band.Lane) -> Luck {
  Luck {
    sideways: row_won(outcomes, ticket + sideways_label, k),
    from_west: row_won(outcomes, ticket + west_label, k),
    from_north: row_won(outcomes, ticket + north_label, k),
    fading: row_won(outcomes, ticket + fade_label, k),
  }
}

spec fn Drift.labeled_luck(self, dice: DriftDice, y: Offset) -> Luck {
  Luck {
    sideways: dice.sideways.winning(@sideways, y),
    from_west: dice.west.winning(@from_west, y),
    from_north: dice.north.winning(@from_north, y),
    fading: dice.fade.winning(@fade, y),
  }
}

// The smoke that drifts to a cell of a tile.
pub spec fn Luck.level(self, bands: Layer, outside: SmokeRims, x: Offset, y: Int) -> Int {
  @drifted(
    x,
    outside.level(bands, x - 1, y),
    outside.level(bands, x + 1, y),
    outside.level(bands, x, y - 1),
    outside.level(bands, x, y + 1),
  )
}

// Whether some luck gives row y the smoke that rolling for all of its cells would.
pub spec fn Drift.is_right(
  self,
  luck: Luck,
  bands: Layer,
  outside: SmokeRims,
  dice: Dice,
  y: Offset,
) -> Bool {
  opaque

  every x in 0..64 {
    luck.level(bands, outside, x, y) == @luck(dice, y).level(bands, outside, x, y)
  }
}

// Whether `row` is what row y becomes, with some luck.
pub spec fn is_blown(
  row: Levels,
  luck: Luck,
  bands: Layer,
  outside: SmokeRims,
  burning: u64,
  on_map: u64,
  y: Int,
) -> Bool {
  opaque

  every x in 0..64 {
    row.at(x)
      == if has_bit(burning, x) {
        7
      } else if has_bit(on_map, x) {
        luck.level(bands, outside, x, y)
      } else {
        0
      }
  }
}

// Whether row y has had its luck, or is as it was if its band has none of `rows`.
pub spec fn has_blown(
  row: Levels,
  before: Layer,
  fire: Fire,
  outside: SmokeRims,
  rows: u64,
  area: Region,
  outcomes: [Band],
  ticket: Int,
  y: Offset,
) -> Bool {
  opaque

  if not band.has_any(rows, y / 8) { return row == row_of(before, y) }
  luck = row_luck(outcomes, ticket, rows, y)
  is_blown(row, luck, before, outside, fire.row(y).burning(), cells_on_map(area, y), y)
}

pub spec fn cells_on_map(area: Region, y: Int) -> u64 {
  if y < area.bottom - area.top and area.left >= 0 and area.right > 0 {
    tiling.columns_of(area)
  } else {
    0
  }
}

spec fn lies_between(
  smoke: LevelBand,
  above: Levels,
  below: Levels,
  bands: Layer,
  outside: SmokeRims,
  place: Place,
) -> Bool {
  smoke == bands[place]
    and above == outside.row(bands, place * 8 - 1)
    and below == outside.row(bands, place * 8 + 8)
}

// Whether these have each cell of row y that has smoke beside it, along each axis.
spec fn has_smoke_beside(
  horizontal: u64,
  vertical: u64,
  bands: Layer,
  outside: SmokeRims,
  y: Int,
) -> Bool {
  opaque

  every x in 0..64 {
    (has_bit(horizontal, x) or outside.level(bands, x - 1, y) + outside.level(bands, x + 1, y) == 0)
      and (has_bit(vertical, x)
        or outside.level(bands, x, y - 1) + outside.level(bands, x, y + 1) == 0)
  }
}

proof fn both_axes(west: u64, east: u64, bands: Layer, outside: SmokeRims, y: Offset) {
  require every x in 0..64 { has_bit(west, x) == (outside.level(bands, x - 1, y) > 0) }
  require every x in 0..64 { has_bit(east, x) == (outside.level(bands, x + 1, y) > 0) }

  spec vertical = outside.row(bands, y - 1).nonzero() | outside.row(bands, y + 1).nonzero()
  claim has_smoke_beside(west | east, vertical, bands, outside, y)
}

// Whether it's the same as `full` wherever that matters.
spec fn Luck.agrees_with(self, full: Luck, horizontal: u64, vertical: u64) -> Bool {
  opaque

  (horizontal | vertical) & ((@sideways ^ full.sideways) | (@fading ^ full.fading)) == 0
    and horizontal & full.sideways & (@from_west ^ full.from_west) == 0
    and vertical & ~full.sideways & (@from_north ^ full.from_north) == 0
}

proof fn luck_is_right(
  drift: Drift,
  luck: Luck,
  horizontal: u64,
  vertical: u64,
  bands: Layer,
  outside: SmokeRims,
  dice: Dice,
  y: Offset,
) {
  require has_smoke_beside(horizontal, vertical, bands, outside, y)
  require luck.agrees_with(drift.labeled_luck(DriftDice(dice), y), horizontal, vertical)

  claim drift.is_right(luck, bands, outside, dice, y)
}

// The first row after a skipped band is clear, and so is the first row of one.
proof fn rows_below(bands: Layer, outside: SmokeRims, rows: u64) {
  require outside.skips_none(bands, rows)

  claim every place in 0..8 { bands[place].row(0) == outside.row(bands, place * 8) }
  claim every place in 0..8 {
    band.has_any(rows, place) or outside.row(bands, place * 8) == levels.zeros
  }

  claim every place in 1..9 {
    band.has_any(rows, place - 1) or outside.row(bands, place * 8) == levels.zeros
  }

  claim outside.row(bands, 64)
    == Levels { ones: outside.ones.south, twos: outside.twos.south, fours: outside.fours.south }
}

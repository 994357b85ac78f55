// A map's tiles, a summary of each, and the edits that haven't been reported yet. A copy of a grid
// shares the tiles' cells.

part proofs/grid

import parallel
import ../bits/band
import ../bits/levels { Levels }
import ../bits/plane { Plane, side }
import ./activity { Activity }
import ./cell { Cell, Edit, Ground }
import ./geometry { Point, Region }
import ./tile { Tile }
import ./tiling as tilings { Extent, Tiling, is_part, part_has }

pub type Grid {
  pub readonly tiling: Tiling,
  pub readonly tiles: List<Tile>,
  pub readonly activities: List<Activity>,
  pub readonly burning: List<u16>,  // How many of each tile's cells are.
  // For each tile that has been edited, a region around the edits.
  edits: Map<Size, Region> = Map(),
}
  claim @tiles.size == @tiling.columns * @tiling.rows
  claim @activities.size == @tiles.size and @burning.size == @tiles.size

// The cell at any point. It's blank where there's no tile.
pub spec fn Grid.at(self, x: Int, y: Int) -> Cell {
  index = @tiling.tile_of(x, y)
  if index < 0 { Cell {} } else { @tiles[index].at(x % side, y % side) }
}

// Whether each tile's summary matches its cells. That's only false partway through a step.
pub spec fn Grid.is_summed_up(self) -> Bool {
  opaque

  every index, tile in @tiles { @is_current(index) and tile.is_at_rest() }
}

pub spec fn Grid.has_valid_cells(self) -> Bool {
  every point: Point { @at(point.x, point.y).is_valid(@bounds().has(point)) }
}

pub spec fn Grid.is_current(self, index: Int) -> Bool {
  0 <= index < @tiles.size and sums_up(@activities[index], @burning[index], @tiles[index])
}

pub spec fn sums_up(activity: Activity, burning: u16, tile: Tile) -> Bool {
  opaque

  activity == tile.activity() and burning == tile.fire().count()
}

Grid is Equal

pub fn Grid.new(width: Extent, height: Extent, ground_at: fn(Point) -> Ground) -> Grid {
  claim result.is_summed_up()
  claim result.has_valid_cells()
  claim every point: Point { result.at(point.x, point.y).is_untouched() }

  tiling = Tiling(width, height)
  Grid {
    tiling,
    tiles: List.filled_by(tiling.count(), index => new_tile(tiling.area_of(index), ground_at)),
    activities: List.filled(tiling.count(), activity.asleep),
    burning: List.filled(tiling.count(), u16(0)),
  }
}

// A grid with no edits to report.
pub fn Grid.of_tiles(tiling: Tiling, take tiles: List<Tile>) -> Grid {
  proved require tiles.size == tiling.columns * tiling.rows
  proved require every index, tile in tiles {
    tile.is_at_rest() and tile.has_valid_cells(tiling, index)
  }

  claim result.is_summed_up() and result.has_valid_cells()
  claim result.tiling == tiling and identical(result.tiles, tiles)

  activities = tiles.map(tile => tile.activity())
  burning = tiles.map(tile => tile.fire().burning_cells())
  Grid { tiling, tiles, activities, burning }
}

simd fn new_tile(area: Region, ground_at: fn(Point) -> Ground) -> Tile {
  claim result.is_at_rest() and sums_up(activity.asleep, 0, result)
  claim result.is_untouched()

  claim every y in 0..64 {
    every x in 0..64 {
      (x < area.right - area.left and y < area.bottom - area.top) or result.at(x, y) == Cell {}
    }
  }

  width = area.right - area.left
  var fuels = levels.blank, dampnesses = levels.blank
  var fuel = [u8(0); side], dampness = [u8(0); side]
  for y in 0..area.bottom - area.top {
    invariant every x in 0..64 { x < width or (fuel[x] == 0 and dampness[x] == 0) }
    invariant every row in 0..64 {
      every x in 0..64 {
        (x < width and row < y) or levels.row_of(fuels, row).at(x) == 0
      }
    }

    invariant every row in 0..64 {
      every x in 0..64 {
        (x < width and row < y) or levels.row_of(dampnesses, row).at(x) == 0
      }
    }

    for x in 0..width {
      ground = ground_at(Point(area.left + x, area.top + y))
      (fuel[x], dampness[x]) = (u8(ground.fuel), u8(ground.dampness))
    }

    levels.set_row(edit fuels, y, Levels.of_bytes(fuel))
    levels.set_row(edit dampnesses, y, Levels.of_bytes(dampness))
  }

  Tile(fuels, dampnesses)
}

pub fn Grid.bounds(self) -> Region { @tiling.bounds() }

// Returns none beyond the map's edges.
pub inline fn Grid.tile_at(self, column: Int, row: Int) -> read Tile? {
  @tiles[try @tiling.index_of(column, row)]
}

pub fn Grid.burning_cells(self) -> Int { @burning.sum(cells => Int(cells)) }

pub inline fn Grid.cell(self, point: Point) -> Cell? {
  claim (result is not none) == @bounds().has(point)
  claim if result is some(cell) { cell == @at(point.x, point.y) }

  if not @bounds().has(point) { return none }
  @tiles[@tiling.index_at(point)].cell(point.x % side, point.y % side)
}

pub simd fn Grid.each_cell<E>(self, region: Region, visit: fn(Point, Cell) fails E) fails E {
  area = region.intersection(@bounds())
  if area.is_empty() { return }

  // Unpacking whole rows doesn't pay for a single column.
  if area.right - area.left == 1 {
    for y in area.top..area.bottom {
      point = Point(area.left, y)
      visit(point, @tiles[@tiling.index_at(point)].cell(point.x % side, y % side))
    }

    return
  }

  for y in area.top..area.bottom {
    for column in area.left / side..area.right.ceil_div(side) {
      left = column * side
      row = @tiles[y / side * @tiling.columns + column].row(y % side)
      (first, end) = (max(area.left - left, 0), min(area.right - left, side))
      row.each(first, end, (x, cell) => visit(Point(left + x, y), cell))
    }
  }
}

// Makes an edit to the cells of some regions. Each tile that they touch is changed just once.
pub fn Grid.edit_regions(edit self, regions: [Region], change: Edit) {
  claim if (old self).is_summed_up() { @is_summed_up() }
  claim @tiling == old @tiling
  claim every point: Point {
    @is_edited(old self, change, point, any region in regions { @tiling.clips(region, point) })
  }

  var chosen = Map<Size, Plane>()
  for done, region in regions {
    invariant every point: Point {
      is_chosen(@tiling, chosen, point) == any i in 0..done { @tiling.clips(regions[i], point) }
    }

    // Each of a firebreak's squares lies mostly on the one before it.
    previous = regions.get(done - 1) else Region(0, 0, 0, 0)
    choose_outside(@tiling, region, previous, edit chosen, edit @edits)
  }

  for index, cells in chosen {
    invariant every point: Point {
      is_done = not _rest.has(@tiling.tile_of(point.x, point.y))
      @is_edited(old self, change, point, is_done and is_chosen(@tiling, chosen, point))
    }

    @edit_tile(index, change, cells)
  }
}

// Whether a point's cell is what `before` has there, with an edit made to it if it was picked.
pub spec fn Grid.is_edited(
  self,
  before: Grid,
  change: Edit,
  point: Point,
  is_picked: Bool,
) -> Bool {
  cell = before.at(point.x, point.y)
  @at(point.x, point.y) == if is_picked { cell.after(change) } else { cell }
}

// Adds a region's cells to those that are chosen in each tile.
fn choose(
  tiling: Tiling,
  region: Region,
  edit chosen: Map<Size, Plane>,
  edit edits: Map<Size, Region>,
) {
  claim every point: Point {
    is_chosen(tiling, chosen, point)
      == (is_chosen(tiling, old chosen, point) or tiling.clips(region, point))
  }

  touched = tiling.tiles_under(region)
  for row in touched.top..touched.bottom {
    invariant every point: Point {
      is_added = tiling.clips(region, point) and point.y / side < row
      is_chosen(tiling, chosen, point) == (is_chosen(tiling, old chosen, point) or is_added)
    }

    for column in touched.left..touched.right {
      invariant every point: Point {
        is_added = tiling.clips(region, point) and is_before(point, column, row)
        is_chosen(tiling, chosen, point) == (is_chosen(tiling, old chosen, point) or is_added)
      }

      (index, part) = tiling.part(region, column, row)
      note_edit(edit edits, index, part)
      add_part(edit chosen.get_or_insert(index, plane.empty), part)
    }
  }
}

// The same, but it skips those of a hole.
inline fn choose_outside(
  tiling: Tiling,
  region: Region,
  hole: Region,
  edit chosen: Map<Size, Plane>,
  edit edits: Map<Size, Region>,
) {
  claim every point: Point {
    is_added = tiling.clips(region, point) and not hole.has(point)
    is_chosen(tiling, chosen, point) == (is_chosen(tiling, old chosen, point) or is_added)
  }

  parts = geometry.parts_outside(region, hole)
  for done, part in parts {
    invariant every point: Point {
      is_added = any k in 0..done { tiling.clips(parts[k], point) }
      is_chosen(tiling, chosen, point) == (is_chosen(tiling, old chosen, point) or is_added)
    }

    choose(tiling, part, edit chosen, edit edits)
  }
}

spec fn is_chosen(tiling: Tiling, chosen: Map<Size, Plane>, point: Point) -> Bool {
  chosen.get(tiling.tile_of(point.x, point.y)) is some(cells) and has_point(cells, point)
}

pub spec fn has_point(cells: Plane, point: Point) -> Bool {
  point.y >= 0 and has_bit(cells[point.y % side], point.x % side)
}

// Whether a point's tile comes before the one at `column` and `row`.
spec fn is_before(point: Point, column: Int, row: Int) -> Bool {
  point.y / side < row or (point.y / side == row and point.x / side < column)
}

// Makes an edit to the cells of a region.
pub fn Grid.edit_region(edit self, region: Region, change: Edit) {
  claim if (old self).is_summed_up() { @is_summed_up() }
  claim @tiling == old @tiling
  claim every point: Point {
    @is_edited(old self, change, point, @tiling.clips(region, point))
  }

  touched = @tiling.tiles_under(region)
  for row in touched.top..touched.bottom {
    for column in touched.left..touched.right {
      invariant if (old self).is_summed_up() { @is_summed_up() }
      invariant every point: Point {
        is_done = @tiling.clips(region, point) and is_before(point, column, row)
        @is_edited(old self, change, point, is_done)
      }

      (index, part) = @tiling.part(region, column, row)
      note_edit(edit @edits, index, part)
      @edit_tile(index, change, cells_of(part))
    }
  }
}

fn note_edit(edit edits: Map<Size, Region>, index: Size, part: Region) {
  edit noted = edits.get_or_insert(index, part)
  noted = noted.hull(part)
}

// The cells of its tile that a part covers.
fn cells_of(part: Region) -> Plane {
  proved require is_part(part)
  claim every y in 0..64 {
    every x in 0..64 { has_bit(result[y], x) == part_has(part, x, y) }
  }

  var cells = plane.empty
  add_part(edit cells, part)
  cells
}

fn add_part(edit cells: Plane, part: Region) {
  proved require is_part(part)
  claim every y in 0..64 {
    every x in 0..64 {
      has_bit(cells[y], x) == (has_bit((old cells)[y], x) or part_has(part, x, y))
    }
  }

  columns = tilings.columns_of(part)
  top = part.top % side
  for y in top..(part.bottom - 1) % side + 1 { cells[y] |= columns }
}

// Changes some of a tile's cells, and doesn't note that as an edit.
pub fn Grid.edit_tile(edit self, index: Size, change: Edit, cells: Plane) {
  claim if (old self).is_summed_up() { @is_summed_up() }
  claim @tiling == old @tiling
  claim every point: Point {
    is_picked = @tiling.tile_of(point.x, point.y) == index and has_point(cells, point)
    @is_edited(old self, change, point, is_picked)
  }

  edit tile = @tiles[index]
  tile.apply(change, cells)
  @activities[index] = tile.activity()
  @burning[index] = tile.fire().burning_cells()
}

// Returns the edits since the last call.
pub fn Grid.take_edits(edit self) -> Map<Size, Region> { replace(edit @edits, Map()) }

// What a tick has made of one tile.
pub data Outcome { index: Size, changed: Region?, activity: Activity, burning: u16 }

// Steps the runs of tiles between `bounds` in parallel. `step` is given a run's number and its
// tiles. Call `record` afterward, with the outcome of each tile that it worked on.
pub inline fn Grid.step_parts<T: Owned>(
  edit self,
  bounds: [Int],
  step: pure fn(Int, edit [Tile]) -> T,
) -> List<T> {
  parallel.map_parts(edit @tiles, bounds, step)
}

pub fn Grid.record(edit self, outcomes: [Outcome]) {
  proved require every outcome in outcomes { outcome.is_of(@tiles, 0) }
  claim identical(@tiles, old @tiles) and @tiling == old @tiling

  claim every index in 0..@tiles.size {
    if (old self).is_current(index) { @is_current(index) }
  }

  claim every outcome in outcomes { @is_current(outcome.index) }

  for outcome in outcomes {
    (@activities[outcome.index], @burning[outcome.index]) = (outcome.activity, outcome.burning)
  }
}

// Whether it sums up its tile, which is in a run that begins with tile number `first`.
pub spec fn Outcome.is_of(self, run: [Tile], first: Int) -> Bool {
  first <= @index < first + run.size and sums_up(@activity, @burning, run[@index - first])
}

// A map's tiles, a summary of each, and the edits that haven't been reported yet. A copy of a grid
// shares the tiles' cells.

import parallel
import ../bits/band
import ../bits/levels { Levels }
import ../bits/plane { Plane, side }
import ./activity { Activity }
import ./cell { Cell, Ground }
import ./geometry { Point, Region }
import ./tile { Tile }
import ./tiling as tilings { Extent, Tiling }

pub type Grid {
  pub readonly tiling: Tiling,
  pub readonly tiles: List<Tile>,
  pub readonly activities: List<Activity>,
  burning: List<u16>,  // How many of each tile's cells are.
  // For each tile that has been edited, a region around the edits.
  edits: Map<Size, Region> = Map(),
}
  claim @tiles.size == @tiling.columns * @tiling.rows

// The cell at any point. It's blank where there's no tile.
pub spec fn Grid.at(self, x: Int, y: Int) -> Cell {
  if x < 0 or y < 0 or not @tiling.has_tile(x / side, y / side) { return Cell {} }
  @tiles[@tiling.number(x / side, y / side)].at(x % side, y % side)
}

Grid is Equal

pub fn Grid.new(width: Extent, height: Extent, ground_at: fn(Point) -> Ground) -> Grid {
  tiling = Tiling(width, height)
  Grid {
    tiling,
    tiles: List.filled_by(tiling.count(), index => new_tile(tiling.area_of(index), ground_at)),
    activities: List.filled(tiling.count(), activity.asleep),
    burning: List.filled(tiling.count(), u16(0)),
  }
}

simd fn new_tile(area: Region, ground_at: fn(Point) -> Ground) -> Tile {
  var fuels = levels.blank, dampnesses = levels.blank
  var fuel = [u8(0); side], dampness = [u8(0); side]
  for y in area.top..area.bottom {
    for x in 0..area.right - area.left {
      ground = ground_at(Point(area.left + x, y))
      (fuel[x], dampness[x]) = (u8(ground.fuel), u8(ground.dampness))
    }

    fuels[y % side / band.height].set_row(y % band.height, Levels.of_bytes(fuel))
    dampnesses[y % side / band.height].set_row(y % band.height, Levels.of_bytes(dampness))
  }

  Tile(fuels, dampnesses)
}

pub fn Grid.bounds(self) -> Region { @tiling.bounds() }

// Returns none beyond the map's edges.
pub inline fn Grid.tile_at(self, column: Int, row: Int) -> read Tile? {
  @tiles[try @tiling.index_of(column, row)]
}

pub fn Grid.burning_cells(self) -> Int { @burning.sum(cells => Int(cells)) }

pub inline fn Grid.cell(self, point: Point) -> Cell? {
  claim (result is not none) == @bounds().has(point)
  claim if result is some(cell) { cell == @at(point.x, point.y) }

  if not @bounds().has(point) { return none }
  @tiles[@tiling.index_at(point)].cell(point.x % side, point.y % side)
}

pub simd fn Grid.each_cell<E>(self, region: Region, visit: fn(Point, Cell) fails E) fails E {
  area = region.intersection(@bounds())
  if area.is_empty() { return }

  // Unpacking whole rows doesn't pay for a single column.
  if area.right - area.left == 1 {
    for y in area.top..area.bottom {
      point = Point(area.left, y)
      visit(point, @tiles[@tiling.index_at(point)].cell(point.x % side, y % side))
    }

    return
  }

  for y in area.top..area.bottom {
    for column in area.left / side..area.right.ceil_div(side) {
      left = column * side
      row = @tiles[y / side * @tiling.columns + column].row(y % side)
      (first, end) = (max(area.left - left, 0), min(area.right - left, side))
      row.each(first, end, (x, cell) => visit(Point(left + x, y), cell))
    }
  }
}

// Changes each tile that some regions touch, just once. `change` is also given the tile's cells in
// them.
pub fn Grid.edit_regions(edit self, regions: [Region], change: pure fn(edit Tile, Plane)) {
  var chosen = Map<Size, Plane>()
  for region in regions {
    @tiling.each_part(region, (index, part) => {
      note_edit(edit @edits, index, part)
      add_part(edit chosen.get_or_insert(index, plane.empty), part)
    })
  }

  for index, cells in chosen { @edit_tile(index, (edit tile) => change(edit tile, cells)) }
}

// Changes each tile that a region touches. `change` is also given the tile's cells in it.
pub fn Grid.edit_region(edit self, region: Region, change: pure fn(edit Tile, Plane)) {
  tiling = @tiling
  tiling.each_part(region, (index, part) => {
    note_edit(edit @edits, index, part)
    @edit_tile(index, (edit tile) => change(edit tile, cells_of(part)))
  })
}

fn note_edit(edit edits: Map<Size, Region>, index: Size, part: Region) {
  edit noted = edits.get_or_insert(index, part)
  noted = noted.hull(part)
}

// The cells of its tile that a part covers.
pub fn cells_of(part: Region) -> Plane {
  var cells = plane.empty
  add_part(edit cells, part)
  cells
}

fn add_part(edit cells: Plane, part: Region) {
  columns = tilings.columns_of(part)
  for y in part.top..part.bottom { cells[y % side] |= columns }
}

// Changes a tile, and doesn't note that as an edit.
pub inline fn Grid.edit_tile(edit self, index: Size, change: fn(edit Tile)) {
  edit tile = @tiles[index]
  change(edit tile)
  @activities[index] = tile.activity()
  @burning[index] = tile.fire().burning_cells()
}

// Returns the edits since the last call.
pub fn Grid.take_edits(edit self) -> Map<Size, Region> { replace(edit @edits, Map()) }

// What a tick has made of one tile.
pub data Outcome { index: Size, changed: Region?, activity: Activity, burning: u16 }

// Steps the runs of tiles between `bounds` in parallel. `step` is given a run's number and its
// tiles, and returns the outcome of each that it worked on, with anything else.
pub inline fn Grid.step_parts<T: Owned>(
  edit self,
  bounds: [Int],
  step: pure fn(Int, edit [Tile]) -> (List<Outcome>, T),
) -> List<(List<Outcome>, T)> {
  parts = parallel.map_parts(edit @tiles, bounds, step)
  for (outcomes, _) in parts {
    for outcome in outcomes {
      (@activities[outcome.index], @burning[outcome.index]) = (outcome.activity, outcome.burning)
    }
  }

  parts
}

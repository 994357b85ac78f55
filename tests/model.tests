// A slow, plain world that's stepped a cell at a time. It uses the package's records, and none of
// its code. It rolls the same dice, so the two have to agree on every cell.

import wildfire { Cell, Point, Region, Rules, Wind, World }
import ./helpers { cells_of }

pub data Model {
  width: Int,
  height: Int,
  seed: u64,
  cells: List<Cell>,
  rules: Rules,
  wind: Wind,
  ticks: Int = 0,
  changes: Map<Int, Region> = Map(),  // By tile, in the order that they're reported.
}

// A model that starts from what a world shows now.
pub fn Model.of(world: World) -> Model {
  Model {
    width: world.bounds().right,
    height: world.bounds().bottom,
    seed: world.seed,
    cells: cells_of(world),
    rules: world.rules,
    wind: world.wind,
    ticks: world.ticks,
  }
}

const neighbors = [(-1, -1), (0, -1), (1, -1), (-1, 0), (1, 0), (-1, 1), (0, 1), (1, 1)]

// The labels of the dice.
const spread = 0
const burn = 1
const smoke = 2
const regrowth = 3
const embers = 4

// Returns the regions that changed: the edited tiles, those that the tick changed, and then those
// that only an ember did.
pub fn Model.step(edit self) -> List<Region> {
  var next = List.filled_by(@cells.size, i => @next_cell(i % @width, i / @width))
  points = @points_by_tile(Region(0, 0, @width, @height))
  for (x, y) in points {
    if next[y * @width + x] != @at(x, y) { @note_change(x, y) }
  }

  for (x, y) in points {
    if @at(x, y).burn_age >= 4 and @wins(x, y, [embers, 0], @rules.embers) {
      @throw_ember(x, y, edit next)
    }
  }

  @cells = next
  @ticks += 1
  replace(edit @changes, Map()).values()
}

// The cells of a region that are on the map, a tile at a time.
fn Model.points_by_tile(self, region: Region) -> List<(Int, Int)> {
  var points = List<(Int, Int)>()
  for y in max(region.top, 0)..min(region.bottom, @height) {
    for x in max(region.left, 0)..min(region.right, @width) { points.push((x, y)) }
  }

  points.sort_by_int(((x, y)) => @tile_of(x, y))
  points
}

fn Model.note_change(edit self, x: Int, y: Int) {
  tile = @tile_of(x, y)
  edit noted = @changes.get_or_insert(tile, Region(x, y, x + 1, y + 1))
  (noted.left, noted.right) = (min(noted.left, x), max(noted.right, x + 1))
  (noted.top, noted.bottom) = (min(noted.top, y), max(noted.bottom, y + 1))
}

fn Model.throw_ember(edit self, x: Int, y: Int, edit next: [Cell]) {
  key = @key(x, y, [embers, 1, y % 64 * 64 + x % 64])
  rolls = List.filled_by(5, label => F64(hash(key, label) >> 11) / F64(1 << 53))
  to_x = x + @flown(@wind.east * rolls[0], rolls[1])
  to_y = y + @flown(@wind.south * rolls[0], rolls[2])
  if not @has(to_x, to_y) { return }

  edit cell = next[to_y * @width + to_x]
  takes_hold = rolls[3] < F64(cell.fuel + 1) / 8.0 and rolls[4] >= F64(cell.dampness) / 8.0
  if takes_hold and cell.fuel > 0 and cell.burn_age == 0 {
    cell.burn_age = 1
    @note_change(to_x, to_y)
  }
}

fn Model.flown(self, downwind: F64, stray: F64) -> Int {
  cells = F64(@rules.ember_reach) * (downwind + (stray - 0.5) / 4.0)
  cells.round().to_int() else panic("a test's reach is short")
}

fn Model.next_cell(self, x: Int, y: Int) -> Cell {
  var cell = @at(x, y)
  if cell.burn_age > 0 {
    if @wins(x, y, [burn], @rules.burn) { cell.fuel -= 1 }
    cell.burn_age = if cell.fuel == 0 { 0 } else { min(cell.burn_age + 1, 7) }
  } else if cell.fuel > 0 and @is_sparked(x, y) {
    if @roll(x, y, [spread, 8], 3) <= cell.fuel and @roll(x, y, [spread, 9], 3) >= cell.dampness {
      cell.burn_age = 1
    }
  }

  if @grows(x, y) { cell.fuel += 1 }
  cell.smoke = if cell.burn_age > 0 { 7 } else { @drifted_smoke(x, y) }
  cell
}

fn Model.grows(self, x: Int, y: Int) -> Bool {
  cell = @at(x, y)
  cell.burn_age == 0
    and cell.fuel < cell.planted
    and (@ticks + @tile_of(x, y)) % 16 == 0
    and @wins(x, y, [regrowth], @rules.regrowth)
}

fn Model.drifted_smoke(self, x: Int, y: Int) -> Int {
  sides = [(-1, 0), (1, 0), (0, -1), (0, 1)]
  if sides.all(((dx, dy)) => @at(x + dx, y + dy).smoke == 0) { return 0 }
  (west, east) = (@boost(-1, 0).powi(2), @boost(1, 0).powi(2))
  (north, south) = (@boost(0, -1).powi(2), @boost(0, 1).powi(2))
  source = if @wins(x, y, [smoke, 0], (west + east) / ((west + east) + (north + south))) {
    @at(if @wins(x, y, [smoke, 1], west / (west + east)) { x - 1 } else { x + 1 }, y)
  } else {
    @at(x, if @wins(x, y, [smoke, 2], north / (north + south)) { y - 1 } else { y + 1 })
  }

  if source.smoke > 0 and @wins(x, y, [smoke, 3], @rules.smoke_fade) {
    source.smoke - 1
  } else {
    source.smoke
  }
}

fn Model.is_sparked(self, x: Int, y: Int) -> Bool {
  for label, (dx, dy) in neighbors {
    if @at(x + dx, y + dy).burn_age == 0 { continue }
    is_diagonal = dx != 0 and dy != 0
    if is_diagonal and @at(x + dx, y).fuel == 0 and @at(x, y + dy).fuel == 0 { continue }
    chance = @rules.spread * @boost(dx, dy)
    if @wins(x, y, [spread, label], if is_diagonal { chance / 2.0 } else { chance }) { return true }
  }

  false
}

fn Model.boost(self, dx: Int, dy: Int) -> F64 {
  headwind = (F64(dx) * @wind.east + F64(dy) * @wind.south) / F64(dx * dx + dy * dy).sqrt()
  (1.0 - headwind / 2.0).powi(3)
}

fn Model.has(self, x: Int, y: Int) -> Bool { 0 <= x < @width and 0 <= y < @height }

fn Model.at(self, x: Int, y: Int) -> Cell {
  if @has(x, y) { @cells[y * @width + x] } else { Cell {} }
}

pub fn Model.edit_cells(edit self, region: Region, change: fn(edit Cell)) {
  for (x, y) in @points_by_tile(region) {
    change(edit @cells[y * @width + x])
    @note_change(x, y)
  }
}

pub fn Model.plant(edit self, region: Region, fuel: Int) {
  @edit_cells(region, (edit cell) => {
    (cell.fuel, cell.planted) = (fuel, fuel)
    if fuel == 0 { cell.burn_age = 0 }
  })
}

pub fn Model.cut_firebreak(edit self, path: [Point], radius: Int) {
  var from = path.first() else return
  for to in path {
    steps = max(max((to.x - from.x).abs(), (to.y - from.y).abs()), 1)
    for step in 0..=steps {
      x = from.x + nearest(F64((to.x - from.x) * step) / F64(steps))
      y = from.y + nearest(F64((to.y - from.y) * step) / F64(steps))
      @plant(Region(x - radius, y - radius, x + radius + 1, y + radius + 1), 0)
    }

    from = to
  }
}

// A tie goes to the east or the south.
fn nearest(cells: F64) -> Int {
  (cells + 0.5).floor().to_int() else panic("a test's map is small")
}

pub fn Model.switch_to_future(edit self, number: Int) {
  if number > 0 { @seed = hash(mix(@seed), -1 - number) }
}

fn Model.wins(self, x: Int, y: Int, labels: [Int], chance: F64) -> Bool {
  F64(@roll(x, y, labels, 24)) < chance * F64(1 << 24)
}

fn Model.roll(self, x: Int, y: Int, labels: [Int], digits: Int) -> Int {
  key = @key(x, y, labels)
  var roll = 0
  for digit in 0..digits {
    roll = 2 * roll + Int((hash(key, digit * 64 + y % 64) >> (x % 64)) & 1)
  }

  roll
}

fn Model.key(self, x: Int, y: Int, labels: [Int]) -> u64 {
  var key = hash(hash(mix(@seed), @ticks), @tile_of(x, y))
  for label in labels { key = hash(key, label) }
  key
}

fn Model.tile_of(self, x: Int, y: Int) -> Int { y / 64 * @width.ceil_div(64) + x / 64 }

fn hash(key: u64, label: Int) -> u64 { mix(key +% u64.wrap(label + 1) *% 0x9e37_79b9_7f4a_7c15) }

fn mix(word: u64) -> u64 {
  first = (word ^ (word >> 30)) *% 0xbf58_476d_1ce4_e5b9
  second = (first ^ (first >> 27)) *% 0x94d0_49bb_1331_11eb
  second ^ (second >> 31)
}

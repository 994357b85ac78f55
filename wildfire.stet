// Spreads fire, smoke and regrowth across millions of cells. README.md has the rules of a tick.

pub module

part proofs/wildfire

import ./bits/dice
import ./bits/levels
import ./forecast as forecasts
import ./map/cell as cells
import ./map/geometry { share_side, touch }
import ./map/grid { Grid }
import ./map/tiling
import ./save/envelope
import ./save/header { Header }
import ./save/save as saves { Loaded }
import ./tick/future
import ./tick/laws
import ./tick/rules
import ./tick/sleep
import ./tick/step as stepping
import ./tick/tick { Tick }

pub type Cell = cells.Cell
pub type Chance = dice.Chance
pub type Extent = tiling.Extent
pub type Forecast = forecasts.Forecast
pub type FutureCount = forecasts.FutureCount
pub type Ground = cells.Ground
pub type Level = levels.Level
pub type Point = geometry.Point
pub type Region = geometry.Region
pub type Rules = rules.Rules
pub type SaveError = envelope.SaveError
pub type Speed = rules.Speed
pub type Wind = rules.Wind

// No call of a game's takes an Edit. The compiler asks for it to be exported along with Cell, since
// `Cell.after` takes one. That's the spec function by which the edits' claims say what they do.
pub type Edit = cells.Edit

pub data OffMap { point: Point }

OffMap is Shown {
  fn text(self) -> Text { "({@point.x}, {@point.y}) is off the map" }
}

// The game may change the wind and the rules between any two ticks.
pub type World {
  pub wind: Wind = Wind {},
  pub rules: Rules = Rules {},
  pub readonly ticks: Size = 0,  // How many have been stepped.
  pub readonly seed: u64,
  grid: Grid,
}
  // Each tile's summary matches its cells.
  claim @grid.is_summed_up()
  claim @grid.has_valid_cells()

World is Equal

// Makes a fully grown map with no fire. `ground_at` is called once for each cell, a tile at a time,
// and not in the order of the map's rows.
pub fn World.new(
  width: Extent,
  height: Extent,
  seed: u64,
  ground_at: fn(Point) -> Ground,
) -> World {
  claim result.bounds() == Region(0, 0, width, height)
  claim result.seed == seed and result.ticks == 0
  claim every point: Point { result.at(point).is_untouched() }

  World { seed, grid: Grid(width, height, ground_at) }
}

pub fn World.bounds(self) -> Region { @grid.bounds() }

// The cell at a point, for claims.
pub spec fn World.at(self, point: Point) -> Cell {
  opaque

  claim 0 <= result.fuel <= result.planted and (result.fuel > 0 or result.burn_age == 0)
  claim @bounds().has(point) or result.planted == 0

  @grid.at(point.x, point.y)
}

// Returns none for a point that's off the map.
pub inline fn World.cell(self, point: Point) -> Cell? {
  claim never panics
  claim (result is not none) == @bounds().has(point)
  claim if result is some(cell) { cell == @at(point) }

  // A cell without fuel never burns.
  claim if result is some(cell) and cell.fuel == 0 { cell.burn_age == 0 and not cell.is_burning() }

  // Fuel never drops below zero, and never grows past what was planted.
  claim if result is some(cell) { 0 <= cell.fuel <= cell.planted }

  @grid.cell(point)
}

// Visits the cells of a region that are on the map, row by row. It's quicker than calling `cell`
// for each.
pub fn World.each_cell<E>(self, region: Region, visit: fn(Point, Cell) fails E) fails E {
  @grid.each_cell(region, visit)
}

// Counts the cells that are on fire, without visiting them.
pub fn World.burning_cells(self) -> Int { @grid.burning_cells() }

// How many tiles of 64 by 64 cells the next `step` has to work on. The rest are asleep.
pub fn World.awake_tiles(self) -> Size { sleep.awake_tiles(@grid, @next_tick()).size }

// Advances the world by one tick. Returns regions that hold every cell that has changed since the
// last step, whether by this tick or by an edit. They're on the map, and don't overlap.
pub fn World.step(edit self) -> ignorable List<Region> {
  claim @follows(old self)
  claim every point: Point { @at(point).planted == (old self).at(point).planted }

  // Without embers, a cell catches only beside a fire.
  claim every point: Point {
    if old @rules.embers == 0.0 and @at(point).burn_age > 0 { (old self).is_exposed(point) }
  } by {
    laws.only_beside_fire((old self).next_tick(), old @grid, point)
    is_exposed_on_grid(old self, point)
  }

  tick = @next_tick()
  @ticks += 1
  changed = stepping.step(edit @grid, tick)
  proof laws.cells_stay_valid(tick, old @grid, @grid)
  changed
}

// Gives the same world as `step`, but lets no tile sleep. It's there to check `step` against.
pub fn World.step_every_tile(edit self) -> ignorable List<Region> {
  claim @follows(old self)

  tick = @next_tick()
  @ticks += 1
  changed = stepping.step_every_tile(edit @grid, tick)
  proof laws.cells_stay_valid(tick, old @grid, @grid)
  changed
}

// Whether it's one tick on from `before`, with each cell as tick/plain.stet says.
pub spec fn World.follows(self, before: World) -> Bool {
  identical(self, World { ..before, ticks: @ticks, grid: @grid })
    and @ticks == before.ticks + 1
    and before.next_tick() returns _
    and stepping.follows(@grid, before.grid, before.next_tick())
}

// Whether two worlds have the same cells and the same luck, however they store them.
pub spec fn World.looks_like(self, other: World) -> Bool {
  @bounds() == other.bounds()
    and @seed == other.seed
    and @ticks == other.ticks
    and every point: Point { @at(point) == other.at(point) }
}

// Whether two worlds agree in all that a save holds.
pub spec fn World.agrees_with(self, other: World) -> Bool {
  @looks_like(other) and @wind == other.wind and @rules == other.rules
}

// Whether a cell is burning, or one of its eight neighbors is. Fire needs fuel on its `way`, so a
// diagonal neighbor only counts if one of the two cells between them has some.
pub spec fn World.is_exposed(self, point: Point) -> Bool {
  any fire: Point {
    any way: Point {
      @at(fire).burn_age > 0
        and touch(fire, point)
        and @at(way).fuel > 0
        and share_side(fire, way)
        and share_side(way, point)
    }
  }
}

fn World.next_tick(self) -> Tick { Tick(@seed, @ticks, @rules, @wind) }

// Whether it has the size, the luck, the wind and the rules of another world.
spec fn World.has_setting_of(self, other: World) -> Bool {
  @bounds() == other.bounds() and identical(self, World { ..other, grid: @grid })
}

// Whether its cells are those of `before`, with an edit made to just those in a region.
spec fn World.is_edited(self, before: World, change: cells.Edit, region: Region) -> Bool {
  @has_setting_of(before) and every point: Point {
    @grid.is_edited(before.grid, change, point, region.has(point) and @bounds().has(point))
  }
}

// Sets fire to each cell of a region that has fuel, however damp it is.
pub fn World.ignite(edit self, region: Region) {
  claim @is_edited(old self, :ignite, region)

  @grid.edit_region(region, :ignite)
}

// Puts out a region's fire, and leaves its fuel.
pub fn World.extinguish(edit self, region: Region) {
  claim @is_edited(old self, :extinguish, region)

  @grid.edit_region(region, :extinguish)
}

// Sets both the fuel that a region has now, and the fuel that it grows back to.
pub fn World.plant(edit self, region: Region, fuel: Level) {
  claim @is_edited(old self, :plant(fuel), region)

  @grid.edit_region(region, :plant(fuel))
}

// Takes `amount` levels of fuel from each cell of a region, or all that it has if that's less. It
// grows back to what was planted. A burning cell goes on burning, unless it's left with no fuel.
pub fn World.thin(edit self, region: Region, amount: Level) {
  claim @is_edited(old self, :thin(amount), region)

  // It never adds fuel, changes what was planted or reaches outside its region.
  claim every point: Point {
    (was, now) = ((old self).at(point), @at(point))
    now.fuel <= was.fuel and now.planted == was.planted and (region.has(point) or now == was)
  }

  // It isn't water, so a fire that has any fuel left burns on.
  claim every point: Point {
    if @at(point).fuel > 0 { @at(point).burn_age == (old self).at(point).burn_age }
  }

  @grid.edit_region(region, :thin(amount))
}

pub fn World.set_dampness(edit self, region: Region, dampness: Level) {
  claim @is_edited(old self, :dampen(dampness), region)

  @grid.edit_region(region, :dampen(dampness))
}

// Clears the ground along straight lines from each point of `path` to the next, and for `radius`
// cells to each side. It stays bare until it's planted. Only embers can cross it, even at radius 0.
pub fn World.cut_firebreak(edit self, path: [Point], radius: Size = 0) fails OffMap {
  claim fails == path.any(point => not (old self).bounds().has(point))
  claim if fails { identical(self, old self) } else { @has_setting_of(old self) }

  // It clears each cell that's within `radius` of its trail, and changes no other.
  claim if succeeds and geometry.trail(path) returns trail {
    every point: Point {
      was = (old self).at(point)
      is_cut = @bounds().has(point) and any center in trail {
        (point.x - center.x).abs() <= radius and (point.y - center.y).abs() <= radius
      }

      @at(point) == if is_cut { Cell { ..was, fuel: 0, planted: 0, burn_age: 0 } } else { was }
    }
  }

  if path.first_where(point => not @bounds().has(point)) is some(point) { fail OffMap { point } }
  squares = geometry.trail(path).map(center => Region.around(center, radius))
  @grid.edit_regions(squares, :plant(0))
}

// Returns a copy to try things on. It shares each tile until either world changes it. Future 0 has
// this world's luck, so the same actions give the same results, and each other has its own.
pub fn World.future(self, number: Size = 0) -> World {
  claim if number == 0 { identical(result, self) }
  claim identical(result, World { ..self, seed: result.seed })

  World { ..self, seed: @seed_of(number) }
}

fn World.seed_of(self, number: Size) -> u64 {
  if number == 0 { @seed } else { dice.other_seed(@seed, number) }
}

// Runs the first few futures for `ticks` ticks, with the wind and the rules as they are now. To
// see what a firebreak would do, cut it in `future()`, and forecast that too. Both forecasts then
// roll the same dice, so they only differ by the firebreak.
pub fn World.forecast(self, ticks: Size, futures: FutureCount = 1) -> Forecast {
  forecasts.combine(@grid.tiling, futures, number => {
    future.scars_after(@grid, Tick(@seed_of(number), @ticks, @rules, @wind), ticks)
  })
}

// Returns bytes that `World.load` makes this world from. They depend only on its cells, its size,
// its seed, its count of ticks, the wind and the rules.
pub fn World.save(self) -> List<u8> {
  claim @is_saved_in(result)

  saves.full(@header(), @grid)
}

// Makes a world from a full save, unless its map is wider or higher than the game accepts. It has
// no edits to report, so draw all of it once.
pub fn World.load(save: [u8], max_width: Size, max_height: Size) -> World fails SaveError {
  claim never panics
  claim terminates

  World.of_loaded(saves.load_full(save, max_width, max_height))
}

// Returns bytes that say just how this world differs from `base`, which may be an earlier world or
// a later one. A base of another size is the wrong base.
pub fn World.save_changes(self, base: World) -> List<u8> fails SaveError {
  if @bounds() != base.bounds() { fail :wrong_base }
  saves.changes(@header(), @grid, base.grid, saves.check_of_base(base.header(), base.grid))
}

// Makes a world from a change save, with the save's wind and rules. Any base will serve that has
// the size, the cells, the seed and the count of ticks of the one it was made against.
pub fn World.load_changes(save: [u8], base: World) -> World fails SaveError {
  claim never panics
  claim terminates

  World.of_loaded(saves.load_changes(save, base.header(), base.grid))
}

fn World.header(self) -> Header {
  Region { right, bottom, .. } = @bounds()
  Header { width: right, height: bottom, seed: @seed, ticks: @ticks, wind: @wind, rules: @rules }
}

fn World.of_loaded(take loaded: Loaded) -> World {
  proved require loaded.grid.is_summed_up() and loaded.grid.has_valid_cells()

  Loaded { header, grid } = take loaded
  World { wind: header.wind, rules: header.rules, ticks: header.ticks, seed: header.seed, grid }
}

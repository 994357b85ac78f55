// Times a long game on a map of 67 million cells, played as a forest-ranger game would play it. It
// prints sums of all that it reads, so that two builds can be compared, and logs the times.

import random
import wildfire { Forecast, Ground, Point, Region, Wind, World }

const side = 8192
const ticks = 1500
const fires = 40

// Patches of different fuel and dampness, with a round lake in some of them.
fn ground_at(point: Point) -> Ground {
  (column, row) = (point.x / 160, point.y / 112)
  patch = (u64(column * 1000 + row) *% 0x9e37_79b9_7f4a_7c15) >> 40
  (dx, dy) = (point.x % 160 - 80, point.y % 112 - 56)
  if patch % 16 == 0 and dx * dx + dy * dy < 50 * 50 { return Ground { fuel: 0, dampness: 7 } }
  Ground { fuel: 3 + Int(patch / 16 % 5), dampness: Int(patch / 128 % 4) }
}

// How long each part of the game has taken.
data Times {
  making: Duration = 0s,
  stepping: Duration = 0s,
  drawing: Duration = 0s,
  editing: Duration = 0s,
  forecasting: Duration = 0s,
  reading_risk: Duration = 0s,
  saving: Duration = 0s,
  loading: Duration = 0s,
  saving_changes: Duration = 0s,
  loading_changes: Duration = 0s,
}

fn timed<T: Owned, E>(edit total: Duration, work: fn() -> T fails E) -> T fails E {
  start = Clock.monotonic()
  answer = work()
  total += Clock.monotonic() - start
  answer
}

// Stands in for drawing a region: it paints a pixel for each of its cells that's in the view.
fn draw(world: World, region: Region, view: Region, edit screen: [u16]) {
  width = view.right - view.left
  world.each_cell(region.intersection(view), (point, cell) => {
    color = cell.fuel + 8 * cell.planted + 64 * cell.dampness + 512 * cell.burn_age
    screen[(point.y - view.top) * width + point.x - view.left] = u16(color + 4096 * cell.smoke)
  })
}

fn total_risk(forecast: Forecast, view: Region) -> F64 {
  var total = 0.0
  for y in view.top..view.bottom {
    for x in view.left..view.right { total += forecast.risk(Point(x, y)) }
  }

  total
}

// The burning cell in the west half of the view that's furthest downwind.
fn head_of_fire(world: World, view: Region) -> Point {
  var head = Point(view.left, view.top)
  world.each_cell(Region { ..view, right: (view.left + view.right) / 2 }, (point, cell) => {
    if cell.is_burning() and point.x > head.x { head = point }
  })

  head
}

// Tries a firebreak between the fire and a town that's in its way, and then cuts it.
fn weigh_firebreak(edit world: World, view: Region, edit times: Times) {
  Point { x, y } = head_of_fire(world, view)
  path = [Point(x - 40, y - 500), Point(x + 20, y), Point(x - 40, y + 500)]
  town = Region(x + 30, y - 50, x + 130, y + 50)
  var plan = world.future()
  timed(edit times.editing, () => plan.cut_firebreak(path, radius: 4))
  report("without", world, view, town, edit times)
  report("with", plan, view, town, edit times)
  timed(edit times.editing, () => world.cut_firebreak(path, radius: 4))
}

fn report(name: Str, world: World, view: Region, town: Region, edit times: Times) {
  forecast = timed(edit times.forecasting, () => world.forecast(200, futures: 8))
  (risk, lost) =
    timed(edit times.reading_risk, () => (total_risk(forecast, view), forecast.mean_burned(town)))

  Console.print("  {name} the firebreak, {risk} cells of the view burn, and {lost} of the town")
}

// Saves the game both ways, and loads each. The base is the map as it was first made.
fn save_and_load(world: World, edit times: Times) {
  full = timed(edit times.saving, () => world.save())
  if timed(edit times.loading, () => World.load(full, side, side)).save() != full {
    panic("a full save loaded as another world")
  }

  base = World(side, side, 7, ground_at)
  changes = timed(edit times.saving_changes, () => world.save_changes(base))
  if timed(edit times.loading_changes, () => World.load_changes(changes, base)).save() != full {
    panic("a change save loaded as another world")
  }

  Log.line("A full save takes {full.size} bytes, and a change save {changes.size}")
}

fn main() {
  var times = Times {}, rng = random.new(1)
  var world = timed(edit times.making, () => World(side, side, 7, ground_at))
  starts = List.filled_by(fires, i => match i {
    0 => Point(3600, 3980)
    else => Point(rng.between(100, side - 100), rng.between(100, side - 100))
  })

  for start in starts { world.ignite(Region.around(start, 2)) }

  Point { x, y } = starts[0]
  view = Region(x - 300, y - 540, x + 1620, y + 540)
  var screen = List<u16>.filled(1920 * 1080, 0), changed = 0
  timed(edit times.drawing, () => draw(world, view, view, edit screen))
  for tick in 0..ticks {
    if tick % 100 == 0 {
      south = 0.9 * rng.float() - 0.45
      world.wind = Wind { east: (0.6 * 0.6 - south * south).sqrt(), south }
    }

    regions = timed(edit times.stepping, () => world.step())
    timed(edit times.drawing, () => {
      for region in regions { draw(world, region, view, edit screen) }
    })

    changed += regions.sum(region => (region.right - region.left) * (region.bottom - region.top))
    if world.ticks % 20 == 0 {
      patch = Region.around(Point(x + rng.below(tick / 3), y + rng.between(-100, 100)), 8)
      timed(edit times.editing, () => {
        world.extinguish(patch)
        world.set_dampness(patch, 7)
      })
    }

    if world.ticks % 500 == 0 {
      drawn = screen.sum(pixel => Int(pixel))
      Console.print("Tick {world.ticks}: {world.burning_cells()} cells burn")
      Console.print("  {world.awake_tiles()} tiles are awake, {changed} changed, {drawn} drawn")
      weigh_firebreak(edit world, view, edit times)
    }
  }

  save_and_load(world, edit times)
  Log.line("{times}")
}

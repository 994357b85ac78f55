// The rules that take several calls to state. Nothing calls these functions: `stet prove` shows
// that their claims hold for every world.

import ./map/geometry { share_side }
import ./save/envelope
import ./wildfire { Cell, Extent, Ground, Level, Point, Region, Rules, Wind, World }

// The claims of `World.new` are proved just for the closures that it's given. This one can describe
// any map.
pub fn any_new_world(width: Extent, height: Extent, seed: u64, rows: [List<Ground>]) -> World {
  claim result.bounds() == Region { left: 0, top: 0, right: width, bottom: height }
  claim result.seed == seed and result.ticks == 0
  claim every point: Point { result.at(point).is_untouched() }

  World(width, height, seed, point => rows[point.y][point.x])
}

// What a game draws is what `cell` returns, so it keeps the same rules.
pub fn drawn_cells(world: World, region: Region) -> List<(Point, Cell)> {
  claim every (point, cell) in result { region.has(point) and world.cell(point) == cell }
  claim every (_, cell) in result {
    0 <= cell.fuel <= cell.planted and (cell.fuel > 0 or not cell.is_burning())
  }

  var drawn = List<(Point, Cell)>()
  world.each_cell(region, (visited, given) => {
    prove region.has(visited) and world.cell(visited) == given
    drawn.push((visited, given))
  })

  drawn
}

// Skipping sleeping tiles gives the same world as stepping every tile, for any number of ticks.
pub fn step_both_ways(edit sleepy: World, edit sleepless: World, weather: [(Rules, Wind)]) {
  proved require sleepy.looks_like(sleepless)
  claim sleepy.looks_like(sleepless)

  for (rules, wind) in weather {
    (sleepy.rules, sleepy.wind) = (rules, wind)
    (sleepless.rules, sleepless.wind) = (rules, wind)
    spec (first, second) = (sleepy, sleepless)
    sleepy.step()
    sleepless.step_every_tile()
    proof wildfire.still_alike(first, second, sleepy, sleepless)
  }
}

// Without embers, fire never crosses an unbroken firebreak, however long it burns and whatever the
// weather does. `inside` is the cells on the fire's side of it.
pub fn burn_behind_firebreak(
  edit world: World,
  weather: [(Rules, Wind)],
  inside: ProofOnly<SpecSet<Point>>,
) {
  proved require every (rules, _) in weather { rules.embers == 0.0 }
  proved require is_fenced(world, inside) and has_all_fire(world, inside)
  claim has_all_fire(world, inside)

  for (rules, wind) in weather {
    // A step plants nothing, so the firebreak stays whole. A cell only catches by way of cells that
    // have fuel and share a side, and no such way leads out.
    invariant is_fenced(world, inside) and has_all_fire(world, inside)

    (world.rules, world.wind) = (rules, wind)
    spec before = world
    prove is_fenced(before, inside) and has_all_fire(before, inside)
    world.step()
  }
}

// Whether each step out of some cells, to the north, south, east or west, is onto a firebreak or
// off the map. So a firebreak is unbroken even where its cells touch only at their corners.
pub spec fn is_fenced(world: World, inside: SpecSet<Point>) -> Bool {
  every from: Point {
    every to: Point {
      if inside.has(from) and not inside.has(to) and share_side(from, to) {
        not world.bounds().has(to) or world.at(to).planted == 0
      }
    }
  }
}

pub spec fn has_all_fire(world: World, inside: SpecSet<Point>) -> Bool {
  every point: Point {
    if world.at(point).burn_age > 0 { inside.has(point) }
  }
}

// With no tick between, thinning by two amounts gives the same cells as thinning once by their sum,
// or by 7 if that's less.
pub fn thin_both_ways(
  edit twice: World,
  edit once: World,
  region: Region,
  first: Level,
  second: Level,
) {
  proved require twice.looks_like(once)
  claim twice.looks_like(once)

  twice.thin(region, first)
  twice.thin(region, second)
  once.thin(region, min(first + second, 7))
}

// Every world's full save loads, unless the game accepts only smaller maps, and gives the same
// cells, luck, wind and rules.
pub fn by_full_save(world: World, max_width: Size, max_height: Size) -> World {
  proved require world.ticks <= 1 << 55
  claim fails == (world.bounds().right > max_width or world.bounds().bottom > max_height)
  claim if succeeds { result.agrees_with(world) } else { fails :too_large }

  save = world.save()
  loaded = World.load(save, max_width, max_height)
  proof wildfire.agree_by_full_save(save, world, loaded)
  loaded
}

// So does a change save, against any base of the world's size. It then loads against any base that
// has the same size, cells, seed and count of ticks as that one, whatever its wind and rules are,
// and however it stores its tiles.
pub fn against_tuned_base(world: World, base: World, tuned: World) -> World {
  proved require world.ticks <= 1 << 55 and base.looks_like(tuned)

  claim fails == (world.bounds() != base.bounds())
  claim if succeeds { result.agrees_with(world) }

  proof wildfire.serve_alike(base, tuned)
  save = world.save_changes(base)
  loaded = World.load_changes(save, tuned)
  proof wildfire.agree_by_change_save(save, world, base, loaded, tuned)
  loaded
}

// Worlds that agree like that go on agreeing, in any weather and for any number of ticks.
pub fn play_on(edit saved: World, edit loaded: World, weather: [(Rules, Wind)]) {
  proved require loaded.looks_like(saved)
  claim loaded.looks_like(saved)

  for (rules, wind) in weather {
    (saved.rules, saved.wind) = (rules, wind)
    (loaded.rules, loaded.wind) = (rules, wind)
    spec (first, second) = (loaded, saved)
    loaded.step()
    saved.step()
    proof wildfire.still_alike(first, second, loaded, saved)
  }
}

// A save of either kind never loads once it's cut short, lengthened or has one byte changed,
// however the game tries to load it.
pub fn loads_when_damaged(world: World, base: World?, damage: Damage, attempt: Attempt) -> Bool {
  claim not result

  var save = if base is some(known) {
    world.save_changes(known) catch _ { return false }
  } else {
    world.save()
  }

  prove envelope.is_intact(save)
  match damage {
    :cut(size) if size < save.size => {
      // What's left no longer has the length that it gives.
      proof envelope.shows_cut(save, size)
      save.truncate(size)
    }
    :lengthened(extra) if not extra.is_empty() => save.extend(extra)
    :changed(at, byte) if at < save.size and byte != save[at] => {
      proof envelope.shows_change(save, at, byte)
      save[at] = byte
    }
    else => return false
  }

  match attempt {
    :alone(max_width, max_height) => _ = World.load(save, max_width, max_height) catch _ {
      return false
    }
    :against(other) => _ = World.load_changes(save, other) catch _ { return false }
  }

  true
}

pub type Damage = cut(Size) | lengthened(List<u8>) | changed(Size, u8)
pub type Attempt = alone(Size, Size) | against(World)

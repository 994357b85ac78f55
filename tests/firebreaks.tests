import random
import wildfire { Point, Region, Rules, Wind, World }
import ./games { any_point_on, any_rules, any_wind, any_world }
import ./helpers { count, forest, run }
import ./model { Model }

// Every spark catches, and no fire goes out. So it gets through any gap that there is.
const fiercest = Rules { spread: 1.0, burn: 0.0, regrowth: 1.0, embers: 0.0 }

fn is_burning_at(world: World, point: Point) -> Bool {
  world.cell(point) is some(cell) and cell.is_burning()
}

// For each cell, whether one could walk there from `start` once a firebreak is cut, by steps north,
// south, east and west on planted ground. The firebreak's cells are the plain model's.
fn within_reach(world: World, path: [Point], radius: Size, start: Region) -> List<Bool> {
  bounds = world.bounds()
  var plain = Model.of(world), reached = List.filled(plain.cells.size, false)
  plain.cut_firebreak(path, radius)
  var next = List<Point>()
  world.each_cell(start, (point, _) => next.push(point))
  while next.pop() is some(point) {
    i = point.y * bounds.right + point.x
    if not bounds.has(point) or reached[i] or plain.cells[i].planted == 0 { continue }
    reached[i] = true
    for (dx, dy) in [(-1, 0), (1, 0), (0, -1), (0, 1)] {
      next.push(Point(point.x + dx, point.y + dy))
    }
  }

  reached
}

test "without embers, fire never crosses a firebreak from one edge to the other" (seed: u64) {
  set_time_limit(120s)
  var rng = random.new(seed)
  var world = forest(130, 70, seed)
  (world.rules, world.wind) = (fiercest, any_wind(edit rng))
  var path = [0, rng.below(70), rng.below(70), 69].map(y => Point(rng.between(1, 128), y))
  radius = rng.below(4) / 3
  (near_side, far_side) = if rng.chance(0.5) { (0, 129) } else { (129, 0) }
  start = Region(near_side, 0, near_side + 1, 70)
  reach = within_reach(world, path, radius, start)
  world.cut_firebreak(path, radius)
  world.ignite(start)
  forecast = world.forecast(400, futures: 2)
  run(edit world, 400)
  expect count(world, (point, cell) => point.x == far_side and cell.is_burning()) == 0
  world.each_cell(world.bounds(), (point, cell) => {
    if cell.is_burning() { expect forecast.risk(point) > 0.0 }
    if forecast.risk(point) > 0.0 { expect reach[point.y * 130 + point.x] }
  })
}

test "without embers, fire stays on its side of a ring, as it burns out and grows back" (
  seed: u64,
) {
  set_time_limit(120s)
  var rng = random.new(seed)
  var world = any_world(edit rng, 80, 72)
  var path = List.filled_by(rng.between(3, 6), _ => any_point_on(edit rng, world.bounds()))
  path.push(path[0])
  start = Region.around(any_point_on(edit rng, world.bounds()))
  world.plant(start, 7)
  reach = within_reach(world, path, 0, start)
  world.cut_firebreak(path)
  for _ in 0..4 {
    world.rules = Rules { ..any_rules(edit rng), spread: 1.0, embers: 0.0 }
    world.wind = any_wind(edit rng)
    world.ignite(start)
    forecast = world.forecast(60, futures: 2)
    for i, is_reached in reach {
      expect is_reached or forecast.risk(Point(i % 80, i / 80)) == 0.0
    }

    for _ in 0..20 {
      world.step()
      expect count(world, (point, cell) => cell.is_burning() and not reach[point.y * 80 + point.x])
        == 0
    }
  }
}

// Whether a line due east from a point crosses a closed path an odd number of times.
fn is_enclosed(point: Point, path: [Point]) -> Bool {
  var crossings = 0
  for i in 1..path.size {
    (a, b) = if path[i - 1].y < path[i].y { (path[i - 1], path[i]) } else { (path[i], path[i - 1]) }
    is_west = (point.x - a.x) * (b.y - a.y) < (b.x - a.x) * (point.y - a.y)
    if a.y <= point.y < b.y and is_west { crossings += 1 }
  }

  crossings % 2 == 1
}

// The sides come from the exact lines, so a gap that the model shared would still show.
test "any ring closes off its inside from its outside, even one that crosses itself" (seed: u64) {
  set_time_limit(120s)
  var rng = random.new(seed)
  var world = forest(80, 72, seed)
  world.rules = fiercest
  var path = List.filled_by(rng.between(3, 8), _ => any_point_on(edit rng, world.bounds()))
  path.push(path[0])
  world.cut_firebreak(path)

  is_fire_inside = rng.chance(0.5)
  for i in 0..80 * 72 {
    point = Point(i % 80, i / 80)
    if is_enclosed(point, path) == is_fire_inside { world.ignite(Region.around(point)) }
  }

  lit = world.burning_cells()
  expect world.forecast(10).mean_burned(world.bounds()) == F64(lit)
  run(edit world, 10)
  expect world.burning_cells() == lit
}

test "fire fills a diamond of thin diagonal firebreaks, and stays in it" {
  var world = forest(128, 128)
  world.rules = fiercest
  radius = each(1, 2, 30)
  center = Point(each(63, 64), each(63, 64))
  corners = [(0, -1), (1, 0), (0, 1), (-1, 0), (0, -1)]
  world.cut_firebreak(
    corners.map(((dx, dy)) => Point(center.x + dx * radius, center.y + dy * radius))
  )
  world.ignite(Region.around(center))
  run(edit world, 60)
  world.each_cell(world.bounds(), (point, cell) => {
    expect cell.is_burning() == ((point.x - center.x).abs() + (point.y - center.y).abs() < radius)
  })
}

test "where four tiles meet, fire passes diagonally unless both cells beside it are bare" {
  (from_x, from_y) = (each(63, 64), each(63, 64))
  (to_x, to_y) = (127 - from_x, 127 - from_y)
  (beside, below) = (each(0, 7), each(0, 7))
  var world = forest(128, 128)
  (world.rules, world.wind) =
    (fiercest, Wind { east: F64(to_x - from_x), south: F64(to_y - from_y) })
  world.plant(Region.around(Point(to_x, from_y)), beside)
  world.plant(Region.around(Point(from_x, to_y)), below)
  world.ignite(Region.around(Point(from_x, from_y)))
  risk = world.forecast(1).risk(Point(to_x, to_y))
  world.step()
  expect is_burning_at(world, Point(to_x, to_y)) == (beside + below > 0)
  expect risk == if beside + below > 0 { 1.0 } else { 0.0 }
}

// A map with a fire to the west of a diagonal firebreak.
fn divided(rules: Rules) -> World {
  var world = forest(100, 40)
  (world.rules, world.wind) = (rules, Wind { east: 0.8 })
  world.cut_firebreak([Point(44, 0), Point(83, 39)])
  world.ignite(Region(0, 0, 1, 40))
  world
}

test "fire gets through a gap of one cell" {
  var world = divided(fiercest)
  run(edit world, 200)
  expect not is_burning_at(world, Point(99, 20))

  world.plant(Region.around(Point(64, 20)), 7)
  run(edit world, 100)
  expect is_burning_at(world, Point(99, 20))
}

test "embers cross a firebreak" {
  var world = divided(Rules { ..fiercest, embers: 0.001 })
  run(edit world, 200)
  expect is_burning_at(world, Point(99, 20))
}

import ./tests/helpers { forest, run }

fn patchwork(point: Point) -> Ground {
  Ground { fuel: (point.x + 3 * point.y) % 8, dampness: (point.x / 5 + point.y) % 7 }
}

test "each cell starts with the ground that it was given" {
  (width, height) = each((1, 1), (64, 64), (65, 63), (130, 70))
  world = World(width, height, 1, patchwork)
  for y in 0..height {
    for x in 0..width {
      Ground { fuel, dampness } = patchwork(Point(x, y))
      expect world.cell(Point(x, y)) == Cell { fuel, planted: fuel, dampness }
    }
  }
}

test "there are no cells off the map" {
  world = World(70, 10, 1, patchwork)
  point = each(Point(-1, 0), Point(0, -1), Point(70, 0), Point(0, 10), Point(Int.max_value(), 0))
  expect world.cell(point) is none
}

test "each_cell visits the part of a region that's on the map, in order" (region: Region) {
  world = World(130, 66, 1, patchwork)
  var expected = List<(Point, Cell?)>(), visited = List<(Point, Cell?)>()
  for y in 0..66 {
    for x in 0..130 {
      if region.has(Point(x, y)) { expected.push((Point(x, y), world.cell(Point(x, y)))) }
    }
  }

  world.each_cell(region, (point, cell) => visited.push((point, cell)))
  expect visited == expected
}

test "each_cell visits a single column in order" {
  world = World(130, 66, 1, patchwork)
  x = each(0, 63, 64, 129)
  var visited = List<(Point, Cell?)>()
  world.each_cell(Region(x, -1, x + 1, 70), (point, cell) => visited.push((point, cell)))
  expect visited == List.filled_by(66, y => (Point(x, y), world.cell(Point(x, y))))
}

// Draws a burning cell as a star, and any other as its fuel.
fn World.picture(self, region: Region) -> List<Text> {
  var rows = List<Text>.filled(region.bottom - region.top, "")
  @each_cell(
    region,
    (point, cell) => rows[point.y - region.top].add(
      if cell.is_burning() { "*" } else { "{cell.fuel}" }
    ),
  )
  rows
}

test "edits reach across the corner where four tiles meet" {
  var world = forest(100, 100)
  world.plant(Region(63, 63, 65, 65), 0)
  world.plant(Region(65, 0, 66, 100), 3)
  world.ignite(Region(62, 62, 66, 65))
  world.extinguish(Region.around(Point(65, 64)))
  expect world.picture(Region(61, 62, 67, 66)) == ["7****7", "7*00*7", "7*0037", "777737"]
}

test "an edit is cut off at the map's edges" {
  var world = forest(70, 3)
  world.set_dampness(Region(Int.min_value(), 1, Int.max_value(), Int.max_value()), 5)
  world.ignite(Region(70, 0, 90, 3))
  world.ignite(Region(9, 2, 3, 1))
  world.each_cell(world.bounds(), (point, cell) => {
    expect cell == Cell { fuel: 7, planted: 7, dampness: if point.y == 0 { 0 } else { 5 } }
  })
}

test "a firebreak follows its path, and puts out the fire on it" {
  var world = forest(6, 4)
  world.ignite(Region(0, 0, 6, 1))
  world.cut_firebreak([Point(0, 0), Point(3, 3), Point(5, 3)])
  expect world.picture(world.bounds()) == ["0*****", "707777", "770777", "777000"]
}

test "a firebreak's tie goes to the east or the south, from either end" {
  (end, picture) = each((Point(2, 1), "066 600 666"), (Point(1, 2), "066 606 606"))
  var world = World(3, 3, 7, _ => Ground { fuel: 6 })
  world.cut_firebreak(each([Point(0, 0), end], [end, Point(0, 0)]))
  expect world.picture(world.bounds()).join(" ") == picture
}

test "a firebreak of one point is a square" {
  var world = forest(4, 4)
  world.cut_firebreak([])
  world.cut_firebreak([Point(0, 2)], radius: 1)
  expect world.picture(world.bounds()) == ["7777", "0077", "0077", "0077"]
}

test "a firebreak that leaves the map is refused" {
  var world = forest(4, 4)
  expect world.cut_firebreak([Point(0, 0), Point(4, 0)]) fails OffMap {
    point: Point { x: 4, y: 0 },
  }
}

test "a refused firebreak names its first point that's off the map, and cuts nothing" {
  var world = World(4, 4, 7, _ => Ground { fuel: 6 })
  expect world.cut_firebreak([Point(1, 1), Point(2, 2), Point(4, 0), Point(-1, 2)]) fails reason
    and "{reason}" == "(4, 0) is off the map"
  expect world.picture(world.bounds()) == ["6666", "6666", "6666", "6666"]
  expect world.step().is_empty()
}

test "edits to a burning cell leave its smoke, and its burn age unless they put it out" {
  var world = World(1, 1, 7, _ => Ground { fuel: 6, dampness: 7 })
  (all, point) = (world.bounds(), Point(0, 0))
  world.rules.burn = 0.0
  world.ignite(all)
  expect world.cell(point) == Cell { fuel: 6, planted: 6, dampness: 7, burn_age: 1 }

  run(edit world, 3)
  expect world.cell(point) == Cell { fuel: 6, planted: 6, dampness: 7, burn_age: 4, smoke: 7 }

  world.ignite(all)
  world.plant(all, 3)
  expect world.cell(point) == Cell { fuel: 3, planted: 3, dampness: 7, burn_age: 4, smoke: 7 }

  world.extinguish(all)
  world.ignite(all)
  expect world.cell(point) == Cell { fuel: 3, planted: 3, dampness: 7, burn_age: 1, smoke: 7 }

  world.plant(all, 0)
  expect world.cell(point) == Cell { dampness: 7, smoke: 7 }

  world.step()
  expect world.cell(point) == Cell { dampness: 7 }
}

test "worlds with the same cells are equal, however they got there" {
  var burned = forest(100, 70), untouched = forest(100, 70)
  burned.rules = Rules { spread: 0.0, burn: 1.0, smoke_fade: 1.0, regrowth: 1.0, embers: 0.0 }
  untouched.rules = burned.rules
  burned.ignite(Region(60, 60, 70, 70))
  burned.set_dampness(Region(3, 3, 80, 9), 4)
  burned.set_dampness(burned.bounds(), 0)
  for tick in 0..130 {
    if tick == 3 { burned.plant(Region(0, 0, 64, 64), 7) }
    burned.step()
    untouched.step()
  }

  expect burned == untouched
}

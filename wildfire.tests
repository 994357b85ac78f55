fn patchwork(point: Point) -> Ground {
  Ground { fuel: (point.x + 3 * point.y) % 8, dampness: (point.x / 5 + point.y) % 7 }
}

test "each cell starts with the ground that it was given" {
  (width, height) = each((1, 1), (64, 64), (65, 63), (130, 70))
  world = World(width, height, 1, patchwork)
  for y in 0..height {
    for x in 0..width {
      Ground { fuel, dampness } = patchwork(Point(x, y))
      expect world.cell(Point(x, y)) == Cell { fuel, planted: fuel, dampness }
    }
  }
}

test "there are no cells off the map" {
  world = World(70, 10, 1, patchwork)
  point = each(Point(-1, 0), Point(0, -1), Point(70, 0), Point(0, 10), Point(Int.max_value(), 0))
  expect world.cell(point) is none
}

test "each_cell visits the part of a region that's on the map, in order" (region: Region) {
  world = World(130, 66, 1, patchwork)
  var expected = List<(Point, Cell?)>(), visited = List<(Point, Cell?)>()
  for y in 0..66 {
    for x in 0..130 {
      if region.has(Point(x, y)) { expected.push((Point(x, y), world.cell(Point(x, y)))) }
    }
  }

  world.each_cell(region, (point, cell) => visited.push((point, cell)))
  expect visited == expected
}

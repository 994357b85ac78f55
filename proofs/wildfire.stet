part of wildfire

pub proof fn still_alike(first: World, second: World, next_first: World, next_second: World) {
  require first.looks_like(second),
    identical(first.rules, second.rules),
    identical(first.wind, second.wind)
  require next_first.follows(first), next_second.follows(second)

  claim next_first.looks_like(next_second)

  prove every point: Point {
    first.grid.at(point.x, point.y) == second.grid.at(point.x, point.y)
  }

  prove every point: Point { next_first.at(point) == next_second.at(point) } by {
    laws.only_cells_matter(first.next_tick(), first.grid, second.grid, point)
  }
}

proof fn is_exposed_on_grid(world: World, point: Point) {
  require laws.is_exposed(world.grid, point.x, point.y), world.bounds().has(point)

  claim world.is_exposed(point)

  prove every dx in -1..2 {
    every dy in -1..2 {
      if laws.is_exposed_from(world.grid, point.x, point.y, dx, dy) { world.is_exposed(point) }
    }
  } by {
    fire = Point(point.x + dx, point.y + dy)
    across = Point(fire.x, point.y)
    way = if dx == 0 or dy == 0 {
      fire
    } else if world.at(across).fuel > 0 {
      across
    } else {
      Point(point.x, fire.y)
    }

    prove world.at(fire).burn_age > 0 and touch(fire, point) and world.at(way).fuel > 0
  }
}

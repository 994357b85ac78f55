part of wildfire

pub proof fn still_alike(first: World, second: World, next_first: World, next_second: World) {
  require first.looks_like(second),
    identical(first.rules, second.rules),
    identical(first.wind, second.wind)
  require next_first.follows(first), next_second.follows(second)

  claim next_first.looks_like(next_second)

  prove every point: Point {
    first.grid.at(point.x, point.y) == second.grid.at(point.x, point.y)
  }

  prove every point: Point { next_first.at(point) == next_second.at(point) } by {
    laws.only_cells_matter(first.next_tick(), first.grid, second.grid, point)
  }
}

proof fn is_exposed_on_grid(world: World, point: Point) {
  require laws.is_exposed(world.grid, point.x, point.y), world.bounds().has(point)

  claim world.is_exposed(point)

  prove every dx in -1..2 {
    every dy in -1..2 {
      if laws.is_exposed_from(world.grid, point.x, point.y, dx, dy) { world.is_exposed(point) }
    }
  } by {
    fire = Point(point.x + dx, point.y + dy)
    across = Point(fire.x, point.y)
    way = if dx == 0 or dy == 0 {
      fire
    } else if world.at(across).fuel > 0 {
      across
    } else {
      Point(point.x, fire.y)
    }

    prove world.at(fire).burn_age > 0 and touch(fire, point) and world.at(way).fuel > 0
  }
}

pub spec fn World.is_saved_in(self, save: [u8]) -> Bool {
  envelope.is_sealed(save)
    and saves.header_of(save) == saves.read_back(@header())
    and saves.is_full(save, @grid.tiling)
    and saves.gives_all(save, @grid)
}

pub spec fn World.is_loaded_from(self, save: [u8]) -> Bool { saves.header_of(save) == @header() }

pub proof fn agree_by_full_save(save: [u8], world: World, loaded: World) {
  require world.is_saved_in(save), loaded.is_loaded_from(save), saves.gives_all(save, loaded.grid)

  claim loaded.agrees_with(world)

  saves.same_by_full(save, loaded.grid, world.grid)
}

pub proof fn agree_by_change_save(
  save: [u8],
  world: World,
  base: World,
  loaded: World,
  other_base: World,
) {
  require saves.header_of(save) == saves.read_back(world.header()), loaded.is_loaded_from(save)
  require saves.gives_changes(save, world.grid, base.grid),
    saves.gives_changes(save, loaded.grid, other_base.grid)
  require base.looks_like(other_base)

  claim loaded.agrees_with(world)

  prove every point: Point {
    base.grid.at(point.x, point.y) == other_base.grid.at(point.x, point.y)
  } by {
    prove base.at(point) == other_base.at(point)
  }

  saves.same_by_changes(save, world.grid, base.grid, loaded.grid, other_base.grid)
}

// A change save can't tell two bases apart by their wind, their rules or how they're stored.
pub proof fn serve_alike(base: World, other: World) {
  require base.looks_like(other)

  claim every check: u64 {
    if saves.is_check_of(check, base.header().untuned(), base.grid) {
      saves.is_check_of(check, other.header().untuned(), other.grid)
    }
  } by {
    saves.serves_both(check, base.header().untuned(), base.grid, other.grid)
  }
}

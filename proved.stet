// The rules that take several calls to state. Nothing calls these functions: `stet prove` shows
// that their claims hold for every world.

import ./wildfire { Cell, Point, Region, World }

// What a game draws is what `cell` returns, so it keeps the same rules.
pub fn drawn_cells(world: World, region: Region) -> List<(Point, Cell)> {
  claim every (point, cell) in result { region.has(point) and world.cell(point) == cell }
  claim every (_, cell) in result {
    0 <= cell.fuel <= cell.planted and (cell.fuel > 0 or not cell.is_burning())
  }

  var drawn = List<(Point, Cell)>()
  world.each_cell(region, (visited, given) => {
    invariant every (point, cell) in drawn { region.has(point) and world.cell(point) == cell }

    prove region.has(visited) and world.cell(visited) == given
    drawn.push((visited, given))
  })

  drawn
}

// Skipping sleeping tiles gives the same cells as stepping every tile.
pub fn step_both_ways(world: World) -> (World, World) {
  claim every point: Point {
    result.0.at(point.x, point.y) == result.1.at(point.x, point.y)
  }

  var sleepy = copy world, sleepless = copy world
  sleepy.step()
  sleepless.step_every_tile()
  (sleepy, sleepless)
}

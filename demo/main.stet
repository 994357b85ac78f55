// A ranger sees a fire heading for a village, weighs a firebreak, and cuts it. The picture has the
// forecasts without and with the firebreak, and below them the real fire and its healing scar.

import cli
import io
import shading { noise, vec2 }
import wildfire { Forecast, Ground, Point, Region, Wind, World }
import ./picture { Picture }

// Plays out one fire, and draws it.
data Options {
  out: cli.File,  // the BMP file to write
  seed: u64 = 1,
}

Options is cli.Cli { out as "FILE", seed as "--seed" }

const width = 640
const height = 400
const village = Region(500, 195, 550, 245)

const firebreak = [
  (470, 130),
  (560, 130),
  (610, 215),
  (560, 310),
  (470, 310),
  (425, 215),
  (470, 130),
].map(((x, y)) => Point(x, y))

const firebreak_radius = 8
const horizon = 620  // How many ticks ahead the ranger looks.

fn hills(point: Point, size: F32) -> F32 {
  at = vec2(F32(point.x), F32(point.y)) / size
  0.55 * noise(at) + 0.3 * noise(at * 2.3) + 0.15 * noise(at * 7.1)
}

// High ground is dry forest. Low ground is damp grass, and the lowest is a lake.
fn ground_at(point: Point) -> Ground {
  altitude = hills(point, 70.0)
  if altitude < 0.24 { return Ground { fuel: 0, dampness: 7 } }
  Ground {
    fuel: (14.0 * altitude).to_int_clamped(2, 7),
    dampness: (8.0 - 18.0 * altitude).to_int_clamped(0, 6),
  }
}

fn describe(plan: Str, forecast: Forecast, world: World) {
  cells = forecast.mean_burned(world.bounds()).to_fixed(0).with_commas()
  at_home = forecast.mean_burned(village).to_fixed(0).with_commas()
  Console.print("{plan}: {cells} cells burn, {at_home} of them in the village")
}

// A game's main loop only redraws what has changed.
fn play(edit world: World, edit screen: Picture, ticks: Size) {
  for _ in 0..ticks {
    for region in world.step() { screen.draw(world, region) }
  }

  Console.print("Tick {world.ticks}: {world.burning_cells().with_commas()} cells are burning")
}

fn main() -> u8 {
  options = cli.read<Options>("demo") catch e { return cli.report(e) }
  var world = World(width, height, options.seed, ground_at)
  world.wind = Wind { east: 0.7, south: 0.1 }
  var screen = Picture(width, height)
  screen.draw(world, world.bounds())
  world.ignite(Region.around(Point(90, 240), 3))
  play(edit world, edit screen, 200)

  var plan = world.future()
  plan.cut_firebreak(firebreak, radius: firebreak_radius)
  var panels = List<Picture>()
  for (name, future) in [("With no firebreak", world), ("With the firebreak", plan)] {
    forecast = future.forecast(horizon, futures: 16)
    describe(name, forecast, future)
    panels.push(Picture.of_forecast(future, forecast))
  }

  world.cut_firebreak(firebreak, radius: firebreak_radius)
  for ticks in [450, 2500] {
    play(edit world, edit screen, ticks)
    panels.push(screen)
  }

  for edit panel in panels { panel.outline(village) }
  io.save(options.out.path(), picture.sheet(panels, columns: 2).to_bmp())
  0
}
